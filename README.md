# Satellite imaging plan drafts
A planning server for one small satellite and the people who sell its time. They load windows for
sunlight, targets and ground contacts, and add or remove pictures in private drafts. The server
finds a time for each picture, allows for turning, and projects the battery and storage through the
contacts that follow. A draft is committed only if the whole plan can still be flown.

## Running it
    stet build
    TOKENS=ann:ann-0123456789abcdef tmp/main --listen 127.0.0.1:7000 \
      --data rehearsal --now 2027-03-01T09:00:00Z

`TOKENS` has a `name:token` pair for each seller, separated by commas. Use random tokens. There's no
TLS, so listen on a network that you trust. The plan is saved in `--data DIR`, which is `data` by
default. `--now` stops the clock for a rehearsal. Leave it out for real work, and use another folder.

Connect with any line client, such as `nc 127.0.0.1 7000`. What you type is marked with `>`.

    > LOGIN ann-0123456789abcdef
    OK ann
    > BEGIN
    OK
    > SATELLITE battery=400000 reserve=100000 storage=8000000000 idle=20 camera=150 wheels=30 radio=40 turn=60 settle=10 margin=61200
    OK
    > CHARGE 300000
    OK
    > SUN orbit-1 2027-03-01T09:00:00Z 2027-03-01T10:00:00Z 80
    OK
    > TARGET oslo-1 2027-03-01T09:30:00Z 2027-03-01T09:32:00Z oslo 15
    OK
    > CONTACT svalbard-1 2027-03-01T10:10:00Z 2027-03-01T10:18:00Z 10000000
    OK
    > PICTURE harbor oslo 20 2000000000 2027-03-01T12:00:00Z
    OK 2027-03-01T09:30:00Z 2027-03-01T10:13:20Z
    > COMMIT
    OK
    > BEGIN
    OK
    > DROP CONTACT svalbard-1
    ERR late harbor
    > TIMELINE 2027-03-01T10:11:00Z
    OK 3
    > FETCH 2
    OK 2 1
    2027-03-01T10:13:20Z arrival harbor charge=376000 captured=2000000000 delivered=2000000000 aboard=0
    2027-03-01T10:18:00Z contact-end svalbard-1 charge=359200 captured=2000000000 delivered=2000000000 aboard=0

A new orbit prediction has Oslo in view 3 seconds later. Load it, refit, and commit:

    > TARGET oslo-1 2027-03-01T09:30:03Z 2027-03-01T09:32:03Z oslo 15
    OK
    > CHECK
    ERR unseen harbor
    > REFIT
    OK 1
    harbor ann 2027-03-01T09:30:00Z 2027-03-01T09:30:03Z 2027-03-01T10:13:20Z
    > COMMIT
    OK

The contact is lost, and the next one is too late for the picture. The customer agrees to wait, so
record the new due time, and then drop the contact:

    > BEGIN
    OK
    > CONTACT svalbard-2 2027-03-01T12:00:00Z 2027-03-01T12:08:00Z 10000000
    OK
    > DROP CONTACT svalbard-1
    ERR late harbor
    > DUE harbor 2027-03-01T12:30:00Z
    OK
    > DROP CONTACT svalbard-1
    OK
    > COMMIT
    OK

## The protocol
A request is one line over TCP, and its reply begins with `OK` or `ERR`. Times are RFC 3339, in whole
seconds, and a window includes its start but not its end. Numbers are whole: watts, joules, bytes,
seconds and degrees. A name has up to 64 letters, digits, `-`, `_` and `.`.

| Request | What it does |
|-|-|
| `LOGIN token` | Has to come first. |
| `BEGIN`, `COMMIT`, `ROLLBACK` | Open, save or discard a draft. It belongs to its connection, and ends with it. |
| `CHECK` | Says whether the plan can be flown with the draft, without saving it. |
| `SATELLITE` | Shows the satellite's figures. |
| `TIMELINE [from]` | Opens a cursor on the plan, with your draft if you have one, as it is at that moment. Replies `OK rows`. |
| `FETCH count` | Replies `OK n remaining`, and then n rows. `count` is at most 1,000. |

These edit the open draft:

| Request | What it does |
|-|-|
| `SATELLITE name=value …` | Sets the figures, as above. Only `margin` may be left out, and then stays as it is. `turn` is in degrees a minute. |
| `CHARGE joules` | Says what the battery holds now. What the committed plan drains before the commit is taken off. |
| `SUN name from to watts` | Adds a window, or replaces the one of that name. So do the next two. |
| `CONTACT name from to bytes-per-second` | |
| `TARGET name from to target roll` | `roll` is how far to lean, from -90 to 90. |
| `PICTURE name target seconds bytes due [not-before]` | Places a picture, and replies `OK start arrival`. |
| `DUE name time` | Gives your picture a new due time, earlier or later, and changes nothing else. It works until the picture has arrived, and in a draft with a fault. |
| `REFIT [contact]` | Moves pictures so that the plan can be flown, and drops the contact in the same step. See below. |
| `DROP kind name` | Removes a `SUN`, `CONTACT`, `TARGET` or `PICTURE`. |
| `UNDO kind name`, `UNDO SATELLITE` | Forgets what the draft did to that one. |

A refused request changes nothing, and the draft stays open, even after a refused `COMMIT`. So read
each reply before you commit. After `ERR down` or no reply, the commit may or may not have been saved.

| `ERR` | Why |
|-|-|
| `battery time`, `storage time`, `late picture` | The plan would go below the reserve, overfill storage, or miss a due time. |
| `margin time` | The plan would end, at that time, with less than the reserve plus the margin. It has no other fault. |
| `turn a b`, `unseen picture`, `overlap a b` | There's no time to turn, a picture has no window, or two contacts or sunlight windows overlap. |
| `no-charge`, `overcharged`, `stale-charge` | The charge is unknown, is more than the battery holds, or was given over a minute before the commit. Send `CHARGE`. |
| `no-fit reason` | A picture has no `window`, has no free time to `turn`, or meets a fault at every free time. The first one's is given. |
| `stuck n` | `REFIT` found no time for n pictures. A line follows for each: `name seller no-fit reason`. |
| `conflict name` | Someone committed a change to the same thing. `UNDO` yours and look again. For a charge, send a new `CHARGE`. |
| `past picture`, `not-yours picture` | It has begun, or someone else sold it. |
| `clock time` | The clock is over a minute behind the last commit, which was at that time. Only `LOGIN` and `ROLLBACK` work. |
| `timeout` | The search took 10 s. For a `PICTURE`, narrow it with `not-before` and `due`. |
| `full` | A plan holds 10,000 pictures, and 10,000 windows of each kind. |
| `unknown`, `bad field`, `missing name`, `exists name`, `no-draft`, `in-draft`, `no-cursor` | The request is mistaken. |
| `login`, `busy`, `too-long`, `down` | The token is wrong, the server is full, the line is over 1,024 bytes, or the disk failed. The connection is closed. |

A timeline row is `time event name`, and then `key=value` fields that end with the levels at that
time. The events are `now`, `sun`, `sun-end`, `contact`, `contact-end`, `target`, `turn`, `picture`,
`picture-end`, `arrival` and `horizon`. A `picture` row says when it `arrives`. The horizon is the end
of the last sunlight or contact window, and a row after it has no levels.

### Moving pictures with `REFIT`
Pictures whose turn has begun in the committed plan stay. If the draft has a conflict, or a fault with
only those, that's the reply. The rest, whoever sold them, are put back in order of start and then name,
and each is judged only against those already back. A picture keeps its start and roll if it can.
Otherwise it gets the nearest start that `PICTURE` would allow its order, with ten minutes' notice and
its `not-before`. It takes the earlier of two, and the roll of the first window that works then.

The reply is `OK n`, and a line for each picture whose start or roll changed:
`name seller old-start new-start arrival`. Each move is an edit in your draft, which can conflict or be
undone. If any picture is stuck, nothing changes and the contact stays. Only its seller can drop it,
or give it a later `DUE`. `REFIT` makes one pass, so it can call a picture stuck that another
arrangement would fit.

To see which customers to call, look for `quoted=` after `arrives` in a `picture` row. It's the start
that `PICTURE` replied with, and is shown while the start differs. For a picture that was saved before
there was a `REFIT`, the start that it was saved with counts as both its quote and its `not-before`.

### The night after the last window
At the horizon, the battery has to hold the reserve plus `margin` joules. Before then, only the
reserve applies. Nothing else past the horizon is checked, and the server doesn't guess at the night.
So set `margin` to what the longest night uses, or the next day's windows may get `ERR battery` after
this day is sold. It's 0 until you do. The example allows for 35 minutes at 20 W, and 8 minutes of
radio at 40 W.

### After `ERR clock`
If the clock is wrong now, set it right, or start the server without the wrong `--now`. While the
server runs, connections and drafts stay open, and work goes on as soon as the clock is right.

If it was the commit that had the wrong clock, the plan has moved on to that time, and can't go back.
If that's soon, wait for it. Otherwise stop the server, move the data folder aside, and either restore
a backup from before that commit, or start on a new folder and load the figures, charge, windows and
pictures again. To see what's left in the old folder, run a server on it with `--now` at the time in
the error, and send `SATELLITE` and `TIMELINE`. Whatever was over by that time is only in a backup.

## How the satellite is modeled
- Each second, the battery gains the sunlight's watts until it's full. It loses `idle`, and also
  `camera` during a picture, `wheels` during a turn, and `radio` for the whole of a contact.
- A turn takes the change in roll at the `turn` rate, rounded up, plus `settle`. It ends just as its
  picture starts.
- A picture takes all its storage in its first second. Contacts send pictures oldest first, free
  each byte as it's sent, and pause while the camera runs.
- A new picture gets the earliest second that breaks no rule, in the first window that has one. No
  other picture is moved.
- A `CHARGE` loses what the committed plan drained between the reading and its commit, at most a minute
  later by the server's clock. What the sun gave isn't added, and time past the horizon counts as dark
  with the radio on. A draft's own windows and figures only count from its commit. So if the committed
  plan was wrong about that minute, the saved charge can be high by the difference.

## What's proved, and what isn't
src/physics.stet defines the model second by second. Against that, it's proved that in any plan that
a commit stores, from the commit to the horizon:
- The battery is never below its reserve, and storage is never overfull, at any second.
- At the horizon, the battery holds at least the reserve plus the margin, whichever windows were dropped.
- Every picture is on the ground by its due time, whichever contacts were removed or changed.
- Every picture still to be taken is inside a window of its target, with time to turn from the one
  before.

These are proved of each commit, against the plan before it (`State.commit` in src/state.stet):
- All of the draft is saved, apart from windows that are over, or else nothing is.
- What the draft didn't touch is kept exactly, including a picture's start and due time, and nothing
  is added. All that time takes away is windows that are over and pictures that have arrived. If the
  horizon hasn't passed, the bytes carry on from the model's, and so does the charge unless one is given.
- A window, a picture or the figures are only replaced or removed if they're as the draft first found
  them, or found them after an `UNDO`. A charge is only saved if nobody has committed one since it
  was given.
- It gives a charge that's at most a minute old, or else the earlier plan's horizon hasn't passed.
- The clock is at most a minute behind the plan, and the new plan is dated within a minute of it.
- Another seller's picture is never removed before it has arrived, or altered except by a move that's
  in the draft.
- No picture is added, moved or removed once the turn for it has begun. Only its due time can change.

Most of those take it that the earlier plan was flyable, and had no two things of a kind under one
name. That's proved of the first plan, and every change to the store is proved to keep it so. The
store is trusted to give back what it saved.

These are proved of what a seller is told:
- The reply to `PICTURE` has the start of the picture that was ordered, and the very second at which
  its last byte lands in the draft's plan with that picture added. That's after its start, and no
  later than its due time. A later edit or commit may still move the arrival, but not past the due time
  that the picture then has.
- A cursor has an `arrival` for each picture, at that very second, and a `picture` row's `arrives` is
  the same. The levels worked out for a row are the model's, with bytes captured equal to bytes
  delivered plus bytes aboard.
- A refused request leaves the draft as it was, and an edit brings nothing into it that it doesn't name.
- Only `COMMIT` writes to the store, and it gets `OK` only once the store has taken the change. The
  compiler checks that sessions share no other state, which is what keeps a draft private.

These are proved of `REFIT`:
- A move changes only a picture's start and roll, and never starts it before its `not-before`. Its
  seller, target, length, bytes, due time and quote stay.
- It drops no picture, and changes none but by its list of moves. No other edit puts a picture in a
  draft, except that `PICTURE` adds the seller's own and `DUE` changes the due time of one. Printing
  that list as the reply is only tested.
- With no contact, it leaves a draft that passes `CHECK` as it is.

Checked on every `REFIT`, after its search: that the draft passes `CHECK` against the plan and the clock
as they are then. If it doesn't, the search starts again. It's proved that no `OK` skips that check.

It's proved that a `DUE` that gets `OK` gives the named picture that due time, and changes nothing else
about it or the draft. It never alters another seller's picture. Only tested: which pictures it's refused
for, that every arrival stays the same, and that the new time survives a restart.

Checked on every commit, and not proved: that the byte counts at the start of the plan agree with its
pictures, that neither they nor the time go back, and that a turn that's under way keeps its start.

Only tested, against a separate satellite that flies each second (src/model.tests): that a flyable
plan is never refused, before or during its flight, that `margin` is named only when there's no other
fault, that the next day loads after a night that the margin covers, that placement finds the earliest
time, that `REFIT` keeps what it can, finds the nearest time and calls a picture stuck only if there's
none, that an arrival stays as quoted through its commit, that the rest of the plan's turns, levels
and arrivals stay the same as time passes, and that a charge committed after it was read is no more
than the battery holds, if the committed plan was right about the time between.

Only tested, against a plain ledger of drafts (src/ledger.tests): that each request makes the right
edit and notes what was committed then, that a draft without a conflict is accepted, and what each
seller sees. Also only tested: that a margin that's left out is kept, that older data opens with a
margin of 0, when a row has `quoted=`, that the quote and `not-before` survive a restart, that a
month's 1,400 pictures refit in time, which requests get `ERR clock` and that they change nothing,
parsing, the printing of times and levels, a cursor's order and pages, sign-in, that replies are the
same with and without someone else's draft, commits that race, and that a commit survives crashes and
power cuts.

## The code
| In src/ | |
|-|-|
| main, talk, protocol, session | The listener, one connection, its requests, and what each one does |
| draft, changes, state | A draft, how it's laid over the committed plan, and the commit |
| plan, spans, satellite, units, fault, refusal, clock | The data |
| layout, conditions, projection | The check of a plan |
| placement, refit, timeline, history | Placing a picture, moving those that were sold, the cursor, and the passing of time |
| physics, steady | The definitions and lemmas that the proofs use |
