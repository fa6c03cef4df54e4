# Satellite imaging plan drafts
This is a planning server for one small satellite and the people who sell its time. It tells a seller
when a customer's picture can be taken and when it will reach the ground, and it keeps anyone from
selling more than the satellite can do.

Sellers load windows for sunlight, targets and ground contacts, and add or remove pictures in private
drafts. The server finds a time for each picture, allows for turning, and projects the battery and
storage through the contacts that follow. A draft is committed only if the whole plan can still be flown.

To get started, read the next section. [What's proved](#whats-proved-and-what-isnt) says how far you can
rely on the answers, and [The code](#the-code) is for programmers. NOTES.md has the rules that must always
hold, and some finer points.

## Running it
Build the server, and start a rehearsal with one seller, Ann:

    stet build
    TOKENS=ann:ann-0123456789abcdef tmp/main --listen 127.0.0.1:7000 \
      --data rehearsal --now 2027-03-01T09:00:00Z

`TOKENS` has a `name:token` pair for each seller, separated by commas. Use random tokens. There's no
TLS, so listen on a network that you trust. The plan is saved in `--data DIR`, which is `data` by
default. `--now` stops the clock for a rehearsal. Leave it out for real work, and use another folder.

### Selling a picture
In another terminal, connect with any line client, such as `nc 127.0.0.1 7000`. What you type is marked
with `>`. The example needs a new folder, so remove `rehearsal` before you start it a second time.

Ann opens a draft, describes the satellite, and loads one window of each kind. She then orders a picture
of Oslo that takes 20 seconds and 2 GB, and is due at noon. The reply says when it will be taken and when
it will arrive, and `COMMIT` makes the sale.

    > LOGIN ann-0123456789abcdef
    OK ann
    > BEGIN
    OK
    > SATELLITE battery=400000 reserve=100000 storage=8000000000 idle=20 camera=150 wheels=30 radio=40 turn=60 settle=10 margin=61200
    OK
    > CHARGE 300000
    OK
    > SUN orbit-1 2027-03-01T09:00:00Z 2027-03-01T10:00:00Z 80
    OK
    > TARGET oslo-1 2027-03-01T09:30:00Z 2027-03-01T09:32:00Z oslo 15
    OK
    > CONTACT svalbard-1 2027-03-01T10:10:00Z 2027-03-01T10:18:00Z 10000000
    OK
    > PICTURE harbor oslo 20 2000000000 2027-03-01T12:00:00Z
    OK 2027-03-01T09:30:00Z 2027-03-01T10:13:20Z
    > COMMIT
    OK

In a new draft, she can't drop the contact that the picture needs. The timeline shows its arrival:

    > BEGIN
    OK
    > DROP CONTACT svalbard-1
    ERR late harbor
    > TIMELINE 2027-03-01T10:11:00Z
    OK 3
    > FETCH 2
    OK 2 1
    2027-03-01T10:13:20Z arrival harbor charge=376000 captured=2000000000 delivered=2000000000 aboard=0
    2027-03-01T10:18:00Z contact-end svalbard-1 charge=359200 captured=2000000000 delivered=2000000000 aboard=0

A new orbit prediction has Oslo in view 3 seconds later. She loads it, refits, and commits:

    > TARGET oslo-1 2027-03-01T09:30:03Z 2027-03-01T09:32:03Z oslo 15
    OK
    > CHECK
    ERR unseen harbor
    > REFIT
    OK 1
    harbor ann 2027-03-01T09:30:00Z 2027-03-01T09:30:03Z 2027-03-01T10:13:20Z
    > COMMIT
    OK

The contact is lost, and the next one is too late for the picture. The customer agrees to wait, so
she records the new due time, and then drops the contact:

    > BEGIN
    OK
    > CONTACT svalbard-2 2027-03-01T12:00:00Z 2027-03-01T12:08:00Z 10000000
    OK
    > DROP CONTACT svalbard-1
    ERR late harbor
    > DUE harbor 2027-03-01T12:30:00Z
    OK
    > DROP CONTACT svalbard-1
    OK
    > COMMIT
    OK

### Making and restoring a backup
To make a backup, stop the server and copy the whole data folder, as in `cp -a data backup`. To restore
one, stop the server, move the data folder aside, and copy the backup into its place. Whatever was
committed after the copy was made is then missing from the plan.

Make a backup before you upgrade, since an earlier release may refuse a folder that a later one has
saved to.

## The protocol
A request is one line over TCP, and its reply begins with `OK` or `ERR`. Times are RFC 3339, in whole
seconds, and a window includes its start but not its end. Numbers are whole: watts, joules, bytes,
seconds and degrees. A name has up to 64 letters, digits, `-`, `_` and `.`.

| Request | What it does |
|-|-|
| `LOGIN token` | Has to come first. |
| `BEGIN`, `COMMIT`, `ROLLBACK` | Open, save or discard a draft. It belongs to its connection, and ends with it. |
| `CHECK` | Says whether the plan can be flown with the draft, without saving it. |
| `SATELLITE` | Shows the satellite's figures. |
| `TIMELINE [from]` | Opens a cursor on the plan, with your draft if you have one, as it is at that moment. Replies `OK rows`. |
| `FETCH count` | Replies `OK n remaining`, and then n rows. `count` is at most 1,000. |

These edit the open draft:

| Request | What it does |
|-|-|
| `SATELLITE name=value …` | Sets the figures, as above. Only `margin` may be left out, and then stays as it is. `turn` is in degrees a minute. |
| `CHARGE joules` | Says what the battery holds now. See [below](#giving-the-charge). |
| `SUN name from to watts` | Adds a window, or replaces the one of that name. So do the next two. |
| `CONTACT name from to bytes-per-second` | |
| `TARGET name from to target roll` | `roll` is how far to lean, from -90 to 90. |
| `PICTURE name target seconds bytes due [not-before]` | Places a picture, and replies `OK start arrival`. |
| `DUE name time` | Gives your picture a new due time, earlier or later, and changes nothing else. It works until the picture has arrived, and in a draft with a fault. |
| `REFIT [contact]` | Moves pictures so that the plan can be flown, and drops the contact in the same step. See [below](#moving-pictures-with-refit). |
| `DROP kind name` | Removes a `SUN`, `CONTACT`, `TARGET` or `PICTURE`. For a contact, see [below](#dropping-a-contact). |
| `UNDO kind name`, `UNDO SATELLITE` | Forgets what the draft did to that one. |

A refused request changes neither the plan nor your draft, which stays open even after a refused
`COMMIT`. So read each reply before you commit. After `ERR down` or no reply, the commit may or may not
have been saved.

One refusal does change something. A `TIMELINE` that's refused for a fault in the plan, or for `conflict`,
`past` or `full`, closes the open cursor. That's on purpose, so that `FETCH` can't pass off an older plan
as the answer. One that's malformed, or gets `ERR clock`, leaves the cursor open.

| `ERR` | Why |
|-|-|
| `battery time`, `storage time`, `late picture` | The plan would go below the reserve, overfill storage, or miss a due time. |
| `margin time` | The plan would end, at that time, with less than the reserve plus the margin. It has no other fault. |
| `turn a b`, `unseen picture`, `overlap a b` | There's no time to turn, a picture has no window, or two contacts or sunlight windows overlap. |
| `no-charge`, `overcharged`, `stale-charge` | The charge is unknown, is more than the battery holds, or was given over a minute before the commit. Send `CHARGE`. |
| `no-fit reason` | A picture has no `window`, has no free time to `turn`, or meets a fault at every free time. The first one's is given. |
| `stuck n` | `REFIT` found no time for n pictures. A line follows for each: `name seller no-fit reason`. |
| `conflict name` | Someone committed a change to the same thing. `UNDO` yours and look again. For a charge, send a new `CHARGE`. |
| `past picture`, `not-yours picture` | It has begun, or someone else sold it. |
| `past contact` | It began or ended after the draft dropped it. Send `UNDO CONTACT`. |
| `clock time` | The clock is over a minute behind the last commit, which was at that time. Only `LOGIN` and `ROLLBACK` work. |
| `timeout` | The search took 10 s. For a `PICTURE`, narrow it with `not-before` and `due`. |
| `full` | A plan holds 10,000 pictures, and 10,000 windows of each kind. |
| `unknown`, `bad field`, `missing name`, `exists name`, `no-draft`, `in-draft`, `no-cursor` | The request is mistaken. |
| `login`, `busy`, `too-long`, `down` | The token is wrong, the server is full, the line is over 1,024 bytes, or the disk failed. The connection is closed. |

A timeline row is `time event name`, and then `key=value` fields that end with the levels at that
time. The events are `now`, `sun`, `sun-end`, `contact`, `contact-end`, `target`, `turn`, `picture`,
`picture-end`, `arrival` and `horizon`. A `picture` row says when it `arrives`. The horizon is the end
of the last sunlight or contact window, and a row after it has no levels.

### Loading windows
Windows can be loaded in any order, since the plan isn't checked as each one is added or replaced. Send
`CHECK` when you've loaded them all. A window is known by its kind and its name, which has two traps:
- A name that's used twice in one load keeps only the second window, with no warning. So give each pass
  a name of its own, and not just its station's.
- A prediction that's loaded under new names leaves the old target windows in force, so pictures stay
  where they were and `REFIT` moves nothing. Use the same names again, or `DROP` the old windows.

### Giving the charge
The server projects the battery's charge, and `CHARGE` corrects it with a reading. The first commit has to
give one. So does the first after the clock has passed the horizon, since the charge is unknown by then.

Commit within a minute of `CHARGE`, by the server's clock, or you get `stale-charge`. `CHECK` and `REFIT`
don't mind how old it is, so their `OK` doesn't mean that it's still fresh. If someone else commits a
charge after you sent yours, even of the same amount, you get `conflict charge`. Other commits don't
conflict with it. A `CHARGE` has no `UNDO`, so in either case send a new one, or `ROLLBACK` the whole draft.

From its reading to its commit, the charge gains and loses as the committed plan's sunlight and loads
would make it, up to a full battery. Time past the horizon counts as dark with the radio on. A draft's own
windows and loads only count from its commit. So if the committed plan was wrong about that minute, the
saved charge can be high or low by the difference.

If the draft gives another `battery` too, the charge gains up to the smaller of that and the committed
one. But a reading that's more than the committed battery holds gains up to the draft's.

### Dropping a contact
Bytes that are counted as delivered can't be taken back, so commit a lost contact's drop before it
begins. Dropping one that's under way drops only what's left at the commit. One that's over, as your draft
has it, gets `missing`. If the draft itself added that one, `UNDO CONTACT` still takes it back.

If the clock passes a committed contact's start, or reaches its end, after your draft has dropped it, the
draft gets `past` wherever a conflict would show. If it has a conflict too, you're told of that first. Only
`UNDO CONTACT` clears `past`, and loading a new contact under the same name doesn't. All of this goes for
`REFIT contact` as well.

Only a contact's drop gets `past`. If it's just replaced or shortened, the old one counts until the commit,
and so do any bytes that it would have sent by then.

To swap a contact, load the new one first, since `DROP CONTACT` is refused at once if it makes a picture
late or overfills storage. It's never refused for a picture that's due, or storage that overfills, by the
time that contact starts. It goes by the first fault that's found, so an earlier fault can hide the harm
that a drop does until `CHECK` or `COMMIT`. While contacts overlap, a drop can also be refused for a later
fault that was there already. Mend that first, or use `UNDO CONTACT`.

### Moving pictures with `REFIT`
When a new prediction, a low charge or a lost contact spoils the plan, `REFIT` puts the pictures back one
at a time, each as near as it can to where it was. Anyone may send it, and no other request moves a picture.

Pictures whose turn has begun in the committed plan stay. If the draft has a conflict, or a fault with
only those, that's the reply. If it has dropped or moved one of them, it gets `past` until `UNDO PICTURE`.

The other committed pictures are put back first, whoever sold them, and even if the draft has moved them
or given them a `DUE`. Those that the draft ordered come afterward, and are moved even if their time has
passed. A picture that it dropped and then ordered again is one of those, even if the order is the same.
Each group goes by start and then name, and so do the reply's lines.

Each picture is judged only against those already back, and keeps its start and roll if it can.
Otherwise it gets the nearest start that `PICTURE` would allow its order, with ten minutes' notice and
its `not-before`. That's measured from the start that the draft has, and not from the quoted one. It takes
the earlier of two, and the roll of the first window that works then.

The reply is `OK n`, and a line for each picture whose start or roll changed:
`name seller old-start new-start arrival`. Each move is an edit in your draft, which can conflict or be
undone. If any picture is stuck, nothing changes and the contact stays. Only its seller can drop it,
or give it a later `DUE`. `REFIT` makes one pass, so it can call a picture stuck that another
arrangement would fit.

The search has 10 seconds. If a commit or the clock spoils what it found, it starts again within that
time. It skips starts that are sure to have a fault, so a sold-out month gets its list in about a second
or less. It still tries each second while a picture would be late or overfill storage during a contact, or
would break the reserve before it ends. Weeks of such seconds can time out.

To see which customers to call, look for `quoted=` after `arrives` in a `picture` row. It's the start
that `PICTURE` replied with, and is shown while the start differs. For a picture that was saved before
there was a `REFIT`, the start that it was saved with counts as both its quote and its `not-before`.

### The night after the last window
At the horizon, the battery has to hold the reserve plus `margin` joules. Before then, only the
reserve applies. Nothing else past the horizon is checked, and the server doesn't guess at the night.
So set `margin` to what the longest night uses, or the next day's windows may get `ERR battery` after
this day is sold. It's 0 until you do, and in data that was saved without one. The example allows for
35 minutes at 20 W, and 8 minutes of radio at 40 W.

### After `ERR clock`
If the clock is wrong now, set it right, or start the server without the wrong `--now`. While the
server runs, connections and drafts stay open, and work goes on as soon as the clock is right.

If it was the commit that had the wrong clock, the plan has moved on to that time, and can't go back.
If that's soon, wait for it. Otherwise stop the server, move the data folder aside, and either
[restore a backup](#making-and-restoring-a-backup) from before that commit, or start on a new folder and load
the figures, charge, windows and pictures again. To see what's left in the old folder, run a server on it
with `--now` at the time in the error, and send `SATELLITE` and `TIMELINE`. Whatever was over by that time
is only in a backup.

## How the satellite is modeled
- Each second, the battery gains the sunlight's watts until it's full. It loses `idle`, and also
  `camera` during a picture, `wheels` during a turn, and `radio` for the whole of a contact.
- A turn takes the change in roll at the `turn` rate, rounded up, plus `settle`. It ends just as its
  picture starts.
- A picture takes all its storage in its first second. Contacts send pictures oldest first, however
  urgent the others are. They free each byte as it's sent, and pause while the camera runs.
- A new picture gets the earliest second that breaks no rule, in the first window that has one. No
  other picture is moved.

## What's proved, and what isn't
The proofs are about the model above, which src/physics.stet defines second by second. A picture is
"on the ground" when the model says so, since the server hears nothing from the satellite.

They cover the code that checks a plan, edits a draft and commits it. What feeds that code is only
tested: reading a request, signing in, and handing it the right seller, draft, plan and time. So is
printing its answers. The store is trusted to give back what it saved.

### Proved
Every committed plan can be flown, from its commit to its horizon:
- The battery is never below its reserve, and storage is never overfull, at any second.
- At the horizon, the battery holds at least the reserve plus the margin, whichever windows were dropped.
- Every picture is on the ground by its due time, whichever contacts were removed or changed.
- Every picture still to be taken is inside a window of its target, with time to turn from the one
  before. If that one has arrived and left the plan, remembering its roll is only tested.

Of each commit (`State.commit` in src/state.stet):
- All of the draft is saved, apart from windows that are over, or else nothing is.
- What the draft didn't touch is kept exactly, and nothing is added. Time takes away only windows that
  are over and pictures that have arrived.
- Until the horizon, the byte counts carry on from the earlier plan. So does the charge, unless the
  draft gives one.
- A window, a picture or the figures are only replaced or removed if they're still as the draft noted
  them. That it notes them at its first edit, and afresh after an `UNDO`, is only tested.
- A charge is only saved if it's at most a minute old, and nobody has committed one since it was given.
  Once the horizon has passed, a commit has to give one.
- A charge loses all that the plan drained since the draft noted it, and gains no more than the sun gave.
  That it's noted at its reading, and how much of the sun's gain it keeps, are only tested.
- The clock is at most a minute behind the plan, and the new plan is dated within a minute of it.
- Another seller's picture is never removed before it has arrived, or altered except by a move that's
  in the draft.
- No picture is added, moved or removed once the turn for it has begun. Only its due time can change.
- A `DROP CONTACT` is never committed once that contact is over. If it was sent before the contact
  began, it's never committed after a second of it has passed. That's proved for a drop that's the
  draft's first edit, whatever edits but `PICTURE` and `REFIT` follow. Other drafts are only tested.

Of what a seller is told:
- `PICTURE` replies with the picture's start, and the very second at which it arrives in the draft's
  plan. That's after its start, and no later than its due time. The arrival may move afterward, but no
  commit puts it past the due time that the picture then has.
- A cursor has an `arrival` for each picture, at that very second, and a `picture` row's `arrives` is
  the same. The levels worked out for a row are the model's, with bytes captured equal to bytes
  delivered plus bytes aboard.
- A refused request leaves the draft as it was. Apart from `REFIT`, an edit brings nothing into the
  draft that it doesn't name.
- Only `COMMIT` writes to the store, and it gets `OK` only once the store has taken the change. The
  compiler checks that sessions share no other state, which is what keeps a draft private.

Of `REFIT` and `DUE`:
- A move changes only a picture's start and roll, and never starts it before its `not-before`. Its
  seller, target, length, bytes, due time and quote stay.
- `REFIT` drops no picture, and changes none but by its list of moves. That it drops the contact that
  it's given, and no other, is only tested.
- With no contact, `REFIT` changes nothing in a draft that passes `CHECK`.
- A `DUE` that gets `OK` gives the picture that due time, and changes nothing else about it or the
  draft. It never alters another seller's picture.
- No other request puts a picture in a draft, except that `PICTURE` adds the seller's own.

### Checked each time, and not proved
- On every commit: that the byte counts at the start of the plan agree with its pictures, that neither
  they nor the time go back, and that a turn that's under way keeps its start.
- On every move: that it starts from the picture as the draft has it. The rule for a move, above,
  relies on that.
- After every `REFIT` search: that the draft passes `CHECK`. If it doesn't, the search starts again. It's
  proved that no `OK` skips this check. That it uses the latest plan and time is only tested.

### Only tested
Against a separate satellite that flies each second (src/drawn/model.tests):
- A plan that can be flown is never refused, before or during its flight.
- `margin` is named only when there's no other fault, and the next day loads after a night that the
  margin covers.
- `PICTURE` finds the earliest time, and the arrival stays as quoted through its commit.
- `REFIT` keeps what it can, finds the nearest time, and calls a picture stuck only if there's none.
- A draft's own orders never make `REFIT` move a committed picture, or call it stuck.
- `DUE` leaves every arrival the same.
- A contact's drop gets `missing` or `past` only when it's too late, and no byte of a lost one is counted.
- The rest of the plan's turns, levels and arrivals stay the same as time passes.
- A charge that's committed after it was read is just what the battery holds, if the committed plan was
  right about the time between, whatever else was committed meanwhile. Past the horizon, it's no more.

Against a plain ledger of drafts (src/ledger.tests): each request makes the right edit, a draft without a
conflict is accepted, and each seller sees the committed plan with their own draft.

By other tests:
- Commits that race, and that a commit survives crashes and power cuts.
- A due time, quote and `not-before` survive a restart, and older data opens with a margin of 0.
- Which pictures `DUE` is refused for, and when `DROP CONTACT` is refused at once.
- Which requests get `ERR clock`, and that they change nothing.
- A margin that's left out is kept.
- A cursor's order and pages, and when a row has `quoted=`.
- Replies are the same with and without someone else's draft.
- A month's 1,400 pictures refit in time, and so do sold-out months that run short of charge or downlink.

## The code
| In src/ | |
|-|-|
| main, talk, protocol, session | The listener, one connection, its requests, and what each one does |
| draft, changes, reading, state | A draft, how it and its charge are laid over the committed plan, and the commit |
| plan, spans, satellite, units, fault, refusal, clock | The data |
| layout, conditions, projection | The check of a plan |
| placement, refit, hopeless | Placing a picture, moving those that were sold, and the starts that a move can skip |
| timeline, history | The cursor, and the passing of time |
| physics, steady | The definitions and lemmas that the proofs use |
