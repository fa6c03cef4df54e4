# Satellite imaging plan drafts
This is a planning server for one small satellite and the people who sell its time. It tells a seller
when a customer's picture can be taken and when it will reach the ground, and it keeps anyone from
selling more than the satellite can do.

Sellers load windows for sunlight, targets and ground contacts, and add or remove pictures in private
drafts. The server finds a time for each picture, allows for turning, and projects the battery and
storage through the contacts that follow. A draft is committed only if the whole plan can still be flown.

To get started, read the next section. [What's proved](#whats-proved-and-what-isnt) says how far you can
rely on the answers, and [The code](#the-code) is for programmers. NOTES.md has the rules that must always
hold, and some finer points.

## Running it
Build the server, and start a rehearsal with one seller, Ann:

    stet build
    TOKENS=ann:ann-0123456789abcdef tmp/main --listen 127.0.0.1:7000 \
      --data rehearsal --now 2027-03-01T09:00:00Z

`TOKENS` has a `name:token` pair for each seller, separated by commas. Use random tokens. There's no
TLS, so listen on a network that you trust. The plan is saved in `--data DIR`, which is `data` by
default. `--now` stops the clock for a rehearsal. Leave it out for real work, and use another folder.

### Selling a picture
In another terminal, connect with any line client, such as `nc 127.0.0.1 7000`. What you type is marked
with `>`. The example needs a new folder, so remove `rehearsal` before you start it a second time.

Ann opens a draft, describes the satellite, and loads one window of each kind. She then orders a picture
of Oslo that takes 20 seconds and 2 GB, and is due at noon. The reply says when it will be taken and when
it will arrive, and `COMMIT` makes the sale.

    > LOGIN ann-0123456789abcdef
    OK ann
    > BEGIN
    OK
    > SATELLITE battery=400000 reserve=100000 storage=8000000000 idle=20 camera=150 wheels=30 radio=40 turn=60 settle=10 margin=61200
    OK
    > CHARGE 300000
    OK
    > SUN orbit-1 2027-03-01T09:00:00Z 2027-03-01T10:00:00Z 80
    OK
    > TARGET oslo-1 2027-03-01T09:30:00Z 2027-03-01T09:32:00Z oslo 15
    OK
    > CONTACT svalbard-1 2027-03-01T10:10:00Z 2027-03-01T10:18:00Z 10000000
    OK
    > PICTURE harbor oslo 20 2000000000 2027-03-01T12:00:00Z
    OK 2027-03-01T09:30:00Z 2027-03-01T10:13:20Z
    > COMMIT
    OK

In a new draft, she can't drop the contact that the picture needs. The timeline shows its arrival:

    > BEGIN
    OK
    > DROP CONTACT svalbard-1
    ERR late harbor
    > TIMELINE 2027-03-01T10:11:00Z
    OK 3
    > FETCH 2
    OK 2 1
    2027-03-01T10:13:20Z arrival harbor charge=376000 captured=2000000000 delivered=2000000000 aboard=0
    2027-03-01T10:18:00Z contact-end svalbard-1 charge=359200 captured=2000000000 delivered=2000000000 aboard=0

A new orbit prediction has Oslo in view 3 seconds later. She loads it, refits, and commits:

    > TARGET oslo-1 2027-03-01T09:30:03Z 2027-03-01T09:32:03Z oslo 15
    OK
    > CHECK
    ERR unseen harbor
    > REFIT
    OK 1
    harbor ann 2027-03-01T09:30:00Z 2027-03-01T09:30:03Z 2027-03-01T10:13:20Z
    > COMMIT
    OK

The contact is lost, and the next one is too late for the picture. The customer agrees to wait, so
she records the new due time, and then drops the contact:

    > BEGIN
    OK
    > CONTACT svalbard-2 2027-03-01T12:00:00Z 2027-03-01T12:08:00Z 10000000
    OK
    > DROP CONTACT svalbard-1
    ERR late harbor
    > DUE harbor 2027-03-01T12:30:00Z
    OK
    > DROP CONTACT svalbard-1
    OK
    > COMMIT
    OK

### Making and restoring a backup
To make a backup, stop the server and copy the whole data folder, as in `cp -a data backup`. To restore
one, stop the server, move the data folder aside, and copy the backup into its place. Whatever was
committed after the copy was made is then missing from the plan.

Make a backup before you upgrade, since an earlier release may refuse a folder that a later one has
saved to.

## The protocol
A request is one line over TCP, and its reply begins with `OK` or `ERR`. Times are RFC 3339, in whole
seconds, and a window includes its start but not its end. Numbers are whole: watts, joules, bytes,
seconds and degrees. A name has up to 64 letters, digits, `-`, `_` and `.`.

| Request | What it does |
|-|-|
| `LOGIN token` | Has to come first. |
| `BEGIN`, `COMMIT`, `ROLLBACK` | Open, save or discard a draft. It belongs to its connection, and ends with it. |
| `CHECK` | Says whether the plan can be flown with the draft, without saving it. |
| `SATELLITE` | Shows the satellite's figures. |
| `TIMELINE [from]` | Opens a cursor on the plan, with your draft if you have one, as it is at that moment. Replies `OK rows`. |
| `FETCH count` | Replies `OK n remaining`, and then n rows. `count` is at most 1,000. |

These edit the open draft:

| Request | What it does |
|-|-|
| `SATELLITE name=value …` | Sets the figures, as above. Only `margin` may be left out, and then stays as it is. `turn` is in degrees a minute. |
| `CHARGE joules` | Says what the battery holds now. See [below](#giving-the-charge). |
| `SUN name from to watts` | Adds a window, or replaces the one of that name. So do the next two. |
| `CONTACT name from to bytes-per-second` | |
| `TARGET name from to target roll` | `roll` is how far to lean, from -90 to 90. |
| `PICTURE name target seconds bytes due [not-before]` | Places a picture, and replies `OK start arrival`. |
| `DUE name time` | Gives your picture a new due time, earlier or later, and changes nothing else. It works until the picture has arrived, and in a draft with a fault. |
| `REFIT [contact]` | Moves pictures so that the plan can be flown, and drops the contact in the same step. See [below](#moving-pictures-with-refit). |
| `DROP kind name` | Removes a `SUN`, `CONTACT` or `TARGET`, or a `PICTURE` that you sold. For a contact, see [below](#dropping-a-contact). |
| `UNDO kind name`, `UNDO SATELLITE` | Forgets what the draft did to that one. |

A refused request changes neither the plan nor your draft, which stays open even after a refused
`COMMIT`. So read each reply before you commit. After `ERR down` or no reply, the commit may or may not
have been saved.

One refusal does change something. A `TIMELINE` that's refused for a fault in the plan, or for `conflict`,
`past` or `full`, closes the open cursor. That's on purpose, so that `FETCH` can't pass off an older plan
as the answer. One that's malformed, or gets `ERR clock`, leaves the cursor open.

| `ERR` | Why |
|-|-|
| `battery time`, `storage time`, `late picture` | The plan would go below the reserve, overfill storage, or miss a due time. |
| `margin time` | The plan would end, at that time, with less than the reserve plus the margin. It has no other fault. |
| `turn a b`, `unseen picture`, `overlap a b` | There's no time to turn, a picture has no window, or two contacts or sunlight windows overlap. |
| `no-charge`, `overcharged`, `stale-charge` | The charge is unknown, is more than the battery holds, or was given over a minute before the commit. Send `CHARGE`. |
| `no-fit reason` | A picture has no `window`, has no free time to `turn`, or meets a fault at every free time. The first one's is given. |
| `stuck n` | `REFIT` found no time for n pictures. A line follows for each: `name seller no-fit reason`. |
| `conflict name` | Someone committed a change to the same thing. `UNDO` yours and look again. For a charge, send a new `CHARGE`. |
| `past picture`, `not-yours picture` | It has begun, or someone else sold it. |
| `past contact` | It began or ended after the draft dropped it. Send `UNDO CONTACT`. |
| `clock time` | The clock is over a minute behind the last commit, which was at that time. Only `LOGIN` and `ROLLBACK` work. |
| `timeout` | The search took 10 s. For a `PICTURE`, narrow it with `not-before` and `due`. |
| `full` | A plan holds 10,000 pictures, and 10,000 windows of each kind. |
| `unknown`, `bad field`, `missing name`, `exists name`, `no-draft`, `in-draft`, `no-cursor` | The request is mistaken. |
| `login`, `busy`, `too-long`, `down` | The token is wrong, the server is full, the line is over 1,024 bytes, or the disk failed. The connection is closed. |

A timeline row is `time event name`, and then `key=value` fields that end with the levels at that
time. The events are `now`, `sun`, `sun-end`, `contact`, `contact-end`, `target`, `turn`, `picture`,
`picture-end`, `arrival` and `horizon`. A `picture` row says when it `arrives`. The horizon is the end
of the last sunlight or contact window, and a row after it has no levels.

### Loading windows
Windows can be loaded in any order, since the plan isn't checked as each one is added or replaced. Send
`CHECK` when you've loaded them all. A window is known by its kind and its name, which has two traps:
- A name that's used twice in one load keeps only the second window, with no warning. So give each pass
  a name of its own, and not just its station's.
- A prediction that's loaded under new names leaves the old target windows in force, so pictures stay
  where they were and `REFIT` moves nothing. Use the same names again, or `DROP` the old windows.

### Giving the charge
The server projects the battery's charge, and `CHARGE` corrects it with a reading. The first commit has to
give one. So does the first after the clock has passed the horizon, since the charge is unknown by then.

Commit within a minute of `CHARGE`, by the server's clock, or you get `stale-charge`. `CHECK` and `REFIT`
don't mind how old it is, so their `OK` doesn't mean that it's still fresh. If someone else commits a
charge after you sent yours, even of the same amount, you get `conflict charge`. Other commits don't
conflict with it. A `CHARGE` has no `UNDO`, so in either case send a new one, or `ROLLBACK` the whole draft.

From its reading to its commit, the charge gains and loses as the committed plan's sunlight and loads
would make it, up to a full battery. Time past the horizon counts as dark with the radio on. A draft's own
windows and loads only count from its commit. So if the committed plan was wrong about that minute, the
saved charge can be high or low by the difference.

If the draft gives another `battery` too, the charge gains up to the smaller of that and the committed
one. But a reading that's more than the committed battery holds gains up to the draft's.

### Dropping a contact
Bytes that are counted as delivered can't be taken back, so commit a lost contact's drop before it
begins. Dropping one that's under way drops only what's left at the commit. One that's over, as your draft
has it, gets `missing`. If the draft itself added that one, `UNDO CONTACT` still takes it back.

If the clock passes a committed contact's start, or reaches its end, after your draft has dropped it, the
draft gets `past` wherever a conflict would show. If it has a conflict too, you're told of that first. Only
`UNDO CONTACT` clears `past`, and loading a new contact under the same name doesn't. All of this goes for
`REFIT contact` as well.

Only a contact's drop gets `past`. If it's just replaced or shortened, the old one counts until the commit,
and so do any bytes that it would have sent by then.

To swap a contact, load the new one first, since `DROP CONTACT` is refused at once if it makes a picture
late or overfills storage. It's never refused for a picture that's due, or storage that overfills, by the
time that contact starts. It goes by the first fault that's found, so an earlier fault can hide the harm
that a drop does until `CHECK` or `COMMIT`. While contacts overlap, a drop can also be refused for a later
fault that was there already. Mend that first, or use `UNDO CONTACT`.

### Moving pictures with `REFIT`
When a new prediction, a low charge or a lost contact spoils the plan, `REFIT` puts the pictures back one
at a time, each as near as it can to where it was. Anyone may send it, and no other request moves a picture.

Pictures whose turn has begun in the committed plan stay. If the draft has a conflict, or a fault with
only those, that's the reply. If it has dropped or moved one of them, it gets `past` until `UNDO PICTURE`.

The other committed pictures are put back first, whoever sold them, and even if the draft has moved them
or given them a `DUE`. Those that the draft ordered come afterward, and are moved even if their time has
passed. A picture that it dropped and then ordered again is one of those, even if the order is the same.
Each group goes by start and then name, and so do the reply's lines.

Each picture is judged only against those already back, and keeps its start and roll if it can.
Otherwise it gets the nearest start that `PICTURE` would allow its order, with ten minutes' notice and
its `not-before`. That's measured from the start that the draft has, and not from the quoted one. It takes
the earlier of two, and the roll of the first window that works then.

The reply is `OK n`, and a line for each picture whose start or roll changed:
`name seller old-start new-start arrival`. Each move is an edit in your draft, which can conflict or be
undone. If any picture is stuck, nothing changes and the contact stays. Only its seller can drop it,
or give it a later `DUE`. `REFIT` makes one pass, so it can call a picture stuck that another
arrangement would fit.

The search has 10 seconds. If a commit or the clock spoils what it found, it starts again within that
time. It skips starts that are sure to have a fault, so a sold-out month gets its list in about a second
or less. It still tries each second while a picture would be late or overfill storage during a contact, or
would break the reserve before it ends. Weeks of such seconds can time out.

To see which customers to call, look for `quoted=` after `arrives` in a `picture` row. It's the start
that `PICTURE` replied with, and is shown while the start differs. For a picture that was saved before
there was a `REFIT`, the start that it was saved with counts as both its quote and its `not-before`.

### The night after the last window
At the horizon, the battery has to hold the reserve plus `margin` joules. Before then, only the
reserve applies. Nothing else past the horizon is checked, and the server doesn't guess at the night.
So set `margin` to what the longest night uses, or the next day's windows may get `ERR battery` after
this day is sold. It's 0 until you do, and in data that was saved without one. The example allows for
35 minutes at 20 W, and 8 minutes of radio at 40 W.

### After `ERR clock`
If the clock is wrong now, set it right, or start the server without the wrong `--now`. While the
server runs, connections and drafts stay open, and work goes on as soon as the clock is right.

If it was the commit that had the wrong clock, the plan has moved on to that time, and can't go back.
If that's soon, wait for it. Otherwise stop the server, move the data folder aside, and either
[restore a backup](#making-and-restoring-a-backup) from before that commit, or start on a new folder and load
the figures, charge, windows and pictures again. To see what's left in the old folder, run a server on it
with `--now` at the time in the error, and send `SATELLITE` and `TIMELINE`. Whatever was over by that time
is only in a backup.

## How the satellite is modeled
- Each second, the battery gains the sunlight's watts until it's full. It loses `idle`, and also
  `camera` during a picture, `wheels` during a turn, and `radio` for the whole of a contact.
- A turn takes the change in roll at the `turn` rate, rounded up, plus `settle`. It ends just as its
  picture starts.
- A picture takes all its storage in its first second. Contacts send pictures oldest first, however
  urgent the others are. They free each byte as it's sent, and pause while the camera runs.
- A new picture gets the earliest second that breaks no rule, in the first window that has one. No
  other picture is moved.

## What's proved, and what isn't
In short, it's proved that a committed plan can be flown. The battery keeps its reserve, storage never
overfills, every picture arrives by its due time, and bytes captured equal bytes delivered plus bytes
aboard. It's also proved that a draft is saved whole or not at all.

It's only tested that the server never refuses a plan that can be flown, that `PICTURE` and `REFIT` choose
the best times, and that a commit survives a crash. So is the code around the proofs, which reads a
request, signs a seller in, passes on the right draft, plan and time, and prints the answer. The store is
trusted to give back what it saved.

The proofs are about the model above, which src/physics.stet defines second by second. A picture is
"on the ground" when the model says so, since the server hears nothing from the satellite.

### Proved
- **The plan.** The battery and storage are within their limits at every second from a commit to its
  horizon, and the battery has its margin then, whichever windows were dropped. Each picture that's still
  to be taken is in view, with time to turn. Remembering the roll of one that has arrived is only tested.
- **A commit.** It saves all of the draft but windows that are over. It keeps the rest exactly, apart from
  what's over or has arrived, and replaces nothing that has changed since the draft noted it. Until the
  horizon, the byte counts carry on, and so does the charge unless the draft gives one. The new plan is
  dated within a minute of the clock.
- **Drafts.** A refused request leaves the draft as it was, and an edit other than `REFIT` adds nothing that
  it doesn't name. Only `COMMIT` writes to the store, and it gets `OK` only once the store has taken the
  change. The compiler checks that sessions share nothing else, which keeps a draft private.
- **Sold pictures.** No picture is added, moved or removed once its turn has begun. Another seller's stays
  until it arrives, and changes only by a move in the draft. Apart from `REFIT`, a request only ever puts
  the seller's own picture in a draft.
- **`PICTURE` and the timeline.** The reply has the picture's start, and the very second of its arrival in
  the draft's plan, which is by its due time. A cursor has each picture's exact arrival, and the model's levels.
- **`CHARGE`.** A charge is only saved if it's at most a minute old, and nobody has committed one since. It
  loses all that the plan drained since the draft noted it, and gains no more than the sun gave. Once the
  horizon has passed, a commit has to give one.
- **`DROP CONTACT`.** A drop is never committed once its contact is over, or has begun if it hadn't at the
  drop. That's proved for a draft's first edit, whatever edits but `PICTURE` and `REFIT` follow.
- **`REFIT`.** It drops no picture, and changes none but by its list of moves. A move changes only a start and
  a roll, and keeps to the `not-before`. With no contact, it changes nothing in a draft that passes `CHECK`.
- **`DUE`.** It gives the seller's own picture that due time, and changes nothing else in the draft.

### Checked each time, and not proved
- Every commit checks that the opening byte counts agree with the pictures, that neither they nor the time
  go back, and that a turn that's under way keeps its start.
- Every move is checked to start from the picture as the draft has it, which the proof of `REFIT` relies on.
- After each `REFIT` search the draft has to pass `CHECK`. It's proved that no `OK` skips this, and only
  tested that it uses the latest plan and time.

### Only tested
- **Against a separate satellite that flies each second** (src/drawn/). A plan that can be flown is never
  refused, and its turns, rolls, levels and arrivals stay the same as time passes. `PICTURE` finds the
  earliest time, and `DUE` moves no arrival. `REFIT` keeps what it can, finds the nearest time, calls a picture
  stuck only if there's none, and puts sold pictures first. A late `CHARGE` is just what the battery holds if
  the committed plan was right, and no more past the horizon. A contact's drop gets `missing` or `past`
  only when it's too late, and no byte of a lost one is counted. `margin` is named only when there's no
  other fault, and the next day loads after a night that it covers.
- **Against a plain ledger of drafts** (src/ledger.tests). Each request makes the right edit, and a draft
  notes a thing at its first edit and afresh after an `UNDO`. A draft without a conflict is accepted, and
  each seller sees the committed plan with their own draft.
- **By example.** Commits race and survive power cuts, older data opens, and a backup restores the plan.
  No reply depends on someone else's draft, and a month's 1,400 pictures refit in time. Examples also cover
  which contact `REFIT` drops, when a `DUE` or a drop is refused at once, what survives a restart, `ERR clock`,
  a margin that's left out, the traps in naming windows, and a cursor's order, pages and `quoted=`.

## The code
`stet test` runs the tests, and `stet prove` proves the claims. .ci/run has all that a change has to pass.

| In src/ | What's there |
|-|-|
| main, talk, protocol, session | The listener, one connection, its requests, and what each one does |
| draft, draft/ | A draft and its edits, the plan that it proposes, its `REFIT`, and what a commit owes it |
| changes, contact_changes, picture_changes | What a draft does to each of the plan's lists |
| reading | How a charge gets from its reading to its commit |
| state | The stored plan, and the commit |
| plan, spans, satellite, units, fault, refusal, clock | The data |
| layout, conditions, projection | The check of a plan |
| placement | Placing a picture |
| refit, growing_plan, hopeless | Putting pictures back, the plan that they go into, and the starts that can be skipped |
| timeline, history | The cursor, and the passing of time |
| physics, steady | The definitions and lemmas that the proofs use |

A module's own tests are in the .tests file of its name. The others are here:

| Tests | What's there |
|-|-|
| src/main.tests, src/client.tests | Scenes that run the whole server, by subject, and the helpers that talk to it |
| src/ledger.tests, src/samples.tests | A plain model of drafts for those scenes, and small plans for the other tests |
| src/drawn/ | The slow satellite, generators of random plans, and the tests that compare the planner with it |
| test/ | Scripts that run the built server on the largest plans and on a backup, and their shared harness |
