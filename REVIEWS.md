# Reviews

## 2027-01-07, after `DUE` was added
One small bug was found, and it loses no data. The cases below start from the plan in TICKET.md, at
09:00:00 on 2027-03-01, unless they say otherwise. Times are sent in full.

### What was tried, on the built server
- About 9,700 random drafts by two sellers, against a new model that flies each second, with a kill and
  a restart at a later time after each. Every placement, move, stuck picture, `DUE`, commit and row's
  levels agreed with it.
- On the real clock, drafts left open while a picture began and then arrived.
- Twenty commits at once, strangers and wrong tokens, a last line with no end, odd numbers and times,
  and the year 9999.
- Data files cut short, damaged or removed, a folder moved or deleted in use, and two servers on one
  folder. A journal that's cut short loses its last commit, and the log says so. Nothing was lost
  without a warning.
- 10,000 pictures and 10,000 windows of each kind, with names of 64 characters. Also months that are
  short of power, or sold down to their margin.

### Bug: `DROP CONTACT` is refused for a picture that doesn't need the contact
Bob loads a new prediction, and swaps a contact as NOTES.md says to, with the new one first:

    > BEGIN
    > CONTACT c1 09:59:35 10:05:00 10
    > CHECK
    ERR late e
    > CONTACT c3 11:00:03 11:05:03 10
    > DROP CONTACT c2
    ERR late e

The drop should get `OK`. NOTES.md refuses one that *makes* a picture late, and e was late already. It's
sent on c1 and due at 10:00:00, an hour before c2. Without the line for c3, the same drop gets `OK`.
`DROP CONTACT c3` gets `ERR late e` too, though it only takes back his last line. He's told that a promise
depends on the wrong contact. He can go on by mending e first, or by `UNDO CONTACT c3`.

### For the owner to decide
Each of these follows a rule that's written down, and could still hurt someone. The worst is first.

1. **A contact that's found to be lost after it's over can't be recorded.** Restarted at 10:00:00,
   `DROP CONTACT c1` and `COMMIT` both get `OK`, and change nothing. The timeline has `delivered=300
   aboard=0`, and `DUE e 11:30:00` gets `missing e`. A picture of 1,000 bytes is then sold, which with the
   300 that are really aboard overfills storage. The same happens if the contact passes while the
   customer is being rung. Should there be a way to say what's still aboard, or at least a refusal?
2. **One absent seller keeps a lost contact in the plan.** At 09:40:00, Ann's `DROP CONTACT c1` and
   `REFIT c1` get `ERR late e`, and her `DUE e 11:30:00` gets `ERR not-yours e`. If Bob isn't back in ten
   minutes, that leads to 1. The ticket for `DUE` doesn't list this refusal. It's the open question in
   NOTES.md.
3. **`REFIT` can time out just when it's needed to say which pictures must go.** The plan had a month of
   windows, 20 targets, and 630 pictures in the first fortnight, each due a week after its start. It was
   sold down to its margin, and its battery never filled. With a `CHARGE` 5% below the plan's, `REFIT` listed
   30 stuck pictures in 6.6 s. With 10% below, it got `ERR timeout`. `CHECK` only says `margin`, and a
   `REFIT` can't be narrowed. The promised 1,400 pictures after a 3-second shift took 0.1 s, but 7 to 8.6 s
   with two years of windows and a battery that never fills.
4. **Selling goes on against a charge that's known to be wrong.** After `CHARGE 19000`, Ann's `COMMIT` and
   `REFIT` get `ERR battery 09:00:00`. Bob then sells another picture against 40,000 J, with no warning.
   The owner has ruled that nobody can overrule, but the other sellers could be told.
5. **One commit with a clock that's ahead empties the plan.** Started with `--now` a day late on the same
   folder, `CHARGE 40000` and `COMMIT` get `OK`, and all three pictures count as delivered. The cure in
   README.md is a backup, but it doesn't say how to make one.
6. **A refused `TIMELINE` closes the open cursor** if the plan has a fault, so the next `FETCH` gets
   `no-cursor`. A test asks for that, but README.md says that a refused request changes nothing.

Two gaps that the owner has accepted are as described. A `CHARGE` committed 10 s after it was given, in
a draft that dropped the present sunlight, was saved 100 J high. And in the ticket's case 6, `REFIT` calls
e stuck though moving b would fit both.

## 2027-01-07, a second look at the same code
One bug was found, which shows only on the real clock and loses no data. The findings above weren't
tried again. Times are sent in full.

### What was tried, on the built server
- 14 minutes on the real clock, with 24 servers and three sellers on each, while pictures began and
  arrived under open drafts. That was 111,000 random requests and 7,700 commits. The levels agreed with
  a flight of each second, each commit saved what its draft had shown, and no other picture changed.
- A `CHARGE` followed by `PICTURE`, `REFIT` and `COMMIT` at a person's pace, in sunlight and in the dark.
- Eight hopeless searches at once, and fewer on one and two cores. Nobody else was held up, and the
  work stopped at the timeout.
- A piped file of 9,000 windows with CRLF, a client that hangs up after `COMMIT` or never reads, 1,500
  silent strangers, and SIGTERM during a search.
- A write that fails and then recovers, a folder reached through a link or copied while idle, and the
  growth of disk and memory over 1,500 commits.
- Folders saved by the first release and by the one before `REFIT`. Both open with the same timeline,
  and those releases refuse to open today's data.
- `PICTURE` in a month that was sold until the battery ran short. The slowest took 1.8 s.

### Bug: after a `CHARGE` in sunlight, what `REFIT` finds can't be committed a second later
Run without `--now`. The times here are as if it began at 09:00:00, when Ann commits:

    SATELLITE battery=100000 reserve=20000 storage=1000 idle=10 camera=100 wheels=0 radio=0 turn=60 settle=0
    CHARGE 20300
    SUN s 09:00:00 12:00:00 11
    TARGET x1 09:30:00 09:40:00 x 0
    CONTACT c1 09:50:00 09:55:00 10
    PICTURE a x 25 100 12:00:00

The picture waits for the battery until 09:36:15. In a new draft, she gives the very charge that the
timeline shows, and takes two seconds to type each `COMMIT`:

    09:00:02 > CHARGE 20302    OK
    09:00:04 > COMMIT          ERR battery 09:36:40
    09:00:04 > REFIT           OK 1 / a ann 09:36:15 09:36:17 09:50:10
    09:00:06 > COMMIT          ERR battery 09:36:42
    09:00:06 > REFIT           OK 1 / a ann 09:36:17 09:36:19 09:50:10
    09:00:08 > COMMIT          ERR battery 09:36:44

A `COMMIT` soon after `REFIT` should get `OK`, since nobody else has committed, the charge is fresh and
the picture is half an hour off. Each of these plans can be flown, and README.md says that such a plan is
never refused. The first refusal does follow from its rule that what the sun gave isn't added, and rule
11 only promises "at that moment". But `REFIT` is the cure for a low charge, and here it fails every
time, and puts the customer's picture off again with each try. A new `PICTURE` that waits for the battery
after a `CHARGE` is refused at its commit in the same way.

In the dark, or with `--now`, the first `COMMIT` gets `OK`. In sunlight, she got through by sending a
fresh `CHARGE` between `REFIT` and `COMMIT`, which nothing tells her to do.

**If the search takes over a second, `REFIT` itself gets `ERR timeout`.** The plan had 1,401 pictures,
4,000 orbits, a battery that's slow to fill, and a low `CHARGE` given in sunlight. With `--now`, `REFIT` moved
25 pictures in 1.5 s. On the real clock it timed out three times out of three. With 2,000 orbits, 0.8 s
became 4 to 6 s.

### For the owner to decide
Each follows a written rule. They start from the plan in TICKET.md, and the worst is first.

1. **A prediction that's loaded under new names leaves the old target windows in force.** After `TARGET
   x1-new 09:30:03 09:31:03 x 5`, `CHECK` gets `OK`, `REFIT` gets `OK 0`, and a is committed at 09:30:00
   with roll 0, as x1 had it. Sunlight and contacts would get `overlap`. Should two windows that see one
   target at two rolls at once get it too?
2. **`REFIT` lets an uncommitted picture push out a sold one.** Ann sends `PICTURE d y 50 100 12:00:00
   10:00:00`, and Bob commits the same order as f. Her `COMMIT` gets `ERR turn f d`. Her `REFIT` then
   calls Bob's f stuck, since d is first by name. With `TARGET y3 10:50:00 10:51:00 y 20`, it moves f by 20
   minutes, and she commits. The ticket asks for that order, but NOTES.md says that a draft holds no time.
3. **A name that's used twice in one load loses the first window.** Two `CONTACT sv` lines, for passes at
   11:20:00 and 11:40:00, both get `OK`, and only the second is saved. The reply is the same for adding
   and replacing, so a supplier's file that names passes by their station would load without a warning.
4. **A `CHARGE` can't be taken back.** If Bob commits a charge after Ann gives hers, her `CHECK` and
   `TIMELINE` get `conflict charge`, and there's no `UNDO CHARGE`. She has to replace his newer reading, or
   roll back everything else in her draft.
