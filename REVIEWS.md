# Reviews

## 2027-01-07, after `DUE` was added
One small bug was found, and it loses no data. The cases below start from the plan in TICKET.md, at
09:00:00 on 2027-03-01, unless they say otherwise. Times are sent in full.

### What was tried, on the built server
- About 9,700 random drafts by two sellers, against a new model that flies each second, with a kill and
  a restart at a later time after each. Every placement, move, stuck picture, `DUE`, commit and row's
  levels agreed with it.
- On the real clock, drafts left open while a picture began and then arrived.
- Twenty commits at once, strangers and wrong tokens, a last line with no end, odd numbers and times,
  and the year 9999.
- Data files cut short, damaged or removed, a folder moved or deleted in use, and two servers on one
  folder. A journal that's cut short loses its last commit, and the log says so. Nothing was lost
  without a warning.
- 10,000 pictures and 10,000 windows of each kind, with names of 64 characters. Also months that are
  short of power, or sold down to their margin.

### Bug: `DROP CONTACT` is refused for a picture that doesn't need the contact
Bob loads a new prediction, and swaps a contact as NOTES.md says to, with the new one first:

    > BEGIN
    > CONTACT c1 09:59:35 10:05:00 10
    > CHECK
    ERR late e
    > CONTACT c3 11:00:03 11:05:03 10
    > DROP CONTACT c2
    ERR late e

The drop should get `OK`. NOTES.md refuses one that *makes* a picture late, and e was late already. It's
sent on c1 and due at 10:00:00, an hour before c2. Without the line for c3, the same drop gets `OK`.
`DROP CONTACT c3` gets `ERR late e` too, though it only takes back his last line. He's told that a promise
depends on the wrong contact. He can go on by mending e first, or by `UNDO CONTACT c3`.

### For the owner to decide
Each of these follows a rule that's written down, and could still hurt someone. The worst is first.

1. **A contact that's found to be lost after it's over can't be recorded.** Restarted at 10:00:00,
   `DROP CONTACT c1` and `COMMIT` both get `OK`, and change nothing. The timeline has `delivered=300
   aboard=0`, and `DUE e 11:30:00` gets `missing e`. A picture of 1,000 bytes is then sold, which with the
   300 that are really aboard overfills storage. The same happens if the contact passes while the
   customer is being rung. Should there be a way to say what's still aboard, or at least a refusal?
2. **One absent seller keeps a lost contact in the plan.** At 09:40:00, Ann's `DROP CONTACT c1` and
   `REFIT c1` get `ERR late e`, and her `DUE e 11:30:00` gets `ERR not-yours e`. If Bob isn't back in ten
   minutes, that leads to 1. The ticket for `DUE` doesn't list this refusal. It's the open question in
   NOTES.md.
3. **`REFIT` can time out just when it's needed to say which pictures must go.** The plan had a month of
   windows, 20 targets, and 630 pictures in the first fortnight, each due a week after its start. It was
   sold down to its margin, and its battery never filled. With a `CHARGE` 5% below the plan's, `REFIT` listed
   30 stuck pictures in 6.6 s. With 10% below, it got `ERR timeout`. `CHECK` only says `margin`, and a
   `REFIT` can't be narrowed. The promised 1,400 pictures after a 3-second shift took 0.1 s, but 7 to 8.6 s
   with two years of windows and a battery that never fills.
4. **Selling goes on against a charge that's known to be wrong.** After `CHARGE 19000`, Ann's `COMMIT` and
   `REFIT` get `ERR battery 09:00:00`. Bob then sells another picture against 40,000 J, with no warning.
   The owner has ruled that nobody can overrule, but the other sellers could be told.
5. **One commit with a clock that's ahead empties the plan.** Started with `--now` a day late on the same
   folder, `CHARGE 40000` and `COMMIT` get `OK`, and all three pictures count as delivered. The cure in
   README.md is a backup, but it doesn't say how to make one.
6. **A refused `TIMELINE` closes the open cursor** if the plan has a fault, so the next `FETCH` gets
   `no-cursor`. A test asks for that, but README.md says that a refused request changes nothing.

Two gaps that the owner has accepted are as described. A `CHARGE` committed 10 s after it was given, in
a draft that dropped the present sunlight, was saved 100 J high. And in the ticket's case 6, `REFIT` calls
e stuck though moving b would fit both.
