# Notes

## Rules that must always hold
1. The committed plan never drains the battery below its reserve, at any moment. It ends with at least
   its reserve plus its margin, whichever windows were dropped.
2. The committed plan never overfills storage, at any moment.
3. A promised picture reaches the ground by its due time. No contact can be removed if that would
   make one late.
4. Bytes captured always equal bytes delivered plus bytes still aboard.
5. Each picture is taken while its target is in view, with time to turn from the one before.
6. Nobody sees my draft until I commit it. It's then saved whole or not at all, and it never undoes
   what someone else has committed.
7. A picture can't be added, moved or removed once the turn for it has begun.
8. Nothing is saved while the clock is more than a minute behind the plan.
9. Another seller's picture changes only by a move that a `REFIT` reply listed. A move changes only a
   picture's start and roll. It keeps its seller, target, length, bytes and due time, is never lost, and
   never starts before its `not-before`.
10. After `REFIT` gets `OK`, `CHECK` would at that moment. A bare `REFIT` moves nothing in a plan that
    passes `CHECK`.
11. `DUE` changes nothing but that one due time, which survives a restart once it's committed. Every
    picture keeps its start, roll, `not-before`, quoted start and arrival.
12. A committed contact that a draft dropped before it began never counts as having sent a byte once
    that drop is committed.
13. If the committed plan was right about the time between, a saved charge is never above the
    battery's true level. It's exactly that, unless the battery both filled and drained, or the horizon
    passed.
14. An uncommitted picture never makes `REFIT` move a committed one, or call it stuck.

## Other rules that a user would notice
- Nobody can overrule. A plan that breaks a rule is never committed, even if its charge or lost contact
  is the truth. Everyone goes on seeing the plan as it was.
- Only its seller removes a picture or changes its due time. Everyone may change windows and the
  satellite, and `REFIT`.
- The oldest picture is sent first. An urgent one doesn't jump the queue.
- If a draft gives another `battery`, its `CHARGE` gains up to the smaller of that and the committed one.
  A charge that's more than the committed battery holds gains up to the draft's.
- A new picture's turn begins at least ten minutes after it's placed, which leaves time to commit.
- A draft holds no time for its seller. If someone else commits first and the two don't fit, the
  commit is refused. Only `REFIT` moves a picture, since its time may have been quoted.
- The promise is the due time, as `DUE` last gave it. A later commit may put off a picture's arrival,
  but not past that.
- `DUE` takes any time, even one that's past. If the picture can't arrive by then, the draft has the
  fault `late`. Giving the same time again still counts as an edit, and can conflict.
- If a picture arrives before its `DUE` is committed, the draft gets `conflict` until `UNDO PICTURE`.
  Another `DUE` for it gets `missing`, as it does once someone has committed its removal.
- To swap a contact, load the new one first. `DROP CONTACT` goes by the first fault that's found, so
  an earlier one can hide the harm that it does. That, and other edits to windows, are only checked by
  `CHECK` and `COMMIT`.
- A draft with a fault can't place a picture or show a timeline until it's mended.
- A window that's over is ignored, and one that has begun counts from now.
- A contact is `missing` if it's over as the draft has it, even one that the draft added. `UNDO CONTACT`
  still works on it.
- Loading a new contact under a dropped one's name doesn't save the draft from `past`. Replacing one
  with no `DROP` never gets `past`, and the old one counts until the commit.
- A draft that has both a conflict and a drop that's `past` is told of the conflict first.
- A picture leaves the plan once it has arrived, and its name is free again. Only its bytes stay in
  the totals, so the server is no record of past sales.
- A draft notes a thing when it first edits it, and not when the seller looks at it. So an edit
  replaces, without a conflict, whatever was committed before that.
- `CHECK` doesn't mind how old a `CHARGE` is. Only `COMMIT` does, and it goes by the server's clock.
- A `CHARGE` gets `conflict charge` if someone else commits one after it was sent, even of the same
  amount. A commit that gives no charge doesn't conflict with it.
- Once the clock passes the horizon the charge is unknown, and the next draft has to give it.
- `margin` is 0 at first, and in data that was saved without one. Left out of `SATELLITE`, it stays as
  the draft has it, or else as committed. Like `reserve`, it's `bad` if it's more than `battery`.
- A plan with no sunlight or contact left ends at once, so it needs its margin then.
- The satellite starts at roll 0, and stays at the last picture's roll.
- Reloading a target's window with another roll is refused while a picture depends on the old one,
  until `REFIT` gives it the new roll.
- A new `turn` or `settle` is checked against the pictures still to be taken, and not those aboard.
  It gets `past` while it would change a turn that's under way.
- With the clock up to a minute behind, the plan waits at the time of its last commit, and a new
  commit is dated then too. So such commits can't walk the plan back.
- `ERR clock` comes before any other refusal of a well-formed request, and leaves a cursor open.
- A picture that a draft drops and then orders again is uncommitted, even if the order is the same.
- `REFIT` measures "nearest" from the start that the draft has, and not from the quoted one.
- `REFIT` gets `past` if the draft has dropped or moved a picture whose turn has since begun in the
  committed plan. `UNDO PICTURE` mends that. An uncommitted picture whose time has passed is moved.
- If a commit or the clock spoils what `REFIT` found while it searched, it starts again, within the
  same 10 seconds.
- `UNDO PICTURE` forgets all that the draft did to a picture: every move and due time, and the order
  itself if that isn't committed yet.
- A connection that's silent for an hour is closed, and its draft is lost.
