# Notes

## Rules that must always hold
1. The committed plan never drains the battery below its reserve, at any moment. It ends with at least
   its reserve plus its margin, whichever windows were dropped.
2. The committed plan never overfills storage, at any moment.
3. A promised picture reaches the ground by its due time. No contact can be removed if that would
   make one late.
4. Bytes captured always equal bytes delivered plus bytes still aboard.
5. Each picture is taken while its target is in view, with time to turn from the one before.
6. Nobody sees my draft until I commit it. It's then saved whole or not at all, and it never undoes
   what someone else has committed.
7. A picture can't be added, moved or removed once the turn for it has begun.
8. Nothing is saved while the clock is more than a minute behind the plan.
9. Another seller's picture changes only by a move that a `REFIT` reply listed. A move changes only a
   picture's start and roll. It keeps its seller, target, length, bytes and due time, is never lost, and
   never starts before its `not-before`.
10. After `REFIT` gets `OK`, `CHECK` would at that moment. A bare `REFIT` moves nothing in a plan that
    passes `CHECK`.
11. `DUE` changes nothing but that one due time, which survives a restart once it's committed. Every
    picture keeps its start, roll, `not-before`, quoted start and arrival.
12. A committed contact that a draft dropped before it began never counts as having sent a byte once
    that drop is committed.
13. If the committed plan was right about the time between, a saved charge is never above the
    battery's true level. It's exactly that, unless the battery both filled and drained, or the horizon
    passed.
14. An uncommitted picture never makes `REFIT` move a committed one, or call it stuck.

## Other rules that a user would notice
README.md has the rules for `CHARGE`, for dropping a contact and for `REFIT`.

### Drafts
- Nobody can overrule. A plan that breaks a rule is never committed, even if its charge or lost contact
  is the truth. Everyone goes on seeing the plan as it was.
- A draft holds no time for its seller. If someone else commits first and the two don't fit, the
  commit is refused.
- A draft notes a thing when it first edits it, and not when the seller looks at it. So an edit
  replaces, without a conflict, whatever was committed before that.
- A draft with a fault can't place a picture or show a timeline until it's mended.
- A connection that's silent for an hour is closed, and its draft is lost.

### Pictures
- A new picture's turn begins at least ten minutes after it's placed, which leaves time to commit.
- The promise is the due time, as `DUE` last gave it. A later commit may put off a picture's arrival,
  but not past that.
- `DUE` takes any time, even one that's past. If the picture can't arrive by then, the draft has the
  fault `late`. Giving the same time again still counts as an edit, and can conflict.
- If a picture arrives before its `DUE` is committed, the draft gets `conflict` until `UNDO PICTURE`.
  Another `DUE` for it gets `missing`, as it does once someone has committed its removal.
- `UNDO PICTURE` forgets every move and due time that the draft gave a picture, and the order itself if
  that isn't committed yet.
- A picture leaves the plan once it has arrived, and its name is free again. Only its bytes stay in
  the totals, so the server is no record of past sales.

### Windows and the satellite
- Everyone may change windows and the satellite.
- A window that's over is ignored, and one that has begun counts from now.
- The satellite starts at roll 0, and stays at the last picture's roll.
- Reloading a target's window with another roll is refused while a picture depends on the old one,
  until `REFIT` gives it the new roll.
- A new `turn` or `settle` is checked against the pictures still to be taken, and not those aboard.
  It gets `past` while it would change a turn that's under way.
- A `margin` that's left out of `SATELLITE` stays as the draft has it, or else as committed. Like
  `reserve`, it's `bad` if it's more than `battery`.
- A plan with no sunlight or contact left ends at once, so it needs its margin then.

### The clock
- With the clock up to a minute behind, the plan waits at the time of its last commit, and a new
  commit is dated then too. So such commits can't walk the plan back.
- `ERR clock` comes before any other refusal of a well-formed request.
