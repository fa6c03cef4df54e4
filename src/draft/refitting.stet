// What REFIT does to a draft. The search itself is in refit.stet.
part of draft

pub data Refitted { draft: Draft, moves: List<Move> }

// Returns the draft without this contact, and with its pictures moved so that it can be flown.
pub fn Draft.refitted(self, committed: Plan, contact: Name?, now: Second) -> Refitted {
  // Only starts and rolls change, and only as the moves say (rule 9).
  claim if succeeds {
    every move in result.moves { is_move(move.from, move.to) }
  }

  claim if succeeds { changes_only(@pictures, result.draft.pictures, result.moves) }
  claim if succeeds {
    identical(self, Draft { ..result.draft, contacts: @contacts, pictures: @pictures })
  }

  // A plan that passes CHECK is left alone (rule 10).
  claim if contact is none and @passes_check(committed, now) {
    succeeds and result.moves.is_empty() and identical(result.draft, self)
  }

  var edited = self
  if contact is some(name) { edited.contacts.drop(committed, name, now) }

  // Every picture would be kept, and this finds that out with one projection.
  if edited.passes_check(committed, now) { return Refitted { draft: edited, moves: [] } }

  current = history.as_of(committed, now)
  proposal = edited.laid_over(current, committed.horizon())
  begun = history.names_begun(current)
  fixed = Plan { ..proposal, pictures: proposal.pictures.filter(it => begun.has(it.name)) }
  history.check_same_past(current, fixed)

  waiting = proposal.pictures.filter(it => not begun.has(it.name))
  moves = refit.put_back(fixed, waiting, @pictures.ordered)
  for move in moves {
    invariant changes_only(@pictures, edited.pictures, moves)

    edited.pictures.make_move(current, move)
  }

  Refitted { draft: edited, moves }
}

// Under each name, the draft has what it had or what a move gave it. So no picture is dropped, and
// its own orders are the same ones.
spec fn changes_only(before: PictureChanges, after: PictureChanges, moves: [Move]) -> Bool {
  (was, now) = (before.changes, after.changes)
  identical(after.ordered, before.ordered) and every name: Name {
    (now.touches(name) == was.touches(name) and now.wanted(name) == was.wanted(name))
      or any move in moves { now.wanted(name) == move.to }
  }
}
