// The plan that a draft would make, laid over whatever is committed by now.
part of draft

// Returns the plan as it would be if the draft were committed now. It has yet to be checked.
pub fn Draft.proposal(self, committed: Plan, now: Second) -> Plan {
  spec is_usual = succeeds and physics.is_flyable(committed) and committed.has_own_names()

  claim if succeeds { result.opening.at == max(now, committed.opening.at) }
  claim if is_usual { result.has_own_names() }
  claim if succeeds { @is_saved_in(committed, result) }
  claim if succeeds and result.is_charge_known and @reading is none {
    @knows_the_charge(committed, now)
  }

  claim if is_usual { @keeps_the_rest(committed, result) }
  claim if is_usual { @has_seen(committed, result.opening.at) }
  claim if is_usual { history.keeps_the_past(committed, result) }
  claim if succeeds {
    every name: Name { not @is_too_late(name, result.opening.at) }
  }

  current = history.as_of(committed, now)
  proposal = @laid_over(current, committed.horizon())
  history.check_same_past(current, proposal)
  proposal
}

// `current` is what's left of the committed plan, which ended at `horizon`.
fn Draft.laid_over(self, current: Plan, horizon: Second) -> Plan {
  if @satellite is some(change) and change.before != current.satellite {
    fail Refusal.conflict("satellite")
  }

  if @reading is some(reading) { reading.check_no_conflict(current) }

  opens = current.opening.at
  var proposal = Plan {
    ..current,
    satellite: @satellite?.after else current.satellite,
    sunlight: @sunlight.laid_over(current.sunlight, opens),
    contacts: @contacts.changes.laid_over(current.contacts, opens),
    views: @views.laid_over(current.views, opens),
    // A picture whose time has passed is refused later, and not quietly left out like a window.
    pictures: @pictures.changes.laid_over(current.pictures),
  }

  if @reading is some(reading) { reading.put_into(edit proposal, horizon) }

  // A conflict comes first, since a contact that a colleague has moved may not have begun at all.
  @contacts.check_drops_are_in_time(opens)
  proposal
}

// ## Checking it

pub fn Draft.passes_check(self, committed: Plan, now: Second) -> Bool {
  _ = projection.check(@proposal(committed, now)) catch _ { return false }
  true
}

// Returns none if there's no fault, or if a conflict leaves no plan to check.
fn Draft.fault(self, committed: Plan, now: Second) -> Fault? {
  proposal = @proposal(committed, now) catch _ { return none }
  _ = projection.check(proposal) catch fault { return fault }
  none
}

pub fn Draft.check_reading_is_fresh(self, now: Second) {
  if @reading is some(reading) { reading.check_is_fresh(now) }
}
