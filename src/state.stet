// The stored data, and the one way to change it.
import server/saved_state
import server/store
import ./draft { Draft, Edit }
import ./history
import ./physics
import ./plan { Plan, is_move }
import ./projection
import ./units { Joules, Name, Second }

// Only this module can write the plan, and `commit` is its one way to do so.
pub type State { pub readonly plan: Plan = Plan {} }

pub State is store.Tables

// This is true of the first plan, and every commit keeps it so.
spec fn is_sound(plan: Plan) -> Bool { physics.is_flyable(plan) and plan.has_own_names() }

pub fn State.new() -> State {
  claim is_sound(result.plan)

  State {}
}

pub const database = saved_state.Database<State>.new()

pub State is saved_state.Stored {
  // This runs after every change, and nothing is saved if a rule is broken.
  fn rules(before: State, after: State, edit tx: saved_state.Tx) {
    was = before.plan.opening
    now = after.plan.opening
    tx.guard_rule("time never goes back", now.at >= was.at)
    tx.guard_rule(
      "bytes that were captured or delivered stay counted",
      now.captured >= was.captured and now.delivered >= was.delivered,
    )

    // This is proved of every change to the store, so a new way to write the plan can't skip it.
    proved require if is_sound(before.plan) { is_sound(after.plan) }
  }
}

pub fn State.commit(edit self, proposed: Draft, now: Second) {
  claim if succeeds { physics.is_flyable(@plan) }
  claim if is_sound(old @plan) { is_sound(@plan) }
  claim if succeeds { @plan.opening.at == max(now, old @plan.opening.at) }

  // What's saved is dated within a minute of the clock. So a charge isn't taken for a later one,
  // and no window with more than a minute to run is left out as over.
  claim if succeeds { now <= @plan.opening.at <= now + 60 }

  // The charge is never a guess. It was read in the last minute, or the plan projects it this far.
  claim if succeeds { proposed.knows_the_charge(old @plan, now) }

  // A draft is saved whole or not at all.
  claim if succeeds { proposed.is_saved_in(old @plan, @plan) }
  claim if fails { identical(self, old self) }

  // It keeps what it didn't touch, and replaces nothing that was committed after it touched it.
  claim if succeeds and is_sound(old @plan) {
    proposed.keeps_the_rest(old @plan, @plan) and proposed.has_seen(old @plan, @plan.opening.at)
  }

  // Whatever is in a draft, nobody else's customer loses a picture, or has it changed except by
  // one of the draft's moves.
  claim if succeeds and is_sound(old @plan) {
    every i, picture in (old @plan).pictures {
      picture.what.seller == proposed.seller
        or history.keeps_picture(old @plan, @plan, i)
        or any to in @plan.pictures { proposed.has_picture(to) and is_move(picture, to) }
    }
  }

  // No picture is added, moved or removed once the turn for it has begun. Its due time may change.
  claim if succeeds and is_sound(old @plan) { history.keeps_the_past(old @plan, @plan) }

  // No contact's drop is committed once its deadline has come.
  claim if succeeds {
    every name: Name { not proposed.is_too_late(name, @plan.opening.at) }
  }

  history.check_clock(@plan, now)
  proposed.check_reading_is_fresh(now)
  proposal = proposed.proposal(@plan, now)
  _ = projection.check(proposal)
  @plan = proposal
}

// ## Proofs about several commits

// Nothing calls this. Whatever the times, the amounts and the rest of the two drafts, a charge
// can't be committed over one that was committed after it was given.
pub fn keeps_newer_charge(
  edit state: State,
  edit slow: Draft,
  edit quick: Draft,
  charges: [Joules; 2],
  times: [Second; 4],
) -> Bool fails nothing {
  claim result

  slow.apply(state.plan, :charge(charges[0]), times[0]) catch _ { return false }
  quick.apply(state.plan, :charge(charges[1]), times[1]) catch _ { return false }
  state.commit(quick, times[2]) catch _ { return true }
  state.commit(slow, times[3]) catch _ { return true }
  false
}

// Nothing calls this either. A draft drops a contact that's in the plan it has `seen`, and makes
// any other edits. Whatever has been committed since, the drop is committed before the contact's
// end. If it was made before the contact began, not a second of that has passed (rule 12).
pub fn drops_contact_in_time(
  edit state: State,
  seen: Plan,
  name: Name,
  edits: [(Edit, Second)],
  times: [Second; 2],
) -> Bool fails nothing {
  claim result

  contact = seen.contacts.first_where(it => it.name == name) else return true
  var open = Draft.new("anyone")
  open.apply(seen, :drop(:contact, name), times[0]) catch _ { return true }
  had_begun = contact.start < max(times[0], seen.opening.at)
  for (change, at) in edits {
    invariant open.is_too_late(name, if had_begun { contact.end } else { contact.start + 1 })

    if change != :undo(:contact, name) {
      open.apply(state.plan, change, at) catch _ {}
    }
  }

  state.commit(open, times[1]) catch _ { return true }
  state.plan.opening.at < contact.end and (had_begun or state.plan.opening.at <= contact.start)
}
