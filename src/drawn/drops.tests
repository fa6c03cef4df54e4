// Compares DROP CONTACT with the model.
import random
import /src/draft { Draft, GivenSatellite }
import /src/fault { Fault }
import /src/plan { Plan }
import /src/samples { fault_in, span }
import /src/satellite { Satellite }
import /src/spans { Span }
import /src/units { ByteRate }
import ./generators { before_the_rush, commit_sky, random_sky, sell_pictures }
import ./model { harm_in }

fn near_an_end(edit rng: random.Rng, contact: Span<ByteRate>) -> Int {
  [contact.start, contact.end][rng.below(2)] + rng.below(9) - 5
}

// A contact that's dropped before it begins really is lost, so the satellite sends nothing on it.
test "a drop is committed exactly when it's in time, and no byte of a lost contact is counted" {
  set_time_limit(120s)
  var outcomes = Map<Text, Int>()
  for seed in 0..1_000 {
    var rng = random.new(u64(seed)), flight = before_the_rush(), open = Draft.new("ann")
    var state = commit_sky(random_sky(edit rng)) catch _ { continue }
    sell_pictures(edit rng, edit state)
    lost = state.plan.contacts[rng.below(state.plan.contacts.size)]
    times = List.filled_by(2, _ => near_an_end(edit rng, lost))
    (dropped_at, committed_at) = (min(times[0], times[1]), max(times[0], times[1]))
    var real = copy state.plan
    if dropped_at <= lost.start { real.contacts.retain(it => it != lost) }

    // Bob's commits fold the contact away once it's over.
    if rng.below(2) == 0 {
      state.commit(Draft.new("bob"), dropped_at) catch _ {}
    }

    {
      if rng.below(2) == 0 {
        open.apply(state.plan, :drop(:contact, lost.name), dropped_at)
      } else {
        open = open.refitted(state.plan, lost.name, dropped_at).draft
      }
    } catch refusal {
      expect (seed, "{refusal}" == "missing {lost.name}") == (seed, lost.end <= dropped_at)
      outcomes.increment(if lost.end <= dropped_at { "missing" } else { "needed" })
      continue
    }

    expect (seed, dropped_at < lost.end) == (seed, true)
    if rng.below(3) == 0 {
      open.apply(state.plan, :contact(span(lost.name, 900, 901, 1)), dropped_at)
    }

    if rng.below(2) == 0 {
      state.commit(Draft.new("bob"), committed_at) catch _ {}
    }

    is_too_late = dropped_at <= lost.start < committed_at or lost.end <= committed_at
    state.commit(open, committed_at) catch refusal {
      expect (seed, "{refusal}" == "past {lost.name}") == (seed, is_too_late)
      outcomes.increment(if is_too_late { "past" } else { "needed" })
      continue
    }

    expect (seed, is_too_late) == (seed, false)
    while flight.now < committed_at { flight.fly_one_second(real) }
    expect (seed, state.plan.opening.delivered) == (seed, flight.delivered)
    outcomes.increment(if dropped_at <= lost.start { "whole" } else { "rest" })
  }

  expect outcomes.size == 5 and outcomes.all((_, count) => count > 20)
}

// The draft has cut some contacts short or lost storage, and may have loaded one's replacement.
test "a drop is refused just for a new fault that comes after its contact starts" {
  set_time_limit(120s)
  var outcomes = Map<Text, Int>()
  for seed in 0..1_000 {
    var rng = random.new(u64(seed)), open = Draft.new("ann")
    var state = commit_sky(random_sky(edit rng)) catch _ { continue }
    sell_pictures(edit rng, edit state)
    for contact in state.plan.contacts {
      if rng.below(4) == 0 {
        open.apply(state.plan, :contact(Span { ..contact, end: contact.start + 1 }), 0)
      }
    }

    if rng.below(3) == 0 {
      satellite = Satellite { ..state.plan.satellite, storage: rng.below(100) }
      open.apply(state.plan, :satellite(GivenSatellite { satellite }), 0)
    }

    // The replacement and a due time may start on the very second of a fault, or next to it.
    replaced = state.plan.contacts[rng.below(state.plan.contacts.size)]
    var start = replaced.start
    if rng.below(2) == 0 and fault_in(open.proposal(state.plan, 0)) is some(:storage(at)) {
      start = at - rng.below(2)
    }

    if rng.below(4) > 0 {
      open.apply(state.plan, :contact(span("swap", start, start + 20, 1)), 0)
    }

    if rng.below(3) == 0 and state.plan.pictures.first() is some(first) {
      open.apply(state.plan, :due(first.name, start + rng.below(2)), 0)
    }

    before = open.proposal(state.plan, 0)
    for contact in before.contacts {
      after = Plan { ..before, contacts: before.contacts.filter(it => it != contact) }
      fault = fault_in(after)
      harm_at = match fault {
        some(:late(name)) => after.pictures.first_where(it => it.name == name)?.what.due
        some(:storage(at)) => some(at)
        else => none
      }

      var dropping = copy open, refusal: Fault? = none
      dropping.apply(state.plan, :drop(:contact, contact.name), 0) catch Fault(it) { refusal = it }
      is_new = harm_at is not none and fault != fault_in(before)
      is_refused = is_new and harm_at is some(at) and at > contact.start
      expect (seed, refusal) == (seed, if is_refused { fault } else { none })

      // No drop that's let through spoils a plan's promises.
      if refusal is none and fault_in(before) is none {
        expect harm_in(before_the_rush(), after) is not some(:late | :storage)
      }

      if is_new and harm_at is some(at) {
        outcomes.increment("{fault is some(:late(_))} {(at - contact.start).clamp(-1, 2)}")
      }
    }
  }

  expect outcomes.size == 8 and outcomes.all((_, count) => count > 5)
}
