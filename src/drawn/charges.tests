// Compares a CHARGE that's committed some time after it was read with the model's battery.
import random
import /src/draft { Draft }
import /src/fault { Fault }
import /src/plan { Plan }
import /src/refusal { Refusal }
import /src/samples { craft }
import /src/satellite { Satellite }
import /src/spans { Span }
import /src/state { State }
import /src/units { Second }
import ./generators {
  before_the_rush, busy_from, commit_sky, draft_sky, random_edit, random_sky, sell_pictures,
}
import ./model { Flight, harm_in, last_window_end }

// Bob doesn't know of the reading, but the battery that he commits is big enough for it.
fn commit_any_edit(edit rng: random.Rng, edit state: State, flight: Flight) {
  change = random_edit(edit rng)
  if change is :satellite(given) and given.satellite.battery < flight.charge { return }
  var open = Draft.new("bob")
  open.apply(state.plan, change, flight.now) catch _ {}
  state.commit(open, flight.now) catch _ {}
}

// The battery really holds what was read, and goes on being used and filled until the commit.
test "if the plan is right, a charge that's committed late is just what the battery holds" {
  set_time_limit(120s)
  var outcomes = Map<Text, Int>()
  for seed in 0..1_000 {
    var rng = random.new(u64(seed)), flight = before_the_rush()
    var state = commit_sky(random_sky(edit rng)) catch _ { continue }
    sell_pictures(edit rng, edit state)

    read_at = busy_from + rng.below(90)
    while flight.now < read_at { flight.fly_one_second(state.plan) }
    found = min(flight.charge + rng.below([20, 200][rng.below(2)]), craft.battery)
    flight.charge = found
    (gained_before, drained_before) = (flight.gained, flight.drained)
    var open = Draft.new("ann"), has_filled = false
    open.apply(state.plan, :charge(found), read_at)

    // Other commits fold those seconds away, so the plan no longer has all that happened in them.
    // They also change the windows and figures for the seconds that are left.
    for _ in 0..rng.below(90) {
      if flight.now >= last_window_end(state.plan) { break }
      flight.fly_one_second(state.plan)
      if flight.charge == state.plan.satellite.battery { has_filled = true }
      if rng.below(8) == 0 { commit_any_edit(edit rng, edit state, flight) }
      expect (seed, open.proposal(state.plan, flight.now).opening.charge) == (seed, flight.charge)
    }

    // A fuller battery does no harm, so only the charge's age can be a reason to refuse it.
    if flight.now > read_at + 60 {
      expect state.commit(open, flight.now) fails Refusal.stale_charge
      outcomes.increment("stale")
      continue
    }

    state.commit(open, flight.now)
    expect (seed, harm_in(flight, state.plan)) == (seed, none)
    expect (seed, state.plan.opening.charge) == (seed, flight.charge)
    if flight.drained == drained_before {
      outcomes.increment(if has_filled { "filled" } else { "gained" })
    } else if has_filled {
      outcomes.increment("filled and drained")
    } else if found + flight.gained - gained_before > craft.battery {
      outcomes.increment("only had room because it drained")
    } else {
      outcomes.increment(if flight.charge < found { "fell" } else { "rose" })
    }
  }

  expect outcomes.size == 7 and outcomes.all((_, count) => count > 10)
}

fn cut_off<T: Copy>(windows: [Span<T>], end: Second) -> List<Span<T>> {
  windows.filter(it => it.start < end).map(it => Span { ..it, end: min(it.end, end) })
}

// The satellite flies the whole sky, of which the server has been told none, or only the first
// part. The rest comes with the charge, so the horizon may pass before, during or after the wait.
test "wherever a correct plan ends, a new charge is no more than the battery holds" {
  set_time_limit(120s)
  var committed = 0, had_fallen = 0
  for seed in 0..600 {
    var rng = random.new(u64(seed)), flight = before_the_rush(), state = State.new()
    sky = random_sky(edit rng)
    if harm_in(flight, sky) is not none { continue }
    if rng.below(4) > 0 {
      known_until = busy_from + rng.below(150)
      state = commit_sky(Plan {
        ..sky,
        satellite: Satellite { ..sky.satellite, margin: 0 },
        sunlight: cut_off(sky.sunlight, known_until),
        contacts: cut_off(sky.contacts, known_until),
      })
    }

    read_at = busy_from + rng.below(90)
    while flight.now < read_at { flight.fly_one_second(sky) }
    found = flight.charge
    open = draft_sky(sky, found, state.plan, read_at)
    (waited, horizon) = (rng.below(61), last_window_end(state.plan))
    for _ in 0..waited { flight.fly_one_second(sky) }

    state.commit(open, flight.now) catch Fault.battery(_) | Fault.margin(_) { continue }
    charge = state.plan.opening.charge
    expect (seed, charge <= flight.charge) == (seed, true)

    // It's only low if some of the wait was past the horizon.
    if flight.now <= horizon { expect (seed, charge) == (seed, flight.charge) }

    // Nor is more taken off than a satellite without pictures can use.
    expect charge >= found - waited * (craft.idle + craft.radio)
    committed += 1
    if flight.charge < found { had_fallen += 1 }
  }

  expect committed > 300 and had_fallen > 100
}
