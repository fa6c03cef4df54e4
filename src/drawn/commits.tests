// Compares what can be committed, before and during a flight, with the model.
import random
import /src/draft { Draft }
import /src/fault { Fault }
import /src/history
import /src/projection
import /src/refusal { Refusal }
import /src/samples { craft, span }
import /src/satellite { Satellite }
import /src/units { Joules, Name }
import ./generators {
  before_the_rush, busy_from, commit_sky, random_draft, random_edit, random_sky, sell_pictures,
}
import ./model { Flight, can_follow, last_window_end }

fn changed_figures(was: Satellite, now: Satellite) -> List<Text> {
  [
    ("battery", was.battery != now.battery),
    ("reserve", was.reserve != now.reserve),
    ("storage", was.storage != now.storage),
    ("idle", was.idle != now.idle),
    ("camera", was.camera != now.camera),
    ("wheels", was.wheels != now.wheels),
    ("radio", was.radio != now.radio),
    ("turn", was.turn != now.turn),
    ("settle", was.settle != now.settle),
    ("margin", was.margin != now.margin),
  ].filter_map(((name, has_changed)) => if has_changed { some("{name}") } else { none })
}

// The one flight keeps its own charge and files from start to end, and follows whichever plan is
// committed at each second. So this also fails if a commit rewrites the past.
test "whatever sellers commit while it flies, the satellite comes to no harm" {
  set_time_limit(120s)
  var arrived = 0, commits_in_flight = 0, new_charges = 0, new_figures = Map<Text, Int>()
  for seed in 0..300 {
    var rng = random.new(u64(seed)), flight = Flight { charge: craft.battery }
    var state = commit_sky(random_sky(edit rng)) catch _ { continue }

    // Each draft is made before the rush, and committed at some second of it or just before.
    var waiting = List<(Int, Draft)>()
    for i in 0..40 {
      open = random_draft(edit rng, state.plan, "p{i}")
      if rng.below(4) == 0 {
        state.commit(open, 0) catch _ {}
      } else {
        waiting.push((busy_from - 10 + rng.below(140), open))
      }
    }

    var promised = Set<Name>()
    while flight.now < last_window_end(state.plan) {
      for (commits_at, made) in waiting {
        if commits_at != flight.now { continue }

        // The battery may turn out to hold more or less than was projected.
        found: Joules? = if rng.below(5) == 0 { some(rng.below(1_200)) } else { none }
        var open = copy made
        if found is some(charge) { open.apply(state.plan, :charge(charge), flight.now) }

        figures = state.plan.satellite
        state.commit(open, flight.now) catch _ { continue }
        commits_in_flight += 1
        for name in changed_figures(figures, state.plan.satellite) { new_figures.increment(name) }
        if found is some(charge) {
          flight.charge = charge
          new_charges += 1
        }

        expect state.plan.satellite.reserve <= flight.charge <= state.plan.satellite.battery
        expect flight.level().aboard <= state.plan.satellite.storage
      }

      expect history.as_of(state.plan, flight.now).opening == flight.level()
      for picture in state.plan.pictures {
        if picture.start <= flight.now { promised.add(picture.name) }
      }

      flight.fly_one_second(state.plan) catch harm { panic("seed {seed}: {harm}") }
    }

    expect every name in promised { flight.arrivals.has(name) }
    expect flight.captured == flight.delivered
    arrived += flight.arrivals.size
  }

  expect arrived > 300 and commits_in_flight > 1_000 and new_charges > 300
  expect new_figures.size == 10 and new_figures.all((_, count) => count > 20)
}

// The night begins when the last window ends, wherever the sellers have left that.
test "whatever is sold or dropped, the next day loads if its night uses no more than the margin" {
  set_time_limit(120s)
  var loaded = 0
  for seed in 0..200 {
    var rng = random.new(u64(seed))
    var state = commit_sky(random_sky(edit rng)) catch _ { continue }
    for i in 0..20 {
      var open = random_draft(edit rng, state.plan, "p{i}")
      if rng.below(4) == 0 and state.plan.sunlight.last() is some(last) {
        open.apply(state.plan, :drop(:sun, last.name), 0) catch _ {}
      }

      state.commit(open, 0) catch _ { continue }
      figures = state.plan.satellite
      if figures.margin == 0 or figures.idle == 0 { continue }

      dawn = last_window_end(state.plan) + figures.margin / figures.idle
      var later = copy state, next_day = Draft.new("ann")
      next_day.apply(later.plan, :sun(span("next", dawn, dawn + 100, 100)), 0)
      later.commit(next_day, 0) catch refusal { panic("seed {seed}: {refusal}") }
      loaded += 1
    }
  }

  expect loaded > 500
}

// What has already happened can't be mended, so it's no reason to refuse an edit.
test "an edit in flight is accepted exactly when the rest of the plan can be flown" {
  set_time_limit(120s)
  var accepted = 0, refused = 0
  for seed in 0..100 {
    var rng = random.new(u64(seed)), flight = before_the_rush()
    var state = commit_sky(random_sky(edit rng)) catch _ { continue }
    sell_pictures(edit rng, edit state)
    while flight.now < busy_from { flight.fly_one_second(state.plan) }
    while flight.now < last_window_end(state.plan) {
      flight.fly_one_second(state.plan)
      var open = Draft.new("ann")
      open.apply(state.plan, random_edit(edit rng), flight.now) catch _ { continue }
      proposal = open.proposal(state.plan, flight.now) catch Refusal.past(_) { continue }
      _ = projection.check(proposal) catch Fault(fault) {
        if fault is :overlap(_, _) { continue }  // The flight doesn't mind those.
        expect (seed, fault, can_follow(flight, proposal)) == (seed, fault, false)
        refused += 1
        continue
      }

      expect (seed, can_follow(flight, proposal)) == (seed, true)
      accepted += 1
    }
  }

  expect accepted > 1_000 and refused > 100
}
