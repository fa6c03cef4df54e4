// Compares the check of a plan, PICTURE and the timeline with the model.
import random
import /src/draft { Draft }
import /src/history
import /src/placement
import /src/projection
import /src/samples { with_picture }
import /src/units { time_text }
import ./generators {
  arrivals_shown, before_the_rush, busy_from, commit_sky, random_order, random_sky,
}
import ./model { Harm, earliest_flyable, finish, harm_in, last_window_end, picture_for }

test "a plan is accepted exactly when it can be flown, and projected as it's flown" {
  var outcomes = Set<Harm?>()
  for seed in 0..1_500 {
    var rng = random.new(u64(seed)), plan = random_sky(edit rng)
    for i in 0..rng.below(5) {
      view = plan.views[rng.below(6)]
      start = view.start + rng.below(view.end - view.start)
      plan = with_picture(plan, picture_for(random_order(edit rng, "p{i}"), view, start))
    }

    harm = harm_in(before_the_rush(), plan)
    outcomes.add(harm)
    forecast = projection.check(plan) catch fault {
      expect (seed, fault, harm is none) == (seed, fault, false)
      expect (seed, fault == :margin(last_window_end(plan))) == (seed, harm == :margin)
      continue
    }

    expect (seed, harm) == (seed, none)
    var flight = before_the_rush()
    while flight.now < last_window_end(plan) {
      flight.fly_one_second(plan)
      expect projection.advance(plan, forecast.stop_by(flight.now), flight.now).level
        == flight.level()
    }

    for i, picture in plan.pictures {
      expect flight.arrivals.get(picture.name) == forecast.arrival(i)
    }
  }

  expect outcomes.size == Harm.all.size + 1
}

test "a picture is placed at the first time that can be flown, and refused only if there's none" {
  set_time_limit(120s)
  var placed_count = 0, refused_count = 0
  for seed in 0..60 {
    var rng = random.new(u64(seed)), plan = random_sky(edit rng)
    if harm_in(before_the_rush(), plan) is not none { continue }
    for i in 0..8 {
      order = random_order(edit rng, "p{i}")
      expected = earliest_flyable(before_the_rush(), plan, order)
      placed = placement.place(plan, order, "ann") catch _ {
        expect (seed, expected) == (seed, none)
        refused_count += 1
        continue
      }

      plan = expected else panic("seed {seed} placed a picture that can't be flown")
      expect plan.pictures.has(placed.picture)
      expect finish(before_the_rush(), plan).arrivals.get(order.name) == placed.arrival
      placed_count += 1
    }
  }

  expect placed_count > 100 and refused_count > 100
}

test "a picture lands when it was quoted, and the timeline says so all through the flight" {
  set_time_limit(120s)
  var sold = 0
  for seed in 0..100 {
    var rng = random.new(u64(seed))
    var state = commit_sky(random_sky(edit rng)) catch _ { continue }
    for i in 0..8 {
      var sale = Draft.new("ann")
      proposal = sale.proposal(state.plan, 0)
      placed = placement.place(proposal, random_order(edit rng, "p{i}"), "ann") catch _ { continue }
      sale.add_picture(proposal, placed.picture)
      state.commit(sale, 0)
      expect finish(before_the_rush(), state.plan).arrivals.get("p{i}") == placed.arrival
      sold += 1
    }

    arrivals = finish(before_the_rush(), state.plan).arrivals
    for now in busy_from + rng.below(7)..last_window_end(state.plan) by 7 {
      awaited = arrivals.filter_map((name, at) => {
        if at > now { some("{name} arrives={time_text(at)}") } else { none }
      })

      expect arrivals_shown(history.as_of(state.plan, now)).sorted() == (awaited + awaited).sorted()
    }
  }

  expect sold > 200
}
