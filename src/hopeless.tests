import random
import ./projection
import ./samples { aim, empty_plan, fault_in, picture, span, with_picture }
import ./units { Roll }

// Has short days, which fill the battery now and then, and a few pictures. Every target is in view.
fn random_plan(edit rng: random.Rng) -> Plan {
  var plan = empty_plan()
  plan.satellite.reserve = 500 + rng.below(400)
  plan.satellite.wheels = rng.below(12)
  plan.satellite.storage = 20 + rng.below(30)
  plan.views = [Roll(0), 10, -10].map(roll => span("view{roll}", 0, 400, aim(roll)))
  for i in 0..5 {
    start = 60 * i + rng.below(20)
    plan.sunlight.push(span("s{i}", start, start + 1 + rng.below(40), rng.below(16)))
    opens = 60 * i + rng.below(50)
    plan.contacts.push(span("c{i}", opens, opens + 1 + rng.below(10), 1 + rng.below(5)))
  }

  for i in 0..4 {
    with_it = with_picture(plan, random_picture(edit rng, "p{i}"))
    if fault_in(with_it) is none { plan = with_it }
  }

  plan
}

fn random_picture(edit rng: random.Rng, name: Str) -> Span<Picture> {
  (start, roll) = (30 + rng.below(250), [Roll(0), 10, -10][rng.below(3)])
  picture(name, start, bytes: 1 + rng.below(25), due: start + rng.below(200), roll: roll)
}

// Returns how many starts there are, apart from those whose turn may have to begin in the past.
fn expect_faults(plan: Plan, new: Span<Picture>, found: Starts?) -> Int {
  starts = found else return 0
  expect starts.first <= new.start <= starts.last
  (first, last) = (max(starts.first, 22), min(starts.last, 300))
  for start in first..=last {
    moved = Span { ..new, start, end: start + (new.end - new.start) }
    expect (start, fault_in(with_picture(plan, moved)) is none) == (start, false)
  }

  last - first + 1
}

test "no start that can be flown is ruled out" {
  set_time_limit(120s)
  var by_battery = 0, by_downlink = 0
  for seed in 0..4_000 {
    var rng = random.new(u64(seed))
    plan = random_plan(edit rng)
    if fault_in(plan) is not none { continue }

    // A shortfall that was found for one picture is used on others, as it is at other rolls.
    var so_far = GrowingPlan(plan, [projection.opening_stop(plan)]), shortfall: Shortfall? = none
    for _ in 0..10 {
      new = random_picture(edit rng, "new")
      match fault_in(with_picture(plan, new)) {
        some(:turn(_, _)) => continue
        some(:battery(at)) => shortfall = Shortfall(edit so_far, at, plan.satellite.reserve)
        some(:late(_) | :storage(_)) =>
          by_downlink += expect_faults(plan, new, starts_between_contacts(plan, new))
        else => {}
      }

      by_battery += expect_faults(plan, new, shortfall?.starts(edit so_far, new))
    }
  }

  expect by_battery > 50_000 and by_downlink > 50_000
}
