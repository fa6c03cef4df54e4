// Compares DUE with the model.
import random
import /src/draft { Draft }
import /src/plan { Plan }
import /src/refusal { Refusal }
import /src/spans { Span }
import /src/units { Name, Second }
import ./generators {
  arrivals_shown, before_the_rush, busy_from, commit_sky, random_sky, sell_pictures,
}
import ./model { Flight, can_follow, last_window_end }

fn agree_to(edit flight: Flight, edit plan: Plan, name: Name, due: Second) {
  for edit file in flight.files {
    if file.name == name { file.due = due }
  }

  for edit picture in plan.pictures {
    if picture.name == name { picture.what.due = due }
  }
}

test "a due time in flight changes nothing else, and is committed exactly when it can be met" {
  set_time_limit(120s)
  var aboard = 0, waiting = 0, refused = 0, missing = 0, cured = 0
  for seed in 0..200 {
    var rng = random.new(u64(seed)), flight = before_the_rush()
    var state = commit_sky(random_sky(edit rng)) catch _ { continue }
    sell_pictures(edit rng, edit state)
    while flight.now < busy_from { flight.fly_one_second(state.plan) }
    while flight.now < last_window_end(state.plan) {
      flight.fly_one_second(state.plan)
      now = flight.now
      name: Name = "p{rng.below(8)}"
      due = now - 10 + rng.below(150)
      var open = Draft.new("ann")
      if flight.arrivals.has(name) or not state.plan.pictures.any(it => it.name == name) {
        expect open.apply(state.plan, :due(name, due), now) fails Refusal.missing(_)
        missing += 1
        continue
      }

      // Now and then, a contact has been cut short first.
      if rng.below(4) == 0 and state.plan.contacts.first_where(it => it.start > now) is some(next) {
        open.apply(state.plan, :contact(Span { ..next, end: next.start + 1 }), now)
      }

      before = open.proposal(state.plan, now)
      var agreed = copy flight, expected = copy before
      agree_to(edit agreed, edit expected, name, due)
      open.apply(state.plan, :due(name, due), now)
      expect open.proposal(state.plan, now) == expected

      can_be_met = can_follow(agreed, expected)
      state.commit(open, now) catch refusal {
        expect (seed, "{refusal}", can_be_met) == (seed, "{refusal}", false)
        refused += 1
        continue
      }

      expect (seed, can_be_met) == (seed, true)
      expect state.plan == expected
      if can_follow(flight, before) {
        expect arrivals_shown(state.plan) == arrivals_shown(before)
      } else {
        cured += 1
      }

      if flight.files.any(file => file.name == name) { aboard += 1 } else { waiting += 1 }
      flight = agreed
    }
  }

  expect aboard > 500 and waiting > 500 and refused > 500 and missing > 500 and cured > 10
}
