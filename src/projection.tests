import ./plan { Picture }
import ./spans { Span }
import ./samples { empty_plan, picture, span, sunny_plan }

fn night_of(seconds: Second) -> Plan {
  Plan {
    ..empty_plan(),
    sunlight: [span("day", 0, 100, 11), span("next", 100 + seconds, 2_000, 11)],
  }
}

test "a full battery gains nothing, and may run down to its reserve exactly" {
  expect check(night_of(800)).stops.map(stop => (stop.level.at, stop.level.charge))
    == [(0, 1_000), (100, 1_000), (900, 200), (2_000, 1_000)]
}

test "a dip below the reserve is found, even though the battery recovers" {
  expect check(night_of(801)) fails :battery(901)
  expect check(night_of(900)) fails :battery(901)
}

test "the radio draws power for the whole of a contact" {
  plan = Plan { ..night_of(800), contacts: [span("pass", 100, 110, 1)] }
  expect check(plan) fails :battery(871)
}

test "the opening charge has to be known, and between the reserve and a full battery" {
  var plan = empty_plan()
  plan.opening.charge = 199
  expect check(plan) fails :battery(0)
  plan.opening.charge = 1_001
  expect check(plan) fails :overcharged
  plan.is_charge_known = false
  expect check(plan) fails :no_charge
}

test "a plan with no windows ends at once, and needs its margin then" {
  var plan = empty_plan()
  plan.satellite.margin = 800
  _ = check(plan)
  plan.satellite.margin = 801
  expect check(plan) fails :margin(0)
}

test "a contact after the last sunlight moves the horizon, where the margin is needed" {
  var plan = Plan { ..empty_plan(), sunlight: [span("day", 0, 100, 11)] }
  plan.satellite.margin = 800
  _ = check(plan)
  plan.contacts = [span("pass", 100, 101, 1)]
  expect check(plan) fails :margin(101)
}

// The link sends 2 bytes a second from 500 to 600.
fn with_pictures(pictures: List<Span<Picture>>) -> Plan {
  Plan { ..sunny_plan(), contacts: [span("pass", 500, 600, 2)], pictures }
}

test "a turn takes time for each degree, and time to settle" {
  first = picture("a", 100, roll: -10)
  _ = check(with_pictures([first, picture("b", 127, roll: 10)]))
  expect check(with_pictures([first, picture("b", 126, roll: 10)])) fails :turn("a", "b")
}

test "turning and taking a picture both draw power" {
  plan = Plan { ..with_pictures([picture("a", 100, roll: 10)]), sunlight: [] }
  expect advance(plan, opening_stop(plan), 105).level.charge == 1_000 - 105 - 12 * 5 - 5 * 20
}

test "a picture has to be wholly inside a window of its target" {
  var plan = with_pictures([picture("a", 100)])
  plan.views[0].end = 104
  expect check(plan) fails :unseen("a")
}

test "storage may be filled exactly, and a contact makes room again" {
  full = [picture("a", 100, bytes: 60), picture("b", 200, bytes: 40)]
  expect check(with_pictures(full + [picture("c", 300, bytes: 1)])) fails :storage(301)
  _ = check(with_pictures(full + [picture("c", 501, bytes: 2)]))
  expect check(with_pictures(full + [picture("c", 501, bytes: 3)])) fails :storage(502)
}

test "pictures arrive oldest first, and nothing is sent while the camera runs" {
  plan =
    with_pictures([picture("a", 100, bytes: 9), picture("b", 200, bytes: 1), picture("c", 507)])
  forecast = check(plan)
  expect [0, 1, 2].map(i => forecast.arrival(i)) == [505, 505, 517]
}

test "a picture may arrive on its due time, and no later" {
  first = picture("a", 100)
  _ = check(with_pictures([first, picture("b", 200, due: 510)]))
  expect check(with_pictures([first, picture("b", 200, due: 509)])) fails :late("b")
  expect check(with_pictures([picture("never", 596, due: 9_000)])) fails :late("never")
}
