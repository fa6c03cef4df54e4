import ./samples { empty_plan, span }

fn night_of(seconds: Second) -> Plan {
  Plan {
    ..empty_plan(),
    sunlight: [span("day", 0, 100, 11), span("next", 100 + seconds, 2_000, 11)],
  }
}

test "a full battery gains nothing, and may run down to its reserve exactly" {
  expect check(night_of(800)).map(level => (level.at, level.charge))
    == [(0, 1_000), (100, 1_000), (900, 200), (2_000, 1_000)]
}

test "a dip below the reserve is found, even though the battery recovers" {
  expect check(night_of(801)) fails :battery(901)
  expect check(night_of(900)) fails :battery(901)
}

test "the radio draws power for the whole of a contact" {
  plan = Plan { ..night_of(800), contacts: [span("pass", 100, 110, 1)] }
  expect check(plan) fails :battery(871)
}

test "the opening charge has to be known, and between the reserve and a full battery" {
  var plan = empty_plan()
  plan.opening.charge = 199
  expect check(plan) fails :battery(0)
  plan.opening.charge = 1_001
  expect check(plan) fails :overcharged
  plan.is_charge_known = false
  expect check(plan) fails :no_charge
}
