import ./samples { empty_plan, span }

fn two_days() -> Plan {
  Plan { ..empty_plan(), sunlight: [span("first", 0, 100, 11), span("second", 500, 600, 11)] }
}

test "windows that are over are folded into the opening charge" {
  later = as_of(two_days(), 510)
  expect later.opening.charge == 700
  expect later.sunlight.map(window => window.name) == ["second"]
  expect as_of(as_of(two_days(), 300), 510) == later
}

test "a clock that's set back doesn't bring back the past" {
  later = as_of(two_days(), 510)
  expect as_of(later, 50) == later
}

test "after the last window, the charge is unknown" {
  expect as_of(two_days(), 600).is_charge_known
  expect not as_of(two_days(), 601).is_charge_known
}
