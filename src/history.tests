import ./samples { empty_plan, picture, span, sunny_plan }

fn two_days() -> Plan {
  Plan { ..empty_plan(), sunlight: [span("first", 0, 100, 11), span("second", 500, 600, 11)] }
}

test "windows that are over are folded into the opening charge" {
  later = as_of(two_days(), 510)
  expect later.opening.charge == 700
  expect later.sunlight.map(window => window.name) == ["second"]
  expect as_of(as_of(two_days(), 300), 510) == later
}

test "a clock that's set back doesn't bring back the past" {
  later = as_of(two_days(), 510)
  expect as_of(later, 50) == later
}

test "after the last window, the charge is unknown" {
  expect as_of(two_days(), 600).is_charge_known
  expect not as_of(two_days(), 601).is_charge_known
}

// The sun gives 1,000 on the first day. The night takes 400, which the next makes up by 540.
test "a peak is forgotten once a later one is as high" {
  peaks = [50, 100, 300, 539, 540].map(now => as_of(two_days(), now).peaks.map(it => it.gained))
  expect peaks == [[500], [1_000], [1_000], [1_000, 1_390], [1_400]]
}

test "a picture is retired when it has arrived, and one that's half sent keeps its progress" {
  plan = Plan {
    ..sunny_plan(),
    contacts: [span("pass", 500, 600, 2)],
    pictures: [picture("a", 100, roll: 10), picture("b", 200)],
  }

  later = as_of(plan, 507)
  expect later.pictures.map(picture => picture.name) == ["b"]
  expect later.opening == Level {
    at: 507,
    charge: 1_000,
    captured: 20,
    delivered: 14,
    aboard: 6,
    drained: 0,
    gained: 14_362,
  }

  expect later.retired_roll == 10
  expect projection.check(later).arrival(0) == 510
}
