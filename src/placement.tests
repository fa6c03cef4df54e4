import ./samples { picture, span, sunny_plan }

// The link sends 2 bytes a second from 1,000 to 1,100.
fn with_pictures(pictures: List<Span<Picture>>) -> Plan {
  Plan { ..sunny_plan(), contacts: [span("pass", 1_000, 1_100, 2)], pictures }
}

fn order(target: Name = "at0", bytes: PictureSize = 10, due: Second = 2_000) -> Order {
  Order { name: "new", target, seconds: 5, bytes, due, not_before: 700 }
}

fn start_of(plan: Plan, wanted: Order) -> Second { place(plan, wanted, "bob").picture.start }

test "a picture goes as early as it may, with notice and time to turn" {
  placed = place(with_pictures([]), Order { ..order("at10"), not_before: 0 }, "bob")
  expect (placed.picture.start, placed.picture.end, placed.arrival) == (612, 617, 1_005)
  expect start_of(with_pictures([]), order()) == 700
}

test "a picture fits between two others only if there's time for both turns" {
  expect start_of(with_pictures([picture("a", 695), picture("b", 729)]), order("at10")) == 712
  expect start_of(with_pictures([picture("a", 695), picture("b", 728)]), order("at10")) == 745
}

test "a picture waits for a contact to make room" {
  expect start_of(with_pictures([picture("a", 100, bytes: 100)]), order()) == 1_005
}

test "a picture waits for the battery to charge" {
  plan = Plan { ..with_pictures([]), sunlight: [span("day", 800, 2_000, 11)] }

  // Turning and taking it cost 10 and 100, and the sun gives 10 a second more than idling takes.
  expect start_of(plan, order()) == 806
}

test "a picture doesn't go ahead of another that it would make late" {
  expect start_of(with_pictures([picture("a", 900, due: 1_005)]), order()) == 907
}

test "a picture uses a later window if the first is taken" {
  var plan = with_pictures([picture("a", 700)])
  plan.views.push(span("first", 700, 710, Aim { target: "oslo", roll: 5 }))
  plan.views.push(span("second", 800, 810, Aim { target: "oslo", roll: -5 }))
  placed = place(plan, order("oslo"), "bob")
  expect (placed.picture.start, placed.picture.what.aim.roll) == (800, -5)

  plan.views.pop()
  expect start_of(plan, order("oslo")) fails NoFit.turn
}

test "a picture uses a later window if turning for the first would eat into the margin" {
  var plan = Plan { ..with_pictures([]), sunlight: [span("day", 0, 700, 30)] }
  plan.views.push(span("first", 800, 810, Aim { target: "oslo", roll: 1 }))
  plan.views.push(span("second", 900, 910, Aim { target: "oslo", roll: 0 }))

  // The plan ends with 300. The picture takes 100 of that, and its turn 15 or 10.
  plan.satellite.reserve = 0
  plan.satellite.margin = 190
  expect start_of(plan, order("oslo")) == 900
  plan.satellite.margin = 191
  expect start_of(plan, order("oslo")) fails NoFit.fault(:margin(1_100))
  expect start_of(plan, order("oslo", due: 1_004)) fails NoFit.fault(:late("new"))
}

test "an order that doesn't fit says why" {
  plan = with_pictures([])
  expect start_of(plan, order("nowhere")) fails NoFit.window
  expect start_of(plan, order(due: 704)) fails NoFit.window
  expect start_of(plan, order(due: 1_004)) fails NoFit.fault(:late("new"))
  expect start_of(plan, order(bytes: 101)) fails NoFit.fault(:storage(701))
}
