import ./plan { Aim, Sale }
import ./samples { aim, picture, span, sunny_plan }
import ./units { Roll }

// The link sends 2 bytes a second from 1,000 to 1,100.
fn with_views(views: List<Span<Aim>>) -> Plan {
  Plan { ..sunny_plan(), contacts: [span("pass", 1_000, 1_100, 2)], views }
}

fn view(start: Second, end: Second, roll: Roll = 0) -> Span<Aim> {
  span("from{start}", start, end, Aim { ..aim(0), roll })
}

fn sold(name: Name, start: Second, not_before: Second = 0) -> Span<Picture> {
  var it = picture(name, start)
  it.what.sale = Sale { not_before, quoted: start }
  it
}

fn moves_in(plan: Plan, waiting: [Span<Picture>]) -> List<Text> {
  put_back(plan, waiting).map(it => "{it.to.name} {it.to.start} {it.to.what.aim.roll}")
}

test "a picture gets the nearest start, and the earlier of two that are as near" {
  expect moves_in(with_views([view(700, 755), view(849, 900)]), [sold("a", 800)]) == ["a 849 0"]
  expect moves_in(with_views([view(700, 755), view(850, 900)]), [sold("a", 800)]) == ["a 750 0"]
}

test "a picture takes the roll of the first window that works at its new start" {
  plan = with_views([view(600, 900, roll: 20), view(605, 900, roll: 3), view(606, 900, roll: 1)])
  expect moves_in(plan, [sold("a", 800)]) == ["a 800 20"]
  expect moves_in(plan, [sold("a", 610)]) == ["a 610 3"]
}

test "of two pictures with one start, the first by name keeps it" {
  expect moves_in(with_views([view(800, 900)]), [sold("b", 800), sold("a", 800)]) == ["b 807 0"]
}

test "a picture needs notice to move, but not to stay" {
  expect moves_in(with_views([view(0, 900)]), [sold("a", 2)]) == []
  expect moves_in(with_views([view(0, 900)]), [sold("a", 1)]) == ["a 602 0"]
}

test "a picture doesn't move before its not-before, which in older data is its start" {
  plan = with_views([view(700, 804), view(900, 950)])
  expect moves_in(plan, [sold("a", 800, not_before: 799)]) == ["a 799 0"]
  expect moves_in(plan, [sold("a", 800, not_before: 800)]) == ["a 900 0"]
  expect put_back(plan, [picture("a", 800)]).map(it => (it.to.start, sale_of(it.to)))
    == [(900, Sale { not_before: 800, quoted: 800 })]
}

test "a picture that's stuck is skipped, and leaves its time to the rest" {
  waiting = [picture("a", 800, bytes: 101), picture("b", 800), picture("c", 800), picture("d", 801)]
  expect put_back(with_views([view(800, 805)]), waiting) fails Stuck {
    pictures: [
      StuckPicture { name: "a", seller: "ann", reason: :fault(:storage(801)) },
      StuckPicture { name: "c", seller: "ann", reason: :turn },
      StuckPicture { name: "d", seller: "ann", reason: :window },
    ],
  }
}

// The battery fills and storage empties between the two, and then b has 20 degrees to turn at
// night.
test "an order that goes back before a sold picture has to pay for that one's longer turn" {
  plan = Plan {
    ..with_views([view(600, 700, roll: -20), view(1_700, 1_705)]),
    sunlight: [span("day", 0, 1_100, 30), span("next", 1_750, 2_000, 30)],
    contacts: [span("pass", 1_000, 1_010, 2), span("later", 1_900, 1_910, 2)],
  }

  var new = sold("new", 650)
  new.what.aim.roll = -20
  expect put_back(plan, [new, sold("b", 1_700)], Set.of([new.name])) fails Stuck {
    pictures: [StuckPicture { name: "new", seller: "ann", reason: :fault(:battery(1_705)) }],
  }
}

// The night leaves 150 to spare. A picture takes 110, or 210 with a turn of 20 degrees.
test "a night that's too long for one window's turn doesn't rule out a shorter turn" {
  var plan = Plan {
    ..with_views([view(700, 705, roll: 20), view(800, 805)]),
    sunlight: [span("day", 0, 1_000, 1), span("next", 1_650, 2_000, 30)],
    contacts: [span("pass", 1_900, 1_910, 2)],
  }

  plan.satellite.margin = each(0, 700)
  expect moves_in(plan, [sold("a", 690)]) == ["a 800 0"]
}

// The first picture is paid for by 703, and the night takes all that a full battery can spare.
test "a night long after a picture's arrival counts, unless the battery has filled in between" {
  plan = Plan {
    ..with_views([view(600, 2_000)]),
    sunlight: [span("day", 0, 2_000, 6), span("next", 2_800, 2_900, 6)],
    contacts: [span("pass", 0, 2_000, 10)],
  }

  // A picture and its turn drain 96, and 2 a second come back.
  expect moves_in(plan, [sold("a", 650), sold("b", 1_980)]) == ["b 1947 0"]
}
