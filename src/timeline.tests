import ./history
import ./plan { Sale }
import ./samples { aim, empty_plan, picture, span }

fn small_plan() -> Plan {
  Plan {
    ..empty_plan(),
    sunlight: [span("day", 40, 50, 11)],
    contacts: [span("pass", 30, 40, 2)],
    views: [span("near", 10, 20, aim(3)), span("far", 55, 59, aim(0))],
    pictures: [picture("a", 10, due: 45, roll: 3)],
  }
}

// Returns the rows, with each time cut down to its seconds.
fn rows(plan: Plan, from: Second = 0) -> Text {
  var cursor = Cursor.open(plan, from)
  cursor.fetch(100).join("\n").replace("1970-01-01T00:00:", "").replace("Z", "")
}

test "the timeline has each event in order, with the levels at that time" {
  expect rows(small_plan()) == """
    00 now - charge=1000 captured=0 delivered=0 aboard=0
    05 turn a roll=3 charge=995 captured=0 delivered=0 aboard=0
    10 target near from=10 to=20 target=at3 roll=3 charge=965 captured=0 delivered=0 aboard=0
    10 picture a from=10 to=15 target=at3 seller=ann bytes=10 due=45 arrives=35 charge=965 captured=0 delivered=0 aboard=0
    15 picture-end a charge=860 captured=10 delivered=0 aboard=10
    30 contact pass from=30 to=40 rate=2 charge=845 captured=10 delivered=0 aboard=10
    35 arrival a charge=825 captured=10 delivered=10 aboard=0
    40 contact-end pass charge=805 captured=10 delivered=10 aboard=0
    40 sun day from=40 to=50 watts=11 charge=805 captured=10 delivered=10 aboard=0
    50 sun-end day charge=905 captured=10 delivered=10 aboard=0
    50 horizon - charge=905 captured=10 delivered=10 aboard=0
    55 target far from=55 to=59 target=at0 roll=0
    """
}

test "what's under way or still aboard is listed at the opening" {
  expect rows(history.as_of(small_plan(), 32)).lines()[..4].join("\n") == """
    32 now - charge=837 captured=10 delivered=4 aboard=6
    32 contact pass from=30 to=40 rate=2 charge=837 captured=10 delivered=4 aboard=6
    32 picture a from=10 to=15 target=at3 seller=ann bytes=10 due=45 arrives=35 charge=837 captured=10 delivered=4 aboard=6
    35 arrival a charge=825 captured=10 delivered=10 aboard=0
    """
}

test "a picture's row has its quoted start only while that isn't its start" {
  var sold = small_plan()
  sold.pictures[0].what.sale = Sale { not_before: 5, quoted: 10 }
  expect rows(sold) == rows(small_plan())
  sold.pictures[0].what.sale = Sale { not_before: 5, quoted: 12 }
  expect rows(sold) == rows(small_plan()).replace("arrives=35", "arrives=35 quoted=12")
}

test "a cursor can start partway" {
  expect rows(small_plan(), from: 35).lines() == rows(small_plan()).lines()[6..]
}

test "pages of any size add up to the whole timeline" {
  var whole = Cursor.open(small_plan(), 0), paged = copy whole, seen = List<Text>()
  page_size = each(1..14)
  while paged.remaining() > 0 { seen.append(paged.fetch(page_size)) }
  expect seen == whole.fetch(100)
  expect paged.fetch(1) == []
}
