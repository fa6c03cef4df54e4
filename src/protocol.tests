const figures = "battery=9 reserve=1 storage=2 idle=3 camera=4 wheels=5 radio=6 turn=7 settle=8"

test "the satellite's figures read back as they're written" (given: Satellite) {
  line = "SATELLITE {satellite_text(given)}"
  if given.margin > given.battery {
    expect parse(line) fails :bad("margin")
  } else {
    expect parse(line) == :change(:satellite(GivenSatellite { satellite: given }))
  }
}

test "the margin takes the same values as the reserve" {
  value = each("-1", "0", "9", "10", "1000000000001", "1.5", "")
  is_allowed = value is "0" | "9"
  for (name, line) in [
    ("reserve", "SATELLITE {figures.replace("reserve=1", "reserve={value}")}"),
    ("margin", "SATELLITE margin={value} {figures}"),
  ] {
    if is_allowed { _ = parse(line) } else { expect parse(line) fails :bad(name) }
  }
}

expect parse("SATELLITE {figures.replace("reserve=1", "reserve=10")}") fails :bad("reserve")
expect parse("SATELLITE {figures.replace("turn=7", "turn=0")}") fails :bad("turn")
expect parse("SATELLITE {figures.replace("radio=6", "idle=6")}") fails :bad("radio")
expect parse("SATELLITE {figures} idle=1") fails :unknown
expect parse("SATELLITE {figures} margin=1 margin=1") fails :unknown
expect parse("SATELLITE {figures.replace("settle=8", "margin=8")}") fails :bad("settle")
expect parse("") fails :unknown

test "a time reads back as it's written" (at: Second) {
  expect units.parse_time(units.time_text(at)) == at
}

expect parse("TARGET w 1970-01-01T01:00:10+01:00 1970-01-01T00:00:20Z oslo -5")
  == :change(:target(Span {
    name: "w",
    start: 10,
    end: 20,
    what: Aim { target: "oslo", roll: -5 },
  }))

expect parse("SUN s 2027-03-01T10:00:00Z 2027-03-01T10:00:00Z 5") fails :bad("to")
expect parse("SUN s 2027-03-01T10:00:00.5Z 2027-03-01T11:00:00Z 5") fails :bad("from")
expect parse("SUN s 1969-03-01T10:00:00Z 2027-03-01T11:00:00Z 5") fails :bad("from")
expect parse("CONTACT c 2027-03-01T10:00:00Z 2027-03-01T11:00:00Z 0") fails :bad("rate")
expect parse("PICTURE p oslo 0 1 2027-03-01T10:00:00Z") fails :bad("seconds")
expect parse("PICTURE p oslo 1 0 2027-03-01T10:00:00Z") fails :bad("bytes")
expect parse("DROP MOON m") fails :bad("kind")
expect parse("DROP SUN a/b") fails :bad("name")
expect parse("REFIT a/b") fails :bad("contact")
expect parse("REFIT a b") fails :unknown
expect parse("DUE p 1970-01-01T01:00:10+01:00") == :change(:due("p", 10))
expect parse("DUE a/b 2027-03-01T10:00:00Z") fails :bad("name")
expect parse("DUE p 2027-03-01T10:00:00.5Z") fails :bad("due")
expect parse("DUE p") fails :unknown

test "no line makes the parser panic" (line: List<u8>) {
  _ = parse_login(line)
  _ = parse(line) catch _ {}
}
