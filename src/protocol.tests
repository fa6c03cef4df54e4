const figures = "battery=9 reserve=1 storage=2 idle=3 camera=4 wheels=5 radio=6 turn=7 settle=8"

test "the satellite's figures read back as they're written" (given: Satellite) {
  expect parse("SATELLITE {satellite_text(given)}") == :set_satellite(given)
}

expect parse("SATELLITE {figures.replace("reserve=1", "reserve=10")}") fails :bad("reserve")
expect parse("SATELLITE {figures.replace("turn=7", "turn=0")}") fails :bad("turn")
expect parse("SATELLITE {figures.replace("radio=6", "idle=6")}") fails :bad("radio")
expect parse("SATELLITE {figures} idle=1") fails :unknown
expect parse("") fails :unknown

test "no line makes the parser panic" (line: List<u8>) {
  _ = parse_login(line)
  _ = parse(line) catch _ {}
}
