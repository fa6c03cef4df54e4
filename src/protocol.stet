// Reads a line as a request. README.md describes the protocol.
import ./draft { Edit, GivenSatellite, Kind }
import ./placement { Order, PictureSeconds }
import ./plan { Aim }
import ./refusal { Refusal }
import ./satellite { DegreesPerMinute, Satellite, SettleSeconds }
import ./spans { Span }
import ./units { ByteCount, ByteRate, Joules, Name, PictureSize, Roll, Second, Watts }

// How many rows one FETCH may ask for.
pub type PageSize = Int where 1 <= it <= 1_000

pub type Request =
  | begin
  | change(Edit)
  | picture(Order)
  | refit(contact: Name?)
  | check
  | commit
  | rollback
  | show_satellite
  | timeline(from: Second)
  | fetch(PageSize)

// Returns the token, if the line is a LOGIN.
pub fn parse_login(line: [u8]) -> Text? {
  ["LOGIN", token] = (try line.utf8()).words().list() else return none
  token
}

pub fn parse(line: [u8]) -> Request {
  text = line.utf8() else fail Refusal.unknown
  words = text.words().list()
  match words {
    ["SATELLITE"] => :show_satellite
    ["BEGIN"] => :begin
    ["REFIT"] => :refit(none)
    ["REFIT", contact] => :refit(parse_name(contact, "contact"))
    ["CHECK"] => :check
    ["COMMIT"] => :commit
    ["ROLLBACK"] => :rollback
    ["TIMELINE"] => :timeline(0)
    ["TIMELINE", from] => :timeline(parse_time(from, "from"))
    ["FETCH", count] => :fetch(PageSize.of(number(count, "count")) else fail bad("count"))
    ["PICTURE", name, target, seconds, bytes, due] =>
      :picture(parse_order(name, target, seconds, bytes, due))
    ["PICTURE", name, target, seconds, bytes, due, not_before] => :picture(Order {
      ..parse_order(name, target, seconds, bytes, due),
      not_before: parse_time(not_before, "not-before"),
    })
    else => :change(parse_edit(words))
  }
}

fn parse_edit(words: [Str]) -> Edit {
  match words {
    ["SATELLITE", ..] => :satellite(parse_satellite(words[1..]))
    ["CHARGE", joules] => :charge(Joules.of(number(joules, "joules")) else fail bad("joules"))
    ["SUN", name, from, to, watts] =>
      :sun(window(name, from, to, Watts.of(number(watts, "watts")) else fail bad("watts")))
    ["CONTACT", name, from, to, rate] =>
      :contact(window(name, from, to, ByteRate.of(number(rate, "rate")) else fail bad("rate")))
    ["TARGET", name, from, to, target, roll] =>
      :target(window(name, from, to, parse_aim(target, roll)))
    ["DUE", name, due] => :due(parse_name(name, "name"), parse_time(due, "due"))
    ["DROP", kind, name] => :drop(parse_kind(kind), parse_name(name, "name"))
    ["UNDO", "SATELLITE"] => :undo_satellite
    ["UNDO", kind, name] => :undo(parse_kind(kind), parse_name(name, "name"))
    else => fail Refusal.unknown
  }
}

fn parse_order(name: Str, target: Str, seconds: Str, bytes: Str, due: Str) -> Order {
  Order {
    name: parse_name(name, "name"),
    target: parse_name(target, "target"),
    seconds: PictureSeconds.of(number(seconds, "seconds")) else fail bad("seconds"),
    bytes: PictureSize.of(number(bytes, "bytes")) else fail bad("bytes"),
    due: parse_time(due, "due"),
  }
}

fn window<T>(name: Str, from: Str, to: Str, take what: T) -> Span<T> {
  start = parse_time(from, "from")
  end = parse_time(to, "to")
  if end <= start { fail bad("to") }
  Span { name: parse_name(name, "name"), start, end, what }
}

fn parse_aim(target: Str, roll: Str) -> Aim {
  Aim {
    target: parse_name(target, "target"),
    roll: Roll.of(number(roll, "roll")) else fail bad("roll"),
  }
}

fn parse_kind(word: Str) -> Kind {
  Kind.all.first_where(kind => kind.name.upper_ascii() == word) else fail bad("kind")
}

fn parse_name(word: Str, field: Str) -> Name { Name.of(word) else fail bad(field) }

fn parse_time(word: Str, field: Str) -> Second { units.parse_time(word) else fail bad(field) }

fn bad(field: Str) -> Refusal { :bad(field) }

fn number(word: Str, field: Str) -> Int { word.to_int() else fail bad(field) }

// ## The satellite's figures

const required_figures = 9

// Each figure has to be given once, as `name=value`, in any order. The margin may be left out.
fn parse_satellite(words: [Str]) -> GivenSatellite {
  has_margin = words.any(word => word.starts_with("margin="))
  if words.size > required_figures + if has_margin { 1 } else { 0 } { fail Refusal.unknown }
  battery = Joules.of(figure(words, "battery")) else fail bad("battery")
  reserve = Joules.of(figure(words, "reserve")) else fail bad("reserve")
  if reserve > battery { fail bad("reserve") }

  var satellite = Satellite {
    battery,
    reserve,
    storage: ByteCount.of(figure(words, "storage")) else fail bad("storage"),
    idle: watts_figure(words, "idle"),
    camera: watts_figure(words, "camera"),
    wheels: watts_figure(words, "wheels"),
    radio: watts_figure(words, "radio"),
    turn: DegreesPerMinute.of(figure(words, "turn")) else fail bad("turn"),
    settle: SettleSeconds.of(figure(words, "settle")) else fail bad("settle"),
  }

  if has_margin {
    satellite.margin = Joules.of(figure(words, "margin")) else fail bad("margin")
    if satellite.margin > battery { fail bad("margin") }
  }

  GivenSatellite { satellite, keeps_margin: not has_margin }
}

fn figure(words: [Str], name: Str) -> Int {
  prefix = "{name}="
  word = words.first_where(word => word.starts_with(prefix)) else fail bad(name)
  number(word.trim_prefix(prefix), name)
}

fn watts_figure(words: [Str], name: Str) -> Watts {
  Watts.of(figure(words, name)) else fail bad(name)
}

// Writes the figures as SATELLITE takes them.
pub fn satellite_text(craft: Satellite) -> Text {
  Satellite { battery, reserve, storage, idle, camera, wheels, radio, turn, settle, margin } = craft
  "battery={battery} reserve={reserve} storage={storage} idle={idle} camera={camera} "
    + "wheels={wheels} radio={radio} turn={turn} settle={settle} margin={margin}"
}
