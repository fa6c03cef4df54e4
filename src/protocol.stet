// Reads a line as a request. README.md describes the protocol.
import ./refusal { Refusal }
import ./satellite { DegreesPerMinute, Satellite, SettleSeconds }
import ./units { ByteCount, Joules, Watts }

pub type Request = set_satellite(Satellite) | show_satellite

// Returns the token, if the line is a LOGIN.
pub fn parse_login(line: [u8]) -> Text? {
  ["LOGIN", token] = (try line.utf8()).words().list() else return none
  token
}

pub fn parse(line: [u8]) -> Request {
  text = line.utf8() else fail Refusal.unknown
  words = text.words().list()
  match words {
    ["SATELLITE"] => :show_satellite
    ["SATELLITE", ..] => :set_satellite(parse_satellite(words[1..]))
    else => fail Refusal.unknown
  }
}

fn bad(field: Str) -> Refusal { :bad(field) }

fn number(word: Str, field: Str) -> Int { word.to_int() else fail bad(field) }

// ## The satellite's figures

const figure_count = 9

// Each figure has to be given once, as `name=value`, in any order.
fn parse_satellite(words: [Str]) -> Satellite {
  if words.size > figure_count { fail Refusal.unknown }
  battery = Joules.of(figure(words, "battery")) else fail bad("battery")
  reserve = Joules.of(figure(words, "reserve")) else fail bad("reserve")
  if reserve > battery { fail bad("reserve") }

  Satellite {
    battery,
    reserve,
    storage: ByteCount.of(figure(words, "storage")) else fail bad("storage"),
    idle: watts_figure(words, "idle"),
    camera: watts_figure(words, "camera"),
    wheels: watts_figure(words, "wheels"),
    radio: watts_figure(words, "radio"),
    turn: DegreesPerMinute.of(figure(words, "turn")) else fail bad("turn"),
    settle: SettleSeconds.of(figure(words, "settle")) else fail bad("settle"),
  }
}

fn figure(words: [Str], name: Str) -> Int {
  prefix = "{name}="
  word = words.first_where(word => word.starts_with(prefix)) else fail bad(name)
  number(word.trim_prefix(prefix), name)
}

fn watts_figure(words: [Str], name: Str) -> Watts {
  Watts.of(figure(words, name)) else fail bad(name)
}

// Writes the figures as SATELLITE takes them.
pub fn satellite_text(figures: Satellite) -> Text {
  Satellite { battery, reserve, storage, idle, camera, wheels, radio, turn, settle } = figures
  "battery={battery} reserve={reserve} storage={storage} idle={idle} camera={camera} "
    + "wheels={wheels} radio={radio} turn={turn} settle={settle}"
}
