// A seller's side of a scene in main.tests. Requests and replies are written short: a time on the
// scene's day is just its time of day, and " / " separates two lines.
import server/scenarios { wait, write_bytes }
import ./units { Second }

// ## Times

// A scene begins on this day, just after 09:00.
const today = "2027-03-01T"

pub fn at(time_of_day: Str) -> Text { "{today}{time_of_day}Z" }

// Writes a time as `ask` shows it.
pub fn short_time(second: Second) -> Text { shortened(units.time_text(second)) }

// How long it is until just after this second has begun.
pub fn time_until(time_of_day: Str) -> Duration {
  second = units.parse_time(at(time_of_day)) else panic("that's not a time")
  Moment.from_seconds(second) + 10ms - Clock.now()
}

pub fn wait_until(time_of_day: Str) { wait(time_until(time_of_day)) }

pub fn wait_for_next_second() {
  wait(Moment.from_seconds(Clock.now().seconds() + 1) - Clock.now())
}

fn shortened(text: Str) -> Text {
  text.replace("\n", " / ")
    .split(' ')
    .map(word => {
      if word.contains(today) { "{word.replace(today, "").trim_suffix("Z")}" } else { "{word}" }
    })
    .join(" ")
}

fn in_full(text: Str) -> Text {
  text.split(' ')
    .map(word => {
      value = word.cut('=').1 else word
      is_time_of_day = value.size == "09:00:00".size and value.has(':')
      if is_time_of_day { word.replace(value, at(value)) } else { "{word}" }
    })
    .join(" ")
    .replace(" / ", "\n")
}

// ## Requests

// Sends a request on the named connection, which stays open. Returns the reply, which is empty if
// there wasn't one.
pub fn ask(connection: Str, request: Str) -> Text {
  reply = write_bytes(connection, "{in_full(request)}\n", 10s).bytes().utf8_lossy()
  short = shortened(reply.trim_end())
  expect in_full(short) == reply.trim_end()  // So the short form hides nothing that was sent.
  short
}

// Sends each request in turn, and expects a plain OK.
pub fn tell(connection: Str, requests: [Str]) {
  for request in requests {
    expect (request, ask(connection, request)) == (request, "OK")
  }
}

pub fn token(seller: Str) -> Text { "{seller}-0123456789abcdef" }

pub fn sign_in(connection: Str, seller: Str) {
  expect ask(connection, "LOGIN {token(seller)}") == "OK {seller}"
}

// Commits a draft that has just this PICTURE.
pub fn sell(connection: Str, order: Str) {
  tell(connection, ["BEGIN"])
  expect ask(connection, order).starts_with("OK ")
  tell(connection, ["COMMIT"])
}

// ## The timeline

pub fn open_timeline(connection: Str) { expect ask(connection, "TIMELINE").starts_with("OK ") }

// Returns the open cursor's next rows.
pub fn fetch(connection: Str, count: Int = 1_000) -> List<Text> {
  reply = ask(connection, "FETCH {count}")
  expect reply.starts_with("OK ")
  reply.split_text(" / ").map(row => "{row}")[1..]
}

pub fn now_row(connection: Str) -> Text {
  open_timeline(connection)
  fetch(connection, 1)[0]
}

pub fn charge_shown(connection: Str) -> Int? {
  row = now_row(connection)
  (try row.words().first_where(it => it.starts_with("charge="))).trim_prefix("charge=").to_int()
}

pub fn picture_row(connection: Str, name: Str) -> Text {
  open_timeline(connection)
  fetch(connection).first_where(row => row.contains(" picture {name} ")) else panic("no {name}")
}

// Returns the names of the pictures that the open cursor has still to show.
pub fn pictures_left(connection: Str) -> List<Text> {
  fetch(connection).filter_map(row => match row.words().list() {
    [_, "picture", name, ..] => some("{name}")
    else => none
  })
}

pub fn pictures_shown(connection: Str) -> List<Text> {
  open_timeline(connection)
  pictures_left(connection)
}
