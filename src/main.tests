// These tests run the real main on a simulated network, disk and clock.
import server/scenarios { power_loss, start, wait, write_bytes }

with scenarios

const figures = "battery=100000 reserve=20000 storage=1000 idle=10 camera=100 wheels=20 radio=30 "
  + "turn=60 settle=5"

fn with_server(scenario: fn()) {
  scenarios.run(
    main,
    settings: ["--listen", "127.0.0.1:8090", "TOKENS=ann:{token("ann")},bob:{token("bob")}"],
    scenario,
  )
}

fn token(seller: Str) -> Text { "{seller}-0123456789abcdef" }

// Sends a request on the named connection, which stays open. Returns the reply, which is empty if
// there wasn't one.
fn send(connection: Str, request: Str) -> Text {
  write_bytes(connection, "{request}\n", 10s).bytes().utf8_lossy().trim_end()
}

fn sign_in(connection: Str, seller: Str) {
  expect send(connection, "LOGIN {token(seller)}") == "OK {seller}"
}

// Sends each request in turn, and expects a plain OK.
fn send_all(connection: Str, requests: [Str]) {
  for request in requests {
    expect (request, send(connection, request)) == (request, "OK")
  }
}

// A scene begins on this day, just after 09:00.
fn at(time_of_day: Str) -> Text { "2027-03-01T{time_of_day}Z" }

fn between(from: Str, to: Str) -> Text { "{at(from)} {at(to)}" }

// Commits the satellite with a full battery, in sunlight until 10:00.
fn set_up(connection: Str) {
  send_all(connection, [
    "BEGIN",
    "SATELLITE {figures}",
    "CHARGE 100000",
    "SUN morning {between("09:00:00", "10:00:00")} 60",
    "COMMIT",
  ])
}

test "a client that doesn't sign in is cut off, and its later lines aren't run" {
  with_server(() => {
    for first_line in ["LOGIN {token("eve")}", "SATELLITE", ""] {
      reply = write_bytes("eve {first_line}", "{first_line}\nSATELLITE\n", 1s)
      expect reply.bytes() == "ERR login\n"
      expect reply.is_closed()
    }
  })
}

test "a typing mistake keeps the connection, and an endless line closes it" {
  with_server(() => {
    sign_in("ann", "ann")
    expect send("ann", "SATELITE") == "ERR unknown"
    expect send("ann", "x".repeat(2_000)) == "ERR too-long"
  })
}

test "a draft is private until it's committed, and then survives a power failure" {
  with_server(() => {
    for seller in ["ann", "bob"] { sign_in(seller, seller) }
    expect send("ann", "SATELLITE {figures}") == "ERR no-draft"
    send_all("ann", ["BEGIN", "SATELLITE {figures}"])
    expect send("ann", "BEGIN") == "ERR in-draft"
    expect send("ann", "SATELLITE") == "OK {figures}"
    expect send("bob", "SATELLITE").starts_with("OK battery=0 ")

    expect send("ann", "COMMIT") == "ERR no-charge"
    send_all("ann", ["CHARGE 100000", "COMMIT"])
    power_loss()
    start([])
    sign_in("later", "bob")
    expect send("later", "SATELLITE") == "OK {figures}"
  })
}

test "a refused commit saves nothing, and its draft can be mended or given up" {
  with_server(() => {
    for seller in ["ann", "bob"] { sign_in(seller, seller) }
    set_up("ann")
    send_all("ann", [
      "BEGIN",
      "CONTACT late {between("10:05:00", "10:15:00")} 1",
      "CONTACT early {between("10:00:00", "10:05:01")} 1",
    ])
    expect send("ann", "CHECK") == "ERR overlap early late"
    expect send("ann", "COMMIT") == "ERR overlap early late"
    send_all("bob", ["BEGIN"])
    expect send("bob", "DROP CONTACT late") == "ERR missing late"

    send_all("ann", ["CONTACT early {between("10:00:00", "10:05:00")} 1", "COMMIT"])
    send_all("bob", ["DROP CONTACT late", "ROLLBACK", "BEGIN", "DROP CONTACT late"])
  })
}

test "when two people change the same thing, the second has to look again" {
  with_server(() => {
    for i, seller in ["ann", "bob"] {
      sign_in(seller, seller)
      send_all(seller, ["BEGIN", "SUN day {between("09:00:00", "12:00:00")} 5{i}"])
      send_all(seller, ["SATELLITE {figures}", "CHARGE 100000"])
    }

    send_all("ann", ["COMMIT"])
    expect send("bob", "COMMIT") == "ERR conflict satellite"
    send_all("bob", ["SATELLITE {figures}"])
    expect send("bob", "COMMIT") == "ERR conflict day"
    send_all("bob", ["UNDO SUN day", "COMMIT"])
  })
}

test "a night that would drain the battery is refused" {
  with_server(() => {
    sign_in("ann", "ann")
    set_up("ann")
    send_all("ann", ["BEGIN", "SUN noon {between("12:13:21", "13:00:00")} 60"])
    expect send("ann", "COMMIT") == "ERR battery {at("12:13:21")}"
    send_all("ann", ["SUN noon {between("12:13:20", "13:00:00")} 60", "COMMIT"])
  })
}

test "once the windows have run out, the charge has to be given again" {
  with_server(() => {
    sign_in("before", "ann")
    set_up("before")
    wait(2h)
    sign_in("after", "ann")
    send_all("after", ["BEGIN", "SUN noon {between("12:00:00", "13:00:00")} 60"])
    expect send("after", "COMMIT") == "ERR no-charge"
    send_all("after", ["CHARGE 60000", "COMMIT"])
  })
}
