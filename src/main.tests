// These tests run the real main on a simulated network, disk and clock.
import server/scenarios { power_loss, start, write_bytes }

with scenarios

const figures = "battery=100000 reserve=20000 storage=1000 idle=10 camera=100 wheels=20 radio=30 "
  + "turn=60 settle=5"

fn with_server(scenario: fn()) {
  scenarios.run(
    main,
    settings: ["--listen", "127.0.0.1:8090", "TOKENS=ann:{token("ann")},bob:{token("bob")}"],
    scenario,
  )
}

fn token(seller: Str) -> Text { "{seller}-0123456789abcdef" }

// Sends a request on the named connection, which stays open. Returns the reply, which is empty if
// there wasn't one.
fn send(connection: Str, request: Str) -> Text {
  write_bytes(connection, "{request}\n", 10s).bytes().utf8_lossy().trim_end()
}

fn sign_in(connection: Str, seller: Str) {
  expect send(connection, "LOGIN {token(seller)}") == "OK {seller}"
}

test "a client that doesn't sign in is cut off, and its later lines aren't run" {
  with_server(() => {
    for first_line in ["LOGIN {token("eve")}", "SATELLITE", ""] {
      reply = write_bytes("eve {first_line}", "{first_line}\nSATELLITE\n", 1s)
      expect reply.bytes() == "ERR login\n"
      expect reply.is_closed()
    }
  })
}

test "a typing mistake keeps the connection, and an endless line closes it" {
  with_server(() => {
    sign_in("ann", "ann")
    expect send("ann", "SATELITE") == "ERR unknown"
    expect send("ann", "x".repeat(2_000)) == "ERR too-long"
  })
}

test "the satellite's figures survive a power failure" {
  with_server(() => {
    sign_in("ann", "ann")
    expect send("ann", "SATELLITE {figures}") == "OK"
    power_loss()
    start([])
    sign_in("bob", "bob")
    expect send("bob", "SATELLITE") == "OK {figures}"
  })
}
