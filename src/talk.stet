// Handles one connection: it signs the client in, and then answers each line.
import error
import net
import server/auth_throttle
import server/config
import server/listener
import ./clock { PlanClock }
import ./fault { Fault }
import ./placement { NoFit }
import ./protocol
import ./refit { Stuck }
import ./refusal { Refusal }
import ./session { Session }
import ./units { Name }

const max_line_size = 1_024

pub const options: listener.Options = listener.Options {
  idle_timeout: 1h,  // A draft ends with its connection, so leave time for a call to a customer.
  request_read_timeout: 30s,
  shutdown_timeout: 4s,
  files_per_connection: 0,
  memory_per_connection: 32 << 20,  // a draft and a cursor of the largest plan
}

pub fn handle_connection(
  edit connection: listener.Connection,
  tokens: config.Tokens,
  clock: PlanClock,
) {
  seller = sign_in(edit connection, tokens) else return
  var session = Session.new(seller, clock)
  loop {
    connection.mark_idle()  // A shutdown doesn't wait for a connection that is between requests.
    line = connection.read_line(max_line_size)
    reply = session.respond(protocol.parse(line)) catch e {
      match e {
        Refusal(reason) => "ERR {reason}"
        Fault(reason) => "ERR {reason}"
        NoFit(reason) => "ERR {reason}"
        Stuck(pictures) => "ERR {pictures}"
        error.Error(failure) => {
          Log.line("can't save a change: {failure}")
          return connection.send("ERR down\n")
        }
      }
    }

    connection.send("{reply}\n")
  }
}

// Returns the seller's name, or none if the connection should be closed.
fn sign_in(edit connection: listener.Connection, tokens: config.Tokens) -> Name? {
  connection.mark_idle()
  token = protocol.parse_login(connection.read_line(max_line_size)) else {
    connection.send("ERR login\n")
    return none
  }

  match auth_throttle.verify_token_text(connection.socket, token, tokens) {
    :valid(seller) => {
      connection.send("OK {seller}\n")
      return Name.of(seller) else panic("main has checked the sellers' names")
    }
    :invalid => connection.send("ERR login\n")
    :try_later => connection.send("ERR busy\n")
  }

  none
}

// The listener calls this whenever a connection ends, unless handle_connection returned normally.
pub fn send_goodbye(socket: net.Conn, reason: listener.EndReason) {
  match reason {
    :full => _ = Net.write(socket, "ERR busy\n")
    :too_long => _ = Net.write(socket, "ERR too-long\n")
    :draining | :idle | :stopped(_) | :closed | :aborted => {}
  }
}
