// Handles one connection: it signs the client in, and then answers each line.
import error
import net
import server/auth_throttle
import server/config
import server/listener
import server/rules
import ./protocol
import ./refusal { Refusal }
import ./state { database }

const max_line_size = 1_024

pub const options: listener.Options = listener.Options {
  request_read_timeout: 30s,
  shutdown_timeout: 4s,
  files_per_connection: 0,
}

pub fn handle_connection(edit connection: listener.Connection, tokens: config.Tokens) {
  if sign_in(edit connection, tokens) is none { return }
  loop {
    connection.mark_idle()  // A shutdown doesn't wait for a connection that is between requests.
    line = connection.read_line(max_line_size)
    reply = respond(line) catch e {
      match e {
        Refusal(reason) => "ERR {reason}"
        error.Error(failure) => {
          Log.line("can't save a change: {failure}")
          return connection.send("ERR down\n")
        }
      }
    }

    connection.send("{reply}\n")
  }
}

// Returns the seller's name, or none if the connection should be closed.
fn sign_in(edit connection: listener.Connection, tokens: config.Tokens) -> Text? {
  connection.mark_idle()
  token = protocol.parse_login(connection.read_line(max_line_size)) else {
    connection.send("ERR login\n")
    return none
  }

  match auth_throttle.verify_token_text(connection.socket, token, tokens) {
    :valid(seller) => {
      connection.send("OK {seller}\n")
      return seller
    }
    :invalid => connection.send("ERR login\n")
    :try_later => connection.send("ERR busy\n")
  }

  none
}

fn respond(line: [u8]) -> Text {
  match protocol.parse(line) {
    :show_satellite => "OK {protocol.satellite_text(database.state().satellite)}"
    :set_satellite(figures) => {
      database.change(rules.no_caller(), (state, _) => { state.satellite = figures })
      "OK"
    }
  }
}

// The listener calls this whenever a connection ends, unless handle_connection returned normally.
pub fn send_goodbye(socket: net.Conn, reason: listener.EndReason) {
  match reason {
    :full => _ = Net.write(socket, "ERR busy\n")
    :too_long => _ = Net.write(socket, "ERR too-long\n")
    :draining | :idle | :stopped(_) | :closed | :aborted => {}
  }
}
