// planner --listen HOST:PORT [--data DIR] [--now TIME]
//
// Fits picture requests into a satellite's timeline. TOKENS lists who may sign in, as
// comma-separated `name:token` pairs. README.md describes the protocol.
import cli
import net
import system
import tasks
import server/config
import server/listener
import server/saved_state
import ./clock { PlanClock }
import ./session
import ./state { database }
import ./talk
import ./units { Name }

// The store is written only by a session's commit.
claim never uses saved_state.Database.change except [session.commit]

data Options is cli.Cli {
  listen: net.Address,  // where clients connect
  data: cli.File?,      // the folder that holds the plan (data by default)
  now: Text?,           // for a rehearsal, plan as if it were always this time
}

fn run_listener(address: net.Address, tokens: config.Tokens, clock: PlanClock) {
  has_listened = listener.serve(
    address.host,
    address.port,
    talk.options,
    port => Console.line("listening on {address.line_with_port(port)}"),
    connection => talk.handle_connection(edit connection, tokens, clock),
    talk.send_goodbye,
  )
  if not has_listened { tasks.quit(1) }
}

fn read_clock(now: Text?) -> PlanClock {
  text = now else return PlanClock { fixed: none }
  fixed = units.parse_time(text)
    else fail cli.invalid("planner", "--now takes a time such as 2027-03-01T09:00:00Z")
  PlanClock { fixed }
}

fn read_tokens() -> config.Tokens {
  tokens = config.tokens_from_env("TOKENS")
  if tokens.names().any(name => Name.of(name) is none) {
    fail cli.invalid("planner", "a name in TOKENS can have up to 64 letters, digits, -, _ and .")
  }

  tokens
}

fn main() {
  system.private_file_modes()  // so that this machine's other users can't read what it saves
  options = cli.read<Options>("planner")
  clock = read_clock(options.now)
  tokens = read_tokens()
  data: Path = options.data?.path() else "data"
  with saved_state.Store = database.open_in(data) {
    database.upkeep().run(() => run_listener(options.listen, tokens, clock))
  }
}
