// powercuts --listen HOST:PORT [--data DIR]
//
// A broker that turns announcements of load shedding into changes to each meter's coming outages.
// OPERATOR_TOKENS and SUPPLIER_TOKENS say who may sign in. README.md describes the protocol.
import cli
import net
import system
import tasks
import server/listener
import server/saved_state
import ./access
import ./commands
import ./seats { Room, Seats }
import ./state { database }
import ./talk
import ./turns { Turns }

// Every change goes through commands.run, which checks who is asking. The other exceptions are two
// ways to read, and the store's own upkeep.
claim never uses saved_state.Store except [
  commands.run,
  saved_state.Database.state,
  saved_state.Database.watch,
  saved_state.Database.attend,
]

data Options is cli.Cli {
  listen: net.Address,  // where clients connect
  data: cli.File?,      // the folder for saved data (data by default)
}

fn run_listener(address: net.Address, tokens: access.Tokens) {
  has_listened = listener.serve(
    address.host,
    address.port,
    talk.options,
    port => Console.line("listening on {address.line_with_port(port)}"),
    connection => talk.handle_connection(edit connection, tokens),
    talk.send_goodbye,
  )
  if not has_listened { tasks.quit(1) }
}

// The exit code is 2 for a bad setting, 3 if the data is in use, 4 if it's damaged, and 1 for any
// other failure.
fn main() {
  system.private_file_modes()  // so that this machine's other users can't read what it saves
  options = cli.read<Options>("powercuts")
  tokens = access.tokens_from_env()
  folder: Path = options.data?.path() else "data"
  room = Room.new(talk.options.effective_max_connections())
  with saved_state.Store = database.open_in(folder), Seats = room, Turns = turns.new() {
    database.upkeep().run(() => run_listener(options.listen, tokens))
  }
}
