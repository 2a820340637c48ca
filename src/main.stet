// veneer --listen HOST:PORT [--data DIR] [--search-time DURATION]
//
// Keeps a stock of veneer leaves, and finds matched runs of them for a cabin's panels. README.md
// describes the protocol.
import cli
import net
import system
import tasks
import server/listener
import server/saved_state
import ./stock { database }
import ./talk

data Options is cli.Cli {
  listen: net.Address,          // where clients connect
  data: cli.File?,              // the folder that holds the stock (data by default)
  search_time: Duration = 60s,  // how long one FETCH may take
}

fn serve(address: net.Address, search_time: Duration) {
  has_listened = listener.serve(
    address.host,
    address.port,
    talk.options,
    port => Console.line("listening on {address.line_with_port(port)}"),
    connection => talk.handle_connection(edit connection, search_time),
    talk.send_goodbye,
  )
  if not has_listened { tasks.quit(1) }
}

fn main() {
  system.private_file_modes()  // so that this machine's other users can't read what it saves
  options = cli.read<Options>("veneer")
  folder: Path = options.data?.path() else "data"
  with saved_state.Store = database.open_in(folder, saved_state.Options {}) {
    database.upkeep().run(() => serve(options.listen, options.search_time))
  }
}
