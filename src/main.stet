// snap --listen HOST:PORT
//
// Matches noisy location tracks to streets. README.md describes the protocol.

import cli
import cores
import net
import tasks
import server/listener
import ./streets { StreetMap }
import ./talk
import ./town

data Options is cli.Cli {
  listen: net.Address,  // where clients connect
}

// The exit code is 2 for a bad option, and 1 for any other failure.
fn main() {
  Options { listen: address } = cli.read<Options>("snap")
  map = Frozen.of(StreetMap(town.all_streets))

  // By default, the listener lets in a few more clients than there's memory for, and at least one
  // on each core.
  room = talk.options.effective_max_connections()
  options = listener.Options { ..talk.options, max_connections: room }

  // Connections share nothing that changes, so every core serves its own.
  cores.each(min(cores.count(), room), _ => {
    has_listened = listener.serve(
      address.host,
      address.port,
      options,
      port => Console.line("listening on {address.line_with_port(port)}"),
      connection => talk.handle_connection(edit connection, map),
      talk.send_goodbye,
    )
    if not has_listened { tasks.quit(1) }
  })
}
