// snap --listen HOST:PORT
//
// Matches noisy location tracks to streets. README.md describes the protocol.

import cli
import cores
import net
import tasks
import server/listener
import ./streets { StreetMap }
import ./talk
import ./town

data Options is cli.Cli {
  listen: net.Address,  // where clients connect
}

// The exit code is 2 for a bad option, and 1 for any other failure.
fn main() {
  Options { listen: address } = cli.read<Options>("snap")
  map = Frozen.of(StreetMap(town.all_streets))

  // Connections share nothing that changes, so every core serves its own.
  cores.each(cores.count(), _ => {
    has_listened = listener.serve(
      address.host,
      address.port,
      talk.options,
      port => Console.line("listening on {address.line_with_port(port)}"),
      connection => talk.handle_connection(edit connection, map),
      talk.send_goodbye,
    )
    if not has_listened { tasks.quit(1) }
  })
}
