// Checks that on one core, long requests don't hold up another client. It goes by the order of the
// replies, and not by how long they take.
import exec
import json
import net
import tasks
import server/listener
import /src/client
import /src/geometry { Point }
import /src/protocol { Open, Points, Request }
import ./harness { connect, connection_on, machine_with, start_server }

const busy_clients = 7
const lines_each = 10

// A run is the maps that arrive with no update between them.
type Tally { updates: Int = 0, run: Int = 0, longest: Int = 0 }

fn Tally.add_map(edit self) { @run += 1 }

// The run before the first update doesn't count, since the server may have been idle for it.
fn Tally.add_update(edit self) {
  if @updates > 0 { @longest = max(@longest, @run) }
  @updates += 1
  @run = 0
}

fn Tally.are_all_in(self) -> Bool { @updates == busy_clients * lines_each }

fn Tally.longest_run(self) -> Int { @longest }

shared port Replies = Tally { add_map, add_update, are_all_in, longest_run }

fn main() {
  server = start_server(machine_with(memory: "1G", cores: "1"))
  with Replies = Tally {} {
    _ = tasks.all(
      () => tasks.map_index(busy_clients, _ => keep_the_server_busy()),
      () => keep_asking_for_the_map(),
    )

    // A client that waited for a line to be done would get about one map for each update.
    run = Replies.longest_run()
    if run < 5 { panic("at most {run} maps were sent between two updates") }
  }

  _ = exec.stop(server, :term, 10s)
}

fn keep_the_server_busy() {
  socket = connect()
  var connection = connection_on(socket)
  _ = client.ask(edit connection, :open(Open { journey: "van" }))
  _ = tasks.all(() => read_updates(edit connection), () => send_long_lines(socket))
}

fn send_long_lines(socket: net.Conn) {
  points = List.filled(2_500, Point { t: 0, x: 670, y: 150 })
  line = json.encode(Request.points(Points { journey: "van", points })) + "\n"
  var connection = connection_on(socket)
  connection.send(line.repeat(lines_each))
  connection.flush()
}

fn read_updates(edit connection: listener.Connection) {
  for _ in 0..lines_each {
    if not connection.read_line(1 << 20).starts_with(`{"type":"update"`) { panic("no update") }
    Replies.add_update()
  }
}

fn keep_asking_for_the_map() {
  socket = connect()
  var connection = connection_on(socket)
  while not Replies.are_all_in() {
    _ = client.fetch_streets(edit connection)
    Replies.add_map()
  }
}
