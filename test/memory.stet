// Checks that a server has the memory for all of the clients that it lets in, even if each sends
// the heaviest journeys that we know.
import exec
import tasks
import server/listener
import /src/client
import /src/geometry { Point }
import /src/protocol { Open }
import /src/route { MaxSkips }
import ./harness { connect, connection_on, machine_with, send_points, start_server, town_crossings }

const client_count = 12

// What each journey is sent. If its rivals should still be tied after that, `tied_steps` is how
// many steps are provisional.
data Load {
  max_skips: MaxSkips,
  points: List<Point>,
  tied_steps: Int? = none,
  precise: Bool = false,
}

fn main() {
  expect_room_for("128M", 1)
  expect_room_for("256M", 2)
  expect_room_for("700M", 5)
  expect_room_for("1G", 8)
  serve_heavy_clients("1G", 8, Load { max_skips: 0, points: circling_points(), tied_steps: 256 })
  serve_heavy_clients("256M", 2, Load { max_skips: 0, points: circling_points(), tied_steps: 256 })
  serve_heavy_clients("1G", 8, Load { max_skips: 3, points: circling_points() })
  serve_heavy_clients("1G", 8, Load { max_skips: 3, points: parked_points(670, 600) })
  serve_heavy_clients("256M", 2, Load {
    max_skips: 3,
    points: parked_points(665, 255),
    tied_steps: 256,
  })

  serve_heavy_clients("256M", 2, Load { max_skips: 3, points: hopping_points(), tied_steps: 255 })

  // A precise journey keeps its unconfirmed readings as well.
  serve_heavy_clients("256M", 2, Load {
    max_skips: 3,
    points: parked_points(665, 255),
    tied_steps: 256,
    precise: true,
  })
}

// Has each client call `visit`, all at once, and returns how many of them the server let in.
fn count_served<E>(
  memory: Literal,
  cores: Literal,
  visit: concurrent fn(edit listener.Connection) fails E,
) -> Int {
  server = start_server(machine_with(memory, cores))

  // They all stay open until the end.
  sockets = List.filled_by(client_count, _ => connect())
  were_served = tasks.map_index(client_count, i => {
    var connection = connection_on(sockets[i])
    _ = client.ask(edit connection, :map) catch client.HungUp { reason: "the server is full" } {
      return false
    }

    visit(edit connection)
    true
  })

  _ = exec.stop(server, :term, 10s)
  were_served.count(was_served => was_served)
}

// Half of the memory is for connections, at 64 MiB each, however many cores there are.
fn expect_room_for(memory: Literal, room: Int) {
  core_counts: List<Literal> = ["1", "3", "16"]
  for cores in core_counts {
    served = count_served(memory, cores, _ => {})
    if served != room {
      panic("{memory} and {cores} cores served {served} clients, not {room}")
    }
  }
}

fn serve_heavy_clients(memory: Literal, room: Int, load: Load) {
  served = count_served(memory, "4", (edit connection) => fill_connection(edit connection, load))
  if served != room { panic("{served} clients were served") }
}

fn fill_connection(edit connection: listener.Connection, load: Load) {
  for i in 0..100 {
    open = Open { journey: "{i}", max_skips: load.max_skips, precise: load.precise }
    _ = client.ask(edit connection, :open(open))
    update = send_points(edit connection, "{i}", load.points)
    if update.provisional.size > 256 { panic("too many steps are provisional") }
    if load.tied_steps is some(count) and update.provisional.size != count {
      panic("these points no longer make a heavy journey")
    }
  }

  _ = send_points(edit connection, "0", town_crossings(2_400, start_time: 1_000))
}

// These jump around the junction where six blocks meet, four to a second, so that none is standing.
// Without skips, the best route stays just within its limit of 256 provisional steps, while its
// rivals have about 500.
fn circling_points() -> List<Point> {
  lap = [(656, 80), (704, 154), (703, 127), (676, 151)]
  List.filled_by(256, i => Point { t: (i + 3) / 4, x: lap[i % 4].0, y: lap[i % 4].1 })
}

// No place in town has more spots near it than (665, 150), which has 54.
fn parked_points(x: Int, count: Size) -> List<Point> {
  List.filled_by(count, t => Point { t, x, y: 150 })
}

// These go round four junctions that are far apart. A route stays at one and skips the other three,
// so nearly every rival has steps of its own.
fn hopping_points() -> List<Point> {
  lap = [(670, 132), (250, 230), (820, 289), (380, 10)]
  List.filled_by(254, t => Point { t, x: lap[t % 4].0, y: lap[t % 4].1, accuracy: 36 })
}
