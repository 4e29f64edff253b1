// What the scripts share. The built program's path is in PROGRAM, and a free port is in PORT.
import exec
import json
import net
import settings
import server/listener
import /src/client
import /src/geometry { Point }
import /src/protocol { Points, Update }

// Returns once the server is listening. Dropping the result kills it.
pub fn start_server(take machine: List<exec.EnvVar> = []) -> exec.Child {
  program = Env.get("PROGRAM") else panic("PROGRAM isn't set")
  command = exec.any_program(program, ["--listen", "127.0.0.1:{server_port()}"])
  start = exec.Start { output: :pipe, error: :inherit, settings: machine }
  :started(server) = exec.start(command, start) else panic("the server didn't start")
  if Exec.stream(server, :output)?.next() is none { panic("the server didn't start") }
  server
}

// The settings that have a server take this for all that its machine has.
pub fn machine_with(memory: Literal, cores: Literal) -> List<exec.EnvVar> {
  [
    exec.EnvVar { name: "STET_MEMORY", value: "{memory}" },
    exec.EnvVar { name: "STET_CORES", value: "{cores}" },
  ]
}

fn server_port() -> net.Port { settings.port("PORT") else panic("PORT isn't set") }

pub fn connect() -> net.Conn { net.connect("127.0.0.1", server_port()) }

// This only works for as long as the caller keeps the socket.
pub fn connection_on(socket: net.Conn) -> listener.Connection {
  listener.wrap_outgoing(socket.id(), 60s)
}

pub fn send_points(edit connection: listener.Connection, journey: Str, points: [Point]) -> Update {
  reply = client.ask(edit connection, :points(Points { journey, points }))
  :update(update) = reply else panic("no update: {json.encode(reply)}")
  update
}

// Crossing the town with each point makes the longest reply.
pub fn town_crossings(count: Size, start_time: Int = 0) -> List<Point> {
  List.filled_by(count, i => Point { t: start_time + 40 * i, x: i % 2 * 800, y: i % 2 * 460 })
}
