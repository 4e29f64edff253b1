// Checks the built server for what a simulation can't show: real sockets, speed and memory.
// The program's path is in PROGRAM, and a free port is in PORT.
import exec
import net
import random
import settings
import unix
import server/listener
import /src/client { Track }
import /src/streets { StreetMap }
import /src/trips

fn main() {
  program = Env.get("PROGRAM") else panic("PROGRAM isn't set")
  port = settings.port("PORT") else panic("PORT isn't set")
  command = exec.any_program(program, ["--listen", "127.0.0.1:{port}"])
  :started(server) = exec.start(command, exec.Start { output: :pipe, error: :inherit })
    else panic("the server didn't start")
  if Exec.stream(server, :output)?.next() is none { panic("the server didn't start") }

  play_the_demo(port)

  // On Windows, :term is a kill.
  stopped = exec.stop(server, :term, 10s)
  if stopped is not :exited(0) and Process.system() is not :windows {
    panic("the server didn't stop cleanly")
  }
}

fn play_the_demo(port: net.Port) {
  socket = net.connect("127.0.0.1", port)
  var connection = listener.wrap_outgoing(socket.id(), 60s)
  map = StreetMap(client.fetch_streets(edit connection))
  var rng = random.new(1), lines = List<Text>()
  ferry = Track { name: "ferry", points: trips.ferry_ride(map, edit rng).points }
  _ = client.play(edit connection, [ferry], line => lines.push(line))
  route = "Market Street > The Circus > South Parade > Baker Street > River Walk > Ferry Pier"
    + " > [break] > Island Pier > Lighthouse Road"
  if lines.last() != "ferry finished: {route}" { panic("wrong route: {lines}") }
}
