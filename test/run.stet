// Checks the built server for what a simulation can't show: real sockets, speed and memory.
import exec
import random
import tasks
import unix
import server/listener
import /src/client { Track }
import /src/geometry { Point }
import /src/protocol { Call, Open, RouteStep }
import /src/route { MaxSkips }
import /src/streets { StreetMap }
import /src/town
import /src/trips
import ./harness { connect, connection_on, send_points, start_server, town_crossings }

fn main() {
  server = start_server()
  play_the_demo()
  play_many_journeys()
  for precise in [false, true] {
    send_the_largest_requests(max_skips: 0, precise: precise)
    send_the_largest_requests(max_skips: 3, precise: precise)
  }

  // On Windows, :term is a kill.
  stopped = exec.stop(server, :term, 10s)
  if stopped is not :exited(0) and Process.system() is not :windows {
    panic("the server didn't stop cleanly")
  }
}

fn play_the_demo() {
  socket = connect()
  var connection = connection_on(socket)
  map = StreetMap(client.fetch_streets(edit connection))
  var rng = random.new(1), lines = List<Text>()
  ferry = Track { name: "ferry", points: trips.ferry_ride(map, edit rng).points }
  _ = client.play(edit connection, [ferry], line => lines.push(line))
  route = "Market Street > The Circus > South Parade > Baker Street > River Walk > Ferry Pier"
    + " > [break] > Island Pier > Lighthouse Road"
  if lines.last() != "ferry finished: {route}" { panic("wrong route: {lines}") }

  // The second wild reading is the van's last, so only the finish confirms its skip.
  var trip = trips.drive(map, edit rng)
  trip.add_wild_reading(map)
  middle = trip.points.size / 2
  wild = trip.points[middle]
  again = Point { ..wild, t: wild.t + 1 }  // An exact copy would be a stray.
  van = Track { name: "van", points: trip.points + [again], max_skips: 1 }
  _ = client.play(edit connection, [van], line => lines.push(line))
  skips = [middle, trip.points.size].map(i => "van skipped point {i}, at ({wild.x}, {wild.y})")
  if lines.filter(line => line.contains("skipped")) != skips { panic("wrong skips: {lines}") }
}

// Eight clients each play the same 100 journeys, all at once.
fn play_many_journeys() {
  map = StreetMap(town.all_streets)
  var rng = random.new(2)
  tracks =
    List.filled_by(100, i => Track { name: "{i}", points: trips.drive(map, edit rng).points })
  routes = tasks.map_index(8, _ => {
    socket = connect()
    var connection = connection_on(socket)
    client.play(edit connection, tracks, _ => {}).map(recording => recording.route)
  })

  if routes.any(other => other != routes[0]) { panic("clients got different routes") }
  for i, track in tracks {
    if match_count(routes[0][i]) != track.points.size { panic("journey {i} lost a point") }
  }
}

// A full connection's journeys are all parked where six streets meet and rivals tie. Then one fills
// a line, and one crosses the town with each point, which makes the longest reply.
fn send_the_largest_requests(max_skips: MaxSkips, precise: Bool) {
  socket = connect()
  var connection = connection_on(socket)
  parked = List.filled(2_728, Point { t: 0, x: 655, y: 150 })  // These just fit in a line.
  for i in 0..100 {
    _ = client.ask(edit connection, :open(Open { journey: "{i}", max_skips, precise }))
    expect_all_matched(edit connection, "{i}", parked[..255])
  }

  _ = client.ask(edit connection, :finish(Call { journey: "0" }))
  _ = client.ask(edit connection, :open(Open { journey: "0", max_skips, precise }))
  expect_all_matched(edit connection, "0", parked)

  _ = client.ask(edit connection, :finish(Call { journey: "0" }))
  _ = client.ask(edit connection, :open(Open { journey: "0", max_skips, precise }))
  crossings = town_crossings(2_500)
  update = send_points(edit connection, "0", crossings)
  steps = update.confirmed + update.provisional
  skips = client.skipped_points(steps).size
  if match_count(steps) + skips != crossings.size { panic("a point was lost") }
  if max_skips == 0 and skips > 0 { panic("a point was skipped") }
}

fn expect_all_matched(edit connection: listener.Connection, journey: Str, points: [Point]) {
  update = send_points(edit connection, journey, points)
  if match_count(update.confirmed + update.provisional) != points.size { panic("a point was lost") }
}

fn match_count(steps: [RouteStep]) -> Int { steps.count(step => step is :matched(_)) }
