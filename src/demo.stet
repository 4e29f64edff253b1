// demo --server HOST:PORT [--journeys N] [--seed N] [--picture FILE]
//
// Makes up noisy journeys, has the server match them all over one connection, and prints what it
// confirms. The first journey takes the ferry, so its route has a break. The others are vans, and
// each has a wild reading that it may skip.
import cli
import io
import net
import random
import settings
import server/listener
import ./calls { max_journeys }
import ./client { Track }
import ./picture
import ./streets { StreetMap }
import ./trips

type JourneyCount = Int where 1 <= it <= max_journeys

data Options is cli.Cli {
  server: settings.Peer,       // where the server listens
  journeys: JourneyCount = 4,  // how many journeys to make up
  seed: Int = 1,               // the same seed makes the same journeys
  picture: cli.File?,          // where to save an animated SVG of them
}

fn main() {
  options = cli.read<Options>("demo")
  socket = net.connect(options.server.host, options.server.port)
  var connection = listener.wrap_outgoing(socket.id(), 10s)
  map = StreetMap(client.fetch_streets(edit connection))
  tracks = make_tracks(map, options.journeys, options.seed)
  recordings = client.play(edit connection, tracks, line => Console.print(line))
  if options.picture is some(file) {
    io.save(file.path(), picture.draw(map.streets, recordings).text())
  }
}

fn make_tracks(map: StreetMap, count: JourneyCount, seed: Int) -> List<Track> {
  var rng = random.new(seed)
  var tracks: List<Track> = [
    Track { name: "ferry", points: trips.ferry_ride(map, edit rng).points },
  ]
  for number in 1..count {
    var trip = trips.drive(map, edit rng)
    trip.add_wild_reading(map)
    tracks.push(Track { name: "van-{number}", points: trip.points, max_skips: 1 })
  }

  tracks
}
