// A client that sends several tracks over one connection, a few points of each at a time.
import json
import printf
import system
import server/listener
import ./geometry { Point }
import ./protocol { Call, JourneyName, Open, Points, Reply, Request, RouteStep, Update }
import ./route { MaxSkips }
import ./streets { Street }

pub const points_per_message = 2
const max_reply_size = 16 << 20

pub data Track { name: JourneyName, points: List<Point>, max_skips: MaxSkips = 0 }

// All that the server said about a track. `route` is the final one.
pub data Recording { track: Track, updates: List<Update> = [], route: List<RouteStep> = [] }

pub data UnexpectedReply { line: Text }

// The server said goodbye.
pub data HungUp { reason: Text }

pub HungUp is Shown {
  fn text(self) -> LogLine {
    "the server hung up: {system.unquoted_line(printf.replace_control_chars(@reason))}"
  }
}

pub fn fetch_streets(edit connection: listener.Connection) -> List<Street> {
  reply = ask(edit connection, :map)
  :map(town) = reply else fail unexpected(reply)
  town.streets
}

// Calls `report` with a line about each reply that confirms a new street or a break, and one
// for each skip that's confirmed.
pub fn play(
  edit connection: listener.Connection,
  tracks: [Track],
  report: fn(Str),
) -> List<Recording> {
  for track in tracks {
    reply = ask(edit connection, :open(Open { journey: track.name, max_skips: track.max_skips }))
    if reply is not :opened(_) { fail unexpected(reply) }
  }

  var recordings = tracks.map(track => Recording { track })
  longest = tracks.map(track => track.points.size).max() else return recordings
  for sent in 0..longest by points_per_message {
    for edit recording in recordings {
      if sent >= recording.track.points.size { continue }
      points = copy recording.track.points[sent..].first_items(points_per_message)
      reply = ask(edit connection, :points(Points { journey: recording.track.name, points }))
      :update(update) = reply else fail unexpected(reply)
      if news(recording.route, update) is some(line) { report(line) }
      for line in skip_news(recording.track, update.confirmed) { report(line) }
      recording.route += update.confirmed
      recording.updates.push(update)
    }
  }

  for edit recording in recordings {
    reply = ask(edit connection, :finish(Call { journey: recording.track.name }))
    :finished(end) = reply else fail unexpected(reply)
    for line in skip_news(recording.track, end.confirmed) { report(line) }
    recording.route += end.confirmed
    report("{end.journey} finished: {street_names(recording.route).join(" > ")}")
  }

  recordings
}

pub fn ask(edit connection: listener.Connection, request: Request) -> Reply {
  connection.send(json.encode(request) + "\n")
  reply = json.decode<Reply>(connection.read_line(max_reply_size))
  if reply is :goodbye(goodbye) { fail HungUp { reason: goodbye.reason } }
  reply
}

fn unexpected(reply: Reply) -> UnexpectedReply { UnexpectedReply { line: json.encode(reply) } }

// Says which streets an update adds to the route that was confirmed before it, if any.
fn news(route: [RouteStep], update: Update) -> Text? {
  known = street_names(route).size
  certain = street_names(route + update.confirmed)
  if certain.size == known { return none }
  line = "{update.journey} confirmed: {certain[known..].join(" > ")}"
  guess = street_names(route + update.confirmed + update.provisional)[certain.size..].join(" > ")
  if guess.is_empty() { line } else { "{line} (then perhaps {guess})" }
}

fn skip_news(track: Track, confirmed: [RouteStep]) -> List<Text> {
  skipped_points(confirmed).map(index => {
    point = track.points[index]
    "{track.name} skipped point {index}, at ({point.x}, {point.y})"
  })
}

pub fn skipped_points(steps: [RouteStep]) -> List<Size> {
  steps.filter_map(step => if step is :skipped(skip) { skip.point } else { none })
}

// Names the streets and the breaks, without repeating a street for each of its blocks.
fn street_names(steps: [RouteStep]) -> List<Text> {
  var names = steps.filter_map(step => match step {
    :street(block) => block.name
    :matched(_) | :skipped(_) => none
    :break_off => "[break]"
  })

  names.dedup()
  names.map(name => copy name)
}
