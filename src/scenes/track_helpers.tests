// Helpers that make tracks, play them to the server, and write out the routes that come back.
import ../geometry { Point, Position }
import ../protocol { Block, RouteStep }
import ../route { MaxSkips }
import ./request_helpers { open_journey, rest_of, update_for }

// Each point is (t, x, y).
pub fn track(points: [(Int, Int, Int)]) -> List<Point> {
  points.map(((t, x, y)) => Point { t, x, y })
}

pub fn reading(t: Int, x: Int, y: Int) -> List<Point> { [Point { t, x, y }] }

pub fn rated(t: Int, x: Int, y: Int, accuracy: Int) -> List<Point> { [Point { t, x, y, accuracy }] }

pub fn each_second(first: Int, last: Int, x: Int, y: Int) -> List<Point> {
  List.filled_by(last - first + 1, i => Point { t: first + i, x, y })
}

// All that was confirmed for a journey, and all of its strays.
pub data Outcome { route: List<RouteStep> = [], strays: List<Size> = [] }

// Sends all of the tracks on one connection, taking turns with `batch_size` points of each, and
// then finishes them.
pub fn play_tracks(
  connection: Str,
  tracks: [List<Point>],
  batch_size: Int,
  max_skips: MaxSkips = 0,
  precise: Bool = false,
) -> List<Outcome> {
  for i in 0..tracks.size { open_journey(connection, "{i}", max_skips, precise) }
  var outcomes = List.filled(tracks.size, Outcome {})
  for start in 0..(tracks.map(track => track.size).max() else 0) by batch_size {
    for i, track in tracks {
      if start >= track.size { continue }
      update = update_for(connection, track[start..].first_items(batch_size), "{i}")
      outcomes[i].route += update.confirmed
      outcomes[i].strays += update.strays
    }
  }

  for i in 0..tracks.size { outcomes[i].route += rest_of(connection, "{i}") }
  outcomes
}

// Returns a new journey's outcome, which has to be the same however its points are split.
pub fn outcome_for(points: List<Point>, max_skips: MaxSkips = 0, precise: Bool = false) -> Outcome {
  outcomes = play_tracks("a", [points], points.size, max_skips, precise)
  for batch_size in [1, 7] {
    expect play_tracks("a", [points], batch_size, max_skips, precise) == outcomes
  }

  outcomes[0]
}

// Writes out a new journey's final route, and then its strays if it has any.
pub fn outline_for(points: List<Point>, max_skips: MaxSkips = 0, precise: Bool = false) -> Text {
  Outcome { route, strays } = outcome_for(points, max_skips, precise)
  if strays.is_empty() {
    outline(points, route)
  } else {
    "{outline(points, route)}; strays {strays}"
  }
}

// Writes out a route, with just the number of each point that's matched at its own position.
pub fn outline(points: [Point], steps: [RouteStep]) -> Text {
  steps
    .map(step => match step {
      :matched(found) => {
        point = points[found.point]
        if point.position() == found.at {
          "{found.point}"
        } else {
          "{found.point} at {found.at.x},{found.at.y}"
        }
      }
      :skipped(skip) => "skip {skip.point}"
      :street(_) | :break_off => blocks_of([step]).join("")
    })
    .join("; ")
}

// The blocks that most of the tracks are on, as an outline gives them.
pub const harbor: Text = "Harbor Road 0,0 to 130,0"
pub const baker: Text = "Baker Street 0,110 to 130,110"

// Lists the streets and the breaks.
pub fn blocks_of(steps: [RouteStep]) -> List<Text> {
  steps.filter_map(step => match step {
    :street(Block { name, from, to }) => "{name} {from.x},{from.y} to {to.x},{to.y}"
    :matched(_) | :skipped(_) => none
    :break_off => "BREAK"
  })
}

pub fn matches_of(steps: [RouteStep]) -> List<Position> {
  steps.filter_map(step => if step is :matched(found) { found.at } else { none })
}

pub fn xs_of(steps: [RouteStep]) -> List<Int> { matches_of(steps).map(at => Int(at.x)) }
