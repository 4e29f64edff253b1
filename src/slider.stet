// Slides a precise journey's matches from their spots toward their readings. It only follows the
// matcher's steps, so it can't affect a route.
import ./geometry { Point, Position }
import ./places { nearest_place }
import ./protocol { Match, RouteStep }
import ./route { Step }
import ./streets { StreetMap }

// What it takes to carry on from partway along a route.
pub data Slider {
  readings: List<Position> = [],  // one for each point that's yet to be matched or skipped
  earliest: Size = 0,             // the place of the last match on this block, or else its start
}

// `strays` has indexes in the whole journey, where the first of these points is at `first`.
pub fn Slider.remember(edit self, points: [Point], first: Size, strays: [Size]) {
  left_out = Set.of(strays)
  for i, point in points {
    if left_out.has(first + i) { continue }
    @readings.push(point.position() else panic("a point off the map isn't a stray"))
  }
}

// Moves the matches in `shown`, which describes the route's next steps. Returns the slider for the
// steps after those.
pub fn Slider.slide(self, map: StreetMap, steps: [Step], edit shown: [RouteStep]) -> Slider {
  var used = 0, earliest = @earliest
  for i, step in steps {
    match step {
      :enter(_) | :break_off => earliest = 0
      :skipped(_) => used += 1
      :matched(point, spot) => {
        place = nearest_place(map, map.spots[spot], @readings[used], earliest)
          else panic("a match has no place")
        shown[i] = :matched(Match { point, at: place.position })
        earliest = place.number
        used += 1
      }
    }
  }

  // A copy has no spare room, so a long message leaves no memory behind.
  Slider { readings: copy @readings[used..], earliest }
}
