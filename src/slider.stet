// Slides a precise journey's matches from their spots toward their readings. It only follows the
// matcher's steps, so it can't affect a route. precise_spec.stet states the rule that it follows.
import ./geometry { Point, Position }
import ./journey { Journey }
import ./place_finder { nearest_place }
import ./precise_spec { last_place }
import ./protocol { Match, RouteStep }
import ./replies { are_placed, describes_ignoring_at }
import ./route { Step, is_legal, points_in }
import ./strays { is_stray, kept_indexes, strays_among, strays_are_listed }
import ./streets { StreetMap }

// What it takes to carry on from partway along a route.
pub data Slider {
  readings: List<Position> = [],  // one for each point that's yet to be matched or skipped
  earliest: Size = 0,             // the place of the last match on this block, or else its start
}

// Whether this is the slider for what follows the `passed` steps, in a journey with these points.
pub spec fn Slider.is_after(self, map: StreetMap, points: [Point], passed: [Step]) -> Bool {
  readings = kept_readings(map, points)
  used = points_in(passed).size
  used <= readings.size
    and @readings == readings[used..]
    and @earliest == last_place(map, points, passed)
}

// The positions of the points that aren't strays.
pub spec fn kept_readings(map: StreetMap, points: [Point]) -> [Position] {
  claim result.size == kept_indexes(map, points).size
  claim every i, index in kept_indexes(map, points) {
    0 <= index < points.size and points[index].position() == result[i]
  }

  point = points.last() else return []
  before = kept_readings(map, points[..points.size - 1])
  if not is_stray(map, points[..points.size - 1], point) and point.position() is some(at) {
    before + [at]
  } else {
    before
  }
}

// `strays` has indexes in the whole journey, where the first of these points is at `first`. `was`
// is the journey before them.
pub fn Slider.remember(
  edit self,
  points: [Point],
  first: Size,
  strays: [Size],
  was: ProofOnly<Journey>,
) {
  spec map = was.map.value
  spec earlier = was.points
  proved require first == earlier.size, first + points.size <= Size.max_items()
  proved require strays.map(index => Int(index)) == strays_among(map, earlier + points, first)
  claim never panics
  claim @earliest == old @earliest
  claim (old @readings).is_prefix_of(@readings)
  claim kept_readings(map, earlier + points)
    == kept_readings(map, earlier) + @readings[(old @readings).size..]

  proof strays_are_listed(map, earlier + points, first)
  left_out = Set.of(strays)
  for i, point in points {
    invariant (old @readings).is_prefix_of(@readings)

    prove left_out.has(first + i) == is_stray(map, earlier + points[..i], point)
    if left_out.has(first + i) { continue }
    @readings.push(point.position() else panic("a point off the map isn't a stray"))
  }
}

// Moves the matches in `shown`, which describes the route's next steps. Returns the slider for the
// steps after those.
pub fn Slider.slide(
  self,
  map: StreetMap,
  steps: [Step],
  edit shown: [RouteStep],
  points: ProofOnly<List<Point>>,
  passed: ProofOnly<List<Step>>,
) -> Slider {
  proved require @is_after(map, points, passed), describes_ignoring_at(map, steps, shown)
  proved require is_legal(map, passed + steps),
    points_in(passed + steps).is_prefix_of(kept_indexes(map, points))
  claim never panics
  claim describes_ignoring_at(map, steps, shown) and are_placed(map, points, passed, steps, shown)
  claim result.is_after(map, points, passed + steps)

  var used = 0, earliest = @earliest
  for i, step in steps {
    invariant used == points_in(steps[..i]).size <= @readings.size
    invariant earliest == last_place(map, points, passed + steps[..i])

    // The matches so far are in their places, and nothing else has changed.
    invariant describes_ignoring_at(map, steps, shown)
      and are_placed(map, points, passed, steps[..i], shown[..i])

    proof step_is_ready(map, points, passed, steps, i)
    match step {
      :enter(_) | :break_off => earliest = 0
      :skipped(_) => used += 1
      :matched(point, spot) => {
        place = nearest_place(map, map.spots[spot], @readings[used], earliest)
          else panic("a match has no place")
        shown[i] = :matched(Match { point, at: place.position })
        earliest = place.number
        used += 1
      }
    }
  }

  // A copy has no spare room, so a long message leaves no memory behind.
  Slider { readings: copy @readings[used..], earliest }
}

// The step at `i` has its own reading next in line, and if it's a match, there's a place for it.
proof fn step_is_ready(map: StreetMap, points: [Point], passed: [Step], steps: [Step], i: Size) {
  require i < steps.size, is_legal(map, passed + steps)
  require points_in(passed + steps).is_prefix_of(kept_indexes(map, points))

  spec next = points_in(passed).size + points_in(steps[..i]).size
  claim if steps[i] is :matched(index, _) | :skipped(index) {
    index < points.size
      and next < kept_readings(map, points).size
      and points[index].position() == kept_readings(map, points)[next]
  }

  claim if steps[i] is :matched(index, id) {
    id < map.spots.size
      and precise_spec.next_place(
        map,
        id,
        points.get(index),
        last_place(map, points, passed + steps[..i]),
      ) is not none
  }

  so_far = passed + steps[..i + 1]
  route.start_is_legal(map, so_far, steps[i + 1..])
  route.points_in_parts(so_far, steps[i + 1..])
  route.points_in_parts(passed, steps[..i + 1])
  prove kept_readings(map, points).size == kept_indexes(map, points).size
  precise_spec.match_has_place(map, points, so_far)
}
