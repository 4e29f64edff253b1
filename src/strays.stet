// A stray is a point that a journey numbers, and otherwise leaves out. It's off the streets, says
// that it's worthless, or is resent.
import ./geometry { Point }
import ./scoring
import ./streets { SpotId, StreetMap }
import ./viterbi { are_spots_for }

const max_accuracy = 100  // meters
const remembered_points = 60

// `recent` is a journey's latest points that weren't strays, whether matched or skipped, with the
// oldest first. Two rules look back over them: the one for resends, and standing.stet's.
pub fn remember(edit recent: List<Point>, point: Point) {
  proved require recent.size <= 60
  claim recent == (old recent)[max((old recent).size - 59, 0)..] + [point]

  recent.push(point)
  if recent.size > remembered_points { recent.remove(0) }
}

// Returns the spots that a point may be matched to, or none if it's a stray of any kind.
pub fn spots_unless_stray(map: StreetMap, recent: [Point], point: Point) -> List<SpotId>? {
  claim never panics
  claim terminates
  claim (result is none) == is_stray_after(map, recent, point)
  claim if result is some(near) { are_spots_for(map, near, point) }

  if is_worthless(point) or is_resent(recent, point) { return none }
  near = map.spots_near(try point.position(), scoring.search_radius)
  if near.is_empty() { none } else { near }
}

fn is_worthless(point: Point) -> Bool {
  claim result == is_worthless_spec(point)

  point.accuracy is some(meters) and meters > max_accuracy
}

fn is_resent(recent: [Point], point: Point) -> Bool {
  claim result == is_resent_spec(recent, point)

  latest = recent.last() else return false
  point.t < latest.t
    and recent.any(kept => kept.t == point.t and kept.x == point.x and kept.y == point.y)
}

// The rest of this file is README.md's rule, written out again for the claims. None of it runs, and
// it mustn't share the constants above, or one slip would change both.

// `earlier` is all of the journey's points before this one.
pub spec fn is_stray(map: StreetMap, earlier: [Point], point: Point) -> Bool {
  is_stray_after(map, last_kept(map, earlier), point)
}

// The last 60 points that weren't strays, with the oldest first.
pub spec fn last_kept(map: StreetMap, points: [Point]) -> [Point] {
  claim result.size <= 60 and every kept in result { kept.position() is not none }

  point = points.last() else return []
  recent = last_kept(map, points[..points.size - 1])
  if is_stray_after(map, recent, point) {
    recent
  } else {
    recent[max(recent.size - 59, 0)..] + [point]
  }
}

spec fn is_stray_after(map: StreetMap, recent: [Point], point: Point) -> Bool {
  is_off_streets(map, point) or is_worthless_spec(point) or is_resent_spec(recent, point)
}

spec fn is_off_streets(map: StreetMap, point: Point) -> Bool {
  point.position() is none or not map.has_spot_near(point.x, point.y, 50)
}

spec fn is_worthless_spec(point: Point) -> Bool { (point.accuracy else 0) > 100 }

spec fn is_resent_spec(recent: [Point], point: Point) -> Bool {
  any kept in recent {
    (kept.t, kept.x, kept.y) == (point.t, point.x, point.y) and kept.t < recent[recent.size - 1].t
  }
}

// The indexes of the points that aren't strays.
pub spec fn kept_indexes(map: StreetMap, points: [Point]) -> [Int] {
  claim every index in result { 0 <= index < points.size }

  point = points.last() else return []
  before = kept_indexes(map, points[..points.size - 1])
  if is_stray(map, points[..points.size - 1], point) { before } else { before + [points.size - 1] }
}

// The indexes of the strays, from the point at `first` on.
pub spec fn strays_among(map: StreetMap, points: [Point], first: Int) -> [Int] {
  if points.size <= max(first, 0) { return [] }
  last = points.size - 1
  before = strays_among(map, points[..last], first)
  if is_stray(map, points[..last], points[last]) { before + [last] } else { before }
}

pub proof fn strays_in_parts(map: StreetMap, earlier: [Point], later: [Point], first: Int) {
  require 0 <= first <= earlier.size
  claim strays_among(map, earlier + later, first)
    == strays_among(map, earlier, first) + strays_among(map, earlier + later, earlier.size)

  if later.size > 0 {
    strays_in_parts(map, earlier, later[..later.size - 1], first)
  }
}

pub proof fn strays_are_listed(map: StreetMap, points: [Point], first: Size) {
  claim every index: Int {
    strays_among(map, points, first).has(index)
      == (first <= index < points.size and is_stray(map, points[..index], points[index]))
  }

  if points.size > 0 { strays_are_listed(map, points[..points.size - 1], first) }
}
