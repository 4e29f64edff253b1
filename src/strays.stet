// A stray is a point that a journey numbers, and otherwise leaves out.
import ./geometry { Point }
import ./streets { StreetMap }
import ./viterbi { is_off_streets }

const max_accuracy = 100  // meters

// `earlier` is all of the journey's points before this one.
pub spec fn is_stray(map: StreetMap, earlier: [Point], point: Point) -> Bool {
  is_stray_after(map, last_kept(map, earlier), point)
}

// The last 60 points that weren't strays, with the oldest first.
pub spec fn last_kept(map: StreetMap, points: [Point]) -> [Point] {
  claim result.size <= 60 and every kept in result { kept.position() is not none }

  point = points.last() else return []
  recent = last_kept(map, points[..points.size - 1])
  if is_stray_after(map, recent, point) {
    recent
  } else {
    recent[max(recent.size - 59, 0)..] + [point]
  }
}

spec fn is_stray_after(map: StreetMap, recent: [Point], point: Point) -> Bool {
  is_off_streets(map, point) or tells_nothing(recent, point)
}

// Whether a point says that it's worthless, or is resent.
pub spec fn tells_nothing(recent: [Point], point: Point) -> Bool {
  (point.accuracy else 0) > 100 or any kept in recent {
    (kept.t, kept.x, kept.y) == (point.t, point.x, point.y) and kept.t < recent[recent.size - 1].t
  }
}

// Whether a point is a stray even if it's near a street. `recent` is the journey's last 60 points
// that weren't strays.
pub fn is_ignored(recent: [Point], point: Point) -> Bool {
  claim result == tells_nothing(recent, point)

  if point.accuracy is some(meters) and meters > max_accuracy { return true }
  latest = recent.last() else return false
  point.t < latest.t
    and recent.any(kept => kept.t == point.t and kept.x == point.x and kept.y == point.y)
}
