// A point is standing if the vehicle was in about the same place a while before it.
import ./geometry { Point }
import ./prices { shows_standing }

const max_drift = 25  // meters
const min_seconds = 20

// `recent` is the points that `strays.remember` has kept.
pub fn is_standing(recent: [Point], point: Point) -> Bool {
  proved require every earlier in recent { earlier.position() is not none }
  claim if point.position() is not none {
    result == any earlier in recent { shows_standing(earlier, point) }
  }

  position = point.position() else return false
  recent.any(earlier => {
    i128(point.t) - earlier.t >= min_seconds
      and earlier.position() is some(place)
      and place.squared_distance(position) <= max_drift * max_drift
  })
}
