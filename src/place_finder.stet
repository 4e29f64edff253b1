// Finds the place for one match of a precise journey. A lane that's L meters long has L + 1 places,
// numbered from 0 at its start.
import ./geometry { Position }
import ./precise_spec { Course, course_of }
import ./streets { Spot, StreetMap }

const max_slide = 5  // meters

// Places are at least a meter apart before they're rounded, so one whose number is further than
// this from a spot's offset is too far from the spot.
const search_span = 10

pub data Place { number: Size, position: Position }

// Of the places from number `earliest` on that are close to the spot, returns the nearest to the
// reading, and in a tie the first.
pub fn nearest_place(map: StreetMap, spot: Spot, reading: Position, earliest: Size) -> Place? {
  proved require map.spots.has(spot)
  claim never panics
  claim terminates
  claim course_of(map, spot) is some(course)
    and result?.number
      == course.nearest(spot.position, reading.x, reading.y, earliest, course.length)
    and if result is some(place) { course.has_place(place.number, place.position) }

  lane = map.lanes[spot.lane]
  (start, end) = (map.junctions[lane.start], map.junctions[lane.end])
  first = max(earliest, spot.offset - search_span)
  last = min(lane.length, spot.offset + search_span)
  spec course = Course { from: start, to: end, length: lane.length }
  prove course_of(map, spot) == course and spot.offset < lane.length <= geometry.max_parts
  prove every number in 0..lane.length + 1 {
    if course.is_close(number, spot.position) { spot.offset - 10 <= number <= spot.offset + 10 }
  } by {
    precise_spec.close_places(map, spot, number)
  }

  var nearest: Place? = none
  for number in first..last + 1 {
    invariant if nearest is some(best) {
      course.has_place(best.number, best.position)
        and course.is_nearest(best.number, spot.position, reading.x, reading.y, first, number - 1)
    } else {
      every other in first..number { not course.is_close(other, spot.position) }
    }

    proof precise_spec.part_way_is_place(start, end, number, lane.length)
    position = start.part_way_to(end, number, lane.length)
    if position.squared_distance(spot.position) > max_slide * max_slide { continue }
    if nearest is some(best)
        and best.position.squared_distance(reading) <= position.squared_distance(reading) {
      continue
    }

    nearest = Place { number, position }
  }

  nearest
}
