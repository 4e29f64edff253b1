// A lane that's L meters long has L + 1 places, numbered from 0 at its start. A precise journey's
// matches are at these.
import ./geometry { Position }
import ./streets { LaneId, Spot, StreetMap }

const max_slide = 5  // meters

// Places are at least a meter apart before they're rounded, so one whose number is further than
// this from a spot's offset is too far from the spot.
const search_span = 10

pub data Place { number: Size, position: Position }

// Of the places from number `earliest` on that are close to the spot, returns the nearest to the
// reading, and in a tie the first.
pub fn nearest_place(map: StreetMap, spot: Spot, reading: Position, earliest: Size) -> Place? {
  lane = map.lanes[spot.lane]
  (start, end) = (map.junctions[lane.start], map.junctions[lane.end])
  first = max(earliest, spot.offset - search_span)
  last = min(lane.length, spot.offset + search_span)
  var nearest: Place? = none
  for number in first..last + 1 {
    position = start.part_way_to(end, number, lane.length)
    if position.squared_distance(spot.position) > max_slide * max_slide { continue }
    if nearest is some(best)
        and best.position.squared_distance(reading) <= position.squared_distance(reading) {
      continue
    }

    nearest = Place { number, position }
  }

  nearest
}
