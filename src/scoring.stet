// How unlikely a route is. A cost is a negative log-likelihood, scaled so that an ordinary reading
// d meters from its spot costs d squared. Costs add up along a route, and the lowest total wins.
import ./geometry { Point, Position }
import ./prices { price_of_drive }
import ./streets { Spot, StreetMap }

// A reading is only matched to a spot within this many meters.
pub const search_radius = 50

// A route can always start again somewhere else, for about the price of a kilometer's detour.
pub const break_cost = 10_000

// At the ordinary accuracy, a reading is worth doubting once it's about 45 meters from its spot.
pub const skip_cost = 2_000

const cost_per_meter_of_detour = 10
const u_turn_cost = 1_500

// Without this, a wobble near a junction would be enough to poke the route into a side street.
const lane_change_cost = 300

// However far a standing vehicle's readings wander, each is only this much evidence that it moved.
const drift_cost = 10

const top_speed = 40  // meters per second

pub type Accuracy = Int where 5 <= it <= 50  // meters

const ordinary_accuracy = 10

// A receiver that doesn't know its accuracy leaves it out, or sends zero or less.
pub fn accuracy_of(point: Point) -> Accuracy {
  claim result == prices.counted_accuracy(point)

  if point.accuracy is some(meters) and meters > 0 {
    meters.clamp(5, 50)
  } else {
    ordinary_accuracy
  }
}

pub fn closeness_cost(spot: Spot, reading: Position, accuracy: Accuracy) -> Size {
  claim result == prices.scaled(spot.squared_distance_to(reading.x, reading.y), accuracy)

  spot.position.squared_distance(reading) * ordinary_accuracy * ordinary_accuracy
    / (accuracy * accuracy)
}

// Returns what a standing point costs if it stays, given its closeness costs at that spot and at
// the nearest one.
pub fn standing_cost(closeness: Size, nearest: Size) -> Size {
  min(closeness, nearest + drift_cost)
}

// Returns how many meters a vehicle can cover between two times, or none if they're out of order.
pub fn reach(earlier: Int, later: Int) -> i128? {
  claim (result is none) == (later < earlier)
  claim if result is some(meters) { meters == 40 * (later - earlier + 1) }

  if later < earlier { return none }

  // Times are whole seconds, so up to a second more may have passed.
  (i128(later) - earlier + 1) * top_speed
}

// Returns true if a vehicle gets from one spot to the other without leaving its lane.
pub fn is_straight_ahead(from: Spot, to: Spot) -> Bool {
  from.lane == to.lane and from.offset <= to.offset
}

// Returns the cost of the shortest legal drive between two spots, or none if there's no such drive
// within `max_distance`. People tend to drive directly, so it's the detour that costs.
pub fn travel_cost(map: StreetMap, from: Spot, to: Spot, max_distance: i128) -> Int? {
  require from.lane < map.lanes.size, to.lane < map.lanes.size
  claim result == price_of_drive(map, from, to, max_distance)

  if is_straight_ahead(from, to) {
    return if to.offset - from.offset <= max_distance { 0 } else { none }
  }

  lane = map.lanes[from.lane]
  rest_of_lane = lane.length - from.offset
  if map.lanes[to.lane].is_opposite(lane) {
    // A vehicle may turn around in the middle of a two-way block.
    return if (to.offset - rest_of_lane).abs() <= max_distance { u_turn_cost } else { none }
  }

  distance = rest_of_lane + (try map.distance_between(from.lane, to.lane)) + to.offset
  if distance > max_distance { return none }

  // On a straight road, rounding can make the drive seem a meter shorter than the line.
  detour = (distance - from.position.distance(to.position)).abs()
  lane_change_cost + detour * cost_per_meter_of_detour
}
