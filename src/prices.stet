// README.md's scoring, written out again for the claims. None of this runs, and it mustn't share
// scoring.stet's constants, or one slip would change both.
import ./geometry { Point }
import ./route { Step }
import ./strays { last_kept }
import ./streets { Spot, SpotId, StreetMap }
import ./viterbi { Ending, Observation, Round, Survivor, is_one_skip_on }

// Whether the point at `index` is standing, given all of its journey's points.
pub spec fn stands(map: StreetMap, points: [Point], index: Int) -> Bool {
  opaque
  point = points.get(index) else return false
  any earlier in last_kept(map, points[..index]) { shows_standing(earlier, point) }
}

// The point at `index`, as its round has to see it.
pub spec fn observation_at(map: StreetMap, points: [Point], index: Size) -> Observation {
  require index < points.size

  Observation { point: points[index], index, is_standing: stands(map, points, index) }
}

pub spec fn shows_standing(earlier: Point, point: Point) -> Bool {
  east = point.x - earlier.x
  north = point.y - earlier.y
  east * east + north * north <= 25 * 25 and earlier.t + 20 <= point.t
}

pub spec fn price_of_match(
  map: StreetMap,
  spot: Spot,
  point: Point,
  stands_and_stays: Bool,
) -> Int {
  opaque

  claim result <= full_price(spot, point)
  claim stands_and_stays or result == full_price(spot, point)

  if stands_and_stays and nearest_square(map.spots, point) is some(nearest) {
    min(full_price(spot, point), scaled(nearest, counted_accuracy(point)) + 10)
  } else {
    full_price(spot, point)
  }
}

pub spec fn full_price(spot: Spot, point: Point) -> Int {
  scaled(spot.squared_distance_to(point.x, point.y), counted_accuracy(point))
}

pub spec fn counted_accuracy(point: Point) -> Int {
  given = point.accuracy else return 10
  if given <= 0 { 10 } else if given <= 4 { 5 } else if given > 50 { 50 } else { given }
}

// What the square of a distance costs at an accuracy.
pub spec fn scaled(square: Int, accuracy: Int) -> Int {
  require accuracy >= 5

  100 * square / (accuracy * accuracy)
}

// The square of a point's distance from the nearest of the spots.
pub spec fn nearest_square(spots: [Spot], point: Point) -> Int? {
  claim (result is none) == (spots.size == 0)
  claim if result is some(nearest) {
    (every spot in spots { nearest <= spot.squared_distance_to(point.x, point.y) })
      and any spot in spots { nearest == spot.squared_distance_to(point.x, point.y) }
  }

  last = spots.last() else return none
  square = last.squared_distance_to(point.x, point.y)
  min(square, nearest_square(spots[..spots.size - 1], point) else square)
}

// Returns none if there's no plausible drive in that time.
pub spec fn price_between(map: StreetMap, from: SpotId, to: SpotId, seconds: Int) -> Int? {
  claim if result is some(price) { price >= 0 }

  first = map.spots.get(from) else return none
  last = map.spots.get(to) else return none
  if seconds < 0 { none } else { price_of_drive(map, first, last, 40 * (seconds + 1)) }
}

pub spec fn price_of_drive(map: StreetMap, from: Spot, to: Spot, max_distance: Int) -> Int? {
  claim if result is some(price) { price >= 0 }

  first = map.lanes.get(from.lane) else return none
  last = map.lanes.get(to.lane) else return none
  if from.lane == to.lane and to.offset >= from.offset {
    return if to.offset - from.offset <= max_distance { 0 } else { none }
  }

  if (first.start, first.end) == (last.end, last.start) {
    meters = difference(first.length, from.offset + to.offset)
    return if meters <= max_distance { 1_500 } else { none }
  }

  between = map.way_length(from.lane, to.lane) else return none
  driven = first.length - from.offset + between + to.offset
  if driven > max_distance { return none }
  300 + 10 * difference(driven, from.position.distance(to.position))
}

spec fn difference(a: Int, b: Int) -> Int { max(a - b, b - a) }

// A route's first match needs no break.
pub spec fn price_of_restart(ending: Ending) -> Int {
  if ending.latest is none { 0 } else { 10_000 }
}

// Whether each of a round's routes has its true price, and each match is the cheapest to its spot.
pub spec fn is_fair(
  map: StreetMap,
  parents: [Survivor],
  observation: Observation,
  round: Round,
) -> Bool {
  every survivor in round.survivors {
    steps = round.agreed + survivor.steps()
    cost = round.cost + survivor.cost
    is_priced(map, parents, observation, steps, survivor.ending, cost)
      and (survivor.ending.skips > 0
        or is_cheapest(map, parents, observation, survivor.ending, cost))
  }
}

// Whether `steps` are one survivor's and one more leg, and `cost` is the price of all that.
pub spec fn is_priced(
  map: StreetMap,
  survivors: [Survivor],
  observation: Observation,
  steps: [Step],
  ending: Ending,
  cost: Int,
) -> Bool {
  opaque
  any parent in survivors {
    parent.steps().is_prefix_of(steps)
      and price_of_leg(map, parent.ending, steps[parent.steps().size..], ending, observation)
        == cost - parent.cost
  }
}

// A leg is one skip, or else it ends with a match, after a start, a break or a plausible drive by
// the shortest way.
pub spec fn price_of_leg(
  map: StreetMap,
  from: Ending,
  leg: [Step],
  to: Ending,
  observation: Observation,
) -> Int? {
  Observation { point, index, is_standing } = observation
  if leg == [:skipped(index)] {
    return if is_one_skip_on(from, to) { 2_000 } else { none }
  }

  spot = to.latest?.spot else return none
  if to != Ending.at(spot, point.t) or not map.is_near(spot, point.x, point.y, 50) { return none }
  stays = from.latest?.spot == spot and leg.size == 1
  closeness = price_of_match(map, map.spots[spot], point, is_standing and stays)
  if leg.first() is some(:break_off) and is_drive(leg[1..], spot, index) {
    return 10_000 + closeness
  }

  if not is_drive(leg, spot, index) { return none }
  start = from.latest else return closeness
  if not is_shortest(map, start.spot, leg, spot) { return none }
  travel = price_between(map, start.spot, spot, point.t - start.time) else return none
  travel + closeness
}

// Whether a drive enters no lane if it needn't, and otherwise takes the shortest way to its last.
pub spec fn is_shortest(map: StreetMap, from: SpotId, drive: [Step], to: SpotId) -> Bool {
  first = map.spots.get(from) else return false
  last = map.spots.get(to) else return false
  if first.lane == last.lane and first.offset <= last.offset { return drive.size == 1 }
  drive.size >= 2
    and map.way_length(first.lane, last.lane)
      == drive[..drive.size - 2].sum(step => length_entered(map, step))
}

pub spec fn length_entered(map: StreetMap, step: Step) -> Int {
  if step is :enter(id) and map.lanes.get(id) is some(lane) { lane.length } else { 0 }
}

// Whether the steps just enter lanes, and then match the point at `index` to the spot.
pub spec fn is_drive(steps: [Step], spot: SpotId, index: Size) -> Bool {
  steps.last() == :matched(index, spot) and every i in 0..steps.size - 1 { steps[i] is :enter(_) }
}

// Whether no survivor gets to the ending's spot for less than `cost`, afresh or by a drive.
pub spec fn is_cheapest(
  map: StreetMap,
  survivors: [Survivor],
  observation: Observation,
  ending: Ending,
  cost: Int,
) -> Bool {
  opaque
  Observation { point, is_standing, .. } = observation
  spot = ending.latest?.spot else return false
  found = map.spots.get(spot) else return false
  every parent in survivors {
    cost <= parent.cost + price_of_restart(parent.ending) + price_of_match(map, found, point, false)
      and if parent.ending.latest is some(from)
          and price_between(map, from.spot, spot, point.t - from.time) is some(travel) {
            cost
              <= parent.cost
                + travel
                + price_of_match(map, found, point, is_standing and from.spot == spot)
          }
  }
}
