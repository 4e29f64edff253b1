// Matches one journey's points to streets with the Viterbi algorithm. For each spot that's near the
// latest point, the cheapest route that ends there survives. Every later route extends one of
// those, so the steps that they all begin with are certain, and are handed out and forgotten.
import json { Json }
import ./geometry { Coordinate, Position }
import ./route { Step, ends_at, is_legal }
import ./scoring
import ./streets { SpotId, StreetMap }

// A location reading: a time in seconds, and meters east and north. Any numbers are accepted.
pub data Point is Json { t: Int, x: Int, y: Int }

// Rivals can tie forever, as when a vehicle is parked, and this bounds the memory that they take.
pub const max_provisional_steps = 256

// A possible route, which ends at `spot`. `steps` is the part after what's confirmed, and the cost
// is relative to the best survivor's.
data Survivor { spot: SpotId, cost: Size, steps: List<Step> }

// It would take a century of matching to reach this limit, which is that of a list.
type PointCount = Int where 0 <= it <= Size.max_items()

pub type Journey {
  pub readonly map: Frozen<StreetMap>,
  survivors: List<Survivor> = [],  // There are none until a point is matched.
  latest_time: Int = 0,            // of the latest point that was matched
  pub readonly point_count: PointCount = 0,
  pub readonly points: ProofOnly<List<Point>> = proof_only([]),    // all that were added
  pub readonly confirmed: ProofOnly<List<Step>> = proof_only([]),  // all that was handed out
}
  // Every possible route can be driven, from the start of what's confirmed to its own end.
  claim are_legal(@map.value, @confirmed, @survivors)
  // Nothing that they all agree on is held back.
  claim @survivors.is_empty() or disagree_at_once(@survivors)
  // The state depends on nothing but the map and the sequence of points.
  claim @point_count == @points.size
  claim replay(@map.value, @points)
    == Replay { survivors: @survivors, latest_time: @latest_time, confirmed: @confirmed }

spec data Replay { survivors: List<Survivor>, latest_time: Int, confirmed: List<Step> }

spec fn replay(map: StreetMap, points: [Point]) -> Replay {
  point = points.last() else return Replay { survivors: [], latest_time: 0, confirmed: [] }
  before = replay(map, points[..points.size - 1])
  round =
    play_round(map, before.survivors, before.latest_time, point, points.size - 1) else return before
  Replay {
    survivors: round.survivors,
    latest_time: point.t,
    confirmed: before.confirmed + round.agreed,
  }
}

// Two journeys that were given the same points have the same route, however each one's were split.
pub proof fn splitting_changes_nothing(a: Journey, b: Journey) {
  require identical(a.map, b.map), a.points == b.points
  claim a.confirmed == b.confirmed and a.provisional() == b.provisional()
}

spec fn are_legal(map: StreetMap, confirmed: [Step], survivors: [Survivor]) -> Bool {
  (survivors.size > 0 or confirmed.size == 0) and every survivor in survivors {
    is_legal(map, confirmed + survivor.steps) and ends_at(confirmed + survivor.steps, survivor.spot)
  }
}

// Whether there's no step that all of the survivors begin with.
spec fn disagree_at_once(survivors: [Survivor]) -> Bool {
  any survivor in survivors {
    survivor.steps.size == 0 or survivor.steps.first() != survivors[0].steps.first()
  }
}

// What some points added to a journey's answer.
pub data Progress {
  confirmed: List<Step> = [],  // These follow the steps that were confirmed before.
  strays: List<Size> = [],     // the indexes of the points that have no street nearby
}

pub fn Journey.new(take map: Frozen<StreetMap>) -> Journey {
  claim result.points.is_empty() and result.confirmed.is_empty() and identical(result.map, old map)

  Journey { map }
}

// Points are always taken one at a time, so it can't matter which of them arrived together.
pub fn Journey.add_points(edit self, points: [Point]) -> Progress {
  // What was confirmed stays, and the caller gets exactly what's added to it.
  claim @confirmed == old @confirmed + result.confirmed
  claim @points == old @points + points and identical(@map, old @map)

  var progress = Progress {}
  for at, point in points {
    invariant @points == old @points + points[..at]
    invariant @confirmed == old @confirmed + progress.confirmed and identical(@map, old @map)

    @add_point(point, edit progress)
  }

  progress
}

fn Journey.add_point(edit self, point: Point, edit progress: Progress) {
  claim @points == old @points + [point] and identical(@map, old @map)
  claim (old progress.confirmed).is_prefix_of(progress.confirmed)
  claim @confirmed == old @confirmed + progress.confirmed[(old progress.confirmed).size..]

  index = @point_count
  outcome = play_round(@map.value, @survivors, @latest_time, point, index)
  @point_count += 1
  @points = proof_only(@points + [point])
  Round { survivors, agreed } = take outcome else return progress.strays.push(index)
  @survivors = survivors
  @latest_time = point.t
  @confirmed = proof_only(@confirmed + agreed)
  progress.confirmed.append(agreed)
}

data Round { survivors: List<Survivor>, agreed: List<Step> }

// Works out all that one point changes. Returns none for a stray, which changes nothing.
fn play_round(
  map: StreetMap,
  survivors: [Survivor],
  latest_time: Int,
  point: Point,
  index: Size,
) -> Round? {
  // Each new route is an old one with a legal drive or a break added, so none revises anything.
  claim if result is some(round) {
    every survivor in round.survivors {
      carries_on(map, survivors, round.agreed + survivor.steps, survivor.spot)
    }
  }

  claim if result is some(round) { disagree_at_once(round.survivors) }

  var next = next_survivors(map, survivors, scoring.reach(latest_time, point.t), point, index)
  if next.is_empty() { return none }
  drop_overdue_rivals(edit next)
  agreed = take_agreed(edit next)
  Round { survivors: next, agreed }
}

// Returns the rest of the best route, after what's confirmed. Later points may change it, and if
// there are none, it's the end of the final route.
pub fn Journey.provisional(self) -> List<Step> {
  claim is_legal(@map.value, @confirmed + result)

  best = @survivors.min_by(survivor => survivor.cost) else return []
  best.steps
}

// If the best route has too many unconfirmed steps, this drops the survivors that dispute the
// oldest of them.
fn drop_overdue_rivals(edit survivors: List<Survivor>) {
  claim every survivor in survivors { (old survivors).has(survivor) }
  claim survivors.is_empty() == (old survivors).is_empty()

  best = survivors.min_by(survivor => survivor.cost) else return
  if best.steps.size <= max_provisional_steps { return }
  overdue = copy best.steps[..best.steps.size - max_provisional_steps]
  survivors.retain(survivor => shared_size(survivor.steps, overdue) == overdue.size)
}

// Removes and returns the steps that all of the survivors begin with.
fn take_agreed(edit survivors: List<Survivor>) -> List<Step> {
  require not survivors.is_empty()
  claim survivors.size == (old survivors).size
  claim every i, survivor in survivors {
    result + survivor.steps == (old survivors)[i].steps and survivor.spot == (old survivors)[i].spot
  }

  claim disagree_at_once(survivors)

  var agreed = copy survivors[0].steps
  spec var shortest = 0  // the survivor that ends, or parts from the first, right after `agreed`
  for at, survivor in survivors {
    invariant agreed.is_prefix_of(survivors[0].steps)
    invariant every i in 0..at { agreed.is_prefix_of(survivors[i].steps) }
    invariant 0 <= shortest < survivors.size
    invariant survivors[shortest].steps.size == agreed.size
      or survivors[shortest].steps.get(agreed.size) != survivors[0].steps.get(agreed.size)

    size = shared_size(survivor.steps, agreed)
    spec shortest = if size < agreed.size { at } else { shortest }
    agreed.truncate(size)
  }

  for edit survivor in survivors { survivor.steps.remove_range(0, agreed.size) }
  prove survivors[shortest].steps.size == 0
    or survivors[shortest].steps.first() != survivors[0].steps.first()
  agreed
}

// Returns how many steps two routes have in common at their start.
fn shared_size(a: [Step], b: [Step]) -> Size {
  claim result <= a.size and result <= b.size and a[..result] == b[..result]
  claim result == a.size or result == b.size or a[result] != b[result]

  var size = 0
  while size < a.size and size < b.size and a[size] == b[size] { size += 1 }
  size
}

// One round of the Viterbi algorithm. The result is empty if no street is near the point.
fn next_survivors(
  map: StreetMap,
  survivors: [Survivor],
  reach: i128?,
  point: Point,
  index: Size,
) -> List<Survivor> {
  claim every survivor in result { carries_on(map, survivors, survivor.steps, survivor.spot) }

  position = point.position() else return []
  var next = List<Survivor>()
  for spot in map.spots_near(position, scoring.search_radius) {
    invariant every survivor in next { carries_on(map, survivors, survivor.steps, survivor.spot) }

    arrival = cheapest_arrival(map, survivors, reach, spot)
    cost = arrival.cost + scoring.closeness_cost(map.spots[spot], position)
    steps = route_to(map, survivors, arrival.origin, spot, index)
    next.push(Survivor { spot, cost, steps })
  }

  // Only the differences matter, and this keeps costs small however long the journey is.
  lowest = next.map(survivor => survivor.cost).min() else return []
  for edit survivor in next { survivor.cost -= lowest }
  next
}

// Returns none for a point that's too far out for any map.
fn Point.position(self) -> Position? {
  Position { x: try Coordinate.of(@x), y: try Coordinate.of(@y) }
}

// How a route gets to a spot. The numbers are indexes of survivors.
type Origin = start | drive_from(Size) | break_after(Size)
data Arrival { origin: Origin, cost: Size }

// In a tie, a drive beats a break, and an earlier survivor beats a later one.
fn cheapest_arrival(map: StreetMap, survivors: [Survivor], reach: i128?, spot: SpotId) -> Arrival {
  claim (result.origin is :start) == survivors.is_empty()

  best = survivors.find_min_by(survivor => survivor.cost)
    else return Arrival { origin: :start, cost: 0 }
  var cheapest = Arrival {
    origin: :break_after(best),
    cost: survivors[best].cost + scoring.break_cost,
  }

  max_distance = reach else return cheapest
  for at, survivor in reverse survivors {
    if survivor.cost > cheapest.cost { continue }
    travel = scoring.travel_cost(map, map.spots[survivor.spot], map.spots[spot], max_distance)
      else continue
    cost = survivor.cost + travel
    if cost <= cheapest.cost { cheapest = Arrival { origin: :drive_from(at), cost } }
  }

  cheapest
}

// Returns the unconfirmed part of a route that ends with a match at the spot.
fn route_to(
  map: StreetMap,
  survivors: [Survivor],
  origin: Origin,
  spot: SpotId,
  index: Size,
) -> List<Step> {
  proved require (origin is :start) == survivors.is_empty()
  claim carries_on(map, survivors, result, spot)

  lane = map.spots[spot].lane
  match origin {
    :start => [:enter(lane), :matched(index, spot)]
    :break_after(at) => survivors[at].steps + [:break_off, :enter(lane), :matched(index, spot)]
    :drive_from(at) => survivors[at].steps + drive(map, survivors[at].spot, spot, index)
  }
}

fn drive(map: StreetMap, from: SpotId, to: SpotId, index: Size) -> List<Step> {
  claim route.can_continue(map, :matched(0, from), result) and ends_at(result, to)

  if scoring.is_straight_ahead(map.spots[from], map.spots[to]) { return [:matched(index, to)] }
  lanes = map.lanes_toward(map.spots[from].lane, map.spots[to].lane)
  lanes.map(lane => Step.enter(lane)) + [:matched(index, to)]
}

// Whether `steps` are the whole of one survivor's, followed by a legal way from its spot to `spot`.
spec fn carries_on(map: StreetMap, survivors: [Survivor], steps: [Step], spot: SpotId) -> Bool {
  ends_at(steps, spot)
    and if survivors.size == 0 {
      is_legal(map, steps)
    } else {
      any parent in survivors {
        parent.steps.is_prefix_of(steps)
          and route.can_continue(map, :matched(0, parent.spot), steps[parent.steps.size..])
      }
    }
}
