// Matches one journey's points to streets with the Viterbi algorithm. For each spot that's near the
// latest point, the cheapest route that ends there survives. Every later route extends one of
// those, so the steps that they all begin with are certain, and are handed out and forgotten.
import json { Json }
import ./geometry { Coordinate, Position }
import ./route { Step }
import ./scoring
import ./streets { SpotId, StreetMap }

// A location reading: a time in seconds, and meters east and north. Any numbers are accepted.
pub data Point is Json { t: Int, x: Int, y: Int }

// Rivals can tie forever, as when a vehicle is parked, and this bounds the memory that they take.
pub const max_provisional_steps = 256

// A possible route, which ends at `spot`. `steps` is the part after what's confirmed, and the cost
// is relative to the best survivor's.
data Survivor { spot: SpotId, cost: Size, steps: List<Step> }

pub type Journey {
  map: Frozen<StreetMap>,
  survivors: List<Survivor> = [],  // There are none until a point is matched.
  latest_time: Int = 0,            // of the latest point that was matched
  pub readonly point_count: Size = 0,
}

// What some points added to a journey's answer.
pub data Progress {
  confirmed: List<Step> = [],  // These follow the steps that were confirmed before.
  strays: List<Size> = [],     // the indexes of the points that have no street nearby
}

pub fn Journey.new(take map: Frozen<StreetMap>) -> Journey { Journey { map } }

// Points are always taken one at a time, so it can't matter which of them arrived together.
pub fn Journey.add_points(edit self, points: [Point]) -> Progress {
  var progress = Progress {}
  for point in points { @add_point(point, edit progress) }
  progress
}

fn Journey.add_point(edit self, point: Point, edit progress: Progress) {
  index = @point_count
  @point_count += 1
  reach = scoring.reach(@latest_time, point.t)
  var next = next_survivors(@map.value, @survivors, reach, point, index)
  if next.is_empty() { return progress.strays.push(index) }

  drop_overdue_rivals(edit next)
  progress.confirmed.append(take_agreed(edit next))
  @survivors = next
  @latest_time = point.t
}

// Returns the rest of the best route, after what's confirmed. Later points may change it, and if
// there are none, it's the end of the final route.
pub fn Journey.provisional(self) -> List<Step> {
  best = @survivors.min_by(survivor => survivor.cost) else return []
  best.steps
}

// If the best route has too many unconfirmed steps, this drops the survivors that dispute the
// oldest of them.
fn drop_overdue_rivals(edit survivors: List<Survivor>) {
  best = survivors.min_by(survivor => survivor.cost) else return
  if best.steps.size <= max_provisional_steps { return }
  overdue = copy best.steps[..best.steps.size - max_provisional_steps]
  survivors.retain(survivor => shared_size(survivor.steps, overdue) == overdue.size)
}

// Removes and returns the steps that all of the survivors begin with.
fn take_agreed(edit survivors: List<Survivor>) -> List<Step> {
  require not survivors.is_empty()

  var agreed = copy survivors[0].steps
  for survivor in survivors { agreed.truncate(shared_size(survivor.steps, agreed)) }
  for edit survivor in survivors { survivor.steps.remove_range(0, agreed.size) }
  agreed
}

// Returns how many steps two routes have in common at their start.
fn shared_size(a: [Step], b: [Step]) -> Size {
  var size = 0
  while size < a.size and size < b.size and a[size] == b[size] { size += 1 }
  size
}

// One round of the Viterbi algorithm. The result is empty if no street is near the point.
fn next_survivors(
  map: StreetMap,
  survivors: [Survivor],
  reach: i128?,
  point: Point,
  index: Size,
) -> List<Survivor> {
  position = point.position() else return []
  var next = List<Survivor>()
  for spot in map.spots_near(position, scoring.search_radius) {
    arrival = cheapest_arrival(map, survivors, reach, spot)
    cost = arrival.cost + scoring.closeness_cost(map.spots[spot], position)
    var steps = steps_to(map, survivors, arrival.origin, spot)
    steps.push(:matched(index, spot))
    next.push(Survivor { spot, cost, steps })
  }

  // Only the differences matter, and this keeps costs small however long the journey is.
  lowest = next.map(survivor => survivor.cost).min() else return []
  for edit survivor in next { survivor.cost -= lowest }
  next
}

// Returns none for a point that's too far out for any map.
fn Point.position(self) -> Position? {
  Position { x: try Coordinate.of(@x), y: try Coordinate.of(@y) }
}

// How a route gets to a spot. The numbers are indexes of survivors.
type Origin = start | drive_from(Size) | break_after(Size)
data Arrival { origin: Origin, cost: Size }

// In a tie, a drive beats a break, and an earlier survivor beats a later one.
fn cheapest_arrival(map: StreetMap, survivors: [Survivor], reach: i128?, spot: SpotId) -> Arrival {
  best = survivors.find_min_by(survivor => survivor.cost)
    else return Arrival { origin: :start, cost: 0 }
  var cheapest = Arrival {
    origin: :break_after(best),
    cost: survivors[best].cost + scoring.break_cost,
  }

  max_distance = reach else return cheapest
  for at, survivor in reverse survivors {
    if survivor.cost > cheapest.cost { continue }
    travel = scoring.travel_cost(map, map.spots[survivor.spot], map.spots[spot], max_distance)
      else continue
    cost = survivor.cost + travel
    if cost <= cheapest.cost { cheapest = Arrival { origin: :drive_from(at), cost } }
  }

  cheapest
}

// Returns a route that ends in the spot's lane.
fn steps_to(map: StreetMap, survivors: [Survivor], origin: Origin, spot: SpotId) -> List<Step> {
  to = map.spots[spot]
  match origin {
    :start => [:enter(to.lane)]
    :break_after(at) => survivors[at].steps + [:break_off, :enter(to.lane)]
    :drive_from(at) => {
      from = map.spots[survivors[at].spot]
      if scoring.is_straight_ahead(from, to) { return survivors[at].steps }
      survivors[at].steps + map.lanes_toward(from.lane, to.lane).map(lane => Step.enter(lane))
    }
  }
}
