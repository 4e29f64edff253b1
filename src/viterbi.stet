// One round of the Viterbi algorithm. For each spot that's near the latest point, the cheapest
// route that ends there survives, and so does each earlier survivor that may skip the point. Every
// later route extends one of those, so the steps that they all begin with are certain.
part agreement, arrivals, round_spec

import ./geometry { Point }
import ./legs { Choice, is_possible, leg_for, leg_of }
import ./prices { is_cheapest, is_fair, is_priced, price_between, price_of_leg, price_of_restart }
import ./route { MaxSkips, Step, last_move, last_row, points_in }
import ./scoring
import ./streets { SpotId, StreetMap }
import ./trail { Backlog, Trail, last_spot }

// Rivals can tie forever, as when a vehicle is parked, and this bounds the memory that they take.
const max_provisional_steps = 256

// A point that isn't a stray, as a round sees it. `index` is its number in its journey.
pub data Observation { point: Point, index: Size, is_standing: Bool }

pub data Visit { spot: SpotId, time: Int }

// All that the way on from a route depends on: its last match, if it has one, and how many points
// it has skipped since.
pub data Ending { latest: Visit? = none, skips: Size = 0 }

pub fn Ending.at(spot: SpotId, time: Int) -> Ending { Ending { latest: Visit { spot, time } } }

// A possible route. `trail` is the part after what's confirmed, and the cost is relative to the
// best survivor's. A journey begins with just the empty route.
pub data Survivor { ending: Ending = Ending {}, cost: Size = 0, trail: Trail = Trail {} }

pub spec fn Survivor.steps(self) -> [Step] { @trail.steps }

// `cost` is what the point added to the lowest cost of any route. A round is forced if the limit
// on provisional steps dropped a route.
pub data Round {
  backlog: Backlog,
  survivors: List<Survivor>,
  agreed: List<Step>,
  cost: Size,
  is_forced: Bool,
}

// Works out all that one point changes. `near` is the spots that it may be matched to.
pub fn play_round(
  map: StreetMap,
  backlog: Backlog,
  survivors: [Survivor],
  max_skips: MaxSkips,
  observation: Observation,
  near: [SpotId],
) -> Round {
  proved require are_sound(map, max_skips, survivors), are_spots_for(map, near, observation.point)
  proved require are_held(map, backlog, survivors), backlog.points.size <= 256
  claim never panics
  claim terminates
  claim are_sound(map, max_skips, result.survivors)
  claim are_held(map, result.backlog, result.survivors)

  // Each new route is an old one with a legal drive, a break or a skip added, so none revises
  // anything.
  claim every survivor in result.survivors {
    carries_on(map, survivors, result.agreed + survivor.steps(), survivor.ending, observation.index)
  }

  claim disagree_at_once(result.survivors)

  // Only the limit on provisional steps ends a possibility, and the best route keeps within it.
  spec candidates = next_survivors(map, backlog, survivors, max_skips, observation, near)
  claim are_rests(result.agreed, result.cost, result.survivors, within_limit(candidates))
    and result.is_forced == (result.survivors.size < candidates.size)
  claim best_steps(result.survivors).size <= 256
  claim if result.is_forced {
    result.agreed.size + best_steps(result.survivors).size > 256
  } else {
    keeps_all(map, survivors, max_skips, observation.point, result)
  }

  // Each new route costs what README.md says, and no other gets to its spot for less.
  claim is_fair(map, survivors, observation, result)

  var next = next_survivors(map, backlog, survivors, max_skips, observation, near)
  var next_backlog = backlog.with_point(observation.index)
  is_forced = drop_overdue_rivals(map, next_backlog, edit next)
  spec wholes = next
  cost = take_lowest_cost(edit next)
  agreed = take_agreed(map, edit next_backlog, edit next)
  proof overdue_steps_are_agreed(agreed, cost, next, wholes)
  Round { backlog: next_backlog, survivors: next, agreed, cost, is_forced }
}

// The matches come first, so that one wins a tie with a skip.
fn next_survivors(
  map: StreetMap,
  backlog: Backlog,
  survivors: [Survivor],
  max_skips: MaxSkips,
  observation: Observation,
  near: [SpotId],
) -> List<Survivor> {
  proved require are_sound(map, max_skips, survivors), are_spots_for(map, near, observation.point)
  proved require are_held(map, backlog, survivors), backlog.points.size <= 256
  claim never panics
  claim not result.is_empty()
  claim covers(map, result, observation.point) and has_skips(survivors, max_skips, result, 0)
  claim every survivor in result {
    is_in_bounds(map, max_skips, survivor)
      and is_held(map, backlog.with_point(observation.index), survivor)
      and is_child(map, survivors, observation, survivor)
  }

  var next = match_point(map, backlog, survivors, observation, near)
  for parent in survivors {
    if parent.ending.skips >= max_skips { continue }
    ending = Ending { ..parent.ending, skips: parent.ending.skips + 1 }
    cost = parent.cost + scoring.skip_cost
    trail = backlog.extend(map, parent.trail, Choice.skip(), observation.index)
    proof leg_makes_child(
      map,
      survivors,
      parent,
      [:skipped(observation.index)],
      ending,
      observation,
      cost,
    )
    next.push(Survivor { ending, cost, trail })
  }

  next
}

// Only the differences matter, and this keeps costs small however long the journey is.
fn take_lowest_cost(edit survivors: List<Survivor>) -> Size {
  claim are_rests([], result, survivors, old survivors)
  claim every i, survivor in survivors { survivor.trail == (old survivors)[i].trail }
  claim survivors.is_empty() or survivors.any(survivor => survivor.cost == 0)

  lowest = survivors.map(survivor => survivor.cost).min() else return 0
  for edit survivor in survivors { survivor.cost -= lowest }
  lowest
}

// If the best route has too many unconfirmed steps, this drops the survivors that dispute the
// oldest of them. Returns whether there were any.
fn drop_overdue_rivals(map: StreetMap, backlog: Backlog, edit survivors: List<Survivor>) -> Bool {
  proved require are_held(map, backlog, survivors)
  claim every survivor in survivors { (old survivors).has(survivor) }
  claim survivors.is_empty() == (old survivors).is_empty()
  claim survivors == within_limit(old survivors)
  claim best_steps(survivors) == best_steps(old survivors)
  claim result == (survivors.size < (old survivors).size)
  claim if result { best_steps(old survivors).size > 256 } else { survivors == old survivors }

  best = survivors.min_by(survivor => survivor.cost) else return false
  if best.trail.size <= max_provisional_steps { return false }
  count = survivors.size
  overdue = backlog.first_steps(map, best.trail, best.trail.size - max_provisional_steps)
  for at, survivor in take replace(edit survivors, []) {
    invariant survivors
      == (old survivors)[..at].filter(rival => overdue.is_prefix_of(rival.steps()))

    if backlog.begins_with(map, survivor.trail, overdue) { survivors.push(survivor) }
  }

  survivors.size < count
}
