// Finds the cheapest way to arrive at each spot that's near a point, by a drive or after a break.
part of viterbi

// Returns a survivor for each spot that's near the point.
fn match_point(
  map: StreetMap,
  backlog: Backlog,
  survivors: [Survivor],
  observation: Observation,
  near: [SpotId],
) -> List<Survivor> {
  proved require are_fit_parents(map, survivors), are_spots_for(map, near, observation.point)
  proved require are_held(map, backlog, survivors), backlog.points.size <= 256
  claim never panics
  claim not result.is_empty() and covers(map, result, observation.point)
  claim every survivor in result {
    is_match_in_bounds(map, survivor)
      and is_held(map, backlog.with_point(observation.index), survivor)
      and is_child(map, survivors, observation, survivor)
  }

  Observation { point, is_standing, .. } = observation
  position = point.position() else panic("a point off the map isn't a stray")
  accuracy = scoring.accuracy_of(point)
  nearest = near.min_by(spot => map.spots[spot].position.squared_distance(position))
    else panic("a point off the streets isn't a stray")
  prove prices.nearest_square(map.spots, point)
    == map.spots[nearest].squared_distance_to(point.x, point.y)
  lowest = scoring.closeness_cost(map.spots[nearest], position, accuracy)
  var next = List<Survivor>()
  for at, spot in near {
    invariant next.size == at and every i in 0..at { next[i].ending == Ending.at(near[i], point.t) }

    moving = scoring.closeness_cost(map.spots[spot], position, accuracy)
    staying = if is_standing { scoring.standing_cost(moving, lowest) } else { moving }
    prove moving == prices.price_of_match(map, map.spots[spot], point, false)
    prove staying == prices.price_of_match(map, map.spots[spot], point, is_standing)
    match_cost = MatchCost { moving, staying }
    next.push(survivor_at(map, backlog, survivors, observation, spot, match_cost))
  }

  next
}

fn survivor_at(
  map: StreetMap,
  backlog: Backlog,
  survivors: [Survivor],
  observation: Observation,
  spot: SpotId,
  match_cost: MatchCost,
) -> Survivor {
  spec point = observation.point
  proved require are_fit_parents(map, survivors)
  proved require are_held(map, backlog, survivors), backlog.points.size <= 256
  proved require map.is_near(spot, point.x, point.y, 50), match_cost.moving <= 10_000
  proved require match_cost.moving == prices.price_of_match(map, map.spots[spot], point, false)
  proved require match_cost.staying
    == prices.price_of_match(map, map.spots[spot], point, observation.is_standing)
  claim never panics
  claim result.ending == Ending.at(spot, point.t) and is_match_in_bounds(map, result)
  claim is_held(map, backlog.with_point(observation.index), result)
  claim is_child(map, survivors, observation, result)

  arrival = cheapest_arrival(map, survivors, observation.point.t, spot, match_cost)
  parent = survivors[arrival.parent]
  trail = backlog.extend(map, parent.trail, arrival.choice, observation.index)
  ending = Ending.at(spot, observation.point.t)
  spec leg = leg_for(map, parent.ending.latest?.spot, arrival.choice, observation.index)
  proof leg_makes_child(map, survivors, parent, leg, ending, observation, arrival.cost)
  Survivor { ending, cost: arrival.cost, trail }
}

// How a route gets to a spot from the survivor at the index `parent`.
data Arrival { parent: Size, choice: Choice, cost: Size }

// What a point costs at a spot. `staying` is for a route that's there already, and takes no step
// before this match.
data MatchCost { moving: Size, staying: Size }

// In a tie, a drive beats a break, and an earlier survivor beats a later one.
fn cheapest_arrival(
  map: StreetMap,
  survivors: [Survivor],
  time: Int,
  spot: SpotId,
  match_cost: MatchCost,
) -> Arrival {
  proved require are_fit_parents(map, survivors), spot < map.spots.size, match_cost.moving <= 10_000
  claim never panics
  claim result.cost <= 10_000 + match_cost.moving
  claim survivors.get(result.parent) is some(parent)
    and result.choice.spot() == spot
    and is_possible(map, parent.ending.latest?.spot, result.choice)
    and if parent.ending.latest is not none and not result.choice.has_break() {
      price_by_drive(map, parent, time, spot, match_cost) == result.cost
    } else {
      result.cost == parent.cost + price_of_restart(parent.ending) + match_cost.moving
    }

  claim every parent in survivors {
    result.cost <= parent.cost + price_of_restart(parent.ending) + match_cost.moving
      and if price_by_drive(map, parent, time, spot, match_cost) is some(price) {
        result.cost <= price
      }
  }

  best = survivors.find_where(survivor => survivor.cost == 0) else panic("a journey has no route")
  var cheapest = Arrival {
    parent: best,
    choice: Choice.match_at(spot, has_break: true),
    cost: scoring.break_cost + match_cost.moving,
  }

  // Trying the best survivor first lets the loop pass over most of the others.
  try_parent(map, survivors, best, time, spot, match_cost, edit cheapest)
  for parent in reverse 0..survivors.size {
    try_parent(map, survivors, parent, time, spot, match_cost, edit cheapest)
  }

  cheapest
}

// Replaces `cheapest` if the survivor at `parent` gets to the spot for no more, without a break.
inline fn try_parent(
  map: StreetMap,
  survivors: [Survivor],
  parent: Size,
  time: Int,
  spot: SpotId,
  match_cost: MatchCost,
  edit cheapest: Arrival,
) {
  survivor = survivors[parent]
  closeness = if survivor.ending.latest?.spot == spot {
    match_cost.staying
  } else {
    match_cost.moving
  }

  var cost = survivor.cost + closeness
  if cost > cheapest.cost { return }
  if survivor.ending.latest is some(from) {
    max_distance = scoring.reach(from.time, time) else return
    cost += scoring.travel_cost(map, map.spots[from.spot], map.spots[spot], max_distance)
      else return
  }

  if cost <= cheapest.cost {
    cheapest = Arrival { parent, choice: Choice.match_at(spot), cost }
  }
}

spec fn price_by_drive(
  map: StreetMap,
  parent: Survivor,
  time: Int,
  spot: SpotId,
  match_cost: MatchCost,
) -> Int? {
  from = parent.ending.latest else return none
  travel = price_between(map, from.spot, spot, time - from.time) else return none
  parent.cost + travel + if from.spot == spot { match_cost.staying } else { match_cost.moving }
}
