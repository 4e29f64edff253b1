// The terms in which a round's claims are stated. None of this runs, and it mustn't share the
// constants of the code that does, or one slip would change both.
part of viterbi

// Whether the survivors are in bounds, and their costs are relative to the best one's.
pub spec fn are_sound(map: StreetMap, max_skips: Int, survivors: [Survivor]) -> Bool {
  (any survivor in survivors { survivor.cost == 0 })
    and every survivor in survivors { is_in_bounds(map, max_skips, survivor) }
}

// A match costs at most a break and the worst closeness more than the best route.
pub spec fn is_in_bounds(map: StreetMap, max_skips: Int, survivor: Survivor) -> Bool {
  survivor.ending.skips <= max_skips
    and survivor.cost <= 20_000 + 2_000 * survivor.ending.skips
    and if survivor.ending.latest is some(visit) { visit.spot < map.spots.size }
}

// A route that ends with a match has no skips after it, whatever its journey allows.
spec fn is_match_in_bounds(map: StreetMap, survivor: Survivor) -> Bool {
  is_in_bounds(map, max_skips: 0, survivor: survivor)
}

// The search for an arrival isn't told its journey's limit on skips. So it only asks for the bounds
// that go with the highest limit, which every journey's survivors are within.
spec fn are_fit_parents(map: StreetMap, survivors: [Survivor]) -> Bool {
  are_sound(map, max_skips: 3, survivors: survivors)
}

pub spec fn are_held(map: StreetMap, backlog: Backlog, survivors: [Survivor]) -> Bool {
  every survivor in survivors { is_held(map, backlog, survivor) }
}

// Whether a survivor's choices stand for its steps, and lead to its ending.
pub spec fn is_held(map: StreetMap, backlog: Backlog, survivor: Survivor) -> Bool {
  backlog.holds(map, survivor.trail)
    and last_spot(backlog.from, survivor.trail.choices) == survivor.ending.latest?.spot
}

// Whether these are just the spots that a point may be matched to, and there's at least one.
pub spec fn are_spots_for(map: StreetMap, near: [SpotId], point: Point) -> Bool {
  point.position() is not none
    and near.size > 0
    and (every spot in near { map.is_near(spot, point.x, point.y, 50) })
    and every spot in 0..map.spots.size {
      if map.is_near(spot, point.x, point.y, 50) { near.has(spot) }
    }
}

// Whether a whole route ends as `ending` says.
pub spec fn has_ending(steps: [Step], ending: Ending) -> Bool {
  last_row(steps) == ending.skips
    and if ending.latest is some(visit) {
      route.ends_at(steps, visit.spot)
    } else {
      last_move(steps) is none
    }
}

// Whether `steps` are the whole of one survivor's, followed by a legal leg for the point at
// `index`.
pub spec fn carries_on(
  map: StreetMap,
  survivors: [Survivor],
  steps: [Step],
  ending: Ending,
  index: Size,
) -> Bool {
  any parent in survivors {
    parent.steps().is_prefix_of(steps)
      and is_leg(map, parent.ending, steps[parent.steps().size..], ending, index)
  }
}

// Whether the steps lead legally from one ending to the other, and match or skip just the point at
// `index`.
pub spec fn is_leg(map: StreetMap, from: Ending, leg: [Step], to: Ending, index: Size) -> Bool {
  if to.skips > 0 { return leg == [:skipped(index)] and is_one_skip_on(from, to) }
  visit = to.latest else return false
  route.can_continue(map, from.previous_step(), leg)
    and leg.last() == :matched(index, visit.spot)
    and points_in(leg) == [Int(index)]
}

// The step that a leg from this ending has to follow. A route starts as it does after a break.
pub spec fn Ending.previous_step(self) -> Step {
  if @latest is some(visit) { route.any_match_at(visit.spot) } else { :break_off }
}

pub spec fn is_one_skip_on(from: Ending, to: Ending) -> Bool {
  to.latest == from.latest and to.skips == from.skips + 1
}

// Whether a route is a survivor's with a legal leg added, at its true price, and if that's a match,
// no other gets to its spot for less.
spec fn is_child(
  map: StreetMap,
  parents: [Survivor],
  observation: Observation,
  child: Survivor,
) -> Bool {
  Survivor { ending, cost, .. } = child
  carries_on(map, parents, child.steps(), ending, observation.index)
    and is_priced(map, parents, observation, child.steps(), ending, cost)
    and (ending.skips > 0 or is_cheapest(map, parents, observation, ending, cost))
}

proof fn leg_makes_child(
  map: StreetMap,
  parents: [Survivor],
  parent: Survivor,
  leg: [Step],
  ending: Ending,
  observation: Observation,
  cost: Int,
) {
  require parents.has(parent), is_leg(map, parent.ending, leg, ending, observation.index)
  require price_of_leg(map, parent.ending, leg, ending, observation) == cost - parent.cost
  claim carries_on(map, parents, parent.steps() + leg, ending, observation.index)
  claim is_priced(map, parents, observation, parent.steps() + leg, ending, cost)
}

// Whether a round has dropped no possibility.
pub spec fn keeps_all(
  map: StreetMap,
  parents: [Survivor],
  max_skips: Int,
  point: Point,
  round: Round,
) -> Bool {
  covers(map, round.survivors, point) and has_skips(parents, max_skips, round.survivors, round.cost)
}

// Whether each parent that may skip the point has a survivor that does. `spent` has been taken off
// the survivors' costs.
pub spec fn has_skips(
  parents: [Survivor],
  max_skips: Int,
  survivors: [Survivor],
  spent: Int,
) -> Bool {
  every parent in parents {
    if parent.ending.skips < max_skips {
      any survivor in survivors {
        is_one_skip_on(parent.ending, survivor.ending)
          and spent + survivor.cost == parent.cost + 2_000
      }
    }
  }
}

// Whether each spot that's near the point has a survivor.
pub spec fn covers(map: StreetMap, survivors: [Survivor], point: Point) -> Bool {
  every spot in 0..map.spots.size {
    if map.is_near(spot, point.x, point.y, 50) {
      any survivor in survivors { survivor.ending == Ending.at(spot, point.t) }
    }
  }
}

// Whether there's no step that all of the survivors begin with.
pub spec fn disagree_at_once(survivors: [Survivor]) -> Bool {
  any survivor in survivors {
    survivor.steps().size == 0 or survivor.steps().first() != survivors[0].steps().first()
  }
}

// The steps of the cheapest survivor, which in a tie is the first.
pub spec fn best_steps(survivors: [Survivor]) -> [Step] {
  best = survivors.min_by(survivor => survivor.cost) else return []
  best.steps()
}

// The candidates that dispute none of the best route's steps, apart from its last 256.
spec fn within_limit(candidates: [Survivor]) -> [Survivor] {
  best = best_steps(candidates)
  candidates.filter(rival => best[..max(best.size - 256, 0)].is_prefix_of(rival.steps()))
}

// Whether `rests` are the same routes as `wholes`, with `agreed` and `cost` taken off each.
spec fn are_rests(agreed: [Step], cost: Int, rests: [Survivor], wholes: [Survivor]) -> Bool {
  rests.size == wholes.size and every i, rest in rests {
    agreed + rest.steps() == wholes[i].steps()
      and rest.ending == wholes[i].ending
      and cost + rest.cost == wholes[i].cost
  }
}

// Once no route disputes the best one's overdue steps, those are among the steps that are agreed.
proof fn overdue_steps_are_agreed(
  agreed: [Step],
  cost: Int,
  rests: [Survivor],
  wholes: [Survivor],
) {
  spec best = best_steps(wholes)

  require are_rests(agreed, cost, rests, wholes), disagree_at_once(rests)
  require every whole in wholes { best[..max(best.size - 256, 0)].is_prefix_of(whole.steps()) }

  claim agreed + best_steps(rests) == best
  claim agreed.size >= best.size - 256
}
