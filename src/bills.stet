// What a whole route costs, and why keeping one route for each ending is enough to find the
// cheapest. None of this runs.
import ./geometry { Point }
import ./prices {
  is_drive, is_fair, observation_at, price_between, price_of_leg, price_of_match, stands,
}
import ./route { Step, ends_at, last_row, longest_row, points_in }
import ./streets { SpotId, StreetMap }
import ./viterbi { Ending, Round, Survivor, Visit, has_ending, keeps_all }

// `latest` is the route's last match, unless a break has followed it.
pub spec data Bill { total: Int, latest: Visit? }

// Returns none if a match is more than 50 meters from its point, or a drive isn't plausible.
pub spec fn bill(map: StreetMap, points: [Point], steps: [Step]) -> Bill? {
  claim if result is some(found) and route.last_move(steps) is some(:matched(_, spot)) {
    found.latest?.spot == spot
  }

  step = steps.last() else return Bill { total: 0, latest: none }
  start = steps[..steps.size - 1]
  before = bill(map, points, start) else return none
  match step {
    :enter(_) => before
    :skipped(_) => Bill { ..before, total: before.total + 2_000 }
    :break_off => Bill { total: before.total + 10_000, latest: none }
    :matched(index, spot) => with_match(map, points, before, index, spot, ends_at(start, spot))
  }
}

spec fn with_match(
  map: StreetMap,
  points: [Point],
  before: Bill,
  index: Size,
  spot: SpotId,
  stays: Bool,
) -> Bill? {
  point = points.get(index) else return none
  if not map.is_near(spot, point.x, point.y, 50) { return none }
  latest = Visit { spot, time: point.t }
  total =
    before.total + price_of_match(map, map.spots[spot], point, stays and stands(map, points, index))
  from = before.latest else return Bill { total, latest }
  drive = price_between(map, from.spot, spot, point.t - from.time) else return none
  Bill { total: total + drive, latest }
}

// The cost of the best route so far.
pub spec data Lead { cost: Int }

pub spec fn Lead.after(self, round: Round) -> Lead { Lead { cost: @cost + round.cost } }

// Whether each survivor's `cost` is how much more its whole route costs than the best.
pub spec fn are_billed(
  map: StreetMap,
  points: [Point],
  confirmed: [Step],
  survivors: [Survivor],
  lead: Lead,
) -> Bool {
  opaque
  every survivor in survivors {
    bill(map, points, confirmed + survivor.steps())
      == Bill { total: lead.cost + survivor.cost, latest: survivor.ending.latest }
  }
}

// Any list of steps at all, however long.
pub spec data Rival { steps: List<Step> }

// Whether the survivors do as well as any route that accounts for the points at these indexes, and
// keeps to the limit on skips.
pub spec fn are_unbeaten(
  map: StreetMap,
  points: [Point],
  indexes: [Int],
  max_skips: Int,
  survivors: [Survivor],
  lead: Lead,
) -> Bool {
  opaque
  every rival: Rival {
    if points_in(rival.steps) == indexes
        and longest_row(rival.steps) <= max_skips
        and bill(map, points, rival.steps) is some(other) {
      do_as_well(survivors, lead, other, last_row(rival.steps))
    }
  }
}

// Whether a survivor could go on as a rival does, and cost no more. `skips` is how many
// points the rival has skipped since its last match.
pub spec fn do_as_well(survivors: [Survivor], lead: Lead, rival: Bill, skips: Int) -> Bool {
  any survivor in survivors {
    cost = lead.cost + survivor.cost
    survivor.ending.skips == skips
      and ((survivor.ending.latest == rival.latest and cost <= rival.total)
        or (rival.latest is none and cost + 10_000 <= rival.total))
  }
}

// A route's bill doesn't depend on points that it hasn't got to.
proof fn later_point_is_free(map: StreetMap, points: [Point], point: Point, steps: [Step]) {
  require every index in points_in(steps) { index < points.size }
  claim bill(map, points + [point], steps) == bill(map, points, steps)

  if steps.last() is some(step) {
    later_point_is_free(map, points, point, steps[..steps.size - 1])
  }
}

proof fn lanes_are_free(map: StreetMap, points: [Point], steps: [Step], lanes: [Step]) {
  require every step in lanes { step is :enter(_) }
  claim bill(map, points, steps + lanes) == bill(map, points, steps)

  if lanes.size > 0 { lanes_are_free(map, points, steps, lanes[..lanes.size - 1]) }
}

proof fn drive_is_billed(
  map: StreetMap,
  points: [Point],
  steps: [Step],
  before: Bill,
  drive: [Step],
  spot: SpotId,
  index: Size,
) {
  require bill(map, points, steps) == before, is_drive(drive, spot, index)
  claim bill(map, points, steps + drive)
    == with_match(map, points, before, index, spot, drive.size == 1 and ends_at(steps, spot))

  lanes_are_free(map, points, steps, drive[..drive.size - 1])
}

proof fn leg_is_billed(
  map: StreetMap,
  points: [Point],
  steps: [Step],
  total: Int,
  from: Ending,
  leg: [Step],
  to: Ending,
  index: Size,
  price: Int,
) {
  require index < points.size, has_ending(steps, from)
  require bill(map, points, steps) == Bill { total, latest: from.latest }
  require price_of_leg(map, from, leg, to, observation_at(map, points, index)) == price
  claim bill(map, points, steps + leg) == Bill { total: total + price, latest: to.latest }

  if leg != [:skipped(index)] and to.latest is some(Visit { spot, .. }) {
    if leg.first() is some(:break_off) {
      after_break = Bill { total: total + 10_000, latest: none }
      drive_is_billed(map, points, steps + [:break_off], after_break, leg[1..], spot, index)
    } else {
      drive_is_billed(map, points, steps, Bill { total, latest: from.latest }, leg, spot, index)
    }
  }
}

// After a round, each survivor's cost is still that of its whole route.
pub proof fn round_is_billed(
  map: StreetMap,
  points: [Point],
  confirmed: [Step],
  parents: [Survivor],
  lead: Lead,
  index: Size,
  round: Round,
) {
  require index < points.size, are_billed(map, points, confirmed, parents, lead)
  require every parent in parents { has_ending(confirmed + parent.steps(), parent.ending) }
  require is_fair(map, parents, observation_at(map, points, index), round)
  claim are_billed(map, points, confirmed + round.agreed, round.survivors, lead.after(round))

  observation = observation_at(map, points, index)
  prove every survivor in round.survivors {
    bill(map, points, confirmed + round.agreed + survivor.steps())
      == Bill { total: lead.cost + round.cost + survivor.cost, latest: survivor.ending.latest }
  } by {
    steps = round.agreed + survivor.steps()
    cost = round.cost + survivor.cost
    if parents.first_where(
      parent => parent.steps().is_prefix_of(steps)
        and price_of_leg(
          map,
          parent.ending,
          steps[parent.steps().size..],
          survivor.ending,
          observation,
        ) == cost - parent.cost
    ) is some(parent) {
      leg = steps[parent.steps().size..]
      leg_is_billed(
        map,
        points,
        confirmed + parent.steps(),
        lead.cost + parent.cost,
        parent.ending,
        leg,
        survivor.ending,
        index,
        cost - parent.cost,
      )
    }
  }
}

// A rival's match or skip of this point extends a route that some parent did as well as. So the
// survivor at the same spot, or that parent's own skip, does as well as the rival.
proof fn rival_gains_nothing(
  map: StreetMap,
  points: [Point],
  indexes: [Int],
  max_skips: Int,
  parents: [Survivor],
  lead: Lead,
  index: Size,
  round: Round,
  rival: [Step],
) {
  require index < points.size, are_unbeaten(map, points, indexes, max_skips, parents, lead)
  require keeps_all(map, parents, max_skips, points[index], round)
  require is_fair(map, parents, observation_at(map, points, index), round)
  require points_in(rival) == indexes + [Int(index)], longest_row(rival) <= max_skips
  claim if bill(map, points, rival) is some(other) {
    do_as_well(round.survivors, lead.after(round), other, last_row(rival))
  }

  if rival.last() is some(step) {
    start = rival[..rival.size - 1]
    if step is :matched(at, spot) {
      prove at == index and points_in(start) == indexes
      earlier = Rival { steps: start }
      prove if bill(map, points, earlier.steps) is some(before) {
        do_as_well(parents, lead, before, last_row(start))
          and if ends_at(start, spot) { before.latest?.spot == spot }
      }
    } else if step is not :skipped(_) {
      rival_gains_nothing(map, points, indexes, max_skips, parents, lead, index, round, start)
    }
  }
}

// A round that drops no possibility leaves survivors that do as well as any rival.
pub proof fn round_is_unbeaten(
  map: StreetMap,
  points: [Point],
  indexes: [Int],
  max_skips: Int,
  parents: [Survivor],
  lead: Lead,
  index: Size,
  round: Round,
) {
  require index < points.size
  require is_fair(map, parents, observation_at(map, points, index), round)

  spec next = lead.after(round)
  spec applies = are_unbeaten(map, points, indexes, max_skips, parents, lead)
    and keeps_all(map, parents, max_skips, points[index], round)
  claim if applies {
    are_unbeaten(map, points, indexes + [Int(index)], max_skips, round.survivors, next)
  }

  prove every rival: Rival {
    if applies
        and points_in(rival.steps) == indexes + [Int(index)]
        and longest_row(rival.steps) <= max_skips
        and bill(map, points, rival.steps) is some(other) {
      do_as_well(round.survivors, next, other, last_row(rival.steps))
    }
  } by {
    rival_gains_nothing(map, points, indexes, max_skips, parents, lead, index, round, rival.steps)
  }
}

pub proof fn start_is_unbeaten(map: StreetMap, max_skips: Int) {
  claim are_unbeaten(map, [], [], max_skips, [Survivor {}], Lead { cost: 0 })

  prove every rival: Rival {
    if points_in(rival.steps).size == 0 {
      bill(map, [], rival.steps) is some(other) and other.latest is none and other.total >= 0
    }
  }
}

// A point that no route has got to yet changes no bill.
pub proof fn new_point_changes_no_bill(
  map: StreetMap,
  points: [Point],
  point: Point,
  indexes: [Int],
  max_skips: Int,
  confirmed: [Step],
  survivors: [Survivor],
  lead: Lead,
) {
  require every index in indexes { index < points.size }
  require every survivor in survivors { points_in(confirmed + survivor.steps()) == indexes }
  require are_billed(map, points, confirmed, survivors, lead)
  claim are_billed(map, points + [point], confirmed, survivors, lead)
  claim if are_unbeaten(map, points, indexes, max_skips, survivors, lead) {
    are_unbeaten(map, points + [point], indexes, max_skips, survivors, lead)
  }

  prove every survivor in survivors {
    bill(map, points + [point], confirmed + survivor.steps())
      == bill(map, points, confirmed + survivor.steps())
  } by {
    later_point_is_free(map, points, point, confirmed + survivor.steps())
  }
}
