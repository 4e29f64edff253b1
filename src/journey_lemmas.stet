// Why adding a point keeps all that's claimed of a Journey. None of this runs.
part of journey

// A point that no route has got to yet changes nothing that's claimed of the routes' costs.
proof fn journey_keeps_its_bills(was: Journey, point: Point) {
  spec map = was.map.value
  spec indexes = kept_indexes(map, was.points)
  claim are_billed(map, was.points + [point], was.confirmed, was.survivors, was.lead)
  claim was.forced_rounds > 0
    or are_unbeaten(map, was.points + [point], indexes, was.max_skips, was.survivors, was.lead)

  bills.new_point_changes_no_bill(
    map, was.points, point, indexes, was.max_skips, was.confirmed, was.survivors, was.lead,
  )
}

// Playing a journey's points again from the start would end with this same round.
proof fn round_is_replayed(was: Journey, observation: Observation, near: [SpotId], round: Round) {
  spec map = was.map.value
  spec points = was.points + [observation.point]

  require was.point_count < Size.max_items()
  require spots_unless_stray(map, was.recent, observation.point) is some(spots) and spots == near
  require observation == observation_at(map, points, was.point_count)
  require round == play_round(map, was.backlog, was.survivors, was.max_skips, observation, near)

  claim replay(map, was.max_skips, points) == Replay {
    backlog: round.backlog,
    survivors: round.survivors,
    confirmed: was.confirmed + round.agreed,
    forced_rounds: was.forced_rounds + if round.is_forced { 1 } else { 0 },
  }
}

// What `play_round` claims is enough to keep a journey's routes legal, whole and rightly priced.
proof fn round_keeps_routes_sound(was: Journey, observation: Observation, round: Round) {
  spec map = was.map.value
  spec index = was.point_count
  spec points = was.points + [observation.point]
  spec confirmed = was.confirmed + round.agreed
  spec indexes = kept_indexes(map, was.points)
  spec lead = was.lead.after(round)

  require observation == observation_at(map, points, index)
  require are_sound(map, was.max_skips, round.survivors)
  require is_fair(map, was.survivors, observation, round)
  require round.is_forced or keeps_all(map, was.survivors, was.max_skips, observation.point, round)
  require every survivor in round.survivors {
    carries_on(map, was.survivors, round.agreed + survivor.steps(), survivor.ending, index)
  }

  claim are_legal(map, was.max_skips, confirmed, round.survivors)
  claim every survivor in round.survivors {
    points_in(confirmed + survivor.steps()) == indexes + [Int(index)]
  }

  claim are_billed(map, points, confirmed, round.survivors, lead)
  claim was.forced_rounds > 0
    or round.is_forced
    or are_unbeaten(map, points, indexes + [Int(index)], was.max_skips, round.survivors, lead)

  journey_keeps_its_bills(was, observation.point)
  bills.round_is_billed(map, points, was.confirmed, was.survivors, was.lead, index, round)
  bills.round_is_unbeaten(
    map, points, indexes, was.max_skips, was.survivors, was.lead, index, round,
  )
  round_stays_legal(
    map, was.max_skips, was.confirmed, was.survivors, round.agreed, round.survivors, indexes, index,
  )
}

proof fn round_stays_legal(
  map: StreetMap,
  max_skips: Int,
  confirmed: [Step],
  parents: [Survivor],
  agreed: [Step],
  survivors: [Survivor],
  indexes: [Int],
  index: Size,
) {
  require every parent in parents { points_in(confirmed + parent.steps()) == indexes }
  require are_legal(map, max_skips, confirmed, parents), are_sound(map, max_skips, survivors)
  require every survivor in survivors {
    carries_on(map, parents, agreed + survivor.steps(), survivor.ending, index)
  }

  claim are_legal(map, max_skips, confirmed + agreed, survivors)
  claim every survivor in survivors {
    points_in(confirmed + agreed + survivor.steps()) == indexes + [Int(index)]
  }

  prove every survivor in survivors {
    is_legal(map, confirmed + agreed + survivor.steps())
      and longest_row(confirmed + agreed + survivor.steps()) <= max_skips
      and has_ending(confirmed + agreed + survivor.steps(), survivor.ending)
      and points_in(confirmed + agreed + survivor.steps()) == indexes + [Int(index)]
  } by {
    steps = agreed + survivor.steps()
    if parents.first_where(
      parent => parent.steps().is_prefix_of(steps)
        and is_leg(map, parent.ending, steps[parent.steps().size..], survivor.ending, index)
    ) is some(parent) {
      leg = steps[parent.steps().size..]
      leg_stays_legal(map, confirmed + parent.steps(), parent.ending, leg, survivor.ending, index)
      prove confirmed + agreed + survivor.steps() == confirmed + parent.steps() + leg
    }
  }
}

proof fn leg_stays_legal(
  map: StreetMap,
  steps: [Step],
  from: Ending,
  leg: [Step],
  to: Ending,
  index: Size,
) {
  require is_legal(map, steps), has_ending(steps, from), is_leg(map, from, leg, to, index)
  claim is_legal(map, steps + leg) and has_ending(steps + leg, to)
  claim longest_row(steps + leg) == max(longest_row(steps), to.skips)
  claim points_in(steps + leg) == points_in(steps) + [Int(index)]

  if to.skips == 0 {
    route.moves_stay_legal(map, steps, from.previous_step(), leg)
  }
}
