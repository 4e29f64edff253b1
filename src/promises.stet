// NOTES.md's rules in a client's terms, which are the map's streets and the steps in its replies.
// They follow from what `Calls.answer` claims. None of this runs.
part of replies

// `told` is all the confirmed steps that the client has been sent. Adding an update's to them gives
// all that's confirmed now, so nothing is revised, repeated or left out.
pub proof fn updates_add_up(
  batch: Points,
  before: OpenJourney,
  after: OpenJourney,
  reply: Reply,
  told: [RouteStep],
) {
  require answers_points(batch, before, after, reply),
    describes_as_asked(before, [], before.journey.confirmed, told)
  claim reply is :update(update)
    and describes_as_asked(after, [], after.journey.confirmed, told + update.confirmed)

  was = before.journey
  precise_spec.later_points_move_nothing(was.map.value, was.points, batch.points, was.confirmed)
  if reply is :update(update) {
    parts_add_up(
      after,
      was.confirmed,
      after.journey.confirmed[was.confirmed.size..],
      told,
      update.confirmed,
    )
  }
}

// `rest` is the latest provisional steps, or those in the `finished` reply.
pub proof fn route_is_sound(open: OpenJourney, told: [RouteStep], rest: [RouteStep]) {
  spec journey = open.journey

  require is_up_to_date(open, told, rest)

  claim is_joined_up(told + rest)
  claim every step in told + rest {
    if step is :street(block) {
      any street in journey.map.streets { allows(street, block) }
    }
  }

  claim listed_points(told + rest) == kept_indexes(journey.map.value, journey.points)

  steps = journey.confirmed + journey.unconfirmed()
  legal_is_joined_up(journey.map.value, steps, told + rest)
  points_are_shown(journey.map.value, steps, told + rest)
}

// However a route is cut up, a stretch that has no match has no more skips than were allowed.
pub proof fn skips_are_limited(open: OpenJourney, told: [RouteStep], rest: [RouteStep]) {
  spec journey = open.journey

  require is_up_to_date(open, told, rest)

  claim every end in 0..=told.size + rest.size {
    has_short_rows((told + rest)[..end], journey.max_skips)
  }

  steps = journey.confirmed + journey.unconfirmed()
  rows_are_shown(journey.map.value, steps, told + rest)
}

// Whether each stretch that runs to the end of the steps has a match, or at most `limit` skips.
pub spec fn has_short_rows(steps: [RouteStep], limit: Int) -> Bool {
  every start in 0..=steps.size {
    steps[start..].any(step => step is :matched(_))
      or steps[start..].count(step => step is :skipped(_)) <= limit
  }
}

// Journeys with the same options that were sent the same points have been told the same
// steps, however each was split.
pub proof fn replies_ignore_splitting(
  a: OpenJourney,
  a_told: [RouteStep],
  a_rest: [RouteStep],
  b: OpenJourney,
  b_told: [RouteStep],
  b_rest: [RouteStep],
) {
  require is_up_to_date(a, a_told, a_rest), is_up_to_date(b, b_told, b_rest)
  require have_same_input(a.journey, b.journey), a.is_precise() == b.is_precise()
  claim a_told == b_told and a_rest == b_rest
}

// If none of a journey's updates was forced, no route for the same points, within the same limit on
// skips, costs less than its own.
pub proof fn unforced_route_is_cheapest(
  states: [OpenJourney],
  batches: [Points],
  updates: [Update],
  rival: [Step],
) {
  require is_never_forced(states, batches, updates)

  spec ended = states[updates.size].journey
  spec map = ended.map.value

  require points_in(rival) == kept_indexes(map, ended.points), longest_row(rival) <= ended.max_skips

  claim bill(map, ended.points, ended.confirmed + ended.unconfirmed()) is some(ours)
    and if bill(map, ended.points, rival) is some(other) { ours.total <= other.total }

  // No update was forced, so no round was.
  no_round_is_forced(states, batches, updates, updates.size)

  // Without a forced round, the matcher's route is the cheapest.
  journey.final_route_is_cheapest(ended, rival)
}

// `states` is a journey as it was opened, and then after each of its updates.
pub spec fn is_never_forced(states: [OpenJourney], batches: [Points], updates: [Update]) -> Bool {
  states.size == updates.size + 1
    and batches.size == updates.size
    and states[0].journey.forced_rounds == 0
    and every i, update in updates {
      is_update(batches[i], states[i], states[i + 1], update) and not update.forced
    }
}

proof fn no_round_is_forced(states: [OpenJourney], batches: [Points], updates: [Update], at: Int) {
  require is_never_forced(states, batches, updates), 0 <= at < states.size
  claim states[at].journey.forced_rounds == 0

  if at > 0 { no_round_is_forced(states, batches, updates, at - 1) }
}

pub spec fn have_same_input(a: Journey, b: Journey) -> Bool {
  identical(a.map, b.map) and a.max_skips == b.max_skips and a.points == b.points
}

// Whether a client has the whole of a journey's route: `told` is what's confirmed, and `rest` is
// what follows that.
pub spec fn is_up_to_date(open: OpenJourney, told: [RouteStep], rest: [RouteStep]) -> Bool {
  describes_as_asked(open, [], open.journey.confirmed, told)
    and describes_as_asked(open, open.journey.confirmed, open.journey.unconfirmed(), rest)
}

// The block that the vehicle is on after some steps. There's none at first, or after a break.
pub spec fn current_block(steps: [RouteStep]) -> Block? {
  step = steps.last() else return none
  match step {
    :street(block) => block
    :matched(_) | :skipped(_) => current_block(steps[..steps.size - 1])
    :break_off => none
  }
}

// Whether each block starts where the last ended, unless there was a break, each match is on
// one, and nothing comes between a skip and the match or skip before it.
pub spec fn is_joined_up(steps: [RouteStep]) -> Bool {
  step = steps.last() else return true
  before = steps[..steps.size - 1]
  is_joined_up(before) and match step {
    :street(block) => if current_block(before) is some(previous) {
      previous.to == block.from
    } else {
      true
    }
    :matched(_) | :break_off => current_block(before) is not none
    :skipped(_) => before.last() is none | some(:matched(_) | :skipped(_))
  }
}

// Whether a block is part of the street, in a direction that the street allows.
pub spec fn allows(street: Street, block: Block) -> Bool {
  street.name == block.name and any i in 0..street.corners.size - 1 {
    ends = (street.corners[i], street.corners[i + 1])
    ends == (block.from, block.to) or (not street.is_one_way and ends == (block.to, block.from))
  }
}

// The points that are matched or skipped, in the route's order.
pub spec fn listed_points(steps: [RouteStep]) -> [Int] {
  steps.flat_map(step => match step {
    :matched(Match { point, .. }) | :skipped(Skip { point }) => [Int(point)]
    :street(_) | :break_off => []
  })
}

proof fn parts_add_up(
  open: OpenJourney,
  passed: [Step],
  steps: [Step],
  told: [RouteStep],
  shown: [RouteStep],
) {
  require describes_as_asked(open, [], passed, told), describes_as_asked(open, passed, steps, shown)
  claim describes_as_asked(open, [], passed + steps, told + shown)
}

proof fn legal_is_joined_up(map: StreetMap, steps: [Step], shown: [RouteStep]) {
  require is_legal(map, steps), describes_ignoring_at(map, steps, shown)
  claim is_joined_up(shown)
  claim match route.last_move(steps) else :break_off {
    :enter(lane) => is_block_of(map, lane, current_block(shown))
    :matched(_, spot) =>
      spot < map.spots.size and is_block_of(map, map.spots[spot].lane, current_block(shown))
    :skipped(_) | :break_off => current_block(shown) is none
  }

  if steps.size > 0 {
    legal_is_joined_up(map, steps[..steps.size - 1], shown[..shown.size - 1])
  }
}

spec fn is_block_of(map: StreetMap, id: Int, current: Block?) -> Bool {
  map.lanes.get(id) is some(lane)
    and current is some(block)
    and map.junctions.get(lane.start) == block.from
    and map.junctions.get(lane.end) == block.to
}

proof fn points_are_shown(map: StreetMap, steps: [Step], shown: [RouteStep]) {
  require describes_ignoring_at(map, steps, shown)
  claim listed_points(shown) == points_in(steps)

  if steps.size > 0 {
    points_are_shown(map, steps[..steps.size - 1], shown[..shown.size - 1])
  }
}

proof fn rows_are_shown(map: StreetMap, steps: [Step], shown: [RouteStep]) {
  require describes_ignoring_at(map, steps, shown)
  claim has_short_rows(shown, route.last_row(steps))
  claim every end in 0..=shown.size { has_short_rows(shown[..end], route.longest_row(steps)) }

  last = steps.size - 1
  if last >= 0 { rows_are_shown(map, steps[..last], shown[..last]) }
}
