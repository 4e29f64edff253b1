// What the replies have to say about a journey. None of this runs.
part promises, precise_promises

import ./bills { bill }
import ./calls { OpenJourney }
import ./geometry { Point, Position, are_in_order }
import ./journey { Journey }
import ./precise_spec { Course, course_of, is_placed, last_place }
import ./protocol { Block, Match, Open, Points, Refusal, Reply, RouteStep, Skip, Update }
import ./route { Step, is_legal, longest_row, points_in }
import ./strays { kept_indexes, strays_among }
import ./streets { Street, StreetMap }

// Whether `shown` is what a journey's client has to be told of the steps that follow `passed`.
// Where it has to put the matches depends on whether the journey's `open` asked for `precise`.
pub spec fn describes_as_asked(
  open: OpenJourney,
  passed: [Step],
  steps: [Step],
  shown: [RouteStep],
) -> Bool {
  map = open.journey.map.value
  describes_ignoring_at(map, steps, shown)
    and if open.is_precise() {
      are_placed(map, open.journey.points, passed, steps, shown)
    } else {
      describes_at_spots(map, steps, shown)
    }
}

// Whether `shown` says just what the steps do, in a client's terms, with each match at its spot.
pub spec fn describes_at_spots(map: StreetMap, steps: [Step], shown: [RouteStep]) -> Bool {
  shown.size == steps.size and every i, step in steps { as_shown(map, step) == shown[i] }
}

// Whether `shown` says just what the steps do, in a client's terms, wherever it puts the matches.
pub spec fn describes_ignoring_at(map: StreetMap, steps: [Step], shown: [RouteStep]) -> Bool {
  shown.size == steps.size and every i, step in steps {
    as_shown(map, step) is some(plain) and are_alike(plain, shown[i])
  }
}

// Whether two steps differ in nothing but a match's `at`.
pub spec fn are_alike(a: RouteStep, b: RouteStep) -> Bool {
  if a is :matched(first) and b is :matched(second) { first.point == second.point } else { a == b }
}

pub spec fn are_placed(
  map: StreetMap,
  points: [Point],
  passed: [Step],
  steps: [Step],
  shown: [RouteStep],
) -> Bool {
  shown.size == steps.size and every i, step in shown {
    if step is :matched(found) { is_placed(map, points, passed + steps[..i + 1], found.at) }
  }
}

pub spec fn as_shown(map: StreetMap, step: Step) -> RouteStep? {
  if step is :matched(point, id) {
    spot = map.spots.get(id) else return none
    return :matched(Match { point, at: spot.position })
  }

  if step is :skipped(point) { return :skipped(Skip { point }) }
  :enter(id) = step else return :break_off
  lane = map.lanes.get(id) else return none
  street = map.streets.get(lane.street) else return none
  from = map.junctions.get(lane.start) else return none
  to = map.junctions.get(lane.end) else return none
  :street(Block { name: street.name, from, to })
}

// In these, `before` and `after` are the journey that has the request's name, if there is one.
pub spec fn answers_open(
  asked: Open,
  is_full: Bool,
  before: OpenJourney?,
  after: OpenJourney?,
  reply: Reply,
) -> Bool {
  name = asked.journey
  if before is not none { return refuses(name, :already_open, before, after, reply) }
  if is_full {
    return refuses(name, :too_many_journeys, before, after, reply)
  }

  reply is :opened(call)
    and call.journey == name
    and after is some(new)
    and new.journey.max_skips == asked.max_skips
    and new.is_precise() == asked.precise
    and new.journey.points.is_empty()
    and new.journey.confirmed.is_empty()
    and new.journey.forced_rounds == 0
}

pub spec fn answers_points(
  batch: Points,
  before: OpenJourney?,
  after: OpenJourney?,
  reply: Reply,
) -> Bool {
  was = before else return refuses(batch.journey, :not_open, before, after, reply)
  now = after else return false
  reply is :update(update) and is_update(batch, was, now, update)
}

pub spec fn is_update(
  batch: Points,
  before: OpenJourney,
  after: OpenJourney,
  update: Update,
) -> Bool {
  was = before.journey
  now = after.journey
  map = was.map.value
  update.journey == batch.journey
    and identical(now.map, was.map)
    and after.is_precise() == before.is_precise()
    and now.max_skips == was.max_skips
    and now.points == was.points + batch.points
    and was.confirmed.is_prefix_of(now.confirmed)
    and describes_as_asked(
      after,
      was.confirmed,
      now.confirmed[was.confirmed.size..],
      update.confirmed,
    )
    and describes_as_asked(after, now.confirmed, now.unconfirmed(), update.provisional)
    and update.strays.map(index => Int(index)) == strays_among(map, now.points, was.points.size)
    and update.forced == (now.forced_rounds != was.forced_rounds)
}

pub spec fn answers_finish(
  name: Str,
  before: OpenJourney?,
  after: OpenJourney?,
  reply: Reply,
) -> Bool {
  was = before else return refuses(name, :not_open, before, after, reply)
  after is none
    and reply is :finished(end)
    and end.journey == name
    and describes_as_asked(was, was.journey.confirmed, was.journey.unconfirmed(), end.confirmed)
}

spec fn refuses(
  name: Str,
  reason: Refusal,
  before: OpenJourney?,
  after: OpenJourney?,
  reply: Reply,
) -> Bool {
  identical(after, before)
    and reply is :refused(refused)
    and refused.journey == name
    and refused.reason == reason
    and refused.detail is none
}
