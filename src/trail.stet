// The unconfirmed parts of a journey's routes. There can be hundreds of those, so each keeps just a
// choice for each point, and its steps are only spelled out when they're needed.
import ./legs { Choice, is_possible, leg_for, leg_of }
import ./route { Step }
import ./streets { SpotId, StreetMap }

// What all of a journey's trails have in common.
pub data Backlog {
  from: SpotId? = none,      // the spot of the last confirmed match
  points: List<Size> = [],   // the indexes of the points whose match or skip isn't confirmed
  lead_in: List<Step> = [],  // the steps of the first point's leg that are confirmed already
}

// `choices` has one for each of the backlog's points, and `size` counts the unconfirmed steps. Only
// claims have the `steps` themselves.
pub data Trail {
  choices: List<Choice> = [],
  size: Int = 0,
  steps: ProofOnly<List<Step>> = proof_only([]),
}

// Whether the trail's choices stand for just its steps. In the middle of a round, there can be one
// point more than the limit on provisional steps allows.
pub spec fn Backlog.holds(self, map: StreetMap, trail: Trail) -> Bool {
  are_possible(map, @from, @points, trail.choices)
    and trail.choices.size == @points.size <= 257
    and @points.size <= trail.size == trail.steps.size
    and spelled(map, @from, @points, trail.choices) == @lead_in + trail.steps
}

// The spot of the last match, after some choices.
pub spec fn last_spot(from: SpotId?, choices: [Choice]) -> SpotId? {
  choice = choices.last() else return from
  choice.spot() else last_spot(from, choices[..choices.size - 1])
}

// Whether there's a choice for each point, and each has a leg.
pub spec fn are_possible(map: StreetMap, from: SpotId?, points: [Size], choices: [Choice]) -> Bool {
  claim if result { points.size == choices.size }

  last = choices.size - 1
  if last < 0 or points.size != choices.size { return points.size == choices.size }
  are_possible(map, from, points[..last], choices[..last])
    and leg_for(map, last_spot(from, choices[..last]), choices[last], points[last]).size > 0
}

// The legs of some choices, one for each of the points.
pub spec fn spelled(map: StreetMap, from: SpotId?, points: [Size], choices: [Choice]) -> [Step] {
  claim result.size <= choices.size * Size.max_items()
  claim if are_possible(map, from, points, choices) { choices.size <= result.size }

  last = choices.size - 1
  if last < 0 or points.size != choices.size { return [] }
  spelled(map, from, points[..last], choices[..last])
    + leg_for(map, last_spot(from, choices[..last]), choices[last], points[last])
}

pub proof fn spelled_in_parts(
  map: StreetMap,
  from: SpotId?,
  points: [Size],
  choices: [Choice],
  at: Int,
) {
  require are_possible(map, from, points, choices), 0 <= at <= choices.size

  spec middle = last_spot(from, choices[..at])
  claim are_possible(map, from, points[..at], choices[..at])
    and are_possible(map, middle, points[at..], choices[at..])
  claim last_spot(middle, choices[at..]) == last_spot(from, choices)
  claim spelled(map, from, points, choices)
    == spelled(map, from, points[..at], choices[..at])
      + spelled(map, middle, points[at..], choices[at..])

  last = choices.size - 1
  if at <= last {
    spelled_in_parts(map, from, points[..last], choices[..last], at)
  }
}

pub fn Backlog.with_point(self, index: Size) -> Backlog {
  Backlog { ..self, points: @points + [index] }
}

// Returns the trail with a choice added for the next point, which is at `index`.
pub fn Backlog.extend(self, map: StreetMap, trail: Trail, choice: Choice, index: Size) -> Trail {
  spec from = last_spot(@from, trail.choices)
  proved require @holds(map, trail), @points.size <= 256, is_possible(map, from, choice)
  claim never panics
  claim @with_point(index).holds(map, result)
  claim last_spot(@from, result.choices) == (choice.spot() else from)
  claim result.steps == trail.steps + leg_for(map, from, choice, index) and result.size > trail.size

  leg = leg_of(map, @spot_after(trail.choices), choice, index)
  var choices = List<Choice>()
  choices.reserve_exact(trail.choices.size + 1)  // Unlike `+`, this leaves no spare room.
  choices.extend(trail.choices)
  choices.push(choice)
  Trail { choices, size: trail.size + leg.size, steps: proof_only(trail.steps + leg) }
}

fn Backlog.spot_after(self, choices: [Choice]) -> SpotId? {
  claim result == last_spot(@from, choices)

  for choice in reverse choices {
    if choice.spot() is some(spot) { return spot }
  }

  @from
}

// Returns the legs of some choices for the first points, including the lead-in.
pub fn Backlog.spell(self, map: StreetMap, choices: [Choice]) -> List<Step> {
  proved require choices.size <= @points.size,
    are_possible(map, @from, @points[..choices.size], choices)
  claim never panics
  claim result == spelled(map, @from, @points[..choices.size], choices)

  var steps = List<Step>()
  for at, choice in choices {
    invariant steps == spelled(map, @from, @points[..at], choices[..at])

    proof spelled_in_parts(map, @from, @points[..choices.size], choices, at + 1)
    steps.append(leg_of(map, @spot_after(choices[..at]), choice, @points[at]))
  }

  steps
}

pub fn Backlog.first_steps(self, map: StreetMap, trail: Trail, count: Int) -> List<Step> {
  proved require @holds(map, trail), 0 <= count <= trail.size
  claim never panics
  claim result == trail.steps[..count]

  // Each choice has at least one step.
  end = @lead_in.size + count
  enough = min(end, trail.choices.size)
  proof spelled_in_parts(map, @from, @points, trail.choices, enough)
  copy @spell(map, trail.choices[..enough])[@lead_in.size..end]
}

pub fn Backlog.begins_with(self, map: StreetMap, trail: Trail, steps: [Step]) -> Bool {
  proved require @holds(map, trail)
  claim result == steps.is_prefix_of(trail.steps)

  steps.size <= trail.size and @first_steps(map, trail, steps.size) == steps
}

// Drops the first points, once every trail has made these choices for them.
pub fn Backlog.settle(edit self, choices: [Choice]) {
  proved require choices.size <= @points.size
  claim @from == last_spot(old @from, choices) and @points == (old @points)[choices.size..]

  @from = @spot_after(choices)
  @points.remove_range(0, choices.size)
}

// These are for a trail whose first `settled` choices are for points that the backlog has dropped.
pub spec fn Backlog.has_rest(self, map: StreetMap, trail: Trail, settled: Size) -> Bool {
  settled <= trail.choices.size and are_possible(map, @from, @points, trail.choices[settled..])
}

pub spec fn Backlog.rest(self, map: StreetMap, trail: Trail, settled: Size) -> [Step] {
  spelled(map, @from, @points, trail.choices[min(settled, trail.choices.size)..])
}

pub proof fn rest_begins_with_leg(backlog: Backlog, map: StreetMap, trail: Trail, settled: Size) {
  require backlog.has_rest(map, trail, settled), backlog.points.size > 0

  spec leg = leg_for(map, backlog.from, trail.choices[settled], backlog.points[0])
  spec rest = backlog.rest(map, trail, settled)
  claim leg.size > 0 and leg.is_prefix_of(rest) and leg.size + backlog.points.size - 1 <= rest.size

  spelled_in_parts(map, backlog.from, backlog.points, trail.choices[settled..], 1)
}
