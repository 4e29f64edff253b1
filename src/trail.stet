// The unconfirmed parts of a journey's routes. There can be hundreds of those, so each keeps just a
// choice for each point, and its steps are only spelled out when they're needed.
import ./legs { Choice, is_possible, leg_of }
import ./route { Step }
import ./streets { SpotId, StreetMap }

// What all of a journey's trails have in common.
pub data Backlog {
  from: SpotId? = none,      // the spot of the last confirmed match
  points: List<Size> = [],   // the indexes of the points whose match or skip isn't confirmed
  lead_in: List<Step> = [],  // the steps of the first point's leg that are confirmed already
}

// `choices` has one for each of the backlog's points, and `size` counts the unconfirmed steps.
pub data Trail {
  choices: List<Choice> = [],
  size: Int = 0,
  steps: ProofOnly<List<Step>> = proof_only([]),
}

// Whether the trail's choices stand for just its steps.
pub spec fn Backlog.holds(self, map: StreetMap, trail: Trail) -> Bool {
  are_possible(map, @from, trail.choices)
    and trail.choices.size == @points.size <= trail.size == trail.steps.size
    and spelled(map, @from, @points, trail.choices) == @lead_in + trail.steps
}

// The spot of the last match, after some choices.
pub spec fn last_spot(from: SpotId?, choices: [Choice]) -> SpotId? {
  choice = choices.last() else return from
  choice.spot() else last_spot(from, choices[..choices.size - 1])
}

pub spec fn are_possible(map: StreetMap, from: SpotId?, choices: [Choice]) -> Bool {
  choice = choices.last() else return true
  before = choices[..choices.size - 1]
  are_possible(map, from, before) and is_possible(map, last_spot(from, before), choice)
}

pub spec fn spelled(map: StreetMap, from: SpotId?, points: [Size], choices: [Choice]) -> [Step] {
  require are_possible(map, from, choices), points.size == choices.size
  claim choices.size <= result.size <= choices.size * Size.max_items()

  last = choices.size - 1
  if last < 0 { return [] }
  spelled(map, from, points[..last], choices[..last])
    + leg_of(map, last_spot(from, choices[..last]), choices[last], points[last])
}

// `from` is the spot of the trail's last match, and `index` is that of the next point.
pub fn Trail.followed_by(
  self,
  map: StreetMap,
  from: SpotId?,
  choice: Choice,
  index: Size,
) -> Trail {
  proved require is_possible(map, from, choice), @size <= 256 * Size.max_items()

  leg = leg_of(map, from, choice, index)
  var choices = List<Choice>()
  choices.reserve_exact(@choices.size + 1)  // Unlike `+`, this leaves no spare room.
  choices.extend(@choices)
  choices.push(choice)
  Trail { choices, size: @size + leg.size, steps: proof_only(@steps + leg) }
}

pub fn Backlog.with_point(self, index: Size) -> Backlog {
  Backlog { ..self, points: @points + [index] }
}

// Returns the legs of some choices for the first points, including the lead-in.
pub fn Backlog.spell(self, map: StreetMap, choices: [Choice]) -> List<Step> {
  proved require are_possible(map, @from, choices), choices.size <= @points.size
  claim result == spelled(map, @from, @points[..choices.size], choices)

  var steps = List<Step>(), from = @from
  for at, choice in choices {
    steps.append(leg_of(map, from, choice, @points[at]))
    from = choice.spot() else from
  }

  steps
}

pub fn Backlog.first_steps(self, map: StreetMap, trail: Trail, count: Int) -> List<Step> {
  proved require @holds(map, trail), 0 <= count <= trail.size
  claim result == trail.steps[..count]

  // Each choice has at least one step.
  end = @lead_in.size + count
  copy @spell(map, trail.choices.first_items(end))[@lead_in.size..end]
}

// Drops the first points, once every trail has made these choices for them.
pub fn Backlog.settle(edit self, choices: [Choice]) {
  proved require choices.size <= @points.size
  claim @from == last_spot(old @from, choices) and @points == (old @points)[choices.size..]

  for choice in choices { @from = choice.spot() else @from }
  @points.remove_range(0, choices.size)
}
