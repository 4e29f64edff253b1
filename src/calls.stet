// The journeys that are open on one connection, and the reply to each request.
import tasks
import ./geometry { Point }
import ./journey { Journey, Progress }
import ./precise_spec
import ./protocol { Block, Call, Finished, Match, Open, Points, Refusal, Refused }
import ./protocol { Reply, Request, RouteStep, Skip, Town, Update, JourneyName }
import ./replies {
  answers_finish, answers_open, answers_points, as_shown, is_update, describes_at_spots,
  describes_as_asked,
}
import ./route { Step }
import ./slider { Slider }
import ./strays { kept_indexes, strays_among, strays_in_parts }
import ./streets { StreetMap }

pub const max_journeys = 100

// This is about a millisecond's work, after which the core's other connections get a turn. Each
// skip that's allowed adds as many survivors again, so a journey that may skip gets fewer.
const points_per_turn = 64

// Only a precise journey has a slider, which is at the end of its confirmed steps.
pub type OpenJourney { pub readonly journey: Journey, pub readonly slider: Slider? }
  claim if @slider is some(slider) {
    slider.is_after(@journey.map.value, @journey.points, @journey.confirmed)
      and slider.readings.size <= 256
  }

pub spec fn OpenJourney.is_precise(self) -> Bool { @slider is not none }

// This can't be copied, so a connection can't go back to a state from before one of its replies.
pub unique type Calls { map: Frozen<StreetMap>, journeys: Map<Text, OpenJourney> = Map() }
  claim @journeys.size <= 100
  claim every _, open in @journeys { identical(open.journey.map, @map) }

pub fn Calls.new(take map: Frozen<StreetMap>) -> Calls {
  claim result.journeys.is_empty() and identical(result.map, old map)

  Calls { map }
}

pub fn Calls.answer(edit self, request: Request) -> Reply {
  claim never panics except [journey.too_many_points]
  claim identical(@map, old @map)

  // Each reply says just what became of the journey that was named, and no other journey changes.
  claim match request {
    :map =>
      result is :map(town) and town.streets == @map.streets and identical(@journeys, old @journeys)
    :open(call) => are_same_except(call.journey, old @journeys, @journeys)
      and answers_open(
        call,
        (old @journeys).size == 100,
        (old @journeys).get(call.journey),
        @journeys.get(call.journey),
        result,
      )
    :points(batch) => are_same_except(batch.journey, old @journeys, @journeys)
      and answers_points(
        batch,
        (old @journeys).get(batch.journey),
        @journeys.get(batch.journey),
        result,
      )
    :finish(call) => are_same_except(call.journey, old @journeys, @journeys)
      and answers_finish(
        call.journey,
        (old @journeys).get(call.journey),
        @journeys.get(call.journey),
        result,
      )
  }

  match request {
    :map => :map(Town { streets: @map.streets })
    :open(call) => @open(call)
    :points(batch) => @add_points(batch)
    :finish(call) => @finish(call.journey)
  }
}

spec fn are_same_except(
  name: Str,
  before: Map<Text, OpenJourney>,
  after: Map<Text, OpenJourney>,
) -> Bool {
  every other: Text {
    other == name or identical(after.get(other), before.get(other))
  }
}

fn Calls.open(edit self, call: Open) -> Reply {
  name = call.journey
  if @journeys.has(name) { return refusal(name, :already_open) }
  if @journeys.size >= max_journeys { return refusal(name, :too_many_journeys) }
  slider: Slider? = if call.precise { Slider {} } else { none }
  @journeys[name] = OpenJourney { journey: Journey(@map, call.max_skips), slider }
  :opened(Call { journey: name })
}

fn Calls.add_points(edit self, batch: Points) -> Reply {
  edit open = @journeys.get(batch.journey) else return refusal(batch.journey, :not_open)
  :update(open.add_points(batch))
}

fn OpenJourney.add_points(edit self, batch: Points) -> Update {
  claim is_update(batch, old self, self, result)

  spec was = @journey
  first = @journey.point_count
  progress = add_in_turns(edit @journey, batch.points)
  var confirmed = describe(@journey.map.value, progress.confirmed)
  if edit @slider is some(slider) {
    map = @journey.map.value
    proof slider_moves_on(was, @journey, batch.points)
    slider.remember(batch.points, first, progress.strays, proof_only(was))
    slider = slider.slide(
      map,
      progress.confirmed,
      edit confirmed,
      @journey.points,
      proof_only(was.confirmed),
    )
  }

  Update {
    journey: batch.journey,
    confirmed,
    provisional: @provisional(),
    strays: progress.strays,
    forced: progress.is_forced,
  }
}

proof fn slider_moves_on(was: Journey, now: Journey, points: [Point]) {
  require identical(now.map, was.map), now.points == was.points + points

  spec map = now.map.value
  claim precise_spec.last_place(map, now.points, was.confirmed)
    == precise_spec.last_place(map, was.points, was.confirmed)
  claim route.is_legal(map, now.confirmed)
  claim route.points_in(now.confirmed).is_prefix_of(kept_indexes(map, now.points))
  claim kept_indexes(map, now.points).size - route.points_in(now.confirmed).size <= 256

  journey.confirmed_is_sound(now)
  precise_spec.later_points_move_nothing(map, was.points, points, was.confirmed)
}

fn OpenJourney.provisional(self) -> List<RouteStep> {
  claim describes_as_asked(self, @journey.confirmed, @journey.unconfirmed(), result)

  steps = @journey.provisional()
  var shown = describe(@journey.map.value, steps)
  if @slider is some(slider) {
    _ = slider.slide(@journey.map.value, steps, edit shown, @journey.points, @journey.confirmed)
  }

  shown
}

// This has the same effect as adding all of the points at once.
fn add_in_turns(edit open: Journey, points: [Point]) -> Progress {
  claim open.points == old open.points + points and identical(open.map, old open.map)
  claim open.max_skips == old open.max_skips
  claim open.confirmed == old open.confirmed + result.confirmed
  claim result.strays.map(index => Int(index))
    == strays_among(open.map.value, open.points, (old open.points).size)
  claim open.forced_rounds >= old open.forced_rounds
    and result.is_forced == (open.forced_rounds > old open.forced_rounds)

  var total = Progress {}
  for turn in points.chunks(points_per_turn / (open.max_skips + 1)) {
    invariant open.points + _rest.remaining().flat_map(later => later) == old open.points + points

    spec earlier = open.points
    progress = open.add_points(turn)
    proof strays_in_parts(open.map.value, earlier, turn, (old open.points).size)
    total.confirmed += progress.confirmed
    total.strays += progress.strays
    total.is_forced = total.is_forced or progress.is_forced
    _ = tasks.yield_now()  // Even in a shutdown, a request that has arrived is finished.
  }

  total
}

fn Calls.finish(edit self, name: JourneyName) -> Reply {
  ended = @journeys.swap_remove(name) else return refusal(name, :not_open)
  :finished(Finished { journey: name, confirmed: ended.provisional() })
}

fn refusal(name: JourneyName, reason: Refusal) -> Reply {
  :refused(Refused { journey: name, reason })
}

fn describe(map: StreetMap, steps: [Step]) -> List<RouteStep> {
  proved require every step in steps { as_shown(map, step) is not none }
  claim never panics
  claim describes_at_spots(map, steps, result)

  steps.map(step => describe_step(map, step))
}

fn describe_step(map: StreetMap, step: Step) -> RouteStep {
  match step {
    :enter(id) => {
      lane = map.lanes[id]
      :street(Block {
        name: map.streets[lane.street].name,
        from: map.junctions[lane.start],
        to: map.junctions[lane.end],
      })
    }
    :matched(point, spot) => :matched(Match { point, at: map.spots[spot].position })
    :skipped(point) => :skipped(Skip { point })
    :break_off => :break_off
  }
}
