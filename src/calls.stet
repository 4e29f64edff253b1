// The journeys that are open on one connection, and the reply to each request.
import tasks
import ./journey { Journey }
import ./protocol { Block, Call, Finished, Match, Points, Refusal, Refused }
import ./protocol { Reply, Request, RouteStep, Town, Update, JourneyName }
import ./route { Step }
import ./streets { StreetMap }

pub const max_journeys = 100

// This is about a millisecond's work, after which the core's other connections get a turn.
const points_per_turn = 64

pub type Calls { map: Frozen<StreetMap>, journeys: Map<Text, Journey> = Map() }

pub fn Calls.new(take map: Frozen<StreetMap>) -> Calls { Calls { map } }

pub fn Calls.answer(edit self, request: Request) -> Reply {
  match request {
    :map => :map(Town { streets: @map.streets })
    :open(call) => @open(call.journey)
    :points(batch) => @add_points(batch)
    :finish(call) => @finish(call.journey)
  }
}

fn Calls.open(edit self, name: JourneyName) -> Reply {
  if @journeys.has(name) { return refusal(name, :already_open) }
  if @journeys.size >= max_journeys { return refusal(name, :too_many_journeys) }
  @journeys[name] = Journey(@map)
  :opened(Call { journey: name })
}

fn Calls.add_points(edit self, batch: Points) -> Reply {
  edit open = @journeys.get(batch.journey) else return refusal(batch.journey, :not_open)
  var confirmed = List<Step>(), strays = List<Size>()
  for points in batch.points.chunks(points_per_turn) {
    progress = open.add_points(points)
    confirmed += progress.confirmed
    strays += progress.strays
    _ = tasks.yield_now()  // Even in a shutdown, a request that has arrived is finished.
  }

  :update(Update {
    journey: batch.journey,
    confirmed: describe(@map.value, confirmed),
    provisional: describe(@map.value, open.provisional()),
    strays,
  })
}

fn Calls.finish(edit self, name: JourneyName) -> Reply {
  ended = @journeys.swap_remove(name) else return refusal(name, :not_open)
  :finished(Finished { journey: name, confirmed: describe(@map.value, ended.provisional()) })
}

fn refusal(name: JourneyName, reason: Refusal) -> Reply {
  :refused(Refused { journey: name, reason })
}

fn describe(map: StreetMap, steps: [Step]) -> List<RouteStep> {
  steps.map(step => describe_step(map, step))
}

fn describe_step(map: StreetMap, step: Step) -> RouteStep {
  match step {
    :enter(id) => {
      lane = map.lanes[id]
      :street(Block {
        name: map.streets[lane.street].name,
        from: map.junctions[lane.start],
        to: map.junctions[lane.end],
      })
    }
    :matched(point, spot) => :matched(Match { point, at: map.spots[spot].position })
    :break_off => :break_off
  }
}
