// One journey's state. Confirmed steps are handed out and forgotten, so it stays small however long
// the journey is.
part journey_lemmas

import ./bills { Lead, are_billed, are_unbeaten, bill }
import ./geometry { Point }
import ./prices { is_fair, observation_at }
import ./route { MaxSkips, Step, is_legal, longest_row, points_in }
import ./standing { is_standing }
import ./strays { is_stray, kept_indexes, last_kept, spots_unless_stray, strays_among }
import ./streets { SpotId, StreetMap }
import ./trail { Backlog }
import ./viterbi {
  Ending, Observation, Round, Survivor, are_held, are_sound, best_steps, carries_on,
  disagree_at_once, has_ending, is_leg, keeps_all, play_round,
}

// It would take a century of matching to reach this limit, which is that of a list.
type PointCount = Int where 0 <= it <= Size.max_items()

pub type Journey {
  pub readonly map: Frozen<StreetMap>,
  pub readonly max_skips: MaxSkips,
  backlog: Backlog = Backlog {},
  survivors: List<Survivor> = [Survivor {}],
  recent: List<Point> = [],  // the points that can make the next one stand, or show it to be resent
  pub readonly point_count: PointCount = 0,
  pub readonly points: ProofOnly<List<Point>> = proof_only([]),    // all that were added
  pub readonly confirmed: ProofOnly<List<Step>> = proof_only([]),  // all that was handed out
  // At how many points the limit on provisional steps has dropped a possibility.
  pub readonly forced_rounds: ProofOnly<Size> = proof_only(0),
  lead: ProofOnly<Lead> = proof_only(Lead { cost: 0 }),
}
  // Every possible route can be driven, from the start of what's confirmed to its own end, and
  // has no more skips in a row than are allowed.
  claim are_legal(@map.value, @max_skips, @confirmed, @survivors)
  // Each of them matches or skips every point that isn't a stray, once and in order.
  claim every survivor in @survivors {
    points_in(@confirmed + survivor.steps()) == kept_indexes(@map.value, @points)
  }
  // Nothing that they all agree on is held back.
  claim disagree_at_once(@survivors)
  // The provisional route keeps within its limit.
  claim best_steps(@survivors).size <= 256
  // However many steps a rival has, it's stored as at most 256 choices.
  claim are_held(@map.value, @backlog, @survivors) and @backlog.points.size <= 256
  // Each has its true cost, and until a possibility is dropped, no other route does better.
  claim are_billed(@map.value, @points, @confirmed, @survivors, @lead)
  claim are_sound(@map.value, @max_skips, @survivors)
  claim @forced_rounds > 0
    or are_unbeaten(
      @map.value,
      @points,
      kept_indexes(@map.value, @points),
      @max_skips,
      @survivors,
      @lead,
    )
  // A stray is never remembered, and nothing but its age makes another point forgotten.
  claim @recent == last_kept(@map.value, @points)
  // The state depends on nothing but the map, the limit on skips and the sequence of points.
  claim @forced_rounds <= @point_count == @points.size
  claim replay(@map.value, @max_skips, @points) == Replay {
    backlog: @backlog,
    survivors: @survivors,
    confirmed: @confirmed,
    forced_rounds: @forced_rounds,
  }

spec data Replay {
  backlog: Backlog,
  survivors: List<Survivor>,
  confirmed: List<Step>,
  forced_rounds: Int,
}

spec fn replay(map: StreetMap, max_skips: MaxSkips, points: [Point]) -> Replay {
  point = points.last() else return Replay {
    backlog: Backlog {},
    survivors: [Survivor {}],
    confirmed: [],
    forced_rounds: 0,
  }

  earlier = points[..points.size - 1]
  before = replay(map, max_skips, earlier)
  near = spots_unless_stray(map, last_kept(map, earlier), point) else return before
  can_play = are_sound(map, max_skips, before.survivors)
    and are_held(map, before.backlog, before.survivors)
    and before.backlog.points.size <= 256
  if not can_play { return before }  // This never happens.
  observation = observation_at(map, points, earlier.size)
  round = play_round(map, before.backlog, before.survivors, max_skips, observation, near)
  Replay {
    backlog: round.backlog,
    survivors: round.survivors,
    confirmed: before.confirmed + round.agreed,
    forced_rounds: before.forced_rounds + if round.is_forced { 1 } else { 0 },
  }
}

// Two journeys that were given the same points have the same route, however each one's were split.
pub proof fn splitting_changes_nothing(a: Journey, b: Journey) {
  require identical(a.map, b.map), a.max_skips == b.max_skips, a.points == b.points
  claim a.confirmed == b.confirmed and a.provisional() == b.provisional()
}

// Every drive of the final route is plausible, and unless the limit has dropped a possibility, no
// route that accounts for the same points, within the same limit on skips, costs less.
pub proof fn final_route_is_cheapest(journey: Journey, rival: [Step]) {
  require points_in(rival) == kept_indexes(journey.map.value, journey.points)
  require longest_row(rival) <= journey.max_skips
  claim bill(journey.map.value, journey.points, journey.confirmed + journey.provisional())
      is some(ours)
    and if journey.forced_rounds == 0
        and bill(journey.map.value, journey.points, rival) is some(other) {
          ours.total <= other.total
        }
}

spec fn are_legal(
  map: StreetMap,
  max_skips: Int,
  confirmed: [Step],
  survivors: [Survivor],
) -> Bool {
  every survivor in survivors {
    is_legal(map, confirmed + survivor.steps())
      and longest_row(confirmed + survivor.steps()) <= max_skips
      and has_ending(confirmed + survivor.steps(), survivor.ending)
  }
}

// What some points added to a journey's answer.
pub data Progress {
  confirmed: List<Step> = [],  // These follow the steps that were confirmed before.
  strays: List<Size> = [],     // the indexes of the points that are left out
  is_forced: Bool = false,     // whether the limit on provisional steps dropped a possibility
}

pub fn Journey.new(take map: Frozen<StreetMap>, max_skips: MaxSkips = 0) -> Journey {
  claim result.points.is_empty() and result.confirmed.is_empty() and identical(result.map, old map)
  claim result.max_skips == max_skips and result.forced_rounds == 0

  proof bills.start_is_unbeaten(map.value, max_skips)
  Journey { map, max_skips }
}

// Points are always taken one at a time, so it can't matter which of them arrived together.
pub fn Journey.add_points(edit self, points: [Point]) -> Progress {
  // What was confirmed stays, and the caller gets exactly what's added to it.
  claim @confirmed == old @confirmed + result.confirmed
  claim @points == old @points + points
    and identical(@map, old @map)
    and @max_skips == old @max_skips
  claim result.strays.map(index => Int(index))
    == strays_among(@map.value, @points, (old @points).size)
  claim @forced_rounds >= old @forced_rounds
    and result.is_forced == (@forced_rounds > old @forced_rounds)
  claim never panics except [too_many_points]
  claim terminates

  var progress = Progress {}
  for point in points { @add_point(point, edit progress) }

  progress
}

fn Journey.add_point(edit self, point: Point, edit progress: Progress) {
  claim @points == old @points + [point]
    and identical(@map, old @map)
    and @max_skips == old @max_skips
  claim (old progress.confirmed).is_prefix_of(progress.confirmed)
  claim @confirmed == old @confirmed + progress.confirmed[(old progress.confirmed).size..]
  claim progress.strays
    == old progress.strays
      + if is_stray(@map.value, old @points, point) { [old @point_count] } else { [] }
  claim @forced_rounds >= old @forced_rounds
    and progress.is_forced == (old progress.is_forced or @forced_rounds > old @forced_rounds)

  // A stray changes nothing but the count of points.
  claim if is_stray(@map.value, old @points, point) {
    @backlog == old @backlog
      and @survivors == old @survivors
      and @recent == old @recent
      and @confirmed == old @confirmed
  }

  // A possibility is only dropped if the best route would have over 256 provisional steps.
  claim @forced_rounds == old @forced_rounds
    or @confirmed.size - (old @confirmed).size + best_steps(@survivors).size > 256

  if spots_unless_stray(@map.value, @recent, point) is some(near) {
    @add_kept_point(point, near, edit progress)
  } else {
    @add_stray(point, edit progress)
  }
}

fn Journey.add_stray(edit self, point: Point, edit progress: Progress) {
  proved require is_stray(@map.value, @points, point)

  proof journey_keeps_its_bills(self, point)
  progress.strays.push(@point_count)
  @point_count = one_more(@point_count)
  @points = proof_only(@points + [point])
}

// Plays the round for a point that isn't a stray. `near` is the spots that it may be matched to.
fn Journey.add_kept_point(edit self, point: Point, near: [SpotId], edit progress: Progress) {
  proved require spots_unless_stray(@map.value, @recent, point) is some(spots) and spots == near
  claim @forced_rounds >= old @forced_rounds
    and progress.is_forced == (old progress.is_forced or @forced_rounds > old @forced_rounds)
  claim @forced_rounds == old @forced_rounds
    or @confirmed.size - (old @confirmed).size + best_steps(@survivors).size > 256

  observation = Observation { point, index: @point_count, is_standing: is_standing(@recent, point) }
  round = play_round(@map.value, @backlog, @survivors, @max_skips, observation, near)
  @point_count = one_more(@point_count)
  proof round_is_replayed(old self, observation, near, round)
  proof round_keeps_routes_sound(old self, observation, round)

  // Only claims have these.
  @points = proof_only(@points + [point])
  @confirmed = proof_only(@confirmed + round.agreed)
  @forced_rounds = proof_only(@forced_rounds + if round.is_forced { 1 } else { 0 })
  @lead = proof_only(@lead.after(round))

  Round { backlog, survivors, agreed, is_forced, .. } = take round
  @backlog = backlog
  @survivors = survivors
  strays.remember(edit @recent, point)
  progress.confirmed.append(agreed)
  progress.is_forced = progress.is_forced or is_forced
}

fn one_more(count: PointCount) -> PointCount { PointCount.of(count + 1) else too_many_points() }

// This is the one panic that the claims allow.
pub fn too_many_points() -> never { panic("a journey has too many points") }

// Returns the rest of the best route, after what's confirmed. Later points may change it, and if
// there are none, it's the end of the final route.
pub fn Journey.provisional(self) -> List<Step> {
  claim is_legal(@map.value, @confirmed + result)
  claim longest_row(@confirmed + result) <= @max_skips
  claim points_in(@confirmed + result) == kept_indexes(@map.value, @points)
  claim result == @unconfirmed() and result.size <= 256
  claim never panics
  claim terminates

  best = @survivors.min_by(survivor => survivor.cost) else return []
  @backlog.first_steps(@map.value, best.trail, best.trail.size)
}

pub spec fn Journey.unconfirmed(self) -> [Step] { best_steps(@survivors) }

// What's confirmed is a legal route by itself, and accounts for all but the last 256 points at
// most.
pub proof fn confirmed_is_sound(journey: Journey) {
  spec indexes = kept_indexes(journey.map.value, journey.points)
  claim is_legal(journey.map.value, journey.confirmed)
  claim points_in(journey.confirmed).is_prefix_of(indexes)
  claim every index in points_in(journey.confirmed) { 0 <= index < journey.points.size }
  claim indexes.size - points_in(journey.confirmed).size <= 256

  route.start_is_legal(journey.map.value, journey.confirmed, journey.unconfirmed())
  route.points_are_few(journey.unconfirmed())
}
