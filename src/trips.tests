// How well made-up journeys are recovered. The seeds are fixed, so these figures repeat.
import ./journey { Journey }
import ./route { Step }
import ./town

data Quality {
  true_lanes: Int = 0,
  missed_lanes: Int = 0,
  invented_lanes: Int = 0,
  breaks: Int = 0,
  points: Int = 0,
  waiting_points: Int = 0,  // the sum, after each point, of the points that weren't confirmed yet
}

fn measure(receiver: Receiver) -> Quality {
  map = Frozen.of(StreetMap(town.all_streets))
  var rng = random.new(1), quality = Quality {}
  for _ in 0..100 {
    trip = drive(map.value, edit rng, receiver)
    var journey = Journey(map), steps = List<Step>()
    for point in trip.points {
      steps += journey.add_points([point]).confirmed
      quality.waiting_points += journey.provisional().count(step => step is :matched(_, _))
    }

    steps += journey.provisional()
    found = steps.filter_map(step => if step is :enter(lane) { lane } else { none })
    quality.points += trip.points.size
    quality.true_lanes += trip.lanes.size
    quality.missed_lanes += trip.lanes.count(lane => not found.has(lane))
    quality.invented_lanes += found.count(lane => not trip.lanes.has(lane))
    quality.breaks += steps.count(step => step is :break_off)
  }

  quality
}

test "with 10 meters of wobble, 98% of the lanes are right, and nothing breaks" {
  quality = measure(Receiver { seconds_between_points: each(1, 3) })
  expect quality.missed_lanes * 50 <= quality.true_lanes
  expect quality.invented_lanes * 50 <= quality.true_lanes
  expect quality.breaks == 0

  // On average, fewer than five points are waiting to be confirmed.
  expect quality.waiting_points < 5 * quality.points
}

// A trip's last lanes can be missed, if they come after its last point.
test "with a point only every ten seconds, 94% of the lanes are found" {
  quality = measure(Receiver { seconds_between_points: 10 })
  expect quality.missed_lanes * 100 <= quality.true_lanes * 6
  expect quality.invented_lanes * 50 <= quality.true_lanes
  expect quality.breaks == 0
}

test "a perfect receiver's route has no lane that wasn't driven" {
  expect measure(Receiver { wobble: 0.0 }).invented_lanes == 0
}

test "a ferry ride has strays and one break" {
  map = Frozen.of(StreetMap(town.all_streets))
  var rng = random.new(each(0..20)), journey = Journey(map)
  progress = journey.add_points(ferry_ride(map.value, edit rng).points)
  expect not progress.strays.is_empty()
  expect (progress.confirmed + journey.provisional()).count(step => step is :break_off) == 1
}

test "a van skips its wild reading and no other, and its route doesn't break" {
  map = Frozen.of(StreetMap(town.all_streets))
  var rng = random.new(1)
  for _ in 0..100 {
    var trip = drive(map.value, edit rng), journey = Journey(map, max_skips: 1)
    trip.add_wild_reading(map.value)
    steps = journey.add_points(trip.points).confirmed + journey.provisional()
    expect steps.filter(step => step is :skipped(_) | :break_off)
      == [:skipped(trip.points.size / 2)]
  }
}

// Returns a noisy reading of each place, a second apart.
fn readings_of(exact: [Point], edit rng: random.Rng) -> List<Point> {
  List.filled_by(exact.size, t => Point {
    t,
    x: exact[t].x + noise(edit rng, Receiver {}),
    y: exact[t].y + noise(edit rng, Receiver {}),
  })
}

fn unbroken_lanes(map: Frozen<StreetMap>, points: [Point]) -> List<LaneId> {
  var journey = Journey(map)
  steps = journey.add_points(points).confirmed + journey.provisional()
  expect not steps.has(:break_off)
  steps.filter_map(step => if step is :enter(lane) { lane } else { none })
}

// Each trip has a point a second, and waits somewhere in its middle half. A wrong lane is the
// stop's fault unless the trip gets it without the stop's points too.
test "with 10 meters of wobble, 90% of stops add no lane that wasn't driven" {
  set_time_limit(120s)
  map = Frozen.of(StreetMap(town.all_streets))
  seconds = each(60, 600)
  var rng = random.new(1), wrong_trips = 0
  for _ in 0..30 {
    trip = drive(map.value, edit rng, Receiver { seconds_between_points: 1, wobble: 0.0 })
    start = rng.between(trip.points.size / 4, trip.points.size * 3 / 4)
    stop = List.filled(seconds, trip.points[start])
    points = readings_of(trip.points[..start] + stop + trip.points[start..], edit rng)
    excused = trip.lanes + unbroken_lanes(map, points[..start] + points[start + seconds..])
    if unbroken_lanes(map, points).any(lane => not excused.has(lane)) { wrong_trips += 1 }
  }

  expect wrong_trips <= 3
}
