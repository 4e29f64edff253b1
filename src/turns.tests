// A long request lets the core's other clients have turns. test/turns.stet tries the real server.
import tasks
import ./calls { Calls }
import ./geometry { Point }
import ./protocol { Open, Points }
import ./route { MaxSkips }
import ./streets { StreetMap }
import ./town

type Counter { total: Int = 0 }

fn Counter.add(edit self) { @total += 1 }

fn Counter.count(self) -> Int { @total }

shared port MapReplies = Counter { add, count }

fn keep_asking_for_the_map(map: Frozen<StreetMap>) {
  var calls = Calls(map)
  while tasks.sleep(0s) is :woke {
    if calls.answer(:map) is :map(_) { MapReplies.add() }
  }
}

// In a test, a task that offers up the core always loses it, however briefly it has run. So this
// counts turns, and doesn't depend on the machine's speed.
test "another client is answered for every 64 points of a long request, or fewer if it may skip"
    with MapReplies = Counter {} {
  map = Frozen.of(StreetMap(town.all_streets))
  (max_skips, points_per_turn): (MaxSkips, Int) = each((0, 64), (3, 16))
  var calls = Calls(map)
  _ = calls.answer(:open(Open { journey: "van", max_skips }))
  points = List.filled(2_500, Point { t: 0, x: 670, y: 150 })
  reply = tasks.cancel_when(
    () => calls.answer(:points(Points { journey: "van", points })),
    () => keep_asking_for_the_map(map),
  )
  expect reply is :update(_)
  expect MapReplies.count() >= 2_500 / points_per_turn
}
