# Snapping tracks to streets

This is a TCP server that turns wobbly location readings into sensible street routes. It's a
demonstration, so its streets are those of one made-up town. You send it a journey's points as they
come, and it tells you which streets the journey took. Many journeys can share one connection.

For each journey, the server keeps several possible routes with the Viterbi algorithm. It sends the
best as provisional, and confirms a stretch once all of them agree on it. A confirmed stretch is
never revised. "Limits" says where the routes can be wrong, and the last section says what's proved.

## Running it

Build the server and start it:

    stet build
    tmp/main --listen 127.0.0.1:7070

It prints `listening on 127.0.0.1:7070`. Leave it running, and use another terminal for the rest.

### Sending a track of your own

A client writes lines of JSON, and reads a line for each. These commands need bash. They open a
journey, send it two points that are eight seconds apart, and finish it:

    exec 3<>/dev/tcp/127.0.0.1/7070
    printf '%s\n' >&3 \
      '{"type":"open","journey":"mine"}' \
      '{"type":"points","journey":"mine","points":[{"t":0,"x":84,"y":6},{"t":8,"x":137,"y":46}]}' \
      '{"type":"finish","journey":"mine"}'
    head -n 3 <&3
    exec 3>&-

They print the three replies:

    {"type":"opened","journey":"mine"}
    {"type":"update","journey":"mine","confirmed":[{"type":"street","name":"Harbor Road","from":{"x":0,"y":0},"to":{"x":130,"y":0}},{"type":"match","point":0,"at":{"x":85,"y":0}}],"provisional":[{"type":"street","name":"Mill Lane","from":{"x":130,"y":0},"to":{"x":130,"y":110}},{"type":"match","point":1,"at":{"x":130,"y":45}}],"strays":[]}
    {"type":"finished","journey":"mine","confirmed":[{"type":"street","name":"Mill Lane","from":{"x":130,"y":0},"to":{"x":130,"y":110}},{"type":"match","point":1,"at":{"x":130,"y":45}}]}

So the journey went along Harbor Road and turned up Mill Lane, which was only provisional until the
finish. Your own points have to be near the town's streets. Those are listed in src/town.stet, and
in the reply to `{"type":"map"}`.

### Watching the demo

The demo makes up a ferry ride and three vans' journeys, and plays them over one connection:

    stet build src/demo.stet -o tmp/demo
    tmp/demo --server 127.0.0.1:7070 --picture tmp/journeys.svg

What it prints begins with these lines:

    ferry confirmed: Market Street
    van-1 confirmed: Park Road
    van-2 confirmed: West Street
    van-3 confirmed: Market Street
    ferry confirmed: The Circus (then perhaps South Parade)

Each van has a wild reading, which gets a line such as `van-1 skipped point 16, at (175, 470)`. Open
the picture in a browser to watch the routes grow, and the skipped readings be crossed out.
`--journeys` and `--seed` make up other journeys. If the server says `goodbye`, the demo exits with
1, after a line on standard error such as `error: the server hung up: the server is full`.

## The protocol

Each message is one line of JSON, and each request gets one reply, in order. You needn't wait for a
reply before you send more, but keep reading while you do.

| Request's `type` | Its other fields | Reply |
|-|-|-|
| `map` | | `map`, with the town's `streets` |
| `open` | `journey`, a name of your choice, and optionally `max_skips` and `precise` | `opened` |
| `points` | `journey`, `points` | `update`, with `confirmed`, `provisional`, `strays` and sometimes `forced` |
| `finish` | `journey` | `finished`, whose `confirmed` is the rest of the route |

A point has a time `t` in whole seconds, and `x` and `y` in whole meters east and north. It may have
an `accuracy` too. A journey's points are numbered from 0. `strays` lists those that are left out,
as "Strays" below describes.

A route is a list of steps. Add each reply's `confirmed` steps to those that you have. The
`provisional` ones come after them, and each update replaces the last one's.

- `street`: the vehicle drives along one block, in the direction `from` one corner `to` the next.
- `match`: it was `at` this position on that block for the given `point`. That's one of the spots
  described below, unless the journey is precise.
- `skip`: the route doesn't believe the given `point`, which only happens with `max_skips`.
- `break`: the scoring below finds no plausible drive to what follows, so the route starts again.

This van takes the ferry:

    > {"type":"open","journey":"van"}
    < {"type":"opened","journey":"van"}
    > {"type":"points","journey":"van","points":[{"t":0,"x":376,"y":-24}]}
    < {"type":"update","journey":"van","confirmed":[],"provisional":[{"type":"street","name":"Ferry Pier","from":{"x":380,"y":10},"to":{"x":380,"y":-60}},{"type":"match","point":0,"at":{"x":380,"y":-25}}],"strays":[]}
    > {"type":"points","journey":"van","points":[{"t":4,"x":383,"y":-56},{"t":20,"x":420,"y":-150},{"t":40,"x":455,"y":-244}]}
    < {"type":"update","journey":"van","confirmed":[{"type":"street","name":"Ferry Pier","from":{"x":380,"y":10},"to":{"x":380,"y":-60}},{"type":"match","point":0,"at":{"x":380,"y":-25}},{"type":"match","point":1,"at":{"x":380,"y":-55}},{"type":"break"}],"provisional":[{"type":"street","name":"Island Pier","from":{"x":460,"y":-230},"to":{"x":460,"y":-280}},{"type":"match","point":3,"at":{"x":460,"y":-245}}],"strays":[2]}
    > {"type":"finish","journey":"van"}
    < {"type":"finished","journey":"van","confirmed":[{"type":"street","name":"Island Pier","from":{"x":460,"y":-230},"to":{"x":460,"y":-280}},{"type":"match","point":3,"at":{"x":460,"y":-245}}]}

A request may be `refused`, with the `reason` `bad_request`, `already_open`, `not_open` or
`too_many_journeys`. It then changes nothing, none of its points gets a number, and the connection
carries on.

`bad_request` is for a JSON object that has a good `journey` name and a `type` of `open`, `points`
or `finish`, but is wrong in some other way. It comes ahead of the other reasons, and it alone has a
`detail`, which says what's wrong:

    > {"type":"points","journey":"van","points":[{"t":0,"x":25,"y":0,"accuracy":4.5}]}
    < {"type":"refused","journey":"van","reason":"bad_request","detail":"\"points[0].accuracy\": must be a whole number"}

Any other line that isn't a request gets a `goodbye` with a `reason`, and the connection closes. One
that repeats a field, or nests too deeply to read, may get either reply.

### Strays

A stray gets a number, and changes nothing else in its journey. A point is a stray if:

- It has no street nearby, which means no spot within 50 meters.
- Its `accuracy` is over 100.
- It's resent. That is, it has the `t`, `x` and `y` of one of its journey's last 60 points that
  weren't strays, and its time is earlier than that of the last of those. Its `accuracy` makes no
  difference to that. So a copy of the latest point isn't a stray.

### Forced updates

At most 256 steps are provisional. When a long tie would pass that, as it can while a vehicle is
parked, the routes that dispute the best one's oldest steps are dropped. No point is refused for
that, but what's then confirmed is a guess, which may be right or wrong.

An update has `"forced":true` if that limit dropped a surviving route at any of its message's
points. Otherwise the field is left out, and no other reply has it. If none of a journey's updates
was forced, its final route is the cheapest.

### Precise matches

`precise` is true or false, and false if it's left out. Any other value, even null, is a bad
request. In a precise journey, each match's `at` slides along its block, from its spot toward its
point's reading.

- A block that's L meters long, rounded down, has L + 1 **places**, evenly spaced from its `from`
  corner to its `to` corner, both included. Each is rounded to the nearest whole meters, with halves
  going east or north.
- Of the block's places that are within 5 meters of the match's spot, in a straight line, `at` is
  the one nearest the reading. Exactly 5 counts as within.
- Of two that are equally near, it's the one that comes first from the `from` corner.
- Matches never move backward along a block. So places that are behind the last match are left out,
  unless a street or a break has come since.

This goes for provisional and confirmed matches alike, whatever the point's `accuracy`. Routes are
still priced, chosen and confirmed by their spots, so nothing else in a reply changes.

Without `precise`, all three of this walker's matches would be at the spot (25, 0):

    > {"type":"open","journey":"walk","precise":true}
    < {"type":"opened","journey":"walk"}
    > {"type":"points","journey":"walk","points":[{"t":0,"x":21,"y":3},{"t":1,"x":23,"y":-2},{"t":2,"x":26,"y":4}]}
    < {"type":"update","journey":"walk","confirmed":[],"provisional":[{"type":"street","name":"Harbor Road","from":{"x":0,"y":0},"to":{"x":130,"y":0}},{"type":"match","point":0,"at":{"x":21,"y":0}},{"type":"match","point":1,"at":{"x":23,"y":0}},{"type":"match","point":2,"at":{"x":26,"y":0}}],"strays":[]}

If the next reading were (24, 0), its match would wait at (26, 0).

## Scoring

Streets have a spot about every 10 meters, in each legal direction. A point can be matched to any
spot within 50 meters, and the route with the lowest total cost wins.

| For | Cost |
|-|-|
| A point that's d meters from its spot | d², scaled by its accuracy |
| A standing point that stays, and is n meters from the nearest spot of any street | d² or n² + 10, whichever is less, with both squares scaled |
| Staying still, or driving on along the same block | 0 |
| Driving to another block, or around to the same one | 300, and 10 for each meter more than a straight line |
| A U-turn between two matches on the same two-way block | 1,500 |
| A skip | 2,000 |
| A break | 10,000 |

A drive can't be faster than 40 meters a second, allowing one second more than the points' times
say. It's chosen over a break that would cost the same. A drive to another block, or around to the
same one, goes to the end of its block and takes the shortest legal way from there. So it can only
turn around at a junction, where that costs no more than the detour.

### Accuracy

A point's `accuracy` is a whole number of meters. From 1 to 4 counts as 5, and 51 to 100 as 50. If
it's left out, null, zero or negative, it counts as 10. Over 100 makes the point a stray.

With an accuracy of a, a square d² is scaled to 100 × d² / a², rounded down. So 20 meters off costs
1,600 at an accuracy of 5, 400 at 10, and 16 at 50. Accuracy changes no other price, nor the 50
meters for a match, nor the 25 for standing.

### Skips

`max_skips` is a whole number from 0 to 3, and 0 if it's left out. Any other value, even null, is a
bad request. The journey's route may skip a point instead of matching it, but never more than that
many in a row.

- Only a match ends a row. A route may begin or end with skips, or have nothing else.
- A stray is never skipped, and neither adds to a row nor ends one.
- A skip comes straight after the match or skip before it, ahead of any street or break that leads
  to the next match.
- A drive or a break is judged between the matches on either side, by those two points' times.
- A skip is provisional or confirmed like any other step, and counts toward the limit of 256
  provisional steps. Later points can take back a provisional one.

This van's second reading jumps to Baker Street, which would otherwise take two breaks:

    > {"type":"open","journey":"van","max_skips":1}
    < {"type":"opened","journey":"van"}
    > {"type":"points","journey":"van","points":[{"t":0,"x":85,"y":0},{"t":1,"x":65,"y":110},{"t":2,"x":105,"y":8,"accuracy":20}]}
    < {"type":"update","journey":"van","confirmed":[],"provisional":[{"type":"street","name":"Harbor Road","from":{"x":0,"y":0},"to":{"x":130,"y":0}},{"type":"match","point":0,"at":{"x":85,"y":0}},{"type":"skip","point":1},{"type":"match","point":2,"at":{"x":105,"y":0}}],"strays":[]}

This is how many made-up trips went wrong, with a point a second. Unless a row says otherwise, they
have 10 meters of noise.

| Trouble | Harm | No skips | `max_skips` 1 |
|-|-|-|-|
| One reading 80 to 200 meters off | a break | 50% | 0% |
| Two points swapped | a break | 100% | 0% |
| 20 meters of noise | a false U-turn | 50% | 21% |
| The same, with an `accuracy` of 20 | a false U-turn | 30% | 8% |

### Stops

A point is **standing** if any of its journey's last 60 points before it is both within 25 meters of
it and at least 20 seconds earlier. That goes by the readings, and not their spots. Strays don't
count among the 60, but skipped points do. Messages, confirmations and breaks make no difference.

A point **stays** if it's matched to the very spot of the match before it, with nothing but skips
between them. So a standing vehicle's readings can wander at little cost, and it may still move on.

This is how many made-up trips got a false U-turn, with one stop, a point a second and 10 meters of
noise. Drifting noise keeps 95% of its error from one second to the next.

| Stop | Noise | Without the rule | With it |
|-|-|-|-|
| 4 minutes | fresh each second | 19% | 0.1% |
| 10 minutes | fresh each second | 58% | 5% |
| 1 hour | fresh each second | 88% | 17% |
| 1 minute | drifting | 26% | 7% |
| 10 minutes | drifting | 95% | 29% |

## Limits

### What a tracker has to do

- It has to round its fractions. One number with a decimal point or an exponent, even `3.0`, gets
  its whole message refused.
- It has to send something within each minute, and a `points` request with no points will do. A
  connection that's silent for a minute gets a `goodbye` and is closed, even if it has open
  journeys.
- It has to keep its connection. A journey ends with its connection, and can't be resumed.
- It may send 64 KiB in a line, use 64 bytes in a name, and have 100 journeys open on a connection.
- It should resend no more than 60 points at once. A longer resend is believed, and can make a
  break.

### The server

- It knows one made-up town, has no sign-in or encryption, and saves nothing. A shutdown gives each
  connection a `goodbye`, and ends its journeys.
- It takes one connection for each 128 MB of memory, and tells any further client that it's full. A
  nearly idle connection takes as much room as a busy one, so eight can fill a gigabyte.

### Any route

- Walkers are held to a vehicle's rules. So walking against a one-way street can invent a lap around
  the block, with no break to warn of it.
- The speed limit's extra second is given again for each point. Eleven points that have the same
  time can cover 300 meters with no break.
- A vehicle that turns around in mid-block, and leaves the block before its next point, is judged as
  if it had driven to the far end. That can invent blocks or, at high speed, cause a break.
- A wild reading that lands near some other street is matched there, with a detour or breaks, unless
  the journey may skip it and that's cheaper.

### Stops and slow travel

- Steady travel at 1.2 meters a second or less counts as a stop. So does a walk there and back, or
  any other return to a place after 20 seconds and within 60 points. A match can then wait at a
  corner, a real turn or a few meters up a side street can be missed, and the route can end about 50
  meters short.
- The rule for stops doesn't help in a stop's first 20 seconds. At four points a second or more it
  doesn't help at all, since 60 points then span less than 20 seconds.
- Each point that stays can pay 10 extra, which adds up. Readings that settle behind a vehicle for
  over 300 points outweigh two U-turns.
- A reading that's over 25 meters from all the earlier ones pays in full, and one that's over 50
  from the vehicle's spot can't be matched there.
- Rival routes stay close in cost, so a stop's matches can be slow to be confirmed. In a long one, a
  forced update can confirm the wrong spot or street, and a U-turn or a break that never happened
  may follow. Park for 300 points at (815, 375), between Station Road and Depot Lane, and then drive
  down Depot Lane: Station Road is confirmed. After 200 points, the route is just Depot Lane.

### Journeys that may skip

- With points 30 seconds apart, a skip can cut a real detour. If a van drives around a block and has
  only one reading there, skipping that is cheaper than the drive.
- Skips can drop a journey's few points before or after a real break, since even three cost less
  than a break. With `max_skips` 2, a ferry ride that ends two points after landing never lands.
- A U-turn costs less than a skip. So a wild reading that a vehicle had time to drive to can still
  be matched, with a false U-turn.
- Confirmations come a few points later, and with `max_skips` 3 a point takes two or three times the
  work.

### Precise journeys

- `precise` only helps with good readings. On made-up walks with 3 meters of noise, its matches
  averaged 2.1 meters from the truth, against 2.9 without it. With 10 meters of noise, it was 9.1
  against 7.5.
- A precise match never moves backward, so it can stay put after one poor reading that's ahead of
  the traveler. Noise makes a slow journey pause now and then, and a stopped one creeps up to 5
  meters past its spot.
- It can also stay put while the route faces the wrong way, even with perfect readings. A walk west
  from (69, 0) to (61, 0) has all of its matches at (69, 0), because the route faces east until a
  second spot says otherwise.
- A precise match can be 5 meters from its spot, so a speed that's worked out from two of them can
  be over the speed limit.

## What's proved, and what's tested

You can rely on these, which are proved for any points that you send:

- What's confirmed is never revised.
- Your route's streets join up, in legal directions, unless it shows a break.
- Each of your points is matched, skipped or listed as a stray, exactly once.
- You get the same route however you split your points into messages.
- Unless an update said `forced`, your final route is the cheapest at the prices under "Scoring".
- A request changes no journey but its own, and a refused one changes none.

The cheapest route needn't be the one that was really taken, and how good the routes are is only
tested. It's also only tested that requests are read correctly, that connections don't affect each
other, and that journeys fit in memory. The proofs assume that memory and time don't run out.

`stet prove --thorough` checks the proofs, and `stet test --thorough --scripts` runs the tests. The
rest of this section gives the details.

### Proved of the replies

These hold on a connection, for any map and any requests (src/calls.stet, src/replies.stet,
src/promises.stet and src/precise_promises.stet):

- An update's confirmed steps are just those that come after the ones already sent, so none is
  revised or repeated. Its provisional steps, or a `finished` reply's, are the rest of the best
  route.
- In the whole route, confirmed and provisional, each block starts where the one before ended,
  unless there's a break. Each is a block of the street that it names, and none goes against a
  one-way street.
- That route matches or skips each point that isn't a stray, once, in order and by its own number.
  Each stray is listed in the reply to the message that brought it. The strays are just those under
  "Strays", and any point with a coordinate beyond 1,000 km, where maps end.
- It never has more skips without a match between them than the `open` allowed. Each skip comes
  straight after a match or a skip, or begins the route.
- The same points, `max_skips` and `precise` give the same confirmed and provisional steps, however
  the points were split.
- An update is `forced` just when the limit of 256 dropped a route at one of its points. If none of
  a journey's was, its final route is the cheapest that its points and `max_skips` allow, at the
  prices above. Those include accuracy and standing (src/prices.stet and src/bills.stet).
- `precise` changes nothing but the `at` of matches. Without it, each match is at its spot.
- With it, each match is at a place on its block, within 5 meters of its spot, and never behind the
  match before it on that block. Of those places it's the nearest to its own reading, and in a tie
  the first (src/precise_spec.stet). "Behind" goes by the route's direction, which may not be the
  traveler's.
- Between requests, a precise journey keeps at most 256 extra readings.
- A request changes no journey but the one that it names, and a refused one changes none. One that
  isn't a bad request is refused in just the other three cases above.
- Each request is answered once, with one line of JSON, before the next is read. The server only
  hangs up after a bad line in which it finds no journey to refuse, or when reading or sending fails
  (src/talk.stet and src/protocol.stet). A minute's silence or a shutdown counts as a failure to
  read, even if journeys are open.

### Proved of the matcher

These hold of the matcher, whose steps those replies show (src/journey.stet, src/strays.stet and
src/viterbi.stet):

- The steps that are confirmed are exactly those that all of the surviving routes begin with.
- A stray leaves the surviving routes, their costs and the last 60 points as they were.
- After a point that isn't a stray, a route survives for each spot near it, and so does each earlier
  route that may skip it. Only the limit in the next rule drops any of those.
- At most 256 steps are provisional. The best route's older steps are confirmed even if it's tied
  with another, and the routes that disagree with them are dropped.
- Each surviving route is stored, with no loss, as at most 256 choices of a match or a skip
  (src/trail.stet).
- Every drive from one spot to the next is within the speed limit and takes the shortest legal way
  from the end of its first block, and matches never move backward along a block. That goes by the
  matches' spots.
- The map has each block in each of its legal directions, with the right length. Streets meet where
  they share a corner, and a way is found whenever there is one (src/streets.stet and
  src/ways.stet).
- In each legal direction, no part of a block is more than 5 meters along it from a spot. Rounding
  moves a spot by at most 2 meters in each coordinate.
- Matching always ends, and working out a reply never panics, unless a journey passes 2^48 points.

### Where the proofs stop

A connection that passes its limit on memory or time is ended with its journeys, and gets no
`goodbye`. Its limit on memory is proved to be no more than is set aside for it. Some claims, such
as the one about splitting, run parts of the matcher again, and they assume that those parts return.

Building the map isn't proved to succeed, but the town's is built before the server listens. There,
and in the code that reads and writes a connection, what isn't proved safe is checked at run time. A
failure on a connection would end only that one.

### Only tested

These have tests, and no proofs:

- That spots are evenly spread and never on a junction, and that the town's streets join up.
- That strays only renumber the rest of a route, since a point's number affects nothing else
  (src/strays.tests).
- That a drive wins a tie with a break. Nothing fixes which of two other equally cheap routes wins,
  except that it's the same each time.
- How good routes are. On made-up trips with 10 meters of noise and a point every 1 or 3 seconds,
  98% of the blocks are right, and on average fewer than five points are waiting to be confirmed.
  Those trips never stop or turn around. On others, at least 90% of one-minute and ten-minute stops
  add no wrong block. The demo's vans skip their wild readings. The tables under "Skips" and "Stops"
  were measured once, on 300 to 1,000 trips a row, and aren't tests. Nor are the figures for walks
  under "Precise journeys".
- Which lines count as requests, including the values of `max_skips` and `precise`, the names in the
  JSON, and the goodbyes. So are which bad lines are refused instead, and their `detail`.
- That connections don't affect each other. They share only the map, which can't change, and tests
  have several clients act at once.
- That long requests don't hold up other clients. A request offers its core to the others after
  every 64 points, or as few as 16 if it may skip (src/turns.tests and test/turns.stet).
- That the server lets in only the connections that it has memory for, and that 100 journeys fit in
  a connection's 64 MiB. A route's choices take a kilobyte at most. No place in town is near more
  than 54 spots, so with three skips a journey has at most 216 routes, though no claim says so. The
  heaviest 100 that we know take about 35 MB (test/memory.stet).
- The limits on lines and names, the shutdown, the largest requests and the demo.

Two proved rules are tested as well. A plain model checks the cheapest route, on random maps that
include long detours (src/model.tests). Another works out a precise journey's replies from those of
one that isn't (src/slider.tests).
