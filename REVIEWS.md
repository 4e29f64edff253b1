# Reviews

The owner has decided on the gaps below. A bad value, a resent point, a worthless reading and a long
wait now have the rules in README.md, and the rest are accepted.

## 2027-01-08, at 0b59650 (precise matches)

**No bug found.** Every answer agreed with SPEC.md, README.md and NOTES.md. I tried these on the
built server:

- 3,377 random journeys against a separate model, with skips, stops, odd accuracies, wild readings,
  extreme numbers and random splits, each both precise and not. Strays, places and splits all
  agreed, and each route of up to 256 steps was the cheapest. The ticket's six cases pass.
- Some 50 odd lines: wrong types, repeated fields, odd names, deep nesting and the size limits.
- A stranger's `finish`, a second `open`, 40 clients at once, 2,000 requests and then a half close,
  a full server, a silent minute, a shutdown during a request, and a restart.
- Full lines (0.3 s at most), 100 heavy journeys (35 MB), a million points in one journey (no
  growth), and the demo with 100 journeys on 63 seeds.

### For the owner to decide

These follow the written rules, but could hurt a user. The worst are first. Points are (t, x, y).

1. **A precise walker can freeze, even with perfect readings.** Send (i, 69 - i, 0) for i from 0 to
   8. The ticket's rule gives x = 69, 68, … 61, but all nine matches are at 69. The last is 8 meters
   off, where its spot is only 4. The same walk eastward is exact. The route faces east until a
   second spot says otherwise, so rule 8 takes each step for a step back. Walking on mends it, but
   stopping doesn't. Of 300 perfect walks at 1.4 m/s, 109 departed from the ticket's rule at some
   time in their first eight points. This bears on NOTES.md's open question, which blames only
   noise, as README.md does.
2. **One poor reading holds back the good ones after it,** by the same rule. Send a precise journey
   with `max_skips` 1 the points (0, 61, 0), (1, 100, 0) with an `accuracy` of 50, (2, 62, 0),
   (3, 63, 0), (4, 64, 0) and (5, 65, 0). The last four matches are at x = 70, where the ticket's
   rule gives 62 to 65.
3. **A walk there and back is taken for a stop.** Send (i, 380, |60 - i| - 60) for i from 0 to 120,
   which goes 60 meters down Ferry Pier and returns. The route never returns. The last 71 precise
   matches are at (380, -50), and end 50 meters from a perfect reading. README.md warns of this for
   "a short, slow drive", but it also hits the walks that `precise` is for.
4. **A long wait confirms a guess, and no reply says so.** Send 256 points at (95, 0), one a second,
   and then drive west at 10 m/s. The route has Harbor Road eastward, and then a U-turn that never
   happened. After 255 points it's right. NOTES.md's case at (815, 375) gives a wrong street, and a
   false break too.
5. **Skips can erase real travel.** With `max_skips` 1, (0, 15, 0), (30, 65, 0), (60, 190, 113),
   (90, 195, 0), (120, 235, 0) loses its drive around the block. With 2, a ferry ride that ends two
   points after landing never lands.
6. **A small slip ends all of a connection's journeys,** and they can't be resumed. An `accuracy` of
   4.5, a blank line or a minute's silence does it. Receivers often give a fractional accuracy.
7. **A message that's sent twice can invent a break.** Sending (0, 21, 0), (1, 31, 0) twice gives
   Harbor Road, a break, and Harbor Road again. One time far in the future makes a break as well.
8. **Eight nearly idle clients lock out all others** on a server with a gigabyte. There's no
   sign-in, so anyone who can reach it can do that.

## 2027-01-08, at 292e29d (a second look, where the first didn't)

**No bug found.** I tried these on the built server and demo:

- The build from before `precise`, on 2,000 interleaved journeys without it. All 30,314 replies were
  the same to the byte, and about as fast. README.md's sample replies are exact too.
- Routes against where the traveler really went: all 1,920 five-block trips that have no U-turn,
  with a perfect reading each second, at 1.4, 10 and 39 m/s. None got a wrong block or a break,
  though 3% to 7% lost their first or last half block. Trips of my own gave about the rates under
  "Skips" and "Stops", or better. I didn't measure the column "Without the rule".
- The demo with 100 journeys on 3,000 seeds: each van had a skip, and only the ferry had a break. In
  eight pictures, read as XML, each line follows a legal direction of a street, and the solid lines
  and the crosses agree with the server. A full, silent or missing server, or a bad path for the
  picture, gives an error.
- Awkward clients: 500,000 requests sent ahead, a bad line behind 500 unread replies (none was
  lost), a byte at a time, 300 resets in mid-request (no connection's room was lost), and one that
  never reads (dropped after a minute). A flood held up another client on its core by 25 ms at most.
- Replies of 2 MB on a connection that also has 99 heavy journeys (41 MB in all).

### For the owner to decide

These follow the written rules too, and add to the list above. The worst are first.

1. **A steady, slow walker freezes at a corner, even going straight on.** Send a precise journey
   (i, 100 + i, 0) for i from 0 to 70, one point to a message. The latest match waits at x = 130 for
   30 seconds, and then jumps to 161. At 1.2 m/s it's the same, and at 1.3 it waits only 4 seconds.
   Walking on mends the route, but finishing doesn't. With just every fifth point, up to i = 75, the
   final route never enters the next block, and ends 45 meters from a perfect reading. README.md
   warns of "a short, slow drive", but this walker never stops or turns, and such jerks are what
   `precise` was meant to end.
2. **Walking against a one-way street can invent a lap, with no break to warn of it.** Send
   (10 × i, 120 - 10 × i, 110) for i from 0 to 11, which is 110 meters west along Baker Street. The
   route goes by Mill Lane, Market Street and West Street, over 400 meters in ten seconds, even with
   `max_skips` 3. A point each second gives a break instead. The ticket is about walks, but every
   journey is held to a vehicle's rules.
3. **A reading that says it's worthless is still believed.** With `max_skips` 3, send (0, 0, 15),
   (10, 0, 25), (20, 0, 225) with an `accuracy` of 5000, (30, 0, 45) and (40, 0, 55). Nothing is
   skipped, and a walk of 40 meters becomes one of 390, with a U-turn. It's the same route as with
   an `accuracy` of 10, so a client has to drop such readings itself.
4. **The speed limit's extra second is given again for each point.** Send (0, 0, 5 + 30 × i) for i
   from 0 to 10. The route covers 300 meters within one second, with no break. Its first and last
   points alone do get a break.
