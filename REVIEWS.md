# Reviews

## 2027-01-08, at 0b59650 (precise matches)

**No bug found.** Every answer agreed with SPEC.md, README.md and NOTES.md. I tried these on the
built server:

- 3,377 random journeys against a separate model, with skips, stops, odd accuracies, wild readings,
  extreme numbers and random splits, each both precise and not. Strays, places and splits all
  agreed, and each route of up to 256 steps was the cheapest. The ticket's six cases pass.
- Some 50 odd lines: wrong types, repeated fields, odd names, deep nesting and the size limits.
- A stranger's `finish`, a second `open`, 40 clients at once, 2,000 requests and then a half close,
  a full server, a silent minute, a shutdown during a request, and a restart.
- Full lines (0.3 s at most), 100 heavy journeys (35 MB), a million points in one journey (no
  growth), and the demo with 100 journeys on 63 seeds.

### For the owner to decide

These follow the written rules, but could hurt a user. The worst are first. Points are (t, x, y).

1. **A precise walker can freeze, even with perfect readings.** Send (i, 69 - i, 0) for i from 0 to
   8. The ticket's rule gives x = 69, 68, … 61, but all nine matches are at 69. The last is 8 meters
   off, where its spot is only 4. The same walk eastward is exact. The route faces east until a
   second spot says otherwise, so rule 8 takes each step for a step back. Walking on mends it, but
   stopping doesn't. Of 300 perfect walks at 1.4 m/s, 109 departed from the ticket's rule at some
   time in their first eight points. This bears on NOTES.md's open question, which blames only
   noise, as README.md does.
2. **One poor reading holds back the good ones after it,** by the same rule. Send a precise journey
   with `max_skips` 1 the points (0, 61, 0), (1, 100, 0) with an `accuracy` of 50, (2, 62, 0),
   (3, 63, 0), (4, 64, 0) and (5, 65, 0). The last four matches are at x = 70, where the ticket's
   rule gives 62 to 65.
3. **A walk there and back is taken for a stop.** Send (i, 380, |60 - i| - 60) for i from 0 to 120,
   which goes 60 meters down Ferry Pier and returns. The route never returns. The last 71 precise
   matches are at (380, -50), and end 50 meters from a perfect reading. README.md warns of this for
   "a short, slow drive", but it also hits the walks that `precise` is for.
4. **A long wait confirms a guess, and no reply says so.** Send 256 points at (95, 0), one a second,
   and then drive west at 10 m/s. The route has Harbor Road eastward, and then a U-turn that never
   happened. After 255 points it's right. NOTES.md's case at (815, 375) gives a wrong street, and a
   false break too.
5. **Skips can erase real travel.** With `max_skips` 1, (0, 15, 0), (30, 65, 0), (60, 190, 113),
   (90, 195, 0), (120, 235, 0) loses its drive around the block. With 2, a ferry ride that ends two
   points after landing never lands.
6. **A small slip ends all of a connection's journeys,** and they can't be resumed. An `accuracy` of
   4.5, a blank line or a minute's silence does it. Receivers often give a fractional accuracy.
7. **A message that's sent twice can invent a break.** Sending (0, 21, 0), (1, 31, 0) twice gives
   Harbor Road, a break, and Harbor Road again. One time far in the future makes a break as well.
8. **Eight nearly idle clients lock out all others** on a server with a gigabyte. There's no
   sign-in, so anyone who can reach it can do that.
