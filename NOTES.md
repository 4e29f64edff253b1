# Notes

## Open questions
None.

## Rules that must always hold
1. A stretch that I was told is confirmed is never revised.
2. Each street of my route begins where the one before it ended, or I'm told of a break.
3. My route never goes the wrong way along a one-way street.
4. I get the same final route however I split my points into messages.
5. A stretch is confirmed as soon as all the surviving possibilities agree on it, and no sooner.
6. If none of my journey's updates said `forced`, my final route is the cheapest at README.md's
   prices.
7. Other journeys, on my connection or another, never change my answers.
8. My matches never move backward along a block, even with skips between them.
9. Each of my points is matched, skipped or listed as a stray, exactly once. A stray changes nothing
   in my route but the numbers of later points.
10. I never get more skips in a row than I allowed. Only a match ends a row.
11. Each match is at its spot, unless my journey is precise. Then it's at a place on its block,
    within 5 meters of its spot. Of those that rule 8 allows, it's the nearest to my reading, and in
    a tie the first on the block. `precise` changes nothing else.
12. A refused request changes no journey, even the one that it names, and my connection carries on.

## Other rules
- When the provisional route would pass 256 steps, the possibilities that disagree with its oldest
  steps stop surviving, and the rest then agree. No point is refused for that, but after a long tie
  it can confirm the wrong street. Park for 300 points at (815, 375), between Station Road and Depot
  Lane, and then drive down Depot Lane: Station Road is confirmed. After 200, it's just Depot Lane.
- `forced` only says that a route was dropped. The one that's confirmed may still be right.
- A vehicle that turns around in mid-block and leaves the block before its next point is judged as
  if it had driven to the far end. That can invent blocks or, at high speed, cause a break.
- Matching a point whose time is earlier than the last matched point's takes a break. Equal times
  are fine. A skipped point's time only matters for standing and resends, where it counts as a
  matched point's does.
- A wild reading that lands near some other street is matched there, with a detour or breaks, unless
  the journey may skip it and that's cheaper.
- A route begins and ends partway along its first and last blocks, though a precise match can be
  right on a corner. Where the only step between two matches is the reverse of the first one's
  block, the vehicle turned around somewhere on that block. Any other block is driven to its end
  before the next is entered, unless there's a break.
- A journey ends with its connection, and can't be resumed. Its name can be used again once it has
  finished.
- A nearly idle connection takes as much room as a busy one, so eight of them can fill a server that
  has a gigabyte.
- An unknown field, or a number with a point or an exponent (even `3.0`), makes a line a bad
  request. Its `detail` tells of just one fault, even if it has several.
- A last line that has no line ending gets no reply.
- A connection that's silent for a minute, or open during a shutdown, gets a `goodbye` and is
  closed, even if it has open journeys.
