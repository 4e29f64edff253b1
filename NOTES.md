# Notes

## Open questions
None.

## Rules that must always hold
1. A stretch that I was told is confirmed is never revised.
2. Each street of my route begins where the one before it ended, or I'm told of a break.
3. My route never goes the wrong way along a one-way street.
4. I get the same final route however I split my points into messages.
5. A stretch is confirmed as soon as all the surviving possibilities agree on it, and no sooner.
6. If none of my journey's updates said `forced`, my final route is the cheapest at README.md's
   prices.
7. Other journeys, on my connection or another, never change my answers.
8. My matches never move backward along a block, even with skips between them.
9. Each of my points is matched, skipped or listed as a stray, exactly once. A stray changes nothing
   in my route but the numbers of later points.
10. I never get more skips in a row than I allowed. Only a match ends a row.
11. Each match is at its spot, unless my journey is precise. Then it's at a place on its block,
    within 5 meters of its spot. Of those that rule 8 allows, it's the nearest to my reading, and in
    a tie the first on the block. `precise` changes nothing else.
12. A refused request changes no journey, even the one that it names, and my connection carries on.

## Other rules
- Matching a point whose time is earlier than the last matched point's takes a break. Equal times
  are fine. A skipped point's time only matters for standing and resends, where it counts as a
  matched point's does.
- A route begins and ends partway along its first and last blocks, though a precise match can be
  right on a corner. Where the only step between two matches is the reverse of the first one's
  block, the vehicle turned around somewhere on that block. Any other block is driven to its end
  before the next is entered, unless there's a break.
- A journey's name can be used again once it has finished.
- An unknown field makes a line a bad request. A bad request's `detail` tells of just one fault,
  even if it has several.
- A last line that has no line ending gets no reply.
