# Notes

## Open questions
- **What if the possibilities never agree?** A vehicle that's parked on a two-way street could be
  facing either way for hours. SPEC.md confirms a stretch only on agreement, and a server can't hold
  an unlimited backlog. So when the provisional route would pass 256 steps, the possibilities that
  disagree with its oldest steps stop surviving, and the rest then agree.
- **Which streets?** SPEC.md names no map, so the server has one made-up town. Positions are whole
  meters east and north, and times are whole seconds.

## Rules that must always hold
1. A stretch that I was told is confirmed is never revised.
2. Each street of my route begins where the one before it ended, or I'm told of a break.
3. My route never goes the wrong way along a one-way street.
4. I get the same final route however I split my points into messages.
5. A stretch is confirmed as soon as all the surviving possibilities agree on it, and no sooner.
6. My final route is the best one by closeness and plausible travel, and accounts for each of my
   points once.
7. Other journeys, on my connection or another, never change my answers.

## Other rules
- Rule 6's "best" can give way once the limit of 256 provisional steps has dropped a possibility.
- A point whose time is earlier than the last matched point's causes a break, and is matched after
  it. Equal times are fine. A stray's time is ignored.
- A stray doesn't break the route by itself. The drive is judged between the points around it.
- A wild reading that lands near some other street is matched there, with a detour or breaks.
- A route begins and ends partway along its first and last blocks. Where a block is followed by its
  own reverse and then a match, the vehicle turned around without driving on to the junction.
- A journey ends with its connection, and can't be resumed. Its name can be used again once it has
  finished.
- A refused `open` leaves the journey that already has that name as it was.
- An unknown field or a fractional number makes a line a bad request, which ends all of the
  connection's journeys.
- A connection that's silent for a minute, or open during a shutdown, gets a `goodbye` and is closed,
  even if it has open journeys.
