# Notes

## Open questions
- **What if the possibilities never agree?** A vehicle that's parked on a two-way street could be
  facing either way for hours. SPEC.md confirms a stretch only on agreement, and a server can't hold
  an unlimited backlog. So when the provisional route would pass 256 steps, the possibilities that
  disagree with its oldest steps stop surviving, and the rest then agree.
- **Which streets?** SPEC.md names no map, so the server has one made-up town. Positions are whole
  meters east and north, and times are whole seconds.

## Rules that must always hold
1. A stretch that I was told is confirmed is never revised.
2. Each street of my route begins where the one before it ended, or I'm told of a break.
3. My route never goes the wrong way along a one-way street.
4. I get the same final route however I split my points into messages.
5. A stretch is confirmed as soon as all the surviving possibilities agree on it, and no sooner.
6. My final route is the best one by closeness and plausible travel, and accounts for each of my
   points once.
7. Other journeys, on my connection or another, never change my answers.
