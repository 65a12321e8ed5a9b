# Notes

## Open questions about the spec
- **When are two placements distinct?** Here, when the side, the turn or the shift differs. So a
  symmetric bracket is listed once for each way round, even over the same plate holes, since its
  body may only fit one way.
- **Which sizes are compatible?** Here, equal diameters, unless the user allows a difference with
  `--tolerance`.
- **Does a new hole that only touches an existing one break into it?** Here it does, since no wall
  would be left between them.
- **Are three decimal places enough to drill from?** Walls are judged at the exact position. A hole
  that's drilled at its "about" position may be off by about 0.0007, and lose a thinner wall.

## Rules that must always hold
1. A hole that's said to line up has exactly the center of a plate hole, and a compatible size.
2. Drilling where I'm told makes the bracket fit: a placement never stretches or skews it.
3. No hole that I'm told to drill breaks into one that's in the plate.
4. No placement with two or more matches is missed, on either side, unless it breaks rule 3.
5. No placement is listed twice.
6. The placements with the most matches come first.

## Other rules that a user would notice
- A bracket hole that's centered on a plate hole of an incompatible size would have to be drilled,
  so it breaks in, and the placement is rejected.
- Holes in one file may overlap, as in a keyhole, but two with the same center are refused. A match
  holds even if another of the plate's holes overlaps it.
- New holes are only checked against the plate's holes, and not against each other.
- Neither part has an outline, so a hole to drill may lie beyond the plate's edge.
- A file with fewer than two holes is valid, and gives no placements.
- Coordinates, and diameters in millionths, have to fit in 64 bits. Input is never rounded.
- Placements with as many matches are listed face up first, and then by exact angle from 0 up to
  360. An angle just under 360 comes last, and is printed as "about 360.000".
- Lines end with LF or CR LF. A comment that goes on after any other line break (CR alone, a form
  feed, a vertical tab, U+0085, U+2028 or U+2029) is refused, as it may hide a hole.
- A pipe that's named as both files is read once, and its pattern is laid over itself.
