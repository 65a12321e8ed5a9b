# Notes

## Open questions about the spec
- **When are two placements distinct?** Here, when the side, the turn or the shift differs. So a
  symmetric bracket is listed once for each way round, even over the same plate holes, since its
  body may only fit one way. A square's four holes on the same square are listed eight times.
- **Which sizes are compatible?** Here, equal diameters, unless the user allows a difference with
  `--tolerance`.
- **Does a new hole that only touches an existing one break into it?** Here it does, since no wall
  would be left between them.
- **Are three decimal places enough to drill from?** Walls are judged at the exact position. A hole
  that's drilled at its "about" position may be off by about 0.0007, and lose a thinner wall. With
  the bracket `0 0 1`, `13 0 2`, `0 20 3` and the plate `0 0 1`, `5 12 2`, `-23 8 6.097`, the exact
  position is clear, but "about (-18.462, 7.692)" overlaps the last hole. An option for the thinnest
  wall allowed would settle this and the question above.
- **May two new holes overlap each other?** Here they may, as a keyhole in the bracket needs them
  to. But if one end of a keyhole lines up, the other would break into it, and that's rejected.
- **Does a plate hole still count if another overlaps it?** Here it does, even if it's wholly inside
  a wider one, where a bolt has nothing to hold. Such a file could be refused instead.
- **Can a bracket have thousands of holes?** Here it's taken to be small. All of its pairs are
  indexed, so memory grows as the square of its size, and swapping the two files can be costly.

## Rules that must always hold
1. A hole that's said to line up has exactly the center of a plate hole, and a compatible size.
2. Drilling where I'm told makes the bracket fit: a placement never stretches or skews it.
3. No hole that I'm told to drill breaks into one that's in the plate.
4. No placement with two or more matches is missed, on either side, unless it breaks rule 3.
5. No placement is listed twice.
6. The placements with the most matches come first.

## Other rules that a user would notice
- A bracket hole that's centered on a plate hole of an incompatible size would have to be drilled,
  so it breaks in, and the placement is rejected.
- Holes in one file may overlap, as in a keyhole, but two with the same center are refused.
- Neither part has an outline, so a hole to drill may lie beyond the plate's edge.
- A file with fewer than two holes is valid, and gives no placements.
- Coordinates, and diameters in millionths, have to fit in 64 bits. Input is never rounded.
- Placements with as many matches are listed face up first, and then by exact angle from 0 up to
  360. An angle just under 360 comes last, and is printed as "about 360.000".
- Lines end with LF or CR LF. A comment that goes on after any other line break (CR alone, a form
  feed, a vertical tab, U+0085, U+2028 or U+2029) is refused, as it may hide a hole.
- A pipe that's named as both files is read once, and its pattern is laid over itself.
