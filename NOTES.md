# Notes

## Open questions about the spec
None.

## Rules that must always hold
1. A hole that's said to line up has exactly the center of a plate hole, and a compatible size.
   Whether it lines up never depends on the oversize.
2. Drilling where I'm told makes the bracket fit: a placement never stretches or skews it.
3. A "drill" line gives the very size to drill: exactly the bracket hole's diameter plus the
   oversize. Rules 4, 5 and 6 hold of holes of that size.
4. No hole that I'm told to drill breaks into one that's in the plate.
5. No hole that I'm told to drill leaves the plate, touches a no-drill area, or leaves less than the
   wall to the outline, an area or one of the plate's holes.
6. Two holes that are apart in the bracket are never drilled so that they touch or overlap.
7. Every placement with two or more matches, on either side, is listed exactly once, unless it
   breaks rule 4, 5 or 6.
8. The placements with the most matches come first.
9. Those listed and those counted as left out add up to the list with no shapes and no wall, and
   those listed keep that list's order and wording. Both lists are at the same oversize.

## Other rules that a user would notice

### Placements
- Two placements are distinct if the side, the turn or the shift differs. So a symmetric bracket is
  listed once for each way round: a square's four holes on the same square are listed eight times.
- A bracket hole that's centered on a plate hole of an incompatible size would have to be drilled,
  so it breaks in, and the placement is rejected.
- If one end of a keyhole lines up, the other would break into it, and that's rejected.
- Rule 6 goes by pairs. In a chain of three overlapping holes, the ends are apart if they don't
  touch each other, so an oversize that makes them touch rejects a placement that drills both.
- A plate hole can line up even if it's wholly inside a wider one.
- The wall is also needed between a new hole and a plate hole that lines up in that placement.

### The order of ties
- Angles go from 0 up to 360. An angle just under 360 comes last, and is printed as "about 360.000".
- Placements with the same count, side and angle go by the plate hole that their first match is on,
  from left to right and then from bottom to top, and then by their second match in the same way.

### Input
- Holes in one file may overlap, but two with the same center are refused.
- A file with fewer than two holes is valid, and gives no placements.
- Coordinates, and diameters in millionths, have to fit in 64 bits. Input is never rounded.
- The words `outline`, `nodrill`, `circle` and `polygon` are in lower case.
- A comment or a shape is refused if it goes on after a line break other than LF or CR LF, as it may
  hide a hole. Those breaks are CR alone, a form feed, a vertical tab, U+0085, U+2028 and U+2029.
- A refusal names the first line that's wrong in itself. Only if there's none does it name the first
  hole that's outside the outline.
- A fault in either file is reported before an oversize that's too large for the bracket.
- A pipe that's named as both files is read once, and its pattern is laid over itself.
