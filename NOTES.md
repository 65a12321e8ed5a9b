# Notes

## Open questions about the spec
None.

## Rules that must always hold
1. A hole that's said to line up has exactly the center of a plate hole, and a compatible size.
2. Drilling where I'm told makes the bracket fit: a placement never stretches or skews it.
3. No hole that I'm told to drill breaks into one that's in the plate.
4. No hole that I'm told to drill leaves the plate, touches a no-drill area, or leaves less than the
   wall to the outline, an area or one of the plate's holes.
5. No placement with two or more matches is missed, on either side, unless it breaks rule 3, 4
   or 13.
6. No placement is listed twice.
7. The placements with the most matches come first.
8. Those listed and those counted as left out add up to the list with no shapes and no wall, and
   those listed keep that list's order and wording. Both lists are at the same oversize.
9. With no shapes and no wall, nothing is left out but by rule 3 or 13, and there's no "Left out"
   line.
10. A "drill" line gives the very size to drill: exactly the bracket hole's diameter plus the
    oversize. Rules 3 and 4 hold of a hole of that size.
11. Whether a hole lines up never depends on the oversize.
12. An oversize of 0, which is the default, changes no list.
13. Two holes that are apart in the bracket are never drilled so that they touch or overlap.

## Other rules that a user would notice
- Two placements are distinct if the side, the turn or the shift differs. So a symmetric bracket is
  listed once for each way round: a square's four holes on the same square are listed eight times.
- A bracket hole that's centered on a plate hole of an incompatible size would have to be drilled,
  so it breaks in, and the placement is rejected.
- If one end of a keyhole lines up, the other would break into it, and that's rejected.
- Rule 13 goes by pairs. In a chain of three overlapping holes, the ends are apart if they don't
  touch each other, so an oversize that makes them touch rejects a placement that drills both.
- Holes in one file may overlap, but two with the same center are refused. A plate hole can line up
  even if it's wholly inside a wider one.
- The wall is also needed between a new hole and a plate hole that lines up in that placement.
- A file with fewer than two holes is valid, and gives no placements.
- Coordinates, and diameters, the wall and the oversize in millionths, have to fit in 64 bits. Input
  is never rounded.
- An oversize is refused if it takes any of the bracket's diameters above 9223372036854.775807, even
  one that's never drilled. A fault in either file is reported first.
- The words `outline`, `nodrill`, `circle` and `polygon` are in lower case.
- A polygon that ends with its first corner again is refused, for a repeated corner.
- A refusal names the first line that's wrong in itself. Only if there's none does it name the first
  hole that's outside the outline.
- Placements with as many matches are listed face up first, and then by exact angle from 0 up to
  360. An angle just under 360 comes last, and is printed as "about 360.000".
- Those with the same side and angle too go by the plate hole that their first match is on, from
  left to right and then from bottom to top, and then by their second match in the same way.
- Lines end with LF or CR LF. A comment or a shape that goes on after any other line break (CR
  alone, a form feed, a vertical tab, U+0085, U+2028 or U+2029) is refused, as it may hide a hole.
- A pipe that's named as both files is read once, and its pattern is laid over itself.
