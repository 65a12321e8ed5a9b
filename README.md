# holematch

Lists every way to lay a bracket on a plate so that two or more of their holes line up exactly,
face up or flipped. The placements with the most matches come first, each with the holes that are
still to drill. A placement is left out if one of those would overlap or touch a hole in the plate,
or be where the plate can't take it.

## Running it

    stet build -o holematch
    ./holematch examples/bracket.txt examples/plate.txt --top 1

prints

    The best 1 of 4 placements.

    1. 3 of 4 holes line up
      face up, turned about 53.130 degrees (cos 3/5, sin 4/5)
      origin at (100, 100)
      (0, 0): lines up with (100, 100)
      (50, 0): lines up with (130, 140)
      (0, 20): lines up with (84, 112)
      (25, 11): drill 3.5 at (531/5, 633/5), about (106.200, 126.600)

To lay the bracket, flip it if it says so (x becomes -x), turn it counterclockwise about its (0, 0),
and move that point to the "origin". On each hole's line, the position before the colon is on the
bracket, and the one after it is on the plate, which is the part that's drilled.

Each file has a line `X Y DIAMETER` for each hole, and `#` starts a comment. Centers are whole
numbers, with y pointing up, and a diameter may have six decimal places. Use one unit for all of
them, so for a center at 12.5 mm, write everything in tenths.

The program can't tell if a file has lost holes or corners, and may then tell you to drill into a
lost hole. That can happen if a file is cut short, or if two are joined and the first has no final
line break, so that `30 0 5 # last` and `10 21 6` become one line.

| Option | Effect |
|-|-|
| `--tolerance LENGTH` | Diameters match if they differ by at most this. Without it, they must be equal. Centers always have to coincide exactly. |
| `--wall LENGTH` | The least metal to leave around a new hole. It's 0 without it. |
| `--oversize LENGTH` | How much larger in diameter you drill a new hole than the bracket's. It's 0 without it. |
| `--top N` | Prints only the best N placements. |

A LENGTH is from 0 to 9223372036854.775807, with at most six decimal places. An option that's given
twice takes its last value, with no warning, so `--wall 3 --wall 0` asks for no wall.

It exits with 0 if there's a placement, 1 if there's none, 2 for a bad file or option, and 3 if the
output couldn't be written. If its reader goes away, as with `| head`, it exits with 141.

### Outlines, no-drill areas and the wall

Anywhere among its holes, a file may have one `outline` line, for the part's edge, and any number of
`nodrill` lines, for welds, ribs and windows. Either word is followed by either shape:

    outline polygon 0 0  300 0  300 100  100 100  100 300  0 300
    nodrill circle 50 50 12.5

A circle takes the same numbers as a hole. A polygon takes three or more corners in whole numbers,
either way round, and the last joins the first. It may be concave, but no corner may be repeated,
and its sides may not cross or touch. No hole's center may be outside its file's outline, though it
may be on the edge. Areas may overlap anything. Without an outline the plate is endless. The
bracket's shapes are checked, but have no effect.

Each hole to drill has to be wholly inside the outline and wholly outside every area, with its rim
at least the wall away from the outline, each area and each of the plate's holes. A gap that equals
the wall is enough, but touching never is. A hole that lines up needs none of this, and no wall is
needed between two new holes. If these limits remove any placement, a line under the heading counts
each under the first reason that applies:

    Left out: 1,360 by the outline, 144 by no-drill areas, 892 by walls to holes.

Gaps are judged at the exact position, and the "about" position may be up to 0.00071 from it. So a
wall of 0.001 keeps a hole clear when it's drilled at its "about" position.

### Drilling oversize

With `--oversize 0.5`, the last line of the first example gives the size that you drill:

    (25, 11): drill 4 at (531/5, 633/5), about (106.200, 126.600)

It's this larger hole that has to clear the plate's holes, stay inside the outline, avoid the areas
and leave the wall, so an oversize can shorten the list. As always, a placement that would overlap
or touch one of the plate's holes is dropped without a count, and one that fails on a shape or the
wall is counted on the "Left out" line.

Two of the bracket's holes are apart if, at their own diameters, they neither touch nor overlap. If
both are to be drilled, and would touch or overlap at the sizes that are drilled, the placement is
dropped without a count, even if a shape or the wall would also have left it out. Holes that already
touch or overlap in the bracket, as in a keyhole, may both be drilled at any oversize.

A hole that lines up isn't opened up, and whether it does still goes by the two files' diameters and
the tolerance. An oversize is refused if it's negative, or if adding it to any of the bracket's
holes gives a diameter that's too large for a file.

### Speed

On four cores, 8 holes on a grid of 10,000 take about 2 seconds and 230 MB to find half a million
placements. Grids on grids are slow: 100 holes on 900 take about a minute. `--top` only saves the
printing. Name the part with fewer holes first, since every pair of the bracket's holes is kept in
memory: a bracket of 10,000 holes can take minutes, or 7 GB.

A long plate takes about as long whichever way it's drawn: 5 holes on a strip of 100,000 take 2 to 3
seconds.

An outline of 100 corners and 20 areas add about a second to a plate of 10,000 holes. Sides that run
across the whole plate cost the most: 2,000 of them take about 20 seconds.

## What's proved

These hold for any files and options that are accepted. Throughout, a hole to drill is judged at its
exact position, and not its "about" one, and at its diameter plus the oversize.

**Reading.** Each line that isn't blank or a comment gives a hole, the outline or an area with that
line's numbers, and none is made up. A line here is one that ends with LF or CR LF.

**The search.**

- A hole lines up just when the plate has one with the same center, and a diameter within the
  tolerance. The oversize plays no part in that.
- A placement never stretches or skews the bracket, and each hole's position is worked out exactly.
- In each placement found, two or more holes line up, and no hole to drill overlaps or touches one
  of the plate's. Nor do two holes to drill overlap or touch, if they're apart in the bracket.
- Every such placement is found exactly once, face up or flipped. That's proved where the cosine,
  the sine and the origin are fractions. No other placement can line up two holes, but that's only
  partly proved: the rest is argued in the comments of src/proofs/any_angle.stet.
- Each count of matches is right, and the placements with the most come first.

**The outline, the areas and the wall.**

- A placement that's found is kept just when each hole to drill is inside the outline and outside
  every area. It also has to leave the wall to the outline, each area and each of the plate's holes,
  and touch none of them.
- For a polygon, "inside" means that a ray from the hole's center crosses an odd number of sides.
  That this is the inside that you'd see is only tested.
- The placements that are kept stay in their order, and each is there once.
- Each of the others is counted once, under the first reason that applies, so those kept and those
  counted add up to those found. With no shapes and no wall, all are kept.
- The "Left out" line gives the three counts, and is omitted just when they're all 0.

**What's printed.**

- "Face up" or "flipped", the turn and the origin are exactly the placement's. For a turn that's
  "about" so many degrees, this is true of its cosine and sine.
- "Lines up with" names a plate hole that this hole matches.
- "Drill" gives exactly where the hole lands.
- Each coordinate after "about" is within half a thousandth of the exact one.

## What's checked on every run

The program would crash, and not print a wrong answer, if one of these failed:

- Ties are face up first, and then in order of their exact angles.
- Reducing a fraction leaves no remainder. The proofs about printed fractions rely on this.

## What's only tested

- That a valid file is accepted, and what's said about one that isn't; the options; the exit codes.
- That a tangled polygon, a repeated corner or a hole outside the outline is refused.
- That a comment or a shape is refused if another kind of line break could hide a hole in it.
- That the search is given the bracket, the plate, the tolerance, the wall and the oversize that you
  named.
- Putting the printed parts together into the list: that just the kept placements are printed, the
  heading with the "Left out" line under it, `--top`, and each entry's number and count.
- That each hole of the bracket gets its line, with the right position before the colon.
- Writing each drill's size in digits, the degrees after "about", that fractions are in lowest
  terms, and that decimals are given just when a position isn't whole.
- The order of placements that have the same count, side and angle.
- That the program finishes without a crash.

The tests run the command on drawn patterns of up to 12 and 36 holes, out to the ends of 64 bits.
They read its text back, lay the bracket as described above, and check every line in arithmetic of
their own (src/testing/builder.tests). The placements are compared with a model that tries every pair of
holes, and for centers from -10 to 10, with one that tries every turn. Lists with shapes and a wall
are compared with a model that measures every gap (src/testing/limits_model.tests). That model and the one
of pairs are tried with an oversize too. The built program is also run on a plate of 10,000 holes,
and timed with wide holes among them, and with 100 corners and 20 areas. Long plates of 100,000
holes are timed upright, and in other shapes, against the same holes along x.
