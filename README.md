# holematch

You have a bracket to fit, and a plate that's already full of holes, and you'd rather not drill
more. holematch lists every way to lay the bracket on the plate, face up or flipped, so that two or
more of their holes line up exactly. The placements with the most matches come first, and each says
where to drill the holes that are still missing.

## Finding the placements

Describe each part in a text file, with a line for each hole. This is examples/bracket.txt:

```
# X   Y   DIAMETER
0     0   4
50    0   5
0     20  3
25    11  3.5
```

This is examples/plate.txt:

```
# X   Y    DIAMETER
100   100  4
130   140  5
84    112  3
140   100  12
```

Build the program in the project's top folder, and give it the bracket and then the plate:

```
stet build -o holematch
./holematch examples/bracket.txt examples/plate.txt --top 1
```

It finds four placements, and `--top 1` has it print just the best:

```
The best 1 of 4 placements.

1. 3 of 4 holes line up
  face up, turned about 53.130 degrees (cos 3/5, sin 4/5)
  origin at (100, 100)
  (0, 0): lines up with (100, 100)
  (50, 0): lines up with (130, 140)
  (0, 20): lines up with (84, 112)
  (25, 11): drill 3.5 at (531/5, 633/5), about (106.200, 126.600)
```

To lay the bracket, flip it if it says so (x becomes -x), turn it counterclockwise about its (0, 0),
and move that point to the "origin". On each hole's line, the position before the colon is on the
bracket, and the one after it is on the plate, which is the part that's drilled. Here three holes
line up, and you drill a fourth with a diameter of 3.5.

### The files

A hole's line is `X Y DIAMETER`, and `#` starts a comment. Centers are whole numbers, with y
pointing up, and a diameter may have six decimal places. Use one unit for all of them, so for a
center at 12.5 mm, write everything in tenths.

### The options

| Option | Effect |
|-|-|
| `--tolerance LENGTH` | Diameters match if they differ by at most this. Centers always have to coincide exactly. |
| `--wall LENGTH` | At least this much metal has to be left around a new hole. |
| `--oversize LENGTH` | A new hole is drilled this much larger in diameter than the bracket's. |
| `--top N` | Only the best N placements are printed. |

A LENGTH is from 0 to 9223372036854.775807, with at most six decimal places. Each is 0 unless you
give it.

### The exit codes

The program exits with 0 if there's a placement, 1 if there's none, 2 for a bad file or option, and
3 if the output couldn't be written. If its reader goes away, as with `| head`, it exits with 141.

## Outlines, no-drill areas and the wall

Anywhere among its holes, a file may have one `outline` line, for the part's edge, and any number of
`nodrill` lines, for welds, ribs and windows. Either word is followed by either shape:

```
outline polygon 0 0  300 0  300 100  100 100  100 300  0 300
nodrill circle 50 50 12.5
```

A circle takes the same numbers as a hole. A polygon takes three or more corners in whole numbers,
either way round, and the last joins the first. It may be concave, but its sides may not cross or
touch, and no corner may be repeated, so don't end with the first one again. No hole's center may be
outside its file's outline, though it may be on the edge. Areas may overlap anything. Without an
outline the plate is endless. The bracket's shapes are checked, but have no effect.

The wall is measured from a new hole's rim to the outline, to each area and to each of the plate's
holes. A gap that equals the wall is enough, but touching never is. No wall is needed between two
new holes.

## Drilling oversize

With `--oversize 0.5`, the last line of the example gives the larger size that you drill:

```
  (25, 11): drill 4 at (531/5, 633/5), about (106.200, 126.600)
```

It's this larger hole that needs room, so an oversize can shorten the list. A hole that lines up
isn't opened up, and whether it does still goes by the two files' diameters and the tolerance.

## Which placements aren't listed

A placement is judged by the holes that you'd have to drill, at the size that you'd drill them. A
hole that lines up needs no room.

A placement is **dropped without a count** in these two cases, whatever else is wrong with it:

- A new hole would overlap or touch one of the plate's holes.
- Two new holes would merge, which means that they're apart in the bracket, but would overlap or
  touch when drilled oversize. Holes are apart if they neither overlap nor touch. So those that
  already do in the bracket, as in a keyhole, may both be drilled at any oversize.

Otherwise, it's **left out and counted** under the first of these reasons that applies:

1. A new hole wouldn't be wholly inside the outline, or would leave less than the wall to it.
2. A new hole wouldn't be wholly outside a no-drill area, or would leave less than the wall to it.
3. A new hole would leave less than the wall to one of the plate's holes.

If any placement is counted, a line under the heading gives the three counts:

```
Left out: 1,360 by the outline, 144 by no-drill areas, 892 by walls to holes.
```

## Things to watch for

- Gaps are judged at the exact position, and the "about" position may be up to 0.00071 from it. A
  wall of 0.001 keeps a hole clear when it's drilled at its "about" position.
- The program can't tell if a file has lost holes or corners, and may then tell you to drill into a
  lost hole. That can happen if a file is cut short, or if two are joined and the first has no final
  line break, so that `30 0 5 # last` and `10 21 6` become one line.
- An option that's given twice takes its last value, with no warning, so `--wall 3 --wall 0` asks
  for no wall.
- An oversize is refused if it takes any of the bracket's diameters above the largest LENGTH, even
  one that's never drilled.

## Speed

On four cores, 8 holes on a grid of 10,000 take about 2 seconds and 230 MB to find half a million
placements. Grids on grids are slow: 100 holes on 900 take about a minute. `--top` only saves the
printing. Name the part with fewer holes first, since every pair of the bracket's holes is kept in
memory: a bracket of 10,000 holes can take minutes, or 7 GB.

A long plate takes about as long whichever way it's drawn: 5 holes on a strip of 100,000 take 2 to 3
seconds.

An outline of 100 corners and 20 areas add about a second to a plate of 10,000 holes. Sides that run
across the whole plate cost the most: 2,000 of them take about 20 seconds.

## What's proved

Stet's prover has shown that these statements hold for any files and options that are accepted.
Throughout, a hole to drill has its diameter plus the oversize, and is judged at its exact position,
and not its "about" one.

**Reading.** Each line that isn't blank or a comment gives a hole, the outline or an area with that
line's numbers, and none is made up. A line here is one that ends with LF or CR LF.

**The search.**

- A hole lines up just when the plate has one with the same center, and a diameter within the
  tolerance. The oversize plays no part in that.
- A placement never stretches or skews the bracket, and each hole's position is worked out exactly.
- In each placement found, two or more holes line up, and no hole to drill overlaps or touches one
  of the plate's. Nor do two holes to drill overlap or touch, if they're apart in the bracket.
- Every such placement is found exactly once, face up or flipped. That's proved where the cosine,
  the sine and the origin are fractions. No other placement can line up two holes, but that's only
  partly proved: the rest is argued in the comments of src/proofs/any_angle.stet.
- Each count of matches is right, and the placements with the most come first.

**The outline, the areas and the wall.**

- A placement that's found is kept just when each hole to drill is inside the outline and outside
  every area. It also has to leave the wall to the outline, each area and each of the plate's holes,
  and touch none of them.
- For a polygon, "inside" means that a ray from the hole's center crosses an odd number of sides.
  That this is the inside that you'd see is only tested.
- The placements that are kept stay in their order, and each is there once.
- Each of the others is counted once, under the first reason that applies, so those kept and those
  counted add up to those found. With no shapes and no wall, all are kept.
- The "Left out" line gives the three counts, and is omitted just when they're all 0.

**What's printed.**

- "Face up" or "flipped", the turn and the origin are exactly the placement's. For a turn that's
  "about" so many degrees, this is true of its cosine and sine.
- "Lines up with" names a plate hole that this hole matches.
- "Drill" gives exactly where the hole lands.
- Each coordinate after "about" is within half a thousandth of the exact one.

## What's checked on every run

The program would crash, and not print a wrong answer, if one of these failed:

- Ties are face up first, and then in order of their exact angles.
- Reducing a fraction leaves no remainder. The proofs about printed fractions rely on this.

## What's only tested

These statements are tried on examples and on drawn inputs, but aren't proved:

- A valid file is accepted, and a refusal says what's wrong. The options and the exit codes work as
  described above.
- A tangled polygon, a repeated corner or a hole outside the outline is refused.
- A comment or a shape is refused if another kind of line break could hide a hole in it.
- The search is given the bracket, the plate, the tolerance, the wall and the oversize that you
  named.
- The printed parts are put together rightly. That covers printing just the kept placements, the
  heading with the "Left out" line under it, `--top`, and each entry's number and count.
- Each hole of the bracket gets its line, with the right position before the colon.
- The digits of each drill's size are right, as are the degrees after "about". Fractions are in
  lowest terms, and decimals are given just when a position isn't whole.
- Placements that have the same count, side and angle come in the order that NOTES.md gives.
- The program finishes without a crash.

The tests run the command on drawn patterns of up to 12 and 36 holes, out to the ends of 64 bits.
They read its text back, lay the bracket as described above, and check every line in arithmetic of
their own. The placements are also compared with three slow models. One tries every pair of holes,
one tries every turn for centers from -10 to 10, and one measures every gap to the shapes and holes.
The first and the last are tried with an oversize too.

The built program is run on a plate of 10,000 holes, and timed with wide holes among them, and with
100 corners and 20 areas. Long plates of 100,000 holes are timed upright, and in other shapes,
against the same holes along x.

## Working on the code

Run `stet test` as you work, and `sh .ci/run` to check every proof and test. NOTES.md has the rules
that a change has to keep. A run goes through these modules in src/:

1. main.stet reads the options, pattern.stet parses each file, and job.stet holds the result.
2. search.stet tries the pairs that pair_index.stet offers, and asks plate.stet what each hole lands
   on. The rules that it has to meet are in fit.stet and merging.stet.
3. ranking.stet sorts the placements, and limits.stet leaves out those that are counted.
4. report.stet writes the list.

The other modules are mostly geometry, and the lemmas are in src/proofs/. A module's tests are
beside it, those of the whole command are in src/end_to_end/, and the models and helpers are in
src/testing/. The scripts in test/ run the built program.

The spec functions and the tests' models look like copies of the code that they check. Keep them
separate from it, or one slip would change both.
