# holematch

Lists every way to lay a bracket on a plate so that two or more of their holes line up exactly,
face up or flipped. The placements with the most matches come first, each with the holes that are
still to drill. A placement is left out if one of those would overlap or touch a hole in the plate.

## Running it

    stet build -o holematch
    ./holematch examples/bracket.txt examples/plate.txt --top 1

prints

    The best 1 of 4 placements.

    1. 3 of 4 holes line up
      face up, turned about 53.130 degrees (cos 3/5, sin 4/5)
      origin at (100, 100)
      (0, 0): lines up with (100, 100)
      (50, 0): lines up with (130, 140)
      (0, 20): lines up with (84, 112)
      (25, 11): drill 3.5 at (531/5, 633/5), about (106.200, 126.600)

To lay the bracket, flip it if it says so (x becomes -x), turn it counterclockwise about its (0, 0),
and move that point to the "origin". On each hole's line, the position before the colon is on the
bracket, and the one after it is on the plate, which is the part that's drilled.

Each file has a line `X Y DIAMETER` for each hole, and `#` starts a comment. Centers are whole
numbers, with y pointing up, and a diameter may have six decimal places. Use one unit for all of
them, so for a center at 12.5 mm, write everything in tenths.

| Option | Effect |
|-|-|
| `--tolerance LENGTH` | Diameters match if they differ by at most this. Without it, they must be equal. Centers always have to coincide exactly. |
| `--top N` | Prints only the best N placements. |

It exits with 0 if there's a placement, 1 if there's none, 2 for a bad file or option, and 3 if the
output couldn't be written.

On four cores, 8 holes on a grid of 10,000 take under 2 seconds to search, and give 600,000
placements. Grids on grids are slowest: 100 holes on 900 take about 45 seconds.

## What's proved

For any two patterns and any tolerance, whenever the search finishes:

- A hole lines up exactly when the plate has one with the same center and a compatible size.
- A placement never stretches or skews the bracket, and each hole's position is worked out exactly.
- In each placement found, two or more holes line up, and no other hole overlaps or touches one of
  the plate's.
- Every such placement is found exactly once, on either side, at any angle with a rational sine and
  cosine. (No other angle can line up two whole-number centers. That fact isn't part of the proof.)
- Each count of matches is right, and the placements are in order of it, most first.

## What's only tested

Reading the files and options; printing the results, including lowest terms, decimals and angles;
the order of ties; the exit codes; and that the program finishes without a crash. The search is also
compared with a slow model that tries every turn, and run on a plate of 10,000 holes.
