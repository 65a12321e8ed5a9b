# Reviews

## 2027-01-07, of commit 280283b

No bug was found.

### What was tried
- 20,000 drawn jobs, against a separate model in exact fractions. They mixed outlines, areas, walls,
  tolerances, oversizes and `--top`, out to the ends of 64 bits. Every line, count and exit code
  agreed, as did the 1,794 refusals of tangled polygons and of holes outside the outline.
- Odd numbers and text, the largest oversize and one more, every option's limits, and angles too
  close for floats to tell apart.
- One file, pipe or terminal named twice, a link, a folder, a file cut short, the program's own
  output as a plate, a full disk and `| head`.
- Plates of 10,000 holes as a square, a strip, a single row and a scatter, with a bracket of 3 to 9
  holes. Each took under 4 seconds, or 10 with an oversize wider than the plate.

### For the owner to decide
README.md or NOTES.md allows each of the first three. A slash separates a file's lines.

1. **An oversize can merge two new holes, with no warning.** Take the bracket
   `0 0 4 / 30 0 5 / 10 20 6 / 17 20 6`, the plate `0 0 4 / 30 0 5`, and `--oversize 1.5 --wall 3`.
   The list says "drill 7.5 at (10, 20)" and "drill 7.5 at (17, 20)", which overlap, though the
   bracket's two holes are 1 apart. Overlaps were allowed for keyholes, before there was an oversize.
2. **An oversize can remove placements, and some go without a word.** The bracket
   `0 0 4 / 30 0 5 / 0 5 5.5` has two placements on that plate. With `--oversize 0.5` the drill would
   touch the hole at (0, 0), and all that's printed is "No placements." When it's a shape that the
   larger hole meets, a "Left out" line appears, though the ticket says "no new lines". Removing them
   is the safe choice. This is the open question in NOTES.md.
3. **With no wall, drilling at an "about" position can break into a hole.** With the bracket
   `0 0 1 / 13 0 2 / 0 20 3` and the plate `0 0 1 / 5 12 2 / -23 8 6.097`, "about (-18.462, 7.692)"
   overlaps the last hole. This was settled earlier, and `--wall 0.001` does leave it out.
4. **A file that's cut short is accepted if what's left is valid.** If
   `nodrill polygon 0 10 0 30 5 30 20 30 20 10` loses its last two corners, the area shrinks, and a
   hole is listed at (10, 20), inside the real one. The format has no end mark to check.
5. **Some very large jobs take minutes.** These are all well beyond the sizes that were asked for.
   - A bracket of 8 holes on a strip of 100,000 took 7 seconds with the strip along x, and 93 along y.
   - On 10,000 holes, a round outline of 2,000 corners took 8 seconds. One of 50,000 was stopped
     after 100.
   - A bracket of 10,000 holes on a plate of 8 was stopped after 100 seconds. The other way round
     takes about 1, and README.md warns of this.

## 2027-01-07, a second review, of commit bd3de9d

No bug was found. This one looked where the review above didn't.

### What was tried
- 1,600 jobs that were built to have many ties, against a new model in exact fractions: rings of
  whole-number points, grids, nearly equal turns, and centers near 2^32 and 2^58. They had brackets
  of up to about 20 holes, and comb-shaped outlines and areas, with "inside" judged by winding and
  not by a ray. All 76,287 listed placements and 56,645 left out agreed. Each list was the same on
  one core with the plate's lines shuffled, and kept the order of the list with no limits (rule 8).
- Text as other programs write it: decimal commas, thousands separators, units, exponents, Unicode
  spaces and digits, UTF-16, Windows-1252, NUL padding and a wrapped polygon. Each was read rightly
  or refused.
- Named pipes, a socket, odd file names, and a plate that's replaced during a run. For the output: a
  closed one, a slow reader on a non-blocking pipe, a file size limit, and signals. A list that was
  cut short never came with exit code 0 or 1.
- On 10,000 holes, each of these took under 4 seconds: a single column with a wall, a bracket nearly
  as wide as the plate, one with a bore of 28 pitches, one with a far stray hole, a plate with 40
  more sizes, 500 areas, and 40 holes cut from a scatter. An area around every hole took 23.

### For the owner to decide
The five points above still stand. These are new, and none breaks a stated rule.

1. **Joining files can lose a hole, if the first has no final line break.** Join
   `0 0 4 / 30 0 5 # last` and `10 21 6` with `cat`, and the third hole becomes part of the comment.
   The bracket `0 0 4 / 30 0 5 / 10 20 6` is then told to "drill 6 at (10, 20)", into that hole. A
   polygon can swallow a hole too: `nodrill polygon 100 0 100 50 200 50 200 -4` and `10 20 6` join
   into a valid polygon of five corners. The joined file is valid, so the program can't tell. Saying
   how many holes were read would show both this and a file that's lost its last holes.
2. **An option that's given twice takes its last value, with no warning.** With that bracket and the
   plate `0 0 4 / 30 0 5 / 10 27 6`, `--wall 3 --wall 0` lists a hole that leaves a wall of 1. Many
   commands do this, but neither README.md nor `--help` says so.
3. **A modest grid on a plate of 10,000 takes minutes, even with `--top 1`.** With both at a pitch
   of 25 and all diameters 6, on a plate of 100 by 100, a bracket of 4 by 4 took 8 seconds and 5 by 5
   took 26. One of 6 by 6 took 62 seconds and 1.9 GB, for 5 million placements, and 7 by 7 was
   stopped after 100 seconds. README.md warns that grids on grids are slow.
