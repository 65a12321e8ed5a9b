# Reviews

## 2027-01-07, of commit 280283b

No bug was found.

### What was tried
- 20,000 drawn jobs, against a separate model in exact fractions. They mixed outlines, areas, walls,
  tolerances, oversizes and `--top`, out to the ends of 64 bits. Every line, count and exit code
  agreed, as did the 1,794 refusals of tangled polygons and of holes outside the outline.
- Odd numbers and text, the largest oversize and one more, every option's limits, and angles too
  close for floats to tell apart.
- One file, pipe or terminal named twice, a link, a folder, a file cut short, the program's own
  output as a plate, a full disk and `| head`.
- Plates of 10,000 holes as a square, a strip, a single row and a scatter, with a bracket of 3 to 9
  holes. Each took under 4 seconds, or 10 with an oversize wider than the plate.

### For the owner to decide
README.md or NOTES.md allows each of the first three. A slash separates a file's lines.

1. **An oversize can merge two new holes, with no warning.** Take the bracket
   `0 0 4 / 30 0 5 / 10 20 6 / 17 20 6`, the plate `0 0 4 / 30 0 5`, and `--oversize 1.5 --wall 3`.
   The list says "drill 7.5 at (10, 20)" and "drill 7.5 at (17, 20)", which overlap, though the
   bracket's two holes are 1 apart. Overlaps were allowed for keyholes, before there was an oversize.
2. **An oversize can remove placements, and some go without a word.** The bracket
   `0 0 4 / 30 0 5 / 0 5 5.5` has two placements on that plate. With `--oversize 0.5` the drill would
   touch the hole at (0, 0), and all that's printed is "No placements." When it's a shape that the
   larger hole meets, a "Left out" line appears, though the ticket says "no new lines". Removing them
   is the safe choice. This is the open question in NOTES.md.
3. **With no wall, drilling at an "about" position can break into a hole.** With the bracket
   `0 0 1 / 13 0 2 / 0 20 3` and the plate `0 0 1 / 5 12 2 / -23 8 6.097`, "about (-18.462, 7.692)"
   overlaps the last hole. This was settled earlier, and `--wall 0.001` does leave it out.
4. **A file that's cut short is accepted if what's left is valid.** If
   `nodrill polygon 0 10 0 30 5 30 20 30 20 10` loses its last two corners, the area shrinks, and a
   hole is listed at (10, 20), inside the real one. The format has no end mark to check.
5. **Some very large jobs take minutes.** These are all well beyond the sizes that were asked for.
   - A bracket of 8 holes on a strip of 100,000 took 7 seconds with the strip along x, and 93 along y.
   - On 10,000 holes, a round outline of 2,000 corners took 8 seconds. One of 50,000 was stopped
     after 100.
   - A bracket of 10,000 holes on a plate of 8 was stopped after 100 seconds. The other way round
     takes about 1, and README.md warns of this.
