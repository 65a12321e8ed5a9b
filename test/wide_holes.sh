#!/bin/sh
# A wide hole in the plate mustn't slow the search of the rest of it. $PROGRAM is the built program.
set -eu

# The plain grid takes about a second of CPU time. This limit is for each run, on all cores together.
ulimit -t 20

awk 'BEGIN { for (x = 0; x < 100; x++) for (y = 0; y < 100; y++) print 25 * x, 25 * y, 6 }' > grid
printf '0 0 6\n100 75 6\n50 37 3\n' > bracket
"$PROGRAM" bracket grid --top 1 > expected

# The bracket can't reach the holes that are piped in, so they change nothing.
expect_no_change() {
  cat grid - > plate
  "$PROGRAM" bracket plate --top 1 > out || { echo "too slow with: $(tail -n 1 plate)"; exit 1; }
  cmp out expected
}

echo '-3000 -3000 2000' | expect_no_change

# Holes of each size, beside the grid's rows and below its columns.
for diameter in 600 100000 9000000000000; do
  echo "-$((diameter / 2 + 200)) 1250 $diameter" | expect_no_change
  echo "1250 -$((diameter / 2 + 200)) $diameter" | expect_no_change
done

# Holes of every size at once.
diameter=1
while [ "$diameter" -lt 9000000000000 ]; do
  echo "1250 -$((diameter + 200)) $diameter"
  diameter=$((diameter * 2))
done | expect_no_change

# A bore in the middle, in place of the holes that were there.
awk '($1 - 1250) ^ 2 + ($2 - 1250) ^ 2 > 260 ^ 2; END { print 1250, 1250, 500 }' grid > plate
"$PROGRAM" bracket plate --top 1 > out
grep -qx 'The best 1 of 214,320 placements.' out
