#!/bin/sh
# Runs the built program, $PROGRAM, on a plate of 10,000 holes, and on the widest coordinates.
set -eu

expect_equal() {
  [ "$1" = "$2" ] || { echo "expected '$2', but got '$1'"; exit 1; }
}

awk 'BEGIN { for (x = 0; x < 100; x++) for (y = 0; y < 100; y++) print 25 * x, 25 * y, 6 }' > grid

# The first two holes are 5 pitches apart. That's one of 4 straight steps, each with 95 * 100
# starts, or one of 8 steps like (3, 4), each with 97 * 96, and the bracket has 2 sides. The third
# hole is midway, where it's always clear of the grid's holes.
printf '0 0 6\n100 75 6\n50 37 3\n' > bracket
"$PROGRAM" bracket grid > out
expect_equal "$(head -n 1 out)" '224,992 placements.'
expect_equal "$(grep -c ': drill 3 at ' out)" 224992

# A little oversize changes only the sizes.
"$PROGRAM" bracket grid --oversize 0.5 > wider
sed 's/: drill 3 at /: drill 3.5 at /' out | cmp - wider

# A drill of 30 has no room anywhere between the grid's holes.
expect_equal "$("$PROGRAM" bracket grid --oversize 27)" 'No placements.'

# This hole lands beyond what 64 bits can hold.
most=9223372036854775807
printf '%s\n' "-$most 0 1" "-$most 1 2" "$most 0 3" > bracket
printf '%s\n' "$most 0 1" "$most 1 2" > plate
"$PROGRAM" bracket plate --top 1 > out
expect_equal "$(tail -n 1 out)" "  ($most, 0): drill 3 at (27670116110564327421, 0)"
