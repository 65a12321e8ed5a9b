#!/bin/sh
# A wide hole in the plate mustn't slow the search of the rest of it. $PROGRAM is the built program.
set -eu

# The plain grid takes about a second of CPU time. This limit is for each run, on all cores together.
ulimit -t 20

awk 'BEGIN { for (x = 0; x < 100; x++) for (y = 0; y < 100; y++) print 25 * x, 25 * y, 6 }' > grid
printf '0 0 6\n100 75 6\n50 37 3\n' > bracket
"$PROGRAM" bracket grid --top 1 > expected

# No hole of the bracket can reach this one, so it changes nothing.
{ cat grid; echo '-3000 -3000 2000'; } > plate
"$PROGRAM" bracket plate --top 1 > out
cmp out expected
