#!/bin/sh
# A plate with 10,000 holes, 100 corners and 20 areas takes seconds. $PROGRAM is the built program.
set -eu

# Each run takes up to 4 seconds of CPU time. This limit is for each, on all cores together.
ulimit -t 20

awk 'BEGIN { for (x = 0; x < 100; x++) for (y = 0; y < 100; y++) print 25 * x, 25 * y, 6 }' > grid
printf '%s\n' '0 0 6' '100 75 6' '50 37 3' '12 12 2' '62 13 2' '87 38 2' '37 62 2' '13 88 2' > bracket
whole_list=$("$PROGRAM" bracket grid --top 1 | awk 'NR == 1 { gsub(",", ""); print $5 }')
[ "$whole_list" = 224992 ]

# Prints a line with 100 corners around ($2, $3). They're $4 and $5 away from it, by turns.
star() {
  awk -v word="$1" -v x="$2" -v y="$3" -v near="$4" -v far="$5" 'BEGIN {
    printf "%s polygon", word
    for (at = 0; at < 100; at++) {
      radius = at % 2 ? near : far
      printf "  %d %d", x + radius * cos(at * 0.0628318), y + radius * sin(at * 0.0628318)
    }
    print ""
  }'
}

# Adds an outline and the file of areas. Each reason has to leave some out, and the counts to add up.
expect_all_counted() {
  star outline 1237 1237 1752 1760 | cat - grid areas > plate
  "$PROGRAM" bracket plate --wall 5 --top 1 > out || { echo "too slow with $1"; exit 1; }
  tr -d , < out | awk -v whole="$whole_list" '
    NR == 1 { listed = $5 }
    NR == 2 { is_right = $3 > 0 && $7 > 0 && $11 > 0 && listed + $3 + $7 + $11 == whole }
    END { exit !is_right }
  ' || { echo "wrong counts with $1: $(head -n 2 out)"; exit 1; }
}

for at in $(seq 0 19); do
  star nodrill $((200 + at % 5 * 500)) $((200 + at / 5 * 600)) 40 60
done > areas
expect_all_counted 'windows of 100 corners each'

# A rectangle around any of these ribs would hold the whole grid.
for x in $(seq -5400 250 -650); do
  echo "nodrill polygon $x -3000  $((x + 2)) -3000  $((x + 8002)) 5000  $((x + 8000)) 5000"
done > areas
expect_all_counted 'sloping ribs'

# The wall reaches thousands of the grid's holes.
"$PROGRAM" bracket grid --wall 1000 > out || [ $? = 1 ]
grep -qx 'Left out: 0 by the outline, 0 by no-drill areas, 224,992 by walls to holes.' out
