#!/bin/sh
# How a long plate is drawn mustn't matter to the time that it takes. $PROGRAM is the built program.
set -eu

# Runs the program, saves what it prints in out, and prints twice its CPU time, and 2 seconds more.
time_to_allow() {
  ("$PROGRAM" "$@" > out; times) |
    awk -F '[ms ]+' 'NR == 2 { print int(2 * (60 * ($1 + $3) + $2 + $4)) + 2 }'
}

# Takes a limit on the CPU time, the lines that the list has to start with, and the arguments.
expect_within() {
  limit=$1 expected=$2
  shift 2
  (ulimit -t "$limit"; "$PROGRAM" "$@" > out) || { echo "$*: took over $limit s"; exit 1; }
  [ "$(head -n 2 out)" = "$expected" ] || { echo "$*: got $(head -n 2 out)"; exit 1; }
}

printf '0 0 6\n50 0 6\n0 75 6\n50 75 6\n25 112 6\n' > bracket
awk 'BEGIN { for (x = 0; x < 25000; x++) for (y = 0; y < 4; y++) print 25 * x, 25 * y, 6 }' > flat
awk '{ print $2, $1, $3 }' flat > upright

limit=$(time_to_allow bracket flat --top 1)
expect_within "$limit" 'The best 1 of 1,899,872 placements.' bracket upright --top 1

limit=$(time_to_allow bracket flat --top 1 --wall 6)
expect_within "$limit" 'The best 1 of 1,299,936 placements.
Left out: 0 by the outline, 0 by no-drill areas, 599,936 by walls to holes.' \
  bracket upright --top 1 --wall 6

# Prints 20,000 copies of a large bracket, too far apart to share a placement. The arguments give
# the x and the y of copy i, in steps of 300,000.
copies() {
  awk "{ x[NR] = \$1; y[NR] = \$2 } END {
    for (i = 0; i < 20000; i++) for (at = 1; at <= NR; at++)
      printf \"%.0f %.0f 6\\n\", ($1) * 300000 + x[at], ($2) * 300000 + y[at]
  }" large
}

awk '{ print 1000 * $1, 1000 * $2, $3 }' bracket > large
copies i 0 > flat
limit=$(time_to_allow large flat --top 1 --wall 30000)
heading=$(head -n 2 out)

# Turning the whole plate wouldn't be enough for some of these, and nor would skipping along a
# column of holes with one x.
while read -r name x y; do
  copies "$x" "$y" > "$name"
  expect_within "$limit" "$heading" large "$name" --top 1 --wall 30000
done <<'END'
upright   0                           i
leaning   i/300000                    i
diagonal  i                           i
corner    i%2?i:0                     i%2?0:i
cross     i%2?i-10000:0               i%2?0:i-10000
frame     i%2?i:(i%4?0:20000)         i%2?(i%4==1?0:20000):i
END
