#!/bin/sh
# How a long plate is drawn mustn't matter to the time that it takes. $PROGRAM is the built program.
set -eu

# Runs the program, saves what it prints in out, and prints twice its CPU time, and 2 seconds more.
time_to_allow() {
  ("$PROGRAM" "$@" > out; times) |
    awk -F '[ms ]+' 'NR == 2 { print int(2 * (60 * ($1 + $3) + $2 + $4)) + 2 }'
}

# Takes a limit on the CPU time, the lines that the list has to start with, and the arguments.
expect_within() {
  limit=$1 expected=$2
  shift 2
  (ulimit -t "$limit"; "$PROGRAM" "$@" > out) || { echo "$*: took over $limit s"; exit 1; }
  [ "$(head -n 2 out)" = "$expected" ] || { echo "$*: got $(head -n 2 out)"; exit 1; }
}

printf '0 0 6\n50 0 6\n0 75 6\n50 75 6\n25 112 6\n' > bracket
awk 'BEGIN { for (x = 0; x < 25000; x++) for (y = 0; y < 4; y++) print 25 * x, 25 * y, 6 }' > flat
awk '{ print $2, $1, $3 }' flat > upright

limit=$(time_to_allow bracket flat --top 1)
expect_within "$limit" 'The best 1 of 1,899,872 placements.' bracket upright --top 1

limit=$(time_to_allow bracket flat --top 1 --wall 6)
expect_within "$limit" 'The best 1 of 1,299,936 placements.
Left out: 0 by the outline, 0 by no-drill areas, 599,936 by walls to holes.' \
  bracket upright --top 1 --wall 6
