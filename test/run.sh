#!/bin/sh
# Tests the output and exit codes of the built program, $PROGRAM. It runs in an empty folder.
set -eu

# Runs a command, saves what it prints in the files out and err, and checks its exit code.
expect_exit() {
  expected_code=$1
  shift
  code=0
  "$@" > out 2> err || code=$?
  if [ "$code" != "$expected_code" ]; then
    echo "$*: expected exit code $expected_code, but got $code: $(cat err)"
    exit 1
  fi
}

expect_text() {
  grep -qF -- "$2" "$1" || { echo "expected '$2' in $1, but got: $(cat "$1")"; exit 1; }
}

printf '0 0 4\n50 0 5\n0 21 3\n' > bracket
printf '100 100 4\n130 140 5\n' > plate
expect_exit 0 "$PROGRAM" bracket plate
expect_text out '2 placements.'
expect_text out '(0, 21): drill 3 at (416/5, 563/5), about (83.200, 112.600)'

# A pipe can only be read once, but it may be named as both files, as a plain file may.
"$PROGRAM" bracket bracket > expected
expect_exit 0 sh -c 'cat bracket | "$PROGRAM" /dev/stdin /dev/stdin'
cmp out expected
expect_exit 0 sh -c 'cat bracket | "$PROGRAM" /dev/stdin /dev/fd/0'
cmp out expected

# Two pipes are still two patterns.
expect_exit 0 sh -c 'cat bracket | { cat plate | "$PROGRAM" /dev/fd/3 /dev/stdin; } 3<&0'
expect_text out '(0, 0): lines up with (100, 100)'

: > empty
expect_exit 1 "$PROGRAM" bracket empty
expect_text out 'No placements.'

expect_exit 2 "$PROGRAM" bracket missing
expect_text err 'no such file or folder'

printf '0 0 \377\n' > binary
expect_exit 2 "$PROGRAM" binary plate
expect_text err 'UTF-8'

if [ -w /dev/full ]; then
  expect_exit 3 sh -c '"$PROGRAM" bracket plate > /dev/full'
  expect_text err 'the output is incomplete'
fi

expect_exit 0 "$PROGRAM" --help
expect_text out usage
