#!/bin/sh
# Tests the output and exit codes of the built program, $PROGRAM. It runs in an empty folder.
set -e

# Runs the program, saves what it prints in the files out and err, and checks its exit code.
expect_exit() {
  expected_code=$1
  shift
  code=0
  "$PROGRAM" "$@" > out 2> err || code=$?
  if [ "$code" != "$expected_code" ]; then
    echo "$*: expected exit code $expected_code, but got $code: $(cat err)"
    exit 1
  fi
}

expect_text() {
  grep -qF -- "$2" "$1" || { echo "expected '$2' in $1, but got: $(cat "$1")"; exit 1; }
}

printf 'a 300 50 60 0\na 220 180 40 2\n' > trace
expect_exit 0 --zone a=100000:100 trace
expect_text out 'Improvement'
expect_text out 'against 20.000 ms now'

expect_exit 0 --zone a=100000:100 --max-scale 5 < trace
expect_text out 'No saving'

printf 'a 1 2 three 4\n' > damaged
expect_exit 1 --zone a=100000:100 trace damaged
expect_text out "damaged:1: REFAULTS isn't a count: a 1 2 three 4"

printf 'a 300 50 60 1' | expect_exit 1 --zone a=100000:100 trace -
expect_text out '-:1: the line has no ending, so it may be cut short: a 300 50 60 1'

expect_exit 2 --zone a=100000:100 missing
expect_text err 'no such file or folder'

expect_exit 0 --help
expect_text out usage

if [ -w /dev/full ]; then
  code=0
  "$PROGRAM" --zone a=100000:100 trace > /dev/full 2> err || code=$?
  [ "$code" = 3 ]
  expect_text err 'the output is incomplete'
fi
