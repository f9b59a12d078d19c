#!/bin/sh
# Tests the output and exit codes of the built program, $PROGRAM. It runs in an empty folder.
set -eu

# Runs the program, saves what it prints in the files out and err, and checks its exit code.
expect_exit() {
  expected_code=$1
  shift
  code=0
  "$PROGRAM" "$@" > out 2> err || code=$?
  if [ "$code" != "$expected_code" ]; then
    echo "$*: expected exit code $expected_code, but got $code: $(cat err)"
    exit 1
  fi
}

expect_text() {
  grep -qF -- "$2" "$1" || { echo "expected '$2' in $1, but got: $(cat "$1")"; exit 1; }
}

expect_exit 0 27
expect_text out 'steps:   111 (41 odd, 70 even)'

expect_exit 1 27 --limit 110
expect_text out 'outcome: unfinished'

expect_exit 1 7 --multiplier 5
expect_text out 'steps:   1000150 ('

expect_exit 2 0
expect_text err 'above 0'

expect_exit 0 --help
expect_text out usage
expect_text out --until-drop

printf '\377' | expect_exit 2 -
expect_text err 'a whole number'

if [ -w /dev/full ]; then
  code=0
  "$PROGRAM" 27 > /dev/full 2> err || code=$?
  [ "$code" = 3 ] || { echo "a lost report gave exit code $code"; exit 1; }

  code=0
  "$PROGRAM" k --over 1..3 > /dev/full 2> err || code=$?
  [ "$code" = 3 ] || { echo "a lost survey gave exit code $code"; exit 1; }
fi
