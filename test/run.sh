#!/bin/sh
# Tests the output and exit codes of the built program, $PROGRAM. It runs in an empty folder.
set -eu

# Runs a command, saves what it prints in the files out and err, and checks its exit code.
expect_exit() {
  expected_code=$1
  shift
  code=0
  "$@" > out 2> err || code=$?
  if [ "$code" != "$expected_code" ]; then
    echo "$*: expected exit code $expected_code, but got $code: $(cat err)"
    exit 1
  fi
}

expect_text() {
  grep -qF -- "$2" "$1" || { echo "expected '$2' in $1, but got: $(cat "$1")"; exit 1; }
}

printf -- '-9000 0\n0 1500\n9000 0\n' > ridge
expect_exit 0 "$PROGRAM" ridge --sun 4,-2 --width 200 -o series
expect_text series/01-sun+4.ppm '200 90'
expect_text series/02-sun-2.ppm '200 90'

expect_exit 0 "$PROGRAM" --help
expect_text out usage
