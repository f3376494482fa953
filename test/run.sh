#!/bin/sh
# Runs the built program, $PROGRAM, on the example. It starts in an empty folder.
set -eu
example=$(dirname "$0")/../example

# Runs the program with its errors in the file err, and checks its exit code.
expect_exit() {
  expected_code=$1
  shift
  code=0
  "$PROGRAM" "$@" 2> err || code=$?
  if [ "$code" != "$expected_code" ]; then
    echo "$*: expected exit code $expected_code, but got $code: $(cat err)" >&2
    exit 1
  fi
}

expect_exit 1 "$example/log.csv" --limits "$example/limits.csv" > out
grep -q '^24 cells treated' out

expect_exit 2 missing --limits "$example/limits.csv"
grep -q 'no such file or folder' err

if [ -w /dev/full ]; then
  expect_exit 3 "$example/log.csv" --limits "$example/limits.csv" > /dev/full
  grep -q 'the report is incomplete' err
  expect_exit 3 "$example/log.csv" -l "$example/limits.csv" --now '2026-05-04 09:30' > /dev/full
  expect_exit 3 "$example/log.csv" -l "$example/limits.csv" --since '2026-05-05 00:00' > /dev/full
fi

expect_exit 0 --help > out
grep -q usage out
