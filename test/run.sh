#!/bin/sh
# Runs the built program on the example.
set -eu
. "$(dirname "$0")/helpers.sh"

expect_exit 1 "$example/log.csv" --limits "$example/limits.csv" > out
grep -q '^24 cells treated' out

expect_exit 2 missing --limits "$example/limits.csv"
grep -q 'no such file or folder' err

if [ -w /dev/full ]; then
  expect_exit 3 "$example/log.csv" --limits "$example/limits.csv" > /dev/full
  grep -q 'the report is incomplete' err
  expect_exit 3 "$example/log.csv" -l "$example/limits.csv" --now '2026-05-04 09:30' > /dev/full
  expect_exit 3 "$example/log.csv" -l "$example/limits.csv" --since '2026-05-05 00:00' > /dev/full
fi

expect_exit 0 --help > out
grep -q usage out
