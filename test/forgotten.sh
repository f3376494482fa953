#!/bin/sh
# Runs the built program on 10,000 compresses in one cell. The removal of one in the middle wasn't
# logged, so each of the later ones has to look through the rest of the log for a rinse that counts.
set -eu
example=$(dirname "$0")/../example

awk 'BEGIN {
  print "time,action,area,material"
  for (i = 0; i < 10000; i++) {
    day = int(i / 24)
    month = int(day / 28)
    hour = sprintf("%d-%02d-%02d %02d", 2026 + month / 12, month % 12 + 1, day % 28 + 1, i % 24)
    print hour ":00,apply,A1,ammonium carbonate"
    if (i != 5000) print hour ":15,remove,A1"
    print hour ":20,rinse,A1"
  }
}' > log.csv

code=0
"$PROGRAM" log.csv --limits "$example/limits.csv" > out || code=$?
test "$code" = 1
test "$(grep -c '^    ! no removal' out)" = 1
test "$(grep -c '^    ! long contact' out)" = 0
test "$(grep -c '^    ! missed rinse' out)" = 4999

# However long ago that was, --since doesn't leave it out.
code=0
"$PROGRAM" log.csv --limits "$example/limits.csv" --since '9999-12-31 23:59' > recent || code=$?
test "$code" = 1
{ echo 'Since 9999-12-31 23:59. Flagged regions left out: 0.'; cat out; } | cmp - recent
