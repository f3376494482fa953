#!/bin/sh
# Runs the built program on 10,000 compresses in one cell. The removal of one in the middle wasn't
# logged, so each of the later ones has to look through the rest of the log for a rinse that counts.
set -eu
example=$(dirname "$0")/../example

awk 'BEGIN {
  print "time,action,area,material"
  for (i = 0; i < 10000; i++) {
    day = int(i / 24)
    month = int(day / 28)
    hour = sprintf("%d-%02d-%02d %02d", 2026 + month / 12, month % 12 + 1, day % 28 + 1, i % 24)
    print hour ":00,apply,A1,ammonium carbonate"
    if (i != 5000) print hour ":15,remove,A1"
    print hour ":20,rinse,A1"
  }
}' > log.csv

code=0
"$PROGRAM" log.csv --limits "$example/limits.csv" > out || code=$?
test "$code" = 1
test "$(grep -c '^    ! no removal' out)" = 1
test "$(grep -c '^    ! long contact' out)" = 0
test "$(grep -c '^    ! missed rinse' out)" = 4999

# However long ago that was, --since doesn't leave it out.
code=0
"$PROGRAM" log.csv --limits "$example/limits.csv" --since '9999-12-31 23:59' > recent || code=$?
test "$code" = 1
{ echo 'Since 9999-12-31 23:59. Flagged regions left out: 0.'; cat out; } | cmp - recent

# It blocks each of the later rinses. Then come 10,000 removals, each in a cell of its own.
awk 'BEGIN { for (i = 1; i <= 10000; i++) print "2026-01-01 09:00,remove,C" i }' >> log.csv
code=0
"$PROGRAM" log.csv --limits "$example/limits.csv" --now '2028-01-01 09:00' > out || code=$?
test "$code" = 1
test "$(grep -cx '    remove first (1 cell): A1' out)" = 4999
test "$(grep -c '^! removal of line [0-9]* lifts nothing (1 cell): C' out)" = 10000
grep -qx '  after the work above (10001 cells): A1, C1:C10000' out
