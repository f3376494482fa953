#!/bin/sh
# Runs the built program on a log of 30,000 lines: a chain of 10,000 compresses, each of which is
# removed and rinsed in time, but shares its last row of cells with the next.
set -eu
example=$(dirname "$0")/../example

awk 'BEGIN {
  print "time,action,area,material"
  for (i = 0; i < 10000; i++) {
    day = int(i / 24)
    month = int(day / 28)
    hour = sprintf("%d-%02d-%02d %02d", 2026 + month / 12, month % 12 + 1, day % 28 + 1, i % 24)
    area = sprintf("A%d:CV%d", 10 * i + 1, 10 * i + 11)
    print hour ":00,apply," area ",ammonium carbonate"
    print hour ":15,remove," area
    print hour ":20,rinse," area
  }
}' > log.csv

cat > expected <<END
10000100 cells treated, in 19,999 regions, with 9,999 flagged.
END

code=0
"$PROGRAM" log.csv --limits "$example/limits.csv" > out || code=$?
test "$code" = 1
head -n 1 out | diff expected -
test "$(grep -c '^    ! ' out)" = 9999
test "$(grep -c '^    ! treated twice: applied 2 times' out)" = 9999
