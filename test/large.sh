#!/bin/sh
# Runs the built program on a log of 30,000 lines: a chain of 10,000 compresses, each of which is
# removed and rinsed in time, but shares its last row of cells with the next.
set -eu
example=$(dirname "$0")/../example

awk 'BEGIN {
  print "time,action,area,material"
  for (i = 0; i < 10000; i++) {
    day = int(i / 24)
    month = int(day / 28)
    hour = sprintf("%d-%02d-%02d %02d", 2026 + month / 12, month % 12 + 1, day % 28 + 1, i % 24)
    area = sprintf("A%d:CV%d", 10 * i + 1, 10 * i + 11)
    print hour ":00,apply," area ",ammonium carbonate"
    print hour ":15,remove," area
    print hour ":20,rinse," area
  }
}' > log.csv

cat > expected <<END
10000100 cells treated, in 19,999 regions, with 9,999 flagged.
END

code=0
"$PROGRAM" log.csv --limits "$example/limits.csv" > out || code=$?
test "$code" = 1
head -n 1 out | diff expected -
test "$(grep -c '^    ! ' out)" = 9999
test "$(grep -c '^    ! treated twice: applied 2 times' out)" = 9999

# The last compress has just come off, and the work list is asked about far more than was treated.
code=0
"$PROGRAM" log.csv --limits "$example/limits.csv" --now '2027-03-25 15:15' --at A1:ZZZ1000000000 \
  > out || code=$?
test "$code" = 1
grep -qx 'At 2027-03-25 15:15. Later lines left out: 1.' out
grep -qx '  by 2027-03-25 15:45, ammonium carbonate of line 29999 (1100 cells): A99991:CV100001' out
grep -qx '  now (9952000 cells): A1:CV99520' out
test "$(grep -c '^  from .* (1000 cells)' out)" = 47
grep -qx '  untreated (18277989999900 cells): CW1:ZZZ100001, A100002:ZZZ1000000000' out

# Only the last 16 compresses went on that day. The first of them overlaps one from the day before.
code=0
"$PROGRAM" log.csv --limits "$example/limits.csv" --since '2027-03-25 00:00' --all > out || code=$?
test "$code" = 1
cat > expected <<END
Since 2027-03-25 00:00. Flagged regions left out: 9983.
10000100 cells treated, in 19,999 regions, with 16 flagged.
END
head -n 2 out | diff expected -
test "$(grep -c '^Region ' out)" = 32
test "$(grep -c '^    ! ' out)" = 16
