#!/bin/sh
# Runs the built program on a log of 30,000 lines: a chain of 10,000 compresses, each of which is
# removed and rinsed in time, but shares its last row of cells with the next.
set -eu
. "$(dirname "$0")/helpers.sh"

awk 'BEGIN { for (i = 0; i < 10000; i++) printf "A%d:CV%d\n", 10 * i + 1, 10 * i + 11 }' |
  log_of_compresses > log.csv

cat > expected <<END
10000100 cells treated, in 19,999 regions, with 9,999 flagged.
END

expect_exit 1 log.csv --limits "$example/limits.csv" > out
head -n 1 out | diff expected -
test "$(grep -c '^    ! ' out)" = 9999
test "$(grep -c '^    ! treated twice: applied 2 times' out)" = 9999

# The last compress has just come off, and the work list is asked about far more than was treated.
expect_exit 1 log.csv --limits "$example/limits.csv" --now '2027-03-25 15:15' \
  --at A1:ZZZ1000000000 > out
grep -qx 'At 2027-03-25 15:15. Later lines left out: 1.' out
grep -qx '  by 2027-03-25 15:45, ammonium carbonate of line 29999 (1100 cells): A99991:CV100001' out
grep -qx '  now (9952000 cells): A1:CV99520' out
test "$(grep -c '^  from .* (1000 cells)' out)" = 47
grep -qx '  untreated (18277989999900 cells): CW1:ZZZ100001, A100002:ZZZ1000000000' out

# Only the last 16 compresses went on that day. The first of them overlaps one from the day before.
expect_exit 1 log.csv --limits "$example/limits.csv" --since '2027-03-25 00:00' --all > out
cat > expected <<END
Since 2027-03-25 00:00. Flagged regions left out: 9983.
10000100 cells treated, in 19,999 regions, with 16 flagged.
END
head -n 2 out | diff expected -
test "$(grep -c '^Region ' out)" = 32
test "$(grep -c '^    ! ' out)" = 16
