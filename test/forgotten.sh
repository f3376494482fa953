#!/bin/sh
# Runs the built program on 10,000 compresses in one cell. The removal of one in the middle wasn't
# logged, so each of the later ones has to look through the rest of the log for a rinse that counts.
set -eu
. "$(dirname "$0")/helpers.sh"

# Line 15,003 is the removal of the 5,001st.
awk 'BEGIN { for (i = 0; i < 10000; i++) print "A1" }' | log_of_compresses | sed 15003d > log.csv

expect_exit 1 log.csv --limits "$example/limits.csv" > out
test "$(grep -c '^    ! no removal' out)" = 1
test "$(grep -c '^    ! long contact' out)" = 0
test "$(grep -c '^    ! missed rinse' out)" = 4999

# However long ago that was, --since doesn't leave it out.
expect_exit 1 log.csv --limits "$example/limits.csv" --since '9999-12-31 23:59' > recent
{ echo 'Since 9999-12-31 23:59. Flagged regions left out: 0.'; cat out; } | cmp - recent

# It blocks each of the later rinses. Then come 10,000 removals, each in a cell of its own.
awk 'BEGIN { for (i = 1; i <= 10000; i++) print "2026-01-01 09:00,remove,C" i }' >> log.csv
expect_exit 1 log.csv --limits "$example/limits.csv" --now '2028-01-01 09:00' > out
test "$(grep -cx '    remove first (1 cell): A1' out)" = 4999
test "$(grep -c '^! removal of line [0-9]* lifts nothing (1 cell): C' out)" = 10000
grep -qx '  after the work above (10001 cells): A1, C1:C10000' out
