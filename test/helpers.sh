# What the scripts share. They start in an empty folder, with the built program's path in $PROGRAM.
example=$(dirname "$0")/../example

# Runs the program with its errors in the file err, and checks its exit code.
expect_exit() {
  expected_code=$1
  shift
  code=0
  "$PROGRAM" "$@" 2> err || code=$?
  if [ "$code" != "$expected_code" ]; then
    echo "$*: expected exit code $expected_code, but got $code: $(cat err)" >&2
    exit 1
  fi
}

# Prints a log with a compress for each area on standard input. They go on an hour apart, and each
# has three lines, since it's removed and rinsed in time.
log_of_compresses() {
  echo 'time,action,area,material'
  awk '{
    i = NR - 1
    day = int(i / 24)
    month = int(day / 28)
    hour = sprintf("%d-%02d-%02d %02d", 2026 + month / 12, month % 12 + 1, day % 28 + 1, i % 24)
    print hour ":00,apply," $0 ",ammonium carbonate"
    print hour ":15,remove," $0
    print hour ":20,rinse," $0
  }'
}
