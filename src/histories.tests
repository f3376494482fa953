import time
import ./helpers { day_of }

fn history_of(rows: [Str]) -> Text { lines(survey.examine(day_of(rows))[0]).join("\n") }

expect [0s, 20m + 1s, 25h + 5m, 48h].map(duration => duration_text(duration))
  == ["0m", "20m 1s", "1d 1h 5m", "2d"]

test "a duration is printed exactly" (duration: Duration) {
  length = max(duration, -duration)  // No time or limit in a report is negative.
  expect time.parse_duration(duration_text(length)) == length
}

test "a compress with no removal is shown with no duration" {
  expect history_of(["08:00,remove,A1", "09:00,apply,A1,salt", "15:00,coat,A1,lime"]) == """
      line 2  2026-05-04 08:00  remove (lifts nothing here)
        ! stray removal: it matches no compress anywhere in its area
      line 3  2026-05-04 09:00  apply salt
        ! no removal: none is recorded here, so the contact time is unknown
      line 4  2026-05-04 15:00  coat with lime
        ! too soon: the compress of line 3 hadn't been removed
    """
}

test "each problem is explained below its step" {
  rows = [
    "09:00,apply,A1,salt",
    "09:10,apply,A1,pulp",
    "09:25,remove,A1",
    "10:30,rinse,A1",
    "11:00,apply,A1,salt",
    "11:10,remove,A1",
    "12:00,coat,A1,lime",
  ]
  expect history_of(rows) == """
      line 2  2026-05-04 09:00  apply salt
        ! long contact: on for 25m, and the limit is 20m
        ! missed rinse: left unrinsed for 1h 5m, and the limit is 30m
      line 3  2026-05-04 09:10  apply pulp
        ! treated twice: the compress of line 2 hadn't been removed
      line 4  2026-05-04 09:25  remove salt of line 2 after 25m, and pulp of line 3 after 15m
      line 5  2026-05-04 10:30  rinse with water
      line 6  2026-05-04 11:00  apply salt
        ! missed rinse: still unrinsed when the coat of line 8 went on
        ! treated twice: applied 2 times, and the limit is 1
      line 7  2026-05-04 11:10  remove salt of line 6 after 10m
      line 8  2026-05-04 12:00  coat with lime
        ! too soon: dried for 50m after line 7, and needed 3h
    """
}

test "a rinse over a compress is shown, but isn't counted" {
  expect history_of(["09:00,apply,A1,salt", "09:05,rinse,A1", "09:10,remove,A1"]) == """
      line 2  2026-05-04 09:00  apply salt
        ! missed rinse: no rinse reached the wall here after its removal
      line 3  2026-05-04 09:05  rinse with water
      line 4  2026-05-04 09:10  remove salt of line 2 after 10m
    """
}

test "a cell can't add a line or control the terminal" {
  expect history_of(["\t09:00,rinse,A1,,\"two\nlines\u{1b}\""])
    == "  line 2  2026-05-04 09:00  rinse with water [two lines\u{fffd}]"
}
