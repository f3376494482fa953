import ./helpers { entries_of }

fn printed_after(text: Str, wait: Duration = 0s) -> Text {
  now = GivenTime.parse(text, [])
  now.format(first_second_after(now.moment, wait))
}

expect printed_after(" 2026-5-4T9:30:00 ") == "2026-05-04 09:30"
expect printed_after("2026-05-04  09:30:07") == "2026-05-04 09:30:07"
expect printed_after("2026-05-04 09:30Z") == "2026-05-04 09:30+00:00"
expect printed_after("2026-05-04 23:50 +0545", 20m) == "2026-05-05 00:10+05:45"
expect printed_after("2026-05-04 01:00:00-03:30") == "2026-05-04 01:00-03:30"
expect printed_after("0001-01-01 00:00:01") == "0001-01-01 00:00:01"
expect printed_after("9999-12-31 23:50", 20m) == "10000-01-01 00:10"
expect printed_after("2026-05-04 09:30", 24h * 146_097 * 80) == "34026-05-04 09:30"

expect [-5, 5].map(start => last_second_within(Moment.from_seconds(start), 1500ms)) == [-4, 6]
expect [-5, 5].map(start => first_second_after(Moment.from_seconds(start), 1500ms)) == [-3, 7]

type Quarters = Int where 0 <= it <= 14 * 4

test "a printed time reads back" (days: u16, seconds: i32, quarters: Quarters?) {
  now = GivenTime {
    moment: Moment.from_seconds(seconds) + 24h * 40 * days,
    offset: quarters.map(count => count * 15 * 60),
  }

  expect GivenTime.parse(now.format(now.moment.seconds()), []) == now
}

test "the time has an offset just when the log's times do" {
  (logged, asked) = (each("", "Z", "+02:00"), each("", "Z", "+01:00"))
  entries = entries_of("2026-05-04 09:00{logged},rinse,A1")
  if logged.is_empty() == asked.is_empty() {
    _ = GivenTime.parse("2026-05-04 09:30{asked}", entries)
  } else {
    expect GivenTime.parse("2026-05-04 09:30{asked}", entries) fails BadRow { .. }
  }
}

test "a time that the log would refuse is refused" {
  text = each("", "now", "09:30", "2026-05-04", "2026-05-04 09:4", "2026-05-04 09:00-10:00")
  expect GivenTime.parse(text, []) fails BadRow { .. }
}
