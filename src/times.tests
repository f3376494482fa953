import server/scenarios { CommandResult }
import ./command { run_on }
import ./helpers { entries_of, log_of, mistakes_in, quick_limits, slow_limits }
import ./limits
import ./work_log

fn time_between(first: Str, second: Str) -> Duration {
  entries = entries_of("{first},rinse,A1\n{second},rinse,A1")
  entries[1].time - entries[0].time
}

expect time_between("2028-02-28 23:50", "2028-03-01T00:10:30") == 24h + 20m + 30s
expect time_between("2026-03-29 01:50+01:00", "2026-03-29 03:10 +02:00") == 20m
expect time_between("2026-05-04T09:00:00Z", "2026-05-04 05:00-05:00") == 1h
expect time_between("0001-01-01 00:00", "9999-12-31 00:00") == 24h * 3_652_058

test "a time that's incomplete or impossible is refused" {
  text = each("2026-05-04", "09:30", "2026-02-30 09:30", "2026-05-04 25:00", "04/05/2026 09:30")
  expect mistakes_in("{text},rinse,A1")
    == ["time should be like 2026-05-04 09:30, but is \"{text}\""]
}

test "a lost digit doesn't shorten a contact" {
  expect mistakes_in("2026-05-04 09:00,apply,A1,salt\n2026-05-04 09:4,remove,A1")
    == [`time should be like 2026-05-04 09:30, but is "2026-05-04 09:4"`]
}

test "a time that loses any digit of its minutes, seconds or offset is refused" (seconds: u32) {
  written = "{Moment.from_seconds(seconds)}"
  for size in ["2026-05-04T09:30".size, "2026-05-04T09:30:00".size] {
    for offset in ["", "Z", "+02:00", " +0545"] {
      for text in ["T", " "].map(gap => written[..size].replace("T", gap) + offset) {
        _ = GivenTime.parse(text)
        for at in "2026-05-04T09:".size..text.size {
          if text[at].is_digit() {
            expect GivenTime.parse(text[..at] + text[at + 1..]) fails BadTime { .. }
          }
        }
      }
    }
  }
}

test "a span of time isn't taken for an offset that no place has" {
  text = each("2026-05-04 09:00-09:20", "2026-05-04 14:00-14:30")
  expect mistakes_in("{text},rinse,A1")
    == ["time should be like 2026-05-04 09:30, but is \"{text}\""]
}

test "a coat isn't passed as dry because spans of time were read as offsets" {
  expect mistakes_in("2026-05-04 09:00-10:00,rinse,A1\n2026-05-04 09:30-11:00,coat,A1,lime") == [
    `time "2026-05-04 09:00-10:00" could be a span: give one time, or seconds before a UTC offset`,
    `time "2026-05-04 09:30-11:00" could be a span: give one time, or seconds before a UTC offset`,
  ]
}

fn clock_text(minutes: Int) -> Text { "{(minutes / 60).zero_pad(2)}:{(minutes % 60).zero_pad(2)}" }

test "no span within a day is read as a time, and every western offset can still be written" {
  dash = each("-", " -")
  midnight = GivenTime.parse("2026-05-04 00:00Z").moment
  for start in 0..24 * 60 by 20 {
    for end in 0..24 * 60 by 15 {
      clock = "2026-05-04 {clock_text(start)}"
      full = dash + clock_text(end)
      for ending in [full, full.replace(":", ""), copy full.trim_suffix(":00")] {
        if end > start { expect GivenTime.parse(clock + ending) fails BadTime { .. } }
        if end > 12 * 60 { continue }
        moment = midnight + 1m * (start + end)
        expect GivenTime.parse("{clock}:00{ending}").moment == moment
        if end <= start { expect GivenTime.parse(clock + ending).moment == moment }
      }
    }
  }
}

expect time_between("2026-05-04 09:00+05:45", "2026-05-04 09:00-03:30") == 9h + 15m

expect mistakes_in("2026-05-04 09:00,rinse,A1\n2026-05-04 10:00Z,rinse,A1")
  == ["either every time needs a UTC offset, or none may have one"]

// An hour of one digit may have been read from a 12-hour clock.
fn afternoon_refusal(place: Str, time: Str) -> CommandResult {
  stderr = "patches: {place}: time \"{time}\" could be in the afternoon: "
    + "write it on the 24-hour clock, with two digits\n"
  CommandResult { exit_code: 2, stderr }
}

test "a rinse at three in the afternoon isn't given twelve more hours to dry" with scenarios {
  expect run_on(slow_limits, log_of("2026-05-04 3:00,rinse,A1,\n2026-05-05 9:00,coat,A1,lime"))
    == afternoon_refusal("log.csv:2", "2026-05-04 3:00")
}

test "an evening's TIME isn't read as the morning" with scenarios {
  option = each("--now", "--since")
  expect run_on(slow_limits, log_of("2026-05-04 18:45,apply,A1,salt"), "{option} '2026-05-04 6:59'")
    == afternoon_refusal(option, "2026-05-04 6:59")
}

test "however a time is written, it's read as meant on either clock, or is refused" {
  date = each("2026-05-04", "2026-5-4") + each(" ", "T", "  ", "\u{a0}")
  ending = each(":30", ":30:15") + each("", "Z", "+02:00", " +0545")
  midnight = parse_option("{date}00{ending}", :undecided).moment
  for hour in 0..24 {
    moment = midnight + 1h * hour
    expect parse_option("{date}{hour.zero_pad(2)}{ending}", :undecided).moment == moment

    // From 7:00 to 18:59, people are at work, and may write the hour as a 12-hour clock shows it.
    if 13 <= hour <= 18 {
      expect parse_option("{date}{hour - 12}{ending}", :undecided) fails BadTime { .. }
    } else if hour == 0 or hour >= 7 {
      expect parse_option("{date}{hour}{ending}", :undecided).moment == moment
    }
  }
}

test "the time has an offset just when the log's times do" {
  (logged, asked) = (each("", "Z", "+02:00"), each("", "Z", "+01:00"))
  log = work_log.parse(log_of("2026-05-04 09:00{logged},rinse,A1"), limits.parse(quick_limits))
  if logged.is_empty() == asked.is_empty() {
    _ = parse_option("2026-05-04 09:30{asked}", log.offsets)
  } else {
    expect parse_option("2026-05-04 09:30{asked}", log.offsets) fails BadTime { .. }
  }
}

test "a time that the log would refuse is refused" {
  text = each("", "now", "09:30", "2026-05-04", "2026-05-04 09:4", "2026-05-04 09:00-10:00")
  expect parse_option(text, :undecided) fails BadTime { .. }
}

test "--now is refused if it isn't written like the log's times" with scenarios {
  rows = """
    2026-03-29 01:50+01:00,apply,A1:B1,salt
    2026-03-29 00:10+01:00,apply,C1,pulp
    2026-03-29 03:02:30+02:00,remove,A1,
    """
  (now, message) = each(
    ("2026-03-29 03:05", "time should have a UTC offset just when the log's times do"),
    ("2026-01-01 00:00", "time should have a UTC offset just when the log's times do"),
    ("today", `time should be like 2026-05-04 09:30, but is "today"`),
    ("", `time should be like 2026-05-04 09:30, but is ""`),
  )
  expect run_on(slow_limits, log_of(rows), "--now '{now}'")
    == CommandResult { exit_code: 2, stderr: "patches: --now: {message}\n" }
}

test "--since is refused if it isn't written like the log's times" with scenarios {
  (plain, with_offset) =
    ("2026-05-04 09:00,apply,A1:C2,salt", "2026-03-28 16:00+01:00,coat,A1,lime")
  wrong_offset = "time should have a UTC offset just when the log's times do"
  (rows, since, message) = each(
    (plain, "2026-05-05 00:00+02:00", wrong_offset),
    (with_offset, "2026-03-29 09:00", wrong_offset),
    (plain, "2026-05-05", `time should be like 2026-05-04 09:30, but is "2026-05-05"`),
    (plain, "", `time should be like 2026-05-04 09:30, but is ""`),
  )
  expect run_on(slow_limits, log_of(rows), "--since '{since}'")
    == CommandResult { exit_code: 2, stderr: "patches: --since: {message}\n" }
}

fn printed_after(text: Str, wait: Duration = 0s) -> Text {
  now = parse_option(text, :undecided)
  now.format(first_second_after(now.moment, wait))
}

expect printed_after(" 2026-5-4T9:30:00 ") == "2026-05-04 09:30"
expect printed_after("2026-05-04  09:30:07") == "2026-05-04 09:30:07"
expect printed_after("2026-05-04 09:30Z") == "2026-05-04 09:30+00:00"
expect printed_after("2026-05-04 23:50 +0545", 20m) == "2026-05-05 00:10+05:45"
expect printed_after("2026-05-04 01:00:00-03:30") == "2026-05-04 01:00-03:30"
expect printed_after("0001-01-01 00:00:01") == "0001-01-01 00:00:01"
expect printed_after("9999-12-31 23:50", 20m) == "10000-01-01 00:10"
expect printed_after("2026-05-04 09:30", 24h * 146_097 * 80) == "34026-05-04 09:30"

expect [-5, 5].map(start => last_second_within(Moment.from_seconds(start), 1500ms)) == [-4, 6]
expect [-5, 5].map(start => first_second_after(Moment.from_seconds(start), 1500ms)) == [-3, 7]

type Quarters = Int where 0 <= it <= 14 * 4

test "a printed time reads back" (days: u16, seconds: i32, quarters: Quarters?) {
  now = GivenTime {
    moment: Moment.from_seconds(seconds) + 24h * 40 * days,
    offset: quarters.map(count => count * 15 * 60),
  }

  expect parse_option(now.format(now.moment.seconds()), :undecided) == now
}
