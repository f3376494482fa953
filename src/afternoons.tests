// An hour of one digit may have been read from a 12-hour clock.
import server/scenarios { CommandResult }
import ./command { run_on }
import ./helpers { log_of, slow_limits }
import ./sheet { BadRow }
import ./times { GivenTime }

fn refusal(place: Str, time: Str) -> CommandResult {
  stderr = "patches: {place}: time \"{time}\" could be in the afternoon: "
    + "write it on the 24-hour clock, with two digits\n"
  CommandResult { exit_code: 2, stderr }
}

test "a rinse at three in the afternoon isn't given twelve more hours to dry" with scenarios {
  expect run_on(slow_limits, log_of("2026-05-04 3:00,rinse,A1,\n2026-05-05 9:00,coat,A1,lime"))
    == refusal("log.csv:2", "2026-05-04 3:00")
}

test "an evening's TIME isn't read as the morning" with scenarios {
  option = each("--now", "--since")
  expect run_on(slow_limits, log_of("2026-05-04 18:45,apply,A1,salt"), "{option} '2026-05-04 6:59'")
    == refusal(option, "2026-05-04 6:59")
}

test "however a time is written, it's read as meant on either clock, or is refused" {
  date = each("2026-05-04", "2026-5-4") + each(" ", "T", "  ", "\u{a0}")
  ending = each(":30", ":30:15") + each("", "Z", "+02:00", " +0545")
  midnight = GivenTime.parse("{date}00{ending}", []).moment
  for hour in 0..24 {
    moment = midnight + 1h * hour
    expect GivenTime.parse("{date}{hour.zero_pad(2)}{ending}", []).moment == moment

    // From 7:00 to 18:59, people are at work, and may write the hour as a 12-hour clock shows it.
    if 13 <= hour <= 18 {
      expect GivenTime.parse("{date}{hour - 12}{ending}", []) fails BadRow { .. }
    } else if hour == 0 or hour >= 7 {
      expect GivenTime.parse("{date}{hour}{ending}", []).moment == moment
    }
  }
}
