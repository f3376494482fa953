// An hour of one digit may have been read from a 12-hour clock.
import server/scenarios { CommandResult }
import ./command { run_on }

fn refusal(place: Str, time: Str) -> CommandResult {
  stderr = "patches: {place}: time \"{time}\" could be in the afternoon: "
    + "write it on the 24-hour clock, with two digits\n"
  CommandResult { exit_code: 2, stderr }
}

test "a rinse at three in the afternoon isn't given twelve more hours to dry" with scenarios {
  expect run_on("2026-05-04 3:00,rinse,A1,\n2026-05-05 9:00,coat,A1,lime", "")
    == refusal("log.csv:2", "2026-05-04 3:00")
}

test "an evening's TIME isn't read as the morning" with scenarios {
  option = each("--now", "--since")
  expect run_on("2026-05-04 18:45,apply,A1,salt", "{option} '2026-05-04 6:59'")
    == refusal(option, "2026-05-04 6:59")
}
