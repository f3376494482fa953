// A row that's added to a file with no last line break runs on from the row before it.
import server/scenarios { CommandResult }
import ./command { run_on_log }
import ./limits
import ./sheet

const joined = "it seems to hold another row, so a line break may be missing"

test "a row doesn't vanish into the note and the ignored columns" with scenarios {
  log = """
    time,action,area,material,note,who,photo,rh
    2026-05-01 09:00,rinse,B1,,halo,AB,P1,55
    2026-05-04 09:00,rinse,A1,,sky2026-05-04 10:00,coat,A1,lime

    """
  expect run_on_log(log, "")
    == CommandResult { exit_code: 2, stderr: "patches: log.csv:3: {joined}\n" }
}

test "a joined row is found in the header's own order" with scenarios {
  log = """
    action;area;time;material;note;who;photo;rh
    rinse;A1;2026-05-04 09:00;;skycoat;A1;2026-05-04 10:00;lime

    """
  expect run_on_log(log, "--now '2026-05-04 12:00'")
    == CommandResult { exit_code: 2, stderr: "patches: log.csv:2: {joined}\n" }
}

test "the first row doesn't vanish into the header" with scenarios {
  expect run_on_log("time,action,area,material,note2026-05-04 09:00,apply,A1,salt\n", "")
    == CommandResult { exit_code: 2, stderr: "patches: log.csv:1: {joined}\n" }
}

test "a material doesn't vanish into the ignored columns of the limits" {
  expect limits.parse(
    "material,kind,drying_time,note,who,batch\nlime,coat,1d,newwax,coat,2d"
  ) fails bad and bad.mistakes == [sheet.Mistake { line: 2, message: joined }]
}
