// What the command does with files that it can't use, and with output that nobody reads.
import server/scenarios { CommandResult, run_command, start_command }
import ./command { file_arguments, run_on, with_files }
import ./helpers { log_of, partial_removal, quick_limits }

test "bad lines are all named, and there's no report" with scenarios {
  stderr = """
    patches: log.csv:2: time should be like 2026-05-04 09:30, but is "noon"
    patches: log.csv:6: the limits have no coat called "wax"

    """
  rows = "noon,rinse,A1\n{partial_removal}\n2026-05-04 10:00,coat,A1,wax"
  expect run_on(quick_limits, log_of(rows)) == CommandResult { exit_code: 2, stderr }
}

fn warning_of_joined(file: Str, lines: Str) -> Text {
  "patches: {file}: a quoted cell runs on from {lines}, so check that it hides no row\n"
}

test "a mistyped line doesn't vanish into a note without a word" with scenarios {
  rows = """
    2026-05-04 09:00,rinse,A1,,"sky
    09:10, apply, A1-B2, salt, crack of 3"
    """
  expect run_on(quick_limits, log_of(rows)).stderr == warning_of_joined("log.csv", "line 2")
}

test "a note of several lines is shown on one, and later rows keep their numbers" with scenarios {
  rows = """
    2026-05-04 09:00,rinse,A1,,"sky
    and halo"
    2026-05-05 09:00,coat,A1,lime,
    """
  stdout = """
    A1 is reached by 1 region.

    Region 1 (1 cell): A1
      line 2  2026-05-04 09:00  rinse with water [sky and halo]
      line 4  2026-05-05 09:00  coat with lime

    """
  expect run_on(quick_limits, log_of(rows), "--at A1")
    == CommandResult { stdout, stderr: warning_of_joined("log.csv", "line 2") }
}

test "ditto marks are refused at the line of the first" with scenarios {
  rows = """
    2026-05-04 09:00,rinse,A1,,sky
    2026-05-04 09:05,rinse,B1,,"
    2026-05-04 09:10,apply,C1,salt,"
    """
  stderr = "patches: log.csv:3: a quoted cell runs on into what looks like another row\n"
  expect run_on(quick_limits, log_of(rows)) == CommandResult { exit_code: 2, stderr }
}

test "a lost line break in the limits is refused at its line" with scenarios {
  limits = "material,kind,drying_time,note,maker,batch\nlime,coat,1d,newwax,coat,2d\n"
  stderr = "patches: limits.csv:2: it seems to hold another row, so a line break may be missing\n"
  expect run_on(limits, log_of("2026-05-04 09:00,coat,A1,lime"))
    == CommandResult { exit_code: 2, stderr }
}

table LineEnd | typed: Str {
  lf          | "\n"
  crlf        | "\r\n"
  cr          | "\r"
}

test "whatever lines quotes join, the log is refused or their rows are named" (
  notes: List<List<(LineEnd, Text)>>,
) with scenarios {
  var rows = "", joined = List<Text>()
  for later_lines in notes {
    if not later_lines.is_empty() { joined.push("{rows.count("\n") + 2}") }
    note = later_lines.map(((end, text)) => end.typed + text.replace(`"`, `""`)).join("")
    rows.add("2026-05-04 09:00,rinse,A1,,\"sky{note}\"\n")
  }

  ran = run_on(quick_limits, log_of(rows))
  if joined.is_empty() {
    expect ran.exit_code == 0 and ran.stderr == ""
  } else if ran.exit_code == 2 {
    expect ran.stdout == "" and ran.stderr.ends_with("what looks like another row\n")
  } else {
    lines = "{if joined.size == 1 { "line" } else { "lines" }} {joined.join(", ")}"
    expect ran.exit_code == 0 and ran.stderr == warning_of_joined("log.csv", lines)
  }
}

test "joined lines are named in a header, and in the limits too" with scenarios {
  limits = "material,kind,drying_time,\"a\nb\"\n\nlime,coat,1d,\"new\nwax 3\""
  expect run_on(limits, log_of("")).stderr == warning_of_joined("limits.csv", "lines 1, 4")
}

test "files that are missing or swapped are refused" with scenarios {
  with_files(quick_limits, log_of(""), () => {
    (arguments, message) = each(
      ("x.csv -l limits.csv", "x.csv: no such file or folder"),
      ("limits.csv -l log.csv", "log.csv:1: the header lacks kind, drying_time"),
    )
    expect run_command(arguments) == CommandResult { exit_code: 2, stderr: "patches: {message}\n" }
  })
}

fn damaged(text: Str, position: u16, new_byte: u8?) -> List<u8> {
  var bytes = copy text.bytes
  at = Int(position) % bytes.size
  if new_byte is some(byte) { bytes[at] = byte } else { bytes.truncate(at) }
  bytes
}

test "a damaged file gets either a report or a refusal" (
  damages_log: Bool,
  position: u16,
  new_byte: u8?,
) with scenarios {
  log = log_of(partial_removal)
  at = Int(position) % log.size
  is_in_note = log[..at].has('"') and log[at + 1..].has('"')
  splits_note = damages_log and is_in_note and new_byte is some('\n' | '\r')
  ran = if damages_log {
    run_on(quick_limits, damaged(log, position, new_byte))
  } else {
    run_on(damaged(quick_limits, position, new_byte), log)
  }

  if ran.stdout.is_empty() {
    expect ran.exit_code == 2 and ran.stderr.starts_with("patches: ")
  } else {
    expect ran.exit_code == if ran.stdout.contains("with 0 flagged") { 0 } else { 1 }
    expect ran.stderr == if splits_note { warning_of_joined("log.csv", "line 2") } else { "" }
  }
}

test "a reader that goes away ends the tool with 141" with scenarios {
  with_files(quick_limits, log_of(partial_removal), () => {
    process = start_command(file_arguments)
    process.close_output()
    expect process.wait_for_exit(1m) == 141
  })
}
