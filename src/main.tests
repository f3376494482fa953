// What the command does with files that it can't use, and with output that nobody reads.
import server/scenarios { CommandResult, run_command, start_command }
import ./command { file_arguments, run_on, with_files }
import ./helpers { log_of, multiline_warning, partial_removal, quick_limits }

test "bad lines are all named, and there's no report" with scenarios {
  stderr = """
    patches: log.csv:2: time should be like 2026-05-04 09:30, but is "noon"
    patches: log.csv:6: the limits have no coat called "wax"

    """
  rows = "noon,rinse,A1\n{partial_removal}\n2026-05-04 10:00,coat,A1,wax"
  expect run_on(quick_limits, log_of(rows)) == CommandResult { exit_code: 2, stderr }
}

test "files that are missing or swapped are refused" with scenarios {
  with_files(quick_limits, log_of(""), () => {
    (arguments, message) = each(
      ("x.csv -l limits.csv", "x.csv: no such file or folder"),
      ("limits.csv -l log.csv", "log.csv:1: the header lacks kind, drying_time"),
    )
    expect run_command(arguments) == CommandResult { exit_code: 2, stderr: "patches: {message}\n" }
  })
}

fn damaged(text: Str, position: u16, new_byte: u8?) -> List<u8> {
  var bytes = copy text.bytes
  at = Int(position) % bytes.size
  if new_byte is some(byte) { bytes[at] = byte } else { bytes.truncate(at) }
  bytes
}

test "a damaged file gets either a report or a refusal" (
  damages_log: Bool,
  position: u16,
  new_byte: u8?,
) with scenarios {
  log = log_of(partial_removal)
  at = Int(position) % log.size
  is_in_note = log[..at].has('"') and log[at + 1..].has('"')
  splits_note = damages_log and is_in_note and new_byte is some('\n' | '\r')
  ran = if damages_log {
    run_on(quick_limits, damaged(log, position, new_byte))
  } else {
    run_on(damaged(quick_limits, position, new_byte), log)
  }

  if ran.stdout.is_empty() {
    expect ran.exit_code == 2 and ran.stderr.starts_with("patches: ")
  } else {
    expect ran.exit_code == if ran.stdout.contains("with 0 flagged") { 0 } else { 1 }
    expect ran.stderr == if splits_note { multiline_warning("log.csv", "line 2") } else { "" }
  }
}

test "a reader that goes away ends the tool with 141" with scenarios {
  with_files(quick_limits, log_of(partial_removal), () => {
    process = start_command(file_arguments)
    process.close_output()
    expect process.wait_for_exit(1m) == 141
  })
}
