// These tests run the real main on a simulated machine.
import time
import server/scenarios { CommandResult, run_command, start_command }
import ./command { file_arguments, run_on, with_files }
import ./helpers { Corners, area_named, log_of, quick_limits, read_map, wall_cells }
import ./histories { Flag }
import ./model { Spot, Tick, Work }

// The compress in C1 is never removed.
const partial_removal = """
  2026-05-04 09:00,apply,A1:C1,salt,"halo, left"
  2026-05-04 09:15,remove,A1:B1
  2026-05-04 09:20,rinse,A1:B1
  """

test "flagged regions are reported, and the others on request" with scenarios {
  stdout = """
    3 cells treated, in 2 regions, with 1 flagged.
      no removal     1 cell in region 2

        A    B    C
      ┌─────────┬────┐
    1 │ 1    1  │ 2! │
      └─────────┴────┘
    Numbers are regions. ! is flagged, and . is untreated.

    Region 2! (1 cell): C1
      line 2  2026-05-04 09:00  apply salt [halo, left]
        ! no removal: none is recorded here, so the contact time is unknown

    """
  expect run_on(quick_limits, log_of(partial_removal)) == CommandResult { exit_code: 1, stdout }
  expect run_on(quick_limits, log_of(partial_removal), "--all").stdout
    .contains("\nRegion 1 (2 cells): A1:B1\n")
}

test "one place can be looked up, and the exit code is about that place" with scenarios {
  stdout = """
    B1 is reached by 1 region.

    Region 1 (2 cells): A1:B1
      line 2  2026-05-04 09:00  apply salt [halo, left]
      line 3  2026-05-04 09:15  remove salt of line 2 after 15m
      line 4  2026-05-04 09:20  rinse with water

    """
  expect run_on(quick_limits, log_of(partial_removal), "--at b1") == CommandResult { stdout }
  expect run_on(quick_limits, log_of(partial_removal), "--at B1:F9").exit_code == 1
  expect run_on(quick_limits, log_of(partial_removal), "--at D1")
    == CommandResult { stdout: "No treatment is recorded in D1.\n" }
  expect run_on(quick_limits, log_of(partial_removal), "--at halo").exit_code == 2
}

// A region, as a person would read it from the report.
data PrintedRegion {
  label: Text,
  cell_count: Int,
  outline: List<Area>,
  lines: List<Int> = [],
  contacts: List<(Int, Int, Duration)> = [],  // The lines that applied and removed, and the time.
  flags: Set<(Int, Flag)> = Set(),
}

fn first_number(text: Str) -> Int {
  text.words().filter_map(word => word.to_int()).first() else panic("there's a number")
}

fn PrintedRegion.read(paragraph: Str) -> PrintedRegion {
  (label, some(rest)) = paragraph.cut_text(" (") else panic("a label is followed by a size")
  (size, some(names)) = rest.cut_text("\n  line").0.cut_text("): ") else panic("there's an outline")
  outline = names.split(',').map(name => area_named(name))
  var region = PrintedRegion { label, cell_count: first_number(size), outline }
  for line in paragraph.lines() {
    if line.starts_with("  line") { region.lines.push(first_number(line)) }
    if line.cut_text("  remove ").1 is some(lifted) and lifted != "(lifts nothing here)" {
      for compress in lifted.split_text(", and ") {
        length = time.parse_duration(compress.cut_text(" after ").1 else "")
          else panic("a lifted compress has a time")
        region.contacts.push((first_number(compress), first_number(line), length))
      }
    }

    for flag in Flag.all {
      if line.starts_with("    ! {flag.title}: ") {
        region.flags.add((region.lines[region.lines.size - 1], flag))
      }
    }
  }

  region
}

// Reads the regions, and expects those of the wanted cells, each with its true outline and history.
fn checked_regions(stdout: Str, spots: [Spot], is_wanted: fn(Spot) -> Bool) -> List<PrintedRegion> {
  printed = stdout.split_text("\n\nRegion ")[1..].map(paragraph => PrintedRegion.read(paragraph))
  for region in printed {
    expect region.cell_count == region.outline.sum(area => area.cell_count())
  }

  for at, cell in wall_cells() {
    spot = spots[at]
    holders = printed.filter(region => region.outline.any(area => area.has(cell)))
    expect holders.size == Int(not spot.done.is_empty() and is_wanted(spot))
    for region in holders {
      expect region.lines == spot.done.map(event => event.line)
      expect region.contacts.sorted()
        == spot.contacts.map(((on, off, minutes)) => (on, off, 1m * minutes)).sorted()
      expect region.flags == spot.flags
      expect region.label.ends_with("!") == not spot.flags.is_empty()
      expect region.cell_count == spots.count(other => other.done == spot.done)
    }
  }

  printed
}

fn expected_summary(printed: [PrintedRegion], spots: [Spot]) -> Text {
  treated = spots.map(spot => spot.done).filter(done => not done.is_empty())
  var text =
    "{treated.size.with_noun("cell")} treated, in {Set.of(treated).size.with_noun("region")}, "
      + "with {printed.count(region => not region.flags.is_empty())} flagged."
  for flag in Flag.all {
    flagged = printed.filter(region => region.flags.any(pair => pair.1 == flag))
    if flagged.is_empty() { continue }
    text.add(" {flag.title} {flagged.sum(region => region.cell_count).with_noun("cell")} in ")
    text.add(if flagged.size == 1 { "region " } else { "regions " })
    text.add(flagged.map(region => region.label.trim_suffix("!")).join(", "))
  }

  text
}

// Expects the summary and the map of these cells, and the histories of those that are wanted.
fn expect_report(stdout: Str, spots: [Spot], is_wanted: fn(Spot) -> Bool) {
  printed = checked_regions(stdout, spots, is_wanted)

  (summary, map) = stdout.cut_text("Numbers are regions").0.cut_text("\n\n")
  expect summary.words().list().join(" ") == expected_summary(printed, spots)

  tiles = read_map((map else "").lines().map(line => copy line))
  for at, cell in wall_cells() {
    label = tiles.first_where(tile => tile.area.has(cell))?.label else "."
    expect (label == ".") == spots[at].done.is_empty()
    expect label.ends_with("!") == not spots[at].flags.is_empty()
    for region in printed {
      expect (label == region.label) == region.outline.any(area => area.has(cell))
    }
  }
}

test "the printed summary, map and histories say what the model does" (
  log: List<Work>,
  shows_all: Bool,
  spare_width: u8,
) with scenarios {
  spots = model.replay_wall(log)
  options = "-w {Int(spare_width) + 1}{if shows_all { " --all" } else { "" }}"
  ran = run_on(quick_limits, log_of(model.rows_of(log)), options)
  expect ran.exit_code == Int(spots.any(spot => not spot.flags.is_empty())) and ran.stderr == ""
  expect_report(ran.stdout, spots, spot => shows_all or not spot.flags.is_empty())
}

test "--since prints what the model does, once the old flags are left out" (
  log: List<Work>,
  since: Tick,
  shows_all: Bool,
) with scenarios {
  full = model.replay_wall(log)
  spots = full.map(spot => spot.as_reported_since(since))
  left_out = Set.of(full.filter(spot => not spots.has(spot)).map(spot => spot.done)).size
  start = model.time_of(since)
  options = "--since '{start}'{if shows_all { " --all" } else { "" }}"
  ran = run_on(quick_limits, log_of(model.rows_of(log)), options)
  expect ran.exit_code == Int(spots.any(spot => not spot.flags.is_empty())) and ran.stderr == ""
  (first_line, some(rest)) = ran.stdout.cut('\n') else panic("a report has several lines")
  expect first_line == "Since {start}. Flagged regions left out: {left_out}."
  expect_report(
    rest,
    spots,
    spot => (shows_all and spot.is_recent(since)) or not spot.flags.is_empty(),
  )
}

fn numbers_on_map(stdout: Str) -> List<(Area, Text)> {
  map = stdout.cut_text("Numbers are regions").0.cut_text("\n\n").1 else ""
  tiles = read_map(map.lines().map(line => copy line))
  tiles.map(tile => (tile.area, tile.label.replace("!", "")))
}

fn paragraphs_of_regions(stdout: Str) -> List<Text> {
  stdout.trim_end().split_text("\n\nRegion ")[1..].map(paragraph => copy paragraph)
}

test "with --since, the map's numbers and each history are those of the full report" (
  log: List<Work>,
  since: Tick,
) with scenarios {
  full = run_on(quick_limits, log_of(model.rows_of(log)), "--all").stdout
  part = run_on(
    quick_limits,
    log_of(model.rows_of(log)),
    "--all --since '{model.time_of(since)}'",
  ).stdout
  told = paragraphs_of_regions(part)
  expect told == paragraphs_of_regions(full).filter(paragraph => told.has(paragraph))
  expect part.count("! no removal") == full.count("! no removal")
  expect numbers_on_map(part) == numbers_on_map(full)
}

test "--at prints the model's histories of that place, and no others" (
  log: List<Work>,
  place: Corners,
) with scenarios {
  spots = model.replay_wall(log)
  var asked = List<Spot>()
  for at, cell in wall_cells() {
    if place.area().has(cell) { asked.push(spots[at]) }
  }

  ran = run_on(quick_limits, log_of(model.rows_of(log)), "--at {place.area()}")
  expect ran.exit_code == Int(asked.any(spot => not spot.flags.is_empty())) and ran.stderr == ""
  _ = checked_regions(ran.stdout, spots, spot => asked.any(other => other.done == spot.done))
}

test "an empty log has nothing to flag" with scenarios {
  expect run_on(quick_limits, log_of(""))
    == CommandResult { stdout: "0 cells treated, in 0 regions, with 0 flagged.\n" }
}

test "bad lines are all named, and there's no report" with scenarios {
  stderr = """
    patches: log.csv:2: time should be like 2026-05-04 09:30, but is "noon"
    patches: log.csv:6: the limits have no coat called "wax"

    """
  expect run_on(
    quick_limits,
    log_of("noon,rinse,A1\n{partial_removal}\n2026-05-04 10:00,coat,A1,wax"),
  ) == CommandResult { exit_code: 2, stderr }
}

fn warning_of_joined(file: Str, lines: Str) -> Text {
  "patches: {file}: a quoted cell runs on from {lines}, so check that it hides no row\n"
}

test "a mistyped line doesn't vanish into a note without a word" with scenarios {
  rows = """
    2026-05-04 09:00,rinse,A1,,"sky
    09:10, apply, A1-B2, salt, crack of 3"
    """
  expect run_on(quick_limits, log_of(rows)).stderr == warning_of_joined("log.csv", "line 2")
}

test "a note of several lines is shown on one, and later rows keep their numbers" with scenarios {
  rows = """
    2026-05-04 09:00,rinse,A1,,"sky
    and halo"
    2026-05-05 09:00,coat,A1,lime,
    """
  stdout = """
    A1 is reached by 1 region.

    Region 1 (1 cell): A1
      line 2  2026-05-04 09:00  rinse with water [sky and halo]
      line 4  2026-05-05 09:00  coat with lime

    """
  expect run_on(quick_limits, log_of(rows), "--at A1")
    == CommandResult { stdout, stderr: warning_of_joined("log.csv", "line 2") }
}

test "ditto marks are refused at the line of the first" with scenarios {
  rows = """
    2026-05-04 09:00,rinse,A1,,sky
    2026-05-04 09:05,rinse,B1,,"
    2026-05-04 09:10,apply,C1,salt,"
    """
  stderr = "patches: log.csv:3: a quoted cell runs on into what looks like another row\n"
  expect run_on(quick_limits, log_of(rows)) == CommandResult { exit_code: 2, stderr }
}

test "a lost line break in the limits is refused at its line" with scenarios {
  limits = "material,kind,drying_time,note,maker,batch\nlime,coat,1d,newwax,coat,2d\n"
  stderr = "patches: limits.csv:2: it seems to hold another row, so a line break may be missing\n"
  expect run_on(limits, log_of("2026-05-04 09:00,coat,A1,lime"))
    == CommandResult { exit_code: 2, stderr }
}

table LineEnd | typed: Str {
  lf          | "\n"
  crlf        | "\r\n"
  cr          | "\r"
}

test "whatever lines quotes join, the log is refused or their rows are named" (
  notes: List<List<(LineEnd, Text)>>,
) with scenarios {
  var rows = "", joined = List<Text>()
  for later_lines in notes {
    if not later_lines.is_empty() { joined.push("{rows.count("\n") + 2}") }
    note = later_lines.map(((end, text)) => end.typed + text.replace(`"`, `""`)).join("")
    rows.add("2026-05-04 09:00,rinse,A1,,\"sky{note}\"\n")
  }

  ran = run_on(quick_limits, log_of(rows))
  if joined.is_empty() {
    expect ran.exit_code == 0 and ran.stderr == ""
  } else if ran.exit_code == 2 {
    expect ran.stdout == "" and ran.stderr.ends_with("what looks like another row\n")
  } else {
    lines = "{if joined.size == 1 { "line" } else { "lines" }} {joined.join(", ")}"
    expect ran.exit_code == 0 and ran.stderr == warning_of_joined("log.csv", lines)
  }
}

test "joined lines are named in a header, and in the limits too" with scenarios {
  limits = "material,kind,drying_time,\"a\nb\"\n\nlime,coat,1d,\"new\nwax 3\""
  expect run_on(limits, log_of("")).stderr == warning_of_joined("limits.csv", "lines 1, 4")
}

test "files that are missing or swapped are refused" with scenarios {
  with_files(quick_limits, log_of(""), () => {
    (arguments, message) = each(
      ("x.csv -l limits.csv", "x.csv: no such file or folder"),
      ("limits.csv -l log.csv", "log.csv:1: the header lacks kind, drying_time"),
    )
    expect run_command(arguments) == CommandResult { exit_code: 2, stderr: "patches: {message}\n" }
  })
}

fn damaged(text: Str, position: u16, new_byte: u8?) -> List<u8> {
  var bytes = copy text.bytes
  at = Int(position) % bytes.size
  if new_byte is some(byte) { bytes[at] = byte } else { bytes.truncate(at) }
  bytes
}

test "a damaged file gets either a report or a refusal" (
  damages_log: Bool,
  position: u16,
  new_byte: u8?,
) with scenarios {
  log = log_of(partial_removal)
  at = Int(position) % log.size
  is_in_note = log[..at].has('"') and log[at + 1..].has('"')
  splits_note = damages_log and is_in_note and new_byte is some('\n' | '\r')
  ran = if damages_log {
    run_on(quick_limits, damaged(log, position, new_byte))
  } else {
    run_on(damaged(quick_limits, position, new_byte), log)
  }

  if ran.stdout.is_empty() {
    expect ran.exit_code == 2 and ran.stderr.starts_with("patches: ")
  } else {
    expect ran.exit_code == if ran.stdout.contains("with 0 flagged") { 0 } else { 1 }
    expect ran.stderr == if splits_note { warning_of_joined("log.csv", "line 2") } else { "" }
  }
}

test "a reader that goes away ends the tool with 141" with scenarios {
  with_files(quick_limits, log_of(partial_removal), () => {
    process = start_command(file_arguments)
    process.close_output()
    expect process.wait_for_exit(1m) == 141
  })
}
