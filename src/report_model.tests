// Reads a printed report back as a person would, and compares it with the model.
import time
import server/scenarios
import ./command { run_on }
import ./grid { Area }
import ./helpers { Corners, area_named, log_of, quick_limits, read_map, wall_cells }
import ./histories { Flag }
import ./model { Spot, Tick, Work }

// A region, as a person would read it from the report.
data PrintedRegion {
  label: Text,
  cell_count: Int,
  outline: List<Area>,
  lines: List<Int> = [],
  contacts: List<(Int, Int, Duration)> = [],  // The lines that applied and removed, and the time.
  flags: Set<(Int, Flag)> = Set(),
}

fn first_number(text: Str) -> Int {
  text.words().filter_map(word => word.to_int()).first() else panic("there's a number")
}

fn PrintedRegion.read(paragraph: Str) -> PrintedRegion {
  (label, some(rest)) = paragraph.cut_text(" (") else panic("a label is followed by a size")
  (size, some(names)) = rest.cut_text("\n  line").0.cut_text("): ") else panic("there's an outline")
  outline = names.split(',').map(name => area_named(name))
  var region = PrintedRegion { label, cell_count: first_number(size), outline }
  for line in paragraph.lines() {
    if line.starts_with("  line") { region.lines.push(first_number(line)) }
    if line.cut_text("  remove ").1 is some(lifted) and lifted != "(lifts nothing here)" {
      for compress in lifted.split_text(", and ") {
        length = time.parse_duration(compress.cut_text(" after ").1 else "")
          else panic("a lifted compress has a time")
        region.contacts.push((first_number(compress), first_number(line), length))
      }
    }

    for flag in Flag.all {
      if line.starts_with("    ! {flag.title}: ") {
        region.flags.add((region.lines[region.lines.size - 1], flag))
      }
    }
  }

  region
}

// Reads the regions, and expects those of the wanted cells, each with its true outline and history.
fn checked_regions(stdout: Str, spots: [Spot], is_wanted: fn(Spot) -> Bool) -> List<PrintedRegion> {
  printed = stdout.split_text("\n\nRegion ")[1..].map(paragraph => PrintedRegion.read(paragraph))
  for region in printed {
    expect region.cell_count == region.outline.sum(area => area.cell_count())
  }

  for at, cell in wall_cells() {
    spot = spots[at]
    holders = printed.filter(region => region.outline.any(area => area.has(cell)))
    expect holders.size == Int(not spot.done.is_empty() and is_wanted(spot))
    for region in holders {
      expect region.lines == spot.done.map(event => event.line)
      expect region.contacts.sorted()
        == spot.contacts.map(((on, off, minutes)) => (on, off, 1m * minutes)).sorted()
      expect region.flags == spot.flags
      expect region.label.ends_with("!") == not spot.flags.is_empty()
      expect region.cell_count == spots.count(other => other.done == spot.done)
    }
  }

  printed
}

fn expected_summary(printed: [PrintedRegion], spots: [Spot]) -> Text {
  treated = spots.map(spot => spot.done).filter(done => not done.is_empty())
  var text =
    "{treated.size.with_noun("cell")} treated, in {Set.of(treated).size.with_noun("region")}, "
      + "with {printed.count(region => not region.flags.is_empty())} flagged."
  for flag in Flag.all {
    flagged = printed.filter(region => region.flags.any(pair => pair.1 == flag))
    if flagged.is_empty() { continue }
    text.add(" {flag.title} {flagged.sum(region => region.cell_count).with_noun("cell")} in ")
    text.add(if flagged.size == 1 { "region " } else { "regions " })
    text.add(flagged.map(region => region.label.trim_suffix("!")).join(", "))
  }

  text
}

// Expects the summary and the map of these cells, and the histories of those that are wanted.
fn expect_report(stdout: Str, spots: [Spot], is_wanted: fn(Spot) -> Bool) {
  printed = checked_regions(stdout, spots, is_wanted)

  (summary, map) = stdout.cut_text("Numbers are regions").0.cut_text("\n\n")
  expect summary.words().list().join(" ") == expected_summary(printed, spots)

  tiles = read_map((map else "").lines().map(line => copy line))
  for at, cell in wall_cells() {
    label = tiles.first_where(tile => tile.area.has(cell))?.label else "."
    expect (label == ".") == spots[at].done.is_empty()
    expect label.ends_with("!") == not spots[at].flags.is_empty()
    for region in printed {
      expect (label == region.label) == region.outline.any(area => area.has(cell))
    }
  }
}

test "the printed summary, map and histories say what the model does" (
  log: List<Work>,
  shows_all: Bool,
  spare_width: u8,
) with scenarios {
  spots = model.replay_wall(log)
  options = "-w {Int(spare_width) + 1}{if shows_all { " --all" } else { "" }}"
  ran = run_on(quick_limits, log_of(model.rows_of(log)), options)
  expect ran.exit_code == Int(spots.any(spot => not spot.flags.is_empty())) and ran.stderr == ""
  expect_report(ran.stdout, spots, spot => shows_all or not spot.flags.is_empty())
}

test "--since prints what the model does, once the old flags are left out" (
  log: List<Work>,
  since: Tick,
  shows_all: Bool,
) with scenarios {
  full = model.replay_wall(log)
  spots = full.map(spot => spot.as_reported_since(since))
  left_out = Set.of(full.filter(spot => not spots.has(spot)).map(spot => spot.done)).size
  start = model.time_at(since * 10)
  options = "--since '{start}'{if shows_all { " --all" } else { "" }}"
  ran = run_on(quick_limits, log_of(model.rows_of(log)), options)
  expect ran.exit_code == Int(spots.any(spot => not spot.flags.is_empty())) and ran.stderr == ""
  (first_line, some(rest)) = ran.stdout.cut('\n') else panic("a report has several lines")
  expect first_line == "Since {start}. Flagged regions left out: {left_out}."
  expect_report(
    rest,
    spots,
    spot => (shows_all and spot.is_recent(since)) or not spot.flags.is_empty(),
  )
}

fn numbers_on_map(stdout: Str) -> List<(Area, Text)> {
  map = stdout.cut_text("Numbers are regions").0.cut_text("\n\n").1 else ""
  tiles = read_map(map.lines().map(line => copy line))
  tiles.map(tile => (tile.area, tile.label.replace("!", "")))
}

fn paragraphs_of_regions(stdout: Str) -> List<Text> {
  stdout.trim_end().split_text("\n\nRegion ")[1..].map(paragraph => copy paragraph)
}

test "with --since, the map's numbers and each history are those of the full report" (
  log: List<Work>,
  since: Tick,
) with scenarios {
  text = log_of(model.rows_of(log))
  full = run_on(quick_limits, text, "--all").stdout
  part = run_on(quick_limits, text, "--all --since '{model.time_at(since * 10)}'").stdout
  told = paragraphs_of_regions(part)
  expect told == paragraphs_of_regions(full).filter(paragraph => told.has(paragraph))
  expect part.count("! no removal") == full.count("! no removal")
  expect numbers_on_map(part) == numbers_on_map(full)
}

test "--at prints the model's histories of that place, and no others" (
  log: List<Work>,
  place: Corners,
) with scenarios {
  spots = model.replay_wall(log)
  var asked = List<Spot>()
  for at, cell in wall_cells() {
    if place.area().has(cell) { asked.push(spots[at]) }
  }

  ran = run_on(quick_limits, log_of(model.rows_of(log)), "--at {place.area()}")
  expect ran.exit_code == Int(asked.any(spot => not spot.flags.is_empty())) and ran.stderr == ""
  _ = checked_regions(ran.stdout, spots, spot => asked.any(other => other.done == spot.done))
}
