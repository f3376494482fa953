// Compares the printed work list with one that the model makes, a cell at a time, and with the
// report that's printed once its advice has been taken.
import server/scenarios { CommandResult }
import ./command { run_on }
import ./helpers { Corners, log_of, plain_outline, quick_limits, wall_cells }
import ./model { Job, Spot, Tick, Work, in_one_cell, time_at }

// The start of an item's line, and its place in its section.
data Label { order: (Int, Int), words: Text }

fn chore_label(compress: model.Event, minutes_allowed: Int, now: Int) -> Label {
  due = compress.minute + minutes_allowed
  opening = if due < now { "! was due" } else { "  by" }
  words = "{opening} {time_at(due)}, {compress.job.material} of line {compress.line}"
  Label { order: (due, compress.line), words }
}

fn stray_label(removal: model.Event) -> Label {
  words = "! removal of line {removal.line} lifts nothing"
  Label { order: (removal.minute, removal.line), words }
}

fn has_work(spot: Spot) -> Bool {
  spot.lying.size + spot.unrinsed.size + spot.strays().size > 0
}

fn coat_label(spot: Spot, coat: Job, now: Int) -> Label {
  if spot.done.is_empty() { return Label { order: (5, 0), words: "  untreated" } }
  if spot.done.count(event => event.job == coat) >= coat.most {
    return Label { order: (4, 0), words: "  no more" }
  }

  if has_work(spot) {
    return Label { order: (3, 0), words: "  after the work above" }
  }

  var dry = now
  while spot.wet.any(event => dry - event.minute < event.job.drying) { dry += 10 }
  Label { order: (1, dry), words: if dry == now { "  now" } else { "  from {time_at(dry)}" } }
}

fn line_of(words: Str, spots: [(Cell, Spot)]) -> Text {
  names = plain_outline(spots.map(((cell, _)) => cell)).map(area => area.name()).join(", ")
  "{words} ({spots.size.with_noun("cell")}): {names}\n"
}

fn section(title: Str, spots: [(Cell, Spot)], labels_of: fn(Spot) -> List<Label>) -> Text {
  var text = ""
  labels = Set.of(spots.flat_map(((_, spot)) => labels_of(spot))).keys()
  for label in labels.sorted_by(label => label.order) {
    listed = spots.filter(((_, spot)) => labels_of(spot).has(label))
    text.add(line_of(label.words, listed))

    covered = listed.filter(((_, spot)) => not spot.lying.is_empty())
    if title == "Rinse" and not covered.is_empty() {
      text.add(line_of("    remove first", covered))
    }
  }

  "\n{title}\n{if text.is_empty() { "  nothing\n" } else { text }}"
}

fn modeled_list(log: [Work], tick: Tick, place: Area?) -> CommandResult {
  now = tick * 10
  var spots = List<(Cell, Spot)>()
  wall = model.replay_wall_up_to(log, tick)
  for at, cell in wall_cells() {
    spot = wall[at]
    if place?.has(cell) else (not spot.done.is_empty()) { spots.push((cell, spot)) }
  }

  var stdout = "At {time_at(now)}. Later lines left out: {log.count(work => work.tick > tick)}.\n"
  stdout += section("Remove", spots, spot => {
    spot.lying.map(compress => chore_label(compress, compress.job.contact, now))
  })

  stdout += section("Rinse", spots, spot => {
    spot.unrinsed.map(compress => chore_label(compress, model.minutes_to_rinse_salt, now))
  })

  if spots.any(((_, spot)) => not spot.strays().is_empty()) {
    stdout += section("Check", spots, spot => spot.strays().map(stray_label))
  }

  for coat in [Job.lime, Job.silicate] {
    stdout += section("Coat with {coat.material}", spots, spot => [coat_label(spot, coat, now)])
  }

  has_work_due = spots.any(((_, spot)) => has_work(spot))
  CommandResult { exit_code: if has_work_due { 1 } else { 0 }, stdout }
}

fn expect_as_modeled(log: [Work], tick: Tick, place: Area?) {
  at = if place is some(area) { "--at {area}" } else { "" }
  options = "--now '{time_at(tick * 10)}' --width 999 {at}"
  expect run_on(quick_limits, log_of(model.rows_of(log)), options) == modeled_list(log, tick, place)
}

test "the printed list is the model's" (log: List<Work>, tick: Tick, place: Corners?)
    with scenarios {
  expect_as_modeled(log, tick, place?.area())
}

test "work that piles up in one cell is listed as the model says" (
  jobs: List<(Tick, Job)>,
  tick: Tick,
) with scenarios {
  expect_as_modeled(in_one_cell(jobs), tick, none)
}

fn flags_in_report(rows: Str) -> List<Text> {
  report = run_on(quick_limits, log_of(rows), "--at A1").stdout
  report.lines().filter(line => line.starts_with("    ! ")).map(line => copy line)
}

// Reads the first minute at which a list of one cell allows a coat.
fn allowed_from(list: Str, coat: Str, now: Int) -> Int? {
  item = list.cut_text("Coat with {coat}\n").1 else panic("each coat has a section")
  if item.starts_with("  now") or item.starts_with("  untreated") { return now }
  clock = try item.strip_prefix("  from 2026-05-04 ")
  (some(hours), some(minutes)) =
    (clock[..2].to_int(), clock[3..5].to_int()) else panic("a time follows")
  hours * 60 + minutes
}

test "a coat gains no flag from its listed time on, and is too soon before it" (
  jobs: List<(Tick, Job)>,
  tick: Tick,
  tidies_up: Bool,
  delay: u8,
) with scenarios {
  var done = jobs.filter(job => job.0 <= tick)
  if tidies_up {
    // Few generated logs leave a cell with nothing to remove or rinse.
    done.grow_by(done.count(job => job.1.verb == :apply), (tick, :remove_all))
    done.push((tick, :water))
  }

  now = tick * 10
  rows = model.rows_of(in_one_cell(done))
  list = run_on(quick_limits, log_of(rows), "--now '{time_at(now)}' --at A1").stdout
  old_flags = flags_in_report(rows)
  for coat in ["lime", "silicate"] {
    first = allowed_from(list, coat, now) else continue
    expect flags_in_report("{rows}\n{time_at(first + delay)},coat,A1,{coat}") == old_flags
    expect flags_in_report("{rows}\n{time_at(first)},coat,A1,{coat}") == old_flags
    if first == now { continue }

    hasty = flags_in_report("{rows}\n{time_at(first - 1)}:59,coat,A1,{coat}")
    expect hasty.size == old_flags.size + 1
    expect hasty[old_flags.size].starts_with("    ! too soon")
  }
}

test "a rinse settles what's owed, unless the list says to remove something first" (
  jobs: List<(Tick, Job)>,
  tick: Tick,
) with scenarios {
  // The log begins with a residue, since few generated ones leave a rinse to be done.
  residue: List<(Tick, Job)> = [(0, :salt), (0, :remove_salt)]
  rows = model.rows_of(in_one_cell(residue + jobs.filter(job => job.0 <= tick)))
  now = time_at(tick * 10)
  list = run_on(quick_limits, log_of(rows), "--now '{now}'").stdout
  rinsed = run_on(quick_limits, log_of("{rows}\n{now},rinse,A1"), "--now '{now}'").stdout
  is_settled = rinsed.contains("Rinse\n  nothing")
  expect is_settled == not list.contains("remove first")
}
