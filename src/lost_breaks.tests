// A row that's added to a file with no last line break runs on from the row before it. These
// tests are of the search for rows that are hidden that way, in hidden_rows.stet.
import random
import server/scenarios { CommandResult }
import ./command { run_on }
import ./helpers { log_of, quick_limits, slow_limits }
import ./limits
import ./sheet { BadSheet }
import ./work_log

const lost_break = "it seems to hold another row, so a line break may be missing"

test "a row doesn't vanish into the note and the ignored columns" with scenarios {
  log = """
    time,action,area,material,note,who,photo,rh
    2026-05-01 09:00,rinse,B1,,halo,AB,P1,55
    2026-05-04 09:00,rinse,A1,,sky2026-05-04 10:00,coat,A1,lime

    """
  expect run_on(slow_limits, log)
    == CommandResult { exit_code: 2, stderr: "patches: log.csv:3: {lost_break}\n" }
}

test "a second row is found in the header's own order" with scenarios {
  log = """
    action;area;time;material;note;who;photo;rh
    rinse;A1;2026-05-04 09:00;;skycoat;A1;2026-05-04 10:00;lime

    """
  expect run_on(slow_limits, log, "--now '2026-05-04 12:00'")
    == CommandResult { exit_code: 2, stderr: "patches: log.csv:2: {lost_break}\n" }
}

test "the first row doesn't vanish into the header" with scenarios {
  expect run_on(slow_limits, "time,action,area,material,note2026-05-04 09:00,apply,A1,salt\n")
    == CommandResult { exit_code: 2, stderr: "patches: log.csv:1: {lost_break}\n" }
}

test "a material doesn't vanish into the ignored columns of the limits" {
  expect limits.parse(
    "material,kind,drying_time,note,who,batch\nlime,coat,1d,newwax,coat,2d"
  ) fails bad and bad.mistakes == [sheet.Mistake { line: 2, message: lost_break }]
}

test "a lost line break in the limits is refused at its line" with scenarios {
  limits = "material,kind,drying_time,note,maker,batch\nlime,coat,1d,newwax,coat,2d\n"
  stderr = "patches: limits.csv:2: {lost_break}\n"
  expect run_on(limits, log_of("2026-05-04 09:00,coat,A1,lime"))
    == CommandResult { exit_code: 2, stderr }
}

fn is_refused(log: Str) -> Bool {
  _ = work_log.parse(log, limits.parse(quick_limits)) catch bad {
    expect bad.mistakes == [sheet.Mistake { line: 2, message: lost_break }]
    return true
  }

  false
}

test "it takes a time, an action and an area, ordered and spaced as in the header" {
  (others, holds_row) = each(
    ("2026-05-05 09:00,coat,A1", true),
    (",,è 12026-05-05 09:00, Coat , a1:B2", true),
    ("sky2026-05-05 9:5,coat,A1", true),
    ("2026-05-05 09:00,coat", false),
    ("2026-05-05 09:00,coat,halo", false),
    ("2026-05-05 09:00,,coat,A1", false),
    ("coat,2026-05-05 09:00,A1", false),
    ("2026-05-05 09:00 or so,coat,A1", false),
    ("2026-05-05 09:00,top coat,A1", false),
  )
  expect is_refused("time,action,area,material,note,,,,\n2026-05-04 09:00,rinse,A1,,{others}")
    == holds_row
}

test "the second row is found before the row's own cells, and between them" {
  expect is_refused(
    each(
      "note,a,b,time,action,area,material\n2026-05-05 09:00,coat,B1,2026-05-04 09:00,rinse,A1",
      "time,a,action,b,area,c,material\n2026-05-04 09:00,2026-05-05 09:00,rinse,coat,A1,B1",
    )
  )
}

test "a name that ends in a kind isn't taken for a second material" {
  _ = limits.parse(
    each(
      "kind,material,maker,drying_time,shelf_life\ncoat,top coat,AB,1d,30d",
      "kind,drying_time,material,max_contact,rinse_within\ncompress,1d,water compress,2h,none",
    )
  )
}

// Two of the names could be taken for an action and an area.
const materials: [[Str; 5]; 4] = [
  ["salt", "compress", "1d", "20m", "30m"],
  ["water compress", "compress", "1d", "2h", "none"],
  ["rinse", "Rinse", "1 h", "", ""],
  ["B72", "coat", "2d", "", ""],
]

const work: [[Str; 4]; 5] = [
  ["2026-05-04 09:00", "apply", "A1:C3", "salt"],
  ["2026-5-4T9:15:30", "Remove", "b2", ""],
  ["2026-05-04  09:20", "rinse", "AA10 : B2", ""],
  ["2026-05-04 09:30", "rinse", "A1", "rinse"],
  ["2026-05-04 15:00", "coat", "B72", ""],
]

const remarks: [Str; 6] = ["", "", "sky", "5.5", "P1", "halo, left"]

type Few = Int where 0 <= it <= 4
type Many = Int where 0 <= it <= 12

// How a file is laid out. Its columns of remarks are among the others, or come after them all.
data Layout { seed: u64, among: Few, after: Many, quotes_all: Bool }

// Returns the header's line and the rows'. A row may leave off any cells that needn't be there.
fn Layout.lines<n>(self, headings: [Str; n], rows: [[Str; n]]) -> List<Text> {
  var rng = random.new(@seed), order = List.filled_by(n + @among, at => at)
  rng.shuffle(edit order)
  order += List.filled_by(@after, at => order.size + at)
  separator = rng.choice([",", ";", "\t"]) else panic("there's a choice")

  header = order.map(at => if at < n { copy headings[at] } else { "other {at}" })
  var records: List<List<Text>> = [header]
  for row in rows {
    last_needed = order.find_last_where(at => at < n and not row[at].is_empty()) else 0
    size = last_needed + 1 + rng.below(2) * rng.below(order.size - last_needed)
    var cells = List<Text>()
    for at in order[..size] {
      cells.push(row.get(at) else remarks[rng.below(remarks.size)])
    }

    records.push(cells)
  }

  records.map(cells => {
    cells
      .map(cell => if @quotes_all or cell.has(',') { "\"{cell}\"" } else { cell })
      .join(separator)
  })
}

// Returns the file once for each of its line breaks, without that one.
fn with_a_break_lost(lines: [Text]) -> List<Text> {
  List.filled_by(lines.size - 1, at => lines[..at + 1].join("\n") + lines[at + 1..].join("\n"))
}

test "in any layout, whole files are read, and one that lacks a line break is refused" (
  layout: Layout,
) {
  shelf =
    layout.lines(["material", "kind", "drying_time", "max_contact", "rinse_within"], materials)
  lab = limits.parse(shelf.join("\n"))
  log = layout.lines(["time", "action", "area", "material"], work)
  expect work_log.parse(log.join("\n"), lab).entries.size == work.size

  for text in with_a_break_lost(log) { expect work_log.parse(text, lab) fails BadSheet { .. } }
  for text in with_a_break_lost(shelf) { expect limits.parse(text) fails BadSheet { .. } }
}
