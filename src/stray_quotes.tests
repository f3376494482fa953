// A quote that's left open, or a ditto mark, makes one cell of several lines. These tests are of
// the search for rows that are hidden that way, in hidden_rows.stet.
import server/scenarios { CommandResult }
import ./command { run_on }
import ./helpers { day_of, entries_of, log_of, multiline_warning, quick_limits }
import ./limits { Limits }
import ./work_log

const swallowed = "a quoted cell runs on into what looks like another row"

test "ditto marks can't hide a line" {
  expect entries_of("2026-05-04 09:00,rinse,A1,,\"\n2026-05-04 09:10,apply,A1,salt,\"") fails bad
    and bad.mistakes.map(mistake => mistake.message) == [swallowed]
}

test "a note may have several lines, with commas" {
  expect day_of(["09:00,rinse,A1,,\"sky\nhalo, robe, hand: 0,5 l and 1,5 l\""]).size == 1
}

test "quotes can't hide a line, wherever they stand" {
  lines: List<Str> = each(
    [
      "who,time,action,area,material",
      "AB,2026-05-04 09:00,rinse,C1,",
      `",2026-05-04 09:10,apply,A1,salt`,
      `",2026-05-04 09:20,rinse,C2,`,
    ],
    [
      "time, action, area, material, note",
      `2026-05-04 09:00, coat, A1, lime,"`,
      `2026-05-04 09:10, apply, A1, salt,"`,
    ],
    // The hidden line is misspelled.
    ["time,action,area,material,note", `2026-05-04 09:00,rinse,A1,,"`, `9.10, aply, A1, salt,"`],
    // A quote is left open, until an inch mark closes it.
    ["time,action,area,material,note", `2026-05-04 09:00,rinse,A1,,"sky`, `9.10, apply, A1, 3"`],
    [`time,action,area,material,"note`, `2026-05-04 09:10, apply, A1, salt, 3"`],
    // The hidden line isn't inside the quotes, but is pushed into spare columns.
    [
      "who,time,action,area,material,note,,,,",
      `AB,2026-05-04 09:00,rinse,A1,,"sky`,
      `AB",2026-05-04 09:10,apply,A1,salt`,
    ],
  )
  text = lines.join(each("\n", "\r\n")).replace(",", each(",", ";", "\t"))
  expect work_log.parse(text, limits.parse(quick_limits)) fails bad
    and bad.mistakes.map(mistake => mistake.message) == [swallowed]
}

test "a note of several lines may speak of work" {
  note = each("sky\nrinse, then dry", "see\nA1, B2, C3", "checked\n2026-05-04 10:00", "sky\n")
  text = each(
    "time,action,area,material,note\n2026-05-04 09:00,rinse,A1,,\"{note}\"",
    "note,who,time,action,area,material\n\"{note}\nAB\",,2026-05-04 09:00,rinse,A1",
  )
  expect work_log.parse(text, limits.parse(quick_limits)).entries.size == 1
}

// What a person may type in a column of free text.
table Remark | typed: Str     | has_stray_quote: Bool {
  blank      | ""             | false
  word       | "sky"          | false
  quoted     | `"halo, left"` | false
  ditto      | `"`            | true
  unclosed   | `"sky`         | true
  inches     | `3"`           | true
}

data TypedRow { who: Remark, note: Remark, is_spaced: Bool }
type Place = Int where 0 <= it <= 4
data Layout { who_at: Place, note_at: Place, has_spare_columns: Bool }

fn Layout.line(self, cells: [Str], who: Str, note: Str, padding: Str) -> Text {
  var all_cells = cells.map(cell => padding + cell)
  all_cells.insert(@who_at, who)
  all_cells.insert(@note_at + 1, note)
  all_cells.join(",")
}

fn expect_no_line_dropped(layout: Layout, rows: [TypedRow], lab: Limits) {
  var text = layout.line(["time", "action", "area", "material"], "who", "note", "")
  if layout.has_spare_columns { text.add(",".repeat(12)) }
  for at, row in rows {
    cells: List<Str> = ["2026-05-04 09:00", "apply", "A{at + 1}", "salt"]
    padding = if row.is_spaced { " " } else { "" }
    text.add("\n" + layout.line(cells, row.who.typed, row.note.typed, padding))
  }

  log = work_log.parse(text, lab) catch _ {
    expect rows.any(row => row.who.has_stray_quote or row.note.has_stray_quote)
    return
  }

  expect log.entries.map(entry => (entry.line, entry.area.name()))
    == List.filled_by(rows.size, at => (at + 2, "A{at + 1}"))
}

test "each line that's typed is read, or the log is refused" (
  layout: Layout,
  rows: List<TypedRow>,
) {
  expect_no_line_dropped(layout, rows, limits.parse(quick_limits))
}

test "no two quotes join lines, in any columns" {
  lab = limits.parse(quick_limits)
  layout = Layout {
    who_at: each(0..=4),
    note_at: each(0..=4),
    has_spare_columns: each(false, true),
  }

  plain = TypedRow { who: :blank, note: :blank, is_spaced: each(false, true) }
  marked = Remark.all.map(who => TypedRow { ..plain, who })
    + Remark.all.map(note => TypedRow { ..plain, note })
  for first in marked {
    for last in marked {
      expect_no_line_dropped(layout, [first, last], lab)
      expect_no_line_dropped(layout, [first, plain, last], lab)
    }
  }
}

test "quotes can't hide a material" {
  (opening, closing) = each((`"`, `"`), (`"new`, `3"`))
  text = "material,kind,drying_time,note\nlime, coat, 1d,{opening}\nwax, coat, 2d,{closing}"
  expect limits.parse(text) fails bad and bad.mistakes.map(mistake => mistake.line) == [2]
}

test "a mistyped line doesn't vanish into a note without a word" with scenarios {
  rows = """
    2026-05-04 09:00,rinse,A1,,"sky
    09:10, apply, A1-B2, salt, crack of 3"
    """
  expect run_on(quick_limits, log_of(rows)).stderr == multiline_warning("log.csv", "line 2")
}

test "a note of several lines is shown on one, and later rows keep their numbers" with scenarios {
  rows = """
    2026-05-04 09:00,rinse,A1,,"sky
    and halo"
    2026-05-05 09:00,coat,A1,lime,
    """
  stdout = """
    A1 is reached by 1 region.

    Region 1 (1 cell): A1
      line 2  2026-05-04 09:00  rinse with water [sky and halo]
      line 4  2026-05-05 09:00  coat with lime

    """
  expect run_on(quick_limits, log_of(rows), "--at A1")
    == CommandResult { stdout, stderr: multiline_warning("log.csv", "line 2") }
}

test "ditto marks are refused at the line of the first" with scenarios {
  rows = """
    2026-05-04 09:00,rinse,A1,,sky
    2026-05-04 09:05,rinse,B1,,"
    2026-05-04 09:10,apply,C1,salt,"
    """
  stderr = "patches: log.csv:3: {swallowed}\n"
  expect run_on(quick_limits, log_of(rows)) == CommandResult { exit_code: 2, stderr }
}

table LineEnd | typed: Str {
  lf          | "\n"
  crlf        | "\r\n"
  cr          | "\r"
}

test "whatever lines quotes join, the log is refused or their rows are named" (
  notes: List<List<(LineEnd, Text)>>,
) with scenarios {
  var rows = "", starts = List<Text>()
  for later_lines in notes {
    if not later_lines.is_empty() { starts.push("{rows.count("\n") + 2}") }
    note = later_lines.map(((end, text)) => end.typed + text.replace(`"`, `""`)).join("")
    rows.add("2026-05-04 09:00,rinse,A1,,\"sky{note}\"\n")
  }

  ran = run_on(quick_limits, log_of(rows))
  if starts.is_empty() {
    expect ran.exit_code == 0 and ran.stderr == ""
  } else if ran.exit_code == 2 {
    expect ran.stdout == "" and ran.stderr.ends_with("what looks like another row\n")
  } else {
    lines = "{if starts.size == 1 { "line" } else { "lines" }} {starts.join(", ")}"
    expect ran.exit_code == 0 and ran.stderr == multiline_warning("log.csv", lines)
  }
}

test "rows of several lines are named in a header, and in the limits too" with scenarios {
  limits = "material,kind,drying_time,\"a\nb\"\n\nlime,coat,1d,\"new\nwax 3\""
  expect run_on(limits, log_of("")).stderr == multiline_warning("limits.csv", "lines 1, 4")
}
