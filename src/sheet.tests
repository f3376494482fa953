import server/scenarios { CommandResult }
import ./command { run_on }
import ./forms { Column }
import ./helpers { slow_limits }

fn is_first_name(cell: Str) -> Bool { cell is "Ada" | "Bo" | "Cy" }

const names_form = Form {
  columns: [
    Column { heading: "first_name", presence: :key, content: :telltale(is_first_name) },
    Column { heading: "age", presence: :required, content: :amount },
  ],
}

fn describe(row: Row) -> Text {
  "{row.line} {row.required("first_name")} {row.get("age") else "-"}"
}

// Returns each row that was read, or else each mistake.
fn read_names(text: Str) -> List<Text> {
  map_rows(text, names_form, describe) catch bad {
    bad.mistakes.map(mistake => "line {mistake.line}: {mistake.message}")
  }
}

test "a sheet is read as people and spreadsheets write it" {
  text = each(
    "first_name,age\nAda,36\n",
    "\u{feff}Age; First Name\r\n36;\u{a0}Ada\r\n",
    "first_name\tother\tage\nAda\tx\t36",
    "first_name,age,,\n\"Ada\",36,,,,\n",
  )
  expect read_names(text) == ["2 Ada 36"]
}

test "no punctuation in a cell changes the separator" {
  (separator, mark) = (each(",", ";", "\t", "|"), each(",", ";", "\t", "|"))
  top = each("", "\u{feff}\n \n", "{separator}\n")
  heading = each("note", "\"who{mark} why{mark} how{mark} when\nand where\"")
  header = top + [heading, "first_name", "age"].join(separator) + "\n"
  for marks_per_line in 1..=4 {
    for line_count in 0..=6 {
      prose = "x{mark} ".repeat(marks_per_line) + "x\n"
      row = ["\"sky\n{prose.repeat(line_count)}done\"", "Ada", "36"].join(separator)
      expect read_names(header + row) == ["{header.count("\n") + 1} Ada 36"]
    }
  }
}

expect read_names("first_name,age\n\n,\nAda\n") == ["4 Ada -"]
expect read_names("") == ["line 1: the header lacks first_name, age"]
expect read_names("age,first_name,Age\n") == ["line 1: the header has age twice"]

test "every bad row is reported" {
  expect read_names("first_name,age\n,3\nAda,36\nBo,1,2\n\"Cy,4\n") == [
    "line 2: first_name is blank",
    "line 4: it has more cells than the header",
    "line 5: a quote isn't closed",
  ]
}

test "ignored columns may have the same heading" with scenarios {
  log = """
    time,action,area,material,photo,photo,next,due
    2026-05-04 0:30,rinse,A1,,P1,P2,coat,2026-05-05 09:00
    2026-05-04 03:00,rinse,B1,,P3,P4
    2026-05-04 7:00,rinse,C1

    """
  stdout = """
    At 2026-05-04 09:00. Later lines left out: 0.

    Remove
      nothing

    Rinse
      nothing

    Coat with lime
      from 2026-05-05 00:30 (1 cell): A1
      from 2026-05-05 03:00 (1 cell): B1
      from 2026-05-05 07:00 (1 cell): C1

    """
  expect run_on(slow_limits, log, "--now '2026-05-04 9:00'") == CommandResult { stdout }
}
