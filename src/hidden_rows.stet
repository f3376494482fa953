// Finds rows that valid CSV would hide. A lost line break runs one row on from the row before it,
// and stray quotes swallow whole lines into a cell.
import csv
import unicode
import ./sheet { Row }

fn place_of(key: Str, row: Row) -> Size {
  row.columns.find_where(heading => heading == key) else panic("the header has each key")
}

fn has_ending(text: Str, fits: fn(Str) -> Bool) -> Bool {
  for start in reverse 0..text.size {
    if text.slice(start, text.size) is some(ending) and fits(ending) { return true }
  }

  false
}

// Looks for a second set of the `keys`, which every row has, ordered and spaced as in the header.
// The first of them may be stuck to the end of other text. `fits` says whether some text could be
// the cell of a key. The `strict` columns aren't searched, since what lands there is refused.
pub fn holds_second_row(row: Row, keys: [Str], strict: [Str], fits: fn(Str, Str) -> Bool) -> Bool {
  places = keys.map(key => place_of(key, row)).sorted()
  (first, last) = (places[0], places[places.size - 1])

  for start in 0..min(row.cells.size, row.columns.size) - (last - first) {
    shift = start - first

    // A material's name can be anything, so it's searched where a joined row could reach it.
    is_free = places.all(at => {
      column = row.columns[at + shift]
      not strict.has(column) or (column == "material" and start >= last)
    })

    if is_free
        and places[1..].all(at => fits(row.columns[at], row.cells[at + shift]))
        and has_ending(row.cells[start], ending => fits(row.columns[first], ending)) {
      return true
    }
  }

  false
}

// In prose a separator is followed by a space, and a decimal comma by a digit.
fn looks_like_row(line: Str, separator: csv.Separator) -> Bool {
  parts = line.split(separator).list()
  parts[1..].count(part => part.is_empty() or part[0].is_letter()) >= 2
}

// Two ditto marks are valid CSV for one long cell. Each stands alone, between separators.
fn is_between_dittos(cell: Str, separator: csv.Separator) -> Bool {
  after_opening = cell.cut('\n').0.cut(separator).0
  before_closing = cell.split('\n').last()?.split(separator).last() else ""
  after_opening.is_blank() and before_closing.is_blank()
}

fn swallows_row(cell: Str, separator: csv.Separator) -> Bool {
  (_, some(later_lines)) = cell.cut('\n') else return false
  is_between_dittos(cell, separator)
    or later_lines.lines().any(line => looks_like_row(line, separator))
}

// Stray quotes join lines into one record, which would silently hide all but one of their rows. So
// this also reads each line as if it had no quotes, and counts the rows that it then finds.
pub fn hides_row(
  record: [Text],
  separator: csv.Separator,
  own_rows: Int,
  could_be_row: fn([Str]) -> Bool,
) -> Bool {
  if not record.any(cell => cell.has('\n')) { return false }
  rows_found = record.join("{Char(separator)}")
    .lines()
    .count(line => could_be_row(line.split(separator).map(cell => unicode.trim(cell))))
  rows_found > own_rows or record.any(cell => swallows_row(cell, separator))
}

// Returns the first line of each row that has several, in text that's valid CSV. `hides_row` can't
// tell a badly mistyped row from prose, so a person has to look at these.
pub fn multiline_rows(text: Str) -> List<Int> {
  var joined = List<Int>(), line = 1, row_line = 1, is_quoted = false
  for byte in text.bytes {
    if byte == '"' { is_quoted = not is_quoted }
    if byte == '\n' { line += 1 }
    if byte is not '\n' | '\r' { continue }
    if is_quoted { joined.push(row_line) } else { row_line = line }
  }

  joined.dedup()
  joined
}
