// Finds rows that valid CSV would hide. A lost line break runs one row on from the row before it,
// and stray quotes swallow whole lines into a cell.
import csv
import unicode
import ./forms { Column, Form, Header }

fn could_fill(column: Column, text: Str) -> Bool {
  if column.content is :telltale(has_shape) { has_shape(text) } else { not text.is_empty() }
}

fn has_ending(text: Str, fits: fn(Str) -> Bool) -> Bool {
  for start in reverse 0..text.size {
    if text.slice(start, text.size) is some(ending) and fits(ending) { return true }
  }

  false
}

// A column isn't searched if what lands there would be refused anyway. A name can be anything, so
// it's only searched for a row that starts in the last of the row's own keys, or after that.
fn is_searched(column: Column?, starts_after_keys: Bool) -> Bool {
  match column?.content else :remarks {
    :telltale(_) | :amount => false
    :name => starts_after_keys
    :remarks => true
  }
}

// Looks for a second set of keys, ordered and spaced as in the header. The first of them may be
// stuck to the end of other text.
pub fn has_lost_break(cells: [Text], header: Header) -> Bool {
  keys = header.keys
  ((first, first_key), (last, _)) = (keys[0], keys[keys.size - 1])

  for start in 0..min(cells.size, header.columns.size) - (last - first) {
    shift = start - first
    if keys.all(((at, _)) => is_searched(header.columns[at + shift], start >= last))
        and keys[1..].all(((at, key)) => could_fill(key, cells[at + shift]))
        and has_ending(cells[start], ending => could_fill(first_key, ending)) {
      return true
    }
  }

  false
}

// In prose a separator is followed by a space, and a decimal comma by a digit.
fn looks_like_row(line: Str, separator: csv.Separator) -> Bool {
  parts = line.split(separator).list()
  parts[1..].count(part => part.is_empty() or part[0].is_letter()) >= 2
}

// Two ditto marks are valid CSV for one long cell. Each stands alone, between separators.
fn is_between_dittos(cell: Str, separator: csv.Separator) -> Bool {
  after_opening = cell.cut('\n').0.cut(separator).0
  before_closing = cell.split('\n').last()?.split(separator).last() else ""
  after_opening.is_blank() and before_closing.is_blank()
}

// Says whether a quoted cell seems to hold a row, going by its punctuation alone.
pub fn swallows_row(cell: Str, separator: csv.Separator) -> Bool {
  (_, some(later_lines)) = cell.cut('\n') else return false
  is_between_dittos(cell, separator)
    or later_lines.lines().any(line => looks_like_row(line, separator))
}

// Two telltale cells are enough, in whatever columns, since the rest of the row may be mistyped.
fn could_be_row(cells: [Str], form: Form) -> Bool {
  telltale_count = form.columns.count(column => {
    column.content is :telltale(has_shape) and cells.any(cell => has_shape(cell))
  })

  telltale_count >= 2
}

// Stray quotes join lines into one record, which would silently hide all but one of their rows. So
// this reads each line as if it had no quotes, and says whether that finds more than its own rows.
pub fn has_extra_rows(record: [Text], own_rows: Int, separator: csv.Separator, form: Form) -> Bool {
  if not record.any(cell => cell.has('\n')) { return false }
  rows_found = record.join("{Char(separator)}")
    .lines()
    .count(line => could_be_row(line.split(separator).map(cell => unicode.trim(cell)), form))
  rows_found > own_rows
}

// Returns the first line of each row that has several, in text that's valid CSV. The searches above
// can't tell a badly mistyped row from prose, so a person has to look at these.
pub fn multiline_rows(text: Str) -> List<Int> {
  var starts = List<Int>(), line = 1, row_line = 1, is_quoted = false
  for byte in text.bytes {
    if byte == '"' { is_quoted = not is_quoted }
    if byte == '\n' { line += 1 }
    if byte is not '\n' | '\r' { continue }
    if is_quoted { starts.push(row_line) } else { row_line = line }
  }

  starts.dedup()
  starts
}
