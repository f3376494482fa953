// Reads a CSV file that people fill in, by hand or in a spreadsheet. It goes on past a bad row, so
// that they can mend all of their mistakes at once.
import csv
import unicode
import ./hidden_rows

const separators: [csv.Separator; 4] = [',', ';', '\t', '|']

pub data Mistake { line: Int, message: Text }

// The failure for a whole file.
pub data BadSheet { mistakes: List<Mistake> }

// The failure for one row.
pub data BadRow { message: Text }

pub type Row { pub readonly line: Int, pub readonly columns: [Text], pub readonly cells: [Text] }

// Returns none if the cell is blank, or the row stops before it, or there's no such column.
pub fn Row.get(self, column: Str) -> Str? {
  at = try @columns.find_where(heading => heading == column)
  cell = try @cells.get(at)
  if cell.is_empty() { none } else { cell }
}

pub fn Row.has_column(self, column: Str) -> Bool { @columns.any(heading => heading == column) }

// Returns the cells that aren't under any of these headings.
pub fn Row.cells_outside(self, known: [Str]) -> List<Str> {
  var others = List<Str>()
  for at, column in @columns {
    if not known.has(column) and @cells.get(at) is some(cell) { others.push(cell) }
  }

  others
}

pub fn Row.required(self, column: Str) -> Str {
  @get(column) else fail BadRow { message: "{column} is blank" }
}

// Only the `known` columns are read, so any other heading may be repeated.
fn parse_header(cells: [Text], required: [Str], known: [Str]) -> List<Text> {
  columns = cells.map(cell => cell.lower_ascii().replace(" ", "_"))
  var seen = Set<Text>()
  for column in columns {
    if not seen.add(column) and known.has(column) {
      fail BadRow { message: "the header has {column} twice" }
    }
  }

  missing = required.filter(column => not seen.has(column))
  if not missing.is_empty() {
    fail BadRow { message: "the header lacks {missing.join(", ")}" }
  }

  columns
}

fn parse_row(line: Int, columns: [Text], cells: [Text], has_lost_break: fn(Row) -> Bool) -> Row {
  if cells.find_last_where(cell => not cell.is_empty()) is some(last) and last >= columns.size {
    fail BadRow { message: "it has more cells than the header" }
  }

  row = Row { line, columns, cells }
  if has_lost_break(row) {
    fail BadRow { message: "it seems to hold another row, so a line break may be missing" }
  }

  row
}

spec fn is_filled(record: [List<u8>]) -> Bool {
  any cell in record {
    any code in utf8_chars(cell) { not is_blank_char(code) }
  }
}

spec fn filled_count(records: [List<List<u8>>]) -> Int {
  claim result >= 0

  if records.size == 0 { 0 } else { Int(is_filled(records[0])) + filled_count(records[1..]) }
}

spec fn unread_count(reader: csv.Reader) -> Int {
  filled_count(csv.table_of(reader.remaining(), reader.separator_byte()))
}

// How many rows a file has below its header, by the rules of CSV, apart from blank ones.
pub spec fn row_count(text: Str, required: [Str]) -> Int {
  records = csv.table_of(csv.without_bom(text, true), separator_of(text, required))
  max(filled_count(records) - 1, 0)
}

// Returns the trimmed cells of the next record that isn't blank. A header has no rows of its own.
fn next_cells(
  edit reader: csv.Reader,
  separator: csv.Separator,
  own_rows: Int,
  could_be_row: fn([Str]) -> Bool,
) -> List<Text>? {
  proved require not reader.is_exact()
  claim not reader.is_exact()
  claim if succeeds {
    unread_count(reader) + Int(result is not none) == unread_count(old reader)
  }

  claim if succeeds and result is none { unread_count(reader) == 0 }

  while reader.next() {
    invariant not reader.is_exact() and unread_count(reader) == unread_count(old reader)

    if hidden_rows.hides_row(reader.row, separator, own_rows, could_be_row) {
      fail BadRow { message: "a quoted cell runs on into what looks like another row" }
    }

    if reader.row.any(cell => not cell.is_blank()) {
      return reader.row.map(cell => copy unicode.trim(cell))
    }
  }

  none
}

// The header decides, since notes may be full of other separators. If none makes a valid header,
// the guess only serves to say what's wrong with it.
fn separator_of(text: Str, required: [Str]) -> csv.Separator {
  for separator in separators {
    var reader = csv.reader(text, separator)
    headings = next_cells(edit reader, separator, own_rows: 0, _ => false) catch _ { continue }
    _ = parse_header(headings else [], required, known: required) catch _ { continue }
    return separator
  }

  csv.guess_separator(text)
}

// Parses each row below the header, and then fails if anything was wrong. `could_be_row` says
// whether some cells, in whatever columns, seem to have been meant as a row. `has_lost_break` says
// whether a row, or the header, has another stuck on to it.
pub fn map_rows<T: Owned>(
  text: Str,
  required: [Str],
  known: [Str],
  could_be_row: fn([Str]) -> Bool,
  has_lost_break: fn(Row) -> Bool,
  parse: fn(Row) -> T fails BadRow,
) -> List<T> fails BadSheet {
  claim if succeeds { result.size == row_count(text, required) }

  separator = separator_of(text, required)
  var reader = csv.reader(text, separator), parsed = List<T>(), mistakes = List<Mistake>()
  {
    headings = next_cells(edit reader, separator, own_rows: 0, could_be_row) else []
    columns = parse_header(headings, required, known)
    _ = parse_row(reader.line, columns, headings, has_lost_break)
    while next_cells(edit reader, separator, own_rows: 1, could_be_row) is some(cells) {
      invariant parsed.size + mistakes.size + unread_count(reader) == row_count(text, required)

      parsed.push(parse(parse_row(reader.line, columns, cells, has_lost_break))) catch bad {
        mistakes.push(Mistake { line: reader.line, message: bad.message })
      }
    }
  } catch failure {
    // Nothing can be trusted after a bad header or a misplaced quote.
    mistakes.push(match failure {
      BadRow(bad) => Mistake { line: reader.line, message: bad.message }
      csv.ParseError(bad) => Mistake { line: bad.line, message: "{bad.kind.message()}" }
    })
  }

  if not mistakes.is_empty() { fail BadSheet { mistakes } }
  parsed
}
