// Reads a CSV file that people fill in, by hand or in a spreadsheet. It goes on past a bad row, so
// that they can mend all of their mistakes at once.
import csv
import unicode
import ./forms { Form, Header }
import ./hidden_rows

const separators: [csv.Separator; 4] = [',', ';', '\t', '|']

pub data Mistake { line: Int, message: Text }

// The failure for a whole file.
pub data BadSheet { mistakes: List<Mistake> }

// The failure for one row.
pub data BadRow { message: Text }

const swallowed_row = BadRow { message: "a quoted cell runs on into what looks like another row" }

pub type Row { pub readonly line: Int, header: read Header, cells: [Text] }

// Returns none if the cell is blank, or the row stops before it, or there's no such column.
pub fn Row.get(self, column: Str) -> Str? {
  at = try @header.headings.find_where(heading => heading == column)
  cell = try @cells.get(at)
  if cell.is_empty() { none } else { cell }
}

pub fn Row.has_column(self, column: Str) -> Bool {
  @header.headings.any(heading => heading == column)
}

pub fn Row.ignored_cells(self) -> List<Str> {
  var ignored = List<Str>()
  for at, column in @header.columns {
    if column is none and @cells.get(at) is some(cell) { ignored.push(cell) }
  }

  ignored
}

pub fn Row.required(self, column: Str) -> Str {
  @get(column) else fail BadRow { message: "{column} is blank" }
}

fn headings_of(cells: [Text]) -> List<Text> {
  cells.map(cell => cell.lower_ascii().replace(" ", "_"))
}

fn parse_header(cells: [Text], form: Form) -> Header {
  header = form.header(headings_of(cells))
  var seen = Set<Text>()
  for at, heading in header.headings {
    is_read = header.columns[at] is not none
    if is_read and not seen.add(heading) {
      fail BadRow { message: "the header has {heading} twice" }
    }
  }

  missing = form.required_headings().filter(heading => not seen.has(heading))
  if not missing.is_empty() {
    fail BadRow { message: "the header lacks {missing.join(", ")}" }
  }

  header
}

fn parse_row(line: Int, header: Header, cells: [Text]) -> Row {
  if cells.find_last_where(cell => not cell.is_empty()) is some(last)
      and last >= header.headings.size {
    fail BadRow { message: "it has more cells than the header" }
  }

  if hidden_rows.has_lost_break(cells, header) {
    fail BadRow { message: "it seems to hold another row, so a line break may be missing" }
  }

  Row { line, header, cells }
}

spec fn is_filled(record: [List<u8>]) -> Bool {
  any cell in record {
    any code in utf8_chars(cell) { not is_blank_char(code) }
  }
}

spec fn filled_count(records: [List<List<u8>>]) -> Int {
  claim result >= 0

  if records.size == 0 { 0 } else { Int(is_filled(records[0])) + filled_count(records[1..]) }
}

spec fn unread_count(reader: csv.Reader) -> Int {
  filled_count(csv.table_of(reader.remaining(), reader.separator_byte()))
}

// How many rows a file has below its header, by the rules of CSV, apart from blank ones.
pub spec fn row_count(text: Str, form: Form) -> Int {
  records = csv.table_of(csv.without_bom(text, true), separator_of(text, form))
  max(filled_count(records) - 1, 0)
}

// Returns the trimmed cells of the next record that isn't blank.
fn next_cells(edit reader: csv.Reader, separator: csv.Separator) -> List<Text>? {
  proved require not reader.is_exact()
  claim not reader.is_exact()
  claim if succeeds {
    unread_count(reader) + Int(result is not none) == unread_count(old reader)
  }

  claim if succeeds and result is none { unread_count(reader) == 0 }

  while reader.next() {
    invariant not reader.is_exact() and unread_count(reader) == unread_count(old reader)

    if reader.row.any(cell => hidden_rows.swallows_row(cell, separator)) { fail swallowed_row }
    if reader.row.any(cell => not cell.is_blank()) {
      return reader.row.map(cell => copy unicode.trim(cell))
    }
  }

  none
}

// The header decides, since notes may be full of other separators. If none makes a valid header,
// the guess only serves to say what's wrong with it.
fn separator_of(text: Str, form: Form) -> csv.Separator {
  for separator in separators {
    var reader = csv.reader(text, separator)
    cells = next_cells(edit reader, separator) catch _ { continue }
    headings = headings_of(cells else [])
    if form.required_headings().all(wanted => headings.count(heading => heading == wanted) == 1) {
      return separator
    }
  }

  csv.guess_separator(text)
}

// Parses each row below the header, and then fails if anything was wrong.
pub fn map_rows<T: Owned>(text: Str, form: Form, parse: fn(Row) -> T fails BadRow) -> List<T>
    fails BadSheet {
  claim if succeeds { result.size == row_count(text, form) }

  separator = separator_of(text, form)
  var reader = csv.reader(text, separator), parsed = List<T>(), mistakes = List<Mistake>()
  {
    headings = next_cells(edit reader, separator) else []
    if hidden_rows.has_extra_rows(reader.row, own_rows: 0, separator, form) { fail swallowed_row }
    header = parse_header(headings, form)
    _ = parse_row(reader.line, header, headings)  // The first row may have run on from the header.
    while next_cells(edit reader, separator) is some(cells) {
      invariant parsed.size + mistakes.size + unread_count(reader) == row_count(text, form)

      if hidden_rows.has_extra_rows(reader.row, own_rows: 1, separator, form) { fail swallowed_row }
      parsed.push(parse(parse_row(reader.line, header, cells))) catch bad {
        mistakes.push(Mistake { line: reader.line, message: bad.message })
      }
    }
  } catch failure {
    // Nothing can be trusted after a bad header or a misplaced quote.
    mistakes.push(match failure {
      BadRow(bad) => Mistake { line: reader.line, message: bad.message }
      csv.ParseError(bad) => Mistake { line: bad.line, message: "{bad.kind.message()}" }
    })
  }

  if not mistakes.is_empty() { fail BadSheet { mistakes } }
  parsed
}
