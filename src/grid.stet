// The grid that's laid over the wall. Cells are named as in a spreadsheet: A1 is at the top left,
// and B2:D5 is a rectangle. In the code, columns and rows count from 0.

const alphabet_size = 26

pub data Cell { column: Size, row: Size }

// A run of columns or of rows, from `start` up to but not including `end`.
pub data Span { start: Size, end: Size } where start < end

pub data Area { columns: Span, rows: Span }

pub fn Span.has(self, position: Int) -> Bool { @start <= position < @end }

pub fn Span.length(self) -> Size { @end - @start }

pub fn Area.has(self, cell: Cell) -> Bool { @columns.has(cell.column) and @rows.has(cell.row) }

fn Span.overlaps(self, other: Span) -> Bool { @start < other.end and other.start < @end }

pub fn Area.overlaps(self, other: Area) -> Bool {
  claim result == any cell: Cell { @has(cell) and other.has(cell) }

  spec corner = Cell {
    column: max(@columns.start, other.columns.start),
    row: max(@rows.start, other.rows.start),
  }

  prove if @columns.overlaps(other.columns) and @rows.overlaps(other.rows) {
    @has(corner) and other.has(corner)
  }

  @columns.overlaps(other.columns) and @rows.overlaps(other.rows)
}

fn Span.intersection(self, other: Span) -> Span? {
  if not @overlaps(other) { return none }
  Span { start: max(@start, other.start), end: min(@end, other.end) }
}

pub fn Area.intersection(self, other: Area) -> Area? {
  claim every cell: Cell {
    (result is some(shared) and shared.has(cell)) == (@has(cell) and other.has(cell))
  }

  Area {
    columns: try @columns.intersection(other.columns),
    rows: try @rows.intersection(other.rows),
  }
}

pub fn Area.cell_count(self) -> i128 { i128(@columns.length()) * i128(@rows.length()) }

// Columns are named A to Z, then AA, AB and so on.
pub fn column_name(column: Size) -> Text {
  letter = Char(u8('A' + column % alphabet_size))
  if column < alphabet_size { return "{letter}" }
  "{column_name(column / alphabet_size - 1)}{letter}"
}

pub fn row_name(row: Size) -> Text { "{row + 1}" }

pub fn Cell.name(self) -> Text { column_name(@column) + row_name(@row) }

pub fn Area.name(self) -> Text {
  first = Cell { column: @columns.start, row: @rows.start }
  last = Cell { column: @columns.end - 1, row: @rows.end - 1 }
  if first == last { first.name() } else { "{first.name()}:{last.name()}" }
}

// Converts a number that counts from 1. It has to fit a Size, since it may be the end of a span.
fn position_of(number: Int) -> Size? { Size.of(try Size.of(number) - 1) }

fn parse_column(letters: [u8]) -> Size? {
  var number: Size = 0
  for letter in letters {
    number = try Size.of(number * alphabet_size + Int(letter.lower_ascii()) - 'a' + 1)
  }

  position_of(number)
}

pub fn Cell.parse(text: Str) -> Cell? {
  digits_at = try text.bytes.find_where(byte => not byte.is_letter())
  column = try parse_column(text.bytes[..digits_at])
  row_number = try text.bytes[digits_at..].parse_digits(10)
  Cell { column, row: try position_of(try Int.of(row_number)) }
}

fn span_between(a: Size, b: Size) -> Span { Span { start: min(a, b), end: max(a, b) + 1 } }

// Reads a single cell, or any two opposite corners with a colon between them.
pub fn Area.parse(text: Str) -> Area? {
  (before, after) = text.cut(':')
  corner = try Cell.parse(before.trim())
  opposite = try Cell.parse((after else before).trim())
  Area {
    columns: span_between(corner.column, opposite.column),
    rows: span_between(corner.row, opposite.row),
  }
}

pub Area is Shown {
  fn text(self) -> Text { @name() }
}

pub Area is FromText {
  misfit = "must be like B2 or B2:D5"
  fn read(text: Str) -> Area? { Area.parse(text) }
}
