// What the tests of several modules share.
import ./grid { Area, Cell, Span }
import ./limits
import ./wall_map { Tile }
import ./work_log { Entry }

// Generated rectangles lie on a small wall, so that they often overlap.
const wall_size = 5

type Position = Int where 0 <= it < wall_size
pub data Corners { columns: (Position, Position), rows: (Position, Position) }

fn span_of(ends: (Position, Position)) -> Span {
  Span { start: min(ends.0, ends.1), end: max(ends.0, ends.1) + 1 }
}

pub fn Corners.area(self) -> Area { Area { columns: span_of(@columns), rows: span_of(@rows) } }

// Lists the cells of the small wall in reading order, with a column and a row beyond it.
pub fn wall_cells() -> List<Cell> {
  side = wall_size + 1
  List.filled_by(side * side, i => Cell { column: i % side, row: i / side })
}

// Outlines cells of the small wall the slow way: each row's unbroken runs, joined downward.
pub fn plain_outline(cells: [Cell]) -> List<Area> {
  var outline = List<Area>()
  for row in 0..=wall_size {
    for run in wall_cells().filter(cell => cell.row == row).chunks_by(cell => cells.has(cell)) {
      if not cells.has(run[0]) { continue }
      columns = Span { start: run[0].column, end: run[0].column + run.size }
      if outline.find_where(area => area.columns == columns and area.rows.end == row) is some(at) {
        outline[at].rows.end += 1
      } else {
        outline.push(Area { columns, rows: Span { start: row, end: row + 1 } })
      }
    }
  }

  outline
}

pub fn area_named(name: Str) -> Area { Area.parse(name) else panic("a test's area is valid") }

// Everything here dries within hours, so that a log of one day can meet or break each limit.
pub const quick_limits = """
  material,kind,max_contact,rinse_within,drying_time,max_applications
  salt,compress,20m,30m,3h,1
  pulp,compress,1h,none,2h,2
  water,rinse,,,1h,
  lime,coat,,,4h,2
  silicate,coat,,,30m,1
  """

// Everything here takes days to dry, as in the owner's cases.
pub const slow_limits = """
  material,kind,max_contact,rinse_within,drying_time,max_applications
  salt,compress,20m,30m,2d,2
  pulp,compress,2h,none,1d,2
  water,rinse,,,1d,
  lime,coat,,,1d,2
  """

// The compress in C1 is never removed.
pub const partial_removal = """
  2026-05-04 09:00,apply,A1:C1,salt,"halo, left"
  2026-05-04 09:15,remove,A1:B1
  2026-05-04 09:20,rinse,A1:B1
  """

// Puts a header above some rows.
pub fn log_of(rows: Str) -> Text { "time,action,area,material,note\n{rows}" }

// Reads some rows by `quick_limits`.
pub fn entries_of(rows: Str) -> List<Entry> {
  work_log.parse(log_of(rows), limits.parse(quick_limits)).entries
}

// Reads one day's rows, such as "09:00,apply,A1,salt", by `quick_limits`. The first is on line 2.
pub fn day_of(rows: [Str]) -> List<Entry> {
  entries_of(rows.map(row => "2026-05-04 {row}").join("\n"))
}

fn ends_of(heading: Str) -> (Str, Str) {
  (first, last) = heading.cut('-')
  (first, last else first)
}

// Reads a map as a person would, by the headings above and beside each label.
pub fn read_map(lines: [Text]) -> List<Tile> {
  var columns = List<Text>(), tiles = List<Tile>()
  for line in lines {
    words = line.replace("│", " ").words().map(word => copy word)
    if words.is_empty() or not words[0].is_ascii() { continue }
    if words[0][0].is_letter() {
      columns = words
      continue
    }

    (top, bottom) = ends_of(words[0])
    for x, label in words[1..] {
      (left, right) = ends_of(columns[x])
      if label != "." {
        tiles.push(Tile { area: area_named("{left}{top}:{right}{bottom}"), label })
      }
    }
  }

  tiles
}

pub fn multiline_warning(file: Str, lines: Str) -> Text {
  "patches: {file}: a quoted cell runs on from {lines}, so check that it hides no row\n"
}

// Says what's wrong with some rows of a log.
pub fn mistakes_in(rows: Str) -> List<Text> {
  _ = entries_of(rows) catch bad { return bad.mistakes.map(mistake => mistake.message) }
  []
}
