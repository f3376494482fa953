// What the tests of several modules share.
import ./grid { Area, Cell, Span }

// Generated rectangles lie on a small wall, so that they often overlap.
const wall_size = 5

type Position = Int where 0 <= it < wall_size
pub data Corners { columns: (Position, Position), rows: (Position, Position) }

fn span_of(ends: (Position, Position)) -> Span {
  Span { start: min(ends.0, ends.1), end: max(ends.0, ends.1) + 1 }
}

pub fn Corners.area(self) -> Area { Area { columns: span_of(@columns), rows: span_of(@rows) } }

// Lists the cells of the small wall in reading order, with a column and a row beyond it.
pub fn wall_cells() -> List<Cell> {
  side = wall_size + 1
  List.filled_by(side * side, i => Cell { column: i % side, row: i / side })
}

pub fn area_named(name: Str) -> Area { Area.parse(name) else panic("a test's area is valid") }
