// Draws the wall as text, with a border around each region and its label inside.
import ./grid { Area, Span }
import ./regions

// Up to this many columns or rows are drawn one by one. Past it, a run that's alike is drawn once.
const max_drawn_to_scale = 40

// A rectangle of one region. No two overlap, and no two regions have the same label.
pub data Tile { area: Area, label: Text }

// A part of the wall that fits the page's width. An untreated place has no label.
data Panel { columns: [Span], rows: List<Span>, labels: List<List<Str?>> }

fn axis(spans: [Span]) -> List<Span> {
  strips = regions.strips(spans)
  (some(first), some(last)) = (strips.first(), strips.last()) else return []
  extent = last.end - first.start
  if extent > max_drawn_to_scale { return strips }
  List.filled_by(extent, i => Span { start: first.start + i, end: first.start + i + 1 })
}

// Returns the positions of the strips that start within the span, if there are any.
fn positions_in(strips: [Span], span: Span) -> Span? {
  start = strips.partition_point(strip => strip.start < span.start)
  end = strips.partition_point(strip => strip.start < span.end)
  if start < end { Span { start, end } } else { none }
}

fn Panel.new(tiles: [Tile], columns: [Span]) -> Panel {
  shown = tiles.filter_map(
    tile => (tile.label[..], try positions_in(columns, tile.area.columns), tile.area.rows)
  )
  rows = axis(shown.map(((_, _, tile_rows)) => tile_rows))
  var labels = List.filled(rows.size, List<Str?>.filled(columns.size, none))
  for (label, across, tile_rows) in shown {
    down = positions_in(rows, tile_rows) else panic("the rows were cut at this tile's edges")
    for y in down.start..down.end {
      for x in across.start..across.end { labels[y][x] = label }
    }
  }

  Panel { columns, rows, labels }
}

// Places beyond the panel count as untreated, which closes the borders at its edges.
fn Panel.label(self, x: Int, y: Int) -> Str? {
  row = try @labels.get(y)
  try row.get(x)
}

fn Panel.has_border_left(self, x: Int, y: Int) -> Bool { @label(x - 1, y) != @label(x, y) }

fn Panel.has_border_above(self, x: Int, y: Int) -> Bool { @label(x, y - 1) != @label(x, y) }

table junction(up: Bool, down: Bool, left: Bool, right: Bool) -> Str {
  true  | true  | true  | true  => "┼"
  true  | true  | true  | false => "┤"
  true  | true  | false | true  => "├"
  true  | false | true  | true  => "┴"
  false | true  | true  | true  => "┬"
  true  | false | true  | false => "┘"
  true  | false | false | true  => "└"
  false | true  | true  | false => "┐"
  false | true  | false | true  => "┌"
  false | false | false | false => " "
  _     | _     | false | false => "│"
  false | false | _     | _     => "─"
}

// Returns the line between row `y` and the one above it.
fn Panel.border_line(self, y: Int, slot_width: Size) -> Text {
  var line = ""
  for x in 0..=@columns.size {
    (up, down) = (@has_border_left(x, y - 1), @has_border_left(x, y))
    (left, right) = (@has_border_above(x - 1, y), @has_border_above(x, y))
    line.add(junction(up, down, left, right))
    line.add((if right { "─" } else { " " }).repeat(slot_width))
  }

  line
}

fn Panel.label_line(self, y: Int, slot_width: Size) -> Text {
  var line = ""
  for x in 0..=@columns.size {
    line.add(if @has_border_left(x, y) { "│" } else { " " })
    if x < @columns.size { line.add(" {@label(x, y) else "."}".pad_end(slot_width)) }
  }

  line
}

fn heading(strip: Span, name: fn(Size) -> Text) -> Text {
  if strip.length() == 1 { name(strip.start) } else { "{name(strip.start)}-{name(strip.end - 1)}" }
}

fn Panel.write<E>(self, margin_width: Size, slot_width: Size, print: fn(Str) fails E) {
  margin = " ".repeat(margin_width)
  headings = @columns.map(strip => "  {heading(strip, grid.column_name)}".pad_end(slot_width + 1))
  print(margin + headings.join(""))
  for y, strip in @rows {
    print(margin + @border_line(y, slot_width))
    print("{heading(strip, grid.row_name)} ".pad_start(margin_width) + @label_line(y, slot_width))
  }

  print(margin + @border_line(@rows.size, slot_width))
}

// Each panel cuts its own rows, so this allows for the longest heading that any of them could have.
fn margin_width_for(rows: [Span]) -> Size {
  digits = grid.row_name(rows[rows.size - 1].end - 1).size
  if rows.sum(strip => strip.length()) > max_drawn_to_scale { 2 * digits + 2 } else { digits + 1 }
}

// Prints the panels from left to right, each after a blank line.
pub fn write<E>(tiles: [Tile], page_width: Int, print: fn(Str) fails E) {
  columns = axis(tiles.map(tile => tile.area.columns))
  texts = tiles.map(tile => tile.label) + columns.map(strip => heading(strip, grid.column_name))
  longest = texts.max_by(text => text.size) else return
  slot_width = longest.size + 2
  margin_width = margin_width_for(axis(tiles.map(tile => tile.area.rows)))
  columns_per_panel = max((page_width - margin_width - 1) / (slot_width + 1), 1)
  for panel_columns in columns.chunks(columns_per_panel) {
    panel = Panel(tiles, panel_columns)
    if panel.rows.is_empty() { continue }
    print("")
    panel.write(margin_width, slot_width, line => print(line.trim_end()))
  }
}
