import ./grid { Cell }
import ./helpers { Corners, area_named }

fn drawn(tiles: [Tile], page_width: Int) -> List<Text> {
  var lines = List<Text>()
  write(tiles, page_width, line => lines.push(line))
  lines
}

fn picture(named: [(Str, Str)], page_width: Int = 100) -> Text {
  tiles = named.map(((name, label)) => Tile { area: area_named(name), label })
  drawn(tiles, page_width)[1..].join("\n")
}

expect drawn([], 100).is_empty()

test "a border follows a region, and not its tiles" {
  expect picture([("B2:C2", "1"), ("B3", "1"), ("C3:D3", "2!")]) == """
        B    C    D
      ┌─────────┐
    2 │ 1    1  │ .
      │    ┌────┴────┐
    3 │ 1  │ 2!   2! │
      └────┴─────────┘
    """
}

test "a large wall is drawn by runs, in panels that fit the page" {
  expect picture([("A1:Y50", "1"), ("BA7:BZ7", "2")], 25) == """
            A-Y     Z-AZ
          ┌───────┐
     1-50 │ 1     │ .
          └───────┘

            BA-BZ
          ┌───────┐
        7 │ 2     │
          └───────┘
    """
}

fn scaled(span: Span, scale: Size) -> Span {
  Span { start: span.start * scale, end: span.end * scale }
}

fn labels_at(tiles: [Tile], cell: Cell) -> List<Text> {
  tiles.filter(tile => tile.area.has(cell)).map(tile => tile.label)
}

test "each cell's label can be read from the map" (
  rectangles: List<Corners>,
  is_large: Bool,
  spare_width: u8,
) {
  scale: Size = if is_large { 25 } else { 1 }
  areas = rectangles
    .map(corners => corners.area())
    .map(area => Area { columns: scaled(area.columns, scale), rows: scaled(area.rows, scale) })
  var tiles = List<Tile>()
  for number, region in regions.divide(areas) {
    tiles += region.outline().map(area => Tile { area, label: "{number}" })
  }

  page_width = 20 + Int(spare_width)
  lines = drawn(tiles, page_width)
  expect lines.all(line => line.char_count() <= page_width)

  seen = helpers.read_map(lines)
  expect seen.sum(tile => tile.area.cell_count()) == tiles.sum(tile => tile.area.cell_count())
  for small in helpers.wall_cells() {
    cell = Cell { column: small.column * scale, row: small.row * scale }
    expect labels_at(seen, cell) == labels_at(tiles, cell)
  }
}
