import ./helpers { Corners, wall_cells }

expect [0, 25, 26, 701, 702].map(column => column_name(column)) == ["A", "Z", "AA", "ZZ", "AAA"]

test "an area includes both of its corners, however they're written" {
  expect Area.parse(each("B2:D5", "d5:b2", "B5 : D2"))
    == Area { columns: Span { start: 1, end: 4 }, rows: Span { start: 1, end: 5 } }
}

expect Area.parse("B2:D5")?.cell_count() == 12
expect Area.parse("C3:C3")?.name() == "C3"

test "what isn't an area is refused" {
  expect Area.parse(each("", "B", "2", "2B", "B0", "B-2", "B+2", "B2:", "B2:C3:D4", "É2")) is none
}

test "a corner that's too far to count is refused" {
  expect Area.parse(each("ZZZZZZZZZZZZZZZ1", "A72057594037927937", "A99999999999999999999")) is none
  expect Area.parse("A1:A72057594037927936")?.cell_count() == 72057594037927936
}

test "an area's name reads back" (area: Area) { expect Area.parse(area.name()) == area }

test "a damaged name is refused, or is read as an area" (before: Text, after: Text) {
  if Area.parse("{before}B2{after}") is some(area) { expect Area.parse(area.name()) == area }
}

test "areas overlap if they share a cell" (a: Corners, b: Corners) {
  (first, second) = (a.area(), b.area())
  expect first.overlaps(second) == wall_cells().any(cell => first.has(cell) and second.has(cell))
}

// The claims about regions are stated in terms of `has`, so they can't catch a slip in it.
test "an area has the cells between its corners, and no others" {
  inside = wall_cells().filter(cell => helpers.area_named("B2:C4").has(cell))
  expect inside.map(cell => cell.name()) == ["B2", "C2", "B3", "C3", "B4", "C4"]
}
