import ./helpers { Corners, area_named, plain_outline, wall_cells }

fn outlines(names: [Str]) -> List<Text> {
  divide(names.map(name => area_named(name)))
    .map(region => "{region.cover} {region.outline().map(area => area.name()).join(" ")}")
}

expect outlines([]).is_empty()
expect outlines(["B2:C3", "B2:C3"]) == ["[0, 1] B2:C3"]
expect outlines(["A1:B2", "C1:D2"]) == ["[0] A1:B2", "[1] C1:D2"]
expect outlines(["A1:C3", "C3:D4"]) == ["[0] A1:C2 A3:B3", "[0, 1] C3", "[1] D3 C4:D4"]

test "a region may be in several pieces" {
  expect outlines(["A2:E2", "C1:C3"]) == ["[1] C1 C3", "[0] A2:B2 D2:E2", "[0, 1] C2"]
}

test "work elsewhere on the wall doesn't break up an outline" {
  expect outlines(["A1:B9", "F4:G5"]) == ["[0] A1:B9", "[1] F4:G5"]
}

test "a huge grid is divided without visiting its cells" {
  found = divide([area_named("A1:ZZZZZZZZZZZ9999999999999999"), area_named("B2")])
  expect found.map(region => region.cell_count())
    == [i128(3_817_158_266_467_286) * 9_999_999_999_999_999 - 1, 1]
}

test "the regions agree with a look at each cell" (rectangles: List<Corners>) {
  areas = rectangles.map(corners => corners.area())
  var cells_by_cover = Map<Cover, List<Cell>>()
  for cell in wall_cells() {
    var cover = List<Int>()
    for i, area in areas {
      if area.has(cell) { cover.push(i) }
    }

    if not cover.is_empty() { cells_by_cover.get_or_insert(cover, []).push(cell) }
  }

  found = divide(areas)
  expect found.map(region => region.cover) == cells_by_cover.keys()
  for i, cells in cells_by_cover.values() {
    outline = found[i].outline()
    expect wall_cells().filter(cell => found[i].has(cell)) == cells
    expect wall_cells().filter(cell => outline.any(area => area.has(cell))) == cells
    expect found[i].cell_count() == cells.size
    expect outline.sum(area => area.cell_count()) == cells.size
  }
}

test "several regions are outlined by each row's runs, joined downward" (
  rectangles: List<Corners>,
  left_out: List<Bool>,
) {
  var patches = List<Area>()
  for at, region in divide(rectangles.map(corners => corners.area())) {
    if left_out.get(at) != true { patches += region.patches }
  }

  cells = wall_cells().filter(cell => patches.any(patch => patch.has(cell)))
  expect outline_of(patches) == plain_outline(cells)
}

test "what's left of an area is outlined as a region is" (
  place: Corners,
  rectangles: List<Corners>,
) {
  others = rectangles.map(corners => corners.area())
  cells =
    wall_cells().filter(cell => place.area().has(cell) and not others.any(other => other.has(cell)))
  expect outline_without(place.area(), others) == plain_outline(cells)
}
