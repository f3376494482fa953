// Divides the wall into regions whose cells were covered by the same rectangles. It cuts along the
// rectangles' edges and never visits a single cell, so its cost depends on how many edges differ.
import ./grid { Area, Cell, Span }

// The positions, in the list that was divided, of the rectangles that cover a cell.
pub type Cover = List<Int>

// A region's patches don't have to touch: a band across a rectangle leaves one region on both
// sides.
pub data Region { cover: Cover, patches: List<Area> }

data Patch { area: Area, cover: Cover }

pub fn Region.has(self, cell: Cell) -> Bool { @patches.any(patch => patch.has(cell)) }

pub fn Region.reaches(self, area: Area) -> Bool {
  claim result == any cell: Cell { @has(cell) and area.has(cell) }

  @patches.any(patch => patch.overlaps(area))
}

// With no area, this returns all of the patches.
pub fn Region.patches_in(self, area: Area?) -> List<Area> {
  claim every cell: Cell {
    result.any(patch => patch.has(cell)) == (@has(cell) and (area?.has(cell) else true))
  }

  bounds = area else return @patches
  @patches.filter_map(patch => patch.intersection(bounds))
}

pub fn Region.cell_count(self) -> i128 { @patches.sum(patch => patch.cell_count()) }

spec fn cover_at(areas: [Area], cell: Cell) -> List<Int> {
  claim every i in result { 0 <= i < areas.size and areas[i].has(cell) }
  claim every i, area in areas {
    if area.has(cell) { result.has(i) }
  }

  range_list(0, areas.size).filter(i => areas[i].has(cell))
}

// The strip is wholly inside the span, or wholly outside it.
spec fn is_uncut(strip: Span, span: Span) -> Bool {
  not (strip.start < span.start < strip.end) and not (strip.start < span.end < strip.end)
}

// Every cell of the patch was treated, and has this cover.
spec fn is_cover_of(cover: [Int], patch: Area, areas: [Area]) -> Bool {
  cover.size > 0 and every cell: Cell {
    if patch.has(cell) { cover == cover_at(areas, cell) }
  }
}

fn spans_between(edges: [Size]) -> List<Span> {
  proved require every j in 0..edges.size {
    every i in 0..j { edges[i] < edges[j] }
  }

  claim every strip in result {
    every edge in edges { not (strip.start < edge < strip.end) }
  }

  claim every position: Size {
    if edges.size > 0 and edges[0] <= position < edges[edges.size - 1] {
      result.any(strip => strip.has(position))
    }
  }

  var between = List<Span>()
  for i in 1..edges.size { between.push(Span { start: edges[i - 1], end: edges[i] }) }

  between
}

// Cuts the whole extent of the spans wherever one of them starts or ends.
pub fn strips(spans: [Span]) -> List<Span> {
  claim every strip in result {
    every span in spans { is_uncut(strip, span) }
  }

  claim every position: Size {
    if spans.any(span => span.has(position)) { result.any(strip => strip.has(position)) }
  }

  var edges = spans.map(span => span.start) + spans.map(span => span.end)
  edges.sort()
  edges.dedup()
  spans_between(edges)
}

// Returns the positions of the rectangles that cross a row.
fn crossing_row(areas: [Area], row: Size) -> List<Int> {
  claim result == range_list(0, areas.size).filter(i => areas[i].rows.has(row))

  var crossing = List<Int>()
  for at, area in areas {
    if area.rows.has(row) { crossing.push(at) }
  }

  crossing
}

// If no edge cuts a patch, its top left cell stands for all of them.
proof fn corner_stands_for(cell: Cell, patch: Area, areas: [Area], count: Int) {
  require patch.has(cell), 0 <= count <= areas.size
  require every area in areas {
    is_uncut(patch.rows, area.rows)
      and if area.rows.has(patch.rows.start) { is_uncut(patch.columns, area.columns) }
  }

  claim range_list(0, count).filter(i => areas[i].has(cell))
    == range_list(0, count)
      .filter(i => areas[i].rows.has(patch.rows.start))
      .filter(i => areas[i].columns.has(patch.columns.start))

  if count > 0 { corner_stands_for(cell, patch, areas, count - 1) }
}

// Returns the covered patches in one strip of rows, from left to right.
fn patches_across(areas: [Area], rows: Span) -> List<Patch> {
  proved require every area in areas { is_uncut(rows, area.rows) }
  claim every patch in result { is_cover_of(patch.cover, patch.area, areas) }
  claim every cell: Cell {
    if rows.has(cell.row) and cover_at(areas, cell).size > 0 {
      result.any(patch => patch.area.has(cell))
    }
  }

  crossing = crossing_row(areas, rows.start)
  column_strips = strips(crossing.map(i => areas[i].columns))
  prove every i, area in areas {
    if area.rows.has(rows.start) { crossing.has(i) }
  }

  prove every strip in column_strips {
    every area in areas {
      if area.rows.has(rows.start) { is_uncut(strip, area.columns) }
    }
  }

  prove every cell: Cell {
    if rows.has(cell.row) and cover_at(areas, cell).size > 0 {
      column_strips.any(strip => strip.has(cell.column))
    }
  } by {
    prove crossing.has(cover_at(areas, cell)[0])
  }

  var patches = List<Patch>()
  for at, columns in column_strips {
    invariant every patch in patches { is_cover_of(patch.cover, patch.area, areas) }
    invariant every cell: Cell {
      if rows.has(cell.row)
          and cover_at(areas, cell).size > 0
          and column_strips[..at].any(strip => strip.has(cell.column)) {
        patches.any(patch => patch.area.has(cell))
      }
    }

    area = Area { columns, rows }
    cover = crossing.filter(i => areas[i].columns.has(columns.start))
    prove every cell: Cell {
      if area.has(cell) { cover == cover_at(areas, cell) }
    } by {
      corner_stands_for(cell, area, areas, areas.size)
    }

    if not cover.is_empty() { patches.push(Patch { area, cover }) }
  }

  patches
}

type PatchesByCover = Map<Cover, List<Area>>

spec fn is_sound(groups: PatchesByCover, areas: [Area]) -> Bool {
  every cover, patches in groups {
    patches.size > 0 and every patch in patches { is_cover_of(cover, patch, areas) }
  }
}

spec fn holds(groups: PatchesByCover, cell: Cell) -> Bool {
  any _, patches in groups { patches.any(patch => patch.has(cell)) }
}

fn add_strip(edit groups: PatchesByCover, areas: [Area], rows: Span) {
  proved require is_sound(groups, areas), every area in areas { is_uncut(rows, area.rows) }
  claim is_sound(groups, areas)
  claim every cell: Cell {
    if holds(old groups, cell) or (rows.has(cell.row) and cover_at(areas, cell).size > 0) {
      holds(groups, cell)
    }
  }

  patches = patches_across(areas, rows)
  for at, patch in patches {
    invariant is_sound(groups, areas)
    invariant every cell: Cell {
      if holds(old groups, cell) or patches[..at].any(done => done.area.has(cell)) {
        holds(groups, cell)
      }
    }

    groups.get_or_insert(patch.cover, []).push(patch.area)
  }
}

// Returns the regions in the order in which a reader meets them, from the top left.
pub fn divide(areas: [Area]) -> List<Region> {
  // A cell is in a region if it was treated, and only then.
  claim every cell: Cell {
    result.any(region => region.has(cell)) == areas.any(area => area.has(cell))
  }

  claim every region in result { region.patches.size > 0 }

  // A region's cover is that of each of its cells.
  claim every cell: Cell {
    every region in result {
      if region.has(cell) { region.cover == cover_at(areas, cell) }
    }
  }

  // No two regions have the same cover, or share a cell.
  claim every j in 0..result.size {
    every i in 0..j { result[i].cover != result[j].cover }
  }

  claim every cell: Cell {
    every j in 0..result.size {
      every i in 0..j { not (result[i].has(cell) and result[j].has(cell)) }
    }
  }

  row_strips = strips(areas.map(area => area.rows))
  var groups = PatchesByCover()
  for at, rows in row_strips {
    invariant is_sound(groups, areas)
    invariant every cell: Cell {
      if row_strips[..at].any(strip => strip.has(cell.row)) and cover_at(areas, cell).size > 0 {
        holds(groups, cell)
      }
    }

    add_strip(edit groups, areas, rows)
  }

  prove every cell: Cell { holds(groups, cell) == areas.any(area => area.has(cell)) }
  groups.map((cover, patches) => Region { cover, patches })
}

// Returns the same cells as fewer rectangles, by joining patches that stand side by side.
fn joined_across(patches: [Area]) -> List<Area> {
  claim every cell: Cell {
    result.any(area => area.has(cell)) == patches.any(area => area.has(cell))
  }

  by_rows = patches.sorted_by(area => (area.rows.start, area.columns.start))
  var joined = List<Area>()
  for at, patch in by_rows {
    invariant every cell: Cell {
      joined.any(area => area.has(cell)) == by_rows[..at].any(area => area.has(cell))
    }

    if edit joined.last() is some(left)
        and left.rows == patch.rows
        and left.columns.end == patch.columns.start {
      left.columns.end = patch.columns.end
    } else {
      joined.push(patch)
    }
  }

  joined
}

// Returns the same cells as fewer rectangles, by joining patches that stand on one another.
fn joined_downward(patches: [Area]) -> List<Area> {
  claim every cell: Cell {
    result.any(area => area.has(cell)) == patches.any(area => area.has(cell))
  }

  by_columns = patches.sorted_by(area => (area.columns.start, area.columns.end, area.rows.start))
  var joined = List<Area>()
  for at, patch in by_columns {
    invariant every cell: Cell {
      joined.any(area => area.has(cell)) == by_columns[..at].any(area => area.has(cell))
    }

    if edit joined.last() is some(above)
        and above.columns == patch.columns
        and above.rows.end == patch.rows.start {
      above.rows.end = patch.rows.end
    } else {
      joined.push(patch)
    }
  }

  joined.sorted_by(area => (area.rows.start, area.columns.start))
}

// One region's patches never stand side by side, since the cover changes at every cut in a row.
pub fn Region.outline(self) -> List<Area> {
  claim every cell: Cell { result.any(area => area.has(cell)) == @has(cell) }

  joined_downward(@patches)
}

// Outlines patches of several regions as if they were one region's. They have to come from the same
// division of the wall, so that those which share a row share all of their rows.
pub fn outline_of(patches: [Area]) -> List<Area> {
  claim every cell: Cell {
    result.any(area => area.has(cell)) == patches.any(area => area.has(cell))
  }

  claim result.is_empty() == patches.is_empty()

  joined_downward(joined_across(patches))
}

proof fn only_first_covers(cell: Cell, areas: [Area], count: Int) {
  require 1 <= count <= areas.size
  claim if areas[0].has(cell) and every i in 1..count { not areas[i].has(cell) } {
    range_list(0, count).filter(i => areas[i].has(cell)) == [0]
  }

  if count > 1 { only_first_covers(cell, areas, count - 1) }
}

// Outlines the cells of an area that are in none of the others.
pub fn outline_without(area: Area, others: [Area]) -> List<Area> {
  claim every cell: Cell {
    result.any(part => part.has(cell))
      == (area.has(cell) and not others.any(other => other.has(cell)))
  }

  areas = [area] + others.filter_map(other => other.intersection(area))
  prove every cell: Cell {
    (cover_at(areas, cell) == [0]) == (area.has(cell) and not others.any(other => other.has(cell)))
  } by {
    only_first_covers(cell, areas, areas.size)
  }

  divided = divide(areas)
  rest = divided.first_where(region => region.cover == [0]) else return []
  rest.outline()
}
