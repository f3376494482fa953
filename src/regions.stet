// Divides the wall into regions whose cells were covered by the same rectangles. It cuts along the
// rectangles' edges and never visits a single cell, so a fine grid costs no more than a coarse one.
import ./grid { Area, Cell, Span }

// The positions, in the list that was divided, of the rectangles that cover a cell.
pub type Cover = List<Int>

// A region's patches don't have to touch: a band across a rectangle leaves one region on both
// sides.
pub data Region { cover: Cover, patches: List<Area> }

data Patch { area: Area, cover: Cover }

pub fn Region.has(self, cell: Cell) -> Bool { @patches.any(patch => patch.has(cell)) }

pub fn Region.reaches(self, area: Area) -> Bool { @patches.any(patch => patch.overlaps(area)) }

pub fn Region.cell_count(self) -> i128 { @patches.sum(patch => patch.cell_count()) }

// Cuts the whole extent of the spans wherever one of them starts or ends.
pub fn strips(spans: [Span]) -> List<Span> {
  var edges = spans.map(span => span.start) + spans.map(span => span.end)
  edges.sort()
  edges.dedup()
  if edges.is_empty() { return [] }
  List.filled_by(edges.size - 1, i => Span { start: edges[i], end: edges[i + 1] })
}

// Returns the covered patches in one strip of rows, from left to right.
fn patches_across(areas: [Area], rows: Span) -> List<Patch> {
  crossing = List.filled_by(areas.size, i => Int(i)).filter(i => areas[i].rows.has(rows.start))
  strips(crossing.map(i => areas[i].columns))
    .map(columns => Patch {
      area: Area { columns, rows },
      cover: crossing.filter(i => areas[i].columns.has(columns.start)),
    })
    .filter(patch => not patch.cover.is_empty())
}

// Returns the regions in the order in which a reader meets them, from the top left.
pub fn divide(areas: [Area]) -> List<Region> {
  var patches_by_cover = Map<Cover, List<Area>>()
  for rows in strips(areas.map(area => area.rows)) {
    for patch in patches_across(areas, rows) {
      patches_by_cover.get_or_insert(patch.cover, []).push(patch.area)
    }
  }

  patches_by_cover.map((cover, patches) => Region { cover, patches })
}

// Returns the region's cells as fewer rectangles, by joining patches that stand on one another.
pub fn Region.outline(self) -> List<Area> {
  var joined = List<Area>()
  for patch in @patches.sorted_by(area => (area.columns.start, area.columns.end, area.rows.start)) {
    if edit joined.last() is some(above)
        and above.columns == patch.columns
        and above.rows.end == patch.rows.start {
      above.rows.end = patch.rows.end
    } else {
      joined.push(patch)
    }
  }

  joined.sorted_by(area => (area.rows.start, area.columns.start))
}
