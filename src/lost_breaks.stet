// Finds a row that has run on from the one before it, because a line break was lost.
import ./sheet { Row }

fn place_of(key: Str, row: Row) -> Size {
  row.columns.find_where(heading => heading == key) else panic("the header has each key")
}

fn has_ending(text: Str, fits: fn(Str) -> Bool) -> Bool {
  for start in reverse 0..text.size {
    if text.slice(start, text.size) is some(ending) and fits(ending) { return true }
  }

  false
}

// Looks for a second set of the `keys`, which every row has, ordered and spaced as in the header.
// The first of them may be stuck to the end of other text. `fits` says whether some text could be
// the cell of a key. The `strict` columns aren't searched, since what lands there is refused.
pub fn holds_second_row(row: Row, keys: [Str], strict: [Str], fits: fn(Str, Str) -> Bool) -> Bool {
  places = keys.map(key => place_of(key, row)).sorted()
  (first, last) = (places[0], places[places.size - 1])

  for start in 0..min(row.cells.size, row.columns.size) - (last - first) {
    shift = start - first

    // A material's name can be anything, so it's searched where a joined row could reach it.
    is_free = places.all(at => {
      column = row.columns[at + shift]
      not strict.has(column) or (column == "material" and start >= last)
    })

    if is_free
        and places[1..].all(at => fits(row.columns[at], row.cells[at + shift]))
        and has_ending(row.cells[start], ending => fits(row.columns[first], ending)) {
      return true
    }
  }

  false
}
