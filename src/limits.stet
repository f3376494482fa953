// The lab's own limits for each material that it uses.
import time
import unicode
import ./forms { Column, Form }
import ./sheet { BadRow, Row }

const form = Form {
  columns: [
    Column { heading: "material", presence: :key, content: :name },
    Column { heading: "kind", presence: :key, content: :telltale(is_kind) },
    Column { heading: "max_contact", presence: :optional, content: :amount },
    Column { heading: "rinse_within", presence: :optional, content: :amount },
    Column { heading: "drying_time", presence: :key, content: :telltale(is_duration) },
    Column { heading: "max_applications", presence: :optional, content: :amount },
  ],
}

pub data Compress {
  name: Text,
  max_contact: Duration,
  rinse_within: Duration?,  // This is none if the compress needs no rinse.
  drying_time: Duration,
  max_applications: Int,
}

pub data Rinse { name: Text, drying_time: Duration }
pub data Coat { name: Text, drying_time: Duration, max_applications: Int }

// The materials of one kind. Water may be on the shelf of compresses and on that of rinses.
pub type Shelf<T> { kind: Kind, by_name: Map<Text, T> = Map() }

pub data Limits { compresses: Shelf<Compress>, rinses: Shelf<Rinse>, coats: Shelf<Coat> }

type Kind = compress | rinse | coat

fn Shelf.add(edit self, name: Str, take material: T) {
  key = unicode.name_key(name)
  if @by_name.has(key) {
    fail BadRow { message: "the {@kind.name} \"{name}\" is listed twice" }
  }

  @by_name[key] = material
}

// The name may be left out if there's only one material that it could be.
pub fn Shelf.find(self, name: Str?) -> read T {
  if name is some(given) {
    return @by_name.get(unicode.name_key(given))
      else fail BadRow { message: "the limits have no {@kind.name} called \"{given}\"" }
  }

  [only] = @by_name.keys() else fail BadRow {
    message: "material is blank, and the limits don't have just one {@kind.name}",
  }

  @by_name.get(only) else panic("a map has its own key")
}

pub fn Limits.coats_in_order(self) -> List<Coat> { @coats.by_name.values() }

fn duration_in(row: Row, column: Str) -> Duration {
  text = row.required(column)
  if time.parse_duration(text) is some(duration) and duration >= 0s { return duration }
  fail BadRow { message: "{column} should be like 20m, 1h30m or 2d, but is \"{text}\"" }
}

// A blank doesn't mean that no rinse is needed, or a forgotten limit would hide missed rinses.
fn rinse_within(row: Row) -> Duration? {
  if row.required("rinse_within").equals_no_case_ascii("none") { return none }
  duration_in(row, "rinse_within")
}

// Since this limit has a default, a mistyped heading would otherwise replace it without a word.
fn max_applications(row: Row) -> Int {
  if not row.has_column("max_applications") {
    for cell in row.ignored_cells() {
      if cell.to_int() is none { continue }
      fail BadRow { message: "\"{cell}\" may be meant as max_applications, which the header lacks" }
    }
  }

  text = row.get("max_applications") else return 1
  if text.to_int() is some(count) and count >= 1 { return count }
  fail BadRow { message: "max_applications should be 1 or more, but is \"{text}\"" }
}

// Refuses a limit that would never be checked, since its author would believe that it was.
fn refuse_unused(row: Row, kind: Kind, columns: [Str]) {
  if columns.first_where(name => row.get(name) is not none) is some(column) {
    fail BadRow { message: "a {kind.name} has no {column}, so leave it blank" }
  }
}

fn Limits.add_row(edit self, row: Row) {
  name = row.required("material")
  word = row.required("kind")
  kind = Kind.from_name(word.lower_ascii())
    else fail BadRow { message: "kind should be compress, rinse or coat, but is \"{word}\"" }
  drying_time = duration_in(row, "drying_time")

  match kind {
    :compress => @compresses.add(name, Compress {
      name,
      max_contact: duration_in(row, "max_contact"),
      rinse_within: rinse_within(row),
      drying_time,
      max_applications: max_applications(row),
    })
    :rinse => {
      refuse_unused(row, kind, ["max_contact", "rinse_within", "max_applications"])
      @rinses.add(name, Rinse { name, drying_time })
    }
    :coat => {
      refuse_unused(row, kind, ["max_contact", "rinse_within"])
      @coats.add(name, Coat { name, drying_time, max_applications: max_applications(row) })
    }
  }
}

fn is_kind(cell: Str) -> Bool { Kind.from_name(cell.lower_ascii()) is not none }

fn is_duration(cell: Str) -> Bool { time.parse_duration(cell) is not none }

pub fn parse(text: Str) -> Limits {
  var lab = Limits {
    compresses: Shelf { kind: :compress },
    rinses: Shelf { kind: :rinse },
    coats: Shelf { kind: :coat },
  }

  _ = sheet.map_rows(text, form, row => lab.add_row(row))
  lab
}
