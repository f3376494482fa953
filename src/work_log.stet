// The conservators' log of what they did, where and when.
import ./forms { Column, Form }
import ./grid { Area }
import ./limits { Coat, Compress, Limits, Rinse }
import ./sheet { BadRow, Row }
import ./times { Offsets }

const form = Form {
  columns: [
    Column { heading: "time", presence: :key, content: :telltale(times.looks_like_time) },
    Column { heading: "action", presence: :key, content: :telltale(is_action) },
    Column { heading: "area", presence: :key, content: :telltale(is_area) },
    Column { heading: "material", presence: :required, content: :name },
    Column { heading: "note", presence: :optional, content: :remarks },
  ],
}

pub type Action =
  | apply(Compress)
  | remove(Compress?)  // With no material, it removes whatever compresses are there.
  | rinse(Rinse)
  | coat(Coat)

pub data Entry {
  line: Int,
  time: Moment,
  written_time: Text,
  action: Action,
  area: Area,
  note: Text?,
}

pub data WorkLog { entries: List<Entry>, offsets: Offsets }

fn parse_area(text: Str) -> Area {
  Area.parse(text) else fail BadRow { message: "area should be like B2:D5, but is \"{text}\"" }
}

fn parse_action(row: Row, lab: Limits) -> Action {
  word = row.required("action")
  material = row.get("material")
  match word.lower_ascii() {
    "apply" => :apply(lab.compresses.find(material))
    "remove" if material is none => :remove(none)
    "remove" => :remove(lab.compresses.find(material))
    "rinse" => :rinse(lab.rinses.find(material))
    "coat" => :coat(lab.coats.find(material))
    else => fail BadRow {
      message: "action should be apply, remove, rinse or coat, but is \"{word}\"",
    }
  }
}

fn is_action(cell: Str) -> Bool { cell.lower_ascii() is "apply" | "remove" | "rinse" | "coat" }

fn is_area(cell: Str) -> Bool { Area.parse(cell) is not none }

// The entries are in order of time, and those with the same time are in the order of their lines.
pub spec fn is_in_order(entries: [Entry]) -> Bool {
  every j, later in entries {
    every i in 0..j {
      entries[i].time < later.time
        or (entries[i].time == later.time and entries[i].line <= later.line)
    }
  }
}

fn parse_entry(row: Row, lab: Limits, edit offsets: Offsets) -> Entry {
  written_time = row.required("time").words().list().join(" ")
  given = times.parse_logged(written_time, edit offsets) catch bad {
    fail BadRow { message: bad.message }
  }

  Entry {
    line: row.line,
    time: given.moment,
    written_time,
    action: parse_action(row, lab),
    area: parse_area(row.required("area")),
    note: row.get("note"),
  }
}

pub fn parse(text: Str, lab: Limits) -> WorkLog {
  // No row is dropped: there's an entry for each, or else the log is refused.
  claim if succeeds { result.entries.size == sheet.row_count(text, form) }
  claim if succeeds { is_in_order(result.entries) }

  var offsets = Offsets.undecided
  var entries = sheet.map_rows(text, form, row => parse_entry(row, lab, edit offsets))
  entries.sort_by(entry => (entry.time, entry.line))
  WorkLog { entries, offsets }
}

// Returns the entries at this time or before it.
pub fn up_to(entries: [Entry], now: Moment) -> [Entry] {
  proved require is_in_order(entries)
  claim result == entries.filter(entry => entry.time <= now)
  claim is_in_order(result)

  entries[..entries.partition_point(entry => entry.time <= now)]
}
