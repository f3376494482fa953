// The conservators' log of what they did, where and when.
import zone
import ./forms { Column, Form }
import ./grid { Area }
import ./limits { Coat, Compress, Limits, Rinse }
import ./sheet { BadRow, Row }

const form = Form {
  columns: [
    Column { heading: "time", presence: :key, content: :telltale(looks_like_time) },
    Column { heading: "action", presence: :key, content: :telltale(is_action) },
    Column { heading: "area", presence: :key, content: :telltale(is_area) },
    Column { heading: "material", presence: :required, content: :name },
    Column { heading: "note", presence: :optional, content: :remarks },
  ],
}

const time_patterns: [Str; 8] = [
  "%F %H:%M", "%F %T", "%FT%H:%M", "%FT%T", "%F %H:%M %z", "%F %T %z", "%FT%H:%M %z", "%FT%T %z",
]

pub type Action =
  | apply(Compress)
  | remove(Compress?)  // With no material, it removes whatever compresses are there.
  | rinse(Rinse)
  | coat(Coat)

pub data Entry {
  line: Int,
  time: Moment,
  written_time: Text,
  action: Action,
  area: Area,
  note: Text?,
}

fn is_real_offset(seconds: Int) -> Bool {
  offset = Duration.from_seconds(seconds)
  -12h <= offset <= 14h and offset % 15m == 0s
}

// The patterns would read 09:4 as 09:04, though it may be 09:40 with a digit lost.
fn has_all_digits(text: Str) -> Bool {
  text.split(':').list()[1..].all(part => part.size >= 2 and part[1].is_digit())
}

// 09:00-10:00 may be an hour's work, or nine o'clock in Hawaii.
fn could_be_span(pattern: Str, parsed: zone.ParsedTime) -> Bool {
  start = Duration.from_ms(parsed.local_time().time.ms_since_midnight())
  end = -Duration.from_seconds(parsed.offset else 0)
  has_seconds = pattern.contains("%T")
  end > start and not has_seconds
}

// 3:00 may be from a 12-hour clock, but 03:00 and 7:00 are taken for the morning.
fn could_be_afternoon(text: Str) -> Bool {
  up_to_hour = text.cut(':').0
  up_to_hour.bytes is [.., before, '1'..='6'] and not before.is_digit()
}

pub fn parse_time(text: Str) -> zone.ParsedTime {
  for pattern in time_patterns {
    parsed = zone.parse(pattern, text) else continue
    if not has_all_digits(text) or not is_real_offset(parsed.offset else 0) { break }
    if could_be_span(pattern, parsed) {
      fail BadRow {
        message: "time \"{text}\" could be a span: give one time, or seconds before a UTC offset",
      }
    }

    if could_be_afternoon(text) {
      fail BadRow {
        message: "time \"{text}\" could be in the afternoon: "
          + "write it on the 24-hour clock, with two digits",
      }
    }

    return parsed
  }

  fail BadRow { message: "time should be like 2026-05-04 09:30, but is \"{text}\"" }
}

// A time without an offset is read from a clock that never changes.
pub fn moment_of(parsed: zone.ParsedTime) -> Moment {
  local = parsed.local_time()
  local.date.at(local.time) - Duration.from_seconds(parsed.offset else 0)
}

fn parse_area(text: Str) -> Area {
  Area.parse(text) else fail BadRow { message: "area should be like B2:D5, but is \"{text}\"" }
}

fn parse_action(row: Row, lab: Limits) -> Action {
  word = row.required("action")
  material = row.get("material")
  match word.lower_ascii() {
    "apply" => :apply(lab.compresses.find(material))
    "remove" if material is none => :remove(none)
    "remove" => :remove(lab.compresses.find(material))
    "rinse" => :rinse(lab.rinses.find(material))
    "coat" => :coat(lab.coats.find(material))
    else => fail BadRow {
      message: "action should be apply, remove, rinse or coat, but is \"{word}\"",
    }
  }
}

// A time counts here even if it would be refused, since its row was still meant as one.
fn looks_like_time(cell: Str) -> Bool {
  time_patterns.any(pattern => zone.parse(pattern, cell) is not none)
}

fn is_action(cell: Str) -> Bool { cell.lower_ascii() is "apply" | "remove" | "rinse" | "coat" }

fn is_area(cell: Str) -> Bool { Area.parse(cell) is not none }

// The entries are in order of time, and those with the same time are in the order of their lines.
pub spec fn is_in_order(entries: [Entry]) -> Bool {
  every j, later in entries {
    every i in 0..j {
      entries[i].time < later.time
        or (entries[i].time == later.time and entries[i].line <= later.line)
    }
  }
}

pub fn parse(text: Str, lab: Limits) -> List<Entry> {
  // No row is dropped: there's an entry for each, or else the log is refused.
  claim if succeeds { result.size == sheet.row_count(text, form) }
  claim if succeeds { is_in_order(result) }

  var log_has_offsets: Bool? = none
  var entries = sheet.map_rows(text, form, row => {
    written_time = row.required("time").words().list().join(" ")
    parsed = parse_time(written_time)
    has_offset = parsed.offset is not none
    if log_has_offsets is some(expected) and has_offset != expected {
      fail BadRow { message: "either every time needs a UTC offset, or none may have one" }
    }

    log_has_offsets = has_offset
    Entry {
      line: row.line,
      time: moment_of(parsed),
      written_time,
      action: parse_action(row, lab),
      area: parse_area(row.required("area")),
      note: row.get("note"),
    }
  })

  entries.sort_by(entry => (entry.time, entry.line))
  entries
}

// Returns the entries at this time or before it.
pub fn up_to(entries: [Entry], now: Moment) -> [Entry] {
  proved require is_in_order(entries)
  claim result == entries.filter(entry => entry.time <= now)
  claim is_in_order(result)

  entries[..entries.partition_point(entry => entry.time <= now)]
}
