import ./helpers { day_of, entries_of, quick_limits }

fn mistakes_in(rows: Str) -> List<Text> {
  _ = entries_of(rows) catch bad { return bad.mistakes.map(mistake => mistake.message) }
  []
}

fn time_between(first: Str, second: Str) -> Duration {
  entries = entries_of("{first},rinse,A1\n{second},rinse,A1")
  entries[1].time - entries[0].time
}

test "each action is read with its material's limits" {
  entries = day_of([
    "09:00,Apply,b2:c3,SALT,over tissue",
    "09:10,remove,B2,salt",
    "09:20,remove,B2:C3",
    "09:30,rinse,B2:C3",
    "15:00,coat,B2:C3,lime",
  ])
  expect entries[0].action is :apply(laid) and laid.max_contact == 20m
  expect entries[0].area.name() == "B2:C3" and entries[0].note == "over tissue"
  expect entries[1].action is :remove(some(lifted)) and lifted.name == "salt"
  expect entries[2].action is :remove(none)
  expect entries[3].action is :rinse(rinse) and rinse.name == "water"
  expect entries[4].action is :coat(coat) and coat.drying_time == 4h
}

test "entries are put in order of time, and ties keep the order of their lines" {
  entries = day_of(["10:00,rinse,A1", "9:00,remove,A1", "09:00,apply,A1,salt", "08:00,rinse,A1"])
  expect entries.map(entry => entry.line) == [5, 3, 4, 2]
}

expect time_between("2028-02-28 23:50", "2028-03-01T00:10:30") == 24h + 20m + 30s
expect time_between("2026-03-29 01:50+01:00", "2026-03-29 03:10 +02:00") == 20m
expect time_between("2026-05-04T09:00:00Z", "2026-05-04 05:00-05:00") == 1h
expect time_between("0001-01-01 00:00", "9999-12-31 00:00") == 24h * 3_652_058

type OffsetHours = Int where -12 <= it <= 14
data Logged { seconds: u32, offset_hours: OffsetHours, area: Area, follows_blank_row: Bool }

test "each entry has its own row's line, moment and area" (rows: List<Logged>) {
  var text = "", line = 1, expected = List<(Moment, Int, Area)>()
  for row in rows {
    moment = Moment.from_seconds(row.seconds)
    clock = "{moment + 1h * row.offset_hours}".first_bytes("2026-05-04T09:30:00".size)
    offset = "{if row.offset_hours < 0 { "-" } else { "+" }}{row.offset_hours.abs().zero_pad(2)}:00"
    if row.follows_blank_row { text.add(" ,\u{a0},\n") }
    text.add("{clock}{offset},rinse,{row.area}\n")
    line += 1 + Int(row.follows_blank_row)
    expected.push((moment, line, row.area))
  }

  expect entries_of(text).map(entry => (entry.time, entry.line, entry.area))
    == expected.sorted_by(entry => entry.0)
}

test "a time that's incomplete or impossible is refused" {
  text = each("2026-05-04", "09:30", "2026-02-30 09:30", "2026-05-04 25:00", "04/05/2026 09:30")
  expect mistakes_in("{text},rinse,A1")
    == ["time should be like 2026-05-04 09:30, but is \"{text}\""]
}

test "a lost digit doesn't shorten a contact" {
  expect mistakes_in("2026-05-04 09:00,apply,A1,salt\n2026-05-04 09:4,remove,A1")
    == [`time should be like 2026-05-04 09:30, but is "2026-05-04 09:4"`]
}

test "a time that loses any digit of its minutes, seconds or offset is refused" (seconds: u32) {
  written = "{Moment.from_seconds(seconds)}"
  for size in ["2026-05-04T09:30".size, "2026-05-04T09:30:00".size] {
    for offset in ["", "Z", "+02:00", " +0545"] {
      for text in ["T", " "].map(gap => written[..size].replace("T", gap) + offset) {
        _ = parse_time(text)
        for at in "2026-05-04T09:".size..text.size {
          if text[at].is_digit() {
            expect parse_time(text[..at] + text[at + 1..]) fails BadRow { .. }
          }
        }
      }
    }
  }
}

test "a span of time isn't taken for an offset that no place has" {
  text = each("2026-05-04 09:00-09:20", "2026-05-04 14:00-14:30")
  expect mistakes_in("{text},rinse,A1")
    == ["time should be like 2026-05-04 09:30, but is \"{text}\""]
}

test "a coat isn't passed as dry because spans of time were read as offsets" {
  expect mistakes_in("2026-05-04 09:00-10:00,rinse,A1\n2026-05-04 09:30-11:00,coat,A1,lime") == [
    `time "2026-05-04 09:00-10:00" could be a span: give one time, or seconds before a UTC offset`,
    `time "2026-05-04 09:30-11:00" could be a span: give one time, or seconds before a UTC offset`,
  ]
}

fn clock_text(minutes: Int) -> Text { "{(minutes / 60).zero_pad(2)}:{(minutes % 60).zero_pad(2)}" }

test "no span within a day is read as a time, and every western offset can still be written" {
  dash = each("-", " -")
  midnight = moment_of(parse_time("2026-05-04 00:00Z"))
  for start in 0..24 * 60 by 20 {
    for end in 0..24 * 60 by 15 {
      clock = "2026-05-04 {clock_text(start)}"
      full = dash + clock_text(end)
      for ending in [full, full.replace(":", ""), copy full.trim_suffix(":00")] {
        if end > start { expect parse_time(clock + ending) fails BadRow { .. } }
        if end > 12 * 60 { continue }
        moment = midnight + 1m * (start + end)
        expect moment_of(parse_time("{clock}:00{ending}")) == moment
        if end <= start { expect moment_of(parse_time(clock + ending)) == moment }
      }
    }
  }
}

expect time_between("2026-05-04 09:00+05:45", "2026-05-04 09:00-03:30") == 9h + 15m

expect mistakes_in("2026-05-04 09:00,rinse,A1\n2026-05-04 10:00Z,rinse,A1")
  == ["either every time needs a UTC offset, or none may have one"]

test "a row that can't be understood is refused" {
  (cells, message) = each(
    ("scrub,A1", `action should be apply, remove, rinse or coat, but is "scrub"`),
    ("rinse", "area is blank"),
    ("rinse,halo", `area should be like B2:D5, but is "halo"`),
    ("apply,A1,lime", `the limits have no compress called "lime"`),
    ("remove,A1,slat", `the limits have no compress called "slat"`),
    ("coat,A1", "material is blank, and the limits don't have just one coat"),
  )
  expect mistakes_in("2026-05-04 09:00,{cells}") == [message]
}

test "commas in a note don't hide a log's semicolons" {
  note = "sky\nhalo, left\nrobe, hem\nhand, right\ndone"
  text = "time;action;area;material;note\n2026-05-04 09:00;rinse;A1;;\"{note}\""
  expect parse(text, limits.parse(quick_limits)).map(entry => entry.note) == [note]
}

test "two more columns change nothing, unless they repeat one that's read" {
  (header, row) = ("time,action,area,material,note", "2026-05-04 09:00,rinse,A1,,sky")
  headings: List<Str> = header.split(',').list() + ["Note", "photo", "Photo", "kind", ""]
  (first, last, separator) = (each(headings), each(headings), each(",", ";"))
  text = "{first},{header},{last}\nx,{row},y".replace(",", separator)
  lab = limits.parse(quick_limits)
  if [first, last].any(heading => header.split(',').has(heading.lower_ascii())) {
    expect parse(text, lab) fails bad and bad.mistakes[0].message.ends_with(" twice")
  } else {
    expect parse(text, lab) == entries_of(row)
  }
}
