import ./helpers { day_of, entries_of, mistakes_in, quick_limits }

test "each action is read with its material's limits" {
  entries = day_of([
    "09:00,Apply,b2:c3,SALT,over tissue",
    "09:10,remove,B2,salt",
    "09:20,remove,B2:C3",
    "09:30,rinse,B2:C3",
    "15:00,coat,B2:C3,lime",
  ])
  expect entries[0].action is :apply(laid) and laid.max_contact == 20m
  expect entries[0].area.name() == "B2:C3" and entries[0].note == "over tissue"
  expect entries[1].action is :remove(some(lifted)) and lifted.name == "salt"
  expect entries[2].action is :remove(none)
  expect entries[3].action is :rinse(rinse) and rinse.name == "water"
  expect entries[4].action is :coat(coat) and coat.drying_time == 4h
}

test "entries are put in order of time, and ties keep the order of their lines" {
  entries = day_of(["10:00,rinse,A1", "9:00,remove,A1", "09:00,apply,A1,salt", "08:00,rinse,A1"])
  expect entries.map(entry => entry.line) == [5, 3, 4, 2]
}

type OffsetHours = Int where -12 <= it <= 14
data Logged { seconds: u32, offset_hours: OffsetHours, area: Area, follows_blank_row: Bool }

test "each entry has its own row's line, moment and area" (rows: List<Logged>) {
  var text = "", line = 1, expected = List<(Moment, Int, Area)>()
  for row in rows {
    moment = Moment.from_seconds(row.seconds)
    clock = "{moment + 1h * row.offset_hours}".first_bytes("2026-05-04T09:30:00".size)
    offset = "{if row.offset_hours < 0 { "-" } else { "+" }}{row.offset_hours.abs().zero_pad(2)}:00"
    if row.follows_blank_row { text.add(" ,\u{a0},\n") }
    text.add("{clock}{offset},rinse,{row.area}\n")
    line += 1 + Int(row.follows_blank_row)
    expected.push((moment, line, row.area))
  }

  expect entries_of(text).map(entry => (entry.time, entry.line, entry.area))
    == expected.sorted_by(entry => entry.0)
}

test "a row that can't be understood is refused" {
  (cells, message) = each(
    ("scrub,A1", `action should be apply, remove, rinse or coat, but is "scrub"`),
    ("rinse", "area is blank"),
    ("rinse,halo", `area should be like B2:D5, but is "halo"`),
    ("apply,A1,lime", `the limits have no compress called "lime"`),
    ("remove,A1,slat", `the limits have no compress called "slat"`),
    ("coat,A1", "material is blank, and the limits don't have just one coat"),
  )
  expect mistakes_in("2026-05-04 09:00,{cells}") == [message]
}

test "commas in a note don't hide a log's semicolons" {
  note = "sky\nhalo, left\nrobe, hem\nhand, right\ndone"
  text = "time;action;area;material;note\n2026-05-04 09:00;rinse;A1;;\"{note}\""
  expect parse(text, limits.parse(quick_limits)).entries.map(entry => entry.note) == [note]
}

test "two more columns change nothing, unless they repeat one that's read" {
  (header, row) = ("time,action,area,material,note", "2026-05-04 09:00,rinse,A1,,sky")
  headings: List<Str> = header.split(',').list() + ["Note", "photo", "Photo", "kind", ""]
  (first, last, separator) = (each(headings), each(headings), each(",", ";"))
  text = "{first},{header},{last}\nx,{row},y".replace(",", separator)
  lab = limits.parse(quick_limits)
  if [first, last].any(heading => header.split(',').has(heading.lower_ascii())) {
    expect parse(text, lab) fails bad and bad.mistakes[0].message.ends_with(" twice")
  } else {
    expect parse(text, lab).entries == entries_of(row)
  }
}
