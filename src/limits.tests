const header = "material,kind,max_contact,rinse_within,drying_time,max_applications\n"

fn mistakes_in(rows: Str) -> List<Text> {
  _ = parse(header + rows) catch bad { return bad.mistakes.map(mistake => mistake.message) }
  []
}

test "each kind of material has its own limits" {
  lab = parse(
    header + """
      Résine,compress,20 min,1h30m,2d,
      water,Compress,2h,None,1d,2
      water,rinse,,,12h
      lime,coat,,,24h,3
      """
  )

  expect lab.compresses.find("RÉSINE") == Compress {
    name: "Résine",
    max_contact: 20m,
    rinse_within: 90m,
    drying_time: 48h,
    max_applications: 1,
  }

  expect lab.compresses.find("water").rinse_within is none
  expect lab.rinses.find(none) == Rinse { name: "water", drying_time: 12h }
  expect lab.coats.find("lime") == Coat { name: "lime", drying_time: 24h, max_applications: 3 }
  expect lab.coats.find("water") fails BadRow { .. }
  expect lab.compresses.find(none) fails BadRow { .. }
}

test "a limit is never guessed" {
  (row, message) = each(
    ("gel,compress,,1h,1d", "max_contact is blank"),
    ("gel,compress,20m,,1d", "rinse_within is blank"),
    ("gel,compress,20m,1h", "drying_time is blank"),
    ("gel,compress,20,1h,1d", `max_contact should be like 20m, 1h30m or 2d, but is "20"`),
    ("lime,coat,,,-1h", `drying_time should be like 20m, 1h30m or 2d, but is "-1h"`),
    ("lime,coat,,,1M", `drying_time should be like 20m, 1h30m or 2d, but is "1M"`),
    ("lime,coat,,,1d,0", `max_applications should be 1 or more, but is "0"`),
    ("lime,wash,,,1d", `kind should be compress, rinse or coat, but is "wash"`),
    ("lime,coat,5m,,1d", "a coat has no max_contact, so leave it blank"),
    ("water,rinse,,,1d,2", "a rinse has no max_applications, so leave it blank"),
    ("lime,coat,,,1d\nLime,coat,,,2d", `the coat "Lime" is listed twice`),
  )
  expect mistakes_in(row) == [message]
}

test "a mistyped heading doesn't turn three coats into one" {
  message = `"3" may be meant as max_applications, which the header lacks`
  expect parse("material,kind,drying_time,Max. applications\nlime,coat,1d,3") fails bad
    and bad.mistakes == [sheet.Mistake { line: 2, message }]
}

test "however a heading is mistyped, the limits are the same or are refused" {
  row = each("gel,compress,20m,1h,1d,2", "lime,coat,,,1d,3", "water,rinse,,,1d")
  for at in 0..header.size - 1 {
    for slip in ["", " ", "-", "s", "\u{a0}"] {
      lab = parse("{header[..at]}{slip}{header[at + 1..]}{row}") catch _ { continue }
      expect lab == parse(header + row)
    }
  }
}

test "other columns are ignored if they can't be a missing limit" {
  text = each(
    "material,kind,drying_time,note\nlime,coat,1d,5 g/l",
    "material,kind,drying_time,batch\nlime,coat,1d\nwater,rinse,1d,17",
    "material,kind,drying_time,batch,max_applications\nlime,coat,1d,17",
    "material,kind,drying_time\n300,coat,1d",
  )
  expect parse(text).coats.find(none).max_applications == 1
}

test "two more columns change nothing, unless they repeat one that's read" {
  read = header.trim().split(',').list()
  headings = read + ["note", "Note", "time", ""]
  (first, last, row) = (each(headings), each(headings), "gel,compress,20m,1h,1d,2")
  text = "{first},{header.trim()},{last}\nx,{row},y"
  if read.has(first) or read.has(last) {
    expect parse(text) fails bad and bad.mistakes[0].message.ends_with(" twice")
  } else {
    expect parse(text) == parse(header + row)
  }
}
