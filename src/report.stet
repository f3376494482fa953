// Lays out the report. It's passed on a line at a time, since it can be much larger than the log.
import unicode/wrapping
import ./grid { Area }
import ./histories { Flag }
import ./survey { Dossier }
import ./wall_map { Tile }

pub data Layout { width: Int, shows_all: Bool }

// Wraps `text` into a column on the right of its heading.
fn hanging(heading: Str, text: Str, width: Int) -> Text {
  rows = wrapping.at_spaces(text, F64(width - heading.size), word => F64(word.size))
  heading + rows.join("\n" + " ".repeat(heading.size))
}

fn cells_text(count: i128) -> Text {
  if count == 1 { "1 cell" } else { "{count} cells" }
}

fn flag_summary(dossiers: [Dossier], flag: Flag, width: Int) -> Text? {
  var numbers = List<Text>(), cell_count: i128 = 0
  for dossier in dossiers {
    if dossier.findings.any(finding => Flag.of(finding.problem) == flag) {
      numbers.push("{dossier.number}")
      cell_count += dossier.region.cell_count()
    }
  }

  if numbers.is_empty() { return none }
  noun = if numbers.size == 1 { "region" } else { "regions" }
  places = "{cells_text(cell_count)} in {noun} {numbers.join(", ")}"
  hanging("  {flag.title.pad_end(15)}", places, width)
}

fn summary(dossiers: [Dossier], width: Int) -> Text {
  cells = cells_text(dossiers.sum(dossier => dossier.region.cell_count()))
  flagged_count = dossiers.count(dossier => dossier.is_flagged())
  var text = "{cells} treated, in {dossiers.size.with_noun("region")}, "
    + "with {flagged_count.with_commas()} flagged."
  for flag in Flag.all {
    if flag_summary(dossiers, flag, width) is some(line) { text.add("\n{line}") }
  }

  text
}

fn write_map<E>(dossiers: [Dossier], width: Int, print: fn(Str) fails E) {
  if dossiers.is_empty() { return }
  tiles = dossiers.flat_map(dossier => dossier.region.outline()
    .map(area => Tile { area, label: dossier.label() }))
  wall_map.write(tiles, width, print)
  print("Numbers are regions. ! is flagged, and . is untreated.")
}

fn write_region<E>(dossier: Dossier, width: Int, print: fn(Str) fails E) {
  heading = "Region {dossier.label()} ({cells_text(dossier.region.cell_count())}): "
  print("")
  print(hanging(heading, dossier.region.outline().map(area => area.name()).join(", "), width))
  for line in histories.lines(dossier) { print(line) }
}

pub fn write_wall<E>(dossiers: [Dossier], layout: Layout, print: fn(Str) fails E) {
  print(summary(dossiers, layout.width))
  write_map(dossiers, layout.width, print)
  for dossier in dossiers {
    if layout.shows_all or dossier.is_flagged() { write_region(dossier, layout.width, print) }
  }
}

// Prints the histories of the regions that reach into one area, whether or not they're flagged.
pub fn write_area<E>(reaching: [Dossier], area: Area, width: Int, print: fn(Str) fails E) {
  if reaching.is_empty() {
    print("No treatment is recorded in {area.name()}.")
    return
  }

  print("{area.name()} is reached by {reaching.size.with_noun("region")}.")
  for dossier in reaching { write_region(dossier, width, print) }
}
