// Lays out the report. It's passed on a line at a time, since it can be much larger than the log.
import unicode/wrapping
import ./grid { Area }
import ./histories { Flag }
import ./survey { Dossier }
import ./wall_map { Tile }

pub data Layout { width: Int, shows_all: Bool }

// The regions that have one kind of flag.
data Tally { flag: Flag, numbers: List<Int> = [], cell_count: i128 = 0 }

// Wraps `text` into a column on the right of its heading.
fn hanging(heading: Str, text: Str, width: Int) -> Text {
  rows = wrapping.at_spaces(text, F64(width - heading.size), word => F64(word.size))
  heading + rows.join("\n" + " ".repeat(heading.size))
}

fn cells_text(count: i128) -> Text {
  if count == 1 { "1 cell" } else { "{count} cells" }
}

fn Tally.of(flag: Flag, dossiers: [Dossier]) -> Tally {
  claim result.flag == flag
  claim result.numbers
    == dossiers
      .filter(dossier => dossier.findings.any(finding => Flag.of(finding.problem) == flag))
      .map(dossier => dossier.number)

  var tally = Tally { flag }
  for dossier in dossiers {
    if dossier.findings.any(finding => Flag.of(finding.problem) == flag) {
      tally.numbers.push(dossier.number)
      tally.cell_count += dossier.region.cell_count()
    }
  }

  tally
}

fn Tally.line(self, width: Int) -> Text {
  noun = if @numbers.size == 1 { "region" } else { "regions" }
  numbers = @numbers.map(number => "{number}").join(", ")
  hanging("  {@flag.title.pad_end(15)}", "{cells_text(@cell_count)} in {noun} {numbers}", width)
}

fn headline(dossiers: [Dossier]) -> Text {
  cells = cells_text(dossiers.sum(dossier => dossier.region.cell_count()))
  flagged_count = dossiers.count(dossier => dossier.is_flagged())
  "{cells} treated, in {dossiers.size.with_noun("region")}, "
    + "with {flagged_count.with_commas()} flagged."
}

fn tallies(dossiers: [Dossier]) -> List<Tally> {
  // Each finding's region is listed under its flag.
  claim every dossier in dossiers {
    every finding in dossier.findings {
      any tally in result {
        tally.flag == Flag.of(finding.problem) and tally.numbers.has(dossier.number)
      }
    }
  }

  var found = List<Tally>()
  for at, flag in Flag.all {
    invariant every dossier in dossiers {
      every finding in dossier.findings {
        if Int(Flag.of(finding.problem)) < at {
          any tally in found {
            tally.flag == Flag.of(finding.problem) and tally.numbers.has(dossier.number)
          }
        }
      }
    }

    tally = Tally.of(flag, dossiers)
    if not tally.numbers.is_empty() { found.push(tally) }
  }

  found
}

pub fn summary(dossiers: [Dossier], width: Int) -> List<Text> {
  claim every tally in tallies(dossiers) { result.has(tally.line(width)) }

  [headline(dossiers)] + tallies(dossiers).map(tally => tally.line(width))
}

fn write_map<E>(dossiers: [Dossier], width: Int, print: fn(Str) fails E) {
  if dossiers.is_empty() { return }
  tiles = dossiers.flat_map(dossier => dossier.region.outline()
    .map(area => Tile { area, label: dossier.label() }))
  wall_map.write(tiles, width, print)
  print("Numbers are regions. ! is flagged, and . is untreated.")
}

fn region_heading(dossier: Dossier, width: Int) -> Text {
  title = "Region {dossier.label()} ({cells_text(dossier.region.cell_count())}): "
  hanging(title, dossier.region.outline().map(area => area.name()).join(", "), width)
}

fn write_region<E>(dossier: Dossier, width: Int, print: fn(Str) fails E) {
  print("")
  print(region_heading(dossier, width))
  for line in histories.lines(dossier) { print(line) }
}

pub fn write_wall<E>(dossiers: [Dossier], layout: Layout, print: fn(Str) fails E) {
  for line in summary(dossiers, layout.width) { print(line) }
  write_map(dossiers, layout.width, print)
  for dossier in dossiers {
    if layout.shows_all or dossier.is_flagged() { write_region(dossier, layout.width, print) }
  }
}

// Prints the histories of the regions that reach into one area, whether or not they're flagged.
pub fn write_area<E>(reaching: [Dossier], area: Area, width: Int, print: fn(Str) fails E) {
  if reaching.is_empty() {
    print("No treatment is recorded in {area.name()}.")
    return
  }

  print("{area.name()} is reached by {reaching.size.with_noun("region")}.")
  for dossier in reaching { write_region(dossier, width, print) }
}
