// Lays out the report. It's printed a region at a time, since it can be much larger than the log.
import io
import ./grid { Area }
import ./histories { Flag }
import ./output
import ./selections { Selection }
import ./survey { Dossier }
import ./times { GivenTime }
import ./wall_map { Tile }

// The regions that have one kind of flag.
data Tally { flag: Flag, numbers: List<Int> = [], cell_count: i128 = 0 }

fn Tally.of(flag: Flag, dossiers: [Dossier]) -> Tally {
  claim result.flag == flag
  claim result.numbers
    == dossiers
      .filter(dossier => dossier.findings.any(finding => Flag.of(finding.problem) == flag))
      .map(dossier => dossier.number)

  var tally = Tally { flag }
  for dossier in dossiers {
    if dossier.findings.any(finding => Flag.of(finding.problem) == flag) {
      tally.numbers.push(dossier.number)
      tally.cell_count += dossier.region.cell_count()
    }
  }

  tally
}

fn Tally.line(self, width: Int) -> Text {
  noun = if @numbers.size == 1 { "region" } else { "regions" }
  numbers = @numbers.map(number => "{number}").join(", ")
  output.hanging(
    "  {@flag.title.pad_end(15)}",
    "{output.cells_text(@cell_count)} in {noun} {numbers}",
    width,
  )
}

fn headline(dossiers: [Dossier]) -> Text {
  cells = output.cells_text(dossiers.sum(dossier => dossier.region.cell_count()))
  flagged_count = dossiers.count(dossier => dossier.is_flagged())
  "{cells} treated, in {dossiers.size.with_noun("region")}, "
    + "with {flagged_count.with_commas()} flagged."
}

fn tallies(dossiers: [Dossier]) -> List<Tally> {
  // Each finding's region is listed under its flag.
  claim every dossier in dossiers {
    every finding in dossier.findings {
      any tally in result {
        tally.flag == Flag.of(finding.problem) and tally.numbers.has(dossier.number)
      }
    }
  }

  var found = List<Tally>()
  for at, flag in Flag.all {
    invariant every dossier in dossiers {
      every finding in dossier.findings {
        if Int(Flag.of(finding.problem)) < at {
          any tally in found {
            tally.flag == Flag.of(finding.problem) and tally.numbers.has(dossier.number)
          }
        }
      }
    }

    tally = Tally.of(flag, dossiers)
    if not tally.numbers.is_empty() { found.push(tally) }
  }

  found
}

fn summary(dossiers: [Dossier], width: Int) -> List<Text> {
  claim every tally in tallies(dossiers) { result.has(tally.line(width)) }

  [headline(dossiers)] + tallies(dossiers).map(tally => tally.line(width))
}

fn print_map(dossiers: [Dossier], width: Int) {
  if dossiers.is_empty() { return }
  tiles = dossiers.flat_map(dossier => dossier.region.outline()
    .map(area => Tile { area, label: dossier.label() }))
  io.with_stdout(add => {
    wall_map.write(tiles, width, line => add("{line}\n"))
    add("Numbers are regions. ! is flagged, and . is untreated.\n")
  })
}

fn region_heading(dossier: Dossier, width: Int) -> Text {
  title = "Region {dossier.label()} ({output.cells_text(dossier.region.cell_count())}): "
  output.with_outline(title, dossier.region.outline(), width)
}

fn region_lines(dossier: Dossier, width: Int) -> List<Text> {
  claim result.has(region_heading(dossier, width))
  claim every line in histories.lines(dossier) { result.has(line) }

  var lines: List<Text> = ["", region_heading(dossier, width)]
  lines.append(histories.lines(dossier))
  lines
}

fn print_summary(dossiers: [Dossier], width: Int) {
  claim if succeeds { io.printed() == output.page_of(summary(dossiers, width)) }

  output.print_lines(summary(dossiers, width))
}

fn print_region(dossier: Dossier, width: Int) {
  claim if succeeds { io.printed() == output.page_of(region_lines(dossier, width)) }

  output.print_lines(region_lines(dossier, width))
}

fn print_since(since: GivenTime, left_out: Int) {
  start = since.format(since.moment.seconds())
  output.print_lines(["Since {start}. Flagged regions left out: {left_out}."])
}

fn area_headline(area: Area, region_count: Int) -> Text {
  if region_count == 0 { return "No treatment is recorded in {area.name()}." }
  "{area.name()} is reached by {region_count.with_noun("region")}."
}

// Returns true if anything in the report is flagged.
pub fn print(take wall: List<Dossier>, selection: Selection, width: Int) -> Bool {
  claim if succeeds {
    result == any dossier in old wall { selections.has_finding(dossier, selection.focus) }
  }

  // The summary is printed, and so is the history of each region that should have one.
  claim if succeeds and selection.focus is :whole_wall {
    print_summary(dossiers: old wall) returned _
  }

  claim if succeeds {
    every dossier in old wall {
      if selections.needs_history(dossier, selection) { print_region(dossier: dossier) returned _ }
    }
  }

  // With --since, the summary is without the old flags, and their regions are counted.
  claim if selection.focus is not :since(_) { print_since never called }
  claim if succeeds and selection.focus is :since(start) {
    print_since(start, selections.left_out_of(old wall, start.moment)) returned _
      and print_summary(
        dossiers: (old wall).map(dossier => selections.as_reported(dossier, start.moment))
      ) returned _
  }

  if selection.focus is :since(start) {
    print_since(start, selections.drop_old_flags(edit wall, start.moment))
  }

  if selection.focus is :at(area) {
    output.print_lines([
      area_headline(area, wall.count(dossier => selection.gets_history(dossier))),
    ])
  } else {
    print_summary(wall, width)
    print_map(wall, width)
  }

  wall.retain(dossier => selection.gets_history(dossier))
  for dossier in wall { print_region(dossier, width) }
  wall.any(dossier => dossier.is_flagged())
}
