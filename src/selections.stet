// Decides what a report covers: which regions keep their flags, and which get a history.
import ./grid { Area, Cell }
import ./survey { Dossier }
import ./times { GivenTime }

pub type Focus = whole_wall | since(GivenTime) | at(Area)

pub data Selection { focus: Focus, shows_all: Bool }

spec fn has_line_since(dossier: Dossier, since: Moment) -> Bool {
  any entry in dossier.history { since <= entry.time }
}

spec fn keeps_flags(dossier: Dossier, since: Moment) -> Bool {
  has_line_since(dossier, since)
    or any finding in dossier.findings { finding.problem is :not_removed }
}

pub spec fn as_reported(dossier: Dossier, since: Moment) -> Dossier {
  if keeps_flags(dossier, since) { dossier } else { Dossier { ..dossier, findings: [] } }
}

pub spec fn left_out_of(wall: [Dossier], since: Moment) -> Int {
  wall.count(dossier => dossier.findings.size > 0 and not keeps_flags(dossier, since))
}

spec fn has_cell_in(dossier: Dossier, area: Area) -> Bool {
  any cell: Cell { dossier.region.has(cell) and area.has(cell) }
}

// The region has a finding that the report mustn't leave out.
pub spec fn has_finding(dossier: Dossier, focus: Focus) -> Bool {
  dossier.findings.size > 0 and match focus {
    :whole_wall => true
    :since(start) => keeps_flags(dossier, start.moment)
    :at(area) => has_cell_in(dossier, area)
  }
}

pub spec fn needs_history(dossier: Dossier, selection: Selection) -> Bool {
  has_finding(dossier, selection.focus) or match selection.focus {
    :whole_wall => selection.shows_all
    :since(start) => selection.shows_all and has_line_since(dossier, start.moment)
    :at(area) => has_cell_in(dossier, area)
  }
}

fn is_recent(dossier: Dossier, since: Moment) -> Bool {
  dossier.history.any(entry => entry.time >= since)
}

// A compress with no removal may still be on the wall, so it's never old news.
fn is_old_news(dossier: Dossier, since: Moment) -> Bool {
  dossier.is_flagged()
    and not is_recent(dossier, since)
    and not dossier.findings.any(finding => finding.problem is :not_removed)
}

// Returns the number of regions that lost their flags.
pub fn drop_old_flags(edit wall: [Dossier], since: Moment) -> Int {
  claim wall == (old wall).map(dossier => as_reported(dossier, since))
  claim result == left_out_of(old wall, since)

  // No flagged region goes missing without being counted.
  claim result + wall.count(dossier => dossier.is_flagged())
    == (old wall).count(dossier => dossier.is_flagged())

  // A compress that's still on the wall is never hidden.
  claim every at, dossier in old wall {
    if dossier.is_judged() and dossier.contacts.any(contact => contact.removal is none) {
      wall[at].is_flagged() and wall[at] == dossier
    }
  }

  left_out = wall.count(dossier => is_old_news(dossier, since))
  for edit dossier in wall {
    if is_old_news(dossier, since) { dossier.findings.clear() }
  }

  left_out
}

// With --since, the old flags have to have been dropped first.
pub fn Selection.gets_history(self, dossier: Dossier) -> Bool {
  match @focus {
    :whole_wall => dossier.is_flagged() or @shows_all
    :since(start) => dossier.is_flagged() or (@shows_all and is_recent(dossier, start.moment))
    :at(area) => dossier.region.reaches(area)
  }
}
