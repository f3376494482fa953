// Puts the parts together: divides the wall, and gives each region its history and its findings.
import ./contacts { Contact }
import ./findings { Finding }
import ./grid { Cell }
import ./grounds
import ./harms
import ./regions { Region }
import ./work_log { Entry }

// All that's known about one region.
pub data Dossier {
  number: Int,
  region: Region,
  history: List<Entry>,
  contacts: List<Contact>,
  findings: List<Finding>,
}

pub fn Dossier.is_flagged(self) -> Bool { not @findings.is_empty() }

pub fn Dossier.label(self) -> Text {
  if @is_flagged() { "{@number}!" } else { "{@number}" }
}

spec fn Dossier.runs_forward(self) -> Bool {
  work_log.is_in_order(@history) and every contact in @contacts {
    if contact.removal is some(removal) { removal.contact_time >= 0s }
  }
}

// The removal on this line of the log ends a contact in some region.
spec fn lifts_anything(line: Int, wall: [Dossier]) -> Bool {
  any dossier in wall {
    any contact in dossier.contacts {
      contact.removal is some(removal) and dossier.history.get(removal.step)?.line == line
    }
  }
}

pub spec fn is_stray(entry: Entry, wall: [Dossier]) -> Bool {
  entry.action is :remove(_) and not lifts_anything(entry.line, wall)
}

// Every stray removal is flagged, and no other step is flagged as one.
pub spec fn Dossier.flags_just_strays(self, wall: [Dossier]) -> Bool {
  every step: Size {
    @findings.has(Finding { step, problem: :stray_removal })
      == (@history.get(step) is some(entry) and is_stray(entry, wall))
  }
}

// Every compress is paired as the history records, no harm goes unflagged, and each finding has its
// grounds. This goes by the region's own history, so it has to leave out stray removals.
pub spec fn Dossier.is_judged(self) -> Bool {
  opaque
  contacts.is_pairing(@contacts, @history)
    and harms.flags_all(@findings, @history, @contacts)
    and every finding in @findings {
      finding.problem is :stray_removal
        or grounds.shows(finding.problem, finding.step, @history, @contacts)
    }
}

fn dossier_of(entries: [Entry], number: Int, region: Region) -> Dossier {
  claim result.region == region and result.history == region.cover.map(at => entries[at])
  claim contacts.is_pairing(result.contacts, result.history)
  claim harms.flags_all(result.findings, result.history, result.contacts)
  claim grounds.shows_all(result.findings, result.history, result.contacts)

  history = region.cover.map(at => entries[at])
  laid = contacts.pair(history)
  found = findings.judge(history, laid)
  Dossier { number, region, history, contacts: laid, findings: found }
}

fn paired_removal_lines(dossiers: [Dossier]) -> Set<Int> {
  claim every line: Int { result.has(line) == lifts_anything(line, dossiers) }

  var lines = Set<Int>()
  for dossier in dossiers {
    for contact in dossier.contacts {
      if contact.removal is some(removal) { lines.add(dossier.history[removal.step].line) }
    }
  }

  lines
}

// A rough removal often reaches past its compress, which is harmless. But if it lifts nothing
// anywhere, an application is missing from the log, or a line has the wrong time or place.
fn stray_removals(history: [Entry], paired_lines: Set<Int>) -> List<Finding> {
  claim every finding: Finding {
    result.has(finding)
      == (finding.problem is :stray_removal
        and history.get(finding.step) is some(entry)
        and entry.action is :remove(_)
        and not paired_lines.has(entry.line))
  }

  var found = List<Finding>()
  for step, entry in history {
    if entry.action is :remove(_) and not paired_lines.has(entry.line) {
      found.push(Finding { step, problem: :stray_removal })
    }
  }

  found
}

proof fn cover_gives_history(entries: [Entry], cell: Cell, count: Int) {
  require 0 <= count <= entries.size
  claim range_list(0, count).filter(at => entries[at].area.has(cell)).map(at => entries[at])
    == entries[..count].filter(entry => entry.area.has(cell))

  if count > 0 { cover_gives_history(entries, cell, count - 1) }
}

pub fn examine(entries: [Entry]) -> List<Dossier> {
  proved require work_log.is_in_order(entries)

  // Every treated cell is in exactly one region, and no other cell is in any.
  claim every cell: Cell {
    result.any(dossier => dossier.region.has(cell)) == entries.any(entry => entry.area.has(cell))
  }

  claim every cell: Cell {
    every j in 0..result.size {
      every i in 0..j {
        not (result[i].region.has(cell) and result[j].region.has(cell))
      }
    }
  }

  claim every i, dossier in result { dossier.number == i + 1 }

  // No region is empty, so what's claimed of each cell is true of all the regions.
  claim every dossier in result { dossier.region.patches.size > 0 }

  // A cell's history is just the entries that reached it, so no other removal can end a contact.
  claim every cell: Cell {
    every dossier in result {
      if dossier.region.has(cell) {
        dossier.history == entries.filter(entry => entry.area.has(cell))
      }
    }
  }

  // A removal leaves an overdue compress under a newer one, and otherwise lifts all it matches.
  claim every dossier in result {
    contacts.borrows_no_removal(dossier.contacts, dossier.history)
  }

  claim every dossier in result {
    contacts.ignores_no_removal(dossier.contacts, dossier.history)
  }

  // All that breaks a rule is flagged, and nothing else is.
  claim every dossier in result { dossier.is_judged() }
  claim every dossier in result { dossier.flags_just_strays(result) }

  // Time never runs backward in a history, so no contact time is negative.
  claim every cell: Cell {
    every dossier in result {
      if dossier.region.has(cell) { dossier.runs_forward() }
    }
  }

  divided = regions.divide(entries.map(entry => entry.area))
  var dossiers = List.filled_by(divided.size, i => dossier_of(entries, i + 1, divided[i]))
  prove every cell: Cell {
    every dossier in dossiers {
      if dossier.region.has(cell) {
        dossier.history == entries.filter(entry => entry.area.has(cell))
      }
    }
  } by {
    cover_gives_history(entries, cell, entries.size)
  }

  paired_lines = paired_removal_lines(dossiers)
  for edit dossier in dossiers {
    dossier.findings += stray_removals(dossier.history, paired_lines)
  }

  dossiers
}
