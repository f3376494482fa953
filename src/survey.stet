// Puts the parts together: divides the wall, and gives each region its history and its findings.
import ./contacts { Contact }
import ./findings { Finding }
import ./regions { Region }
import ./work_log { Entry }

// All that's known about one region.
pub data Dossier {
  number: Int,
  region: Region,
  history: List<Entry>,
  contacts: List<Contact>,
  findings: List<Finding>,
}

pub fn Dossier.is_flagged(self) -> Bool { not @findings.is_empty() }

pub fn Dossier.label(self) -> Text {
  if @is_flagged() { "{@number}!" } else { "{@number}" }
}

fn dossier_of(entries: [Entry], number: Int, region: Region) -> Dossier {
  history = region.cover.map(at => entries[at])
  laid = contacts.pair(history)
  found = findings.judge(history, laid)
  Dossier { number, region, history, contacts: laid, findings: found }
}

fn paired_removal_lines(dossiers: [Dossier]) -> Set<Int> {
  var lines = Set<Int>()
  for dossier in dossiers {
    for contact in dossier.contacts {
      if contact.removal is some(removal) { lines.add(dossier.history[removal.step].line) }
    }
  }

  lines
}

// A rough removal often reaches past its compress, which is harmless. But if it lifts nothing
// anywhere, an application is missing from the log, or a line has the wrong time or place.
fn stray_removals(history: [Entry], paired_lines: Set<Int>) -> List<Finding> {
  var found = List<Finding>()
  for step, entry in history {
    if entry.action is :remove(_) and not paired_lines.has(entry.line) {
      found.push(Finding { step, problem: :stray_removal })
    }
  }

  found
}

// The entries have to be in order of time.
pub fn examine(entries: [Entry]) -> List<Dossier> {
  divided = regions.divide(entries.map(entry => entry.area))
  var dossiers = List.filled_by(divided.size, i => dossier_of(entries, i + 1, divided[i]))
  paired_lines = paired_removal_lines(dossiers)
  for edit dossier in dossiers {
    dossier.findings += stray_removals(dossier.history, paired_lines)
  }

  dossiers
}
