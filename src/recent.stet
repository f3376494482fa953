// Decides what a report on just the recent work leaves out.
import ./survey { Dossier }

pub fn is_recent(dossier: Dossier, since: Moment) -> Bool {
  dossier.history.any(entry => entry.time >= since)
}

// A compress with no removal may still be on the wall, so it's never old news.
fn is_old_news(dossier: Dossier, since: Moment) -> Bool {
  dossier.is_flagged()
    and not is_recent(dossier, since)
    and not dossier.findings.any(finding => finding.problem is :not_removed)
}

// Returns the number of regions that lost their flags.
pub fn drop_old_flags(edit wall: [Dossier], since: Moment) -> Int {
  left_out = wall.count(dossier => is_old_news(dossier, since))
  for edit dossier in wall {
    if is_old_news(dossier, since) { dossier.findings.clear() }
  }

  left_out
}
