// Proves that the work list's advice on a coat agrees with the report that's made once the coat has
// gone on. Nothing here runs. `before` and `after` are one cell's dossiers, without the coat and
// with it.
import ./contacts
import ./findings { Problem }
import ./grounds
import ./harms
import ./histories { Flag }
import ./limits { Coat }
import ./owed
import ./survey { Dossier }
import ./times { Second }
import ./work_log

// The only new work is this coat, which went on at this second.
spec fn adds_coat(before: Dossier, after: Dossier, coat: Coat, second: Int) -> Bool {
  before.is_judged()
    and after.is_judged()
    and work_log.is_in_order(before.history)
    and contacts.has_one_more_coat(before.history, after.history)
    and after.history[before.history.size].action == :coat(coat)
    and after.history[before.history.size].time.micros() == owed.micros_at(second)
}

spec fn has_flag(dossier: Dossier, step: Int, problem: Problem) -> Bool {
  any finding in dossier.findings {
    finding.step == step and Flag.of(finding.problem) == Flag.of(problem)
  }
}

// Stray removals are left out, since they depend on the rest of the wall.
spec fn gains_no_flag(before: Dossier, after: Dossier) -> Bool {
  every finding in after.findings {
    finding.problem is :stray_removal or has_flag(before, finding.step, finding.problem)
  }
}

proof fn what_shows_is_flagged(problem: Problem, step: Size, dossier: Dossier) {
  require dossier.is_judged(), work_log.is_in_order(dossier.history)
  require grounds.shows(problem, step, dossier.history, dossier.contacts)
  claim has_flag(dossier, step, problem)
}

proof fn nothing_new_shows(
  problem: Problem,
  step: Size,
  before: Dossier,
  after: Dossier,
  coat: Coat,
  coated: Second,
) {
  require adds_coat(before, after, coat, coated), owed.is_readiness(:now, coat, before, coated)
  require grounds.shows(problem, step, after.history, after.contacts)
  claim grounds.shows(problem, step, before.history, before.contacts)

  contacts.coat_keeps_pairing(before.contacts, before.history, after.contacts, after.history, 0)
  prove after.history[..before.history.size] == before.history
  prove every at: Int {
    harms.rinses_wall(at, after.history, after.contacts)
      == harms.rinses_wall(at, before.history, before.contacts)
  }

  prove every at in 0..before.history.size {
    every needed: Duration {
      grounds.is_wetting(needed, at, after.history, after.contacts)
        == grounds.is_wetting(needed, at, before.history, before.contacts)
    }
  }

  prove step < before.history.size
  prove after.history[..step + 1] == before.history[..step + 1]
}

pub proof fn allowed_coat_gains_no_flag(
  before: Dossier,
  after: Dossier,
  coat: Coat,
  now: Second,
  listed: Second,
  coated: Second,
) {
  require adds_coat(before, after, coat, coated), coated >= listed
  require owed.is_readiness(if listed == now { :now } else { :from(listed) }, coat, before, now)
  claim gains_no_flag(before, after)

  // A list that was made at the time of the coat would say "now".
  prove owed.is_readiness(:now, coat, before, coated)
  prove every finding in after.findings {
    if finding.problem is not :stray_removal { has_flag(before, finding.step, finding.problem) }
  } by {
    nothing_new_shows(finding.problem, finding.step, before, after, coat, coated)
    what_shows_is_flagged(finding.problem, finding.step, before)
  }
}

pub proof fn early_coat_is_too_soon(
  before: Dossier,
  after: Dossier,
  coat: Coat,
  now: Second,
  listed: Second,
  coated: Second,
) {
  require adds_coat(before, after, coat, coated), coated < listed
  require owed.is_readiness(:from(listed), coat, before, now)
  claim any finding in after.findings {
    finding.step == before.history.size and finding.problem is :too_soon(_, _)
  }

  contacts.coat_keeps_pairing(before.contacts, before.history, after.contacts, after.history, 0)
}
