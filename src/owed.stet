// What a region's history has to show for a need to be listed. Like grounds.stet, this has only
// terms for claims, and mustn't call the code in needs.stet or times.stet.
import ./contacts { Contact }
import ./grounds
import ./limits { Coat }
import ./needs { Chore, Need, Readiness, Stray }
import ./survey { Dossier }
import ./work_log { Entry }

pub spec fn micros_at(second: Int) -> Int { second * 1_000_000 }

// The chore names this compress, and is due at the last whole second within the limit of a step.
spec fn is_chore_for(
  chore: Chore,
  contact: Contact,
  since: Int,
  limit: Duration,
  history: [Entry],
) -> Bool {
  start = history.get(since) else return false
  history.get(contact.step)?.line == chore.line
    and chore.material == contact.compress.name
    and micros_at(chore.deadline) <= start.time.micros() + limit.micros()
    and start.time.micros() + limit.micros() < micros_at(chore.deadline + 1)
}

pub spec fn is_removal(chore: Chore, dossier: Dossier) -> Bool {
  any contact in dossier.contacts {
    contact.removal is none
      and is_chore_for(chore, contact, contact.step, contact.compress.max_contact, dossier.history)
  }
}

// The compress has come off and needs a rinse, and since then no rinse or coat has reached the
// wall.
pub spec fn awaits_rinse(contact: Contact, dossier: Dossier) -> Bool {
  contact.compress.rinse_within is not none
    and contact.removal is some(removal)
    and grounds.is_left_alone(removal.step, dossier.history.size, dossier.history, dossier.contacts)
}

pub spec fn is_rinse(chore: Chore, dossier: Dossier) -> Bool {
  any contact in dossier.contacts {
    awaits_rinse(contact, dossier)
      and contact.removal is some(removal)
      and contact.compress.rinse_within is some(limit)
      and is_chore_for(chore, contact, removal.step, limit, dossier.history)
  }
}

// It takes the whole wall to show that a removal is stray, so this goes by the survey's findings.
pub spec fn is_check(stray: Stray, dossier: Dossier) -> Bool {
  any finding in dossier.findings {
    finding.problem is :stray_removal
      and dossier.history.get(finding.step) is some(entry)
      and entry.time == stray.time
      and entry.line == stray.line
  }
}

pub spec fn has_work_due(dossier: Dossier) -> Bool {
  any contact in dossier.contacts { contact.removal is none or awaits_rinse(contact, dossier) }
    or any finding in dossier.findings { finding.problem is :stray_removal }
}

pub spec fn is_dry_at(second: Int, dossier: Dossier) -> Bool {
  every step, entry in dossier.history {
    every needed: Duration {
      if grounds.is_wetting(needed, step, dossier.history, dossier.contacts) {
        entry.time.micros() + needed.micros() <= micros_at(second)
      }
    }
  }
}

pub spec fn is_readiness(readiness: Readiness, coat: Coat, dossier: Dossier, now: Int) -> Bool {
  is_used_up = dossier.history.count(entry => entry.action == :coat(coat)) >= coat.max_applications
  is_free = not is_used_up and not has_work_due(dossier)
  match readiness {
    :no_more => is_used_up
    :after_work => not is_used_up and has_work_due(dossier)
    :from(dry) =>
      is_free and dry > now and is_dry_at(dry, dossier) and not is_dry_at(dry - 1, dossier)
    :now => is_free and is_dry_at(now, dossier)
    :untreated => false
  }
}

pub spec fn is_need(need: Need, dossier: Dossier, coats: [Coat], now: Int) -> Bool {
  opaque
  match need {
    :remove(chore) => is_removal(chore, dossier)
    :rinse(chore) => is_rinse(chore, dossier)
    :check(stray) => is_check(stray, dossier)
    :coat(coat, readiness) => coats.has(coat) and is_readiness(readiness, coat, dossier, now)
  }
}

pub spec fn has_one_answer_each(coats: [Coat], dossier: Dossier, now: Int) -> Bool {
  every coat in coats {
    any answer: Readiness {
      is_need(:coat(coat, answer), dossier, coats, now) and every other: Readiness {
        if is_need(:coat(coat, other), dossier, coats, now) { other == answer }
      }
    }
  }
}
