// Works out what one region needs next.
import ./contacts { Contact }
import ./findings
import ./limits { Coat }
import ./owed
import ./survey { Dossier }
import ./times { Second }

// The removal or the rinse of the compress on one line of the log.
pub data Chore { deadline: Second, line: Int, material: Text }

// A removal that lifts nothing anywhere in its area, so that someone has to check the log.
pub data Stray { time: Moment, line: Int }

// When a coat may go on.
pub type Readiness = now | from(Second) | after_work | no_more | untreated

pub type Need = remove(Chore) | rinse(Chore) | check(Stray) | coat(Coat, Readiness)

// A coat is only ever allowed, but any other need is work that someone has to do.
pub fn Need.is_work(self) -> Bool {
  match self {
    :remove(_) | :rinse(_) | :check(_) => true
    :coat(_, _) => false
  }
}

fn chore_for(dossier: Dossier, contact: Contact, since: Size, limit: Duration) -> Chore {
  Chore {
    deadline: times.last_second_within(dossier.history[since].time, limit),
    line: dossier.history[contact.step].line,
    material: contact.compress.name,
  }
}

fn removals(dossier: Dossier) -> List<Chore> {
  claim every chore: Chore { result.has(chore) == owed.is_removal(chore, dossier) }
  claim (result.size > 0) == any contact in dossier.contacts { contact.removal is none }

  var chores = List<Chore>()
  for contact in dossier.contacts {
    if contact.removal is none {
      chores.push(chore_for(dossier, contact, contact.step, contact.compress.max_contact))
    }
  }

  chores
}

// A rinse is still owed where the report would say that it never came.
fn unrinsed_steps(dossier: Dossier) -> Set<Size> {
  proved require dossier.is_judged()
  claim every contact in dossier.contacts {
    result.has(contact.step) == owed.awaits_rinse(contact, dossier)
  }

  var steps = Set<Size>()
  for finding in dossier.findings {
    if finding.problem is :never_rinsed { steps.add(finding.step) }
  }

  proof contacts.has_one_contact_per_step(dossier.contacts, dossier.history)
  prove every step: Size {
    steps.has(step) == dossier.findings.has(findings.Finding { step, problem: :never_rinsed })
  }

  steps
}

fn rinses(dossier: Dossier) -> List<Chore> {
  proved require dossier.is_judged()
  claim every chore: Chore { result.has(chore) == owed.is_rinse(chore, dossier) }
  claim (result.size > 0) == any contact in dossier.contacts { owed.awaits_rinse(contact, dossier) }

  unrinsed = unrinsed_steps(dossier)
  var chores = List<Chore>()
  for contact in dossier.contacts {
    removal = contact.removal else continue
    limit = contact.compress.rinse_within else continue
    if unrinsed.has(contact.step) {
      chores.push(chore_for(dossier, contact, removal.step, limit))
    }
  }

  chores
}

fn strays(dossier: Dossier) -> List<Stray> {
  claim every stray: Stray { result.has(stray) == owed.is_check(stray, dossier) }
  claim (result.size > 0) == any finding in dossier.findings { finding.problem is :stray_removal }

  var found = List<Stray>()
  for finding in dossier.findings {
    if finding.problem is :stray_removal {
      entry = dossier.history[finding.step]
      found.push(Stray { time: entry.time, line: entry.line })
    }
  }

  found
}

// Returns when the last of the region's wettings has dried, or none if it was never wet.
fn dry_from(dossier: Dossier) -> Second? {
  proved require contacts.is_pairing(dossier.contacts, dossier.history)
  claim every second: Int {
    owed.is_dry_at(second, dossier) == not (result is some(dry) and dry > second)
  }

  findings.wettings(dossier.history, dossier.contacts)
    .map(wet => times.first_second_after(dossier.history[wet.step].time, wet.drying_time))
    .max()
}

fn has_had_enough(dossier: Dossier, coat: Coat) -> Bool {
  dossier.history.count(entry => entry.action == :coat(coat)) >= coat.max_applications
}

fn readiness(dossier: Dossier, coat: Coat, has_work_due: Bool, now: Second) -> Readiness {
  proved require dossier.is_judged(), has_work_due == owed.has_work_due(dossier)
  claim every other: Readiness {
    owed.is_readiness(other, coat, dossier, now) == (other == result)
  }

  if has_had_enough(dossier, coat) { return :no_more }
  if has_work_due { return :after_work }
  if dry_from(dossier) is some(dry) and dry > now { :from(dry) } else { :now }
}

pub fn of(dossier: Dossier, coats: [Coat], now: Second) -> List<Need> {
  proved require dossier.is_judged()
  claim every need: Need { result.has(need) == owed.is_need(need, dossier, coats, now) }
  claim owed.has_one_answer_each(coats, dossier, now)

  work = removals(dossier).map(chore => Need.remove(chore))
    + rinses(dossier).map(chore => Need.rinse(chore))
    + strays(dossier).map(stray => Need.check(stray))
  prove every chore: Chore { work.has(:remove(chore)) == owed.is_removal(chore, dossier) }
  prove every chore: Chore { work.has(:rinse(chore)) == owed.is_rinse(chore, dossier) }
  prove every stray: Stray { work.has(:check(stray)) == owed.is_check(stray, dossier) }
  has_work_due = not work.is_empty()
  work + coats.map(coat => Need.coat(coat, readiness(dossier, coat, has_work_due, now)))
}

// Returns those of one region's rinses that wouldn't count yet, since a compress is lying there.
pub fn blocked_rinses(region_needs: [Need]) -> List<Need> {
  claim every need: Need {
    result.has(need)
      == (need is :rinse(_)
        and region_needs.has(need)
        and any chore: Chore { region_needs.has(:remove(chore)) })
  }

  if not region_needs.any(need => need is :remove(_)) { return [] }
  region_needs.filter(need => need is :rinse(_))
}
