// Works out what one region needs next.
import ./contacts { Contact }
import ./findings
import ./limits { Coat }
import ./survey { Dossier }
import ./times { Second }

// Work that has to be done on the compress of one line of the log.
pub data Chore { deadline: Second, line: Int, material: Text }

// When a coat may go on.
pub type Readiness = now | from(Second) | after_chores | no_more | untreated

pub type Need = remove(Chore) | rinse(Chore) | coat(Coat, Readiness)

fn chore_for(dossier: Dossier, contact: Contact, since: Size, limit: Duration) -> Chore {
  Chore {
    deadline: times.last_second_within(dossier.history[since].time, limit),
    line: dossier.history[contact.step].line,
    material: contact.compress.name,
  }
}

fn removals(dossier: Dossier) -> List<Chore> {
  var chores = List<Chore>()
  for contact in dossier.contacts {
    if contact.removal is none {
      chores.push(chore_for(dossier, contact, contact.step, contact.compress.max_contact))
    }
  }

  chores
}

// A rinse is still owed where the report would say that it never came.
fn rinses(dossier: Dossier) -> List<Chore> {
  var unrinsed = Set<Size>()
  for finding in dossier.findings {
    if finding.problem is :never_rinsed { unrinsed.add(finding.step) }
  }

  var chores = List<Chore>()
  for contact in dossier.contacts {
    removal = contact.removal else continue
    limit = contact.compress.rinse_within else continue
    if unrinsed.has(contact.step) {
      chores.push(chore_for(dossier, contact, removal.step, limit))
    }
  }

  chores
}

// Returns when the last of the region's wettings has dried, or none if it was never wet.
fn dry_from(dossier: Dossier) -> Second? {
  findings.wettings(dossier.history, dossier.contacts)
    .map(wet => times.first_second_after(dossier.history[wet.step].time, wet.drying_time))
    .max()
}

fn has_had_enough(dossier: Dossier, coat: Coat) -> Bool {
  dossier.history.count(entry => entry.action == :coat(coat)) >= coat.max_applications
}

fn readiness(dossier: Dossier, coat: Coat, has_chores: Bool, now: Second) -> Readiness {
  if has_had_enough(dossier, coat) { return :no_more }
  if has_chores { return :after_chores }
  if dry_from(dossier) is some(dry) and dry > now { :from(dry) } else { :now }
}

pub fn of(dossier: Dossier, coats: [Coat], now: Second) -> List<Need> {
  chores = removals(dossier).map(chore => Need.remove(chore))
    + rinses(dossier).map(chore => Need.rinse(chore))
  has_chores = not chores.is_empty()
  chores + coats.map(coat => Need.coat(coat, readiness(dossier, coat, has_chores, now)))
}
