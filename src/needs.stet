// Works out what one region needs next.
import ./contacts { Contact }
import ./survey { Dossier }
import ./times { Second }

// Work that has to be done on the compress of one line of the log.
pub data Chore { deadline: Second, line: Int, material: Text }

pub type Need = remove(Chore) | rinse(Chore)

fn chore_for(dossier: Dossier, contact: Contact, since: Size, limit: Duration) -> Chore {
  Chore {
    deadline: times.last_second_within(dossier.history[since].time, limit),
    line: dossier.history[contact.step].line,
    material: contact.compress.name,
  }
}

fn removals(dossier: Dossier) -> List<Chore> {
  var chores = List<Chore>()
  for contact in dossier.contacts {
    if contact.removal is none {
      chores.push(chore_for(dossier, contact, contact.step, contact.compress.max_contact))
    }
  }

  chores
}

// A rinse is still owed where the report would say that it never came.
fn rinses(dossier: Dossier) -> List<Chore> {
  var unrinsed = Set<Size>()
  for finding in dossier.findings {
    if finding.problem is :never_rinsed { unrinsed.add(finding.step) }
  }

  var chores = List<Chore>()
  for contact in dossier.contacts {
    removal = contact.removal else continue
    limit = contact.compress.rinse_within else continue
    if unrinsed.has(contact.step) {
      chores.push(chore_for(dossier, contact, removal.step, limit))
    }
  }

  chores
}

pub fn of(dossier: Dossier) -> List<Need> {
  removals(dossier).map(chore => Need.remove(chore))
    + rinses(dossier).map(chore => Need.rinse(chore))
}
