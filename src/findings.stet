// Judges one region's history by the lab's limits. Meeting a limit exactly is allowed.
import ./contacts { Contact }
import ./work_log { Entry }

// A time that was on the wrong side of its limit.
pub data Breach { actual: Duration, limit: Duration }

// A Size here is the other step of the history that's involved.
pub type Problem =
  | not_removed
  | long_contact(Breach)
  | never_rinsed
  | rinsed_late(Breach)
  | coated_unrinsed(Size)

pub data Finding { step: Size, problem: Problem }

fn contact_problem(contact: Contact) -> Problem? {
  removal = contact.removal else return :not_removed
  breach = Breach { actual: removal.contact_time, limit: contact.compress.max_contact }
  if breach.actual > breach.limit { :long_contact(breach) } else { none }
}

// A rinse doesn't reach the wall where a compress is lying.
pub fn is_covered(laid: [Contact], step: Int) -> Bool {
  laid.any(contact => contact.is_on_during(step))
}

fn rinse_problem(history: [Entry], laid: [Contact], contact: Contact) -> Problem? {
  limit = try contact.compress.rinse_within
  removal = try contact.removal
  for step in removal.step + 1..history.size {
    if history[step].action is :coat(_) { return :coated_unrinsed(step) }
    if history[step].action is :rinse(_) and not is_covered(laid, step) {
      actual = history[step].time - history[removal.step].time
      return if actual > limit { :rinsed_late(Breach { actual, limit }) } else { none }
    }
  }

  :never_rinsed
}

fn record(edit found: List<Finding>, step: Size, problem: Problem?) {
  if problem is some(present) { found.push(Finding { step, problem: present }) }
}

// `laid` has the contacts that were paired from this history.
pub fn judge(history: [Entry], laid: [Contact]) -> List<Finding> {
  var found = List<Finding>()
  for contact in laid {
    record(edit found, contact.step, contact_problem(contact))
    record(edit found, contact.step, rinse_problem(history, laid, contact))
  }

  found
}
