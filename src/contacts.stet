// Pairs each compress in a region's history with the removal that ended its contact. A "step" is a
// position in that history.
import ./limits { Compress }
import ./work_log { Action, Entry }

// A contact time exists only as part of a removal, so a compress without one can't be given a time.
pub data Removal { step: Size, contact_time: Duration }

pub data Contact { compress: Compress, step: Size, removal: Removal? }

// Returns true if the compress was lying on the wall while another step was taken.
pub fn Contact.is_on_during(self, step: Int) -> Bool {
  @step < step and if @removal is some(removal) { step < removal.step } else { true }
}

// This step is a removal that comes after the compress went on, and names its material or none.
spec fn is_matched_at(contact: Contact, step: Int, history: [Entry]) -> Bool {
  contact.step < step < history.size
    and (history[step].action == :remove(none) or history[step].action == :remove(contact.compress))
}

// This step came after the compress went on, and after its time had run out.
spec fn is_overdue_at(contact: Contact, step: Int, history: [Entry]) -> Bool {
  contact.step < step < history.size
    and history[step].time - history[contact.step].time > contact.compress.max_contact
}

// The removal at this step matches the compress, and lifts none that went on once it was overdue.
spec fn can_end_at(contact: Contact, step: Int, laid: [Contact], history: [Entry]) -> Bool {
  is_matched_at(contact, step, history) and not any over in laid {
    over.removal is some(removal)
      and removal.step == step
      and is_overdue_at(contact, over.step, history)
  }
}

// The contact runs from an application to the first removal that can end it, or else has no end.
spec fn is_as_recorded(contact: Contact, laid: [Contact], history: [Entry]) -> Bool {
  applied = history.get(contact.step) else return false
  if applied.action != :apply(contact.compress) { return false }
  removal = contact.removal
    else return every step in 0..history.size { not can_end_at(contact, step, laid, history) }

  contact.step < removal.step < history.size
    and can_end_at(contact, removal.step, laid, history)
    and every step in 0..removal.step { not can_end_at(contact, step, laid, history) }
    and removal.contact_time == history[removal.step].time - applied.time
}

pub spec fn is_pairing(laid: [Contact], history: [Entry]) -> Bool {
  every contact in laid { is_as_recorded(contact, laid, history) }
    and every step, entry in history {
      if entry.action is :apply(_) {
        any contact in laid { contact.step == step }
      }
    }
}

pub proof fn has_one_contact_per_step(laid: [Contact], history: [Entry]) {
  require is_pairing(laid, history)
  claim every contact in laid {
    every other in laid {
      if other.step == contact.step { other == contact }
    }
  }
}

pub spec fn has_one_more_coat(history: [Entry], longer: [Entry]) -> Bool {
  longer.size == history.size + 1
    and longer[history.size].action is :coat(_)
    and every step, entry in history { longer[step] == entry }
}

// A coat changes no contact. Each depends on the newer ones, so this works back from the newest.
pub proof fn coat_keeps_pairing(
  laid: [Contact],
  history: [Entry],
  relaid: [Contact],
  longer: [Entry],
  first: Int,
) {
  require is_pairing(laid, history), is_pairing(relaid, longer), has_one_more_coat(history, longer)
  claim every contact in laid { contact.step < first or relaid.has(contact) }
  claim every contact in relaid { contact.step < first or laid.has(contact) }
  decreases history.size - first

  if first < history.size {
    coat_keeps_pairing(laid, history, relaid, longer, first + 1)

    prove every contact in laid {
      every other in relaid {
        if contact.step == first and other.step == first { contact == other }
      }
    }
  }
}

// No removal ends both a compress and another that was laid over it after its time had run out.
pub spec fn borrows_no_removal(laid: [Contact], history: [Entry]) -> Bool {
  every under in laid {
    every over in laid {
      if under.removal is some(removal) and over.removal?.step == removal.step {
        not is_overdue_at(under, over.step, history)
      }
    }
  }
}

spec fn covers_overdue_compress(laid: [Contact], history: [Entry]) -> Bool {
  any under in laid {
    any over in laid {
      under.is_on_during(over.step) and is_overdue_at(under, over.step, history)
    }
  }
}

// Unless a compress goes on over an overdue one, none outlasts a removal that matches it.
pub spec fn ignores_no_removal(laid: [Contact], history: [Entry]) -> Bool {
  covers_overdue_compress(laid, history) or every contact in laid {
    every step in 0..history.size {
      if is_matched_at(contact, step, history) {
        contact.removal is some(removal) and removal.step <= step
      }
    }
  }
}

fn matches(action: Action, compress: Compress) -> Bool {
  action is :remove(named) and (named is none or named == compress)
}

// For each step, `times` says when the newest compress that it lifts went on.
spec fn are_newest_lifted(times: [Moment?], laid: [Contact], history: [Entry]) -> Bool {
  times.size == history.size
    and every contact in laid {
      contact.step < history.size
        and if contact.removal is some(removal) {
          removal.step < times.size
            and times[removal.step] is some(newest)
            and history[contact.step].time <= newest
        }
    }
    and every step, time in times {
      if time is some(newest) {
        any contact in laid {
          contact.removal?.step == step and history[contact.step].time == newest
        }
      }
    }
}

fn removal_after(
  history: [Entry],
  applied: Size,
  compress: Compress,
  newest_lifted: [Moment?],
) -> Removal? {
  claim every newer: List<Contact> {
    if are_newest_lifted(newest_lifted, newer, history)
        and history[applied].action == :apply(compress)
        and every contact in newer { contact.step > applied } {
      is_as_recorded(Contact { compress, step: applied, removal: result }, newer, history)
    }
  }

  start = history[applied].time
  for step in applied + 1..history.size {
    is_for_newer = newest_lifted[step] is some(newest) and newest - start > compress.max_contact
    if not is_for_newer and matches(history[step].action, compress) {
      return Removal { step, contact_time: history[step].time - start }
    }
  }

  none
}

// Returns a contact for each application, in order.
pub fn pair(history: [Entry]) -> List<Contact> {
  claim is_pairing(result, history)
  claim borrows_no_removal(result, history)
  claim ignores_no_removal(result, history)

  // Whether a removal lifts a compress depends on the newer ones, so those are paired first.
  var found = List<Contact>()
  var newest_lifted: List<Moment?> = List.filled(history.size, none)
  for step, entry in reverse history {
    invariant every contact in found { contact.step >= step }
    invariant are_newest_lifted(newest_lifted, found, history)
    invariant every contact in found { is_as_recorded(contact, found, history) }
    invariant every done in step..history.size {
      if history[done].action is :apply(_) {
        any contact in found { contact.step == done }
      }
    }

    :apply(compress) = entry.action else continue
    removal = removal_after(history, step, compress, newest_lifted)
    if removal?.step is some(removed) {
      newest_lifted[removed] = max(entry.time, newest_lifted[removed] else entry.time)
    }

    found.push(Contact { compress, step, removal })
  }

  found.reverse()
  found
}
