// Pairs each compress in a region's history with the removal that ended its contact. A "step" is a
// position in that history.
import ./limits { Compress }
import ./work_log { Action, Entry }

// A contact time exists only as part of a removal, so a compress without one can't be given a time.
pub data Removal { step: Size, contact_time: Duration }

pub data Contact { compress: Compress, step: Size, removal: Removal? }

// Returns true if the compress was lying on the wall while another step was taken.
pub fn Contact.is_on_during(self, step: Int) -> Bool {
  @step < step and if @removal is some(removal) { step < removal.step } else { true }
}

// The history records a removal of this compress at one of the steps in `from..to`.
pub spec fn is_removed_in(history: [Entry], compress: Compress, from: Int, to: Int) -> Bool {
  any step, entry in history {
    from <= step < to and (entry.action == :remove(none) or entry.action == :remove(compress))
  }
}

// This step came after the compress went on, and after its time had run out.
spec fn is_overdue_at(contact: Contact, step: Int, history: [Entry]) -> Bool {
  contact.step < step < history.size
    and history[step].time - history[contact.step].time > contact.compress.max_contact
}

// The contact runs from an application to the first removal after it, and has no end without one.
pub spec fn is_as_recorded(contact: Contact, history: [Entry]) -> Bool {
  applied = history.get(contact.step) else return false
  if applied.action != :apply(contact.compress) { return false }
  removal = contact.removal
    else return not is_removed_in(history, contact.compress, contact.step, history.size)

  contact.step < removal.step < history.size
    and is_removed_in(history, contact.compress, removal.step, removal.step + 1)
    and not is_removed_in(history, contact.compress, contact.step, removal.step)
    and removal.contact_time == history[removal.step].time - applied.time
}

pub spec fn is_pairing(laid: [Contact], history: [Entry]) -> Bool {
  every contact in laid { is_as_recorded(contact, history) } and every step, entry in history {
    if entry.action is :apply(_) {
      any contact in laid { contact.step == step }
    }
  }
}

// No removal ends both a compress and another that was laid over it after its time had run out.
pub spec fn borrows_no_removal(laid: [Contact], history: [Entry]) -> Bool {
  every under in laid {
    every over in laid {
      if under.removal is some(removal) and over.removal?.step == removal.step {
        not is_overdue_at(under, over.step, history)
      }
    }
  }
}

fn lifts(action: Action, compress: Compress) -> Bool {
  action is :remove(named) and (named is none or named == compress)
}

fn removal_after(history: [Entry], applied: Size, compress: Compress) -> Removal? {
  for step in applied + 1..history.size {
    if lifts(history[step].action, compress) {
      return Removal { step, contact_time: history[step].time - history[applied].time }
    }
  }

  none
}

// Returns a contact for each application, in order.
pub fn pair(history: [Entry]) -> List<Contact> {
  claim is_pairing(result, history)
  claim borrows_no_removal(result, history)

  var found = List<Contact>()
  for step, entry in history {
    invariant every contact in found { is_as_recorded(contact, history) }

    :apply(compress) = entry.action else continue
    found.push(Contact { compress, step, removal: removal_after(history, step, compress) })
  }

  found
}
