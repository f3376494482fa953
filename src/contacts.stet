// Pairs each compress in a region's history with the removal that ended its contact. A "step" is a
// position in that history.
import ./limits { Compress }
import ./work_log { Action, Entry }

// A contact time exists only as part of a removal, so a compress without one can't be given a time.
pub data Removal { step: Size, contact_time: Duration }

pub data Contact { compress: Compress, step: Size, removal: Removal? }

// Returns true if the compress was lying on the wall while another step was taken.
pub fn Contact.is_on_during(self, step: Int) -> Bool {
  @step < step and if @removal is some(removal) { step < removal.step } else { true }
}

fn lifts(action: Action, compress: Compress) -> Bool {
  action is :remove(named) and (named is none or named == compress)
}

fn removal_after(history: [Entry], applied: Size, compress: Compress) -> Removal? {
  for step in applied + 1..history.size {
    if lifts(history[step].action, compress) {
      return Removal { step, contact_time: history[step].time - history[applied].time }
    }
  }

  none
}

// Returns a contact for each application, in order.
pub fn pair(history: [Entry]) -> List<Contact> {
  var found = List<Contact>()
  for step, entry in history {
    :apply(compress) = entry.action else continue
    found.push(Contact { compress, step, removal: removal_after(history, step, compress) })
  }

  found
}
