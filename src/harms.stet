// What must never go unflagged in a region's history. These are terms for claims, and are kept
// apart from the code in findings.stet so that one slip can't change both.
import ./contacts { Contact }
import ./findings { Finding }
import ./work_log { Action, Entry }

// A compress was never removed, or was on for longer than the lab allows.
pub spec fn flags_contact(found: [Finding], contact: Contact) -> Bool {
  removal =
    contact.removal else return found.has(Finding { step: contact.step, problem: :not_removed })
  removal.contact_time <= contact.compress.max_contact or any finding in found {
    finding.step == contact.step and finding.problem is :long_contact(_)
  }
}

// The compress went on before this step, and hadn't been removed.
pub spec fn is_lying(contact: Contact, step: Int) -> Bool {
  contact.step < step and not (contact.removal is some(removal) and removal.step <= step)
}

// This step is a rinse, and no compress kept it from the wall.
pub spec fn rinses_wall(step: Int, history: [Entry], laid: [Contact]) -> Bool {
  history.get(step) is some(entry)
    and entry.action is :rinse(_)
    and every contact in laid { not is_lying(contact, step) }
}

spec fn is_rinsed_in_time(
  removed: Int,
  limit: Duration,
  history: [Entry],
  laid: [Contact],
) -> Bool {
  any step, entry in history {
    0 <= removed < step
      and rinses_wall(step, history, laid)
      and entry.time - history[removed].time <= limit
      and every between in removed + 1..step { history[between].action is not :coat(_) }
  }
}

// What a compress left behind stayed too long, or was sealed in by a coat.
pub spec fn flags_residue(
  found: [Finding],
  contact: Contact,
  history: [Entry],
  laid: [Contact],
) -> Bool {
  limit = contact.compress.rinse_within else return true
  removal = contact.removal else return true
  is_rinsed_in_time(removal.step, limit, history, laid) or any finding in found {
    finding.step == contact.step
      and finding.problem is :never_rinsed | :rinsed_late(_) | :coated_unrinsed(_)
  }
}

// A material went on more often than the lab allows.
pub spec fn flags_repeat(found: [Finding], step: Int, history: [Entry]) -> Bool {
  entry = history.get(step) else return true
  times_before = history[..step].count(earlier => earlier.action == entry.action)
  is_too_often = match entry.action {
    :apply(compress) => times_before >= compress.max_applications
    :coat(coat) => times_before >= coat.max_applications
    :remove(_) | :rinse(_) => false
  }

  not is_too_often
    or any finding in found { finding.step == step and finding.problem is :repeated(_) }
}

spec fn drying_time_of(action: Action) -> Duration? {
  match action {
    :rinse(rinse) => rinse.drying_time
    :coat(coat) => coat.drying_time
    :apply(_) | :remove(_) => none
  }
}

spec fn is_wet_at(step: Int, history: [Entry], laid: [Contact]) -> Bool {
  now = history.get(step) else return false
  is_wet_from_compress = any contact in laid {
    contact.removal is some(removal)
      and removal.step < step
      and now.time - history[removal.step].time < contact.compress.drying_time
  }

  is_wet_from_compress or any earlier in 0..step {
    drying_time_of(history[earlier].action) is some(needed)
      and now.time - history[earlier].time < needed
  }
}

// A coat went on before a removed compress, a rinse or another coat had dried.
pub spec fn flags_wet_coat(found: [Finding], step: Int, history: [Entry], laid: [Contact]) -> Bool {
  entry = history.get(step) else return true
  entry.action is not :coat(_)
    or not is_wet_at(step, history, laid)
    or any finding in found { finding.step == step and finding.problem is :too_soon(_, _) }
}

// A compress or a rinse went on before a coat had dried.
pub spec fn flags_wetted_coat(found: [Finding], step: Int, history: [Entry]) -> Bool {
  entry = history.get(step) else return true
  has_fresh_coat = any earlier in 0..step {
    history[earlier].action is :coat(coat) and entry.time - history[earlier].time < coat.drying_time
  }

  if has_fresh_coat and entry.action is :apply(_) | :rinse(_) {
    any finding in found { finding.step == step and finding.problem is :too_soon(_, _) }
  } else {
    true
  }
}

// A compress or a coat went on over a compress.
pub spec fn flags_overlap(found: [Finding], step: Int, history: [Entry], laid: [Contact]) -> Bool {
  entry = history.get(step) else return true
  if every contact in laid { not is_lying(contact, step) } { return true }
  match entry.action {
    :apply(_) => any finding in found {
      finding.step == step and finding.problem is :laid_over_compress(_)
    }
    :coat(_) => any finding in found {
      finding.step == step and finding.problem is :coated_over_compress(_)
    }
    :remove(_) | :rinse(_) => true
  }
}

pub spec fn flags_step(found: [Finding], step: Int, history: [Entry], laid: [Contact]) -> Bool {
  flags_repeat(found, step, history)
    and flags_overlap(found, step, history, laid)
    and flags_wet_coat(found, step, history, laid)
    and flags_wetted_coat(found, step, history)
}

pub spec fn flags_all(found: [Finding], history: [Entry], laid: [Contact]) -> Bool {
  every contact in laid {
    flags_contact(found, contact) and flags_residue(found, contact, history, laid)
  } and every step in 0..history.size { flags_step(found, step, history, laid) }
}
