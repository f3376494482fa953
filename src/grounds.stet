// What a region's history has to show before a finding may be made, down to the steps, times and
// limits that the finding quotes. Like harms.stet, which says the converse, this has only terms for
// claims, and mustn't call the code in findings.stet.
import ./contacts { Contact }
import ./findings { Breach, Finding, Problem, Repeat }
import ./harms { is_lying, rinses_wall }
import ./work_log { Entry }

// Between these steps, no rinse reached the wall and no coat went on.
pub spec fn is_left_alone(after: Int, before: Int, history: [Entry], laid: [Contact]) -> Bool {
  every step, entry in history {
    if after < step < before {
      entry.action is not :coat(_) and not rinses_wall(step, history, laid)
    }
  }
}

spec fn shows_contact(problem: Problem, contact: Contact) -> Bool {
  removal = contact.removal else return problem is :not_removed
  problem is :long_contact(breach)
    and breach.actual == removal.contact_time
    and breach.limit == contact.compress.max_contact
    and breach.actual > breach.limit
}

pub spec fn shows_residue(
  problem: Problem,
  contact: Contact,
  history: [Entry],
  laid: [Contact],
) -> Bool {
  limit = contact.compress.rinse_within else return false
  removal = contact.removal else return false
  match problem {
    :never_rinsed => is_left_alone(removal.step, history.size, history, laid)
    :coated_unrinsed(coated) => removal.step < coated < history.size
      and history[coated].action is :coat(_)
      and is_left_alone(removal.step, coated, history, laid)
    :rinsed_late(breach) => breach.limit == limit
      and breach.actual > limit
      and any rinsed in removal.step + 1..history.size {
        rinses_wall(rinsed, history, laid)
          and is_left_alone(removal.step, rinsed, history, laid)
          and breach.actual == history[rinsed].time - history[removal.step].time
      }
    else => false
  }
}

spec fn shows_repeat(repeat: Repeat, step: Int, history: [Entry]) -> Bool {
  entry = history.get(step) else return false
  is_its_limit = match entry.action {
    :apply(compress) => repeat.limit == compress.max_applications
    :coat(coat) => repeat.limit == coat.max_applications
    :remove(_) | :rinse(_) => false
  }

  is_its_limit
    and repeat.count == history[..step + 1].count(other => other.action == entry.action)
    and repeat.count > repeat.limit
}

spec fn shows_compress_under(under: Int, step: Int, laid: [Contact]) -> Bool {
  any contact in laid { contact.step == under and is_lying(contact, step) }
}

// The later step had to wait this long after the earlier one.
spec fn has_to_wait(
  needed: Duration,
  earlier: Int,
  later: Int,
  history: [Entry],
  laid: [Contact],
) -> Bool {
  if not (0 <= earlier < later < history.size) { return false }
  match history[later].action {
    :coat(_) => is_wetting(needed, earlier, history, laid)
    :apply(_) | :rinse(_) => history[earlier].action is :coat(coat) and coat.drying_time == needed
    :remove(_) => false
  }
}

// This step was a rinse, a coat or the removal of a compress, with this drying time.
pub spec fn is_wetting(needed: Duration, step: Int, history: [Entry], laid: [Contact]) -> Bool {
  entry = history.get(step) else return false
  match entry.action {
    :rinse(rinse) => rinse.drying_time == needed
    :coat(coat) => coat.drying_time == needed
    :remove(_) => any contact in laid {
      contact.removal is some(removal)
        and removal.step == step
        and contact.compress.drying_time == needed
    }
    :apply(_) => false
  }
}

// The wall hadn't dried from the step `wet`, and no other step had longer still to dry.
pub spec fn shows_haste(
  breach: Breach,
  wet: Int,
  step: Int,
  history: [Entry],
  laid: [Contact],
) -> Bool {
  has_to_wait(breach.limit, wet, step, history, laid)
    and breach.actual == history[step].time - history[wet].time
    and breach.actual < breach.limit
    and every other in 0..step {
      every needed: Duration {
        if has_to_wait(needed, other, step, history, laid) {
          needed - (history[step].time - history[other].time) <= breach.limit - breach.actual
        }
      }
    }
}

pub spec fn shows(problem: Problem, step: Int, history: [Entry], laid: [Contact]) -> Bool {
  opaque
  entry = history.get(step) else return false
  match problem {
    :not_removed | :long_contact(_) => any contact in laid {
      contact.step == step and shows_contact(problem, contact)
    }
    :never_rinsed | :rinsed_late(_) | :coated_unrinsed(_) => any contact in laid {
      contact.step == step and shows_residue(problem, contact, history, laid)
    }
    :repeated(repeat) => shows_repeat(repeat, step, history)
    :laid_over_compress(under) =>
      entry.action is :apply(_) and shows_compress_under(under, step, laid)
    :coated_over_compress(under) =>
      entry.action is :coat(_) and shows_compress_under(under, step, laid)
    :too_soon(wet, breach) => shows_haste(breach, wet, step, history, laid)
    :stray_removal => false  // It takes the whole wall to show this, so it's left to survey.stet.
  }
}

pub spec fn shows_all(found: [Finding], history: [Entry], laid: [Contact]) -> Bool {
  every finding in found { shows(finding.problem, finding.step, history, laid) }
}
