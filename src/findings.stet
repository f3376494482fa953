// Judges one region's history by the lab's limits. Meeting a limit exactly is allowed.
import ./contacts { Contact }
import ./grounds
import ./harms
import ./work_log { Action, Entry }

// A time that was on the wrong side of its limit.
pub data Breach { actual: Duration, limit: Duration }

// How many times a material had been applied, and how many the lab allows.
pub data Repeat { count: Int, limit: Int }

// A step from which the wall needs time to dry.
pub data Wetting { step: Size, drying_time: Duration }

// A Size here is the other step of the history that's involved.
pub type Problem =
  | not_removed
  | long_contact(Breach)
  | never_rinsed
  | rinsed_late(Breach)
  | coated_unrinsed(Size)
  | repeated(Repeat)
  | laid_over_compress(Size)
  | coated_over_compress(Size)
  | too_soon(Size, Breach)
  | stray_removal

pub data Finding { step: Size, problem: Problem }

fn contact_problem(contact: Contact) -> Problem? {
  removal = contact.removal else return :not_removed
  breach = Breach { actual: removal.contact_time, limit: contact.compress.max_contact }
  if breach.actual > breach.limit { :long_contact(breach) } else { none }
}

// A rinse doesn't reach the wall where a compress is lying.
fn is_covered(laid: [Contact], step: Int) -> Bool {
  laid.any(contact => contact.is_on_during(step))
}

spec fn are_wall_rinses(rinses_wall: [Bool], history: [Entry], laid: [Contact]) -> Bool {
  rinses_wall.size == history.size
    and every step, is_rinsed in rinses_wall { is_rinsed == harms.rinses_wall(step, history, laid) }
}

// This is worked out once, since each compress above a forgotten one asks it of every later step.
fn wall_rinses(history: [Entry], laid: [Contact]) -> List<Bool> {
  claim are_wall_rinses(result, history, laid)

  List.filled_by(
    history.size,
    step => history[step].action is :rinse(_) and not is_covered(laid, step),
  )
}

fn rinse_problem(history: [Entry], rinses_wall: [Bool], contact: Contact) -> Problem? {
  claim every laid: List<Contact> {
    if are_wall_rinses(rinses_wall, history, laid) and result is some(problem) {
      grounds.shows_residue(problem, contact, history, laid)
    }
  }

  limit = try contact.compress.rinse_within
  removal = try contact.removal
  for step in removal.step + 1..history.size {
    if history[step].action is :coat(_) { return :coated_unrinsed(step) }
    if rinses_wall[step] {
      actual = history[step].time - history[removal.step].time
      return if actual > limit { :rinsed_late(Breach { actual, limit }) } else { none }
    }
  }

  :never_rinsed
}

fn repeat_problem(history: [Entry], step: Size) -> Problem? {
  action = history[step].action
  limit = match action {
    :apply(compress) => compress.max_applications
    :coat(coat) => coat.max_applications
    :remove(_) | :rinse(_) => return none
  }

  count = history[..step].count(entry => entry.action == action) + 1
  if count > limit { :repeated(Repeat { count, limit }) } else { none }
}

fn overlap_problem(history: [Entry], laid: [Contact], step: Size) -> Problem? {
  under = try laid.first_where(contact => contact.is_on_during(step))
  match history[step].action {
    :apply(_) => :laid_over_compress(under.step)
    :coat(_) => :coated_over_compress(under.step)
    :remove(_) | :rinse(_) => none
  }
}

spec fn are_wettings(wet: [Wetting], history: [Entry], laid: [Contact]) -> Bool {
  every step: Size {
    every drying_time: Duration {
      grounds.is_wetting(drying_time, step, history, laid) == wet.has(Wetting { step, drying_time })
    }
  }
}

// The wall starts to dry from a compress only when that's removed.
pub fn wettings(history: [Entry], laid: [Contact]) -> List<Wetting> {
  proved require contacts.is_pairing(laid, history)
  claim are_wettings(result, history, laid)

  var wet = List<Wetting>()
  for contact in laid {
    removal = contact.removal else continue
    wet.push(Wetting { step: removal.step, drying_time: contact.compress.drying_time })
  }

  for step, entry in history {
    match entry.action {
      :rinse(rinse) => wet.push(Wetting { step, drying_time: rinse.drying_time })
      :coat(coat) => wet.push(Wetting { step, drying_time: coat.drying_time })
      :apply(_) | :remove(_) => {}
    }
  }

  prove every contact in laid {
    if contact.removal is some(removal) {
      wet.has(Wetting { step: removal.step, drying_time: contact.compress.drying_time })
    }
  }

  prove every wetting in wet {
    grounds.is_wetting(wetting.drying_time, wetting.step, history, laid)
  }

  wet
}

// A coat needs a dry wall, and a fresh coat mustn't be wetted.
table must_wait(earlier: Action, later: Action) -> Bool {
  _        | :coat(_)               => true
  :coat(_) | :apply(_) or :rinse(_) => true
  _        | _                      => false
}

fn drying_problem(history: [Entry], wet: [Wetting], step: Size) -> Problem? {
  claim every wetting in wet {
    if wetting.step < step
        and must_wait(history[wetting.step].action, history[step].action)
        and history[step].time - history[wetting.step].time < wetting.drying_time {
      result is some(:too_soon(_, _))
    }
  }

  claim every laid: List<Contact> {
    if are_wettings(wet, history, laid) and result is some(problem) {
      problem is :too_soon(earlier, breach)
        and grounds.shows_haste(breach, earlier, step, history, laid)
    }
  }

  entry = history[step]
  still_wet = wet.filter(
    wetting => wetting.step < step
      and must_wait(history[wetting.step].action, entry.action)
      and entry.time - history[wetting.step].time < wetting.drying_time
  )

  // The last to dry is the one that says when the work could have been done.
  slowest =
    try still_wet.max_by(wetting => wetting.drying_time - (entry.time - history[wetting.step].time))
  actual = entry.time - history[slowest.step].time
  :too_soon(slowest.step, Breach { actual, limit: slowest.drying_time })
}

fn record(edit found: List<Finding>, step: Size, problem: Problem?) {
  if problem is some(present) { found.push(Finding { step, problem: present }) }
}

fn judge_compresses(history: [Entry], laid: [Contact]) -> List<Finding> {
  proved require contacts.is_pairing(laid, history)
  claim grounds.shows_all(result, history, laid)
  claim every contact in laid {
    harms.flags_contact(result, contact) and harms.flags_residue(result, contact, history, laid)
  }

  rinses_wall = wall_rinses(history, laid)
  var found = List<Finding>()
  for contact in laid {
    // Each finding has its grounds as it's made.
    invariant grounds.shows_all(found, history, laid)

    record(edit found, contact.step, contact_problem(contact))
    record(edit found, contact.step, rinse_problem(history, rinses_wall, contact))
  }

  found
}

fn judge_steps(history: [Entry], laid: [Contact]) -> List<Finding> {
  proved require contacts.is_pairing(laid, history)
  claim grounds.shows_all(result, history, laid)
  claim every step in 0..history.size { harms.flags_step(result, step, history, laid) }

  wet = wettings(history, laid)
  var found = List<Finding>()
  for step in 0..history.size {
    invariant grounds.shows_all(found, history, laid)
    invariant every done in 0..step { harms.flags_repeat(found, done, history) }
    invariant every done in 0..step { harms.flags_wet_coat(found, done, history, laid) }
    invariant every done in 0..step { harms.flags_wetted_coat(found, done, history) }
    invariant every done in 0..step { harms.flags_overlap(found, done, history, laid) }

    record(edit found, step, repeat_problem(history, step))
    record(edit found, step, overlap_problem(history, laid, step))
    record(edit found, step, drying_problem(history, wet, step))
  }

  found
}

pub fn judge(history: [Entry], laid: [Contact]) -> List<Finding> {
  proved require contacts.is_pairing(laid, history)
  claim grounds.shows_all(result, history, laid)
  claim harms.flags_all(result, history, laid)

  judge_compresses(history, laid) + judge_steps(history, laid)
}
