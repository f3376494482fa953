// Compares the survey with a plain model, which replays a generated log over one cell at a time.
// The model counts in minutes, and has its own copy of `quick_limits`.
import ./grid { Cell }
import ./helpers { Corners, entries_of, wall_cells }
import ./histories { Flag }
import ./survey { Dossier }

pub type Verb = apply | remove | rinse | coat

pub table Job | verb: Verb | material: Str | contact: Int | drying: Int | most: Int {
  salt        | :apply     | "salt"        | 20           | 180         | 1
  pulp        | :apply     | "pulp"        | 60           | 120         | 2
  remove_all  | :remove    | ""            | 0            | 0           | 0
  remove_salt | :remove    | "salt"        | 0            | 0           | 0
  remove_pulp | :remove    | "pulp"        | 0            | 0           | 0
  water       | :rinse     | "water"       | 0            | 60          | 0
  lime        | :coat      | "lime"        | 0            | 240         | 2
  silicate    | :coat      | "silicate"    | 0            | 30          | 1
}

pub const minutes_to_rinse_salt = 30

// Times come in steps of ten minutes, so that they often tie or meet a limit exactly.
pub type Tick = Int where 0 <= it <= 30
pub data Work { tick: Tick, job: Job, corners: Corners }
pub data Event { line: Int, minute: Int, job: Job }

pub data Spot {
  done: List<Event> = [],
  lying: List<Event> = [],
  unrinsed: List<Event> = [],  // Here and in `wet`, a compress has the minute of its removal.
  wet: List<Event> = [],
  contacts: Set<(Int, Int, Int)> = Set(),  // The lines that applied and removed, and the minutes.
  flags: Set<(Int, Flag)> = Set(),
}

fn Spot.flag(edit self, event: Event, flag: Flag) { @flags.add((event.line, flag)) }

fn Spot.remove(edit self, event: Event) {
  var lifted = List<Event>()
  for compress in replace(edit @lying, []).reversed() {
    is_named = event.job == :remove_all or event.job.material == compress.job.material
    due = compress.minute + compress.job.contact
    if not is_named or lifted.any(newer => newer.minute > due) {
      @lying.insert(0, compress)
      continue
    }

    lifted.push(compress)
    minutes = event.minute - compress.minute
    @contacts.add((compress.line, event.line, minutes))
    if minutes > compress.job.contact { @flag(compress, :long_contact) }
    @wet.push(Event { ..compress, minute: event.minute })
    if compress.job == :salt { @unrinsed.push(Event { ..compress, minute: event.minute }) }
  }
}

fn Spot.rinse(edit self, event: Event) {
  if not @lying.is_empty() { return }
  for residue in replace(edit @unrinsed, []) {
    if event.minute > residue.minute + minutes_to_rinse_salt { @flag(residue, :missed_rinse) }
  }
}

fn Spot.give_up_rinsing(edit self) {
  for residue in replace(edit @unrinsed, []) { @flag(residue, :missed_rinse) }
}

fn Spot.treat(edit self, event: Event) {
  @done.push(event)
  @wet.retain(earlier => earlier.minute + earlier.job.drying > event.minute)
  verb = event.job.verb
  if verb != :remove and @wet.any(earlier => earlier.job.verb == :coat) { @flag(event, :too_soon) }
  if verb is :apply | :coat and @done.count(other => other.job == event.job) > event.job.most {
    @flag(event, :treated_twice)
  }

  match verb {
    :apply => {
      if not @lying.is_empty() { @flag(event, :treated_twice) }
      @lying.push(event)
    }
    :remove => @remove(event)
    :rinse => {
      @rinse(event)
      @wet.push(event)
    }
    :coat => {
      if not @lying.is_empty() or not @wet.is_empty() { @flag(event, :too_soon) }
      @give_up_rinsing()
      @wet.push(event)
    }
  }
}

// Returns the cell as it is at the last tick, when rinses may still be to come.
fn replay_up_to(log: [Work], cell: Cell, last: Tick) -> Spot {
  var spot = Spot {}
  for tick in 0..=last {
    for at, work in log {
      if work.tick == tick and work.corners.area().has(cell) {
        spot.treat(Event { line: at + 2, minute: tick * 10, job: work.job })
      }
    }
  }

  spot
}

fn replay(log: [Work], cell: Cell) -> Spot {
  var spot = replay_up_to(log, cell, 30)
  spot.give_up_rinsing()
  for compress in copy spot.lying { spot.flag(compress, :no_removal) }
  spot
}

pub fn Spot.is_recent(self, since: Tick) -> Bool { @done.any(event => event.minute >= since * 10) }

pub fn Spot.as_reported_since(self, since: Tick) -> Spot {
  if @is_recent(since) or not @lying.is_empty() { self } else { Spot { ..self, flags: Set() } }
}

pub fn time_at(minute: Int) -> Text {
  "2026-05-04 {(minute / 60).zero_pad(2)}:{(minute % 60).zero_pad(2)}"
}

fn Work.row(self) -> Text {
  "{time_at(@tick * 10)},{@job.verb.name},{@corners.area()},{@job.material}"
}

pub fn rows_of(log: [Work]) -> Text { log.map(work => work.row()).join("\n") }

pub fn in_one_cell(jobs: [(Tick, Job)]) -> List<Work> {
  corners = Corners { columns: (0, 0), rows: (0, 0) }
  jobs.map(((tick, job)) => Work { tick, job, corners })
}

fn expect_same(dossier: Dossier, spot: Spot) {
  lines = dossier.history.map(entry => entry.line)
  expect lines == spot.done.map(event => event.line)

  paired = dossier.contacts.filter_map(contact => {
    removal = try contact.removal
    (lines[contact.step], lines[removal.step], removal.contact_time / 1m)
  })

  expect Set.of(paired) == spot.contacts and paired.size == spot.contacts.size

  flags = dossier.findings.map(finding => (lines[finding.step], Flag.of(finding.problem)))
  expect Set.of(flags) == spot.flags
  expect Set.of(dossier.findings).size == dossier.findings.size
}

fn flag_strays(edit spots: [Spot]) {
  useful_removals = spots.flat_map(spot => spot.contacts.map(contact => contact.1))
  for edit spot in spots {
    for event in copy spot.done {
      if event.job.verb == :remove and not useful_removals.has(event.line) {
        spot.flag(event, :stray_removal)
      }
    }
  }
}

pub fn Spot.strays(self) -> List<Event> {
  @done.filter(event => @flags.has((event.line, :stray_removal)))
}

// Returns what became of each of `wall_cells()`.
pub fn replay_wall(log: [Work]) -> List<Spot> {
  var spots = wall_cells().map(cell => replay(log, cell))
  flag_strays(edit spots)
  spots
}

// Returns each of `wall_cells()` as it is at the last tick.
pub fn replay_wall_up_to(log: [Work], last: Tick) -> List<Spot> {
  var spots = wall_cells().map(cell => replay_up_to(log, cell, last))
  flag_strays(edit spots)
  spots
}

fn expect_as_modeled(log: [Work]) {
  dossiers = survey.examine(entries_of(rows_of(log)))
  spots = replay_wall(log)
  for at, cell in wall_cells() {
    holders = dossiers.filter(dossier => dossier.region.has(cell))
    expect holders.size == if spots[at].done.is_empty() { 0 } else { 1 }
    for dossier in holders { expect_same(dossier, spots[at]) }
  }
}

test "every cell has the history, the contacts and the flags that the model gives it" (
  log: List<Work>,
) {
  expect_as_modeled(log)
}

test "compresses that pile up in one place come off as the model says" (jobs: List<(Tick, Job)>) {
  expect_as_modeled(in_one_cell(jobs))
}
