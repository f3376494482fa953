// Puts a region's history and its findings into words.
import printf
import ./findings { Breach, Finding, Problem }
import ./survey { Dossier }
import ./work_log { Entry }

// The headings under which problems are reported, with the most urgent first.
pub table Flag  | title: Str {
  no_removal    | "no removal"
  long_contact  | "long contact"
  missed_rinse  | "missed rinse"
  treated_twice | "treated twice"
  too_soon      | "too soon"
  stray_removal | "stray removal"
}

pub fn Flag.of(problem: Problem) -> Flag {
  match problem {
    :not_removed => :no_removal
    :long_contact(_) => :long_contact
    :never_rinsed | :rinsed_late(_) | :coated_unrinsed(_) => :missed_rinse
    :repeated(_) | :laid_over_compress(_) => :treated_twice
    :coated_over_compress(_) | :too_soon(_, _) => :too_soon
    :stray_removal => :stray_removal
  }
}

const time_units: [(Duration, Str); 3] = [(24h, "d"), (1h, "h"), (1m, "m")]

// Nothing is rounded, or a time just past its limit would look equal to it.
fn duration_text(duration: Duration) -> Text {
  var rest = duration, parts = List<Text>()
  for (unit, symbol) in time_units {
    count = rest / unit
    if count > 0 { parts.push("{count}{symbol}") }
    rest -= unit * count
  }

  if rest != 0s { parts.push("{rest}") }
  if parts.is_empty() { "0m" } else { parts.join(" ") }
}

fn against_limit(breach: Breach) -> Text {
  "{duration_text(breach.actual)}, and the limit is {duration_text(breach.limit)}"
}

fn explain(problem: Problem, history: [Entry]) -> Text {
  match problem {
    :not_removed => "none is recorded here, so the contact time is unknown"
    :long_contact(breach) => "on for {against_limit(breach)}"
    :never_rinsed => "no rinse reached the wall here after its removal"
    :rinsed_late(breach) => "left unrinsed for {against_limit(breach)}"
    :coated_unrinsed(coat) => "still unrinsed when the coat of line {history[coat].line} went on"
    :repeated(repeat) => "applied {repeat.count} times, and the limit is {repeat.limit}"
    :laid_over_compress(under) | :coated_over_compress(under) =>
      "the compress of line {history[under].line} hadn't been removed"
    :too_soon(wet, breach) =>
      "dried for {duration_text(breach.actual)} after line {history[wet].line}, "
        + "and needed {duration_text(breach.limit)}"
    :stray_removal => "it matches no compress anywhere in its area"
  }
}

fn describe_removal(dossier: Dossier, step: Size) -> Text {
  lifted = dossier.contacts.filter_map(contact => {
    removal = try contact.removal
    if removal.step != step { return none }
    line = dossier.history[contact.step].line
    "{contact.compress.name} of line {line} after {duration_text(removal.contact_time)}"
  })

  if lifted.is_empty() { "remove (lifts nothing here)" } else { "remove {lifted.join(", and ")}" }
}

fn describe_step(dossier: Dossier, step: Size) -> Text {
  entry = dossier.history[step]
  var words = match entry.action {
    :apply(compress) => "apply {compress.name}"
    :remove(_) => describe_removal(dossier, step)
    :rinse(rinse) => "rinse with {rinse.name}"
    :coat(coat) => "coat with {coat.name}"
  }

  if entry.note is some(note) { words.add(" [{note.words().list().join(" ")}]") }
  printf.replace_control_chars(words)
}

fn line_number_width(history: [Entry]) -> Size {
  last_line = history.map(entry => entry.line).max() else panic("a region has a history")
  "{last_line}".size
}

fn step_line(dossier: Dossier, step: Size, number_width: Size) -> Text {
  entry = dossier.history[step]
  number = "{entry.line}".pad_start(number_width)
  "  line {number}  {entry.written_time}  {describe_step(dossier, step)}"
}

fn finding_line(finding: Finding, history: [Entry]) -> Text {
  "    ! {Flag.of(finding.problem).title}: {explain(finding.problem, history)}"
}

// Returns a line for each step, with a line below it for each of its problems.
pub fn lines(dossier: Dossier) -> List<Text> {
  claim every step in 0..dossier.history.size {
    result.has(step_line(dossier, step, line_number_width(dossier.history)))
  }

  claim every finding in dossier.findings {
    if finding.step < dossier.history.size { result.has(finding_line(finding, dossier.history)) }
  }

  number_width = line_number_width(dossier.history)
  findings_by_step = dossier.findings.group_by(finding => finding.step)
  var told = List<Text>()
  for step in 0..dossier.history.size {
    invariant every done in 0..step { told.has(step_line(dossier, done, number_width)) }
    invariant every finding in dossier.findings {
      if finding.step < step { told.has(finding_line(finding, dossier.history)) }
    }

    told.push(step_line(dossier, step, number_width))
    found = findings_by_step.get(step) else continue
    prove every finding in dossier.findings {
      if finding.step == step { found.has(finding) }
    }

    told += found.map(finding => finding_line(finding, dossier.history))
  }

  told
}
