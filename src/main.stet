// patches LOG --limits FILE
//
// The command itself. It reads the two files, has the report or the work list printed, and chooses
// the exit code.
import cli
import io
import ./grid { Area, Cell }
import ./input { BadInput }
import ./limits { Coat }
import ./listing { Page }
import ./recent
import ./report
import ./survey { Dossier }
import ./times { GivenTime }
import ./work_list
import ./work_log { WorkLog }

type Width = Int where it >= 1

// Turns a fresco conservators' work log into a history for every patch of the wall.
// Exits with 1 if anything is flagged (or with --now, has to be removed, rinsed or checked), and
// with 2 if a file can't be understood.
data Options {
  log: cli.File,  // CSV: time, action (apply, remove, rinse or coat), area, material, note
  // CSV: material, kind, max_contact, rinse_within, drying_time, max_applications
  limits: cli.File,
  all: Bool,   // print the histories of regions that aren't flagged too
  at: Area?,   // print only the histories or work in this cell or area, such as D4 or D4:F9
  now: Text?,  // in place of the report, list the work to do at this time
  // report just the regions with work at this time or later, or with a compress never removed
  since: Text?,
  width: Width = 100,  // the width of the page, in characters
}
  where not all or now is none, "--all can't be used with --now",
    since is none or now is none, "--since can't be used with --now",
    since is none or at is none, "--since can't be used with --at"

Options is cli.Cli {
  log as "LOG",
  limits as "-l --limits FILE",
  all as "-a --all",
  at as "--at AREA",
  now as "--now TIME",
  since as "--since TIME",
  width as "-w --width"
}

table Outcome | exit_code: u8 {
  clear       | 0
  flagged     | 1
  bad_input   | 2
  lost_output | 3
}

// The region has a cell in the part of the wall that was asked about.
spec fn is_asked_about(dossier: Dossier, options: Options) -> Bool {
  area = options.at else return true
  any cell: Cell { dossier.region.has(cell) and area.has(cell) }
}

spec fn has_finding(dossier: Dossier, since: GivenTime?) -> Bool {
  dossier.findings.size > 0
    and if since is some(start) { recent.keeps_flags(dossier, start.moment) }
}

spec fn needs_history(dossier: Dossier, since: GivenTime?, options: Options) -> Bool {
  is_recent = if since is some(start) { recent.has_line_since(dossier, start.moment) } else { true }
  is_asked_about(dossier, options)
    and (has_finding(dossier, since) or (options.all and is_recent) or options.at is not none)
}

fn present(take wall: List<Dossier>, since: GivenTime?, options: Options) -> Outcome {
  proved require since is none or options.at is none

  // The exit code says whether the part that was asked about has a finding that isn't left out.
  spec is_flagged = any dossier in old wall {
    is_asked_about(dossier, options) and has_finding(dossier, since)
  }

  claim if succeeds {
    result.exit_code == if is_flagged { 1 } else { 0 }
  }

  // The summary is printed, and so is the history of each region that should have one.
  claim if succeeds and options.at is none and since is none {
    report.print_summary(dossiers: old wall) returned _
  }

  claim if succeeds {
    every dossier in old wall {
      if needs_history(dossier, since, options) { report.print_region(dossier: dossier) returned _ }
    }
  }

  // With --since, the summary is without the old flags, and their regions are counted.
  claim if since is none { report.print_since never called }
  claim if succeeds and since is some(start) {
    report.print_since(start, recent.left_out_of(old wall, start.moment)) returned _
      and report.print_summary(
        dossiers: (old wall).map(dossier => recent.as_reported(dossier, start.moment))
      ) returned _
  }

  if options.at is some(area) {
    wall.retain(dossier => dossier.region.reaches(area))
    report.print_area(wall, area, options.width)
  } else {
    if since is some(start) {
      left_out = recent.drop_old_flags(edit wall, start.moment)
      report.print_since(start, left_out)
    }

    layout = report.Layout { width: options.width, shows_all: options.all, since: since?.moment }
    report.print_wall(wall, layout)
  }

  if wall.any(dossier => dossier.is_flagged()) { :flagged } else { :clear }
}

fn list_work(log: WorkLog, coats: [Coat], written_now: Str, options: Options) -> Outcome {
  proved require work_log.is_in_order(log.entries)

  // The list is drawn up from just the lines up to the time that was read, as it was asked for.
  claim before work_list.draw_up(done, listed_coats, second, area) {
    last times.parse_option(text: written_now) returned now
      and done == log.entries.filter(entry => entry.time <= now.moment)
      and second == now.moment.seconds()
      and listed_coats == coats
      and area == options.at
  }

  // It's printed, and the exit code says whether it has anything to remove, rinse or check.
  claim if succeeds {
    last work_list.draw_up returned items
      and listing.print(items: items, coats: coats) returned _
      and result.exit_code == if items.any(item => item.need is not :coat(_, _)) { 1 } else { 0 }
  }

  now = input.read_time("--now", written_now, log.offsets)
  done = work_log.up_to(log.entries, now.moment)
  items = work_list.draw_up(done, coats, now.moment.seconds(), options.at)
  page = Page { now, left_out: log.entries.size - done.size, width: options.width }
  listing.print(items, coats, page)
  if items.any(item => item.need.is_work()) { :flagged } else { :clear }
}

fn run(options: Options) -> Outcome {
  // The log is judged by the limits that were read.
  claim before work_log.parse(_, used) {
    last limits.parse returned loaded and identical(loaded, used)
  }

  // What's presented is the survey of the whole log, as it was asked for.
  claim before survey.examine(entries) {
    options.now is not none or (last work_log.parse returned parsed and parsed.entries == entries)
  }

  claim before present(wall, _, asked) {
    last survey.examine returned surveyed and surveyed == wall and identical(asked, options)
  }

  claim before present(_, since, _) {
    if options.since is some(written) {
      last times.parse_option(text: written) returned start and since == start
    } else {
      since is none
    }
  }

  claim if succeeds and options.now is none { last present returned outcome and outcome == result }

  // With --now, the work list takes the report's place.
  claim before list_work(log, coats, written_now, asked) {
    last work_log.parse returned parsed
      and parsed == log
      and last limits.parse returned lab
      and coats == lab.coats_in_order()
      and options.now == written_now
      and identical(asked, options)
  }

  claim if options.now is none { list_work never called } else { present never called }
  claim if succeeds and options.now is not none {
    last list_work returned outcome and outcome == result
  }

  // A file that's refused gets no report and no list.
  claim if limits.parse failed _ or work_log.parse failed _ {
    fails BadInput and present never called and list_work never called
  }

  lab = input.load(options.limits, text => limits.parse(text))
  log = input.load(options.log, text => work_log.parse(text, lab))
  if options.now is some(written_now) {
    return list_work(log, lab.coats_in_order(), written_now, options)
  }

  since = options.since.map(written => input.read_time("--since", written, log.offsets))
  present(survey.examine(log.entries), since, options)
}

fn main() -> u8 {
  // Only --help or a whole report or list ends with 0 or 1, and a file that's refused ends with 2.
  claim if result <= 1 { cli.read failed _ or run returned _ }
  claim cli.read failed _ or run called
  claim every run(_) returned outcome { result == outcome.exit_code }
  claim result == 2 or not run failed BadInput

  options = cli.read<Options>("patches", reject_repeats: true) catch e { return cli.report(e) }
  outcome = run(options) catch failure {
    match failure {
      BadInput(bad) => {
        for message in bad.messages { input.complain(message) }
        :bad_input
      }
      io.Error(error) => {
        input.complain("the report is incomplete: {error}")
        :lost_output
      }
    }
  }

  outcome.exit_code
}
