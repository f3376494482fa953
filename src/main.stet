// patches LOG --limits FILE
//
// The command itself. It reads the two files, has the report or the work list printed, and chooses
// the exit code.
import cli
import io
import ./grid { Area }
import ./input { BadInput }
import ./limits
import ./listing
import ./report
import ./selections { Focus, Selection }
import ./survey
import ./times { Offsets }
import ./work_log

type Width = Int where it >= 1

// Turns a fresco conservators' work log into a history for every patch of the wall.
// Exits with 1 if anything is flagged (or with --now, has to be removed, rinsed or checked), and
// with 2 if a file can't be understood.
data Options {
  log: cli.File,  // CSV: time, action (apply, remove, rinse or coat), area, material, note
  // CSV: material, kind, max_contact, rinse_within, drying_time, max_applications
  limits: cli.File,
  all: Bool,   // print the histories of regions that aren't flagged too
  at: Area?,   // print only the histories or work in this cell or area, such as D4 or D4:F9
  now: Text?,  // in place of the report, list the work to do at this time
  // report just the regions with work at this time or later, or with a compress never removed
  since: Text?,
  width: Width = 100,  // the width of the page, in characters
}
  where not all or now is none, "--all can't be used with --now",
    since is none or now is none, "--since can't be used with --now",
    since is none or at is none, "--since can't be used with --at"

Options is cli.Cli {
  log as "LOG",
  limits as "-l --limits FILE",
  all as "-a --all",
  at as "--at AREA",
  now as "--now TIME",
  since as "--since TIME",
  width as "-w --width"
}

table Outcome | exit_code: u8 {
  clear       | 0
  flagged     | 1
  work_due    | 1
  bad_input   | 2
  lost_output | 3
}

fn focus_of(options: Options, offsets: Offsets) -> Focus {
  if options.since is some(written) { return :since(input.read_time("--since", written, offsets)) }
  if options.at is some(area) { :at(area) } else { :whole_wall }
}

fn run(options: Options) -> Outcome {
  // The log is judged by the limits that were read.
  claim before work_log.parse(_, used) {
    last limits.parse returned loaded and identical(loaded, used)
  }

  // What's reported is the survey of the whole log, as it was asked for.
  claim before survey.examine(entries) {
    options.now is not none or (last work_log.parse returned log and log.entries == entries)
  }

  claim before report.print(wall, selection, width) {
    last survey.examine returned surveyed
      and surveyed == wall
      and selection.shows_all == options.all
      and width == options.width
  }

  claim before report.print(_, selection, _) {
    match (options.since, options.at) {
      (none, none) => selection.focus is :whole_wall
      (none, some(area)) => selection.focus == :at(area)
      (some(written), _) =>
        last times.parse_option(text: written) returned start and selection.focus == :since(start)
    }
  }

  claim if succeeds and options.now is none {
    last report.print returned is_flagged and result.exit_code == Int(is_flagged)
  }

  // With --now, the work list takes the report's place.
  claim before listing.print(entries, coats, now, area, width) {
    last work_log.parse returned log
      and log.entries == entries
      and last limits.parse returned lab
      and coats == lab.coats_in_order()
      and options.now is some(written)
      and last times.parse_option(text: written) returned given
      and given == now
      and area == options.at
      and width == options.width
  }

  claim if options.now is none { listing.print never called } else { report.print never called }
  claim if succeeds and options.now is not none {
    last listing.print returned is_work_due and result.exit_code == Int(is_work_due)
  }

  // A file that's refused gets no report and no list.
  claim if limits.parse failed _ or work_log.parse failed _ {
    fails BadInput and report.print never called and listing.print never called
  }

  lab = input.load(options.limits, text => limits.parse(text))
  log = input.load(options.log, text => work_log.parse(text, lab))
  if options.now is some(written) {
    now = input.read_time("--now", written, log.offsets)
    is_work_due = listing.print(log.entries, lab.coats_in_order(), now, options.at, options.width)
    return if is_work_due { :work_due } else { :clear }
  }

  selection = Selection { focus: focus_of(options, log.offsets), shows_all: options.all }
  is_flagged = report.print(survey.examine(log.entries), selection, options.width)
  if is_flagged { :flagged } else { :clear }
}

fn main() -> u8 {
  // Only --help or a whole report or list ends with 0 or 1, and a file that's refused ends with 2.
  claim if result <= 1 { cli.read failed _ or run returned _ }
  claim cli.read failed _ or run called
  claim every run(_) returned outcome { result == outcome.exit_code }
  claim result == 2 or not run failed BadInput

  options = cli.read<Options>("patches", reject_repeats: true) catch e { return cli.report(e) }
  outcome = run(options) catch failure {
    match failure {
      BadInput(bad) => {
        for message in bad.messages { input.complain(message) }
        :bad_input
      }
      io.Error(error) => {
        input.complain("the report is incomplete: {error}")
        :lost_output
      }
    }
  }

  outcome.exit_code
}
