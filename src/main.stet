// patches LOG --limits FILE
//
// The command itself. It reads the two files and prints the report, and nothing else uses a port.
import cli
import io
import printf
import ./grid { Area }
import ./limits
import ./report
import ./sheet { BadSheet }
import ./survey
import ./work_log

type Width = Int where it >= 1

// Turns a fresco conservators' work log into a history for every patch of the wall.
// Exits with 1 if anything is flagged, and with 2 if a file can't be understood.
data Options {
  log: cli.File,  // CSV: time, action (apply, remove, rinse or coat), area, material, note
  // CSV: material, kind, max_contact, rinse_within, drying_time, max_applications
  limits: cli.File,
  all: Bool,           // print the histories of regions that aren't flagged too
  at: Area?,           // print only the histories in this cell or area, such as D4 or D4:F9
  width: Width = 100,  // the width of the page, in characters
}

Options is cli.Cli {
  log as "LOG",
  limits as "-l --limits FILE",
  all as "-a --all",
  at as "--at AREA",
  width as "-w --width"
}

table Outcome | exit_code: u8 {
  clear       | 0
  flagged     | 1
  bad_input   | 2
  lost_output | 3
}

data BadInput { messages: List<Text> }

fn load<T: Owned>(file: cli.File, parse: fn(Str) -> T fails BadSheet) -> T {
  text = io.read_text(file.path()) catch e { fail BadInput { messages: ["{e.unquoted()}"] } }
  parse(text) catch bad {
    fail BadInput {
      messages: bad.mistakes.map(mistake => "{file.text()}:{mistake.line}: {mistake.message}"),
    }
  }
}

fn run(options: Options) -> Outcome {
  lab = load(options.limits, text => limits.parse(text))
  entries = load(options.log, text => work_log.parse(text, lab))
  var dossiers = survey.examine(entries)
  if options.at is some(area) {
    dossiers.retain(dossier => dossier.region.reaches(area))
    io.with_stdout(add => report.write_area(dossiers, area, options.width, line => add("{line}\n")))
  } else {
    layout = report.Layout { width: options.width, shows_all: options.all }
    io.with_stdout(add => report.write_wall(dossiers, layout, line => add("{line}\n")))
  }

  if dossiers.any(dossier => dossier.is_flagged()) { :flagged } else { :clear }
}

fn complain(message: Str) {
  io.print_error("patches: {printf.replace_control_chars(message)}")
}

fn main() -> u8 {
  options = cli.read<Options>("patches", reject_repeats: true) catch e { return cli.report(e) }
  outcome = run(options) catch failure {
    match failure {
      BadInput(bad) => {
        for message in bad.messages { complain(message) }
        :bad_input
      }
      io.Error(error) => {
        complain("the report is incomplete: {error}")
        :lost_output
      }
    }
  }

  outcome.exit_code
}
