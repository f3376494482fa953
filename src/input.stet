// Reads the files and the times that the command line gives, and says what's wrong with them.
import cli
import io
import printf
import ./hidden_rows
import ./sheet { BadSheet }
import ./times { GivenTime, Offsets }

pub data BadInput { messages: List<Text> }

pub fn complain(message: Str) {
  io.print_error("patches: {printf.replace_control_chars(message)}")
}

fn warn_of_multiline_rows(file: cli.File, text: Str) {
  lines = hidden_rows.multiline_rows(text)
  if lines.is_empty() { return }
  noun = if lines.size == 1 { "line" } else { "lines" }
  where_from = "{noun} {lines.map(line => "{line}").join(", ")}"
  complain("{file.text()}: a quoted cell runs on from {where_from}, so check that it hides no row")
}

pub fn load<T: Owned>(file: cli.File, parse: fn(Str) -> T fails BadSheet) -> T {
  text = io.read_text(file.path()) catch e { fail BadInput { messages: ["{e.unquoted()}"] } }
  parsed = parse(text) catch bad {
    fail BadInput {
      messages: bad.mistakes.map(mistake => "{file.text()}:{mistake.line}: {mistake.message}"),
    }
  }

  warn_of_multiline_rows(file, text)
  parsed
}

pub fn read_time(option: Str, written: Str, offsets: Offsets) -> GivenTime {
  times.parse_option(written, offsets) catch bad {
    fail BadInput { messages: ["{option}: {bad.message}"] }
  }
}
