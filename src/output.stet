// What the report and the work list both use to word and print their lines.
import io
import unicode
import unicode/wrapping
import ./grid { Area }

// Wraps `text` into a column on the right of its heading.
pub fn hanging(heading: Str, text: Str, width: Int) -> Text {
  indent = unicode.display_width(heading)
  rows = wrapping.at_spaces(text, F64(width - indent), word => F64(word.size))
  heading + rows.join("\n" + " ".repeat(indent))
}

// `with_noun` won't do. It takes an Int, which a count of cells can exceed, and it adds commas.
pub fn cells_text(count: i128) -> Text {
  if count == 1 { "1 cell" } else { "{count} cells" }
}

pub fn with_outline(title: Str, outline: [Area], width: Int) -> Text {
  hanging(title, outline.map(area => area.name()).join(", "), width)
}

pub spec fn page_of(lines: [Text]) -> [u8] { lines.flat_map(line => "{line}\n".bytes) }

pub fn print_lines(lines: [Text]) {
  claim if succeeds { io.printed() == page_of(lines) }

  io.with_stdout(add => for line in lines { add("{line}\n") })
}
