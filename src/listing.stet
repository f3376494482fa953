// Has a work list drawn up, and puts it into words.
import io
import printf
import ./grid { Area }
import ./limits { Coat }
import ./needs { Chore, Need }
import ./output
import ./times { GivenTime }
import ./work_list { Item }
import ./work_log { Entry }

// What a list is printed with, apart from its items.
data Page { now: GivenTime, left_out: Int, width: Int }

type Section = remove | rinse | check | coat(Coat)

fn Section.of(need: Need) -> Section {
  match need {
    :remove(_) => :remove
    :rinse(_) => :rinse
    :check(_) => :check
    :coat(coat, _) => :coat(coat)
  }
}

fn Section.title(self) -> Text {
  match self {
    :remove => "Remove"
    :rinse => "Rinse"
    :check => "Check"
    :coat(coat) => "Coat with {printf.replace_control_chars(coat.name)}"
  }
}

fn describe_chore(chore: Chore, now: GivenTime) -> Text {
  opening = if now.moment.seconds() > chore.deadline { "! was due" } else { "  by" }
  material = printf.replace_control_chars(chore.material)
  "{opening} {now.format(chore.deadline)}, {material} of line {chore.line}"
}

fn describe(need: Need, now: GivenTime) -> Text {
  match need {
    :remove(chore) | :rinse(chore) => describe_chore(chore, now)
    :check(stray) => "! removal of line {stray.line} lifts nothing"
    :coat(_, :now) => "  now"
    :coat(_, :from(dry)) => "  from {now.format(dry)}"
    :coat(_, :after_work) => "  after the work above"
    :coat(_, :no_more) => "  no more"
    :coat(_, :untreated) => "  untreated"
  }
}

fn with_cells(words: Str, outline: [Area], width: Int) -> Text {
  cells = output.cells_text(outline.sum(area => area.cell_count()))
  output.with_outline("{words} ({cells}): ", outline, width)
}

fn item_line(item: Item, page: Page) -> Text {
  with_cells(describe(item.need, page.now), item.outline, page.width)
}

fn blocked_line(item: Item, page: Page) -> Text {
  with_cells("    remove first", item.blocked, page.width)
}

fn item_lines(item: Item, page: Page) -> List<Text> {
  claim result.has(item_line(item, page))
  claim if item.blocked.size > 0 { result.has(blocked_line(item, page)) }

  if item.blocked.is_empty() { return [item_line(item, page)] }
  [item_line(item, page), blocked_line(item, page)]
}

fn section_lines(section: Section, items: [Item], page: Page) -> List<Text> {
  claim every item in items {
    if Section.of(item.need) == section {
      every line in item_lines(item, page) { result.has(line) }
    }
  }

  listed =
    items.filter(item => Section.of(item.need) == section).flat_map(item => item_lines(item, page))
  heading: List<Text> = ["", section.title()]
  heading + if listed.is_empty() { ["  nothing"] } else { listed }
}

fn print_section(section: Section, items: [Item], page: Page) {
  claim if succeeds {
    io.printed() == output.page_of(section_lines(section, items, page))
  }

  output.print_lines(section_lines(section, items, page))
}

fn headline(page: Page) -> Text {
  "At {page.now.format(page.now.moment.seconds())}. Later lines left out: {page.left_out}."
}

// Check is for mistakes in the log, so it's the one section that's there only if it has items.
fn sections(items: [Item], coats: [Coat]) -> List<Section> {
  claim result.has(:remove) and result.has(:rinse)
  claim result.has(:check) == items.any(item => item.need is :check(_))
  claim every coat in coats { result.has(:coat(coat)) }

  var work: List<Section> = [:remove, :rinse]
  if items.any(item => item.need is :check(_)) { work.push(:check) }
  work + coats.map(coat => Section.coat(coat))
}

fn print_items(items: [Item], coats: [Coat], page: Page) {
  claim if succeeds {
    every section in sections(items, coats) { print_section(section, items, page) returned _ }
  }

  output.print_lines([headline(page)])
  for section in sections(items, coats) { print_section(section, items, page) }
}

// Returns true if the list has anything to remove, rinse or check.
pub fn print(entries: [Entry], coats: [Coat], now: GivenTime, area: Area?, width: Int) -> Bool {
  proved require work_log.is_in_order(entries)

  // The list is drawn up from just the lines up to that time, as it was asked for.
  claim before work_list.draw_up(done, listed_coats, second, listed_area) {
    done == entries.filter(entry => entry.time <= now.moment)
      and second == now.moment.seconds()
      and listed_coats == coats
      and listed_area == area
  }

  // It's printed, and the result goes by its items.
  claim if succeeds {
    last work_list.draw_up returned items
      and print_items(items: items, coats: coats) returned _
      and result == items.any(item => item.need is not :coat(_, _))
  }

  done = work_log.up_to(entries, now.moment)
  items = work_list.draw_up(done, coats, now.moment.seconds(), area)
  print_items(items, coats, Page { now, left_out: entries.size - done.size, width })
  items.any(item => item.need.is_work())
}
