// Gathers the regions' needs into the items of a work list.
import ./grid { Area }
import ./limits { Coat }
import ./needs { Need }
import ./regions
import ./survey { Dossier }
import ./times { Second }
import ./work_log { Entry }

// One need, and all the cells that have it.
pub data Item { need: Need, outline: List<Area> }

fn order_in_section(need: Need) -> (Int, Int) {
  match need {
    :remove(chore) | :rinse(chore) => (chore.deadline, chore.line)
    :coat(_, :now) => (0, 0)
    :coat(_, :from(dry)) => (1, dry)
    :coat(_, :after_chores) => (2, 0)
    :coat(_, :no_more) => (3, 0)
    :coat(_, :untreated) => (4, 0)
  }
}

fn treated_items(wall: [Dossier], coats: [Coat], now: Second, area: Area?) -> List<Item> {
  proved require every dossier in wall { dossier.is_judged() }

  var groups = Map<Need, List<Area>>()
  for dossier in wall {
    patches = dossier.region.patches_in(area)
    if patches.is_empty() { continue }
    for need in needs.of(dossier, coats, now) { groups.get_or_insert(need, []).extend(patches) }
  }

  groups.map((need, patches) => Item { need, outline: regions.outline_of(patches) })
}

fn untreated_items(entries: [Entry], coats: [Coat], area: Area) -> List<Item> {
  outline = regions.outline_without(area, entries.map(entry => entry.area))
  if outline.is_empty() { return [] }
  coats.map(coat => Item { need: :coat(coat, :untreated), outline })
}

// Lists what these entries leave to be done in one area, or else on the whole wall.
pub fn draw_up(entries: [Entry], coats: [Coat], now: Second, area: Area?) -> List<Item> {
  proved require work_log.is_in_order(entries)

  var items = treated_items(survey.examine(entries), coats, now, area)
  if area is some(bounds) { items += untreated_items(entries, coats, bounds) }
  items.sort_by(item => order_in_section(item.need))
  items
}
