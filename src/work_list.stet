// Gathers the regions' needs into the items of a work list.
import ./grid { Area }
import ./limits { Coat }
import ./needs { Need }
import ./regions
import ./survey { Dossier }
import ./times { Second }

// One need, and all the cells that have it.
pub data Item { need: Need, outline: List<Area> }

fn order_in_section(need: Need) -> (Int, Int) {
  match need {
    :remove(chore) | :rinse(chore) => (chore.deadline, chore.line)
    :coat(_, :now) => (0, 0)
    :coat(_, :from(dry)) => (1, dry)
    :coat(_, :after_chores) => (2, 0)
    :coat(_, :no_more) => (3, 0)
  }
}

pub fn draw_up(wall: [Dossier], coats: [Coat], now: Second) -> List<Item> {
  var groups = Map<Need, List<Area>>()
  for dossier in wall {
    for need in needs.of(dossier, coats, now) {
      groups.get_or_insert(need, []).extend(dossier.region.patches)
    }
  }

  var items = groups.map((need, patches) => Item { need, outline: regions.outline_of(patches) })
  items.sort_by(item => order_in_section(item.need))
  items
}
