// Gathers the regions' needs into the items of a work list.
import ./grid { Area, Cell }
import ./limits { Coat }
import ./needs { Chore, Need, Readiness, Stray }
import ./owed
import ./regions
import ./survey { Dossier }
import ./times { Second }
import ./work_log { Entry }

// One need, and all the cells that have it.
pub data Item {
  need: Need,
  outline: List<Area>,
  blocked: List<Area> = [],  // The cells of a rinse where a compress has to come off first.
}

spec fn Item.has(self, cell: Cell) -> Bool { @outline.any(area => area.has(cell)) }

spec fn Item.is_blocked(self, cell: Cell) -> Bool { @blocked.any(area => area.has(cell)) }

spec fn lists(items: [Item], need: Need, cell: Cell) -> Bool {
  any item in items { item.need == need and item.has(cell) }
}

spec fn is_asked_about(cell: Cell, area: Area?) -> Bool { area?.has(cell) else true }

spec fn is_needed_at(cell: Cell, need: Need, wall: [Dossier], coats: [Coat], now: Int) -> Bool {
  any dossier in wall {
    dossier.region.has(cell) and owed.is_need(need, dossier, coats, now)
  }
}

spec fn is_blocked_at(cell: Cell, need: Need, wall: [Dossier], coats: [Coat], now: Int) -> Bool {
  need is :rinse(_) and any dossier in wall {
    dossier.region.has(cell)
      and owed.is_need(need, dossier, coats, now)
      and any chore: Chore { owed.is_need(:remove(chore), dossier, coats, now) }
  }
}

spec fn is_untreated(cell: Cell, entries: [Entry], area: Area?) -> Bool {
  area is some(bounds) and bounds.has(cell) and not entries.any(entry => entry.area.has(cell))
}

spec fn is_stray_at(cell: Cell, stray: Stray, entries: [Entry], wall: [Dossier]) -> Bool {
  any entry in entries {
    survey.is_stray(entry, wall)
      and entry.area.has(cell)
      and entry.time == stray.time
      and entry.line == stray.line
  }
}

spec fn allows_coat(items: [Item], cell: Cell) -> Bool {
  any item in items {
    item.need is :coat(_, :now | :from(_) | :untreated) and item.has(cell)
  }
}

// A coat's section begins with the cells that can be coated soonest.
table rank(readiness: Readiness) -> Int {
  :now        => 1
  :from(_)    => 2
  :after_work => 3
  :no_more    => 4
  :untreated  => 5
}

// Work goes by its time and then by its line, and a coat's items by rank and then by time.
fn order_in_section(need: Need) -> (Int, Int) {
  match need {
    :remove(chore) | :rinse(chore) => (chore.deadline, chore.line)
    :check(stray) => (stray.time.seconds(), stray.line)
    :coat(_, readiness) => (rank(readiness), if readiness is :from(dry) { dry } else { 0 })
  }
}

type PatchesByNeed = Map<Need, List<Area>>

spec fn is_filed(groups: PatchesByNeed, need: Need, cell: Cell) -> Bool {
  groups.get(need) is some(patches) and patches.any(patch => patch.has(cell))
}

fn file_under_needs(edit groups: PatchesByNeed, their_needs: [Need], patches: [Area]) {
  proved require patches.size > 0, every _, filed in groups { filed.size > 0 }
  claim every _, filed in groups { filed.size > 0 }
  claim every need: Need {
    every cell: Cell {
      is_filed(groups, need, cell)
        == (is_filed(old groups, need, cell)
          or (their_needs.has(need) and patches.any(patch => patch.has(cell))))
    }
  }

  for need in their_needs { groups.get_or_insert(need, []).extend(patches) }
}

fn treated_items(wall: [Dossier], coats: [Coat], now: Second, area: Area?) -> List<Item> {
  proved require every dossier in wall { dossier.is_judged() }
  claim every need: Need {
    every cell: Cell {
      lists(result, need, cell)
        == (is_asked_about(cell, area) and is_needed_at(cell, need, wall, coats, now))
    }
  }

  claim every item in result {
    every cell: Cell {
      item.is_blocked(cell)
        == (is_asked_about(cell, area) and is_blocked_at(cell, item.need, wall, coats, now))
    }
  }

  claim every item in result {
    every cell: Cell {
      if item.is_blocked(cell) { item.has(cell) }
    }
  }

  claim every item in result { item.outline.size > 0 }
  claim every need: Need { result.count(item => item.need == need) <= 1 }
  claim every dossier in wall {
    every cell: Cell {
      if dossier.region.has(cell) and is_asked_about(cell, area) {
        owed.has_one_answer_each(coats, dossier, now)
      }
    }
  }

  var groups = PatchesByNeed(), blocked = PatchesByNeed()
  for at, dossier in wall {
    invariant every _, filed in groups { filed.size > 0 }
    invariant every _, filed in blocked { filed.size > 0 }

    invariant every need: Need {
      every cell: Cell {
        is_filed(groups, need, cell)
          == (is_asked_about(cell, area) and is_needed_at(cell, need, wall[..at], coats, now))
      }
    }

    invariant every need: Need {
      every cell: Cell {
        is_filed(blocked, need, cell)
          == (is_asked_about(cell, area) and is_blocked_at(cell, need, wall[..at], coats, now))
      }
    }

    patches = dossier.region.patches_in(area)
    if not patches.is_empty() {
      region_needs = needs.of(dossier, coats, now)
      file_under_needs(edit groups, region_needs, patches)
      file_under_needs(edit blocked, needs.blocked_rinses(region_needs), patches)
    }
  }

  groups.map((need, patches) => Item {
    need,
    outline: regions.outline_of(patches),
    blocked: if blocked.get(need) is some(covered) { regions.outline_of(covered) } else { [] },
  })
}

fn untreated_items(entries: [Entry], coats: [Coat], area: Area) -> List<Item> {
  claim every item in result {
    item.need is :coat(_, :untreated) and item.outline.size > 0 and item.blocked.size == 0
  }

  claim every coat in coats {
    every cell: Cell {
      lists(result, :coat(coat, :untreated), cell) == is_untreated(cell, entries, area)
    }
  }

  claim every item in result {
    every cell: Cell { item.has(cell) == is_untreated(cell, entries, area) }
  }

  outline = regions.outline_without(area, entries.map(entry => entry.area))
  if outline.is_empty() { return [] }
  coats.map(coat => Item { need: :coat(coat, :untreated), outline })
}

spec fn has_one_region_per_cell(wall: [Dossier]) -> Bool {
  every cell: Cell {
    every j in 0..wall.size {
      every i in 0..j { not (wall[i].region.has(cell) and wall[j].region.has(cell)) }
    }
  }
}

// A cell's rinse and its removal are needs of the same region.
proof fn rinse_meets_removal(wall: [Dossier], coats: [Coat], now: Int) {
  require has_one_region_per_cell(wall)
  claim every need: Need {
    every cell: Cell {
      is_blocked_at(cell, need, wall, coats, now)
        == (need is :rinse(_)
          and is_needed_at(cell, need, wall, coats, now)
          and any chore: Chore { is_needed_at(cell, :remove(chore), wall, coats, now) })
    }
  }
}

// The regions' checks come from the stray removals in the log that reached their cells.
proof fn checks_are_strays(entries: [Entry], wall: [Dossier], coats: [Coat], now: Int) {
  require every dossier in wall { dossier.flags_just_strays(wall) }
  require every cell: Cell {
    wall.any(dossier => dossier.region.has(cell)) == entries.any(entry => entry.area.has(cell))
  }

  require every cell: Cell {
    every dossier in wall {
      if dossier.region.has(cell) {
        dossier.history == entries.filter(entry => entry.area.has(cell))
      }
    }
  }

  claim every stray: Stray {
    every cell: Cell {
      is_needed_at(cell, :check(stray), wall, coats, now) == is_stray_at(cell, stray, entries, wall)
    }
  }
}

// Lists what these entries leave to be done in one area, or else on the whole wall.
pub fn draw_up(entries: [Entry], coats: [Coat], now: Second, area: Area?) -> List<Item> {
  proved require work_log.is_in_order(entries)

  // Each need is listed once, at just the cells that have it and were asked about.
  claim before survey.examine(surveyed) { surveyed == entries }
  claim last survey.examine returned wall and every need: Need {
    every cell: Cell {
      if need is not :coat(_, :untreated) {
        lists(result, need, cell)
          == (is_asked_about(cell, area) and is_needed_at(cell, need, wall, coats, now))
      }
    }
  }

  claim every need: Need {
    if need is not :coat(_, :untreated) { result.count(item => item.need == need) <= 1 }
  }

  claim every coat in coats {
    every cell: Cell {
      lists(result, :coat(coat, :untreated), cell) == is_untreated(cell, entries, area)
    }
  }

  claim every item in result { item.outline.size > 0 }

  // Each coat has an answer for every treated cell that was asked about, and never two.
  claim every coat in coats {
    every cell: Cell {
      if is_asked_about(cell, area) and entries.any(entry => entry.area.has(cell)) {
        any answer: Readiness { lists(result, :coat(coat, answer), cell) }
      }
    }
  }

  claim every coat in coats {
    every cell: Cell {
      every answer: Readiness {
        every other: Readiness {
          if lists(result, :coat(coat, answer), cell) and lists(result, :coat(coat, other), cell) {
            answer == other
          }
        }
      }
    }
  }

  // A rinse is blocked at just those of its cells that are also under Remove.
  claim every item in result {
    every cell: Cell {
      item.is_blocked(cell)
        == (item.need is :rinse(_)
          and item.has(cell)
          and any chore: Chore { lists(result, :remove(chore), cell) })
    }
  }

  // Each stray removal is to be checked, at just its cells that were asked about.
  claim last survey.examine returned wall and every stray: Stray {
    every cell: Cell {
      lists(result, :check(stray), cell)
        == (is_asked_about(cell, area) and is_stray_at(cell, stray, entries, wall))
    }
  }

  // A removal that lifts nothing may have ended a compress that wasn't logged, and left the wall
  // wet. So no coat is allowed on any cell that it reached.
  claim last survey.examine returned wall and every entry in entries {
    every cell: Cell {
      if survey.is_stray(entry, wall) and entry.area.has(cell) { not allows_coat(result, cell) }
    }
  }

  dossiers = survey.examine(entries)
  var items = treated_items(dossiers, coats, now, area)
  if area is some(bounds) { items += untreated_items(entries, coats, bounds) }
  items.sort_by(item => order_in_section(item.need))
  proof checks_are_strays(entries, dossiers, coats, now)
  proof rinse_meets_removal(dossiers, coats, now)
  items
}
