import ./findings { Breach, Problem }
import ./grid { Cell }
import ./helpers { day_of }

fn dossier_at(rows: [Str], name: Str) -> Dossier {
  cell = Cell.parse(name) else panic("a test's cell is valid")
  dossiers = examine(day_of(rows))
  dossiers.first_where(dossier => dossier.region.has(cell)) else panic("the cell was treated")
}

fn Dossier.problems(self) -> List<Problem> { @findings.map(finding => finding.problem) }

fn Dossier.contact_times(self) -> List<Duration?> {
  @contacts.map(contact => contact.removal?.contact_time)
}

test "a partial removal ends contact only where it reaches" {
  rows = ["09:00,apply,A1:C1,pulp", "09:30,remove,A1", "10:30,remove,A1:B1"]
  (early, late, missed) = (dossier_at(rows, "A1"), dossier_at(rows, "B1"), dossier_at(rows, "C1"))
  expect early.contact_times() == [30m] and early.problems() == []
  expect late.contact_times() == [90m]
  expect late.problems() == [:long_contact(Breach { actual: 90m, limit: 1h })]
  expect missed.contact_times() == [none] and missed.problems() == [:not_removed]
}

test "a removal is stray only if it lifts nothing anywhere" {
  rows = ["09:00,apply,A1,pulp", "09:30,remove,A1:B1", "09:40,remove,D1"]
  expect dossier_at(rows, "B1").problems() == []
  expect dossier_at(rows, "D1").problems() == [:stray_removal]
}

test "a rough removal ends a forgotten compress only where it lifts no newer one" {
  rows = ["09:00,apply,A1:B1,pulp", "15:00,apply,B1,pulp", "15:30,remove,A1:B1"]
  expect dossier_at(rows, "A1").contact_times() == [390m]
  expect dossier_at(rows, "B1").contact_times() == [none, 30m]
}
