// The limits that these tests use are in helpers.tests.
import ./helpers { day_of }

fn problems(rows: [Str]) -> List<Problem> {
  history = day_of(rows)
  judge(history, contacts.pair(history)).map(finding => finding.problem)
}

// The problems when these rows follow a compress that was removed at 09:20, just in time.
fn problems_after_salt(rows: [Str]) -> List<Problem> {
  problems(["09:00,apply,A1,salt", "09:20,remove,A1"] + rows)
}

test "limits may be met exactly" { expect problems_after_salt(["09:50,rinse,A1"]) == [] }

test "a compress with no removal is flagged for that alone" {
  expect problems(["09:00,apply,A1,salt", "18:00,rinse,A1"]) == [:not_removed]
}

test "a second too much contact is flagged" {
  expect problems(["09:00,apply,A1,pulp", "10:00:01,remove,A1"])
    == [:long_contact(Breach { actual: 1h + 1s, limit: 1h })]
}

test "a rinse has to come in time, and before any coat" {
  expect problems_after_salt([]) == [:never_rinsed]
  expect problems_after_salt(["09:51,rinse,A1"])
    == [:rinsed_late(Breach { actual: 31m, limit: 30m })]
  expect problems_after_salt(["13:00,coat,A1,lime", "18:00,rinse,A1"]) == [:coated_unrinsed(2)]
}

test "a rinse doesn't count while a compress is on" {
  expect problems_after_salt(["09:10,rinse,A1"]) == [:never_rinsed]
  expect problems_after_salt(["09:22,apply,A1,pulp", "09:25,rinse,A1", "09:40,remove,A1"])
    == [:never_rinsed]
}
