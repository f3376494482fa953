// These tests go by `quick_limits`, in helpers.tests.
import ./helpers { day_of }
import ./limits

fn problems(rows: [Str]) -> List<Problem> {
  history = day_of(rows)
  judge(history, contacts.pair(history)).map(finding => finding.problem)
}

// The problems when these rows follow a compress that was removed at 09:20, just in time.
fn problems_after_salt(rows: [Str]) -> List<Problem> {
  problems(["09:00,apply,A1,salt", "09:20,remove,A1"] + rows)
}

test "limits may be met exactly" { expect problems_after_salt(["09:50,rinse,A1"]) == [] }

test "a compress with no removal is flagged for that alone" {
  expect problems(["09:00,apply,A1,salt", "18:00,rinse,A1"]) == [:not_removed]
}

test "a second too much contact is flagged" {
  expect problems(["09:00,apply,A1,pulp", "10:00:01,remove,A1"])
    == [:long_contact(Breach { actual: 1h + 1s, limit: 1h })]
}

test "a rinse has to come in time, and before any coat" {
  expect problems_after_salt([]) == [:never_rinsed]
  expect problems_after_salt(["09:51,rinse,A1"])
    == [:rinsed_late(Breach { actual: 31m, limit: 30m })]
  expect problems_after_salt(["13:00,coat,A1,lime", "18:00,rinse,A1"]) == [:coated_unrinsed(2)]
}

test "a rinse doesn't count while a compress is on" {
  expect problems_after_salt(["09:10,rinse,A1"]) == [:never_rinsed]
  expect problems_after_salt(["09:22,apply,A1,pulp", "09:25,rinse,A1", "09:40,remove,A1"])
    == [:never_rinsed]
}

test "each material is counted against its own limit" {
  twice = ["09:00,apply,A1,pulp", "09:10,remove,A1", "09:20,apply,A1,pulp", "09:30,remove,A1"]
  expect problems(twice) == []
  expect problems(twice[..] + ["09:40,apply,A1,salt", "09:50,remove,A1", "09:55,rinse,A1"]) == []
  expect problems(twice[..] + ["09:40,apply,A1,pulp", "09:50,remove,A1"])
    == [:repeated(Repeat { count: 3, limit: 2 })]
  expect problems(["09:00,coat,A1,silicate", "12:00,coat,A1,silicate"])
    == [:repeated(Repeat { count: 2, limit: 1 })]
}

test "overlapping compresses are flagged even where two are allowed" {
  expect problems(["09:00,apply,A1,pulp", "09:10,apply,A1,pulp", "09:30,remove,A1"])
    == [:laid_over_compress(0)]
}

test "a coat over a compress that's still on is given no drying time" {
  expect problems(["09:00,apply,A1,pulp", "23:00,coat,A1,lime"])
    == [:not_removed, :coated_over_compress(0)]
}

test "drying is counted from the removal, and a rinse doesn't shorten it" {
  expect problems_after_salt(["09:30,rinse,A1", "12:20,coat,A1,lime"]) == []
  expect problems_after_salt(["09:30,rinse,A1", "12:19,coat,A1,lime"])
    == [:too_soon(1, Breach { actual: 179m, limit: 3h })]
}

test "a coat waits for every earlier coat, and the slowest is named" {
  expect problems(["09:00,coat,A1,lime", "10:00,coat,A1,silicate", "10:10,coat,A1,lime"]) == [
    :too_soon(0, Breach { actual: 1h, limit: 4h }),
    :too_soon(0, Breach { actual: 70m, limit: 4h }),
  ]
}

test "a fresh coat mustn't be wetted" {
  expect problems(["09:00,coat,A1,lime", "10:00,rinse,A1"])
    == [:too_soon(0, Breach { actual: 1h, limit: 4h })]
}

test "a removal that lifts nothing doesn't wet the wall" {
  expect problems(["09:00,remove,A1", "09:01,coat,A1,lime"]) == []
}

test "the slowest is named even if it dries after the last date that can be held" {
  lab = limits.parse("material,kind,drying_time\na,coat,8000000d\nb,coat,9000000d\nwater,rinse,1h")
  rows = ["coat,A1,a", "coat,A1,b", "rinse,A1"].map(row => "2026-05-04 09:00,{row}")
  history = work_log.parse(helpers.log_of(rows.join("\n")), lab).entries
  expect judge(history, []).last()?.problem
    == :too_soon(1, Breach { actual: 0s, limit: 24h * 9_000_000 })
}
