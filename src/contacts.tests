import ./helpers { day_of }

fn contact_times(rows: [Str]) -> List<Duration?> {
  pair(day_of(rows)).map(contact => contact.removal?.contact_time)
}

test "contact ends at the first removal" {
  expect contact_times(["09:00,apply,A1,salt", "09:15,remove,A1", "09:40,remove,A1"]) == [15m]
}

test "nothing but a later removal gives a compress a duration" {
  other = each("08:00,remove,A1", "09:00,remove,A1", "10:00,rinse,A1", "10:00,coat,A1,lime")
  expect contact_times([other, "09:00,apply,A1,salt"]) == [none]
}

test "a removal that names a material leaves the others on" {
  expect contact_times(["09:00,apply,A1,salt", "09:05,apply,A1,pulp", "09:15,remove,A1,pulp"])
    == [none, 10m]
}

test "a removal that names no material lifts compresses of any material" {
  expect contact_times(["09:00,apply,A1,salt", "09:05,apply,A1,pulp", "09:15,remove,A1"])
    == [15m, 10m]
}

test "a second compress needs its own removal once the first is off" {
  expect contact_times(["09:00,apply,A1,salt", "09:15,remove,A1", "09:15,apply,A1,salt"])
    == [15m, none]
}

test "a newer compress takes the removal for itself from one second past the limit" {
  expect contact_times(["09:00,apply,A1,salt", "09:20,apply,A1,pulp", "09:30,remove,A1"])
    == [30m, 10m]
  expect contact_times(["09:00,apply,A1,salt", "09:20:01,apply,A1,pulp", "09:30,remove,A1"])
    == [none, 10m - 1s]
}

test "overdue compresses come off one at a time, from the top" {
  pile = ["09:00,apply,A1,salt", "10:00,apply,A1,salt", "11:00,apply,A1,salt"]
  expect contact_times(pile[..] + ["11:10,remove,A1"]) == [none, none, 10m]
  expect contact_times(pile[..] + ["11:10,remove,A1", "11:15,remove,A1"]) == [none, 75m, 10m]
}
