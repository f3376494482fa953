import ./helpers { day_of }

fn contact_times(rows: [Str]) -> List<Duration?> {
  pair(day_of(rows)).map(contact => contact.removal?.contact_time)
}

test "contact ends at the first removal" {
  expect contact_times(["09:00,apply,A1,salt", "09:15,remove,A1", "09:40,remove,A1"]) == [15m]
}

test "nothing but a later removal gives a compress a duration" {
  other = each("08:00,remove,A1", "09:00,remove,A1", "10:00,rinse,A1", "10:00,coat,A1,lime")
  expect contact_times([other, "09:00,apply,A1,salt"]) == [none]
}

test "a removal that names a material leaves the others on" {
  expect contact_times(["09:00,apply,A1,salt", "09:05,apply,A1,pulp", "09:15,remove,A1,pulp"])
    == [none, 10m]
}

test "a removal that names no material lifts every compress" {
  expect contact_times(["09:00,apply,A1,salt", "09:05,apply,A1,pulp", "09:15,remove,A1"])
    == [15m, 10m]
}

test "a second compress needs its own removal once the first is off" {
  expect contact_times(["09:00,apply,A1,salt", "09:15,remove,A1", "09:15,apply,A1,salt"])
    == [15m, none]
}
