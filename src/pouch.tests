import ./fixtures { hour }

fn pouch_of(entries: [(Str, Amount, Int)]) -> Pouch {
  var pouch = Pouch.new()
  for (parcel, amount, due_hour) in entries {
    pouch.add(Collection { parcel, amount, collected_at: hour(0), due: hour(due_hour) })
  }

  pouch
}

test "cash is overdue only after its deadline" {
  pouch = pouch_of([("a", 10, 4), ("b", 20, 5)])
  expect not pouch.has_overdue(hour(4)) and pouch.overdue(hour(4)) == 0
  expect pouch.has_overdue(hour(4) + 1us) and pouch.overdue(hour(4) + 1us) == 10
  expect pouch.overdue(hour(6)) == 30
}

test "a hand-in pays what's due soonest, and the rest keeps its age" {
  var pouch = pouch_of([("a", 10, 8), ("b", 20, 4), ("c", 30, 4)])
  expect pouch.hand_in(25, hour(1)) == 25
  expect pouch.collections.map(cash => "{cash.parcel} {cash.amount}") == ["c 25.00", "a 10.00"]
  expect pouch.collections[0].age(hour(3)) == 3h
}

test "overdue cash is paid first, and isn't on time" {
  var pouch = pouch_of([("a", 10, 4), ("b", 20, 8)])
  expect pouch.hand_in(4, hour(5)) == 0
  expect pouch.hand_in(26, hour(5)) == 20
  expect pouch.collections.is_empty()
}

test "a prepaid parcel never falls overdue" {
  expect not pouch_of([("a", 0, 4)]).has_overdue(hour(100))
}
