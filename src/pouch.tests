import ./fixtures { hour }

fn pouch_of(entries: [(Str, Amount, Int)]) -> Pouch {
  var pouch = Pouch.new()
  for (parcel, amount, due_hour) in entries {
    pouch.add(Collection { parcel, amount, collected_at: hour(0), due: hour(due_hour) })
  }

  pouch
}

test "cash is overdue only after its deadline" {
  pouch = pouch_of([("a", 10, 4), ("b", 20, 5)])
  expect not pouch.has_overdue(hour(4)) and pouch.overdue(hour(4)) == 0
  expect pouch.has_overdue(hour(4) + 1us) and pouch.overdue(hour(4) + 1us) == 10
  expect pouch.overdue(hour(6)) == 30
}

test "a hand-in pays what's due soonest, and the rest keeps its age" {
  var pouch = pouch_of([("a", 10, 8), ("b", 20, 4), ("c", 30, 4)])
  expect pouch.hand_in(25, hour(1)) == 25
  expect pouch.collections().map(cash => "{cash.parcel} {cash.amount}") == ["c 25.00", "a 10.00"]
  expect pouch.collections()[0].age(hour(3)) == 3h
}

test "overdue cash is paid first, and isn't on time" {
  var pouch = pouch_of([("a", 10, 4), ("b", 20, 8)])
  expect pouch.hand_in(4, hour(5)) == 0
  expect pouch.hand_in(26, hour(5)) == 20
  expect pouch.collections().is_empty()
}

test "a prepaid parcel never falls overdue" {
  expect not pouch_of([("a", 0, 4)]).has_overdue(hour(100))
}

test "postponed cash is paid in the order collected, even if it was all collected at one moment" {
  var pouch = pouch_of([("a", 10, 9), ("b", 10, 8), ("c", 10, 7), ("d", 10, 5), ("e", 10, 4)])
  pouch.postpone(hour(8))
  expect pouch.collections().map(cash => (cash.parcel, cash.due))
    == [("b", hour(8)), ("c", hour(8)), ("d", hour(8)), ("e", hour(8)), ("a", hour(9))]
  expect pouch.hand_in(35, hour(8)) == 35
  expect pouch.collections().map(cash => "{cash.parcel} {cash.amount}") == ["e 5.00", "a 10.00"]
}
