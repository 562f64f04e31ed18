import ./fixtures { ladder }

test "cash handed in on time raises the ceiling and changes the deadline" {
  trust = Trust.new().credited(60).credited(40)
  expect trust.ceiling(ladder()) == 200 and trust.deadline(ladder()) == 8h
  expect trust.lost_levels(ladder()).is_empty()
}

test "each pause costs one level, however long it lasts" {
  policy = ladder()
  paused = Trust.new().credited(350).reviewed(policy, true)
  expect paused.credit == 100 and paused.deadline(policy) == 8h
  expect paused.reviewed(policy, true) == paused
  expect paused.reviewed(policy, false).reviewed(policy, true).credit == 0
}

test "a shortfall lowers the ceiling, and leaves the deadline alone" {
  trust = Trust.new().credited(300).after_shortfall(ladder(), 0.01)
  expect trust.ceiling(ladder()) == 200 and trust.deadline(ladder()) == 24h
}

test "a false deposit keeps none of the levels that it climbed" {
  expect Trust.new().credited(300).after_shortfall(ladder(), 300).credit == 0
}

test "each lost level says what would restore it" {
  trust = Trust.new().credited(300).after_shortfall(ladder(), 300).credited(30)
  expect trust.lost_levels(ladder()) == [
    Goal { rank: 1, name: "steady", cash_needed: 70 },
    Goal { rank: 2, name: "trusted", cash_needed: 270 },
  ]
}
