import ./fixtures { ladder, three_levels }

test "a level starts at exactly the credit that it needs" {
  policy = ladder()
  expect policy.level(0).name == "new"
  expect policy.level(99.99).name == "new"
  expect policy.level(100).name == "steady"
  expect policy.level(1_000_000).name == "trusted"
}

test "a demotion goes to the start of the level below" {
  expect ladder().demoted(1_000_000) == 100
  expect ladder().demoted(100) == 0
  expect ladder().demoted(99) == 0
}

test "levels that don't make a ladder are rejected" {
  [first, second, _] = three_levels() else panic("there are three")
  expect Policy.new([]) fails :no_levels
  expect Policy.new([second]) fails :first_needs_credit
  expect Policy.new([first, Level { ..second, name: "new" }]) fails :repeated_name("new")
  expect Policy.new([first, Level { ..second, credit_needed: 0 }]) fails :credit_not_rising(
    "steady"
  )
  expect Policy.new([first, Level { ..second, ceiling: 99.99 }]) fails :ceiling_falls("steady")
}

test "a higher level may keep the ceiling, or have a shorter deadline" {
  [first, second, _] = three_levels() else panic("there are three")
  expect Policy.new([first, Level { ..second, ceiling: 100, deadline: 1h }]).levels.size == 2
}

test "a higher level may keep the tolerance, but not lower it" {
  [first, second, _] = three_levels() else panic("there are three")
  lenient = Level { ..first, tolerance: 5 }
  expect Policy.new([lenient, Level { ..second, tolerance: 5 }]).levels.size == 2
  expect Policy.new([lenient, Level { ..second, tolerance: 4.99 }]) fails :tolerance_falls("steady")
}
