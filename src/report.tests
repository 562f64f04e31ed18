import random

// Builds the text from a Moment's own, which is in UTC but is right for any year.
fn expect_lagos_time(moment: Moment) {
  (to_the_second, some(rest)) = "{moment + 1h}".cut('.') else panic("it always has a fraction")
  fraction = "0.{rest.trim_suffix("Z")}".without_trailing_zeros()
  expect lagos_time(moment) == "{to_the_second}{fraction[1..]}+01:00"
}

test "a time in any year is printed as a clock in Lagos shows it" (seed: u64) {
  var rng = random.new(seed)
  unit = each(1h, 1s, 1ms, 1us)
  span = 20_000 * 365 * 24h
  expect_lagos_time(Moment.from_ms(time.min_millis) + rng.below(span / unit) * unit)
}

test "so is each hour around the end of the year 9999" {
  expect_lagos_time(Moment.from_ms(time.max_millis + 1) + each(-2..3) * 1h - each(0us, 1us))
}
