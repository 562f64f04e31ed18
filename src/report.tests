import random
import ./events { Action }
import ./fixtures { hour, ladder }
import ./money { Naira }

// Builds the text from a Moment's own, which is in UTC but is right for any year.
fn expect_lagos_time(moment: Moment) {
  (to_the_second, some(rest)) = "{moment + 1h}".cut('.') else panic("it always has a fraction")
  fraction = "0.{rest.trim_suffix("Z")}".without_trailing_zeros()
  expect lagos_time(moment) == "{to_the_second}{fraction[1..]}+01:00"
}

test "a time in any year is printed as a clock in Lagos shows it" (seed: u64) {
  var rng = random.new(seed)
  unit = each(1h, 1s, 1ms, 1us)
  span = 20_000 * 365 * 24h
  expect_lagos_time(Moment.from_ms(time.min_millis) + rng.below(span / unit) * unit)
}

test "each hour around the end of the year 9999 is printed as a clock in Lagos shows it" {
  expect_lagos_time(Moment.from_ms(time.max_millis + 1) + each(-2..3) * 1h - each(0us, 1us))
}

// Two riders hand in too much or too little, and the hubs find anything up to the slip's amount.
// Receipts share the slips' ids, and some events are mistakes.
fn random_hand_ins(seed: u64) -> List<Event> {
  var rng = random.new(seed), log = List<Event>()
  for nth in 0..8 {
    rider = "rider {rng.below(2)}"
    slip = "{rng.below(12)}"
    amount = rng.below(20)
    actions: List<Action> = [
      :pickup("{nth}", Naira(rng.below(12))),
      :delivery("{nth}"),
      :deposit(slip, Naira(amount)),
      :count(slip, Naira(rng.below(amount + 2))),
      :repayment(slip, Naira(rng.below(8))),
      :recount(slip, Naira(rng.below(amount + 2))),
      :waiver(slip),
      :recount(slip, Naira(rng.below(amount + 2))),
    ]
    var now = nth
    for action in actions {
      now += rng.below(3)
      log.push(Event { at: hour(now), rider, action })
    }
  }

  log
}

// Adds up the repayments and each slip's latest figure.
fn cash_at_hubs(replay: Replay, log: [Event]) -> Naira {
  var slips = Map<Text, Naira>(), repaid: Naira = 0
  for index, event in log {
    if event.at > replay.until or replay.rejected.any(each => each.index == index) { continue }
    match event.action {
      :deposit(slip, amount) | :count(slip, amount) | :recount(slip, amount) => slips[slip] = amount
      :repayment(_, amount) => repaid += amount
      else => {}
    }
  }

  slips.values().sum() + repaid
}

test "the surplus that's reported is just the hubs' cash beyond the books" (seed: u64) {
  log = random_hand_ins(seed).sorted_by(event => event.at)
  for now in 0..24 by 4 {
    replay = Replay.of(ladder(), log, hour(now))
    lines = company(replay, log).lines().filter(line => line.starts_with("Surplus"))

    // A line's last amount is what someone might refund.
    surplus = lines.sum(line => {
      kobo = (line.split_text("₦").last() else "").cut(' ').0.replace(".", "")
      Naira.units(kobo.to_int() else panic("the line has an amount"))
    })

    books = replay.ledger.books()
    expect books.confirmed + books.awaiting + surplus == cash_at_hubs(replay, log)
  }
}
