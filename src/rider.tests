import ./fixtures { hour, ladder }
import ./books { Books }

fn Rider.on(edit self, at: Int, action: Action) {
  price = if action is :delivery(id) | :refusal(id) { @account.parcels.get(id) } else { none }
  _ = @apply(ladder(), action, hour(at), price)
}

fn Rider.collect(edit self, at: Int, parcel: Str, price: Amount) {
  @on(at, :pickup(parcel, price))
  @on(at, :delivery(parcel))
}

fn Rider.credit(self, at: Int) -> Amount { @trust_at(ladder(), hour(at)).credit }

// Has just reached the top level, with two slips that are still uncounted.
fn trusted_rider() -> Rider {
  var rider = Rider.new(hour(0))
  rider.collect(0, "first", 100)
  rider.on(0, :deposit("first slip", 100))
  rider.collect(0, "second", 200)
  rider.on(0, :deposit("second slip", 200))
  rider
}

test "cash and undelivered parcels share the ceiling, to the kobo" {
  var rider = Rider.new(hour(0))
  rider.collect(0, "a", 30)
  rider.on(0, :pickup("b", 50))
  expect rider.on(1, :pickup("c", 20.01)) fails :denied(:over_ceiling(80, 100))
  rider.on(1, :pickup("c", 20))
  expect rider.account.to_come == 70
}

test "a rider who carries a parcel is denied it, as a ledger would say" {
  var rider = Rider.new(hour(0))
  rider.on(0, :pickup("a", 10))
  expect rider.on(1, :pickup("a", 10)) fails :denied(:with_a_rider)
}

test "a customer's refusal frees room, and collects nothing" {
  var rider = Rider.new(hour(0))
  rider.on(0, :pickup("a", 100))
  rider.on(1, :refusal("a"))
  expect rider.denial(ladder(), 100, hour(1)) is none
  expect rider.account.books == Books {}
  expect rider.on(2, :delivery("a")) fails :parcel_not_carried
}

test "a deposit frees room and stops the clock, even if it's never counted" {
  var rider = Rider.new(hour(0))
  rider.collect(0, "a", 90)
  rider.on(4, :deposit("s", each(90, 90.01)))
  expect rider.denial(ladder(), 100, hour(100_000)) is none
  expect rider.credit(100_000) == 90
  expect rider.account.books == Books { collected: 90, awaiting: 90 }
}

test "a deposit is accepted however many slips await a count" {
  var rider = Rider.new(hour(0))
  for day in 0..1000 {
    rider.collect(day * 24, "parcel {day}", 10)
    rider.on(day * 24, :deposit("slip {day}", 10))
  }

  expect rider.credit(100_000) == 10_000
  expect rider.account.books == Books { collected: 10_000, awaiting: 10_000 }
}

test "a late rider loses one level, and is paused until all the overdue cash is in" {
  var rider = trusted_rider()
  rider.collect(0, "a", 50)
  rider.on(0, :pickup("b", 20))
  expect rider.credit(24) == 300 and rider.credit(25) == 100
  expect rider.on(25, :pickup("c", 0)) fails :denied(:paused(50))
  rider.on(26, :delivery("b"))
  rider.on(27, :deposit("s", 49))
  expect rider.on(27, :pickup("c", 1)) fails :denied(:paused(1))
  rider.on(28, :deposit("t", 21))
  rider.on(28, :pickup("c", 200))
  expect rider.credit(28) == 120
}

test "a promotion doesn't move the deadline of cash that's already held" {
  var rider = Rider.new(hour(0))
  rider.collect(0, "a", 90)
  rider.on(0, :deposit("s", 90))
  rider.collect(0, "b", 50)
  rider.on(1, :deposit("t", 10))
  rider.collect(1, "c", 5)
  expect rider.account.pouch.collections().map(cash => cash.due) == [hour(4), hour(9)]
}

test "neither a demotion nor a part payment moves the deadline of cash that's held" {
  var rider = trusted_rider()
  rider.collect(0, "a", 50)
  rider.collect(10, "b", 50)
  rider.on(10, :pickup("c", 50))
  rider.on(25, :delivery("c"))
  rider.on(26, :deposit("s", 70))
  expect rider.account.pouch.collections().map(cash => cash.due) == [hour(33), hour(34)]
  expect rider.account.pouch.collections().map(cash => "{cash.parcel} {cash.amount}")
    == ["c 30.00", "b 50.00"]
}

test "a full count changes only the books, however late it is" {
  var rider = trusted_rider()
  rider.on(1000, :count("first slip", 100))
  expect rider.account.books == Books { collected: 300, confirmed: 100, awaiting: 200 }
  expect rider.journal.trust == trusted_rider().journal.trust and rider.last_event == hour(0)
}

test "a shortfall is written off once, and costs a level" {
  var rider = trusted_rider()
  expect rider.on(1, :count("second slip", 201)) fails :more_than_deposited(200)
  rider.on(1, :count("second slip", 195))
  expect rider.on(1, :count("second slip", 195)) fails :slip_not_awaiting
  expect rider.account.books
    == Books { collected: 300, confirmed: 195, awaiting: 100, written_off: 5 }
  expect rider.credit(1) == 100
}

test "a rider who's left above a lowered ceiling can deliver, but takes nothing more" {
  var rider = trusted_rider()
  rider.on(1, :pickup("a", 400))
  rider.on(2, :count("first slip", 99))
  expect rider.on(2, :pickup("b", 0)) fails :denied(:over_ceiling(401, 200))
  rider.on(3, :delivery("a"))
  expect rider.account.pouch.collections()[0].due == hour(27)
}

test "an event can't be dated before the last one" {
  var rider = Rider.new(hour(0))
  rider.on(2, :pickup("a", 1))
  expect rider.on(1, :delivery("a")) fails :out_of_order
}

test "a paused rider may repay, which pays no held cash and changes no credit" {
  var rider = trusted_rider()
  rider.collect(0, "a", 50)
  rider.on(1, :count("second slip", 190))
  rider.on(30, :repayment("r", 60))
  expect rider.account.books == Books { collected: 350, confirmed: 200, awaiting: 100, held: 50 }
  expect rider.denial(ladder(), 0, hour(30)) == :paused(50) and rider.credit(30) == 0
  expect rider.on(29, :repayment("r2", 1)) fails :out_of_order
}

test "a recount finds no more than the deposit paid, and then the slip is no longer short" {
  var rider = Rider.new(hour(0))
  rider.collect(0, "a", 90)
  rider.on(0, :deposit("s", 100))
  rider.on(1, :count("s", 80))
  expect rider.on(0, :recount("s", 95)) fails :out_of_order
  rider.on(2, :recount("s", 95))
  expect rider.account.books == Books { collected: 90, confirmed: 90 }
  expect rider.on(3, :recount("s", 100)) fails :slip_not_short
}

test "after a recount, a pause costs what it would have, even one that no event has yet seen" {
  var rider = trusted_rider()
  rider.collect(0, "a", 50)
  rider.on(1, :count("second slip", 190))
  if each(false, true) { rider.on(25, :deposit("s", 50)) }
  expect rider.credit(25) == 0
  rider.on(26, :recount("second slip", 200))
  expect rider.credit(26) == 100
}

test "a recount makes a lost level of one that the rider would have reached and lost" {
  var rider = Rider.new(hour(0))
  for id in ["a", "b"] {
    rider.collect(0, id, 60)
    rider.on(0, :deposit(id, 60))
    rider.on(0, :count(id, 59))
  }

  expect rider.trust_at(ladder(), hour(0)).lost_levels(ladder()).is_empty()
  rider.on(1, :recount("a", 60))
  expect rider.trust_at(ladder(), hour(1)).lost_levels(ladder()).map(goal => goal.name)
    == ["steady"]
}
