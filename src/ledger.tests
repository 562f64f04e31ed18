import ./events { Action }
import ./fixtures { hour, ladder }
import ./money { Naira }
import ./policy { Level }

fn Ledger.on(edit self, at: Int, rider: Str, action: Action) {
  @apply(Event { at: hour(at), rider, action })
}

test "a parcel is with one rider at a time, and is paid for once" {
  var ledger = Ledger.new(ladder())
  ledger.on(0, "ada", :pickup("a", 60))
  expect ledger.on(0, "bayo", :delivery("a")) fails :parcel_not_carried
  expect ledger.on(0, "bayo", :pickup("a", 60)) fails :denied(:with_a_rider)
  expect not ledger.riders.has("bayo")
  ledger.on(1, "ada", :refusal("a"))
  ledger.on(2, "bayo", :pickup("a", 60))
  ledger.on(3, "bayo", :delivery("a"))
  expect ledger.on(3, "bayo", :delivery("a")) fails :parcel_not_carried
  expect ledger.on(4, "ada", :pickup("a", 60)) fails :parcel_taken
  expect ledger.books() == Books { collected: 60, held: 60 }
}

test "a slip can't be used again, even after its count" {
  var ledger = Ledger.new(ladder())
  for rider in ["ada", "bayo"] {
    ledger.on(0, rider, :pickup("for {rider}", 50))
    ledger.on(0, rider, :delivery("for {rider}"))
  }

  ledger.on(1, "ada", :deposit("s", 20))
  expect ledger.on(1, "bayo", :deposit("s", 20)) fails :slip_reused
  expect ledger.on(1, "bayo", :count("s", 20)) fails :slip_not_awaiting
  ledger.on(2, "ada", :count("s", 15))
  expect ledger.on(3, "ada", :deposit("s", 20)) fails :slip_reused
  expect ledger.books() == Books { collected: 100, confirmed: 15, written_off: 5, held: 80 }
}

test "a slip can't be used or counted again, even after a count that found nothing" {
  var ledger = Ledger.new(ladder())
  ledger.on(0, "ada", :pickup("a", 50))
  ledger.on(0, "ada", :delivery("a"))
  ledger.on(1, "ada", :deposit("s", each(0, 20)))
  ledger.on(2, "ada", :count("s", 0))
  expect ledger.on(3, "ada", :count("s", 0)) fails :slip_not_awaiting
  expect ledger.on(3, "ada", :deposit("s", 20)) fails :slip_reused
}

test "a deposit's surplus is found by its count, and a repayment's at once" {
  var ledger = Ledger.new(ladder())
  ledger.on(0, "ada", :pickup("a", 50))
  ledger.on(0, "ada", :delivery("a"))
  ledger.on(1, "ada", :repayment("s", 7))
  ledger.on(1, "ada", :deposit("s", 80))
  expect ledger.surpluses.map(surplus => surplus.found) == [some(7), none]
  expect ledger.on(2, "bayo", :count("s", 70)) fails :slip_not_awaiting
  ledger.on(2, "ada", :count("s", 60))
  expect ledger.on(3, "ada", :recount("s", 70)) fails :slip_not_short
  expect ledger.surpluses.map(surplus => surplus.found) == [some(7), some(10)]
}

test "someone who hasn't joined is at the first level" {
  expect Ledger.new(ladder()).denial("ada", 100, hour(0)) is none
  expect Ledger.new(ladder()).denial("ada", 100.01, hour(0)) == :over_ceiling(0, 100)
}

test "a date far in the future holds up no other rider" {
  var ledger = Ledger.new(ladder())
  ledger.on(9_000_000, "ada", :pickup("a", 60))
  expect ledger.denial("ada", 1, hour(0)) fails :out_of_order
  ledger.on(0, "bayo", :pickup("b", 60))
}

test "the largest amounts don't overflow" {
  most = Naira.units(Int.max_value())
  level = Level { name: "only", ceiling: most, deadline: 1h, credit_needed: 0 }
  var ledger = Ledger.new(Policy.new([level]))
  ledger.on(0, "ada", :pickup("a", most))
  expect ledger.on(0, "ada", :pickup("b", most)) fails :denied(_)
  ledger.on(0, "bayo", :pickup("b", 0.01))
  ledger.on(0, "ada", :delivery("a"))
  ledger.on(0, "ada", :deposit("s", most))
  expect ledger.on(0, "bayo", :delivery("b")) fails :too_large
  expect ledger.books() == Books { collected: most, awaiting: most }
}

test "an event that's out of order is rejected for that, unless its id is used or it overflows" {
  var ledger = Ledger.new(ladder())
  expect ledger.on(0, "ada", :pickup("huge", Naira.units(Int.max_value()))) fails :denied(_)
  ledger.on(1, "ada", :pickup("a", 50))
  ledger.on(1, "ada", :delivery("a"))
  ledger.on(1, "ada", :deposit("s", 50))
  ledger.on(1, "ada", :repayment("r", 1))
  expect ledger.on(0, "ada", :pickup("a", 1)) fails :parcel_taken
  expect ledger.on(0, "ada", :deposit("s", 1)) fails :slip_reused
  expect ledger.on(0, "ada", :repayment("r", 1)) fails :receipt_reused
  expect ledger.on(0, "ada", :delivery("huge")) fails :too_large
  expect ledger.on(0, "ada", each(:delivery("b"), :refusal("b"), :waiver("s"))) fails :out_of_order
  expect ledger.on(0, "ada", each(:count("t", 1), :recount("s", 1))) fails :out_of_order
}

test "doing what the status says restores a lost level, and a kobo less doesn't" {
  var ledger = Ledger.new(ladder())
  ledger.on(0, "ada", :pickup("a", 100))
  ledger.on(0, "ada", :delivery("a"))
  ledger.on(0, "ada", :deposit("s", 100))
  ledger.on(0, "ada", :pickup("b", 30))
  ledger.on(0, "ada", :pickup("c", 150))
  ledger.on(0, "ada", :delivery("b"))
  ledger.on(7, "ada", :delivery("c"))
  expect ledger.status("ada", hour(6)) fails :out_of_order
  expect ledger.status("bayo", hour(9)) is none

  paused = ledger.status("ada", hour(9)) else panic("ada has joined")
  expect paused.is_paused and paused.level == "new"
  [lost] = paused.lost_levels else panic("one level was lost")
  ledger.on(9, "ada", :deposit("t", paused.overdue + lost.cash_needed - 0.01))
  expect ledger.status("ada", hour(9)) is some(nearly) and nearly.level == "new"
  ledger.on(9, "ada", :deposit("u", 0.01))
  expect ledger.status("ada", hour(9)) is some(restored) and restored.level == lost.name
}

test "a slow count doesn't shut out a deposit that was made before it" {
  var ledger = Ledger.new(ladder())
  ledger.on(0, "ada", :pickup("a", 80))
  ledger.on(0, "ada", :delivery("a"))
  ledger.on(1, "ada", :deposit("s", 50))
  ledger.on(each(1, 6), "ada", :count("s", 50))
  ledger.on(3, "ada", :deposit("t", 30))
  expect ledger.status("ada", hour(6)) is some(status)
    and not status.is_paused
    and status.credit == 80
}

test "a rider's latest denied pickup can be delivered, after its time, at its price and once" {
  var ledger = Ledger.new(ladder())
  expect ledger.on(0, "ada", :pickup("a", 150)) fails :denied(_)
  expect ledger.on(1, "bayo", :pickup("a", 160)) fails :denied(_)
  expect ledger.on(2, "bayo", :pickup("a", 170)) fails :denied(_)
  expect ledger.on(1, "bayo", :delivery("a")) fails :parcel_not_carried
  expect ledger.rider_names().is_empty()

  ledger.on(2, "bayo", :delivery("a"))
  expect ledger.on(3, "ada", :delivery("a")) fails :parcel_not_carried
  expect ledger.on(3, "bayo", each(:delivery("a"), :refusal("a"))) fails :parcel_not_carried
  expect ledger.on(3, "ada", :pickup("a", 1)) fails :parcel_taken
  expect ledger.books() == Books { collected: 170, held: 170 }
}

test "a customer's refusal ends a denied parcel's trip, and a newcomer joins by it" {
  var ledger = Ledger.new(ladder())
  expect ledger.on(0, "ada", :pickup("a", 150)) fails :denied(_)
  ledger.on(1, "ada", :refusal("a"))
  expect ledger.status("ada", hour(1)) is some(ada) and ada.level == "new" and ada.to_come == 0
  expect ledger.on(2, "ada", each(:delivery("a"), :refusal("a"))) fails :parcel_not_carried
  ledger.on(2, "bayo", :pickup("a", 100))
  expect ledger.books() == Books {}
}

test "a denied pickup is forgotten after a later trip, but not after a mistaken pickup" {
  var ledger = Ledger.new(ladder())
  for parcel in ["a", "b"] {
    expect ledger.on(0, "ada", :pickup(parcel, 150)) fails :denied(_)
  }

  ledger.on(1, "bayo", :pickup("a", 50))
  ledger.on(2, "bayo", :refusal("a"))
  expect ledger.on(1, "bayo", :pickup("b", each(50, 500))) fails :out_of_order
  expect ledger.on(3, "ada", :delivery("a")) fails :parcel_not_carried
  ledger.on(3, "ada", :delivery("b"))
}

test "that a parcel is with a rider comes before a pause or the ceiling, but not a mistake" {
  var ledger = Ledger.new(ladder())
  ledger.on(1, "ada", :pickup("a", 50))
  ledger.on(1, "ada", :delivery("a"))
  ledger.on(1, each("ada", "bayo"), :pickup("b", 50))
  expect ledger.on(each(2, 9), "ada", :pickup("b", 150)) fails :denied(:with_a_rider)
  expect ledger.on(0, "ada", :pickup("b", 1)) fails :out_of_order
  ledger.on(9, "ada", :delivery("b"))
  expect ledger.books() == Books { collected: 200, held: 200 }
}

test "an accepted pickup replaces the price of that rider's denied one" {
  var ledger = Ledger.new(ladder())
  expect ledger.on(0, "ada", :pickup("a", 150)) fails :denied(_)
  ledger.on(1, "ada", :pickup("a", 50))
  ledger.on(2, "ada", :delivery("a"))
  expect ledger.books() == Books { collected: 50, held: 50 }
}

test "another rider's report doesn't shut out the carrier's earlier deposit" {
  var ledger = Ledger.new(ladder())
  ledger.on(0, "ada", :pickup("a", 50))
  ledger.on(0, "ada", :delivery("a"))
  ledger.on(0, "ada", :pickup("b", 50))
  expect ledger.on(1, "bayo", :pickup("b", 50)) fails :denied(_)
  ledger.on(9, "bayo", each(:delivery("b"), :refusal("b")))
  ledger.on(2, "ada", :deposit("s", 50))
  expect ledger.status("ada", hour(9)) is some(ada)
    and not ada.is_paused
    and ada.credit == 50
    and ada.to_come == 0
}

test "a denied parcel can leave more in use than an amount can record" {
  most = Naira.units(Int.max_value())
  var ledger = Ledger.new(ladder())
  ledger.on(0, "ada", :pickup("a", 0.01))
  expect ledger.on(0, "ada", :pickup("b", most)) fails :denied(_)
  ledger.on(0, "ada", :delivery("b"))
  expect ledger.on(0, "ada", :pickup("c", 1)) fails :denied(:over_any_ceiling)
  expect ledger.on(0, "ada", :delivery(each("a", "c"))) fails :too_large
  ledger.on(0, "ada", :refusal("a"))
  expect ledger.denial("ada", 0, hour(0)) == :over_ceiling(most, 100)
}
