// Has three riders fight over a few ids, and compares the ledger with a model that keeps one fate
// for each id. Their level is so generous that neither a ceiling nor a deadline gets in the way.
import random
import ./books { Books }
import ./events { Action, Event, Rejection }
import ./fixtures { hour }
import ./ledger { Ledger }
import ./money { Amount, Naira }
import ./policy { Level, Policy }

type Parcel = carried(rider: Text, price: Amount) | delivered(rider: Text, price: Amount)

data Slip {
  rider: Text,
  amount: Amount,
  surplus: Amount,
  counted: Amount? = none,
  owed: Amount = 0,
  repaid: Amount = 0,
}

type Fates {
  riders: Set<Text> = Set(),
  parcels: Map<Text, Parcel> = Map(),
  // By parcel and rider, until the parcel's next report.
  prices: Map<(Text, Text), Amount> = Map(),
  slips: Map<Text, Slip> = Map(),
  counted_slips: List<Text> = [],  // In the order of their counts.
  receipts: Set<Text> = Set(),
}

fn Fates.books(self, rider: Str) -> Books {
  var books = Books {}
  for _, parcel in @parcels {
    if parcel is :delivered(courier, price) and courier == rider { books.collected += price }
  }

  books.held = books.collected
  for _, slip in @slips {
    if slip.rider != rider { continue }
    paid = slip.amount - slip.surplus
    books.held -= paid
    match slip.counted {
      some(counted) if counted + slip.repaid < paid => {
        books.confirmed += counted + slip.repaid
        books.written_off += paid - counted - slip.repaid
      }
      some(_) => books.confirmed += paid
      none => books.awaiting += paid
    }
  }

  books
}

fn Fates.to_come(self, rider: Str) -> Naira {
  @parcels.values()
    .sum(parcel => if parcel is :carried(courier, price) and courier == rider { price } else { 0 })
}

// Returns why the action is rejected, or none if it's accepted.
fn Fates.step(edit self, rider: Str, action: Action) -> Rejection? {
  match action {
    :pickup(id, price) => {
      if @parcels.get(id) is some(:delivered(_, _)) { return :parcel_taken }
      @prices[(id, "{rider}")] = price
      if @parcels.has(id) { return :denied(:with_a_rider) }
      @parcels[id] = :carried(rider, price)
      @riders.add(rider)
    }
    :delivery(id) | :refusal(id) => {
      price = @prices.get((id, "{rider}")) else return :parcel_not_carried
      @prices.retain((key, _) => key.0 != id)
      @riders.add(rider)
      if action is :delivery(_) {
        @parcels[id] = :delivered(rider, price)
      } else {
        _ = @parcels.swap_remove(id)
      }
    }
    :deposit(id, amount) => {
      if @slips.has(id) { return :slip_reused }
      if not @riders.has(rider) { return :unknown_rider }
      @slips[id] = Slip { rider, amount, surplus: max(amount - @books(rider).held, 0) }
    }
    :count(id, counted) => {
      edit slip = @slips.get(id) else return :slip_not_awaiting
      if slip.rider != rider or slip.counted is not none { return :slip_not_awaiting }
      if counted > slip.amount { return :more_than_deposited(slip.amount) }
      slip.counted = counted
      slip.owed = max(slip.amount - slip.surplus - counted, 0)
      @counted_slips.push(id)
    }
    :repayment(receipt, amount) => {
      if @receipts.has(receipt) { return :receipt_reused }
      if not @riders.has(rider) { return :unknown_rider }
      @receipts.add(receipt)
      var left = amount
      for id in @counted_slips {
        edit slip = @slips[id]
        part = if slip.rider == rider { min(left, slip.owed) } else { 0 }
        slip.owed -= part
        slip.repaid += part
        left -= part
      }
    }
    :waiver(id) => {
      edit slip = @slips.get(id) else return :nothing_owed
      if slip.rider != rider or slip.owed == 0 { return :nothing_owed }
      slip.owed = 0
    }
    :recount(id, total) => {
      edit slip = @slips.get(id) else return :slip_not_short
      counted = slip.counted else return :slip_not_short
      paid = slip.amount - slip.surplus
      if slip.rider != rider or counted >= paid { return :slip_not_short }
      if total <= counted { return :no_more_found(counted) }
      if total > slip.amount { return :more_than_deposited(slip.amount) }
      slip.counted = total
      slip.owed = max(slip.owed - (total - counted), 0)
    }
  }

  none
}

test "ids that are used again and again match the model" (seed: u64) {
  level = Level { name: "only", ceiling: 1000, deadline: 1000h, credit_needed: 0 }
  var ledger = Ledger.new(Policy.new([level])), fates = Fates {}, rng = random.new(seed)
  for now in 0..400 {
    rider = "rider {rng.below(3)}"
    id = "{now / 40 + rng.below(3)}"  // Every kind shares these, and new ones keep coming.
    amount = Naira(rng.below(3))
    action: Action = match rng.below(8) {
      0 => :pickup(id, amount)
      1 => :delivery(id)
      2 => :refusal(id)
      3 => :deposit(id, amount)
      4 => :repayment(id, amount)
      5 => :waiver(id)
      6 => :recount(id, amount)
      else => :count(id, amount)
    }

    var rejection: Rejection? = none
    ledger.apply(Event { at: hour(now), rider, action }) catch reason { rejection = reason }
    expect rejection == fates.step(rider, action)
    for name in ["rider 0", "rider 1", "rider 2"] {
      status = ledger.status(name, hour(now))
      expect (status?.books else Books {}) == fates.books(name)
      expect (status?.to_come else 0) == fates.to_come(name)
    }
  }
}
