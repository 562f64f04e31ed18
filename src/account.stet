// Follows one rider's money from a parcel's price to a hub's count. It knows nothing of trust.
import ./books { Books }
import ./debts { Debts }
import ./events { Rejection }
import ./money { Amount, Naira }
import ./pouch { Collection, Pouch }
import ./rules { is_left_by_deposit }

// How long after a deposit the small change that it leaves may be kept.
const small_change_wait = 168h

// The amount on a slip, and the part of it that paid cash that was held. Only that part is booked.
pub data Deposit { amount: Amount, paid: Amount }

// The cash that an action brings in beyond what the books take.
pub data Excess {
  surplus: Amount = 0,  // The action's own.
  found: Amount = 0,    // How much a count or a recount finds of its deposit's surplus.
}

pub type Account {
  pub readonly parcels: Map<Text, Amount> = Map(),  // The price of each undelivered parcel.
  pub readonly to_come: Amount = 0,
  pub readonly pouch: Pouch = Pouch.new(),
  pub readonly deposits: Map<Text, Deposit> = Map(),  // The uncounted slips.
  pub readonly debts: Debts = Debts.new(),
  pub readonly books: Books = Books {},
}
  claim @books.is_balanced()
  claim @books.held == @pouch.total and @books.awaiting == @deposits.values().sum(slip => slip.paid)
  claim @to_come == @parcels.values().sum()
  claim @books.written_off
    == @debts.total + @debts.shortfalls.values().sum(shortfall => shortfall.waived)

pub fn Account.new() -> Account { Account {} }

// What the company would lose if the rider vanished.
pub spec fn Account.at_risk(self) -> Naira {
  @pouch.collections().sum(cash => cash.amount) + @debts.total + @parcels.values().sum()
}

pub fn Account.load(edit self, parcel: Str, price: Amount) {
  if @parcels.has(parcel) { fail Rejection.denied(:with_a_rider) }
  @parcels[parcel] = price
  @to_come += price
}

// The parcel is no longer cash to come, if it ever was.
pub fn Account.release(edit self, parcel: Str) {
  if @parcels.swap_remove(parcel) is some(price) { @to_come -= price }
}

// The price is the caller's to give, since the rider's latest pickup may never have been loaded.
pub fn Account.deliver(edit self, parcel: Str, amount: Amount, now: Moment, due: Moment) {
  @release(parcel)
  @pouch.add(Collection { parcel, amount, collected_at: now, due })
  @books.collected += amount
  @books.held += amount
}

// Returns how much was on time. The cash stops ageing here, and not when the hub counts it. What's
// left is small change if it's within the tolerance and none of it is overdue.
pub fn Account.deposit(
  edit self,
  slip: Str,
  amount: Amount,
  tolerance: Amount,
  now: Moment,
) -> (Amount, Excess) {
  claim if succeeds {
    is_left_by_deposit(
      @pouch.collections(),
      (old @pouch).collections(),
      min(amount, old @books.held),
      tolerance,
      now,
    )
  }

  if @deposits.has(slip) { fail Rejection.slip_reused }
  paid = min(amount, @pouch.total)
  @deposits[slip] = Deposit { amount, paid }
  @books.held -= paid
  @books.awaiting += paid
  on_time = @pouch.hand_in(paid, now)
  if @pouch.total <= tolerance and not @pouch.has_overdue(now) {
    @pouch.postpone(now + small_change_wait)
  }

  (on_time, Excess { surplus: amount - paid })
}

// Returns the shortfall, which is written off and becomes a debt.
pub fn Account.count(edit self, slip: Str, counted: Amount, now: Moment) -> (Amount, Excess) {
  deposit = @deposits.get(slip) else fail Rejection.slip_not_awaiting
  if counted > deposit.amount { fail Rejection.more_than_deposited(deposit.amount) }
  confirmed = min(counted, deposit.paid)
  missing = deposit.paid - confirmed
  _ = @deposits.swap_remove(slip)
  @books.awaiting -= deposit.paid
  @books.confirmed += confirmed
  @books.written_off += missing
  if missing > 0 { @debts.add(slip, deposit, counted, now) }

  (missing, Excess { found: counted - confirmed })
}

pub fn Account.repay(edit self, amount: Amount) -> Excess {
  paid = min(amount, @debts.total)
  @debts.repay(paid)
  @books.written_off -= paid
  @books.confirmed += paid
  Excess { surplus: amount - paid }
}

pub fn Account.waive(edit self, slip: Str) { @debts.waive(slip) }

// Returns what's still missing.
pub fn Account.recount(edit self, slip: Str, total: Amount) -> (Amount, Excess) {
  (recovered, repaid) = @debts.recount(slip, total)
  @books.written_off -= recovered
  @books.confirmed += recovered
  shortfall = @debts.shortfalls[slip]
  (shortfall.missing(), Excess { surplus: repaid, found: max(total - shortfall.deposit.paid, 0) })
}
