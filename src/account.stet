// Follows one rider's money from a parcel's price to a hub's count. It knows nothing of trust.
import ./books { Books }
import ./events { Rejection }
import ./money { Amount, Naira }
import ./pouch { Collection, Pouch }

pub type Account {
  pub readonly parcels: Map<Text, Amount> = Map(),  // The price of each undelivered parcel.
  pub readonly to_come: Amount = 0,
  pub readonly pouch: Pouch = Pouch.new(),
  pub readonly deposits: Map<Text, Amount> = Map(),  // The amount on each uncounted slip.
  pub readonly books: Books = Books {},
}
  claim @books.is_balanced()
  claim @books.held == @pouch.total and @books.awaiting == @deposits.values().sum()
  claim @to_come == @parcels.values().sum()

pub fn Account.new() -> Account { Account {} }

// What the company would lose if the rider vanished.
pub spec fn Account.at_risk(self) -> Naira {
  @pouch.collections.sum(cash => cash.amount) + @parcels.values().sum()
}

pub fn Account.load(edit self, parcel: Str, price: Amount) {
  if @parcels.has(parcel) { fail Rejection.parcel_taken }
  @parcels[parcel] = price
  @to_come += price
}

// Returns the parcel's price. One that went out though its pickup was denied was never loaded, so
// the caller gives its price.
pub fn Account.unload(edit self, parcel: Str, denied_price: Amount?) -> Amount {
  if @parcels.swap_remove(parcel) is some(price) {
    @to_come -= price
    return price
  }

  denied_price else fail Rejection.parcel_not_carried
}

pub fn Account.deliver(edit self, parcel: Str, denied_price: Amount?, now: Moment, due: Moment) {
  amount = @unload(parcel, denied_price)
  @pouch.add(Collection { parcel, amount, collected_at: now, due })
  @books.collected += amount
  @books.held += amount
}

// Returns how much was on time. The cash stops ageing here, and not when the hub counts it.
pub fn Account.deposit(edit self, slip: Str, amount: Amount, now: Moment) -> Amount {
  if @deposits.has(slip) { fail Rejection.slip_reused }
  if amount > @pouch.total { fail Rejection.more_than_held(@pouch.total) }
  @deposits[slip] = amount
  @books.held -= amount
  @books.awaiting += amount
  @pouch.hand_in(amount, now)
}

// Returns the shortfall.
pub fn Account.count(edit self, slip: Str, counted: Amount) -> Amount {
  deposited = @deposits.get(slip) else fail Rejection.slip_not_awaiting
  if counted > deposited { fail Rejection.more_than_deposited(deposited) }
  missing = deposited - counted
  _ = @deposits.swap_remove(slip)
  @books.awaiting -= deposited
  @books.confirmed += counted
  @books.written_off += missing
  missing
}
