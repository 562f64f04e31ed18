// One rider's parcels, cash and trust. Callers pass times that never go backward.
import ./books { Books }
import ./events { Action, Denial, Rejection }
import ./money { Amount, Naira }
import ./policy { Policy }
import ./pouch { Collection, Pouch }
import ./trust { Trust }

pub type Rider {
  pub readonly parcels: Map<Text, Amount> = Map(),  // The price of each undelivered parcel.
  pub readonly to_come: Amount = 0,
  pub readonly pouch: Pouch = Pouch.new(),
  pub readonly deposits: Map<Text, Amount> = Map(),  // The amount on each uncounted slip.
  pub readonly books: Books = Books {},
  // This is as of the last event. A deadline may have passed since, so read it through `trust_at`.
  trust: Trust = Trust.new(),
}
  claim @books.is_balanced()
  claim @books.held == @pouch.total and @books.awaiting == @deposits.values().sum()
  claim @to_come == @parcels.values().sum()

pub fn Rider.new() -> Rider { Rider {} }

pub fn Rider.trust_at(self, policy: Policy, now: Moment) -> Trust {
  claim result.is_paused == @is_late(now)

  @trust.reviewed(policy, @pouch.has_overdue(now))
}

pub spec fn Rider.is_late(self, now: Moment) -> Bool {
  @pouch.collections.any(cash => cash.due < now)
}

// What the company would lose if the rider vanished.
pub spec fn Rider.at_risk(self) -> Naira {
  @pouch.collections.sum(cash => cash.amount) + @parcels.values().sum()
}

pub spec fn Rider.may_take(self, policy: Policy, price: Amount, now: Moment) -> Bool {
  not @is_late(now)
    and @at_risk() + price <= policy.levels[policy.rank(@trust_at(policy, now).credit)].ceiling
}

// Returns why the rider can't take a parcel at this price, or none if they can.
pub fn Rider.denial(self, policy: Policy, price: Amount, now: Moment) -> Denial? {
  claim (result is none) == @may_take(policy, price, now)

  trust = @trust_at(policy, now)
  if trust.is_paused { return :paused(@pouch.overdue(now)) }
  carrying = @pouch.total + @to_come
  ceiling = trust.ceiling(policy)
  if price > ceiling - carrying { :over_ceiling(carrying, ceiling) } else { none }
}

pub fn Rider.apply(edit self, policy: Policy, action: Action, now: Moment) {
  claim if fails { identical(self, old self) }
  claim if action is :pickup(parcel, price) and not (old @parcels).has(parcel) {
    succeeds == (old self).may_take(policy, price, now)
  }

  // No action of any kind adds to what's at risk and leaves it above the ceiling.
  claim @at_risk() <= max((old self).at_risk(), @trust_at(policy, now).ceiling(policy))

  var trust = @trust_at(policy, now)
  match action {
    :pickup(parcel, price) => @pick_up(policy, parcel, price, now)
    :delivery(parcel) => @deliver(parcel, now, now + trust.deadline(policy))
    :refusal(parcel) => _ = @unload(parcel)
    :deposit(slip, amount) => trust = trust.credited(@deposit(slip, amount, now))
  }

  @trust = trust.reviewed(policy, @pouch.has_overdue(now))
}

fn Rider.pick_up(edit self, policy: Policy, parcel: Str, price: Amount, now: Moment) {
  if @parcels.has(parcel) { fail Rejection.parcel_taken }
  if @denial(policy, price, now) is some(denial) { fail Rejection.denied(denial) }
  @parcels[parcel] = price
  @to_come += price
}

// Returns the parcel's price.
fn Rider.unload(edit self, parcel: Str) -> Amount {
  price = @parcels.swap_remove(parcel) else fail Rejection.parcel_not_carried
  @to_come -= price
  price
}

fn Rider.deliver(edit self, parcel: Str, now: Moment, due: Moment) {
  amount = @unload(parcel)
  @pouch.add(Collection { parcel, amount, collected_at: now, due })
  @books.collected += amount
  @books.held += amount
}

// Returns how much was on time. The cash stops ageing here, and not when the hub counts it.
fn Rider.deposit(edit self, slip: Str, amount: Amount, now: Moment) -> Amount {
  if @deposits.has(slip) { fail Rejection.slip_reused }
  if amount > @pouch.total { fail Rejection.more_than_held(@pouch.total) }
  @deposits[slip] = amount
  @books.held -= amount
  @books.awaiting += amount
  @pouch.hand_in(amount, now)
}
