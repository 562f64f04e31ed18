// The whole company's riders, built up one event at a time.
part ledger_lemmas, ledger_rules

import ./books { Books }
import ./denied_pickups { DeniedPickup, DeniedPickups }
import ./events { Action, Denial, Event, Rejection }
import ./history { counts, deliveries, deposits, is_about_a_parcel, repayments }
import ./money { Amount, Naira }
import ./policy { Policy }
import ./rider { Rider }
import ./rules
import ./status { Status }

// What a deposit had beyond the cash that its rider held, or a repayment beyond their debts, or
// what a recount found of cash that was already repaid. It's in none of the books' totals. For a
// repayment, `slip` is the receipt's id.
pub data Surplus {
  at: Moment,
  rider: Text,
  slip: Text,
  amount: Amount,
  // How much of it a hub has found, or none while its slip awaits a count. A repayment's or a
  // recount's was all counted as it came.
  found: Amount? = none,
}

pub type Ledger {
  pub readonly policy: Policy,
  internal readonly riders: Map<Text, Rider> = Map(),
  carriers: Map<Text, Text> = Map(),  // The rider that each parcel is with.
  delivered: Set<Text> = Set(),
  internal readonly denied_pickups: DeniedPickups = DeniedPickups.new(),
  used_slips: Set<Text> = Set(),
  used_receipts: Set<Text> = Set(),
  pub readonly surpluses: List<Surplus> = [],  // In the order that they were accepted.
  // An index of the deposits' surpluses, so that a count needn't search the list for its slip's.
  surplus_by_slip: Map<Text, Size> = Map(),
  // No other total of cash or credit can exceed this one, so only this is checked for overflow.
  pub readonly collected: Amount = 0,
  pub readonly history: ProofOnly<List<Event>> = proof_only([]),  // The accepted events.
}
  claim @collected == total_collected(@riders)
  claim every _, rider in @riders { rider.follows(@policy) }
  // The riders are just those who've been given a parcel, or have taken one to the door.
  claim every name: Text {
    @riders.has(name) == @history.any(event => event.rider == name and is_about_a_parcel(event))
  }
  // A parcel is in at most one place: with one rider, or delivered.
  claim every parcel: Text {
    every name: Text { @carries(name, parcel) == (@carriers.get(parcel) == name) }
  }
  claim every parcel: Text {
    deliveries(@history, parcel) == (if @delivered.has(parcel) { 1 } else { 0 })
      and not (@delivered.has(parcel) and @carriers.has(parcel))
  }
  // A slip that's used is in just one: awaiting a count for one rider, or counted.
  claim every slip: Text {
    used = if @used_slips.has(slip) { 1 } else { 0 }
    used == deposits(@history, slip) and used == waiters(@riders, slip) + counts(@history, slip)
  }
  claim every receipt: Text {
    repayments(@history, receipt) == if @used_receipts.has(receipt) { 1 } else { 0 }
  }
  claim every slip: Text {
    if @surplus_by_slip.get(slip) is some(position) {
      @surpluses.get(position) is some(surplus) and surplus.slip == slip
    }
  }
  // A delivered parcel has no pickup left that could go out.
  claim every parcel: Text {
    every name: Text {
      not @delivered.has(parcel) or @denied_pickups.get(parcel, name) is none
    }
  }

pub fn Ledger.new(take policy: Policy) -> Ledger {
  claim result.policy == old policy and result.riders.is_empty() and result.history.is_empty()
  claim result.surpluses.is_empty() and result.denied_pickups.count == 0
  claim every parcel: Text {
    every name: Text { result.denied_pickups.get(parcel, name) is none }
  }

  Ledger { policy }
}

// Each rider's events have to come in order of time. A rider joins with their first parcel.
// The terms in these claims are in src/ledger_rules.stet.
pub fn Ledger.apply(edit self, event: Event) fails Rejection {
  spec before = old self
  spec last_event = before.rider(event.rider, event.at).last_event

  claim succeeds == before.allows(event)
  claim @policy == before.policy
  claim if succeeds {
    @history == before.history + [event]
      and moves_its_rider(before, self, event)
      and spares_other_riders(before, self, event)
      and moves_its_parcel(before, self, event)
      and forgets_ended_denials(before, self, event)
      and lists_its_surplus(before, self, event)
      and indexes_its_surplus(before, self, event)
  }

  // A rejected event changes nothing, except that a denied pickup is remembered.
  claim if fails {
    identical(self, Ledger { ..before, denied_pickups: @denied_pickups })
  }

  claim (fails :denied(_)) == before.denies(event)
  claim if fails and not before.denies(event) { identical(self, before) }
  claim if before.denies(event) and event.action is :pickup(parcel, _) {
    remembers_the_denial(before, self, event)
      and (fails :denied(:with_a_rider)) == not before.is_free(parcel)
  }

  claim if fails :out_of_order { event.at < last_event }

  // Nobody who is late, or has too little room, is given a parcel.
  claim if succeeds and event.action is :pickup(_, price) {
    before.may_take(event.rider, price, event.at)
  }

  // Anyone else is given any parcel that's waiting to go out.
  claim if event.action is :pickup(parcel, price)
      and before.is_free(parcel)
      and event.at >= last_event
      and before.may_take(event.rider, price, event.at) {
    succeeds
  }

  // A rider can always hand in any amount, on a new slip.
  claim if event.action is :deposit(slip, _)
      and before.riders.has(event.rider)
      and deposits(before.history, slip) == 0
      and event.at >= last_event {
    succeeds
  }

  match event.action {
    :pickup(parcel, price) => @pick_up(event, parcel, price)
    :delivery(parcel) => @deliver(event, parcel)
    :refusal(parcel) => @take_back(event, parcel)
    :deposit(slip, _) => @deposit(event, slip)
    :count(slip, _) => @count(event, slip)
    :repayment(receipt, _) => @repay(event, receipt)
    :waiver(_) => @waive(event)
    :recount(slip, _) => @recount(event, slip)
  }
}

// Each kind of event has a method below. Ledger's claims tie the history to the other fields, and
// have to hold whenever a method returns, so each adds its own event to the history.

fn Ledger.pick_up(edit self, event: Event, parcel: Text, price: Amount) {
  proved require event.action == :pickup(parcel, price)

  if @delivered.has(parcel) { fail Rejection.parcel_taken }
  if @pickup_denial(event.rider, parcel, price, event.at) is some(denial) {
    @denied_pickups.put(parcel, event.rider, event.at, price)
    fail Rejection.denied(denial)
  }

  proof parcel_is_in_one_place(self, parcel, event.rider, event.rider)
  apply_or_join(edit @riders, @policy, event, none)
  @carriers[parcel] = event.rider
  @denied_pickups.remove(parcel, event.rider)
  @history = proof_only(@history + [event])
}

fn Ledger.deliver(edit self, event: Event, parcel: Text) {
  proved require event.action == :delivery(parcel)

  price = @latest_price(event, parcel)
  collected = @collected.checked_add(price else 0) else fail Rejection.too_large
  apply_or_join(edit @riders, @policy, event, price)
  end_pickups(edit @riders, edit @carriers, edit @denied_pickups, parcel, event.rider)
  @delivered.add(parcel)
  @collected = collected
  @history = proof_only(@history + [event])
}

// The customer turned the parcel away, so it may be sent out again.
fn Ledger.take_back(edit self, event: Event, parcel: Text) {
  proved require event.action == :refusal(parcel)

  price = @latest_price(event, parcel)
  apply_or_join(edit @riders, @policy, event, price)
  end_pickups(edit @riders, edit @carriers, edit @denied_pickups, parcel, event.rider)
  @history = proof_only(@history + [event])
}

fn Ledger.deposit(edit self, event: Event, slip: Text) {
  proved require event.action is :deposit(id, _) and id == slip

  if @used_slips.has(slip) { fail Rejection.slip_reused }
  proof new_slips_await_nothing(self, event.rider, slip, event.at)
  edit rider = @riders.get(event.rider) else fail Rejection.unknown_rider
  excess = rider.apply(@policy, event.action, event.at, none)
  if excess.surplus > 0 {
    @surplus_by_slip[slip] = @surpluses.size
    @surpluses.push(Surplus { at: event.at, rider: event.rider, slip, amount: excess.surplus })
  }

  @used_slips.add(slip)
  @history = proof_only(@history + [event])
}

fn Ledger.count(edit self, event: Event, slip: Text) {
  proved require event.action is :count(id, _) and id == slip

  edit rider = @riders.get(event.rider) else fail Rejection.slip_not_awaiting
  excess = rider.apply(@policy, event.action, event.at, none)
  if @surplus_by_slip.get(slip) is some(position) { @surpluses[position].found = excess.found }
  @history = proof_only(@history + [event])
}

fn Ledger.repay(edit self, event: Event, receipt: Text) {
  proved require event.action is :repayment(id, _) and id == receipt

  if @used_receipts.has(receipt) { fail Rejection.receipt_reused }
  edit rider = @riders.get(event.rider) else fail Rejection.unknown_rider
  excess = rider.apply(@policy, event.action, event.at, none)
  if excess.surplus > 0 {
    @surpluses.push(counted_surplus(event, receipt, excess.surplus))
  }

  @used_receipts.add(receipt)
  @history = proof_only(@history + [event])
}

fn Ledger.waive(edit self, event: Event) {
  proved require event.action is :waiver(_)

  edit rider = @riders.get(event.rider) else fail Rejection.nothing_owed
  _ = rider.apply(@policy, event.action, event.at, none)
  @history = proof_only(@history + [event])
}

fn Ledger.recount(edit self, event: Event, slip: Text) {
  proved require event.action is :recount(id, _) and id == slip

  edit rider = @riders.get(event.rider) else fail Rejection.slip_not_short
  excess = rider.apply(@policy, event.action, event.at, none)
  if @surplus_by_slip.get(slip) is some(position) { @surpluses[position].found = excess.found }
  if excess.surplus > 0 {
    @surpluses.push(counted_surplus(event, slip, excess.surplus))
  }

  @history = proof_only(@history + [event])
}

// Applies an event about a parcel to its rider. A newcomer joins by it, if it's accepted.
fn apply_or_join(edit riders: Map<Text, Rider>, policy: Policy, event: Event, price: Amount?) {
  proved require is_about_a_parcel(event) and every _, rider in riders { rider.follows(policy) }
  claim every slip: Text { waiters(riders, slip) == waiters(old riders, slip) }
  claim if succeeds {
    total_collected(riders) == total_collected(old riders) + rules.collected_by(event.action, price)
  }

  claim if succeeds {
    every id: Text {
      every name: Text {
        is_carried_by(riders, name, id) == match event.action {
          :pickup(parcel, _) if parcel == id and name == event.rider => true
          :delivery(parcel) | :refusal(parcel) if parcel == id and name == event.rider => false
          else => is_carried_by(old riders, name, id)
        }
      }
    }
  }

  if edit riders.get(event.rider) is some(rider) {
    _ = rider.apply(policy, event.action, event.at, price)
  } else {
    var newcomer = Rider.new(event.at)
    _ = newcomer.apply(policy, event.action, event.at, price)
    riders[event.rider] = newcomer
  }
}

// The first report on a parcel ends every pickup of it, whoever was carrying it.
fn end_pickups(
  edit riders: Map<Text, Rider>,
  edit carriers: Map<Text, Text>,
  edit denied_pickups: DeniedPickups,
  parcel: Str,
  reporter: Str,
) {
  claim every slip: Text { waiters(riders, slip) == waiters(old riders, slip) }
  claim total_collected(riders) == total_collected(old riders)
  claim every id: Text {
    every name: Text {
      is_released = id == parcel and name != reporter and (old carriers).get(parcel) == name
      is_carried_by(riders, name, id) == (is_carried_by(old riders, name, id) and not is_released)
    }
  }

  if carriers.swap_remove(parcel) is some(carrier) and carrier != reporter {
    riders[carrier].release(parcel)
  }

  denied_pickups.remove_all(parcel)
}

// A repayment's or a recount's surplus is counted as it comes, so it's all found.
fn counted_surplus(event: Event, slip: Str, amount: Amount) -> Surplus {
  Surplus { at: event.at, rider: event.rider, slip, amount, found: amount }
}

// Returns the denied pickup that this delivery or refusal shows to have gone out.
internal fn Ledger.denied_pickup_behind(self, event: Event) -> DeniedPickup? {
  if event.action is :delivery(parcel) | :refusal(parcel)
      and @denied_pickups.get(parcel, event.rider) is some(pickup)
      and pickup.at <= event.at {
    return pickup
  }

  none
}

// Returns why a pickup of an undelivered parcel is denied, or none if it isn't.
fn Ledger.pickup_denial(self, name: Str, parcel: Str, price: Amount, now: Moment) -> Denial? {
  if not @carriers.has(parcel) { return @denial(name, price, now) }
  if @riders.get(name) is some(rider) and now < rider.last_event { fail Rejection.out_of_order }
  :with_a_rider
}

// Returns the price of the rider's latest pickup of the parcel, or none if they have none.
fn Ledger.latest_price(self, event: Event, parcel: Str) -> Amount? {
  if @denied_pickup_behind(event) is some(pickup) { return pickup.price }
  (try @riders.get(event.rider)).account.parcels.get(parcel)
}

// Returns why the rider can't take a parcel at this price, or none if they can. Someone who hasn't
// joined is at the first level.
pub fn Ledger.denial(self, name: Str, price: Amount, now: Moment) -> Denial? fails Rejection {
  claim fails == (@riders.get(name) is some(rider) and now < rider.last_event)
  claim if succeeds { (result is none) == @may_take(name, price, now) }
  claim if succeeds and result is some(denial) { @rider(name, now).explains(denial, @policy, now) }

  rider = @riders.get(name) else return Rider.new(now).denial(@policy, price, now)
  if now < rider.last_event { fail Rejection.out_of_order }
  rider.denial(@policy, price, now)
}

// Returns none for someone who hasn't joined, even if they've been denied a pickup.
pub fn Ledger.status(self, name: Str, now: Moment) -> Status? fails Rejection {
  claim fails == (@riders.get(name) is some(rider) and now < rider.last_event)
  claim if succeeds { (result is none) == not @riders.has(name) }
  claim if succeeds and result is some(status) { status.describes(@rider(name, now), @policy, now) }

  rider = try @riders.get(name)
  if now < rider.last_event { fail Rejection.out_of_order }
  Status.of(rider, @policy, now)
}

pub fn Ledger.rider_names(self) -> List<Text> { @riders.keys() }

pub fn Ledger.books(self) -> Books {
  claim result.is_balanced() and result.collected == @collected
  claim result.confirmed == @riders.values().sum(rider => rider.account.books.confirmed)
  claim result.awaiting == @riders.values().sum(rider => rider.account.books.awaiting)
  claim result.written_off == @riders.values().sum(rider => rider.account.books.written_off)
  claim result.held == @riders.values().sum(rider => rider.account.books.held)

  Books.total(@riders.map((_, rider) => rider.account.books))
}
