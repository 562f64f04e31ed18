// The whole company's riders, built up one event at a time.
import ./books { Books }
import ./events { Denial, Event, Rejection }
import ./history { counts, deliveries, deposits, pickups, refusals }
import ./money { Amount, Naira }
import ./policy { Policy }
import ./rider { Rider }
import ./rules
import ./status { Status }

pub type Ledger {
  pub readonly policy: Policy,
  internal readonly riders: Map<Text, Rider> = Map(),
  taken_parcels: Set<Text> = Set(),  // Those that are with a rider, or delivered.
  used_slips: Set<Text> = Set(),
  // No other total of cash or credit can exceed this one, so only this is checked for overflow.
  pub readonly collected: Amount = 0,
  pub readonly history: ProofOnly<List<Event>> = proof_only([]),  // The accepted events.
}
  claim @collected == @riders.values().sum(rider => rider.account.books.collected)
  // The riders are just those who've been given a parcel.
  claim every name: Text {
    @riders.has(name)
      == @history.any(event => event.rider == name and event.action is :pickup(_, _))
  }
  // A parcel that's taken is in just one place: with one rider, or delivered.
  claim every parcel: Text {
    taken = if @taken_parcels.has(parcel) { 1 } else { 0 }
    carriers = @riders.values().count(rider => rider.account.parcels.has(parcel))
    taken == pickups(@history, parcel) - refusals(@history, parcel)
      and taken == carriers + deliveries(@history, parcel)
  }
  // So is a slip that's used: awaiting a count for one rider, or counted.
  claim every slip: Text {
    used = if @used_slips.has(slip) { 1 } else { 0 }
    waiters = @riders.values().count(rider => rider.account.deposits.has(slip))
    used == deposits(@history, slip) and used == waiters + counts(@history, slip)
  }

// However a ledger came about, and whichever riders and hubs took part.
pub proof fn nothing_is_counted_twice(ledger: Ledger, id: Text) {
  claim deliveries(ledger.history, id) <= 1
  claim counts(ledger.history, id) <= deposits(ledger.history, id) <= 1
  claim ledger.riders.values().count(rider => rider.account.parcels.has(id))
      + deliveries(ledger.history, id)
    <= 1
}

pub fn Ledger.new(take policy: Policy) -> Ledger {
  claim result.policy == old policy and result.riders.is_empty() and result.history.is_empty()

  Ledger { policy }
}

// Returns the rider's record, or the one that they'd start with if they joined now.
internal spec fn Ledger.rider(self, name: Str, now: Moment) -> Rider {
  @riders.get(name) else Rider.new(now)
}

pub spec fn Ledger.allows(self, event: Event) -> Bool {
  rider = @rider(event.rider, event.at)
  is_id_free = match event.action {
    :pickup(parcel, _) => pickups(@history, parcel) == refusals(@history, parcel)
    :deposit(slip, _) => deposits(@history, slip) == 0
    :delivery(_) | :refusal(_) | :count(_, _) => true
  }

  is_id_free
    and (@riders.has(event.rider) or event.action is :pickup(_, _))
    and rules.allows(@policy, rider, event.action, event.at)
    and @collected + rules.collected_by(rider, event.action) <= Naira.units(Int.max_value())
}

// Each rider's events have to come in order of time. A rider joins with their first pickup.
pub fn Ledger.apply(edit self, event: Event) fails Rejection {
  claim succeeds == (old self).allows(event)
  claim if fails { identical(self, old self) } else { @history == old @history + [event] }
  claim @policy == old @policy
  spec before = (old self).rider(event.rider, event.at)
  claim if succeeds {
    @riders.get(event.rider) is some(after)
      and rules.is_step(@policy, before, after, event.action, event.at)
  }

  claim every name: Text {
    name == event.rider or identical(@riders.get(name), (old @riders).get(name))
  }

  // Nobody who is late, or has too little room, is given a parcel.
  claim if succeeds and event.action is :pickup(_, price) {
    (old self).may_take(event.rider, price, event.at)
  }

  // Anyone else is given any parcel that's waiting to go out.
  claim if event.action is :pickup(parcel, price)
      and pickups(old @history, parcel) == refusals(old @history, parcel)
      and event.at >= before.last_event
      and (old self).may_take(event.rider, price, event.at) {
    succeeds
  }

  // A rider can always hand in cash that they hold, on a new slip.
  claim if event.action is :deposit(slip, amount)
      and (old @riders).has(event.rider)
      and deposits(old @history, slip) == 0
      and event.at >= before.last_event
      and amount <= before.account.books.held {
    succeeds
  }

  @check_id(event)
  collected = @collected.checked_add(@cash_from(event)) else fail Rejection.too_large
  if edit @riders.get(event.rider) is some(rider) {
    rider.apply(@policy, event.action, event.at)
  } else {
    var newcomer = Rider.new(event.at)
    newcomer.apply(@policy, event.action, event.at)

    // A newcomer's record would allow a deposit of nothing too.
    if event.action is not :pickup(_, _) { fail Rejection.unknown_rider }
    @riders[event.rider] = newcomer
  }

  @collected = collected
  @history = proof_only(@history + [event])
  match event.action {
    :pickup(parcel, _) => @taken_parcels.add(parcel)
    :refusal(parcel) => @taken_parcels.swap_remove(parcel)  // It may be sent out again.
    :deposit(slip, _) => @used_slips.add(slip)
    :delivery(_) | :count(_, _) => {}
  }
}

fn Ledger.check_id(self, event: Event) {
  match event.action {
    :pickup(parcel, _) => if @taken_parcels.has(parcel) { fail Rejection.parcel_taken }
    :deposit(slip, _) => if @used_slips.has(slip) { fail Rejection.slip_reused }
    :delivery(_) | :refusal(_) | :count(_, _) => {}
  }
}

// Returns the cash that the event would collect.
fn Ledger.cash_from(self, event: Event) -> Amount {
  if event.action is :delivery(parcel)
      and @riders.get(event.rider) is some(rider)
      and rider.account.parcels.get(parcel) is some(price) {
    return price
  }

  0
}

pub spec fn Ledger.may_take(self, name: Str, price: Amount, now: Moment) -> Bool {
  rider = @riders.get(name) else return price <= @policy.levels[0].ceiling
  rider.may_take(@policy, price, now)
}

// Returns why the rider can't take a parcel at this price, or none if they can. Someone who has no
// events yet is at the first level.
pub fn Ledger.denial(self, name: Str, price: Amount, now: Moment) -> Denial? fails Rejection {
  claim fails == (@riders.get(name) is some(rider) and now < rider.last_event)
  claim if succeeds { (result is none) == @may_take(name, price, now) }
  claim if succeeds and result is some(denial) { @rider(name, now).explains(denial, @policy, now) }

  rider = @riders.get(name) else return Rider.new(now).denial(@policy, price, now)
  if now < rider.last_event { fail Rejection.out_of_order }
  rider.denial(@policy, price, now)
}

// Returns none for someone who has no events.
pub fn Ledger.status(self, name: Str, now: Moment) -> Status? fails Rejection {
  claim fails == (@riders.get(name) is some(rider) and now < rider.last_event)
  claim if succeeds { (result is none) == not @riders.has(name) }
  claim if succeeds and result is some(status) { status.describes(@rider(name, now), @policy, now) }

  rider = try @riders.get(name)
  if now < rider.last_event { fail Rejection.out_of_order }
  Status.of(rider, @policy, now)
}

pub fn Ledger.rider_names(self) -> List<Text> { @riders.keys() }

pub fn Ledger.books(self) -> Books {
  claim result.is_balanced() and result.collected == @collected
  claim result.confirmed == @riders.values().sum(rider => rider.account.books.confirmed)
  claim result.awaiting == @riders.values().sum(rider => rider.account.books.awaiting)
  claim result.written_off == @riders.values().sum(rider => rider.account.books.written_off)
  claim result.held == @riders.values().sum(rider => rider.account.books.held)

  Books.total(@riders.map((_, rider) => rider.account.books))
}
