// The whole company's riders, built up one event at a time.
import ./books { Books }
import ./denied_pickups { DeniedPickup, DeniedPickups }
import ./events { Action, Denial, Event, Rejection }
import ./history { counts, deliveries, deposits, is_about_a_parcel, repayments }
import ./money { Amount, Naira }
import ./policy { Policy }
import ./rider { Rider }
import ./rules
import ./status { Status }

// What a deposit had beyond the cash that its rider held, or a repayment beyond their debts, or
// what a recount found of cash that was already repaid. It's in none of the books' totals. For a
// repayment, `slip` is the receipt's id.
pub data Surplus {
  at: Moment,
  rider: Text,
  slip: Text,
  amount: Amount,
  // How much of it a hub has found, or none while its slip awaits a count. A repayment's or a
  // recount's was all counted as it came.
  found: Amount? = none,
}

pub type Ledger {
  pub readonly policy: Policy,
  internal readonly riders: Map<Text, Rider> = Map(),
  carriers: Map<Text, Text> = Map(),  // The rider that each parcel is with.
  delivered: Set<Text> = Set(),
  internal readonly denied_pickups: DeniedPickups = DeniedPickups.new(),
  used_slips: Set<Text> = Set(),
  used_receipts: Set<Text> = Set(),
  pub readonly surpluses: List<Surplus> = [],  // In the order that they were accepted.
  // An index of the deposits' surpluses, so that a count needn't search the list for its slip's.
  surplus_by_slip: Map<Text, Size> = Map(),
  // No other total of cash or credit can exceed this one, so only this is checked for overflow.
  pub readonly collected: Amount = 0,
  pub readonly history: ProofOnly<List<Event>> = proof_only([]),  // The accepted events.
}
  claim @collected == @riders.values().sum(rider => rider.account.books.collected)
  claim every _, rider in @riders { rider.follows(@policy) }
  // The riders are just those who've been given a parcel, or have taken one to the door.
  claim every name: Text {
    @riders.has(name) == @history.any(event => event.rider == name and is_about_a_parcel(event))
  }
  // A parcel is in at most one place: with one rider, or delivered.
  claim every parcel: Text {
    every name: Text { @carries(name, parcel) == (@carriers.get(parcel) == name) }
  }
  claim every parcel: Text {
    deliveries(@history, parcel) == (if @delivered.has(parcel) { 1 } else { 0 })
      and not (@delivered.has(parcel) and @carriers.has(parcel))
  }
  // A slip that's used is in just one: awaiting a count for one rider, or counted.
  claim every slip: Text {
    used = if @used_slips.has(slip) { 1 } else { 0 }
    waiters = @riders.values().count(rider => rider.account.deposits.has(slip))
    used == deposits(@history, slip) and used == waiters + counts(@history, slip)
  }
  claim every receipt: Text {
    repayments(@history, receipt) == if @used_receipts.has(receipt) { 1 } else { 0 }
  }
  claim every slip: Text {
    if @surplus_by_slip.get(slip) is some(position) {
      @surpluses.get(position) is some(surplus) and surplus.slip == slip
    }
  }
  // A delivered parcel has no pickup left that could go out.
  claim every parcel: Text {
    every name: Text {
      not @delivered.has(parcel) or @denied_pickups.get(parcel, name) is none
    }
  }

// However a ledger came about, and whichever riders and hubs took part.
pub proof fn nothing_is_counted_twice(ledger: Ledger, id: Text) {
  claim deliveries(ledger.history, id) <= 1
  claim counts(ledger.history, id) <= deposits(ledger.history, id) <= 1
  claim repayments(ledger.history, id) <= 1
  claim ledger.riders.values().count(rider => rider.account.parcels.has(id))
      + deliveries(ledger.history, id)
    <= 1

  riders = ledger.riders.values()
  names = ledger.riders.keys()
  prove every index in 0..riders.size {
    riders[index].account.parcels.has(id) == (ledger.carriers.get(id) == names[index])
  } by {
    prove identical(riders[index], ledger.riders[names[index]])
    prove ledger.carries(names[index], id) == (ledger.carriers.get(id) == names[index])
  }

  at_most_one_carrier(riders, id)
}

proof fn at_most_one_carrier(riders: [Rider], parcel: Text) {
  require every later in 0..riders.size {
    every earlier in 0..later {
      not (riders[earlier].account.parcels.has(parcel)
        and riders[later].account.parcels.has(parcel))
    }
  }

  claim riders.count(rider => rider.account.parcels.has(parcel)) <= 1
}

internal proof fn parcel_is_in_one_place(ledger: Ledger, parcel: Text, name: Text, other: Text) {
  claim if ledger.carries(name, parcel) {
    not ledger.is_free(parcel)
      and not ledger.is_delivered(parcel)
      and (other == name or not ledger.carries(other, parcel))
  }
}

internal proof fn new_slips_await_nothing(ledger: Ledger, name: Text, slip: Text, now: Moment) {
  claim if deposits(ledger.history, slip) == 0 {
    not ledger.rider(name, now).account.deposits.has(slip)
  }

  // A rider who awaits its count adds one to the count in Ledger's claim.
  riders = ledger.riders.values()
  index = ledger.riders.keys().find(name) else return
  prove if riders[index].account.deposits.has(slip) {
    riders.count(rider => rider.account.deposits.has(slip)) > 0
  }
}

pub fn Ledger.new(take policy: Policy) -> Ledger {
  claim result.policy == old policy and result.riders.is_empty() and result.history.is_empty()
  claim result.surpluses.is_empty() and result.denied_pickups.count == 0
  claim every parcel: Text {
    every name: Text { result.denied_pickups.get(parcel, name) is none }
  }

  Ledger { policy }
}

// Returns the rider's record, or the one that they'd start with if they joined now.
internal spec fn Ledger.rider(self, name: Str, now: Moment) -> Rider {
  @riders.get(name) else Rider.new(now)
}

internal spec fn Ledger.carries(self, name: Text, parcel: Text) -> Bool {
  @riders.get(name) is some(rider) and rider.account.parcels.has(parcel)
}

pub spec fn Ledger.is_delivered(self, parcel: Text) -> Bool { @delivered.has(parcel) }

// Whether the parcel is neither with a rider nor delivered.
pub spec fn Ledger.is_free(self, parcel: Text) -> Bool {
  not @carriers.has(parcel) and not @is_delivered(parcel)
}

// Returns the price of the pickup that a delivery or a refusal reports on. A denied pickup is later
// than any that its rider is carrying, but a report can't rest on one that's dated after it.
internal spec fn Ledger.price_at_door(self, event: Event) -> Amount? {
  :delivery(parcel) | :refusal(parcel) = event.action else return none
  if @denied_pickups.get(parcel, event.rider) is some(pickup) and pickup.at <= event.at {
    return pickup.price
  }

  @rider(event.rider, event.at).account.parcels.get(parcel)
}

pub spec fn Ledger.allows(self, event: Event) -> Bool {
  price_at_door = @price_at_door(event)
  rider = @rider(event.rider, event.at)
  is_id_free = match event.action {
    :pickup(parcel, _) => @is_free(parcel)
    :deposit(slip, _) => deposits(@history, slip) == 0
    :repayment(receipt, _) => repayments(@history, receipt) == 0
    :delivery(_) | :refusal(_) | :count(_, _) | :waiver(_) | :recount(_, _) => true
  }

  is_id_free
    and (@riders.has(event.rider) or is_about_a_parcel(event))
    and rules.allows(@policy, rider, event.action, event.at, price_at_door)
    and @collected + rules.collected_by(event.action, price_at_door) <= Naira.units(Int.max_value())
}

// Whether the event is a pickup that's no mistake, but is denied: for the ceiling, for a pause, or
// because the parcel is with a rider.
pub spec fn Ledger.denies(self, event: Event) -> Bool {
  event.action is :pickup(parcel, price)
    and not @is_delivered(parcel)
    and event.at >= @rider(event.rider, event.at).last_event
    and not (@is_free(parcel) and @may_take(event.rider, price, event.at))
}

// Returns the surpluses that are already listed, with what the event finds of its slip's.
spec fn Ledger.surpluses_counted(self, event: Event) -> [Surplus] {
  :count(slip, _) | :recount(slip, _) = event.action else return @surpluses
  position = @surplus_by_slip.get(slip) else return @surpluses
  found = rules.surplus_found_by(@rider(event.rider, event.at), event.action)
  @surpluses[..position] + [Surplus { ..@surpluses[position], found }] + @surpluses[position + 1..]
}

// Each rider's events have to come in order of time. A rider joins with their first parcel.
pub fn Ledger.apply(edit self, event: Event) fails Rejection {
  claim succeeds == (old self).allows(event)
  claim if fails {
    identical(self, Ledger { ..old self, denied_pickups: @denied_pickups })
  } else {
    @history == old @history + [event]
  }

  claim if (old self).denies(event) and event.action is :pickup(parcel, _) {
    (fails :denied(_)) and (fails :denied(:with_a_rider)) == not (old self).is_free(parcel)
  }

  claim if fails and not (old self).denies(event) { identical(self, old self) }
  claim @policy == old @policy
  spec before = (old self).rider(event.rider, event.at)
  claim if fails :out_of_order { event.at < before.last_event }
  claim if succeeds {
    @riders.get(event.rider) is some(after)
      and rules.is_step(
        @policy,
        before,
        after,
        event.action,
        event.at,
        (old self).price_at_door(event),
      )
  }

  // Another rider's record changes only if they carry a parcel that the event reports on.
  claim every name: Text {
    name == event.rider
      or if succeeds
          and event.action is :delivery(parcel) | :refusal(parcel)
          and (old self).carries(name, parcel) {
            @riders.get(name) is some(carrier) and carrier.is_released((old @riders)[name], parcel)
          } else {
            identical(@riders.get(name), (old @riders).get(name))
          }
  }

  // A denied pickup is remembered until its rider's next pickup of the parcel, or anyone's report
  // on it. Mistakes don't count.
  claim every id: Text {
    every name: Text {
      is_theirs = name == event.rider
      @denied_pickups.get(id, name) == match event.action {
        :pickup(parcel, price) if parcel == id and is_theirs and (old self).denies(event) =>
          some(DeniedPickup { at: event.at, price, number: (old @denied_pickups).count })
        :pickup(parcel, _) if parcel == id and is_theirs and succeeds => none
        :delivery(parcel) | :refusal(parcel) if parcel == id and succeeds => none
        else => (old @denied_pickups).get(id, name)
      }
    }
  }

  claim @denied_pickups.count == (old @denied_pickups).count + if fails :denied(_) { 1 } else { 0 }

  // Only an accepted event takes a parcel or frees it.
  claim every id: Text {
    @is_free(id) == match event.action {
      :pickup(parcel, _) | :delivery(parcel) if parcel == id and succeeds => false
      :refusal(parcel) if parcel == id and succeeds => true
      else => (old self).is_free(id)
    }
  }

  // Each surplus is listed once. After that, only a count or a recount of a deposit's slip changes
  // it, and only in how much was found.
  spec extra = rules.surplus_of(before, event.action)
  spec counted = if succeeds { (old self).surpluses_counted(event) } else { old @surpluses }
  claim if succeeds
      and event.action is :deposit(slip, _) | :repayment(slip, _) | :recount(slip, _)
      and extra > 0 {
    found: Amount? = if event.action is :deposit(_, _) { none } else { extra }
    @surpluses
      == counted + [Surplus { at: event.at, rider: event.rider, slip, amount: extra, found }]
  } else {
    @surpluses == counted
  }

  claim every id: Text {
    if succeeds and event.action is :deposit(slip, _) and slip == id and extra > 0 {
      @surplus_by_slip.get(id) == (old @surpluses).size
    } else {
      @surplus_by_slip.get(id) == (old @surplus_by_slip).get(id)
    }
  }

  // Nobody who is late, or has too little room, is given a parcel.
  claim if succeeds and event.action is :pickup(_, price) {
    (old self).may_take(event.rider, price, event.at)
  }

  // Anyone else is given any parcel that's waiting to go out.
  claim if event.action is :pickup(parcel, price)
      and (old self).is_free(parcel)
      and event.at >= before.last_event
      and (old self).may_take(event.rider, price, event.at) {
    succeeds
  }

  // A rider can always hand in any amount, on a new slip.
  claim if event.action is :deposit(slip, _)
      and (old @riders).has(event.rider)
      and deposits(old @history, slip) == 0
      and event.at >= before.last_event {
    succeeds
  }

  match event.action {
    :pickup(parcel, price) => @pick_up(event, parcel, price)
    :delivery(parcel) => @deliver(event, parcel)
    :refusal(parcel) => @take_back(event, parcel)
    :deposit(slip, _) => @deposit(event, slip)
    :count(slip, _) => @count(event, slip)
    :repayment(receipt, _) => @repay(event, receipt)
    :waiver(_) => @waive(event)
    :recount(slip, _) => @recount(event, slip)
  }
}

// Each kind of event has a method below. Ledger's claims tie the history to the other fields, and
// have to hold whenever a method returns, so each adds its own event to the history.

fn Ledger.pick_up(edit self, event: Event, parcel: Text, price: Amount) {
  proved require event.action == :pickup(parcel, price)

  if @delivered.has(parcel) { fail Rejection.parcel_taken }
  if @pickup_denial(event.rider, parcel, price, event.at) is some(denial) {
    @denied_pickups.put(parcel, event.rider, event.at, price)
    fail Rejection.denied(denial)
  }

  proof parcel_is_in_one_place(self, parcel, event.rider, event.rider)
  apply_or_join(edit @riders, @policy, event, none)
  @carriers[parcel] = event.rider
  @denied_pickups.remove(parcel, event.rider)
  @history = proof_only(@history + [event])
}

fn Ledger.deliver(edit self, event: Event, parcel: Text) {
  proved require event.action == :delivery(parcel)

  price = @latest_price(event, parcel)
  collected = @collected.checked_add(price else 0) else fail Rejection.too_large
  apply_or_join(edit @riders, @policy, event, price)
  end_pickups(edit @riders, edit @carriers, edit @denied_pickups, parcel, event.rider)
  @delivered.add(parcel)
  @collected = collected
  @history = proof_only(@history + [event])
}

// The customer turned the parcel away, so it may be sent out again.
fn Ledger.take_back(edit self, event: Event, parcel: Text) {
  proved require event.action == :refusal(parcel)

  price = @latest_price(event, parcel)
  apply_or_join(edit @riders, @policy, event, price)
  end_pickups(edit @riders, edit @carriers, edit @denied_pickups, parcel, event.rider)
  @history = proof_only(@history + [event])
}

fn Ledger.deposit(edit self, event: Event, slip: Text) {
  proved require event.action is :deposit(id, _) and id == slip

  if @used_slips.has(slip) { fail Rejection.slip_reused }
  proof new_slips_await_nothing(self, event.rider, slip, event.at)
  edit rider = @riders.get(event.rider) else fail Rejection.unknown_rider
  excess = rider.apply(@policy, event.action, event.at, none)
  if excess.surplus > 0 {
    @surplus_by_slip[slip] = @surpluses.size
    @surpluses.push(Surplus { at: event.at, rider: event.rider, slip, amount: excess.surplus })
  }

  @used_slips.add(slip)
  @history = proof_only(@history + [event])
}

fn Ledger.count(edit self, event: Event, slip: Text) {
  proved require event.action is :count(id, _) and id == slip

  edit rider = @riders.get(event.rider) else fail Rejection.slip_not_awaiting
  excess = rider.apply(@policy, event.action, event.at, none)
  if @surplus_by_slip.get(slip) is some(position) { @surpluses[position].found = excess.found }
  @history = proof_only(@history + [event])
}

fn Ledger.repay(edit self, event: Event, receipt: Text) {
  proved require event.action is :repayment(id, _) and id == receipt

  if @used_receipts.has(receipt) { fail Rejection.receipt_reused }
  edit rider = @riders.get(event.rider) else fail Rejection.unknown_rider
  excess = rider.apply(@policy, event.action, event.at, none)
  if excess.surplus > 0 {
    @surpluses.push(counted_surplus(event, receipt, excess.surplus))
  }

  @used_receipts.add(receipt)
  @history = proof_only(@history + [event])
}

fn Ledger.waive(edit self, event: Event) {
  proved require event.action is :waiver(_)

  edit rider = @riders.get(event.rider) else fail Rejection.nothing_owed
  _ = rider.apply(@policy, event.action, event.at, none)
  @history = proof_only(@history + [event])
}

fn Ledger.recount(edit self, event: Event, slip: Text) {
  proved require event.action is :recount(id, _) and id == slip

  edit rider = @riders.get(event.rider) else fail Rejection.slip_not_short
  excess = rider.apply(@policy, event.action, event.at, none)
  if @surplus_by_slip.get(slip) is some(position) { @surpluses[position].found = excess.found }
  if excess.surplus > 0 {
    @surpluses.push(counted_surplus(event, slip, excess.surplus))
  }

  @history = proof_only(@history + [event])
}

// Applies an event about a parcel to its rider. A newcomer joins by it, if it's accepted.
fn apply_or_join(edit riders: Map<Text, Rider>, policy: Policy, event: Event, price: Amount?) {
  proved require every _, rider in riders { rider.follows(policy) }

  if edit riders.get(event.rider) is some(rider) {
    _ = rider.apply(policy, event.action, event.at, price)
  } else {
    var newcomer = Rider.new(event.at)
    _ = newcomer.apply(policy, event.action, event.at, price)
    riders[event.rider] = newcomer
  }
}

// The first report on a parcel ends every pickup of it, whoever was carrying it.
fn end_pickups(
  edit riders: Map<Text, Rider>,
  edit carriers: Map<Text, Text>,
  edit denied_pickups: DeniedPickups,
  parcel: Str,
  reporter: Str,
) {
  if carriers.swap_remove(parcel) is some(carrier) and carrier != reporter {
    riders[carrier].release(parcel)
  }

  denied_pickups.remove_all(parcel)
}

// A repayment's or a recount's surplus is counted as it comes, so it's all found.
fn counted_surplus(event: Event, slip: Str, amount: Amount) -> Surplus {
  Surplus { at: event.at, rider: event.rider, slip, amount, found: amount }
}

// Returns the denied pickup that this delivery or refusal shows to have gone out.
internal fn Ledger.denied_pickup_behind(self, event: Event) -> DeniedPickup? {
  if event.action is :delivery(parcel) | :refusal(parcel)
      and @denied_pickups.get(parcel, event.rider) is some(pickup)
      and pickup.at <= event.at {
    return pickup
  }

  none
}

// Returns why a pickup of an undelivered parcel is denied, or none if it isn't.
fn Ledger.pickup_denial(self, name: Str, parcel: Str, price: Amount, now: Moment) -> Denial? {
  if not @carriers.has(parcel) { return @denial(name, price, now) }
  if @riders.get(name) is some(rider) and now < rider.last_event { fail Rejection.out_of_order }
  :with_a_rider
}

// Returns the price of the rider's latest pickup of the parcel, or none if they have none.
fn Ledger.latest_price(self, event: Event, parcel: Str) -> Amount? {
  if @denied_pickup_behind(event) is some(pickup) { return pickup.price }
  (try @riders.get(event.rider)).account.parcels.get(parcel)
}

pub spec fn Ledger.may_take(self, name: Str, price: Amount, now: Moment) -> Bool {
  rider = @riders.get(name) else return price <= @policy.levels[0].ceiling
  rider.may_take(@policy, price, now)
}

// Returns why the rider can't take a parcel at this price, or none if they can. Someone who has no
// events yet is at the first level.
pub fn Ledger.denial(self, name: Str, price: Amount, now: Moment) -> Denial? fails Rejection {
  claim fails == (@riders.get(name) is some(rider) and now < rider.last_event)
  claim if succeeds { (result is none) == @may_take(name, price, now) }
  claim if succeeds and result is some(denial) { @rider(name, now).explains(denial, @policy, now) }

  rider = @riders.get(name) else return Rider.new(now).denial(@policy, price, now)
  if now < rider.last_event { fail Rejection.out_of_order }
  rider.denial(@policy, price, now)
}

// Returns none for someone who has no events.
pub fn Ledger.status(self, name: Str, now: Moment) -> Status? fails Rejection {
  claim fails == (@riders.get(name) is some(rider) and now < rider.last_event)
  claim if succeeds { (result is none) == not @riders.has(name) }
  claim if succeeds and result is some(status) { status.describes(@rider(name, now), @policy, now) }

  rider = try @riders.get(name)
  if now < rider.last_event { fail Rejection.out_of_order }
  Status.of(rider, @policy, now)
}

pub fn Ledger.rider_names(self) -> List<Text> { @riders.keys() }

pub fn Ledger.books(self) -> Books {
  claim result.is_balanced() and result.collected == @collected
  claim result.confirmed == @riders.values().sum(rider => rider.account.books.confirmed)
  claim result.awaiting == @riders.values().sum(rider => rider.account.books.awaiting)
  claim result.written_off == @riders.values().sum(rider => rider.account.books.written_off)
  claim result.held == @riders.values().sum(rider => rider.account.books.held)

  Books.total(@riders.map((_, rider) => rider.account.books))
}
