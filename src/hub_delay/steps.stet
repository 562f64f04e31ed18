// The steps that the inductions share: two ledgers still agree after time passes, after bookkeeping
// in one, and after any other event in both.
part of hub_delay

// This is where each induction starts.
proof fn replays_lead_to_their_ledgers(logs: TwoLogs) {
  require logs.differ_only_in_bookkeeping()

  claim lead_to_ledgers(
    logs.policy,
    logs.first_tried(),
    logs.second_tried(),
    logs.one.ledger,
    logs.other.ledger,
    logs.until,
  )

  bookkeeping_reorders_nothing(
    logs.first, logs.second, logs.one.order, logs.other.order, logs.until,
  )
}

proof fn ledgers_wait(one: Ledger, other: Ledger, now: Moment, later: Moment) {
  require agree(one, other, now), now <= later

  claim agree(one, other, later)
}

proof fn riders_agree(one: Ledger, other: Ledger, name: Text, now: Moment) {
  require agree(one, other, now)

  claim on_same_clock(one.policy, one.rider(name, now), other.rider(name, now), now)
}

internal proof fn riders_act(
  policy: Policy,
  one: Rider,
  other: Rider,
  one_after: Rider,
  other_after: Rider,
  action: Action,
  now: Moment,
  price: Amount?,
  other_price: Amount?,
) {
  require on_same_clock(policy, one, other, now)
  require rules.is_step(policy, one, one_after, action, now, price)
  require rules.is_step(policy, other, other_after, action, now, other_price)
  require rules.collected_by(action, price) == rules.collected_by(action, other_price)
  require not is_bookkeeping(action)

  claim on_same_clock(policy, one_after, other_after, now)
}

// Only a rider's own delivery, or their deposit of cash that they hold, can move their clock.
proof fn clock_stays_put(before: Ledger, after: Ledger, event: Event, name: Text, now: Moment) {
  require identical(tried(before, event), some(after))
  require before.rider(name, now).last_event <= now, event.at <= now
  require name != event.rider
    or not before.allows(event)
    or event.action is not (:delivery(_) | :deposit(_, _))
    or (event.action is :deposit(_, _) and before.rider(name, now).account.books.held == 0)

  claim on_same_clock(before.policy, before.rider(name, now), after.rider(name, now), now)

  if name == event.rider and before.allows(event) {
    was = before.rider(name, event.at)
    step_moves_no_clock(
      before.policy,
      was,
      after.riders[name],
      event.action,
      event.at,
      before.price_at_door(event),
      now,
    )
    prove on_same_clock(before.policy, before.rider(name, now), was, now)
  }
}

proof fn step_moves_no_clock(
  policy: Policy,
  before: Rider,
  after: Rider,
  action: Action,
  at: Moment,
  price: Amount?,
  now: Moment,
) {
  require rules.is_step(policy, before, after, action, at, price)
  require before.last_event <= at <= now
  require action is not (:delivery(_) | :deposit(_, _))
    or (action is :deposit(_, _) and before.account.books.held == 0)

  claim on_same_clock(policy, before, after, now)
}

proof fn bookkeeping_for_one(one: Ledger, other: Ledger, after: Ledger, event: Event, now: Moment) {
  require agree(one, other, now), is_bookkeeping(event.action), event.at <= now
  require identical(tried(one, event), some(after))

  claim agree(after, other, now)
  claim if same_work(one, other) { same_work(after, other) }
  claim if same_pickups(one, other) { same_pickups(after, other) }

  prove every name: Text {
    every parcel: Text {
      price_to_collect(after, name, parcel) == price_to_collect(one, name, parcel)
    }
  }

  prove every name: Text {
    on_same_clock(one.policy, after.rider(name, now), other.rider(name, now), now)
  } by {
    prove on_same_clock(one.policy, one.rider(name, now), other.rider(name, now), now)
    clock_stays_put(one, after, event, name, now)
  }
}

proof fn bookkeeping_uses_no_slip(events: [Event], id: Text) {
  claim deposits(without_bookkeeping_or_pickups(events), id) == deposits(events, id)
}

proof fn same_work_uses_the_same_slips(one: Ledger, other: Ledger) {
  require same_work(one, other)

  claim every slip: Text { deposits(one.history, slip) == deposits(other.history, slip) } by {
    // Each ledger's deposits are among the work that they share.
    bookkeeping_uses_no_slip(one.history, slip)
    bookkeeping_uses_no_slip(other.history, slip)
  }
}

// This is why no count, or backlog of counts, can get a delivery or a deposit rejected.
internal proof fn same_answer(one: Ledger, other: Ledger, event: Event) {
  require agree(one, other, event.at)
  require event.action is :delivery(_) | :refusal(_)
    or (event.action is :deposit(_, _) and same_work(one, other))

  claim one.allows(event) == other.allows(event)
  claim one.price_at_door(event) == other.price_at_door(event)

  if event.action is :deposit(id, _) {
    // The slip is new in both ledgers, or in neither.
    same_work_uses_the_same_slips(one, other)
    new_slips_await_nothing(one, event.rider, id, event.at)
    new_slips_await_nothing(other, event.rider, id, event.at)
  } else if event.action is :delivery(id) | :refusal(id) {
    prove price_to_collect(one, event.rider, id) == price_to_collect(other, event.rider, id)
  }
}

// A pickup sets its rider's price at the door, whether it's accepted or denied.
proof fn price_after(ledger: Ledger, after: Ledger, event: Event, name: Text, parcel: Text) {
  require identical(tried(ledger, event), some(after))
  require ledger.rider(event.rider, event.at).last_event <= event.at

  claim price_to_collect(after, name, parcel) == match event.action {
    :pickup(id, price) if id == parcel and name == event.rider and not ledger.is_delivered(id) =>
      some(price)
    :delivery(id) | :refusal(id) if id == parcel and ledger.allows(event) => none
    else => price_to_collect(ledger, name, parcel)
  }

  parcel_is_in_one_place(ledger, parcel, name, event.rider)
  parcel_is_in_one_place(ledger, parcel, event.rider, name)
}

// The same event, other than bookkeeping, takes two ledgers that agree to these two.
spec fn both_try(
  one: Ledger,
  other: Ledger,
  one_after: Ledger,
  other_after: Ledger,
  event: Event,
) -> Bool {
  agree(one, other, event.at)
    and not is_bookkeeping(event.action)
    and (if event.action is :deposit(slip, _) {
      deposits(one.history, slip) == deposits(other.history, slip)
    } else {
      true
    })
    and identical(tried(one, event), some(one_after))
    and identical(tried(other, event), some(other_after))
}

proof fn clocks_stay_together(
  one: Ledger,
  other: Ledger,
  one_after: Ledger,
  other_after: Ledger,
  event: Event,
  name: Text,
) {
  spec now = event.at

  require both_try(one, other, one_after, other_after, event)

  claim on_same_clock(one.policy, one_after.rider(name, now), other_after.rider(name, now), now)

  riders_agree(one, other, name, now)
  if event.action is :delivery(_) | :refusal(_) { same_answer(one, other, event) }
  if name == event.rider and one.allows(event) and other.allows(event) {
    riders_act(
      one.policy,
      one.rider(name, now),
      other.rider(name, now),
      one_after.riders[name],
      other_after.riders[name],
      event.action,
      now,
      one.price_at_door(event),
      other.price_at_door(event),
    )
    return
  }

  // If just one ledger accepts a deposit, its rider hasn't joined the other, and so holds nothing.
  if event.action is :deposit(slip, _) {
    new_slips_await_nothing(one, name, slip, now)
    new_slips_await_nothing(other, name, slip, now)
  }

  clock_stays_put(one, one_after, event, name, now)
  clock_stays_put(other, other_after, event, name, now)
}

proof fn prices_stay_together(
  one: Ledger,
  other: Ledger,
  one_after: Ledger,
  other_after: Ledger,
  event: Event,
  name: Text,
) {
  require both_try(one, other, one_after, other_after, event)

  claim every parcel: Text {
    price_to_collect(one_after, name, parcel) == price_to_collect(other_after, name, parcel)
  } by {
    riders_agree(one, other, event.rider, event.at)
    if event.action is :delivery(_) | :refusal(_) { same_answer(one, other, event) }
    price_after(one, one_after, event, name, parcel)
    price_after(other, other_after, event, name, parcel)
    prove price_to_collect(one, name, parcel) == price_to_collect(other, name, parcel)
  }
}

proof fn event_for_both(
  one: Ledger,
  other: Ledger,
  one_after: Ledger,
  other_after: Ledger,
  event: Event,
) {
  require both_try(one, other, one_after, other_after, event)

  claim agree(one_after, other_after, event.at)

  if event.action is :delivery(_) | :refusal(_) { same_answer(one, other, event) }
  now = event.at
  prove every name: Text {
    on_same_clock(one.policy, one_after.rider(name, now), other_after.rider(name, now), now)
  } by {
    clocks_stay_together(one, other, one_after, other_after, event, name)
  }

  prove every name: Text {
    every parcel: Text {
      price_to_collect(one_after, name, parcel) == price_to_collect(other_after, name, parcel)
    }
  } by {
    prices_stay_together(one, other, one_after, other_after, event, name)
  }
}

proof fn work_stays_together(
  one: Ledger,
  other: Ledger,
  one_after: Ledger,
  other_after: Ledger,
  event: Event,
) {
  require both_try(one, other, one_after, other_after, event), same_work(one, other)
  require if event.action is :pickup(parcel, _) { one.is_free(parcel) == other.is_free(parcel) }

  claim same_work(one_after, other_after)

  if event.action is not :pickup(_, _) { same_answer(one, other, event) }

  // No count can have lowered a newcomer's ceiling, so even their pickup gets the same answer.
  prove if not one.riders.has(event.rider) { one.allows(event) == other.allows(event) }
}
