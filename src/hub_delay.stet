// The proof that a hub's delay never makes a rider late. Nothing calls this module.
//
// Take two logs with the same pickups, deliveries, refusals and deposits. Their bookkeeping, which
// is their counts, recounts, repayments and waivers, may come at any time or never, and be of any
// amount. The two ledgers start on the same clock, and no event takes them off it.
import ./events { Action, Event }
import ./history {
  deposits, has_distinct_slips, has_single_pickups, is_bookkeeping, pickups, without_bookkeeping,
  without_bookkeeping_or_pickups,
}
import ./ledger { Ledger, new_slips_await_nothing, parcel_is_in_one_place }
import ./money { Amount }
import ./policy { Policy }
import ./pouch { due_before }
import ./replay { Replay, events_at, replayed, tried }
import ./rider { Rider }
import ./rules
import ./time_order {
  bookkeeping_reorders_nothing, is_chronological, pickups_stay_single, slips_stay_distinct,
}

// This holds however many pickups a parcel has, and whichever are accepted. Slips have to be
// distinct because a rider may have joined in only one log, and there could use up another's slip.
pub proof fn bookkeeping_moves_nobodys_cash(
  policy: Policy,
  first: [Event],
  second: [Event],
  until: Moment,
  one: Replay,
  other: Replay,
  name: Text,
) {
  require without_bookkeeping(first) == without_bookkeeping(second)
  require has_distinct_slips(first), has_distinct_slips(second)
  require identical(one, Replay.of(policy, first, until))
  require identical(other, Replay.of(policy, second, until))

  claim one.ledger.collected == other.ledger.collected
  claim if one.status(name) returns some(status) and other.status(name) returns some(other_status) {
    status.books.held == other_status.books.held
      and status.is_paused == other_status.is_paused
      and status.deadline == other_status.deadline
      and every moment: Moment {
        due_before(status.collections, moment) == due_before(other_status.collections, moment)
      }
  }

  claim if one.status(name) returns some(status) and not other.ledger.riders.has(name) {
    status.books.held == 0 and not status.is_paused and status.deadline == policy.levels[0].deadline
  }

  bookkeeping_reorders_nothing(first, second, one.order, other.order, until)
  slips_stay_distinct(first, one.order, until)
  slips_stay_distinct(second, other.order, until)
  agree_with_distinct_slips(
    policy,
    events_at(first, one.order),
    events_at(second, other.order),
    one.ledger,
    other.ledger,
    until,
  )
  prove on_same_clock(policy, one.ledger.rider(name, until), other.ledger.rider(name, until), until)
}

// Where no parcel has more than one pickup, it doesn't matter which pickups are accepted.
pub proof fn bookkeeping_changes_no_cash_deadline_or_pause(
  policy: Policy,
  first: [Event],
  second: [Event],
  until: Moment,
  one: Replay,
  other: Replay,
  name: Text,
) {
  require without_bookkeeping(first) == without_bookkeeping(second)
  require has_single_pickups(first), has_single_pickups(second)
  require identical(one, Replay.of(policy, first, until))
  require identical(other, Replay.of(policy, second, until))

  claim without_bookkeeping_or_pickups(one.ledger.history)
    == without_bookkeeping_or_pickups(other.ledger.history)
  claim one.ledger.riders.has(name) == other.ledger.riders.has(name)
  claim if one.status(name) returns some(status) and other.status(name) returns some(other_status) {
    status.books.held == other_status.books.held
      and status.is_paused == other_status.is_paused
      and status.deadline == other_status.deadline
      and every moment: Moment {
        due_before(status.collections, moment) == due_before(other_status.collections, moment)
      }
  }

  bookkeeping_reorders_nothing(first, second, one.order, other.order, until)

  // Putting either log in order of time repeats no pickup.
  pickups_stay_single(first, one.order, until)
  pickups_stay_single(second, other.order, until)
  agree_with_single_pickups(
    policy,
    events_at(first, one.order),
    events_at(second, other.order),
    one.ledger,
    other.ledger,
    until,
  )
}

// Nor does it matter how many pickups a parcel has, or whether slips are shared, if the same
// pickups are accepted.
pub proof fn hub_delay_makes_nobody_late(
  policy: Policy,
  first: [Event],
  second: [Event],
  until: Moment,
  one: Replay,
  other: Replay,
  name: Text,
) {
  require without_bookkeeping(first) == without_bookkeeping(second)
  require identical(one, Replay.of(policy, first, until))
  require identical(other, Replay.of(policy, second, until))

  // A short count leaves less room, so its date can decide which parcels a rider is given.
  spec all_counts_are_full = has_no_shortfall(one.ledger) and has_no_shortfall(other.ledger)

  require all_counts_are_full
    or pickup_answers(policy, events_at(first, one.order))
      == pickup_answers(policy, events_at(second, other.order))

  // Both accept the same pickups, deliveries, refusals and deposits.
  claim without_bookkeeping(one.ledger.history) == without_bookkeeping(other.ledger.history)
  claim one.ledger.riders.has(name) == other.ledger.riders.has(name)
  claim if one.status(name) returns some(status) and other.status(name) returns some(other_status) {
    status.is_paused == other_status.is_paused
      and status.overdue == other_status.overdue
      and status.deadline == other_status.deadline
      and (not all_counts_are_full or status.credit == other_status.credit)
  }

  bookkeeping_reorders_nothing(first, second, one.order, other.order, until)
  agree_with_same_pickups(
    policy,
    events_at(first, one.order),
    events_at(second, other.order),
    one.ledger,
    other.ledger,
    until,
  )
}

// Says of each pickup, in turn, whether the rider was given the parcel.
spec fn pickup_answers(policy: Policy, events: [Event]) -> [Bool] {
  event = events.last() else return []
  earlier = events[..events.size - 1]
  if event.action is not :pickup(_, _) { return pickup_answers(policy, earlier) }
  pickup_answers(policy, earlier)
    + [replayed(policy, earlier) is some(ledger) and ledger.allows(event)]
}

// A shortfall that's since been settled or recounted still counts.
spec fn has_no_shortfall(ledger: Ledger) -> Bool {
  every _, rider in ledger.riders { rider.account.debts.shortfalls.is_empty() }
}

// They owe the same cash by every moment, and would be given the same deadline for more.
internal spec fn on_same_clock(policy: Policy, one: Rider, other: Rider, now: Moment) -> Bool {
  one.last_event <= now
    and other.last_event <= now
    and one.account.books.held == other.account.books.held
    and (every moment: Moment {
      due_before(one.account.pouch.collections(), moment)
        == due_before(other.account.pouch.collections(), moment)
    })
    and one.trust_at(policy, now).deadline_credit == other.trust_at(policy, now).deadline_credit
}

internal proof fn riders_act(
  policy: Policy,
  one: Rider,
  other: Rider,
  one_after: Rider,
  other_after: Rider,
  action: Action,
  now: Moment,
  price: Amount?,
  other_price: Amount?,
) {
  require on_same_clock(policy, one, other, now)
  require rules.is_step(policy, one, one_after, action, now, price)
  require rules.is_step(policy, other, other_after, action, now, other_price)
  require rules.collected_by(action, price) == rules.collected_by(action, other_price)
  require not is_bookkeeping(action)

  claim on_same_clock(policy, one_after, other_after, now)
}

// Returns what the rider would collect for the parcel, whether they were given it or denied it.
spec fn price_to_collect(ledger: Ledger, name: Text, parcel: Text) -> Amount? {
  if ledger.denied_pickups.get(parcel, name) is some(pickup) { return pickup.price }
  price_carried(ledger, name, parcel)
}

spec fn price_carried(ledger: Ledger, name: Text, parcel: Text) -> Amount? {
  (try ledger.riders.get(name)).account.parcels.get(parcel)
}

spec fn to_come(ledger: Ledger, name: Text) -> Amount {
  ledger.riders.get(name)?.account.to_come else 0
}

spec fn denials_are_past(ledger: Ledger, now: Moment) -> Bool {
  every name: Text {
    every parcel: Text {
      if ledger.denied_pickups.get(parcel, name) is some(pickup) { pickup.at <= now }
    }
  }
}

spec fn same_prices(one: Ledger, other: Ledger) -> Bool {
  every name: Text {
    every parcel: Text {
      price_to_collect(one, name, parcel) == price_to_collect(other, name, parcel)
    }
  }
}

// Someone who hasn't joined is on a new rider's clock.
spec fn same_clocks(one: Ledger, other: Ledger, now: Moment) -> Bool {
  every name: Text {
    on_same_clock(one.policy, one.rider(name, now), other.rider(name, now), now)
  }
}

// They agree on all that can make a rider late, though one may have denied a pickup that the other
// accepted.
spec fn agree(one: Ledger, other: Ledger, now: Moment) -> Bool {
  one.policy == other.policy
    and one.collected == other.collected
    and (every parcel: Text { one.is_delivered(parcel) == other.is_delivered(parcel) })
    and denials_are_past(one, now)
    and denials_are_past(other, now)
    and same_prices(one, other)
    and same_clocks(one, other, now)
}

// They have the same riders, and have accepted the same deliveries, refusals and deposits.
spec fn same_work(one: Ledger, other: Ledger) -> Bool {
  without_bookkeeping_or_pickups(one.history) == without_bookkeeping_or_pickups(other.history)
    and every name: Text { one.riders.has(name) == other.riders.has(name) }
}

// They've given each pickup the same answer too.
spec fn same_pickups(one: Ledger, other: Ledger) -> Bool {
  without_bookkeeping(one.history) == without_bookkeeping(other.history)
    and (every parcel: Text { one.is_free(parcel) == other.is_free(parcel) })
    and every name: Text { same_load(one, other, name) }
}

spec fn same_load(one: Ledger, other: Ledger, name: Text) -> Bool {
  to_come(one, name) == to_come(other, name) and every parcel: Text {
    price_carried(one, name, parcel) == price_carried(other, name, parcel)
  }
}

proof fn ledgers_wait(one: Ledger, other: Ledger, now: Moment, later: Moment) {
  require agree(one, other, now), now <= later

  claim agree(one, other, later)
}

// Only a rider's own delivery, or their deposit of cash that they hold, can move their clock.
proof fn clock_stays_put(before: Ledger, after: Ledger, event: Event, name: Text, now: Moment) {
  require identical(tried(before, event), some(after))
  require before.rider(name, now).last_event <= now, event.at <= now
  require name != event.rider
    or not before.allows(event)
    or event.action is not (:delivery(_) | :deposit(_, _))
    or (event.action is :deposit(_, _) and before.rider(name, now).account.books.held == 0)

  claim on_same_clock(before.policy, before.rider(name, now), after.rider(name, now), now)

  if name == event.rider and before.allows(event) {
    was = before.rider(name, event.at)
    step_moves_no_clock(
      before.policy,
      was,
      after.riders[name],
      event.action,
      event.at,
      before.price_at_door(event),
      now,
    )
    prove on_same_clock(before.policy, before.rider(name, now), was, now)
  }
}

proof fn step_moves_no_clock(
  policy: Policy,
  before: Rider,
  after: Rider,
  action: Action,
  at: Moment,
  price: Amount?,
  now: Moment,
) {
  require rules.is_step(policy, before, after, action, at, price)
  require before.last_event <= at <= now
  require action is not (:delivery(_) | :deposit(_, _))
    or (action is :deposit(_, _) and before.account.books.held == 0)

  claim on_same_clock(policy, before, after, now)
}

proof fn bookkeeping_for_one(one: Ledger, other: Ledger, after: Ledger, event: Event, now: Moment) {
  require agree(one, other, now), is_bookkeeping(event.action), event.at <= now
  require identical(tried(one, event), some(after))

  claim agree(after, other, now)
  claim if same_work(one, other) { same_work(after, other) }
  claim if same_pickups(one, other) { same_pickups(after, other) }

  prove every name: Text {
    every parcel: Text {
      price_to_collect(after, name, parcel) == price_to_collect(one, name, parcel)
    }
  }

  prove every name: Text {
    on_same_clock(one.policy, after.rider(name, now), other.rider(name, now), now)
  } by {
    prove on_same_clock(one.policy, one.rider(name, now), other.rider(name, now), now)
    clock_stays_put(one, after, event, name, now)
  }
}

proof fn bookkeeping_uses_no_slip(events: [Event], id: Text) {
  claim deposits(without_bookkeeping_or_pickups(events), id) == deposits(events, id)
}

proof fn same_work_uses_the_same_slips(one: Ledger, other: Ledger) {
  require same_work(one, other)

  claim every slip: Text { deposits(one.history, slip) == deposits(other.history, slip) } by {
    bookkeeping_uses_no_slip(one.history, slip)
    bookkeeping_uses_no_slip(other.history, slip)
  }
}

proof fn riders_agree(one: Ledger, other: Ledger, name: Text, now: Moment) {
  require agree(one, other, now)

  claim on_same_clock(one.policy, one.rider(name, now), other.rider(name, now), now)
}

// This is why no count, or backlog of counts, can get a delivery or a deposit rejected.
internal proof fn same_answer(one: Ledger, other: Ledger, event: Event) {
  require agree(one, other, event.at)
  require event.action is :delivery(_) | :refusal(_)
    or (event.action is :deposit(_, _) and same_work(one, other))

  claim one.allows(event) == other.allows(event)
  claim one.price_at_door(event) == other.price_at_door(event)

  riders_agree(one, other, event.rider, event.at)
  if event.action is :deposit(id, _) {
    // The slip is new in both ledgers, or in neither.
    same_work_uses_the_same_slips(one, other)
    new_slips_await_nothing(one, event.rider, id, event.at)
    new_slips_await_nothing(other, event.rider, id, event.at)
  } else if event.action is :delivery(id) | :refusal(id) {
    prove price_to_collect(one, event.rider, id) == price_to_collect(other, event.rider, id)
  }
}

proof fn same_answer_to_a_pickup(one: Ledger, other: Ledger, event: Event) {
  require agree(one, other, event.at), same_work(one, other), same_pickups(one, other)
  require event.action is :pickup(_, _)
  require has_no_shortfall(one), has_no_shortfall(other)

  claim one.allows(event) == other.allows(event)

  :pickup(parcel, price) = event.action else return
  riders_agree(one, other, event.rider, event.at)
  parcel_is_in_one_place(one, parcel, event.rider, event.rider)
  parcel_is_in_one_place(other, parcel, event.rider, event.rider)
  first = one.rider(event.rider, event.at)
  second = other.rider(event.rider, event.at)
  prove first.account.debts.shortfalls.is_empty() and second.account.debts.shortfalls.is_empty()
  prove first.trust_at(one.policy, event.at).credit == second.trust_at(one.policy, event.at).credit
}

// A pickup sets its rider's price at the door, whether it's accepted or denied.
proof fn price_after(ledger: Ledger, after: Ledger, event: Event, name: Text, parcel: Text) {
  require identical(tried(ledger, event), some(after))
  require ledger.rider(event.rider, event.at).last_event <= event.at

  claim price_to_collect(after, name, parcel) == match event.action {
    :pickup(id, price) if id == parcel and name == event.rider and not ledger.is_delivered(id) =>
      some(price)
    :delivery(id) | :refusal(id) if id == parcel and ledger.allows(event) => none
    else => price_to_collect(ledger, name, parcel)
  }

  parcel_is_in_one_place(ledger, parcel, name, event.rider)
  parcel_is_in_one_place(ledger, parcel, event.rider, name)
}

// Only an accepted pickup loads a parcel, and anyone's report on it unloads it.
proof fn load_after(ledger: Ledger, after: Ledger, event: Event, name: Text) {
  require identical(tried(ledger, event), some(after))

  spec is_accepted = ledger.allows(event)

  claim to_come(after, name)
    == to_come(ledger, name) + match event.action {
      :pickup(_, price) if is_accepted and name == event.rider => price
      :delivery(id) | :refusal(id) if is_accepted => -(price_carried(ledger, name, id) else 0)
      else => 0
    }

  claim every parcel: Text {
    price_carried(after, name, parcel) == match event.action {
      :pickup(id, price) if is_accepted and id == parcel and name == event.rider => some(price)
      :delivery(id) | :refusal(id) if is_accepted and id == parcel => none
      else => price_carried(ledger, name, parcel)
    }
  }
}

// The same event, other than bookkeeping, takes two ledgers that agree to these two.
spec fn both_try(
  one: Ledger,
  other: Ledger,
  one_after: Ledger,
  other_after: Ledger,
  event: Event,
) -> Bool {
  agree(one, other, event.at)
    and not is_bookkeeping(event.action)
    and (if event.action is :deposit(slip, _) {
      deposits(one.history, slip) == deposits(other.history, slip)
    } else {
      true
    })
    and identical(tried(one, event), some(one_after))
    and identical(tried(other, event), some(other_after))
}

proof fn clocks_stay_together(
  one: Ledger,
  other: Ledger,
  one_after: Ledger,
  other_after: Ledger,
  event: Event,
  name: Text,
) {
  spec now = event.at

  require both_try(one, other, one_after, other_after, event)

  claim on_same_clock(one.policy, one_after.rider(name, now), other_after.rider(name, now), now)

  riders_agree(one, other, name, now)
  if event.action is :delivery(_) | :refusal(_) { same_answer(one, other, event) }
  if name == event.rider and one.allows(event) and other.allows(event) {
    riders_act(
      one.policy,
      one.rider(name, now),
      other.rider(name, now),
      one_after.riders[name],
      other_after.riders[name],
      event.action,
      now,
      one.price_at_door(event),
      other.price_at_door(event),
    )
    return
  }

  // If just one ledger accepts a deposit, its rider hasn't joined the other, and so holds nothing.
  if event.action is :deposit(slip, _) {
    new_slips_await_nothing(one, name, slip, now)
    new_slips_await_nothing(other, name, slip, now)
  }

  clock_stays_put(one, one_after, event, name, now)
  clock_stays_put(other, other_after, event, name, now)
}

proof fn prices_stay_together(
  one: Ledger,
  other: Ledger,
  one_after: Ledger,
  other_after: Ledger,
  event: Event,
  name: Text,
) {
  require both_try(one, other, one_after, other_after, event)

  claim every parcel: Text {
    price_to_collect(one_after, name, parcel) == price_to_collect(other_after, name, parcel)
  } by {
    riders_agree(one, other, event.rider, event.at)
    if event.action is :delivery(_) | :refusal(_) { same_answer(one, other, event) }
    price_after(one, one_after, event, name, parcel)
    price_after(other, other_after, event, name, parcel)
    prove price_to_collect(one, name, parcel) == price_to_collect(other, name, parcel)
  }
}

proof fn event_for_both(
  one: Ledger,
  other: Ledger,
  one_after: Ledger,
  other_after: Ledger,
  event: Event,
) {
  require both_try(one, other, one_after, other_after, event)

  claim agree(one_after, other_after, event.at)

  if event.action is :delivery(_) | :refusal(_) { same_answer(one, other, event) }
  now = event.at
  prove every name: Text {
    on_same_clock(one.policy, one_after.rider(name, now), other_after.rider(name, now), now)
  } by {
    clocks_stay_together(one, other, one_after, other_after, event, name)
  }

  prove every name: Text {
    every parcel: Text {
      price_to_collect(one_after, name, parcel) == price_to_collect(other_after, name, parcel)
    }
  } by {
    prices_stay_together(one, other, one_after, other_after, event, name)
  }
}

proof fn work_stays_together(
  one: Ledger,
  other: Ledger,
  one_after: Ledger,
  other_after: Ledger,
  event: Event,
) {
  require both_try(one, other, one_after, other_after, event), same_work(one, other)
  require if event.action is :pickup(parcel, _) { one.is_free(parcel) == other.is_free(parcel) }

  claim same_work(one_after, other_after)

  if event.action is not :pickup(_, _) { same_answer(one, other, event) }

  // No count can have lowered a newcomer's ceiling, so even their pickup gets the same answer.
  prove if not one.riders.has(event.rider) { one.allows(event) == other.allows(event) }
}

proof fn pickups_stay_together(
  one: Ledger,
  other: Ledger,
  one_after: Ledger,
  other_after: Ledger,
  event: Event,
) {
  require both_try(one, other, one_after, other_after, event)
  require same_pickups(one, other), one.allows(event) == other.allows(event)

  claim same_pickups(one_after, other_after)

  prove every name: Text { same_load(one_after, other_after, name) } by {
    load_after(one, one_after, event, name)
    load_after(other, other_after, event, name)
  }
}

proof fn shortfalls_stay(ledger: Ledger, after: Ledger, event: Event) {
  require identical(tried(ledger, event), some(after)), has_no_shortfall(after)

  claim has_no_shortfall(ledger)

  prove every name, rider in ledger.riders { rider.account.debts.shortfalls.is_empty() } by {
    prove after.riders.has(name) and after.riders[name].account.debts.shortfalls.is_empty()
  }
}

proof fn free_until_a_pickup(policy: Policy, events: [Event], ledger: Ledger, parcel: Text) {
  require identical(replayed(policy, events), some(ledger)), pickups(events, parcel) == 0
  decreases events.size

  claim ledger.is_free(parcel)
  claim every name: Text { ledger.denied_pickups.get(parcel, name) is none }

  event = events.last() else return
  earlier = events[..events.size - 1]
  before = replayed(policy, earlier) else return
  free_until_a_pickup(policy, earlier, before, parcel)
  parcel_is_in_one_place(before, parcel, event.rider, event.rider)
}

proof fn unused_until_a_deposit(policy: Policy, events: [Event], ledger: Ledger, slip: Text) {
  require identical(replayed(policy, events), some(ledger)), deposits(events, slip) == 0
  decreases events.size

  claim deposits(ledger.history, slip) == 0

  if events.is_empty() { return }
  earlier = events[..events.size - 1]
  before = replayed(policy, earlier) else return
  unused_until_a_deposit(policy, earlier, before, slip)
}

// Whether the lists are in order of time up to `now`, differ only in their bookkeeping, and lead to
// these ledgers. Each induction starts from this. It takes bookkeeping off the end of either list,
// or else the same event off both.
spec fn lead_to_ledgers(
  policy: Policy,
  first: [Event],
  second: [Event],
  one: Ledger,
  other: Ledger,
  now: Moment,
) -> Bool {
  without_bookkeeping(first) == without_bookkeeping(second)
    and is_chronological(first, now)
    and is_chronological(second, now)
    and identical(replayed(policy, first), some(one))
    and identical(replayed(policy, second), some(other))
}

spec fn all_but_last(events: [Event]) -> [Event] { events[..max(events.size - 1, 0)] }

// Each deposit's slip is new in both ledgers, whoever has joined them.
proof fn agree_with_distinct_slips(
  policy: Policy,
  first: [Event],
  second: [Event],
  one: Ledger,
  other: Ledger,
  now: Moment,
) {
  require lead_to_ledgers(policy, first, second, one, other, now)
  require has_distinct_slips(first), has_distinct_slips(second)
  decreases first.size + second.size

  claim agree(one, other, now)

  first_earlier = all_but_last(first)
  second_earlier = all_but_last(second)
  one_before = replayed(policy, first_earlier) else return
  other_before = replayed(policy, second_earlier) else return
  if first.last() is some(event) and is_bookkeeping(event.action) {
    agree_with_distinct_slips(policy, first_earlier, second, one_before, other, now)
    bookkeeping_for_one(one_before, other, one, event, now)
  } else if second.last() is some(event) and is_bookkeeping(event.action) {
    agree_with_distinct_slips(policy, second_earlier, first, other_before, one, now)
    bookkeeping_for_one(other_before, one, other, event, now)
  } else if first.last() is some(event) {
    prove second.last() == event
    agree_with_distinct_slips(
      policy, first_earlier, second_earlier, one_before, other_before, event.at,
    )
    if event.action is :deposit(slip, _) {
      unused_until_a_deposit(policy, first_earlier, one_before, slip)
      unused_until_a_deposit(policy, second_earlier, other_before, slip)
    }

    event_for_both(one_before, other_before, one, other, event)
    ledgers_wait(one, other, event.at, now)
  }
}

// Each pickup's parcel is free in both ledgers, so the same riders join them.
internal proof fn agree_with_single_pickups(
  policy: Policy,
  first: [Event],
  second: [Event],
  one: Ledger,
  other: Ledger,
  now: Moment,
) {
  require lead_to_ledgers(policy, first, second, one, other, now)
  require has_single_pickups(first), has_single_pickups(second)
  decreases first.size + second.size

  claim agree(one, other, now) and same_work(one, other)

  first_earlier = all_but_last(first)
  second_earlier = all_but_last(second)
  one_before = replayed(policy, first_earlier) else return
  other_before = replayed(policy, second_earlier) else return
  if first.last() is some(event) and is_bookkeeping(event.action) {
    agree_with_single_pickups(policy, first_earlier, second, one_before, other, now)
    bookkeeping_for_one(one_before, other, one, event, now)
  } else if second.last() is some(event) and is_bookkeeping(event.action) {
    agree_with_single_pickups(policy, second_earlier, first, other_before, one, now)
    bookkeeping_for_one(other_before, one, other, event, now)
  } else if first.last() is some(event) {
    prove second.last() == event
    agree_with_single_pickups(
      policy, first_earlier, second_earlier, one_before, other_before, event.at,
    )
    if event.action is :pickup(parcel, _) {
      free_until_a_pickup(policy, first_earlier, one_before, parcel)
      free_until_a_pickup(policy, second_earlier, other_before, parcel)
    }

    same_work_uses_the_same_slips(one_before, other_before)
    work_stays_together(one_before, other_before, one, other, event)
    event_for_both(one_before, other_before, one, other, event)
    ledgers_wait(one, other, event.at, now)
  }
}

// Each event gets the same answer from both ledgers, so they differ only in their bookkeeping.
proof fn agree_with_same_pickups(
  policy: Policy,
  first: [Event],
  second: [Event],
  one: Ledger,
  other: Ledger,
  now: Moment,
) {
  require lead_to_ledgers(policy, first, second, one, other, now)
  require pickup_answers(policy, first) == pickup_answers(policy, second)
    or (has_no_shortfall(one) and has_no_shortfall(other))
  decreases first.size + second.size

  claim agree(one, other, now) and same_work(one, other) and same_pickups(one, other)

  first_earlier = all_but_last(first)
  second_earlier = all_but_last(second)
  one_before = replayed(policy, first_earlier) else return
  other_before = replayed(policy, second_earlier) else return
  if first.last() is some(event) and is_bookkeeping(event.action) {
    if has_no_shortfall(one) { shortfalls_stay(one_before, one, event) }
    agree_with_same_pickups(policy, first_earlier, second, one_before, other, now)
    bookkeeping_for_one(one_before, other, one, event, now)
  } else if second.last() is some(event) and is_bookkeeping(event.action) {
    if has_no_shortfall(other) { shortfalls_stay(other_before, other, event) }
    agree_with_same_pickups(policy, second_earlier, first, other_before, one, now)
    bookkeeping_for_one(other_before, one, other, event, now)
  } else if first.last() is some(event) {
    prove second.last() == event
    if has_no_shortfall(one) { shortfalls_stay(one_before, one, event) }
    if has_no_shortfall(other) { shortfalls_stay(other_before, other, event) }
    agree_with_same_pickups(
      policy, first_earlier, second_earlier, one_before, other_before, event.at,
    )
    if event.action is not :pickup(_, _) {
      same_answer(one_before, other_before, event)
    } else if has_no_shortfall(one) and has_no_shortfall(other) {
      same_answer_to_a_pickup(one_before, other_before, event)
    }

    same_work_uses_the_same_slips(one_before, other_before)
    work_stays_together(one_before, other_before, one, other, event)
    pickups_stay_together(one_before, other_before, one, other, event)
    event_for_both(one_before, other_before, one, other, event)
    ledgers_wait(one, other, event.at, now)
  }
}
