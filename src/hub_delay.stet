// The proof that a hub's delay never makes a rider late. Nothing calls this module.
//
// Take two logs with the same pickups, deliveries, refusals and deposits. Their counts may come at
// any time or never, and find any amount. The two ledgers start on the same clock, and no event
// takes them off it.
import ./events { Action, Event }
import ./history { deposits, without_counts }
import ./ledger { Ledger }
import ./money { Amount }
import ./policy { Policy }
import ./pouch { due_before }
import ./replay { Replay, events_at, replayed, tried }
import ./rider { Rider }
import ./rules
import ./time_order { counts_reorder_nothing, is_chronological }

pub proof fn hub_delay_makes_nobody_late(
  policy: Policy,
  first: [Event],
  second: [Event],
  until: Moment,
  one: Replay,
  other: Replay,
  name: Text,
) {
  require without_counts(first) == without_counts(second)
  require identical(one, Replay.of(policy, first, until))
  require identical(other, Replay.of(policy, second, until))

  // A short count lowers the ceiling, so its date can decide which parcels a rider is given.
  spec all_counts_are_full = has_no_shortfall(one.ledger) and has_no_shortfall(other.ledger)

  require all_counts_are_full
    or pickup_answers(policy, events_at(first, one.order))
      == pickup_answers(policy, events_at(second, other.order))

  // Both accept the same pickups, deliveries, refusals and deposits.
  claim without_counts(one.ledger.history) == without_counts(other.ledger.history)
  claim one.ledger.riders.has(name) == other.ledger.riders.has(name)
  claim if one.status(name) returns some(status) and other.status(name) returns some(other_status) {
    status.is_paused == other_status.is_paused
      and status.overdue == other_status.overdue
      and status.deadline == other_status.deadline
      and (not all_counts_are_full or status.credit == other_status.credit)
  }

  counts_reorder_nothing(first, second, one.order, other.order, until)
  histories_agree(
    policy,
    events_at(first, one.order),
    events_at(second, other.order),
    one.ledger,
    other.ledger,
    until,
  )
}

// Says of each pickup, in turn, whether the rider was given the parcel.
spec fn pickup_answers(policy: Policy, events: [Event]) -> [Bool] {
  event = events.last() else return []
  earlier = events[..events.size - 1]
  if event.action is not :pickup(_, _) { return pickup_answers(policy, earlier) }
  pickup_answers(policy, earlier)
    + [replayed(policy, earlier) is some(ledger) and ledger.allows(event)]
}

spec fn has_no_shortfall(ledger: Ledger) -> Bool {
  every _, rider in ledger.riders { rider.account.books.written_off == 0 }
}

// They owe the same cash by every moment, and would be given the same deadline for more.
spec fn on_same_clock(policy: Policy, one: Rider, other: Rider, now: Moment) -> Bool {
  one.last_event <= now
    and other.last_event <= now
    and one.account.books.held == other.account.books.held
    and one.account.to_come == other.account.to_come
    and (every parcel: Text {
      one.account.parcels.get(parcel) == other.account.parcels.get(parcel)
    })
    and (every moment: Moment {
      due_before(one.account.pouch.collections, moment)
        == due_before(other.account.pouch.collections, moment)
    })
    and one.trust_at(policy, now).deadline_credit == other.trust_at(policy, now).deadline_credit
}

proof fn riders_act(
  policy: Policy,
  one: Rider,
  other: Rider,
  one_after: Rider,
  other_after: Rider,
  action: Action,
  now: Moment,
  denied_price: Amount?,
) {
  require on_same_clock(policy, one, other, now)
  require rules.is_step(policy, one, one_after, action, now, denied_price)
  require rules.is_step(policy, other, other_after, action, now, denied_price)
  require action is not :count(_, _)

  claim on_same_clock(policy, one_after, other_after, now)
}

// They've accepted the same events, apart from counts, and each rider is on the same clock in both.
spec fn agree(one: Ledger, other: Ledger, now: Moment) -> Bool {
  one.policy == other.policy
    and one.collected == other.collected
    and without_counts(one.history) == without_counts(other.history)
    and (every parcel: Text {
      one.is_free(parcel) == other.is_free(parcel)
        and one.denied_pickups.get(parcel) == other.denied_pickups.get(parcel)
    })
    and every name: Text {
      one.riders.has(name) == other.riders.has(name)
        and (not one.riders.has(name)
          or on_same_clock(one.policy, one.riders[name], other.riders[name], now))
    }
}

proof fn ledgers_wait(one: Ledger, other: Ledger, now: Moment, later: Moment) {
  require agree(one, other, now), now <= later

  claim agree(one, other, later)
}

proof fn count_for_one(one: Ledger, other: Ledger, after: Ledger, event: Event, now: Moment) {
  require agree(one, other, now), event.action is :count(_, _), event.at <= now
  require identical(tried(one, event), some(after))

  claim agree(after, other, now)
}

proof fn counts_use_no_id(events: [Event], id: Text) {
  claim deposits(without_counts(events), id) == deposits(events, id)
}

proof fn newcomers_agree(one: Ledger, other: Ledger, name: Text, now: Moment) {
  require agree(one, other, now)

  claim on_same_clock(one.policy, one.rider(name, now), other.rider(name, now), now)
}

proof fn new_slips_await_nothing(ledger: Ledger, name: Text, slip: Text, now: Moment) {
  claim if deposits(ledger.history, slip) == 0 {
    not ledger.rider(name, now).account.deposits.has(slip)
  }
}

// This is why no backlog of counts can get a deposit rejected.
proof fn same_answer(one: Ledger, other: Ledger, event: Event) {
  require agree(one, other, event.at), event.action is not :count(_, _)
  require event.action is not :pickup(_, _) or (has_no_shortfall(one) and has_no_shortfall(other))

  claim one.allows(event) == other.allows(event)

  newcomers_agree(one, other, event.rider, event.at)
  first = one.rider(event.rider, event.at)
  second = other.rider(event.rider, event.at)
  match event.action {
    :pickup(_, price) => {
      prove first.account.books.written_off == 0 and second.account.books.written_off == 0
      prove first.trust_at(one.policy, event.at).credit
        == second.trust_at(one.policy, event.at).credit
      prove first.may_take(one.policy, price, event.at)
        == second.may_take(one.policy, price, event.at)
    }
    :deposit(id, _) => {
      counts_use_no_id(one.history, id)
      counts_use_no_id(other.history, id)
      new_slips_await_nothing(one, event.rider, id, event.at)
      new_slips_await_nothing(other, event.rider, id, event.at)
    }
    else => {}
  }
}

proof fn event_for_both(
  one: Ledger,
  other: Ledger,
  one_after: Ledger,
  other_after: Ledger,
  event: Event,
) {
  require agree(one, other, event.at), event.action is not :count(_, _)
  require one.allows(event) == other.allows(event)
  require identical(tried(one, event), some(one_after))
  require identical(tried(other, event), some(other_after))

  claim agree(one_after, other_after, event.at)

  if one.allows(event) {
    name = event.rider
    newcomers_agree(one, other, name, event.at)
    prove one_after.riders.has(name) and other_after.riders.has(name)
    riders_act(
      one.policy,
      one.rider(name, event.at),
      other.rider(name, event.at),
      one_after.riders[name],
      other_after.riders[name],
      event.action,
      event.at,
      one.denied_price(event),
    )
    prove every each: Text {
      each == name or identical(one_after.riders.get(each), one.riders.get(each))
    }

    prove every each: Text {
      each == name or identical(other_after.riders.get(each), other.riders.get(each))
    }
  } else {
    prove one.denies(event) == other.denies(event)
  }
}

proof fn shortfalls_stay(ledger: Ledger, after: Ledger, event: Event) {
  require identical(tried(ledger, event), some(after)), has_no_shortfall(after)

  claim has_no_shortfall(ledger)
}

// The induction. It takes a count off the end of either list, or else the same event off both.
proof fn histories_agree(
  policy: Policy,
  first: [Event],
  second: [Event],
  one: Ledger,
  other: Ledger,
  now: Moment,
) {
  require without_counts(first) == without_counts(second)
  require is_chronological(first, now), is_chronological(second, now)
  require identical(replayed(policy, first), some(one)),
    identical(replayed(policy, second), some(other))
  require pickup_answers(policy, first) == pickup_answers(policy, second)
    or (has_no_shortfall(one) and has_no_shortfall(other))
  decreases first.size + second.size

  claim agree(one, other, now)

  if first.last() is some(event) and event.action is :count(_, _) {
    earlier = first[..first.size - 1]
    before = replayed(policy, earlier) else return
    if has_no_shortfall(one) { shortfalls_stay(before, one, event) }
    histories_agree(policy, earlier, second, before, other, now)
    count_for_one(before, other, one, event, now)
  } else if second.last() is some(event) and event.action is :count(_, _) {
    earlier = second[..second.size - 1]
    before = replayed(policy, earlier) else return
    if has_no_shortfall(other) { shortfalls_stay(before, other, event) }
    histories_agree(policy, earlier, first, before, one, now)
    count_for_one(before, one, other, event, now)
  } else if first.last() is some(event) {
    prove second.last() == event
    first_earlier = first[..first.size - 1]
    second_earlier = second[..second.size - 1]
    one_before = replayed(policy, first_earlier) else return
    other_before = replayed(policy, second_earlier) else return
    if has_no_shortfall(one) { shortfalls_stay(one_before, one, event) }
    if has_no_shortfall(other) { shortfalls_stay(other_before, other, event) }
    histories_agree(policy, first_earlier, second_earlier, one_before, other_before, event.at)
    if event.action is not :pickup(_, _) or (has_no_shortfall(one) and has_no_shortfall(other)) {
      same_answer(one_before, other_before, event)
    }

    event_for_both(one_before, other_before, one, other, event)
    ledgers_wait(one, other, event.at, now)
  }
}
