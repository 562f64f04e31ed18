// The argument for logs that accept the same pickups, as they do if no count is short.
part of hub_delay

// Each event gets the same answer from both ledgers, so they differ only in their bookkeeping.
proof fn agree_with_same_pickups(
  policy: Policy,
  first: [Event],
  second: [Event],
  one: Ledger,
  other: Ledger,
  now: Moment,
) {
  require lead_to_ledgers(policy, first, second, one, other, now)
  require pickup_answers(policy, first) == pickup_answers(policy, second)
    or (has_no_shortfall(one) and has_no_shortfall(other))
  decreases first.size + second.size

  claim agree(one, other, now) and same_work(one, other) and same_pickups(one, other)

  first_earlier = all_but_last(first)
  second_earlier = all_but_last(second)
  one_before = replayed(policy, first_earlier) else return
  other_before = replayed(policy, second_earlier) else return
  if first.last() is some(event) and is_bookkeeping(event.action) {
    if has_no_shortfall(one) { shortfalls_stay(one_before, one, event) }
    agree_with_same_pickups(policy, first_earlier, second, one_before, other, now)
    bookkeeping_for_one(one_before, other, one, event, now)
  } else if second.last() is some(event) and is_bookkeeping(event.action) {
    if has_no_shortfall(other) { shortfalls_stay(other_before, other, event) }
    agree_with_same_pickups(policy, second_earlier, first, other_before, one, now)
    bookkeeping_for_one(other_before, one, other, event, now)
  } else if first.last() is some(event) {
    prove second.last() == event
    if has_no_shortfall(one) { shortfalls_stay(one_before, one, event) }
    if has_no_shortfall(other) { shortfalls_stay(other_before, other, event) }
    agree_with_same_pickups(
      policy, first_earlier, second_earlier, one_before, other_before, event.at,
    )
    if event.action is not :pickup(_, _) {
      same_answer(one_before, other_before, event)
    } else if has_no_shortfall(one) and has_no_shortfall(other) {
      same_answer_to_a_pickup(one_before, other_before, event)
    }

    same_work_uses_the_same_slips(one_before, other_before)
    work_stays_together(one_before, other_before, one, other, event)
    pickups_stay_together(one_before, other_before, one, other, event)
    event_for_both(one_before, other_before, one, other, event)
    ledgers_wait(one, other, event.at, now)
  }
}

proof fn same_answer_to_a_pickup(one: Ledger, other: Ledger, event: Event) {
  require agree(one, other, event.at), same_work(one, other), same_pickups(one, other)
  require event.action is :pickup(_, _)
  require has_no_shortfall(one), has_no_shortfall(other)

  claim one.allows(event) == other.allows(event)

  :pickup(parcel, price) = event.action else return
  riders_agree(one, other, event.rider, event.at)
  parcel_is_in_one_place(one, parcel, event.rider, event.rider)
  parcel_is_in_one_place(other, parcel, event.rider, event.rider)
  first = one.rider(event.rider, event.at)
  second = other.rider(event.rider, event.at)
  prove first.account.debts.shortfalls.is_empty() and second.account.debts.shortfalls.is_empty()
  prove first.trust_at(one.policy, event.at).credit == second.trust_at(one.policy, event.at).credit
}

proof fn shortfalls_stay(ledger: Ledger, after: Ledger, event: Event) {
  require identical(tried(ledger, event), some(after)), has_no_shortfall(after)

  claim has_no_shortfall(ledger)

  prove every name, rider in ledger.riders { rider.account.debts.shortfalls.is_empty() } by {
    prove after.riders.has(name) and after.riders[name].account.debts.shortfalls.is_empty()
  }
}

proof fn pickups_stay_together(
  one: Ledger,
  other: Ledger,
  one_after: Ledger,
  other_after: Ledger,
  event: Event,
) {
  require both_try(one, other, one_after, other_after, event)
  require same_pickups(one, other), one.allows(event) == other.allows(event)

  claim same_pickups(one_after, other_after)

  prove every name: Text { same_load(one_after, other_after, name) } by {
    load_after(one, one_after, event, name)
    load_after(other, other_after, event, name)
  }
}

// Only an accepted pickup loads a parcel, and anyone's report on it unloads it.
proof fn load_after(ledger: Ledger, after: Ledger, event: Event, name: Text) {
  require identical(tried(ledger, event), some(after))

  spec is_accepted = ledger.allows(event)

  claim to_come(after, name)
    == to_come(ledger, name) + match event.action {
      :pickup(_, price) if is_accepted and name == event.rider => price
      :delivery(id) | :refusal(id) if is_accepted => -(price_carried(ledger, name, id) else 0)
      else => 0
    }

  claim every parcel: Text {
    price_carried(after, name, parcel) == match event.action {
      :pickup(id, price) if is_accepted and id == parcel and name == event.rider => some(price)
      :delivery(id) | :refusal(id) if is_accepted and id == parcel => none
      else => price_carried(ledger, name, parcel)
    }
  }
}
