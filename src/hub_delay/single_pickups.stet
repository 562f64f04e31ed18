// The argument for logs in which no parcel has more than one pickup.
part of hub_delay

// Each pickup's parcel is free in both ledgers, so the same riders join them.
internal proof fn agree_with_single_pickups(
  policy: Policy,
  first: [Event],
  second: [Event],
  one: Ledger,
  other: Ledger,
  now: Moment,
) {
  require lead_to_ledgers(policy, first, second, one, other, now)
  require has_single_pickups(first), has_single_pickups(second)
  decreases first.size + second.size

  claim agree(one, other, now) and same_work(one, other)

  first_earlier = all_but_last(first)
  second_earlier = all_but_last(second)
  one_before = replayed(policy, first_earlier) else return
  other_before = replayed(policy, second_earlier) else return
  if first.last() is some(event) and is_bookkeeping(event.action) {
    agree_with_single_pickups(policy, first_earlier, second, one_before, other, now)
    bookkeeping_for_one(one_before, other, one, event, now)
  } else if second.last() is some(event) and is_bookkeeping(event.action) {
    agree_with_single_pickups(policy, second_earlier, first, other_before, one, now)
    bookkeeping_for_one(other_before, one, other, event, now)
  } else if first.last() is some(event) {
    prove second.last() == event
    agree_with_single_pickups(
      policy, first_earlier, second_earlier, one_before, other_before, event.at,
    )
    if event.action is :pickup(parcel, _) {
      free_until_a_pickup(policy, first_earlier, one_before, parcel)
      free_until_a_pickup(policy, second_earlier, other_before, parcel)
    }

    same_work_uses_the_same_slips(one_before, other_before)
    work_stays_together(one_before, other_before, one, other, event)
    event_for_both(one_before, other_before, one, other, event)
    ledgers_wait(one, other, event.at, now)
  }
}

proof fn free_until_a_pickup(policy: Policy, events: [Event], ledger: Ledger, parcel: Text) {
  require identical(replayed(policy, events), some(ledger)), pickups(events, parcel) == 0
  decreases events.size

  claim ledger.is_free(parcel)
  claim every name: Text { ledger.denied_pickups.get(parcel, name) is none }

  event = events.last() else return
  earlier = events[..events.size - 1]
  before = replayed(policy, earlier) else return
  free_until_a_pickup(policy, earlier, before, parcel)
  parcel_is_in_one_place(before, parcel, event.rider, event.rider)
}
