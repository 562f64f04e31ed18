// The argument for logs in which no two deposits share a slip.
part of hub_delay

// Each deposit's slip is new in both ledgers, whoever has joined them.
proof fn agree_with_distinct_slips(
  policy: Policy,
  first: [Event],
  second: [Event],
  one: Ledger,
  other: Ledger,
  now: Moment,
) {
  require lead_to_ledgers(policy, first, second, one, other, now)
  require has_distinct_slips(first), has_distinct_slips(second)
  decreases first.size + second.size

  claim agree(one, other, now)

  first_earlier = all_but_last(first)
  second_earlier = all_but_last(second)
  one_before = replayed(policy, first_earlier) else return
  other_before = replayed(policy, second_earlier) else return
  if first.last() is some(event) and is_bookkeeping(event.action) {
    agree_with_distinct_slips(policy, first_earlier, second, one_before, other, now)
    bookkeeping_for_one(one_before, other, one, event, now)
  } else if second.last() is some(event) and is_bookkeeping(event.action) {
    agree_with_distinct_slips(policy, second_earlier, first, other_before, one, now)
    bookkeeping_for_one(other_before, one, other, event, now)
  } else if first.last() is some(event) {
    prove second.last() == event
    agree_with_distinct_slips(
      policy, first_earlier, second_earlier, one_before, other_before, event.at,
    )
    if event.action is :deposit(slip, _) {
      unused_until_a_deposit(policy, first_earlier, one_before, slip)
      unused_until_a_deposit(policy, second_earlier, other_before, slip)
    }

    event_for_both(one_before, other_before, one, other, event)
    ledgers_wait(one, other, event.at, now)
  }
}

proof fn unused_until_a_deposit(policy: Policy, events: [Event], ledger: Ledger, slip: Text) {
  require identical(replayed(policy, events), some(ledger)), deposits(events, slip) == 0
  decreases events.size

  claim deposits(ledger.history, slip) == 0

  if events.is_empty() { return }
  earlier = events[..events.size - 1]
  before = replayed(policy, earlier) else return
  unused_until_a_deposit(policy, earlier, before, slip)
}
