// What it means for two ledgers to agree, in the three strengths that the inductions keep.
part of hub_delay

// Whether the lists are in order of time up to `now`, differ only in their bookkeeping, and lead to
// these ledgers. Each induction starts from this. It takes bookkeeping off the end of either list,
// or else the same event off both.
spec fn lead_to_ledgers(
  policy: Policy,
  first: [Event],
  second: [Event],
  one: Ledger,
  other: Ledger,
  now: Moment,
) -> Bool {
  without_bookkeeping(first) == without_bookkeeping(second)
    and is_chronological(first, now)
    and is_chronological(second, now)
    and identical(replayed(policy, first), some(one))
    and identical(replayed(policy, second), some(other))
}

spec fn all_but_last(events: [Event]) -> [Event] { events[..max(events.size - 1, 0)] }

// They owe the same cash by every moment, and would be given the same deadline for more.
internal spec fn on_same_clock(policy: Policy, one: Rider, other: Rider, now: Moment) -> Bool {
  one.last_event <= now
    and other.last_event <= now
    and one.account.books.held == other.account.books.held
    and (every moment: Moment {
      due_before(one.account.pouch.collections(), moment)
        == due_before(other.account.pouch.collections(), moment)
    })
    and one.trust_at(policy, now).deadline_credit == other.trust_at(policy, now).deadline_credit
}

// Returns what the rider would collect for the parcel, whether they were given it or denied it.
spec fn price_to_collect(ledger: Ledger, name: Text, parcel: Text) -> Amount? {
  if ledger.denied_pickups.get(parcel, name) is some(pickup) { return pickup.price }
  price_carried(ledger, name, parcel)
}

spec fn price_carried(ledger: Ledger, name: Text, parcel: Text) -> Amount? {
  (try ledger.riders.get(name)).account.parcels.get(parcel)
}

spec fn to_come(ledger: Ledger, name: Text) -> Amount {
  ledger.riders.get(name)?.account.to_come else 0
}

spec fn denials_are_past(ledger: Ledger, now: Moment) -> Bool {
  every name: Text {
    every parcel: Text {
      if ledger.denied_pickups.get(parcel, name) is some(pickup) { pickup.at <= now }
    }
  }
}

spec fn same_prices(one: Ledger, other: Ledger) -> Bool {
  every name: Text {
    every parcel: Text {
      price_to_collect(one, name, parcel) == price_to_collect(other, name, parcel)
    }
  }
}

// Someone who hasn't joined is on a new rider's clock.
spec fn same_clocks(one: Ledger, other: Ledger, now: Moment) -> Bool {
  every name: Text {
    on_same_clock(one.policy, one.rider(name, now), other.rider(name, now), now)
  }
}

// They agree on all that can make a rider late, though one may have denied a pickup that the other
// accepted.
spec fn agree(one: Ledger, other: Ledger, now: Moment) -> Bool {
  one.policy == other.policy
    and one.collected == other.collected
    and (every parcel: Text { one.is_delivered(parcel) == other.is_delivered(parcel) })
    and denials_are_past(one, now)
    and denials_are_past(other, now)
    and same_prices(one, other)
    and same_clocks(one, other, now)
}

// They have the same riders, and have accepted the same deliveries, refusals and deposits.
spec fn same_work(one: Ledger, other: Ledger) -> Bool {
  without_bookkeeping_or_pickups(one.history) == without_bookkeeping_or_pickups(other.history)
    and every name: Text { one.riders.has(name) == other.riders.has(name) }
}

// They've given each pickup the same answer too.
spec fn same_pickups(one: Ledger, other: Ledger) -> Bool {
  without_bookkeeping(one.history) == without_bookkeeping(other.history)
    and (every parcel: Text { one.is_free(parcel) == other.is_free(parcel) })
    and every name: Text { same_load(one, other, name) }
}

spec fn same_load(one: Ledger, other: Ledger, name: Text) -> Bool {
  to_come(one, name) == to_come(other, name) and every parcel: Text {
    price_carried(one, name, parcel) == price_carried(other, name, parcel)
  }
}
