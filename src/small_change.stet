// The proofs that small change gets its week, and that no other deadline moves. Nothing calls this
// module.
import ./events { Event }
import ./ledger { Ledger }
import ./money { Amount, Naira }
import ./pouch { Collection, Pouch, due_before, left_after }
import ./replay { tried }
import ./rules { collected_by, is_left_by_deposit }

spec fn cash_of(ledger: Ledger, name: Text) -> [Collection] {
  rider = ledger.riders.get(name) else return []
  rider.account.pouch.collections()
}

// Whether it's what's left of the same delivery's cash.
spec fn comes_from(cash: Collection, was: Collection) -> Bool {
  cash.parcel == was.parcel and cash.collected_at == was.collected_at and cash.amount <= was.amount
}

// Only a rider's own deposit moves their deadlines, never to an earlier time, never for cash that's
// overdue, and never if no level has a tolerance.
pub proof fn deadlines_move_fairly(before: Ledger, after: Ledger, event: Event, name: Text) {
  require identical(tried(before, event), some(after))

  spec may_move = event.rider == name
    and event.action is :deposit(_, _)
    and before.policy.levels.any(level => level.tolerance > 0)

  claim every cash in cash_of(after, name) {
    (event.rider == name and event.action == :delivery(cash.parcel) and before.allows(event))
      or any was in cash_of(before, name) {
        comes_from(cash, was)
          and (cash.due == was.due or (may_move and event.at <= was.due < cash.due))
      }
  }

  if event.rider != name or not before.allows(event) {
    prove cash_of(after, name) == cash_of(before, name)
    return
  }

  rider = before.rider(name, event.at)
  was_held = cash_of(before, name)
  held = cash_of(after, name)
  prove was_held == rider.account.pouch.collections()
  if event.action is :deposit(_, amount) {
    rank = before.policy.rank(rider.trust_at(before.policy, event.at).deadline_credit)
    what_a_deposit_leaves(
      rider.account.pouch,
      after.riders[name].account.pouch,
      min(amount, rider.account.books.held),
      before.policy.levels[rank].tolerance,
      event.at,
    )
  } else if event.action is :delivery(parcel) and held != was_held {
    new = Collection {
      parcel,
      amount: collected_by(event.action, before.price_at_door(event)),
      collected_at: event.at,
      due: event.at + rider.trust_at(before.policy, event.at).deadline(before.policy),
    }

    permutation_all(held, was_held + [new], cash => cash.parcel == parcel or was_held.has(cash))
  } else {
    prove held == was_held
  }
}

proof fn what_a_deposit_leaves(
  before: Pouch,
  after: Pouch,
  paid: Amount,
  tolerance: Amount,
  now: Moment,
) {
  spec was_held = before.collections()
  spec held = after.collections()

  require is_left_by_deposit(held, was_held, paid, tolerance, now)
  require after.total == before.total - paid

  claim if after.total <= tolerance and due_before(held, now) == 0 {
    every cash in held { cash.due >= now + 168h }
  }

  claim every cash in held {
    any was in was_held {
      comes_from(cash, was)
        and (cash.due == was.due or (tolerance > 0 and now <= was.due < cash.due))
    }
  }

  if after.total <= tolerance and due_before(was_held, now) <= paid {
    overdue_cash_is_paid_first(was_held, paid, now)
  }
}

proof fn overdue_cash_is_paid_first(held: [Collection], paid: Naira, now: Moment) {
  require every later in 0..held.size {
    every earlier in 0..later { held[earlier].due <= held[later].due }
  }

  require every cash in held { cash.amount > 0 }
  require due_before(held, now) <= paid
  decreases held.size

  claim every cash in left_after(held, paid) { cash.due >= now }

  first = held.first() else return
  if first.due < now {
    overdue_cash_is_paid_first(held[1..], paid - first.amount, now)
  }
}

// Returns the ledger that comes of trying these events next.
spec fn continued(ledger: Ledger, events: [Event]) -> Ledger? {
  event = events.last() else return ledger
  tried(try continued(ledger, events[..events.size - 1]), event)
}

// A rider who hands in all but their tolerance, leaving nothing overdue, can be paused in the next
// 168 hours only over a parcel that they deliver afterward, whatever else happens.
pub proof fn small_change_pauses_nobody(
  before: Ledger,
  after: Ledger,
  deposit: Event,
  later: [Event],
  last: Ledger,
  now: Moment,
) {
  spec name = deposit.rider
  spec trust = before.rider(name, deposit.at).trust_at(before.policy, deposit.at)

  // A shortfall may have left their own level below this one, but never above it.
  spec tolerance = before.policy.levels[before.policy.rank(trust.deadline_credit)].tolerance

  require deposit.action is :deposit(_, _), before.allows(deposit)
  require identical(tried(before, deposit), some(after))
  require identical(continued(after, later), some(last))
  require now <= deposit.at + 168h

  require cash_of(after, name).sum(cash => cash.amount) <= tolerance
  require every cash in cash_of(after, name) { cash.due >= deposit.at }

  claim if last.status(name, now) returns some(status) and status.is_paused {
    any cash in status.collections { cash.due < now and is_delivered_in(later, name, cash.parcel) }
  }

  :deposit(_, amount) = deposit.action else return
  what_a_deposit_leaves(
    before.riders[name].account.pouch,
    after.riders[name].account.pouch,
    min(amount, before.rider(name, deposit.at).account.books.held),
    tolerance,
    deposit.at,
  )
  nothing_falls_due_sooner(after, later, last, name, deposit.at + 168h)
}

spec fn is_delivered_in(events: [Event], name: Text, parcel: Text) -> Bool {
  events.any(event => event.rider == name and event.action == :delivery(parcel))
}

proof fn nothing_falls_due_sooner(
  first: Ledger,
  events: [Event],
  last: Ledger,
  name: Text,
  due: Moment,
) {
  require identical(continued(first, events), some(last))
  require every cash in cash_of(first, name) { cash.due >= due }
  decreases events.size

  claim every cash in cash_of(last, name) {
    cash.due >= due or is_delivered_in(events, name, cash.parcel)
  }

  event = events.last() else return
  earlier = events[..events.size - 1]
  before = continued(first, earlier) else return
  nothing_falls_due_sooner(first, earlier, before, name, due)
  deadlines_move_fairly(before, last, event, name)
}
