// When an action is accepted, and what it has to do to the rider, as terms for claims. The code
// never calls these, so a slip in it can't change them too.
//
// `price_at_door` is the price of the rider's latest pickup of the parcel that the action reports
// on, or none if they have no such pickup. `Ledger.price_at_door` says which pickup that is.
import ./account { Deposit }
import ./debts { Shortfall, is_repaid }
import ./events { Action }
import ./journal { amended, count_changes, pause_changes }
import ./money { Amount, Naira }
import ./policy { Policy }
import ./pouch { Collection, due_before, left_after, postponed }
import ./rider { Rider }

// Nothing else is a reason to reject an action. In particular, uncounted slips are none.
pub spec fn allows(
  policy: Policy,
  rider: Rider,
  action: Action,
  now: Moment,
  price_at_door: Amount?,
) -> Bool {
  account = rider.account
  now >= rider.last_event and match action {
    :pickup(parcel, price) => not account.parcels.has(parcel) and rider.may_take(policy, price, now)
    :delivery(_) | :refusal(_) => price_at_door is not none
    :deposit(slip, _) => not account.deposits.has(slip)
    :count(slip, counted) =>
      account.deposits.get(slip) is some(deposit) and counted <= deposit.amount
    :repayment(_, _) => true
    :waiver(slip) => account.debts.shortfalls.get(slip) is some(shortfall) and shortfall.owed > 0
    :recount(slip, total) => account.debts.shortfalls.get(slip) is some(shortfall)
      and shortfall.found < shortfall.deposit.paid
      and shortfall.found < total <= shortfall.deposit.amount
  }
}

// All that an accepted action does.
pub spec fn is_step(
  policy: Policy,
  before: Rider,
  after: Rider,
  action: Action,
  now: Moment,
  price_at_door: Amount?,
) -> Bool {
  is_full_count = action is :count(_, _) and shortfall_of(before, action) == 0
  after.last_event == (if is_full_count { before.last_event } else { now })
    and tracks_ids(before, after, action)
    and moves_cash(before, after, action, price_at_door)
    and moves_debts(before, after, action, now)
    and keeps_deadlines(policy, before, after, action, now, price_at_door)
    and moves_credit(policy, before, after, action, after.last_event)
    and keeps_journal(before, after, action, after.last_event)
}

// A parcel is carried from its pickup to the door, and a slip awaits from its deposit to its count.
spec fn tracks_ids(before: Rider, after: Rider, action: Action) -> Bool {
  every id: Text {
    after.account.parcels.get(id) == match action {
      :pickup(parcel, price) if parcel == id => some(price)
      :delivery(parcel) | :refusal(parcel) if parcel == id => none
      else => before.account.parcels.get(id)
    }
      and after.account.deposits.get(id) == match action {
        :deposit(slip, amount) if slip == id =>
          some(Deposit { amount, paid: paid_by(before, action) })
        :count(slip, _) if slip == id => none
        else => before.account.deposits.get(id)
      }
  }
}

// Returns the cash that the action takes from a customer.
pub spec fn collected_by(action: Action, price_at_door: Amount?) -> Naira {
  if action is :delivery(_) and price_at_door is some(price) { price } else { 0 }
}

// Returns the held cash that the action hands in. The rest of a deposit is surplus.
spec fn paid_by(rider: Rider, action: Action) -> Amount {
  if action is :deposit(_, amount) { min(amount, rider.account.books.held) } else { 0 }
}

// Returns the part of that which isn't overdue.
spec fn on_time_in(rider: Rider, action: Action, now: Moment) -> Amount {
  max(paid_by(rider, action) - due_before(rider.account.pouch.collections(), now), 0)
}

// Returns the cash that the action finds missing.
pub spec fn shortfall_of(rider: Rider, action: Action) -> Amount {
  :count(slip, counted) = action else return 0
  deposit = rider.account.deposits.get(slip) else return 0
  max(deposit.paid - counted, 0)
}

// Returns the written-off cash that the action brings back.
spec fn recovered_by(rider: Rider, action: Action) -> Naira {
  debts = rider.account.debts
  match action {
    :repayment(_, amount) => min(amount, debts.total)
    :recount(slip, _) if debts.shortfalls.get(slip) is some(shortfall) =>
      min(found_by(rider, action), shortfall.owed + shortfall.waived)
    else => 0
  }
}

// Returns the cash that a recount newly finds, ignoring any beyond what the deposit paid.
spec fn found_by(rider: Rider, action: Action) -> Naira {
  :recount(slip, total) = action else return 0
  shortfall = rider.account.debts.shortfalls.get(slip) else return 0
  min(total, shortfall.deposit.paid) - shortfall.found
}

// Returns the cash that the action brings in beyond what the books take.
pub spec fn surplus_of(rider: Rider, action: Action) -> Naira {
  match action {
    :deposit(_, amount) => amount - paid_by(rider, action)
    :repayment(_, amount) => amount - recovered_by(rider, action)
    :recount(_, _) => found_by(rider, action) - recovered_by(rider, action)
    else => 0
  }
}

// Returns what a count or a recount finds beyond the cash that its deposit paid.
pub spec fn surplus_found_by(rider: Rider, action: Action) -> Amount {
  match action {
    :count(slip, counted) if rider.account.deposits.get(slip) is some(deposit) =>
      max(counted - deposit.paid, 0)
    :recount(slip, total) if rider.account.debts.shortfalls.get(slip) is some(shortfall) =>
      max(total - shortfall.deposit.paid, 0)
    else => 0
  }
}

// Each total in the books moves by just what the action says.
spec fn moves_cash(before: Rider, after: Rider, action: Action, price_at_door: Amount?) -> Bool {
  was = before.account.books
  books = after.account.books
  collected = collected_by(action, price_at_door)
  deposited = paid_by(before, action)
  confirmed: Naira = if action is :count(slip, counted)
      and before.account.deposits.get(slip) is some(deposit) {
    min(counted, deposit.paid)
  } else {
    0
  }

  missing = shortfall_of(before, action)
  recovered = recovered_by(before, action)
  books.collected == was.collected + collected
    and books.held == was.held + collected - deposited
    and books.awaiting == was.awaiting + deposited - confirmed - missing
    and books.confirmed == was.confirmed + confirmed + recovered
    and books.written_off == was.written_off + missing - recovered
    and after.account.to_come
      == before.account.to_come + match action {
        :pickup(_, price) => price
        :delivery(parcel) | :refusal(parcel) => -(before.account.parcels.get(parcel) else 0)
        else => 0
      }
}

// A short count adds a debt for the missing cash, after the others. A repayment pays the oldest,
// a waiver forgives one, and a recount lowers what's owed or was waived on its slip.
spec fn moves_debts(before: Rider, after: Rider, action: Action, now: Moment) -> Bool {
  opaque
  was = before.account.debts.shortfalls
  shortfalls = after.account.debts.shortfalls
  missing = shortfall_of(before, action)
  match action {
    :count(slip, counted) if missing > 0 => shortfalls.keys() == was.keys() + [slip]
      and (every id: Text { id == slip or shortfalls.get(id) == was.get(id) })
      and shortfalls.get(slip) is some(new)
      and new.deposit == before.account.deposits.get(slip)
      and new.found == counted
      and not was.has(slip)
      and new.waived == 0
      and new.counted_at == now
      and new.owed == missing
    :repayment(_, _) => shortfalls.keys() == was.keys()
      and (every id: Text {
        after.account.debts.figures(id) == before.account.debts.figures(id)
      })
      and is_repaid(was.values(), shortfalls.values(), recovered_by(before, action))
    :waiver(slip) => shortfalls.keys() == was.keys()
      and (every id: Text { id == slip or shortfalls.get(id) == was.get(id) })
      and was.get(slip) is some(debt)
      and shortfalls.get(slip) is some(new)
      and new.waived == debt.waived + debt.owed
      and new == Shortfall { ..debt, owed: 0, waived: new.waived }
    :recount(slip, total) => shortfalls.keys() == was.keys()
      and (every id: Text { id == slip or shortfalls.get(id) == was.get(id) })
      and was.get(slip) is some(debt)
      and shortfalls.get(slip) is some(new)
      and new.owed == max(debt.owed - found_by(before, action), 0)
      and new.owed + new.waived == debt.owed + debt.waived - recovered_by(before, action)
      and new == Shortfall { ..debt, found: total, owed: new.owed, waived: new.waived }
    else => identical(after.account.debts, before.account.debts)
  }
}

// A deposit pays the cash that's due soonest. If the rest is within the tolerance and none of it is
// overdue, it falls due 168 hours later, or when it did if that's later still.
pub spec fn is_left_by_deposit(
  held: [Collection],
  was_held: [Collection],
  paid: Amount,
  tolerance: Amount,
  now: Moment,
) -> Bool {
  rest = left_after(was_held, paid)
  waits =
    was_held.sum(cash => cash.amount) - paid <= tolerance and due_before(was_held, now) <= paid
  (if waits { is_permutation(held, postponed(rest, now + 168h)) } else { held == rest })
    and every moment: Moment {
      due_before(held, moment)
        == if waits and moment <= now + 168h {
          0
        } else {
          max(due_before(was_held, moment) - paid, 0)
        }
    }
}

// A collection gets its deadline at delivery, and keeps it until its last kobo is handed in, unless
// a deposit leaves it as small change.
spec fn keeps_deadlines(
  policy: Policy,
  before: Rider,
  after: Rider,
  action: Action,
  now: Moment,
  price_at_door: Amount?,
) -> Bool {
  was_held = before.account.pouch.collections()
  held = after.account.pouch.collections()
  match action {
    :delivery(parcel) => {
      amount = collected_by(action, price_at_door)
      level = policy.levels[policy.rank(before.trust_at(policy, now).deadline_credit)]
      cash = Collection { parcel, amount, collected_at: now, due: now + level.deadline }
      (if amount == 0 { held == was_held } else { is_permutation(held, was_held + [cash]) })
        and every moment: Moment {
          due_before(held, moment) == due_before(was_held, moment) + due_before([cash], moment)
        }
    }
    :deposit(_, _) => {
      level = policy.levels[policy.rank(before.trust_at(policy, now).deadline_credit)]
      is_left_by_deposit(held, was_held, paid_by(before, action), level.tolerance, now)
    }
    else => held == was_held
  }
}

// Only cash that's handed in on time earns credit, and only a shortfall that's past the tolerance
// takes any away. A recount can only give some back. Neither changes the credit that sets
// deadlines.
spec fn moves_credit(
  policy: Policy,
  before: Rider,
  after: Rider,
  action: Action,
  now: Moment,
) -> Bool {
  was = before.trust_at(policy, now)
  trust = after.trust_at(policy, now)
  on_time = on_time_in(before, action, now)
  missing = shortfall_of(before, action)
  credit = if missing > policy.levels[policy.rank(was.credit)].tolerance {
    max(min(policy.start_below(was.credit), was.credit - missing), 0)
  } else {
    was.credit + on_time
  }

  trust.deadline_credit == was.deadline_credit + on_time
    and if action is :recount(_, _) {
      trust.credit >= was.credit and trust.best_credit >= was.best_credit
    } else {
      trust.credit == credit and trust.best_credit == max(was.best_credit, trust.credit)
    }
}

// The journal gets each deposit, short count and pause, and a recount changes just its own count.
spec fn keeps_journal(before: Rider, after: Rider, action: Action, now: Moment) -> Bool {
  opaque
  was = before.changes_at(now)
  after.changes_at(now) == match action {
    :deposit(_, _) => was
      + [:earned(on_time_in(before, action, now))]
      + pause_changes(before.is_late(now), after.is_late(now))
    :count(slip, _) => was + count_changes(slip, shortfall_of(before, action))
    :recount(slip, total) if before.account.debts.shortfalls.get(slip) is some(shortfall) =>
      amended(was, slip, max(shortfall.deposit.paid - total, 0))
    else => was
  }
}
