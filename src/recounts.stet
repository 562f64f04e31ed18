// The proof that a hub's mistake costs the rider no credit. Nothing calls this module.
//
// One log has a short count, and later recounts of its slip. In the other, that count found the
// last recount's total, and the slip is never recounted. The second rider's journal is always the
// first's with that count amended, so they're the same once the first has been amended too.
import ./events { Action, Event }
import ./history { has_single_pickups, without_bookkeeping }
import ./hub_delay { agree_with_single_pickups, on_same_clock, riders_act, same_answer }
import ./journal { amended, amendments_commute, count_changes, pause_changes }
import ./ledger { Ledger }
import ./money { Amount, Naira }
import ./policy { Policy }
import ./replay { replayed, tried }
import ./rider { Rider, same_changes_give_same_trust, journal_is_up_to_date }
import ./rules
import ./time_order { is_chronological }

// A short count, with the events that were tried before it, and what it should have found.
pub data Miscount {
  earlier: List<Event>,
  at: Moment,
  rider: Text,
  slip: Text,
  counted: Amount,
  total: Amount,
}

spec fn Miscount.count(self, found: Amount) -> Event {
  Event { at: @at, rider: @rider, action: :count(@slip, found) }
}

spec fn Miscount.is_recount(self, event: Event) -> Bool {
  event.rider == @rider and event.action is :recount(slip, _) and slip == @slip
}

spec fn Miscount.as_logged(self, later: [Event]) -> [Event] {
  @earlier + [@count(@counted)] + later
}

spec fn Miscount.as_corrected(self, later: [Event]) -> [Event] {
  @earlier + [@count(@total)] + later.filter(event => not @is_recount(event))
}

// Whether the count was accepted and was short, and the total fits the slip.
spec fn Miscount.happened(self, policy: Policy) -> Bool {
  replayed(policy, @earlier) is some(ledger)
    and ledger.allows(@count(@counted))
    and ledger.rider(@rider, @at).account.deposits.get(@slip) is some(deposit)
    and @counted < deposit.paid
    and @total <= deposit.amount
}

// Whether both logs accept the same later deliveries and deposits, at the same prices.
spec fn Miscount.books_the_same(self, policy: Policy, later: [Event]) -> Bool {
  event = later.last() else return true
  rest = later[..later.size - 1]
  @books_the_same(policy, rest)
    and replayed(policy, @as_logged(rest)) is some(one)
    and replayed(policy, @as_corrected(rest)) is some(other)
    and same_cash(one, other, event)
}

spec fn same_cash(one: Ledger, other: Ledger, event: Event) -> Bool {
  event.action is not (:delivery(_) | :deposit(_, _))
    or (one.allows(event) == other.allows(event)
      and cash_from(one, event) == cash_from(other, event))
}

spec fn cash_from(ledger: Ledger, event: Event) -> Naira {
  rules.collected_by(event.action, ledger.price_at_door(event))
}

pub proof fn a_recount_corrects_the_first_count(
  policy: Policy,
  miscount: Miscount,
  later: [Event],
  one: Ledger,
  other: Ledger,
  now: Moment,
) {
  require miscount.happened(policy), is_chronological(miscount.as_logged(later), now)
  require identical(replayed(policy, miscount.as_logged(later)), some(one))
  require identical(replayed(policy, miscount.as_corrected(later)), some(other))
  require miscount.books_the_same(policy, later)

  // The total is the hub's latest figure.
  require one.rider(miscount.rider, now).account.debts.figures(miscount.slip) is some((_, found))
    and found == miscount.total

  claim one.riders.has(miscount.rider) and other.riders.has(miscount.rider)
  claim if one.status(miscount.rider, now) returns some(status)
      and other.status(miscount.rider, now) returns some(expected) {
    status.credit == expected.credit and status.lost_levels == expected.lost_levels
  }

  logs_correspond(policy, miscount, later, one, other, now)
  journal_is_up_to_date(one.riders[miscount.rider], miscount.slip, now)
  same_changes_give_same_trust(
    policy,
    one.riders[miscount.rider],
    other.riders[miscount.rider],
    now,
  )
}

// The two logs always book the same cash if no parcel has more than one pickup.
pub proof fn single_pickups_book_the_same(
  policy: Policy,
  miscount: Miscount,
  later: [Event],
  now: Moment,
) {
  spec logged = miscount.as_logged(later)
  spec corrected = miscount.as_corrected(later)

  require is_chronological(logged, now), is_chronological(corrected, now)
  require has_single_pickups(logged), has_single_pickups(corrected)
  require replayed(policy, logged) is not none, replayed(policy, corrected) is not none
  decreases later.size

  claim miscount.books_the_same(policy, later)

  event = later.last() else return
  rest = later[..later.size - 1]
  single_pickups_book_the_same(policy, miscount, rest, now)
  if event.action is not (:delivery(_) | :deposit(_, _)) { return }

  one = replayed(policy, miscount.as_logged(rest)) else return
  other = replayed(policy, miscount.as_corrected(rest)) else return
  only_bookkeeping_differs(miscount, rest)
  agree_with_single_pickups(
    policy,
    miscount.as_logged(rest),
    miscount.as_corrected(rest),
    one,
    other,
    event.at,
  )
  same_answer(one, other, event)
}

proof fn only_bookkeeping_differs(miscount: Miscount, later: [Event]) {
  claim without_bookkeeping(miscount.as_logged(later))
    == without_bookkeeping(miscount.as_corrected(later))
}

// They hold the same cash, and have the same slips to be counted and recounted, but for this one.
spec fn same_but_for(policy: Policy, one: Rider, other: Rider, slip: Text, now: Moment) -> Bool {
  on_same_clock(policy, one, other, now)
    and (every id: Text {
      one.account.deposits.get(id) == other.account.deposits.get(id)
    })
    and every id: Text {
      id == slip or one.account.debts.figures(id) == other.account.debts.figures(id)
    }
}

// The other rider is what the first would be, had the slip's count found the total.
spec fn correspond(
  policy: Policy,
  one: Rider,
  other: Rider,
  slip: Text,
  total: Amount,
  now: Moment,
) -> Bool {
  same_but_for(policy, one, other, slip, now)
    and one.account.debts.figures(slip) is some((deposit, found))
    and (found > total
      or other.changes_at(now) == amended(one.changes_at(now), slip, max(deposit.paid - total, 0)))
}

spec fn Miscount.relates(self, policy: Policy, one: Ledger, other: Ledger, now: Moment) -> Bool {
  one.policy == policy
    and other.policy == policy
    and one.riders.get(@rider) is some(rider)
    and other.riders.get(@rider) is some(other_rider)
    and correspond(policy, rider, other_rider, @slip, @total, now)
}

proof fn riders_wait(
  policy: Policy,
  one: Rider,
  other: Rider,
  slip: Text,
  total: Amount,
  now: Moment,
  later: Moment,
) {
  require correspond(policy, one, other, slip, total, now), now <= later

  claim correspond(policy, one, other, slip, total, later)
}

// Nothing that a rider's credit depends on has changed.
spec fn is_unmoved(policy: Policy, before: Rider, after: Rider, now: Moment) -> Bool {
  on_same_clock(policy, before, after, now)
    and (every id: Text {
      before.account.deposits.get(id) == after.account.deposits.get(id)
    })
    and (every id: Text {
      before.account.debts.figures(id) == after.account.debts.figures(id)
    })
    and before.changes_at(now) == after.changes_at(now)
}

// So it doesn't matter which of these events are accepted.
proof fn moves_no_credit(before: Ledger, after: Ledger, event: Event, name: Text) {
  require identical(tried(before, event), some(after))
  require before.riders.get(name) is some(rider) and rider.last_event <= event.at
  require event.rider != name
    or not before.allows(event)
    or event.action is :pickup(_, _) | :refusal(_) | :repayment(_, _) | :waiver(_)

  claim after.riders.has(name)
    and is_unmoved(before.policy, before.riders[name], after.riders[name], event.at)

  if event.rider == name and before.allows(event) {
    was = before.riders[name]
    price = before.price_at_door(event)
    step_moves_no_credit(before.policy, was, after.riders[name], event.action, event.at, price)
  }
}

proof fn step_moves_no_credit(
  policy: Policy,
  before: Rider,
  after: Rider,
  action: Action,
  now: Moment,
  price: Amount?,
) {
  require before.last_event <= now, rules.is_step(policy, before, after, action, now, price)
  require action is :pickup(_, _) | :refusal(_) | :repayment(_, _) | :waiver(_)

  claim is_unmoved(policy, before, after, now)
}

proof fn first_counts_correspond(
  policy: Policy,
  before: Rider,
  one: Rider,
  other: Rider,
  slip: Text,
  counted: Amount,
  total: Amount,
  now: Moment,
) {
  require before.last_event <= now
  require before.account.deposits.get(slip) is some(deposit) and counted < deposit.paid
  require rules.is_step(policy, before, one, :count(slip, counted), now, none)
  require rules.is_step(policy, before, other, :count(slip, total), now, none)

  claim correspond(policy, one, other, slip, total, now)

  spec missing = max(before.account.deposits[slip].paid - total, 0)
  prove before.account.debts.figures(slip) is none
  journal_is_up_to_date(before, slip, now)
  prove other.changes_at(now) == before.changes_at(now) + count_changes(slip, missing)
}

proof fn recount_for_one(
  policy: Policy,
  one: Rider,
  other: Rider,
  after: Rider,
  slip: Text,
  total: Amount,
  figure: Amount,
  now: Moment,
) {
  require correspond(policy, one, other, slip, total, now)
  require rules.allows(policy, one, :recount(slip, figure), now, none)
  require rules.is_step(policy, one, after, :recount(slip, figure), now, none)

  claim correspond(policy, after, other, slip, total, now)

  paid = one.account.debts.shortfalls[slip].deposit.paid
  amendments_commute(one.changes_at(now), slip, max(paid - figure, 0), slip, max(paid - total, 0))
}

proof fn action_for_both(
  policy: Policy,
  one: Rider,
  other: Rider,
  one_after: Rider,
  other_after: Rider,
  slip: Text,
  total: Amount,
  action: Action,
  now: Moment,
  price: Amount?,
  other_price: Amount?,
) {
  require correspond(policy, one, other, slip, total, now)
  require action is :delivery(_) | :deposit(_, _) | :count(_, _)
    or (action is :recount(id, _) and id != slip)
  require rules.is_step(policy, one, one_after, action, now, price)
  require rules.is_step(policy, other, other_after, action, now, other_price)
  require rules.collected_by(action, price) == rules.collected_by(action, other_price)

  claim correspond(policy, one_after, other_after, slip, total, now)

  if action is :delivery(_) | :deposit(_, _) {
    riders_act(policy, one, other, one_after, other_after, action, now, price, other_price)
  }

  prove on_same_clock(policy, one_after, other_after, now)
  prove same_but_for(policy, one_after, other_after, slip, now)
  prove one_after.account.debts.figures(slip) == one.account.debts.figures(slip)
  missing = max(one.account.debts.shortfalls[slip].deposit.paid - total, 0)
  if action is :recount(id, figure) {
    amendments_commute(
      one.changes_at(now),
      id,
      max(one.account.debts.shortfalls[id].deposit.paid - figure, 0),
      slip,
      missing,
    )
  }
}

proof fn event_for_both(
  policy: Policy,
  miscount: Miscount,
  one: Ledger,
  other: Ledger,
  one_after: Ledger,
  other_after: Ledger,
  event: Event,
) {
  require miscount.relates(policy, one, other, event.at)
  require not miscount.is_recount(event), same_cash(one, other, event)
  require identical(tried(one, event), some(one_after)),
    identical(tried(other, event), some(other_after))

  claim miscount.relates(policy, one_after, other_after, event.at)

  name = miscount.rider
  can_move_credit = event.rider == name
    and event.action is :delivery(_) | :deposit(_, _) | :count(_, _) | :recount(_, _)
  prove if can_move_credit { one.allows(event) == other.allows(event) }
  if can_move_credit and one.allows(event) {
    action_for_both(
      policy,
      one.riders[name],
      other.riders[name],
      one_after.riders[name],
      other_after.riders[name],
      miscount.slip,
      miscount.total,
      event.action,
      event.at,
      one.price_at_door(event),
      other.price_at_door(event),
    )
  } else {
    moves_no_credit(one, one_after, event, name)
    moves_no_credit(other, other_after, event, name)
  }
}

proof fn recount_in_one_log(
  policy: Policy,
  miscount: Miscount,
  one: Ledger,
  other: Ledger,
  after: Ledger,
  event: Event,
) {
  require miscount.relates(policy, one, other, event.at)
  require miscount.is_recount(event), identical(tried(one, event), some(after))

  claim miscount.relates(policy, after, other, event.at)

  name = miscount.rider
  if one.allows(event) and event.action is :recount(slip, figure) {
    recount_for_one(
      policy,
      one.riders[name],
      other.riders[name],
      after.riders[name],
      slip,
      miscount.total,
      figure,
      event.at,
    )
  }
}

proof fn logs_start_together(policy: Policy, miscount: Miscount, one: Ledger, other: Ledger) {
  require miscount.happened(policy)
  require identical(replayed(policy, miscount.as_logged([])), some(one))
  require identical(replayed(policy, miscount.as_corrected([])), some(other))

  claim miscount.relates(policy, one, other, miscount.at)

  name = miscount.rider
  before = replayed(policy, miscount.earlier) else return
  keeps_its_policy(policy, miscount.earlier)
  prove identical(tried(before, miscount.count(miscount.counted)), some(one))
  prove identical(tried(before, miscount.count(miscount.total)), some(other))
  prove before.allows(miscount.count(miscount.total))
  first_counts_correspond(
    policy,
    before.riders[name],
    one.riders[name],
    other.riders[name],
    miscount.slip,
    miscount.counted,
    miscount.total,
    miscount.at,
  )
}

proof fn keeps_its_policy(policy: Policy, events: [Event]) {
  claim if replayed(policy, events) is some(ledger) { ledger.policy == policy }
}

// The induction, over the events that follow the count.
proof fn logs_correspond(
  policy: Policy,
  miscount: Miscount,
  later: [Event],
  one: Ledger,
  other: Ledger,
  now: Moment,
) {
  require miscount.happened(policy), is_chronological(miscount.as_logged(later), now)
  require identical(replayed(policy, miscount.as_logged(later)), some(one))
  require identical(replayed(policy, miscount.as_corrected(later)), some(other))
  require miscount.books_the_same(policy, later)
  decreases later.size

  claim miscount.relates(policy, one, other, now)

  if later.last() is some(event) {
    rest = later[..later.size - 1]

    // Both logs end with this event, unless it's a recount that the second leaves out.
    prove miscount.as_logged(later) == miscount.as_logged(rest) + [event]
    prove miscount.as_corrected(later)
      == miscount.as_corrected(rest) + if miscount.is_recount(event) { [] } else { [event] }
    one_before = replayed(policy, miscount.as_logged(rest)) else return
    other_before = replayed(policy, miscount.as_corrected(rest)) else return
    logs_correspond(policy, miscount, rest, one_before, other_before, event.at)
    if miscount.is_recount(event) {
      recount_in_one_log(policy, miscount, one_before, other_before, one, event)
    } else {
      event_for_both(policy, miscount, one_before, other_before, one, other, event)
    }
  } else {
    logs_start_together(policy, miscount, one, other)
  }

  name = miscount.rider
  riders_wait(
    policy,
    one.riders[name],
    other.riders[name],
    miscount.slip,
    miscount.total,
    later.last()?.at else miscount.at,
    now,
  )
}
