// The proof that a hub's delay never makes a rider late. Nothing calls this module.
//
// Take two logs with the same pickups, deliveries, refusals and deposits. Their bookkeeping, which
// is their counts, recounts, repayments and waivers, may come at any time or never, and be of any
// amount. The two ledgers start on the same clock, and no event takes them off it.
part hub_delay/agreement, hub_delay/steps
part hub_delay/distinct_slips, hub_delay/single_pickups, hub_delay/same_pickups

import ./events { Action, Event }
import ./history {
  deposits, has_distinct_slips, has_single_pickups, is_bookkeeping, pickups, without_bookkeeping,
  without_bookkeeping_or_pickups,
}
import ./ledger { Ledger, new_slips_await_nothing, parcel_is_in_one_place }
import ./money { Amount }
import ./policy { Policy }
import ./pouch { due_before }
import ./replay { Replay, events_at, replayed, tried }
import ./rider { Rider }
import ./rules
import ./time_order {
  bookkeeping_reorders_nothing, is_chronological, pickups_stay_single, slips_stay_distinct,
}

// This holds however many pickups a parcel has, and whichever are accepted. Slips have to be
// distinct because a rider may have joined in only one log, and there could use up another's slip.
pub proof fn bookkeeping_moves_nobodys_cash(
  policy: Policy,
  first: [Event],
  second: [Event],
  until: Moment,
  one: Replay,
  other: Replay,
  name: Text,
) {
  require without_bookkeeping(first) == without_bookkeeping(second)
  require has_distinct_slips(first), has_distinct_slips(second)
  require identical(one, Replay.of(policy, first, until))
  require identical(other, Replay.of(policy, second, until))

  claim one.ledger.collected == other.ledger.collected
  claim if one.status(name) returns some(status) and other.status(name) returns some(other_status) {
    status.books.held == other_status.books.held
      and status.is_paused == other_status.is_paused
      and status.deadline == other_status.deadline
      and every moment: Moment {
        due_before(status.collections, moment) == due_before(other_status.collections, moment)
      }
  }

  claim if one.status(name) returns some(status) and not other.ledger.riders.has(name) {
    status.books.held == 0 and not status.is_paused and status.deadline == policy.levels[0].deadline
  }

  bookkeeping_reorders_nothing(first, second, one.order, other.order, until)
  slips_stay_distinct(first, one.order, until)
  slips_stay_distinct(second, other.order, until)
  agree_with_distinct_slips(
    policy,
    events_at(first, one.order),
    events_at(second, other.order),
    one.ledger,
    other.ledger,
    until,
  )
  prove on_same_clock(policy, one.ledger.rider(name, until), other.ledger.rider(name, until), until)
}

// Where no parcel has more than one pickup, it doesn't matter which pickups are accepted.
pub proof fn bookkeeping_changes_no_cash_deadline_or_pause(
  policy: Policy,
  first: [Event],
  second: [Event],
  until: Moment,
  one: Replay,
  other: Replay,
  name: Text,
) {
  require without_bookkeeping(first) == without_bookkeeping(second)
  require has_single_pickups(first), has_single_pickups(second)
  require identical(one, Replay.of(policy, first, until))
  require identical(other, Replay.of(policy, second, until))

  claim without_bookkeeping_or_pickups(one.ledger.history)
    == without_bookkeeping_or_pickups(other.ledger.history)
  claim one.ledger.riders.has(name) == other.ledger.riders.has(name)
  claim if one.status(name) returns some(status) and other.status(name) returns some(other_status) {
    status.books.held == other_status.books.held
      and status.is_paused == other_status.is_paused
      and status.deadline == other_status.deadline
      and every moment: Moment {
        due_before(status.collections, moment) == due_before(other_status.collections, moment)
      }
  }

  bookkeeping_reorders_nothing(first, second, one.order, other.order, until)

  // Putting either log in order of time repeats no pickup.
  pickups_stay_single(first, one.order, until)
  pickups_stay_single(second, other.order, until)
  agree_with_single_pickups(
    policy,
    events_at(first, one.order),
    events_at(second, other.order),
    one.ledger,
    other.ledger,
    until,
  )
}

// Nor does it matter how many pickups a parcel has, or whether slips are shared, if the same
// pickups are accepted.
pub proof fn hub_delay_makes_nobody_late(
  policy: Policy,
  first: [Event],
  second: [Event],
  until: Moment,
  one: Replay,
  other: Replay,
  name: Text,
) {
  require without_bookkeeping(first) == without_bookkeeping(second)
  require identical(one, Replay.of(policy, first, until))
  require identical(other, Replay.of(policy, second, until))

  // A short count leaves less room, so its date can decide which parcels a rider is given.
  spec all_counts_are_full = has_no_shortfall(one.ledger) and has_no_shortfall(other.ledger)

  require all_counts_are_full
    or pickup_answers(policy, events_at(first, one.order))
      == pickup_answers(policy, events_at(second, other.order))

  // Both accept the same pickups, deliveries, refusals and deposits.
  claim without_bookkeeping(one.ledger.history) == without_bookkeeping(other.ledger.history)
  claim one.ledger.riders.has(name) == other.ledger.riders.has(name)
  claim if one.status(name) returns some(status) and other.status(name) returns some(other_status) {
    status.is_paused == other_status.is_paused
      and status.overdue == other_status.overdue
      and status.deadline == other_status.deadline
      and (not all_counts_are_full or status.credit == other_status.credit)
  }

  bookkeeping_reorders_nothing(first, second, one.order, other.order, until)
  agree_with_same_pickups(
    policy,
    events_at(first, one.order),
    events_at(second, other.order),
    one.ledger,
    other.ledger,
    until,
  )
}

// Says of each pickup, in turn, whether the rider was given the parcel.
spec fn pickup_answers(policy: Policy, events: [Event]) -> [Bool] {
  event = events.last() else return []
  earlier = events[..events.size - 1]
  if event.action is not :pickup(_, _) { return pickup_answers(policy, earlier) }
  pickup_answers(policy, earlier)
    + [replayed(policy, earlier) is some(ledger) and ledger.allows(event)]
}

// A shortfall that's since been settled or recounted still counts.
spec fn has_no_shortfall(ledger: Ledger) -> Bool {
  every _, rider in ledger.riders { rider.account.debts.shortfalls.is_empty() }
}
