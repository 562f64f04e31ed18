// The proofs that a hub's delay makes no rider late, under any one of three conditions. Nothing
// calls this module.
//
// Each compares two logs with the same pickups, deliveries, refusals and deposits. Their
// bookkeeping, which is their counts, recounts, repayments and waivers, may come at any time or
// never, and be of any amount. Some condition is needed: a short count's date can decide which
// pickup of a parcel is accepted, so whether a newcomer has joined, and so whose deposit gets a
// slip that two riders used.
//
// The promises are below, and each has its induction in hub_delay/:
//
//   delay_is_harmless_with_distinct_slips               distinct_slips.stet
//   delay_is_harmless_with_single_pickups               single_pickups.stet
//   delay_is_harmless_with_same_pickups_or_full_counts  same_pickups.stet
//
// Each induction shows that the two ledgers start in agreement, and that no event ends it. There,
// agreement.stet says what agreement is, and steps.stet has the lemmas that they share.
part hub_delay/agreement, hub_delay/steps
part hub_delay/distinct_slips, hub_delay/single_pickups, hub_delay/same_pickups

import ./events { Action, Event }
import ./history {
  deposits, has_distinct_slips, has_single_pickups, is_bookkeeping, pickups, without_bookkeeping,
  without_bookkeeping_or_pickups,
}
import ./ledger { Ledger, new_slips_await_nothing, parcel_is_in_one_place }
import ./money { Amount }
import ./policy { Policy }
import ./pouch { due_before }
import ./replay { Replay, events_at, replayed, tried }
import ./rider { Rider }
import ./rules
import ./status { Status }
import ./time_order {
  bookkeeping_reorders_nothing, is_chronological, pickups_stay_single, slips_stay_distinct,
}

// Two logs, and their replays up to the same moment.
pub data TwoLogs {
  policy: Policy,
  first: List<Event>,
  second: List<Event>,
  until: Moment,
  one: Replay,
  other: Replay,
}

// All three promises assume this. `Replay.of` claims `is_of` of each replay that it returns.
spec fn TwoLogs.differ_only_in_bookkeeping(self) -> Bool {
  without_bookkeeping(@first) == without_bookkeeping(@second)
    and @one.is_of(@policy, @first, @until)
    and @other.is_of(@policy, @second, @until)
}

// The rider holds the same amounts, due at the same times, and has the same pause and time to hand
// in new cash.
spec fn same_cash_and_deadlines(status: Status, other: Status) -> Bool {
  status.books.held == other.books.held
    and status.is_paused == other.is_paused
    and status.deadline == other.deadline
    and every moment: Moment {
      due_before(status.collections, moment) == due_before(other.collections, moment)
    }
}

// If no two deposits share a slip, it doesn't matter how many pickups a parcel has, or which are
// accepted. A rider may have joined in only one log, but then holds nothing.
pub proof fn delay_is_harmless_with_distinct_slips(logs: TwoLogs, name: Text) {
  spec one = logs.one
  spec other = logs.other

  require logs.differ_only_in_bookkeeping()
  require has_distinct_slips(logs.first), has_distinct_slips(logs.second)

  claim one.ledger.collected == other.ledger.collected
  claim if one.status(name) returns some(status) and other.status(name) returns some(other_status) {
    same_cash_and_deadlines(status, other_status)
  }

  claim if one.status(name) returns some(status) and not other.ledger.riders.has(name) {
    status.books.held == 0
      and not status.is_paused
      and status.deadline == logs.policy.levels[0].deadline
  }

  replays_lead_to_their_ledgers(logs)
  slips_stay_distinct(logs.first, one.order, logs.until)
  slips_stay_distinct(logs.second, other.order, logs.until)
  agree_with_distinct_slips(
    logs.policy,
    logs.first_tried(),
    logs.second_tried(),
    one.ledger,
    other.ledger,
    logs.until,
  )
  riders_agree(one.ledger, other.ledger, name, logs.until)
}

// If no parcel has more than one pickup, it doesn't matter whether slips are shared, or which
// pickups are accepted.
pub proof fn delay_is_harmless_with_single_pickups(logs: TwoLogs, name: Text) {
  spec one = logs.one
  spec other = logs.other

  require logs.differ_only_in_bookkeeping()
  require has_single_pickups(logs.first), has_single_pickups(logs.second)

  claim without_bookkeeping_or_pickups(one.ledger.history)
    == without_bookkeeping_or_pickups(other.ledger.history)
  claim one.ledger.riders.has(name) == other.ledger.riders.has(name)
  claim if one.status(name) returns some(status) and other.status(name) returns some(other_status) {
    same_cash_and_deadlines(status, other_status)
  }

  replays_lead_to_their_ledgers(logs)

  // Putting either log in order of time repeats no pickup.
  pickups_stay_single(logs.first, one.order, logs.until)
  pickups_stay_single(logs.second, other.order, logs.until)
  agree_with_single_pickups(
    logs.policy,
    logs.first_tried(),
    logs.second_tried(),
    one.ledger,
    other.ledger,
    logs.until,
  )
}

// If both logs accept the same pickups, it doesn't matter whether slips are shared, or how many
// pickups a parcel has. They always do if no count is short, and credit is then the same too.
pub proof fn delay_is_harmless_with_same_pickups_or_full_counts(logs: TwoLogs, name: Text) {
  spec one = logs.one
  spec other = logs.other

  // A short count leaves less room, so its date can decide which parcels a rider is given.
  spec all_counts_are_full = has_no_shortfall(one.ledger) and has_no_shortfall(other.ledger)

  require logs.differ_only_in_bookkeeping()
  require all_counts_are_full
    or pickup_answers(logs.policy, logs.first_tried())
      == pickup_answers(logs.policy, logs.second_tried())

  // Both accept the same pickups, deliveries, refusals and deposits.
  claim without_bookkeeping(one.ledger.history) == without_bookkeeping(other.ledger.history)
  claim one.ledger.riders.has(name) == other.ledger.riders.has(name)
  claim if one.status(name) returns some(status) and other.status(name) returns some(other_status) {
    status.is_paused == other_status.is_paused
      and status.overdue == other_status.overdue
      and status.deadline == other_status.deadline
      and (not all_counts_are_full or status.credit == other_status.credit)
  }

  replays_lead_to_their_ledgers(logs)
  agree_with_same_pickups(
    logs.policy,
    logs.first_tried(),
    logs.second_tried(),
    one.ledger,
    other.ledger,
    logs.until,
  )
}

// These list a log's events in the order that its replay tried them.
spec fn TwoLogs.first_tried(self) -> [Event] { events_at(@first, @one.order) }

spec fn TwoLogs.second_tried(self) -> [Event] { events_at(@second, @other.order) }

// Says of each pickup, in turn, whether the rider was given the parcel.
spec fn pickup_answers(policy: Policy, events: [Event]) -> [Bool] {
  event = events.last() else return []
  earlier = events[..events.size - 1]
  if event.action is not :pickup(_, _) { return pickup_answers(policy, earlier) }
  pickup_answers(policy, earlier)
    + [replayed(policy, earlier) is some(ledger) and ledger.allows(event)]
}

// A shortfall that's since been settled or recounted still counts.
spec fn has_no_shortfall(ledger: Ledger) -> Bool {
  every _, rider in ledger.riders { rider.account.debts.shortfalls.is_empty() }
}
