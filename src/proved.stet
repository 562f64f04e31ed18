// Rules that span several calls, in terms of what a user of the ledger sees. Nothing calls these.
import ./events { Event }
import ./history { deposits }
import ./ledger { Ledger, new_slips_await_nothing, parcel_is_in_one_place }
import ./money { Amount, Naira }
import ./replay { tried }
import ./status { Status }

fn status_of(ledger: Ledger, name: Str, now: Moment) -> Status {
  ledger.status(name, now) else panic("the rider has joined")
}

// Handing in the overdue cash and what the status names restores a lost level, and no less does.
// Surplus is no help.
pub fn advice_restores_a_level(
  edit ledger: Ledger,
  name: Str,
  nth: Size,
  slip: Str,
  amount: Amount,
  now: Moment,
) -> ProofOnly<Bool> {
  claim if succeeds { result }

  before = status_of(ledger, name, now)
  lost = before.lost_levels[nth]

  // So it's no matter that the part of a deposit that's surplus pays nothing.
  prove before.overdue <= before.books.held
  ledger.apply(Event { at: now, rider: name, action: :deposit(slip, amount) })
  after = status_of(ledger, name, now)
  is_restored = ledger.policy.rank(after.credit) >= lost.rank
  paid = min(amount, before.books.held)
  prove after.credit == before.credit + max(paid - before.overdue, 0)
  prove after.overdue == max(before.overdue - paid, 0)
  proof_only(
    is_restored == (paid >= before.overdue + lost.cash_needed)
      and after.is_paused == (amount < before.overdue)
      // What's left to do is the rest of the same advice, so it can be followed in parts.
      and (is_restored
        or after.lost_levels.any(
          goal => goal.rank == lost.rank
            and after.overdue + goal.cash_needed == before.overdue + lost.cash_needed - paid
        ))
  )
}

// A denied parcel that goes out is booked at its price, whatever the rider's ceiling or pause. No
// other parcel can be brought to the door unless it's carried.
pub proof fn a_denied_parcel_can_go_out(before: Ledger, after: Ledger, event: Event, parcel: Text) {
  require event.action == :delivery(parcel) or event.action == :refusal(parcel)
  require identical(tried(before, event), some(after))

  spec rider = before.rider(event.rider, event.at)

  claim if before.denied_pickups.get(parcel, event.rider) is some(pickup)
      and pickup.at <= event.at {
    cash: Naira = if event.action is :delivery(_) { pickup.price } else { 0 }
    if event.at >= rider.last_event and before.collected + cash <= Naira.units(Int.max_value()) {
      before.allows(event) and after.collected == before.collected + cash
    }
  } else {
    rider.account.parcels.has(parcel) or not before.allows(event)
  }
}

// A rider who hands in at least what they hold, on a new slip, holds nothing and isn't paused.
pub proof fn paying_in_full_clears_a_rider(before: Ledger, after: Ledger, event: Event) {
  require identical(tried(before, event), some(after))

  claim if event.action is :deposit(slip, amount)
      and deposits(before.history, slip) == 0
      and before.status(event.rider, event.at) returns some(was)
      and amount >= was.books.held
      and after.status(event.rider, event.at) returns some(status) {
    status.books.held == 0 and status.collections.is_empty() and not status.is_paused
  }

  spec pouch = after.rider(event.rider, event.at).account.pouch
  prove if pouch.collections().first() is some(cash) { pouch.total >= cash.amount > 0 }
}

// An event raises credit only by handing in cash that's on time, or by a recount, and lowers it
// only by writing cash off. It never starts a pause.
pub fn events_move_credit_fairly(edit ledger: Ledger, event: Event) -> ProofOnly<Bool> {
  claim if succeeds { result }

  before = status_of(ledger, event.rider, event.at)
  ledger.apply(event)
  after = status_of(ledger, event.rider, event.at)
  on_time = max(before.books.held - after.books.held - before.overdue, 0)
  proof_only(
    (after.credit <= before.credit + on_time or event.action is :recount(_, _))
      and (after.credit >= before.credit + on_time
        or after.books.written_off > before.books.written_off)
      and (before.is_paused or not after.is_paused)
  )
}

// Waiting never earns credit or ends a pause. It costs one level if a pause starts, or else
// nothing.
pub proof fn waiting_costs_only_the_late(ledger: Ledger, name: Str, now: Moment, later: Moment) {
  require now <= later

  claim if ledger.status(name, now) returns some(before)
      and ledger.status(name, later) returns some(after) {
    if after.is_paused and not before.is_paused {
      after.credit == ledger.policy.start_below(before.credit)
    } else {
      after.credit == before.credit and after.is_paused == before.is_paused
    }
  }
}

// A count that finds all the cash changes only the books. So its date can't decide which of a
// rider's events a live ledger accepts, or where they stand, even if earlier events arrive after
// it.
pub proof fn a_full_count_changes_only_the_books(
  before: Ledger,
  after: Ledger,
  count: Event,
  next: Event,
  name: Str,
  now: Moment,
) {
  require count.action is :count(slip, counted)
    and before.rider(count.rider, count.at).account.deposits.get(slip) is some(deposit)
    and counted >= deposit.paid
  require identical(tried(before, count), some(after))

  claim next.action is :count(_, _) or after.allows(next) == before.allows(next)
  claim after.rider(name, now).last_event == before.rider(name, now).last_event
  claim if before.status(name, now) returns some(was)
      and after.status(name, now) returns some(status) {
    status.is_paused == was.is_paused
      and status.overdue == was.overdue
      and status.deadline == was.deadline
      and status.credit == was.credit
  }

  prove after.price_at_door(next) == before.price_at_door(next)
  prove after.collected == before.collected

  // A deposit needs a new slip, and the one that was counted is used in both ledgers.
  if next.action is :deposit(id, _) {
    new_slips_await_nothing(before, next.rider, id, next.at)
    new_slips_await_nothing(after, next.rider, id, next.at)
  }
}
