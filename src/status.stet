// Where a rider stands at one moment.
import ./books { Books }
import ./debts { Debt }
import ./money { Amount }
import ./policy { Policy }
import ./pouch { Collection, due_before }
import ./rider { Rider }
import ./trust { Goal }

pub data Status {
  level: Text,
  ceiling: Amount,
  deadline: Duration,  // For cash that's collected now.
  credit: Amount,
  is_paused: Bool,
  overdue: Amount,  // Handing this in ends a pause. It earns no credit.
  to_come: Amount,  // The prices of the undelivered parcels.
  books: Books,
  collections: List<Collection>,  // The cash that's held, with the soonest due first.
  owed: Amount,                   // The total of the debts.
  debts: List<Debt>,              // Those that are unpaid, oldest first.
  lost_levels: List<Goal>,
  next_level: Goal?,
}

// Whether each part of the status is true of the rider.
internal spec fn Status.describes(self, rider: Rider, policy: Policy, now: Moment) -> Bool {
  trust = rider.trust_at(policy, now)
  rank = policy.rank(trust.credit)
  @credit == trust.credit
    and @level == policy.levels[rank].name
    and @ceiling == policy.levels[rank].ceiling
    and @deadline == policy.levels[policy.rank(trust.deadline_credit)].deadline
    and @collections == rider.account.pouch.collections()
    and @is_paused == @collections.any(cash => cash.due < now)
    and @overdue == due_before(@collections, now)
    and @to_come == rider.account.parcels.values().sum()
    and @books == rider.account.books
    and @owed == rider.account.debts.total
    and @debts == rider.account.debts.unpaid()
    and @lost_levels.size == policy.rank(trust.best_credit) - rank
    and (every index, lost in @lost_levels { lost.is_for(policy, rank + 1 + index, @credit) })
    and match @next_level {
      some(next) => next.is_for(policy, rank + 1, @credit)
      none => rank + 1 == policy.levels.size
    }
}

internal fn Status.of(rider: Rider, policy: Policy, now: Moment) -> Status {
  require now >= rider.last_event
  claim result.is_paused == rider.is_late(now) and result.is_paused == (result.overdue > 0)
  claim result.books.is_balanced()
  claim result.describes(rider, policy, now)

  trust = rider.trust_at(policy, now)
  Status {
    level: policy.level(trust.credit).name,
    ceiling: trust.ceiling(policy),
    deadline: trust.deadline(policy),
    credit: trust.credit,
    is_paused: trust.is_paused,
    overdue: rider.account.pouch.overdue(now),
    to_come: rider.account.to_come,
    books: rider.account.books,
    collections: rider.account.pouch.collections(),
    owed: rider.account.debts.total,
    debts: rider.account.debts.unpaid(),
    lost_levels: trust.lost_levels(policy),
    next_level: trust.next_level(policy),
  }
}
