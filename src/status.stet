// Where a rider stands at one moment.
import ./books { Books }
import ./money { Amount }
import ./policy { Policy }
import ./pouch { Collection }
import ./rider { Rider }
import ./trust { Goal }

pub data Status {
  level: Text,
  ceiling: Amount,
  deadline: Duration,  // For cash that's collected now.
  credit: Amount,
  is_paused: Bool,
  overdue: Amount,  // Handing this in ends a pause. It earns no credit.
  to_come: Amount,  // The prices of the undelivered parcels.
  books: Books,
  collections: List<Collection>,  // The cash that's held, with the soonest due first.
  lost_levels: List<Goal>,
  next_level: Goal?,
}

pub fn Status.of(rider: Rider, policy: Policy, now: Moment) -> Status {
  require now >= rider.last_event
  claim result.is_paused == rider.is_late(now) and result.is_paused == (result.overdue > 0)
  claim result.books.is_balanced()

  trust = rider.trust_at(policy, now)
  Status {
    level: policy.level(trust.credit).name,
    ceiling: trust.ceiling(policy),
    deadline: trust.deadline(policy),
    credit: trust.credit,
    is_paused: trust.is_paused,
    overdue: rider.account.pouch.overdue(now),
    to_come: rider.account.to_come,
    books: rider.account.books,
    collections: rider.account.pouch.collections,
    lost_levels: trust.lost_levels(policy),
    next_level: trust.next_level(policy),
  }
}
