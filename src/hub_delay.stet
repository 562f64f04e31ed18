// The proof that a hub's delay never makes a rider late. Nothing calls this module.
//
// Take two histories with the same accepted pickups, deliveries, refusals and deposits. Their
// counts may come at any time or never, and find any amount. The two riders start on the same
// clock, and the claims below show that no step takes them off it.
import ./events { Action }
import ./money { Amount }
import ./policy { Policy }
import ./rider { Rider }

// They hold the same cash with the same deadlines, and would be given the same deadline for more.
spec fn on_same_clock(policy: Policy, one: Rider, other: Rider, now: Moment) -> Bool {
  one.account.pouch == other.account.pouch
    and identical(one.account.parcels, other.account.parcels)
    and every later: Moment {
      later < now
        or one.trust_at(policy, later).deadline_credit
          == other.trust_at(policy, later).deadline_credit
    }
}

pub proof fn waiting(policy: Policy, one: Rider, other: Rider, now: Moment, later: Moment) {
  require on_same_clock(policy, one, other, now), now <= later

  claim on_same_clock(policy, one, other, later)
  claim one.trust_at(policy, later).is_paused == other.trust_at(policy, later).is_paused
}

pub fn count_for_one(
  policy: Policy,
  edit one: Rider,
  other: Rider,
  slip: Str,
  counted: Amount,
  now: Moment,
) {
  proved require on_same_clock(policy, one, other, now)
  claim on_same_clock(policy, one, other, now)

  one.apply(policy, :count(slip, counted), now)
}

pub fn action_for_both(
  policy: Policy,
  edit one: Rider,
  edit other: Rider,
  action: Action,
  now: Moment,
) {
  proved require on_same_clock(policy, one, other, now)
  claim if succeeds { on_same_clock(policy, one, other, now) }

  one.apply(policy, action, now)
  other.apply(policy, action, now)
}
