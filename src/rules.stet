// What an action has to do to a rider, as terms for claims. The code never calls these, so a slip
// in it can't change them too.
import ./events { Action }
import ./policy { Policy }
import ./pouch { Collection, due_before, is_rest_of }
import ./rider { Rider }

// A collection gets its deadline at delivery, and keeps it until its last kobo is handed in.
pub spec fn keeps_deadlines(
  policy: Policy,
  before: Rider,
  after: Rider,
  action: Action,
  now: Moment,
) -> Bool {
  was_held = before.account.pouch.collections
  held = after.account.pouch.collections
  match action {
    :delivery(parcel) => {
      amount = before.account.parcels.get(parcel) else return false
      level = policy.levels[policy.rank(before.trust_at(policy, now).deadline_credit)]
      cash = Collection { parcel, amount, collected_at: now, due: now + level.deadline }
      (if amount == 0 { held == was_held } else { is_permutation(held, was_held + [cash]) })
        and every moment: Moment {
          due_before(held, moment) == due_before(was_held, moment) + due_before([cash], moment)
        }
    }
    // It pays the cash that's due soonest.
    :deposit(_, amount) => is_rest_of(held, was_held) and every moment: Moment {
      due_before(held, moment) == max(due_before(was_held, moment) - amount, 0)
    }
    :pickup(_, _) | :refusal(_) | :count(_, _) => held == was_held
  }
}
