// How a rider's level rises and falls.
import ./money { Amount }
import ./policy { Deadline, Policy }

pub type Trust {
  // This sets the rider's level, and so their ceiling.
  pub readonly credit: Amount,
  // The credit that the rider would have with no shortfalls. It sets their deadlines, which mustn't
  // depend on when a hub gets round to counting.
  pub readonly deadline_credit: Amount,
  pub readonly best_credit: Amount,
  // Whether the rider held overdue cash at the last review.
  pub readonly is_paused: Bool,
}
  claim @credit <= @best_credit
  // No count or recount leaves a rider better off than having no shortfalls would.
  claim @credit <= @deadline_credit

pub fn Trust.new() -> Trust {
  Trust { credit: 0, deadline_credit: 0, best_credit: 0, is_paused: false }
}

pub fn Trust.ceiling(self, policy: Policy) -> Amount {
  claim result == policy.levels[policy.rank(@credit)].ceiling

  policy.level(@credit).ceiling
}

pub fn Trust.deadline(self, policy: Policy) -> Deadline { policy.level(@deadline_credit).deadline }

// The most that a deposit may leave as small change. It moves deadlines, so it follows their level.
pub fn Trust.change_tolerance(self, policy: Policy) -> Amount {
  policy.level(@deadline_credit).tolerance
}

pub fn Trust.credited(self, on_time: Amount) -> Trust {
  claim result.credit == @credit + on_time

  Trust {
    ..self,
    credit: @credit + on_time,
    deadline_credit: @deadline_credit + on_time,
    best_credit: max(@best_credit, @credit + on_time),
  }
}

// Pauses or resumes the rider. Each pause costs one level, however long it lasts.
pub fn Trust.reviewed(self, policy: Policy, has_overdue: Bool) -> Trust {
  claim result.is_paused == has_overdue
  claim if has_overdue and not @is_paused {
    policy.rank(result.credit) == max(policy.rank(@credit) - 1, 0)
  } else {
    result.credit == @credit
  }

  if not has_overdue or @is_paused { return Trust { ..self, is_paused: has_overdue } }
  Trust {
    ..self,
    credit: policy.demoted(@credit),
    deadline_credit: policy.demoted(@deadline_credit),
    is_paused: true,
  }
}

// A shortfall that's past the tolerance costs a level, or as much credit as the missing cash if
// that's more. Otherwise a false deposit that climbed two levels would keep one of them.
pub fn Trust.after_shortfall(self, policy: Policy, missing: Amount) -> Trust {
  claim if missing <= policy.levels[policy.rank(@credit)].tolerance {
    result == self
  } else {
    policy.rank(result.credit) <= max(policy.rank(@credit) - 1, 0)
      and result.credit <= max(@credit - missing, 0)
  }

  if missing <= policy.level(@credit).tolerance { return self }
  Trust { ..self, credit: min(policy.demoted(@credit), max(@credit - missing, 0)) }
}

// A higher level, and the cash to hand in on time that would reach it.
pub data Goal { rank: Size, name: Text, cash_needed: Amount }

pub spec fn Goal.is_for(self, policy: Policy, rank: Int, credit: Amount) -> Bool {
  policy.levels.get(rank) is some(level)
    and @rank == rank
    and @name == level.name
    and credit + @cash_needed == level.credit_needed
}

fn Trust.goal(self, policy: Policy, rank: Size) -> Goal {
  level = policy.levels[rank]
  Goal { rank, name: level.name, cash_needed: level.credit_needed - @credit }
}

pub fn Trust.next_level(self, policy: Policy) -> Goal? {
  rank = policy.rank(@credit) + 1
  if rank < policy.levels.size { @goal(policy, rank) } else { none }
}

// Lists the levels that the rider has reached and since lost, nearest first.
pub fn Trust.lost_levels(self, policy: Policy) -> List<Goal> {
  claim result.size == max(policy.rank(@best_credit) - policy.rank(@credit), 0)
  claim every index, lost in result {
    lost.is_for(policy, policy.rank(@credit) + 1 + index, @credit)
  }

  // The cash that's named restores the level, and no less would.
  claim every lost in result {
    every cash: Amount {
      if cash <= lost.cash_needed {
        (policy.rank(@credit + cash) >= lost.rank) == (cash == lost.cash_needed)
      }
    }
  }

  var lost_levels = List<Goal>()
  for rank in policy.rank(@credit) + 1..policy.rank(@best_credit) + 1 {
    lost_levels.push(@goal(policy, rank))
  }

  lost_levels
}
