// A rider's trust, with each change that led to it, so that a recount can correct the past.
part journal_lemmas

import ./money { Amount, Naira }
import ./policy { Policy }
import ./trust { Trust }

// These say what happened, and not what it cost, which depends on the rider's level at the time.
pub type Change = earned(Amount) | paused | resumed | shortfall(slip: Text, missing: Amount)

data Entry { before: Trust, change: Change }

pub type Journal { pub readonly trust: Trust = Trust.new(), entries: List<Entry> = [] }

pub spec fn Journal.changes(self) -> [Change] { @entries.map(entry => entry.change) }

// Whether the change takes a rider from one trust to the other.
pub spec fn leads_to(policy: Policy, before: Trust, change: Change, after: Trust) -> Bool {
  credit = before.credit
  after.best_credit == max(before.best_credit, after.credit) and match change {
    :earned(on_time) => after.credit == credit + on_time
      and after.deadline_credit == before.deadline_credit + on_time
      and after.is_paused == before.is_paused
    :paused if not before.is_paused => after.credit == policy.start_below(credit)
      and after.deadline_credit == policy.start_below(before.deadline_credit)
      and after.is_paused
    :paused | :resumed => after.credit == credit
      and after.deadline_credit == before.deadline_credit
      and after.is_paused == (change is :paused)
    :shortfall(_, missing) => after.deadline_credit == before.deadline_credit
      and after.is_paused == before.is_paused
      and after.credit
        == if missing > policy.levels[policy.rank(credit)].tolerance {
          max(min(policy.start_below(credit), credit - missing), 0)
        } else {
          credit
        }
  }
}

// Whether the entries lead, one after another, from a new rider's trust to this one.
spec fn is_path(policy: Policy, entries: [Entry], trust: Trust) -> Bool {
  entry = entries.last() else return trust == Trust.new()
  leads_to(policy, entry.before, entry.change, trust)
    and is_path(policy, entries[..entries.size - 1], entry.before)
}

pub spec fn Journal.follows(self, policy: Policy) -> Bool {
  opaque
  is_path(policy, @entries, @trust)
}

// Lists the cash that's missing on the slip, once for each change that's about it.
spec fn shortfalls_on(changes: [Change], slip: Text) -> [Amount] {
  changes.filter_map(change => if change is :shortfall(id, missing) and id == slip {
    some(missing)
  } else {
    none
  })
}

// Returns the cash that's missing on the slip, or none if the journal has it more than once.
pub spec fn Journal.missing_on(self, slip: Text) -> Amount? {
  opaque
  match shortfalls_on(@changes(), slip) {
    [] => 0
    [missing] if missing > 0 => missing
    else => none
  }
}

// Returns the changes as they'd be had the slip's count found this much missing.
pub spec fn amended(changes: [Change], slip: Text, missing: Amount) -> [Change] {
  changes.flat_map(change => if change is :shortfall(id, _) and id == slip {
    count_changes(slip, missing)
  } else {
    [change]
  })
}

pub spec fn count_changes(slip: Text, missing: Amount) -> [Change] {
  if missing > 0 { [:shortfall(slip, missing)] } else { [] }
}

pub spec fn pause_changes(was_late: Bool, is_late: Bool) -> [Change] {
  if was_late == is_late { [] } else if is_late { [:paused] } else { [:resumed] }
}

// Whether one trust has at least the other's credit, and the same deadlines and pause.
pub spec fn is_no_worse(trust: Trust, other: Trust) -> Bool {
  trust.credit >= other.credit
    and trust.best_credit >= other.best_credit
    and trust.deadline_credit == other.deadline_credit
    and trust.is_paused == other.is_paused
}

pub fn Journal.new() -> Journal {
  claim result.trust == Trust.new() and result.changes().is_empty()
  claim every policy: Policy { result.follows(policy) }
  claim every slip: Text { result.missing_on(slip) == 0 }

  Journal {}
}

pub fn Journal.add(edit self, policy: Policy, take change: Change) {
  claim @changes() == (old self).changes() + [old change]
  claim leads_to(policy, old @trust, old change, @trust)
  claim every id: Text {
    if old change is :shortfall(slip, missing) and slip == id {
      if (old self).missing_on(id) == 0 and missing > 0 { @missing_on(id) == missing }
    } else {
      @missing_on(id) == (old self).missing_on(id)
    }
  }

  claim if (old self).follows(policy) { @follows(policy) }

  before = @trust
  @trust = match change {
    :earned(on_time) => before.credited(on_time)
    :paused => before.reviewed(policy, true)
    :resumed => before.reviewed(policy, false)
    :shortfall(_, missing) => before.after_shortfall(policy, missing)
  }

  @entries.push(Entry { before, change })
}

pub fn Journal.review(edit self, policy: Policy, has_overdue: Bool) {
  claim @changes() == (old self).changes() + pause_changes((old @trust).is_paused, has_overdue)
  claim @trust == (old @trust).reviewed(policy, has_overdue)
  claim every slip: Text { @missing_on(slip) == (old self).missing_on(slip) }
  claim if (old self).follows(policy) { @follows(policy) }

  if has_overdue != @trust.is_paused {
    @add(policy, if has_overdue { :paused } else { :resumed })
  }
}

// Goes back to the slip's count, has it find this much missing, and makes the later changes again.
pub fn Journal.amend(edit self, policy: Policy, slip: Str, missing: Amount) {
  proved require @follows(policy)
  proved require @missing_on(slip) is some(was_missing) and missing < was_missing
  claim @changes() == amended((old self).changes(), slip, missing)
  claim @follows(policy) and is_no_worse(@trust, old @trust)
  claim every id: Text {
    @missing_on(id) == if id == slip { some(missing) } else { (old self).missing_on(id) }
  } by {
    missing_after_amending((old self).changes(), slip, missing, id)
  }

  position = @entries.find_last_where(entry => entry.change is :shortfall(id, _) and id == slip)
    else panic("the slip is short")
  spec entries = @entries
  spec changes = @changes()
  proof amends_one_place(changes, position, slip, missing)
  proof path_passes_through(policy, entries, @trust, position)
  undone = @entries.split_off(position)
  @trust = undone[0].before
  if missing > 0 { @add(policy, :shortfall(slip, missing)) }
  for next in 1..undone.size {
    invariant @follows(policy)
      and is_no_worse(@trust, trust_after(entries, old @trust, position + next))
    invariant @changes()
      == changes[..position] + count_changes(slip, missing) + changes[position + 1..position + next]

    proof path_passes_through(policy, entries, old @trust, position + next)
    spec before = @trust
    @add(policy, undone[next].change)
    proof a_lead_is_kept(
      policy,
      undone[next].change,
      before,
      @trust,
      undone[next].before,
      trust_after(entries, old @trust, position + next + 1),
    )
  }
}
