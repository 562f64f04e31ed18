// A rider's trust, with each change that led to it, so that a recount can correct the past.
import ./money { Amount, Naira }
import ./policy { Policy }
import ./trust { Trust }

// These say what happened, and not what it cost, which depends on the rider's level at the time.
pub type Change = earned(Amount) | paused | resumed | shortfall(slip: Text, missing: Amount)

data Entry { before: Trust, change: Change }

pub type Journal { pub readonly trust: Trust = Trust.new(), entries: List<Entry> = [] }

pub spec fn Journal.changes(self) -> [Change] { @entries.map(entry => entry.change) }

// Whether the change takes a rider from one trust to the other.
pub spec fn leads_to(policy: Policy, before: Trust, change: Change, after: Trust) -> Bool {
  credit = before.credit
  after.best_credit == max(before.best_credit, after.credit) and match change {
    :earned(on_time) => after.credit == credit + on_time
      and after.deadline_credit == before.deadline_credit + on_time
      and after.is_paused == before.is_paused
    :paused if not before.is_paused => after.credit == policy.start_below(credit)
      and after.deadline_credit == policy.start_below(before.deadline_credit)
      and after.is_paused
    :paused | :resumed => after.credit == credit
      and after.deadline_credit == before.deadline_credit
      and after.is_paused == (change is :paused)
    :shortfall(_, missing) => after.deadline_credit == before.deadline_credit
      and after.is_paused == before.is_paused
      and after.credit
        == if missing > policy.levels[policy.rank(credit)].tolerance {
          max(min(policy.start_below(credit), credit - missing), 0)
        } else {
          credit
        }
  }
}

// Whether the entries lead, one after another, from a new rider's trust to this one.
spec fn is_path(policy: Policy, entries: [Entry], trust: Trust) -> Bool {
  entry = entries.last() else return trust == Trust.new()
  leads_to(policy, entry.before, entry.change, trust)
    and is_path(policy, entries[..entries.size - 1], entry.before)
}

pub spec fn Journal.follows(self, policy: Policy) -> Bool {
  opaque
  is_path(policy, @entries, @trust)
}

// Lists the cash that's missing on the slip, once for each change that's about it.
spec fn shortfalls_on(changes: [Change], slip: Text) -> [Amount] {
  changes.filter_map(change => if change is :shortfall(id, missing) and id == slip {
    some(missing)
  } else {
    none
  })
}

// Returns the cash that's missing on the slip, or none if the journal has it more than once.
pub spec fn Journal.missing_on(self, slip: Text) -> Amount? {
  opaque
  match shortfalls_on(@changes(), slip) {
    [] => 0
    [missing] if missing > 0 => missing
    else => none
  }
}

// Returns the changes as they'd be had the slip's count found this much missing.
pub spec fn amended(changes: [Change], slip: Text, missing: Amount) -> [Change] {
  changes.flat_map(change => if change is :shortfall(id, _) and id == slip {
    count_changes(slip, missing)
  } else {
    [change]
  })
}

pub spec fn count_changes(slip: Text, missing: Amount) -> [Change] {
  if missing > 0 { [:shortfall(slip, missing)] } else { [] }
}

pub spec fn pause_changes(was_late: Bool, is_late: Bool) -> [Change] {
  if was_late == is_late { [] } else if is_late { [:paused] } else { [:resumed] }
}

// Whether one trust has at least the other's credit, and the same deadlines and pause.
pub spec fn is_no_worse(trust: Trust, other: Trust) -> Bool {
  trust.credit >= other.credit
    and trust.best_credit >= other.best_credit
    and trust.deadline_credit == other.deadline_credit
    and trust.is_paused == other.is_paused
}

pub fn Journal.new() -> Journal {
  claim result.trust == Trust.new() and result.changes().is_empty()
  claim every policy: Policy { result.follows(policy) }
  claim every slip: Text { result.missing_on(slip) == 0 }

  Journal {}
}

pub fn Journal.add(edit self, policy: Policy, take change: Change) {
  claim @changes() == (old self).changes() + [old change]
  claim leads_to(policy, old @trust, old change, @trust)
  claim every id: Text {
    if old change is :shortfall(slip, missing) and slip == id {
      if (old self).missing_on(id) == 0 and missing > 0 { @missing_on(id) == missing }
    } else {
      @missing_on(id) == (old self).missing_on(id)
    }
  }

  claim if (old self).follows(policy) { @follows(policy) }

  before = @trust
  @trust = match change {
    :earned(on_time) => before.credited(on_time)
    :paused => before.reviewed(policy, true)
    :resumed => before.reviewed(policy, false)
    :shortfall(_, missing) => before.after_shortfall(policy, missing)
  }

  @entries.push(Entry { before, change })
}

pub fn Journal.review(edit self, policy: Policy, has_overdue: Bool) {
  claim @changes() == (old self).changes() + pause_changes((old @trust).is_paused, has_overdue)
  claim @trust == (old @trust).reviewed(policy, has_overdue)
  claim every slip: Text { @missing_on(slip) == (old self).missing_on(slip) }
  claim if (old self).follows(policy) { @follows(policy) }

  if has_overdue != @trust.is_paused {
    @add(policy, if has_overdue { :paused } else { :resumed })
  }
}

// Goes back to the slip's count, has it find this much missing, and makes the later changes again.
pub fn Journal.amend(edit self, policy: Policy, slip: Str, missing: Amount) {
  proved require @follows(policy)
  proved require @missing_on(slip) is some(was_missing) and missing < was_missing
  claim @changes() == amended((old self).changes(), slip, missing)
  claim @follows(policy) and is_no_worse(@trust, old @trust)
  claim every id: Text {
    @missing_on(id) == if id == slip { some(missing) } else { (old self).missing_on(id) }
  } by {
    missing_after_amending((old self).changes(), slip, missing, id)
  }

  position = @entries.find_last_where(entry => entry.change is :shortfall(id, _) and id == slip)
    else panic("the slip is short")
  spec entries = @entries
  spec changes = @changes()
  proof amends_one_place(changes, position, slip, missing)
  proof path_passes_through(policy, entries, @trust, position)
  undone = @entries.split_off(position)
  @trust = undone[0].before
  if missing > 0 { @add(policy, :shortfall(slip, missing)) }
  for next in 1..undone.size {
    invariant @follows(policy)
      and is_no_worse(@trust, trust_after(entries, old @trust, position + next))
    invariant @changes()
      == changes[..position] + count_changes(slip, missing) + changes[position + 1..position + next]

    proof path_passes_through(policy, entries, old @trust, position + next)
    spec before = @trust
    @add(policy, undone[next].change)
    proof a_lead_is_kept(
      policy,
      undone[next].change,
      before,
      @trust,
      undone[next].before,
      trust_after(entries, old @trust, position + next + 1),
    )
  }
}

// Returns the trust after this many of the entries, where all of them lead to `last`.
spec fn trust_after(entries: [Entry], last: Trust, count: Int) -> Trust {
  entries.get(count)?.before else last
}

proof fn path_passes_through(policy: Policy, entries: [Entry], last: Trust, index: Int) {
  require is_path(policy, entries, last), 0 <= index < entries.size
  decreases entries.size

  spec entry = entries[index]

  claim is_path(policy, entries[..index], entry.before)
  claim leads_to(policy, entry.before, entry.change, trust_after(entries, last, index + 1))

  end = entries.size - 1
  if index < end {
    path_passes_through(policy, entries[..end], entries[end].before, index)
  }
}

// This needs a higher level's tolerance to be no lower.
proof fn a_lead_is_kept(
  policy: Policy,
  change: Change,
  one: Trust,
  one_after: Trust,
  other: Trust,
  other_after: Trust,
) {
  require is_no_worse(one, other)
  require leads_to(policy, one, change, one_after), leads_to(policy, other, change, other_after)

  claim is_no_worse(one_after, other_after)
}

proof fn amends_nothing_else(changes: [Change], slip: Text, missing: Amount) {
  require shortfalls_on(changes, slip).is_empty()

  claim amended(changes, slip, missing) == changes
}

proof fn amends_one_place(changes: [Change], position: Int, slip: Text, missing: Amount) {
  require shortfalls_on(changes, slip).size == 1
  require changes.get(position) is some(:shortfall(id, _)) and id == slip

  spec earlier = changes[..position]
  spec later = changes[position + 1..]

  claim amended(changes, slip, missing) == earlier + count_changes(slip, missing) + later
  claim changes[position] == :shortfall(slip, shortfalls_on(changes, slip)[0])

  prove changes == earlier + [changes[position]] + later
  amends_nothing_else(earlier, slip, missing)
  amends_nothing_else(later, slip, missing)
}

proof fn missing_after_amending(changes: [Change], slip: Text, missing: Amount, id: Text) {
  claim shortfalls_on(amended(changes, slip, missing), id)
    == if id != slip {
      shortfalls_on(changes, id)
    } else if missing > 0 {
      shortfalls_on(changes, slip).map(_ => missing)
    } else {
      []
    }
}

// Amendments of two slips can be made in either order. Of one slip's, only the later matters.
pub proof fn amendments_commute(
  changes: [Change],
  first: Text,
  first_missing: Amount,
  slip: Text,
  missing: Amount,
) {
  spec both = amended(amended(changes, first, first_missing), slip, missing)

  claim if first != slip {
    both == amended(amended(changes, slip, missing), first, first_missing)
  }

  claim if first == slip and missing <= first_missing { both == amended(changes, slip, missing) }
}

pub proof fn amending_to_the_same_figure(journal: Journal, slip: Text, missing: Amount) {
  require journal.missing_on(slip) == missing

  claim amended(journal.changes(), slip, missing) == journal.changes()
  claim every other: Amount {
    missing > 0 or amended(journal.changes(), slip, other) == journal.changes()
  } by {
    if missing == 0 { amends_nothing_else(journal.changes(), slip, other) }
  }

  if missing > 0 { only_figure(journal.changes(), slip, missing) }
}

proof fn only_figure(changes: [Change], slip: Text, missing: Amount) {
  require missing > 0, every each in shortfalls_on(changes, slip) { each == missing }

  claim amended(changes, slip, missing) == changes
}

proof fn paths_end_together(
  policy: Policy,
  one: [Entry],
  one_trust: Trust,
  other: [Entry],
  other_trust: Trust,
) {
  require is_path(policy, one, one_trust), is_path(policy, other, other_trust)
  require one.map(entry => entry.change) == other.map(entry => entry.change)
  decreases one.size

  claim one_trust == other_trust

  if one.last() is some(last) and other.last() is some(other_last) {
    paths_end_together(
      policy,
      one[..one.size - 1],
      last.before,
      other[..other.size - 1],
      other_last.before,
    )
  }
}

// A rider's trust depends on nothing but their changes.
pub proof fn changes_settle_trust(policy: Policy, one: Journal, other: Journal, is_late: Bool) {
  require one.follows(policy), other.follows(policy)
  require one.changes() + pause_changes(one.trust.is_paused, is_late)
    == other.changes() + pause_changes(other.trust.is_paused, is_late)

  claim one.trust.reviewed(policy, is_late) == other.trust.reviewed(policy, is_late)

  one_trust = one.trust.reviewed(policy, is_late)
  other_trust = other.trust.reviewed(policy, is_late)
  first = one.entries
    + pause_changes(one.trust.is_paused, is_late).map(change => Entry { before: one.trust, change })
  second = other.entries + pause_changes(other.trust.is_paused, is_late)
    .map(change => Entry { before: other.trust, change })
  paths_end_together(policy, first, one_trust, second, other_trust)
}
