// Lemmas about a journal's changes, and the trust that they lead to.
part of journal

// Returns the trust after this many of the entries, where all of them lead to `last`.
spec fn trust_after(entries: [Entry], last: Trust, count: Int) -> Trust {
  entries.get(count)?.before else last
}

proof fn path_passes_through(policy: Policy, entries: [Entry], last: Trust, index: Int) {
  require is_path(policy, entries, last), 0 <= index < entries.size
  decreases entries.size

  spec entry = entries[index]

  claim is_path(policy, entries[..index], entry.before)
  claim leads_to(policy, entry.before, entry.change, trust_after(entries, last, index + 1))

  end = entries.size - 1
  if index < end {
    path_passes_through(policy, entries[..end], entries[end].before, index)
  }
}

// This needs a higher level's tolerance to be no lower.
proof fn a_lead_is_kept(
  policy: Policy,
  change: Change,
  one: Trust,
  one_after: Trust,
  other: Trust,
  other_after: Trust,
) {
  require is_no_worse(one, other)
  require leads_to(policy, one, change, one_after), leads_to(policy, other, change, other_after)

  claim is_no_worse(one_after, other_after)
}

proof fn amends_nothing_else(changes: [Change], slip: Text, missing: Amount) {
  require shortfalls_on(changes, slip).is_empty()

  claim amended(changes, slip, missing) == changes
}

proof fn amends_one_place(changes: [Change], position: Int, slip: Text, missing: Amount) {
  require shortfalls_on(changes, slip).size == 1
  require changes.get(position) is some(:shortfall(id, _)) and id == slip

  spec earlier = changes[..position]
  spec later = changes[position + 1..]

  claim amended(changes, slip, missing) == earlier + count_changes(slip, missing) + later
  claim changes[position] == :shortfall(slip, shortfalls_on(changes, slip)[0])

  amends_nothing_else(earlier, slip, missing)
  amends_nothing_else(later, slip, missing)
}

proof fn missing_after_amending(changes: [Change], slip: Text, missing: Amount, id: Text) {
  claim shortfalls_on(amended(changes, slip, missing), id)
    == if id != slip {
      shortfalls_on(changes, id)
    } else if missing > 0 {
      shortfalls_on(changes, slip).map(_ => missing)
    } else {
      []
    }
}

// Amendments of two slips can be made in either order. Of one slip's, only the later matters.
pub proof fn amendments_commute(
  changes: [Change],
  first: Text,
  first_missing: Amount,
  slip: Text,
  missing: Amount,
) {
  spec both = amended(amended(changes, first, first_missing), slip, missing)

  claim if first != slip {
    both == amended(amended(changes, slip, missing), first, first_missing)
  }

  claim if first == slip and missing <= first_missing { both == amended(changes, slip, missing) }
}

pub proof fn amending_to_the_same_figure(journal: Journal, slip: Text, missing: Amount) {
  require journal.missing_on(slip) == missing

  claim amended(journal.changes(), slip, missing) == journal.changes()
  claim every other: Amount {
    missing > 0 or amended(journal.changes(), slip, other) == journal.changes()
  }
}

proof fn paths_end_together(
  policy: Policy,
  one: [Entry],
  one_trust: Trust,
  other: [Entry],
  other_trust: Trust,
) {
  require is_path(policy, one, one_trust), is_path(policy, other, other_trust)
  require one.map(entry => entry.change) == other.map(entry => entry.change)
  decreases one.size

  claim one_trust == other_trust

  if one.last() is some(last) and other.last() is some(other_last) {
    paths_end_together(
      policy,
      one[..one.size - 1],
      last.before,
      other[..other.size - 1],
      other_last.before,
    )
  }
}

// A rider's trust depends on nothing but their changes.
pub proof fn changes_settle_trust(policy: Policy, one: Journal, other: Journal, is_late: Bool) {
  require one.follows(policy), other.follows(policy)
  require one.changes() + pause_changes(one.trust.is_paused, is_late)
    == other.changes() + pause_changes(other.trust.is_paused, is_late)

  claim one.trust.reviewed(policy, is_late) == other.trust.reviewed(policy, is_late)

  one_trust = one.trust.reviewed(policy, is_late)
  other_trust = other.trust.reviewed(policy, is_late)
  first = one.entries
    + pause_changes(one.trust.is_paused, is_late).map(change => Entry { before: one.trust, change })
  second = other.entries + pause_changes(other.trust.is_paused, is_late)
    .map(change => Entry { before: other.trust, change })
  paths_end_together(policy, first, one_trust, second, other_trust)
}
