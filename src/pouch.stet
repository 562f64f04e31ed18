// The cash that a rider has collected and not yet handed in.
import ./money { Amount, Naira }

// What's left of the cash from one delivery.
pub data Collection { parcel: Text, amount: Amount, collected_at: Moment, due: Moment }

pub fn Collection.age(self, now: Moment) -> Duration { now - @collected_at }

// Cash is still on time at the very moment that it's due.
pub fn Collection.is_overdue(self, now: Moment) -> Bool { @due < now }

// `turn` numbers the entries in the order collected, which `collected_at` can't tell if two tie.
data Entry { cash: Collection, turn: Int }

// The entries are in the order that they fall due, and ties are in the order collected.
pub type Pouch { entries: List<Entry>, next_turn: Int, pub readonly total: Amount }
  claim @total == @collections().sum(cash => cash.amount)
  claim every entry in @entries { entry.cash.amount > 0 and entry.turn < @next_turn }
  claim every later in 0..@entries.size {
    every earlier in 0..later { @entries[earlier].may_precede(@entries[later]) }
  }

spec fn Entry.may_precede(self, other: Entry) -> Bool {
  @cash.due < other.cash.due or (@cash.due == other.cash.due and @turn <= other.turn)
}

spec fn cash_in(entries: [Entry]) -> [Collection] { entries.map(entry => entry.cash) }

pub spec fn due_before(collections: [Collection], moment: Moment) -> Naira {
  collections.sum(cash => if cash.due < moment { cash.amount } else { 0 })
}

// Whether `rest` is the later part of `all`, with nothing changed but that some is paid off.
pub spec fn is_rest_of(rest: [Collection], all: [Collection]) -> Bool {
  rest.size <= all.size and every index, cash in rest {
    was = all[all.size - rest.size + index]
    cash.amount <= was.amount and cash == Collection { ..was, amount: cash.amount }
  }
}

// Returns what's left once this much is paid, from the first collection on.
pub spec fn left_after(collections: [Collection], amount: Naira) -> [Collection] {
  // The body implies this, but only by induction. `what_a_deposit_leaves` in src/small_change.stet
  // needs it, to trace each collection that's left back to the one that it came from.
  claim is_rest_of(result, collections)

  first = collections.first() else return []
  if amount <= 0 { return collections }
  if amount >= first.amount { return left_after(collections[1..], amount - first.amount) }
  [Collection { ..first, amount: first.amount - amount }] + collections[1..]
}

pub spec fn postponed(collections: [Collection], due: Moment) -> [Collection] {
  collections.map(cash => if cash.due < due { Collection { ..cash, due } } else { cash })
}

pub fn Pouch.new() -> Pouch { Pouch { entries: [], next_turn: 0, total: 0 } }

pub fn Pouch.collections(self) -> List<Collection> { @entries.map(entry => entry.cash) }

pub fn Pouch.has_overdue(self, now: Moment) -> Bool {
  claim result == @collections().any(cash => cash.due < now)
  claim result == (due_before(@collections(), now) > 0)

  @entries.first() is some(first) and first.cash.is_overdue(now)
}

pub fn Pouch.overdue(self, now: Moment) -> Amount {
  claim result == due_before(@collections(), now)

  @entries.sum(entry => if entry.cash.is_overdue(now) { entry.cash.amount } else { 0 })
}

pub fn Pouch.add(edit self, take cash: Collection) {
  claim @total == old @total + (old cash).amount
  claim if (old cash).amount == 0 {
    @collections() == (old self).collections()
  } else {
    is_permutation(@collections(), (old self).collections() + [old cash])
  }

  claim every moment: Moment {
    due_before(@collections(), moment)
      == due_before((old self).collections(), moment) + due_before([old cash], moment)
  }

  // A prepaid parcel leaves nothing to hand in, so it must never fall overdue.
  if cash.amount == 0 { return }

  // After a change of level, newer cash can be due before older cash.
  position = @entries.partition_point(held => held.cash.due <= cash.due)
  @total += cash.amount
  @entries.insert(position, Entry { cash, turn: @next_turn })
  @next_turn += 1
}

// Takes out the cash that's due soonest, and returns how much of it was on time.
pub fn Pouch.hand_in(edit self, amount: Amount, now: Moment) -> Amount {
  require amount <= @total
  claim @total == old @total - amount
  spec overdue = due_before((old self).collections(), now)
  claim result == max(amount - overdue, 0)
  claim @collections() == left_after((old self).collections(), amount)
  claim every moment: Moment {
    due_before(@collections(), moment)
      == max(due_before((old self).collections(), moment) - amount, 0)
  }

  var left = amount, on_time: Amount = 0, emptied = 0
  while left > 0 {
    invariant cash_in(@entries[emptied..]).sum(cash => cash.amount) == @total - (amount - left)
    invariant on_time == max(amount - left - overdue, 0)
    invariant left_after(cash_in(@entries[emptied..]), left)
      == left_after((old self).collections(), amount)
    invariant every moment: Moment {
      due_before(cash_in(@entries[emptied..]), moment)
        == max(due_before((old self).collections(), moment) - (amount - left), 0)
    }

    edit cash = @entries[emptied].cash
    part = min(left, cash.amount)
    if not cash.is_overdue(now) { on_time += part }
    cash.amount -= part
    if cash.amount == 0 { emptied += 1 }
    left -= part
  }

  @entries.remove_range(0, emptied)
  @total -= amount
  on_time
}

// Makes all the cash fall due at `due`, except for any that's already due later.
pub fn Pouch.postpone(edit self, due: Moment) {
  claim @total == old @total
  claim is_permutation(@collections(), postponed((old self).collections(), due))
  claim every moment: Moment {
    due_before(@collections(), moment)
      == if moment <= due { 0 } else { due_before((old self).collections(), moment) }
  }

  for edit entry in @entries { entry.cash.due = max(entry.cash.due, due) }
  spec moved = @entries
  prove cash_in(moved) == postponed((old self).collections(), due)
  @entries.sort_by(entry => (entry.cash.due, entry.turn))
  proof permutation_map(@entries, moved, entry => entry.cash)
  proof postponing((old self).collections(), @collections(), due)
}

proof fn postponing(was: [Collection], held: [Collection], due: Moment) {
  require is_permutation(held, postponed(was, due))

  claim held.sum(cash => cash.amount) == was.sum(cash => cash.amount)
  claim every moment: Moment {
    due_before(held, moment) == if moment <= due { 0 } else { due_before(was, moment) }
  } by {
    prove due_before(held, moment) == due_before(postponed(was, due), moment)
  }
}
