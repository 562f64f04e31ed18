// The cash that a rider has collected and not yet handed in.
import ./money { Amount, Naira }

// What's left of the cash from one delivery.
pub data Collection { parcel: Text, amount: Amount, collected_at: Moment, due: Moment }

pub fn Collection.age(self, now: Moment) -> Duration { now - @collected_at }

// Cash is still on time at the very moment that it's due.
pub fn Collection.is_overdue(self, now: Moment) -> Bool { @due < now }

// The collections are in the order that they fall due, and ties are in the order collected.
pub type Pouch { pub readonly collections: List<Collection>, pub readonly total: Amount }
  claim @total == @collections.sum(cash => cash.amount)
  claim every cash in @collections { cash.amount > 0 }
  claim every later in 0..@collections.size {
    every earlier in 0..later { @collections[earlier].due <= @collections[later].due }
  }

pub spec fn due_before(collections: [Collection], moment: Moment) -> Naira {
  collections.sum(cash => if cash.due < moment { cash.amount } else { 0 })
}

// Whether `rest` is the later part of `all`, with nothing changed but that some is paid off.
pub spec fn is_rest_of(rest: [Collection], all: [Collection]) -> Bool {
  rest.size <= all.size and every index, cash in rest {
    was = all[all.size - rest.size + index]
    cash.amount <= was.amount and cash == Collection { ..was, amount: cash.amount }
  }
}

pub fn Pouch.new() -> Pouch { Pouch { collections: [], total: 0 } }

pub fn Pouch.has_overdue(self, now: Moment) -> Bool {
  claim result == @collections.any(cash => cash.due < now)
  claim result == (due_before(@collections, now) > 0)

  @collections.first() is some(first) and first.is_overdue(now)
}

pub fn Pouch.overdue(self, now: Moment) -> Amount {
  claim result == due_before(@collections, now)

  @collections.sum(cash => if cash.is_overdue(now) { cash.amount } else { 0 })
}

pub fn Pouch.add(edit self, take cash: Collection) {
  claim @total == old @total + (old cash).amount
  claim if (old cash).amount == 0 {
    @collections == old @collections
  } else {
    is_permutation(@collections, old @collections + [old cash])
  }

  claim every moment: Moment {
    due_before(@collections, moment)
      == due_before(old @collections, moment) + due_before([old cash], moment)
  }

  // A prepaid parcel leaves nothing to hand in, so it must never fall overdue.
  if cash.amount == 0 { return }

  // After a change of level, newer cash can be due before older cash.
  position = @collections.partition_point(held => held.due <= cash.due)
  @total += cash.amount
  @collections.insert(position, cash)
}

// Takes out the cash that's due soonest, and returns how much of it was on time.
pub fn Pouch.hand_in(edit self, amount: Amount, now: Moment) -> Amount {
  require amount <= @total
  claim @total == old @total - amount
  spec overdue = due_before(old @collections, now)
  claim result == max(amount - overdue, 0)
  claim is_rest_of(@collections, old @collections)
  claim every moment: Moment {
    due_before(@collections, moment) == max(due_before(old @collections, moment) - amount, 0)
  }

  var left = amount, on_time: Amount = 0
  while left > 0 {
    invariant on_time == max(amount - left - overdue, 0)
    invariant every moment: Moment {
      due_before(@collections, moment)
        == max(due_before(old @collections, moment) - (amount - left), 0)
    }

    part = min(left, @collections[0].amount)
    if not @collections[0].is_overdue(now) { on_time += part }
    @collections[0].amount -= part
    if @collections[0].amount == 0 { _ = @collections.remove(0) }
    @total -= part
    left -= part
  }

  on_time
}
