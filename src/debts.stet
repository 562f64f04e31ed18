// What a rider owes for the slips that a hub found short.
import ./events { Rejection }
import ./money { Amount, Naira }

// What's unpaid on one slip. It dates from the slip's first count.
pub data Debt { slip: Text, amount: Amount, since: Moment }

pub data Shortfall {
  counted_at: Moment,
  owed: Amount,
  waived: Amount = 0,  // Forgiven, but still written off.
}

pub type Debts {
  // By slip, in the order that they arose.
  pub readonly shortfalls: Map<Text, Shortfall> = Map(),
  pub readonly total: Amount = 0,
  // Nothing is owed on this many of the oldest, so a repayment doesn't look at them again.
  settled: Size = 0,
}
  claim @total == @shortfalls.values().sum(shortfall => shortfall.owed)
  claim @settled <= @shortfalls.size
  claim every shortfall in @shortfalls.values()[..@settled] { shortfall.owed == 0 }

// Whether the amount has gone to the oldest debts, and nothing else has changed.
pub spec fn is_repaid(before: [Shortfall], after: [Shortfall], amount: Naira) -> Bool {
  after.size == before.size and every index, was in before {
    left = max(amount - before[..index].sum(older => older.owed), 0)
    after[index].owed == max(was.owed - left, 0)
      and after[index] == Shortfall { ..was, owed: after[index].owed }
  }
}

pub fn Debts.new() -> Debts { Debts {} }

pub fn Debts.add(edit self, slip: Str, shortfall: Shortfall) {
  require not @shortfalls.has(slip)

  @shortfalls[slip] = shortfall
  @total += shortfall.owed
}

pub fn Debts.repay(edit self, amount: Amount) {
  require amount <= @total
  claim @total == old @total - amount and @shortfalls.keys() == (old @shortfalls).keys()
  claim is_repaid((old @shortfalls).values(), @shortfalls.values(), amount)

  var left = amount
  while left > 0 {
    edit oldest = @shortfalls.value_at(@settled)
    part = min(left, oldest.owed)
    oldest.owed -= part
    if oldest.owed == 0 { @settled += 1 }
    @total -= part
    left -= part
  }
}

pub fn Debts.waive(edit self, slip: Str) {
  edit shortfall = @shortfalls.get(slip) else fail Rejection.nothing_owed
  owed = shortfall.owed
  if owed == 0 { fail Rejection.nothing_owed }
  shortfall.owed = 0
  shortfall.waived += owed
  @total -= owed
}

// Lists the debts, oldest first.
pub fn Debts.unpaid(self) -> List<Debt> {
  claim result.sum(debt => debt.amount) == @total

  @shortfalls.filter_map((slip, shortfall) => if shortfall.owed > 0 {
    Debt { slip, amount: shortfall.owed, since: shortfall.counted_at }
  } else {
    none
  })
}
