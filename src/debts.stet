// What a rider owes for the slips that a hub found short.
import ./money { Amount }

// What's unpaid on one slip. It dates from the slip's first count.
pub data Debt { slip: Text, amount: Amount, since: Moment }

pub data Shortfall { counted_at: Moment, owed: Amount }

pub type Debts {
  // By slip, in the order that they arose.
  pub readonly shortfalls: Map<Text, Shortfall> = Map(),
  pub readonly total: Amount = 0,
}
  claim @total == @shortfalls.values().sum(shortfall => shortfall.owed)

pub fn Debts.new() -> Debts { Debts {} }

pub fn Debts.add(edit self, slip: Str, shortfall: Shortfall) {
  require not @shortfalls.has(slip)

  @shortfalls[slip] = shortfall
  @total += shortfall.owed
}

// Lists the debts, oldest first.
pub fn Debts.unpaid(self) -> List<Debt> {
  claim result.sum(debt => debt.amount) == @total

  @shortfalls.filter_map((slip, shortfall) => if shortfall.owed > 0 {
    Debt { slip, amount: shortfall.owed, since: shortfall.counted_at }
  } else {
    none
  })
}
