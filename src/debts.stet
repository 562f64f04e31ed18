// What a rider owes for the slips that a hub found short.
import ./account { Deposit }
import ./events { Rejection }
import ./money { Amount, Naira }

// What's unpaid on one slip. It dates from the slip's first count.
pub data Debt { slip: Text, amount: Amount, since: Moment }

// A slip whose first count was short. It's kept once it's settled, since it may yet be recounted.
pub data Shortfall {
  deposit: Deposit,
  counted_at: Moment,
  found: Amount,  // By the latest count or recount.
  owed: Amount,
  waived: Amount = 0,  // Forgiven, but still written off.
}

pub fn Shortfall.missing(self) -> Amount { max(@deposit.paid - @found, 0) }

pub type Debts {
  // By slip, in the order that they arose.
  pub readonly shortfalls: Map<Text, Shortfall> = Map(),
  pub readonly total: Amount = 0,
  // Nothing is owed on this many of the oldest, so a repayment doesn't look at them again.
  settled: Size = 0,
}
  claim @total == @shortfalls.values().sum(shortfall => shortfall.owed)
  // Nobody owes more than is missing.
  claim every shortfall in @shortfalls.values() {
    shortfall.owed + shortfall.waived <= max(shortfall.deposit.paid - shortfall.found, 0)
  }
  claim @settled <= @shortfalls.size
  claim every shortfall in @shortfalls.values()[..@settled] { shortfall.owed == 0 }

// Returns the deposit on a slip that was found short, and the hub's latest figure for it.
pub spec fn Debts.figures(self, slip: Text) -> (Deposit, Amount)? {
  shortfall = try @shortfalls.get(slip)
  (shortfall.deposit, shortfall.found)
}

pub spec fn Debts.missing_on(self, slip: Text) -> Amount {
  if @figures(slip) is some((deposit, found)) { max(deposit.paid - found, 0) } else { 0 }
}

// Whether the amount has gone to the oldest debts, and nothing else has changed.
pub spec fn is_repaid(before: [Shortfall], after: [Shortfall], amount: Naira) -> Bool {
  opaque
  after.size == before.size and every index, was in before {
    left = max(amount - before[..index].sum(older => older.owed), 0)
    after[index].owed == max(was.owed - left, 0)
      and after[index] == Shortfall { ..was, owed: after[index].owed }
  }
}

pub fn Debts.new() -> Debts { Debts {} }

pub fn Debts.add(edit self, slip: Str, deposit: Deposit, found: Amount, now: Moment) {
  require not @shortfalls.has(slip), found < deposit.paid

  owed = deposit.paid - found
  @shortfalls[slip] = Shortfall { deposit, counted_at: now, found, owed }
  @total += owed
}

pub fn Debts.repay(edit self, amount: Amount) {
  require amount <= @total
  claim @total == old @total - amount and @shortfalls.keys() == (old @shortfalls).keys()
  claim is_repaid((old @shortfalls).values(), @shortfalls.values(), amount)
  claim every slip: Text { @figures(slip) == (old self).figures(slip) }

  var left = amount
  spec was = @shortfalls.values()
  while left > 0 {
    invariant @shortfalls.keys() == (old @shortfalls).keys() and left <= amount
    invariant left == 0 or @shortfalls.values()[@settled..] == was[@settled..]
    invariant left == 0 or amount - left == was[..@settled].sum(older => older.owed)
    invariant is_repaid(was, @shortfalls.values(), amount - left)

    edit oldest = @shortfalls.value_at(@settled)
    part = min(left, oldest.owed)
    oldest.owed -= part
    if oldest.owed == 0 { @settled += 1 }
    @total -= part
    left -= part
  }
}

pub fn Debts.waive(edit self, slip: Str) {
  edit shortfall = @shortfalls.get(slip) else fail Rejection.nothing_owed
  owed = shortfall.owed
  if owed == 0 { fail Rejection.nothing_owed }
  shortfall.owed = 0
  shortfall.waived += owed
  @total -= owed
}

// Returns the newly found cash in two parts: what was still written off, and what had been repaid.
pub fn Debts.recount(edit self, slip: Str, total: Amount) -> (Amount, Amount) {
  edit shortfall = @shortfalls.get(slip) else fail Rejection.slip_not_short
  if shortfall.missing() == 0 { fail Rejection.slip_not_short }
  if total <= shortfall.found { fail Rejection.no_more_found(shortfall.found) }
  if total > shortfall.deposit.amount {
    fail Rejection.more_than_deposited(shortfall.deposit.amount)
  }

  newly_found = min(total, shortfall.deposit.paid) - shortfall.found
  recovered = min(newly_found, shortfall.owed + shortfall.waived)
  cleared = min(recovered, shortfall.owed)
  shortfall.found = total
  shortfall.owed -= cleared
  shortfall.waived -= recovered - cleared
  @total -= cleared
  (recovered, newly_found - recovered)
}

// Lists the debts, oldest first.
pub fn Debts.unpaid(self) -> List<Debt> {
  claim result == @shortfalls.entry_list()
    .filter(entry => entry.value.owed > 0)
    .map(entry => Debt { slip: entry.key, amount: entry.value.owed, since: entry.value.counted_at })

  @shortfalls.filter_map((slip, shortfall) => if shortfall.owed > 0 {
    Debt { slip, amount: shortfall.owed, since: shortfall.counted_at }
  } else {
    none
  })
}
