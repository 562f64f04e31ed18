// Compares the ledger with a slow model that shares none of its logic. The model keeps each naira
// as a coin of its own, and looks for late riders every hour, where the ledger waits to be asked.
import random
import ./books { Books }
import ./debts { Debt }
import ./events { Action, Event }
import ./fixtures { hour }
import ./ledger { Ledger }
import ./money { Naira }
import ./policy { Level, Policy }
import ./status { Status }

const ceilings = [8, 14, 25]
const deadline_hours = [9, 20, 6]  // They rise and fall, so cash comes due out of order.
const starts = [0, 10, 25]
const tolerances = [0, 1, 3]

type Place = held(due: Int, parcel: Text) | on_slip(Text) | confirmed | owed(Text) | waived(Text)

type Deed = paid_a_coin_on_time | fell_behind | was_counted(Text)

type Model {
  has_joined: Bool = false,
  coins: List<Place> = [],
  parcels: Map<Text, Int> = Map(),
  denied_parcels: Map<Text, Int> = Map(),
  slips: Map<Text, Int> = Map(),        // The amount that's written on each, surplus and all.
  short_slips: Map<Text, Int> = Map(),  // When each was counted, oldest first.
  found: Map<Text, Int> = Map(),        // The hub's latest figure for each slip.
  paid: Map<Text, Int> = Map(),
  surplus: Int = 0,
  deeds: List<Deed> = [],
  credit: Int = 0,
  credit_without_shortfalls: Int = 0,
  best_level: Int = 0,
  is_paused: Bool = false,
}

fn level_of(credit: Int) -> Int { starts.count(start => start <= credit) - 1 }

fn one_level_down(credit: Int) -> Int {
  if level_of(credit) == 2 { starts[1] } else { 0 }
}

fn Model.held(self) -> Int { @coins.count(coin => coin is :held(_, _)) }

fn Model.late(self, now: Int) -> Int { @coins.count(coin => coin is :held(due, _) and due < now) }

fn Model.on_slip(self, slip: Str) -> Int { @coins.count(coin => coin == :on_slip(slip)) }

fn Model.owed(self) -> Int { @coins.count(coin => coin is :owed(_)) }

// A slip that's counted has lost the coins of its surplus that its latest figure doesn't reach.
fn Model.surplus_not_found(self) -> Int {
  @found.map((slip, found) => @slips[slip] - max(found, @paid[slip])).sum()
}

fn Model.debts(self) -> List<Debt> {
  debts = @short_slips.map((slip, at) => Debt {
    slip,
    amount: Naira(@coins.count(coin => coin == :owed(slip))),
    since: hour(at),
  })

  debts.filter(debt => debt.amount > 0)
}

// A count is judged by the hub's latest figure, as if it had found that the first time.
fn Model.judge(edit self, take deed: Deed) {
  match deed {
    :paid_a_coin_on_time => @credit += 1
    :fell_behind => @credit = one_level_down(@credit)
    :was_counted(slip) => {
      missing = @paid[slip] - @found[slip]
      if missing > tolerances[level_of(@credit)] {
        @credit = max(0, min(one_level_down(@credit), @credit - missing))
      }
    }
  }

  @best_level = max(@best_level, level_of(@credit))
  @deeds.push(deed)
}

fn Model.tick(edit self, now: Int) {
  if @late(now) > 0 and not @is_paused {
    @judge(:fell_behind)
    @credit_without_shortfalls = one_level_down(@credit_without_shortfalls)
  }

  @is_paused = @late(now) > 0
}

// Lists the held coins' deadlines, positions and parcels, in the order that they'd be handed in.
fn Model.queue(self) -> List<(Int, Int, Text)> {
  var queue = List<(Int, Int, Text)>()
  for position, coin in @coins {
    if coin is :held(due, parcel) { queue.push((due, position, parcel)) }
  }

  queue.sorted()
}

fn Model.hand_in_coin(edit self, slip: Str, now: Int) {
  (soonest, position, _) = @queue().first() else panic("a coin is held")
  @coins[position] = :on_slip(slip)
  if soonest >= now {
    @judge(:paid_a_coin_on_time)
    @credit_without_shortfalls += 1
  }
}

// Takes a parcel to the door, where most customers pay.
fn Model.knock(edit self, edit rng: random.Rng, parcel: Str, price: Int, now: Int) -> Action {
  if rng.below(5) == 0 { return :refusal(parcel) }
  @coins.grow_by(price, :held(now + deadline_hours[level_of(@credit_without_shortfalls)], parcel))
  :delivery(parcel)
}

// Takes a random step, and returns it with whether it was allowed.
fn Model.step(edit self, edit rng: random.Rng, id: Str, now: Int) -> (Action, Bool) {
  kind = rng.below(14)
  if kind < 3 and rng.choice(@parcels.keys()) is some(parcel) {
    price = @parcels.swap_remove(parcel) else panic("it's carried")
    return (@knock(edit rng, parcel, price, now), true)
  }

  if kind == 0 and rng.choice(@denied_parcels.keys()) is some(parcel) {
    price = @denied_parcels.swap_remove(parcel) else panic("it was denied")
    @has_joined = true
    return (@knock(edit rng, parcel, price, now), true)
  }

  if kind is 3 | 4 {
    amount = match rng.below(3) {
      0 => @held()
      1 => max(@held() - rng.below(5), 0)
      else => rng.below(@held() + 4)
    }

    if not @has_joined { return (:deposit(id, Naira(amount)), false) }
    tolerance = tolerances[level_of(@credit_without_shortfalls)]
    for _ in 0..amount {
      if @held() > 0 { @hand_in_coin(id, now) } else { @surplus += 1 }
    }

    if @held() <= tolerance and @late(now) == 0 {
      for edit coin in @coins {
        if coin is :held(due, parcel) and due < now + 168 { coin = :held(now + 168, parcel) }
      }
    }

    @slips[id] = amount
    return (:deposit(id, Naira(amount)), true)
  }

  if kind is 5 | 6
      and rng.choice(@slips.keys().filter(each => not @found.has(each))) is some(slip) {
    counted = if rng.below(3) > 0 { @slips[slip] } else { rng.below(@slips[slip] + 2) }
    return (:count(slip, Naira(counted)), @count(slip, counted, now))
  }

  if kind == 7 {
    amount = rng.below(5)
    if @has_joined { @repay(amount) }
    return (:repayment(id, Naira(amount)), @has_joined)
  }

  if kind == 8 and rng.choice(@short_slips.keys()) is some(slip) {
    is_owed = @coins.has(:owed(slip))
    while @coins.has(:owed(slip)) { @move_coin(:owed(slip), :waived(slip)) }
    return (:waiver(slip), is_owed)
  }

  if kind == 9 and rng.choice(@short_slips.keys()) is some(slip) {
    total = @found[slip] + rng.below(@slips[slip] - @found[slip] + 2)
    return (:recount(slip, Naira(total)), @recount(slip, total))
  }

  price = rng.below(9)
  carrying = @held() + @owed() + @parcels.values().sum()
  is_allowed = not @is_paused and carrying + price <= ceilings[level_of(@credit)]
  if is_allowed {
    @parcels[id] = price
    @has_joined = true
  } else {
    @denied_parcels[id] = price
  }

  (:pickup(id, Naira(price)), is_allowed)
}

fn Model.count(edit self, slip: Str, counted: Int, now: Int) -> Bool {
  if counted > @slips[slip] { return false }
  paid = @on_slip(slip)
  missing = paid - counted
  for nth in 0..paid {
    position = @coins.find(:on_slip(slip)) else panic("the slip has that many coins")
    @coins[position] = if nth < counted { :confirmed } else { :owed(slip) }
  }

  if missing > 0 { @short_slips[slip] = now }
  @paid[slip] = paid
  @found[slip] = counted
  @judge(:was_counted(slip))
  true
}

fn Model.recount(edit self, slip: Str, total: Int) -> Bool {
  if @found[slip] >= @paid[slip] or total <= @found[slip] or total > @slips[slip] { return false }
  for _ in @found[slip]..min(total, @paid[slip]) {
    if @coins.has(:owed(slip)) {
      @move_coin(:owed(slip), :confirmed)
    } else if @coins.has(:waived(slip)) {
      @move_coin(:waived(slip), :confirmed)
    } else {
      @surplus += 1
    }
  }

  // The rider's whole past is judged again.
  @found[slip] = total
  @credit = 0
  @best_level = 0
  for deed in replace(edit @deeds, []) { @judge(deed) }
  true
}

fn Model.repay(edit self, amount: Int) {
  for _ in 0..amount {
    match @debts().first() {
      some(oldest) => @move_coin(:owed(oldest.slip), :confirmed)
      none => @surplus += 1
    }
  }
}

fn Model.move_coin(edit self, from: Place, take to: Place) {
  @coins[@coins.find(from) else panic("there's such a coin")] = to
}

fn Model.expect_status(self, status: Status, now: Int) {
  level = level_of(@credit)
  expect status.credit == Naira(@credit) and status.ceiling == Naira(ceilings[level])
  expect status.deadline == deadline_hours[level_of(@credit_without_shortfalls)] * 1h
  expect status.is_paused == @is_paused and status.overdue == Naira(@late(now))
  expect status.to_come == Naira(@parcels.values().sum())
  expect status.owed == Naira(@owed()) and status.debts == @debts()
  collections = @queue()
    .chunks_by(((_, _, parcel)) => parcel)
    .map(coins => (coins[0].2, Naira(coins.size), hour(coins[0].0)))
  expect status.collections.map(cash => (cash.parcel, Naira(cash.amount), cash.due)) == collections
  gaps = starts[level + 1..].map(start => Naira(start - @credit))
  expect status.next_level.map(goal => Naira(goal.cash_needed)) == gaps.first()
  expect status.lost_levels.map(goal => Naira(goal.cash_needed)) == gaps[..@best_level - level]
  expect status.books == Books {
    collected: Naira(@coins.size),
    confirmed: Naira(@coins.count(coin => coin is :confirmed)),
    awaiting: Naira(@coins.count(coin => coin is :on_slip(_))),
    written_off: Naira(@coins.count(coin => coin is :owed(_) | :waived(_))),
    held: Naira(@held()),
  }
}

test "two riders' working week, and the week after, match the model, hour by hour" (seed: u64) {
  levels = List.filled_by(3, rank => Level {
    name: "level {rank}",
    ceiling: Naira(ceilings[rank]),
    deadline: deadline_hours[rank] * 1h,
    credit_needed: Naira(starts[rank]),
    tolerance: Naira(tolerances[rank]),
  })

  var ledger = Ledger.new(Policy.new(levels)), rng = random.new(seed)
  var models = [Model {}, Model {}]
  for now in 0..340 {
    for index, rider in ["ada", "bayo"] {
      edit model = models[index]
      model.tick(now)

      // The second week is quiet, so that small change falls due.
      steps = if now < 168 or rng.below(60) == 0 { rng.below(4) } else { 0 }
      for nth in 0..steps {
        (action, is_allowed) = model.step(edit rng, "{rider} {now} {nth}", now)
        var is_accepted = true
        ledger.apply(Event { at: hour(now), rider, action }) catch _ { is_accepted = false }
        expect is_accepted == is_allowed
        model.tick(now)
      }

      surpluses = ledger.surpluses.filter(surplus => surplus.rider == rider)
      expect surpluses.sum(surplus => surplus.amount) == Naira(model.surplus)
      expect surpluses.sum(surplus => surplus.found else surplus.amount)
        == Naira(model.surplus - model.surplus_not_found())
      match ledger.status(rider, hour(now)) {
        some(status) => model.expect_status(status, now)
        none => expect model == Model {}
      }
    }
  }
}
