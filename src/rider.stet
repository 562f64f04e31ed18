// Ties one rider's trust to what they do with the company's cash.
import ./account { Account, Excess }
import ./events { Action, Denial, Rejection }
import ./journal {
  Change, Journal, amended, amending_to_the_same_figure, changes_settle_trust, pause_changes,
}
import ./money { Amount, Naira }
import ./policy { Policy }
import ./pouch
import ./rules
import ./trust { Trust }

pub type Rider {
  pub readonly last_event: Moment,  // A count that finds all the cash doesn't move this.
  pub readonly account: Account = Account.new(),
  // This is as of the last event. A deadline may have passed since, so ask `trust_at` for the
  // trust.
  journal: Journal = Journal.new(),
}
  claim @journal.trust.is_paused == @is_late(@last_event)
  // Until a count is short, a rider's deadlines are those of their own level.
  claim if @account.debts.shortfalls.is_empty() {
    @journal.trust.deadline_credit == @journal.trust.credit
  }
  // The journal has each slip that's still short, just once and by its latest figure.
  claim every slip: Text { @journal.missing_on(slip) == @account.debts.missing_on(slip) }

pub fn Rider.new(now: Moment) -> Rider {
  claim result.last_event == now and result.journal.trust.best_credit == 0
  claim result.account.books.collected == 0
  claim result.account.parcels.is_empty() and result.account.deposits.is_empty()
  claim result.account.debts.shortfalls.is_empty()
  claim result.changes_at(now).is_empty() and every policy: Policy { result.follows(policy) }

  Rider { last_event: now }
}

pub fn Rider.trust_at(self, policy: Policy, now: Moment) -> Trust {
  claim result.is_paused == @is_late(now)
  claim result.credit <= @journal.trust.credit and result.best_credit == @journal.trust.best_credit
  claim if @is_late(now) and not @is_late(@last_event) {
    policy.rank(result.credit) == max(policy.rank(@journal.trust.credit) - 1, 0)
      and result.credit == policy.start_below(@journal.trust.credit)
      and result.deadline_credit == policy.start_below(@journal.trust.deadline_credit)
  } else {
    result.credit == @journal.trust.credit
      and result.deadline_credit == @journal.trust.deadline_credit
  }

  @journal.trust.reviewed(policy, @account.pouch.has_overdue(now))
}

// All that has changed the rider's trust, including a pause that no event has yet seen.
pub spec fn Rider.changes_at(self, now: Moment) -> [Change] {
  @journal.changes() + pause_changes(@is_late(@last_event), @is_late(now))
}

// Whether the rider's trust is what those changes lead to.
pub spec fn Rider.follows(self, policy: Policy) -> Bool { @journal.follows(policy) }

pub spec fn Rider.is_late(self, now: Moment) -> Bool {
  @account.pouch.collections().any(cash => cash.due < now)
}

pub spec fn Rider.may_take(self, policy: Policy, price: Amount, now: Moment) -> Bool {
  not @is_late(now)
    and @account.at_risk() + price
      <= policy.levels[policy.rank(@trust_at(policy, now).credit)].ceiling
}

// Whether the denial gives the right reason, with the right figures.
pub spec fn Rider.explains(self, denial: Denial, policy: Policy, now: Moment) -> Bool {
  match denial {
    :with_a_rider => false  // That's about a parcel, and not about the rider.
    :paused(overdue) =>
      @is_late(now) and overdue == pouch.due_before(@account.pouch.collections(), now)
    :over_ceiling(carrying, ceiling) => not @is_late(now)
      and carrying == @account.at_risk()
      and ceiling == @trust_at(policy, now).ceiling(policy)
    :over_any_ceiling => not @is_late(now) and @account.at_risk() > Naira.units(Int.max_value())
  }
}

// Returns why the rider can't take a parcel at this price, or none if they can.
pub fn Rider.denial(self, policy: Policy, price: Amount, now: Moment) -> Denial? {
  claim (result is none) == @may_take(policy, price, now)
  claim if result is some(denial) { @explains(denial, policy, now) }

  trust = @trust_at(policy, now)
  if trust.is_paused { return :paused(@account.pouch.overdue(now)) }
  cash = @account.pouch.total + @account.debts.total
  carrying = cash.checked_add(@account.to_come) else return :over_any_ceiling
  ceiling = trust.ceiling(policy)
  if price > ceiling - carrying { :over_ceiling(carrying, ceiling) } else { none }
}

// `price_at_door` is for a delivery or a refusal. It's the price of the rider's latest pickup of
// the parcel, even a denied one, or none if they have no pickup to report on.
pub fn Rider.apply(
  edit self,
  policy: Policy,
  action: Action,
  now: Moment,
  price_at_door: Amount?,
) -> Excess {
  proved require @follows(policy)
  claim @follows(policy)
  claim if fails { identical(self, old self) }
  claim succeeds == rules.allows(policy, old self, action, now, price_at_door)
  claim if succeeds {
    rules.is_step(policy, old self, self, action, now, price_at_door)
      and result.surplus == rules.surplus_of(old self, action)
      and result.found == rules.surplus_found_by(old self, action)
  }

  // Only a denied parcel's delivery or a new debt can add to what's at risk and leave it above the
  // ceiling.
  claim (action is :delivery(parcel) and price_at_door != (old @account.parcels).get(parcel))
    or @account.at_risk() - rules.shortfall_of(old self, action)
      <= max((old @account).at_risk(), @trust_at(policy, now).ceiling(policy))

  // Only cash that's handed in on time earns credit, and only a shortfall takes any away. A recount
  // can only give some back.
  spec before = (old self).trust_at(policy, now).credit
  claim if succeeds {
    after = @trust_at(policy, now).credit
    tolerance = policy.levels[policy.rank(before)].tolerance
    match action {
      :deposit(_, amount) => after
        == before + max(
          min(amount, old @account.books.held)
            - pouch.due_before((old @account).pouch.collections(), now),
          0,
        )
      :count(slip, counted) if counted + tolerance < (old @account.deposits)[slip].paid =>
        after <= before and policy.rank(after) <= max(policy.rank(before) - 1, 0)
      :recount(_, _) => after >= before
      else => after == before
    }
  }

  if now < @last_event { fail Rejection.out_of_order }
  trust = @trust_at(policy, now)
  excess = match action {
    :pickup(parcel, price) => {
      if @denial(policy, price, now) is some(denial) { fail Rejection.denied(denial) }
      @account.load(parcel, price)
      Excess {}
    }
    :delivery(parcel) => {
      price = price_at_door else fail Rejection.parcel_not_carried
      @account.deliver(parcel, price, now, now + trust.deadline(policy))
      Excess {}
    }
    :refusal(parcel) => {
      if price_at_door is none { fail Rejection.parcel_not_carried }
      @account.release(parcel)
      Excess {}
    }
    :deposit(slip, amount) => {
      (on_time, extra) = @account.deposit(slip, amount, trust.change_tolerance(policy), now)
      @journal.review(policy, trust.is_paused)
      @journal.add(policy, :earned(on_time))
      extra
    }
    :count(slip, counted) => {
      (missing, extra) = @account.count(slip, counted, now)

      // The rider's clock stays put, or a slow count would shut out what they did before it.
      if missing == 0 { return extra }
      @journal.review(policy, trust.is_paused)
      @journal.add(policy, :shortfall(slip, missing))
      extra
    }
    :repayment(_, amount) => @account.repay(amount)
    :waiver(slip) => {
      @account.waive(slip)
      Excess {}
    }
    :recount(slip, total) => {
      (missing, extra) = @account.recount(slip, total)
      @journal.amend(policy, slip, missing)
      extra
    }
  }

  @last_event = now
  @journal.review(policy, @account.pouch.has_overdue(now))
  excess
}

// Whether this is the same record, but that the parcel is no longer cash to come.
pub spec fn Rider.is_released(self, before: Rider, parcel: Str) -> Bool {
  @last_event == before.last_event
    and identical(@journal, before.journal)
    and identical(@account.pouch, before.account.pouch)
    and identical(@account.deposits, before.account.deposits)
    and identical(@account.debts, before.account.debts)
    and @account.books == before.account.books
    and @account.to_come == before.account.to_come - (before.account.parcels.get(parcel) else 0)
    and every id: Text {
      @account.parcels.get(id) == if id == parcel { none } else { before.account.parcels.get(id) }
    }
}

// Another rider took the parcel to the door. That's no event of this rider's, so their clock stays
// put.
pub fn Rider.release(edit self, parcel: Str) {
  claim @is_released(old self, parcel)

  @account.release(parcel)
}

pub proof fn same_changes_give_same_trust(policy: Policy, one: Rider, other: Rider, now: Moment) {
  require one.follows(policy), other.follows(policy)
  require one.is_late(now) == other.is_late(now), one.changes_at(now) == other.changes_at(now)

  claim one.trust_at(policy, now) == other.trust_at(policy, now)

  changes_settle_trust(policy, one.journal, other.journal, one.is_late(now))
}

// Amending a slip changes nothing if it isn't short, or if it's to the hub's latest figure.
pub proof fn journal_is_up_to_date(rider: Rider, slip: Text, now: Moment) {
  spec missing = rider.account.debts.missing_on(slip)

  claim every figure: Amount {
    if missing == 0 or figure == missing {
      amended(rider.changes_at(now), slip, figure) == rider.changes_at(now)
    }
  }

  amending_to_the_same_figure(rider.journal, slip, missing)
}
