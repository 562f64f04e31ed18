// When a ledger accepts an event, and what it then has to do, as terms for claims. src/rules.stet
// does the same for one rider. The code never calls these, so a slip in it can't change them too.
part of ledger

// Returns the rider's record, or the one that they'd start with if they joined now.
internal spec fn Ledger.rider(self, name: Str, now: Moment) -> Rider {
  @riders.get(name) else Rider.new(now)
}

internal spec fn Ledger.carries(self, name: Text, parcel: Text) -> Bool {
  is_carried_by(@riders, name, parcel)
}

spec fn is_carried_by(riders: Map<Text, Rider>, name: Text, parcel: Text) -> Bool {
  riders.get(name) is some(rider) and rider.account.parcels.has(parcel)
}

spec fn total_collected(riders: Map<Text, Rider>) -> Naira {
  riders.values().sum(rider => rider.account.books.collected)
}

// Returns how many of the riders await a count of the slip.
spec fn waiters(riders: Map<Text, Rider>, slip: Text) -> Int {
  riders.values().count(rider => rider.account.deposits.has(slip))
}

pub spec fn Ledger.is_delivered(self, parcel: Text) -> Bool { @delivered.has(parcel) }

// Whether the parcel is neither with a rider nor delivered.
pub spec fn Ledger.is_free(self, parcel: Text) -> Bool {
  not @carriers.has(parcel) and not @is_delivered(parcel)
}

pub spec fn Ledger.may_take(self, name: Str, price: Amount, now: Moment) -> Bool {
  rider = @riders.get(name) else return price <= @policy.levels[0].ceiling
  rider.may_take(@policy, price, now)
}

// Returns the price of the pickup that a delivery or a refusal reports on. A denied pickup is later
// than any that its rider is carrying, but a report can't rest on one that's dated after it.
internal spec fn Ledger.price_at_door(self, event: Event) -> Amount? {
  :delivery(parcel) | :refusal(parcel) = event.action else return none
  if @denied_pickups.get(parcel, event.rider) is some(pickup) and pickup.at <= event.at {
    return pickup.price
  }

  @rider(event.rider, event.at).account.parcels.get(parcel)
}

pub spec fn Ledger.allows(self, event: Event) -> Bool {
  price_at_door = @price_at_door(event)
  rider = @rider(event.rider, event.at)
  is_id_free = match event.action {
    :pickup(parcel, _) => @is_free(parcel)
    :deposit(slip, _) => deposits(@history, slip) == 0
    :repayment(receipt, _) => repayments(@history, receipt) == 0
    :delivery(_) | :refusal(_) | :count(_, _) | :waiver(_) | :recount(_, _) => true
  }

  is_id_free
    and (@riders.has(event.rider) or is_about_a_parcel(event))
    and rules.allows(@policy, rider, event.action, event.at, price_at_door)
    and @collected + rules.collected_by(event.action, price_at_door) <= Naira.units(Int.max_value())
}

// Whether the event is a pickup that's no mistake, but is denied: for the ceiling, for a pause, or
// because the parcel is with a rider.
pub spec fn Ledger.denies(self, event: Event) -> Bool {
  event.action is :pickup(parcel, price)
    and not @is_delivered(parcel)
    and event.at >= @rider(event.rider, event.at).last_event
    and not (@is_free(parcel) and @may_take(event.rider, price, event.at))
}

// An accepted event does to its rider just what src/rules.stet says.
spec fn moves_its_rider(before: Ledger, after: Ledger, event: Event) -> Bool {
  after.riders.get(event.rider) is some(rider)
    and rules.is_step(
      before.policy,
      before.rider(event.rider, event.at),
      rider,
      event.action,
      event.at,
      before.price_at_door(event),
    )
}

// Another rider's record changes only if they carry a parcel that the event reports on.
spec fn spares_other_riders(before: Ledger, after: Ledger, event: Event) -> Bool {
  every name: Text {
    name == event.rider
      or if event.action is :delivery(parcel) | :refusal(parcel) and before.carries(name, parcel) {
        after.riders.get(name) is some(carrier) and carrier.is_released(before.riders[name], parcel)
      } else {
        identical(after.riders.get(name), before.riders.get(name))
      }
  }
}

// A pickup takes a parcel, a delivery keeps it for good, and a refusal frees it.
spec fn moves_its_parcel(before: Ledger, after: Ledger, event: Event) -> Bool {
  every id: Text {
    after.is_free(id) == match event.action {
      :pickup(parcel, _) | :delivery(parcel) if parcel == id => false
      :refusal(parcel) if parcel == id => true
      else => before.is_free(id)
    }
  }
}

// A denied pickup is remembered, with the next number, in place of its rider's last of that parcel.
spec fn remembers_the_denial(before: Ledger, after: Ledger, event: Event) -> Bool {
  number = before.denied_pickups.count
  after.denied_pickups.count == number + 1 and every id: Text {
    every name: Text {
      after.denied_pickups.get(id, name) == match event.action {
        :pickup(parcel, price) if parcel == id and name == event.rider =>
          some(DeniedPickup { at: event.at, price, number })
        else => before.denied_pickups.get(id, name)
      }
    }
  }
}

// It's forgotten at its rider's next accepted pickup of the parcel, or anyone's report on it.
spec fn forgets_ended_denials(before: Ledger, after: Ledger, event: Event) -> Bool {
  after.denied_pickups.count == before.denied_pickups.count and every id: Text {
    every name: Text {
      after.denied_pickups.get(id, name) == match event.action {
        :pickup(parcel, _) if parcel == id and name == event.rider => none
        :delivery(parcel) | :refusal(parcel) if parcel == id => none
        else => before.denied_pickups.get(id, name)
      }
    }
  }
}

// Each surplus is listed once. After that, only a count or a recount of a deposit's slip changes
// it, and only in how much was found.
spec fn lists_its_surplus(before: Ledger, after: Ledger, event: Event) -> Bool {
  extra = rules.surplus_of(before.rider(event.rider, event.at), event.action)
  counted = before.surpluses_counted(event)
  if event.action is :deposit(slip, _) | :repayment(slip, _) | :recount(slip, _) and extra > 0 {
    found: Amount? = if event.action is :deposit(_, _) { none } else { extra }
    after.surpluses
      == counted + [Surplus { at: event.at, rider: event.rider, slip, amount: extra, found }]
  } else {
    after.surpluses == counted
  }
}

// Returns the surpluses that are already listed, with what the event finds of its slip's.
spec fn Ledger.surpluses_counted(self, event: Event) -> [Surplus] {
  :count(slip, _) | :recount(slip, _) = event.action else return @surpluses
  position = @surplus_by_slip.get(slip) else return @surpluses
  found = rules.surplus_found_by(@rider(event.rider, event.at), event.action)
  @surpluses[..position] + [Surplus { ..@surpluses[position], found }] + @surpluses[position + 1..]
}

// The index gains each deposit's surplus as it's listed, and never changes otherwise.
spec fn indexes_its_surplus(before: Ledger, after: Ledger, event: Event) -> Bool {
  extra = rules.surplus_of(before.rider(event.rider, event.at), event.action)
  every id: Text {
    if event.action is :deposit(slip, _) and slip == id and extra > 0 {
      after.surplus_by_slip.get(id) == before.surpluses.size
    } else {
      after.surplus_by_slip.get(id) == before.surplus_by_slip.get(id)
    }
  }
}
