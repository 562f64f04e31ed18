// Builds a ledger from a log whose events may be in any order, as when a hub uploads its day late.
import ./events { Denial, Event, Rejection }
import ./ledger { Ledger }
import ./money { Amount }
import ./policy { Policy }
import ./status { Status }

// An event that wasn't accepted. `index` is its position in the log as it was given.
pub data Rejected { index: Size, reason: Rejection }

pub type Replay {
  pub readonly ledger: Ledger,
  pub readonly until: Moment,
  pub readonly rejected: List<Rejected>,
  // The log's positions of the denied pickups whose parcels were taken to the door all the same.
  pub readonly went_out: Set<Int>,
  // The log's positions of the events that were tried, in the order that they were tried.
  pub readonly order: ProofOnly<List<Int>>,
}
  claim every _, rider in @ledger.riders { rider.last_event <= @until }

// Whether `order` lists just the events up to `until`, once each, by time and then by position.
pub spec fn is_time_order(order: [Int], log: [Event], until: Moment) -> Bool {
  (every index in order { 0 <= index < log.size })
    and (every index, event in log { order.has(index) == (event.at <= until) })
    and every later in 0..order.size {
      every earlier in 0..later {
        log[order[earlier]].at < log[order[later]].at
          or (log[order[earlier]].at == log[order[later]].at and order[earlier] < order[later])
      }
    }
}

// Only claims call this. To them it's none if the call doesn't return.
pub fn tried(ledger: Ledger, event: Event) -> Ledger? {
  var next = copy ledger
  next.apply(event) catch _ {}
  next
}

// Returns the ledger that comes of trying these events, one after another.
pub spec fn replayed(policy: Policy, events: [Event]) -> Ledger? {
  event = events.last() else return Ledger.new(policy)
  tried(try replayed(policy, events[..events.size - 1]), event)
}

pub spec fn events_at(log: [Event], order: [Int]) -> [Event] {
  order.filter_map(index => log.get(index))
}

// Returns the positions of the events that the ledger doesn't allow when their turn comes.
pub spec fn disallowed(policy: Policy, log: [Event], order: [Int]) -> [Int] {
  index = order.last() else return []
  earlier = order[..order.size - 1]
  is_allowed = replayed(policy, events_at(log, earlier)) is some(ledger)
    and log.get(index) is some(event)
    and ledger.allows(event)
  disallowed(policy, log, earlier) + if is_allowed { [] } else { [index] }
}

// Whether its ledger is what comes of trying the log's events up to `until`, in order of time.
internal spec fn Replay.is_of(self, policy: Policy, log: [Event], until: Moment) -> Bool {
  @until == until
    and is_time_order(@order, log, until)
    and identical(replayed(policy, events_at(log, @order)), some(@ledger))
    and @ledger.policy == policy
}

// Applies the events up to and including `until`, in order of time. Ties keep the log's order.
pub fn Replay.of(take policy: Policy, log: [Event], until: Moment) -> Replay {
  claim result.is_of(old policy, log, until)
  claim result.rejected.map(each => Int(each.index)) == disallowed(old policy, log, result.order)

  // Each event is accepted once or listed as rejected, and never because of where it is in the log.
  claim result.ledger.history.size + result.rejected.size == result.order.size
  claim every each in result.rejected { each.reason is not :out_of_order }

  var ledger = Ledger.new(policy), rejected = List<Rejected>()
  var denied_positions = List<Int>()  // Each denied pickup's position in the log, by its number.
  var went_out = Set<Int>()
  var order = List.filled_by(log.size, index => index)
  order.sort_by_int(index => log[index].at.micros())
  spec var done = 0
  for nth, index in order {
    invariant done == nth
    invariant every earlier in order[..nth] { log[earlier].at <= until }
    invariant every _, rider in ledger.riders { rider.last_event <= until }
    invariant identical(replayed(old policy, events_at(log, order[..nth])), some(ledger))
    invariant rejected.map(each => Int(each.index)) == disallowed(old policy, log, order[..nth])
    invariant ledger.policy == old policy and ledger.history.size + rejected.size == nth
    invariant every _, rider in ledger.riders {
      every later in order[nth..] { rider.last_event <= log[later].at }
    }

    invariant every each in rejected { each.reason is not :out_of_order }
    invariant denied_positions.size == ledger.denied_pickups.count

    event = log[index]
    if event.at > until { break }
    spec done += 1
    denied_pickup = ledger.denied_pickup_behind(event)
    ledger.apply(event) catch reason {
      rejected.push(Rejected { index, reason })
      if reason is :denied(_) { denied_positions.push(index) }
      continue
    }

    if denied_pickup is some(pickup) {
      // The ledger numbers its denied pickups in turn, and each of those has been listed.
      prove pickup.number < denied_positions.size
      went_out.add(denied_positions[pickup.number])
    }
  }

  Replay { ledger, until, rejected, went_out, order: proof_only(order[..done]) }
}

pub fn Replay.status(self, name: Str) -> Status? {
  claim (result is none) == not @ledger.riders.has(name)
  claim if result is some(status) {
    status.describes(@ledger.riders[name], @ledger.policy, @until)
  }

  @ledger.status(name, @until) catch _ { panic("no later event was applied") }
}

pub fn Replay.denial(self, name: Str, price: Amount) -> Denial? {
  claim (result is none) == @ledger.may_take(name, price, @until)
  claim if result is some(denial) {
    @ledger.rider(name, @until).explains(denial, @ledger.policy, @until)
  }

  @ledger.denial(name, price, @until) catch _ { panic("no later event was applied") }
}
