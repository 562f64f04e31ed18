// Builds a ledger from a log whose events may be in any order, as when a hub uploads its day late.
import ./events { Denial, Event, Rejection }
import ./ledger { Ledger }
import ./money { Amount }
import ./policy { Policy }
import ./status { Status }

// An event that changed nothing. `index` is its position in the log as it was given.
pub data Rejected { index: Size, reason: Rejection }

pub type Replay {
  pub readonly ledger: Ledger,
  pub readonly until: Moment,
  pub readonly rejected: List<Rejected>,
}

// Applies the events up to and including `until`, in order of time. Ties keep the log's order.
pub fn Replay.of(take policy: Policy, log: [Event], until: Moment) -> Replay {
  var ledger = Ledger.new(policy), rejected = List<Rejected>()
  var order = List.filled_by(log.size, index => index)
  order.sort_by_int(index => log[index].at.micros())
  for index in order {
    if log[index].at > until { break }
    ledger.apply(log[index]) catch reason { rejected.push(Rejected { index, reason }) }
  }

  Replay { ledger, until, rejected }
}

pub fn Replay.status(self, name: Str) -> Status? {
  @ledger.status(name, @until) catch _ { panic("no later event was applied") }
}

pub fn Replay.denial(self, name: Str, price: Amount) -> Denial? {
  @ledger.denial(name, price, @until) catch _ { panic("no later event was applied") }
}
