// Terms for claims about a list of events, such as how often an id appears in it.
import ./events { Action, Event }

pub spec fn pickups(history: [Event], parcel: Text) -> Int {
  history.count(event => event.action is :pickup(id, _) and id == parcel)
}

pub spec fn deliveries(history: [Event], parcel: Text) -> Int {
  history.count(event => event.action is :delivery(id) and id == parcel)
}

pub spec fn deposits(history: [Event], slip: Text) -> Int {
  history.count(event => event.action is :deposit(id, _) and id == slip)
}

pub spec fn counts(history: [Event], slip: Text) -> Int {
  history.count(event => event.action is :count(id, _) and id == slip)
}

pub spec fn repayments(history: [Event], receipt: Text) -> Int {
  history.count(event => event.action is :repayment(id, _) and id == receipt)
}

// Whether it's about cash that has already left the rider's hands.
pub spec fn is_bookkeeping(action: Action) -> Bool {
  action is :count(_, _) | :recount(_, _) | :repayment(_, _) | :waiver(_)
}

pub spec fn without_bookkeeping(events: [Event]) -> [Event] {
  events.filter(event => not is_bookkeeping(event.action))
}

pub spec fn is_about_a_parcel(event: Event) -> Bool {
  event.action is :pickup(_, _) | :delivery(_) | :refusal(_)
}

// The deliveries, refusals and deposits.
pub spec fn without_bookkeeping_or_pickups(events: [Event]) -> [Event] {
  events.filter(event => event.action is :delivery(_) | :refusal(_) | :deposit(_, _))
}

// Whether no two deposits share a slip.
pub spec fn has_distinct_slips(events: [Event]) -> Bool {
  every index, event in events {
    every other_index, other in events {
      if event.action is :deposit(slip, _) and other.action is :deposit(other_slip, _) {
        index == other_index or slip != other_slip
      }
    }
  }
}

// Whether no parcel has more than one pickup.
pub spec fn has_single_pickups(events: [Event]) -> Bool {
  every index, event in events {
    every other_index, other in events {
      if event.action is :pickup(parcel, _) and other.action is :pickup(other_parcel, _) {
        index == other_index or parcel != other_parcel
      }
    }
  }
}
