// Terms for claims about a list of events, such as how often an id appears in it.
import ./events { Event }

pub spec fn pickups(history: [Event], parcel: Text) -> Int {
  history.count(event => event.action is :pickup(id, _) and id == parcel)
}

pub spec fn deliveries(history: [Event], parcel: Text) -> Int {
  history.count(event => event.action is :delivery(id) and id == parcel)
}

pub spec fn deposits(history: [Event], slip: Text) -> Int {
  history.count(event => event.action is :deposit(id, _) and id == slip)
}

pub spec fn counts(history: [Event], slip: Text) -> Int {
  history.count(event => event.action is :count(id, _) and id == slip)
}

pub spec fn without_counts(events: [Event]) -> [Event] {
  events.filter(event => event.action is not :count(_, _))
}

pub spec fn is_about_a_parcel(event: Event) -> Bool {
  event.action is :pickup(_, _) | :delivery(_) | :refusal(_)
}
