// Lemmas about the order of a replay. Together they show that adding or moving bookkeeping in a log
// doesn't reorder its other events.
import ./events { Event }
import ./history { has_distinct_slips, has_single_pickups, without_bookkeeping }
import ./replay { events_at, is_time_order }

pub spec fn is_chronological(events: [Event], until: Moment) -> Bool {
  every later in 0..events.size {
    events[later].at <= until
      and every earlier in 0..later { events[earlier].at <= events[later].at }
  }
}

pub proof fn bookkeeping_reorders_nothing(
  first: [Event],
  second: [Event],
  first_order: [Int],
  second_order: [Int],
  until: Moment,
) {
  require without_bookkeeping(first) == without_bookkeeping(second)
  require is_time_order(first_order, first, until), is_time_order(second_order, second, until)

  spec one = events_at(first, first_order)
  spec other = events_at(second, second_order)

  claim is_chronological(one, until) and is_chronological(other, until)
  claim without_bookkeeping(one) == without_bookkeeping(other)

  // Both lists are in order of time, with or without their bookkeeping.
  prove is_chronological(without_bookkeeping(one), until)
      and is_chronological(without_bookkeeping(other), until) by {
    order_is_chronological(first, first_order, until)
    order_is_chronological(second, second_order, until)
    stays_chronological(one, until)
    stays_chronological(other, until)
  }

  // Each has the events of any one moment in its log's order, and the logs agree on that.
  prove every moment: Moment {
    dated(without_bookkeeping(one), moment) == dated(without_bookkeeping(other), moment)
  } by {
    order_keeps_ties(first, first_order, until, moment)
    order_keeps_ties(second, second_order, until, moment)
    filters_commute(one, moment)
    filters_commute(other, moment)
    filters_commute(first, moment)
    filters_commute(second, moment)
  }

  ties_settle_the_order(without_bookkeeping(one), without_bookkeeping(other), until)
}

pub proof fn pickups_stay_single(log: [Event], order: [Int], until: Moment) {
  require is_time_order(order, log, until), has_single_pickups(log)

  claim has_single_pickups(events_at(log, order))
}

pub proof fn slips_stay_distinct(log: [Event], order: [Int], until: Moment) {
  require is_time_order(order, log, until), has_distinct_slips(log)

  claim has_distinct_slips(events_at(log, order))
}

spec fn dated(events: [Event], moment: Moment) -> [Event] {
  events.filter(event => event.at == moment)
}

spec fn positions_dated(log: [Event], positions: [Int], moment: Moment) -> [Int] {
  positions.filter(index => log.get(index) is some(event) and event.at == moment)
}

proof fn filters_commute(events: [Event], moment: Moment) {
  claim dated(without_bookkeeping(events), moment) == without_bookkeeping(dated(events, moment))
}

proof fn stays_chronological(events: [Event], until: Moment) {
  require is_chronological(events, until)

  claim is_chronological(without_bookkeeping(events), until)
}

proof fn events_line_up(log: [Event], order: [Int]) {
  require every index in order { 0 <= index < log.size }

  claim events_at(log, order).size == order.size
  claim every nth, index in order { events_at(log, order)[nth] == log[index] }
}

proof fn order_is_chronological(log: [Event], order: [Int], until: Moment) {
  require is_time_order(order, log, until)

  claim is_chronological(events_at(log, order), until)

  events_line_up(log, order)
}

proof fn positions_give_events(log: [Event], positions: [Int], moment: Moment) {
  claim events_at(log, positions_dated(log, positions, moment))
    == dated(events_at(log, positions), moment)
}

proof fn order_keeps_ties(log: [Event], order: [Int], until: Moment, moment: Moment) {
  require is_time_order(order, log, until)

  claim dated(events_at(log, order), moment)
    == if moment <= until { dated(log, moment) } else { [] }

  if moment <= until {
    all = range_list(0, log.size)
    as_replayed = positions_dated(log, order, moment)
    as_logged = positions_dated(log, all, moment)
    prove every index in as_replayed { all[index] == index and as_logged.has(index) }
    same_members_sorted(as_replayed, as_logged, (a, b) => a < b)
    positions_give_events(log, all, moment)
    events_line_up(log, all)
    prove events_at(log, all) == log
  } else {
    order_is_chronological(log, order, until)
  }
}

proof fn ties_settle_the_order(one: [Event], other: [Event], until: Moment) {
  require is_chronological(one, until), is_chronological(other, until)
  require every moment: Moment { dated(one, moment) == dated(other, moment) }
  decreases one.size

  claim one == other

  // Each list has an event as late as the other's last, so they end with the same event.
  if one.last() is some(event) { prove dated(other, event.at).size > 0 }
  if other.last() is some(event) { prove dated(one, event.at).size > 0 }
  if one.last() is some(last) and other.last() is some(other_last) {
    prove every moment: Moment {
      dated(one[..one.size - 1], moment) == dated(other[..other.size - 1], moment)
    } by {
      prove dated(one, moment) == dated(other, moment)
    }

    ties_settle_the_order(one[..one.size - 1], other[..other.size - 1], until)
  }
}
