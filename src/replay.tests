import random
import ./books { Books }
import ./events { Action }
import ./fixtures { hour, ladder, three_levels }
import ./money { Naira }
import ./policy { Level }
import ./pouch { Collection }

fn ada(at: Int, take action: Action) -> Event { Event { at: hour(at), rider: "ada", action } }

test "a deposit that's uploaded late counts from when it was made" {
  log = [
    ada(0, :pickup("a", 80)),
    ada(0, :delivery("a")),
    ada(9, :pickup("b", 100)),
    ada(3, :deposit("s", 80)),
  ]
  expect Replay.of(ladder(), log, hour(9)).rejected.is_empty()
  expect Replay.of(ladder(), log, hour(2)).ledger.books() == Books { collected: 80, held: 80 }
  expect Replay.of(ladder(), log, hour(3)).ledger.books() == Books { collected: 80, awaiting: 80 }
}

test "events at the same moment keep the log's order, however many there are" {
  var log = List<Event>()
  for nth in 0..300 {
    at = nth * 7 % 5
    log.append([
      ada(at, :pickup("{nth}", 1)),
      ada(at, :delivery("{nth}")),
      ada(at, :deposit("{nth}", 1)),
      ada(at, :count("{nth}", 1)),
    ])
  }

  replay = Replay.of(ladder(), log, hour(3))
  expect replay.rejected.is_empty()
  expect replay.ledger.books() == Books { collected: 240, confirmed: 240 }
}

test "a rejected event is listed, and the replay goes on" {
  log = [ada(2, :delivery("a")), ada(1, :pickup("a", 80)), ada(0, :pickup("b", 101))]
  replay = Replay.of(ladder(), log, hour(2))
  expect replay.rejected == [Rejected { index: 2, reason: :denied(:over_ceiling(0, 100)) }]
  expect replay.ledger.books().held == 80
}

test "whenever the hub counts, and whatever it finds, the rider is late at the same moment" {
  log = [
    ada(0, :pickup("a", 100)),
    ada(0, :delivery("a")),
    ada(1, :deposit("s", 100)),
    ada(2, :pickup("b", 50)),
    ada(5, :delivery("b")),
    ada(each(1..20), :count("s", each(100, 99, 0))),
  ]
  now = each(5..20)
  ledger = Replay.of(ladder(), log, hour(now)).ledger
  expect ledger.status("ada", hour(now)) is some(status) and status.is_paused == (now > 13)
}

test "a short count can cost a parcel, and so a longer deadline, unless the parcel goes out" {
  counted_at = each(0, 2)
  goes_out_anyway = each(false, true)
  var log: List<Event> = [
    ada(0, :pickup("a", 10)),
    ada(0, :delivery("a")),
    ada(0, :deposit("s", 10)),
    ada(counted_at, :count("s", 9)),
    ada(1, :pickup("b", 99)),
    ada(1, :delivery("b")),
    ada(1, :deposit("t", 99)),
    ada(1, :pickup("b2", 1)),
    ada(1, :delivery("b2")),
    ada(1, :deposit("t2", 1)),
    ada(3, :pickup("c", 199)),
    ada(4, :pickup("d", 50)),
    ada(4, :delivery("d")),
  ]
  goes_out = counted_at == 0 or goes_out_anyway
  if goes_out {
    log.append([ada(3, :delivery("c")), ada(3, :deposit("u", 199))])
  }

  replay = Replay.of(ladder(), log, hour(13))
  status = replay.status("ada") else panic("ada has joined")
  if counted_at == 0 {
    expect replay.rejected.is_empty()
  } else {
    expect replay.rejected == [Rejected { index: 10, reason: :denied(:over_ceiling(1, 100)) }]
  }

  if goes_out {
    expect status.collections[0].due == hour(28) and not status.is_paused
  } else {
    expect status.collections[0].due == hour(12) and status.is_paused
  }
}

test "a short count that's entered late undoes no later work, whichever date it's given" {
  var log: List<Event> = [
    ada(0, :pickup("a", 100)),
    ada(0, :delivery("a")),
    ada(0, :deposit("s", 100)),
    ada(2, :pickup("b", 50)),
    ada(2, :pickup("c", 150)),
    ada(2, :delivery("b")),
    ada(2, :delivery("c")),
    ada(3, :deposit("t", 200)),
  ]

  // The hub counts at hour 1, and enters its count at hour 12.
  dated = each(1, 12)
  log.push(ada(dated, :count("s", 99)))
  replay = Replay.of(ladder(), log, hour(12))
  status = replay.status("ada") else panic("ada has joined")
  if dated == 12 {
    expect replay.rejected.is_empty()
  } else {
    expect replay.rejected.map(each => each.reason) == [:denied(:over_ceiling(51, 100))]
  }

  expect not status.is_paused
  expect status.books == Books { collected: 300, confirmed: 99, awaiting: 200, written_off: 1 }
}

test "an empty log has empty books" {
  expect Replay.of(ladder(), [], hour(0)).ledger.books() == Books {}
}

fn tolerant_ladder() -> Policy {
  Policy.new(three_levels().map(level => Level { ..level, tolerance: level.credit_needed }))
}

// Ada takes a new parcel to the door every other hour, whether or not she's refused it. Returns her
// events, the hub's counts of her slips, and what her customers paid.
fn random_work(seed: u64) -> (List<Event>, List<Event>, Naira) {
  var rng = random.new(seed), work = List<Event>(), counts = List<Event>()
  var paid = 0, handed_in = 0
  for now in 0..60 by 2 {
    id = "{now}"
    price = rng.below(160)
    is_delivered = rng.below(5) > 0
    work.push(ada(now - rng.below(4), :pickup(id, Naira(price))))
    work.push(ada(now, if is_delivered { :delivery(id) } else { :refusal(id) }))
    if is_delivered { paid += price }
    if rng.below(3) == 0 { continue }

    held = paid - handed_in
    amount = if rng.below(3) > 0 { held } else { rng.below(held + 50) }
    handed_in += min(amount, held)
    work.push(ada(now, :deposit(id, Naira(amount))))
    counted = if rng.below(3) > 0 { amount } else { rng.below(amount + 2) }
    counts.push(ada(now + rng.below(30), :count(id, Naira(counted))))
  }

  (work, counts, Naira(paid))
}

// Returns a repayment, a waiver or a recount to follow each count. Some are mistakes.
fn random_settlements(seed: u64, counts: [Event]) -> List<Event> {
  var rng = random.new(seed +% 1)
  counts.map(count => {
    :count(slip, counted) = count.action else panic("it's a count")
    action: Action = match rng.below(4) {
      0 => :repayment(slip, Naira(rng.below(100)))
      1 => :waiver(slip)
      else => :recount(slip, counted + Naira(rng.below(20)))
    }

    Event { ..count, at: count.at + rng.below(20) * 1h, action }
  })
}

test "all the cash that customers paid is booked, whatever was refused" (seed: u64) {
  (work, counts, paid) = random_work(seed)
  replay = Replay.of(ladder(), work + counts, hour(90))
  expect replay.ledger.books().collected == paid
}

test "with one pickup for each parcel, counts change no cash held, deadline or pause" (seed: u64) {
  (work, counts, _) = random_work(seed)
  policy = if each(false, true) { tolerant_ladder() } else { ladder() }
  settlements = if each(false, true) { random_settlements(seed, counts) } else { [] }
  for now in 0..90 by 5 {
    counted = Replay.of(policy, work + counts + settlements, hour(now)).status("ada")
    uncounted = Replay.of(policy, work, hour(now)).status("ada")
    expect counted?.is_paused == uncounted?.is_paused
    expect counted?.deadline == uncounted?.deadline
    expect counted?.collections == uncounted?.collections
  }
}

test "recounts leave the credit that their totals would have, had they come first" (seed: u64) {
  policy = if each(false, true) { tolerant_ladder() } else { ladder() }
  (work, counts, _) = random_work(seed)
  log = work + counts + random_settlements(seed, counts)
  for now in 0..110 by 5 {
    replay = Replay.of(policy, log, hour(now))
    var totals = Map<Text, Amount>()
    for index, event in log {
      is_accepted = event.at <= hour(now) and replay.rejected.all(each => each.index != index)
      if is_accepted and event.action is :recount(slip, total) { totals[slip] = total }
    }

    corrected = counts.map(count => {
      :count(slip, counted) = count.action else panic("it's a count")
      Event { ..count, action: :count(slip, totals.get(slip) else counted) }
    })

    status = replay.status("ada")
    expected = Replay.of(policy, work + corrected, hour(now)).status("ada")
    expect status?.credit == expected?.credit and status?.lost_levels == expected?.lost_levels
  }
}

const riders = ["ada", "bayo", "chidi"]

// Three riders pick up the same few parcels, report on them at random, and use a new slip for each
// deposit. Returns their events, the hubs' counts, and what customers paid each rider. That's
// worked out from the pickups and reports alone, with no thought of who'd be refused.
fn contested_work(seed: u64) -> (List<Event>, List<Event>, [Naira; 3]) {
  var rng = random.new(seed), work = List<Event>(), counts = List<Event>()
  var prices = Map<(Int, Int), Naira>(), delivered = Set<Int>(), paid = [Naira(0); 3]
  for step in 0..150 {
    who = rng.below(3)
    parcel = step / 8 + rng.below(2)
    amount = rng.below(160)
    at = hour(step / 3)
    action: Action = match rng.below(10) {
      0..=3 => :pickup("{parcel}", Naira(amount))
      4..=6 => :delivery("{parcel}")
      7 => :refusal("{parcel}")
      else => :deposit("{step}", Naira(amount))
    }

    work.push(Event { at, rider: riders[who], action })
    match action {
      :pickup(_, price) if not delivered.has(parcel) => prices[(parcel, who)] = price
      :delivery(_) | :refusal(_) if prices.get((parcel, who)) is some(price) => {
        if action is :delivery(_) {
          paid[who] += price
          delivered.add(parcel)
        }

        prices.retain((key, _) => key.0 != parcel)
      }
      :deposit(slip, _) => counts.push(Event {
        at: at + rng.below(10) * 1h,
        rider: riders[who],
        action: :count(slip, Naira(rng.below(amount + 2))),
      })
      else => {}
    }
  }

  (work, counts, paid)
}

test "each rider has the cash that they were paid, whatever is yet to be uploaded" (seed: u64) {
  (work, counts, paid) = contested_work(seed)
  var rng = random.new(seed +% 2)
  uploaded = (work + counts).filter(
    event => event.action is not (:deposit(_, _) | :count(_, _)) or rng.below(3) > 0
  )
  replay = Replay.of(ladder(), uploaded, hour(90))
  for who, name in riders {
    expect (replay.status(name)?.books.collected else 0) == paid[who]
  }
}

test "however many pickups a parcel has, counts change no cash held, deadline or pause" (
  seed: u64,
) {
  (work, counts, _) = contested_work(seed)
  policy = if each(false, true) { tolerant_ladder() } else { ladder() }
  log = work + counts + random_settlements(seed, counts)
  for now in 0..80 by 5 {
    counted = Replay.of(policy, log, hour(now))
    uncounted = Replay.of(policy, work, hour(now))
    for name in riders { expect clock_of(counted, name) == clock_of(uncounted, name) }
  }
}

// Returns the rider's cash, time to hand in more, and pause. They may not have joined yet.
fn clock_of(replay: Replay, name: Str) -> (List<Collection>, Duration, Bool) {
  status = replay.status(name) else return ([], replay.ledger.policy.levels[0].deadline, false)
  (status.collections, status.deadline, status.is_paused)
}
