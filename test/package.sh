#!/bin/sh
# Adds the library to a new project, as the company's dispatch program would, and makes each call
# that README.md offers.
set -eu

library=$(dirname "$0")/..
stet new dispatch tool empty
cd dispatch
stet add "$library" lagos/courier_trust

cat > src/main.stet <<'END'
import lagos/courier_trust {
  Debt, Event, Ledger, Level, Policy, Rejection, Replay, Status, Surplus,
}

fn debt_line(debt: Debt) -> Text { "{debt.slip} {debt.amount} {debt.since}" }

fn surplus_line(surplus: Surplus) -> Text { "{surplus.rider} {surplus.slip} {surplus.amount}" }

fn line_for(status: Status, now: Moment) -> Text {
  ages = status.collections.map(cash => "{cash.parcel} {cash.age(now)}").join(" ")
  lost = status.lost_levels.map(goal => "{goal.name} {goal.cash_needed}").join(" ")
  "{status.level}, {ages}, {lost}"
}

fn main() {
  policy = Policy.new([
    Level { name: "starter", ceiling: 100, deadline: 1s, credit_needed: 0 },
    Level { name: "steady", ceiling: 200, deadline: 2s, credit_needed: 50, tolerance: 4 },
  ])
  start = Moment.epoch()
  log = [
    Event { at: start, rider: "ada", action: :pickup("P1", 50) },
    Event { at: start, rider: "ada", action: :delivery("P1") },
    Event { at: start, rider: "ada", action: :deposit("S1", 55) },
    Event { at: start, rider: "ada", action: :pickup("P2", 70) },
    Event { at: start, rider: "ada", action: :delivery("P2") },
    Event { at: start, rider: "ada", action: :delivery("P2") },
  ]

  var ledger = Ledger.new(policy)
  for event in log {
    ledger.apply(event) catch Rejection(reason) { Console.print("{reason}") }
  }

  now = start + 3s
  replay = Replay.of(policy, log, now)
  for rejected in replay.rejected { Console.print("{rejected.index}: {rejected.reason}") }
  for name in ledger.rider_names() {
    if ledger.status(name, now) is some(status) { Console.print(line_for(status, now)) }
    if replay.status(name) is some(status) { Console.print(line_for(status, now)) }
    if ledger.denial(name, 1, now) is some(denial) { Console.print("{denial}") }
    if replay.denial(name, 1) is :paused(overdue) { Console.print("{overdue}") }
  }

  Console.print("{ledger.books().held} {replay.ledger.books().awaiting}")
  for surplus in ledger.surpluses + replay.ledger.surpluses { Console.print(surplus_line(surplus)) }

  sent_anyway = [
    Event { at: start, rider: "bayo", action: :pickup("P3", 101) },
    Event { at: start, rider: "bayo", action: :delivery("P3") },
  ]
  Console.print("{Replay.of(policy, sent_anyway, now).went_out.keys()}")

  for event in [
    Event { at: start, rider: "ada", action: :count("S1", 40) },
    Event { at: start, rider: "ada", action: :repayment("R1", 1) },
    Event { at: start, rider: "ada", action: :recount("S1", 46) },
    Event { at: start, rider: "ada", action: :waiver("S1") },
  ] {
    ledger.apply(event)
    status = ledger.status("ada", start) else panic("ada has joined")
    debts = status.debts.map(debt => debt_line(debt)).join(" ")
    Console.print("{status.level} {status.owed} [{debts}]")
  }

  if ledger.surpluses[0].found is some(found) { Console.print("found {found}") }
}
END

stet run > out
diff - out <<END
the rider isn't carrying that parcel
5: the rider isn't carrying that parcel
starter, P2 3s, steady 50.00
starter, P2 3s, steady 50.00
the rider is paused until ₦70.00 is handed in
70.00
70.00 50.00
ada S1 5.00
ada S1 5.00
[0]
starter 10.00 [S1 10.00 1970-01-01T00:00:00.000Z]
starter 9.00 [S1 9.00 1970-01-01T00:00:00.000Z]
steady 3.00 [S1 3.00 1970-01-01T00:00:00.000Z]
steady 0.00 []
found 0.00
END
