// Uses the library directly, one event at a time.
import courier_trust { Event, Ledger, Level, Policy }

fn main() {
  starter = Level { name: "starter", ceiling: 30_000, deadline: 6h, credit_needed: 0 }
  steady = Level { name: "steady", ceiling: 80_000, deadline: 12h, credit_needed: 25_000 }
  var ledger = Ledger.new(Policy.new([starter, steady]))
  start = Clock.now()

  ledger.apply(Event { at: start, rider: "ada", action: :pickup("P1", 28_000) })
  if ledger.denial("ada", 5_000, start) is some(denial) { Console.print("not yet: {denial}") }

  ledger.apply(Event { at: start + 1h, rider: "ada", action: :delivery("P1") })
  ledger.apply(Event { at: start + 2h, rider: "ada", action: :deposit("yaba-1", 28_000) })
  if ledger.status("ada", start + 2h) is some(status) { Console.print("now {status.level}") }
}
