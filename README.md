# Courier Cash Trust

A library, with a small command, that replays couriers' cash collections and hand-ins to decide how
much each rider may carry.

- Each naira that a rider hands in on time is a naira of *credit*. Credit climbs the company's trust
  levels, which set a cash ceiling and a hand-in deadline.
- Cash in hand, debts and undelivered parcels all count toward the ceiling.
- A rider who keeps cash past its deadline loses a level, and is paused until it's handed in.
- A deposit that leaves no more than the rider's *tolerance*, with none of it overdue, leaves *small
  change*. That's still held cash, but it falls due 168 hours after the deposit, unless it was due
  later already.
- A shortfall in a hub's count is written off, and the rider owes it as a *debt* on that slip. It
  costs a level too, unless it's within their level's tolerance.
- A debt has no deadline. The rider can repay it, the company can waive it, or a recount can find
  the cash. Only a recount gives credit back, as if the first count had found that much.
- A pickup is refused if the parcel is already with a rider, even the same one, or else for a pause
  or the ceiling. A pickup of a delivered parcel is a mistake.
- A log can't say which pickup really went out. So any rider with a pickup of a parcel, accepted or
  refused, may *report* its delivery or the customer's refusal. A delivery is booked at the price of
  that rider's own latest pickup of it, even past the ceiling. The first report ends every earlier
  pickup of the parcel, which is then no longer cash to come for whoever carried it.
- A deposit of more than the rider holds pays all of it, and the rest is *surplus*. That's listed,
  but it's in none of the books' totals, earns no credit and pays no later cash. So is a
  repayment beyond what's owed, and cash that a recount finds after it was repaid.
- Once a slip is counted, the *found* part of its deposit's surplus is what its latest count or
  recount has beyond what the deposit paid, or else 0.

NOTES.md has the finer rules.

## The command

`stet build` writes it to tmp/main. Then, with the sample files:

    tmp/main --levels demo/levels.csv --events demo/events.csv report
    tmp/main --levels demo/levels.csv --events demo/events.csv can-take ada 35000
    tmp/main --levels demo/levels.csv --events demo/events.csv rider bayo

The last one prints:

    bayo, as of 2027-01-05T08:30:00+01:00
    Level starter, with ₦0.00 of credit
    May carry ₦30,000.00, and has 6h0m0s to hand in new cash
    Collected ₦70,500.00 = confirmed ₦52,000.00 + awaiting ₦0.00 + written off ₦0.00 + held ₦18,500.00
      P5: ₦18,500.00, held for 17h30m0s, overdue since 2027-01-05T03:00:00+01:00
    To come from undelivered parcels: ₦0.00
    Paused. To resume, hand in the overdue ₦18,500.00.
    To restore steady, hand in another ₦50,000.00 on time.

`report` and `rider` answer as of the log's latest event, which may be a refused pickup but not a
line that's left out. `can-take` answers as of the present, or of that event if it's later. For any
other time, add `--at 2027-01-05T03:00:00+01:00`. No option may be given twice, so put all the hubs'
events in one file.

The report ends with a `Refused` line for each refused pickup, a `Surplus` line for each surplus,
and then a `Debt` line for each unpaid debt, by rider and then oldest first. A `Refused` line ends
with `, but it went out` if it was its rider's latest pickup of a parcel that they then reported on.
A `Surplus` line gives the found part if that's less, as in `, but the hub found ₦0.00 of it`.
`rider` lists that rider's debts.

The levels file has the columns `level,ceiling,deadline,credit_needed`, lowest level first. The
first needs no credit, and each later one needs more and has a ceiling that's at least as high.
There may be a `tolerance` column too, whose amounts can't fall either. A blank or absent one is 0.
Any other column is refused, even one with a blank heading.

The events file has the columns `at,rider,event,id,amount`, and any others are ignored. Times give
their offset, and amounts are in naira. Rows are replayed in order of time, and ties in the file's
order.

| event | id | amount |
|-|-|-|
| `pickup` | a parcel | its price, or 0 if it's prepaid |
| `delivery` | the parcel | empty, since the full price is collected |
| `refusal`, by the customer | the parcel | empty |
| `deposit` | a deposit slip | what the rider handed in |
| `count` | the slip | what the hub found. Less than the deposit paid is a shortfall |
| `repayment` | a receipt | what the rider paid toward their debts, already counted |
| `waiver` | the slip | empty, since all that's owed on it is forgiven |
| `recount` | the slip | the total that the hub now finds, which is more than before |

The exit code is 0 for an answer or a yes, and 1 for a no or an unknown rider. It's 2, with no
answer, if the command line or a file is refused or can't be read. It's 3 if some events contradict
the log, such as a second delivery of one parcel: they're named on standard error, and the answer is
printed without them.

## The library

Another project adds it with `stet add DIR lagos/courier_trust`, and imports it by that name.
courier_trust.stet lists its types, and demo/library.stet is a whole example.

Make a `Ledger` (src/ledger.stet) from a `Policy`, and call:

- `apply(event)` to record an event. It fails with a `Rejection` if the event isn't allowed.
  Apply refused pickups too, so that their parcels can be booked if they go out.
- `denial(rider, price, now)` for why a rider can't take a parcel, or none if they can.
- `status(rider, now)` for their level, each collection's age, their debts and what would restore a
  lost level.
- `rider_names()` for who the riders are, and `books()` for where all the company's cash is.

Its field `surpluses` lists each surplus, with its rider, slip and time. For a repayment's, `slip`
is the receipt's id. `found` is the found part, or none while the slip awaits a count. A repayment's
or a recount's surplus is all found.

`Replay.of(policy, events, until)` builds a ledger from a log that's in any order. Its `rejected`
lists the events that weren't accepted, and `went_out` has the log's positions of the refused
pickups whose parcels went out.

## Limits

- An accepted line with a wrong year moves the time of the answer. So does a refused pickup.
- A live ledger needs each rider's events in order of time, full counts aside: events that are dated
  before a full count may still come after it. So replay the log if a hub may report late.
- A live ledger needs each parcel's events in order too.
- A late upload can put a parcel against the wrong rider's ceiling, until its delivery or refusal.
- A rider's repeated pickup sets the price. Until the parcel's delivery or refusal, their ceiling
  still counts the price of the pickup that was accepted.
- A short count can still cost a rider a parcel, and so the credit and longer deadline that it would
  have earned. Where a parcel has several pickups, it can decide which is accepted. That goes for a
  debt within the tolerance too, and a recount undoes neither.
- Every deposit that leaves small change gives it a new week, so a rider can keep it indefinitely.
- Changed levels apply to the whole past. Deadlines may fall as levels rise.
- A repayment that comes before its short count, or a deposit before its delivery, is surplus until
  the log is corrected.
- A log that's cut short may be read as whole.
- A parcel that's never reported is never late.
- Uncounted deposits earn credit and don't use up the ceiling, so a false deposit frees room until
  it's counted. Only the ceiling limits the total of tolerated shortfalls.
- A count or a recount can't pass its slip's amount, or be corrected downward.
- A slip that isn't short can't be recounted, so its surplus's found part is then final.
- A misspelled name can get `yes, as a new rider`, with exit code 0.

## What's proved

These hold for every input to the library, in calls that return. They're proved through the calls
that a user makes, on `Ledger` and `Replay`. src/rules.stet says exactly what each event does.

A rider's *deadline level* is the level that their deposits and pauses would give them if shortfalls
cost no credit. It's their own level, unless a shortfall has left them below it.

- **The books.** Cash collected equals cash confirmed, awaiting confirmation, written off and held,
  for each rider and for the company. Each event moves just its own amount, between the right
  totals. A rider's written-off cash is exactly what they owe, plus what was waived and never found.
- **Debts.** A short count adds a debt of just the missing cash. A repayment pays the oldest debts
  first, a waiver forgives what's left on one slip, and a recount lowers that slip's debt by what it
  newly finds. No other event changes a debt, and nobody owes more on a slip than is still missing.
- **Surplus.** A deposit books only what the rider held, and its count confirms no more than that.
  The rest is listed once in `surpluses`. The same goes for the part of a repayment that wasn't
  owed, and for cash that a recount finds after it was repaid. Each count or recount sets the found
  part of its own deposit's surplus, and nothing else ever changes what's listed. After an accepted
  deposit of at least what they hold, a rider holds nothing and isn't paused.
- **The ceiling.** No pickup is accepted from a rider who's paused, or if its price, with their
  cash, debts and undelivered parcels, would pass their ceiling. `denial` says no in just those
  cases, with the right reason and figures. A rider can still end up past their ceiling, by losing a
  level, by a short count or by delivering a parcel that they were refused.
- **What's accepted.** Each of these is accepted, unless it's dated before its rider's last accepted
  event. A count that found all the cash is never taken as that last event.
  - A pickup that the rule above allows, if the parcel isn't already out or delivered.
  - A delivery or a customer's refusal of a parcel that the rider carries, or whose latest pickup
    by them was refused by then, with no report on it since. A delivery is rejected if it would
    overflow the company's total.
  - A rider's deposit of any amount on a new slip, however many slips await a count.
  - A first count of the rider's slip, of no more than the slip's amount.
  - A rider's repayment on a new receipt, or a waiver of a slip that they owe on.
  - A recount of the rider's short slip that finds more than before, and at most the slip's amount.
- **Several pickups.** With events in order of time, a pickup of a parcel that's with a rider is
  refused for that reason, whatever the rider's pause or ceiling, and a delivery is booked at the
  price of that rider's own latest pickup. An accepted report ends every pickup of the parcel, and
  takes it off its carrier's cash to come.
- **Joining.** The riders are just those with an accepted pickup, delivery or refusal. From anyone
  else, no other event is accepted.
- **Deadlines.** A delivery's cash is due after the time that the rider's deadline level allows. A
  deposit pays the cash that's due soonest. Only the rider's own deposit moves a deadline, never to
  an earlier time, never for cash that's overdue, and never if every level's tolerance is 0.
- **Small change.** A deposit moves deadlines only if it leaves nothing overdue, and no more than
  the tolerance of the rider's deadline level just before it. All that's left is then due 168 hours
  after the deposit, unless it was due later already, and keeps its parcel and its age. Whatever
  follows, the rider can be paused in those hours only over a parcel that they deliver afterward.
- **Pauses.** A rider is paused exactly while they hold cash that's past its deadline.
- **A hub's delay.** Take a log, and add, remove, move or change any of its counts, recounts,
  repayments and waivers. Replay both logs up to the same moment. If no two deposits share a slip,
  then however many pickups a parcel has, each rider holds the same amounts, due at the same times,
  and has the same pause and time to hand in new cash. Anyone who has joined in only one of the logs
  holds nothing and isn't paused. Whether or not slips are shared, the logs accept the same
  deliveries, refusals and deposits, and give each rider the same pause, overdue cash and time to
  hand in new cash, if any one of these is true:
  - No parcel has more than one pickup. Each rider then also holds the same amounts, due at the
    same times.
  - No count is short in either log. The accepted pickups and each rider's credit are then the same
    too.
  - Both logs accept the same pickups.
- **A full count.** In a `Ledger`, whatever order events reach it in, a count that finds all the
  cash changes nobody's pause, overdue cash, deadline or credit. Nor does it change whether a
  pickup, delivery, refusal or deposit would be accepted next.
- **A recount.** After a slip is recounted, its rider has the credit and lost levels that they'd
  have if its first count had found that total. This assumes that the right count would have led to
  the same deliveries and deposits being accepted, at the same prices. It always would if no parcel
  has more than one pickup.
- **Credit.** A deposit earns exactly the held cash that it pays on time, and nothing else earns
  any. Only the start of a pause or a shortfall that's past the tolerance takes credit away, by the
  amounts in NOTES.md. A recount never lowers credit, or raises it above what it would be if
  shortfalls cost nothing.
- **Restoring a level.** `status` lists every level that a rider has reached and lost, with the cash
  that would restore it. A deposit at that moment restores the level exactly if it pays the overdue
  cash and that much more, not counting surplus. A smaller one leaves just the difference to hand
  in. A status's other figures match the rider's record too.
- **Nothing twice.** Among all riders, a parcel is with at most one and is delivered at most once,
  a slip is deposited at most once and has at most one first count, and a receipt is used at most
  once.
- **Rejections.** A rejected event changes nothing, except that a refused pickup is remembered. An
  event changes no other rider's record, except that a report takes its parcel off their hands.
- **Replays.** `Replay.of` gives the ledger that comes of applying each event up to `until` once, in
  order of time, with ties in the log's order. It lists exactly those that were rejected.

## Where the proofs stop

- The proofs about a hub's delay and a recount are for events that are applied in order of time, as
  `Replay` does. In a live `Ledger`, a short count, recount, repayment or waiver shuts out a deposit
  that's dated before it but arrives after it. That can pause a rider who paid on time.
- "No two deposits share a slip" and "no parcel has more than one pickup" are about every line of
  the log, even one that's refused or left out. If both are untrue, a short count's date can decide
  whether a newcomer has joined, and so whose deposit gets a shared slip and who's paused.
- Nothing is proved of the command: its reading of CSV, its choice of the time to answer for, its
  output and its exit codes.
- It isn't proved that a call returns. Overflow is checked at run time, and an amount or a company
  total that's too large is rejected.

## What's only tested

- Which reason a rejected event is given. A model in which three riders share a few ids checks the
  reasons that concern ids and amounts, and examples check the others.
- That cash that's due at one moment is listed and paid in the order collected, by examples and by
  the model below.
- That the reported surplus is just the hubs' cash beyond the books, by random logs.
- That a repeated option is refused, by examples, and that no column of the levels is ignored, by
  random headers. Printed times are checked on random moments from 20,000 years.
- `rider_names`, `went_out` and a collection's `age`, by examples.
- The command, by examples, by damaged logs, and by random logs with and without their mistakes. The
  time of `can-take`'s answer is also tried on random logs and clocks.
- That another project can add the library and call it, by test/package.sh.
- Size. test/run.sh replays a million events, which takes about half a second and 170 MB, and then
  the same log with no counts, with every parcel refused and every deposit rounded up, with every
  count short and then settled, with small change left by every deposit, with two pickups of every
  parcel, and with every slip mistyped. A deposit may take time for each collection that it leaves.
  So if a rider's small change grows to 10,000 collections, with a deposit after each, that takes
  0.6 seconds. A recount takes time for each of its rider's deposits since the count. So 100,000
  prompt ones take a third of a second, but if one rider's slips are all recounted at the end,
  10,000 take a second and 30,000 nine.

A coin-by-coin model also checks deadlines, small change, credit, debts and the books, in case a
claim shares a mistake with the code.
