# Courier Cash Trust

Motorcycle couriers in Lagos collect cash at the door and hand it in at hubs. This library, with its
small command, replays a log of that work to decide how much each rider may carry. Riders who hand
cash in on time are trusted with more, and those who fall behind are paused. It says whether a rider
can take another parcel, where all the cash is, and what a rider has to do to regain lost trust.

## An example

The command reads two CSV files. demo/levels.csv has the company's trust *levels*. Each has a
*ceiling*, which is the most that a rider may carry, and a *deadline* for handing cash in. A rider
reaches it with enough *credit*, and each naira handed in on time is a naira of credit.

    level,ceiling,deadline,credit_needed
    starter,30000,6h,0
    steady,80000,12h,50000
    trusted,200000,24h,250000

demo/events.csv is the log of what the riders and hubs did. It begins like this:

    at,rider,event,id,amount
    2027-01-04T08:00:00+01:00,ada,pickup,P1,28000
    2027-01-04T08:05:00+01:00,bayo,pickup,P2,30000
    2027-01-04T08:10:00+01:00,ada,pickup,P3,25000
    2027-01-04T09:00:00+01:00,ada,delivery,P1,
    2027-01-04T09:20:00+01:00,bayo,delivery,P2,
    2027-01-04T10:00:00+01:00,ada,deposit,yaba-1,28000

Run `stet build` in this folder, which writes the command to tmp/main. Then ask whether bayo can
take a parcel that's worth ₦5,000, and where he stands:

    $ tmp/main --levels demo/levels.csv --events demo/events.csv can-take bayo 5000
    no: the rider is paused until ₦18,500.00 is handed in

    $ tmp/main --levels demo/levels.csv --events demo/events.csv rider bayo
    bayo, as of 2027-01-05T08:30:00+01:00
    Level starter, with ₦0.00 of credit
    May carry ₦30,000.00, and has 6h0m0s to hand in new cash
    Collected ₦70,500.00 = confirmed ₦52,000.00 + awaiting ₦0.00 + written off ₦0.00 + held ₦18,500.00
      P5: ₦18,500.00, held for 17h30m0s, overdue since 2027-01-05T03:00:00+01:00
    To come from undelivered parcels: ₦0.00
    Paused. To resume, hand in the overdue ₦18,500.00.
    To restore steady, hand in another ₦50,000.00 on time.

He kept the cash from parcel P5 past its deadline, so he has lost a level and can take nothing more
until he hands it in. To see every rider at once, end the command with `report`.

## How it works

**From the door to the hub.** A rider takes a parcel in a *pickup*, and its price is then cash *to
come*. They later *report* either its *delivery* or the customer's *refusal* of it. A delivery's
cash is a *collection*, whose deadline is set there and then. It's *held* until the rider hands it
in as a *deposit*, on a *slip* with its own id. A deposit pays the cash that's due soonest, which is
then *awaiting* the hub's *count*, and what the count finds is *confirmed*. These totals, with any
cash that's written off, are the *books*. A rider *joins* at the first level, with their first
accepted pickup, delivery or refusal.

**Lateness.** A rider who keeps cash past its deadline loses a level, and is *paused* until that
cash is handed in. A level may have a *tolerance* for small amounts. If a deposit leaves no more
than that, and none of it is overdue, what's left is *small change*. It's still held cash, with
its own parcel and age, but it falls due 168 hours after the deposit, unless it was due later.

**Missing cash.** A count that finds less than the deposit paid is *short*, and one that isn't is
*full*. The missing cash, or *shortfall*, is *written off*, and the rider owes it as a *debt* on
that slip. It costs a level too, unless it's within the tolerance. Even so, deadlines and small
change follow the rider's *deadline level*, which is the level that they'd have if shortfalls cost
nothing. A debt has no deadline, and pauses nobody. The rider can make a *repayment*, the company
can forgive the debt with a *waiver*, or the hub can find the cash in a *recount*. Of those three,
only a recount changes credit, which becomes what it would be if the count had found that much.

**Refused pickups.** A pickup is *refused* if the parcel is already with a rider, even the same one.
Otherwise it's refused if the rider is paused, or if its price, with their held cash, debts and cash
to come, would pass their ceiling. A log can't say which pickup really went out, so any rider with a
pickup of a parcel, accepted or refused, may report on it. A delivery is booked at the price of that
rider's own latest pickup of it, even past the ceiling. The first report ends every earlier pickup
of the parcel, which is then no longer cash to come for whoever carried it.

**Extra cash.** A deposit of more than the rider holds pays all of it, and the rest is *surplus*. So
is a repayment beyond what's owed, and cash that a recount finds after it was repaid. Surplus is
listed, but it's in none of the books' totals, earns no credit, and pays no later cash or debt. Once
a slip is counted, the *found* part of its deposit's surplus is what the latest count or recount has
beyond what the deposit paid, or else 0.

**Mistakes.** An event that contradicts the log is a *mistake*, and is left out. Examples are a
pickup of a delivered parcel, and a deposit by someone who hasn't joined. A refused pickup isn't a
mistake.

NOTES.md has the finer rules.

## The command

`report` lists every rider and the company's books. It ends with a `Refused` line for each refused
pickup, a `Surplus` line for each surplus, and then a `Debt` line for each unpaid debt, by rider and
then oldest first. A `Refused` line ends with `, but it went out` if it was its rider's latest
pickup of a parcel that they then reported on. A `Surplus` line gives the found part if that's less,
as in `, but the hub found ₦0.00 of it`. `rider NAME` shows one rider's cash and debts, and
`can-take NAME PRICE` says yes, or why not.

`report` and `rider` answer as of the log's latest event that isn't a mistake. `can-take` answers as
of the present, or of that event if it's later. For any other time, add an option such as
`--at 2027-01-05T03:00:00+01:00`. No option may be given twice, so put all the hubs' events in one
file.

The levels file lists the lowest level first. That one needs no credit, and each later one needs
more and has a ceiling that's at least as high. There may be a `tolerance` column too, whose amounts
can't fall either. A blank or absent one is 0. Any other column is refused, even one with a blank
heading.

The events file needs the five columns in the example, and any others are ignored. Times give their
offset, and amounts are in naira. Rows are replayed in order of time, and ties in the file's order.

| event | id | amount |
|-|-|-|
| `pickup` | a parcel | its price, or 0 if it's prepaid |
| `delivery` | the parcel | empty, since the full price is collected |
| `refusal`, by the customer | the parcel | empty |
| `deposit` | a slip | what the rider handed in |
| `count` | the slip | what the hub found |
| `repayment` | a receipt | what the rider paid toward their debts, already counted |
| `waiver` | the slip | empty, since all that's owed on it is forgiven |
| `recount` | the slip | the total that the hub now finds, which is more than before |

The exit code is 0 for an answer or a yes, and 1 for a no or an unknown rider. It's 2, with no
answer, if the command line or a file is refused or can't be read. It's 3 if the log has mistakes,
even for a yes or a no. They're named on standard error, and the answer is printed without them.

## The library

Another project adds it with `stet add DIR lagos/courier_trust`, and imports it by that name.
courier_trust.stet lists its types, and demo/library.stet is a whole example. The library says that
a refused pickup is *denied*, to tell it from a customer's refusal. It *rejects* both denied pickups
and mistakes.

A `Policy` holds the levels. A `Ledger` is made from one, and is *live*, which means that it takes
each event as it arrives.

- `apply(event)` records an event, or fails with a `Rejection`. Apply refused pickups too, so that
  their parcels can be booked if they go out.
- `denial(rider, price, now)` says why a rider can't take a parcel, or returns none if they can.
- `status(rider, now)` gives their level, each collection's age, their debts and what would restore
  a lost level.
- `rider_names()` lists the riders, and `books()` says where all the company's cash is.
- The field `surpluses` lists each surplus, with its rider, slip and time. For a repayment's, `slip`
  is the receipt's id. `found` is the found part, or none while the slip awaits a count. A
  repayment's or a recount's surplus is all found.

`Replay.of(policy, events, until)` builds a ledger from a log that's in any order. Its `rejected`
lists the events that weren't accepted, and `went_out` has the log's positions of the refused
pickups whose parcels went out.

## Limits

The answers are only as good as the files:

- Changed levels apply to the whole past. Deadlines may fall as levels rise.
- A log that's cut short may be read as whole.
- An accepted line with a wrong year moves the time of the answer. So does a refused pickup.
- A repayment that comes before its short count, or a deposit before its delivery, is surplus until
  the log is corrected.
- A late upload can put a parcel against the wrong rider's ceiling, until its delivery or refusal.
- A misspelled name can get `yes, as a new rider`, with exit code 0.

The rules have these gaps:

- A parcel that's never reported is never late.
- Uncounted deposits earn credit and don't use up the ceiling, so a false deposit frees room until
  it's counted. Only the ceiling limits the total of tolerated shortfalls.
- Every deposit that leaves small change gives it a new week, so a rider can keep it indefinitely.
- A count or a recount can't pass its slip's amount, or be corrected downward.
- A slip that isn't short can't be recounted, so its surplus's found part is then final.
- A rider's repeated pickup sets the price. Until the parcel's delivery or refusal, their ceiling
  still counts the price of the pickup that was accepted.
- A short count can cost a rider a parcel, and so the credit and longer deadline that it would have
  earned. Where a parcel has several pickups, it can decide which is accepted. That goes for a debt
  within the tolerance too, and a recount undoes neither.

A live ledger needs each parcel's events in order of time, and each rider's too, though events that
are dated before a full count may still come after it. A short count, recount, repayment or waiver
shuts out a deposit that's dated before it but arrives after it, which can pause a rider who paid on
time. So replay the log if a hub may report late.

## What's proved

`stet prove` shows that these hold of `Ledger` and `Replay` for every input, in calls that return.

- **The books balance.** Cash collected equals cash confirmed, awaiting, written off and held, for
  each rider and for the company. Written-off cash is just what's owed, plus what was waived and
  never found. No parcel, slip or receipt is counted twice.
- **The ceiling holds.** No pickup is accepted from a rider who's paused, or whom it would take past
  their ceiling. `denial` says no in just those cases, with the right figures. A rider can still end
  up past it, by losing a level, by a short count or by delivering a parcel that they were refused.
- **Each event does just what the rules say** to cash, debts, surplus, deadlines and credit, and is
  accepted exactly when they allow it. They don't if it's dated before its rider's last accepted
  event, full counts aside, or if it would overflow the company's total. The rules for a parcel with
  several pickups are proved for events in order of time. A rejected event changes nothing, except
  that a refused pickup is remembered. src/rules.stet and src/ledger_rules.stet give the details.
- **Pauses are fair.** A rider is paused exactly while they hold overdue cash, and no deadline moves
  except for small change. For 168 hours after a deposit that leaves small change, the rider can be
  paused only over a parcel that they deliver afterward.
- **The advice is right.** Handing in, at that moment, the overdue cash and what `status` names
  restores a lost level, and no less does. Surplus doesn't count toward it.
- **A replay tries each event once,** up to `until`, in order of time and with ties in the log's
  order. It lists exactly those that were rejected.
- **A full count changes nobody's pause, deadline or credit,** even in a live ledger. Nor does it
  change whether a pickup, delivery, refusal or deposit would be accepted next.
- **A recount gives the credit and lost levels that a right count would have.** This is for events
  in order of time. It assumes that the right count would have led to the same deliveries and
  deposits being accepted, at the same prices, as it does if no parcel has more than one pickup.
- **A hub's delay makes nobody late, on a condition.** Add, remove, move or change any of a log's
  counts, recounts, repayments and waivers, and replay both logs to the same moment. Each rider has
  the same pause, overdue cash and time to hand in new cash if any one of these is true:
  - No two deposits share a slip. Anyone who has joined in only one log then holds nothing.
  - No parcel has more than one pickup.
  - Both logs accept the same pickups, as they do if no count in either is short. A count within the
    tolerance is still short, and so is one that's since been settled or recounted.

  The first two are about every line of the log, even a refused pickup or a mistake. If none is
  true, a short count's date can decide whether a newcomer has joined, and so whose deposit gets a
  shared slip and who's paused. src/hub_delay.stet says what else is the same in each case.

## What's only tested

`stet test --scripts` runs the tests. It isn't proved that a call returns, and overflow is checked
at run time.

- Nothing is proved of the command. Its reading of CSV, its choice of time, its output and its exit
  codes are tested by examples, by damaged logs, and by random logs, headings and clocks.
- The reason that a mistake is given is tested by examples, and by a model in which three riders
  share a few ids.
- The order of cash that's due at one moment is tested by examples, and by a model that follows each
  coin. That model also checks the proved rules, in case a claim shares a mistake with the code.
- Random logs check that the reported surplus is just the hubs' cash beyond the books.
- Examples check `rider_names`, `went_out` and a collection's `age`, and test/package.sh checks that
  another project can add the library and call it.
- test/run.sh replays several logs of a million events, and a plain one takes about half a second
  and 170 MB. A deposit may take time for each collection that it leaves, so 10,000 collections of
  small change, with a deposit after each, take 0.6 seconds. A recount takes time for each of its
  rider's deposits since the count, so if one rider's slips are all recounted at the end, 10,000
  take a second and 30,000 take nine.
