# Courier Cash Trust

A library, with a small command, that replays couriers' cash collections and hand-ins to decide how
much each rider may carry.

- Each naira that a rider hands in on time is a naira of *credit*. Credit climbs the company's trust
  levels, which set a cash ceiling and a hand-in deadline.
- Cash in hand and undelivered parcels both count toward the ceiling.
- A rider who keeps cash past its deadline loses a level, and is paused until it's handed in.
- A shortfall in a hub's count is written off, and costs a level too.

NOTES.md has the finer rules, and the questions that the spec leaves open.

## The command

`stet build` writes it to tmp/main. Then, with the sample files:

    tmp/main --levels demo/levels.csv --events demo/events.csv report
    tmp/main --levels demo/levels.csv --events demo/events.csv can-take ada 35000
    tmp/main --levels demo/levels.csv --events demo/events.csv rider bayo

The last one prints:

    bayo, as of 2027-01-05T08:30:00+01:00
    Level starter, with ₦0.00 of credit
    May carry ₦30,000.00, and has 6h0m0s to hand in new cash
    Collected ₦70,500.00 = confirmed ₦52,000.00 + awaiting ₦0.00 + written off ₦0.00 + held ₦18,500.00
      P5: ₦18,500.00, held for 17h30m0s, overdue since 2027-01-05T03:00:00+01:00
    To come from undelivered parcels: ₦0.00
    Paused. To resume, hand in the overdue ₦18,500.00.
    To restore steady, hand in another ₦50,000.00 on time.

Answers are as of the log's latest event. For any other time, including the present, add
`--at 2027-01-05T03:00:00+01:00`.

The levels file has the columns `level,ceiling,deadline,credit_needed`, lowest level first. The
first needs no credit, and each later one needs more and has a ceiling that's at least as high.

The events file has the columns `at,rider,event,id,amount`. Times give their offset, and amounts are
in naira. Rows are replayed in order of time, and ties in the file's order.

| event | id | amount |
|-|-|-|
| `pickup` | a parcel | its price, or 0 if it's prepaid |
| `delivery` | the parcel | empty, since the full price is collected |
| `refusal`, by the customer | the parcel | empty |
| `deposit` | a deposit slip | what the rider handed in |
| `count` | the slip | what the hub found. Any less is a shortfall |

The exit code is 0 for an answer or a yes, and 1 for a no or an unknown rider. It's 2 if the input
can't be read. It's 3 if some events contradict the log, such as a second delivery of one parcel:
they're named on standard error, and the answer is printed without them.

## The library

demo/library.stet is a whole example. Make a `Ledger` (src/ledger.stet) from a `Policy`, and call:

- `apply(event)` to record an event. It fails with a `Rejection` if the event isn't allowed.
- `denial(rider, price, now)` for why a rider can't take a parcel, or none if they can.
- `status(rider, now)` for their level, each collection's age and what would restore a lost level.
- `books()` for where all the company's cash is.

`Replay.of(policy, events, until)` builds a ledger from a log that's in any order.

## What's proved

These hold for every input to the library, in calls that return.

- Cash collected equals cash confirmed, awaiting confirmation, written off and held, for each rider
  and for the company.
- No pickup is accepted from a rider who's late, or whose cash and parcels would pass their ceiling.
  `denial` says no in just those cases.
- When a hub counts, and what it finds, has no effect on whether a rider is late, given the same
  accepted pickups, deliveries, refusals and deposits. src/hub_delay.stet proves this for each step
  of a rider's history.
- A rider is paused exactly while they hold cash that's past its deadline.
- A deposit earns exactly its on-time part as credit, and nothing else earns any. Only falling
  behind or a shortfall takes credit away.
- The credit that's named for a lost level reaches that level, and no less does.
- A rejected event changes nothing, and an event changes no other rider's record.

## What's only tested or checked

- A coin-by-coin model checks which deadline a collection gets, which total each naira is in, how
  much credit a demotion leaves and which levels count as lost. It also checks that the ledger
  passes each event to its rider, and that `status` passes on the credit and the lost levels.
- Examples check that a parcel or a slip isn't used twice, the order of a replay, the reading of CSV
  and all that the command prints.
- Overflow is checked at run time. An amount or a company total that's too large is rejected.
- test/run.sh replays a million events, which takes about half a second and 170 MB.
