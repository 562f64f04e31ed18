# Notes

## Open questions
SPEC.md leaves these open. Each has the answer that the program uses today.

- **Should a shortfall lower the ceiling, though that breaks rule 3?** It does, from the date of the
  count, so that date can decide which parcels a rider is given. A hub's delay can then make a rider
  late in these ways. src/replay.tests shows the first two.
  - A late count takes away credit that was earned since the deposit. The rider may be refused a
    parcel, miss its credit, and get a shorter deadline for later cash.
  - A count that's entered late, with an earlier date, makes a replay refuse pickups that were
    allowed at the time. Their deliveries are then left out, and so is a deposit that includes
    their cash. So a rider who handed in everything on time can be paused. Dating each short count
    when it's entered avoids this.
  - A `Ledger` rejects an on-time deposit that reaches it after a short count with a later date.

  Rule 3 would hold in full if a shortfall were only written off. But a false deposit would then
  keep the levels that it climbed, which seems the greater harm. Giving all levels one deadline
  would close only the first case.
- **Should a large shortfall pause a rider?** It doesn't. So someone at the first level can hand in
  an empty envelope, lose nothing, and take a full load again, as often as they like. A pause would
  stop that, but there's no event that would end one.
- **Should the command answer as of the present?** It answers as of the log's latest event, so that
  the same files give the same answer. Without `--at`, `can-take` says yes to a rider whose deadline
  has passed since. And an accepted line with a year that's too late makes everyone with cash late.
- **Should paying part of a debt risk a second level?** It does. A rider who hands in just the
  overdue cash, and then misses the next deadline, is paused twice and loses two levels. One who
  hands in nothing loses one. Charging a level for each missed deadline would even that out.
- **Does cash that awaits a hub's count use up the ceiling?** No, since the rider no longer carries
  it. So a slow hub costs a rider no work, but a false deposit frees room until it's counted.
- **Who bears a shortfall?** It's written off when it's counted, and costs the rider a level. There
  is no event for paying it back.
- **Should a shortfall change the rider's deadline too?** It doesn't. If it did, the day on which a
  hub got round to counting could decide whether later cash is late. So deadlines follow the level
  that the rider would have with no shortfalls, and a shortfall lowers only the ceiling.
- **What is progress?** The naira handed in on time, called credit. Counting hand-ins would reward
  splitting one into many.
- **Does a parcel that the customer refused still count as cash to come?** No. Its return to the
  hub isn't tracked.
- **What if there's more cash than the books expect?** A deposit of more than the rider holds, or a
  count of more than was deposited, is rejected for someone to correct. The spec's four totals have
  no place for a surplus. None of such a deposit counts until then, so a rider who rounds up can be
  paused.

## Rules that must always hold
1. No naira goes missing: cash collected equals cash confirmed, awaiting confirmation, written off
   and still held.
2. A rider is never given a parcel whose price, with the cash held and the parcels still to be
   delivered, would pass their ceiling. A rider who isn't paused is given any parcel that fits.
3. A hub's delay in confirming a deposit never makes the rider late. Short counts are an exception
   today, which is the first open question.
4. A rider is paused exactly while they hold cash that's past its deadline.
5. Only cash handed in on time raises a level, and only lateness or a shortfall lowers one.
6. What a rider is told would restore a lost level does restore it, and no less would.
7. Nothing is counted twice, and an event that's rejected changes nothing.

## Other rules
- A rider joins at the first level, with their first accepted pickup. Names and ids are compared
  exactly, so "Ada" and "ada" are two riders. But the command drops the spaces and tabs around each
  cell, and around a name in its arguments, and refuses a blank name.
- A collection's deadline is fixed at delivery, and no change of level moves it. It runs through
  nights and weekends. Cash handed in at the very deadline is on time, and there's no grace after it.
- A deposit pays the cash that's due soonest, so overdue cash goes first.
- Losing a level sets credit to the start of the level below, or to 0 at the first level.
- A pause costs one level, however long it lasts and however many collections fall overdue in it.
- Each short count costs a level, however small it is, or as much credit as the missing cash if
  that's more. A full count changes only the books.
- A rider who's paused, or left above a lowered ceiling, can still deliver and deposit, but takes no
  parcel, not even a prepaid one.
- A refused pickup didn't happen, so a later delivery of that parcel is a mistake in the log.
- A parcel that a customer refused may be sent out again. A delivered parcel's id and a slip's id
  can't be used again, by any rider or hub.
- A `Ledger` rejects an event or a question that's dated before that rider's last accepted event,
  not counting full counts.
- The command prints times as they are in Lagos. A log with no events, or only mistakes, is answered
  as of the present.
