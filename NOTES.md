# Notes

## Open questions
- Should a hub be able to recount a slip that isn't short? Today that's a mistake. So once a count
  has covered what its deposit paid, the found part of its surplus can't be corrected.

## Rules that must always hold
1. No naira goes missing: cash collected equals cash confirmed, awaiting confirmation, written off
   and still held. A rider's written-off cash is exactly what they owe, plus what was waived and
   never found.
2. A rider is never given a parcel whose price, with their cash held, debts and parcels still to be
   delivered, would pass their ceiling. A rider who isn't paused is given any parcel that fits,
   unless it's with a rider or delivered.
3. A hub's delay in confirming a deposit never makes the rider late. Where no two deposits in a log
   share a slip, moving, changing, adding or removing counts (short or full), recounts, repayments
   or waivers changes nobody's cash held, deadlines or pauses. In other logs that holds if no parcel
   has more than one pickup, if no count is short, or if the same pickups are accepted.
4. A rider is paused exactly while they hold cash that's past its deadline.
5. Only cash handed in on time raises a level, or a recount that gives back what a shortfall cost.
   Only lateness or a shortfall lowers one.
6. What a rider is told would restore a lost level does restore it, and no less would. It has to be
   cash that they collected.
7. Nothing is counted twice, and a parcel is with at most one rider and is delivered at most once.
   An event that's rejected changes nothing, except that a refused pickup is remembered in case its
   parcel goes out.
8. After an accepted deposit of at least what they hold, a rider holds nothing and isn't paused.
9. After a recount, a rider has just the credit and lost levels that they'd have if the hub had
   found that total the first time and the same events had been accepted.
10. A rider who hands in all but their tolerance, leaving nothing overdue, is never paused over that
    change in the next 168 hours.
11. Only a deposit moves a deadline, never to an earlier time, and never for cash that's overdue.
12. Where every level's tolerance is 0, no deadline ever moves.
13. No option, and no column of the levels, is ignored without a word.

## Other rules
- A rider joins at the first level, with their first accepted pickup, delivery or refusal.
- Names and ids are compared exactly, so "Ada" and "ada" are two riders. But the command drops the
  spaces and tabs around each cell, and around a name in its arguments, and refuses a blank name.
- A collection's deadline is set at delivery, and no change of level moves it. It runs through
  nights and weekends. Cash handed in at the very deadline is on time, and there's no grace after
  it.
- A deposit pays the cash that's due soonest, so overdue cash goes first. Cash that's due at the
  same moment is paid and listed in the order collected, and deliveries at one moment in the order
  accepted.
- What a deposit leaves is small change if it's no more than the tolerance in all, and none of it is
  overdue. Undelivered parcels and debts aren't part of it. It falls due 168 hours after the
  deposit, except for any that's already due later.
- Any accepted deposit gives small change its week, even one of ₦0, and even if it has had one.
- The tolerance for small change is taken before the deposit earns its credit, and after any pause
  that has begun.
- Small change is held cash, and not a debt. It counts toward the ceiling, keeps its parcel and its
  age, earns credit if it's handed in by its new deadline, and pauses the rider after that.
- Cash that awaits a hub's count doesn't use up the ceiling, so a false deposit frees room until
  it's counted.
- A count confirms at most what its deposit paid, and is short only below that. A count above the
  slip's whole amount is a mistake. A surplus stays listed, at its full amount, whatever the count
  finds.
- Losing a level sets credit to the start of the level below, or to 0 at the first level.
- Each pause costs one level, however long it lasts and however many collections fall overdue in it.
  So a rider who hands in just the overdue cash, and then misses the next deadline, loses two.
- A count that's short by more than the tolerance costs a level, or as much credit as all the
  missing cash if that's more. This tolerance is for each count, and is that of the rider's level at
  the count, after any pause that has begun. A full count changes only the books.
- A shortfall lowers the ceiling from the date of the count, but deadlines, and the tolerance for
  small change, follow the level that the rider would have with no shortfalls.
- A count within the tolerance is still short, and so is one that's since been settled or recounted.
- A debt has no deadline and pauses nobody, however large it is. Deposits and surplus never pay it.
- A repayment pays debts in the order of their first counts, and ties in the order accepted. It pays
  no held cash, and changes no credit. What's left over is surplus, and pays no later debt.
- A waiver forgives all that's still owed on a slip, and is a mistake if that's nothing. The cash
  stays written off, and credit doesn't change.
- A recount is of the rider's own slip, whose latest figure is below what the deposit paid. Its
  total has to be above that figure, and at most the slip's whole amount. It finds no more than the
  deposit paid. Found cash that was already repaid is surplus, and pays no other debt.
- A pickup that was refused before a recount stays refused.
- A rider who's paused, or left above a lowered ceiling, can still deliver and deposit, but takes no
  parcel, not even a prepaid one.
- A refused pickup changes no figure, isn't cash to come, and doesn't keep the parcel from anyone.
- In a live `Ledger`, a rider's latest pickup and a parcel's first report go by the order that they
  reach it in. A report can't rest on a refused pickup that's dated after it.
- Another rider's report on a parcel isn't an event of the rider who carried it.
- A parcel that a customer refused is no longer cash to come, and may be sent out again. Its return
  to the hub isn't tracked.
- A delivered parcel's id, a slip's id and a receipt's id can't be used again, by any rider or hub.
  A receipt may have the same id as a slip.
- A rider whose cash, debts and parcels add up to more than can be recorded is refused with no
  figures.
- A `Ledger` rejects an event or a question that's dated before that rider's last accepted event,
  not counting full counts.
- The command prints times as they are in Lagos. A year past 9999 has a sign and six digits.
- A log with no events, or only mistakes, is answered as of the present.
