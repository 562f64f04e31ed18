# Notes

README.md explains the terms, and gives the main rules.

## Rules that must always hold
1. No naira goes missing: cash collected equals cash confirmed, awaiting confirmation, written off
   and still held. A rider's written-off cash is exactly what they owe, plus what was waived and
   never found.
2. A rider is never given a parcel whose price, with their cash held, debts and parcels still to be
   delivered, would pass their ceiling. A rider who isn't paused is given any parcel that fits,
   unless it's with a rider or delivered.
3. A hub's delay in confirming a deposit never makes the rider late. Where no two deposits in a log
   share a slip, moving, changing, adding or removing counts (short or full), recounts, repayments
   or waivers changes nobody's cash held, deadlines or pauses. In other logs that holds if no parcel
   has more than one pickup, if no count is short, or if the same pickups are accepted.
4. A rider is paused exactly while they hold cash that's past its deadline.
5. Only cash handed in on time raises a level, or a recount that gives back what a shortfall cost.
   Only lateness or a shortfall lowers one.
6. What a rider is told would restore a lost level does restore it, and no less would. It has to be
   cash that they collected.
7. Nothing is counted twice, and a parcel is with at most one rider and is delivered at most once.
   An event that's rejected changes nothing, except that a refused pickup is remembered in case its
   parcel goes out.
8. After an accepted deposit of at least what they hold, a rider holds nothing and isn't paused.
9. After a recount, a rider has just the credit and lost levels that they'd have if the hub had
   found that total the first time and the same events had been accepted.
10. Only a deposit that leaves small change moves a deadline, never to an earlier time, and never
    for cash that's overdue, so none moves where every level's tolerance is 0. A rider who hands in
    all but their tolerance, leaving nothing overdue, is never paused over that change in the next
    168 hours.
11. No option, and no column of the levels, is ignored without a word.

## Other rules

### Parcels
- A rider who's paused, or left above a lowered ceiling, can still deliver and deposit, but takes no
  parcel, not even a prepaid one.
- A rider whose cash, debts and parcels add up to more than can be recorded is refused with no
  figures.
- A refused pickup isn't cash to come, and doesn't keep the parcel from anyone.
- A parcel that a customer refused may be sent out again. Its return to the hub isn't tracked.

### Deadlines and pauses
- A collection's deadline runs through nights and weekends. Cash handed in at the very deadline is
  on time, and there's no grace after it.
- Cash that's due at the same moment is paid and listed in the order collected, and deliveries at
  one moment in the order accepted.
- Any accepted deposit can leave small change, even one of ₦0. The tolerance is taken before the
  deposit earns its credit, and after any pause that has begun. It's compared with all the cash
  that's left, and not with undelivered parcels or debts.
- Each pause costs one level, however long it lasts and however many collections fall overdue in it.
  So a rider who hands in just the overdue cash, and then misses the next deadline, loses two.
- Losing a level sets credit to the start of the level below, or to 0 at the first level.

### Counts and debts
- A count that's short by more than the tolerance costs a level, or as much credit as all the
  missing cash if that's more, from the date of the count. This tolerance is for each count, and is
  that of the rider's own level at the count, after any pause that has begun.
- A count or a recount is of the rider's own slip, and confirms at most what its deposit paid. The
  slip is short while its latest figure is below that.
- Only a repayment pays debts, in the order of their first counts, and ties in the order accepted.
  It pays no held cash.
- A waiver of a slip on which nothing is owed is a mistake. Waived cash stays written off.

### Names, ids and times
- Names and ids are compared exactly, so "Ada" and "ada" are two riders. But the command drops the
  spaces and tabs around each cell, and around a name in its arguments, and refuses a blank name.
- A delivered parcel's id, a slip's id and a receipt's id can't be used again, by any rider or hub.
  A receipt may have the same id as a slip.
- A `Ledger` rejects an event or a question that's dated before that rider's last accepted event.
  Neither a full count nor another rider's report on their parcel is taken as that event.
- In a live `Ledger`, a rider's latest pickup and a parcel's first report go by the order that they
  reach it in. A report can't rest on a refused pickup that's dated after it.
- The command prints times as they are in Lagos. A year past 9999 has a sign and six digits.
- A log with no events, or only mistakes, is answered as of the present.
