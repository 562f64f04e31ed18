# Reviews

## 2027-01-08, of 3a3e46b

One bug, in reading the levels file. None in the library's rules.

Below, levels are the demo's, with tolerances of 100, 500 and 1000. Times are in Lagos on
2027-01-04, and the rider is ada, unless stated.

- Log A is: 08:00 pickup P1 20000; 08:30 delivery P1; 09:00 deposit S1 19900.
- Log B is: 08:00 pickup P1 30000; 08:30 delivery P1; 09:00 deposit S1 30000; 09:10 pickup P2 30000;
  09:30 delivery P2; 10:00 deposit S2 30000. It leaves her steady.

### What I tried

- 3,000 random logs and ladders, against a separate model of NOTES.md and the tickets. They had all
  eight events, many ties, reused ids, rows out of order, and amounts and times at each rule's edge.
  `report`, `rider` and `can-take` agreed with it on every line, and `report` on its exit code.
- Odd CSV: byte order marks, line endings, quotes, extra and misspelled columns, a log inside a
  cell, a log twice, a cut file, pipes and links, and odd names, amounts, times and deadlines.
- A live `Ledger`, with events out of order and the largest amounts, times and deadlines. No panic.
- Six shapes of log with about a million events, which took 0.7 to 5.4 seconds. Refusing pickups to
  a paused rider is quadratic: 100,000 that all go out, with no deposit, take 9 seconds. No real
  rider has such a log.

### Bug: a tolerance column that's headed `Tolerance` is dropped without a word

**Input.** Log A, with `--at 2027-01-04T15:00:00+01:00 can-take ada 1` and these levels:

    level,ceiling,deadline,credit_needed,Tolerance
    starter,30000,6h,0,100
    steady,80000,12h,50000,500
    trusted,200000,24h,250000,1000

**Right answer.** `yes`, as in case 1 of the small change ticket. Or else the file is refused with
exit code 2, as it is when the other headings are in capitals. The company plainly gave tolerances,
so it shouldn't be told, with no warning, what would happen if it had none.

**What it did.** It printed `no: the rider is paused until ₦100.00 is handed in`, exited with 1 and
wrote nothing to standard error. So did `tolerence`, `tolerance (₦)`, and `tolerance` with a
no-break space after it. Counts suffer too: log B and 11:00 count S2 29500 leaves her a starter with
no credit, and not steady with ₦60,000.

### Gaps for the owner to decide

I saw each of these. They follow README.md and NOTES.md, and the tickets asked for several, but each
could hurt a user.

1. **A short count can still make a rider late in a live `Ledger`.** She collects ₦1,000 and hands
   it in an hour later. If a later-dated count of an earlier slip, ₦1 short, reaches the ledger
   first, her deposit is rejected and she's paused. A full count that's dated before her last event
   is rejected too, so its cash stays awaiting. Should a live ledger take late reports?
2. **With two pickups of a parcel, a short count's date can lose cash or pause a rider.** Log B;
   count S2 29000; 11:00 pickup P3 40000; 11:05 bayo's pickup P3 40000; 12:00 delivery P3; 13:00
   deposit S3 40000. With the count at 14:00, ₦100,000 is collected. At 10:30, both pickups are
   refused, her delivery is left out, and ₦60,000 is. If the second pickup is instead her own, at
   45000, the 10:30 count has her paused the next day, with exit code 0, and the 14:00 one doesn't.
   Should a second refused pickup wipe out the first?
3. **False deposits raise a level.** With no counts, a newcomer who deposits after each of six
   parcels is trusted in five minutes, with ₦500,000 awaiting. And 500 empty ₦100 slips, each
   counted as 0, leave her steady, owing ₦50,000 and allowed ₦30,000 more. Should there be a limit
   on uncounted cash, or on the total that's tolerated?
4. **One wrong year pauses everyone who holds cash.** A refused pickup of bayo's that's dated 2028
   has the report show ada as paused, with exit code 0. Should a line from the future get a warning?
5. **A log that's cut inside its last amount is read as whole.** Log A less its last three bytes has
   a deposit of ₦199, and she's paused at 15:00, with exit code 0. Should a missing final newline
   get a warning?
6. **A misspelled name gets a yes.** While ada is paused, `can-take Ada 30000` prints `yes, as a new
   rider` and exits with 0, so a script that reads only the code can't tell. A name whose accent is
   encoded another way is a new rider too. Should a new rider's yes have its own code?
7. **A shortfall leaves the higher level's deadline and small change.** Log B, with both slips
   counted as 0, makes her a starter who still has 12 hours, and may keep ₦500 for a week. And
   deadlines may fall as levels rise: if steady's is 2h, such a starter is paused after two hours,
   and `rider` then says that she has six. Should falling deadlines be refused?
8. **Small change can be kept for ever.** Log A and a ₦0 deposit each week leaves her active a year
   later, with the same ₦100. Should a deposit of nothing renew the week?
