# Reviews

## 2027-01-08, of 3a3e46b

One bug, in reading the levels file. None in the library's rules.

Below, levels are the demo's, with tolerances of 100, 500 and 1000. Times are in Lagos on
2027-01-04, and the rider is ada, unless stated.

- Log A is: 08:00 pickup P1 20000; 08:30 delivery P1; 09:00 deposit S1 19900.
- Log B is: 08:00 pickup P1 30000; 08:30 delivery P1; 09:00 deposit S1 30000; 09:10 pickup P2 30000;
  09:30 delivery P2; 10:00 deposit S2 30000. It leaves her steady.

### What I tried

- 3,000 random logs and ladders, against a separate model of NOTES.md and the tickets. They had all
  eight events, many ties, reused ids, rows out of order, and amounts and times at each rule's edge.
  `report`, `rider` and `can-take` agreed with it on every line, and `report` on its exit code.
- Odd CSV: byte order marks, line endings, quotes, extra and misspelled columns, a log inside a
  cell, a log twice, a cut file, pipes and links, and odd names, amounts, times and deadlines.
- A live `Ledger`, with events out of order and the largest amounts, times and deadlines. No panic.
- Six shapes of log with about a million events, which took 0.7 to 5.4 seconds. Refusing pickups to
  a paused rider is quadratic: 100,000 that all go out, with no deposit, take 9 seconds. No real
  rider has such a log.

### Bug: a tolerance column that's headed `Tolerance` is dropped without a word

**Input.** Log A, with `--at 2027-01-04T15:00:00+01:00 can-take ada 1` and these levels:

    level,ceiling,deadline,credit_needed,Tolerance
    starter,30000,6h,0,100
    steady,80000,12h,50000,500
    trusted,200000,24h,250000,1000

**Right answer.** `yes`, as in case 1 of the small change ticket. Or else the file is refused with
exit code 2, as it is when the other headings are in capitals. The company plainly gave tolerances,
so it shouldn't be told, with no warning, what would happen if it had none.

**What it did.** It printed `no: the rider is paused until ₦100.00 is handed in`, exited with 1 and
wrote nothing to standard error. So did `tolerence`, `tolerance (₦)`, and `tolerance` with a
no-break space after it. Counts suffer too: log B and 11:00 count S2 29500 leaves her a starter with
no credit, and not steady with ₦60,000.

### Gaps for the owner to decide

I saw each of these. They follow README.md and NOTES.md, and the tickets asked for several, but each
could hurt a user.

1. **A short count can still make a rider late in a live `Ledger`.** She collects ₦1,000 and hands
   it in an hour later. If a later-dated count of an earlier slip, ₦1 short, reaches the ledger
   first, her deposit is rejected and she's paused. A full count that's dated before her last event
   is rejected too, so its cash stays awaiting. Should a live ledger take late reports?
2. **With two pickups of a parcel, a short count's date can lose cash or pause a rider.** Log B;
   count S2 29000; 11:00 pickup P3 40000; 11:05 bayo's pickup P3 40000; 12:00 delivery P3; 13:00
   deposit S3 40000. With the count at 14:00, ₦100,000 is collected. At 10:30, both pickups are
   refused, her delivery is left out, and ₦60,000 is. If the second pickup is instead her own, at
   45000, the 10:30 count has her paused the next day, with exit code 0, and the 14:00 one doesn't.
   Should a second refused pickup wipe out the first?
3. **False deposits raise a level.** With no counts, a newcomer who deposits after each of six
   parcels is trusted in five minutes, with ₦500,000 awaiting. And 500 empty ₦100 slips, each
   counted as 0, leave her steady, owing ₦50,000 and allowed ₦30,000 more. Should there be a limit
   on uncounted cash, or on the total that's tolerated?
4. **One wrong year pauses everyone who holds cash.** A refused pickup of bayo's that's dated 2028
   has the report show ada as paused, with exit code 0. Should a line from the future get a warning?
5. **A log that's cut inside its last amount is read as whole.** Log A less its last three bytes has
   a deposit of ₦199, and she's paused at 15:00, with exit code 0. Should a missing final newline
   get a warning?
6. **A misspelled name gets a yes.** While ada is paused, `can-take Ada 30000` prints `yes, as a new
   rider` and exits with 0, so a script that reads only the code can't tell. A name whose accent is
   encoded another way is a new rider too. Should a new rider's yes have its own code?
7. **A shortfall leaves the higher level's deadline and small change.** Log B, with both slips
   counted as 0, makes her a starter who still has 12 hours, and may keep ₦500 for a week. And
   deadlines may fall as levels rise: if steady's is 2h, such a starter is paused after two hours,
   and `rider` then says that she has six. Should falling deadlines be refused?
8. **Small change can be kept for ever.** Log A and a ₦0 deposit each week leaves her active a year
   later, with the same ₦100. Should a deposit of nothing renew the week?

## 2027-01-08, a second review, of 787a70d

No new bug. The code hasn't changed since the review above, so its bug is still open. Levels, times
and the rider are as they are there.

### What I tried

- 1,500 random logs, comparing the program's answers with each other, and finding no difference:
  - with no tolerances, against a build from before small change (71b905a);
  - `--at` against a log that's cut at that time, times in mixed offsets, and one company's log
    merged with another's;
  - `can-take` against really adding that pickup;
  - handing in just what `rider` says would end a pause or reach a level, and a kobo less.
- A log that grows by late uploads, and levels that are changed under an old log.
- The command line: repeated and empty options, odd names and prices, and a full disk for its
  output. Also repeated columns, line numbers after blank lines and long cells, and the years 27 and
  9999.
- Another project that calls a live `Ledger`, with different riders' events out of order. A million
  events, with `status`, `denial` and `books` after each, took 3 seconds.
- 500,000 mistakes, which were all named, and 300,000 riders. Each took a second.

### More gaps for the owner to decide

I saw each of these, and the worst is first. None breaks a written rule, but each could hurt a user.

1. **A deposit that's uploaded late can drop another rider's cash from the books, and pause him.**
   A replay decides each pickup afresh, so one that was really refused can come out as accepted.
   README.md says to log refused pickups and to replay late reports, and warns only of short counts.
   - Ada: 08:00 pickup P1 20000; 08:30 delivery P1; 09:10 pickup P2 25000, which is refused.
   - Bayo: 08:00 pickup P3 25000; 08:10 delivery P3; 08:20 deposit S2 25000; 09:15 pickup P2 25000;
     10:00 delivery P2; 10:30 deposit S3 25000; 11:00 pickup P4 9000; 11:30 delivery P4.
   - At 18:00 he's steady and active, and ₦79,000 is collected. Now add her 09:00 deposit S1 20000.
     His two lines for P2 are left out, with exit code 3, and only ₦54,000 is collected. He's a
     paused starter, and she has ₦25,000 to come from a parcel that she never had.
   - If nobody else takes P2, it still uses up her ceiling, and there's no warning.

   It's not listed as a bug because a log can't say that a pickup was refused. Should it?
2. **Changing the levels rewrites the past.** 08:00 pickup P1 30000; 08:30 delivery P1; 09:00
   deposit S1 30000; 09:10 pickup P2 30000; 09:30 delivery P2; 14:30 deposit S2 30000. She's steady.
   Cut starter's deadline to 4h afterward, and she's a starter with no credit, with exit code 0.
   Raise the demo's first ceiling to 60000, and its line 8 becomes a mistake. Should levels be dated?
3. **A rider who repays before the hub counts has to pay twice.** 08:00 pickup P1 20000; 08:30
   delivery P1; 09:00 deposit S1 20000; 10:00 repayment R1 5000; count S1 15000. With the count at
   09:30 she owes nothing. At 11:00 she owes ₦5,000, beside a surplus of ₦5,000. Likewise, if a
   deposit of ₦20,000 is listed just before its delivery, both at 09:00, it's all surplus. At 16:00
   she's paused over cash that the hub has counted. Both exit with 0. Should surplus be usable?
4. **A second `--events` replaces the first without a word.** With one hub's file in which ada is
   paused, and then another's, `can-take ada 1` prints `yes, as a new rider` and exits with 0.
   Should a repeated option be refused?
5. **A live `Ledger` needs each parcel's events in order too,** and README.md asks only for each
   rider's. 08:00 pickup P1 20000; 10:00 bayo's pickup P1 20000; her 09:00 refusal P1, arriving
   late; 11:00 his delivery P1. Both of his are rejected, and nothing is collected, where `Replay`
   books ₦20,000. Should README.md say so?
6. **A parcel that's never reported is never late.** A year after 08:00 pickup P1 30000, she's still
   active, with ₦30,000 to come, and `rider` shows neither the parcel nor its age. So a rider who
   keeps the cash and reports no delivery loses no level. Should parcels have a deadline?
7. **Some true counts can't be recorded.** On a ₦20,000 slip, a count of 20050 is left out, and the
   cash stays awaiting. So is a recount of 2000 after a mistyped count of 20000, and ₦20,000 stays
   confirmed. While the former is in the log, `can-take` exits with 3 for a yes and for a no alike.
   Should a hub be able to report more than the slip, or to correct a count downward?
8. **A surplus that the hub never found is still listed.** She holds ₦2,000, her slip is mistyped as
   20000, and the hub counts 2000. The report shows `Surplus ₦18,000.00` from her, and nothing to
   say that it doesn't exist. Should the line give what was counted?
