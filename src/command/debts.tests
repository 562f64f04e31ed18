// Short counts, the debts that they leave, and repayments, waivers and recounts.
import server/scenarios { CommandResult }
import /src/main {
  expect_ada, no_room, run, run_at, two_deposits, with_log, with_tolerances, write_log,
}

const empty_envelope: List<Text> = [
  "08:00,ada,pickup,P1,30000",
  "08:30,ada,delivery,P1,",
  "09:00,ada,deposit,S1,30000",
  "10:00,ada,count,S1,0",
]

test "a count that's short by the tolerance costs no credit, but a kobo more does" with scenarios {
  with_tolerances(two_deposits + ["11:00,ada,count,S2,29500"], () => {
    expect_ada("11:00", "steady", "60,000.00", "500.00")
    write_log(two_deposits + ["11:00,ada,count,S2,29499.99"])
    expect_ada("11:00", "starter", "0.00", "500.01")
  })
}

test "levels with no tolerance column tolerate nothing" with scenarios {
  with_log(two_deposits + ["11:00,ada,count,S2,29500"], () => {
    expect_ada("11:00", "starter", "0.00", "500.00")
  })
}

test "a shortfall is a debt, which is listed and counts toward the ceiling" with scenarios {
  too_much = "no: the price doesn't fit: ₦500.00 of a ₦80,000.00 ceiling is in use\n"
  with_tolerances(two_deposits + ["11:00,ada,count,S2,29500"], () => {
    expect run("can-take ada 79500") == CommandResult { stdout: "yes\n" }
    expect run("can-take ada 79501") == CommandResult { exit_code: 1, stdout: too_much }
    expect run("report").stdout.ends_with("""
      Collected ₦60,000.00 = confirmed ₦29,500.00 + awaiting ₦30,000.00 + written off ₦500.00 + held ₦0.00
      Debt ₦500.00 on S2 from ada since 2027-01-04T11:00:00+01:00

      """)
    expect run("rider ada").stdout.ends_with("""
      To come from undelivered parcels: ₦0.00
      Owes ₦500.00, which counts toward the ceiling
        S2: ₦500.00, since 2027-01-04T11:00:00+01:00
      To reach trusted, hand in another ₦190,000.00 on time.

      """)
  })
}

test "an empty envelope fills a starter's ceiling, but never pauses them" with scenarios {
  with_tolerances(empty_envelope, () => {
    expect run_at("2027-01-11 10:00", "report").stdout.contains("ada    starter  active")
    expect run_at("2027-01-11 10:00", "can-take ada 1") == no_room("30,000.00")
  })
}

test "debts are listed by rider and then oldest first, and a surplus pays none" with scenarios {
  rows = two_deposits + [
    "07:00,bayo,pickup,P3,100",
    "07:00,bayo,delivery,P3,",
    "07:00,bayo,deposit,S3,100",
    "07:00,bayo,count,S3,99",
    "11:10,ada,count,S1,29600",
    "11:00,ada,count,S2,29700",
    "12:00,ada,deposit,S4,1000",
  ]
  with_tolerances(rows, () => {
    expect run("report").stdout.ends_with("""
      Surplus ₦1,000.00 on S4 from ada at 2027-01-04T12:00:00+01:00
      Debt ₦300.00 on S2 from ada since 2027-01-04T11:00:00+01:00
      Debt ₦400.00 on S1 from ada since 2027-01-04T11:10:00+01:00
      Debt ₦1.00 on S3 from bayo since 2027-01-04T07:00:00+01:00

      """)
  })
}

test "a repayment pays the oldest debt first, and the rest is surplus" with scenarios {
  rows = two_deposits + [
    "11:00,ada,count,S2,29700",
    "11:10,ada,count,S1,29600",
    "12:00,ada,repayment,R1,450",
    "13:00,ada,repayment,S1,300",
  ]
  with_tolerances(rows, () => {
    expect run_at("12:00", "report").stdout
      .ends_with("held ₦0.00\nDebt ₦250.00 on S1 from ada since 2027-01-04T11:10:00+01:00\n")
    expect_ada("13:00", "steady", "60,000.00", "nothing")
    expect run("report").stdout.ends_with("""
      Collected ₦60,000.00 = confirmed ₦60,000.00 + awaiting ₦0.00 + written off ₦0.00 + held ₦0.00
      Surplus ₦50.00 on S1 from ada at 2027-01-04T13:00:00+01:00

      """)
  })
}

test "a repayment and a waiver each free room, and waived cash stays written off" with scenarios {
  with_tolerances(empty_envelope + ["11:00,ada,repayment,R1,10000", "12:00,ada,waiver,S1,"], () => {
    expect run_at("11:00", "can-take ada 10000") == CommandResult { stdout: "yes\n" }
    expect run_at("11:00", "can-take ada 10001").exit_code == 1
    expect run_at("12:00", "can-take ada 30000") == CommandResult { stdout: "yes\n" }
    expect_ada("12:00", "starter", "0.00", "nothing")
    expect run("report").stdout
      .ends_with("confirmed ₦10,000.00 + awaiting ₦0.00 + written off ₦20,000.00 + held ₦0.00\n")
  })
}

test "each recount gives the credit that its total would have left" with scenarios {
  rows = two_deposits + [
    "11:00,ada,count,S2,20000",
    "11:10,ada,pickup,P3,15000",
    "11:30,ada,delivery,P3,",
    "12:00,ada,deposit,S3,15000",
    "13:00,ada,recount,S2,29000",
    "14:00,ada,recount,S2,29600",
  ]
  with_tolerances(rows, () => {
    expect_ada("13:00", "starter", "15,000.00", "1,000.00")
    expect_ada("14:00", "steady", "75,000.00", "400.00")
    expect run("rider ada").stdout.contains("\n  S2: ₦400.00, since 2027-01-04T11:00:00+01:00\n")
  })
}

test "after a recount, a later count is judged at the level that she'd have had" with scenarios {
  (counted, level, credit, owes) =
    each((29_700, "steady", "60,000.00", "300.00"), (29_000, "starter", "0.00", "1,000.00"))
  rows = two_deposits
    + ["11:00,ada,count,S2,20000", "11:30,ada,count,S1,{counted}", "12:00,ada,recount,S2,30000"]
  with_tolerances(rows, () => {
    expect run_at("11:30", "rider ada").stdout.contains("with ₦0.00 of credit")
    expect_ada("12:00", level, credit, owes)
    expect run("rider ada").stdout.contains("\n  S1: ₦{owes}, since")
  })
}

test "a pickup that was refused before a recount stays refused" with scenarios {
  rows = two_deposits
    + ["11:00,ada,count,S2,20000", "11:10,ada,pickup,P3,50000", "12:00,ada,recount,S2,30000"]
  with_tolerances(rows, () => {
    stdout = run("report").stdout
    expect stdout.contains("ada    steady  active  ₦80,000.00  ₦0.00    ₦0.00    ₦0.00")
    expect stdout.ends_with("₦10,000.00 of a ₦30,000.00 ceiling is in use\n")
  })
}
