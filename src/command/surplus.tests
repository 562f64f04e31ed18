// Cash that's handed in beyond what the books take, and how much of it a hub finds.
import server/scenarios { CommandResult }
import /src/main {
  expect_ada, holds_20000, holds_9950, report_at, rider_rows, run, run_at, two_deposits, with_log,
  with_tolerances, write_log,
}

const rounds_up: List<Text> = holds_9950 + ["10:00,ada,deposit,S1,10000"]

const mistyped_slip: List<Text> = [
  "08:00,ada,pickup,P1,2000", "08:30,ada,delivery,P1,", "09:00,ada,deposit,S1,20000",
]

test "a rider who rounds a deposit up isn't paused" with scenarios {
  stdout = """
    As of 2027-01-04T16:00:00+01:00

    Rider  Level    State      Ceiling   Held  To come  Overdue
    ada    starter  active  ₦30,000.00  ₦0.00    ₦0.00    ₦0.00

    Collected ₦9,950.00 = confirmed ₦0.00 + awaiting ₦9,950.00 + written off ₦0.00 + held ₦0.00
    Surplus ₦50.00 on S1 from ada at 2027-01-04T10:00:00+01:00

    """
  with_log(rounds_up, () => {
    expect run_at("16:00", "report") == CommandResult { stdout }
    expect run_at("16:00", "rider ada").stdout.contains("₦9,950.00 of credit")
  })
}

test "a count confirms at most what the deposit paid, and is short only below that" with scenarios {
  (counted, books, credit, exit_code) = each(
    (10_000, "confirmed ₦9,950.00 + awaiting ₦0.00 + written off ₦0.00", "₦9,950.00", 0),
    (9_950, "confirmed ₦9,950.00 + awaiting ₦0.00 + written off ₦0.00", "₦9,950.00", 0),
    (9_900, "confirmed ₦9,900.00 + awaiting ₦0.00 + written off ₦50.00", "₦0.00", 0),
    (10_001, "confirmed ₦0.00 + awaiting ₦9,950.00 + written off ₦0.00", "₦9,950.00", 3),
  )
  with_log(rounds_up + ["11:00,ada,count,S1,{counted}"], () => {
    ending = if counted < 10_000 { ", but the hub found ₦0.00 of it" } else { "" }
    debt = "Debt ₦50.00 on S1 from ada since 2027-01-04T11:00:00+01:00\n"
    outcome = run("report")
    expect outcome.exit_code == exit_code
    expect outcome.stdout.ends_with(
      "Collected ₦9,950.00 = {books} + held ₦0.00\n"
        + "Surplus ₦50.00 on S1 from ada at 2027-01-04T10:00:00+01:00{ending}\n"
        + if counted == 9_900 { debt } else { "" }
    )
    expect run("rider ada").stdout.contains("with {credit} of credit")
  })
}

test "surplus earns no credit and pays no later cash, and a stranger has none" with scenarios {
  rows = rounds_up + [
    "10:30,ada,deposit,S2,500",
    "10:40,bayo,deposit,S3,500",
    "11:00,ada,pickup,P2,5000",
    "12:00,ada,delivery,P2,",
  ]
  with_log(rows, () => {
    outcome = run("report")
    expect outcome.exit_code == 3
    expect outcome.stderr
      == "courier-trust: events: line 6 was left out: the rider hasn't taken a parcel yet\n"
    expect outcome.stdout.ends_with(
      "awaiting ₦9,950.00 + written off ₦0.00 + held ₦5,000.00\n"
        + "Surplus ₦50.00 on S1 from ada at 2027-01-04T10:00:00+01:00\n"
        + "Surplus ₦500.00 on S2 from ada at 2027-01-04T10:30:00+01:00\n"
    )
    expect run("rider ada").stdout.contains("₦9,950.00 of credit")
  })
}

test "a deposit that's listed before its delivery is surplus, until that's corrected"
    with scenarios {
  pickup = "08:00,ada,pickup,P1,20000"
  deposit = "09:00,ada,deposit,S1,20000"
  delivery = "09:00,ada,delivery,P1,"
  paused = "no: the rider is paused until ₦20,000.00 is handed in\n"
  with_tolerances([pickup, deposit, delivery], () => {
    expect run_at("15:00", "can-take ada 1") == CommandResult { stdout: "yes\n" }
    expect run_at("15:01", "can-take ada 1") == CommandResult { exit_code: 1, stdout: paused }
    expect report_at("15:01")
      .ends_with("\nSurplus ₦20,000.00 on S1 from ada at 2027-01-04T09:00:00+01:00\n")

    write_log([pickup, delivery, deposit])
    corrected = report_at("15:01")
    expect rider_rows(corrected) == ["ada starter active ₦30,000.00 ₦0.00 ₦0.00 ₦0.00"]
    expect corrected.ends_with("awaiting ₦20,000.00 + written off ₦0.00 + held ₦0.00\n")
  })
}

test "a repayment that comes before its short count is surplus, and pays nothing" with scenarios {
  rows = holds_20000
    + ["09:00,ada,deposit,S1,20000", "10:00,ada,repayment,R1,5000", "11:00,ada,count,S1,15000"]
  with_tolerances(rows, () => {
    expect report_at("11:00").ends_with("""
      Collected ₦20,000.00 = confirmed ₦15,000.00 + awaiting ₦0.00 + written off ₦5,000.00 + held ₦0.00
      Surplus ₦5,000.00 on R1 from ada at 2027-01-04T10:00:00+01:00
      Debt ₦5,000.00 on S1 from ada since 2027-01-04T11:00:00+01:00

      """)
  })
}

test "a recount of cash that was repaid leaves a surplus" with scenarios {
  rows = two_deposits + [
    "11:00,ada,count,S2,20000",
    "12:00,ada,repayment,R1,4000",
    "12:30,ada,waiver,S2,",
    "13:00,ada,recount,S2,30000",
  ]
  with_tolerances(rows, () => {
    expect_ada("13:00", "steady", "60,000.00", "nothing")
    expect run("report").stdout.ends_with("""
      Collected ₦60,000.00 = confirmed ₦30,000.00 + awaiting ₦30,000.00 + written off ₦0.00 + held ₦0.00
      Surplus ₦4,000.00 on S2 from ada at 2027-01-04T13:00:00+01:00

      """)
  })
}

test "a deposit's surplus says how much of it the hub found, if that's less" with scenarios {
  confirmed = "confirmed ₦2,000.00 + awaiting ₦0.00 + written off ₦0.00"
  (counted, books, ending) = each(
    (2_000, confirmed, ", but the hub found ₦0.00 of it"),
    (2_500, confirmed, ", but the hub found ₦500.00 of it"),
    (20_000, confirmed, ""),
    (
      1_500,
      "confirmed ₦1,500.00 + awaiting ₦0.00 + written off ₦500.00",
      ", but the hub found ₦0.00 of it\nDebt ₦500.00 on S1 from ada since 2027-01-04T10:00:00+01:00",
    ),
  )
  surplus = "Surplus ₦18,000.00 on S1 from ada at 2027-01-04T09:00:00+01:00"
  with_tolerances(mistyped_slip + ["10:00,ada,count,S1,{counted}"], () => {
    expect run_at("09:59", "report").stdout.ends_with("{surplus}\n")
    outcome = run("report")
    expect outcome.exit_code == 0
    expect outcome.stdout.ends_with(
      "Collected ₦2,000.00 = {books} + held ₦0.00\n{surplus}{ending}\n"
    )
  })
}

test "a recount changes its deposit's line, and no other with the same id" with scenarios {
  rows = mistyped_slip
    + ["10:00,ada,count,S1,1500", "10:30,ada,repayment,S1,600", "11:00,ada,recount,S1,2300"]
  with_tolerances(rows, () => {
    outcome = run("report")
    expect outcome.exit_code == 0
    expect outcome.stdout.ends_with("""
      Collected ₦2,000.00 = confirmed ₦2,000.00 + awaiting ₦0.00 + written off ₦0.00 + held ₦0.00
      Surplus ₦18,000.00 on S1 from ada at 2027-01-04T09:00:00+01:00, but the hub found ₦300.00 of it
      Surplus ₦100.00 on S1 from ada at 2027-01-04T10:30:00+01:00
      Surplus ₦500.00 on S1 from ada at 2027-01-04T11:00:00+01:00

      """)
  })
}

test "a slip that isn't short can't be recounted, so its found part is final" with scenarios {
  with_tolerances(mistyped_slip + ["10:00,ada,count,S1,2000", "11:00,ada,recount,S1,2500"], () => {
    outcome = run_at("11:00", "report")
    expect outcome.exit_code == 3
    expect outcome.stderr
      == "courier-trust: events: line 6 was left out: the rider has no such deposit that's short\n"
    expect outcome.stdout.ends_with(
      "\nSurplus ₦18,000.00 on S1 from ada at 2027-01-04T09:00:00+01:00"
        + ", but the hub found ₦0.00 of it\n"
    )
  })
}
