// The small change that a deposit leaves, and its week's wait.
import server/scenarios { CommandResult, write_file }
import /src/main {
  expect_ada, holds_20000, keeps_100, on_date, run, run_at, two_deposits, with_demo, with_log,
  with_tolerances, write_log,
}

// Ada keeps ₦100 overnight, collects ₦10,000 more, and deposits this much.
fn next_day(deposited: Int) -> List<Text> {
  rows: List<Text> = [
    "08:00,ada,pickup,P2,10000",
    "08:30,ada,delivery,P2,",
    "09:00,ada,deposit,S2,{deposited}",
  ]
  keeps_100 + on_date("2027-01-05", rows)
}

// Returns the lines in which `rider ada` lists her cash.
fn cash_at(when: Str) -> List<Text> {
  outcome = run_at(when, "rider ada")
  expect outcome.exit_code == 0
  outcome.stdout.lines().filter(line => line.starts_with("  P")).map(line => "{line.trim()}")
}

fn is_paused_at(when: Str) -> Bool { run_at(when, "rider ada").stdout.contains("\nPaused.") }

test "small change waits a week, counts toward the ceiling, and then pauses her" with scenarios {
  stdout = """
    ada, as of 2027-01-04T15:00:00+01:00
    Level starter, with ₦19,900.00 of credit
    May carry ₦30,000.00, and has 6h0m0s to hand in new cash
    Collected ₦20,000.00 = confirmed ₦0.00 + awaiting ₦19,900.00 + written off ₦0.00 + held ₦100.00
      P1: ₦100.00, held for 6h30m0s, due 2027-01-11T09:00:00+01:00
    To come from undelivered parcels: ₦0.00
    To reach steady, hand in another ₦30,100.00 on time.

    """
  with_tolerances(keeps_100, () => {
    expect run_at("15:00", "can-take ada 29900") == CommandResult { stdout: "yes\n" }
    expect run_at("15:00", "can-take ada 29901").exit_code == 1
    expect run_at("15:00", "rider ada") == CommandResult { stdout }
    expect run_at("2027-01-11 09:00", "report").stdout.contains("ada    starter  active")
    late = run_at("2027-01-11 09:00:01", "rider ada").stdout
    expect late.contains("with ₦0.00 of credit")
    expect late.contains("Paused. To resume, hand in the overdue ₦100.00.")
  })
}

test "a kobo more than the tolerance keeps its deadline" with scenarios {
  with_tolerances(holds_20000 + ["09:00,ada,deposit,S1,19899.99"], () => {
    expect cash_at("09:00") == ["P1: ₦100.01, held for 30m0s, due 2027-01-04T14:30:00+01:00"]
    expect is_paused_at("15:00")
  })
}

test "levels with no tolerance let no change wait" with scenarios {
  with_log(keeps_100, () => { expect is_paused_at("15:00") })
}

test "the next day's deposit pays new cash first, and may give another week" with scenarios {
  with_tolerances(next_day(10_100), () => {
    expect cash_at("2027-01-05 09:00").is_empty()
    expect run("rider ada").stdout.contains("with ₦30,000.00 of credit")

    write_log(next_day(10_000))
    expect cash_at("2027-01-05 09:00")
      == ["P1: ₦100.00, held for 24h30m0s, due 2027-01-12T09:00:00+01:00"]

    write_log(next_day(9_950))
    expect cash_at("2027-01-05 09:00") == [
      "P2: ₦50.00, held for 30m0s, due 2027-01-05T14:30:00+01:00",
      "P1: ₦100.00, held for 24h30m0s, due 2027-01-11T09:00:00+01:00",
    ]
  })
}

test "a deposit has the tolerance that she came with, and may be of nothing" with scenarios {
  rows = two_deposits[..5] + ["10:00,ada,deposit,S2,29500", "10:30,ada,deposit,S3,0"]
  with_tolerances(rows, () => {
    expect_ada("10:00", "steady", "59,500.00", "nothing")
    expect cash_at("10:00") == ["P2: ₦500.00, held for 30m0s, due 2027-01-04T15:30:00+01:00"]
    expect cash_at("10:30") == ["P2: ₦500.00, held for 1h0m0s, due 2027-01-11T10:30:00+01:00"]
  })
}

test "overdue change doesn't wait, but change at its very deadline does" with scenarios {
  with_tolerances(holds_20000 + ["15:00,ada,deposit,S1,19950"], () => {
    expect is_paused_at("15:00")
    expect cash_at("15:00")
      == ["P1: ₦50.00, held for 6h30m0s, overdue since 2027-01-04T14:30:00+01:00"]

    write_log(holds_20000 + ["14:30,ada,deposit,S1,19950"])
    expect not is_paused_at("14:30") and not is_paused_at("23:59")
    expect_ada("23:59", "starter", "19,950.00", "nothing")
    expect cash_at("14:30") == ["P1: ₦50.00, held for 6h0m0s, due 2027-01-11T14:30:00+01:00"]
  })
}

test "change that's due at one moment is listed and paid in the order collected" with scenarios {
  rows = holds_20000 + [
    "09:00,ada,deposit,S1,19950",
    "10:00,ada,pickup,P2,40",
    "10:30,ada,delivery,P2,",
    "11:00,ada,deposit,S2,0",
    "12:00,ada,deposit,S3,60",
  ]
  with_tolerances(rows, () => {
    expect cash_at("11:00") == [
      "P1: ₦50.00, held for 2h30m0s, due 2027-01-11T11:00:00+01:00",
      "P2: ₦40.00, held for 30m0s, due 2027-01-11T11:00:00+01:00",
    ]
    expect cash_at("12:00") == ["P2: ₦30.00, held for 1h30m0s, due 2027-01-11T12:00:00+01:00"]
  })
}

test "change that's due in more than a week keeps its deadline" with scenarios {
  with_demo(() => {
    write_file(
      "levels",
      """
        level,ceiling,deadline,credit_needed,tolerance
        starter,30000,240h,0,100
        steady,80000,240h,50000,500
        trusted,200000,240h,250000,1000
        """,
    )
    write_log(keeps_100)
    expect cash_at("15:00") == ["P1: ₦100.00, held for 6h30m0s, due 2027-01-14T08:30:00+01:00"]
  })
}

test "a short count's date doesn't decide whether change waits, and nor do debts or parcels"
    with scenarios {
  rows = two_deposits + [
    "10:10,ada,pickup,P3,10000",
    "10:10,ada,pickup,P4,10000",
    "10:30,ada,delivery,P3,",
    "12:00,ada,deposit,S3,9500",
    "{each("11:00", "13:00")},ada,count,S2,20000",
  ]
  with_tolerances(rows, () => {
    expect run("rider ada").stdout.contains("Level starter")
    expect cash_at("13:00") == ["P3: ₦500.00, held for 2h30m0s, due 2027-01-11T12:00:00+01:00"]
  })
}

test "a deposit that ends a pause has the tolerance of the lower level" with scenarios {
  (left, due) = each((100, "2027-01-11T23:00"), (101, "2027-01-05T08:00"))
  rows = two_deposits + [
    "10:10,ada,pickup,P3,10000",
    "10:10,ada,pickup,P4,{left}",
    "10:30,ada,delivery,P3,",
    "20:00,ada,delivery,P4,",
    "23:00,ada,deposit,S3,10000",
  ]
  with_tolerances(rows, () => {
    expect is_paused_at("22:59") and not is_paused_at("23:00")
    expect cash_at("23:00") == ["P4: ₦{left}.00, held for 3h0m0s, due {due}:00+01:00"]
  })
}
