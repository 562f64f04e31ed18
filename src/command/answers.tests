// What report, rider and can-take print.
import server/scenarios { CommandResult, write_file }
import /src/main {
  demo_events, no_room, report_at, rider_rows, run, run_at, with_demo, with_tolerances,
}

test "the report has every rider, the books and the refused pickups" with scenarios {
  expected = """
    As of 2027-01-05T08:30:00+01:00

    Rider  Level    State      Ceiling        Held     To come     Overdue
    ada    steady   active  ₦80,000.00       ₦0.00  ₦45,000.00       ₦0.00
    bayo   starter  paused  ₦30,000.00  ₦18,500.00       ₦0.00  ₦18,500.00
    chidi  starter  active  ₦30,000.00       ₦0.00       ₦0.00       ₦0.00

    Collected ₦135,500.00 = confirmed ₦63,500.00 + awaiting ₦53,000.00 + written off ₦500.00 + held ₦18,500.00
    Refused P3 (₦25,000.00) to ada at 2027-01-04T08:10:00+01:00: the price doesn't fit: ₦28,000.00 of a ₦30,000.00 ceiling is in use
    Debt ₦500.00 on ikeja-3 from chidi since 2027-01-04T18:00:00+01:00

    """
  with_demo(() => { expect run("report") == CommandResult { stdout: expected } })
}

test "a paused rider is told how to resume, and how to restore their level" with scenarios {
  expected = """
    bayo, as of 2027-01-05T08:30:00+01:00
    Level starter, with ₦0.00 of credit
    May carry ₦30,000.00, and has 6h0m0s to hand in new cash
    Collected ₦70,500.00 = confirmed ₦52,000.00 + awaiting ₦0.00 + written off ₦0.00 + held ₦18,500.00
      P5: ₦18,500.00, held for 17h30m0s, overdue since 2027-01-05T03:00:00+01:00
    To come from undelivered parcels: ₦0.00
    Paused. To resume, hand in the overdue ₦18,500.00.
    To restore steady, hand in another ₦50,000.00 on time.

    """
  with_demo(() => {
    expect run("rider bayo") == CommandResult { stdout: expected }
    expect run("rider ada").stdout
      .ends_with("To reach trusted, hand in another ₦197,000.00 on time.\n")
    expect run("rider dayo")
      == CommandResult { exit_code: 1, stderr: "courier-trust: dayo hasn't taken a parcel yet\n" }
  })
}

test "a rider who resumes and then misses the next deadline loses a second level" with scenarios {
  rows: List<Text> = [
    "08:00,ada,pickup,P1,250000",
    "08:30,ada,delivery,P1,",
    "09:00,ada,deposit,S1,250000",
    "09:10,ada,pickup,P2,1000",
    "09:10,ada,pickup,P3,2000",
    "10:00,ada,delivery,P2,",
    "12:00,ada,delivery,P3,",
    "2027-01-05 11:00,ada,deposit,S2,1000",
  ]
  paused = "Paused. To resume, hand in the overdue"
  (time_of_day, standing, advice) = each(
    (
      "10:30",
      "steady, with ₦50,000.00",
      "{paused} ₦1,000.00.\nTo restore trusted, hand in another ₦200,000.00 on time.\n",
    ),
    (
      "11:00",
      "steady, with ₦50,000.00",
      "To restore trusted, hand in another ₦200,000.00 on time.\n",
    ),
    (
      "12:01",
      "starter, with ₦0.00",
      "{paused} ₦2,000.00.\nTo restore steady, hand in another ₦50,000.00 on time.\n"
        + "To restore trusted, hand in another ₦250,000.00 on time.\n",
    ),
  )
  with_tolerances(rows, () => {
    outcome = run_at("2027-01-05 {time_of_day}", "rider ada")
    expect outcome.exit_code == 0 and outcome.stdout.lines()[1] == "Level {standing} of credit"
    expect outcome.stdout.ends_with("undelivered parcels: ₦0.00\n{advice}")
  })
}

test "can-take says yes, or why not" with scenarios {
  too_much = "no: the price doesn't fit: ₦45,000.00 of a ₦80,000.00 ceiling is in use\n"
  paused = "no: the rider is paused until ₦18,500.00 is handed in\n"
  with_demo(() => {
    expect run("can-take ada 35000") == CommandResult { stdout: "yes\n" }
    expect run("can-take ada 35000.01") == CommandResult { exit_code: 1, stdout: too_much }
    expect run("can-take bayo 1") == CommandResult { exit_code: 1, stdout: paused }
    expect run("can-take dayo 30000") == CommandResult { stdout: "yes, as a new rider\n" }
    expect run("can-take ada -1").exit_code == 2
  })
}

test "a parcel that's never reported is never late, and stays cash to come" with scenarios {
  a_year_on = "2028-01-04 08:00"
  with_tolerances(["08:00,ada,pickup,P1,30000"], () => {
    expect rider_rows(report_at(a_year_on))
      == ["ada starter active ₦30,000.00 ₦0.00 ₦30,000.00 ₦0.00"]
    expect run_at(a_year_on, "can-take ada 0") == CommandResult { stdout: "yes\n" }
    expect run_at(a_year_on, "can-take ada 1") == no_room("30,000.00")
  })
}

test "a name in the log can't control the terminal" with scenarios {
  with_demo(() => {
    rows = "2027-01-05T08:00:00Z,\u{1b}x,pickup,a,1\n2027-01-05T08:00:00Z,\u{1b}x,pickup,b,99999\n"
      + "2027-01-05T08:00:00Z,\u{1b}x,deposit,\u{1b}x,1\n"
    write_file("events", concat([demo_events, rows]))
    expect run("report").stdout.count("\u{fffd}x") == 4
  })
}
