// Refused pickups, and parcels that have several pickups.
import server/scenarios { CommandResult }
import /src/main {
  holds_20000, no_room, refused_lines, report_at, rider_rows, run, run_at, two_deposits, with_log,
  with_tolerances,
}

const two_pickups: List<Text> = ["08:00,ada,pickup,P1,20000", "08:10,bayo,pickup,P1,20000"]

const bayo_took_it = "Refused P1 (₦20,000.00) to bayo at 2027-01-04T08:10:00+01:00: "
  + "the parcel is already with a rider, but it went out"

// P3 has a second pickup, and S2 is counted short.
fn second_pickup(cells: Str, counted_at: Str) -> List<Text> {
  two_deposits + [
    "{counted_at},ada,count,S2,29000",
    "11:00,ada,pickup,P3,40000",
    "11:05,{cells}",
    "12:00,ada,delivery,P3,",
    "13:00,ada,deposit,S3,40000",
  ]
}

test "a parcel that goes out despite a refusal is booked, and its cash falls due" with scenarios {
  with_log(["08:00,ada,pickup,P1,40000", "09:00,ada,delivery,P1,"], () => {
    stdout = """
      As of 2027-01-04T08:30:00+01:00

      Rider  Level  State  Ceiling  Held  To come  Overdue

      Collected ₦0.00 = confirmed ₦0.00 + awaiting ₦0.00 + written off ₦0.00 + held ₦0.00
      Refused P1 (₦40,000.00) to ada at 2027-01-04T08:00:00+01:00: the price doesn't fit: ₦0.00 of a ₦30,000.00 ceiling is in use

      """
    expect run_at("08:30", "report") == CommandResult { stdout }
    expect run("report").stdout.contains("ada    starter  active  ₦30,000.00  ₦40,000.00")
    expect run("rider ada").stdout.contains("due 2027-01-04T15:00:00+01:00")
    expect run_at("09:00", "can-take ada 0") == no_room("40,000.00")
    expect run_at("15:01", "report").stdout.contains("ada    starter  paused")
  })
}

test "the report says just which refused pickups went out" with scenarios {
  rows: List<Text> = [
    "09:00,ada,refusal,P1,",
    "08:00,ada,pickup,P1,40000",
    "08:00,ada,pickup,P1,40000",  // This one went out,
    "10:00,ada,pickup,P1,40000",
    "10:05,ada,pickup,P1,20000",
    "11:00,ada,refusal,P1,",
    "12:00,bayo,pickup,P1,40000",
    "12:05,ada,pickup,P1,40000",  // and this one,
    "13:00,ada,delivery,P1,",
    "20:00,ada,pickup,P2,100",  // and this one, while she was paused.
    "20:00,ada,pickup,P3,100",
    "21:00,ada,delivery,P2,",
    "21:00,bayo,delivery,P3,",
  ]
  with_log(rows, () => {
    refused = refused_lines(run("report").stdout)
    expect refused.map(line => line.ends_with(", but it went out"))
      == [false, true, false, false, true, true, false]
    expect refused[5].ends_with("paused until ₦40,000.00 is handed in, but it went out")
  })
}

test "a short count that's entered late doesn't pause a rider who paid on time" with scenarios {
  rows: List<Text> = [
    "08:00,ada,pickup,P1,30000",
    "08:30,ada,delivery,P1,",
    "09:00,ada,deposit,S1,30000",
    "09:10,ada,pickup,P2,20000",
    "09:30,ada,delivery,P2,",
    "10:00,ada,deposit,S2,20000",
    "11:00,ada,pickup,P3,10000",
    "11:00,ada,pickup,P4,60000",
    "12:00,ada,delivery,P3,",
    "12:00,ada,delivery,P4,",
    "13:00,ada,deposit,S3,70000",
    "10:30,ada,count,S2,19999",
  ]
  with_log(rows, () => {
    stdout = """
      As of 2027-01-05T08:00:00+01:00

      Rider  Level   State      Ceiling   Held  To come  Overdue
      ada    steady  active  ₦80,000.00  ₦0.00    ₦0.00    ₦0.00

      Collected ₦120,000.00 = confirmed ₦19,999.00 + awaiting ₦100,000.00 + written off ₦1.00 + held ₦0.00
      Refused P4 (₦60,000.00) to ada at 2027-01-04T11:00:00+01:00: the price doesn't fit: ₦10,001.00 of a ₦30,000.00 ceiling is in use, but it went out
      Debt ₦1.00 on S2 from ada since 2027-01-04T10:30:00+01:00

      """
    expect run_at("2027-01-05 08:00", "report") == CommandResult { stdout }
    expect run_at("2027-01-05 08:00", "rider ada").stdout.contains("₦70,000.00 of credit")
  })
}

test "a refused parcel that another rider then takes is booked to whoever reports first"
    with scenarios {
  rows: List<Text> = [
    "08:00,ada,pickup,P1,25000",
    "08:05,ada,pickup,P2,10000",
    "08:10,bayo,pickup,P2,10000",
    "09:00,ada,delivery,P2,",
    "09:30,bayo,delivery,P2,",
  ]
  with_log(rows, () => {
    stdout = """
      As of 2027-01-04T09:00:00+01:00

      Rider  Level    State      Ceiling        Held     To come  Overdue
      ada    starter  active  ₦30,000.00  ₦10,000.00  ₦25,000.00    ₦0.00
      bayo   starter  active  ₦30,000.00       ₦0.00       ₦0.00    ₦0.00

      Collected ₦10,000.00 = confirmed ₦0.00 + awaiting ₦0.00 + written off ₦0.00 + held ₦10,000.00
      Refused P2 (₦10,000.00) to ada at 2027-01-04T08:05:00+01:00: the price doesn't fit: ₦25,000.00 of a ₦30,000.00 ceiling is in use, but it went out

      """
    stderr = "courier-trust: events: line 6 was left out: the rider isn't carrying that parcel\n"
    expect run("report") == CommandResult { exit_code: 3, stdout, stderr }
  })
}

test "the first delivery by a rider with a pickup is the parcel's last event" with scenarios {
  rows = two_pickups + [
    "08:50,chidi,delivery,P1,",
    "09:00,bayo,delivery,P1,",
    "09:30,ada,delivery,P1,",
    "09:40,ada,pickup,P1,20000",
  ]
  with_tolerances(rows, () => {
    outcome = run("report")
    expect outcome.exit_code == 3 and refused_lines(outcome.stdout) == [bayo_took_it]
    expect outcome.stderr == """
      courier-trust: events: line 4 was left out: the rider isn't carrying that parcel
      courier-trust: events: line 6 was left out: the rider isn't carrying that parcel
      courier-trust: events: line 7 was left out: the parcel is already with a rider, or delivered

      """
    expect rider_rows(outcome.stdout) == [
      "ada starter active ₦30,000.00 ₦0.00 ₦0.00 ₦0.00",
      "bayo starter active ₦30,000.00 ₦20,000.00 ₦0.00 ₦0.00",
    ]
  })
}

test "a customer's refusal ends every rider's pickup, and frees the parcel" with scenarios {
  rows =
    two_pickups + ["09:00,bayo,refusal,P1,", "09:30,ada,delivery,P1,", "09:40,ada,pickup,P1,20000"]
  with_tolerances(rows, () => {
    outcome = run("report")
    expect outcome.exit_code == 3 and refused_lines(outcome.stdout) == [bayo_took_it]
    expect outcome.stderr
      == "courier-trust: events: line 5 was left out: the rider isn't carrying that parcel\n"
    expect outcome.stdout.contains("Collected ₦0.00 ")
    expect rider_rows(outcome.stdout) == [
      "ada starter active ₦30,000.00 ₦0.00 ₦20,000.00 ₦0.00",
      "bayo starter active ₦30,000.00 ₦0.00 ₦0.00 ₦0.00",
    ]
  })
}

test "a late upload loses no other rider's cash, and doesn't pause him" with scenarios {
  rows = holds_20000 + [
    "09:10,ada,pickup,P2,25000",
    "08:00,bayo,pickup,P3,25000",
    "08:10,bayo,delivery,P3,",
    "08:20,bayo,deposit,S2,25000",
    "09:15,bayo,pickup,P2,25000",
    "10:00,bayo,delivery,P2,",
    "10:30,bayo,deposit,S3,25000",
    "11:00,bayo,pickup,P4,9000",
    "11:30,bayo,delivery,P4,",
    "09:00,ada,deposit,S1,20000",
  ]
  refused = "Refused P2 (₦25,000.00) to bayo at 2027-01-04T09:15:00+01:00: "
    + "the parcel is already with a rider"
  stdout = """
    As of 2027-01-04T18:00:00+01:00

    Rider  Level    State      Ceiling       Held  To come  Overdue
    ada    starter  active  ₦30,000.00      ₦0.00    ₦0.00    ₦0.00
    bayo   steady   active  ₦80,000.00  ₦9,000.00    ₦0.00    ₦0.00

    Collected ₦79,000.00 = confirmed ₦0.00 + awaiting ₦70,000.00 + written off ₦0.00 + held ₦9,000.00
    {refused}, but it went out

    """
  with_tolerances(rows, () => {
    expect run_at("18:00", "report") == CommandResult { stdout }
    earlier = report_at("09:30")
    expect refused_lines(earlier) == [refused]
    expect rider_rows(earlier) == [
      "ada starter active ₦30,000.00 ₦0.00 ₦25,000.00 ₦0.00",
      "bayo starter active ₦30,000.00 ₦0.00 ₦0.00 ₦0.00",
    ]
  })
}

test "a short count's date loses no cash, though two riders picked a parcel up" with scenarios {
  hers = "Refused P3 (₦40,000.00) to ada at 2027-01-04T11:00:00+01:00"
  his = "Refused P3 (₦40,000.00) to bayo at 2027-01-04T11:05:00+01:00"
  counted_at = each("10:30", "14:00")
  refused: List<Text> = if counted_at == "10:30" {
    [
      "{hers}: the price doesn't fit: ₦1,000.00 of a ₦30,000.00 ceiling is in use, but it went out",
      "{his}: the price doesn't fit: ₦0.00 of a ₦30,000.00 ceiling is in use",
    ]
  } else {
    ["{his}: the parcel is already with a rider"]
  }

  with_tolerances(second_pickup("bayo,pickup,P3,40000", counted_at), () => {
    stdout = report_at("2027-01-05 12:00")
    expect stdout.contains("Collected ₦100,000.00 ") and not stdout.contains("Surplus")
    expect rider_rows(stdout) == ["ada starter active ₦30,000.00 ₦0.00 ₦0.00 ₦0.00"]
    expect refused_lines(stdout) == refused
  })
}

test "a rider's repeated pickup sets the price, whichever date a short count has" with scenarios {
  with_tolerances(second_pickup("ada,pickup,P3,45000", each("10:30", "14:00")), () => {
    stdout = report_at("2027-01-05 12:00")
    expect stdout.contains("Collected ₦105,000.00 ")
    expect rider_rows(stdout) == ["ada starter paused ₦30,000.00 ₦5,000.00 ₦0.00 ₦5,000.00"]
    went_out = refused_lines(stdout).filter(line => line.ends_with(", but it went out"))
    expect went_out is [line] and line.contains("T11:05:00")
  })
}

test "a repeated pickup's price counts toward the ceiling only from its delivery" with scenarios {
  rows: List<Text> = [
    "08:00,ada,pickup,P1,10000", "08:05,ada,pickup,P1,25000", "09:00,ada,delivery,P1,",
  ]
  with_tolerances(rows, () => {
    expect run_at("08:30", "can-take ada 20000") == CommandResult { stdout: "yes\n" }
    expect run_at("08:30", "can-take ada 20001") == no_room("10,000.00")
    expect run_at("09:00", "can-take ada 5000") == CommandResult { stdout: "yes\n" }
    expect run_at("09:00", "can-take ada 5001") == no_room("25,000.00")
  })
}
