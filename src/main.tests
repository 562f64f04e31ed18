// These tests run the real main on a simulated machine.
import random
import server/scenarios { CommandResult, move_clock, run_command, write_file }

const demo_levels: [u8] = embed "../demo/levels.csv"
const demo_events: [u8] = embed "../demo/events.csv"

// Setting the scene.

fn with_demo(scene: fn()) {
  scenarios.run(main, autostart: false, () => {
    write_file("levels", demo_levels)
    write_file("events", demo_events)
    scene()
  })
}

// Runs the scene with the demo's levels and these rows.
fn with_log(rows: [Text], scene: fn()) {
  with_demo(() => {
    write_log(rows)
    scene()
  })
}

// Does the same, but the levels have tolerances.
fn with_tolerances(rows: [Text], scene: fn()) {
  with_log(rows, () => {
    write_tolerances()
    scene()
  })
}

// Writes the demo's levels, with a column of tolerances.
fn write_tolerances(steady: Str = "500") {
  write_file(
    "levels",
    """
      level,ceiling,deadline,credit_needed,tolerance
      starter,30000,6h,0,100
      steady,80000,12h,50000,{steady}
      trusted,200000,24h,250000,1000
      """,
  )
}

// Each row starts with a time that `in_lagos` can read.
fn write_log(rows: [Text], headings: Str = "at,rider,event,id,amount") {
  lines = rows.map(row => {
    (when, some(cells)) = row.cut(',') else panic("a row has several cells")
    "{in_lagos(when)},{cells}"
  })

  write_file("events", "{headings}\n" + lines.join("\n"))
}

// Spells out a time such as "08:00" or "2027-01-05 03:00:01". The usual date is 2027-01-04.
fn in_lagos(when: Str) -> Text {
  (date, clock) = match when.cut(' ') {
    (day, some(time_of_day)) => (day, time_of_day)
    (time_of_day, none) => ("2027-01-04", time_of_day)
  }

  seconds = if clock.count(":") == 1 { ":00" } else { "" }
  "{date}T{clock}{seconds}+01:00"
}

fn on_date(date: Str, rows: [Text]) -> List<Text> { rows.map(row => "{date} {row}") }

// Logs that tests start from.

const holds_9950: List<Text> = ["08:00,ada,pickup,P1,9950", "09:00,ada,delivery,P1,"]
const holds_20000: List<Text> = ["08:00,ada,pickup,P1,20000", "08:30,ada,delivery,P1,"]
const keeps_100: List<Text> = holds_20000 + ["09:00,ada,deposit,S1,19900"]

// This leaves ada steady, with ₦60,000 of credit.
const two_deposits: List<Text> = [
  "08:00,ada,pickup,P1,30000",
  "08:30,ada,delivery,P1,",
  "09:00,ada,deposit,S1,30000",
  "09:10,ada,pickup,P2,30000",
  "09:30,ada,delivery,P2,",
  "10:00,ada,deposit,S2,30000",
]

// Starts with a good pickup. The rest are in no order, and many contradict the others.
fn random_lines(seed: u64) -> List<Text> {
  var rng = random.new(seed)
  var lines: List<Text> = ["at,rider,event,id,amount", "2027-01-04T00:00:00Z,r0,pickup,0,10000"]
  for _ in 0..rng.below(30) {
    at = "2027-01-04T{rng.below(24).zero_pad(2)}:00:00Z"
    kind = ["pickup", "delivery", "refusal", "deposit", "count"][rng.below(5)]
    amount = if kind is "delivery" | "refusal" { "" } else { "{rng.below(4) * 10_000}" }
    lines.push("{at},r{rng.below(2)},{kind},{rng.below(4)},{amount}")
  }

  lines
}

// Running the command, and reading its answers.

fn run(arguments: Str) -> CommandResult {
  run_command("--levels levels --events events {arguments}")
}

fn run_at(when: Str, arguments: Str) -> CommandResult { run("--at {in_lagos(when)} {arguments}") }

fn expect_ada(when: Str, level: Str, credit: Str, owes: Str) {
  outcome = run_at(when, "rider ada")
  expect outcome.exit_code == 0
  expect outcome.stdout.lines()[1] == "Level {level}, with ₦{credit} of credit"
  expect outcome.stdout.lines().filter(line => line.starts_with("Owes")).join("")
    == if owes == "nothing" { "" } else { "Owes ₦{owes}, which counts toward the ceiling" }
}

// Returns the report on a log that has no mistakes.
fn report_at(when: Str) -> Text {
  outcome = run_at(when, "report")
  expect outcome.exit_code == 0
  outcome.stdout
}

// Returns the riders' rows of a report, with one space between their cells.
fn rider_rows(stdout: Str) -> List<Text> {
  stdout.split_text("\n\n").list()[1].lines()[1..].map(row => row.words().list().join(" "))
}

fn refused_lines(stdout: Str) -> List<Text> {
  stdout.lines().filter(line => line.starts_with("Refused")).map(line => "{line}")
}

// What can-take answers when a starter's ceiling has too little room.
fn no_room(in_use: Str) -> CommandResult {
  stdout = "no: the price doesn't fit: ₦{in_use} of a ₦30,000.00 ceiling is in use\n"
  CommandResult { exit_code: 1, stdout }
}

test "the report has every rider, the books and the refused pickups" with scenarios {
  expected = """
    As of 2027-01-05T08:30:00+01:00

    Rider  Level    State      Ceiling        Held     To come     Overdue
    ada    steady   active  ₦80,000.00       ₦0.00  ₦45,000.00       ₦0.00
    bayo   starter  paused  ₦30,000.00  ₦18,500.00       ₦0.00  ₦18,500.00
    chidi  starter  active  ₦30,000.00       ₦0.00       ₦0.00       ₦0.00

    Collected ₦135,500.00 = confirmed ₦63,500.00 + awaiting ₦53,000.00 + written off ₦500.00 + held ₦18,500.00
    Refused P3 (₦25,000.00) to ada at 2027-01-04T08:10:00+01:00: the price doesn't fit: ₦28,000.00 of a ₦30,000.00 ceiling is in use
    Debt ₦500.00 on ikeja-3 from chidi since 2027-01-04T18:00:00+01:00

    """
  with_demo(() => { expect run("report") == CommandResult { stdout: expected } })
}

test "--at goes back to either side of a deadline" with scenarios {
  with_demo(() => {
    expect run_at("2027-01-05 03:00", "report").stdout.contains("bayo   steady   active")
    expect run_at("2027-01-05 03:00:01", "report").stdout.contains("bayo   starter  paused")
  })
}

test "a repeated line is named, and left out of the answer" with scenarios {
  with_demo(() => {
    stdout = run("report").stdout
    write_file("events", concat([
      demo_events,
      "2027-01-04T10:00:00+01:00,ada,deposit,yaba-1,28000",
    ]))
    stderr = "courier-trust: events: line 26 was left out: that deposit slip was used before\n"
    expect run("report") == CommandResult { exit_code: 3, stdout, stderr }
  })
}

test "a line that's left out doesn't move the time of the answer" with scenarios {
  with_demo(() => {
    log = concat([demo_events, "2027-01-05T09:00:00+01:00,ada,delivery,P8,\n"])
    write_file("events", log)
    stdout = run("report").stdout
    expect stdout.contains("ada    steady   active")

    write_file("events", concat([log, "2072-01-04T18:00:00+01:00,bayo,count,ikeja-1,30000"]))
    stderr = "courier-trust: events: line 27 was left out: "
      + "the rider has no such deposit awaiting a count\n"
    expect run("report") == CommandResult { exit_code: 3, stdout, stderr }
  })
}

test "deleting the lines that were left out changes no answer" (seed: u64) with scenarios {
  lines = random_lines(seed)
  with_demo(() => {
    write_file("events", lines.join("\n"))
    outcome = run("report")

    var kept = List<Text>()
    for index, line in lines {
      if not outcome.stderr.contains("line {index + 1} was left out") { kept.push(line) }
    }

    write_file("events", kept.join("\n"))
    expect run("report") == CommandResult { stdout: outcome.stdout }
  })
}

test "input that can't be read gets no answer" with scenarios {
  with_demo(() => {
    expect run_command("--levels x --events events report") == CommandResult {
      exit_code: 2,
      stderr: "courier-trust: levels: \"x\": no such file or folder\n",
    }

    write_file("events", "at,rider,event,id,amount\n2027-01-04T10:00:00Z,ada,deposit,s,\n")
    expect run("report") == CommandResult {
      exit_code: 2,
      stderr: "courier-trust: events: line 2: a deposit needs an amount\n",
    }
  })
}

test "a damaged log is answered or turned down, and never crashes" (position: u16, new_byte: u8?)
    with scenarios {
  var damaged = copy demo_events
  index = Int(position) % damaged.size
  if new_byte is some(byte) { damaged[index] = byte } else { damaged.truncate(index) }
  with_demo(() => {
    write_file("events", damaged)
    outcome = run("report")
    expect outcome.exit_code is 0 | 2 | 3
    expect outcome.stdout.is_empty() == (outcome.exit_code == 2)
    expect outcome.stderr.is_empty() == (outcome.exit_code == 0)
  })
}

test "a paused rider is told how to resume, and how to restore their level" with scenarios {
  expected = """
    bayo, as of 2027-01-05T08:30:00+01:00
    Level starter, with ₦0.00 of credit
    May carry ₦30,000.00, and has 6h0m0s to hand in new cash
    Collected ₦70,500.00 = confirmed ₦52,000.00 + awaiting ₦0.00 + written off ₦0.00 + held ₦18,500.00
      P5: ₦18,500.00, held for 17h30m0s, overdue since 2027-01-05T03:00:00+01:00
    To come from undelivered parcels: ₦0.00
    Paused. To resume, hand in the overdue ₦18,500.00.
    To restore steady, hand in another ₦50,000.00 on time.

    """
  with_demo(() => {
    expect run("rider bayo") == CommandResult { stdout: expected }
    expect run("rider ada").stdout
      .ends_with("To reach trusted, hand in another ₦197,000.00 on time.\n")
    expect run("rider dayo")
      == CommandResult { exit_code: 1, stderr: "courier-trust: dayo hasn't taken a parcel yet\n" }
  })
}

test "can-take says yes, or why not" with scenarios {
  too_much = "no: the price doesn't fit: ₦45,000.00 of a ₦80,000.00 ceiling is in use\n"
  paused = "no: the rider is paused until ₦18,500.00 is handed in\n"
  with_demo(() => {
    expect run("can-take ada 35000") == CommandResult { stdout: "yes\n" }
    expect run("can-take ada 35000.01") == CommandResult { exit_code: 1, stdout: too_much }
    expect run("can-take bayo 1") == CommandResult { exit_code: 1, stdout: paused }
    expect run("can-take dayo 30000") == CommandResult { stdout: "yes, as a new rider\n" }
    expect run("can-take ada -1").exit_code == 2
  })
}

test "a space after a paused rider's name doesn't get them a parcel" with scenarios {
  paused = "no: the rider is paused until ₦18,500.00 is handed in\n"
  with_demo(() => {
    expect run("can-take 'bayo ' 1") == CommandResult { exit_code: 1, stdout: paused }
  })
}

test "the command reads a name just as the log does" with scenarios {
  name = each("", " ", "\t", "\u{a0}") + each("", "ada", "Ada O") + each("", "  ", "\t")
  with_demo(() => {
    write_file("events", "at,rider,event,id,amount\n")
    stranger = run("can-take '{name}' 1")

    write_file("events", "at,rider,event,id,amount\n2027-01-04T08:00:00Z,{name},pickup,a,30000")
    if run("report").exit_code == 2 {
      expect stranger.exit_code == 2
    } else {
      expect stranger.exit_code == 0 and run("can-take '{name}' 1").exit_code == 1
      expect run("rider '{name}'").stdout.contains("undelivered parcels: ₦30,000.00")
    }
  })
}

test "an empty deposit under a misspelled name makes no new rider" with scenarios {
  with_demo(() => {
    write_file("events", concat([demo_events, "2027-01-05T08:30:00+01:00,Bayo,deposit,ikeja-4,0"]))
    outcome = run("can-take Bayo 100")
    expect outcome.stdout == "yes, as a new rider\n" and outcome.exit_code == 3
  })
}

test "a name in the log can't control the terminal" with scenarios {
  with_demo(() => {
    rows = "2027-01-05T08:00:00Z,\u{1b}x,pickup,a,1\n2027-01-05T08:00:00Z,\u{1b}x,pickup,b,99999\n"
      + "2027-01-05T08:00:00Z,\u{1b}x,deposit,\u{1b}x,1\n"
    write_file("events", concat([demo_events, rows]))
    expect run("report").stdout.count("\u{fffd}x") == 4
  })
}

test "a short count that's entered late doesn't pause a rider who paid on time" with scenarios {
  rows: List<Text> = [
    "08:00,ada,pickup,P1,30000",
    "08:30,ada,delivery,P1,",
    "09:00,ada,deposit,S1,30000",
    "09:10,ada,pickup,P2,20000",
    "09:30,ada,delivery,P2,",
    "10:00,ada,deposit,S2,20000",
    "11:00,ada,pickup,P3,10000",
    "11:00,ada,pickup,P4,60000",
    "12:00,ada,delivery,P3,",
    "12:00,ada,delivery,P4,",
    "13:00,ada,deposit,S3,70000",
    "10:30,ada,count,S2,19999",
  ]
  with_log(rows, () => {
    stdout = """
      As of 2027-01-05T08:00:00+01:00

      Rider  Level   State      Ceiling   Held  To come  Overdue
      ada    steady  active  ₦80,000.00  ₦0.00    ₦0.00    ₦0.00

      Collected ₦120,000.00 = confirmed ₦19,999.00 + awaiting ₦100,000.00 + written off ₦1.00 + held ₦0.00
      Refused P4 (₦60,000.00) to ada at 2027-01-04T11:00:00+01:00: the price doesn't fit: ₦10,001.00 of a ₦30,000.00 ceiling is in use, but it went out
      Debt ₦1.00 on S2 from ada since 2027-01-04T10:30:00+01:00

      """
    expect run_at("2027-01-05 08:00", "report") == CommandResult { stdout }
    expect run_at("2027-01-05 08:00", "rider ada").stdout.contains("₦70,000.00 of credit")
  })
}

test "a parcel that goes out despite a refusal is booked, and its cash falls due" with scenarios {
  with_log(["08:00,ada,pickup,P1,40000", "09:00,ada,delivery,P1,"], () => {
    stdout = """
      As of 2027-01-04T08:30:00+01:00

      Rider  Level  State  Ceiling  Held  To come  Overdue

      Collected ₦0.00 = confirmed ₦0.00 + awaiting ₦0.00 + written off ₦0.00 + held ₦0.00
      Refused P1 (₦40,000.00) to ada at 2027-01-04T08:00:00+01:00: the price doesn't fit: ₦0.00 of a ₦30,000.00 ceiling is in use

      """
    expect run_at("08:30", "report") == CommandResult { stdout }
    expect run("report").stdout.contains("ada    starter  active  ₦30,000.00  ₦40,000.00")
    expect run("rider ada").stdout.contains("due 2027-01-04T15:00:00+01:00")
    expect run_at("09:00", "can-take ada 0") == no_room("40,000.00")
    expect run_at("15:01", "report").stdout.contains("ada    starter  paused")
  })
}

test "a refused parcel that another rider then takes is booked to whoever reports first"
    with scenarios {
  rows: List<Text> = [
    "08:00,ada,pickup,P1,25000",
    "08:05,ada,pickup,P2,10000",
    "08:10,bayo,pickup,P2,10000",
    "09:00,ada,delivery,P2,",
    "09:30,bayo,delivery,P2,",
  ]
  with_log(rows, () => {
    stdout = """
      As of 2027-01-04T09:00:00+01:00

      Rider  Level    State      Ceiling        Held     To come  Overdue
      ada    starter  active  ₦30,000.00  ₦10,000.00  ₦25,000.00    ₦0.00
      bayo   starter  active  ₦30,000.00       ₦0.00       ₦0.00    ₦0.00

      Collected ₦10,000.00 = confirmed ₦0.00 + awaiting ₦0.00 + written off ₦0.00 + held ₦10,000.00
      Refused P2 (₦10,000.00) to ada at 2027-01-04T08:05:00+01:00: the price doesn't fit: ₦25,000.00 of a ₦30,000.00 ceiling is in use, but it went out

      """
    stderr = "courier-trust: events: line 6 was left out: the rider isn't carrying that parcel\n"
    expect run("report") == CommandResult { exit_code: 3, stdout, stderr }
  })
}

test "the report says just which refused pickups went out" with scenarios {
  rows: List<Text> = [
    "09:00,ada,refusal,P1,",
    "08:00,ada,pickup,P1,40000",
    "08:00,ada,pickup,P1,40000",  // This one went out,
    "10:00,ada,pickup,P1,40000",
    "10:05,ada,pickup,P1,20000",
    "11:00,ada,refusal,P1,",
    "12:00,bayo,pickup,P1,40000",
    "12:05,ada,pickup,P1,40000",  // and this one,
    "13:00,ada,delivery,P1,",
    "20:00,ada,pickup,P2,100",  // and this one, while she was paused.
    "20:00,ada,pickup,P3,100",
    "21:00,ada,delivery,P2,",
    "21:00,bayo,delivery,P3,",
  ]
  with_log(rows, () => {
    refused = refused_lines(run("report").stdout)
    expect refused.map(line => line.ends_with(", but it went out"))
      == [false, true, false, false, true, true, false]
    expect refused[5].ends_with("paused until ₦40,000.00 is handed in, but it went out")
  })
}

const rounds_up: List<Text> = holds_9950 + ["10:00,ada,deposit,S1,10000"]

test "a rider who rounds a deposit up isn't paused" with scenarios {
  stdout = """
    As of 2027-01-04T16:00:00+01:00

    Rider  Level    State      Ceiling   Held  To come  Overdue
    ada    starter  active  ₦30,000.00  ₦0.00    ₦0.00    ₦0.00

    Collected ₦9,950.00 = confirmed ₦0.00 + awaiting ₦9,950.00 + written off ₦0.00 + held ₦0.00
    Surplus ₦50.00 on S1 from ada at 2027-01-04T10:00:00+01:00

    """
  with_log(rounds_up, () => {
    expect run_at("16:00", "report") == CommandResult { stdout }
    expect run_at("16:00", "rider ada").stdout.contains("₦9,950.00 of credit")
  })
}

test "a count confirms at most what the deposit paid, and is short only below that" with scenarios {
  (counted, books, credit, exit_code) = each(
    (10_000, "confirmed ₦9,950.00 + awaiting ₦0.00 + written off ₦0.00", "₦9,950.00", 0),
    (9_950, "confirmed ₦9,950.00 + awaiting ₦0.00 + written off ₦0.00", "₦9,950.00", 0),
    (9_900, "confirmed ₦9,900.00 + awaiting ₦0.00 + written off ₦50.00", "₦0.00", 0),
    (10_001, "confirmed ₦0.00 + awaiting ₦9,950.00 + written off ₦0.00", "₦9,950.00", 3),
  )
  with_log(rounds_up + ["11:00,ada,count,S1,{counted}"], () => {
    ending = if counted < 10_000 { ", but the hub found ₦0.00 of it" } else { "" }
    debt = "Debt ₦50.00 on S1 from ada since 2027-01-04T11:00:00+01:00\n"
    outcome = run("report")
    expect outcome.exit_code == exit_code
    expect outcome.stdout.ends_with(
      "Collected ₦9,950.00 = {books} + held ₦0.00\n"
        + "Surplus ₦50.00 on S1 from ada at 2027-01-04T10:00:00+01:00{ending}\n"
        + if counted == 9_900 { debt } else { "" }
    )
    expect run("rider ada").stdout.contains("with {credit} of credit")
  })
}

test "surplus earns no credit and pays no later cash, and a stranger has none" with scenarios {
  rows = rounds_up + [
    "10:30,ada,deposit,S2,500",
    "10:40,bayo,deposit,S3,500",
    "11:00,ada,pickup,P2,5000",
    "12:00,ada,delivery,P2,",
  ]
  with_log(rows, () => {
    outcome = run("report")
    expect outcome.exit_code == 3
    expect outcome.stderr
      == "courier-trust: events: line 6 was left out: the rider hasn't taken a parcel yet\n"
    expect outcome.stdout.ends_with(
      "awaiting ₦9,950.00 + written off ₦0.00 + held ₦5,000.00\n"
        + "Surplus ₦50.00 on S1 from ada at 2027-01-04T10:00:00+01:00\n"
        + "Surplus ₦500.00 on S2 from ada at 2027-01-04T10:30:00+01:00\n"
    )
    expect run("rider ada").stdout.contains("₦9,950.00 of credit")
  })
}

// The simulated clock starts on 2027-03-01.
test "can-take says no once a deadline has passed, though the log ends before it" with scenarios {
  paused = "no: the rider is paused until ₦9,950.00 is handed in\n"
  with_log(holds_9950, () => {
    expect run("can-take ada 1000") == CommandResult { exit_code: 1, stdout: paused }
    expect run_at("09:00", "can-take ada 1000") == CommandResult { stdout: "yes\n" }
    expect run("rider ada").stdout.starts_with("ada, as of 2027-01-04T09:00:00+01:00\n")
  })
}

test "can-take counts the lines that are dated after the present" with scenarios {
  with_log(on_date("2099-01-04", holds_9950), () => {
    expect run("can-take ada 20050") == CommandResult { stdout: "yes\n" }
    expect run("can-take ada 20051") == no_room("9,950.00")
  })
}

test "can-take is as of now, or of a later line that isn't a mistake" (seed: u64) with scenarios {
  // The present may be before or after the log's end, and so may this delivery's deadline.
  var rng = random.new(seed +% 1)
  present = "2027-01-0{4 + rng.below(2)}T{rng.below(24).zero_pad(2)}:30:00Z"
  lines = random_lines(seed) + ["2027-01-04T{rng.below(24).zero_pad(2)}:00:00Z,r0,delivery,0,"]
  with_demo(() => {
    move_clock((time.parse(present) else panic("that's a time")) - Clock.now())
    write_file("events", lines.join("\n"))
    mistakes = run("report").stderr

    var at = copy present
    for index in 1..lines.size {
      if not mistakes.contains("line {index + 1} was left out") {
        at = max(at, lines[index].cut(',').0)
      }
    }

    for question in ["can-take r0 10000", "can-take r1 10000"] {
      outcome = run(question)
      expect outcome.stdout == run("--at {at} {question}").stdout and outcome.stderr == mistakes
    }
  })
}

test "a count that's short by the tolerance costs no credit, but a kobo more does" with scenarios {
  with_tolerances(two_deposits + ["11:00,ada,count,S2,29500"], () => {
    expect_ada("11:00", "steady", "60,000.00", "500.00")
    write_log(two_deposits + ["11:00,ada,count,S2,29499.99"])
    expect_ada("11:00", "starter", "0.00", "500.01")
  })
}

test "levels with no tolerance column tolerate nothing" with scenarios {
  with_log(two_deposits + ["11:00,ada,count,S2,29500"], () => {
    expect_ada("11:00", "starter", "0.00", "500.00")
  })
}

test "a blank tolerance can't follow a higher one" with scenarios {
  stderr = "courier-trust: levels: steady has a lower tolerance than a level before it\n"
  with_demo(() => {
    write_tolerances(steady: "")
    expect run("report") == CommandResult { exit_code: 2, stderr }
  })
}

test "a shortfall is a debt, which is listed and counts toward the ceiling" with scenarios {
  too_much = "no: the price doesn't fit: ₦500.00 of a ₦80,000.00 ceiling is in use\n"
  with_tolerances(two_deposits + ["11:00,ada,count,S2,29500"], () => {
    expect run("can-take ada 79500") == CommandResult { stdout: "yes\n" }
    expect run("can-take ada 79501") == CommandResult { exit_code: 1, stdout: too_much }
    expect run("report").stdout.ends_with("""
      Collected ₦60,000.00 = confirmed ₦29,500.00 + awaiting ₦30,000.00 + written off ₦500.00 + held ₦0.00
      Debt ₦500.00 on S2 from ada since 2027-01-04T11:00:00+01:00

      """)
    expect run("rider ada").stdout.ends_with("""
      To come from undelivered parcels: ₦0.00
      Owes ₦500.00, which counts toward the ceiling
        S2: ₦500.00, since 2027-01-04T11:00:00+01:00
      To reach trusted, hand in another ₦190,000.00 on time.

      """)
  })
}

const empty_envelope: List<Text> = [
  "08:00,ada,pickup,P1,30000",
  "08:30,ada,delivery,P1,",
  "09:00,ada,deposit,S1,30000",
  "10:00,ada,count,S1,0",
]

test "an empty envelope fills a starter's ceiling, but never pauses them" with scenarios {
  with_tolerances(empty_envelope, () => {
    expect run_at("2027-01-11 10:00", "report").stdout.contains("ada    starter  active")
    expect run_at("2027-01-11 10:00", "can-take ada 1") == no_room("30,000.00")
  })
}

test "debts are listed by rider and then oldest first, and a surplus pays none" with scenarios {
  rows = two_deposits + [
    "07:00,bayo,pickup,P3,100",
    "07:00,bayo,delivery,P3,",
    "07:00,bayo,deposit,S3,100",
    "07:00,bayo,count,S3,99",
    "11:10,ada,count,S1,29600",
    "11:00,ada,count,S2,29700",
    "12:00,ada,deposit,S4,1000",
  ]
  with_tolerances(rows, () => {
    expect run("report").stdout.ends_with("""
      Surplus ₦1,000.00 on S4 from ada at 2027-01-04T12:00:00+01:00
      Debt ₦300.00 on S2 from ada since 2027-01-04T11:00:00+01:00
      Debt ₦400.00 on S1 from ada since 2027-01-04T11:10:00+01:00
      Debt ₦1.00 on S3 from bayo since 2027-01-04T07:00:00+01:00

      """)
  })
}

test "a repayment pays the oldest debt first, and the rest is surplus" with scenarios {
  rows = two_deposits + [
    "11:00,ada,count,S2,29700",
    "11:10,ada,count,S1,29600",
    "12:00,ada,repayment,R1,450",
    "13:00,ada,repayment,S1,300",
  ]
  with_tolerances(rows, () => {
    expect run_at("12:00", "report").stdout
      .ends_with("held ₦0.00\nDebt ₦250.00 on S1 from ada since 2027-01-04T11:10:00+01:00\n")
    expect_ada("13:00", "steady", "60,000.00", "nothing")
    expect run("report").stdout.ends_with("""
      Collected ₦60,000.00 = confirmed ₦60,000.00 + awaiting ₦0.00 + written off ₦0.00 + held ₦0.00
      Surplus ₦50.00 on S1 from ada at 2027-01-04T13:00:00+01:00

      """)
  })
}

test "a repayment and a waiver each free room, and waived cash stays written off" with scenarios {
  with_tolerances(empty_envelope + ["11:00,ada,repayment,R1,10000", "12:00,ada,waiver,S1,"], () => {
    expect run_at("11:00", "can-take ada 10000") == CommandResult { stdout: "yes\n" }
    expect run_at("11:00", "can-take ada 10001").exit_code == 1
    expect run_at("12:00", "can-take ada 30000") == CommandResult { stdout: "yes\n" }
    expect_ada("12:00", "starter", "0.00", "nothing")
    expect run("report").stdout
      .ends_with("confirmed ₦10,000.00 + awaiting ₦0.00 + written off ₦20,000.00 + held ₦0.00\n")
  })
}

test "a recount of cash that was repaid leaves a surplus" with scenarios {
  rows = two_deposits + [
    "11:00,ada,count,S2,20000",
    "12:00,ada,repayment,R1,4000",
    "12:30,ada,waiver,S2,",
    "13:00,ada,recount,S2,30000",
  ]
  with_tolerances(rows, () => {
    expect_ada("13:00", "steady", "60,000.00", "nothing")
    expect run("report").stdout.ends_with("""
      Collected ₦60,000.00 = confirmed ₦30,000.00 + awaiting ₦30,000.00 + written off ₦0.00 + held ₦0.00
      Surplus ₦4,000.00 on S2 from ada at 2027-01-04T13:00:00+01:00

      """)
  })
}

const owes_400: List<Text> =
  two_deposits + ["11:00,ada,count,S2,29500", "11:30,ada,repayment,R1,100"]

test "a mistaken repayment, recount or waiver is left out, and changes nothing" with scenarios {
  (cells, reason) = each(
    ("ada,repayment,R1,100", "that receipt was used before"),
    ("ada,recount,S2,29500", "the hub had already found ₦29,500.00"),
    ("ada,recount,S2,30001", "the deposit was only ₦30,000.00"),
    ("ada,recount,S1,30000", "the rider has no such deposit that's short"),
    ("ada,waiver,S1,", "the rider owes nothing on that slip"),
    ("bayo,repayment,R2,100", "the rider hasn't taken a parcel yet"),
    ("bayo,waiver,S2,", "the rider owes nothing on that slip"),
  )
  with_tolerances(owes_400, () => {
    expect_ada("12:00", "steady", "60,000.00", "400.00")
    stdout = run("report").stdout
    write_log(owes_400 + ["12:00,{cells}"])
    stderr = "courier-trust: events: line 10 was left out: {reason}\n"
    expect run("report") == CommandResult { exit_code: 3, stdout, stderr }
  })
}

test "a waiver has no amount, and a repayment or a recount needs one" with scenarios {
  (cells, reason) = each(
    ("waiver,S2,400", "a waiver can't have an amount"),
    ("repayment,R2,", "a repayment needs an amount"),
    ("recount,S2,", "a recount needs an amount"),
  )
  with_tolerances(owes_400 + ["12:00,ada,{cells}"], () => {
    stderr = "courier-trust: events: line 10: {reason}\n"
    expect run("report") == CommandResult { exit_code: 2, stderr }
  })
}

test "each recount gives the credit that its total would have left" with scenarios {
  rows = two_deposits + [
    "11:00,ada,count,S2,20000",
    "11:10,ada,pickup,P3,15000",
    "11:30,ada,delivery,P3,",
    "12:00,ada,deposit,S3,15000",
    "13:00,ada,recount,S2,29000",
    "14:00,ada,recount,S2,29600",
  ]
  with_tolerances(rows, () => {
    expect_ada("13:00", "starter", "15,000.00", "1,000.00")
    expect_ada("14:00", "steady", "75,000.00", "400.00")
    expect run("rider ada").stdout.contains("\n  S2: ₦400.00, since 2027-01-04T11:00:00+01:00\n")
  })
}

test "after a recount, a later count is judged at the level that she'd have had" with scenarios {
  (counted, level, credit, owes) =
    each((29_700, "steady", "60,000.00", "300.00"), (29_000, "starter", "0.00", "1,000.00"))
  rows = two_deposits
    + ["11:00,ada,count,S2,20000", "11:30,ada,count,S1,{counted}", "12:00,ada,recount,S2,30000"]
  with_tolerances(rows, () => {
    expect run_at("11:30", "rider ada").stdout.contains("with ₦0.00 of credit")
    expect_ada("12:00", level, credit, owes)
    expect run("rider ada").stdout.contains("\n  S1: ₦{owes}, since")
  })
}

test "a pickup that was refused before a recount stays refused" with scenarios {
  rows = two_deposits
    + ["11:00,ada,count,S2,20000", "11:10,ada,pickup,P3,50000", "12:00,ada,recount,S2,30000"]
  with_tolerances(rows, () => {
    stdout = run("report").stdout
    expect stdout.contains("ada    steady  active  ₦80,000.00  ₦0.00    ₦0.00    ₦0.00")
    expect stdout.ends_with("₦10,000.00 of a ₦30,000.00 ceiling is in use\n")
  })
}

// Returns the lines in which `rider ada` lists her cash.
fn cash_at(when: Str) -> List<Text> {
  outcome = run_at(when, "rider ada")
  expect outcome.exit_code == 0
  outcome.stdout.lines().filter(line => line.starts_with("  P")).map(line => "{line.trim()}")
}

fn is_paused_at(when: Str) -> Bool { run_at(when, "rider ada").stdout.contains("\nPaused.") }

test "small change waits a week, counts toward the ceiling, and then pauses her" with scenarios {
  stdout = """
    ada, as of 2027-01-04T15:00:00+01:00
    Level starter, with ₦19,900.00 of credit
    May carry ₦30,000.00, and has 6h0m0s to hand in new cash
    Collected ₦20,000.00 = confirmed ₦0.00 + awaiting ₦19,900.00 + written off ₦0.00 + held ₦100.00
      P1: ₦100.00, held for 6h30m0s, due 2027-01-11T09:00:00+01:00
    To come from undelivered parcels: ₦0.00
    To reach steady, hand in another ₦30,100.00 on time.

    """
  with_tolerances(keeps_100, () => {
    expect run_at("15:00", "can-take ada 29900") == CommandResult { stdout: "yes\n" }
    expect run_at("15:00", "can-take ada 29901").exit_code == 1
    expect run_at("15:00", "rider ada") == CommandResult { stdout }
    expect run_at("2027-01-11 09:00", "report").stdout.contains("ada    starter  active")
    late = run_at("2027-01-11 09:00:01", "rider ada").stdout
    expect late.contains("with ₦0.00 of credit")
    expect late.contains("Paused. To resume, hand in the overdue ₦100.00.")
  })
}

test "a kobo more than the tolerance keeps its deadline" with scenarios {
  with_tolerances(holds_20000 + ["09:00,ada,deposit,S1,19899.99"], () => {
    expect cash_at("09:00") == ["P1: ₦100.01, held for 30m0s, due 2027-01-04T14:30:00+01:00"]
    expect is_paused_at("15:00")
  })
}

test "levels with no tolerance let no change wait" with scenarios {
  with_log(keeps_100, () => { expect is_paused_at("15:00") })
}

// Ada keeps ₦100 overnight, collects ₦10,000 more, and deposits this much.
fn next_day(deposited: Int) -> List<Text> {
  rows: List<Text> = [
    "08:00,ada,pickup,P2,10000",
    "08:30,ada,delivery,P2,",
    "09:00,ada,deposit,S2,{deposited}",
  ]
  keeps_100 + on_date("2027-01-05", rows)
}

test "the next day's deposit pays new cash first, and may give another week" with scenarios {
  with_tolerances(next_day(10_100), () => {
    expect cash_at("2027-01-05 09:00").is_empty()
    expect run("rider ada").stdout.contains("with ₦30,000.00 of credit")

    write_log(next_day(10_000))
    expect cash_at("2027-01-05 09:00")
      == ["P1: ₦100.00, held for 24h30m0s, due 2027-01-12T09:00:00+01:00"]

    write_log(next_day(9_950))
    expect cash_at("2027-01-05 09:00") == [
      "P2: ₦50.00, held for 30m0s, due 2027-01-05T14:30:00+01:00",
      "P1: ₦100.00, held for 24h30m0s, due 2027-01-11T09:00:00+01:00",
    ]
  })
}

test "a deposit has the tolerance that she came with, and may be of nothing" with scenarios {
  rows = two_deposits[..5] + ["10:00,ada,deposit,S2,29500", "10:30,ada,deposit,S3,0"]
  with_tolerances(rows, () => {
    expect_ada("10:00", "steady", "59,500.00", "nothing")
    expect cash_at("10:00") == ["P2: ₦500.00, held for 30m0s, due 2027-01-04T15:30:00+01:00"]
    expect cash_at("10:30") == ["P2: ₦500.00, held for 1h0m0s, due 2027-01-11T10:30:00+01:00"]
  })
}

test "overdue change doesn't wait, but change at its very deadline does" with scenarios {
  with_tolerances(holds_20000 + ["15:00,ada,deposit,S1,19950"], () => {
    expect is_paused_at("15:00")
    expect cash_at("15:00")
      == ["P1: ₦50.00, held for 6h30m0s, overdue since 2027-01-04T14:30:00+01:00"]

    write_log(holds_20000 + ["14:30,ada,deposit,S1,19950"])
    expect not is_paused_at("14:30") and not is_paused_at("23:59")
    expect_ada("23:59", "starter", "19,950.00", "nothing")
    expect cash_at("14:30") == ["P1: ₦50.00, held for 6h0m0s, due 2027-01-11T14:30:00+01:00"]
  })
}

test "change that's due at one moment is listed and paid in the order collected" with scenarios {
  rows = holds_20000 + [
    "09:00,ada,deposit,S1,19950",
    "10:00,ada,pickup,P2,40",
    "10:30,ada,delivery,P2,",
    "11:00,ada,deposit,S2,0",
    "12:00,ada,deposit,S3,60",
  ]
  with_tolerances(rows, () => {
    expect cash_at("11:00") == [
      "P1: ₦50.00, held for 2h30m0s, due 2027-01-11T11:00:00+01:00",
      "P2: ₦40.00, held for 30m0s, due 2027-01-11T11:00:00+01:00",
    ]
    expect cash_at("12:00") == ["P2: ₦30.00, held for 1h30m0s, due 2027-01-11T12:00:00+01:00"]
  })
}

test "change that's due in more than a week keeps its deadline" with scenarios {
  with_demo(() => {
    write_file(
      "levels",
      """
        level,ceiling,deadline,credit_needed,tolerance
        starter,30000,240h,0,100
        steady,80000,240h,50000,500
        trusted,200000,240h,250000,1000
        """,
    )
    write_log(keeps_100)
    expect cash_at("15:00") == ["P1: ₦100.00, held for 6h30m0s, due 2027-01-14T08:30:00+01:00"]
  })
}

test "a short count's date doesn't decide whether change waits, and nor do debts or parcels"
    with scenarios {
  rows = two_deposits + [
    "10:10,ada,pickup,P3,10000",
    "10:10,ada,pickup,P4,10000",
    "10:30,ada,delivery,P3,",
    "12:00,ada,deposit,S3,9500",
    "{each("11:00", "13:00")},ada,count,S2,20000",
  ]
  with_tolerances(rows, () => {
    expect run("rider ada").stdout.contains("Level starter")
    expect cash_at("13:00") == ["P3: ₦500.00, held for 2h30m0s, due 2027-01-11T12:00:00+01:00"]
  })
}

test "a deposit that ends a pause has the tolerance of the lower level" with scenarios {
  (left, due) = each((100, "2027-01-11T23:00"), (101, "2027-01-05T08:00"))
  rows = two_deposits + [
    "10:10,ada,pickup,P3,10000",
    "10:10,ada,pickup,P4,{left}",
    "10:30,ada,delivery,P3,",
    "20:00,ada,delivery,P4,",
    "23:00,ada,deposit,S3,10000",
  ]
  with_tolerances(rows, () => {
    expect is_paused_at("22:59") and not is_paused_at("23:00")
    expect cash_at("23:00") == ["P4: ₦{left}.00, held for 3h0m0s, due {due}:00+01:00"]
  })
}

test "a second hub's log doesn't get a paused rider a yes" with scenarios {
  stderr = "courier-trust: --events was given twice (see --help)\n"
  with_tolerances(holds_20000, () => {
    write_file("other", "at,rider,event,id,amount\n2027-01-04T08:00:00+01:00,bayo,pickup,P9,100")
    arguments = each("--events other can-take ada 1", "can-take ada 1 --events=other")
    expect run_at("15:00", arguments) == CommandResult { exit_code: 2, stderr }
  })
}

test "no option can be repeated, even with the same value" with scenarios {
  (option, value) =
    each(("--events", "events"), ("--levels", "levels"), ("--at", "2027-01-04T15:00:00+01:00"))
  again = option + each(" ", "=") + value
  command = each("report", "rider ada", "can-take ada 1")
  stderr = "courier-trust: {option} was given twice (see --help)\n"
  with_tolerances(holds_20000, () => {
    expect run_at("15:00", each("{again} {command}", "{command} {again}"))
      == CommandResult { exit_code: 2, stderr }
  })
}

// Writes a starter level, whose four columns are followed by these.
fn write_starter(headings: Str, cells: Str) {
  write_file(
    "levels",
    "level,ceiling,deadline,credit_needed,{headings}\nstarter,30000,6h,0,{cells}",
  )
}

test "a misspelled heading is named, and pauses nobody" with scenarios {
  heading = each("Tolerance", "tolerence", "tolerance (₦)", "notes")
  stderr = "courier-trust: levels: line 1: the heading '{heading}' isn't one of "
    + "level, ceiling, deadline, credit_needed, tolerance\n"
  with_tolerances(keeps_100, () => {
    write_starter(heading, "100")
    expect run_at("15:00", "can-take ada 1") == CommandResult { exit_code: 2, stderr }
    write_starter("tolerance,{heading}", "100,")
    expect run_at("15:00", "can-take ada 1") == CommandResult { exit_code: 2, stderr }
  })
}

test "tolerance may be padded or absent, and events may have extra columns" with scenarios {
  paused = "no: the rider is paused until ₦100.00 is handed in\n"
  with_demo(() => {
    write_log(keeps_100.map(row => "{row},yaba"), headings: "at,rider,event,id,amount,hub")
    expect run_at("15:00", "can-take ada 1") == CommandResult { exit_code: 1, stdout: paused }
    write_starter(each("tolerance", " tolerance\t"), "100")
    expect run_at("15:00", "can-take ada 1") == CommandResult { stdout: "yes\n" }
  })
}

test "a time past the year 9999 is in Lagos time too" with scenarios {
  rows: List<Text> = [
    "08:00,ada,pickup,P1,2000", "08:30,ada,delivery,P1,", "09:00,ada,deposit,S1,1950",
  ]
  with_tolerances(on_date("9999-12-31", rows), () => {
    expect run("rider ada").stdout.lines()[4]
      == "  P1: ₦50.00, held for 30m0s, due +010000-01-07T09:00:00+01:00"

    write_log(on_date("9999-12-31", ["18:00,ada,pickup,P1,2000", "18:30,ada,delivery,P1,"]))
    expect run("rider ada").stdout.lines()[4]
      == "  P1: ₦2,000.00, held for 0s, due +010000-01-01T00:30:00+01:00"
    expect run("--at 9999-12-31T23:00:00Z report").stdout.lines()[0]
      == "As of +010000-01-01T00:00:00+01:00"
  })
}

const mistyped_slip: List<Text> = [
  "08:00,ada,pickup,P1,2000", "08:30,ada,delivery,P1,", "09:00,ada,deposit,S1,20000",
]

test "a deposit's surplus says how much of it the hub found, if that's less" with scenarios {
  confirmed = "confirmed ₦2,000.00 + awaiting ₦0.00 + written off ₦0.00"
  (counted, books, ending) = each(
    (2_000, confirmed, ", but the hub found ₦0.00 of it"),
    (2_500, confirmed, ", but the hub found ₦500.00 of it"),
    (20_000, confirmed, ""),
    (
      1_500,
      "confirmed ₦1,500.00 + awaiting ₦0.00 + written off ₦500.00",
      ", but the hub found ₦0.00 of it\nDebt ₦500.00 on S1 from ada since 2027-01-04T10:00:00+01:00",
    ),
  )
  surplus = "Surplus ₦18,000.00 on S1 from ada at 2027-01-04T09:00:00+01:00"
  with_tolerances(mistyped_slip + ["10:00,ada,count,S1,{counted}"], () => {
    expect run_at("09:59", "report").stdout.ends_with("{surplus}\n")
    outcome = run("report")
    expect outcome.exit_code == 0
    expect outcome.stdout.ends_with(
      "Collected ₦2,000.00 = {books} + held ₦0.00\n{surplus}{ending}\n"
    )
  })
}

test "a recount changes its deposit's line, and no other with the same id" with scenarios {
  rows = mistyped_slip
    + ["10:00,ada,count,S1,1500", "10:30,ada,repayment,S1,600", "11:00,ada,recount,S1,2300"]
  with_tolerances(rows, () => {
    outcome = run("report")
    expect outcome.exit_code == 0
    expect outcome.stdout.ends_with("""
      Collected ₦2,000.00 = confirmed ₦2,000.00 + awaiting ₦0.00 + written off ₦0.00 + held ₦0.00
      Surplus ₦18,000.00 on S1 from ada at 2027-01-04T09:00:00+01:00, but the hub found ₦300.00 of it
      Surplus ₦100.00 on S1 from ada at 2027-01-04T10:30:00+01:00
      Surplus ₦500.00 on S1 from ada at 2027-01-04T11:00:00+01:00

      """)
  })
}

test "a late upload loses no other rider's cash, and doesn't pause him" with scenarios {
  rows = holds_20000 + [
    "09:10,ada,pickup,P2,25000",
    "08:00,bayo,pickup,P3,25000",
    "08:10,bayo,delivery,P3,",
    "08:20,bayo,deposit,S2,25000",
    "09:15,bayo,pickup,P2,25000",
    "10:00,bayo,delivery,P2,",
    "10:30,bayo,deposit,S3,25000",
    "11:00,bayo,pickup,P4,9000",
    "11:30,bayo,delivery,P4,",
    "09:00,ada,deposit,S1,20000",
  ]
  refused = "Refused P2 (₦25,000.00) to bayo at 2027-01-04T09:15:00+01:00: "
    + "the parcel is already with a rider"
  stdout = """
    As of 2027-01-04T18:00:00+01:00

    Rider  Level    State      Ceiling       Held  To come  Overdue
    ada    starter  active  ₦30,000.00      ₦0.00    ₦0.00    ₦0.00
    bayo   steady   active  ₦80,000.00  ₦9,000.00    ₦0.00    ₦0.00

    Collected ₦79,000.00 = confirmed ₦0.00 + awaiting ₦70,000.00 + written off ₦0.00 + held ₦9,000.00
    {refused}, but it went out

    """
  with_tolerances(rows, () => {
    expect run_at("18:00", "report") == CommandResult { stdout }
    earlier = report_at("09:30")
    expect refused_lines(earlier) == [refused]
    expect rider_rows(earlier) == [
      "ada starter active ₦30,000.00 ₦0.00 ₦25,000.00 ₦0.00",
      "bayo starter active ₦30,000.00 ₦0.00 ₦0.00 ₦0.00",
    ]
  })
}

// P3 has a second pickup, and S2 is counted short.
fn second_pickup(cells: Str, counted_at: Str) -> List<Text> {
  two_deposits + [
    "{counted_at},ada,count,S2,29000",
    "11:00,ada,pickup,P3,40000",
    "11:05,{cells}",
    "12:00,ada,delivery,P3,",
    "13:00,ada,deposit,S3,40000",
  ]
}

test "a short count's date loses no cash, though two riders picked a parcel up" with scenarios {
  hers = "Refused P3 (₦40,000.00) to ada at 2027-01-04T11:00:00+01:00"
  his = "Refused P3 (₦40,000.00) to bayo at 2027-01-04T11:05:00+01:00"
  counted_at = each("10:30", "14:00")
  refused: List<Text> = if counted_at == "10:30" {
    [
      "{hers}: the price doesn't fit: ₦1,000.00 of a ₦30,000.00 ceiling is in use, but it went out",
      "{his}: the price doesn't fit: ₦0.00 of a ₦30,000.00 ceiling is in use",
    ]
  } else {
    ["{his}: the parcel is already with a rider"]
  }

  with_tolerances(second_pickup("bayo,pickup,P3,40000", counted_at), () => {
    stdout = report_at("2027-01-05 12:00")
    expect stdout.contains("Collected ₦100,000.00 ") and not stdout.contains("Surplus")
    expect rider_rows(stdout) == ["ada starter active ₦30,000.00 ₦0.00 ₦0.00 ₦0.00"]
    expect refused_lines(stdout) == refused
  })
}

test "a rider's repeated pickup sets the price, whichever date a short count has" with scenarios {
  with_tolerances(second_pickup("ada,pickup,P3,45000", each("10:30", "14:00")), () => {
    stdout = report_at("2027-01-05 12:00")
    expect stdout.contains("Collected ₦105,000.00 ")
    expect rider_rows(stdout) == ["ada starter paused ₦30,000.00 ₦5,000.00 ₦0.00 ₦5,000.00"]
    went_out = refused_lines(stdout).filter(line => line.ends_with(", but it went out"))
    expect went_out is [line] and line.contains("T11:05:00")
  })
}

const two_pickups: List<Text> = ["08:00,ada,pickup,P1,20000", "08:10,bayo,pickup,P1,20000"]

const bayo_took_it = "Refused P1 (₦20,000.00) to bayo at 2027-01-04T08:10:00+01:00: "
  + "the parcel is already with a rider, but it went out"

test "the first delivery by a rider with a pickup is the parcel's last event" with scenarios {
  rows = two_pickups + [
    "08:50,chidi,delivery,P1,",
    "09:00,bayo,delivery,P1,",
    "09:30,ada,delivery,P1,",
    "09:40,ada,pickup,P1,20000",
  ]
  with_tolerances(rows, () => {
    outcome = run("report")
    expect outcome.exit_code == 3 and refused_lines(outcome.stdout) == [bayo_took_it]
    expect outcome.stderr == """
      courier-trust: events: line 4 was left out: the rider isn't carrying that parcel
      courier-trust: events: line 6 was left out: the rider isn't carrying that parcel
      courier-trust: events: line 7 was left out: the parcel is already with a rider, or delivered

      """
    expect rider_rows(outcome.stdout) == [
      "ada starter active ₦30,000.00 ₦0.00 ₦0.00 ₦0.00",
      "bayo starter active ₦30,000.00 ₦20,000.00 ₦0.00 ₦0.00",
    ]
  })
}

test "a customer's refusal ends every rider's pickup, and frees the parcel" with scenarios {
  rows =
    two_pickups + ["09:00,bayo,refusal,P1,", "09:30,ada,delivery,P1,", "09:40,ada,pickup,P1,20000"]
  with_tolerances(rows, () => {
    outcome = run("report")
    expect outcome.exit_code == 3 and refused_lines(outcome.stdout) == [bayo_took_it]
    expect outcome.stderr
      == "courier-trust: events: line 5 was left out: the rider isn't carrying that parcel\n"
    expect outcome.stdout.contains("Collected ₦0.00 ")
    expect rider_rows(outcome.stdout) == [
      "ada starter active ₦30,000.00 ₦0.00 ₦20,000.00 ₦0.00",
      "bayo starter active ₦30,000.00 ₦0.00 ₦0.00 ₦0.00",
    ]
  })
}

test "a repeated pickup's price counts toward the ceiling only from its delivery" with scenarios {
  rows: List<Text> = [
    "08:00,ada,pickup,P1,10000", "08:05,ada,pickup,P1,25000", "09:00,ada,delivery,P1,",
  ]
  with_tolerances(rows, () => {
    expect run_at("08:30", "can-take ada 20000") == CommandResult { stdout: "yes\n" }
    expect run_at("08:30", "can-take ada 20001") == no_room("10,000.00")
    expect run_at("09:00", "can-take ada 5000") == CommandResult { stdout: "yes\n" }
    expect run_at("09:00", "can-take ada 5001") == no_room("25,000.00")
  })
}

test "a repayment that comes before its short count is surplus, and pays nothing" with scenarios {
  rows = holds_20000
    + ["09:00,ada,deposit,S1,20000", "10:00,ada,repayment,R1,5000", "11:00,ada,count,S1,15000"]
  with_tolerances(rows, () => {
    expect report_at("11:00").ends_with("""
      Collected ₦20,000.00 = confirmed ₦15,000.00 + awaiting ₦0.00 + written off ₦5,000.00 + held ₦0.00
      Surplus ₦5,000.00 on R1 from ada at 2027-01-04T10:00:00+01:00
      Debt ₦5,000.00 on S1 from ada since 2027-01-04T11:00:00+01:00

      """)
  })
}

test "a deposit that's listed before its delivery is surplus, until that's corrected"
    with scenarios {
  pickup = "08:00,ada,pickup,P1,20000"
  deposit = "09:00,ada,deposit,S1,20000"
  delivery = "09:00,ada,delivery,P1,"
  paused = "no: the rider is paused until ₦20,000.00 is handed in\n"
  with_tolerances([pickup, deposit, delivery], () => {
    expect run_at("15:00", "can-take ada 1") == CommandResult { stdout: "yes\n" }
    expect run_at("15:01", "can-take ada 1") == CommandResult { exit_code: 1, stdout: paused }
    expect report_at("15:01")
      .ends_with("\nSurplus ₦20,000.00 on S1 from ada at 2027-01-04T09:00:00+01:00\n")

    write_log([pickup, delivery, deposit])
    corrected = report_at("15:01")
    expect rider_rows(corrected) == ["ada starter active ₦30,000.00 ₦0.00 ₦0.00 ₦0.00"]
    expect corrected.ends_with("awaiting ₦20,000.00 + written off ₦0.00 + held ₦0.00\n")
  })
}

test "a count above its slip is left out, and then a yes and a no both exit with 3" with scenarios {
  stderr = "courier-trust: events: line 5 was left out: the deposit was only ₦20,000.00\n"
  (price, answer) = each((30_000, CommandResult { stdout: "yes\n" }), (30_001, no_room("0.00")))
  with_tolerances(holds_20000 + ["09:00,ada,deposit,S1,20000", "10:00,ada,count,S1,20050"], () => {
    expect run_at("09:59", "can-take ada {price}") == answer
    expect run_at("10:00", "can-take ada {price}")
      == CommandResult { ..answer, exit_code: 3, stderr }
  })
}

test "a slip that isn't short can't be recounted, so its found part is final" with scenarios {
  with_tolerances(mistyped_slip + ["10:00,ada,count,S1,2000", "11:00,ada,recount,S1,2500"], () => {
    outcome = run_at("11:00", "report")
    expect outcome.exit_code == 3
    expect outcome.stderr
      == "courier-trust: events: line 6 was left out: the rider has no such deposit that's short\n"
    expect outcome.stdout.ends_with(
      "\nSurplus ₦18,000.00 on S1 from ada at 2027-01-04T09:00:00+01:00"
        + ", but the hub found ₦0.00 of it\n"
    )
  })
}

test "a parcel that's never reported is never late, and stays cash to come" with scenarios {
  a_year_on = "2028-01-04 08:00"
  with_tolerances(["08:00,ada,pickup,P1,30000"], () => {
    expect rider_rows(report_at(a_year_on))
      == ["ada starter active ₦30,000.00 ₦0.00 ₦30,000.00 ₦0.00"]
    expect run_at(a_year_on, "can-take ada 0") == CommandResult { stdout: "yes\n" }
    expect run_at(a_year_on, "can-take ada 1") == no_room("30,000.00")
  })
}

test "a rider who resumes and then misses the next deadline loses a second level" with scenarios {
  rows: List<Text> = [
    "08:00,ada,pickup,P1,250000",
    "08:30,ada,delivery,P1,",
    "09:00,ada,deposit,S1,250000",
    "09:10,ada,pickup,P2,1000",
    "09:10,ada,pickup,P3,2000",
    "10:00,ada,delivery,P2,",
    "12:00,ada,delivery,P3,",
    "2027-01-05 11:00,ada,deposit,S2,1000",
  ]
  paused = "Paused. To resume, hand in the overdue"
  (time_of_day, standing, advice) = each(
    (
      "10:30",
      "steady, with ₦50,000.00",
      "{paused} ₦1,000.00.\nTo restore trusted, hand in another ₦200,000.00 on time.\n",
    ),
    (
      "11:00",
      "steady, with ₦50,000.00",
      "To restore trusted, hand in another ₦200,000.00 on time.\n",
    ),
    (
      "12:01",
      "starter, with ₦0.00",
      "{paused} ₦2,000.00.\nTo restore steady, hand in another ₦50,000.00 on time.\n"
        + "To restore trusted, hand in another ₦250,000.00 on time.\n",
    ),
  )
  with_tolerances(rows, () => {
    outcome = run_at("2027-01-05 {time_of_day}", "rider ada")
    expect outcome.exit_code == 0 and outcome.stdout.lines()[1] == "Level {standing} of credit"
    expect outcome.stdout.ends_with("undelivered parcels: ₦0.00\n{advice}")
  })
}
