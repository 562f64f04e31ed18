// What the command's tests share. They're in command/, in a file for each subject, and they run the
// real main on a simulated machine.
import random
import server/scenarios { CommandResult, run_command, write_file }

const demo_levels: [u8] = embed "../demo/levels.csv"
pub const demo_events: [u8] = embed "../demo/events.csv"

// Setting the scene.

pub fn with_demo(scene: fn()) {
  scenarios.run(main, autostart: false, () => {
    write_file("levels", demo_levels)
    write_file("events", demo_events)
    scene()
  })
}

// Runs the scene with the demo's levels and these rows.
pub fn with_log(rows: [Text], scene: fn()) {
  with_demo(() => {
    write_log(rows)
    scene()
  })
}

// Does the same, but the levels have tolerances.
pub fn with_tolerances(rows: [Text], scene: fn()) {
  with_log(rows, () => {
    write_tolerances()
    scene()
  })
}

// Writes the demo's levels, with a column of tolerances.
pub fn write_tolerances(steady: Str = "500") {
  write_file(
    "levels",
    """
      level,ceiling,deadline,credit_needed,tolerance
      starter,30000,6h,0,100
      steady,80000,12h,50000,{steady}
      trusted,200000,24h,250000,1000
      """,
  )
}

// Each row starts with a time that `in_lagos` can read.
pub fn write_log(rows: [Text], headings: Str = "at,rider,event,id,amount") {
  lines = rows.map(row => {
    (when, some(cells)) = row.cut(',') else panic("a row has several cells")
    "{in_lagos(when)},{cells}"
  })

  write_file("events", "{headings}\n" + lines.join("\n"))
}

// Spells out a time such as "08:00" or "2027-01-05 03:00:01". The usual date is 2027-01-04.
fn in_lagos(when: Str) -> Text {
  (date, clock) = match when.cut(' ') {
    (day, some(time_of_day)) => (day, time_of_day)
    (time_of_day, none) => ("2027-01-04", time_of_day)
  }

  seconds = if clock.count(":") == 1 { ":00" } else { "" }
  "{date}T{clock}{seconds}+01:00"
}

pub fn on_date(date: Str, rows: [Text]) -> List<Text> { rows.map(row => "{date} {row}") }

// Logs that tests start from.

pub const holds_9950: List<Text> = ["08:00,ada,pickup,P1,9950", "09:00,ada,delivery,P1,"]
pub const holds_20000: List<Text> = ["08:00,ada,pickup,P1,20000", "08:30,ada,delivery,P1,"]
pub const keeps_100: List<Text> = holds_20000 + ["09:00,ada,deposit,S1,19900"]

// This leaves ada steady, with ₦60,000 of credit.
pub const two_deposits: List<Text> = [
  "08:00,ada,pickup,P1,30000",
  "08:30,ada,delivery,P1,",
  "09:00,ada,deposit,S1,30000",
  "09:10,ada,pickup,P2,30000",
  "09:30,ada,delivery,P2,",
  "10:00,ada,deposit,S2,30000",
]

// Starts with a good pickup. The rest are in no order, and many contradict the others.
pub fn random_lines(seed: u64) -> List<Text> {
  var rng = random.new(seed)
  var lines: List<Text> = ["at,rider,event,id,amount", "2027-01-04T00:00:00Z,r0,pickup,0,10000"]
  for _ in 0..rng.below(30) {
    at = "2027-01-04T{rng.below(24).zero_pad(2)}:00:00Z"
    kind = ["pickup", "delivery", "refusal", "deposit", "count"][rng.below(5)]
    amount = if kind is "delivery" | "refusal" { "" } else { "{rng.below(4) * 10_000}" }
    lines.push("{at},r{rng.below(2)},{kind},{rng.below(4)},{amount}")
  }

  lines
}

// Running the command, and reading its answers.

pub fn run(arguments: Str) -> CommandResult {
  run_command("--levels levels --events events {arguments}")
}

pub fn run_at(when: Str, arguments: Str) -> CommandResult {
  run("--at {in_lagos(when)} {arguments}")
}

pub fn expect_ada(when: Str, level: Str, credit: Str, owes: Str) {
  outcome = run_at(when, "rider ada")
  expect outcome.exit_code == 0
  expect outcome.stdout.lines()[1] == "Level {level}, with ₦{credit} of credit"
  expect outcome.stdout.lines().filter(line => line.starts_with("Owes")).join("")
    == if owes == "nothing" { "" } else { "Owes ₦{owes}, which counts toward the ceiling" }
}

// Returns the report on a log that has no mistakes.
pub fn report_at(when: Str) -> Text {
  outcome = run_at(when, "report")
  expect outcome.exit_code == 0
  outcome.stdout
}

// Returns the riders' rows of a report, with one space between their cells.
pub fn rider_rows(stdout: Str) -> List<Text> {
  stdout.split_text("\n\n").list()[1].lines()[1..].map(row => row.words().list().join(" "))
}

pub fn refused_lines(stdout: Str) -> List<Text> {
  stdout.lines().filter(line => line.starts_with("Refused")).map(line => "{line}")
}

// What can-take answers when a starter's ceiling has too little room.
pub fn no_room(in_use: Str) -> CommandResult {
  stdout = "no: the price doesn't fit: ₦{in_use} of a ₦30,000.00 ceiling is in use\n"
  CommandResult { exit_code: 1, stdout }
}
