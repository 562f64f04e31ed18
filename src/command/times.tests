// The time that the command answers for, and how it prints times.
import random
import time
import server/scenarios { CommandResult, move_clock, write_file }
import /src/main {
  demo_events, holds_9950, no_room, on_date, random_lines, run, run_at, with_demo, with_log,
  with_tolerances, write_log,
}

test "--at goes back to either side of a deadline" with scenarios {
  with_demo(() => {
    expect run_at("2027-01-05 03:00", "report").stdout.contains("bayo   steady   active")
    expect run_at("2027-01-05 03:00:01", "report").stdout.contains("bayo   starter  paused")
  })
}

test "a line that's left out doesn't move the time of the answer" with scenarios {
  with_demo(() => {
    log = concat([demo_events, "2027-01-05T09:00:00+01:00,ada,delivery,P8,\n"])
    write_file("events", log)
    stdout = run("report").stdout
    expect stdout.contains("ada    steady   active")

    write_file("events", concat([log, "2072-01-04T18:00:00+01:00,bayo,count,ikeja-1,30000"]))
    stderr = "courier-trust: events: line 27 was left out: "
      + "the rider has no such deposit awaiting a count\n"
    expect run("report") == CommandResult { exit_code: 3, stdout, stderr }
  })
}

// The simulated clock starts on 2027-03-01.
test "can-take says no once a deadline has passed, though the log ends before it" with scenarios {
  paused = "no: the rider is paused until ₦9,950.00 is handed in\n"
  with_log(holds_9950, () => {
    expect run("can-take ada 1000") == CommandResult { exit_code: 1, stdout: paused }
    expect run_at("09:00", "can-take ada 1000") == CommandResult { stdout: "yes\n" }
    expect run("rider ada").stdout.starts_with("ada, as of 2027-01-04T09:00:00+01:00\n")
  })
}

test "can-take counts the lines that are dated after the present" with scenarios {
  with_log(on_date("2099-01-04", holds_9950), () => {
    expect run("can-take ada 20050") == CommandResult { stdout: "yes\n" }
    expect run("can-take ada 20051") == no_room("9,950.00")
  })
}

test "can-take is as of now, or of a later line that isn't a mistake" (seed: u64) with scenarios {
  // The present may be before or after the log's end, and so may this delivery's deadline.
  var rng = random.new(seed +% 1)
  present = "2027-01-0{4 + rng.below(2)}T{rng.below(24).zero_pad(2)}:30:00Z"
  lines = random_lines(seed) + ["2027-01-04T{rng.below(24).zero_pad(2)}:00:00Z,r0,delivery,0,"]
  with_demo(() => {
    move_clock((time.parse(present) else panic("that's a time")) - Clock.now())
    write_file("events", lines.join("\n"))
    mistakes = run("report").stderr

    var at = copy present
    for index in 1..lines.size {
      if not mistakes.contains("line {index + 1} was left out") {
        at = max(at, lines[index].cut(',').0)
      }
    }

    for question in ["can-take r0 10000", "can-take r1 10000"] {
      outcome = run(question)
      expect outcome.stdout == run("--at {at} {question}").stdout and outcome.stderr == mistakes
    }
  })
}

test "a time past the year 9999 is in Lagos time too" with scenarios {
  rows: List<Text> = [
    "08:00,ada,pickup,P1,2000", "08:30,ada,delivery,P1,", "09:00,ada,deposit,S1,1950",
  ]
  with_tolerances(on_date("9999-12-31", rows), () => {
    expect run("rider ada").stdout.lines()[4]
      == "  P1: ₦50.00, held for 30m0s, due +010000-01-07T09:00:00+01:00"

    write_log(on_date("9999-12-31", ["18:00,ada,pickup,P1,2000", "18:30,ada,delivery,P1,"]))
    expect run("rider ada").stdout.lines()[4]
      == "  P1: ₦2,000.00, held for 0s, due +010000-01-01T00:30:00+01:00"
    expect run("--at 9999-12-31T23:00:00Z report").stdout.lines()[0]
      == "As of +010000-01-01T00:00:00+01:00"
  })
}
