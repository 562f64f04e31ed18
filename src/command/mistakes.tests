// Lines of the log that are wrong, or that contradict the others.
import server/scenarios { CommandResult, write_file }
import /src/main {
  demo_events, expect_ada, holds_20000, no_room, random_lines, run, run_at, two_deposits, with_demo,
  with_tolerances, write_log,
}

const owes_400: List<Text> =
  two_deposits + ["11:00,ada,count,S2,29500", "11:30,ada,repayment,R1,100"]

test "a repeated line is named, and left out of the answer" with scenarios {
  with_demo(() => {
    stdout = run("report").stdout
    write_file("events", concat([
      demo_events,
      "2027-01-04T10:00:00+01:00,ada,deposit,yaba-1,28000",
    ]))
    stderr = "courier-trust: events: line 26 was left out: that deposit slip was used before\n"
    expect run("report") == CommandResult { exit_code: 3, stdout, stderr }
  })
}

test "deleting the lines that were left out changes no answer" (seed: u64) with scenarios {
  lines = random_lines(seed)
  with_demo(() => {
    write_file("events", lines.join("\n"))
    outcome = run("report")

    var kept = List<Text>()
    for index, line in lines {
      if not outcome.stderr.contains("line {index + 1} was left out") { kept.push(line) }
    }

    write_file("events", kept.join("\n"))
    expect run("report") == CommandResult { stdout: outcome.stdout }
  })
}

test "an empty deposit under a misspelled name makes no new rider" with scenarios {
  with_demo(() => {
    write_file("events", concat([demo_events, "2027-01-05T08:30:00+01:00,Bayo,deposit,ikeja-4,0"]))
    outcome = run("can-take Bayo 100")
    expect outcome.stdout == "yes, as a new rider\n" and outcome.exit_code == 3
  })
}

test "a count above its slip is left out, and then a yes and a no both exit with 3" with scenarios {
  stderr = "courier-trust: events: line 5 was left out: the deposit was only ₦20,000.00\n"
  (price, answer) = each((30_000, CommandResult { stdout: "yes\n" }), (30_001, no_room("0.00")))
  with_tolerances(holds_20000 + ["09:00,ada,deposit,S1,20000", "10:00,ada,count,S1,20050"], () => {
    expect run_at("09:59", "can-take ada {price}") == answer
    expect run_at("10:00", "can-take ada {price}")
      == CommandResult { ..answer, exit_code: 3, stderr }
  })
}

test "a mistaken repayment, recount or waiver is left out, and changes nothing" with scenarios {
  (cells, reason) = each(
    ("ada,repayment,R1,100", "that receipt was used before"),
    ("ada,recount,S2,29500", "the hub had already found ₦29,500.00"),
    ("ada,recount,S2,30001", "the deposit was only ₦30,000.00"),
    ("ada,recount,S1,30000", "the rider has no such deposit that's short"),
    ("ada,waiver,S1,", "the rider owes nothing on that slip"),
    ("bayo,repayment,R2,100", "the rider hasn't taken a parcel yet"),
    ("bayo,waiver,S2,", "the rider owes nothing on that slip"),
  )
  with_tolerances(owes_400, () => {
    expect_ada("12:00", "steady", "60,000.00", "400.00")
    stdout = run("report").stdout
    write_log(owes_400 + ["12:00,{cells}"])
    stderr = "courier-trust: events: line 10 was left out: {reason}\n"
    expect run("report") == CommandResult { exit_code: 3, stdout, stderr }
  })
}

test "a waiver has no amount, and a repayment or a recount needs one" with scenarios {
  (cells, reason) = each(
    ("waiver,S2,400", "a waiver can't have an amount"),
    ("repayment,R2,", "a repayment needs an amount"),
    ("recount,S2,", "a recount needs an amount"),
  )
  with_tolerances(owes_400 + ["12:00,ada,{cells}"], () => {
    stderr = "courier-trust: events: line 10: {reason}\n"
    expect run("report") == CommandResult { exit_code: 2, stderr }
  })
}
