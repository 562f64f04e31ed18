// How the command reads its options, its files and riders' names.
import server/scenarios { CommandResult, run_command, write_file }
import /src/main {
  demo_events, holds_20000, keeps_100, run, run_at, with_demo, with_tolerances, write_log,
  write_tolerances,
}

// Writes a starter level, whose four columns are followed by these.
fn write_starter(headings: Str, cells: Str) {
  write_file(
    "levels",
    "level,ceiling,deadline,credit_needed,{headings}\nstarter,30000,6h,0,{cells}",
  )
}

test "a second hub's log doesn't get a paused rider a yes" with scenarios {
  stderr = "courier-trust: --events was given twice (see --help)\n"
  with_tolerances(holds_20000, () => {
    write_file("other", "at,rider,event,id,amount\n2027-01-04T08:00:00+01:00,bayo,pickup,P9,100")
    arguments = each("--events other can-take ada 1", "can-take ada 1 --events=other")
    expect run_at("15:00", arguments) == CommandResult { exit_code: 2, stderr }
  })
}

test "no option can be repeated, even with the same value" with scenarios {
  (option, value) =
    each(("--events", "events"), ("--levels", "levels"), ("--at", "2027-01-04T15:00:00+01:00"))
  again = option + each(" ", "=") + value
  command = each("report", "rider ada", "can-take ada 1")
  stderr = "courier-trust: {option} was given twice (see --help)\n"
  with_tolerances(holds_20000, () => {
    expect run_at("15:00", each("{again} {command}", "{command} {again}"))
      == CommandResult { exit_code: 2, stderr }
  })
}

test "input that can't be read gets no answer" with scenarios {
  with_demo(() => {
    expect run_command("--levels x --events events report") == CommandResult {
      exit_code: 2,
      stderr: "courier-trust: levels: \"x\": no such file or folder\n",
    }

    write_file("events", "at,rider,event,id,amount\n2027-01-04T10:00:00Z,ada,deposit,s,\n")
    expect run("report") == CommandResult {
      exit_code: 2,
      stderr: "courier-trust: events: line 2: a deposit needs an amount\n",
    }
  })
}

test "a damaged log is answered or turned down, and never crashes" (position: u16, new_byte: u8?)
    with scenarios {
  var damaged = copy demo_events
  index = Int(position) % damaged.size
  if new_byte is some(byte) { damaged[index] = byte } else { damaged.truncate(index) }
  with_demo(() => {
    write_file("events", damaged)
    outcome = run("report")
    expect outcome.exit_code is 0 | 2 | 3
    expect outcome.stdout.is_empty() == (outcome.exit_code == 2)
    expect outcome.stderr.is_empty() == (outcome.exit_code == 0)
  })
}

test "a blank tolerance can't follow a higher one" with scenarios {
  stderr = "courier-trust: levels: steady has a lower tolerance than a level before it\n"
  with_demo(() => {
    write_tolerances(steady: "")
    expect run("report") == CommandResult { exit_code: 2, stderr }
  })
}

test "a misspelled heading is named, and pauses nobody" with scenarios {
  heading = each("Tolerance", "tolerence", "tolerance (₦)", "notes")
  stderr = "courier-trust: levels: line 1: the heading '{heading}' isn't one of "
    + "level, ceiling, deadline, credit_needed, tolerance\n"
  with_tolerances(keeps_100, () => {
    write_starter(heading, "100")
    expect run_at("15:00", "can-take ada 1") == CommandResult { exit_code: 2, stderr }
    write_starter("tolerance,{heading}", "100,")
    expect run_at("15:00", "can-take ada 1") == CommandResult { exit_code: 2, stderr }
  })
}

test "tolerance may be padded or absent, and events may have extra columns" with scenarios {
  paused = "no: the rider is paused until ₦100.00 is handed in\n"
  with_demo(() => {
    write_log(keeps_100.map(row => "{row},yaba"), headings: "at,rider,event,id,amount,hub")
    expect run_at("15:00", "can-take ada 1") == CommandResult { exit_code: 1, stdout: paused }
    write_starter(each("tolerance", " tolerance\t"), "100")
    expect run_at("15:00", "can-take ada 1") == CommandResult { stdout: "yes\n" }
  })
}

test "a space after a paused rider's name doesn't get them a parcel" with scenarios {
  paused = "no: the rider is paused until ₦18,500.00 is handed in\n"
  with_demo(() => {
    expect run("can-take 'bayo ' 1") == CommandResult { exit_code: 1, stdout: paused }
  })
}

test "the command reads a name just as the log does" with scenarios {
  name = each("", " ", "\t", "\u{a0}") + each("", "ada", "Ada O") + each("", "  ", "\t")
  with_demo(() => {
    write_file("events", "at,rider,event,id,amount\n")
    stranger = run("can-take '{name}' 1")

    write_file("events", "at,rider,event,id,amount\n2027-01-04T08:00:00Z,{name},pickup,a,30000")
    if run("report").exit_code == 2 {
      expect stranger.exit_code == 2
    } else {
      expect stranger.exit_code == 0 and run("can-take '{name}' 1").exit_code == 1
      expect run("rider '{name}'").stdout.contains("undelivered parcels: ₦30,000.00")
    }
  })
}
