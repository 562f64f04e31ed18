// The command that drives the library. It reads two CSV files, replays them and prints an answer.
import cli
import io
import system
import time
import ./money { Amount }
import ./replay { Rejected, Replay }
import ./report
import ./sheets { EventLog }

// Replays riders' cash collections and hand-ins, to say how much each may carry.
data Options {
  levels: cli.File,     // the trust levels, as CSV
  events: cli.File,     // what the riders and hubs did, as CSV
  at: time.Timestamp?,  // answer as of this time, and not the latest event's or the present
  command: Command,
}

type Command =
  | report  // list every rider, the company's cash, refused pickups, surplus and debts
  | rider(name: Name)  // show a rider's cash and debts, and what would restore a lost level
  | can_take(name: Name, price: Amount)  // say whether a rider can take another parcel

// A rider's name, read as a cell of the log is. Otherwise a stray space would make a new rider.
type Name { trimmed: Text }

Name is Shown {
  fn text(self) -> Text { @trimmed }
}

Name is FromText {
  misfit = "can't be blank"

  fn read(text: Str) -> Name? {
    trimmed = sheets.trim_cell(text)
    if trimmed.is_empty() { none } else { Name { trimmed } }
  }
}

Options is cli.Cli { at as "--at TIME", command as "COMMAND" }

const exit_no: u8 = 1
const exit_bad_input: u8 = 2
const exit_log_has_mistakes: u8 = 3

fn complain(message: Str) { Log.line("courier-trust: {system.unquoted_line(message)}") }

// Returns the time of the latest event that isn't a mistake, or the present if there's none. A
// parcel is handed over in the present, so can-take never answers for an earlier time.
fn default_time(command: Command, log: EventLog, mistakes: [Rejected], now: Moment) -> Moment {
  left_out = Set.of(mistakes.map(mistake => Int(mistake.index)))
  var latest: Moment? = if command is :can_take(_, _) { now } else { none }
  for index, event in log.events {
    if not left_out.has(index) { latest = max(event.at, latest else event.at) }
  }

  latest else now
}

// Returns the exit code.
fn answer(command: Command, replay: Replay, log: EventLog) -> u8 {
  match command {
    :report => Console.print(report.company(replay, log.events))
    :rider(Name { trimmed: name }) => {
      status = replay.status(name) else {
        complain("{name} hasn't taken a parcel yet")
        return exit_no
      }

      Console.print(report.rider(name, status, replay.until))
    }
    :can_take(Name { trimmed: name }, price) => {
      if replay.denial(name, price) is some(denial) {
        Console.print("no: {denial}")
        return exit_no
      }

      // This shows up a misspelled name, which would otherwise get a paused rider a yes.
      Console.print(if replay.ledger.riders.has(name) { "yes" } else { "yes, as a new rider" })
    }
  }

  0
}

fn main() -> u8 {
  options = cli.read<Options>("courier-trust", reject_repeats: true) catch e {
    return cli.report(e)
  }

  policy = sheets.read_policy(io.read_text(options.levels.path())) catch e {
    complain("levels: {e}")
    return exit_bad_input
  }

  log = sheets.read_events(io.read_text(options.events.path())) catch e {
    complain("events: {e}")
    return exit_bad_input
  }

  now = Clock.now()
  until = options.at.map(at => at.moment()) else default_time(options.command, log, [], now)
  var replay = Replay.of(policy, log.events, until)

  // A denied pickup is an ordinary answer, and not a mistake.
  mistakes = replay.rejected.filter(rejected => rejected.reason is not :denied(_))
  for mistake in mistakes {
    complain("events: line {log.lines[mistake.index]} was left out: {mistake.reason}")
  }

  // A line that's left out mustn't set the time, or a wrong year on it would make everyone late.
  if options.at is none {
    latest = default_time(options.command, log, mistakes, now)
    if latest != until { replay = Replay.of(policy, log.events, latest) }
  }

  exit_code = answer(options.command, replay, log)
  if mistakes.is_empty() { exit_code } else { exit_log_has_mistakes }
}
