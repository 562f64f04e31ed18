// The command's answers, as text for people.
import printf
import time
import unicode { Align }
import ./books { Books }
import ./events { Event }
import ./money { show }
import ./replay { Replay }
import ./status { Status }

// Lagos is an hour ahead of UTC all year.
const lagos_offset_minutes = 60

// The calendar repeats after this long.
const four_centuries = 146_097 * 24h

fn lagos_time(moment: Moment) -> Text {
  // A Timestamp ends with the year 9999, so a later time is printed from a year that's just like
  // it.
  var earlier = moment, years_back = 0
  while (earlier + lagos_offset_minutes * 1m).ms() > time.max_millis {
    earlier -= four_centuries
    years_back += 400
  }

  text = time.Timestamp.of(earlier).format_with_offset(lagos_offset_minutes)
  if years_back == 0 { return text }
  year = text[..4].to_int() else panic("a timestamp starts with its year")
  "+{(year + years_back).zero_pad(6)}{text[4..]}"
}

// Names and ids come from the log, so they mustn't be able to control a terminal.
fn page(lines: [Text]) -> Text {
  lines.map(line => printf.replace_control_chars(line)).join("\n")
}

fn books_line(books: Books) -> Text {
  "Collected {show(books.collected)} = confirmed {show(books.confirmed)}"
    + " + awaiting {show(books.awaiting)} + written off {show(books.written_off)}"
    + " + held {show(books.held)}"
}

pub fn company(replay: Replay, log: [Event]) -> Text {
  var rows: List<List<Text>> = [
    ["Rider", "Level", "State", "Ceiling", "Held", "To come", "Overdue"],
  ]
  var debt_lines = List<Text>()
  for name in replay.ledger.rider_names().sorted() {
    status = replay.status(name) else panic("the name came from the ledger")
    rows.push([
      name,
      status.level,
      if status.is_paused { "paused" } else { "active" },
      show(status.ceiling),
      show(status.books.held),
      show(status.to_come),
      show(status.overdue),
    ])
    for debt in status.debts {
      debt_lines.push(
        "Debt {show(debt.amount)} on {debt.slip} from {name} since {lagos_time(debt.since)}"
      )
    }
  }

  var footer: List<Text> = ["", books_line(replay.ledger.books())]
  for rejected in replay.rejected {
    event = log[rejected.index]
    if rejected.reason is :denied(denial) and event.action is :pickup(parcel, price) {
      outcome = if replay.went_out.has(rejected.index) { ", but it went out" } else { "" }
      footer.push(
        "Refused {parcel} ({show(price)}) to {event.rider} at {lagos_time(event.at)}"
          + ": {denial}{outcome}"
      )
    }
  }

  for surplus in replay.ledger.surpluses {
    outcome = if surplus.found is some(found) and found < surplus.amount {
      ", but the hub found {show(found)} of it"
    } else {
      ""
    }

    footer.push(
      "Surplus {show(surplus.amount)} on {surplus.slip} from {surplus.rider}"
        + " at {lagos_time(surplus.at)}{outcome}"
    )
  }

  footer.append(debt_lines)
  alignments: List<Align> = [:left, :left, :left, :right, :right, :right, :right]
  "As of {lagos_time(replay.until)}\n\n" + unicode.format_table(rows, alignments) + page(footer)
}

pub fn rider(name: Str, status: Status, now: Moment) -> Text {
  var lines: List<Text> = [
    "{name}, as of {lagos_time(now)}",
    "Level {status.level}, with {show(status.credit)} of credit",
    "May carry {show(status.ceiling)}, and has {time.format_duration(status.deadline)} to hand in new cash",
    books_line(status.books),
  ]
  for cash in status.collections {
    age = time.format_duration(cash.age(now))
    state = if cash.is_overdue(now) { "overdue since" } else { "due" }
    lines.push(
      "  {cash.parcel}: {show(cash.amount)}, held for {age}, {state} {lagos_time(cash.due)}"
    )
  }

  lines.push("To come from undelivered parcels: {show(status.to_come)}")
  if status.owed > 0 {
    lines.push("Owes {show(status.owed)}, which counts toward the ceiling")
  }

  for debt in status.debts {
    lines.push("  {debt.slip}: {show(debt.amount)}, since {lagos_time(debt.since)}")
  }

  page(lines + advice(status))
}

fn advice(status: Status) -> List<Text> {
  var lines = List<Text>()
  if status.is_paused {
    lines.push("Paused. To resume, hand in the overdue {show(status.overdue)}.")
  }

  for lost in status.lost_levels {
    lines.push("To restore {lost.name}, hand in another {show(lost.cash_needed)} on time.")
  }

  if status.lost_levels.is_empty() and status.next_level is some(next) {
    lines.push("To reach {next.name}, hand in another {show(next.cash_needed)} on time.")
  }

  lines
}
