// Reads the company's levels and events from CSV.
import csv
import time
import ./events { Action, Event }
import ./money { Amount }
import ./policy { Level, Policy }

data LevelRow {
  level: Text,
  ceiling: Amount,
  deadline: Text,
  credit_needed: Amount,
  tolerance: Amount?,
}

LevelRow is csv.Csv

type Kind = pickup | delivery | refusal | deposit | count | repayment | waiver | recount
data EventRow { at: time.Timestamp, rider: Text, event: Kind, id: Text, amount: Amount? }
EventRow is csv.Csv

pub data BadRow { line: Int, reason: Text }

pub BadRow is Shown {
  fn text(self) -> Text { "line {@line}: {@reason}" }
}

// Drops just what the CSV reader's `trim_cells` does.
pub fn trim_cell(cell: Str) -> Text { cell.trim_chars(ascii_set(" \t")) }

// `tolerance` may be absent, so if other columns were ignored, a misspelling would set it to 0.
fn check_level_headings(text: Str) {
  // A named reader would refuse a repeated heading without saying which.
  var reader = csv.reader(text, ',')
  if not reader.next() { return }

  line = reader.line
  known = csv.column_names<LevelRow>()
  headings = reader.row.map(cell => trim_cell(cell))
  for index, heading in headings {
    if heading.is_empty() {
      fail BadRow { line, reason: "column {index + 1} has a blank heading" }
    }

    if not known.has(heading) {
      fail BadRow { line, reason: "the heading '{heading}' isn't one of {known.join(", ")}" }
    }

    if headings[..index].has(heading) {
      fail BadRow { line, reason: "the heading '{heading}' appears twice" }
    }
  }
}

pub fn read_policy(text: Str) -> Policy {
  check_level_headings(text)
  var reader = csv.named_reader(text, ','), levels = List<Level>()
  while reader.next() {
    line = reader.line
    row = reader.decode<LevelRow>(csv.RecordOptions {
      allow_missing: ["tolerance"],
      trim_cells: true,
    })

    if row.level.is_empty() { fail BadRow { line, reason: "a level needs a name" } }
    deadline = time.parse_duration(row.deadline)
      else fail BadRow { line, reason: "a deadline is a length of time, such as 90m or 24h" }
    if deadline <= 0s {
      fail BadRow { line, reason: "a deadline has to be more than zero" }
    }

    levels.push(Level {
      name: row.level,
      ceiling: row.ceiling,
      deadline,
      credit_needed: row.credit_needed,
      tolerance: row.tolerance else 0,
    })
  }

  Policy.new(levels)
}

// `lines` has the line on which each of the events starts.
pub data EventLog { events: List<Event> = [], lines: List<Int> = [] }

pub fn read_events(text: Str) -> EventLog {
  var reader = csv.named_reader(text, ','), log = EventLog {}

  // A failed export mustn't pass for a log with no events, in which nobody owes anything.
  for column in ["at", "rider", "event", "id", "amount"] {
    if not reader.names.any(name => name.trim() == column) {
      fail BadRow { line: reader.line, reason: "the header has no column named '{column}'" }
    }
  }

  while reader.next() {
    line = reader.line
    row = reader.decode<EventRow>(csv.RecordOptions { trim_cells: true })
    if row.rider.is_empty() or row.id.is_empty() {
      fail BadRow { line, reason: "an event needs a rider and an id" }
    }

    log.events.push(Event { at: row.at.moment(), rider: row.rider, action: row.action(line) })
    log.lines.push(line)
  }

  log
}

fn EventRow.action(self, line: Int) -> Action {
  match (@event, @amount) {
    (:pickup, some(price)) => :pickup(@id, price)
    (:delivery, none) => :delivery(@id)
    (:refusal, none) => :refusal(@id)
    (:deposit, some(amount)) => :deposit(@id, amount)
    (:count, some(counted)) => :count(@id, counted)
    (:repayment, some(amount)) => :repayment(@id, amount)
    (:waiver, none) => :waiver(@id)
    (:recount, some(total)) => :recount(@id, total)
    (_, none) => fail BadRow { line, reason: "a {@event.name} needs an amount" }
    // Ignoring it could pass off a part payment as the full price.
    (_, some(_)) => fail BadRow { line, reason: "a {@event.name} can't have an amount" }
  }
}
