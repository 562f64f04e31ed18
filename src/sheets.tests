import random
import ./fixtures { hour, three_levels }

const levels_header = "level,ceiling,deadline,credit_needed\n"
const events_header = "at,rider,event,id,amount\n"

test "levels are read, with spaces around cells" {
  rows = "new,100,4h,0\nsteady, 200.00, 480m, 100\r\ntrusted,400,1d,300"
  expect read_policy(levels_header + rows).levels == three_levels()
}

test "a level needs a name and a deadline" {
  row = each(",100,4h,0", "new,100,soon,0", "new,100,4,0", "new,100,0s,0", "new,100,-1h,0")
  expect read_policy(levels_header + row) fails BadRow { line: 2, .. }
}

test "a tolerance is an amount, and a blank one is 0" {
  header = "level,ceiling,deadline,credit_needed, tolerance\n"
  policy = read_policy(header + "new,100,4h,0, \nsteady,200,8h,100, 2.50")
  expect policy.levels.map(level => level.tolerance) == [0, 2.5]
  expect read_policy(header + "new,100,4h,0," + each("-1", "0.001", "5%")) fails csv.RecordError {
    line: 2,
    ..,
  }
}

test "a blank or repeated heading is named, even if no level follows" {
  (headings, reason) = each(
    ("", "column 5 has a blank heading"),
    ("tolerance, ", "column 6 has a blank heading"),
    ("tolerance,tolerance", "the heading 'tolerance' appears twice"),
    (" level", "the heading 'level' appears twice"),
  )
  text = "level,ceiling,deadline,credit_needed,{headings}\n"
  var complaint = ""
  _ = read_policy(text) catch e { complaint = "{e}" }
  expect complaint == "line 1: {reason}"
}

test "a byte order mark or a blank line may come before the headings" {
  text = each("\u{feff}", "\n") + levels_header + "new,100,4h,0"
  expect read_policy(text).levels == three_levels()[..1]
}

// Reads one level from its headings and cells, or returns none if it's refused.
fn level_from(columns: [(Text, Text)]) -> Level? {
  header = columns.map(((heading, _)) => "\"{heading}\"").join(",")
  row = columns.map(((_, cell)) => cell).join(",")
  policy = read_policy("{header}\n{row}") catch _ { return none }
  policy.levels[0]
}

test "if levels are accepted, every one of their columns matters" (seed: u64) {
  var rng = random.new(seed)
  var columns: List<(Text, Text)> = [
    ("level", "new"),
    ("ceiling", "100"),
    ("deadline", "4h"),
    ("credit_needed", "0"),
  ]
  for _ in 0..rng.below(3) {
    name = ["tolerance", "tolerance", "Tolerance", "toleranc", "ceiling", ""][rng.below(6)]
    padding = ["", " ", "\t", "\n", "\u{a0}"][rng.below(5)]
    columns.push((if rng.below(2) == 0 { name + padding } else { padding + name }, "5"))
  }

  rng.shuffle(edit columns)
  level = level_from(columns) else return
  for index in 0..columns.size {
    var changed = copy columns
    changed[index].1 = "1" + columns[index].1
    expect level_from(changed) != level
  }
}

test "each kind of event is read, with its line" {
  log = read_events(
    events_header + """
      1970-01-01T02:00:00+01:00,ada,pickup,a,10.50

      1970-01-01T01:00:00Z,ada,delivery,a,
      1970-01-01T01:00:00Z,ada,refusal,b,
      1970-01-01T01:00:00Z,ada,deposit,s,10
      1970-01-01T01:00:00Z,ada,count,s,0
      """
  )
  expect log.lines == [2, 4, 5, 6, 7]
  expect log.events.all(event => event.at == hour(1) and event.rider == "ada")
  expect log.events.map(event => event.action)
    == [:pickup("a", 10.5), :delivery("a"), :refusal("b"), :deposit("s", 10), :count("s", 0)]
}

test "an amount is never rounded, negative or too large" {
  amount = each("-1", "0.001", "ten", "100000000000000000")
  expect read_events(
    "{events_header}2027-01-04T08:00:00Z,ada,pickup,a,{amount}"
  ) fails csv.RecordError { line: 2, column: "amount", .. }
}

test "a time has to give its offset" {
  expect read_events("{events_header}2027-01-04T08:00:00,ada,pickup,a,1") fails csv.RecordError {
    line: 2,
    column: "at",
    ..,
  }
}

test "an event has the cells that its kind needs, and no others" {
  cells = each(",pickup,a,1", "ada,pickup,,1", "ada,count,s,", "ada,delivery,a,1")
  expect read_events("{events_header}2027-01-04T08:00:00Z,{cells}") fails BadRow { line: 2, .. }
}

test "a log may have no events, but it needs its header" {
  expect read_events(events_header).events.is_empty()
  text = each("", "at,rid", "2027-01-04T08:00:00Z,ada,pickup,a,1\n")
  expect read_events(text) fails BadRow { line: 1, .. }
}
