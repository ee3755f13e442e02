import ./sample_sheets { Divider, Name, header, refusal, sheet_of }

test "rows become runs, in order" {
  expect read_runs("{header}b,Elm,2,0\nb,Oak,0,3\na,Oak,1,0\n") == [
    Run {
      id: RunId { name: "b" },
      visits: [Visit { stop: "Elm", on: 2, off: 0 }, Visit { stop: "Oak", on: 0, off: 3 }],
    },
    Run { id: RunId { name: "a" }, visits: [Visit { stop: "Oak", on: 1, off: 0 }] },
  ]
}

test "a no-break space beside a name doesn't make another stop, run or group" {
  space = each("\u{a0}", "\u{202f}", "\u{3000}")
  expect read_runs("run,stop{space},on,off\n1,Elm{space},2,0\n{space},,,\n{space}1,Oak,0,2\n")
    == read_runs("{header}1,Elm,2,0\n1,Oak,0,2\n")
  expect read_groups("group,stop\nwest,Elm\nwest{space},Oak\n")
    == read_groups("group,stop\nwest,Elm\nwest,Oak\n")
  expect refusal("{header}1,{space},1,0") == "line 2: the stop cell is blank"
}

test "a count is a whole number in range" {
  expect read_runs("{header}1,Elm,1000000000,0")[0].visits[0].on == 1_000_000_000

  bad = each("-1", "1.5", "two", "1e3", "1000000001", "99999999999999999999999")
  expect refusal("{header}1,Elm,0,0\n1,Oak,0,{bad}")
    == "line 3: off is \"{bad}\", but must be a whole number from 0 to 1,000,000,000"
}

test "a sequence number has the range of a count, even on a run's first row" {
  expect refusal("sequence,{header}0,1,Elm,1,0\n 1000000000 ,1,Oak,0,1") == "accepted"
  expect refusal("sequence,{header},1,Elm,1,0") == "line 2: the sequence cell is blank"

  bad = each("-1", "1.5", "2a", "1000000001")
  expect refusal("sequence,{header}{bad},1,Elm,1,0")
    == "line 2: sequence is \"{bad}\", but must be a whole number from 0 to 1,000,000,000"
}

test "each other mistake is refused, with its line" {
  expect refusal("") == "line 1: the header has no column called run"
  expect refusal("run,stop,on\n1,Elm,0") == "line 1: the header has no column called off"
  expect refusal(header) == "line 1: there are no rows below the header"
  expect refusal("{header} ,Elm,1,0") == "line 2: the run cell is blank"
  expect refusal("{header}1,,1,0") == "line 2: the stop cell is blank"
  expect refusal("{header}1,Elm,,0") == "line 2: the on cell is blank"
  expect refusal("{header}1,Elm,1,0\n2,Elm,1,0\n1,Oak,0,1")
    == "line 4: run \"1\" appeared earlier, and a run's rows must be together"
  expect read_runs("{header}1,Elm,1") fails SheetError {
    line: 2,
    problem: :malformed(:wrong_cell_count),
  }

  expect read_runs("run,stop,on,On,off\n") fails SheetError {
    line: 1,
    problem: :malformed(:duplicate_column),
  }
}

test "a date is held to the rules for names" {
  monday = "date,{header}Mon,1,Elm,2,0\n"
  expect read_runs("{monday}\u{a0}Mon ,1,Oak,0,2") == read_runs("{monday}Mon,1,Oak,0,2")
  expect refusal("{monday} ,1,Oak,0,2") == "line 3: the date cell is blank"
  expect refusal("{monday}MON,2,Oak,0,2")
    == "line 3: \"MON\" looks like \"Mon\" on line 2, so make them the same or plainly different"
}

test "a run's name is spelled one way on every date, and isn't compared with the dates" {
  expect refusal("date,{header}Mon,am,Elm,2,0\nTue,AM,Elm,2,0").starts_with("line 3: \"AM\" looks")
  expect refusal("date,{header}Mon,mon,MON,2,0") == "accepted"
}

type Stretch = List<(Name, Count, Count)> where 1 <= it.size <= 12
type Stretches = List<(Name, Stretch)> where 1 <= it.size <= 4

test "any runs read back as they were written, unless a name comes back or a row is doubled" (
  stretches: Stretches,
  divider: Divider,
  seed: u16,
) {
  var rows: List<List<Text>> = [["Run", "stop", "ON", "off", "note"]]
  var written = List<Run>(), mistake: SheetError? = none
  for (name, stretch) in stretches {
    id = RunId { name: name.spelling }
    if written.last()?.id == id { continue }
    if mistake is none and written.any(run => run.id == id) {
      mistake = SheetError { line: rows.size + 1, problem: :split_run(id) }
    }

    visits = stretch.map(((stop, on, off)) => Visit { stop: stop.spelling, on, off })
    for at, visit in visits {
      if mistake is none and visits.get(at - 1) == visit and visit.on + visit.off > 0 {
        mistake = SheetError { line: rows.size + 1, problem: :doubled_row }
      }

      rows.push([name.spelling, visit.stop, "{visit.on}", "{visit.off}", ""])
    }

    rows.push(["", "", "", "", ""])
    written.push(Run { id, visits })
  }

  sheet = sheet_of(rows, divider, seed)
  if mistake is some(expected) {
    expect refusal(sheet) == expected.message()
  } else {
    expect read_runs(sheet) == written
  }
}

// Most steps rise, so that a sheet often gets to its end. They also pass from one digit to two.
type Step = Int where -2 <= it <= 12
type Steps = List<Step> where 1 <= it.size <= 4
type NumberedRuns = List<Steps> where 1 <= it.size <= 3

test "a sheet is refused just when a trip could go to the same or a lower sequence number" (
  numbered: NumberedRuns,
  is_dated: Bool,
  divider: Divider,
  seed: u16,
) {
  // With dates, nothing else tells the runs apart.
  var rows: List<List<Text>> = [
    ["run", if is_dated { "date" } else { "note" }, "Sequence", "stop", "on", "off"],
  ]
  var written = List<Run>(), wrong_lines = List<Int>()
  for day, steps in numbered {
    id = if is_dated { RunId { name: "am", date: "{day}" } } else { RunId { name: "{day}" } }
    numbers = List.filled_by(steps.size, at => 8 + steps[..at + 1].sum())
    for at, number in numbers {
      rows.push([id.name, "{day}", "{number}", "Elm", "1", "1"])
      if numbers[..at].any(earlier => earlier >= number) { wrong_lines.push(rows.size) }
    }

    written.push(Run { id, visits: List.filled(steps.size, Visit { stop: "Elm", on: 1, off: 1 }) })
  }

  sheet = sheet_of(rows, divider, seed)
  if wrong_lines.first() is some(line) {
    expect refusal(sheet).starts_with("line {line}: sequence is ")
  } else {
    expect read_runs(sheet) == written
  }
}

test "a doubled row is refused however it's typed, or if its sequence number was pasted too" {
  expect refusal("{header}1,Oak,3,2\n1, Oak,03,2").starts_with("line 3: this row repeats")
  expect refusal("sequence,{header}4,1,Oak,0,0\n4,1,Oak,0,0")
    == "line 3: sequence is 4, but must be greater than the 4 above it in its run"
}

// How a row differs from the one above it. Each changes one cell, so near misses are common.
type Difference = run | date | stop | on | off | note
type Differences = List<Difference> where 1 <= it.size <= 8

test "without a sequence, a sheet is refused just when a row counts the same riders again" (
  differences: Differences,
  has_empty_rows: Bool,
  divider: Divider,
  seed: u16,
) {
  var rows: List<List<Text>> = [["run", "date", "stop", "on", "off", "note"]]
  var run = 0, date = 0, stop = 0, on = 0, off = 0, note = 0, doubled_lines = List<Int>()
  for difference in differences {
    match difference {
      :run => run += 1
      :date => date += 1
      :stop => stop = 1 - stop
      :on => on = 1 - on
      :off => off = 1 - off
      :note => note += 1
    }

    rows.push(["{run}", "{date}", "{stop}", "{on}", "{off}", "{note}"])
    if difference is :note and (on, off) != (0, 0) { doubled_lines.push(rows.size) }
    if has_empty_rows { rows.push(List.filled(6, "")) }
  }

  sheet = sheet_of(rows, divider, seed)
  if doubled_lines.first() is some(line) {
    expect refusal(sheet).starts_with("line {line}: this row repeats the one above it")
  } else {
    expect read_runs(sheet).sum(found => found.visits.size) == differences.size
  }
}

type Members = List<(Name, Name)> where it.size > 0

test "each group has just the stops in its own rows" (
  members: Members,
  divider: Divider,
  seed: u16,
) {
  var rows: List<List<Text>> = [["group", "stop"]]
  for (group, stop) in members { rows.push([group.spelling, stop.spelling]) }

  groups = read_groups(sheet_of(rows, divider, seed))
  for name in Name.all {
    stops = members.filter(((group, _)) => group == name).map(((_, stop)) => "{stop.spelling}")
    expect groups.get(name.spelling) == if stops.is_empty() { none } else { some(stops) }
  }
}
