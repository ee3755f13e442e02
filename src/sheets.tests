import tasks

const header = "run,stop,on,off\n"

fn refusal(text: Str) -> Text {
  _ = read_runs(text) catch e { return e.message() }
  "accepted"
}

test "rows become runs, in order" {
  expect read_runs("{header}b,Elm,2,0\nb,Oak,0,3\na,Oak,1,0\n") == [
    Run {
      name: "b",
      visits: [Visit { stop: "Elm", on: 2, off: 0 }, Visit { stop: "Oak", on: 0, off: 3 }],
    },
    Run { name: "a", visits: [Visit { stop: "Oak", on: 1, off: 0 }] },
  ]
}

test "a spreadsheet's export reads the same as a plain file" {
  exported = "\u{feff}Off;Note; STOP ;Run;On\r\n0;late; Elm, North ;1; 2\r\n;;;;\r\n\r\n2;;Oak;1;0"
  expect read_runs(exported) == read_runs("{header}1,\"Elm, North\",2,0\n1,Oak,0,2\n")
}

test "a count is a whole number in range" {
  expect read_runs("{header}1,Elm,1000000000,0")[0].visits[0].on == 1_000_000_000

  bad = each("-1", "1.5", "two", "1e3", "1000000001", "99999999999999999999999")
  expect refusal("{header}1,Elm,0,0\n1,Oak,0,{bad}")
    == "line 3: off is \"{bad}\", but must be a whole number from 0 to 1,000,000,000"
}

test "each other mistake is refused, with its line" {
  expect refusal("") == "line 1: the header has no column called run"
  expect refusal("run,stop,on\n1,Elm,0") == "line 1: the header has no column called off"
  expect refusal(header) == "line 1: there are no rows below the header"
  expect refusal("{header} ,Elm,1,0") == "line 2: the run cell is blank"
  expect refusal("{header}1,,1,0") == "line 2: the stop cell is blank"
  expect refusal("{header}1,Elm,,0") == "line 2: the on cell is blank"
  expect refusal("{header}1,Elm,1,0\n2,Elm,1,0\n1,Oak,0,1")
    == "line 4: run \"1\" appeared earlier, and a run's rows must be together"
  expect read_runs("{header}1,Elm,1") fails SheetError {
    line: 2,
    problem: :malformed(:wrong_cell_count),
  }

  expect read_runs("run,stop,on,On,off\n") fails SheetError {
    line: 1,
    problem: :malformed(:duplicate_column),
  }
}

test "a damaged sheet is read or refused, with no panic or hang" (position: u16, new_byte: u8?) {
  var input = copy "{header}1,\"Elm, North\",12,0\r\n1,Oak,0,12\n2,Oak,1,0\n".bytes
  index = Int(position) % input.size
  if new_byte is some(byte) { input[index] = byte } else { input.truncate(index) }
  _ = tasks.isolated(limits: tasks.Limits { cpu: :total(1s) }, () => refusal(input.utf8_lossy()))
}
