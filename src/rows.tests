// These read whole sheets, since what matters is that no row is lost or misread.
import random
import tasks
import ./question { Groups }
import ./runs { Run }
import ./sample_sheets { Divider, Name, header, refusal, sheet_of }
import ./sheets { read_groups, read_runs }

test "a spreadsheet's export reads the same as a plain file" {
  exported = "\u{feff}Off;Note; STOP ;Run;On\r\n0;late; Elm, North ;1; 2\r\n;;;;\r\n\r\n2;;Oak;1;0"
  expect read_runs(exported) == read_runs("{header}1,\"Elm, North\",2,0\n1,Oak,0,2\n")
}

test "an empty row is skipped wherever it is, and other columns may share a name" {
  sheet = each(
    ",,,\n{header}1,Elm,2,0\n",
    "{header}1,Elm,2,0\n \n",
    "run,stop,time,on,time,off\n1,Elm,7:00,2,7:01,0\n",
  )

  expect read_runs(sheet) == read_runs("{header}1,Elm,2,0\n")
}

type Place = Int where 0 <= it < 5
data EmptyRow { before: Place, cells: Place, has_spaces: Bool }
type EmptyRows = List<EmptyRow> where it.size <= 30
type OtherColumns = List<Name?> where it.size <= 4

test "no empty rows or other columns change what's read" (
  empty_rows: EmptyRows,
  others: OtherColumns,
  divider: Divider,
  seed: u16,
) {
  extra: List<Text> = others.map(name => "{name?.spelling else ""}")
  rows: List<List<Text>> = [
    ["run", "stop", "on", "off"],
    ["1", "Elm", "2", "0"],
    ["1", "Oak", "0", "2"],
    ["2", "Oak", "1", "0"],
  ]

  var sheet = ""
  lines = sheet_of(rows.map(row => row + extra), divider, seed).lines().map(line => "{line}") + [""]
  for at, line in lines {
    for empty in empty_rows.filter(row => row.before == at) {
      cells = List.filled(empty.cells + 1, if empty.has_spaces { " " } else { "" })
      sheet.add(cells.join("{Char(divider.separator)}") + "\n")
    }

    sheet.add("{line}\n")
  }

  expect read_runs(sheet) == read_runs("{header}1,Elm,2,0\n1,Oak,0,2\n2,Oak,1,0\n")
}

test "an optional column can't come twice in the counts, and is ignored in the groups" {
  column = each("date", "sequence")
  expect read_runs(
    "\n{column},run,stop,on,off,{column.upper_ascii()}\n1,1,Elm,0,0,1"
  ) fails SheetError { line: 2, problem: :malformed(:duplicate_column) }

  expect read_groups("group,{column},stop,{column}\nwest,x,Elm,\nwest,X,Oak,")
    == read_groups("group,stop\nwest,Elm\nwest,Oak")
}

test "a heading with an invisible character repeats the one without" {
  expect read_runs("date,da\u{200b}te,{header}Mon,Tue,1,Elm,0,0") fails SheetError {
    line: 1,
    problem: :malformed(:duplicate_column),
  }
}

table Invisible   | character: Char {
  byte_order_mark | '\u{feff}'
  zero_width      | '\u{200b}'
  joiner          | '\u{2060}'
  soft_hyphen     | '\u{ad}'
  direction       | '\u{200e}'
  selector        | '\u{fe0f}'
  filler          | '\u{3164}'
  null            | '\u{0}'
  delete          | '\u{7f}'
}

type Invisibles = List<(Invisible, u16)> where 1 <= it.size <= 12

// The heading of a column that's added to a sheet, which may be a second of its name.
table Heading | spelling: Str {
  date        | " Date"
  sequence    | "sequence "
  stop        | "stop"
  note        | "\"driver's\n\"\"note\"\"\""
}

type Headings = List<Heading> where it.size <= 3

fn outcome_of(sheet: Str) -> (List<Run>?, Groups?, List<SheetError>) {
  var errors = List<SheetError>()
  all = some(read_runs(sheet)) catch e {
    errors.push(e)
    none
  }

  groups = some(read_groups(sheet)) catch e {
    errors.push(e)
    none
  }

  (all, groups, errors)
}

test "invisible characters anywhere in a header change nothing, and those below it are kept" (
  invisibles: Invisibles,
  added: Headings,
  is_quoted: Bool,
  has_empty_rows: Bool,
  is_backward: Bool,
  divider: Divider,
  seed: u16,
) {
  var headings: List<Text> = ["run", "stop", "on", "off", "group"]
  if is_quoted { headings = headings.map(heading => "\"{heading}\"") }
  for heading in added { headings.push(heading.spelling) }

  var rng = random.new(seed)
  rng.shuffle(edit headings)
  separator = "{Char(divider.separator)}"
  above = if has_empty_rows { "\n\"\"{separator} \r\n" } else { "" }
  top = "{above}{headings.join(separator)}\r"

  // Each row is another date and number, in any column that may be read as one.
  var below = "\n"
  for number in if is_backward { ["2", "1"] } else { ["1", "2"] } {
    cells = headings.map(heading => if heading.contains("run") { "\u{200b}am" } else { "{number}" })
    below.add("{cells.join(separator)}\n")
  }

  var marked = top.char_list()
  for (invisible, place) in invisibles {
    marked.insert(Int(place) % (marked.size + 1), invisible.character)
  }

  outcome = outcome_of(marked.map(c => "{c}").join("") + below)
  expect outcome == outcome_of(top + below)
  if outcome.0 is some(all) { expect all.all(run => run.id.name == "\u{200b}am") }
}

test "a note may have several lines" {
  noted = "run,stop,on,off,\"driver's\nnote\"\n1,Elm,2,0,\"late,\nwet, cold, dark\"\n1,Oak,0,2,\n"
  expect read_runs(noted) == read_runs("{header}1,Elm,2,0\n1,Oak,0,2\n")
}

test "ditto marks in a note don't hide the rows between them" {
  sheet = """
    run,stop,on,off,note
    1,Elm,5,0,rain
    1,Oak,0,5,"
    2,Elm,7,0,
    2,Oak,0,7,"
    """

  expect refusal(sheet) == "line 3: a quote opens here, and seems to take in the rows below it"
}

test "stray quotes can't hide rows by making the header wider too" {
  sheet = """
    run,stop,on,off,"note
    1",Elm,5,0,
    1,Oak,0,5,"
    2,Elm,7,0,
    2",Oak,0,7,
    """

  expect refusal(sheet) == "line 1: a quote opens here, and seems to take in the rows below it"
}

data StrayQuotes { opening_row: Place, closing_row: Place, column: Place }
type Strays = List<StrayQuotes> where 1 <= it.size <= 2

test "with stray quotes anywhere, a sheet is refused or has a visit for each line" (
  strays: Strays,
  divider: Divider,
  note_at: Place,
) {
  var columns: List<Text> = ["run", "stop", "on", "off"]
  columns.insert(note_at, "note")

  // With riders, these rows would be refused as doubled wherever the quotes were.
  zeros: List<Text> = ["0", "0", "0", "0", "0"]

  // A pair may close in the column where it opened, or in any other.
  for shift in 0..columns.size {
    var rows: List<List<Text>> = [columns, zeros, zeros, zeros, zeros]
    for stray in strays {
      rows[stray.opening_row][stray.column].insert(0, "\"")
      rows[stray.closing_row][(stray.column + shift) % columns.size].add("\"")
    }

    sheet = rows.map(row => row.join("{Char(divider.separator)}")).join("\n")
    all = read_runs(sheet) catch _ { continue }
    expect all.sum(run => run.visits.size) == rows.size - 1
  }
}

test "a damaged sheet is read or refused, with no panic or hang" (position: u16, new_byte: u8?) {
  var input = copy "{header}1,\"Elm, North\",12,0\r\n1,Oak,0,12\n2,Oak,1,0\n".bytes
  index = Int(position) % input.size
  if new_byte is some(byte) { input[index] = byte } else { input.truncate(index) }
  _ = tasks.isolated(limits: tasks.Limits { cpu: :total(1s) }, () => refusal(input.utf8_lossy()))
}
