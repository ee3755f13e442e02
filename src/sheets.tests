import csv
import random
import tasks
import ./mistakes { Problem }
import ./spelling { Spelling }

const header = "run,stop,on,off\n"

fn refusal(text: Str) -> Text {
  _ = read_runs(text) catch e { return e.message() }
  "accepted"
}

test "rows become runs, in order" {
  expect read_runs("{header}b,Elm,2,0\nb,Oak,0,3\na,Oak,1,0\n") == [
    Run {
      id: RunId { name: "b" },
      visits: [Visit { stop: "Elm", on: 2, off: 0 }, Visit { stop: "Oak", on: 0, off: 3 }],
    },
    Run { id: RunId { name: "a" }, visits: [Visit { stop: "Oak", on: 1, off: 0 }] },
  ]
}

test "a spreadsheet's export reads the same as a plain file" {
  exported = "\u{feff}Off;Note; STOP ;Run;On\r\n0;late; Elm, North ;1; 2\r\n;;;;\r\n\r\n2;;Oak;1;0"
  expect read_runs(exported) == read_runs("{header}1,\"Elm, North\",2,0\n1,Oak,0,2\n")
}

test "an empty row is skipped wherever it is, and other columns may share a name" {
  sheet = each(
    ",,,\n{header}1,Elm,2,0\n",
    "{header}1,Elm,2,0\n \n",
    "run,stop,time,on,time,off\n1,Elm,7:00,2,7:01,0\n",
  )

  expect read_runs(sheet) == read_runs("{header}1,Elm,2,0\n")
}

test "a no-break space beside a name doesn't make another stop, run or group" {
  space = each("\u{a0}", "\u{202f}", "\u{3000}")
  expect read_runs("run,stop{space},on,off\n1,Elm{space},2,0\n{space},,,\n{space}1,Oak,0,2\n")
    == read_runs("{header}1,Elm,2,0\n1,Oak,0,2\n")
  expect read_groups("group,stop\nwest,Elm\nwest{space},Oak\n")
    == read_groups("group,stop\nwest,Elm\nwest,Oak\n")
  expect refusal("{header}1,{space},1,0") == "line 2: the stop cell is blank"
}

test "a count is a whole number in range" {
  expect read_runs("{header}1,Elm,1000000000,0")[0].visits[0].on == 1_000_000_000

  bad = each("-1", "1.5", "two", "1e3", "1000000001", "99999999999999999999999")
  expect refusal("{header}1,Elm,0,0\n1,Oak,0,{bad}")
    == "line 3: off is \"{bad}\", but must be a whole number from 0 to 1,000,000,000"
}

test "a sequence number has the range of a count, even on a run's first row" {
  expect refusal("sequence,{header}0,1,Elm,1,0\n 1000000000 ,1,Oak,0,1") == "accepted"
  expect refusal("sequence,{header},1,Elm,1,0") == "line 2: the sequence cell is blank"

  bad = each("-1", "1.5", "2a", "1000000001")
  expect refusal("sequence,{header}{bad},1,Elm,1,0")
    == "line 2: sequence is \"{bad}\", but must be a whole number from 0 to 1,000,000,000"
}

test "a doubled row is refused however it's typed, or if its sequence number was pasted too" {
  expect refusal("{header}1,Oak,3,2\n1, Oak,03,2").starts_with("line 3: this row repeats")
  expect refusal("sequence,{header}4,1,Oak,0,0\n4,1,Oak,0,0")
    == "line 3: sequence is 4, but must be greater than the 4 above it in its run"
}

test "each other mistake is refused, with its line" {
  expect refusal("") == "line 1: the header has no column called run"
  expect refusal("run,stop,on\n1,Elm,0") == "line 1: the header has no column called off"
  expect refusal(header) == "line 1: there are no rows below the header"
  expect refusal("{header} ,Elm,1,0") == "line 2: the run cell is blank"
  expect refusal("{header}1,,1,0") == "line 2: the stop cell is blank"
  expect refusal("{header}1,Elm,,0") == "line 2: the on cell is blank"
  expect refusal("{header}1,Elm,1,0\n2,Elm,1,0\n1,Oak,0,1")
    == "line 4: run \"1\" appeared earlier, and a run's rows must be together"
  expect read_runs("{header}1,Elm,1") fails SheetError {
    line: 2,
    problem: :malformed(:wrong_cell_count),
  }

  expect read_runs("run,stop,on,On,off\n") fails SheetError {
    line: 1,
    problem: :malformed(:duplicate_column),
  }
}

test "a date is held to the rules for names" {
  monday = "date,{header}Mon,1,Elm,2,0\n"
  expect read_runs("{monday}\u{a0}Mon ,1,Oak,0,2") == read_runs("{monday}Mon,1,Oak,0,2")
  expect refusal("{monday} ,1,Oak,0,2") == "line 3: the date cell is blank"
  expect refusal("{monday}MON,2,Oak,0,2")
    == "line 3: \"MON\" looks like \"Mon\" on line 2, so make them the same or plainly different"
}

test "a run's name is spelled one way on every date, and isn't compared with the dates" {
  expect refusal("date,{header}Mon,am,Elm,2,0\nTue,AM,Elm,2,0").starts_with("line 3: \"AM\" looks")
  expect refusal("date,{header}Mon,mon,MON,2,0") == "accepted"
}

test "an optional column can't come twice in the counts, and is ignored in the groups" {
  column = each("date", "sequence")
  expect read_runs(
    "\n{column},run,stop,on,off,{column.upper_ascii()}\n1,1,Elm,0,0,1"
  ) fails SheetError { line: 2, problem: :malformed(:duplicate_column) }

  expect read_groups("group,{column},stop,{column}\nwest,x,Elm,\nwest,X,Oak,")
    == read_groups("group,stop\nwest,Elm\nwest,Oak")
}

test "a heading with an invisible character repeats the one without" {
  expect read_runs("date,da\u{200b}te,{header}Mon,Tue,1,Elm,0,0") fails SheetError {
    line: 1,
    problem: :malformed(:duplicate_column),
  }
}

test "ditto marks in a note don't hide the rows between them" {
  sheet = """
    run,stop,on,off,note
    1,Elm,5,0,rain
    1,Oak,0,5,"
    2,Elm,7,0,
    2,Oak,0,7,"
    """

  expect refusal(sheet) == "line 3: a quote opens here, and seems to take in the rows below it"
}

// These differ only in ways that a careless reader would lose.
table Name | spelling: Str {
  plain    | "Elm"
  accented | "Élm"
  longer   | "Elm St"
  awkward  | "Elm, \"Süd\"; 2"
}

table Divider | separator: csv.Separator {
  comma       | ','
  semicolon   | ';'
  tab         | '\t'
  bar         | '|'
}

// Writes the rows, of which the first is the header, with their columns in a shuffled order.
fn sheet_of(rows: [List<Text>], divider: Divider, seed: u16) -> Text {
  var order = List.filled_by(rows[0].size, at => at), rng = random.new(seed)
  rng.shuffle(edit order)

  var writer = csv.Writer.for_programs(divider.separator)
  for row in rows { writer.write_row(order.map(at => " {row[at]} ")) }
  writer.take_text()
}

type Stretch = List<(Name, Count, Count)> where 1 <= it.size <= 12
type Stretches = List<(Name, Stretch)> where 1 <= it.size <= 4

test "any runs read back as they were written, unless a name comes back or a row is doubled" (
  stretches: Stretches,
  divider: Divider,
  seed: u16,
) {
  var rows: List<List<Text>> = [["Run", "stop", "ON", "off", "note"]]
  var written = List<Run>(), mistake: SheetError? = none
  for (name, stretch) in stretches {
    id = RunId { name: name.spelling }
    if written.last()?.id == id { continue }
    if mistake is none and written.any(run => run.id == id) {
      mistake = SheetError { line: rows.size + 1, problem: :split_run(id) }
    }

    visits = stretch.map(((stop, on, off)) => Visit { stop: stop.spelling, on, off })
    for at, visit in visits {
      if mistake is none and visits.get(at - 1) == visit and visit.on + visit.off > 0 {
        mistake = SheetError { line: rows.size + 1, problem: :doubled_row }
      }

      rows.push([name.spelling, visit.stop, "{visit.on}", "{visit.off}", ""])
    }

    rows.push(["", "", "", "", ""])
    written.push(Run { id, visits })
  }

  sheet = sheet_of(rows, divider, seed)
  if mistake is some(expected) {
    expect refusal(sheet) == expected.message()
  } else {
    expect read_runs(sheet) == written
  }
}

// Most steps rise, so that a sheet often gets to its end. They also pass from one digit to two.
type Step = Int where -2 <= it <= 12
type Steps = List<Step> where 1 <= it.size <= 4
type NumberedRuns = List<Steps> where 1 <= it.size <= 3

test "a sheet is refused just when a trip could go to the same or a lower sequence number" (
  numbered: NumberedRuns,
  is_dated: Bool,
  divider: Divider,
  seed: u16,
) {
  // With dates, nothing else tells the runs apart.
  var rows: List<List<Text>> = [
    ["run", if is_dated { "date" } else { "note" }, "Sequence", "stop", "on", "off"],
  ]
  var written = List<Run>(), wrong_lines = List<Int>()
  for day, steps in numbered {
    id = if is_dated { RunId { name: "am", date: "{day}" } } else { RunId { name: "{day}" } }
    numbers = List.filled_by(steps.size, at => 8 + steps[..at + 1].sum())
    for at, number in numbers {
      rows.push([id.name, "{day}", "{number}", "Elm", "1", "1"])
      if numbers[..at].any(earlier => earlier >= number) { wrong_lines.push(rows.size) }
    }

    written.push(Run { id, visits: List.filled(steps.size, Visit { stop: "Elm", on: 1, off: 1 }) })
  }

  sheet = sheet_of(rows, divider, seed)
  if wrong_lines.first() is some(line) {
    expect refusal(sheet).starts_with("line {line}: sequence is ")
  } else {
    expect read_runs(sheet) == written
  }
}

// How a row differs from the one above it. Each changes one cell, so near misses are common.
type Difference = run | date | stop | on | off | note
type Differences = List<Difference> where 1 <= it.size <= 8

test "without a sequence, a sheet is refused just when a row counts the same riders again" (
  differences: Differences,
  has_empty_rows: Bool,
  divider: Divider,
  seed: u16,
) {
  var rows: List<List<Text>> = [["run", "date", "stop", "on", "off", "note"]]
  var run = 0, date = 0, stop = 0, on = 0, off = 0, note = 0, doubled_lines = List<Int>()
  for difference in differences {
    match difference {
      :run => run += 1
      :date => date += 1
      :stop => stop = 1 - stop
      :on => on = 1 - on
      :off => off = 1 - off
      :note => note += 1
    }

    rows.push(["{run}", "{date}", "{stop}", "{on}", "{off}", "{note}"])
    if difference is :note and (on, off) != (0, 0) { doubled_lines.push(rows.size) }
    if has_empty_rows { rows.push(List.filled(6, "")) }
  }

  sheet = sheet_of(rows, divider, seed)
  if doubled_lines.first() is some(line) {
    expect refusal(sheet).starts_with("line {line}: this row repeats the one above it")
  } else {
    expect read_runs(sheet).sum(found => found.visits.size) == differences.size
  }
}

data EmptyRow { before: Place, cells: Place, has_spaces: Bool }
type EmptyRows = List<EmptyRow> where it.size <= 30
type OtherColumns = List<Name?> where it.size <= 4

test "no empty rows or other columns change what's read" (
  empty_rows: EmptyRows,
  others: OtherColumns,
  divider: Divider,
  seed: u16,
) {
  extra: List<Text> = others.map(name => "{name?.spelling else ""}")
  rows: List<List<Text>> = [
    ["run", "stop", "on", "off"],
    ["1", "Elm", "2", "0"],
    ["1", "Oak", "0", "2"],
    ["2", "Oak", "1", "0"],
  ]

  var sheet = ""
  lines = sheet_of(rows.map(row => row + extra), divider, seed).lines().map(line => "{line}") + [""]
  for at, line in lines {
    for empty in empty_rows.filter(row => row.before == at) {
      cells = List.filled(empty.cells + 1, if empty.has_spaces { " " } else { "" })
      sheet.add(cells.join("{Char(divider.separator)}") + "\n")
    }

    sheet.add("{line}\n")
  }

  expect read_runs(sheet) == read_runs("{header}1,Elm,2,0\n1,Oak,0,2\n2,Oak,1,0\n")
}

table Invisible   | character: Char {
  byte_order_mark | '\u{feff}'
  zero_width      | '\u{200b}'
  joiner          | '\u{2060}'
  soft_hyphen     | '\u{ad}'
  direction       | '\u{200e}'
  selector        | '\u{fe0f}'
  filler          | '\u{3164}'
  null            | '\u{0}'
  delete          | '\u{7f}'
}

type Invisibles = List<(Invisible, u16)> where 1 <= it.size <= 12

// The heading of a column that's added to a sheet, which may be a second of its name.
table Heading | spelling: Str {
  date        | " Date"
  sequence    | "sequence "
  stop        | "stop"
  note        | "\"driver's\n\"\"note\"\"\""
}

type Headings = List<Heading> where it.size <= 3

fn outcome_of(sheet: Str) -> (List<Run>?, Groups?, List<SheetError>) {
  var errors = List<SheetError>()
  all = some(read_runs(sheet)) catch e {
    errors.push(e)
    none
  }

  groups = some(read_groups(sheet)) catch e {
    errors.push(e)
    none
  }

  (all, groups, errors)
}

test "invisible characters anywhere in a header change nothing, and those below it are kept" (
  invisibles: Invisibles,
  added: Headings,
  is_quoted: Bool,
  has_empty_rows: Bool,
  is_backward: Bool,
  divider: Divider,
  seed: u16,
) {
  var headings: List<Text> = ["run", "stop", "on", "off", "group"]
  if is_quoted { headings = headings.map(heading => "\"{heading}\"") }
  for heading in added { headings.push(heading.spelling) }

  var rng = random.new(seed)
  rng.shuffle(edit headings)
  separator = "{Char(divider.separator)}"
  above = if has_empty_rows { "\n\"\"{separator} \r\n" } else { "" }
  top = "{above}{headings.join(separator)}\r"

  // Each row is another date and number, in any column that may be read as one.
  var below = "\n"
  for number in if is_backward { ["2", "1"] } else { ["1", "2"] } {
    cells = headings.map(heading => if heading.contains("run") { "\u{200b}am" } else { "{number}" })
    below.add("{cells.join(separator)}\n")
  }

  var marked = top.char_list()
  for (invisible, place) in invisibles {
    marked.insert(Int(place) % (marked.size + 1), invisible.character)
  }

  outcome = outcome_of(marked.map(c => "{c}").join("") + below)
  expect outcome == outcome_of(top + below)
  if outcome.0 is some(all) { expect all.all(run => run.id.name == "\u{200b}am") }
}

type Members = List<(Name, Name)> where it.size > 0

test "each group has just the stops in its own rows" (
  members: Members,
  divider: Divider,
  seed: u16,
) {
  var rows: List<List<Text>> = [["group", "stop"]]
  for (group, stop) in members { rows.push([group.spelling, stop.spelling]) }

  groups = read_groups(sheet_of(rows, divider, seed))
  for name in Name.all {
    stops = members.filter(((group, _)) => group == name).map(((_, stop)) => "{stop.spelling}")
    expect groups.get(name.spelling) == if stops.is_empty() { none } else { some(stops) }
  }
}

// Part of a name, in each spelling that a person takes for the same. No two pieces are alike.
table Piece  | spellings: Str {
  o          | "o O"
  e          | "e \u{ff45}"
  e_acute    | "é E\u{301}"
  e_dot      | "ė E\u{307}"
  i          | "i ı I İ i\u{307} I\u{307} \u{ff49} \u{1d6a4}"
  i_hat      | "î Î ı\u{302} İ\u{302}"
  i_below    | "ị Ị ı\u{323} İ\u{323}"
  u          | "u U"
  u_umlaut   | "ü Ü u\u{308}"
  umlaut     | "¨"
  one        | "1 \u{ff11} ¹"
  two        | "2"
  arabic_two | "\u{662}"
  half       | "½"
  slash      | "/"
  apostrophe | "' ‘ ’ ‚ ‛ ʼ ´ ` ′ ‹ › \u{ff07} \u{ff40} \u{1fef} \u{1ffd}"
  quote      | "\" “ ” „ \u{201f} \u{2033} « » \u{ff02}"
  dash       | "- \u{2013}"
}

fn Piece.is_digit(self) -> Bool { self is :one | :two | :arabic_two }

// What comes before a piece.
table Gap     | spelling: Str | is_space: Bool {
  nothing     | ""            | false
  soft_hyphen | "\u{ad}"      | false
  direction   | "\u{200e}"    | false
  control     | "\u{1a}"      | false
  space       | " "           | true
  no_break    | "\u{a0}"      | true
  two_spaces  | "  "          | true
  line_break  | "\n"          | true
  zero_width  | " \u{200b} "  | true
}

data Written { gap: Gap, piece: Piece, choice: u8 }

// The ends keep its spaces from being trimmed.
fn name_of(parts: [Written]) -> Text {
  var name = "x"
  for part in parts {
    spellings = part.piece.spellings.words().list()
    name.add("{part.gap.spelling}{spellings[Int(part.choice) % spellings.size]}")
  }

  "{name}x"
}

// What a person reads: each piece, and whether a space parts it from a digit while it's one too.
fn meaning_of(parts: [Written]) -> List<(Piece, Bool)> {
  List.filled_by(parts.size, at => {
    is_in_number = at > 0 and parts[at - 1].piece.is_digit() and parts[at].piece.is_digit()
    (parts[at].piece, is_in_number and parts[at].gap.is_space)
  })
}

// A group's stops are held against the counts instead, when a question names the group.
fn expect_refused_if_alike(first: [Written], second: [Written], column: Str) {
  (a, b) = (name_of(first), name_of(second))
  columns: List<Text> = ["run", "date", "group", "stop", "on", "off"]
  var rows: List<List<Text>> = [columns]
  for name in [a, b] {
    rows.push(columns.map(heading => if heading == column { name } else { "0" }))
  }

  sheet = sheet_of(rows, :comma, 0)
  problem: Problem? = {
    if column == "group" { _ = read_groups(sheet) } else { _ = read_runs(sheet) }
    none
  } catch e {
    e.problem
  }

  if a != b and meaning_of(first) == meaning_of(second) {
    expect problem == Problem.respelled(b, Spelling { name: a, line: 2 })
  } else {
    expect (a, b, problem) == (a, b, none)
  }
}

type Respellings = List<(Written, Gap, u8)> where 1 <= it.size <= 5

test "two names are refused just when they look alike and aren't the same" (
  parts: Respellings,
  other_ending: Piece?,
) {
  first = parts.map(((part, _, _)) => part)
  var second = parts.map(((part, gap, choice)) => Written { gap, piece: part.piece, choice })
  if other_ending is some(piece) { second[second.size - 1].piece = piece }
  expect_refused_if_alike(first, second, each("run", "date", "stop", "group"))
}

fn every_spelling() -> List<Written> {
  Piece.all.flat_map(piece => List.filled_by(piece.spellings.words().count(), choice => Written {
    gap: :nothing,
    piece,
    choice: u8(choice),
  }))
}

test "spacing matters just between two digits, where one space is like several" {
  for before in every_spelling() {
    for part in every_spelling() {
      for gap in Gap.all {
        spaced = Written { ..part, gap: :space }
        expect_refused_if_alike([before, spaced], [before, Written { ..part, gap }], "stop")
      }
    }
  }
}

test "each spelling of a piece is like its others, and like no other piece" {
  all = every_spelling()
  for part in all {
    for other in all { expect_refused_if_alike([part], [other], "stop") }
  }
}

test "every letter is like its capital and its small form" {
  for code in 0..0x2_0000 {
    letter = Char.of(u32(code)) else continue
    for other in [unicode.upper_char(letter), unicode.lower_char(letter)] {
      if other == letter { continue }
      expect refusal("{header}1,{letter},0,0\n1,{other},0,0").contains(" looks like ")
    }
  }
}

test "an accent that's left off makes another name" {
  expect refusal("{header}1,École,0,0\n1,ECOLE,0,0\n1,Şişli,0,0\n1,SISLI,0,0") == "accepted"
}

test "two apostrophes aren't a double quote, and a mark beside a letter isn't its accent" {
  (a, b) = each(("5''", "5\u{2033}"), ("O‘’s", "O„s"), ("Cafe´", "Café"), ("u¨", "ü"))
  expect refusal("{header}1,{a},0,0\n1,{b},0,0") == "accepted"
}

test "a character is like the several that Unicode spells it with, whatever else differs" {
  (short, long) = each(
    ("2 ½", "2 1\u{2044}2"),
    ("5\u{2033}", "5′′"),
    ("O´Hare", "O \u{301}Hare"),
    ("\u{ff40}u¨", "`u \u{308}"),
    ("5 \u{2033} Kadıköy", "5′′KADIKÖY"),
    ("ı¨", "I \u{308}"),
    ("5”", "5′′"),
    ("5''", "5′′"),
    ("O'Hare", "O \u{301}Hare"),
  )

  expect refusal("{header}1,{short},0,0\n1,{long},0,0").contains(" looks like ")
}

type Place = Int where 0 <= it < 5
data StrayQuotes { opening_row: Place, closing_row: Place, column: Place }
type Strays = List<StrayQuotes> where 1 <= it.size <= 2

test "with stray quotes anywhere, a sheet is refused or has a visit for each line" (
  strays: Strays,
  divider: Divider,
  note_at: Place,
) {
  var columns: List<Text> = ["run", "stop", "on", "off"]
  columns.insert(note_at, "note")

  // With riders, these rows would be refused as doubled wherever the quotes were.
  zeros: List<Text> = ["0", "0", "0", "0", "0"]

  // A pair may close in the column where it opened, or in any other.
  for shift in 0..columns.size {
    var rows: List<List<Text>> = [columns, zeros, zeros, zeros, zeros]
    for stray in strays {
      rows[stray.opening_row][stray.column].insert(0, "\"")
      rows[stray.closing_row][(stray.column + shift) % columns.size].add("\"")
    }

    sheet = rows.map(row => row.join("{Char(divider.separator)}")).join("\n")
    all = read_runs(sheet) catch _ { continue }
    expect all.sum(run => run.visits.size) == rows.size - 1
  }
}

test "stray quotes can't hide rows by making the header wider too" {
  sheet = """
    run,stop,on,off,"note
    1",Elm,5,0,
    1,Oak,0,5,"
    2,Elm,7,0,
    2",Oak,0,7,
    """

  expect refusal(sheet) == "line 1: a quote opens here, and seems to take in the rows below it"
}

test "a note may have several lines" {
  noted = "run,stop,on,off,\"driver's\nnote\"\n1,Elm,2,0,\"late,\nwet, cold, dark\"\n1,Oak,0,2,\n"
  expect read_runs(noted) == read_runs("{header}1,Elm,2,0\n1,Oak,0,2\n")
}

test "a damaged sheet is read or refused, with no panic or hang" (position: u16, new_byte: u8?) {
  var input = copy "{header}1,\"Elm, North\",12,0\r\n1,Oak,0,12\n2,Oak,1,0\n".bytes
  index = Int(position) % input.size
  if new_byte is some(byte) { input[index] = byte } else { input.truncate(index) }
  _ = tasks.isolated(limits: tasks.Limits { cpu: :total(1s) }, () => refusal(input.utf8_lossy()))
}
