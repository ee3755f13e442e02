// Reads the analyst's CSV files.
import csv
import unicode
import ./question { Groups }
import ./runs { Count, Run, RunId, Visit }
import ./spelling { Spelling, Spellings }

pub data SheetError { line: Int, problem: Problem }

pub type Problem =
  | malformed(csv.ErrorKind)
  | no_column(Text)
  | no_rows
  | stray_quote
  | blank(column: Text)
  | bad_count(column: Text, cell: Text)
  | split_run(RunId)
  | out_of_sequence(number: Count, above: Count)
  | doubled_row
  | respelled(name: Text, earlier: Spelling)

pub fn SheetError.message(self) -> Text {
  reason: Text = match @problem {
    :malformed(kind) => "{kind.message()}"
    :no_column(column) => "the header has no column called {column}"
    :no_rows => "there are no rows below the header"
    :stray_quote => "a quote opens here, and seems to take in the rows below it"
    :blank(column) => "the {column} cell is blank"
    :bad_count(column, cell) =>
      "{column} is \"{cell}\", but must be a whole number from 0 to {runs.max_count.with_commas()}"
    :split_run(id) => "run \"{id.label()}\" appeared earlier, and a run's rows must be together"
    :out_of_sequence(number, above) =>
      "sequence is {number}, but must be greater than the {above} above it in its run"
    :doubled_row =>
      "this row repeats the one above it, so remove it, or add a sequence column if both are meant"
    :respelled(name, earlier) =>
      "\"{name}\" looks like \"{earlier.name}\" on line {earlier.line}, so make them the same or "
        + "plainly different"
  }

  "line {@line}: {reason}"
}

// What one row of the counts says.
data Entry { run: RunId, sequence: Count?, visit: Visit }

// What the rows said, in order, in the call that a claim is about.
spec fn entries_read() -> List<Entry> { read_entry.calls.filter_map(call => call.result) }

spec fn visits_of(all: [Run]) -> List<(RunId, Visit)> {
  all.flat_map(run => run.visits.map(visit => (run.id, visit)))
}

// No run is empty, and none is in two pieces.
spec fn are_whole(all: [Run]) -> Bool {
  every at, run in all {
    run.visits.size > 0 and every earlier in 0..at { all[earlier].id != run.id }
  }
}

spec fn rises(a: Entry, b: Entry) -> Bool {
  a.sequence is some(low) and b.sequence is some(high) and low < high
}

// A trip goes from one row of a run to a later one, so this leaves it only higher numbers to go to.
spec fn only_go_forward(entries: [Entry]) -> Bool {
  every to in 0..entries.size {
    every from in 0..to {
      if entries[from].run == entries[to].run { rises(entries[from], entries[to]) }
    }
  }
}

spec fn are_numbered(entries: [Entry]) -> Bool {
  every entry in entries { entry.sequence is not none }
}

// No riders are counted again by a copy of the row above.
spec fn has_no_doubles(entries: [Entry]) -> Bool {
  every at in 1..entries.size {
    if entries[at] == entries[at - 1] { entries[at].visit.on + entries[at].visit.off == 0 }
  }
}

// Reads a sheet with a row for each visit.
pub fn read_runs(text: Str) -> List<Run> {
  // Every row that's read becomes one visit of the run with its name and date, in order.
  claim if succeeds {
    visits_of(result) == entries_read().map(entry => (entry.run, entry.visit))
  }

  claim if succeeds and are_numbered(entries_read()) { only_go_forward(entries_read()) }
  claim if succeeds { has_no_doubles(entries_read()) }
  claim if succeeds { are_whole(result) }
  claim if succeeds { read_entry never failed }

  var gathered = Gathered {}
  var run_names = Spellings.new(), dates = Spellings.new(), stop_names = Spellings.new()
  for_each_row(text, ["run", "stop", "on", "off"], ["date", "sequence"], row => {
    entry = read_entry(row)
    check_spelling(edit run_names, entry.run.name, row.line)
    if entry.run.date is some(date) { check_spelling(edit dates, date, row.line) }
    check_spelling(edit stop_names, entry.visit.stop, row.line)
    gathered.add(entry, row.line)
  })

  prove gathered.entries == entries_read()
  gathered.all
}

spec fn may_follow(above: Entry, entry: Entry) -> Bool {
  if above.run != entry.run { return true }
  if are_numbered([above, entry]) { return rises(above, entry) }
  above.visit != entry.visit or entry.visit.on + entry.visit.off == 0
}

// Holds a row against the one above it in its run.
fn check_follows(above: Entry, entry: Entry, line: Int) {
  if above.sequence is some(earlier) and entry.sequence is some(number) {
    if number <= earlier {
      fail SheetError { line, problem: :out_of_sequence(number, earlier) }
    }
  } else if entry.visit == above.visit and (entry.visit.on > 0 or entry.visit.off > 0) {
    fail SheetError { line, problem: :doubled_row }
  }
}

// The runs in the rows so far. A Run has no use for sequence numbers, so the claims about those are
// made of `entries`, which is every row that was added.
type Gathered {
  all: List<Run> = [],
  ids: Set<RunId> = Set(),
  previous: Entry? = none,
  entries: ProofOnly<List<Entry>> = proof_only([]),
}
  claim are_whole(@all)
  claim every id: RunId {
    @ids.has(id) == any run in @all { run.id == id }
  }
  claim visits_of(@all) == @entries.map(entry => (entry.run, entry.visit))
  claim @previous == @entries.last() and @previous?.run == @all.last()?.id
  claim every entry in @entries { @ids.has(entry.run) }
  claim if are_numbered(@entries) { only_go_forward(@entries) }
  claim has_no_doubles(@entries)

// A run that comes back after another's rows is refused, since it's likelier to be another journey
// than more of the same one.
fn Gathered.add(edit self, entry: Entry, line: Int) {
  claim if succeeds { @entries == old @entries + [entry] }
  claim fails
    == ((any at, run in old @all { run.id == entry.run and at < old @all.size - 1 })
      or (old @previous is some(above) and not may_follow(above, entry)))

  if @previous is some(above) and above.run == entry.run { check_follows(above, entry, line) }
  if @all.last()?.id != entry.run {
    if @ids.has(entry.run) { fail SheetError { line, problem: :split_run(entry.run) } }

    @ids.add(entry.run)
    @all.push(Run { id: entry.run, visits: [] })
  }

  @all[@all.size - 1].visits.push(entry.visit)
  @previous = entry
  @entries = proof_only(@entries + [entry])
}

fn read_entry(row: Row) -> Entry {
  claim if succeeds {
    has_name(row, "run", result.run.name)
      and has_name(row, "stop", result.visit.stop)
      and has_count(row, "on", result.visit.on)
      and has_count(row, "off", result.visit.off)
  }

  claim if succeeds {
    if result.run.date is some(date) { has_name(row, "date", date) } else { lacks(row, "date") }
  }

  claim if succeeds {
    if result.sequence is some(number) {
      has_count(row, "sequence", number)
    } else {
      lacks(row, "sequence")
    }
  }

  Entry {
    run: RunId {
      name: cell(row, "run"),
      date: if row.header.has("date") { cell(row, "date") } else { none },
    },
    sequence: if row.header.has("sequence") { count(row, "sequence") } else { none },
    visit: Visit { stop: cell(row, "stop"), on: count(row, "on"), off: count(row, "off") },
  }
}

// What one row of the groups says.
data Member { group: Text, stop: Text }

spec fn has_member(groups: Groups, member: Member) -> Bool {
  groups.get(member.group) is some(stops) and stops.has(member.stop)
}

// Reads a sheet with a row for each stop of each group, in any order.
pub fn read_groups(text: Str) -> Groups {
  claim if succeeds {
    every member: Member {
      has_member(result, member) == read_member.calls.any(call => call.result == member)
    }
  }

  claim if succeeds { read_member never failed }

  var groups: Groups = Map(), group_names = Spellings.new()
  for_each_row(text, ["group", "stop"], [], row => {
    Member { group, stop } = read_member(row)
    check_spelling(edit group_names, group, row.line)
    groups.get_or_insert(group, []).push(stop)
  })

  groups
}

fn read_member(row: Row) -> Member {
  claim if succeeds {
    has_name(row, "group", result.group) and has_name(row, "stop", result.stop)
  }

  Member { group: cell(row, "group"), stop: cell(row, "stop") }
}

fn check_spelling(edit spellings: Spellings, name: Str, line: Int) {
  if spellings.add(name, line) is some(earlier) {
    fail SheetError { line, problem: :respelled(name, earlier) }
  }
}

// A row's cells, and the name of the column that each is in.
data Row { line: Int, header: [Text], cells: [Text] }

// csv.named_reader won't do, since it would hold empty rows and ignored columns to its rules too.
fn for_each_row(text: Str, required: [Str], optional: [Str], handle: fn(Row) fails SheetError) {
  sheet = with_visible_header(text)
  separator = separator_of(sheet, required)
  var reader = csv.reader(sheet, separator)
  header = read_header(edit reader, separator)
  header_line = reader.line
  for column in required {
    if not header.any(name => name == column) {
      fail SheetError { line: header_line, problem: :no_column(column) }
    }

    check_only_one(header, column, header_line)
  }

  for column in optional { check_only_one(header, column, header_line) }

  var has_rows = false, is_width_sure = is_one_line(reader.row)
  while next_row(edit reader, separator) {
    if reader.row.size != header.size {
      fail SheetError { line: reader.line, problem: :malformed(:wrong_cell_count) }
    }

    handle(Row { line: reader.line, header, cells: reader.row })
    has_rows = true
    if is_one_line(reader.row) { is_width_sure = true }
  }

  if not has_rows { fail SheetError { line: header_line, problem: :no_rows } }

  // Stray quotes that join lines in every row, and in the header, get past check_quotes.
  if not is_width_sure { fail SheetError { line: header_line, problem: :stray_quote } }
}

fn check_only_one(header: [Text], column: Str, line: Int) {
  if header.count(name => name == column) > 1 {
    fail SheetError { line, problem: :malformed(:duplicate_column) }
  }
}

fn is_one_line(cells: [Text]) -> Bool { not cells.any(cell => cell.has('\n')) }

const separators: [csv.Separator; 4] = [',', ';', '\t', '|']

// Leaves out the invisible characters in the header, and in any empty rows above it. That can't
// wait until it's split into cells, since one before a heading's opening quote would be malformed.
fn with_visible_header(text: Str) -> Text {
  var top = "", is_quoted = false, has_heading = false
  for (at, c) in unicode.char_indices(text) {
    if c == '\n' and has_heading and not is_quoted { return top + text[at..] }
    if spelling.is_invisible(c) { continue }

    top.push_char(c)
    if c == '"' {
      is_quoted = not is_quoted
    } else if not c.is_space() and not separators.any(separator => Char(separator) == c) {
      has_heading = true
    }
  }

  top
}

// Empty rows can mislead a guess, so that only serves to say what's wrong with a header.
fn separator_of(text: Str, columns: [Str]) -> csv.Separator {
  for separator in separators {
    var reader = csv.reader(text, separator)
    header = read_header(edit reader, separator) catch _ { continue }
    if columns.all(column => header.any(name => name == column)) { return separator }
  }

  csv.guess_separator(text)
}

fn read_header(edit reader: csv.Reader, separator: csv.Separator) -> List<Text> {
  if not next_row(edit reader, separator) { return [] }
  reader.row.map(name => unicode.trim(name).lower_ascii())
}

// Skips empty rows, which spreadsheets export as their separators alone.
fn next_row(edit reader: csv.Reader, separator: csv.Separator) -> Bool {
  loop {
    has_row = reader.next() catch e {
      fail SheetError { line: e.line, problem: :malformed(e.kind) }
    }

    if not has_row { return false }
    check_quotes(reader.row, separator, reader.line)
    if reader.row.any(cell => not unicode.trim(cell).is_empty()) { return true }
  }
}

// Two stray quotes, such as ditto marks, make one cell of the rows between them. That's valid CSV,
// but unlike a note of several lines, the cell then holds a whole row's separators.
fn check_quotes(cells: [Text], separator: csv.Separator, line: Int) {
  enclosed =
    cells.sum(cell => if cell.has('\n') { cell.bytes.count(byte => byte == separator) } else { 0 })
  if enclosed > 0 and enclosed >= cells.size - 1 { fail SheetError { line, problem: :stray_quote } }
}

spec fn lacks(row: Row, column: Str) -> Bool {
  every name in row.header { name != column }
}

spec fn has_name(row: Row, column: Str, name: Str) -> Bool {
  any at, text in row.cells {
    row.header.get(at) == column and unicode.trim(text) == name and not name.is_empty()
  }
}

spec fn has_count(row: Row, column: Str, riders: Int) -> Bool {
  any at, text in row.cells {
    row.header.get(at) == column and parsed_int(unicode.trim(text)) == riders
  }
}

// A blank count isn't taken as 0, since it may mean that the counter was broken.
fn cell(row: Row, column: Str) -> Text {
  at = row.header.find_where(name => name == column) else panic("the header has the column")
  text = unicode.trim(row.cells[at])
  if text.is_empty() { fail SheetError { line: row.line, problem: :blank(column) } }
  text
}

fn count(row: Row, column: Str) -> Count {
  text = cell(row, column)
  if text.parse_digits(10) is some(number) and Count.of(number) is some(riders) { return riders }
  fail SheetError { line: row.line, problem: :bad_count(column, text) }
}
