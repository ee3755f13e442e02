// Says what the rows of the analyst's two sheets mean: the counts, and the groups of stops.
import unicode
import ./mistakes { SheetError }
import ./question { Groups }
import ./rows { Row }
import ./runs { Count, Run, RunId, Visit }
import ./spelling { Spellings }

// What one row of the counts says.
data Entry { run: RunId, sequence: Count?, visit: Visit }

// What the rows said, in order, in the call that a claim is about.
spec fn entries_read() -> List<Entry> { read_entry.calls.filter_map(call => call.result) }

spec fn visits_of(all: [Run]) -> List<(RunId, Visit)> {
  all.flat_map(run => run.visits.map(visit => (run.id, visit)))
}

// No run is empty, and none is in two pieces.
spec fn are_whole(all: [Run]) -> Bool {
  every at, run in all {
    run.visits.size > 0 and every earlier in 0..at { all[earlier].id != run.id }
  }
}

spec fn rises(a: Entry, b: Entry) -> Bool {
  a.sequence is some(low) and b.sequence is some(high) and low < high
}

// A trip goes from one row of a run to a later one, so this leaves it only higher numbers to go to.
spec fn only_go_forward(entries: [Entry]) -> Bool {
  every to in 0..entries.size {
    every from in 0..to {
      if entries[from].run == entries[to].run { rises(entries[from], entries[to]) }
    }
  }
}

spec fn are_numbered(entries: [Entry]) -> Bool {
  every entry in entries { entry.sequence is not none }
}

// No riders are counted again by a copy of the row above.
spec fn has_no_doubles(entries: [Entry]) -> Bool {
  every at in 1..entries.size {
    if entries[at] == entries[at - 1] { entries[at].visit.on + entries[at].visit.off == 0 }
  }
}

// Reads a sheet with a row for each visit.
pub fn read_runs(text: Str) -> List<Run> {
  // Every row that's read becomes one visit of the run with its name and date, in order.
  claim if succeeds {
    visits_of(result) == entries_read().map(entry => (entry.run, entry.visit))
  }

  claim if succeeds and are_numbered(entries_read()) { only_go_forward(entries_read()) }
  claim if succeeds { has_no_doubles(entries_read()) }
  claim if succeeds { are_whole(result) }
  claim if succeeds { read_entry never failed }

  var gathered = Gathered {}
  var run_names = Spellings.new(), dates = Spellings.new(), stop_names = Spellings.new()
  rows.for_each(text, ["run", "stop", "on", "off"], ["date", "sequence"], row => {
    entry = read_entry(row)
    check_spelling(edit run_names, entry.run.name, row.line)
    if entry.run.date is some(date) { check_spelling(edit dates, date, row.line) }
    check_spelling(edit stop_names, entry.visit.stop, row.line)
    gathered.add(entry, row.line)
  })

  prove gathered.entries == entries_read()
  gathered.all
}

spec fn may_follow(above: Entry, entry: Entry) -> Bool {
  if above.run != entry.run { return true }
  if are_numbered([above, entry]) { return rises(above, entry) }
  above.visit != entry.visit or entry.visit.on + entry.visit.off == 0
}

// Holds a row against the one above it in its run.
fn check_follows(above: Entry, entry: Entry, line: Int) {
  if above.sequence is some(earlier) and entry.sequence is some(number) {
    if number <= earlier {
      fail SheetError { line, problem: :out_of_sequence(number, earlier) }
    }
  } else if entry.visit == above.visit and (entry.visit.on > 0 or entry.visit.off > 0) {
    fail SheetError { line, problem: :doubled_row }
  }
}

// The runs in the rows so far. A Run has no use for sequence numbers, so the claims about those are
// made of `entries`, which is every row that was added.
type Gathered {
  all: List<Run> = [],
  ids: Set<RunId> = Set(),
  previous: Entry? = none,
  entries: ProofOnly<List<Entry>> = proof_only([]),
}
  claim are_whole(@all)
  claim every id: RunId {
    @ids.has(id) == any run in @all { run.id == id }
  }
  claim visits_of(@all) == @entries.map(entry => (entry.run, entry.visit))
  claim @previous == @entries.last() and @previous?.run == @all.last()?.id
  claim every entry in @entries { @ids.has(entry.run) }
  claim if are_numbered(@entries) { only_go_forward(@entries) }
  claim has_no_doubles(@entries)

// A run that comes back after another's rows is refused, since it's likelier to be another journey
// than more of the same one.
fn Gathered.add(edit self, entry: Entry, line: Int) {
  claim if succeeds { @entries == old @entries + [entry] }
  claim fails
    == ((any at, run in old @all { run.id == entry.run and at < old @all.size - 1 })
      or (old @previous is some(above) and not may_follow(above, entry)))

  if @previous is some(above) and above.run == entry.run { check_follows(above, entry, line) }
  if @all.last()?.id != entry.run {
    if @ids.has(entry.run) { fail SheetError { line, problem: :split_run(entry.run) } }

    @ids.add(entry.run)
    @all.push(Run { id: entry.run, visits: [] })
  }

  @all[@all.size - 1].visits.push(entry.visit)
  @previous = entry
  @entries = proof_only(@entries + [entry])
}

fn read_entry(row: Row) -> Entry {
  claim if succeeds {
    has_name(row, "run", result.run.name)
      and has_name(row, "stop", result.visit.stop)
      and has_count(row, "on", result.visit.on)
      and has_count(row, "off", result.visit.off)
  }

  claim if succeeds {
    if result.run.date is some(date) { has_name(row, "date", date) } else { lacks(row, "date") }
  }

  claim if succeeds {
    if result.sequence is some(number) {
      has_count(row, "sequence", number)
    } else {
      lacks(row, "sequence")
    }
  }

  Entry {
    run: RunId {
      name: cell(row, "run"),
      date: if row.header.has("date") { cell(row, "date") } else { none },
    },
    sequence: if row.header.has("sequence") { count(row, "sequence") } else { none },
    visit: Visit { stop: cell(row, "stop"), on: count(row, "on"), off: count(row, "off") },
  }
}

// What one row of the groups says.
data Member { group: Text, stop: Text }

spec fn has_member(groups: Groups, member: Member) -> Bool {
  groups.get(member.group) is some(stops) and stops.has(member.stop)
}

// Reads a sheet with a row for each stop of each group, in any order.
pub fn read_groups(text: Str) -> Groups {
  claim if succeeds {
    every member: Member {
      has_member(result, member) == read_member.calls.any(call => call.result == member)
    }
  }

  claim if succeeds { read_member never failed }

  var groups: Groups = Map(), group_names = Spellings.new()
  rows.for_each(text, ["group", "stop"], [], row => {
    Member { group, stop } = read_member(row)
    check_spelling(edit group_names, group, row.line)
    groups.get_or_insert(group, []).push(stop)
  })

  groups
}

fn read_member(row: Row) -> Member {
  claim if succeeds {
    has_name(row, "group", result.group) and has_name(row, "stop", result.stop)
  }

  Member { group: cell(row, "group"), stop: cell(row, "stop") }
}

fn check_spelling(edit spellings: Spellings, name: Str, line: Int) {
  if spellings.add(name, line) is some(earlier) {
    fail SheetError { line, problem: :respelled(name, earlier) }
  }
}

spec fn lacks(row: Row, column: Str) -> Bool {
  every name in row.header { name != column }
}

spec fn has_name(row: Row, column: Str, name: Str) -> Bool {
  any at, text in row.cells {
    row.header.get(at) == column and unicode.trim(text) == name and not name.is_empty()
  }
}

spec fn has_count(row: Row, column: Str, riders: Int) -> Bool {
  any at, text in row.cells {
    row.header.get(at) == column and parsed_int(unicode.trim(text)) == riders
  }
}

// Returns the row's text in that column, without the spaces around it. No cell that's read may be
// blank, since a blank name could be any other, and a blank count may mean a broken counter.
fn cell(row: Row, column: Str) -> Text {
  at = row.header.find_where(name => name == column) else panic("the header has the column")
  text = unicode.trim(row.cells[at])
  if text.is_empty() { fail SheetError { line: row.line, problem: :blank(column) } }
  text
}

fn count(row: Row, column: Str) -> Count {
  text = cell(row, column)
  if text.parse_digits(10) is some(number) and Count.of(number) is some(riders) { return riders }
  fail SheetError { line: row.line, problem: :bad_count(column, text) }
}
