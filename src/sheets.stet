// Reads the analyst's CSV files.
import csv
import ./question { Groups }
import ./runs { Count, Run, Visit }

pub data SheetError { line: Int, problem: Problem }

pub type Problem =
  | malformed(csv.ErrorKind)
  | no_column(Text)
  | no_rows
  | blank(column: Text)
  | bad_count(column: Text, cell: Text)
  | split_run(Text)

pub fn SheetError.message(self) -> Text {
  reason: Text = match @problem {
    :malformed(kind) => "{kind.message()}"
    :no_column(column) => "the header has no column called {column}"
    :no_rows => "there are no rows below the header"
    :blank(column) => "the {column} cell is blank"
    :bad_count(column, cell) =>
      "{column} is \"{cell}\", but must be a whole number from 0 to {runs.max_count.with_commas()}"
    :split_run(name) => "run \"{name}\" appeared earlier, and a run's rows must be together"
  }

  "line {@line}: {reason}"
}

// Reads a sheet with a row for each visit. A name that comes back after another run's rows is
// refused, since it's likelier to be another day's run than more of the same one.
pub fn read_runs(text: Str) -> List<Run> {
  var all = List<Run>(), names = Set<Text>()
  for_each_row(text, ["run", "stop", "on", "off"], row => {
    name = cell(row, "run")
    visit = Visit { stop: cell(row, "stop"), on: count(row, "on"), off: count(row, "off") }
    if all.last()?.name != name {
      if names.has(name) {
        fail SheetError { line: row.line, problem: :split_run(name) }
      }

      names.add(name)
      all.push(Run { name, visits: [] })
    }

    all[all.size - 1].visits.push(visit)
  })

  all
}

// Reads a sheet with a row for each stop of each group, in any order.
pub fn read_groups(text: Str) -> Groups {
  var groups: Groups = Map()
  for_each_row(text, ["group", "stop"], row => {
    groups.get_or_insert(cell(row, "group"), []).push(cell(row, "stop"))
  })

  groups
}

fn for_each_row(text: Str, columns: [Str], handle: fn(csv.Reader) fails SheetError) {
  {
    var reader = csv.named_reader(text, csv.guess_separator(text))
    reader.rename_columns(name => name.trim().lower_ascii())
    header_line = reader.line
    for column in columns {
      if not reader.names.any(name => name == column) {
        fail SheetError { line: header_line, problem: :no_column(column) }
      }
    }

    var has_rows = false
    while reader.next() {
      // Spreadsheets export an empty row as its separators alone.
      if reader.row.all(cell => cell.is_blank()) { continue }
      handle(reader)
      has_rows = true
    }

    if not has_rows { fail SheetError { line: header_line, problem: :no_rows } }
  } catch csv.ParseError(e) {
    fail SheetError { line: e.line, problem: :malformed(e.kind) }
  }
}

// A blank count isn't taken as 0, since it may mean that the counter was broken.
fn cell(row: csv.Reader, column: Str) -> Text {
  text = (row.get(column) else panic("the header has the column")).trim()
  if text.is_empty() { fail SheetError { line: row.line, problem: :blank(column) } }
  text
}

fn count(row: csv.Reader, column: Str) -> Count {
  text = cell(row, column)
  if text.parse_digits(10) is some(number) and Count.of(number) is some(riders) { return riders }
  fail SheetError { line: row.line, problem: :bad_count(column, text) }
}
