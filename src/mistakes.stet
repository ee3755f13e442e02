// Why a sheet is refused, and how the analyst is told.
import csv
import ./runs { Count, RunId }
import ./spelling { Spelling }

pub data SheetError { line: Int, problem: Problem }

pub type Problem =
  | malformed(csv.ErrorKind)
  | no_column(Text)
  | no_rows
  | stray_quote
  | blank(column: Text)
  | bad_count(column: Text, cell: Text)
  | split_run(RunId)
  | out_of_sequence(number: Count, above: Count)
  | doubled_row
  | respelled(name: Text, earlier: Spelling)

pub fn SheetError.message(self) -> Text {
  reason: Text = match @problem {
    :malformed(kind) => "{kind.message()}"
    :no_column(column) => "the header has no column called {column}"
    :no_rows => "there are no rows below the header"
    :stray_quote => "a quote opens here, and seems to take in the rows below it"
    :blank(column) => "the {column} cell is blank"
    :bad_count(column, cell) =>
      "{column} is \"{cell}\", but must be a whole number from 0 to {runs.max_count.with_commas()}"
    :split_run(id) => "run \"{id.label()}\" appeared earlier, and a run's rows must be together"
    :out_of_sequence(number, above) =>
      "sequence is {number}, but must be greater than the {above} above it in its run"
    :doubled_row =>
      "this row repeats the one above it, so remove it, or add a sequence column if both are meant"
    :respelled(name, earlier) =>
      "\"{name}\" looks like \"{earlier.name}\" on line {earlier.line}, so make them the same or "
        + "plainly different"
  }

  "line {@line}: {reason}"
}
