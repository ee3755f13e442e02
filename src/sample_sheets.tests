// Writes sheets for the tests of rows.stet, sheets.stet and spelling.stet.
import csv
import random
import ./sheets { read_runs }

pub const header = "run,stop,on,off\n"

pub fn refusal(text: Str) -> Text {
  _ = read_runs(text) catch e { return e.message() }
  "accepted"
}

// These differ only in ways that a careless reader would lose.
pub table Name | spelling: Str {
  plain        | "Elm"
  accented     | "Élm"
  longer       | "Elm St"
  awkward      | "Elm, \"Süd\"; 2"
}

pub table Divider | separator: csv.Separator {
  comma           | ','
  semicolon       | ';'
  tab             | '\t'
  bar             | '|'
}

// Writes the rows, of which the first is the header, with their columns in a shuffled order.
pub fn sheet_of(rows: [List<Text>], divider: Divider, seed: u16) -> Text {
  var order = List.filled_by(rows[0].size, at => at), rng = random.new(seed)
  rng.shuffle(edit order)

  var writer = csv.Writer.for_programs(divider.separator)
  for row in rows { writer.write_row(order.map(at => " {row[at]} ")) }
  writer.take_text()
}
