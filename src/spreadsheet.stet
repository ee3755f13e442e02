// Writes each run's own part of the answers as CSV, for a spreadsheet.
import csv
import printf { replace_control_chars }
import ./runs { RunId, boardings }
import ./study { Findings }

// `boardings` fills the column that's called riders.
data Row { run: RunId, boardings: Int, smallest: Int, largest: Int }

pub fn write(findings: Findings) -> Text {
  claim result
    == "run,date,riders,smallest,largest\n".bytes + rows(findings).flat_map(row => line(row).bytes)

  var text = "run,date,riders,smallest,largest\n"
  for row in rows(findings) { text.add(line(row)) }
  text
}

fn rows(findings: Findings) -> List<Row> {
  claim result.map(row => row.run) == findings.solved.map(solved => solved.run.id)
  claim every at, row in result {
    row.boardings == findings.solved[at].repair.visits.sum(visit => visit.on)
  }

  // Each row has its own run's bounds.
  claim every at, row in result {
    if findings.solved[at].doubted is some(doubted) {
      row.smallest == doubted.smallest.bound.riders and row.largest == doubted.largest.bound.riders
    } else {
      row.smallest == findings.solved[at].smallest.riders
        and row.largest == findings.solved[at].largest.riders
    }
  }

  // The spreadsheet never disagrees with the report.
  claim result.sum(row => row.smallest) == findings.answer(:smallest)
  claim result.sum(row => row.largest) == findings.answer(:largest)

  findings.solved.map(solved => Row {
    run: solved.run.id,
    boardings: boardings(solved.repair.visits),
    smallest: solved.answer(:smallest),
    largest: solved.answer(:largest),
  })
}

spec fn cells_of(row: Row) -> List<Text> {
  [
    replace_control_chars(row.run.name),
    replace_control_chars(row.run.date else ""),
    "{row.boardings}",
    "{row.smallest}",
    "{row.largest}",
  ]
}

// The csv package's proofs are about what its own writer does, and that differs for these names.
spec fn starts_with_mark(name: Str) -> Bool { replace_control_chars(name).starts_with("\u{feff}") }

// A CSV reader finds just these cells, and then goes on to the rest.
spec fn reads_as(text: [u8], cells: [Text], rest: [u8]) -> Bool {
  csv.is_next_row(cells, text + rest, ',', true)
    and csv.after_records(text + rest, ',', true, 1) == rest
}

fn line(row: Row) -> Text {
  // No name pushes a cell into another column or another row.
  claim if not starts_with_mark(row.run.name) and not starts_with_mark(row.run.date else "") {
    every rest: List<u8> { reads_as(result, cells_of(row), rest) }
  } by {
    prove result == csv.format_row(cells_of(row), 5, ',') + "\n".bytes

    prove every rest: List<u8> { reads_as(result, cells_of(row), rest) } by {
      csv.row_round_trip(cells_of(row), ',', "\n", rest, true)
    }
  }

  date = row.run.date else ""
  "{cell(row.run.name)},{cell(date)},{row.boardings},{row.smallest},{row.largest}\n"
}

// csv.Writer won't do, since it also quotes a name that starts with a byte-order mark.
fn cell(name: Str) -> Text {
  claim if not starts_with_mark(name) {
    result == csv.format_cell(replace_control_chars(name), false, ',')
  }

  shown = replace_control_chars(name)
  if not shown.has(',') and not shown.has('"') { return shown }
  proof replacing_doubles_quotes(shown)
  proof quoting_doubles_quotes(shown)
  doubled = shown.replace("\"", "\"\"")
  "\"{doubled}\""
}

spec fn with_quotes_doubled(text: [u8]) -> [u8] {
  text.flat_map(byte => if byte == '"' { [byte, byte] } else { [byte] })
}

proof fn replacing_doubles_quotes(text: [u8]) {
  claim text.replace("\"", "\"\"") == with_quotes_doubled(text)
  decreases text.size

  if text.find_bytes("\"") is some(at) {
    replacing_doubles_quotes(text[at + 1..])
    nothing_to_double(text[..at])
  }
}

proof fn nothing_to_double(text: [u8]) {
  require not text.has('"')
  claim with_quotes_doubled(text) == text
}

proof fn quoting_doubles_quotes(text: [u8]) {
  require text.has('"') or text.has(',')
  claim csv.format_cell(text, false, ',') == "\"".bytes + with_quotes_doubled(text) + "\"".bytes
}
