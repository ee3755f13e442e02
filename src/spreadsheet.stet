// Writes each run's own part of the answers as CSV, for a spreadsheet.
import printf { replace_control_chars }
import ./bounds { Goal }
import ./runs { RunId, boardings }
import ./study { Findings }

data Row { run: RunId, riders: Int, smallest: Int, largest: Int }

pub fn write(findings: Findings) -> Text {
  var text = "run,date,riders,smallest,largest\n"
  for row in rows(findings) { text.add(line(row)) }
  text
}

fn rows(findings: Findings) -> List<Row> {
  List.filled_by(findings.solved.size, at => Row {
    run: findings.solved[at].run.id,
    riders: boardings(findings.solved[at].repair.visits),
    smallest: part_of_answer(findings, at, :smallest),
    largest: part_of_answer(findings, at, :largest),
  })
}

fn part_of_answer(findings: Findings, at: Size, goal: Goal) -> Int {
  if findings.doubted is some(all) { return all[at].extreme(goal).bound.riders }
  findings.solved[at].bound(goal).riders
}

fn line(row: Row) -> Text {
  date = row.run.date else ""
  "{cell(row.run.name)},{cell(date)},{row.riders},{row.smallest},{row.largest}\n"
}

// csv.Writer won't do, since it also quotes a name that starts with a byte-order mark.
fn cell(name: Str) -> Text {
  shown = replace_control_chars(name)
  if not shown.has(',') and not shown.has('"') { return shown }
  doubled = shown.replace("\"", "\"\"")
  "\"{doubled}\""
}
