// Writes each run's own part of the answers as CSV, for a spreadsheet.
import printf { replace_control_chars }
import ./bounds { Goal }
import ./runs { RunId, boardings }
import ./study { Findings }

data Row { run: RunId, riders: Int, smallest: Int, largest: Int }

// With doubt, a row takes its riders from one list of the runs, and its answers from the other.
spec fn is_lined_up(findings: Findings) -> Bool {
  if findings.doubted is some(all) {
    all.size == findings.solved.size
      and every at in 0..all.size { all[at].run == findings.solved[at].run }
  }
}

pub fn write(findings: Findings) -> Text {
  proved require is_lined_up(findings)
  claim result
    == "run,date,riders,smallest,largest\n".bytes + rows(findings).flat_map(row => line(row).bytes)

  var text = "run,date,riders,smallest,largest\n"
  for row in rows(findings) { text.add(line(row)) }
  text
}

fn rows(findings: Findings) -> List<Row> {
  proved require is_lined_up(findings)
  claim result.map(row => row.run) == findings.solved.map(solved => solved.run.id)
  claim every at, row in result {
    row.riders == findings.solved[at].repair.visits.sum(visit => visit.on)
  }

  // Each row has its own run's bounds.
  claim every at, row in result {
    if findings.doubted is some(all) {
      all[at].run.id == row.run
        and row.smallest == all[at].smallest.bound.riders
        and row.largest == all[at].largest.bound.riders
    } else {
      row.smallest == findings.solved[at].smallest.riders
        and row.largest == findings.solved[at].largest.riders
    }
  }

  // The spreadsheet never disagrees with the report.
  claim result.sum(row => row.smallest) == findings.answer(:smallest)
  claim result.sum(row => row.largest) == findings.answer(:largest)

  List.filled_by(findings.solved.size, at => Row {
    run: findings.solved[at].run.id,
    riders: boardings(findings.solved[at].repair.visits),
    smallest: part_of_answer(findings, at, :smallest),
    largest: part_of_answer(findings, at, :largest),
  })
}

fn part_of_answer(findings: Findings, at: Size, goal: Goal) -> Int {
  if findings.doubted is some(all) { return all[at].extreme(goal).bound.riders }
  findings.solved[at].bound(goal).riders
}

fn line(row: Row) -> Text {
  date = row.run.date else ""
  "{cell(row.run.name)},{cell(date)},{row.riders},{row.smallest},{row.largest}\n"
}

// csv.Writer won't do, since it also quotes a name that starts with a byte-order mark.
fn cell(name: Str) -> Text {
  shown = replace_control_chars(name)
  if not shown.has(',') and not shown.has('"') { return shown }
  doubled = shown.replace("\"", "\"\"")
  "\"{doubled}\""
}
