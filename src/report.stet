// Writes the findings for the analyst to read. The answers come first, since the tables are long.
import io
import printf { replace_control_chars }
import unicode
import ./bounds { Goal }
import ./question { Question }
import ./study { Findings, SetAside, Solved }

pub fn write(question: Question, findings: Findings, print: fn([u8]) fails io.Error) {
  print(heading(question))
  print(answers(question, findings))
  if not findings.set_aside.is_empty() { print(set_aside(findings.set_aside)) }
  if findings.solved.is_empty() { return }

  repaired = findings.solved.any(solved => solved.repair.changes > 0)
  if repaired { print("\n== Repairs ==\n") }
  for solved in findings.solved {
    if solved.repair.changes > 0 { print(repairs(solved)) }
  }

  for goal in Goal.all {
    print("\n== Trips that give the {goal.name} answer, {findings.riders(goal).with_commas()} ==\n")
    for solved in findings.solved { print(trip_table(question, solved, goal)) }
  }
}

fn heading(question: Question) -> Text {
  back = if question.both_ways { "         or the other way\n" } else { "" }
  "Riders from {stop_list(question.from)}\n         to {stop_list(question.to)}\n{back}"
}

fn stop_list(stops: Set<Text>) -> Text { replace_control_chars(stops.keys().join(", ")) }

fn answers(question: Question, findings: Findings) -> Text {
  claim if not findings.solved.is_empty() {
    result.starts_with(
      "\nSmallest possible: ".bytes
        + decimal_with_commas(findings.riders(:smallest))
        + "\nLargest possible:  ".bytes
        + decimal_with_commas(findings.riders(:largest))
        + "\n".bytes
    )
  }

  if findings.solved.is_empty() {
    return "\nThere's no answer, since every run was set aside.\n"
  }

  riders = findings.solved.sum(solved => all_riders(solved)).with_noun("rider", "riders")
  runs = findings.solved.size.with_noun("run", "runs")
  repaired = findings.solved.count(solved => solved.repair.changes > 0)
  var text = """

    Smallest possible: {findings.riders(:smallest).with_commas()}
    Largest possible:  {findings.riders(:largest).with_commas()}

    That's out of {riders} on {runs}, {repaired} of them repaired.

    """

  if repaired > 0 {
    text.add("Other repairs, just as small, may give other answers.\n")
  }

  left_out = findings.stops_left_out(question)
  if not left_out.is_empty() {
    text.add("Only on set-aside runs, so not in the answers: {stop_list(left_out)}\n")
  }

  text
}

fn set_aside(all: [SetAside]) -> Text {
  var rows: List<List<Text>> = [["Run", "Changes needed", "Allowed"]]
  for aside in all {
    rows.push([aside.run.id.label(), "{aside.needed}", "{aside.allowed}"])
  }

  "\n== Set aside, and not in the answers: {all.size.with_noun("run", "runs")} ==\n\n"
    + unicode.format_table(rows, [:left, :right, :right])
}

fn all_riders(solved: Solved) -> Int { solved.repair.visits.sum(visit => visit.on) }

fn repairs(solved: Solved) -> Text {
  var rows: List<List<Text>> = [["#", "Stop", "Count", "Counted", "Repaired"]]
  for at, before in solved.run.visits {
    after = solved.repair.visits[at]
    if before.on != after.on {
      rows.push(["{at + 1}", before.stop, "on", "{before.on}", "{after.on}"])
    }

    if before.off != after.off {
      rows.push(["{at + 1}", before.stop, "off", "{before.off}", "{after.off}"])
    }
  }

  run_heading(solved, solved.repair.changes.with_noun("change", "changes"))
    + unicode.format_table(rows, [:right, :left, :left, :right, :right])
}

// Stops are numbered along the run, to tell a loop's two visits to one stop apart.
fn trip_table(question: Question, solved: Solved, goal: Goal) -> Text {
  bound = solved.bound(goal)
  if bound.trips.is_empty() { return run_heading(solved, "no riders") }

  var rows: List<List<Text>> = [["#", "From", "#", "To", "Riders", "Asked"]]
  for trip in bound.trips {
    from = solved.repair.visits[trip.from].stop
    to = solved.repair.visits[trip.to].stop
    var row: List<Text> = ["{trip.from + 1}", from, "{trip.to + 1}", to, "{trip.riders}"]
    if question.covers(from, to) { row.push("yes") }
    rows.push(row)
  }

  run_heading(
    solved,
    "{bound.riders.with_commas()} of {all_riders(solved).with_noun("rider", "riders")}",
  ) + unicode.format_table(rows, [:right, :left, :right, :left, :right])
}

fn run_heading(solved: Solved, summary: Str) -> Text {
  "\nRun {replace_control_chars(solved.run.id.label())}: {summary}\n"
}
