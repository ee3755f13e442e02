// Writes the findings for the analyst to read. The answers come first, since the tables are long.
import io
import printf { replace_control_chars }
import unicode
import ./bounds { Bound, Goal }
import ./doubts { Doubted }
import ./question { Question }
import ./runs { Run, Visit, boardings }
import ./study { Findings, SetAside, Solved }

pub fn write(question: Question, findings: Findings, print: fn([u8]) fails io.Error) {
  print(heading(question))
  print(answers(question, findings))
  print(set_aside(findings.set_aside))
  if findings.solved.is_empty() { return }

  if findings.solved.any(rests_on_repair) { print("\n== Repairs ==\n") }
  for solved in findings.solved {
    if rests_on_repair(solved) { print(repairs(solved)) }
  }

  for goal in Goal.all {
    print(trips_heading(findings, goal))
    for solved in findings.solved { print(tables(question, solved, goal)) }
  }
}

// With doubt, the answers already take in every smallest repair, and each table lists its changes.
fn rests_on_repair(solved: Solved) -> Bool { solved.doubted is none and solved.repair.changes > 0 }

// What the analyst has to be told even if she asks for CSV in place of the report.
pub fn warnings(question: Question, findings: Findings) -> Text {
  claim if not findings.set_aside.is_empty() { not result.is_empty() }

  other_repairs(findings) + stops_left_out(question, findings) + set_aside(findings.set_aside)
}

fn heading(question: Question) -> Text {
  back = if question.both_ways { "         or the other way\n" } else { "" }
  "Riders from {stop_list(question.from)}\n         to {stop_list(question.to)}\n{back}"
}

fn stop_list(stops: Set<Text>) -> Text { replace_control_chars(stops.keys().join(", ")) }

fn answers(question: Question, findings: Findings) -> Text {
  claim if not findings.solved.is_empty() {
    result.starts_with(
      "\nSmallest possible: ".bytes
        + decimal_with_commas(findings.answer(:smallest))
        + "\nLargest possible:  ".bytes
        + decimal_with_commas(findings.answer(:largest))
        + "\n".bytes
    )
  }

  if findings.solved.is_empty() {
    return "\nThere's no answer, since every run was set aside.\n"
  }

  """

    Smallest possible: {findings.answer(:smallest).with_commas()}
    Largest possible:  {findings.answer(:largest).with_commas()}

    {basis(findings)}{other_repairs(findings)}{stops_left_out(question, findings)}
    """
}

// Says what the answers rest on.
fn basis(findings: Findings) -> Text {
  riders =
    findings.solved.sum(solved => boardings(solved.repair.visits)).with_noun("rider", "riders")
  runs = findings.solved.size.with_noun("run", "runs")
  budgets = findings.solved.filter_map(solved => solved.doubted?.budget)
  if not budgets.is_empty() {
    changes = budgets.sum().with_noun("change", "changes")
    smallest = findings.answer_without_doubt(:smallest).with_commas()
    largest = findings.answer_without_doubt(:largest).with_commas()
    return "That allows for up to {changes} on {runs}.\n"
      + "Without doubt, it's {smallest} to {largest}, out of {riders}.\n"
  }

  repaired = findings.solved.count(rests_on_repair)
  "That's out of {riders} on {runs}, {repaired} of them repaired.\n"
}

fn other_repairs(findings: Findings) -> Text {
  if not findings.solved.any(rests_on_repair) { return "" }
  "Other repairs, just as small, may give other answers.\n"
}

fn stops_left_out(question: Question, findings: Findings) -> Text {
  left_out = findings.stops_left_out(question)
  if findings.solved.is_empty() or left_out.is_empty() { return "" }
  "Only on set-aside runs, so not in the answers: {stop_list(left_out)}\n"
}

fn set_aside(all: [SetAside]) -> Text {
  if all.is_empty() { return "" }

  var rows: List<List<Text>> = [["Run", "Changes needed", "Allowed"]]
  for aside in all {
    rows.push([aside.run.id.label(), "{aside.needed}", "{aside.allowed}"])
  }

  "\n== Set aside, and not in the answers: {all.size.with_noun("run", "runs")} ==\n\n"
    + unicode.format_table(rows, [:left, :right, :right])
}

fn repairs(solved: Solved) -> Text {
  run_heading(solved.run, solved.repair.changes.with_noun("change", "changes"))
    + change_table(solved.run.visits, solved.repair.visits)
}

fn trips_heading(findings: Findings, goal: Goal) -> Text {
  "\n== Trips that give the {goal.name} answer, {findings.answer(goal).with_commas()} ==\n"
}

fn tables(question: Question, solved: Solved, goal: Goal) -> Text {
  if solved.doubted is some(doubted) { return doubted_tables(question, solved.run, doubted, goal) }

  bound = solved.bound(goal)
  run_heading(solved.run, riders_summary(solved.repair.visits, bound))
    + trip_table(question, solved.repair.visits, bound)
}

// With doubt, each table has its own counts, so their changes are listed above it.
fn doubted_tables(question: Question, run: Run, doubted: Doubted, goal: Goal) -> Text {
  found = doubted.for_goal(goal)
  riders = riders_summary(found.repair.visits, found.bound)
  used = "{found.repair.changes.with_commas()} of {doubted.budget.with_noun("change", "changes")}"
  changes = change_table(run.visits, found.repair.visits)
  trips = trip_table(question, found.repair.visits, found.bound)
  gap = if changes.is_empty() or trips.is_empty() { "" } else { "\n" }
  run_heading(run, "{riders}, using {used}") + changes + gap + trips
}

fn riders_summary(visits: [Visit], bound: Bound) -> Text {
  if bound.trips.is_empty() { return "no riders" }
  "{bound.riders.with_commas()} of {boardings(visits).with_noun("rider", "riders")}"
}

fn change_table(counted: [Visit], repaired: [Visit]) -> Text {
  if counted == repaired { return "" }

  var rows: List<List<Text>> = [["#", "Stop", "Count", "Counted", "Repaired"]]
  for at, before in counted {
    after = repaired[at]
    if before.on != after.on {
      rows.push(["{at + 1}", before.stop, "on", "{before.on}", "{after.on}"])
    }

    if before.off != after.off {
      rows.push(["{at + 1}", before.stop, "off", "{before.off}", "{after.off}"])
    }
  }

  unicode.format_table(rows, [:right, :left, :left, :right, :right])
}

// Stops are numbered along the run, to tell a loop's two visits to one stop apart.
fn trip_table(question: Question, visits: [Visit], bound: Bound) -> Text {
  if bound.trips.is_empty() { return "" }

  var rows: List<List<Text>> = [["#", "From", "#", "To", "Riders", "Asked"]]
  for trip in bound.trips {
    from = visits[trip.from].stop
    to = visits[trip.to].stop
    var row: List<Text> = ["{trip.from + 1}", from, "{trip.to + 1}", to, "{trip.riders}"]
    if question.covers(from, to) { row.push("yes") }
    rows.push(row)
  }

  unicode.format_table(rows, [:right, :left, :right, :left, :right])
}

fn run_heading(run: Run, summary: Str) -> Text {
  "\nRun {replace_control_chars(run.id.label())}: {summary}\n"
}
