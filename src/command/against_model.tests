// Holds what the command prints for generated runs against the slow model.
import server/scenarios { CommandResult, run_command, write_file }
import /src/main { csv_of, with_tool }
import /src/model { Few, Stop, Stops }
import /src/question { Question }
import /src/runs { Visit }

// A run, and the model's repair of it. `size` is all that it counted, and `needed` is in changes.
data ModelRun { name: Text, visits: List<Visit>, repaired: List<Visit>, size: Int, needed: Int }

fn ModelRun.new(number: Int, counted: [(Stop, Few, Few)]) -> ModelRun {
  visits = model.visits_of(counted)
  repaired = model.first_come_first_kept(visits)
  size = visits.sum(visit => visit.on + visit.off)
  needed = size - repaired.sum(visit => visit.on + visit.off)
  ModelRun { name: "r{number}", visits, repaired, size, needed }
}

// The columns are run, stop, on, off, and one that can serve as a sequence.
fn ModelRun.rows(self) -> Text {
  var rows = ""
  for at, visit in @visits {
    rows.add("{@name},{visit.stop},{visit.on},{visit.off},{at}\n")
  }

  rows
}

fn ModelRun.has_doubled_row(self) -> Bool {
  any at, visit in @visits { @visits.get(at - 1) == visit and visit.on + visit.off > 0 }
}

// The answers for the runs kept so far. Each sheet starts with an empty run, which is always kept.
type Expected { smallest: Int = 0, largest: Int = 0, csv_rows: List<Text> = ["empty,,0,0,0"] }

// Takes in a run, whose true counts may be any of those that are `allowed`.
fn Expected.keep(edit self, run: ModelRun, allowed: [List<Visit>], question: Question) {
  stories = allowed.flat_map(visits => model.every_story(visits))
  answers = stories.map(story => model.answer_for(question, run.visits, story))
  least = answers.min() else panic("the allowed counts have a story")
  most = answers.max() else panic("the allowed counts have a story")
  @smallest += least
  @largest += most
  @csv_rows.push("{run.name},,{run.repaired.sum(visit => visit.on)},{least},{most}")
}

// Runs the command for its report and for its CSV, and returns both once their answers are checked.
fn Expected.check(self, command: Str, sheet: Str) -> (CommandResult, CommandResult) {
  report = run_command(command, input: sheet)
  expect report.exit_code == 0
  expect report.stdout.contains("Smallest possible: {@smallest}\nLargest possible:  {@largest}\n")

  as_csv = run_command("{command} --csv", input: sheet)
  expect as_csv.exit_code == 0 and as_csv.stdout == csv_of(@csv_rows)
  (report, as_csv)
}

type Day = List<[(Stop, Few, Few); 5]> where 1 <= it.size <= 4
type WholePercent = Int where 0 <= it <= 100

test "the answers, their warning and the runs set aside are the model's" (
  day: Day,
  from: Stops,
  to: Stops,
  both_ways: Bool,
  strictness: WholePercent,
) with scenarios {
  percent = 100 - strictness
  question = model.question_of(from, to, both_ways)

  // The empty run makes every stop known.
  var sheet = Stop.all.map(stop => "empty,{stop.name},0,0,{Int(stop)}\n").join("")
  var last_column = "note"  // It's only a sequence if a doubled row needs one.
  var expected = Expected {}, set_aside = List<Text>(), rests_on_repair = false
  for number, counted in day {
    run = ModelRun(number, counted)
    sheet.add(run.rows())
    if run.has_doubled_row() { last_column = "sequence" }
    if run.needed * 100 > percent * run.size {
      set_aside.push("{run.name} {run.needed} {percent * run.size / 100}")
      continue
    }

    if model.every_story(run.visits).is_empty() { rests_on_repair = true }
    expected.keep(run, [run.repaired], question)
  }

  members = from.map(stop => "here,{stop.name}\n") + to.map(stop => "there,{stop.name}\n")
  direction = if both_ways { " --both-ways" } else { "" }
  with_tool(() => {
    write_file("ends.csv", "group,stop\n" + members.join(""))
    command = "- --groups ends.csv --from here --to there --max-repair {percent}%{direction}"
    (outcome, as_csv) = expected.check(command, "run,stop,on,off,{last_column}\n{sheet}")
    expect outcome.stdout.contains("repaired.\nOther repairs, just as small") == rests_on_repair
    rows = outcome.stdout.lines().filter(line => line.starts_with("r"))
    expect rows.map(row => row.words().list().join(" ")) == set_aside

    expect as_csv.stderr.contains("Other repairs, just as small") == rests_on_repair
    expect as_csv.stderr.lines().filter(line => line.starts_with("r")) == rows
    expect as_csv.stderr.is_empty() == (set_aside.is_empty() and not rests_on_repair)
  })
}

type ShortDay = List<[(Stop, Few, Few); 3]> where 1 <= it.size <= 3
type Slack = Int where 0 <= it <= 5

test "with doubt, the answers and the budgets are the model's" (
  day: ShortDay,
  from: Stops,
  to: Stops,
  both_ways: Bool,
  max_repair: Slack,
  doubt: Slack,
  is_share: Bool,
) with scenarios {
  question = model.question_of(from, to, both_ways)
  var sheet = "run,stop,on,off,sequence\nempty,depot,0,0,0\n"
  var expected = Expected {}, budgets = if is_share { 0 } else { doubt }, kept = 1
  for number, counted in day {
    run = ModelRun(number, counted)
    sheet.add(run.rows())
    if run.needed > max_repair { continue }

    budget = max(if is_share { run.size * doubt / 10 } else { doubt }, run.needed)
    allowed = model.balanced_within(run.visits, budget).map(((balanced, _)) => balanced)
    expected.keep(run, allowed, question)
    budgets += budget
    kept += 1
  }

  // This run is always set aside, and makes every stop known.
  for stop in Stop.all { sheet.add("last,{stop.name},2,0,{Int(stop)}\n") }

  ends = from.map(stop => "--from {stop.name}") + to.map(stop => "--to {stop.name}")
  direction = if both_ways { " --both-ways" } else { "" }
  command = "- {ends.join(" ")} --max-repair {max_repair}{direction}"
  limit = if is_share { "{doubt * 10}%" } else { "{doubt}" }
  changes = budgets.with_noun("change", "changes")
  with_tool(() => {
    // This has the two answers, and then the riders in all.
    usual = run_command(command, input: sheet).stdout
      .split_text("\n\n")
      .list()[1..3]
      .flat_map(text => text.words().filter_map(word => word.to_int()))
    (outcome, _) = expected.check("{command} --doubt {limit}", sheet)
    expect not outcome.stdout.contains("Repairs")
    expect outcome.stdout.contains("""
      Smallest possible: {expected.smallest}
      Largest possible:  {expected.largest}

      That allows for up to {changes} on {kept.with_noun("run", "runs")}.
      Without doubt, it's {usual[0]} to {usual[1]}, out of {usual[2].with_noun("rider", "riders")}.
      """)
  })
}
