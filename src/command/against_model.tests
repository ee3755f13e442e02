// Holds what the command prints for generated runs against the slow model.
import server/scenarios { run_command, write_file }
import /src/main { csv_of, with_tool }
import /src/model { Few, Stop, Stops }

type Day = List<[(Stop, Few, Few); 5]> where 1 <= it.size <= 4
type WholePercent = Int where 0 <= it <= 100

test "the answers, their warning and the runs set aside are the model's" (
  day: Day,
  from: Stops,
  to: Stops,
  both_ways: Bool,
  strictness: WholePercent,
) with scenarios {
  percent = 100 - strictness

  // This run is always kept, and makes every stop known.
  var sheet = Stop.all.map(stop => "empty,{stop.name},0,0,{Int(stop)}\n").join("")
  var last_column = "note"  // It's only a sequence if a doubled row needs one.
  var smallest = 0, largest = 0, set_aside = List<Text>(), rests_on_repair = false
  var csv_rows: List<Text> = ["empty,,0,0,0"]
  for number, counted in day {
    visits = model.visits_of(counted)
    for at, visit in visits {
      sheet.add("r{number},{visit.stop},{visit.on},{visit.off},{at}\n")
      if visits.get(at - 1) == visit and visit.on + visit.off > 0 { last_column = "sequence" }
    }

    repaired = model.first_come_first_kept(visits)
    size = visits.sum(visit => visit.on + visit.off)
    needed = size - repaired.sum(visit => visit.on + visit.off)
    if needed * 100 > percent * size {
      set_aside.push("r{number} {needed} {percent * size / 100}")
      continue
    }

    if model.every_story(visits).is_empty() { rests_on_repair = true }
    answers = model.every_story(repaired).map(story => story.count(rider => {
      (start, end) = (counted[rider.from].0, counted[rider.to].0)
      (from.has(start) and to.has(end)) or (both_ways and from.has(end) and to.has(start))
    }))

    least = answers.min() else panic("a repaired run has a story")
    most = answers.max() else panic("a repaired run has a story")
    smallest += least
    largest += most
    csv_rows.push("r{number},,{repaired.sum(visit => visit.on)},{least},{most}")
  }

  members = from.map(stop => "here,{stop.name}\n") + to.map(stop => "there,{stop.name}\n")
  direction = if both_ways { " --both-ways" } else { "" }
  with_tool(() => {
    write_file("ends.csv", "group,stop\n" + members.join(""))
    command = "- --groups ends.csv --from here --to there --max-repair {percent}%{direction}"
    input = "run,stop,on,off,{last_column}\n{sheet}"
    outcome = run_command(command, input: input)
    expect outcome.exit_code == 0
    expect outcome.stdout.contains("Smallest possible: {smallest}\nLargest possible:  {largest}\n")
    expect outcome.stdout.contains("repaired.\nOther repairs, just as small") == rests_on_repair
    rows = outcome.stdout.lines().filter(line => line.starts_with("r"))
    expect rows.map(row => row.words().list().join(" ")) == set_aside

    as_csv = run_command("{command} --csv", input: input)
    expect as_csv.exit_code == 0 and as_csv.stdout == csv_of(csv_rows)
    expect as_csv.stderr.contains("Other repairs, just as small") == rests_on_repair
    expect as_csv.stderr.lines().filter(line => line.starts_with("r")) == rows
    expect as_csv.stderr.is_empty() == (set_aside.is_empty() and not rests_on_repair)
  })
}

type ShortDay = List<[(Stop, Few, Few); 3]> where 1 <= it.size <= 3
type Slack = Int where 0 <= it <= 5

test "with doubt, the answers and the budgets are the model's" (
  day: ShortDay,
  from: Stops,
  to: Stops,
  both_ways: Bool,
  max_repair: Slack,
  doubt: Slack,
  is_share: Bool,
) with scenarios {
  // This run is always kept. The last is always set aside, and makes every stop known.
  var sheet = "run,sequence,stop,on,off\nempty,0,depot,0,0\n"
  var smallest = 0, largest = 0, budgets = if is_share { 0 } else { doubt }, kept = 1
  var csv_rows: List<Text> = ["empty,,0,0,0"]
  for number, counted in day {
    visits = model.visits_of(counted)
    for at, visit in visits {
      sheet.add("r{number},{at},{visit.stop},{visit.on},{visit.off}\n")
    }

    size = visits.sum(visit => visit.on + visit.off)
    repaired = model.first_come_first_kept(visits)
    needed = size - repaired.sum(visit => visit.on + visit.off)
    if needed > max_repair { continue }

    budget = max(if is_share { size * doubt / 10 } else { doubt }, needed)
    stories =
      model.balanced_within(visits, budget).flat_map(((balanced, _)) => model.every_story(balanced))
    answers = stories.map(story => story.count(rider => {
      (start, end) = (counted[rider.from].0, counted[rider.to].0)
      (from.has(start) and to.has(end)) or (both_ways and from.has(end) and to.has(start))
    }))

    least = answers.min() else panic("a budget is enough to balance its run")
    most = answers.max() else panic("a budget is enough to balance its run")
    smallest += least
    largest += most
    csv_rows.push("r{number},,{repaired.sum(visit => visit.on)},{least},{most}")
    budgets += budget
    kept += 1
  }

  for stop in Stop.all { sheet.add("last,{Int(stop)},{stop.name},2,0\n") }

  ends = from.map(stop => "--from {stop.name}") + to.map(stop => "--to {stop.name}")
  direction = if both_ways { " --both-ways" } else { "" }
  command = "- {ends.join(" ")} --max-repair {max_repair}{direction}"
  limit = if is_share { "{doubt * 10}%" } else { "{doubt}" }
  changes = budgets.with_noun("change", "changes")
  with_tool(() => {
    // This has the two answers, and then the riders in all.
    usual = run_command(command, input: sheet).stdout
      .split_text("\n\n")
      .list()[1..3]
      .flat_map(text => text.words().filter_map(word => word.to_int()))
    outcome = run_command("{command} --doubt {limit}", input: sheet)
    expect outcome.exit_code == 0 and not outcome.stdout.contains("Repairs")
    expect outcome.stdout.contains("""
      Smallest possible: {smallest}
      Largest possible:  {largest}

      That allows for up to {changes} on {kept.with_noun("run", "runs")}.
      Without doubt, it's {usual[0]} to {usual[1]}, out of {usual[2].with_noun("rider", "riders")}.
      """)

    as_csv = run_command("{command} --doubt {limit} --csv", input: sheet)
    expect as_csv.exit_code == 0 and as_csv.stdout == csv_of(csv_rows)
  })
}
