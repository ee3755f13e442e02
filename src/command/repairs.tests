// The report, and what it says of the runs that were repaired or set aside.
import server/scenarios { CommandResult, run_command, write_file }
import /src/main { both_tables, elm_to_mill, with_tool }
import /src/model { Stop, Stops }

const full_report: [u8] = embed "../../test/elm_to_mill.out"

test "the report has both answers, the repairs and both tables" with scenarios {
  with_tool(() => {
    expect run_command("counts.csv {elm_to_mill}")
      == CommandResult { stdout: full_report.utf8_lossy() }
  })
}

test "an answer that rests on a repair says so" with scenarios {
  with_tool(() => {
    input = "run,stop,on,off\n0700,Elm,5,0\n0700,Oak,5,0\n0700,Mill,0,5\n"
    tables = both_tables(5, """
      Run 0700: 5 of 5 riders
      #  From  #  To    Riders  Asked
      1  Elm   3  Mill       5  yes
      """)

    expect run_command("- {elm_to_mill}", input: input) == CommandResult {
      stdout: """
        Riders from Elm
                 to Mill

        Smallest possible: 5
        Largest possible:  5

        That's out of 5 riders on 1 run, 1 of them repaired.
        Other repairs, just as small, may give other answers.

        == Repairs ==

        Run 0700: 5 changes
        #  Stop  Count  Counted  Repaired
        2  Oak   on           5         0
        {tables}
        """,
    }
  })
}

test "the answers rest on a repair that drops alightings at both ends of a run" with scenarios {
  with_tool(() => {
    write_file(
      "counts.csv",
      "run,stop,on,off\n0700,Elm,2,1\n0700,Oak,1,0\n0700,Mill,0,2\n0700,Park,0,3\n",
    )

    expect run_command("counts.csv {elm_to_mill}") == CommandResult {
      stdout: """
        Riders from Elm
                 to Mill

        Smallest possible: 1
        Largest possible:  2

        That's out of 3 riders on 1 run, 1 of them repaired.
        Other repairs, just as small, may give other answers.

        == Repairs ==

        Run 0700: 3 changes
        #  Stop  Count  Counted  Repaired
        1  Elm   off          1         0
        4  Park  off          3         1

        == Trips that give the smallest answer, 1 ==

        Run 0700: 1 of 3 riders
        #  From  #  To    Riders  Asked
        1  Elm   3  Mill       1  yes
        1  Elm   4  Park       1
        2  Oak   3  Mill       1

        == Trips that give the largest answer, 2 ==

        Run 0700: 2 of 3 riders
        #  From  #  To    Riders  Asked
        1  Elm   3  Mill       2  yes
        2  Oak   4  Park       1

        """,
    }
  })
}

test "one repaired day is enough for that warning, and each heading has its date" with scenarios {
  with_tool(() => {
    input = """
      run,Sequence,stop,on,off,DATE
      0700,1,Elm,5,0,Mon
      0700,2,Mill,0,5,Mon
      0730,0,Elm,2,0,Mon
      0730,7,Mill,0,2,Mon
      0700,1,Elm,4,0,Tue
      0700,2,Mill,0,3,Tue
      """

    tables = both_tables(10, """
      Run 0700 (Mon): 5 of 5 riders
      #  From  #  To    Riders  Asked
      1  Elm   2  Mill       5  yes

      Run 0730 (Mon): 2 of 2 riders
      #  From  #  To    Riders  Asked
      1  Elm   2  Mill       2  yes

      Run 0700 (Tue): 3 of 3 riders
      #  From  #  To    Riders  Asked
      1  Elm   2  Mill       3  yes
      """)

    expect run_command("- {elm_to_mill}", input: input) == CommandResult {
      stdout: """
        Riders from Elm
                 to Mill

        Smallest possible: 10
        Largest possible:  10

        That's out of 10 riders on 3 runs, 1 of them repaired.
        Other repairs, just as small, may give other answers.

        == Repairs ==

        Run 0700 (Tue): 1 change
        #  Stop  Count  Counted  Repaired
        1  Elm   on           4         3
        {tables}
        """,
    }
  })
}

test "with no allowance given, even a run that loses every count is kept" with scenarios {
  with_tool(() => {
    outcome = run_command("- {elm_to_mill}", input: "run,stop,on,off\nam,Elm,0,3\nam,Mill,4,0\n")
    expect outcome.exit_code == 0 and outcome.stdout.contains("Run am: 7 changes\n")
    expect outcome.stdout.ends_with("answer, 0 ==\n\nRun am: no riders\n")
  })
}

test "a run is kept at the allowance, and set aside just past it" with scenarios {
  with_tool(() => {
    // The pm run counted 11, and needs 1 change.
    (enough, too_little) = each(("1", "0"), ("9.1%", "9.09%"))
    question = "counts.csv --from Park --from Elm --to Mill"
    kept = run_command("{question} --max-repair {enough}")
    expect kept == run_command(question)
    expect kept.stdout.contains("Smallest possible: 2\nLargest possible:  4\n")

    strict = run_command("{question} --max-repair {too_little}")
    expect strict.exit_code == 0 and not strict.stdout.contains("Run pm")
    expect strict.stdout.contains("""
      Smallest possible: 1
      Largest possible:  3

      That's out of 8 riders on 1 run, 0 of them repaired.

      == Set aside, and not in the answers: 1 run ==

      Run  Changes needed  Allowed
      pm                1        0
      """)
  })
}

test "with every run set aside there's no answer, which isn't the same as 0" with scenarios {
  with_tool(() => {
    input = "run,stop,on,off\nam,Elm,9,0\nam,Mill,0,2\n"
    expect run_command("- {elm_to_mill} --max-repair 6", input: input) == CommandResult {
      exit_code: 1,
      stderr: "trips: every run needs more repair than --max-repair allows\n",
      stdout: """
        Riders from Elm
                 to Mill

        There's no answer, since every run was set aside.

        == Set aside, and not in the answers: 1 run ==

        Run  Changes needed  Allowed
        am                7        6

        """,
    }
  })
}

test "a stop that's only on set-aside runs is named, and doesn't look unused" with scenarios {
  with_tool(() => {
    input = """
      run,stop,on,off
      0700,Elm,5,0
      0700,Mill,0,5
      0730,Elm,40,0
      0730,School,0,30
      0730,Pool,0,3
      0730,Zoo,0,4
      """

    tables = both_tables(0, """
      Run 0700: 0 of 5 riders
      #  From  #  To    Riders  Asked
      1  Elm   2  Mill       5
      """)

    command = "- --from Elm --from Zoo --to School --to Zoo --max-repair 2"
    expect run_command(command, input: input) == CommandResult {
      stdout: """
        Riders from Elm, Zoo
                 to School, Zoo

        Smallest possible: 0
        Largest possible:  0

        That's out of 5 riders on 1 run, 0 of them repaired.
        Only on set-aside runs, so not in the answers: Zoo, School

        == Set aside, and not in the answers: 1 run ==

        Run   Changes needed  Allowed
        0730               3        2
        {tables}
        """,
    }
  })
}

// What becomes of a run when 1 change is allowed.
table Fate  | changes: Int {
  balanced  | 0
  repaired  | 1
  set_aside | 2
}

type Fates = List<(Fate, Stops)> where it.size <= 3

test "an answer ends by naming each of the question's stops that no run in it calls at" (
  fates: Fates,
  from: Stops,
  to: Stops,
) with scenarios {
  // The last run makes every stop known. The riders at the depot are all that need repair.
  var sheet = "run,stop,on,off\n"
  for number, (fate, stops) in fates {
    sheet.add("{number},depot,{fate.changes},0\n")
    for stop in stops { sheet.add("{number},{stop.name},0,0\n") }
  }

  for stop in Stop.all { sheet.add("last,{stop.name},1,0\n") }

  kept = fates.filter(((fate, _)) => fate is not :set_aside)
  var missing = List<Text>(), ending = "of them repaired.\n"
  for stop in from + to {
    if not kept.any(((_, stops)) => stops.has(stop)) { missing.push_unique(stop.name) }
  }

  if kept.any(((fate, _)) => fate is :repaired) {
    ending.add("Other repairs, just as small, may give other answers.\n")
  }

  if not missing.is_empty() {
    ending.add("Only on set-aside runs, so not in the answers: {missing.join(", ")}\n")
  }

  if kept.is_empty() { ending = "since every run was set aside.\n" }

  origins = from.map(stop => "--from {stop.name}").join(" ")
  with_tool(() => {
    write_file("ends.csv", "group,stop\n" + to.map(stop => "there,{stop.name}\n").join(""))
    outcome = run_command("- --groups ends.csv --to there {origins} --max-repair 1", input: sheet)
    expect outcome.stdout.contains("{ending}\n== Set aside")
  })
}
