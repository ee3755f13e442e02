// These tests run the real main on a simulated machine.
import server/scenarios { CommandResult, run_command, start_command, write_file }
import ./model { Few, Stop }

const counts = """
  run,stop,on,off
  am,Elm,5,0
  am,Oak,3,2
  am,Mill,0,4
  am,Park,0,2
  pm,Park,4,0
  pm,Mill,1,1
  pm,Oak,1,2
  pm,Elm,0,2
  """

const groups = """
  group,stop
  west,Elm
  east,Mill
  west,Oak
  east,Park
  north,Elm
  north,Okk
  Park,Mill
  """

fn with_tool(scene: fn()) {
  scenarios.run(
    main,
    autostart: false,
    files: [("counts.csv", counts), ("groups.csv", groups)],
    scene,
  )
}

fn refused(message: Str) -> CommandResult {
  CommandResult { exit_code: 2, stderr: "trips: {message}\n" }
}

// The end of a report whose two answers come from the same trips.
fn both_tables(answer: Int, tables: Str) -> Text {
  "\n== Trips that give the smallest answer, {answer} ==\n\n{tables}\n"
    + "\n== Trips that give the largest answer, {answer} ==\n\n{tables}\n"
}

const elm_to_mill = "--from Elm --to Mill"
const full_report: [u8] = embed "../test/elm_to_mill.out"

test "the report has both answers, the repairs and both tables" with scenarios {
  with_tool(() => {
    expect run_command("counts.csv {elm_to_mill}")
      == CommandResult { stdout: full_report.utf8_lossy() }
  })
}

test "the counts can come from standard input" with scenarios {
  with_tool(() => {
    expect run_command("- {elm_to_mill}", input: counts) == run_command("counts.csv {elm_to_mill}")
  })
}

test "several stops make a group, and naming one twice counts it once" with scenarios {
  with_tool(() => {
    printed = run_command("counts.csv --from Elm --from Oak --from Elm --to Mill --to Park").stdout
    expect printed.starts_with(
      "Riders from Elm, Oak\n         to Mill, Park\n\nSmallest possible: 6\nLargest possible:  6\n"
    )
  })
}

test "a group stands for its stops, and can overlap the others that are named" with scenarios {
  with_tool(() => {
    expect run_command("counts.csv --groups groups.csv --from west --to east --to Mill --to Oak")
      == run_command("counts.csv --from Elm --from Oak --to Mill --to Park --to Oak")
  })
}

test "--both-ways adds those who cross a split in the other direction" with scenarios {
  with_tool(() => {
    printed = run_command("counts.csv --groups groups.csv --from west --to east --both-ways").stdout
    expect printed.contains("or the other way\n\nSmallest possible: 10\nLargest possible:  10\n")
    expect printed.contains("Run am: 6 of 8 riders") and printed.contains("Run pm: 4 of 5 riders")
  })
}

test "a doubtful group is refused" with scenarios {
  with_tool(() => {
    expect run_command("counts.csv --groups groups.csv --from north --to east")
      == refused("group \"north\" has the stop \"Okk\", which is on no run")
    expect run_command("counts.csv --groups groups.csv --from west --to Park")
      == refused("\"Park\" is both a stop and a group, so rename the group")
    expect run_command("counts.csv --groups counts.csv {elm_to_mill}")
      == refused("counts.csv: line 1: the header has no column called group")
  })
}

test "a question needs both ends, and real stops" with scenarios {
  with_tool(() => {
    expect run_command("counts.csv --from Elm --to mill")
      == refused("there's no stop or group called \"mill\"")
    missing = run_command("counts.csv --from Elm")
    expect missing.exit_code == 2 and missing.stderr.contains("--to: name at least one stop")
  })
}

test "a second --groups or --max-repair is refused, and doesn't replace the first" with scenarios {
  with_tool(() => {
    write_file("more.csv", "group,stop\nwest,Oak\n")
    (options, repeated) = each(
      ("--groups groups.csv --groups more.csv", "--groups"),
      ("--groups groups.csv --max-repair 0 --max-repair 10%", "--max-repair"),
    )

    outcome = run_command("counts.csv --from west --to Mill {options}")
    expect outcome.exit_code == 2 and outcome.stdout == "" and outcome.stderr.contains(repeated)
  })
}

test "a run is kept at the allowance, and set aside just past it" with scenarios {
  with_tool(() => {
    // The pm run counted 11, and needs 1 change.
    (enough, too_little) = each(("1", "0"), ("9.1%", "9.09%"))
    question = "counts.csv --from Park --from Elm --to Mill"
    kept = run_command("{question} --max-repair {enough}")
    expect kept == run_command(question)
    expect kept.stdout.contains("Smallest possible: 2\nLargest possible:  4\n")

    strict = run_command("{question} --max-repair {too_little}")
    expect strict.exit_code == 0 and not strict.stdout.contains("Run pm")
    expect strict.stdout.contains("""
      Smallest possible: 1
      Largest possible:  3

      That's out of 8 riders on 1 run, 0 of them repaired.

      == Set aside, and not in the answers: 1 run ==

      Run  Changes needed  Allowed
      pm                1        0
      """)
  })
}

test "with every run set aside there's no answer, which isn't the same as 0" with scenarios {
  with_tool(() => {
    input = "run,stop,on,off\nam,Elm,9,0\nam,Mill,0,2\n"
    expect run_command("- {elm_to_mill} --max-repair 6", input: input) == CommandResult {
      exit_code: 1,
      stderr: "trips: every run needs more repair than --max-repair allows\n",
      stdout: """
        Riders from Elm
                 to Mill

        There's no answer, since every run was set aside.

        == Set aside, and not in the answers: 1 run ==

        Run  Changes needed  Allowed
        am                7        6

        """,
    }
  })
}

test "with no allowance given, even a run that loses every count is kept" with scenarios {
  with_tool(() => {
    outcome = run_command("- {elm_to_mill}", input: "run,stop,on,off\nam,Elm,0,3\nam,Mill,4,0\n")
    expect outcome.exit_code == 0 and outcome.stdout.contains("Run am: 7 changes\n")
    expect outcome.stdout.ends_with("answer, 0 ==\n\nRun am: no riders\n")
  })
}

test "names can't send control characters to the terminal" with scenarios {
  with_tool(() => {
    input = "run,stop,on,off\n\u{1b}r,\u{1b}a,2,0\n\u{1b}r,b,0,1\n"
    printed = run_command("- --from \u{1b}a --to b", input: input).stdout
    expect printed.contains("\u{fffd}a") and not printed.contains("\u{1b}")
  })
}

test "dates and set-aside stops can't send control characters either" with scenarios {
  with_tool(() => {
    input = "run,date,stop,on,off\nr,\u{1b}1,a,0,0\nr,\u{1b}2,\u{1b}b,0,1\n"
    printed = run_command("- --from a --to \u{1b}b --max-repair 0", input: input).stdout
    expect printed.contains("Run r (\u{fffd}1)") and printed.contains("answers: \u{fffd}b\n")
    expect not printed.contains("\u{1b}")
  })
}

test "counts that can't be read are refused" with scenarios {
  with_tool(() => {
    write_file("short.csv", "run,stop,on\n")
    write_file("latin1.csv", [u8(0xe9), u8(0x0a)])
    expect run_command("gone.csv {elm_to_mill}") == refused("\"gone.csv\": no such file or folder")
    expect run_command("short.csv {elm_to_mill}")
      == refused("short.csv: line 1: the header has no column called off")
    expect run_command("latin1.csv {elm_to_mill}")
      == refused("latin1.csv: the file isn't UTF-8 text")
  })
}

// Twelve people go from Elm to one stop, which their two runs spell differently.
fn expect_spellings_refused(first: Str, second: Str) {
  input = "run,stop,on,off\n1,Elm,5,0\n1,{first},0,5\n2,Elm,7,0\n2,{second},0,7\n"
  write_file("ends.csv", "group,stop\nend,{first}\n")
  expect run_command("- --groups ends.csv --from Elm --to end", input: input) == refused(
    "-: line 5: \"{second}\" looks like \"{first}\" on line 3, so make them the same or plainly "
      + "different"
  )
}

test "a stop that's spelled two ways is refused, and doesn't lose its riders" with scenarios {
  with_tool(() => {
    expect_spellings_refused("Oak St", each("oak st", "Oak\u{a0}St", "Oak  St"))
  })
}

test "a missing space doesn't make another stop" with scenarios {
  with_tool(() => expect_spellings_refused("Oak / Main", "Oak/Main"))
}

test "another style of quote doesn't make another stop or group" with scenarios {
  with_tool(() => {
    expect_spellings_refused("O'Hare", "O´Hare")

    write_file("zoo.csv", "group,stop\n“Zoo”,Oak\n« ZOO »,Mill\n")
    expect run_command("counts.csv --groups zoo.csv --from Elm --to “Zoo”") == refused(
      "zoo.csv: line 3: \"« ZOO »\" looks like \"“Zoo”\" on line 2, so make them the same or "
        + "plainly different"
    )
  })
}

test "Turkish capitals don't make another stop or date" with scenarios {
  with_tool(() => {
    expect_spellings_refused("Kadıköy", "KADIKÖY")
    expect_spellings_refused("Şişli", "ŞİŞLİ")

    input = "date,run,stop,on,off\nSalı,1,Elm,5,0\nSALI,1,Mill,0,5\n"
    expect run_command("- {elm_to_mill}", input: input) == refused(
      "-: line 3: \"SALI\" looks like \"Salı\" on line 2, so make them the same or plainly different"
    )
  })
}

test "names keep their spelling, and a space between digits tells them apart" with scenarios {
  with_tool(() => {
    input = """
      date,run,stop,on,off
      1 11 2027,2 12,Elm,5,0
      1 11 2027,2 12,Kadıköy,0,5
      11 1 2027,21 2,Elm,7,0
      11 1 2027,21 2,O´Hare,0,3
      11 1 2027,21 2,Kadıköy,0,4
      """

    expect run_command("- --from Elm --to Kadıköy --csv", input: input)
      == CommandResult { stdout: csv_of(["2 12,1 11 2027,5,5,5", "21 2,11 1 2027,7,4,4"]) }
    expect run_command("- --from Elm --to KADIKÖY", input: input)
      == refused("there's no stop or group called \"KADIKÖY\"")
  })
}

test "two days of one run are two runs, and their miscounts don't cancel" with scenarios {
  with_tool(() => {
    input = """
      date,run,stop,on,off
      Mon,0700,Elm,5,0
      Mon,0700,Mill,0,3
      Tue,0700,Elm,3,0
      Tue,0700,Mill,0,5
      """

    outcome = run_command("- {elm_to_mill} --max-repair 0", input: input)
    expect outcome.exit_code == 1
    expect outcome.stdout == """
      Riders from Elm
               to Mill

      There's no answer, since every run was set aside.

      == Set aside, and not in the answers: 2 runs ==

      Run         Changes needed  Allowed
      0700 (Mon)               2        0
      0700 (Tue)               2        0

      """
  })
}

test "an invisible character in a heading doesn't turn its column off" with scenarios {
  with_tool(() => {
    mark = each("\u{feff}\u{feff}", "\u{200b}")
    dated = """
      {mark}date,run,stop,on,off
      Mon,1,Elm,5,0
      Mon,1,Oak,0,0
      Tue,1,Oak,0,0
      Tue,1,Mill,0,5
      """

    expect run_command("- {elm_to_mill} --csv", input: dated) == CommandResult {
      stdout: csv_of(["1,Mon,0,0,0", "1,Tue,0,0,0"]),
      stderr: "Other repairs, just as small, may give other answers.\n",
    }

    backward = "run,{mark}sequence,stop,on,off\n1,2,Elm,5,0\n1,1,Mill,0,5\n"
    expect run_command("- {elm_to_mill}", input: backward)
      == refused("-: line 3: sequence is 1, but must be greater than the 2 above it in its run")
  })
}

test "a name and a date that come back together are refused" with scenarios {
  with_tool(() => {
    input = """
      date,run,stop,on,off
      Mon,0700,Elm,5,0
      Tue,0700,Elm,3,0
      Mon,0700,Mill,0,5
      Tue,0700,Mill,0,3
      """

    expect run_command("- {elm_to_mill}", input: input) == refused(
      "-: line 4: run \"0700 (Mon)\" appeared earlier, and a run's rows must be together"
    )
  })
}

test "a sequence that was sorted as text is refused, and nobody travels backward" with scenarios {
  with_tool(() => {
    input = """
      run,sequence,stop,on,off
      0700,1,Elm,6,0
      0700,10,Mill,2,3
      0700,2,Oak,3,2
      0700,20,Park,0,6
      """

    expect run_command("- --from Mill --to Oak --max-repair 0", input: input)
      == refused("-: line 4: sequence is 2, but must be greater than the 10 above it in its run")
  })
}

test "a row that's pasted twice is refused, and doesn't pass as a miscount" with scenarios {
  with_tool(() => {
    input = "run,stop,on,off\n0700,Elm,5,0\n0700,Oak,3,2\n0700,Oak,3,2\n0700,Mill,0,6\n"
    expect run_command("- {elm_to_mill}", input: input) == refused(
      "-: line 4: this row repeats the one above it, so remove it, or add a sequence column if "
        + "both are meant"
    )
  })
}

test "rising sequence numbers show that two equal rows are both meant" with scenarios {
  with_tool(() => {
    input = """
      run,sequence,stop,on,off
      0700,2,Elm,5,0
      0700,9,Oak,0,1
      0700,10,Oak,0,1
      0700,30,Mill,0,3
      """

    tables = both_tables(3, """
      Run 0700: 3 of 5 riders
      #  From  #  To    Riders  Asked
      1  Elm   2  Oak        1
      1  Elm   3  Oak        1
      1  Elm   4  Mill       3  yes
      """)

    expect run_command("- {elm_to_mill}", input: input) == CommandResult {
      stdout: """
        Riders from Elm
                 to Mill

        Smallest possible: 3
        Largest possible:  3

        That's out of 5 riders on 1 run, 0 of them repaired.
        {tables}
        """,
    }
  })
}

test "an answer that rests on a repair says so" with scenarios {
  with_tool(() => {
    input = "run,stop,on,off\n0700,Elm,5,0\n0700,Oak,5,0\n0700,Mill,0,5\n"
    tables = both_tables(5, """
      Run 0700: 5 of 5 riders
      #  From  #  To    Riders  Asked
      1  Elm   3  Mill       5  yes
      """)

    expect run_command("- {elm_to_mill}", input: input) == CommandResult {
      stdout: """
        Riders from Elm
                 to Mill

        Smallest possible: 5
        Largest possible:  5

        That's out of 5 riders on 1 run, 1 of them repaired.
        Other repairs, just as small, may give other answers.

        == Repairs ==

        Run 0700: 5 changes
        #  Stop  Count  Counted  Repaired
        2  Oak   on           5         0
        {tables}
        """,
    }
  })
}

test "one repaired day is enough for that warning, and each heading has its date" with scenarios {
  with_tool(() => {
    input = """
      run,Sequence,stop,on,off,DATE
      0700,1,Elm,5,0,Mon
      0700,2,Mill,0,5,Mon
      0730,0,Elm,2,0,Mon
      0730,7,Mill,0,2,Mon
      0700,1,Elm,4,0,Tue
      0700,2,Mill,0,3,Tue
      """

    tables = both_tables(10, """
      Run 0700 (Mon): 5 of 5 riders
      #  From  #  To    Riders  Asked
      1  Elm   2  Mill       5  yes

      Run 0730 (Mon): 2 of 2 riders
      #  From  #  To    Riders  Asked
      1  Elm   2  Mill       2  yes

      Run 0700 (Tue): 3 of 3 riders
      #  From  #  To    Riders  Asked
      1  Elm   2  Mill       3  yes
      """)

    expect run_command("- {elm_to_mill}", input: input) == CommandResult {
      stdout: """
        Riders from Elm
                 to Mill

        Smallest possible: 10
        Largest possible:  10

        That's out of 10 riders on 3 runs, 1 of them repaired.
        Other repairs, just as small, may give other answers.

        == Repairs ==

        Run 0700 (Tue): 1 change
        #  Stop  Count  Counted  Repaired
        1  Elm   on           4         3
        {tables}
        """,
    }
  })
}

test "a stop that's only on set-aside runs is named, and doesn't look unused" with scenarios {
  with_tool(() => {
    input = """
      run,stop,on,off
      0700,Elm,5,0
      0700,Mill,0,5
      0730,Elm,40,0
      0730,School,0,30
      0730,Pool,0,3
      0730,Zoo,0,4
      """

    tables = both_tables(0, """
      Run 0700: 0 of 5 riders
      #  From  #  To    Riders  Asked
      1  Elm   2  Mill       5
      """)

    command = "- --from Elm --from Zoo --to School --to Zoo --max-repair 2"
    expect run_command(command, input: input) == CommandResult {
      stdout: """
        Riders from Elm, Zoo
                 to School, Zoo

        Smallest possible: 0
        Largest possible:  0

        That's out of 5 riders on 1 run, 0 of them repaired.
        Only on set-aside runs, so not in the answers: Zoo, School

        == Set aside, and not in the answers: 1 run ==

        Run   Changes needed  Allowed
        0730               3        2
        {tables}
        """,
    }
  })
}

test "--doubt 0 takes in every smallest repair" with scenarios {
  with_tool(() => {
    input = "run,stop,on,off\n0700,Elm,5,0\n0700,Oak,5,0\n0700,Mill,0,5\n"
    command = "- --from Elm --to Mill --doubt 0"
    expect run_command(command, input: input) == CommandResult {
      stdout: """
        Riders from Elm
                 to Mill

        Smallest possible: 0
        Largest possible:  5

        That allows for up to 5 changes on 1 run.
        Without doubt, it's 5 to 5, out of 5 riders.

        == Trips that give the smallest answer, 0 ==

        Run 0700: 0 of 5 riders, using 5 of 5 changes
        #  Stop  Count  Counted  Repaired
        1  Elm   on           5         0

        #  From  #  To    Riders  Asked
        2  Oak   3  Mill       5

        == Trips that give the largest answer, 5 ==

        Run 0700: 5 of 5 riders, using 5 of 5 changes
        #  Stop  Count  Counted  Repaired
        2  Oak   on           5         0

        #  From  #  To    Riders  Asked
        1  Elm   3  Mill       5  yes

        """,
    }
  })
}

test "each run has its own budget, and each table its own counts" with scenarios {
  with_tool(() => {
    input = """
      run,date,stop,on,off
      0700,Mon,Elm,4,0
      0700,Mon,Mill,0,4
      0730,Mon,Mill,2,0
      0730,Mon,Elm,0,2
      0700,Tue,Elm,7,0
      0700,Tue,Mill,0,3
      """

    command = "- --from Elm --to Mill --doubt 3"
    expect run_command(command, input: input) == CommandResult {
      stdout: """
        Riders from Elm
                 to Mill

        Smallest possible: 6
        Largest possible:  12

        That allows for up to 10 changes on 3 runs.
        Without doubt, it's 7 to 7, out of 9 riders.

        == Trips that give the smallest answer, 6 ==

        Run 0700 (Mon): 3 of 3 riders, using 2 of 3 changes
        #  Stop  Count  Counted  Repaired
        1  Elm   on           4         3
        2  Mill  off          4         3

        #  From  #  To    Riders  Asked
        1  Elm   2  Mill       3  yes

        Run 0730 (Mon): 0 of 2 riders, using 0 of 3 changes
        #  From  #  To   Riders  Asked
        1  Mill  2  Elm       2

        Run 0700 (Tue): 3 of 3 riders, using 4 of 4 changes
        #  Stop  Count  Counted  Repaired
        1  Elm   on           7         3

        #  From  #  To    Riders  Asked
        1  Elm   2  Mill       3  yes

        == Trips that give the largest answer, 12 ==

        Run 0700 (Mon): 5 of 5 riders, using 2 of 3 changes
        #  Stop  Count  Counted  Repaired
        1  Elm   on           4         5
        2  Mill  off          4         5

        #  From  #  To    Riders  Asked
        1  Elm   2  Mill       5  yes

        Run 0730 (Mon): 0 of 2 riders, using 0 of 3 changes
        #  From  #  To   Riders  Asked
        1  Mill  2  Elm       2

        Run 0700 (Tue): 7 of 7 riders, using 4 of 4 changes
        #  Stop  Count  Counted  Repaired
        2  Mill  off          3         7

        #  From  #  To    Riders  Asked
        1  Elm   2  Mill       7  yes

        """,
    }
  })
}

test "--max-repair doesn't cap the budget, and doubt brings no run back" with scenarios {
  with_tool(() => {
    input = "run,stop,on,off\n0700,Elm,10,0\n0700,Mill,0,9\n0730,Elm,6,0\n0730,Zoo,0,4\n"
    command = "- --from Elm --to Mill --to Zoo --max-repair 1 --doubt 26%"
    expect run_command(command, input: input) == CommandResult {
      stdout: """
        Riders from Elm
                 to Mill, Zoo

        Smallest possible: 8
        Largest possible:  11

        That allows for up to 4 changes on 1 run.
        Without doubt, it's 9 to 9, out of 9 riders.
        Only on set-aside runs, so not in the answers: Zoo

        == Set aside, and not in the answers: 1 run ==

        Run   Changes needed  Allowed
        0730               2        1

        == Trips that give the smallest answer, 8 ==

        Run 0700: 8 of 8 riders, using 3 of 4 changes
        #  Stop  Count  Counted  Repaired
        1  Elm   on          10         8
        2  Mill  off          9         8

        #  From  #  To    Riders  Asked
        1  Elm   2  Mill       8  yes

        == Trips that give the largest answer, 11 ==

        Run 0700: 11 of 11 riders, using 3 of 4 changes
        #  Stop  Count  Counted  Repaired
        1  Elm   on          10        11
        2  Mill  off          9        11

        #  From  #  To    Riders  Asked
        1  Elm   2  Mill      11  yes

        """,
    }
  })
}

test "with doubt a count may rise from 0, but nobody rides round a loop" with scenarios {
  with_tool(() => {
    input = """
      run,stop,on,off
      0700,Elm,2,0
      0700,Oak,0,0
      0700,Elm,0,2
      0730,Oak,0,0
      0730,Elm,0,0
      """

    command = "- --from Elm --from Oak --to Elm --doubt 2"
    expect run_command(command, input: input) == CommandResult {
      stdout: """
        Riders from Elm, Oak
                 to Elm

        Smallest possible: 0
        Largest possible:  3

        That allows for up to 6 changes on 2 runs.
        Without doubt, it's 0 to 0, out of 0 riders.

        == Trips that give the smallest answer, 0 ==

        Run 0700: no riders, using 4 of 4 changes
        #  Stop  Count  Counted  Repaired
        1  Elm   on           2         0
        3  Elm   off          2         0

        Run 0730: no riders, using 0 of 2 changes

        == Trips that give the largest answer, 3 ==

        Run 0700: 2 of 2 riders, using 4 of 4 changes
        #  Stop  Count  Counted  Repaired
        1  Elm   on           2         0
        2  Oak   on           0         2

        #  From  #  To   Riders  Asked
        2  Oak   3  Elm       2  yes

        Run 0730: 1 of 1 rider, using 2 of 2 changes
        #  Stop  Count  Counted  Repaired
        1  Oak   on           0         1
        2  Elm   off          0         1

        #  From  #  To   Riders  Asked
        1  Oak   2  Elm       1  yes

        """,
    }
  })
}

test "with doubt, who crosses a split is a range" with scenarios {
  with_tool(() => {
    input = """
      run,stop,on,off
      0700,Elm,3,0
      0700,Oak,0,2
      0700,Mill,2,0
      0700,Park,0,2
      0800,Park,4,0
      0800,Mill,0,1
      0800,Elm,0,4
      """

    write_file("groups.csv", "group,stop\nwest,Elm\nwest,Oak\neast,Mill\neast,Park\n")
    command = "- --groups groups.csv --from west --to east --both-ways --doubt 0"
    expect run_command(command, input: input) == CommandResult {
      stdout: """
        Riders from Elm, Oak
                 to Mill, Park
                 or the other way

        Smallest possible: 3
        Largest possible:  5

        That allows for up to 2 changes on 2 runs.
        Without doubt, it's 4 to 4, out of 8 riders.

        == Trips that give the smallest answer, 3 ==

        Run 0700: 0 of 4 riders, using 1 of 1 change
        #  Stop  Count  Counted  Repaired
        1  Elm   on           3         2

        #  From  #  To    Riders  Asked
        1  Elm   2  Oak        2
        3  Mill  4  Park       2

        Run 0800: 3 of 4 riders, using 1 of 1 change
        #  Stop  Count  Counted  Repaired
        3  Elm   off          4         3

        #  From  #  To    Riders  Asked
        1  Park  2  Mill       1
        1  Park  3  Elm        3  yes

        == Trips that give the largest answer, 5 ==

        Run 0700: 1 of 4 riders, using 1 of 1 change
        #  Stop  Count  Counted  Repaired
        3  Mill  on           2         1

        #  From  #  To    Riders  Asked
        1  Elm   2  Oak        2
        1  Elm   4  Park       1  yes
        3  Mill  4  Park       1

        Run 0800: 4 of 4 riders, using 1 of 1 change
        #  Stop  Count  Counted  Repaired
        2  Mill  off          1         0

        #  From  #  To   Riders  Asked
        1  Park  3  Elm       4  yes

        """,
    }
  })
}

test "with doubt, a count stays within its limit" with scenarios {
  with_tool(() => {
    input = "run,stop,on,off\n0700,Elm,1000000000,0\n0700,Mill,0,999999999\n"
    command = "- --from Elm --to Mill --doubt 100%"
    expect run_command(command, input: input) == CommandResult {
      stdout: """
        Riders from Elm
                 to Mill

        Smallest possible: 0
        Largest possible:  1,000,000,000

        That allows for up to 1,999,999,999 changes on 1 run.
        Without doubt, it's 999,999,999 to 999,999,999, out of 999,999,999 riders.

        == Trips that give the smallest answer, 0 ==

        Run 0700: no riders, using 1,999,999,999 of 1,999,999,999 changes
        #  Stop  Count     Counted  Repaired
        1  Elm   on     1000000000         0
        2  Mill  off     999999999         0

        == Trips that give the largest answer, 1,000,000,000 ==

        Run 0700: 1,000,000,000 of 1,000,000,000 riders, using 1 of 1,999,999,999 changes
        #  Stop  Count    Counted    Repaired
        2  Mill  off    999999999  1000000000

        #  From  #  To        Riders  Asked
        1  Elm   2  Mill  1000000000  yes

        """,
    }
  })
}

test "with every run set aside, doubt makes no difference" with scenarios {
  with_tool(() => {
    input = "run,stop,on,off\n0700,Elm,5,0\n0700,Mill,0,3\n"
    outcome = run_command("- {elm_to_mill} --max-repair 1 --doubt 10", input: input)
    expect outcome == run_command("- {elm_to_mill} --max-repair 1", input: input)
    expect outcome.exit_code == 1 and outcome.stdout == """
      Riders from Elm
               to Mill

      There's no answer, since every run was set aside.

      == Set aside, and not in the answers: 1 run ==

      Run   Changes needed  Allowed
      0700               2        1

      """
  })
}

test "--doubt takes one number up to 1,000,000,000, or one share" with scenarios {
  with_tool(() => {
    input = "run,stop,on,off\n0700,Elm,5,0\n0700,Mill,0,3\n"
    expect run_command("- {elm_to_mill} --doubt 1000000000", input: input).stdout
      .contains("That allows for up to 1,000,000,000 changes on 1 run.\n")

    limit = each("1000000001", "99999999999999999999", "-1", "1.5", "101%", "1.234%", "1 --doubt 1")
    outcome = run_command("- {elm_to_mill} --doubt {limit}", input: input)
    expect outcome.exit_code == 2 and outcome.stdout == "" and outcome.stderr.contains("--doubt")
  })
}

fn csv_of(rows: [Text]) -> Text {
  "run,date,riders,smallest,largest\n" + rows.map(row => "{row}\n").join("")
}

const sides = "group,stop\nwest,Elm\nwest,Oak\neast,Mill\neast,Park\n"

test "--csv gives each run a row, even if none of its riders are asked about" with scenarios {
  with_tool(() => {
    write_file(
      "counts.csv",
      """
        run,stop,on,off
        0700,Elm,5,0
        0700,Oak,3,2
        0700,Mill,0,4
        0700,Park,0,2
        0730,Park,4,0
        0730,Mill,2,1
        0730,Oak,0,2
        0730,Elm,0,3
        """,
    )

    expect run_command("counts.csv {elm_to_mill} --csv")
      == CommandResult { stdout: csv_of(["0700,,8,1,3", "0730,,6,0,0"]) }
  })
}

test "--csv keeps the sheet's order, and gives each run its date" with scenarios {
  with_tool(() => {
    write_file("groups.csv", sides)
    write_file(
      "counts.csv",
      """
        date,run,stop,on,off
        Tue,0800,Park,4,0
        Tue,0800,Mill,2,1
        Tue,0800,Oak,0,2
        Tue,0800,Elm,0,3
        Tue,0700,Elm,5,0
        Tue,0700,Oak,3,2
        Tue,0700,Mill,0,4
        Tue,0700,Park,0,2
        Mon,0700,Elm,3,0
        Mon,0700,Oak,1,2
        Mon,0700,Mill,1,1
        Mon,0700,Park,0,2
        """,
    )

    expect run_command("counts.csv --csv --groups groups.csv --from west --to east --both-ways")
      == CommandResult { stdout: csv_of(["0800,Tue,6,5,5", "0700,Tue,8,6,6", "0700,Mon,5,2,2"]) }
  })
}

test "with doubt, each row allows for its run's budget" with scenarios {
  with_tool(() => {
    write_file("groups.csv", sides)
    write_file(
      "counts.csv",
      """
        run,stop,on,off
        0700,Elm,5,0
        0700,Oak,3,2
        0700,Mill,0,4
        0700,Park,0,2
        0730,Elm,4,0
        0730,Oak,2,1
        0730,Mill,1,2
        0730,Park,0,3
        """,
    )

    expect run_command("counts.csv --groups groups.csv --from west --to east --doubt 2 --csv")
      == CommandResult { stdout: csv_of(["0700,,8,5,7", "0730,,6,4,5"]) }
  })
}

test "doubt doesn't change a row's riders, so its largest may be above them" with scenarios {
  with_tool(() => {
    input = """
      run,date,stop,on,off
      0700,Mon,Elm,4,0
      0700,Mon,Mill,0,4
      0700,Tue,Elm,7,0
      0700,Tue,Mill,0,3
      """

    expect run_command("- {elm_to_mill} --doubt 0 --csv", input: input)
      == CommandResult { stdout: csv_of(["0700,Mon,4,4,4", "0700,Tue,3,3,7"]) }
  })
}

test "--csv has commas, line feeds and plain digits, whatever the counts used" with scenarios {
  with_tool(() => {
    lines = [
      `run;date;stop;on;off`,
      `7, express;Jan 4, 2027;Elm;1000000000;0`,
      `7, express;Jan 4, 2027;Mill;1000000000;1000000000`,
      `7, express;Jan 4, 2027;Park;0;1000000000`,
      `"the ""owl""";Jan 5;Elm;1500;0`,
      `"the ""owl""";Jan 5;Mill;0;1200`,
      `"the ""owl""";Jan 5;Park;0;300`,
    ]

    write_file("counts.csv", lines.map(line => "{line}\r\n").join(""))
    expect run_command("counts.csv {elm_to_mill} --csv") == CommandResult {
      stdout: csv_of([
        `"7, express","Jan 4, 2027",2000000000,1000000000,1000000000`,
        `"the ""owl""",Jan 5,1500,1200,1200`,
      ]),
    }
  })
}

test "a loop has one row, and so has a run with no riders" with scenarios {
  with_tool(() => {
    write_file(
      "counts.csv",
      """
        run,sequence,stop,on,off
        loop,10,Elm,3,0
        loop,20,Oak,2,1
        loop,30,Mill,0,2
        loop,40,Elm,0,2
        empty,10,Oak,0,0
        empty,20,Elm,0,0
        """,
    )

    expect run_command("counts.csv --from Oak --to Elm --csv")
      == CommandResult { stdout: csv_of(["loop,,5,2,2", "empty,,0,0,0"]) }
  })
}

test "with --csv, a mistake is refused without even the header" with scenarios {
  with_tool(() => {
    write_file("counts.csv", "run,stop,on,off\n0700,Elm,2,0\n0700,Mill,0,2\n")
    expect run_command("counts.csv --from Elm --to Pier --csv")
      == refused("there's no stop or group called \"Pier\"")
  })
}

test "with --csv, the report's warnings go to standard error" with scenarios {
  with_tool(() => {
    input = "run,stop,on,off\n0630,Elm,6,0\n0630,Zoo,0,4\n0700,Elm,10,0\n0700,Mill,0,9\n"
    (doubt, row, warning) = each(
      ("", "0700,,9,9,9", "Other repairs, just as small, may give other answers.\n"),
      (" --doubt 26%", "0700,,9,8,11", ""),
    )

    command = "- {elm_to_mill} --to Zoo --max-repair 1 --csv{doubt}"
    expect run_command(command, input: input) == CommandResult {
      stdout: csv_of([row]),
      stderr: """
        {warning}Only on set-aside runs, so not in the answers: Zoo

        == Set aside, and not in the answers: 1 run ==

        Run   Changes needed  Allowed
        0630               2        1

        """,
    }
  })
}

test "with --csv and every run set aside, there's just the header, and no answer" with scenarios {
  with_tool(() => {
    input = "run,stop,on,off\n\u{1b}[31mam,Elm,9,0\n\u{1b}[31mam,Mill,0,2\n"
    doubt = each("", " --doubt 9")
    expect run_command("- {elm_to_mill} --max-repair 6 --csv{doubt}", input: input)
      == CommandResult {
        exit_code: 1,
        stdout: csv_of([]),
        stderr: """
          == Set aside, and not in the answers: 1 run ==

          Run      Changes needed  Allowed
          \u{fffd}[31mam               7        6
          trips: every run needs more repair than --max-repair allows

          """,
      }
  })
}

test "the answers rest on a repair that drops alightings at both ends of a run" with scenarios {
  with_tool(() => {
    write_file(
      "counts.csv",
      "run,stop,on,off\n0700,Elm,2,1\n0700,Oak,1,0\n0700,Mill,0,2\n0700,Park,0,3\n",
    )

    expect run_command("counts.csv {elm_to_mill}") == CommandResult {
      stdout: """
        Riders from Elm
                 to Mill

        Smallest possible: 1
        Largest possible:  2

        That's out of 3 riders on 1 run, 1 of them repaired.
        Other repairs, just as small, may give other answers.

        == Repairs ==

        Run 0700: 3 changes
        #  Stop  Count  Counted  Repaired
        1  Elm   off          1         0
        4  Park  off          3         1

        == Trips that give the smallest answer, 1 ==

        Run 0700: 1 of 3 riders
        #  From  #  To    Riders  Asked
        1  Elm   3  Mill       1  yes
        1  Elm   4  Park       1
        2  Oak   3  Mill       1

        == Trips that give the largest answer, 2 ==

        Run 0700: 2 of 3 riders
        #  From  #  To    Riders  Asked
        1  Elm   3  Mill       2  yes
        2  Oak   4  Park       1

        """,
    }
  })
}

test "who crosses a split is a range if the run crosses it twice" with scenarios {
  with_tool(() => {
    write_file("groups.csv", sides)
    input = "run,stop,on,off\n1,Elm,2,0\n1,Mill,2,0\n1,Park,0,2\n1,Oak,0,2\n"
    command = "- --groups groups.csv --from west --to east --both-ways"
    expect run_command(command, input: input) == CommandResult {
      stdout: """
        Riders from Elm, Oak
                 to Mill, Park
                 or the other way

        Smallest possible: 0
        Largest possible:  4

        That's out of 4 riders on 1 run, 0 of them repaired.

        == Trips that give the smallest answer, 0 ==

        Run 1: 0 of 4 riders
        #  From  #  To    Riders  Asked
        1  Elm   4  Oak        2
        2  Mill  3  Park       2

        == Trips that give the largest answer, 4 ==

        Run 1: 4 of 4 riders
        #  From  #  To    Riders  Asked
        1  Elm   3  Park       2  yes
        2  Mill  4  Oak        2  yes

        """,
    }
  })
}

test "with --csv and doubt, a share sets aside just the run that's past it" with scenarios {
  with_tool(() => {
    input = """
      run,stop,on,off
      0630,Elm,6,0
      0630,Mill,0,5
      0700,Elm,7,0
      0700,Mill,0,6
      0730,Elm,2,0
      0730,Mill,0,2
      """

    command = "- {elm_to_mill} --max-repair 9.09% --doubt 3 --csv"
    expect run_command(command, input: input) == CommandResult {
      stdout: csv_of(["0700,,6,5,8", "0730,,2,1,3"]),
      stderr: """
        == Set aside, and not in the answers: 1 run ==

        Run   Changes needed  Allowed
        0630               1        0

        """,
    }
  })
}

test "a sheet may have tabs, empty rows, a long note and a comma in a name" with scenarios {
  with_tool(() => {
    write_file(
      "counts.tsv",
      "\t\t\t\t\n\nOff\tnote\t STOP \tRun\tOn\n0\t\"late,\nand wet\"\tElm, North\t0700\t4\n"
        + "\t\t\t\t\n1\t\tOak\t0700\t0\n3\t\tMill \t0700\t0",
    )

    expect run_command(`counts.tsv --from "Elm, North" --to Mill --csv`)
      == CommandResult { stdout: csv_of(["0700,,4,3,3"]) }
  })
}

test "ditto marks that would hide a run are refused" with scenarios {
  with_tool(() => {
    input = "run,stop,on,off,note\n1,Elm,5,0,rain\n1,Oak,0,5,\"\n2,Elm,7,0,\n2,Oak,0,7,\"\n"
    expect run_command("- --from Elm --to Oak", input: input)
      == refused("-: line 3: a quote opens here, and seems to take in the rows below it")
  })
}

test "a misspelled stop in a group is refused, and doesn't lose its riders" with scenarios {
  with_tool(() => {
    write_file("groups.csv", "group,stop\nwest,Elm\nwest,Okk\n")
    input = "run,stop,on,off\n1,Elm,2,0\n1,Oak,1,0\n1,Mill,0,3\n"
    expect run_command("- --groups groups.csv --from west --to Mill", input: input)
      == refused("group \"west\" has the stop \"Okk\", which is on no run")
  })
}

test "names that are only nearly alike keep their own riders" with scenarios {
  with_tool(() => {
    input = """
      run,stop,on,off
      1,Elm,255,0
      1,Café,0,1
      1,Cafe´,0,2
      1,ü,0,4
      1,u¨,0,8
      1,École,0,16
      1,ECOLE,0,32
      1,5'',0,64
      1,5\u{2033},0,128
      """

    expect run_command(`- --from Elm --to Café --to ü --to École --to "5''" --csv`, input: input)
      == CommandResult { stdout: csv_of(["1,,255,85,85"]) }
  })
}

test "two primes in place of a double one don't make another stop" with scenarios {
  with_tool(() => expect_spellings_refused("Pier 5\u{2033}", "PIER5′′"))
}

test "a reader that goes away ends the tool with 141" with scenarios {
  with_tool(() => {
    process = start_command("counts.csv {elm_to_mill}{each("", " --csv")}")
    process.close_output()
    expect process.wait_for_exit(1m) == 141
  })
}

type Day = List<[(Stop, Few, Few); 5]> where 1 <= it.size <= 4
type Stops = List<Stop> where 1 <= it.size <= 4
type WholePercent = Int where 0 <= it <= 100

test "the answers, their warning and the runs set aside are the model's" (
  day: Day,
  from: Stops,
  to: Stops,
  both_ways: Bool,
  strictness: WholePercent,
) with scenarios {
  percent = 100 - strictness

  // This run is always kept, and makes every stop known.
  var sheet = Stop.all.map(stop => "empty,{stop.name},0,0,{Int(stop)}\n").join("")
  var last_column = "note"  // It's only a sequence if a doubled row needs one.
  var smallest = 0, largest = 0, set_aside = List<Text>(), rests_on_repair = false
  var csv_rows: List<Text> = ["empty,,0,0,0"]
  for number, counted in day {
    visits = model.visits_of(counted)
    for at, visit in visits {
      sheet.add("r{number},{visit.stop},{visit.on},{visit.off},{at}\n")
      if visits.get(at - 1) == visit and visit.on + visit.off > 0 { last_column = "sequence" }
    }

    repaired = model.first_come_first_kept(visits)
    size = visits.sum(visit => visit.on + visit.off)
    needed = size - repaired.sum(visit => visit.on + visit.off)
    if needed * 100 > percent * size {
      set_aside.push("r{number} {needed} {percent * size / 100}")
      continue
    }

    if model.every_story(visits).is_empty() { rests_on_repair = true }
    answers = model.every_story(repaired).map(story => story.count(rider => {
      (start, end) = (counted[rider.from].0, counted[rider.to].0)
      (from.has(start) and to.has(end)) or (both_ways and from.has(end) and to.has(start))
    }))

    least = answers.min() else panic("a repaired run has a story")
    most = answers.max() else panic("a repaired run has a story")
    smallest += least
    largest += most
    csv_rows.push("r{number},,{repaired.sum(visit => visit.on)},{least},{most}")
  }

  members = from.map(stop => "here,{stop.name}\n") + to.map(stop => "there,{stop.name}\n")
  direction = if both_ways { " --both-ways" } else { "" }
  with_tool(() => {
    write_file("ends.csv", "group,stop\n" + members.join(""))
    command = "- --groups ends.csv --from here --to there --max-repair {percent}%{direction}"
    input = "run,stop,on,off,{last_column}\n{sheet}"
    outcome = run_command(command, input: input)
    expect outcome.exit_code == 0
    expect outcome.stdout.contains("Smallest possible: {smallest}\nLargest possible:  {largest}\n")
    expect outcome.stdout.contains("repaired.\nOther repairs, just as small") == rests_on_repair
    rows = outcome.stdout.lines().filter(line => line.starts_with("r"))
    expect rows.map(row => row.words().list().join(" ")) == set_aside

    as_csv = run_command("{command} --csv", input: input)
    expect as_csv.exit_code == 0 and as_csv.stdout == csv_of(csv_rows)
    expect as_csv.stderr.contains("Other repairs, just as small") == rests_on_repair
    expect as_csv.stderr.lines().filter(line => line.starts_with("r")) == rows
    expect as_csv.stderr.is_empty() == (set_aside.is_empty() and not rests_on_repair)
  })
}

type ShortDay = List<[(Stop, Few, Few); 3]> where 1 <= it.size <= 3
type Slack = Int where 0 <= it <= 5

test "with doubt, the answers and the budgets are the model's" (
  day: ShortDay,
  from: Stops,
  to: Stops,
  both_ways: Bool,
  max_repair: Slack,
  doubt: Slack,
  is_share: Bool,
) with scenarios {
  // This run is always kept. The last is always set aside, and makes every stop known.
  var sheet = "run,sequence,stop,on,off\nempty,0,depot,0,0\n"
  var smallest = 0, largest = 0, budgets = if is_share { 0 } else { doubt }, kept = 1
  var csv_rows: List<Text> = ["empty,,0,0,0"]
  for number, counted in day {
    visits = model.visits_of(counted)
    for at, visit in visits {
      sheet.add("r{number},{at},{visit.stop},{visit.on},{visit.off}\n")
    }

    size = visits.sum(visit => visit.on + visit.off)
    repaired = model.first_come_first_kept(visits)
    needed = size - repaired.sum(visit => visit.on + visit.off)
    if needed > max_repair { continue }

    budget = max(if is_share { size * doubt / 10 } else { doubt }, needed)
    stories =
      model.balanced_within(visits, budget).flat_map(((balanced, _)) => model.every_story(balanced))
    answers = stories.map(story => story.count(rider => {
      (start, end) = (counted[rider.from].0, counted[rider.to].0)
      (from.has(start) and to.has(end)) or (both_ways and from.has(end) and to.has(start))
    }))

    least = answers.min() else panic("a budget is enough to balance its run")
    most = answers.max() else panic("a budget is enough to balance its run")
    smallest += least
    largest += most
    csv_rows.push("r{number},,{repaired.sum(visit => visit.on)},{least},{most}")
    budgets += budget
    kept += 1
  }

  for stop in Stop.all { sheet.add("last,{Int(stop)},{stop.name},2,0\n") }

  ends = from.map(stop => "--from {stop.name}") + to.map(stop => "--to {stop.name}")
  direction = if both_ways { " --both-ways" } else { "" }
  command = "- {ends.join(" ")} --max-repair {max_repair}{direction}"
  limit = if is_share { "{doubt * 10}%" } else { "{doubt}" }
  changes = budgets.with_noun("change", "changes")
  with_tool(() => {
    // This has the two answers, and then the riders in all.
    usual = run_command(command, input: sheet).stdout
      .split_text("\n\n")
      .list()[1..3]
      .flat_map(text => text.words().filter_map(word => word.to_int()))
    outcome = run_command("{command} --doubt {limit}", input: sheet)
    expect outcome.exit_code == 0 and not outcome.stdout.contains("Repairs")
    expect outcome.stdout.contains("""
      Smallest possible: {smallest}
      Largest possible:  {largest}

      That allows for up to {changes} on {kept.with_noun("run", "runs")}.
      Without doubt, it's {usual[0]} to {usual[1]}, out of {usual[2].with_noun("rider", "riders")}.
      """)

    as_csv = run_command("{command} --doubt {limit} --csv", input: sheet)
    expect as_csv.exit_code == 0 and as_csv.stdout == csv_of(csv_rows)
  })
}

type Departure = early | late
type Weekday = mon | tue | wed
type Doors = List<(Few, Few)> where 1 <= it.size <= 3
type Week = List<(Departure, Weekday, Doors)> where 1 <= it.size <= 4

test "no trip joins two dates, and each day's run is treated as if it had its own name" (
  week: Week,
  max_repair: Few,
) with scenarios {
  // Each row has its own stop, whose name begins with the row's date.
  var dated = "run,stop,on,Date,off\n", renamed = "run,stop,on,off\n", stops = List<Text>()
  for (departure, day, doors) in week {
    for (on, off) in doors {
      stop = "{day.name}-{stops.size}"
      dated.add("{departure.name},{stop},{on}, {day.name},{off}\n")
      renamed.add("{departure.name} ({day.name}),{stop},{on},{off}\n")
      stops.push(stop)
    }
  }

  command = "- --from {stops[0]} --to {stops[stops.size / 2]} --max-repair {2 * max_repair}"
  with_tool(() => {
    outcome = run_command(command, input: dated)
    for line in outcome.stdout.lines() {
      [_, from, _, to, ..] = line.words().list() else continue
      if from.has('-') and to.has('-') { expect from.cut('-').0 == to.cut('-').0 }
    }

    expect outcome == run_command(command, input: renamed)
  })
}

// What becomes of a run when 1 change is allowed.
table Fate  | changes: Int {
  balanced  | 0
  repaired  | 1
  set_aside | 2
}

type Fates = List<(Fate, Stops)> where it.size <= 3

test "an answer ends by naming each of the question's stops that no run in it calls at" (
  fates: Fates,
  from: Stops,
  to: Stops,
) with scenarios {
  // The last run makes every stop known. The riders at the depot are all that need repair.
  var sheet = "run,stop,on,off\n"
  for number, (fate, stops) in fates {
    sheet.add("{number},depot,{fate.changes},0\n")
    for stop in stops { sheet.add("{number},{stop.name},0,0\n") }
  }

  for stop in Stop.all { sheet.add("last,{stop.name},1,0\n") }

  kept = fates.filter(((fate, _)) => fate is not :set_aside)
  var missing = List<Text>(), ending = "of them repaired.\n"
  for stop in from + to {
    if not kept.any(((_, stops)) => stops.has(stop)) { missing.push_unique(stop.name) }
  }

  if kept.any(((fate, _)) => fate is :repaired) {
    ending.add("Other repairs, just as small, may give other answers.\n")
  }

  if not missing.is_empty() {
    ending.add("Only on set-aside runs, so not in the answers: {missing.join(", ")}\n")
  }

  if kept.is_empty() { ending = "since every run was set aside.\n" }

  origins = from.map(stop => "--from {stop.name}").join(" ")
  with_tool(() => {
    write_file("ends.csv", "group,stop\n" + to.map(stop => "there,{stop.name}\n").join(""))
    outcome = run_command("- --groups ends.csv --to there {origins} --max-repair 1", input: sheet)
    expect outcome.stdout.contains("{ending}\n== Set aside")
  })
}
