// What the command accepts in the counts, and how it tells their runs and rows apart.
import server/scenarios { CommandResult, run_command, write_file }
import /src/main { both_tables, csv_of, elm_to_mill, refused, with_tool }
import /src/model { Few }

test "a sheet may have tabs, empty rows, a long note and a comma in a name" with scenarios {
  with_tool(() => {
    write_file(
      "counts.tsv",
      "\t\t\t\t\n\nOff\tnote\t STOP \tRun\tOn\n0\t\"late,\nand wet\"\tElm, North\t0700\t4\n"
        + "\t\t\t\t\n1\t\tOak\t0700\t0\n3\t\tMill \t0700\t0",
    )

    expect run_command(`counts.tsv --from "Elm, North" --to Mill --csv`)
      == CommandResult { stdout: csv_of(["0700,,4,3,3"]) }
  })
}

test "ditto marks that would hide a run are refused" with scenarios {
  with_tool(() => {
    input = "run,stop,on,off,note\n1,Elm,5,0,rain\n1,Oak,0,5,\"\n2,Elm,7,0,\n2,Oak,0,7,\"\n"
    expect run_command("- --from Elm --to Oak", input: input)
      == refused("-: line 3: a quote opens here, and seems to take in the rows below it")
  })
}

test "an invisible character in a heading doesn't turn its column off" with scenarios {
  with_tool(() => {
    mark = each("\u{feff}\u{feff}", "\u{200b}")
    dated = """
      {mark}date,run,stop,on,off
      Mon,1,Elm,5,0
      Mon,1,Oak,0,0
      Tue,1,Oak,0,0
      Tue,1,Mill,0,5
      """

    expect run_command("- {elm_to_mill} --csv", input: dated) == CommandResult {
      stdout: csv_of(["1,Mon,0,0,0", "1,Tue,0,0,0"]),
      stderr: "Other repairs, just as small, may give other answers.\n",
    }

    backward = "run,{mark}sequence,stop,on,off\n1,2,Elm,5,0\n1,1,Mill,0,5\n"
    expect run_command("- {elm_to_mill}", input: backward)
      == refused("-: line 3: sequence is 1, but must be greater than the 2 above it in its run")
  })
}

test "two days of one run are two runs, and their miscounts don't cancel" with scenarios {
  with_tool(() => {
    input = """
      date,run,stop,on,off
      Mon,0700,Elm,5,0
      Mon,0700,Mill,0,3
      Tue,0700,Elm,3,0
      Tue,0700,Mill,0,5
      """

    outcome = run_command("- {elm_to_mill} --max-repair 0", input: input)
    expect outcome.exit_code == 1
    expect outcome.stdout == """
      Riders from Elm
               to Mill

      There's no answer, since every run was set aside.

      == Set aside, and not in the answers: 2 runs ==

      Run         Changes needed  Allowed
      0700 (Mon)               2        0
      0700 (Tue)               2        0

      """
  })
}

test "a name and a date that come back together are refused" with scenarios {
  with_tool(() => {
    input = """
      date,run,stop,on,off
      Mon,0700,Elm,5,0
      Tue,0700,Elm,3,0
      Mon,0700,Mill,0,5
      Tue,0700,Mill,0,3
      """

    expect run_command("- {elm_to_mill}", input: input) == refused(
      "-: line 4: run \"0700 (Mon)\" appeared earlier, and a run's rows must be together"
    )
  })
}

type Departure = early | late
type Weekday = mon | tue | wed
type Doors = List<(Few, Few)> where 1 <= it.size <= 3
type Week = List<(Departure, Weekday, Doors)> where 1 <= it.size <= 4

test "no trip joins two dates, and each day's run is treated as if it had its own name" (
  week: Week,
  max_repair: Few,
) with scenarios {
  // Each row has its own stop, whose name begins with the row's date.
  var dated = "run,stop,on,Date,off\n", renamed = "run,stop,on,off\n", stops = List<Text>()
  for (departure, day, doors) in week {
    for (on, off) in doors {
      stop = "{day.name}-{stops.size}"
      dated.add("{departure.name},{stop},{on}, {day.name},{off}\n")
      renamed.add("{departure.name} ({day.name}),{stop},{on},{off}\n")
      stops.push(stop)
    }
  }

  command = "- --from {stops[0]} --to {stops[stops.size / 2]} --max-repair {2 * max_repair}"
  with_tool(() => {
    outcome = run_command(command, input: dated)
    for line in outcome.stdout.lines() {
      [_, from, _, to, ..] = line.words().list() else continue
      if from.has('-') and to.has('-') { expect from.cut('-').0 == to.cut('-').0 }
    }

    expect outcome == run_command(command, input: renamed)
  })
}

test "a sequence that was sorted as text is refused, and nobody travels backward" with scenarios {
  with_tool(() => {
    input = """
      run,sequence,stop,on,off
      0700,1,Elm,6,0
      0700,10,Mill,2,3
      0700,2,Oak,3,2
      0700,20,Park,0,6
      """

    expect run_command("- --from Mill --to Oak --max-repair 0", input: input)
      == refused("-: line 4: sequence is 2, but must be greater than the 10 above it in its run")
  })
}

test "rising sequence numbers show that two equal rows are both meant" with scenarios {
  with_tool(() => {
    input = """
      run,sequence,stop,on,off
      0700,2,Elm,5,0
      0700,9,Oak,0,1
      0700,10,Oak,0,1
      0700,30,Mill,0,3
      """

    tables = both_tables(3, """
      Run 0700: 3 of 5 riders
      #  From  #  To    Riders  Asked
      1  Elm   2  Oak        1
      1  Elm   3  Oak        1
      1  Elm   4  Mill       3  yes
      """)

    expect run_command("- {elm_to_mill}", input: input) == CommandResult {
      stdout: """
        Riders from Elm
                 to Mill

        Smallest possible: 3
        Largest possible:  3

        That's out of 5 riders on 1 run, 0 of them repaired.
        {tables}
        """,
    }
  })
}

test "a row that's pasted twice is refused, and doesn't pass as a miscount" with scenarios {
  with_tool(() => {
    input = "run,stop,on,off\n0700,Elm,5,0\n0700,Oak,3,2\n0700,Oak,3,2\n0700,Mill,0,6\n"
    expect run_command("- {elm_to_mill}", input: input) == refused(
      "-: line 4: this row repeats the one above it, so remove it, or add a sequence column if "
        + "both are meant"
    )
  })
}
