// The rows and warnings that --csv prints.
import server/scenarios { CommandResult, run_command, write_file }
import /src/main { csv_of, elm_to_mill, refused, sides, with_tool }

test "--csv gives each run a row, even if none of its riders are asked about" with scenarios {
  with_tool(() => {
    write_file(
      "counts.csv",
      """
        run,stop,on,off
        0700,Elm,5,0
        0700,Oak,3,2
        0700,Mill,0,4
        0700,Park,0,2
        0730,Park,4,0
        0730,Mill,2,1
        0730,Oak,0,2
        0730,Elm,0,3
        """,
    )

    expect run_command("counts.csv {elm_to_mill} --csv")
      == CommandResult { stdout: csv_of(["0700,,8,1,3", "0730,,6,0,0"]) }
  })
}

test "--csv keeps the sheet's order, and gives each run its date" with scenarios {
  with_tool(() => {
    write_file("groups.csv", sides)
    write_file(
      "counts.csv",
      """
        date,run,stop,on,off
        Tue,0800,Park,4,0
        Tue,0800,Mill,2,1
        Tue,0800,Oak,0,2
        Tue,0800,Elm,0,3
        Tue,0700,Elm,5,0
        Tue,0700,Oak,3,2
        Tue,0700,Mill,0,4
        Tue,0700,Park,0,2
        Mon,0700,Elm,3,0
        Mon,0700,Oak,1,2
        Mon,0700,Mill,1,1
        Mon,0700,Park,0,2
        """,
    )

    expect run_command("counts.csv --csv --groups groups.csv --from west --to east --both-ways")
      == CommandResult { stdout: csv_of(["0800,Tue,6,5,5", "0700,Tue,8,6,6", "0700,Mon,5,2,2"]) }
  })
}

test "a loop has one row, and so has a run with no riders" with scenarios {
  with_tool(() => {
    write_file(
      "counts.csv",
      """
        run,sequence,stop,on,off
        loop,10,Elm,3,0
        loop,20,Oak,2,1
        loop,30,Mill,0,2
        loop,40,Elm,0,2
        empty,10,Oak,0,0
        empty,20,Elm,0,0
        """,
    )

    expect run_command("counts.csv --from Oak --to Elm --csv")
      == CommandResult { stdout: csv_of(["loop,,5,2,2", "empty,,0,0,0"]) }
  })
}

test "--csv has commas, line feeds and plain digits, whatever the counts used" with scenarios {
  with_tool(() => {
    lines = [
      `run;date;stop;on;off`,
      `7, express;Jan 4, 2027;Elm;1000000000;0`,
      `7, express;Jan 4, 2027;Mill;1000000000;1000000000`,
      `7, express;Jan 4, 2027;Park;0;1000000000`,
      `"the ""owl""";Jan 5;Elm;1500;0`,
      `"the ""owl""";Jan 5;Mill;0;1200`,
      `"the ""owl""";Jan 5;Park;0;300`,
    ]

    write_file("counts.csv", lines.map(line => "{line}\r\n").join(""))
    expect run_command("counts.csv {elm_to_mill} --csv") == CommandResult {
      stdout: csv_of([
        `"7, express","Jan 4, 2027",2000000000,1000000000,1000000000`,
        `"the ""owl""",Jan 5,1500,1200,1200`,
      ]),
    }
  })
}

test "with doubt, each row allows for its run's budget" with scenarios {
  with_tool(() => {
    write_file("groups.csv", sides)
    write_file(
      "counts.csv",
      """
        run,stop,on,off
        0700,Elm,5,0
        0700,Oak,3,2
        0700,Mill,0,4
        0700,Park,0,2
        0730,Elm,4,0
        0730,Oak,2,1
        0730,Mill,1,2
        0730,Park,0,3
        """,
    )

    expect run_command("counts.csv --groups groups.csv --from west --to east --doubt 2 --csv")
      == CommandResult { stdout: csv_of(["0700,,8,5,7", "0730,,6,4,5"]) }
  })
}

test "doubt doesn't change a row's riders, so its largest may be above them" with scenarios {
  with_tool(() => {
    input = """
      run,date,stop,on,off
      0700,Mon,Elm,4,0
      0700,Mon,Mill,0,4
      0700,Tue,Elm,7,0
      0700,Tue,Mill,0,3
      """

    expect run_command("- {elm_to_mill} --doubt 0 --csv", input: input)
      == CommandResult { stdout: csv_of(["0700,Mon,4,4,4", "0700,Tue,3,3,7"]) }
  })
}

test "with --csv, the report's warnings go to standard error" with scenarios {
  with_tool(() => {
    input = "run,stop,on,off\n0630,Elm,6,0\n0630,Zoo,0,4\n0700,Elm,10,0\n0700,Mill,0,9\n"
    (doubt, row, warning) = each(
      ("", "0700,,9,9,9", "Other repairs, just as small, may give other answers.\n"),
      (" --doubt 26%", "0700,,9,8,11", ""),
    )

    command = "- {elm_to_mill} --to Zoo --max-repair 1 --csv{doubt}"
    expect run_command(command, input: input) == CommandResult {
      stdout: csv_of([row]),
      stderr: """
        {warning}Only on set-aside runs, so not in the answers: Zoo

        == Set aside, and not in the answers: 1 run ==

        Run   Changes needed  Allowed
        0630               2        1

        """,
    }
  })
}

test "with --csv and doubt, a share sets aside just the run that's past it" with scenarios {
  with_tool(() => {
    input = """
      run,stop,on,off
      0630,Elm,6,0
      0630,Mill,0,5
      0700,Elm,7,0
      0700,Mill,0,6
      0730,Elm,2,0
      0730,Mill,0,2
      """

    command = "- {elm_to_mill} --max-repair 9.09% --doubt 3 --csv"
    expect run_command(command, input: input) == CommandResult {
      stdout: csv_of(["0700,,6,5,8", "0730,,2,1,3"]),
      stderr: """
        == Set aside, and not in the answers: 1 run ==

        Run   Changes needed  Allowed
        0630               1        0

        """,
    }
  })
}

test "with --csv and every run set aside, there's just the header, and no answer" with scenarios {
  with_tool(() => {
    input = "run,stop,on,off\n\u{1b}[31mam,Elm,9,0\n\u{1b}[31mam,Mill,0,2\n"
    doubt = each("", " --doubt 9")
    expect run_command("- {elm_to_mill} --max-repair 6 --csv{doubt}", input: input)
      == CommandResult {
        exit_code: 1,
        stdout: csv_of([]),
        stderr: """
          == Set aside, and not in the answers: 1 run ==

          Run      Changes needed  Allowed
          \u{fffd}[31mam               7        6
          trips: every run needs more repair than --max-repair allows

          """,
      }
  })
}

test "with --csv, a mistake is refused without even the header" with scenarios {
  with_tool(() => {
    write_file("counts.csv", "run,stop,on,off\n0700,Elm,2,0\n0700,Mill,0,2\n")
    expect run_command("counts.csv --from Elm --to Pier --csv")
      == refused("there's no stop or group called \"Pier\"")
  })
}
