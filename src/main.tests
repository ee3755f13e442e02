// Runs the real main on a simulated machine. The tests here are of its files, streams and options.
// Those in command/ share these helpers, and have a file for each other subject.
import server/scenarios { CommandResult, run_command, start_command, write_file }

const counts = """
  run,stop,on,off
  am,Elm,5,0
  am,Oak,3,2
  am,Mill,0,4
  am,Park,0,2
  pm,Park,4,0
  pm,Mill,1,1
  pm,Oak,1,2
  pm,Elm,0,2
  """

const groups = """
  group,stop
  west,Elm
  east,Mill
  west,Oak
  east,Park
  north,Elm
  north,Okk
  Park,Mill
  """

pub const sides = "group,stop\nwest,Elm\nwest,Oak\neast,Mill\neast,Park\n"

pub const elm_to_mill = "--from Elm --to Mill"

pub fn with_tool(scene: fn()) {
  scenarios.run(
    main,
    autostart: false,
    files: [("counts.csv", counts), ("groups.csv", groups)],
    scene,
  )
}

pub fn refused(message: Str) -> CommandResult {
  CommandResult { exit_code: 2, stderr: "trips: {message}\n" }
}

// The end of a report whose two answers come from the same trips.
pub fn both_tables(answer: Int, tables: Str) -> Text {
  "\n== Trips that give the smallest answer, {answer} ==\n\n{tables}\n"
    + "\n== Trips that give the largest answer, {answer} ==\n\n{tables}\n"
}

pub fn csv_of(rows: [Text]) -> Text {
  "run,date,riders,smallest,largest\n" + rows.map(row => "{row}\n").join("")
}

test "the counts can come from standard input" with scenarios {
  with_tool(() => {
    expect run_command("- {elm_to_mill}", input: counts) == run_command("counts.csv {elm_to_mill}")
  })
}

test "counts that can't be read are refused" with scenarios {
  with_tool(() => {
    write_file("short.csv", "run,stop,on\n")
    write_file("latin1.csv", [u8(0xe9), u8(0x0a)])
    expect run_command("gone.csv {elm_to_mill}") == refused("\"gone.csv\": no such file or folder")
    expect run_command("short.csv {elm_to_mill}")
      == refused("short.csv: line 1: the header has no column called off")
    expect run_command("latin1.csv {elm_to_mill}")
      == refused("latin1.csv: the file isn't UTF-8 text")
  })
}

test "a second --groups or --max-repair is refused, and doesn't replace the first" with scenarios {
  with_tool(() => {
    write_file("more.csv", "group,stop\nwest,Oak\n")
    (options, repeated) = each(
      ("--groups groups.csv --groups more.csv", "--groups"),
      ("--groups groups.csv --max-repair 0 --max-repair 10%", "--max-repair"),
    )

    outcome = run_command("counts.csv --from west --to Mill {options}")
    expect outcome.exit_code == 2 and outcome.stdout == "" and outcome.stderr.contains(repeated)
  })
}

test "a reader that goes away ends the tool with 141" with scenarios {
  with_tool(() => {
    process = start_command("counts.csv {elm_to_mill}{each("", " --csv")}")
    process.close_output()
    expect process.wait_for_exit(1m) == 141
  })
}
