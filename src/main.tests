// These tests run the real main on a simulated machine.
import server/scenarios { CommandResult, run_command, start_command, write_file }

const counts = """
  run,stop,on,off
  am,Elm,5,0
  am,Oak,3,2
  am,Mill,0,4
  am,Park,0,2
  """

fn with_tool(scene: fn()) {
  scenarios.run(main, autostart: false, files: [("counts.csv", counts)], scene)
}

fn refused(message: Str) -> CommandResult {
  CommandResult { exit_code: 2, stderr: "trips: {message}\n" }
}

test "the counts come from a file or from standard input" with scenarios {
  with_tool(() => {
    expect run_command("counts.csv") == CommandResult { stdout: "Runs: 1\n" }
    expect run_command("-", input: counts) == run_command("counts.csv")
  })
}

test "counts that can't be read are refused" with scenarios {
  with_tool(() => {
    write_file("short.csv", "run,stop,on\n")
    write_file("latin1.csv", [u8(0xe9), u8(0x0a)])
    expect run_command("gone.csv") == refused("\"gone.csv\": no such file or folder")
    expect run_command("short.csv")
      == refused("short.csv: line 1: the header has no column called off")
    expect run_command("latin1.csv") == refused("latin1.csv: the file isn't UTF-8 text")
  })
}

test "a reader that goes away ends the tool with 141" with scenarios {
  with_tool(() => {
    process = start_command("counts.csv")
    process.close_output()
    expect process.wait_for_exit(1m) == 141
  })
}
