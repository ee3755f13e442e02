// Naming the riders to ask about, by stops and groups.
import server/scenarios { CommandResult, run_command, write_file }
import /src/main { elm_to_mill, refused, sides, with_tool }

test "several stops make a group, and naming one twice counts it once" with scenarios {
  with_tool(() => {
    printed = run_command("counts.csv --from Elm --from Oak --from Elm --to Mill --to Park").stdout
    expect printed.starts_with(
      "Riders from Elm, Oak\n         to Mill, Park\n\nSmallest possible: 6\nLargest possible:  6\n"
    )
  })
}

test "a group stands for its stops, and can overlap the others that are named" with scenarios {
  with_tool(() => {
    expect run_command("counts.csv --groups groups.csv --from west --to east --to Mill --to Oak")
      == run_command("counts.csv --from Elm --from Oak --to Mill --to Park --to Oak")
  })
}

test "--both-ways adds those who cross a split in the other direction" with scenarios {
  with_tool(() => {
    printed = run_command("counts.csv --groups groups.csv --from west --to east --both-ways").stdout
    expect printed.contains("or the other way\n\nSmallest possible: 10\nLargest possible:  10\n")
    expect printed.contains("Run am: 6 of 8 riders") and printed.contains("Run pm: 4 of 5 riders")
  })
}

test "who crosses a split is a range if the run crosses it twice" with scenarios {
  with_tool(() => {
    write_file("groups.csv", sides)
    input = "run,stop,on,off\n1,Elm,2,0\n1,Mill,2,0\n1,Park,0,2\n1,Oak,0,2\n"
    command = "- --groups groups.csv --from west --to east --both-ways"
    expect run_command(command, input: input) == CommandResult {
      stdout: """
        Riders from Elm, Oak
                 to Mill, Park
                 or the other way

        Smallest possible: 0
        Largest possible:  4

        That's out of 4 riders on 1 run, 0 of them repaired.

        == Trips that give the smallest answer, 0 ==

        Run 1: 0 of 4 riders
        #  From  #  To    Riders  Asked
        1  Elm   4  Oak        2
        2  Mill  3  Park       2

        == Trips that give the largest answer, 4 ==

        Run 1: 4 of 4 riders
        #  From  #  To    Riders  Asked
        1  Elm   3  Park       2  yes
        2  Mill  4  Oak        2  yes

        """,
    }
  })
}

test "a question needs both ends, and real stops" with scenarios {
  with_tool(() => {
    expect run_command("counts.csv --from Elm --to mill")
      == refused("there's no stop or group called \"mill\"")
    missing = run_command("counts.csv --from Elm")
    expect missing.exit_code == 2 and missing.stderr.contains("--to: name at least one stop")
  })
}

test "a doubtful group is refused" with scenarios {
  with_tool(() => {
    expect run_command("counts.csv --groups groups.csv --from north --to east")
      == refused("group \"north\" has the stop \"Okk\", which is on no run")
    expect run_command("counts.csv --groups groups.csv --from west --to Park")
      == refused("\"Park\" is both a stop and a group, so rename the group")
    expect run_command("counts.csv --groups counts.csv {elm_to_mill}")
      == refused("counts.csv: line 1: the header has no column called group")
  })
}

test "a misspelled stop in a group is refused, and doesn't lose its riders" with scenarios {
  with_tool(() => {
    write_file("groups.csv", "group,stop\nwest,Elm\nwest,Okk\n")
    input = "run,stop,on,off\n1,Elm,2,0\n1,Oak,1,0\n1,Mill,0,3\n"
    expect run_command("- --groups groups.csv --from west --to Mill", input: input)
      == refused("group \"west\" has the stop \"Okk\", which is on no run")
  })
}
