// Names that look alike, and how names are printed.
import server/scenarios { CommandResult, run_command, write_file }
import /src/main { csv_of, elm_to_mill, refused, with_tool }

// Twelve people go from Elm to one stop, which their two runs spell differently.
fn expect_spellings_refused(first: Str, second: Str) {
  input = "run,stop,on,off\n1,Elm,5,0\n1,{first},0,5\n2,Elm,7,0\n2,{second},0,7\n"
  write_file("ends.csv", "group,stop\nend,{first}\n")
  expect run_command("- --groups ends.csv --from Elm --to end", input: input) == refused(
    "-: line 5: \"{second}\" looks like \"{first}\" on line 3, so make them the same or plainly "
      + "different"
  )
}

test "a stop that's spelled two ways is refused, and doesn't lose its riders" with scenarios {
  with_tool(() => {
    expect_spellings_refused("Oak St", each("oak st", "Oak\u{a0}St", "Oak  St"))
  })
}

test "a missing space doesn't make another stop" with scenarios {
  with_tool(() => expect_spellings_refused("Oak / Main", "Oak/Main"))
}

test "another style of quote doesn't make another stop or group" with scenarios {
  with_tool(() => {
    expect_spellings_refused("O'Hare", "O´Hare")

    write_file("zoo.csv", "group,stop\n“Zoo”,Oak\n« ZOO »,Mill\n")
    expect run_command("counts.csv --groups zoo.csv --from Elm --to “Zoo”") == refused(
      "zoo.csv: line 3: \"« ZOO »\" looks like \"“Zoo”\" on line 2, so make them the same or "
        + "plainly different"
    )
  })
}

test "two primes in place of a double one don't make another stop" with scenarios {
  with_tool(() => expect_spellings_refused("Pier 5\u{2033}", "PIER5′′"))
}

test "Turkish capitals don't make another stop or date" with scenarios {
  with_tool(() => {
    expect_spellings_refused("Kadıköy", "KADIKÖY")
    expect_spellings_refused("Şişli", "ŞİŞLİ")

    input = "date,run,stop,on,off\nSalı,1,Elm,5,0\nSALI,1,Mill,0,5\n"
    expect run_command("- {elm_to_mill}", input: input) == refused(
      "-: line 3: \"SALI\" looks like \"Salı\" on line 2, so make them the same or plainly different"
    )
  })
}

test "names keep their spelling, and a space between digits tells them apart" with scenarios {
  with_tool(() => {
    input = """
      date,run,stop,on,off
      1 11 2027,2 12,Elm,5,0
      1 11 2027,2 12,Kadıköy,0,5
      11 1 2027,21 2,Elm,7,0
      11 1 2027,21 2,O´Hare,0,3
      11 1 2027,21 2,Kadıköy,0,4
      """

    expect run_command("- --from Elm --to Kadıköy --csv", input: input)
      == CommandResult { stdout: csv_of(["2 12,1 11 2027,5,5,5", "21 2,11 1 2027,7,4,4"]) }
    expect run_command("- --from Elm --to KADIKÖY", input: input)
      == refused("there's no stop or group called \"KADIKÖY\"")
  })
}

test "names that are only nearly alike keep their own riders" with scenarios {
  with_tool(() => {
    input = """
      run,stop,on,off
      1,Elm,255,0
      1,Café,0,1
      1,Cafe´,0,2
      1,ü,0,4
      1,u¨,0,8
      1,École,0,16
      1,ECOLE,0,32
      1,5'',0,64
      1,5\u{2033},0,128
      """

    expect run_command(`- --from Elm --to Café --to ü --to École --to "5''" --csv`, input: input)
      == CommandResult { stdout: csv_of(["1,,255,85,85"]) }
  })
}

test "names can't send control characters to the terminal" with scenarios {
  with_tool(() => {
    input = "run,stop,on,off\n\u{1b}r,\u{1b}a,2,0\n\u{1b}r,b,0,1\n"
    printed = run_command("- --from \u{1b}a --to b", input: input).stdout
    expect printed.contains("\u{fffd}a") and not printed.contains("\u{1b}")
  })
}

test "dates and set-aside stops can't send control characters either" with scenarios {
  with_tool(() => {
    input = "run,date,stop,on,off\nr,\u{1b}1,a,0,0\nr,\u{1b}2,\u{1b}b,0,1\n"
    printed = run_command("- --from a --to \u{1b}b --max-repair 0", input: input).stdout
    expect printed.contains("Run r (\u{fffd}1)") and printed.contains("answers: \u{fffd}b\n")
    expect not printed.contains("\u{1b}")
  })
}
