// The report with --doubt.
import server/scenarios { CommandResult, run_command, write_file }
import /src/main { elm_to_mill, with_tool }

test "--doubt takes one number up to 1,000,000,000, or one share" with scenarios {
  with_tool(() => {
    input = "run,stop,on,off\n0700,Elm,5,0\n0700,Mill,0,3\n"
    expect run_command("- {elm_to_mill} --doubt 1000000000", input: input).stdout
      .contains("That allows for up to 1,000,000,000 changes on 1 run.\n")

    limit = each("1000000001", "99999999999999999999", "-1", "1.5", "101%", "1.234%", "1 --doubt 1")
    outcome = run_command("- {elm_to_mill} --doubt {limit}", input: input)
    expect outcome.exit_code == 2 and outcome.stdout == "" and outcome.stderr.contains("--doubt")
  })
}

test "--doubt 0 takes in every smallest repair" with scenarios {
  with_tool(() => {
    input = "run,stop,on,off\n0700,Elm,5,0\n0700,Oak,5,0\n0700,Mill,0,5\n"
    command = "- --from Elm --to Mill --doubt 0"
    expect run_command(command, input: input) == CommandResult {
      stdout: """
        Riders from Elm
                 to Mill

        Smallest possible: 0
        Largest possible:  5

        That allows for up to 5 changes on 1 run.
        Without doubt, it's 5 to 5, out of 5 riders.

        == Trips that give the smallest answer, 0 ==

        Run 0700: 0 of 5 riders, using 5 of 5 changes
        #  Stop  Count  Counted  Repaired
        1  Elm   on           5         0

        #  From  #  To    Riders  Asked
        2  Oak   3  Mill       5

        == Trips that give the largest answer, 5 ==

        Run 0700: 5 of 5 riders, using 5 of 5 changes
        #  Stop  Count  Counted  Repaired
        2  Oak   on           5         0

        #  From  #  To    Riders  Asked
        1  Elm   3  Mill       5  yes

        """,
    }
  })
}

test "each run has its own budget, and each table its own counts" with scenarios {
  with_tool(() => {
    input = """
      run,date,stop,on,off
      0700,Mon,Elm,4,0
      0700,Mon,Mill,0,4
      0730,Mon,Mill,2,0
      0730,Mon,Elm,0,2
      0700,Tue,Elm,7,0
      0700,Tue,Mill,0,3
      """

    command = "- --from Elm --to Mill --doubt 3"
    expect run_command(command, input: input) == CommandResult {
      stdout: """
        Riders from Elm
                 to Mill

        Smallest possible: 6
        Largest possible:  12

        That allows for up to 10 changes on 3 runs.
        Without doubt, it's 7 to 7, out of 9 riders.

        == Trips that give the smallest answer, 6 ==

        Run 0700 (Mon): 3 of 3 riders, using 2 of 3 changes
        #  Stop  Count  Counted  Repaired
        1  Elm   on           4         3
        2  Mill  off          4         3

        #  From  #  To    Riders  Asked
        1  Elm   2  Mill       3  yes

        Run 0730 (Mon): 0 of 2 riders, using 0 of 3 changes
        #  From  #  To   Riders  Asked
        1  Mill  2  Elm       2

        Run 0700 (Tue): 3 of 3 riders, using 4 of 4 changes
        #  Stop  Count  Counted  Repaired
        1  Elm   on           7         3

        #  From  #  To    Riders  Asked
        1  Elm   2  Mill       3  yes

        == Trips that give the largest answer, 12 ==

        Run 0700 (Mon): 5 of 5 riders, using 2 of 3 changes
        #  Stop  Count  Counted  Repaired
        1  Elm   on           4         5
        2  Mill  off          4         5

        #  From  #  To    Riders  Asked
        1  Elm   2  Mill       5  yes

        Run 0730 (Mon): 0 of 2 riders, using 0 of 3 changes
        #  From  #  To   Riders  Asked
        1  Mill  2  Elm       2

        Run 0700 (Tue): 7 of 7 riders, using 4 of 4 changes
        #  Stop  Count  Counted  Repaired
        2  Mill  off          3         7

        #  From  #  To    Riders  Asked
        1  Elm   2  Mill       7  yes

        """,
    }
  })
}

test "--max-repair doesn't cap the budget, and doubt brings no run back" with scenarios {
  with_tool(() => {
    input = "run,stop,on,off\n0700,Elm,10,0\n0700,Mill,0,9\n0730,Elm,6,0\n0730,Zoo,0,4\n"
    command = "- --from Elm --to Mill --to Zoo --max-repair 1 --doubt 26%"
    expect run_command(command, input: input) == CommandResult {
      stdout: """
        Riders from Elm
                 to Mill, Zoo

        Smallest possible: 8
        Largest possible:  11

        That allows for up to 4 changes on 1 run.
        Without doubt, it's 9 to 9, out of 9 riders.
        Only on set-aside runs, so not in the answers: Zoo

        == Set aside, and not in the answers: 1 run ==

        Run   Changes needed  Allowed
        0730               2        1

        == Trips that give the smallest answer, 8 ==

        Run 0700: 8 of 8 riders, using 3 of 4 changes
        #  Stop  Count  Counted  Repaired
        1  Elm   on          10         8
        2  Mill  off          9         8

        #  From  #  To    Riders  Asked
        1  Elm   2  Mill       8  yes

        == Trips that give the largest answer, 11 ==

        Run 0700: 11 of 11 riders, using 3 of 4 changes
        #  Stop  Count  Counted  Repaired
        1  Elm   on          10        11
        2  Mill  off          9        11

        #  From  #  To    Riders  Asked
        1  Elm   2  Mill      11  yes

        """,
    }
  })
}

test "with doubt a count may rise from 0, but nobody rides round a loop" with scenarios {
  with_tool(() => {
    input = """
      run,stop,on,off
      0700,Elm,2,0
      0700,Oak,0,0
      0700,Elm,0,2
      0730,Oak,0,0
      0730,Elm,0,0
      """

    command = "- --from Elm --from Oak --to Elm --doubt 2"
    expect run_command(command, input: input) == CommandResult {
      stdout: """
        Riders from Elm, Oak
                 to Elm

        Smallest possible: 0
        Largest possible:  3

        That allows for up to 6 changes on 2 runs.
        Without doubt, it's 0 to 0, out of 0 riders.

        == Trips that give the smallest answer, 0 ==

        Run 0700: no riders, using 4 of 4 changes
        #  Stop  Count  Counted  Repaired
        1  Elm   on           2         0
        3  Elm   off          2         0

        Run 0730: no riders, using 0 of 2 changes

        == Trips that give the largest answer, 3 ==

        Run 0700: 2 of 2 riders, using 4 of 4 changes
        #  Stop  Count  Counted  Repaired
        1  Elm   on           2         0
        2  Oak   on           0         2

        #  From  #  To   Riders  Asked
        2  Oak   3  Elm       2  yes

        Run 0730: 1 of 1 rider, using 2 of 2 changes
        #  Stop  Count  Counted  Repaired
        1  Oak   on           0         1
        2  Elm   off          0         1

        #  From  #  To   Riders  Asked
        1  Oak   2  Elm       1  yes

        """,
    }
  })
}

test "with doubt, who crosses a split is a range" with scenarios {
  with_tool(() => {
    input = """
      run,stop,on,off
      0700,Elm,3,0
      0700,Oak,0,2
      0700,Mill,2,0
      0700,Park,0,2
      0800,Park,4,0
      0800,Mill,0,1
      0800,Elm,0,4
      """

    write_file("groups.csv", "group,stop\nwest,Elm\nwest,Oak\neast,Mill\neast,Park\n")
    command = "- --groups groups.csv --from west --to east --both-ways --doubt 0"
    expect run_command(command, input: input) == CommandResult {
      stdout: """
        Riders from Elm, Oak
                 to Mill, Park
                 or the other way

        Smallest possible: 3
        Largest possible:  5

        That allows for up to 2 changes on 2 runs.
        Without doubt, it's 4 to 4, out of 8 riders.

        == Trips that give the smallest answer, 3 ==

        Run 0700: 0 of 4 riders, using 1 of 1 change
        #  Stop  Count  Counted  Repaired
        1  Elm   on           3         2

        #  From  #  To    Riders  Asked
        1  Elm   2  Oak        2
        3  Mill  4  Park       2

        Run 0800: 3 of 4 riders, using 1 of 1 change
        #  Stop  Count  Counted  Repaired
        3  Elm   off          4         3

        #  From  #  To    Riders  Asked
        1  Park  2  Mill       1
        1  Park  3  Elm        3  yes

        == Trips that give the largest answer, 5 ==

        Run 0700: 1 of 4 riders, using 1 of 1 change
        #  Stop  Count  Counted  Repaired
        3  Mill  on           2         1

        #  From  #  To    Riders  Asked
        1  Elm   2  Oak        2
        1  Elm   4  Park       1  yes
        3  Mill  4  Park       1

        Run 0800: 4 of 4 riders, using 1 of 1 change
        #  Stop  Count  Counted  Repaired
        2  Mill  off          1         0

        #  From  #  To   Riders  Asked
        1  Park  3  Elm       4  yes

        """,
    }
  })
}

test "with doubt, a count stays within its limit" with scenarios {
  with_tool(() => {
    input = "run,stop,on,off\n0700,Elm,1000000000,0\n0700,Mill,0,999999999\n"
    command = "- --from Elm --to Mill --doubt 100%"
    expect run_command(command, input: input) == CommandResult {
      stdout: """
        Riders from Elm
                 to Mill

        Smallest possible: 0
        Largest possible:  1,000,000,000

        That allows for up to 1,999,999,999 changes on 1 run.
        Without doubt, it's 999,999,999 to 999,999,999, out of 999,999,999 riders.

        == Trips that give the smallest answer, 0 ==

        Run 0700: no riders, using 1,999,999,999 of 1,999,999,999 changes
        #  Stop  Count     Counted  Repaired
        1  Elm   on     1000000000         0
        2  Mill  off     999999999         0

        == Trips that give the largest answer, 1,000,000,000 ==

        Run 0700: 1,000,000,000 of 1,000,000,000 riders, using 1 of 1,999,999,999 changes
        #  Stop  Count    Counted    Repaired
        2  Mill  off    999999999  1000000000

        #  From  #  To        Riders  Asked
        1  Elm   2  Mill  1000000000  yes

        """,
    }
  })
}

test "with every run set aside, doubt makes no difference" with scenarios {
  with_tool(() => {
    input = "run,stop,on,off\n0700,Elm,5,0\n0700,Mill,0,3\n"
    outcome = run_command("- {elm_to_mill} --max-repair 1 --doubt 10", input: input)
    expect outcome == run_command("- {elm_to_mill} --max-repair 1", input: input)
    expect outcome.exit_code == 1 and outcome.stdout == """
      Riders from Elm
               to Mill

      There's no answer, since every run was set aside.

      == Set aside, and not in the answers: 1 run ==

      Run   Changes needed  Allowed
      0700               2        1

      """
  })
}
