# Trips Behind Door Counts

Door counters tell a transit analyst how many people got on and off a bus at each stop, but never
who went where. `trips` works out from those counts how many riders must, and might, have traveled
between two stops or groups of stops, such as the two sides of a proposed route split. It prints the
smallest and the largest possible number, each with a complete table of trips that gives it.

## Asking a question

Put the counts in a CSV file, with a row for each stop of each run. A run is one journey of one bus,
and its rows have to be together and in travel order. example/counts.csv begins like this:

    run,stop,on,off
    0700,Elm,5,0
    0700,Oak,3,2
    0700,Mill,0,4
    0700,Park,0,2

In this folder, build the command, and ask how many people rode from Elm to Mill:

    stet build -o tmp/trips
    tmp/trips example/counts.csv --from Elm --to Mill --max-repair 2

The report begins like this, and goes on to the other runs and the largest answer's tables:

    Riders from Elm
             to Mill

    Smallest possible: 1
    Largest possible:  5

    That's out of 20 riders on 3 runs, 1 of them repaired.
    Other repairs, just as small, may give other answers.

    == Set aside, and not in the answers: 1 run ==

    Run   Changes needed  Allowed
    0830              11        2

    == Repairs ==

    Run 0730: 1 change
    #  Stop  Count  Counted  Repaired
    3  Mill  on           1         0

    == Trips that give the smallest answer, 1 ==

    Run 0700: 1 of 8 riders
    #  From  #  To    Riders  Asked
    1  Elm   2  Oak        2
    1  Elm   3  Mill       1  yes
    1  Elm   4  Park       2
    2  Oak   3  Mill       3

So between 1 and 5 people made that trip. In the tables, `#` is a stop's place along its run, and
`Asked` marks the trips that make up the answer.

Counters make mistakes, so a run's counts may not *balance*, which means that no trips could have
given them. Such a run is repaired with the fewest changes, where a change is one rider in one
count. Run 0830 needs more than the 2 that were allowed, so it's set aside. **The answers hold only
for the repaired counts,** unless you [allow for miscounts](#allowing-for-miscounts).

To count who crosses a split in either direction, name its two sides as groups:

    tmp/trips example/counts.csv --groups example/groups.csv --from west --to east --both-ways

## Options

| Argument | Meaning |
|-|-|
| `COUNTS` | This is a CSV file with the columns `run`, `stop`, `on` and `off`, or `-` for standard input. |
| `--from NAME`, `--to NAME` | Name a stop or a group, exactly as it's written. Repeat either to add more. |
| `--both-ways` | Count the opposite trips too. |
| `--groups FILE` | Read groups from a CSV file with the columns `group` and `stop`. |
| `--max-repair LIMIT` | Set aside any run that needs more changes than this: a number such as `4`, or a share of the run's ons and offs together, such as `5%`. Without it, every run is kept. |
| `--doubt LIMIT` | Allow for each run's counts being wrong by this many changes: a number up to 1,000,000,000, or a share, as for `--max-repair`. |
| `--csv` | Print a CSV row for each run, in place of the report. |

The command exits with 0 for an answer, 1 if every run was set aside, 2 for a mistake in the input
or the options, and 3 if output was lost.

## Allowing for miscounts

If no run crosses a split twice, the counts alone fix how many riders cross it. That question then
gets one exact number, even if the counters missed people. For a range, say how wrong each run's
counts may be:

    tmp/trips example/counts.csv --groups example/groups.csv --from west --to east --both-ways \
      --max-repair 2 --doubt 2

The report then has these answers, and after the set-aside runs, tables like this one:

    Smallest possible: 13
    Largest possible:  18

    That allows for up to 6 changes on 3 runs.
    Without doubt, it's 16 to 16, out of 20 riders.

    Run 0730: 4 of 6 riders, using 1 of 2 changes
    #  Stop  Count  Counted  Repaired
    1  Elm   on           4         3

    #  From  #  To    Riders  Asked
    1  Elm   2  Oak        1
    1  Elm   3  Mill       2  yes
    2  Oak   4  Park       2  yes
    3  Mill  4  Park       1

Each run has its own *budget*: what `--doubt` gives it, or the changes that it needs to balance if
that's more. The answers are the exact smallest and largest over all balanced counts within those
budgets. Any count may be raised or lowered, even on a run that balances, so each table is printed
under its own changes. `--max-repair` still sets runs aside, and doesn't cap a budget.

**If each kept run's true counts are within its budget, the true ridership on those runs is between
the two answers.** To choose a limit:

- Count some runs by hand, and add up how far each on and each off is from the counter's. A rider
  who was missed at both doors is two changes. Choose a limit that covers the worst run.
- If you only know the counters' error rate, go well above it, since many runs are worse than the
  average. With 2% missed and 2% counted twice, on simulated runs of 50 riders and 10 stops, `4%`
  covered about 7 runs in 10, and `8%` covered 99 in 100. At 30 stops, they covered about 6 in 10,
  and 98 in 100.
- A share suits runs of different sizes. But it's a share of what was counted, rounded down, so a
  quiet run or a dead counter gets little or nothing. Use a number for those.
- `--doubt 0` takes in every smallest repair, and no more. More doubt never narrows the range, so
  try a few limits, and see whether your conclusion holds.

**Miscounts that cancel can put a run beyond its budget unseen.** If three ons and three offs are
missed, the run may still balance, though it's six changes from the truth. So the changes that a run
needs are only the least that it's wrong by, and nothing in the report shows that a limit is too
low.

## Each run's answers in a spreadsheet

Add `--csv` to see which runs the answers come from:

    tmp/trips example/counts.csv --from Elm --to Mill --max-repair 2 --csv > runs.csv

runs.csv then has a row for each run in the answers, in the sheet's order, and nothing else:

    run,date,riders,smallest,largest
    0700,,8,1,3
    0730,,6,0,2
    0800,,6,0,0

- `date` is empty if the counts have no dates.
- `riders` is everyone who boarded the run, after its repair, as in the report's "out of" figure.
- `smallest` and `largest` add up to the report's two answers. With `--doubt`, they allow for the
  run's budget. `riders` doesn't, so `largest` may be above it.

**A run that's set aside has no row,** so read what's printed on standard error. That lists those
runs and any of the question's stops that are only on them, and has the warning about other repairs:

    Other repairs, just as small, may give other answers.

    == Set aside, and not in the answers: 1 run ==

    Run   Changes needed  Allowed
    0830              11        2

If every run is set aside, there's just the header, and the exit code is 1. If there are warnings
and they can't be written in full, nothing is printed on standard output, and the exit code is 3.

Names and dates are written as they are, apart from quoting, except that control characters become
U+FFFD (�). That includes tabs, line breaks and the direction marks in a date in Arabic style.
**Import those two columns as text,** or a spreadsheet may turn `0700` into 700, and run a name that
starts with `=`, `+`, `-` or `@` as a formula.

## More about the counts

- The counts may have a `date` column. A run is then a name and a date together, and is printed as
  `0700 (Mon)`. A date is just a label, so **a run that passes midnight needs one date on all its
  rows.**
- They may have a `sequence` column. Each number has to be greater than the one above it in its run,
  or the sheet is refused. Gaps are fine, and `#` still counts 1, 2, 3. Without this column, a row
  with riders that repeats the one above it is refused.
- Two stops, runs, dates or groups are refused if their names look alike, as "Oak / Main" and
  "oak/main" do, or "O'Hare" and "O´Hare". Names are printed as they were written.
- Nobody rides round a loop to the stop where they boarded, so such riders are repaired away. To
  allow the trip, give the second visit its own name.
- If a stop in your question is only on runs that were set aside, the report says so under the
  answers.

[NOTES.md](NOTES.md) has the exact rules.

## Mistakes that it can't see

These aren't refused, and can give a wrong answer.

- **Other misspellings.** "Oak" beside "oak" is refused, but "Okk" or "Oak St" is another stop, and
  a question about Oak leaves out its riders. The same goes for runs and dates.
- **An accent that's left off,** as in "ECOLE" for "École", is such a misspelling too. The one
  exception is the dot on an i, since i, ı, I and İ count as one letter.
- **Some look-alikes** get through: letters from other alphabets, such as a Cyrillic А for a Latin
  A, `ș` beside `ş`, `--` for a dash, and rare dashes such as U+2043.
- **A misspelled group** loses its stop. With `wset,Oak` in the groups, `west` has no Oak, and only
  the list of stops at the top of the report shows it.
- **A ditto mark that a spreadsheet saved** is taken as a name, in either file.
- **A `route` column** is ignored, so two routes' runs with one name become one run if they're next
  to each other.
- **A "Total" row** is taken as one more stop, or one more run.
- **A run that's listed backward, with no `sequence` column,** is repaired like any miscount.
- **Dates or sequences under other column names,** such as `day` or `stop_sequence`, are ignored.
  Two days of one run, if they're next to each other, then become one run.
- **A repeated row that isn't next to its original,** with no `sequence` column, is another visit.
  So several rows that are pasted twice pass as another lap, and their riders are counted twice.
- **A name that's only invisible characters** isn't refused as blank, and is one more name.
- **A row between two stray quotes** may be hidden, if it also leaves off an empty last cell.

## How long it takes

A sheet with 6,000 runs of 60 stops takes about ten seconds. One very long run is slower: 1,000
visits take about a second, and 4,000 take over 20 seconds and 500 MB.

However large its limit is, `--doubt` takes up to about twice the memory, and about twice the time
on busy runs. On quiet runs it takes nearly four times as long: 2.8 s became 10.6 s on 6,000 runs of
60 stops and 8 riders.

## What's proved, and what's only tested

The proofs start once a sheet has been split into rows, and they stop at the printing.

**These are checked every time.** The solver isn't proved, so its results are checked, and the
command stops with no answer if a check fails. For results that pass, it's proved that:

- Each table has whole riders and matches its counts exactly. Nobody gets off before boarding, or at
  the stop where they boarded.
- Each repair has the fewest changes, only lowers counts, and keeps the earliest riders. A run is
  set aside exactly when that's more changes than `--max-repair` allows.
- Each answer is what its tables add up to, and no tables for the same repaired counts go beyond it.
- With `--doubt`, no tables for any counts within the budgets go beyond the answers, and more doubt
  never narrows the range. Each table keeps to its budget, and uses the run's repair if that gives
  the same number, or else the fewest changes that do.

**These are proved, with no check to pass.**

- Each row becomes one visit of its own run, in order. Where a `date` or a `sequence` column is
  recognized, no trip joins two dates, or goes to the same or a lower number.
- A question is about just the stops that its names stand for, and an unknown name is refused. The
  output is worked out from your runs, question and limits, and there's none after a refusal.
- The report's "Smallest possible" and "Largest possible" lines have the two answers. The CSV has a
  row for each kept run, and its last two columns add up to them. No name shifts a column for a
  reader that splits only at commas, though that's only tested for a name or a date that starts with
  a byte-order mark.
- With `--csv`, nothing is printed until standard error has taken all the warnings.

**These are only tested.**

- That the solver always passes its checks is tested on generated runs. On short ones, its results
  are compared with a search of every possibility.
- Reading the options, recognizing the headings, splitting a file into rows, and refusing stray
  quotes and names that look alike are tested on examples and generated sheets.
- The rest of the report, the printing, what the warnings and messages say, and the exit codes are
  tested on examples and against a slow model. The scripts in test/ also audit large reports.

To run the proofs and the tests, use `stet prove` and `stet test --scripts`.
