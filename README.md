# Trips Behind Door Counts

`trips` works out how many bus riders must, and might, have traveled between two groups of stops,
from boarding and alighting counts alone. It repairs unbalanced runs with the fewest changes, and
prints the smallest and largest possible ridership, each with a complete table of trips.

## Running it

    stet build -o tmp/trips
    tmp/trips example/counts.csv --from Elm --to Mill --max-repair 2

The report begins like this, and goes on to the other runs and the largest answer's tables:

    Riders from Elm
             to Mill

    Smallest possible: 1
    Largest possible:  5

    That's out of 20 riders on 3 runs, 1 of them repaired.
    Other repairs, just as small, may give other answers.

    == Set aside, and not in the answers: 1 run ==

    Run   Changes needed  Allowed
    0830              11        2

    == Repairs ==

    Run 0730: 1 change
    #  Stop  Count  Counted  Repaired
    3  Mill  on           1         0

    == Trips that give the smallest answer, 1 ==

    Run 0700: 1 of 8 riders
    #  From  #  To    Riders  Asked
    1  Elm   2  Oak        2
    1  Elm   3  Mill       1  yes
    1  Elm   4  Park       2
    2  Oak   3  Mill       3

`#` is a stop's place along its run, and `Asked` marks the trips that make up the answer. To count
who crosses a proposed split in either direction, name the two sides as groups:

    tmp/trips example/counts.csv --groups example/groups.csv --from west --to east --both-ways

| Argument | Meaning |
|-|-|
| `COUNTS` | A CSV file with the columns `run`, `stop`, `on` and `off`, or `-` for standard input. Each run's rows are together and in travel order. |
| `--from NAME`, `--to NAME` | A stop or a group. Repeat either to add more. |
| `--both-ways` | Count the opposite trips too. |
| `--groups FILE` | A CSV file with the columns `group` and `stop`. |
| `--max-repair LIMIT` | Set aside any run that needs more changes than this: a number such as `4`, or a share of the run's ons and offs together, such as `5%`. Without it, every run is kept. |
| `--doubt LIMIT` | Allow for each run's counts being wrong by this many changes: a number up to 1,000,000,000, or a share, as for `--max-repair`. |
| `--csv` | Print a CSV row for each run, in place of the report. |

The counts may also have either or both of these columns:

- `date`. A run is then a name and a date together, and is printed as `0700 (Mon)`. A date is just a
  label, so **a run that passes midnight needs one date on all its rows.**
- `sequence`. Each is a whole number that's greater than the one above it in its run, or the sheet
  is refused. Gaps are fine, and `#` still counts 1, 2, 3. Without this column, a row that repeats
  the stop and both counts of the one above it in its run is refused, unless both counts are 0.

Headings are read without their invisible characters. Two stops, runs, dates or groups are refused
if their names look alike, as "Oak / Main" and "oak/main" do, or "O'Hare" and "O´Hare". A space
between two digits counts, so "2 12" and "21 2" are different. Names are printed as they were
written, and a question has to give them exactly.

A change is one rider in one count. Where repairs tie, it lowers counts, and keeps those at earlier
stops. **Without `--doubt`, the answers hold only for the repaired counts,** and the report warns if
they rest on a repair. Under the answers, it also names any of the question's stops that are only on
set-aside runs.

Nobody rides round a loop to the stop where they boarded, so such riders are repaired away. To allow
the trip, give the second visit its own name.

It exits with 0 for an answer, 1 if every run was set aside, 2 for a mistake in the input or the
options, and 3 if output was lost. 6,000 runs of 60 stops take about ten seconds. One
very long run is slower: 1,000 visits take about a second, and 4,000 over 20 seconds and 500 MB.
`--doubt` takes up to about twice the memory, however large its limit is. It takes about twice the
time on busy runs, and nearly four times as long on quiet ones: 2.8 s became 10.6 s on 6,000 runs of
60 stops and 8 riders.

## Each run's answers in a spreadsheet

    tmp/trips example/counts.csv --from Elm --to Mill --max-repair 2 --csv > runs.csv

runs.csv then has a row for each run in the answers, in the sheet's order, and nothing else:

    run,date,riders,smallest,largest
    0700,,8,1,3
    0730,,6,0,2
    0800,,6,0,0

- `date` is empty if the counts have no dates.
- `riders` is everyone who boarded the run, after its repair, as in the report's "out of" figure.
- `smallest` and `largest` add up to the report's two answers. With `--doubt`, they allow for the
  run's budget. `riders` doesn't, so `largest` may be above it.

**A run that's set aside has no row,** so read what's printed on standard error. That lists those
runs and any of the question's stops that are only on them, and has the warning about other repairs:

    Other repairs, just as small, may give other answers.

    == Set aside, and not in the answers: 1 run ==

    Run   Changes needed  Allowed
    0830              11        2

If every run is set aside, there's just the header, and the exit code is 1. If there are warnings
and they can't be written in full, nothing is printed on standard output, and the exit code is 3.

Names and dates are written as they are, apart from quoting, except that control characters become
U+FFFD (�). That includes tabs, line breaks and the direction marks in a date in Arabic style.
**Import those two columns as text,** or a spreadsheet may turn `0700` into 700, and run a name that
starts with `=`, `+`, `-` or `@` as a formula.

## Allowing for miscounts

If no run crosses a split twice, the counts alone fix how many riders cross it. That question then
gets one exact number, even if the counters missed people. For a range, say how wrong each run's
counts may be:

    tmp/trips example/counts.csv --groups example/groups.csv --from west --to east --both-ways \
      --max-repair 2 --doubt 2

The report then has these answers, and after the set-aside runs, tables like this one:

    Smallest possible: 13
    Largest possible:  18

    That allows for up to 6 changes on 3 runs.
    Without doubt, it's 16 to 16, out of 20 riders.

    Run 0730: 4 of 6 riders, using 1 of 2 changes
    #  Stop  Count  Counted  Repaired
    1  Elm   on           4         3

    #  From  #  To    Riders  Asked
    1  Elm   2  Oak        1
    1  Elm   3  Mill       2  yes
    2  Oak   4  Park       2  yes
    3  Mill  4  Park       1

Each run has its own *budget*: what `--doubt` gives it, or the changes that it needs to balance if
that's more. The answers are the exact smallest and largest over all balanced counts within those
budgets. Any count may be raised or lowered, even on a run that balances, so each table is printed
under its own changes. `--max-repair` still sets runs aside, and doesn't cap a budget.

**If each kept run's true counts are within its budget, the true ridership on those runs is between
the two answers.** To choose a limit:

- Count some runs by hand, and add up how far each on and each off is from the counter's. A rider
  who was missed at both doors is two changes. Choose a limit that covers the worst run.
- If you only know the counters' error rate, go well above it, since many runs are worse than the
  average. With 2% missed and 2% counted twice, on simulated runs of 50 riders and 10 stops, `4%`
  covered about 7 runs in 10, and `8%` covered 99 in 100. At 30 stops, they covered about 6 in 10,
  and 98 in 100.
- A share suits runs of different sizes. But it's a share of what was counted, rounded down, so a
  quiet run or a dead counter gets little or nothing. Use a number for those.
- `--doubt 0` takes in every smallest repair, and no more. More doubt never narrows the range, so
  try a few limits, and see whether your conclusion holds.

**Miscounts that cancel can put a run beyond its budget unseen.** If three ons and three offs are
missed, the run may still balance, though it's six changes from the truth. So the changes that a run
needs are only the least that it's wrong by, and nothing in the report shows that a limit is too
low.

## Mistakes that it can't see

These aren't refused, and can give a wrong answer.

- **Other misspellings.** "Oak" beside "oak" is refused, but "Okk" or "Oak St" is another stop, and
  a question about Oak leaves out its riders. The same goes for runs and dates.
- **An accent that's left off,** as in "ECOLE" for "École", is such a misspelling too. The one
  exception is the dot on an i, since i, ı, I and İ count as one letter.
- **Some look-alikes** get through: letters from other alphabets, such as a Cyrillic А for a Latin
  A, `ș` beside `ş`, `--` for a dash, and rare dashes such as U+2043.
- **A misspelled group** loses its stop. With `wset,Oak` in the groups, `west` has no Oak, and only
  the list of stops at the top of the report shows it.
- **A ditto mark that a spreadsheet saved** is taken as a name, in either file.
- **A `route` column** is ignored, so two routes' runs with one name become one run if they're next
  to each other.
- **A "Total" row** is taken as one more stop, or one more run.
- **A run that's listed backward, with no `sequence` column,** is repaired like any miscount.
- **Dates or sequences under other column names,** such as `day` or `stop_sequence`, are ignored.
  Two days of one run, if they're next to each other, then become one run.
- **A repeated row that isn't next to its original,** with no `sequence` column, is another visit.
  So several rows that are pasted twice pass as another lap, and their riders are counted twice.
- **A name that's only invisible characters** isn't refused as blank, and is one more name.
- **A row between two stray quotes** may be hidden, if it also leaves off an empty last cell.

## What's proved, checked and tested

The proofs start once a sheet has been split into rows and its headings have been recognized, and
they stop at the printing. So they're mostly about the numbers and tables that the command works
out. That it reads your files and options rightly, and prints what it found, is only tested.

**Checked every time.** The solver isn't proved. Its results are checked, and the command stops with
no answer if a check fails. It's proved that, for results that pass:

- Each trip table has whole riders and matches the repaired counts exactly. Nobody gets off before
  boarding, or at the stop where they boarded.
- The repaired counts balance, no repair has fewer changes, and a run that balances is left as it
  was.
- A repair never raises a count, and it keeps the earliest riders. Up to any stop, no other repair
  that only lowers counts keeps more boardings, or more alightings.
- A run's smallest and largest numbers are what their tables add up to. No other table for the same
  repaired counts goes outside them, though one for another repair may.
- The same holds for the two answers over all runs. They take in every run that's within
  `--max-repair`, once, and no other.
- Every other run is set aside. Its "Changes needed" are the fewest that balance it, and its
  "Allowed" is the most that the limit permits. A run that balances is never set aside, and nor is
  any run at 100%.

With `--doubt`, those points describe the answers without doubt. For the wider answers, it's proved
that, for results that pass:

- The same runs are kept. Each one's budget is what the limit gives it, or the changes that it needs
  if that's more.
- Each table has whole riders, and matches its own changed counts exactly. Nobody gets off before
  boarding, or at the stop where they boarded.
- The changed counts are at the same stops, from 0 to 1,000,000,000, and within the run's budget.
- Each answer is what its tables add up to. If each kept run's true counts are within its budget,
  the true ridership on those runs is between the two answers.
- The range includes the range without doubt. A limit that gives each run at least as much never
  gives a narrower one.
- A table uses the usual repair if that gives the same number. Otherwise it uses the fewest changes
  that do, and then the fewest riders in all.

**Proved, with no check to pass.**

- Each row becomes one visit of the run with its name and date, in order, with the stop and counts
  from its own columns. A row that brings back an earlier run is refused.
- If a `date` column is recognized, no trip joins two dates.
- If a `sequence` column is recognized, every trip goes to a higher number. If none is, a row with
  riders is refused if it has the same run, stop and counts as the row above it.
- A group has just the stops in its rows.
- A question is accepted exactly when each name is a stop or a group but not both, and each stop of
  a named group is on some run. It's then about just the stops that those names stand for.
- The report or the CSV is worked out from your runs, your question and your limits. There's neither
  once a sheet or a name has been refused.
- The report's "Smallest possible" and "Largest possible" lines have the two answers.
- The stops that are found to be only on set-aside runs are just those of your question that no kept
  run calls at.
- The CSV has the header, and then a line for each kept run, in order, with its own name, date,
  riders, smallest and largest. Those last two columns add up to the two answers.
- A CSV reader that splits only at commas finds those five cells in their columns, with control
  characters replaced, whatever the run is called. If a name or a date starts with a byte-order
  mark, what's in its line is only tested.
- With `--csv`, nothing goes to standard output until standard error has taken the whole text of any
  warnings. If a run is set aside, that text isn't empty. What it says is only tested.

**Only tested.**

- That the solver always passes its checks. Repairs are compared with a search of every possibility
  on runs of up to 4 visits, and with a rider-by-rider model on up to 20. Bounds are compared with a
  search on runs of 7. With `--doubt`, bounds and ties are compared with a search on runs of up to
  4, and bounds with a known truth on up to 20.
- Reading the options and the files that they name, splitting a file into rows and cells, skipping
  only the empty rows, and accepting every good sheet. Generated sheets have to read back as they
  were written.
- Recognizing the headings. Generated headers have to read the same with invisible characters
  anywhere in them as they do without.
- Refusing names that look alike, such as "Oak" and "oak", and accepting those that don't. The
  answers and proofs take any two names that are accepted as two things.
- Refusing stray quotes that would hide rows.
- The rest of the report, printing it, the messages and the exit codes. On small runs, the printed
  answers, the warning about other repairs, the total budget and the set-aside rows are compared
  with a model's. test/large.py audits the printed tables of large ones, with and without
  `--both-ways`, `--groups`, `--doubt` and a percentage.
- What `--csv` puts on standard error, and printing its rows. On small runs, both are compared with
  a model's, and test/large_csv.py holds them against the report on 6,000 runs. test/run.sh checks
  the exit code with a standard error that's full, closed or cut short.
