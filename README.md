# Trips Behind Door Counts

`trips` works out how many bus riders must, and might, have traveled between two groups of stops,
from boarding and alighting counts alone. It repairs unbalanced runs with the fewest changes, and
prints the smallest and largest possible ridership, each with a complete table of trips.

## Running it

    stet build -o tmp/trips
    tmp/trips example/counts.csv --from Elm --to Mill --max-repair 2

The report begins like this, and goes on to the other runs and the largest answer's tables:

    Riders from Elm
             to Mill

    Smallest possible: 1
    Largest possible:  5

    That's out of 20 riders on 3 runs, 1 of them repaired.

    == Set aside, and not in the answers: 1 run ==

    Run   Changes needed  Allowed
    0830              11        2

    == Repairs ==

    Run 0730: 1 change
    #  Stop  Count  Counted  Repaired
    3  Mill  on           1         0

    == Trips that give the smallest answer, 1 ==

    Run 0700: 1 of 8 riders
    #  From  #  To    Riders  Asked
    1  Elm   2  Oak        2
    1  Elm   3  Mill       1  yes
    1  Elm   4  Park       2
    2  Oak   3  Mill       3

`#` is a stop's place along its run, and `Asked` marks the trips that make up the answer. To count
who crosses a proposed split in either direction, name the two sides as groups:

    tmp/trips example/counts.csv --groups example/groups.csv --from west --to east --both-ways

| Argument | Meaning |
|-|-|
| `COUNTS` | A CSV file with the columns `run`, `stop`, `on` and `off`, or `-` for standard input. Each run has its own name, and its rows are together and in travel order. |
| `--from NAME`, `--to NAME` | A stop or a group. Repeat either to add more. |
| `--both-ways` | Count the opposite trips too. |
| `--groups FILE` | A CSV file with the columns `group` and `stop`. |
| `--max-repair LIMIT` | Set aside any run that needs more changes than this: a number such as `4`, or a share of the run's ons and offs together, such as `5%`. Without it, every run is kept. |

A change is one rider in one count. Where repairs tie, it lowers counts, and keeps those at earlier
stops. **The answers hold for the repaired counts,** so keep `--max-repair` tight if they're close.

It exits with 0 for an answer, 1 if every run was set aside, 2 for a mistake in the input or the
options, and 3 if output was lost. 6,000 runs of 60 stops take about ten seconds.

## What's proved, checked and tested

**Checked on every run.** The solver isn't proved. Its results are checked, and the command stops
with no report if a check fails. It's proved that, for results that pass:

- Each trip table has whole riders and matches the repaired counts exactly, and in it nobody gets
  off before boarding or at the stop where they boarded.
- No repair has fewer changes, and a run that balances is left as it was.
- A run's two bounds are what their tables add up to, and no table for its repaired counts goes
  below the smallest or above the largest.

**Proved.** Every run is either answered or set aside. It's set aside exactly when its checked
repair has more changes than `--max-repair` allows.

**Only tested.** That the solver always passes its checks, which repair wins a tie, reading the files
and options, turning names into stops, adding up the runs' bounds, and printing the report. Small
runs are compared with a search of every possibility, and test/large.py audits the printed tables of
large ones.
