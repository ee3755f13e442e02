# Notes

## Open questions about the spec

None.

## Rules that must always hold

1. **Every trip is possible.** Nobody gets off before boarding, or at the stop where they boarded,
   even by riding round a loop. No trip joins rows with different dates, or goes from a sequence
   number to the same or a lower one, whatever invisible characters the headings have.
2. **Every table matches its counts.** It has whole riders, and matches exactly the counts with the
   changes that the report lists for it. Those are my counts' *repair*, which changes them as little
   as possible, so a run that balances isn't changed at all. A change is one rider in one count. A
   repair never raises a count, and a tie keeps the counts at earlier stops. With `--doubt`, a table
   uses the repair if that reaches its answer. Otherwise it uses the fewest changes that do, and
   then the fewest riders in all.
3. **The two answers are exact.** Each is what its own tables add up to, and no other tables for the
   counts that are allowed have fewer or more of the riders I asked about.
   - Without `--doubt`, only the repair is allowed. So if any run in the answers was repaired, I'm
     told that other repairs may give other answers.
   - With `--doubt`, all balanced counts within each kept run's budget are allowed. A count may go
     up or down, from 0 to 1,000,000,000, and no stop is added. A budget is what the limit gives the
     run, or the changes that it needs if that's more. `--max-repair` doesn't cap it, and it never
     moves between runs. So the range holds the true ridership if each kept run's true counts are
     within its budget. It includes the range without doubt, and more doubt never narrows it.
4. **A run is set aside exactly when it needs more repair than I allow.** It's then reported, with
   just how many changes it needs and how many I allowed, and adds nothing to the answers. Without
   `--max-repair`, every run is kept. `--doubt` brings no run back.
5. **A mistake in my counts or my question is refused,** and never turns into a plausible answer,
   apart from those that README.md lists under "Mistakes that it can't see". In particular, two
   stops, runs, dates or groups whose names look alike, as defined below, are refused with both
   spellings and their lines. Names that differ otherwise are accepted.
6. **The CSV agrees with the report, and never comes without its warnings.** Standard output has
   only the header and one row for each run in the answers, in the sheet's order. A row has its own
   run's name, date and numbers, which stay in their columns whatever the run is called. `smallest`
   and `largest` add up to the report's two answers. What rules 3 and 4 tell me goes to standard
   error first. If that can't be written in full, standard output is empty and the exit code is 3,
   even if every run was set aside.

## Other rules that a user would notice

### Files

- Files are UTF-8. Commas, semicolons, tabs or bars may separate the cells. Empty rows are skipped.
- Columns may be in any order and case, and others are ignored. A column that's read can't come
  twice. In the groups, only `group` and `stop` are read.
- In both files, the header and any empty rows above it are read as they would be without their
  invisible characters. So `date` with one and `date` without are a repeated column.
- A quoted cell may have several lines. If those in one row hold a whole row's separators, or the
  header and every row have one, the sheet is refused, since stray quotes may have hidden rows.
- Cells are trimmed of spaces, including no-break and other Unicode ones. A cell that's read is
  refused if that leaves it empty, so a blank count isn't taken as 0.
- A count or a sequence number is a whole number from 0 to 1,000,000,000.

### Runs

- A bus is empty before a run's first row and after its last. Riders who stay on from one run to the
  next look like an imbalance, unless the two are entered as one run.
- Rows are never sorted. A run that comes back after another run's rows is refused.
- Without a `sequence` column, a row is refused if it has the stop and both counts of the row above
  it in its run, unless both counts are 0. Empty rows between them, and other columns, don't matter.

### Names that look alike

Two names or dates look alike if they differ only in these ways, in any combination:

- Case, invisible characters, or how a letter is encoded.
- Spacing, except between two digits, where one space is like several. So "2 12" isn't "21 2". A
  digit may be in any script or style, such as ٢ or ², but ½ isn't one.
- The style of a quote. All of ' ‘ ’ ‚ ‛ ʼ ´ ` ′ ‹ › count as one mark, and all of " “ ” „ ‟ ″ « » as
  another. Two apostrophes aren't a double quote, though two primes are like either.
- The style of a common dash. All of - ‐ ‑ ‒ – — ― − count as one mark.
- The dot on an i, so that i, ı, I and İ count as one letter. Any other accent makes another letter,
  and one that stands beside a letter, as in u¨, isn't that letter's accent.

### Questions and options

- A question is refused if it names something unknown, something that's both a stop and a group, or
  a group with a stop that's on no run.
- A stop that's only on set-aside runs is still known, and has no riders in the answers. The
  question's stops of that kind are listed only if there's an answer, once each, in the heading's
  order.
- `--from` and `--to` may share stops, and no rider is counted twice.
- A second `--groups`, `--max-repair` or `--doubt` is refused.
- A percentage may have two decimal places, and the changes that it allows are rounded down.

### Output

- Tables leave out trips that nobody made. Other tables may give the same answer.
- With `--doubt`, the report has no Repairs section, and neither it nor `--csv` warns of other
  repairs. If every run is set aside, `--doubt` makes no difference.
- With `--csv`, standard error is empty if there's nothing to warn of.
- With `--csv`, a name or a date is quoted only if it has a comma or a double quote.
