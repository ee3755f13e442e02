# Notes

## Open questions about the spec

None.

## Rules that must always hold

1. Every trip table has whole riders, and matches the repaired counts exactly.
2. Nobody gets off before boarding, or at the stop where they boarded, even by riding round a loop.
3. My counts are changed as little as possible, and a run that balances isn't changed at all. A
   change is one rider in one count. No count is ever raised, and a tie keeps the counts at earlier
   stops. With `--doubt`, this repair gives the "Without doubt" line, and the tables follow rule 12.
4. No trip table has fewer of the riders I asked about than the smallest answer, or more than the
   largest, and each answer is what its own table adds up to. Without `--doubt`, that's for the one
   repair that was chosen, so if any run in the answers was repaired, the report says that others
   may differ.
5. A run is set aside exactly when it needs more repair than I allow. It's then reported, with
   just how many changes it needs and how many I allowed, and adds nothing to the answers. Without
   `--max-repair`, every run is kept. `--doubt` brings no run back.
6. A mistake in my counts or my question is refused, and never turns into a plausible answer.
   README.md gives the known exceptions.
7. No trip joins rows with different dates, whatever invisible characters the headings have.
8. No trip goes from a sequence number to the same or a lower one, likewise.
9. A sheet with no `date` or `sequence` column and no doubled row gets the same repairs, answers and
   tables as it did before those were checked.
10. With `--doubt`, a run's budget is what the limit gives it, or the changes that it needs if
    that's more. `--max-repair` doesn't cap it, and it never moves between runs. The answers are the
    exact smallest and largest over all balanced counts within each kept run's budget. A count may
    go up or down, from 0 to 1,000,000,000, and no stop is added.
11. So if each kept run's true counts are within its budget, the true ridership on those runs is
    between the two answers. More doubt never narrows the range, and it always includes the range
    without doubt.
12. With `--doubt`, each table matches exactly the counts as changed above it, within its run's
    budget. Those are rule 3's repair if that reaches the bound. Otherwise they have the fewest
    changes that reach it, and then the fewest riders in all.
13. With `--csv`, the `smallest` and `largest` columns add up to the two answers that the report
    gives for the same counts and options.
14. With `--csv`, each run in the answers has one row, in the sheet's order, with its own name, date
    and numbers. They stay in their columns whatever the run is called. Standard output has only the
    header and those rows, so what rules 4 and 5 tell me goes to standard error.
15. With `--csv`, I never get rows without their warnings. If those can't be written in full,
    standard output is empty and the exit code is 3, even if every run was set aside.
16. Two stops, runs, dates or groups are refused, with both spellings and their lines, if their
    names differ only in case, spacing, invisible characters, the style of a quote or a dash, or how
    a letter is encoded, in any combination. Names that differ otherwise are accepted.

## Other rules that a user would notice

- A bus is empty before a run's first row and after its last. Riders who stay on from one run to the
  next look like an imbalance, unless the two are entered as one run.
- A count is a whole number from 0 to 1,000,000,000. A blank one is refused, and isn't taken as 0.
- A run is a name, or with a `date` column a name and a date. One that comes back after another
  run's rows is refused.
- A date is only a label, and is held to the rules for names. Neither may be blank.
- A `sequence` cell has the range of a count, and is refused unless it's greater than the one above
  it in its run. Rows are never sorted.
- Without a `sequence` column, a row is refused if it has the stop and both counts of the row above
  it in its run, unless both counts are 0. Empty rows between them, and other columns, don't matter.
  Several rows that are pasted twice are accepted, as another lap.
- Columns may be in any order and case, and others are ignored. A column that's read can't come
  twice. In the groups, only `group` and `stop` are read.
- In both files, the header and any empty rows above it are read as they would be without their
  invisible characters. So `date` with one and `date` without are a repeated column.
- Commas, semicolons, tabs or bars may separate them. Files are UTF-8, and empty rows are skipped.
- A quoted cell may have several lines. If those in one row hold a whole row's separators, or the
  header and every row have one, the sheet is refused, since stray quotes may have hidden rows.
- Cells are trimmed of spaces, including no-break and other Unicode ones. Otherwise names have to
  match exactly, including their case.
- All spacing in a name is overlooked, except between two digits, where one space is like several.
  A digit may be in any script or style, such as ٢ or ², but ½ isn't one.
- All of ' ‘ ’ ‚ ‛ ʼ ´ ` ′ ‹ › count as one mark, and all of " “ ” „ ‟ ″ « » as another. Two
  apostrophes aren't a double quote, though two primes are like either.
- i, ı, I and İ count as one letter in a name. Any other accent makes another letter.
- A question is refused if it names something unknown, something that's both a stop and a group, or
  a group with a stop that's on no run. A stop that's only on set-aside runs is still known, and
  has no riders in the answers. If there's an answer, it lists each such stop of the question once,
  in the heading's order.
- `--from` and `--to` may share stops, and no rider is counted twice.
- A second `--groups`, `--max-repair` or `--doubt` is refused.
- A percentage may have two decimal places, and the changes that it allows are rounded down.
- With `--doubt`, the report gives the kept runs' budgets added up, and the answers and riders
  without doubt, in place of the "That's out of" and "Other repairs" lines. It has no Repairs
  section. If every run is set aside, `--doubt` makes no difference to it.
- Tables leave out trips that nobody made. Other tables may give the same answer.
- With `--csv`, `riders` is the run's boardings after rule 3's repair, with or without `--doubt`.
- With `--csv`, standard error also names the question's stops that are only on set-aside runs. It's
  empty if there's nothing to warn of, and it's written before the rows.
- With `--csv`, if every run is set aside, standard output is the header alone, and the exit code
  is 1.
- With `--csv`, a name or a date is quoted only if it has a comma or a double quote. Its control
  characters, including tabs and line breaks, become U+FFFD, and nothing else in it is changed.
