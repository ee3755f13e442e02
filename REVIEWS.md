# Reviews

## 2027-01-08, at 7890f04

Three bugs, all in reading names. None was found in the repairs, the bounds, `--doubt` or `--csv`.

### What was tried

- 1,500 random sheets of three short runs, against a separate search of every trip table, with
  loops, shared stops, `--both-ways`, `--max-repair`, `--doubt`, all four separators and awkward run
  names. Every CSV row, exit code and pair of answers agreed.
- 3,000 sheets of 20 runs, with counts and `--doubt` from 0 to 1,000,000,000. None panicked.
- Ditto marks, byte-order marks, a repeated header, a file cut short, a link, pipes, a full disk, the
  CSV piped back in, odd limits, and about 25 pairs of names that look alike.
- 6,000 runs of 60 stops, 200,000 runs of 3, and one run of 2,000 visits. Each took under 16 seconds.
  But on quiet runs `--doubt` takes about four times as long (2.3 s to 9.1 s, for 6,000 runs of 8
  riders), where README.md says "up to about twice".

### Bugs

**1. Names that differ only by a missing space are accepted, and riders drop out unseen.** With
`--from Elm --to 'Oak / Main'`:

    run,stop,on,off
    1,Elm,5,0
    1,Oak / Main,0,5
    2,Elm,7,0
    2,Oak/Main,0,7

It should be refused with exit code 2, since NOTES.md refuses names that "differ only in case,
spacing, …". It answers 5 to 5, with no warning, though 12 people made the trip. The stops
`St. Paul` and `St.Paul`, the runs `7:00 AM` and `7:00AM`, the dates `Jan 8` and `Jan8`, and the
groups `west side` and `westside` are accepted too. (src/sheets.tests takes `f g` and `fg` as
different names, so that test and the rule disagree.)

**2. Names that differ only in the style of a quote are accepted for some styles.** With
`--from Elm --to "O'Hare"`:

    run,stop,on,off
    1,Elm,5,0
    1,O'Hare,0,5
    2,Elm,7,0
    2,OʼHare,0,7

The second has U+02BC, the modifier apostrophe. The same rule in NOTES.md says that this is refused,
as `O’Hare` is. It answers 5 to 5 in place of 12, with no warning. So do `O´Hare`, ``O`Hare`` and
`O′Hare`, and `“Zoo”` beside `„Zoo“` or `«Zoo»`.

**3. An invisible character in the heading `date` or `sequence` turns that column off.** Begin this
file with two byte-order marks (EF BB BF, twice), as when a script adds one to an export that has
one already, or with a zero-width space. Ask `--from Elm --to Mill`:

    date,run,stop,on,off
    Mon,1,Elm,5,0
    Mon,1,Oak,0,0
    Tue,1,Oak,0,0
    Tue,1,Mill,0,5

It should be refused, or answer 0 to 0 on two runs as it does with one mark, since by rule 7 no trip
joins two dates. It answers 5 to 5 "on 1 run, 0 of them repaired", so five people board on Monday and
get off on Tuesday. README.md excepts "other column names", but this heading reads `date` on screen.
With a zero-width space before `sequence`, a trip goes from number 2 to number 1, against rule 8.

### Known gaps, for the owner to decide

README.md or NOTES.md names the first five. Each was tried, and exits with 0.

- **A run that's pasted twice is counted twice.** `1,Elm,5,0` and `1,Mill,0,5`, twice over, answer
  10 to 10 with no warning.
- **Dates under the heading `day` are ignored.** Bug 3's sheet then answers 5 to 5 with no warning.
- **A misspelled stop loses its riders.** With `Mil` for `Mill` on one run, 12 becomes 5, with no
  warning.
- **A backward run, a run whose date changes at midnight, and a "Total" row pass as miscounts.** The
  first two turn 5 riders into 0, with only the usual warning about repairs. The "Total" row gave
  its run a budget of 10, so `--doubt 0` answered 0 to 5 in place of 5 to 5.
- **`--csv` writes a run called `=1+1` as it is,** for a spreadsheet to run. It also leaves `a;b`
  unquoted, as the ticket asks, so an import that splits at semicolons too would shift that row.
- **With `--csv`, a set-aside run goes unreported if standard error can't be written.** With
  `2>/dev/full`, its row is missing and the exit code is 0, though 3 is for lost output.
