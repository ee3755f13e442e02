# Reviews

## 2027-01-08, at 1bade31

A second review of the same code, looking where the one below didn't. That one's three bugs are
still open. This one found three more, all in reading sheets, and a wrong sentence in README.md.
None was found in the repairs, the bounds, the options or the printed tables.

### What was tried

- 1,000 sheets of four dated runs of up to 70 visits, with loops, groups and a known truth, each
  without `--doubt` and at three limits. Every printed table matched its printed changes, the ranges
  only widened, and they held the truth whenever the budget covered the miscounts.
- 30,000 sheets with two or four stray quotes at the edges of cells. Each was refused or read rightly.
- 25 odd limits, empty and repeated options, closed streams, UTF-16, CR line endings, numbers such as
  `1.000`, a group inside a group, names in other alphabets, and 100,000 runs, all but one set aside.
- Runs of 1,000 visits, as shuttles, loops and lines, with counts up to 1,000,000,000. Each took under
  2 seconds, with or without `--doubt`. One of 4,000 took 29 seconds, or 36 with it.
- README.md's advice on limits, simulated again. It holds at 10 stops. At 30, `4%` covered 6 runs in
  10, and `8%` covered 98 in 100, which is a little less than it says.

### Bugs

**1. Turkish names that differ only in case are accepted, and riders drop out unseen.** With
`--from Elm --to Kadıköy`:

    run,stop,on,off
    1,Elm,5,0
    1,Kadıköy,0,5
    2,Elm,7,0
    2,KADIKÖY,0,7

It should be refused with exit code 2, as `École` beside `ÉCOLE` is, since NOTES.md refuses names that
"differ only in case". It answers 5 to 5, with no warning, though 12 people made the trip. The stops
`Şişli` and `ŞİŞLİ`, the dates `Salı` and `SALI`, and the groups `Batı` and `BATI` are accepted too.
So are the Greek `Σύνταγμα` and `ΣΥΝΤΑΓΜΑ`, whose capitals are written without the accent.

**2. A name that's only an invisible character isn't refused as blank.** Here `<ZWSP>` is U+200B, so
the cell looks empty. With `--from Elm --to Mill`:

    run,stop,on,off
    1,Elm,5,0
    1,<ZWSP>,0,5
    2,Elm,7,0
    2,Mill,0,7

It should be refused with "the stop cell is blank", as it is with a space there, since NOTES.md says
that no name or date may be blank. It answers 7 to 7, with no warning, and takes five riders to a stop
with no name. U+FEFF, U+200E and NUL do the same, and a date that's only U+200B is accepted too.

**3. Stray quotes hide a row if that row leaves off its empty last cell.** With
`--from Elm --to Mill --max-repair 0`:

    run,stop,on,off,note
    1,Elm,5,0,
    1,"Oak,2,2
    1,Mill",0,5,
    2,Elm,7,0,
    2,Mill,0,7,

It should be refused by rule 6, and README.md doesn't list it as an exception. The quotes alone are
refused, and so is the short row alone. With both, it answers 7 to 7 "out of 12 riders on 2 runs, 0 of
them repaired". The rows as they were meant give 10 to 10, out of 14. It takes two slips in one place,
so it should be rare.

**In README.md: a question about a split doesn't always get "one exact number".** With
example/groups.csv and `--from west --to east --both-ways`, the run `1,Elm,2,0`, `1,Mill,2,0`,
`1,Park,0,2`, `1,Oak,0,2` answers 0 to 4. The program is right, since that bus crosses the split and
comes back, and a rider may stay on for both crossings. The sentence under "Allowing for miscounts"
is wrong for such runs.

### Gaps, for the owner to decide

Each was tried, and exits with 0. README.md's "Mistakes that it can't see" names none of the first
three.

- **A misspelled group loses its stop.** With `wset,Oak` in example/groups.csv, README.md's split
  question without `--max-repair` answers 11 in place of 18. Only the heading's list of stops shows it.
- **A ditto mark that a spreadsheet saved, as `""""`, is taken as a name.** With one under `west` and
  one under `east`, the same question answers 1 to 7. In the counts, it's one more stop, run or date.
- **Two routes' runs with one name become one run, if they're next to each other.** A `route` column
  is ignored. Route 10's 0700 with 5 on and 3 off, and then route 22's with 3 on and 5 off, pass
  `--max-repair 0`, and 2 riders "must" have gone from one route to the other.
- **More names that look alike get through,** and turn 12 riders into 5: `Moșilor` and `Moşilor`,
  `Gate A` with a Latin and a Cyrillic A, `A—B` and `A--B`, and the dashes U+2043 and U+FE58 beside `-`.
- **`--csv` turns direction marks into U+FFFD,** as the report's run headings do. A date in Arabic
  style, with U+200F before each slash, comes out as `8�/1�/2027`. The set-aside list has it as
  `8/1/2027`, so one date is written in two ways.

## 2027-01-08, at 7890f04

Three bugs, all in reading names. None was found in the repairs, the bounds, `--doubt` or `--csv`.

### What was tried

- 1,500 random sheets of three short runs, against a separate search of every trip table, with
  loops, shared stops, `--both-ways`, `--max-repair`, `--doubt`, all four separators and awkward run
  names. Every CSV row, exit code and pair of answers agreed.
- 3,000 sheets of 20 runs, with counts and `--doubt` from 0 to 1,000,000,000. None panicked.
- Ditto marks, byte-order marks, a repeated header, a file cut short, a link, pipes, a full disk, the
  CSV piped back in, odd limits, and about 25 pairs of names that look alike.
- 6,000 runs of 60 stops, 200,000 runs of 3, and one run of 2,000 visits. Each took under 16 seconds.
  But on quiet runs `--doubt` takes about four times as long (2.3 s to 9.1 s, for 6,000 runs of 8
  riders), where README.md says "up to about twice".

### Bugs

**1. Names that differ only by a missing space are accepted, and riders drop out unseen.** With
`--from Elm --to 'Oak / Main'`:

    run,stop,on,off
    1,Elm,5,0
    1,Oak / Main,0,5
    2,Elm,7,0
    2,Oak/Main,0,7

It should be refused with exit code 2, since NOTES.md refuses names that "differ only in case,
spacing, …". It answers 5 to 5, with no warning, though 12 people made the trip. The stops
`St. Paul` and `St.Paul`, the runs `7:00 AM` and `7:00AM`, the dates `Jan 8` and `Jan8`, and the
groups `west side` and `westside` are accepted too. (src/sheets.tests takes `f g` and `fg` as
different names, so that test and the rule disagree.)

**2. Names that differ only in the style of a quote are accepted for some styles.** With
`--from Elm --to "O'Hare"`:

    run,stop,on,off
    1,Elm,5,0
    1,O'Hare,0,5
    2,Elm,7,0
    2,OʼHare,0,7

The second has U+02BC, the modifier apostrophe. The same rule in NOTES.md says that this is refused,
as `O’Hare` is. It answers 5 to 5 in place of 12, with no warning. So do `O´Hare`, ``O`Hare`` and
`O′Hare`, and `“Zoo”` beside `„Zoo“` or `«Zoo»`.

**3. An invisible character in the heading `date` or `sequence` turns that column off.** Begin this
file with two byte-order marks (EF BB BF, twice), as when a script adds one to an export that has
one already, or with a zero-width space. Ask `--from Elm --to Mill`:

    date,run,stop,on,off
    Mon,1,Elm,5,0
    Mon,1,Oak,0,0
    Tue,1,Oak,0,0
    Tue,1,Mill,0,5

It should be refused, or answer 0 to 0 on two runs as it does with one mark, since by rule 7 no trip
joins two dates. It answers 5 to 5 "on 1 run, 0 of them repaired", so five people board on Monday and
get off on Tuesday. README.md excepts "other column names", but this heading reads `date` on screen.
With a zero-width space before `sequence`, a trip goes from number 2 to number 1, against rule 8.

### Known gaps, for the owner to decide

README.md or NOTES.md names the first five. Each was tried, and exits with 0.

- **A run that's pasted twice is counted twice.** `1,Elm,5,0` and `1,Mill,0,5`, twice over, answer
  10 to 10 with no warning.
- **Dates under the heading `day` are ignored.** Bug 3's sheet then answers 5 to 5 with no warning.
- **A misspelled stop loses its riders.** With `Mil` for `Mill` on one run, 12 becomes 5, with no
  warning.
- **A backward run, a run whose date changes at midnight, and a "Total" row pass as miscounts.** The
  first two turn 5 riders into 0, with only the usual warning about repairs. The "Total" row gave
  its run a budget of 10, so `--doubt 0` answered 0 to 5 in place of 5 to 5.
- **`--csv` writes a run called `=1+1` as it is,** for a spreadsheet to run. It also leaves `a;b`
  unquoted, as the ticket asks, so an import that splits at semicolons too would shift that row.
- **With `--csv`, a set-aside run goes unreported if standard error can't be written.** With
  `2>/dev/full`, its row is missing and the exit code is 0, though 3 is for lost output.
