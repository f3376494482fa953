# Every Patch of the Wall

This program is for fresco conservators. They clean a wall by laying compresses on it, removing them
and rinsing, and then they strengthen it with coats. They write each piece of work in a **log**,
with its time and a rough rectangle on a grid over the wall. The rectangles seldom line up, so a
strip at an edge can be left under a compress, miss its rinse or be treated twice without anyone
noticing.

The program reads the log, and the lab's own **limits** for each material. It divides the wall into
**regions**, whose cells have all had the same work, and puts a **flag** on each region where that
work broke a limit. Its report has a map of the regions, and the history of each flagged one.

## A first report

The log in [example/log.csv](example/log.csv) has three days of work. Cells are named as in a
spreadsheet, so `A1:D3` is four cells wide and three high.

```csv
time,action,area,material,note
2026-05-04 09:00,apply,A1:D3,ammonium carbonate,sky
2026-05-04 09:15,remove,A1:D2,,
2026-05-04 09:35,remove,B3:D3,,
2026-05-04 09:40,rinse,A1:D3,,
2026-05-05 10:00,apply,D1:H2,ammonium carbonate,halo
2026-05-05 10:18,remove,D1:H2,,
2026-05-05 10:25,rinse,D1:G2,,
2026-05-06 14:00,coat,F2:G4,nanolime,flaking robe
```

The limits are in [example/limits.csv](example/limits.csv). Their numbers are made up, and aren't
advice.

```csv
material,kind,max_contact,rinse_within,drying_time,max_applications
ammonium carbonate,compress,20m,30m,2d,1
deionised water,compress,2h,none,1d,2
deionised water,rinse,,,1d,
nanolime,coat,,,1d,3
```

In the project's top folder, build the program with Stet, which takes a few minutes. Then run it on
those two files.

    stet release -o out/patches
    out/patches example/log.csv --limits example/limits.csv

It prints a summary, the map and the histories. For example, neither removal on the first morning
reached A3, so that cell is a region of its own, number 6, and is flagged.

```
24 cells treated, in 8 regions, with 5 flagged.
  no removal     1 cell in region 6
  long contact   3 cells in region 7
  missed rinse   2 cells in region 4
  treated twice  2 cells in region 2
  too soon       2 cells in region 5

    A    B    C    D    E    F    G    H
  ┌──────────────┬────┬──────────────┬────┐
1 │ 1    1    1  │ 2! │ 3    3    3  │ 4! │
  │              │    │    ┌─────────┤    │
2 │ 1    1    1  │ 2! │ 3  │ 5!   5! │ 4! │
  ├────┬─────────┴────┼────┼─────────┼────┘
3 │ 6! │ 7!   7!   7! │ .  │ 8    8  │ .
  └────┴──────────────┘    │         │
4   .    .    .    .    .  │ 8    8  │ .
                           └─────────┘
Numbers are regions. ! is flagged, and . is untreated.

Region 2! (2 cells): D1:D2
  line 2  2026-05-04 09:00  apply ammonium carbonate [sky]
  line 3  2026-05-04 09:15  remove ammonium carbonate of line 2 after 15m
  line 5  2026-05-04 09:40  rinse with deionised water
  line 6  2026-05-05 10:00  apply ammonium carbonate [halo]
    ! treated twice: applied 2 times, and the limit is 1
  line 7  2026-05-05 10:18  remove ammonium carbonate of line 6 after 18m
  line 8  2026-05-05 10:25  rinse with deionised water

Region 4! (2 cells): H1:H2
  line 6  2026-05-05 10:00  apply ammonium carbonate [halo]
    ! missed rinse: no rinse reached the wall here after its removal
  line 7  2026-05-05 10:18  remove ammonium carbonate of line 6 after 18m

Region 5! (2 cells): F2:G2
  line 6  2026-05-05 10:00  apply ammonium carbonate [halo]
  line 7  2026-05-05 10:18  remove ammonium carbonate of line 6 after 18m
  line 8  2026-05-05 10:25  rinse with deionised water
  line 9  2026-05-06 14:00  coat with nanolime [flaking robe]
    ! too soon: dried for 1d 3h 42m after line 7, and needed 2d

Region 6! (1 cell): A3
  line 2  2026-05-04 09:00  apply ammonium carbonate [sky]
    ! no removal: none is recorded here, so the contact time is unknown
  line 5  2026-05-04 09:40  rinse with deionised water

Region 7! (3 cells): B3:D3
  line 2  2026-05-04 09:00  apply ammonium carbonate [sky]
    ! long contact: on for 35m, and the limit is 20m
  line 4  2026-05-04 09:35  remove ammonium carbonate of line 2 after 35m
  line 5  2026-05-04 09:40  rinse with deionised water
```

## What the flags mean

| Flag | Means |
|-|-|
| no removal | No removal lifts a compress here. It's given no contact time. |
| long contact | A compress was on for longer than its limit. |
| missed rinse | The rinse came late, or after a coat, or never. |
| treated twice | A material went on too often, or a compress was laid over one that was still on. |
| too soon | A coat went on a wall that hadn't dried or still had a compress, or a fresh coat was wetted. |
| stray removal | A removal lifts nothing anywhere in its area, so the log probably has a mistake. |

A compress with no removal isn't also flagged for its contact or its rinse. A rinse doesn't count
where a compress is still lying.

## Options and exit codes

- `--all` prints the histories of unflagged regions too.
- `--at D2` or `--at D2:F4` prints only the histories at that place, whether or not they're flagged.
- `--since TIME` reports on [just the recent work](#just-the-recent-work). It can't be used with
  `--at` or `--now`.
- `--now TIME` prints [the work list](#the-work-list) in place of the report. It can't be used with
  `--all`.
- `--width 80` sets the page's width. A wider map is split into panels. Past 40 columns or rows, a
  run that's alike is drawn once, under a heading such as `D-P`.

TIME is written as in the log, and has a UTC offset just when the log's times do. A log with no
entries takes either. The "Since" line and the work list give their times in TIME's offset, if it
has one, and with seconds only if those aren't zero.

The program exits with 0 if nothing in the report is flagged, and with 1 if something is. If it
can't understand a file or an option, it names the bad lines or the option, prints no report and
exits with 2. It exits with 3 if some of the report was lost, and a closed pipe ends it with 141.

## The two files

Both are CSV in UTF-8, with a header, and with commas, semicolons or tabs between cells.

**The log** has a line for each piece of work. Lines may come in any order, but those with the same
time are taken in the order written.

| Column | Holds |
|-|-|
| `time` | `2026-05-04 09:30`, with seconds if you like. To allow for a change of the clocks, end every time with its UTC offset, such as `+02:00`. |
| `action` | `apply` or `remove` for a compress, `rinse`, or `coat`. |
| `area` | A cell or a rectangle of your grid, such as `C4` or `B2:F5`. `A1` is at the top left. |
| `material` | A name from the limits. It may be blank if they have only one of that kind. A `remove` with a blank lifts compresses of any material. |
| `note` | Optional. It's shown in the histories. |

Times are on the 24-hour clock. An hour from 1 to 6 that's written with one digit is refused, in the
log and in options, since `3:00` may mean the afternoon. Write `15:00`, or `03:00` for the night.

**The limits** have a line for each material. Lengths of time are written like `20m`, `1h30m` or
`2d`, and meeting a limit exactly is allowed.

| Column | Holds |
|-|-|
| `material`, `kind` | Its name, and `compress`, `rinse` or `coat`. |
| `max_contact` | How long a compress may stay on. |
| `rinse_within` | How soon after its removal a compress must be rinsed, or `none` if it needs no rinse. |
| `drying_time` | How long the wall needs after this rinse or coat, or after this compress is removed. |
| `max_applications` | How often a cell may have this compress or coat. A blank means once. |

Two slips can hide a row in valid CSV, so the program looks for both. A quoted cell may have several
lines, but a quote that's left open can swallow the next row. So the file is refused if such a cell
seems to hold a row, and otherwise a warning names its line, without changing the exit code. A lost
line break joins two rows. So a row is refused if its note and ignored cells hold a second time,
action and area, ordered and spaced as in the header, even with other text stuck to the front of the
first.

## What a removal lifts

In each cell that it reaches, a removal lifts the compresses of the material that it names, or of
any material if that's blank. But **it doesn't lift a compress if it also lifts, in that cell, a
newer one that went on after the older one's `max_contact` had run out.** This keeps a removal that
wasn't logged from showing as a week of contact.

- It's the older compress's limit that counts. If the newer one went on within it, or exactly at it,
  one removal lifts both. With three or more, the rule is applied to each.
- A removal that names the older one's material, where the newer is of another, lifts the older.
- The compress that's left counts as still on. So a later rinse doesn't reach the wall there, and a
  later compress or coat is flagged.
- A later removal may lift it, by the same rule, and gives it its contact time. So if both really
  came off together, log the removal twice. If nothing lifts it, it's flagged "no removal".

## Just the recent work

With `--since TIME`, the report leaves out old flags, so that the day's problems stand out.

    out/patches example/log.csv --limits example/limits.csv --since '2026-05-05 00:00'

That report begins:

```
Since 2026-05-05 00:00. Flagged regions left out: 1.
24 cells treated, in 8 regions, with 4 flagged.
  no removal     1 cell in region 6
  missed rinse   2 cells in region 4
  treated twice  2 cells in region 2
  too soon       2 cells in region 5
```

A region is recent if its history has a line at TIME or later. The whole log is still read and
judged, so a recent region has the same number, history and flags as in the full report. With
`--all`, the histories of unflagged recent regions are printed too.

The other regions keep their numbers and their places on the map, and count as treated. But they get
no `!`, aren't counted as flagged, have no history printed, and don't make the exit code 1. The
first line counts those that the full report flags and this one doesn't, such as region 7 here.

**A compress with no removal is never left out,** since it may still be on the wall. However old it
is, its region is reported in full and makes the exit code 1, as region 6 does here. An old
region whose rinse is still owed is left out like any other, but the work list has it.

## The work list

With `--now TIME`, the program prints a list of the work that's due at that time, in place of the
report. It lets you act before any harm is done.

    out/patches example/log.csv --limits example/limits.csv --now '2026-05-05 10:30'

```
At 2026-05-05 10:30. Later lines left out: 1.

Remove
! was due 2026-05-04 09:20, ammonium carbonate of line 2 (1 cell): A3

Rinse
  by 2026-05-05 10:48, ammonium carbonate of line 6 (2 cells): H1:H2

Coat with nanolime
  from 2026-05-06 09:15 (6 cells): A1:C2
  from 2026-05-06 09:35 (3 cells): B3:D3
  from 2026-05-07 10:18 (8 cells): D1:G2
  after the work above (3 cells): H1:H2, A3
```

Lines at TIME count. Later ones must still be valid, but play no part.

- **Remove** has each compress that's still on, at the cells where it is. It's due `max_contact`
  after it went on.
- **Rinse** has an item for each compress and deadline, at the cells where it has come off and still
  needs a rinse. That's due `rinse_within` after its removal there. A rinse doesn't count where any
  compress is lying, and is no longer listed once a coat has covered the residue. If a compress is
  still lying on some of an item's cells, a line just under it names them:

  ```
    by 2026-05-04 09:45, salt of line 2 (3 cells): A1:C1
      remove first (1 cell): B1
  ```

Both go by deadline and then by line, and say `! was due` once the deadline has passed.

**Check** comes next, and is printed only if it has items. It has each
[stray removal](#what-the-flags-mean), by time and then by line, since an application may be
missing from the log and the wall may be wet. With `--at`, it's still the removal's whole area that
decides whether it's stray.

```
Check
! removal of line 3 lifts nothing (2 cells): B1:C1
```

**Coat with** comes once for each coat, in the order of the limits. A treated cell goes under the
first of these that fits. They're printed in the opposite order, with the earliest `from` first.

| Item | The cell |
|-|-|
| `no more` | Has had this coat `max_applications` times or more. |
| `after the work above` | Is under Remove, Rinse or Check. |
| `from` and a time | Is still drying. That's when the last of its wettings has dried. |
| `now` | May be coated. An old flag doesn't hold a coat back. |

Any other section with no items says `nothing`. With `--at`, items have only the cells inside that
area, and those that no work has reached by TIME come last in each coat's section, as
`untreated`.

The exit code is 1 if anything is listed under Remove, Rinse or Check, and otherwise 0. Failures
have the same codes as for the report.

## What the input can't settle

The program knows only what the two files say. In these cases it can give a wrong picture of the
wall, and nothing may be flagged.

- **A valid but mistyped area or date is taken as written.** The wall has no given edge, so `D33`
  for `D3` is a cell, and so is a name such as `bay2`. An application that's logged too small isn't
  noticed, as long as its removal lifts it somewhere. A line that's dated too late drops out of the
  work list, where the only sign of it is the count of later lines left out.
- **A rough removal ends the compresses that it reaches, even if it was meant for another.** It can
  end a neighbouring compress early, which hides that one's long contact and takes it off the work
  list. It can also end a forgotten compress late, in a cell where it lifts no newer one. That
  compress is then shown as having been on until that removal.
- **`--since` misses work that's logged late.** It goes by the time on a line, and not by when the
  line was added. If yesterday's work is logged today, a report on today only counts its flagged
  regions as left out.
- **`1m` is a minute, and never a month.** Write a month as `30d`.
- **`7:00` and `03:00` always mean the morning,** even if you meant 19:00 or 15:00. Only an hour
  from 1 to 6 that has one digit is refused.
- **A stray quote can swallow a badly mistyped line,** since that can't be told from a long note.
  The line then isn't judged, and gets just the warning. That goes to standard error, so a saved
  report doesn't have it.
- **A lost line break can hide a row that's also mistyped,** since it takes all three of a time, an
  action and an area to recognize one.

## What's proved, and what's tested

Stet's prover has checked the statements below against the code, for every possible log that the
program accepts. A test tries only some logs. The proofs begin once the rows of the files have been
understood, and end at which lines are printed, so **what a row means, and what a printed line says,
are only tested.** They don't show that a run can't crash, and what they say of printing and exit
codes holds unless output is lost.

**This is proved about reading the log:**
- No row is dropped: there are as many pieces of work as rows, apart from the header and blank ones.
  A row is what CSV takes it to be, so quotes can join several lines into one.
- The work is put in order of time, and then of line number.
- If either file is refused, there's no report or work list, and the exit code is 2.

**This is proved about regions and flags:**
- Every treated cell is in exactly one region, and no other cell is in any.
- A region's history is exactly the work that was logged over each of its cells, in order of time.
- In each cell, a compress ends at the first later removal that lifts it there, by
  [the rule above](#what-a-removal-lifts). Its contact time runs to that removal, and is never
  negative. If no removal lifts it, it's flagged and has no contact time.
- No removal ends both a compress and another that was laid over it, in that cell, after its time
  had run out. In a cell where no compress goes on over an overdue one, each ends at the first later
  removal that reaches it and names its material or none.
- Everything under [What the flags mean](#what-the-flags-mean) is always flagged, and nothing else
  is. Each flag is worked out with the right lines, times, counts and limits. Where the wall was wet
  for several reasons, the flag names the last to dry.

**This is proved about the report, without `--since`:**
- Without `--at`, the summary is printed, with a line for each kind of flag that was found.
- Each flagged region's history is printed, with a line for every piece of work and every flag. With
  `--all` that goes for every region. With `--at`, it goes for every region that has a cell there.
- The rectangles that are worked out for a region cover exactly its cells.
- The exit code is 1 if anything is flagged (with `--at`, at that place), and otherwise 0.

**This is proved about the report with `--since`:**
- A recent region keeps its number, its history and its flags, and so does any region where a
  compress has no removal. The others lose their flags, and nothing else.
- The count left out is the number of regions that lost their flags.
- The summary is printed, and goes by the flags that are kept.
- The history of each region that's still flagged is printed, and with `--all` that of each recent
  region too.
- The exit code is 1 if any flag is kept, and otherwise 0.

**This is proved about the work list:**
- It goes by just the work at TIME or before it. With `--at`, it has just the cells in that area.
- Every compress that's still on, and every rinse that's still owed, has one item for each deadline,
  with exactly its cells. There's nothing else to remove or rinse.
- A rinse's `remove first` has exactly those of its cells that are also under Remove.
- Every stray removal has one item to check, with exactly its cells, and there's nothing else to
  check. No coat is allowed on a cell that one has reached.
- For each coat, every treated cell is in exactly one item, the one that
  [the table of items](#the-work-list) gives. `untreated` has just the rest of the `--at` area. No
  item is empty.
- If the next work on a treated cell is a coat that the list allows, at its time or later, the
  report gains no flag there. This isn't proved for "stray removal".
- If that coat goes on before its `from` time, it's flagged "too soon".
- Each item is printed, with its `remove first` line if it has one. The exit code is 1 if there's
  anything to remove, rinse or check, and otherwise 0.

**The rest is only tested:**
- Tests check that valid input is accepted and bad input refused, and that it's read as meant. That
  covers a row's line number, time, action, area and material, the limits and their list of coats,
  the choice of separator, the options and TIME.
- Tests check that stray quotes never hide a line without a word. They try ditto marks, unclosed
  quotes and inch marks in every position that a column of remarks can have.
- Tests check that a lost line break doesn't hide a row. They leave out each line break of both
  files in turn, with the columns in many orders.
- Tests check the words and numbers of each printed line. Those include the summary's counts and
  region numbers, the names of flags and rectangles, contact times, deadlines, `! was due`, and the
  "Since" and "At" lines.
- Tests check the layout. That's the map, the order of lines, the section that an item is under, how
  cells are joined into rectangles, wrapping, and that nothing extra is printed.

To test the output, random logs go through the whole command. Its reports and work lists are
compared with those of a separate, simpler program, which replays the log one cell at a time. A
report with `--since` is also compared with the full one. Coats are added at and just before their
listed times, and the report is read again.

## Large logs

Time and memory grow with the total length of the regions' histories, so a fine grid costs more. A
log of 3,000 lines took 0.1 seconds on a grid of 200 by 100, and 0.7 seconds and 90 MB on one ten
times as fine. One of 9,000 lines that cut a wall into 300,000 regions took 18 seconds and 4 GB.
The work list surveys the whole wall too, even with `--at`, so it costs about as much as the report.
So does a report with `--since`.

## For its programmers

`stet prove --thorough` checks the proofs, and `stet test --thorough --scripts` runs the tests.
[NOTES.md](NOTES.md) has the rules that must always hold, and the small ones that aren't given here.
The code is in src/, where main.stet connects these parts. Each claim is at the top of the function
that it's about.

| Part | Its code | Terms and proofs that never run |
|-|-|-|
| Reading the input | input, work_log, limits, sheet, forms, hidden_rows, times, grid | |
| Regions and flags | survey, regions, contacts, findings | harms, grounds |
| The report | report, selections, histories, wall_map, output | |
| The work list | listing, work_list, needs, output | owed, next_coat |
