# Reviews

The owner has decided all of the cases below. Numbers 3, 10, 11 and 13 are fixed, and so is the
refusal of repeated headings. The rest stay as they are, and so does `--since`.

## 2027-01-08, at d440877

**No bug found.**

### What was tried
- 2,500 random logs with random limits, many ties, zero limits and mixed UTC offsets, on grids of up
  to 60 by 60. The built program agreed with a new cell-by-cell model on the summary, the map at
  three widths, each history's lines and flags, `--all`, `--since` and the `--now` list.
- About 70 odd times, durations and areas, the years 0000 and 9999, and the farthest row.
- CRLF, a lone CR, a BOM, UTF-16, Latin-1, ditto and inch marks, notes that look like rows, and
  control characters. The log twice over, cut short at every byte, through a link and a pipe, swapped
  with the limits, and replaced by its own report. Full and closed output.
- Size: 30,000 lines on one patch took 3 seconds. 9,000 lines on a grid of 2,000 by 1,000 took 5
  seconds and 1.6 GB. 3,000 lines, with every removal and rinse over the whole wall, took 3 seconds
  and 600 MB, and made a report of 165 MB.

### For the owner to decide
Each of these follows README.md or NOTES.md, but could hurt a user. All were run with
example/limits.csv, in May 2026. "Apply" is ammonium carbonate.

1. **`--since` leaves out a rinse that's still owed.** Apply to A1 on the 4th at 18:00, remove at
   18:15, and never rinse. `--since '2026-05-05 00:00'` exits with 0 and only counts the region as
   left out, though `--now` says that the rinse is overdue. A compress with no removal is kept because
   it may still be on the wall, and so may this residue. Should it be kept too? Or should neither be,
   as the ticket says (the open question in NOTES.md)?
2. **Work that's logged late may be in no evening's report.** On the 5th, add a rinse of A1 on the 4th
   at 15:00 and a coat at 16:00. The same `--since` exits with 0, and only the count left out grows.
   Nobody who reads just these reports ever sees the "too soon".
3. **The work list says nothing of a stray removal.** The log has only a removal at B1 on the 4th at
   11:00, since its application wasn't logged. The report flags that. But at 11:05 the list has
   nothing to rinse, says that B1 may be coated `now`, and exits with 0.
4. **A rough removal can still give a forgotten compress a week of contact.** Apply to A1 on the 4th
   at 09:00, and log no removal. On the 11th, apply to B1 at 09:00 and remove A1:B1 at 09:15. A1 goes
   from "no removal" to "on for 7d 15m", and leaves the list's Remove section. The same happens under
   a newer compress that comes off in two overlapping removals. Is that an invented duration?
5. **A mistyped line that a quote swallows gets only a warning.** A rinse of A1 at 09:00 has the note
   `"see photo`, and the next line is `2026-05-04 1000 coat A1 nanolime 2"`. The coat isn't judged,
   and the exit code is 0. The warning is on standard error, so a saved report doesn't have it.
6. **A span on a 12-hour clock is read as a UTC offset.** A rinse of A1 at `2026-05-04 12:15-01:00` and
   a coat at `2026-05-05 12:00-01:30` pass as a full day's drying. This is unlikely, since one plain
   time in the log gets it refused.

## 2027-01-08, again, at 3921f96

**No bug found.** The code is as it was for the review above, so this one looked elsewhere.

### What was tried
- `--at`, alone and with `--now`, on 2,000 random logs with two compresses and two coats. Both files
  had shuffled columns, any of the three separators, blank rows and padded cells, and the logs had
  notes of several lines. A new model agreed on every word of the work list, the exit codes, the
  regions chosen, their rectangles, what each removal lifts, and the line numbers, also in warnings.
- The map of 1,000 sparse walls, out to column AAAA and row 1,000,000, at five widths. Its labels and
  headings were right, and its cells added up to the summary's count.
- Slips that are still valid input, doing just what the work list says, empty and repeated options,
  a log with no entries, and limits with no materials.
- Other shapes of large input: a frieze of 20,000 columns, a long diagonal, 60,000 single cells,
  3,000 compresses with no removal, 200 coats and 100,000 bad lines. None took more than 5 seconds.
- README.md's release command in a new clone, its three examples, and the owner's 24 cases.

### For the owner to decide
These go on from the six above, with the same limits, month and compress.

7. **A rough removal can hide a long contact.** This is the reverse of 4. On the 4th, apply to A1:B1
   at 09:00 and to C1 at 09:10. Log the first one's removal and rinse as A1:C1, at 09:15 and 09:20.
   The list at 09:45 has nothing to remove, though C1's compress is really on and overdue. Apply to
   D1 at 10:00, remove C1:D1 at 10:15 and rinse them at 10:20. C1 gets 5 minutes and not 65, and the
   exit code is 0. Should it be flagged when a second removal reaches a cell and lifts nothing?
8. **An application that's logged too small isn't noticed.** Apply to `A1`, meaning `A1:F6`, at 09:00.
   Remove A1:F6 at 09:15, rinse A1 at 09:20 and coat B2:F6 at 10:00. Nothing is flagged, though the
   removal lifts nothing in 35 of its 36 cells, and the coat went on wet residue.
9. **A line with a wrong, later date drops out of the work list.** Rinse A1 on the 1st, and log the
   4th's application at 09:00 as `2026-06-04`. At 09:30 on the 4th, the list has nothing to remove,
   says that A1 may be coated `now`, and exits with 0. The only sign is "Later lines left out: 1".
10. **The list doesn't say that a rinse is blocked by a compress.** Apply to A1 at 09:00, remove at
    09:15, and lay a water compress at 09:20. The list says to rinse by 09:45 and remove by 11:20.
    Rinsing at 09:40 and removing at 11:00 meets both, and is flagged "missed rinse".
11. **A 12-hour time is read as the morning.** A rinse on the 4th at `3:00`, meaning 15:00, and a coat
    on the 5th at `9:00` pass, after 18 hours of the 24 needed. Should an hour need two digits?
12. **A `drying_time` of `1m`, meant as a month, is a minute.** A rinse an hour after that coat
    passes, and the report shows a limit only where it's broken. `1mo` and `1 month` are refused.
13. **A lost line break can hide a row in ignored columns.** Give the header three more columns after
    `note`, and add a row to a file with no last line break, which makes
    `2026-05-04 09:00,rinse,A1,,sky2026-05-04 10:00,coat,A1,nanolime`. The coat isn't judged, there's
    no warning, and the exit code is 0.

Two small things don't quite match the documents, but give no wrong report:
- NOTES.md says that other columns are ignored, but two with the same heading, such as `photo`, get
  the file refused. The message says why.
- README.md gives exit code 3 for lost output. With `--help > /dev/full` it's 101, and a warning
  that's lost to `2> /dev/full` leaves it at 0.
