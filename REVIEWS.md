# Reviews

## 2027-01-08, at d440877

**No bug found.**

### What was tried
- 2,500 random logs with random limits, many ties, zero limits and mixed UTC offsets, on grids of up
  to 60 by 60. The built program agreed with a new cell-by-cell model on the summary, the map at
  three widths, each history's lines and flags, `--all`, `--since` and the `--now` list.
- About 70 odd times, durations and areas, the years 0000 and 9999, and the farthest row.
- CRLF, a lone CR, a BOM, UTF-16, Latin-1, ditto and inch marks, notes that look like rows, and
  control characters. The log twice over, cut short at every byte, through a link and a pipe, swapped
  with the limits, and replaced by its own report. Full and closed output.
- Size: 30,000 lines on one patch took 3 seconds. 9,000 lines on a grid of 2,000 by 1,000 took 5
  seconds and 1.6 GB. 3,000 lines, with every removal and rinse over the whole wall, took 3 seconds
  and 600 MB, and made a report of 165 MB.

### For the owner to decide
Each of these follows README.md or NOTES.md, but could hurt a user. All were run with
example/limits.csv, in May 2026. "Apply" is ammonium carbonate.

1. **`--since` leaves out a rinse that's still owed.** Apply to A1 on the 4th at 18:00, remove at
   18:15, and never rinse. `--since '2026-05-05 00:00'` exits with 0 and only counts the region as
   left out, though `--now` says that the rinse is overdue. A compress with no removal is kept because
   it may still be on the wall, and so may this residue. Should it be kept too? Or should neither be,
   as the ticket says (the open question in NOTES.md)?
2. **Work that's logged late may be in no evening's report.** On the 5th, add a rinse of A1 on the 4th
   at 15:00 and a coat at 16:00. The same `--since` exits with 0, and only the count left out grows.
   Nobody who reads just these reports ever sees the "too soon".
3. **The work list says nothing of a stray removal.** The log has only a removal at B1 on the 4th at
   11:00, since its application wasn't logged. The report flags that. But at 11:05 the list has
   nothing to rinse, says that B1 may be coated `now`, and exits with 0.
4. **A rough removal can still give a forgotten compress a week of contact.** Apply to A1 on the 4th
   at 09:00, and log no removal. On the 11th, apply to B1 at 09:00 and remove A1:B1 at 09:15. A1 goes
   from "no removal" to "on for 7d 15m", and leaves the list's Remove section. The same happens under
   a newer compress that comes off in two overlapping removals. Is that an invented duration?
5. **A mistyped line that a quote swallows gets only a warning.** A rinse of A1 at 09:00 has the note
   `"see photo`, and the next line is `2026-05-04 1000 coat A1 nanolime 2"`. The coat isn't judged,
   and the exit code is 0. The warning is on standard error, so a saved report doesn't have it.
6. **A span on a 12-hour clock is read as a UTC offset.** A rinse of A1 at `2026-05-04 12:15-01:00` and
   a coat at `2026-05-05 12:00-01:30` pass as a full day's drying. This is unlikely, since one plain
   time in the log gets it refused.
