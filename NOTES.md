# Notes

## Rules that must always hold
1. Every treated cell belongs to exactly one region, and no untreated cell belongs to any. A
   region's history is exactly what was logged over each of its cells, in order of time.
2. In each cell, a compress ends at the first later removal that reaches it and names its material
   or none, unless that removal also ends another that was laid over it there after its time had run
   out. Nothing else ends it.
3. A compress that no removal lifts in a cell is always flagged there, and is never given a duration
   there. That holds with `--since` too, however old it is. In the work list, its item under Remove
   is its flag.
4. Whatever breaks the lab's limits is flagged in the report: a long contact, a missed rinse, too
   many applications or too little drying. Work that keeps to them isn't.
5. With `--since`, a region whose history has a line at TIME or later has the same number, history
   and flags as in the full report. Any other flagged region is either reported in full or counted
   as left out.
6. No line is dropped or guessed at. If one can't be understood, there's no report. A line that's
   read as part of the row above always gets a warning, and a row that's joined on to another by a
   lost line break is never dropped unnoticed.
7. The work list has every compress that's still on, and every rinse that's still owed, at exactly
   its cells, with its deadline. A rinse's `remove first` line has exactly those of its cells that
   are also under Remove.
8. In each coat's section, every treated cell that's asked about is in exactly one item, which never
   allows the coat if a stray removal has reached that cell by TIME.
9. If the next work on a cell is a coat that the list allows, at its time or later, the report gains
   no flag there. One that goes on before its `from` time is flagged "too soon".

## Other rules
- Cells have the same history if the same lines of the log cover them. So a region may be in several
  pieces, and two lines that say the same thing side by side make two regions.
- Regions are numbered from the top left, so their numbers can change when the log grows.
- A removal that lifts nothing in a region is still part of its history, so its cells count as
  treated and it can make the region recent. But it doesn't wet the wall.
- A line that's repeated counts as work that was repeated.
- Each material has its own count, so two different ones in turn aren't "treated twice". Each
  compress has its own contact time, and those don't add up.
- The computer's clock plays no part. The report flags a compress that's still on, or a rinse that's
  still owed, even if it isn't due yet.
- Any rinse material rinses off any compress, and one rinse serves all that were removed before it.
- Every rinse needs its drying time, even one over a compress, and a later step never shortens an
  earlier one's.
- Headings, actions, kinds, materials and cell names ignore case. Blank rows are ignored, and a row
  may leave off its last cells.
- Other columns are ignored, and may have the same heading. A repeated heading of a column that's
  read is refused.
- Minutes and seconds need two digits. A month or a day may have one, and so may an hour of 0, 7, 8
  or 9.
- A UTC offset has to be whole quarter hours from -12:00 to +14:00. A time that could be a span
  within a day, such as `09:00-10:00`, is refused. With seconds, `09:00:00-10:00` has an offset.
  No other negative offset needs seconds, so `23:00-01:00` is a time with an offset.
- A limit that doesn't apply to its kind of material is refused.
- If the limits have no `max_applications` column, a compress or coat with a whole number in an
  unknown column is refused, since that heading may be mistyped. Adding the column settles it.
- A quoted cell of several lines seems to hold a row if both of its quotes stand alone, as ditto
  marks do, or it takes in a line that looks like another row. Such a line has two of a time, an
  action and an area as cells (in the limits, a kind and a duration), or has several separators with
  no space after them.
- The header is searched for a lost line break too, and so is `material`, where a second row could
  reach it. In the limits, a second row is a second material, kind and drying time.
- The map is trimmed to what was treated. Histories are never wrapped to the page's width.
- A stray removal stays under Check until the log is mended. Time and later rinses don't clear it.
- "Later lines left out" counts the whole log's entries after TIME, even with `--at`.
- Counts of cells, and of what's left out, have no commas, as in `9999`.
- A limit may have a fraction of a second, but a logged time can't. So the work list rounds a
  deadline down to a whole second, and a `from` time up.
- A TIME that ends in `Z` is printed with `+00:00`. The work list prints a year past 9999 in full.
- Zero seconds aren't printed even before a negative offset. To log a printed time such as
  `03:00-05:00`, or to give it as TIME, put them back.
