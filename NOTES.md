# Notes

## Open questions
- **Does one removal lift both of two overlapping compresses?** Here it does, in the cells that it
  reaches, unless it names the material of only one. If the second compress really stayed on, its
  contact there was longer than shown, so such an overlap is always flagged, whatever the limits.
- **Is a patch "treated twice" if it had two different materials, one after the other?** Here it
  isn't, since many methods call for that. Each material is counted against its own limit.
- **Should the contact times of repeated compresses add up?** Here each is judged by itself, and the
  repeat is flagged as treated twice.

## Rules that must always hold
1. Every treated cell belongs to exactly one region, and no untreated cell belongs to any.
2. A region's history is exactly what was logged over each of its cells, in order of time.
3. A removal ends contact only where it reaches.
4. A compress with no recorded removal is always flagged, and is never given a duration.
5. Whatever breaks the lab's limits is flagged: a long contact, a missed rinse, too many
   applications or too little drying. Work that keeps to them isn't.
6. No line is dropped or guessed at. If one can't be understood, there's no report.

## Other rules
