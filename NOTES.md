# Notes

## Rules that must always hold
The top of src/guarantees.stet leads from each of these to its claims and tests.

1. Every predicted date is the one that a plain day-by-day calculation gives for that stand alone.
2. No brood skips a stage.
3. No brood flies on a day below the flight threshold, or once winter rest has begun.
4. A removal deadline is never after the day on which its brood is ready, even with `--weekdays`.
   So it's never on or after the day that the brood flies.
5. The inspection list has every stand once, with the earliest removal deadline first. With a
   spread, it's ordered by `earliest`, and then by `deadline`. Those are the dates that are shown.
6. A date without a mark stays the same whatever the filled-in days were really like.
7. If every unmeasured temperature turns out to be within the spread of the one that was used, no
   flight happens that isn't listed. Each falls from its `earliest` to its `latest`, and so does the
   deadline that `inspect` would then give. `none` counts as later than any date. Both ends equal
   the row's `date` or `deadline` if that has no mark, or if the spread is 0.
8. With `--weekdays`, no date in the list falls on a Saturday or a Sunday, no date that was already
   on a weekday moves, and no mark changes.
9. A measured temperature is never replaced.
10. Input that makes no sense is refused, and no line of a CSV file ever becomes part of another
    row.
11. However the heading `estimated` is misspelled, a flagged forecast never passes as measured. In a
    file that does have `estimated`, only that column flags one.
12. A row of a CSV report is written the same, whatever other stands there are.

## Other rules
### Reading the folder
- A repeated station, stand, reading or normal is refused, and so is an unknown name or setting.
- A row that has a line break in a cell is refused for that, whatever else is wrong with it, unless
  a misplaced quote comes first. A quote that's still open at a line's ending counts as a line
  break, even if it's never closed, and so does a CR with no LF after it.
- A column that's used can't be there twice, and the values in any others are ignored. So are the
  spaces and tabs around a cell, the case of a heading, and any invisible characters around one.
- A file that isn't UTF-8, a pipe, and a link that leads out of the folder all count as files that
  can't be read.
- Only the first mistake is reported, taking the files in the order of README.md's table. `traps`
  refuses all that the other commands do, even in a stand that has no trap.

### The weather
- Shifts for elevation and filled-in values are rounded to a tenth of a degree, and a half rounds
  up.
- The mean and the maximum are filled in separately. A filled-in one is moved if it would put the
  mean above the maximum. A reading outside the season only serves as the end of a gap.
- A month's normal holds on its 15th, with a straight line to the next month's. A run is refused if
  filling in any day of the season needs a month that's missing, even a day in winter rest. A
  station that no stand uses needs no weather.
- The warm and cool cases move the weather after it has been filled in. A straight line isn't drawn
  again, and the measured half of a reading stays where it is. Both halves of an estimate move. A
  moved temperature stops at -90 or 60 °C, and at the same day's measured one where the mean would
  otherwise be above the maximum.

### The beetles
- Warmth left over from a stage counts toward the next, but not toward the next brood. Eggs start
  to grow on the day after the flight.
- Winter rest never ends, even in a season that runs on into spring. Each case has its own.
- In any case, a brood has a deadline only if it's ready before winter rest begins, however nearly
  it missed that, and `--on` isn't after the day that rest begins. So a brood that's ready but still
  waiting loses its deadline the day after.

### The reports
- `--on` may be before the season, but not after it.
- `flights` keeps the order of stands.csv, and `traps` that of traps.csv.
- If two flights are equally near a catch, it's shown beside the earlier one. A catch that's wholly
  outside the season has the verdict `out of season`.
- A flight is on for all its `flight_days`, even once winter rest has begun, since beetles that have
  flown are still about. So a swarm early in rest can be `confirmed`.
- `--csv` puts a ' before a name that a spreadsheet would run as a formula, or before such a part of
  one, as in `a;'=b`. Either counts as the added `'`, but one that the name already had doesn't.
