# Notes

## Rules that must always hold
1. Every predicted date is the one that a plain day-by-day calculation gives for that stand alone.
2. No brood skips a stage.
3. No brood flies on a day below the flight threshold, or once winter rest has begun.
4. A removal deadline is never on or after the day that its brood flies.
5. The inspection list has every stand once, with the earliest removal deadline first. With a
   spread, it's ordered by `earliest`, and then by `deadline`. Those are the dates that are shown.
6. A date without a mark stays the same whatever the filled-in days were really like.
7. A measured temperature is never replaced, and input that makes no sense is refused.
8. However the heading `estimated` is misspelled, a flagged forecast never passes as measured.
   In a file that does have `estimated`, only that column flags one.
9. No line of a CSV file ever becomes part of another row.
10. If every unmeasured temperature turns out to be within the spread of the one that was used, no
    flight happens that isn't listed. Each falls from its `earliest` to its `latest`, and so does
    the deadline that `inspect` would then give. `none` counts as later than any date.
11. In a row whose `date` or `deadline` has no mark, and in every row with a spread of 0, `earliest`
    and `latest` both equal it.
12. With `--weekdays`, no date in the list falls on a Saturday or a Sunday.
13. A date that's already on a weekday never moves.
14. `--weekdays` never moves a deadline past the day on which its brood is ready, and never changes
    a mark.
15. A row of a CSV report is written the same, whatever other stands there are.

## Other rules
- A season has at most 366 days, and may run over New Year. Winter rest has to begin within it.
- Temperatures are from -90 to 60 °C, and elevations from -500 to 9,000 m. A lapse rate is within
  2 °C per 100 m, and an exposure within 20 °C. A brood's stages need at most 3,000 degree-days in
  all, and so does spring.
- Shifts for elevation and filled-in values are rounded to a tenth of a degree, and a half rounds
  up.
- Warmth left over from a stage counts toward the next, but not toward the next brood. Eggs start
  to grow on the day after the flight.
- `inspect` describes the morning of `--on`, which may be before the season but not after it.
- Stands with the same deadline, and with a spread the same `earliest`, keep the order of
  stands.csv. So does `flights`, and `traps` keeps that of traps.csv.
- The deadline counts from the day that the brood is ready, even if cold days hold its flight back.
- Winter rest never ends, even in a season that runs on into spring. A brood that it keeps in has no
  deadline, and without a spread its stand is listed last, however nearly that brood was ready.
- There are no sister broods. A brood starts only when the one before it flies.
- A brood that's ready but still waiting when winter rest begins loses its deadline the day after.
- The mean and the maximum are filled in separately. A filled-in one is moved if it would put the
  mean above the maximum.
- A month's normal holds on its 15th, with a straight line to the next month's. A run is refused if
  filling in any day of the season needs a month that's missing, even a day in winter rest. A
  station that no stand uses needs no weather.
- A date is marked even if the filled-in value made no difference to it. So one missing maximum on a
  season's first day marks all that station's dates.
- A reading outside the season only serves as the end of a gap.
- A repeated station, stand, reading or normal is refused, and so is an unknown name or setting.
- A row that has a line break in a cell is refused for that, whatever else is wrong with it, unless
  a misplaced quote comes first. A quote that's still open at a line's ending counts as a line
  break, even if it's never closed, and so does a CR with no LF after it.
- The names of stations and exposures may be any length.
- A column that's used can't be there twice, and the values in any others are ignored. So are the
  spaces and tabs around a cell, the case of a heading, and any invisible characters around one.
- A file that isn't UTF-8, a pipe, and a link that leads out of the folder all count as files that
  can't be read.
- Only the first mistake is reported, taking the files in the order of README.md's table. `traps`
  refuses all that the other commands do, even in a stand that has no trap.
- A catch is shown beside the last flight that's on during it, or else the nearest, and the earlier
  one in a tie. A catch that's wholly outside the season has the verdict `out of season`.
- A flight is on for all its `flight_days`, even once winter rest has begun, since beetles that have
  flown are still about. So a swarm early in rest can be `confirmed`.
- `--csv` puts a ' before a name that a spreadsheet would run as a formula, or before such a part of
  one, as in `a;'=b`. Either counts as the added `'`, but one that the name already had doesn't.
- The warm and cool cases move the weather after it has been filled in. A straight line isn't drawn
  again, and the measured half of a reading stays where it is. Both halves of an estimate move.
- A moved temperature stops at -90 or 60 °C, and at the same day's measured one where the mean would
  otherwise be above the maximum. Each case has its own winter rest.
- A case's deadline for a brood is `none` unless that brood is ready before that case's winter rest
  begins, and `--on` isn't after the day that it begins.
- `--spread` and `--weekdays` go after the command's name, as `--on` does.
