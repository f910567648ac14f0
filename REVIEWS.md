# Reviews

## 2027-01-08, at 08fffa1
One small bug, in CSV quoting. I found no wrong date, mark or order, and no panic or stall.

### What I tried
- About 3,500 random folders of up to 30,000 stands, against a day-by-day model written for this
  review. Every cell of all three reports agreed, as a table and as CSV, with and without `--spread`
  and `--weekdays`. They had seasons of 1 to 366 days, leap days, New Year, margins from 0 to 366,
  thresholds at their limits, gaps, forecasts, shuffled columns and huge cells with line breaks.
- About 50,000 randomly damaged copies of example/, looking only for a panic or a stall.
- By hand: odd names, numbers, dates, line endings and options; files that were doubled, cut short,
  linked or replaced during a run; a pipe as input, and a full disk as output.
- 2,000,000 stands, also with a mistake in the first or last row of a file, and 300,000 stations.
  No run took as much as four seconds.

### Bugs
1. **Minor: a negative number is still quoted beside some ordinary names.**
   - Input: in a copy of example/, rename `high-pass` to `ID104` in stands.csv, and run `inspect`
     with `--on 2026-05-21 --csv`.
   - Right answer: that row ends in a bare `-2`. TICKET.md and NOTES.md make an exception only for a
     name that looks like a formula, and README.md makes none.
   - What it did: `"ID104","0","young adult","false","2026-05-19","false","-2"`.
   - The names `#12`, `(old) 12` and `Abt. 12 - Nord` do the same, though none gets the `'` that
     marks a formula. In `traps`, renaming `sunny-slope` to `ID104` gives a `days_after` of `"-5"`.
     The values are right, so this only hurts a reader that takes a quoted cell for text.

### For the owner to decide
**With `--weekdays` and a margin of 0, a safe deadline can move onto the day of the real flight.**
This belongs with the open question in NOTES.md. Take example/ with `removal_margin_days` of 0, the
one stand `a,valley,450,north`, and only the readings for 1 to 5 April, each with a mean of 18.3 and
a maximum of 22. `inspect --on 2026-04-03` gives Sunday `2026-04-05`, unmarked, which is in time in
any weather. `--weekdays` makes that `2026-04-06*`, since the normals say that Monday is too cold.
If Monday then reaches 16.9 °C, the brood flies that day. The new mark also goes against the ticket.
Sending every Sunday to Friday with that margin would avoid both.

**A file that's cut short can pass without a warning.** Without its last two bytes, the example's
traps.csv gives high-pass 3 beetles, and not 35. Should a last line with no ending be refused?

An earlier ticket accepted the following gaps. Each can still hurt, and each exits with 0.
- **Ditto marks hide a stand.** Give the example's stands.csv a `note` column that holds `spruce`,
  `"`, `"` and `pine`. mill-road is then missing from the inspection list.
- **A marked deadline can be too late, and `none*` can fly.** On 20 June the example gives
  sunny-slope `2026-07-23*` and high-pass `none*`. With a mean of 24 and a maximum of 30 from
  25 June on, they fly on 20 and 31 July.
- **A season that runs into spring has no deadlines there.** With a season from 2026-06-01 to
  2027-05-31, and a mean of 18 and a maximum of 24 every day, each stand is `ready to fly` on
  2027-05-01, with an unmarked `none`.
- **Forecasts that are flagged in another column pass as measured.** Move the example's flags to a
  `forecast` column and leave `estimated` empty, and the stages on 24 June lose their marks.

## 2027-01-08, second review, at f58dee1
The same code, tried where the first review didn't go. One more small bug in CSV quoting, and two
new gaps for the owner. I found no panic or stall, and no other wrong date, mark or order.

### What I tried
- Seven extreme folders, with up to 600,000 stands, 40,000 stations, 401 exposures, 73 flights a
  stand and 30 years of shuffled weather. In every report, 27 stands from each got the same rows as
  they do alone, and each inspection list was complete and in order.
- About 1,700 files that slide quoted, multi-line, blank and last rows over the point where a file
  is cut for the cores. In 600 more, a planted mistake was always reported on its own line.
- One, two and three cores, and valgrind's processor, which has no AVX-512. The output was the same.
- 240 runs that were sent a signal. None exited with 0 and partial output. Also a reader that waits
  75 seconds, a pipe that doesn't block, and a closed output.
- Odd thresholds.json files, spellings of `estimated`, folder names and links, about 60 odd stand
  names, and seasons in the years 1 and 9999.
- A weather.csv of 1.3 GB, with 29 earlier years for 4,000 stations. `flights` took 1.2 seconds and
  480 MB. Reporting a mistake in its last row took 34 seconds and 4 GB.

### Bugs
1. **Minor: whether a stand named `I` is quoted in CSV depends on another stand's name.**
   - Input: in a copy of example/, give stands.csv just the rows `I,valley,1350,east` and
     `Dürrberg,valley,1350,east`, in that order. Run `inspect` with `--on 2026-05-21 --csv`.
   - Right answer: `I,0,young adult,false,2026-05-19,false,-2`. TICKET.md and NOTES.md want a bare
     `-2` unless the row's own name looks like a formula. The program prints just that if `I` is
     alone, if the rows are swapped, or if the other stand is `Dorf` or `Eschenbühl`.
   - What it did: `"I","0","young adult","false","2026-05-19","false","-2"`. `flights` quotes the
     row too. The values are right. The first review's bug is also still there.

### For the owner to decide
**Ditto marks can give a stand another's site, and so an unmarked deadline after its flight.**
README.md and the first review only say that stray quotes hide rows. It's worse if the notes come
before a column that's used. Make `note` the second column of the example's stands.csv, holding
`pine`, `spruce`, `"` and `"`. high-pass vanishes, and mill-road gets its elevation and exposure.
`inspect --on 2026-05-01` then exits with 0 and gives mill-road an unmarked `2026-05-19`, with 18
days left. Its deadline is really 21 April, and it flies the next day, on 2 May. That file is valid
CSV, so I don't count it as a bug. Should a line break in a column that isn't used be refused too?

**A catch's first and last days both count, which neither README.md nor NOTES.md says.** A team that
empties its traps each Monday may well write down the two Mondays, and its week then counts as eight
days. In the example, `sunny-slope,2026-06-01,2026-06-08,550` is `quiet`, though 550 in a week is
above the `swarm_per_week` of 500. With a `first_day` of `2026-06-02` it's an `unexpected` swarm.
Should README.md say that `first_day` is the day after the trap was set or last emptied?
