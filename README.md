# Bark beetle flight calendar

`beetles` is a command for teams that monitor bark beetles. From a season's daily temperatures, it
predicts when the beetles will swarm in each of thousands of forest stands, and so by when the
infested trees have to be removed. It also compares its predictions with what the traps caught.

A *brood* is one generation of beetles. It grows under the bark, faster in warm weather, until it's
*ready* to fly. On the next day that's warm enough it swarms, which is a *flight*, and lays the next
brood in new trees. A stand's *deadline* is the last day for removing the trees that are infested
now. It comes a set number of days, the *margin*, before their brood is ready.

## Try it
The program reads a folder that has your weather, your stands and your own thresholds for flight,
growth and winter rest. There's a small one in example/. Its numbers are made up, so use your own
thresholds for real work.

From the top of this project, build the program and list the flights:

    stet build -o tmp/beetles

    $ tmp/beetles flights example
    stand        flight  date
    sunny-slope       1  2026-04-19
    sunny-slope       2  2026-06-15
    sunny-slope       3  2026-07-31*
    shady-slope       1  2026-05-03
    shady-slope       2  2026-07-08*
    mill-road         1  2026-05-02
    mill-road         2  2026-07-04*
    high-pass         1  2026-05-28

    * depends on filled-in weather

The sunny slope gets three flights, and the high pass only one. A star *marks* an answer that
depends on weather that wasn't measured, such as the future's, so that answer may still change.

Then ask which stands to visit first, as things stand on the morning of 20 June:

    $ tmp/beetles inspect example --on 2026-06-20
    stand        brood  stage        deadline     days_left
    mill-road        1  young adult  2026-06-26*          6
    shady-slope      1  young adult  2026-06-30*         10
    sunny-slope      2  egg          2026-07-23*         33
    high-pass        1  larva        none*

    * depends on filled-in weather

Mill road is the most urgent, since its trees should be out in six days. Options such as `--on` go
after the command's name, and `tmp/beetles --help` lists the commands.

## Make your own folder
Copy example/, and replace what's in its files with your own data.

| File | What it holds |
|-|-|
| thresholds.json | It needs every setting that's in [the example's](example/thresholds.json), as explained below. |
| stations.csv | Each weather station has a `station` name and an `elevation`. |
| stands.csv | Each stand has a `stand` name, the `station` whose weather it gets, an `elevation`, and an `exposure` that's one of those in `terrain.exposures`. |
| weather.csv | Each reading has a `station`, a `date`, and that day's `mean` and `max`. Leave out what wasn't measured. For a forecast, put `true` in a column named `estimated`. |
| normals.csv | Each row has a `station`, a `month`, and the `mean` and `max` that are usual then. The file is only needed to fill in weather, including the future. |
| traps.csv | Each catch has a `stand`, a `first_day`, a `last_day` and a number of `beetles`. Only the `traps` command needs the file. |

Temperatures are in °C, to a tenth of a degree, and from -90 to 60. Elevations are in whole meters,
from -500 to 9,000. Dates are written like 2026-06-20.

### The thresholds
- **The season** runs from its `first_day` to its `last_day`. It has at most 366 days, and may run
  over New Year.
- **Temperature.** A stand's air is its station's, less `cooling_per_100_m` for each 100 m that it's
  higher. Its exposure adds some degrees under the bark, which speeds growth but doesn't make a day
  fit for flying. The cooling has to be from -2 to 2 °C, and an exposure from -20 to 20 °C.
- **Growth.** A day's warmth, in degree-days, is its mean under the bark, up to `ceiling`, less
  `base`. A brood goes from egg to larva, pupa and young adult, and is then ready to fly. Each stage
  takes its `degree_days`, and at least a day. Brood 0 is the adults that overwintered, which need
  `spring_degree_days`. The stages can need at most 3,000 degree-days in all, and so can spring.
- **Flight.** A brood flies on the first day after it's ready whose maximum reaches
  `flight.temperature`. That starts the next brood, and nothing else does, so there are no sister
  broods.
- **Winter rest** ends flights, but not growth. It begins on `latest`, or sooner after `cold_days`
  days in a row, from `earliest` on, whose air mean is below `winter_rest.temperature`. Both dates
  have to be within the season.
- **The deadline** is `removal_margin_days` before the brood that's in the trees is ready, even if
  cold days then hold its flight back.
- **Filling in.** A gap in the weather of up to `longest_gap_days` gets a straight line, and any
  other missing day gets the normals.
- **Traps.** A catch is a swarm if its rate reaches `swarm_per_week`, and a flight is on for
  `flight_days`.

### The CSV files
The CSV files are UTF-8, with commas and a header.

A weather.csv that has any column besides those five has to have `estimated` too, or it's refused,
since that column could be `estimated` misspelled. That includes quality flags and a column with a
blank heading. An empty `estimated` column will do if everything was measured. A forecast that isn't
flagged in that column counts as measured, and gets no mark.

Each row is one line. A line break (LF or CR) in any cell is refused, even in a heading or in a
column that isn't used. It usually means a stray quote, such as a ditto mark, on the line that's
reported. A cell that isn't used may be long, and may hold commas and doubled quotes if it's quoted.
The last line needn't have an ending, so **a file that was cut short can pass unnoticed.**

A stand's name in stands.csv is refused if it has more than 200 characters (Unicode code points,
without the CSV quoting and the spaces and tabs around it). Other names may be any length.

In traps.csv, **`first_day` and `last_day` both count,** so `first_day` is the day after the trap
was set or last emptied. If it's emptied on Monday 1 June and again on Monday 8 June, that week is:

    stand,first_day,last_day,beetles
    sunny-slope,2026-06-02,2026-06-08,550

That's seven days, and a swarm if `swarm_per_week` is 500. With a `first_day` of `2026-06-01` it
would count as eight days, or 481 beetles a week, which is no swarm.

## Read the answers
### Flights and deadlines
`flights` has a row for each flight that's expected, or one with `none` for a stand that has no
flight. Flight 1 is that of the adults that overwintered, and its eggs are brood 1.

`inspect` lists every stand, with the earliest deadline first. It shows the brood that's in the
trees on the morning of `--on`, that brood's stage, and the days that are left. If the deadline has
passed, `days_left` is negative until that brood flies. `none` means that the brood stays for the
winter, so its trees have to be out before next spring.

### Marks
Warmth adds up, so all that's settled on or after a station's first filled-in or estimated day is
marked, even if that day made no difference to it. So one missing maximum on a season's first day
marks all that station's dates. A deadline can be marked though it falls before such a day.

**A marked deadline can fall after the real flight,** since normals have no warm spells, and **a
stand with `none*` may yet fly,** though it's listed last. `--spread`, below, allows for both.

### Trap catches
`traps` shows each catch beside the last flight that's on during it, or else the nearest.
`days_after` is negative if the catch came before that flight's date.

    $ tmp/beetles traps example
    stand        first_day   last_day    beetles  flight  date        days_after  verdict
    sunny-slope  2026-04-08  2026-04-14       12       1  2026-04-19          -5  quiet
    sunny-slope  2026-04-15  2026-04-21     1840       1  2026-04-19           0  confirmed
    sunny-slope  2026-06-03  2026-06-09      960       2  2026-06-15          -6  unexpected
    shady-slope  2026-04-29  2026-05-05     1210       1  2026-05-03           0  confirmed
    high-pass    2026-05-27  2026-06-02       35       1  2026-05-28           0  not seen

A swarm is `confirmed` if a flight is on during the catch, and otherwise it's `unexpected`. A catch
that's no swarm is `not seen` if a flight's date is in its period, and otherwise it's `quiet`.

### How early and how late
Normals have no warm spells. To allow for that, give `flights` or `inspect` `--spread DEGREES`,
which says how far off the weather that wasn't measured may be, from 0 to 10 °C, to a tenth.

    $ tmp/beetles flights example --spread 2
    stand        flight  date         earliest     latest
    sunny-slope       1  2026-04-19   2026-04-19   2026-04-19
    sunny-slope       2  2026-06-15   2026-06-15   2026-06-15
    sunny-slope       3  2026-07-31*  2026-07-26*  2026-08-08*
    shady-slope       1  2026-05-03   2026-05-03   2026-05-03
    shady-slope       2  2026-07-08*  2026-07-05*  2026-07-12*
    mill-road         1  2026-05-02   2026-05-02   2026-05-02
    mill-road         2  2026-07-04*  2026-07-02*  2026-07-08*
    mill-road         3  none*        2026-08-18*  none*
    high-pass         1  2026-05-28   2026-05-28   2026-05-28
    high-pass         2  none*        2026-08-16*  none*

    * depends on filled-in weather

    $ tmp/beetles inspect example --on 2026-06-20 --spread 2
    stand        brood  stage        deadline     days_left  earliest     latest
    mill-road        1  young adult  2026-06-26*          6  2026-06-24*  2026-06-30*
    shady-slope      1  young adult  2026-06-30*         10  2026-06-27*  2026-07-04*
    sunny-slope      2  egg          2026-07-23*         33  2026-07-18*  2026-07-31*
    high-pass        1  larva        none*                   2026-08-08*  none*

    * depends on filled-in weather

The *warm case* raises every mean and maximum that was filled in or flagged `estimated` by the
spread, and the *cool case* lowers them. The other columns show the *expected case*, which has the
weather as it was filled in. `earliest` and `latest` share the mark of the row's `date` or
`deadline`.

- `flights` has a row for each flight of the warm case. `earliest` is its date there, and `latest`
  its date in the cool case. A case that doesn't have that flight shows `none`.
- In `inspect`, the cases may have different broods in the trees. So `earliest` is the warm case's
  deadline for the cool case's brood, even if that has flown, and `latest` is the cool case's for
  the warm case's brood, even if that hasn't begun. The list goes by `earliest` and then by
  `deadline`, each with `none` last. `days_left` still counts to `deadline`.

If every unmeasured temperature turns out to be within the spread, no flight happens that isn't
listed, and each flight and deadline is in its range, where `none` is later than any date. **The
range is no probability,** and **a single day that's further off than the spread can put a flight
outside it.** To be in time in all such weather, remove the trees by `earliest`.

### Keeping off the weekend
Give `inspect` `--weekdays` to move a Saturday's deadline to the Friday before, and a Sunday's to
the Monday after. **Public holidays aren't allowed for.** Here, sunny-slope's deadline would
otherwise be Sunday 7 June.

    $ tmp/beetles inspect example --on 2026-05-21 --weekdays
    stand        brood  stage        deadline     days_left
    high-pass        0  young adult  2026-05-19          -2
    sunny-slope      1  larva        2026-06-08          18
    mill-road        1  larva        2026-06-26*         36
    shady-slope      1  larva        2026-06-30*         40

    * depends on filled-in weather

`earliest` and `latest` move in the same way. `days_left` and the list's order go by the dates that
are shown. A date moves even if it has passed, or lands before `--on` or outside the season.

Moving to Monday uses up a day of the margin. **If `removal_margin_days` is 0, every Sunday goes to
the Friday before,** since its brood could fly on the Monday. So no deadline moves past the day on
which its brood is ready. No mark changes.

### CSV and exit codes
With `--csv`, any report is printed as CSV, with each mark in a column of its own. `earliest` and
`latest` have no such columns. A name may be quoted, but the cells after it are bare, negative
numbers included. The exception is a name that looks like a formula, which is one that gets an added
`'` or begins with `+` or `-`. Every cell of its row is quoted.

The exit code is 1 for a mistake in a file, 2 for a wrong command line or a file that can't be read,
and 3 if the output is incomplete.

## What's proved, and what's only tested
A proof covers every input, while a test only covers those that it tries. The top of
src/guarantees.stet leads from each rule in NOTES.md to its claims and tests.

### What's proved
src/model.stet states the model for one stand, a day at a time. The fast version that the program
runs and a plain version (src/plain.stet) are each proved to follow it, for any thresholds, weather
and stands. A stand's *site* is its station, its shift in temperature for elevation, and its sun. An
*expected flight* is one in the `date` column.

- **Dates.** Each stand gets the plain version's flights, day of winter rest, brood and stage, for
  its own site and its own station's weather, whichever stands are worked out beside it.
- **Flights.** An expected flight is on a day that's warm enough at that stand, and before its
  winter rest. No brood skips a stage, and each stage takes at least a day.
- **Winter rest** begins on the day that completes the first long enough cold spell, or else on the
  latest date, and never sooner.
- **The deadline,** without `--weekdays`, is exactly the margin before the brood that's in the trees
  is ready, and is none only if winter rest keeps that brood in. If an expected flight is still to
  come, there's a deadline, and it's more than the margin before that flight. That doesn't go for
  the earlier and extra flights that `--spread` lists.
- **With `--weekdays`,** each `deadline`, `earliest` and `latest` moves as described above. None of
  them is on a Saturday or a Sunday, one that was on a weekday doesn't move, and `none`, the brood
  and the stage stay. No date is after the day on which its brood is ready in its own case, so
  `deadline` is still before every expected flight that's to come. No mark changes. What's said
  below of the list, the range and the marks holds for the dates that are shown.
- **The inspection list,** without a spread, has every stand once, with its own deadline, earliest
  first and with none last. Ties keep the order of stands.csv. Cutting it into pages loses and
  repeats nothing.
- **The range.** In any weather whose unmeasured temperatures are within the spread, every flight is
  listed, and each flight and deadline is from its `earliest` to its `latest`. Those are the dates
  of the warm and cool cases, as described above, and an unmarked date equals both. With a spread,
  the inspection list has every stand once, by `earliest`, then `deadline`, then as in stands.csv.
- **The cases** are the warmest and the coolest weather within the spread, and move no measured
  temperature, provided that filling in leaves no day missing and no mean above its maximum. That
  proviso is only tested.
- **Marks.** An unmarked flight, stage, deadline, `none` or trap verdict stays the same whatever the
  weather is from its station's first filled-in day on.
- **Traps.** A catch's verdict follows the rule above, for all its stand's flights. The flight
  beside it is the last one that's on, or else the nearest, with its own number and `days_after`.
- **Weather.** Filling in keeps every temperature that was read for a day of the season. A value on
  a straight line, and a shift for elevation, are rounded to the nearest tenth.

The proofs start from what has been read from the files: the thresholds, each stand's site, and each
station's readings. The range, the cases and the marks all rely on knowing which temperatures were
measured, and which day is the first that wasn't. Finding those is only tested.

The proofs stop at each stand's or catch's answers. Putting those in a row beside the right name,
and printing it, are only tested. The proofs are about runs that finish, and don't rule out a crash.

### What's checked as it runs
A stand's site has to be among those that were followed, and indexes and sums have to be in range.
Otherwise the program stops with the exit code 101, and doesn't print a wrong date.

### What's only tested
- Reading the files is only tested, and so is refusing mistakes, such as a misspelled `estimated` or
  a line break in a cell. That includes finding each stand's station and exposure, each catch's
  stand and that stand's site, and each station's readings and first filled-in day.
- Only tests show that every missing day is filled in, whether by a straight line or the normals,
  and with what values, and that a run is refused only for a normal that it needs.
- Only tests show that `inspect` and `traps` don't mark what's settled before the first filled-in
  day, and that `earliest` and `latest` equal a marked date if the spread is 0.
- Counting `days_left` is only tested. So are handing `--on`, `--spread` and `--weekdays` to the
  proved code, and refusing a wrong option.
- With a spread, handing each piece of stands.csv to the inspection list's sort is only tested, and
  so is cutting the list into pages.
- Printing is only tested. Each row has to be printed once, in order, beside its own stand's name,
  with its numbers spelled as the right dates and marks. That includes CSV's quoting, and that no
  other stand changes it.

For those, every report and refusal is compared with a plain version's, byte for byte, on generated
folders (src/commands/plain_version.tests). The two find their rows and columns with the same code,
which has tests of its own. Another test supplies the weather that was missing, and checks that no
unmarked answer changes. A third checks that the range holds, and a fourth checks both of those for
deadlines with `--weekdays`. test/large.py compares the built program with a second plain version on
10,000 stands. test/country.sh checks the rows' order at full size, and that a sample of stands gets
the same rows there as alone.

To check it all, run `stet prove --thorough`, and then `stet test --thorough --scripts`.

## Speed
A whole country, with 2,000,000 stands, 4,000 stations and 1,000,000 catches, takes this on four
cores with AVX-512, as a table or as CSV:

| Report | Time | Memory |
|-|-|-|
| `flights` | 45 ms | 75 MB |
| `traps` | 50 ms | 47 MB |
| `inspect` | 45 ms | 73 MB |

That's with the files in the system's cache and the output thrown away. Saving the 140 MB that
`flights` prints brings it to about 80 ms. With only AVX2 a report takes a tenth longer, and on one
core up to 200 ms. Quoted cells with long, accented names take about three times as long. A file
that has a mistake is read again a row at a time, which takes up to a second. With `--spread`,
`flights` takes about one and a half times as long, and `inspect` twice, in up to 120 MB.

This writes such a folder, and times the reports on it:

    bench/country.py tmp/country && bench/measure.py tmp/country tmp/beetles

The files are read in pieces on all cores. Stands that have the same station, shift in temperature
and sun share one of 64 vector lanes, which follows them day by day. `traps` checks every stand, but
only follows those that have a catch.
