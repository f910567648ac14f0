# Bark beetle flight calendar

`beetles` steps bark beetles through a season's daily temperatures, for thousands of forest stands.
It predicts when they swarm, compares that with trap catches, and lists the stands by the deadline
for removing infested trees. The numbers in example/ are made up, so use your own thresholds.

    stet build -o tmp/beetles

    $ tmp/beetles flights example
    stand        flight  date
    sunny-slope       1  2026-04-19
    sunny-slope       2  2026-06-15
    sunny-slope       3  2026-07-31*
    shady-slope       1  2026-05-03
    shady-slope       2  2026-07-08*
    mill-road         1  2026-05-02
    mill-road         2  2026-07-04*
    high-pass         1  2026-05-28

    * depends on filled-in weather

    $ tmp/beetles traps example
    stand        first_day   last_day    beetles  flight  date        days_after  verdict
    sunny-slope  2026-04-08  2026-04-14       12       1  2026-04-19          -5  quiet
    sunny-slope  2026-04-15  2026-04-21     1840       1  2026-04-19           0  confirmed
    sunny-slope  2026-06-03  2026-06-09      960       2  2026-06-15          -6  unexpected
    shady-slope  2026-04-29  2026-05-05     1210       1  2026-05-03           0  confirmed
    high-pass    2026-05-27  2026-06-02       35       1  2026-05-28           0  not seen

    $ tmp/beetles inspect example --on 2026-06-20
    stand        brood  stage        deadline     days_left
    mill-road        1  young adult  2026-06-26*          6
    shady-slope      1  young adult  2026-06-30*         10
    sunny-slope      2  egg          2026-07-23*         33
    high-pass        1  larva        none*

    * depends on filled-in weather

`--csv` prints CSV, with each mark in a column of its own. The exit code is 1 for a mistake in a
file, 2 for a wrong command line or a file that can't be read, and 3 if the output is incomplete.

## The folder
The CSV files are UTF-8, with commas and a header. Temperatures are in °C, to a tenth of a degree,
and elevations are in whole meters.

| File | What it has |
|-|-|
| thresholds.json | Every setting in [the example's](example/thresholds.json), as explained below |
| stations.csv | `station`, `elevation` |
| stands.csv | `stand`, `station`, `elevation`, and an `exposure` that's in `terrain.exposures` |
| weather.csv | `station`, `date`, `mean`, `max`. Leave out what wasn't measured. For a forecast, put `true` in a column named `estimated` |
| normals.csv | `station`, `month`, `mean`, `max`. Only needed to fill in weather, including the future |
| traps.csv | `stand`, `first_day`, `last_day`, `beetles`. Only needed by `traps` |

A weather.csv that has any column besides those five has to have `estimated` too, or it's refused,
since that column could be `estimated` misspelled. That includes quality flags and a column with a
blank heading. An empty `estimated` column will do if everything was measured. A forecast that isn't
flagged in that column counts as measured, and gets no mark.

A stand's name in stands.csv is refused if it has a line break in it, or more than 200 characters
(Unicode code points, without the CSV quoting and the spaces and tabs around it). A line break there
usually means a stray quote on the line that's reported. Columns that aren't used may hold line
breaks and long text, so stray quotes in those can still hide the rows between them.

## The model
- **Temperature.** A stand's air is its station's, less `cooling_per_100_m` of height. Its exposure
  adds some degrees under the bark, which speeds growth but doesn't make a day fit for flying.
- **Growth.** A day's warmth is its bark mean, up to `ceiling`, less `base`. A brood goes from egg
  to larva, pupa and young adult, and is then ready to fly. Each stage takes its `degree_days`, and
  at least a day. Brood 0 is the adults that overwintered, which need `spring_degree_days`.
- **Flight.** A brood flies on the first day after it's ready whose maximum reaches
  `flight.temperature`. That starts the next brood.
- **Winter rest** ends flights, but not growth. It begins on `latest`, or sooner after `cold_days`
  days in a row, from `earliest` on, whose air mean is below `winter_rest.temperature`.
- **The deadline** is `removal_margin_days` before the brood that's in the trees is ready. If it has
  passed, `days_left` is negative until that brood flies. `none` means that the brood stays for the
  winter, so its trees have to be out before next spring.
- **Filling in.** A gap of up to `longest_gap_days` gets a straight line, and any other missing day
  gets the normals. Warmth adds up, so all that's settled on or after a station's first filled-in or
  estimated day is marked. A deadline can be marked though it falls before that day.
  **A marked deadline can fall after the real flight,** since normals have no warm spells, and **a
  stand with `none*` may yet fly,** though it's listed last.
- **Traps.** A catch is a swarm if its rate reaches `swarm_per_week`, and a flight is on for
  `flight_days`. A swarm is `confirmed` if a flight is on during the catch, and otherwise
  `unexpected`. No swarm is `not seen` if a flight's date is in that period, and otherwise `quiet`.
  `days_after` is negative if the catch came before the flight's date.

## Speed
A whole country, with 2,000,000 stands, 4,000 stations and 1,000,000 catches, takes this on four
cores with AVX-512, as a table or as CSV:

| Report | Time | Memory |
|-|-|-|
| `flights` | 45 ms | 75 MB |
| `traps` | 50 ms | 47 MB |
| `inspect` | 45 ms | 73 MB |

That's with the files in the system's cache and the output thrown away. Saving the 140 MB that
`flights` prints brings it to about 80 ms. With only AVX2 a report takes a tenth longer, and on one
core up to 200 ms. Quoted cells with long, accented names take about three times as long. A file
that has a mistake is read again a row at a time, which takes up to a second.

    bench/country.py tmp/country && bench/measure.py tmp/country tmp/beetles

The files are read in pieces on all cores. Stands that have the same station, shift in temperature
and sun share one of 64 vector lanes, which follows them day by day. `traps` checks every stand, but
only follows those that have a catch.

## What's proved
src/model.stet states the model for one stand, a day at a time. The vector lanes and a plain version
(src/plain.stet) are each proved to follow it, for any thresholds, weather and stands, and
src/guarantees.stet sets their results side by side.

- **Dates.** Each stand gets the plain version's flights, day of winter rest, brood and stage, for
  its own site and its own station's weather. That covers sharing a lane, the quick step, the
  batches of days, none of which can have two flights, and packing the flights.
- **Flights.** A listed flight is on a day that's warm enough at that stand, and before its winter
  rest. No brood skips a stage, and each stage takes at least a day.
- **Winter rest** begins on the day that completes the first long enough cold spell, or else on the
  latest date, and never sooner.
- **The deadline** is exactly the margin before the brood that's in the trees is ready, and is none
  only if winter rest keeps that brood in. If any listed flight is still to come, there's a
  deadline, and it's more than the margin before that flight.
- **The inspection list** has every stand once, with its own deadline, earliest first and with none
  last. Ties keep the order of stands.csv. Cutting it into pages loses and repeats nothing.
- **Marks.** An unmarked flight, stage, deadline, `none` or trap verdict stays the same whatever the
  weather is from its station's first filled-in day on. Finding that day is only tested.
- **Traps.** A catch's verdict follows the rule above, for all its stand's flights. The flight
  beside it is the last one that's on, or else the nearest, with its own number and `days_after`.
- **Weather.** Filling in keeps every temperature that was read for a day of the season. A value on
  a straight line, and a shift for elevation, are rounded to the nearest tenth.

The proofs start from what has been read from the files: the thresholds, each stand's site, and each
station's readings. They stop at the numbers that stand for a row's cells, before those are given a
name and turned into text. They're about runs that finish, and don't rule out a crash.

## What's checked as it runs
A stand's site has to be among those that were followed, and indexes and sums have to be in range.
Otherwise the program stops with the exit code 101, and doesn't print a wrong date.

## What's only tested
- Reading the files, and refusing mistakes, such as a misspelled `estimated` or a runaway name. That
  includes finding each stand's station and exposure, each catch's stand and that stand's site, and
  each station's readings and first filled-in day.
- That every missing day is filled in, whether by a straight line or the normals, and with what
  values. Also that a run is refused only for a normal that it needs.
- That `inspect` and `traps` don't mark what's settled before the first filled-in day.
- Printing: that each row is printed once, in order, beside its own stand's name, with its numbers
  spelled as the right dates and marks.

For those, every report and refusal is compared with a plain version's, byte for byte, on generated
folders (src/plain_folder.tests and src/plain_reports.tests). The two find their columns with the
same code, which has tests of its own. Another test supplies the weather that was missing, and
checks that no unmarked answer changes. test/large.py compares the built program with a second plain
version on 10,000 stands. test/country.sh checks the rows' order at full size, and that a sample of
stands gets the same rows there as alone.
