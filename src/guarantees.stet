// Where each rule in NOTES.md is claimed or tested. A claim that compares what several functions
// return is in this file or in guarantees/, whose files are parts of `reports` so that they can see
// its rows. A claim about one function is on that function.
//
//  1. Every date is the plain version's.
//     Claims: `flights_match_the_plain_version` and `mornings_match_the_plain_version`, below.
//     Tests: development.tests, commands/plain_version.tests and test/large.py.
//  2. No brood skips a stage.
//     Claims: `listed_flights_are_possible`, below, `model.steps_are_in_order` and
//     `development.develop`.
//  3. No flight is on a cold day or in winter rest.
//     Claims: `listed_flights_are_possible`, below, and `model.rest_begins_on_time`.
//     Tests: development.tests.
//  4. No deadline is too late.
//     Claims: guarantees/deadlines.stet. Tests: inspection.tests and commands/weekdays.tests.
//  5. The inspection list is complete and in order.
//     Claims: `Agenda.new` in inspect_report.stet, and `sorted_stops` in visit_ranges.stet.
//     Tests: inspection.tests, commands/inspect.tests, commands/spread.tests and test/country.sh.
//  6. A date without a mark is settled.
//     Claims: guarantees/marks.stet. Tests: commands/marks.tests.
//  7. The range holds.
//     Claims: guarantees/spread.stet.
//     Tests: commands/spread.tests. A marked date with a spread of 0 is only tested.
//  8. `--weekdays` keeps to weekdays, and changes nothing else.
//     Claims: guarantees/weekdays.stet. Tests: commands/weekdays.tests.
//  9. No measured temperature is replaced.
//     Claims: `Climate.fill` and `Climate.cases` in weather.stet. Tests: weather.tests.
// 10. Nonsense is refused, and no line becomes part of another row.
//     Tests: commands/folder.tests, commands/line_breaks.tests, commands/plain_version.tests,
//     pieces.tests, and those of each file's reader.
// 11. A forecast never passes as measured.
//     Tests: commands/columns.tests and weather.tests.
// 12. A CSV row doesn't depend on other stands.
//     Tests: commands/csv_output.tests and labels.tests.
//
// Below, only the proofs use the model, and not the claims, so a mistake in the model can't make
// one true.
import ./calendar { no_day, stage_count }
import ./development { Limits, flights, mornings, stand_at }
import ./inspection { deadline }
import ./model
import ./plain
import ./thresholds { Days, Thresholds }
import ./units { Site, Temperatures }
import ./weather { Filled }

// A site has the plain version's flights and day of rest, whichever sites are in the other lanes.
pub proof fn flights_match_the_plain_version(
  rules: Thresholds,
  weather: [Temperatures],
  days: Filled,
  sites: [Site],
  rank: Size,
) {
  require rank < sites.size, is_same_weather(weather, days)

  claim if flights(Limits(rules), days, sites) returns table
      and plain.follow(rules, weather, sites[rank]) returns diary {
    listed = table.of_site(rank)
    listed.are(diary.entries.filter(entry => entry.1 is :egg).map(entry => entry.0))
      and diary.rest == Int(listed.rest)
  }

  stand = stand_at(Limits(rules), days, sites[rank])
  model.flights_end_at_rest(stand, rules.season.size())
  model.flights_end_at_rest(stand, stand.rules.latest_rest)
}

// A site has the plain version's brood and stage, and its deadline is exactly the margin before the
// day on which that brood is ready there.
pub proof fn mornings_match_the_plain_version(
  rules: Thresholds,
  weather: [Temperatures],
  days: Filled,
  sites: [Site],
  rank: Size,
  today: Int,
  margin: Days,
) {
  require rank < sites.size, today <= rules.season.size(), is_same_weather(weather, days)

  claim if mornings(Limits(rules), days, sites, today) returns found
      and plain.follow(rules, weather, sites[rank]) returns diary {
    morning = found[rank]
    past = diary.entries.filter(entry => entry.0 < today)
    ready = diary.entries.filter(entry => entry.1 is :ready).get(morning.brood)?.0 else no_day
    diary.rest == Int(morning.rest)
      and morning.brood == past.filter(entry => entry.1 is :egg).size
      and morning.stage == (past.last()?.1 else :young_adult)
      and deadline(morning.ready, morning.rest, today, margin)
        == if ready < morning.rest and today <= morning.rest { some(ready - margin) } else { none }
  }

  stand = stand_at(Limits(rules), days, sites[rank])
  model.earlier_steps(stand, today, rules.season.size())
  model.ready_day_is_a_step(stand, stand.brood(today).number, rules.season.size())
}

spec fn is_same_weather(weather: [Temperatures], days: Filled) -> Bool {
  days.means == weather.map(day => day.mean.units)
    and days.highs == weather.map(day => day.max.units)
}

// A listed flight is on a day that's warm enough at its site, and before winter rest. Since the one
// before it, there has been a day for every stage.
pub proof fn listed_flights_are_possible(
  rules: Thresholds,
  days: Filled,
  sites: [Site],
  rank: Size,
  earlier: Size,
) {
  require rank < sites.size, days.highs.size == rules.season.size()

  claim if flights(Limits(rules), days, sites) returns table {
    listed = table.of_site(rank)
    day = listed.day(earlier)
    day == no_day
      or day < listed.rest <= rules.season.day_of(rules.winter_rest.latest)
        and days.highs[day] + sites[rank].air.units >= rules.flight.temperature.units
        and (earlier == 0 or listed.day(earlier - 1) + stage_count <= day)
  }

  stand = stand_at(Limits(rules), days, sites[rank])
  model.flights_are_possible(stand, stand.rules.latest_rest)
  if flights(Limits(rules), days, sites) returns table {
    calendar.day_reads_back(table.of_site(rank), stand.flights(), earlier)
    calendar.day_reads_back(table.of_site(rank), stand.flights(), max(earlier - 1, 0))
  }
}
