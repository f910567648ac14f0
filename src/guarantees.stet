// The rules in NOTES.md that compare what several functions return. Only the proofs use the model,
// and not the claims, so a mistake in the model can't make one true.
import ./calendar { no_day, stage_count }
import ./development { Limits, flights, mornings, stand_at }
import ./inspection { deadline }
import ./model
import ./plain
import ./thresholds { Days, Thresholds }
import ./units { Site, Temperatures }
import ./weather { Filled }

// A site has the plain version's flights and day of rest, whichever sites are in the other lanes.
pub proof fn flights_match_the_plain_version(
  rules: Thresholds,
  weather: [Temperatures],
  days: Filled,
  sites: [Site],
  rank: Size,
) {
  require rank < sites.size, is_same_weather(weather, days)

  claim if flights(Limits(rules), days, sites) returns table
      and plain.follow(rules, weather, sites[rank]) returns diary {
    listed = table.of_site(rank)
    listed.are(diary.entries.filter(entry => entry.1 is :egg).map(entry => entry.0))
      and diary.rest == Int(listed.rest)
  }

  stand = stand_at(Limits(rules), days, sites[rank])
  model.flights_end_at_rest(stand, rules.season.size())
  model.flights_end_at_rest(stand, stand.rules.latest_rest)
}

// A site has the plain version's brood and stage, and its deadline is exactly the margin before the
// day on which that brood is ready there.
pub proof fn mornings_match_the_plain_version(
  rules: Thresholds,
  weather: [Temperatures],
  days: Filled,
  sites: [Site],
  rank: Size,
  today: Int,
  margin: Days,
) {
  require rank < sites.size, today <= rules.season.size(), is_same_weather(weather, days)

  claim if mornings(Limits(rules), days, sites, today) returns found
      and plain.follow(rules, weather, sites[rank]) returns diary {
    morning = found[rank]
    past = diary.entries.filter(entry => entry.0 < today)
    ready = diary.entries.filter(entry => entry.1 is :ready).get(morning.brood)?.0 else no_day
    diary.rest == Int(morning.rest)
      and morning.brood == past.filter(entry => entry.1 is :egg).size
      and morning.stage == (past.last()?.1 else :young_adult)
      and deadline(morning, today, margin)
        == if ready < morning.rest and today <= morning.rest { some(ready - margin) } else { none }
  }

  stand = stand_at(Limits(rules), days, sites[rank])
  model.earlier_steps(stand, today, rules.season.size())
  model.ready_day_is_a_step(stand, stand.brood(today).number, rules.season.size())
}

spec fn is_same_weather(weather: [Temperatures], days: Filled) -> Bool {
  days.means == weather.map(day => day.mean.units)
    and days.highs == weather.map(day => day.max.units)
}

// A listed flight is on a day that's warm enough at its site, and before winter rest. Since the one
// before it, there has been a day for every stage.
pub proof fn listed_flights_are_possible(
  rules: Thresholds,
  days: Filled,
  sites: [Site],
  rank: Size,
  earlier: Size,
) {
  require rank < sites.size, days.highs.size == rules.season.size()

  claim if flights(Limits(rules), days, sites) returns table {
    listed = table.of_site(rank)
    day = listed.day(earlier)
    day == no_day
      or day < listed.rest <= rules.season.day_of(rules.winter_rest.latest)
        and days.highs[day] + sites[rank].air.units >= rules.flight.temperature.units
        and (earlier == 0 or listed.day(earlier - 1) + stage_count <= day)
  }

  stand = stand_at(Limits(rules), days, sites[rank])
  model.flights_are_possible(stand, stand.rules.latest_rest)
  if flights(Limits(rules), days, sites) returns table {
    calendar.day_reads_back(table.of_site(rank), stand.flights(), earlier)
    calendar.day_reads_back(table.of_site(rank), stand.flights(), max(earlier - 1, 0))
  }
}

// If a site has a listed flight that's still to come, it has a deadline, and that's more than the
// margin before the flight.
pub proof fn deadline_comes_before_every_flight(
  limits: Limits,
  days: Filled,
  sites: [Site],
  rank: Size,
  today: Int,
  margin: Days,
  earlier: Size,
) {
  require rank < sites.size

  claim if flights(limits, days, sites) returns table
      and mornings(limits, days, sites, today) returns found {
    flight = table.of_site(rank).day(earlier)
    flight == no_day
      or flight < today
      or deadline(found[rank], today, margin) is some(day) and day + margin < flight
  }

  stand = stand_at(limits, days, sites[rank])
  if flights(limits, days, sites) returns table {
    calendar.day_reads_back(table.of_site(rank), stand.flights(), earlier)
  }

  if stand.flights().get(earlier) is some(flight) and flight >= today {
    model.deadline_comes_first(stand, today, margin, flight)
  }
}
