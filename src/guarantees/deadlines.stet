// That no deadline is too late. These claims don't use the model's rule for a deadline.
part of reports

// If a site has a listed flight that's still to come, it has a deadline, and that's more than the
// margin before the flight.
pub proof fn deadline_comes_before_every_flight(
  limits: Limits,
  days: Filled,
  sites: [Site],
  rank: Size,
  today: Int,
  margin: thresholds.Days,
  earlier: Size,
) {
  require rank < sites.size

  claim if development.flights(limits, days, sites) returns table
      and development.mornings(limits, days, sites, today) returns found {
    flight = table.of_site(rank).day(earlier)
    flight == no_day
      or flight < today
      or inspection.deadline(found[rank].ready, found[rank].rest, today, margin) is some(day)
        and day + margin < flight
  }

  stand = stand_at(limits, days, sites[rank])
  if development.flights(limits, days, sites) returns table {
    calendar.day_reads_back(table.of_site(rank), stand.flights(), earlier)
  }

  if stand.flights().get(earlier) is some(flight) and flight >= today {
    model.deadline_comes_first(stand, today, margin, flight)
  }
}

// Even with no margin, the deadline that's shown is before every listed flight that's yet to come.
pub proof fn shown_deadline_comes_before_every_flight(
  limits: Limits,
  days: Filled,
  sites: [Site],
  rank: Size,
  today: Int,
  margin: thresholds.Days,
  week: Week?,
  earlier: Size,
) {
  require rank < sites.size

  claim if development.flights(limits, days, sites) returns table
      and visits_at(limits, days, sites, today, margin, week) returns visits {
    flight = table.of_site(rank).day(earlier)
    flight == no_day
      or flight < today
      or visits[rank].deadline(margin) is some(day) and day < flight
  }

  stand = stand_at(limits, days, sites[rank])
  if development.flights(limits, days, sites) returns table {
    calendar.day_reads_back(table.of_site(rank), stand.flights(), earlier)
  }

  if stand.flights().get(earlier) is some(flight) and flight >= today {
    model.deadline_comes_first(stand, today, margin, flight)
  }
}

// A brood can fly on any day after it's ready, however cold that day was expected to be.
spec fn is_in_time(shown: Int?, stand: Stand, brood: Int) -> Bool {
  if shown is some(day) { stand.ready_day(brood) is some(ready) and day <= ready }
}

// No deadline is after the day on which its brood is ready.
pub proof fn deadlines_are_in_time(
  limits: Limits,
  days: Filled,
  sites: [Site],
  rank: Size,
  today: Int,
  margin: thresholds.Days,
  week: Week?,
) {
  require rank < sites.size

  claim if visits_at(limits, days, sites, today, margin, week) returns visits {
    stand = stand_at(limits, days, sites[rank])
    is_in_time(visits[rank].deadline(margin), stand, stand.brood(today).number)
  }
}

// Nor is any date of a row with a spread, in its own case.
pub proof fn ranges_are_in_time(
  limits: Limits,
  cases: Cases,
  sites: [Site],
  rank: Size,
  today: Int,
  margin: thresholds.Days,
  week: Week?,
) {
  require rank < sites.size

  claim if visit_ranges_at(limits, cases, sites, today, margin, week) returns ranges {
    Trio { expected, warm, cool } = trio_at(limits, cases, sites[rank])
    is_in_time(ranges[rank].visit.deadline(margin), expected, expected.brood(today).number)
      and is_in_time(
        deadline_at(ranges[rank].earliest.value(), margin),
        warm,
        cool.brood(today).number,
      )
      and is_in_time(
        deadline_at(ranges[rank].latest.value(), margin),
        cool,
        warm.brood(today).number,
      )
  }
}
