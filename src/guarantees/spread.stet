// What the range that `--spread` shows can be relied on for.
part of reports

// In any weather within the spread, no flight happens that isn't listed, and each is in its range.
pub proof fn flight_ranges_hold(
  climate: Climate,
  station: Size,
  days: Filled,
  spread: Spread,
  real: Filled,
  limits: Limits,
  sites: [Site],
  rank: Size,
  row: Size,
) {
  require rank < sites.size,
    days.means.size == days.highs.size,
    climate.could_turn_out(station, days, spread, real)

  claim if climate.cases(station, days, spread) returns cases
      and flight_ranges_at(limits, cases, sites) returns all
      and development.flights(limits, real, sites) returns table {
    day = table.of_site(rank).day(row)
    if own_part(all, rank, all.size / sites.size).get(row) is some(range)
        and range.flight != no_row {
      range.earliest.value() <= day <= range.latest.value()
        and (day == no_day or range.flight.number() == row + 1)
    } else {
      day == no_day
    }
  }

  if climate.cases(station, days, spread) returns cases
      and development.flights(limits, real, sites) returns table {
    (stands, stand) = (trio_at(limits, cases, sites[rank]), stand_at(limits, real, sites[rank]))
    warmer_days_make_a_warmer_stand(limits, cases.cool, real, sites[rank])
    warmer_days_make_a_warmer_stand(limits, real, cases.warm, sites[rank])
    model.warmth_brings_flights_forward(stands.cool, stand, row)
    model.warmth_brings_flights_forward(stand, stands.warm, row)
    calendar.day_reads_back(table.of_site(rank), stand.flights(), row)
  }
}

// In any weather within the spread, the deadline is in its range.
pub proof fn visit_ranges_hold(
  climate: Climate,
  station: Size,
  days: Filled,
  spread: Spread,
  real: Filled,
  limits: Limits,
  sites: [Site],
  rank: Size,
  today: Int,
  margin: thresholds.Days,
  week: Week?,
) {
  require rank < sites.size, days.means.size == days.highs.size
  require climate.could_turn_out(station, days, spread, real)

  claim if climate.cases(station, days, spread) returns cases
      and visit_ranges_at(limits, cases, sites, today, margin, week) returns ranges
      and visits_at(limits, real, sites, today, margin, week) returns visits {
    deadline = visits[rank].deadline(margin)
    model.is_no_later(deadline_at(ranges[rank].earliest.value(), margin), deadline)
      and model.is_no_later(deadline, deadline_at(ranges[rank].latest.value(), margin))
  }

  if climate.cases(station, days, spread) returns cases {
    (stands, stand) = (trio_at(limits, cases, sites[rank]), stand_at(limits, real, sites[rank]))
    model.deadline_is_between(stands.cool, stand, stands.warm, today, margin)
    early = stands.warm.crossed_deadline(stands.cool, today, margin)
    late = stands.cool.crossed_deadline(stands.warm, today, margin)
    own = stand.deadline(today, margin)
    model.moving_keeps_the_order(early, own, margin, week)
    model.moving_keeps_the_order(own, late, margin, week)
  }
}

// A date that isn't marked is its own `earliest` and `latest`.
pub proof fn unmarked_flights_have_no_range(
  climate: Climate,
  station: Size,
  days: Filled,
  spread: Spread,
  limits: Limits,
  sites: [Site],
  rank: Size,
  row: Size,
) {
  require rank < sites.size, days.means.size == days.highs.size

  claim if climate.cases(station, days, spread) returns cases
      and flight_ranges_at(limits, cases, sites) returns all
      and own_part(all, rank, all.size / sites.size).get(row) is some(range)
      and range.flight != no_row
      and not range.flight.day().is_marked() {
    range.earliest == range.flight.day() and range.latest == range.earliest
  }

  if climate.cases(station, days, spread) returns cases {
    stands = trio_at(limits, cases, sites[rank])

    // Both cases have the expected weather on the days that were measured in full.
    same_days_start_alike(limits, days, cases.warm, sites[rank])
    same_days_start_alike(limits, days, cases.cool, sites[rank])
    model.flights_are_settled(stands.expected, stands.warm, days.coverage.measured_days)
    model.flights_are_settled(stands.expected, stands.cool, days.coverage.measured_days)
  }
}

// A deadline that isn't marked is its own `earliest` and `latest`.
pub proof fn unmarked_visits_have_no_range(
  climate: Climate,
  station: Size,
  days: Filled,
  spread: Spread,
  limits: Limits,
  sites: [Site],
  rank: Size,
  today: Int,
  margin: thresholds.Days,
  week: Week?,
) {
  require rank < sites.size, days.means.size == days.highs.size

  claim if climate.cases(station, days, spread) returns cases
      and visit_ranges_at(limits, cases, sites, today, margin, week) returns ranges
      and not ranges[rank].visit.turn.is_marked() {
    ranges[rank].earliest == ranges[rank].visit.turn
      and ranges[rank].latest == ranges[rank].visit.turn
  }

  if climate.cases(station, days, spread) returns cases {
    (stands, known) = (trio_at(limits, cases, sites[rank]), days.coverage.measured_days)
    model.past_is_settled(stands.expected, stands.warm, known, min(today, known))
    model.past_is_settled(stands.expected, stands.cool, known, min(today, known))
  }
}
