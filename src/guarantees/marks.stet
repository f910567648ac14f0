// That an answer with no mark doesn't depend on filled-in weather.
part of reports

// A row that isn't marked would be the same with any other weather after the measured days.
pub proof fn unmarked_flights_are_settled(
  stand: Stand,
  other: Stand,
  coverage: Coverage,
  row: Int,
) {
  require stand.starts_like(other, coverage.measured_days)

  spec code = ending(stand, coverage, row)
  claim if code != no_row.code and not has_mark(code) { ending(other, coverage, row) == code }

  model.flights_are_settled(stand, other, coverage.measured_days)
}

// The same goes for a stage or a deadline that isn't marked.
pub proof fn unmarked_visits_are_settled(
  limits: Limits,
  days: Filled,
  other: Filled,
  sites: [Site],
  rank: Size,
  today: Int,
  margin: thresholds.Days,
  week: Week?,
) {
  require rank < sites.size, days.starts_like(other)

  claim if visits_at(limits, days, sites, today, margin, week) returns visits
      and visits_at(limits, other, sites, today, margin, week) returns others {
    (a, b) = (visits[rank], others[rank])
    (a.step.is_marked() or a.step.value() == b.step.value())
      and (a.turn.is_marked() or a.deadline(margin) == b.deadline(margin))
  }
}

// A flight or a verdict that isn't marked would be the same with any other weather after the
// measured days.
pub proof fn unmarked_comparisons_are_settled(
  caught: Catch,
  rules: thresholds.Traps,
  season_days: Int,
  coverage: Coverage,
  stand: Stand,
  outlook: [u64],
  other: Stand,
  other_outlook: [u64],
) {
  require is_outlook(outlook, stand, coverage), is_outlook(other_outlook, other, coverage)
  require stand.starts_like(other, coverage.measured_days)

  claim if ComparedCatch(caught, outlook, rules, season_days) returns a
      and ComparedCatch(caught, other_outlook, rules, season_days) returns b {
    is_same_flight =
      a.flight.number() == b.flight.number() and a.flight.day().value() == b.flight.day().value()
    (a.flight.day().is_marked() or is_same_flight and a.days_after == b.days_after)
      and (a.verdict.is_marked() or a.verdict.value() == b.verdict.value())
  }

  traps.later_weather_keeps_the_comparison(
    caught,
    rules,
    season_days,
    coverage.measured_days,
    stand,
    read_outlook(outlook).0,
    other,
    read_outlook(other_outlook).0,
  )
}
