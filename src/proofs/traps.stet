part of traps

spec fn Neighbors.are_around(self, last: Int) -> Bool {
  0 <= @earlier <= no_day and (@later == no_day or last < @later < no_day)
}

// They come from two lists of flights that are the same before the day `sure`.
spec fn are_alike(a: Neighbors, b: Neighbors, last: Int, sure: Int) -> Bool {
  is_past_alike = a.flown == b.flown and (a.flown == 0 or a.earlier == b.earlier)
  is_next_alike = a.later == b.later or min(a.later, b.later) >= min(sure, no_day)
  a.are_around(last) and b.are_around(last) and (last >= sure or is_past_alike and is_next_alike)
}

proof fn neighbors_are_settled(
  a: Neighbors,
  days: [Int],
  b: Neighbors,
  others: [Int],
  last: Int,
  sure: Int,
) {
  require a.are_from(days, last), b.are_from(others, last)
  require every earlier, day in days {
    0 <= day < no_day and (day >= sure or others.get(earlier) == day)
  }

  require every earlier, day in others {
    0 <= day < no_day and (day >= sure or days.get(earlier) == day)
  }

  claim are_alike(a, b, last, sure)
}

proof fn comparison_is_settled(
  trapped: Catch,
  rules: Traps,
  season_days: Int,
  known: Int,
  sure: Int,
  a: Neighbors,
  rest: u16,
  b: Neighbors,
  other_rest: u16,
) {
  require are_alike(a, b, trapped.last_day, sure),
    sure == if rest < known { 1 << 40 } else { known }

  claim if a.compare(trapped, rest, rules, season_days) returns one
      and b.compare(trapped, other_rest, rules, season_days) returns other {
    (one.flight_settled_by >= known or one.flight == other.flight)
      and (one.verdict_settled_by >= known or one.verdict == other.verdict)
  }
}

// No weather after the day that settles a part of a comparison can change that part.
pub proof fn later_weather_keeps_the_comparison(
  trapped: Catch,
  rules: Traps,
  season_days: Int,
  known: Int,
  stand: Stand,
  flights: Flights,
  other: Stand,
  other_flights: Flights,
) {
  require stand.has_flights(flights),
    other.has_flights(other_flights),
    stand.starts_like(other, known)

  claim if compare(trapped, flights, rules, season_days) returns a
      and compare(trapped, other_flights, rules, season_days) returns b {
    (a.flight_settled_by >= known or a.flight == b.flight)
      and (a.verdict_settled_by >= known or a.verdict == b.verdict)
  }

  if Neighbors(flights, trapped.last_day) returns a
      and Neighbors(other_flights, trapped.last_day) returns b {
    model.flights_are_settled(stand, other, known)
    sure = if stand.rest() < known { 1 << 40 } else { known }
    neighbors_are_settled(a, stand.flights(), b, other.flights(), trapped.last_day, sure)
    comparison_is_settled(
      trapped, rules, season_days, known, sure, a, flights.rest, b, other_flights.rest,
    )
  }
}
