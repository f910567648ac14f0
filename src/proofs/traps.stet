part of traps

spec fn Neighbors.are_around(self, last: Int) -> Bool {
  0 <= @earlier <= no_day and (@later == no_day or last < @later < no_day)
}

// They come from two lists of flights that are the same before the day `sure`.
spec fn are_alike(a: Neighbors, b: Neighbors, last: Int, sure: Int) -> Bool {
  is_past_alike = a.flown == b.flown and (a.flown == 0 or a.earlier == b.earlier)
  is_next_alike = a.later == b.later or min(a.later, b.later) >= min(sure, no_day)
  a.are_around(last) and b.are_around(last) and (last >= sure or is_past_alike and is_next_alike)
}

proof fn neighbors_are_settled(
  a: Neighbors,
  days: [Int],
  b: Neighbors,
  others: [Int],
  last: Int,
  sure: Int,
) {
  require a.are_from(days, last), b.are_from(others, last)
  require every earlier, day in days {
    0 <= day < no_day and (day >= sure or others.get(earlier) == day)
  }

  require every earlier, day in others {
    0 <= day < no_day and (day >= sure or days.get(earlier) == day)
  }

  claim are_alike(a, b, last, sure)
}

proof fn comparison_is_settled(
  trapped: Catch,
  rules: Traps,
  season_days: Int,
  known: Int,
  sure: Int,
  a: Neighbors,
  rest: u16,
  b: Neighbors,
  other_rest: u16,
) {
  require are_alike(a, b, trapped.last_day, sure),
    sure == if rest < known { 1 << 40 } else { known }

  claim if a.compare(trapped, rest, rules, season_days) returns one
      and b.compare(trapped, other_rest, rules, season_days) returns other {
    (one.flight_settled_by >= known or one.flight == other.flight)
      and (one.verdict_settled_by >= known or one.verdict == other.verdict)
  }
}
