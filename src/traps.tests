import random
import ./development { Limits }
import ./samples { World, in_lanes, random_weather, random_world, round_thresholds }

// The flights are on days 2 and 14. Each lasts 3 days, and a swarm is 70 beetles a week.
const two_flights: u64 = 2 + (14 << 16) + (no_day << 32) + (no_day << 48)

fn catch_on(first: Int, last: Int, beetles: u32) -> Catch {
  Catch { stand: 0, first_day: i32(first), last_day: i32(last), beetles }
}

fn compared(first: Int, last: Int, beetles: u32, days: u64 = two_flights) -> Comparison {
  rules = round_thresholds()
  compare(
    catch_on(first, last, beetles),
    Flights { words: [days], rest: 24 },
    rules.traps,
    rules.season.size(),
  )
}

test "a swarm is judged by the catch's rate, and by whether a flight is on" {
  expect compared(0, 2, 30).verdict == :confirmed
  expect compared(0, 2, 29).verdict == :not_seen
  expect compared(0, 1, 20).verdict == :unexpected
  expect compared(4, 10, 70).verdict == :confirmed
  expect compared(4, 10, 69).verdict == :quiet
  expect compared(5, 11, 70).verdict == :unexpected
  expect compared(each(-1, 29), 29, u32.max_value()).verdict != :out_of_season
  expect compared(-7, -1, 70).verdict == :out_of_season
  expect compared(30, 36, 70).verdict == :out_of_season
}

test "a catch is set beside the flight that's on, or else the nearest" {
  expect compared(4, 13, 0).flight == Flight { number: 1, day: 2, days_after: 2 }
  expect compared(5, 13, 0).flight == Flight { number: 2, day: 14, days_after: -1 }
  expect compared(5, 11, 0).flight == Flight { number: 1, day: 2, days_after: 3 }  // A tie.
  expect compared(0, 20, 0).flight == Flight { number: 2, day: 14, days_after: 0 }
  expect compared(0, 6, 70, no_day * calendar.in_each_field).flight is none
}

test "no later weather changes what's settled" (seed: u64) {
  World { rules, weather, sites } = random_world(seed)
  var rng = random.stream(seed, 1)
  size = rules.season.size()
  kept = rng.between(0, size)
  other = weather.map(days => days[..kept] + random_weather(edit rng, size - kept))

  tables = weather.map(days => development.flights(Limits(rules), in_lanes(days), sites))
  others = other.map(days => development.flights(Limits(rules), in_lanes(days), sites))
  for index, site in sites {
    last = kept + rng.between(-10, 3)
    trapped = catch_on(last - rng.below(7), last, u32(rng.below(80)))
    a = compare(trapped, tables[site.station].of_site(index), rules.traps, size)
    b = compare(trapped, others[site.station].of_site(index), rules.traps, size)
    if a.flight_settled_by < kept { expect a.flight == b.flight }
    if a.verdict_settled_by < kept { expect a.verdict == b.verdict }
  }
}
