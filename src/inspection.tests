import random
import ./development { Limits, flights, mornings }
import ./plain
import ./samples { World, days_before, in_lanes, random_weather, random_world, round_thresholds }
import ./units { Site, Temperatures }
import ./weather { Coverage }

// Broods are ready on days 1, 9 and 19, and the first two fly on days 2 and 12.
fn held_back(today: Int, rest: Int = 24) -> Deadline? {
  var rules = round_thresholds(), days = List.filled(30, Temperatures { mean: 15, max: 25 })
  rules.winter_rest.latest = rules.season.date_of(rest)
  for day in [10, 11, 20, 21, 22, 23] { days[day].max = 16 }
  stands = mornings(Limits(rules), in_lanes(days), [Site { station: 0, air: 0, sun: 5 }], today)
  deadline(stands[0].ready, stands[0].rest, today, 3)
}

test "a deadline stands until its brood has flown, or winter rest has begun" {
  expect held_back(each(-100, 0, 2)) == -2
  expect held_back(each(3, 12)) == 6
  expect held_back(each(13, 24)) == 16
  expect held_back(25) is none
}

test "a brood that isn't ready before winter rest has no deadline" {
  expect held_back(13, rest: 19) is none
  expect deadline(ready: none, rest: 19, today: 0, margin: 3) is none
}

test "a deadline is more than the margin before any flight that's still to come" (seed: u64) {
  World { rules, weather, sites } = random_world(seed)
  var rng = random.stream(seed, 1)
  (today, margin) = (rng.between(-2, rules.season.size() - 1), rng.below(9))
  for index, stand in mornings(Limits(rules), in_lanes(weather[0]), sites, today) {
    for (day, stage) in plain.follow(rules, weather[0], sites[index]).entries {
      if stage is :egg and day >= today {
        expect deadline(stand.ready, stand.rest, today, margin) is some(last)
          and last + margin < day
      }
    }
  }
}

// Returns the stands' numbers in the order of inspection, when they come in pieces of three.
fn planned(deadlines: [Deadline?], margin: Days) -> List<Int> {
  queues = deadlines.chunks(3).map(piece => queue(piece.map(day => turn(day, margin, week: none))))

  // A test never works out a proof-only argument.
  plan(queues.map(one => one.starts[..]), proof_only([])).flat_map(run => {
    queues[run.piece].rows[run.from..run.to].map(row => 3 * Int(run.piece) + row)
  })
}

test "ties keep their order, and stands with no deadline come last" {
  expect planned([none, 7, 5, none, 7], 0) == [2, 1, 4, 0, 3]
  expect planned([], 0).is_empty()
}

test "the plan has every stand once, with the earliest deadline first" (
  ready: List<Day?>,
  margin: Days,
) {
  deadlines = ready.map(day => day.map(known => Deadline(known - margin)))
  stands = List.filled_by(ready.size, stand => stand)
  expect planned(deadlines, margin)
    == stands.sorted_by(stand => Int(deadlines[stand] else 365) + Int(deadlines[stand] is none))
}

test "no other weather on the filled-in days changes what isn't marked" (seed: u64) {
  World { rules, weather: all, sites } = random_world(seed)
  var rng = random.stream(seed, 1)
  (limits, size) = (Limits(rules), rules.season.size())
  coverage = Coverage { measured_days: rng.between(0, size) }
  kept = coverage.measured_days
  for station, days in all {
    local = sites.filter(site => site.station == station)
    (given, other) =
      (in_lanes(days), in_lanes(days[..kept] + random_weather(edit rng, size - kept)))
    (found, others) = (flights(limits, given, local), flights(limits, other, local))
    for rank in 0..local.size {
      expect days_before(found.of_site(rank), no_day).filter(day => not coverage.is_filled_by(day))
        == days_before(others.of_site(rank), kept)
    }

    for today in max(kept - 8, 0)..min(kept + 8, size) {
      changed = mornings(limits, other, local, today)
      for rank, stand in mornings(limits, given, local, today) {
        if not coverage.is_filled_by(settled_by(stand, today)) {
          expect deadline(stand.ready, stand.rest, today, 3)
            == deadline(changed[rank].ready, changed[rank].rest, today, 3)
        }
      }
    }
  }
}
