import random
import ./development
import ./samples { World, random_weather, random_world }
import ./weather { Coverage }

// Broods are ready on days 1, 9 and 19, and the first two fly on days 2 and 12.
const held_back = Calendar { steps: [1, 2, 3, 6, 7, 9, 12, 13, 16, 17, 19], rest: 24 }

test "a deadline stands until its brood has flown, or winter rest has begun" {
  expect deadline(held_back, each(-100, 0, 2), 3) == -2
  expect deadline(held_back, each(3, 12), 3) == 6
  expect deadline(held_back, each(13, 24), 3) == 16
  expect deadline(held_back, 25, 3) is none
}

test "a brood that isn't ready before winter rest has no deadline" {
  expect deadline(Calendar { ..held_back, rest: 19 }, 13, 3) is none
  expect deadline(Calendar { steps: [], rest: 19 }, 0, 3) is none
}

test "ties keep their order, and stands with no deadline come last" {
  outlooks = [none, some(7), some(5), none, some(7)].map(ready => Outlook {
    calendar: Calendar { steps: if ready is some(day) { [day] } else { [] }, rest: 24 },
    coverage: Coverage { measured_days: 0 },
  })

  expect plan(outlooks, 0, 0).map(visit => visit.stand) == [2, 1, 4, 0, 3]
  expect plan([], 0, 0).is_empty()
}

test "no other weather on the filled-in days changes what isn't marked" (seed: u64) {
  World { rules, weather: given, sites } = random_world(seed)
  var rng = random.stream(seed, 1)
  size = rules.season.size()
  coverage = Coverage { measured_days: rng.between(0, size) }
  kept = coverage.measured_days
  other = given.map(days => days[..kept] + random_weather(edit rng, size - kept))

  others = development.predict(rules, other, sites)
  for index, stand in development.predict(rules, given, sites) {
    expect stand.flights().filter(day => not coverage.is_filled_by(day))
      == others[index].flights().filter(day => day < kept)
    for today in max(kept - 8, 0)..min(kept + 8, size) {
      if not coverage.is_filled_by(settled_by(stand, today)) {
        expect deadline(stand, today, 3) == deadline(others[index], today, 3)
      }
    }
  }
}
