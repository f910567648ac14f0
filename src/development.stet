// Steps the beetles through a season, with one stand in each of 16 vector lanes.
//
// The stands in a vector share a station, so a day's weather is the same number in every lane. The
// loop over the days has no branch on the data: each lane sets one bit for each day on which its
// beetles take a step, and the bits become dates afterward.
import masks
import ./calendar { Calendar, Stage }
import ./thresholds { Thresholds, max_degree_days }
import ./units { Day, Degrees, Site, Temperatures, Tenths, max_season_days }

const lanes = 16
const days_per_word = 16
const max_words = (max_season_days + days_per_word - 1) / days_per_word

// In a lane, temperatures are in tenths of a degree, and warmth is in tenths of a degree-day. The
// ranges let the compiler prove that no sum overflows, so the loop has no guards.
type Shift = i16 where -1900 <= it <= 1900
type Warmth = i16 where -10 * max_degree_days <= it <= 10 * max_degree_days
type Countdown = i16 where 0 <= it <= max_season_days
type StageCode = i16 where egg <= it <= ready

const egg = i16(Int(Stage.egg))
const larva = i16(Int(Stage.larva))
const pupa = i16(Int(Stage.pupa))
const young_adult = i16(Int(Stage.young_adult))
const ready = i16(Int(Stage.ready))

// The thresholds, in a lane's units. Each stage ends at a total that's counted from the egg.
data Limits {
  flight: Degrees,
  base: Degrees,
  ceiling: Degrees,
  egg_end: Warmth,
  larva_end: Warmth,
  pupa_end: Warmth,
  brood_end: Warmth,
  spring_start: Warmth,  // The overwintered adults start this far along.
  cold: Degrees,
  cold_days: Countdown,
  earliest_rest: Day,
  latest_rest: Day,
} where base < ceiling

fn Limits.new(rules: Thresholds) -> Limits {
  needs = rules.growth.degree_days
  brood_end = needs.egg + needs.larva + needs.pupa + needs.young_adult
  Limits {
    flight: in_lane(rules.flight.temperature),
    base: in_lane(rules.growth.base),
    ceiling: in_lane(rules.growth.ceiling),
    egg_end: in_lane(needs.egg),
    larva_end: in_lane(needs.egg + needs.larva),
    pupa_end: in_lane(needs.egg + needs.larva + needs.pupa),
    brood_end: in_lane(brood_end),
    spring_start: in_lane(brood_end - rules.flight.spring_degree_days),
    cold: in_lane(rules.winter_rest.temperature),
    cold_days: i16(rules.winter_rest.cold_days),
    earliest_rest: rules.season.day_of(rules.winter_rest.earliest),
    latest_rest: rules.season.day_of(rules.winter_rest.latest),
  }
}

fn in_lane(value: Tenths) -> i16 { i16(value.units) }

// Returns a calendar for each site. `weather` has each station's days, for the whole season.
pub fn predict(rules: Thresholds, weather: [List<Temperatures>], sites: [Site]) -> List<Calendar> {
  limits = Limits(rules)
  var by_station = List.filled(weather.size, List<Size>())
  for index, site in sites { by_station[site.station].push(index) }

  var calendars = List.filled(sites.size, Calendar { steps: [], rest: 0 })
  for station, members in by_station {
    days = weather[station].map(day => LaneDay { mean: in_lane(day.mean), max: in_lane(day.max) })
    for group in members.chunks(lanes) {
      // Any spare lanes follow the station itself, and are never read.
      var air = [Shift(0); lanes], sun = [Shift(0); lanes]
      for lane, index in group {
        air[lane] = in_lane(sites[index].air)
        sun[lane] = in_lane(sites[index].sun)
      }

      tracks = follow_lanes(limits, days, air, sun)
      for lane, index in group { calendars[index] = tracks.calendar(lane) }
    }
  }

  calendars
}

data LaneDay { mean: Degrees, max: Degrees }

// Bit b of `steps[w][lane]` is set if that lane took a step on day 16w + b.
data Tracks { steps: [[u16; lanes]; max_words], rest: [i16; lanes] }

simd fn follow_lanes(
  limits: Limits,
  days: [LaneDay],
  air: [Shift; lanes],
  sun: [Shift; lanes],
) -> Tracks {
  require limits.latest_rest < days.size <= max_season_days

  var steps = [[u16(0); lanes]; max_words], word = [u16(0); lanes], rest = [i16(0); lanes]
  var stage = [StageCode(young_adult); lanes], warmth = [limits.spring_start; lanes]
  var until_rest = [limits.cold_days; lanes]
  for day, today in days {
    bit = u16(1) << (day % days_per_word)
    tomorrow = i16(day + 1)
    for k in 0..lanes {
      mean = today.mean + air[k]
      until_rest[k] = count_toward_rest(limits, day, mean, until_rest[k])
      is_resting = until_rest[k] == 0
      rest[k] = if is_resting { rest[k] } else { tomorrow }

      before = stage[k]
      (stage[k], warmth[k]) =
        develop(limits, before, warmth[k], mean + sun[k], today.max + air[k], is_resting)
      word[k] |= if stage[k] != before { bit } else { 0 }
    }

    if day % days_per_word == days_per_word - 1 or day == days.size - 1 {
      steps[day / days_per_word] = word
      word = [u16(0); lanes]
    }
  }

  Tracks { steps, rest }
}

// Returns how many more cold days in a row would start winter rest, or 0 if it has begun.
inline fn count_toward_rest(limits: Limits, day: Day, mean: i16, left: Countdown) -> Countdown {
  // Winter rest begins by the latest date, and never ends.
  claim if left == 0 or day >= limits.latest_rest { result == 0 }

  is_cold = (day >= limits.earliest_rest) & (mean < limits.cold)
  if (left == 0) | (day >= limits.latest_rest) {
    0
  } else if is_cold {
    left - 1
  } else {
    limits.cold_days
  }
}

// One day in one stand. Returns its stage and its brood's warmth in the evening.
inline fn develop(
  limits: Limits,
  stage: StageCode,
  warmth: Warmth,
  bark_mean: i16,
  air_max: i16,
  is_resting: Bool,
) -> (StageCode, Warmth) {
  // No stage is skipped.
  claim result.0 == stage or result.0 == (stage + 1) % calendar.stage_count

  // A brood flies exactly when it's ready, the day is warm enough, and winter rest hasn't begun.
  claim (stage != egg and result.0 == egg)
    == (stage == ready and air_max >= limits.flight and not is_resting)

  // No stage ends later than the brood does, so warmth beyond that makes no difference.
  gain = min(max(bark_mean, limits.base), limits.ceiling) - limits.base
  total = min(warmth + gain, limits.brood_end)
  stage_end = if stage == egg {
    limits.egg_end
  } else if stage == larva {
    limits.larva_end
  } else if stage == pupa {
    limits.pupa_end
  } else {
    limits.brood_end
  }

  grows = (stage != ready) & (total >= stage_end)
  flies = (stage == ready) & (air_max >= limits.flight) & (not is_resting)
  (if flies { egg } else if grows { stage + 1 } else { stage }, if flies { 0 } else { total })
}

fn Tracks.calendar(self, lane: masks.Lane16) -> Calendar {
  var steps = List<Day>()
  steps.reserve(@steps.sum(row => row[lane].count_ones()))
  for word, row in @steps {
    var bits = u64(row[lane])
    while bits != 0 {
      steps.push(word * days_per_word + masks.first_set_bit(bits))
      bits = masks.clear_first_set_bit(bits)
    }
  }

  // allow(slow-guard): a stand has only a dozen or so steps to check.
  Calendar { steps, rest: @rest[lane] }
}
