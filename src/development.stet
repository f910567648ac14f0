// Steps the beetles through a season, with one site in each of 64 vector lanes.
//
// The sites in a vector share a station, so a day's weather is the same number in every lane, and
// the loop over the days has no branch on the data.
part flight_packing, proofs/development, proofs/flight_packing

import ./calendar { FlightTable, Morning, Stage, flights_per_word, no_day }
import ./model { Rules, Stand }
import ./thresholds { Thresholds, max_degree_days }
import ./units { Day, Degrees, Site, Tenths, max_season_days }
import ./weather { Filled }

const lanes = 64

// In a lane, temperatures are in tenths of a degree, and warmth is in tenths of a degree-day. The
// ranges let the compiler prove that no sum overflows, so the loop has no guards.
type Shift = i16 where -1900 <= it <= 1900
type Warmth = i16 where -10 * max_degree_days <= it <= 10 * max_degree_days
type BarkShift = i16 where -2100 <= it <= 2100
type Countdown = i16 where 0 <= it <= max_season_days
type StageCode = i16 where egg <= it <= ready

const egg = i16(Int(Stage.egg))
const larva = i16(Int(Stage.larva))
const pupa = i16(Int(Stage.pupa))
const young_adult = i16(Int(Stage.young_adult))
const ready = i16(Int(Stage.ready))

// The thresholds, in a lane's units. Each stage ends at a total that's counted from the egg.
pub type Limits {
  flight: Degrees,
  base: Degrees,
  ceiling: Degrees,
  egg_end: Warmth,
  larva_end: Warmth,
  pupa_end: Warmth,
  brood_end: Warmth,
  spring_start: Warmth,  // The overwintered adults start this far along.
  cold: Degrees,
  cold_days: Countdown,
  earliest_rest: Day,
  latest_rest: Day,
} where base < ceiling
  claim 0 < @egg_end < @larva_end < @pupa_end < @brood_end, @spring_start < @brood_end
  claim @cold_days > 0, @earliest_rest <= @latest_rest

pub spec fn Limits.rules(self) -> Rules {
  Rules {
    flight: @flight,
    base: @base,
    ceiling: @ceiling,
    spring: @brood_end - @spring_start,
    egg: @egg_end,
    larva: @larva_end - @egg_end,
    pupa: @pupa_end - @larva_end,
    young_adult: @brood_end - @pupa_end,
    cold: @cold,
    cold_days: @cold_days,
    earliest_rest: @earliest_rest,
    latest_rest: @latest_rest,
  }
}

// The model of a stand at this site, with no other beside it.
pub spec fn stand_at(limits: Limits, days: Filled, site: Site) -> Stand {
  Stand {
    rules: limits.rules(),
    means: days.means,
    highs: days.highs,
    air: site.air.units,
    sun: site.sun.units,
  }
}

pub fn Limits.new(rules: Thresholds) -> Limits {
  claim result.rules() == Rules.of(rules)

  needs = rules.growth.degree_days
  brood_end = needs.egg + needs.larva + needs.pupa + needs.young_adult
  Limits {
    flight: in_lane(rules.flight.temperature),
    base: in_lane(rules.growth.base),
    ceiling: in_lane(rules.growth.ceiling),
    egg_end: in_lane(needs.egg),
    larva_end: in_lane(needs.egg + needs.larva),
    pupa_end: in_lane(needs.egg + needs.larva + needs.pupa),
    brood_end: in_lane(brood_end),
    spring_start: in_lane(brood_end - rules.flight.spring_degree_days),
    cold: in_lane(rules.winter_rest.temperature),
    cold_days: i16(rules.winter_rest.cold_days),
    earliest_rest: rules.season.day_of(rules.winter_rest.earliest),
    latest_rest: rules.season.day_of(rules.winter_rest.latest),
  }
}

fn in_lane(value: Tenths) -> i16 { i16(value.units) }

// A lane can't have two flights in this many days.
fn Limits.shortest_cycle(self) -> Size {
  max(Int(@brood_end).ceil_div(@ceiling - @base) + 1, calendar.stage_count)
}

// Whether no day is warm enough to take a brood past the ends of two stages. That's so for any real
// beetle, and its stage then follows from its warmth.
fn Limits.has_long_stages(self) -> Bool {
  shortest =
    min(min(Int(@larva_end) - @egg_end, Int(@pupa_end) - @larva_end), Int(@brood_end) - @pupa_end)
  @egg_end > 0 and shortest >= @ceiling - @base
}

data Lanes {
  air: [Shift; lanes],
  bark: [BarkShift; lanes],
  rest: [i16; lanes],  // The first day of winter rest.
  stage: [StageCode; lanes],
  warmth: [Warmth; lanes],
  grown_on: [i16; lanes],  // The latest day of growth. For a ready brood, that's when it became so.
  flown_on: [i16; lanes],  // The day of any flight in the latest `advance`.
}

// Any spare lanes follow the first site, and are never read.
//
// With this and `by_site` inlined, the prover can't follow `flights`, and a build then keeps every
// guard in the program.
simd fn Lanes.new(limits: Limits, days: Filled, sites: [Site]) -> Lanes {
  require 0 < sites.size <= lanes

  // Each lane's winter rest begins on the model's day.
  claim every k, site in sites { result.rest[k] == stand_at(limits, days, site).rest() }
  claim result.are_sound(limits), result.follow(limits, days, sites, 0)

  var air = [Shift(in_lane(sites[0].air)); lanes]
  var bark = [BarkShift(in_lane(sites[0].air + sites[0].sun)); lanes]
  for lane, site in sites {
    (air[lane], bark[lane]) = (in_lane(site.air), in_lane(site.air + site.sun))
  }

  // Nothing counts toward rest until a day is cold in some lane.
  var coldest = air[0]
  for shift in air { coldest = min(coldest, shift) }
  prove every k in 0..lanes { coldest <= air[k] }
  autumn = days.means[limits.earliest_rest..limits.latest_rest]
  first_cold = limits.earliest_rest
    + (autumn.find_where(mean => mean + coldest < limits.cold) else autumn.size)

  var rest = [i16(first_cold); lanes], until_rest = [limits.cold_days; lanes]
  for day in first_cold..limits.latest_rest {
    // Each countdown agrees with the model's cold spell, even though the mild days were skipped.
    invariant every k, site in sites {
      is_countdown(stand_at(limits, days, site), day, until_rest[k], rest[k])
    }

    (mean, tomorrow) = (days.means[day], i16(day + 1))
    for k in 0..lanes {
      invariant every lane, site in sites {
        is_countdown(
          stand_at(limits, days, site),
          if lane < k { day + 1 } else { day },
          until_rest[lane],
          rest[lane],
        )
      }

      proof if k < sites.size {
        countdown_goes_on(limits, days, sites[k], day, until_rest[k], rest[k])
      }

      until_rest[k] = count_toward_rest(limits, day, mean + air[k], until_rest[k])
      rest[k] = if until_rest[k] == 0 { rest[k] } else { tomorrow }
    }
  }

  Lanes {
    air,
    bark,
    rest,
    stage: [young_adult; lanes],
    warmth: [limits.spring_start; lanes],
    grown_on: [0; lanes],
    flown_on: [no_day; lanes],
  }
}

// Nothing happens before this day, since it's too cold for any lane to grow.
inline fn Lanes.first_warm_day(self, limits: Limits, days: Filled) -> Size {
  claim result <= days.means.size
  claim every k in 0..lanes {
    every day in 0..result { days.means[day] + @bark[k] <= limits.base }
  }

  var warmest = @bark[0]
  for shift in @bark { warmest = max(warmest, shift) }
  days.means.find_where(mean => mean + warmest > limits.base) else days.means.size
}

inline fn Lanes.advance(edit self, limits: Limits, days: Filled, from: Size, to: Size) {
  require to <= days.means.size <= max_season_days, days.means.size == days.highs.size
  proved require @are_sound(limits)

  // With either step, each lane ends up where `develop` would take it, a day at a time.
  claim every k in 0..lanes { @lane(k) == (old self).lane(k).after(limits, days, from, to) }
  claim @are_sound(limits)

  prove every k in 0..lanes { @lane(k).after(limits, days, from, to).is_sound(limits) } by {
    warmth_gives_the_last_stage(limits, days, @lane(k), from, to)
  }

  var stage = @stage, warmth = @warmth, grown_on = @grown_on, flown_on = [i16(no_day); lanes]
  if limits.has_long_stages() {
    for day in from..to {
      (today, mean, high) = (i16(day), days.means[day], days.highs[day])
      for k in 0..lanes {
        invariant every j in 0..lanes {
          @lane(j)
            .after(limits, days, from, day + Int(j < k))
            .has(warmth[j], grown_on[j], flown_on[j])
        }

        proof quick_step_is_the_same(limits, days, @lane(k), from, day)
        was_ready = warmth[k] == limits.brood_end
        may_fly = is_fit_to_fly(limits, high + @air[k], today >= @rest[k])
        warmth[k] = warm_up(limits, warmth[k], mean + @bark[k], may_fly)
        grown_on[k] = if was_ready { grown_on[k] } else { today }
        flown_on[k] = if was_ready & may_fly { today } else { flown_on[k] }
      }
    }

    // The overwintered adults may have too little warmth for their stage.
    for k in 0..lanes {
      invariant every j in 0..k { stage[j] == @lane(j).after(limits, days, from, to).stage }

      proof warmth_gives_the_last_stage(limits, days, @lane(k), from, to)
      stage[k] =
        max(stage_with(limits, warmth[k]), if flown_on[k] == no_day { stage[k] } else { egg })
    }
  } else {
    for day in from..to {
      (today, mean, high) = (i16(day), days.means[day], days.highs[day])
      for k in 0..lanes {
        invariant every j in 0..lanes {
          lane = @lane(j).after(limits, days, from, day + Int(j < k))
          lane.stage == stage[j] and lane.has(warmth[j], grown_on[j], flown_on[j])
        }

        was_ready = stage[k] == ready
        (stage[k], warmth[k]) =
          develop(limits, stage[k], warmth[k], mean + @bark[k], high + @air[k], today >= @rest[k])
        grown_on[k] = if was_ready { grown_on[k] } else { today }
        flown_on[k] = if was_ready & (stage[k] == egg) { today } else { flown_on[k] }
      }
    }
  }

  (@stage, @warmth, @grown_on, @flown_on) = (stage, warmth, grown_on, flown_on)
}

// Advances lanes that follow these sites, by no more than the shortest cycle.
inline fn Lanes.take_batch(
  edit self,
  limits: Limits,
  days: Filled,
  sites: ProofOnly<List<Site>>,
  from: Size,
  to: Size,
) {
  require to <= days.means.size <= max_season_days, days.means.size == days.highs.size
  proved require from <= to <= from + limits.shortest_cycle()
  proved require @are_sound(limits), @follow(limits, days, sites, from)
  claim @are_sound(limits), @follow(limits, days, sites, to)

  // No lane has two flights in a batch, so none is lost.
  claim every k, site in sites {
    has_one_flight(stand_at(limits, days, site), from, to, @flown_on[k])
  }

  @advance(limits, days, from, to)
  proof batch_follows_the_model(limits, days, sites, old self, self, from, to)
}

// Returns the flights at some sites of one station.
pub simd fn flights(limits: Limits, days: Filled, sites: [Site]) -> FlightTable {
  // Each site has the model's flights and its day of rest.
  claim result.rest.size == sites.size,
    result.words.size == sites.size * result.words_per_site,
    result.words_per_site > 0
  claim every rank, site in sites {
    stand_at(limits, days, site).has_flights(result.of_site(rank))
  }

  var groups = List<Rows>()
  cycle = limits.shortest_cycle()
  for number in 0..sites.size.ceil_div(lanes) {
    invariant groups.size == number
    invariant every rank in 0..min(number * lanes, sites.size) {
      has_season(
        groups[rank / lanes],
        rank % lanes,
        stand_at(limits, days, sites[rank]),
        limits.latest_rest,
      )
    }

    groups.push(group_flights(limits, days, sites.chunk_up_to(number, lanes), cycle))
  }

  table = by_site(groups, sites.size)
  prove every rank, site in sites {
    stand_at(limits, days, site).has_flights(table.of_site(rank))
  } by {
    site_reads_back(table, rank, groups[rank / lanes], rank % lanes, stand_at(limits, days, site))
  }

  table
}

inline fn group_flights(limits: Limits, days: Filled, sites: [Site], cycle: Size) -> Rows {
  proved require cycle == limits.shortest_cycle()
  claim every k, site in sites {
    k < lanes and has_season(result, k, stand_at(limits, days, site), limits.latest_rest)
  }

  var state = Lanes(limits, days, sites), counts = [i16(0); lanes]
  var rows: Rows = [state.rest]
  rows.reserve(7)
  start = min(state.first_warm_day(limits, days), limits.latest_rest)
  proof lanes_wait_for_warmth(limits, days, sites, state, start)
  for from in start..limits.latest_rest by cycle {
    // Each lane has the model's brood on the morning of `from`.
    invariant state.are_sound(limits), state.follow(limits, days, sites, from)
    invariant every k, site in sites {
      counts[k] == stand_at(limits, days, site).brood(from).number
    }

    invariant every k, site in sites { has_season(rows, k, stand_at(limits, days, site), from) }

    to = min(from + cycle, limits.latest_rest)
    state.take_batch(limits, days, proof_only(sites), from, to)
    count_flights(edit counts, state.flown_on)
    spec before = rows
    record(edit rows, counts, state.flown_on)
    prove every k, site in sites { has_season(rows, k, stand_at(limits, days, site), to) } by {
      flight_is_recorded(before, rows, k, stand_at(limits, days, site), from, to, state.flown_on[k])
    }
  }

  rows
}

// Returns how some sites of one station stand on the morning of a day.
pub simd fn mornings(limits: Limits, days: Filled, sites: [Site], today: Int) -> List<Morning> {
  // Each site has the model's brood and stage, and its days for that brood's being ready and for
  // rest.
  claim result.size == sites.size
  claim every rank, site in sites {
    stand_at(limits, days, site).has_morning(today, result[rank])
  }

  var found = List<Morning>()
  found.reserve_exact(sites.size)
  cycle = limits.shortest_cycle()
  for number in 0..sites.size.ceil_div(lanes) {
    invariant found.size == min(number * lanes, sites.size)
    invariant every rank, morning in found {
      stand_at(limits, days, sites[rank]).has_morning(today, morning)
    }

    group = sites.chunk_up_to(number, lanes)
    var state = Lanes(limits, days, group)
    start = state.first_warm_day(limits, days)
    proof lanes_wait_for_warmth(limits, days, group, state, start)
    proof lanes_wait_for_warmth(limits, days, group, state, min(start, today))
    broods = state.count_broods(limits, days, proof_only(group), cycle, start, today)

    // With flights ruled out, these broods stay in their lanes once they're ready.
    (stages, rest) = (state.stage, replace(edit state.rest, [0; lanes]))
    state.mature(limits, days, proof_only(group), proof_only(broods), cycle, max(start, today))

    for k in 0..group.size {
      is_ready = (state.stage[k] == ready) & (state.grown_on[k] < rest[k])
      found.push(Morning {
        brood: broods[k],
        stage: Stage.all[stages[k]],
        ready: if is_ready { Int(state.grown_on[k]) } else { none },
        rest: rest[k],
      })
    }
  }

  found
}

// Advances the lanes from their first warm day to this morning, and returns their broods' numbers.
inline fn Lanes.count_broods(
  edit self,
  limits: Limits,
  days: Filled,
  sites: ProofOnly<List<Site>>,
  cycle: Size,
  start: Size,
  today: Int,
) -> [i16; lanes] {
  proved require cycle == limits.shortest_cycle(),
    @are_sound(limits),
    @follow(limits, days, sites, start)
  proved require every site in sites { stand_at(limits, days, site).brood(start).number == 0 }
  claim @are_sound(limits), @follow(limits, days, sites, max(start, today))
  claim every k, site in sites {
    result[k] == stand_at(limits, days, site).brood(max(start, today)).number
  }

  var broods = [i16(0); lanes]
  for from in start..today by cycle {
    invariant @are_sound(limits), @follow(limits, days, sites, from)
    invariant every k, site in sites {
      broods[k] == stand_at(limits, days, site).brood(from).number
    }

    @take_batch(limits, days, sites, from, min(from + cycle, today))
    count_flights(edit broods, @flown_on)
  }

  broods
}

inline fn count_flights(edit counts: [i16; lanes], flown_on: [i16; lanes]) {
  claim every k in 0..lanes { counts[k] == (old counts)[k] + Int(flown_on[k] != no_day) }

  for k in 0..lanes { counts[k] += i16(Int(flown_on[k] != no_day)) }
}

// Advances lanes that can't fly, until their broods are all ready or winter rest must have begun.
inline fn Lanes.mature(
  edit self,
  limits: Limits,
  days: Filled,
  sites: ProofOnly<List<Site>>,
  broods: ProofOnly<[i16; lanes]>,
  cycle: Size,
  start: Size,
) {
  proved require cycle > 0, @are_sound(limits), @wait(limits, days, sites, broods, start)
  claim every k, site in sites {
    @lane(k).has_ready_day(stand_at(limits, days, site), broods[k])
  }

  spec var reached = start
  for from in start..limits.latest_rest by cycle {
    // Each lane follows the model until its brood matures, and then keeps that day.
    invariant reached == from, @wait(limits, days, sites, broods, from)

    if @stage == [ready; lanes] { break }
    to = min(from + cycle, limits.latest_rest)
    spec before = self
    @advance(limits, days, from, to)
    proof lanes_go_on_waiting(limits, days, sites, broods, before, self, from, to)
    spec reached = to
  }

  proof lanes_have_waited_enough(limits, days, sites, broods, self, reached)
}

// Returns the day on which one brood at each site is ready, if that's before winter rest. The brood
// needn't be the one that's in the trees today.
pub simd fn ready_days(limits: Limits, days: Filled, sites: [Site], broods: [i16]) -> List<Day?> {
  require broods.size == sites.size
  proved require every brood in broods { brood >= 0 }
  claim result.size == sites.size
  claim every rank, site in sites {
    result[rank] == stand_at(limits, days, site).ready_day(broods[rank])
  }

  var found = List<Day?>()
  found.reserve_exact(sites.size)
  for number in 0..sites.size.ceil_div(lanes) {
    invariant found.size == min(number * lanes, sites.size)
    invariant every rank, day in found {
      day == stand_at(limits, days, sites[rank]).ready_day(broods[rank])
    }

    group = sites.chunk_up_to(number, lanes)
    var wanted = [i16(0); lanes]
    wanted[..group.size].copy_from(broods.chunk_up_to(number, lanes))
    ready_on = group_ready_days(limits, days, group, wanted)
    for k in 0..group.size {
      found.push(if ready_on[k] == no_day { none } else { Int(ready_on[k]) })
    }
  }

  found
}

inline fn group_ready_days(
  limits: Limits,
  days: Filled,
  sites: [Site],
  wanted: [i16; lanes],
) -> [i16; lanes] {
  proved require every brood in wanted { brood >= 0 }
  claim every k, site in sites {
    k < lanes and result[k] == (stand_at(limits, days, site).ready_day(wanted[k]) else no_day)
  }

  var state = Lanes(limits, days, sites), broods = [i16(0); lanes]
  (rest, cycle) = (state.rest, limits.shortest_cycle())
  start = min(state.first_warm_day(limits, days), limits.latest_rest)
  proof lanes_wait_for_warmth(limits, days, sites, state, start)
  spec var reached = start
  for from in start..limits.latest_rest by cycle {
    invariant reached == from, state.are_sound(limits)
    invariant state.seek(limits, days, sites, broods, wanted, from)

    spec (before, counted) = (state, broods)
    to = min(from + cycle, limits.latest_rest)

    // A brood can't fly in the batch that it begins in, so it's soon enough to keep it in now.
    state.keep_in(broods, wanted)
    state.advance(limits, days, from, to)
    count_flights(edit broods, state.flown_on)
    prove every k, site in sites {
      state.lane(k).seeks(limits, stand_at(limits, days, site), broods[k], wanted[k], to)
    } by {
      lane_goes_on_seeking(limits, days, site, before.lane(k), counted[k], wanted[k], from, to)
    }

    spec reached = to
  }

  prove every k, site in sites {
    stand_at(limits, days, site).ready_day(wanted[k])
      == state.lane(k).found(rest[k], broods[k], wanted[k])
  } by {
    lane_has_sought_enough(limits, days, site, state.lane(k), broods[k], wanted[k], reached)
  }

  var ready_on = [i16(no_day); lanes]
  for k in 0..lanes {
    is_ready = (broods[k] == wanted[k]) & (state.stage[k] == ready) & (state.grown_on[k] < rest[k])
    ready_on[k] = if is_ready { state.grown_on[k] } else { no_day }
  }

  ready_on
}

// Rules out flights in the lanes that have the brood that's wanted.
inline fn Lanes.keep_in(edit self, broods: [i16; lanes], wanted: [i16; lanes]) {
  claim every k in 0..lanes { @lane(k) == (old self).lane(k).kept_in(broods[k], wanted[k]) }

  for k in 0..lanes {
    @rest[k] = if broods[k] == wanted[k] { 0 } else { @rest[k] }
  }
}

// Returns how many more cold days in a row would start winter rest, or 0 if it has begun.
inline fn count_toward_rest(limits: Limits, day: Day, mean: i16, left: Countdown) -> Countdown {
  // Winter rest begins on the latest date or the last of the cold days, no sooner, and never ends.
  spec is_last_cold_day = left == 1 and day >= limits.earliest_rest and mean < limits.cold
  claim (result == 0) == (left == 0 or day >= limits.latest_rest or is_last_cold_day)

  is_cold = (day >= limits.earliest_rest) & (mean < limits.cold)
  if (left == 0) | (day >= limits.latest_rest) {
    0
  } else if is_cold {
    left - 1
  } else {
    limits.cold_days
  }
}

// One day in one stand. Returns its stage and its brood's warmth in the evening.
inline fn develop(
  limits: Limits,
  stage: StageCode,
  warmth: Warmth,
  bark_mean: i16,
  air_max: i16,
  is_resting: Bool,
) -> (StageCode, Warmth) {
  // No stage is skipped.
  claim result.0 == stage or result.0 == (stage + 1) % calendar.stage_count

  // A brood flies exactly when it's ready, the day is warm enough, and winter rest hasn't begun.
  claim (stage != egg and result.0 == egg)
    == (stage == ready and air_max >= limits.flight and not is_resting)

  // No stage ends later than the brood does, so warmth beyond that makes no difference.
  gain = min(max(bark_mean, limits.base), limits.ceiling) - limits.base
  total = min(warmth + gain, limits.brood_end)
  stage_end = if stage == egg {
    limits.egg_end
  } else if stage == larva {
    limits.larva_end
  } else if stage == pupa {
    limits.pupa_end
  } else {
    limits.brood_end
  }

  grows = (stage != ready) & (total >= stage_end)
  flies = (stage == ready) & (air_max >= limits.flight) & (not is_resting)
  (if flies { egg } else if grows { stage + 1 } else { stage }, if flies { 0 } else { total })
}

inline fn is_fit_to_fly(limits: Limits, air_max: i16, is_resting: Bool) -> Bool {
  (air_max >= limits.flight) & (not is_resting)
}

// One day in one stand, if its stages are long. Returns its brood's warmth in the evening.
inline fn warm_up(limits: Limits, warmth: Warmth, bark_mean: i16, may_fly: Bool) -> Warmth {
  gain = min(max(bark_mean, limits.base), limits.ceiling) - limits.base
  if (warmth == limits.brood_end) & may_fly { 0 } else { min(warmth + gain, limits.brood_end) }
}

inline fn stage_with(limits: Limits, warmth: Warmth) -> StageCode {
  if warmth >= limits.brood_end {
    ready
  } else if warmth >= limits.pupa_end {
    young_adult
  } else if warmth >= limits.larva_end {
    pupa
  } else if warmth >= limits.egg_end {
    larva
  } else {
    egg
  }
}
