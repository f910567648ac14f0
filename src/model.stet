// The rules of README.md for one stand, a day at a time, in the form that claims use. Nothing here
// runs. The plain version and the vector version are each proved to follow it, so it has to stay
// apart from both.
//
// Temperatures are in tenths of a degree, and warmth is in tenths of a degree-day.
part proofs/model

import ./calendar { Flights, Morning, Stage, stage_count }
import ./thresholds { Thresholds }
import ./workweek { Week, saturday, sunday }

pub spec data Rules {
  flight: Int,
  base: Int,
  ceiling: Int,
  spring: Int,
  egg: Int,
  larva: Int,
  pupa: Int,
  young_adult: Int,
  cold: Int,
  cold_days: Int,
  earliest_rest: Int,
  latest_rest: Int,
}

pub spec fn Rules.of(given: Thresholds) -> Rules {
  Rules {
    flight: given.flight.temperature.units,
    base: given.growth.base.units,
    ceiling: given.growth.ceiling.units,
    spring: given.flight.spring_degree_days.units,
    egg: given.growth.degree_days.egg.units,
    larva: given.growth.degree_days.larva.units,
    pupa: given.growth.degree_days.pupa.units,
    young_adult: given.growth.degree_days.young_adult.units,
    cold: given.winter_rest.temperature.units,
    cold_days: given.winter_rest.cold_days,
    earliest_rest: given.season.day_of(given.winter_rest.earliest),
    latest_rest: given.season.day_of(given.winter_rest.latest),
  }
}

// `means` and `highs` are its station's, and `air` and `sun` are those of its `Site`.
pub spec data Stand { rules: Rules, means: List<Int>, highs: List<Int>, air: Int, sun: Int }

pub spec fn Stand.mean(self, day: Int) -> Int { (@means.get(day) else 0) + @air }
pub spec fn Stand.high(self, day: Int) -> Int { (@highs.get(day) else 0) + @air }

// How many days in a row, just before this one, count toward winter rest.
pub spec fn Stand.cold_spell(self, day: Int) -> Int {
  claim result >= 0

  if day <= 0 or day <= @rules.earliest_rest or @mean(day - 1) >= @rules.cold { return 0 }
  @cold_spell(day - 1) + 1
}

// How many of the season's first days come before winter rest.
spec fn Stand.active_days(self, days: Int) -> Int {
  claim 0 <= result <= max(days, 0)

  if days <= 0 { return 0 }
  so_far = @active_days(days - 1)
  begins = @cold_spell(days) >= @rules.cold_days or days > @rules.latest_rest
  if so_far < days - 1 or begins { so_far } else { days }
}

// The first day of winter rest.
pub spec fn Stand.rest(self) -> Int {
  opaque

  claim 0 <= result <= max(@rules.latest_rest, 0)
  claim result >= @rules.latest_rest or @cold_spell(result + 1) >= @rules.cold_days
  claim every day in 0..result { @cold_spell(day + 1) < @rules.cold_days }

  proof if @rules.latest_rest >= 0 { active_until_a_cold_spell(self, @rules.latest_rest) }

  @active_days(@rules.latest_rest)
}

// `needed` is the warmth that its stage still lacks.
pub spec data Brood { number: Int, stage: Stage, needed: Int }

// Counts through the stages of every brood.
pub spec fn Brood.step(self) -> Int { @number * stage_count + Int(@stage) }

// The brood after a day on which it doesn't fly.
pub spec fn Brood.grown(self, rules: Rules, bark_mean: Int) -> Brood {
  if @stage is :ready { return self }
  needed = @needed - max(min(bark_mean, rules.ceiling) - rules.base, 0)
  if needed > 0 { return Brood { ..self, needed } }
  match @stage {
    :egg => Brood { ..self, stage: :larva, needed: needed + rules.larva }
    :larva => Brood { ..self, stage: :pupa, needed: needed + rules.pupa }
    :pupa => Brood { ..self, stage: :young_adult, needed: needed + rules.young_adult }
    :young_adult | :ready => Brood { ..self, stage: :ready, needed }
  }
}

pub spec fn Stand.is_fit_to_fly(self, day: Int) -> Bool {
  day < @rest() and @high(day) >= @rules.flight
}

// The brood that's in the trees on the morning of a day.
pub spec fn Stand.brood(self, day: Int) -> Brood {
  claim result.number >= 0

  if day <= 0 {
    return Brood { number: 0, stage: :young_adult, needed: @rules.spring }
  }

  before = @brood(day - 1)
  if before.stage is :ready and @is_fit_to_fly(day - 1) {
    Brood { number: before.number + 1, stage: :egg, needed: @rules.egg }
  } else {
    before.grown(@rules, @mean(day - 1) + @sun)
  }
}

pub spec fn Stand.flies(self, day: Int) -> Bool {
  @brood(day).stage is :ready and @is_fit_to_fly(day)
}

pub spec fn Stand.flights_before(self, day: Int) -> List<Int> {
  claim result.size == @brood(day).number
  claim every flight in result { 0 <= flight < day }
  claim calendar.are_in_order(result)

  if day <= 0 { return [] }
  if @flies(day - 1) { @flights_before(day - 1) + [day - 1] } else { @flights_before(day - 1) }
}

// Each day before this one on which a stage begins. An egg means a flight.
pub spec fn Stand.steps_before(self, day: Int) -> List<(Int, Stage)> {
  claim result.filter(step => step.1 is :egg).map(step => step.0) == @flights_before(day)

  if day <= 0 { return [] }
  (earlier, stage) = (@steps_before(day - 1), @brood(day).stage)
  if stage == @brood(day - 1).stage { earlier } else { earlier + [(day - 1, stage)] }
}

// The days of all the season's flights.
pub spec fn Stand.flights(self) -> List<Int> { @flights_before(@rules.latest_rest) }

pub spec fn Stand.has_flights(self, flights: Flights) -> Bool {
  flights.are(@flights()) and flights.rest == @rest()
}

// Whether a brood gets the last of the warmth that it needs on this day.
pub spec fn Stand.matures(self, number: Int, day: Int) -> Bool {
  @brood(day).number == number
    and @brood(day).stage is not :ready
    and @brood(day + 1).stage is :ready
}

// The day on which a brood matures, if that's before winter rest.
pub spec fn Stand.ready_day(self, number: Int) -> Int? {
  opaque

  claim if result is some(day) { 0 <= day < @rest() and @matures(number, day) }
  claim if result is none {
    every day in 0..@rest() { not @matures(number, day) }
  }

  range_list(0, @rest()).find_where(day => @matures(number, day))
}

pub spec fn Stand.has_morning(self, today: Int, morning: Morning) -> Bool {
  morning.brood == @brood(today).number
    and morning.stage == @brood(today).stage
    and morning.ready == @ready_day(morning.brood)
    and morning.rest == @rest()
}

// The last day for removing the trees that are infested this morning.
pub spec fn Stand.deadline(self, today: Int, margin: Int) -> Int? {
  if today > @rest() { return none }
  try @ready_day(@brood(today).number) - margin
}

// The deadline for any brood, even one that has flown or hasn't begun.
pub spec fn Stand.deadline_for(self, number: Int, today: Int, margin: Int) -> Int? {
  if today > @rest() { return none }
  try @ready_day(number) - margin
}

// The deadline for the brood that the other has in the trees.
pub spec fn Stand.crossed_deadline(self, other: Stand, today: Int, margin: Int) -> Int? {
  @deadline_for(other.brood(today).number, today, margin)
}

// The date that's shown for a deadline. There's a `week` only with `--weekdays`.
pub spec fn shown(deadline: Int?, margin: Int, week: Week?) -> Int? {
  day = try deadline
  weekday = week?.falls_on(day) else return day
  if weekday == saturday { return day - 1 }
  if weekday != sunday { return day }
  if margin == 0 { day - 2 } else { day + 1 }
}

pub spec fn Stand.shown_deadline(self, today: Int, margin: Int, week: Week?) -> Int? {
  shown(@deadline(today, margin), margin, week)
}

// They differ only in their weather, of which the other's is at least as warm on every day. Like
// any real stand, they begin their winter rest within a season.
pub spec fn Stand.is_no_warmer_than(self, other: Stand) -> Bool {
  is_alike = @rules == other.rules and @air == other.air and @sun == other.sun
  is_alike and 0 <= @rules.latest_rest < calendar.no_day and every day: Int {
    @mean(day) <= other.mean(day) and @high(day) <= other.high(day)
  }
}

// None is later than any day.
pub spec fn is_no_later(day: Int?, other: Int?) -> Bool {
  if other is some(last) { day is some(first) and first <= last }
}

// They differ only in their weather after this many days.
pub spec fn Stand.starts_like(self, other: Stand, days: Int) -> Bool {
  @rules == other.rules and @air == other.air and @sun == other.sun and every day in 0..days {
    @mean(day) == other.mean(day) and @high(day) == other.high(day)
  }
}

// Winter rest begins on the day that completes the first long enough cold spell, or else on the
// latest date, and never sooner.
pub proof fn rest_begins_on_time(stand: Stand) {
  require stand.rules.latest_rest >= 0, stand.rules.earliest_rest >= 0, stand.rules.cold_days > 0

  claim stand.rest() == stand.rules.latest_rest
    or stand.rest() < stand.rules.latest_rest
      and ends_cold_days(stand, stand.rest(), stand.rules.cold_days)
  claim every day in 0..stand.rest() { not ends_cold_days(stand, day, stand.rules.cold_days) }

  prove every day in 0..=stand.rest() {
    ends_cold_days(stand, day, stand.rules.cold_days)
      == (stand.cold_spell(day + 1) >= stand.rules.cold_days)
  } by {
    cold_spell_counts(stand, day, stand.rules.cold_days)
  }
}

spec fn ends_cold_days(stand: Stand, last: Int, count: Int) -> Bool {
  every day in last + 1 - count..last + 1 {
    day >= stand.rules.earliest_rest and stand.mean(day) < stand.rules.cold
  }
}

// No brood skips a stage or goes back, and each stage takes at least a day.
pub proof fn steps_are_in_order(stand: Stand, from: Int, to: Int) {
  require from <= to
  decreases to - from
  claim 0 <= stand.brood(to).step() - stand.brood(from).step() <= to - from

  if from < to { steps_are_in_order(stand, from, to - 1) }
}

// The flights are in order, with a day for every stage between them. Each is that of a brood that's
// ready, on a day that's warm enough at the stand, before winter rest.
pub proof fn flights_are_possible(stand: Stand, until: Int) {
  spec flights = stand.flights_before(until)
  claim every number, day in flights {
    stand.brood(day).number == number and stand.brood(day).stage is :ready
  }

  claim every day in flights { stand.high(day) >= stand.rules.flight and day < stand.rest() }
  claim every later in 0..flights.size {
    every earlier in 0..later { flights[earlier] + stage_count <= flights[later] }
  }

  if until > 0 { flights_are_possible(stand, until - 1) }
}

// If any flight is still to come, there's a deadline, and it's more than the margin before that.
pub proof fn deadline_comes_first(stand: Stand, today: Int, margin: Int, flight: Int) {
  require stand.flights().has(flight), flight >= today
  claim stand.deadline(today, margin) is some(day) and day + margin < flight

  flights_are_possible(stand, stand.rules.latest_rest)
  steps_are_in_order(stand, today, flight)
  has_matured(stand, stand.brood(today).number, flight)
}

// Nothing that has happened by some morning depends on the weather from that day on.
pub proof fn past_is_settled(stand: Stand, other: Stand, known: Int, today: Int) {
  require stand.starts_like(other, known), today <= known
  decreases today
  claim min(stand.rest(), known) == min(other.rest(), known)
  claim stand.brood(today) == other.brood(today)
  claim stand.flights_before(today) == other.flights_before(today)

  if today > 0 { past_is_settled(stand, other, known, today - 1) }
}

// Later weather doesn't move, renumber or add a flight in the days that are known. If winter rest
// begins in them, it changes no flight at all.
pub proof fn flights_are_settled(stand: Stand, other: Stand, known: Int) {
  require stand.starts_like(other, known)
  claim every earlier, day in stand.flights() {
    day >= known or other.flights().get(earlier) == day
  }

  claim every earlier, day in other.flights() {
    day >= known or stand.flights().get(earlier) == day
  }

  claim if stand.rest() < known { stand.flights() == other.flights() }

  today = min(known, stand.rules.latest_rest)
  past_is_settled(stand, other, known, today)
  later_flights_follow(stand, today, stand.rules.latest_rest)
  later_flights_follow(other, today, stand.rules.latest_rest)
}

// Warmer weather has every flight that cooler weather has, and no later.
pub proof fn warmth_brings_flights_forward(cool: Stand, warm: Stand, earlier: Int) {
  require cool.is_no_warmer_than(warm)
  claim is_no_later(warm.flights().get(earlier), cool.flights().get(earlier))

  flights_so_far_are_no_later(cool, warm, cool.rules.latest_rest)
}

// In any weather between the cool case's and the warm one's, the deadline is between theirs for
// each other's broods.
pub proof fn deadline_is_between(cool: Stand, real: Stand, warm: Stand, today: Int, margin: Int) {
  require cool.is_no_warmer_than(real), real.is_no_warmer_than(warm)
  claim is_no_later(warm.crossed_deadline(cool, today, margin), real.deadline(today, margin))
  claim is_no_later(real.deadline(today, margin), cool.crossed_deadline(warm, today, margin))

  // The real brood is between the cases' broods, and so is the real day of rest.
  warmth_keeps_the_lead(cool, real, today)
  warmth_keeps_the_lead(real, warm, today)
  warmth_delays_rest(cool, real)
  warmth_delays_rest(real, warm)
  warmth_ripens_sooner(real, real.brood(today).number, warm, cool.brood(today).number)
  warmth_ripens_sooner(cool, warm.brood(today).number, real, real.brood(today).number)
}

// Moving two deadlines off the weekend keeps their order.
pub proof fn moving_keeps_the_order(early: Int?, late: Int?, margin: Int, week: Week?) {
  require is_no_later(early, late)
  claim is_no_later(shown(early, margin, week), shown(late, margin, week))
}
