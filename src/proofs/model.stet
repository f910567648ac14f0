part of model

proof fn cold_spell_counts(stand: Stand, last: Int, count: Int) {
  require stand.rules.earliest_rest >= 0, count >= 0
  decreases count
  claim ends_cold_days(stand, last, count) == (stand.cold_spell(last + 1) >= count)

  if count > 0 { cold_spell_counts(stand, last - 1, count - 1) }
}

proof fn active_until_a_cold_spell(stand: Stand, days: Int) {
  require 0 <= days <= stand.rules.latest_rest

  spec end = stand.active_days(days)
  claim end == days or stand.cold_spell(end + 1) >= stand.rules.cold_days
  claim every day in 0..end { stand.cold_spell(day + 1) < stand.rules.cold_days }

  if days > 0 { active_until_a_cold_spell(stand, days - 1) }
}

pub proof fn matures_once(stand: Stand, number: Int, day: Int) {
  require stand.matures(number, day)
  claim stand.ready_day(number) == if day < stand.rest() { some(day) } else { none }

  if stand.ready_day(number) is some(other) and other != day {
    steps_are_in_order(stand, min(day, other) + 1, max(day, other))
  }
}

pub proof fn matures_later(stand: Stand, today: Int) {
  require stand.brood(today).stage is not :ready
  claim if stand.ready_day(stand.brood(today).number) is some(day) { day >= today }

  if stand.ready_day(stand.brood(today).number) is some(day) and day < today {
    steps_are_in_order(stand, day + 1, today)
  }
}

proof fn has_matured(stand: Stand, number: Int, today: Int) {
  require 0 <= number, today <= stand.rest()
  require stand.brood(today).step() >= number * stage_count + Int(Stage.ready)
  claim stand.ready_day(number) is some(day) and day < today

  if stand.matures(number, today - 1) {
    matures_once(stand, number, today - 1)
  } else if today > 0 {
    has_matured(stand, number, today - 1)
  }
}

pub proof fn flights_end_at_rest(stand: Stand, until: Int) {
  require until >= stand.rest()
  claim stand.flights_before(until) == stand.flights_before(stand.rest())

  if until > stand.rest() { flights_end_at_rest(stand, until - 1) }
}

pub proof fn earlier_steps(stand: Stand, today: Int, until: Int) {
  require today <= until
  decreases until - today
  claim stand.steps_before(until).filter(step => step.0 < today) == stand.steps_before(today)
  claim (stand.steps_before(today).last()?.1 else :young_adult) == stand.brood(today).stage

  steps_so_far(stand, today)
  filter_all(stand.steps_before(today), step => step.0 < today)
  if until > today { earlier_steps(stand, today, until - 1) }
}

proof fn steps_so_far(stand: Stand, until: Int) {
  spec (steps, brood) = (stand.steps_before(until), stand.brood(until))
  spec matured = steps.filter(step => step.1 is :ready)
  claim every step in steps { step.0 < until }
  claim (steps.last()?.1 else :young_adult) == brood.stage
  claim matured.size == brood.number + Int(brood.stage is :ready)
  claim every number, step in matured { stand.matures(number, step.0) }

  if until > 0 { steps_so_far(stand, until - 1) }
}

pub proof fn ready_day_is_a_step(stand: Stand, number: Int, until: Int) {
  require number >= 0, until >= stand.rest()

  spec ready = stand.steps_before(until).filter(step => step.1 is :ready).get(number)
  claim stand.ready_day(number)
    == if ready is some((day, _)) and day < stand.rest() { some(day) } else { none }

  steps_so_far(stand, until)
  if ready is some((day, _)) {
    matures_once(stand, number, day)
  } else if stand.ready_day(number) is some(day) {
    steps_are_in_order(stand, day + 1, until)
  }
}

pub proof fn ready_day_is_settled(stand: Stand, other: Stand, known: Int, number: Int) {
  require stand.starts_like(other, known), (stand.ready_day(number) else stand.rest()) < known
  claim stand.ready_day(number) == other.ready_day(number)

  if (stand.ready_day(number) else other.ready_day(number)) is some(day) {
    past_is_settled(stand, other, known, day)
    matures_once(other, number, day)
  }
}

proof fn later_flights_follow(stand: Stand, today: Int, until: Int) {
  require today <= until
  decreases until - today

  spec (past, all) = (stand.flights_before(today), stand.flights_before(until))
  claim past.is_prefix_of(all), today < stand.rest() or past == all
  claim every later in past.size..all.size { all[later] >= today }

  if today < until { later_flights_follow(stand, today, until - 1) }
}

proof fn warmth_shortens_cold_spells(cool: Stand, warm: Stand, day: Int) {
  require cool.is_no_warmer_than(warm)
  claim warm.cold_spell(day) <= cool.cold_spell(day)

  if day > 0 { warmth_shortens_cold_spells(cool, warm, day - 1) }
}

proof fn warmth_delays_rest(cool: Stand, warm: Stand) {
  require cool.is_no_warmer_than(warm)
  claim cool.rest() <= warm.rest()

  warmth_shortens_cold_spells(cool, warm, warm.rest() + 1)
}

// The warmth that it still needs, for this stage and the later ones.
spec fn Brood.lacks(self, rules: Rules) -> Int {
  match @stage {
    :egg => @needed + rules.larva + rules.pupa + rules.young_adult
    :larva => @needed + rules.pupa + rules.young_adult
    :pupa => @needed + rules.young_adult
    :young_adult | :ready => @needed
  }
}

spec fn Brood.is_no_further_than(self, other: Brood, rules: Rules) -> Bool {
  @step() <= other.step()
    and (@number < other.number or other.stage is :ready or @lacks(rules) >= other.lacks(rules))
}

// A brood that has begun is at least as far along as one that's just been laid.
proof fn warmth_is_never_lost(stand: Stand, day: Int) {
  spec brood = stand.brood(day)
  spec laid = Brood { number: brood.number, stage: :egg, needed: stand.rules.egg }
  claim brood.number == 0 or laid.is_no_further_than(brood, stand.rules)

  if day > 0 { warmth_is_never_lost(stand, day - 1) }
}

proof fn warmth_keeps_the_lead(cool: Stand, warm: Stand, day: Int) {
  require cool.is_no_warmer_than(warm)
  claim cool.brood(day).is_no_further_than(warm.brood(day), cool.rules)

  if day > 0 {
    warmth_keeps_the_lead(cool, warm, day - 1)
    warmth_delays_rest(cool, warm)
    warmth_is_never_lost(warm, day)
  }
}

proof fn flights_so_far_are_no_later(cool: Stand, warm: Stand, until: Int) {
  require cool.is_no_warmer_than(warm)
  claim every earlier, day in cool.flights_before(until) {
    warm.flights_before(until).get(earlier) is some(sooner) and sooner <= day
  }

  warmth_keeps_the_lead(cool, warm, until)
  if until > 0 { flights_so_far_are_no_later(cool, warm, until - 1) }
}

// In warmer weather, the same brood or an earlier one is ready no later.
proof fn warmth_ripens_sooner(cool: Stand, number: Int, warm: Stand, earlier: Int) {
  require cool.is_no_warmer_than(warm), 0 <= earlier <= number
  claim is_no_later(warm.ready_day(earlier), cool.ready_day(number))

  if cool.ready_day(number) is some(day) {
    warmth_keeps_the_lead(cool, warm, day + 1)
    warmth_delays_rest(cool, warm)
    has_matured(warm, earlier, day + 1)
  }
}
