part of development

// On the morning of this day, `left` more cold days would start winter rest, which begins no sooner
// than `rest`.
spec fn is_countdown(stand: Stand, day: Int, left: Int, rest: Int) -> Bool {
  rest == min(stand.rest(), day)
    and if rest < day {
      left == 0
    } else {
      0 < left and left == stand.rules.cold_days - stand.cold_spell(day)
    }
}

proof fn countdown_waits_for_cold(stand: Stand, first_cold: Int) {
  require 0 <= first_cold <= stand.rules.latest_rest, stand.rules.cold_days > 0
  require every day in stand.rules.earliest_rest..first_cold { stand.mean(day) >= stand.rules.cold }
  claim is_countdown(stand, first_cold, stand.rules.cold_days, first_cold)

  prove every day in 0..=first_cold { stand.cold_spell(day) == 0 }
}

proof fn countdown_goes_on(
  limits: Limits,
  days: Filled,
  site: Site,
  day: Day,
  left: Countdown,
  rest: Int,
) {
  spec stand = stand_at(limits, days, site)

  require day < limits.latest_rest, is_countdown(stand, day, left, rest)

  spec next =
    count_toward_rest(limits, day, i16((days.means.get(day) else 0) + site.air.units), left)
  claim is_countdown(stand, day + 1, next, if next == 0 { rest } else { day + 1 })

  prove if day < stand.rest() { stand.cold_spell(day + 1) < limits.cold_days }
}

// One of the `Lanes`.
spec data Lane {
  air: Shift,
  bark: BarkShift,
  rest: Int,
  stage: StageCode,
  warmth: Warmth,
  grown_on: Int,
  flown_on: Int,
}

spec fn Lanes.lane(self, k: Int) -> Lane {
  require 0 <= k < lanes

  Lane {
    air: @air[k],
    bark: @bark[k],
    rest: @rest[k],
    stage: @stage[k],
    warmth: @warmth[k],
    grown_on: @grown_on[k],
    flown_on: @flown_on[k],
  }
}

spec fn Lane.has(self, warmth: Int, grown_on: Int, flown_on: Int) -> Bool {
  @warmth == warmth and @grown_on == grown_on and @flown_on == flown_on
}

// What the quick step relies on.
spec fn Lane.is_sound(self, limits: Limits) -> Bool {
  is_overwintered = @stage == young_adult and @warmth < limits.brood_end
  @warmth <= limits.brood_end
    and (not limits.has_long_stages() or @stage == stage_with(limits, @warmth) or is_overwintered)
}

spec fn Lanes.are_sound(self, limits: Limits) -> Bool {
  every k in 0..lanes { @lane(k).is_sound(limits) }
}

spec fn Lane.next(self, limits: Limits, days: Filled, day: Int) -> Lane {
  (mean, high) = (days.means.get(day) else 0, days.highs.get(day) else 0)
  (stage, warmth) =
    develop(limits, @stage, @warmth, i16(mean + @bark), i16(high + @air), day >= @rest)
  Lane {
    ..self,
    stage,
    warmth,
    grown_on: if @stage == ready { @grown_on } else { day },
    flown_on: if @stage == ready and stage == egg { day } else { @flown_on },
  }
}

// The lane after a batch of days.
spec fn Lane.after(self, limits: Limits, days: Filled, from: Int, to: Int) -> Lane {
  opaque

  decreases to - from
  claim result.air == @air, result.bark == @bark, result.rest == @rest
  claim if to <= from { result == Lane { ..self, flown_on: no_day } }

  if to <= from { return Lane { ..self, flown_on: no_day } }
  @after(limits, days, from, to - 1).next(limits, days, to - 1)
}

proof fn after_one_more(limits: Limits, days: Filled, lane: Lane, from: Int, day: Int) {
  require from <= day
  claim lane.after(limits, days, from, day + 1)
    == lane.after(limits, days, from, day).next(limits, days, day)

  unfold lane.after(limits, days, from, day + 1)
}

// So the quick step only has to work out the stage once, at the end of a batch of any length.
proof fn warmth_gives_the_last_stage(limits: Limits, days: Filled, lane: Lane, from: Int, to: Int) {
  require lane.is_sound(limits), to <= no_day
  decreases to - from

  spec last = lane.after(limits, days, from, to)
  claim last.is_sound(limits)
  claim if limits.has_long_stages() {
    last.stage == max(
      stage_with(limits, last.warmth),
      if last.flown_on == no_day { lane.stage } else { egg },
    )
  }

  if from < to {
    warmth_gives_the_last_stage(limits, days, lane, from, to - 1)
    after_one_more(limits, days, lane, from, to - 1)
  }
}

proof fn quick_step_is_the_same(limits: Limits, days: Filled, lane: Lane, from: Int, day: Int) {
  require limits.has_long_stages(), lane.is_sound(limits)
  require 0 <= from <= day < days.means.size <= no_day, days.means.size == days.highs.size

  spec now = lane.after(limits, days, from, day)
  spec was_ready = now.warmth == limits.brood_end
  spec may_fly = days.highs[day] + lane.air >= limits.flight and day < lane.rest
  claim lane.after(limits, days, from, day + 1).has(
    warm_up(limits, now.warmth, i16(days.means[day] + lane.bark), may_fly),
    if was_ready { now.grown_on } else { day },
    if was_ready and may_fly { day } else { now.flown_on },
  )

  warmth_gives_the_last_stage(limits, days, lane, from, day)
  after_one_more(limits, days, lane, from, day)
}
