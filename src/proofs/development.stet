part of development

// On the morning of this day, `left` more cold days would start winter rest, which begins no sooner
// than `rest`.
spec fn is_countdown(stand: Stand, day: Int, left: Int, rest: Int) -> Bool {
  rest == min(stand.rest(), day)
    and if rest < day {
      left == 0
    } else {
      0 < left and left == stand.rules.cold_days - stand.cold_spell(day)
    }
}

proof fn countdown_goes_on(
  limits: Limits,
  days: Filled,
  site: Site,
  day: Day,
  left: Countdown,
  rest: Int,
) {
  spec stand = stand_at(limits, days, site)

  require day < limits.latest_rest, is_countdown(stand, day, left, rest)

  spec next =
    count_toward_rest(limits, day, i16((days.means.get(day) else 0) + site.air.units), left)
  claim is_countdown(stand, day + 1, next, if next == 0 { rest } else { day + 1 })
}

// One of the `Lanes`.
spec data Lane {
  air: Shift,
  bark: BarkShift,
  rest: Int,
  stage: StageCode,
  warmth: Warmth,
  grown_on: Int,
  flown_on: Int,
}

spec fn Lanes.lane(self, k: Int) -> Lane {
  require 0 <= k < lanes

  Lane {
    air: @air[k],
    bark: @bark[k],
    rest: @rest[k],
    stage: @stage[k],
    warmth: @warmth[k],
    grown_on: @grown_on[k],
    flown_on: @flown_on[k],
  }
}

spec fn Lane.has(self, warmth: Int, grown_on: Int, flown_on: Int) -> Bool {
  @warmth == warmth and @grown_on == grown_on and @flown_on == flown_on
}

// What the quick step relies on.
spec fn Lane.is_sound(self, limits: Limits) -> Bool {
  is_overwintered = @stage == young_adult and @warmth < limits.brood_end
  @warmth <= limits.brood_end
    and (not limits.has_long_stages() or @stage == stage_with(limits, @warmth) or is_overwintered)
}

spec fn Lanes.are_sound(self, limits: Limits) -> Bool {
  every k in 0..lanes { @lane(k).is_sound(limits) }
}

spec fn Lane.next(self, limits: Limits, days: Filled, day: Int) -> Lane {
  (mean, high) = (days.means.get(day) else 0, days.highs.get(day) else 0)
  (stage, warmth) =
    develop(limits, @stage, @warmth, i16(mean + @bark), i16(high + @air), day >= @rest)
  Lane {
    ..self,
    stage,
    warmth,
    grown_on: if @stage == ready { @grown_on } else { day },
    flown_on: if @stage == ready and stage == egg { day } else { @flown_on },
  }
}

// The lane after a batch of days.
spec fn Lane.after(self, limits: Limits, days: Filled, from: Int, to: Int) -> Lane {
  opaque

  decreases to - from
  claim result.air == @air, result.bark == @bark, result.rest == @rest
  claim if to <= from { result == Lane { ..self, flown_on: no_day } }

  if to <= from { return Lane { ..self, flown_on: no_day } }
  @after(limits, days, from, to - 1).next(limits, days, to - 1)
}

// So the quick step only has to work out the stage once, at the end of a batch of any length.
proof fn warmth_gives_the_last_stage(limits: Limits, days: Filled, lane: Lane, from: Int, to: Int) {
  require lane.is_sound(limits), to <= no_day
  decreases to - from

  spec last = lane.after(limits, days, from, to)
  claim last.is_sound(limits)
  claim if limits.has_long_stages() {
    last.stage == max(
      stage_with(limits, last.warmth),
      if last.flown_on == no_day { lane.stage } else { egg },
    )
  }

  if from < to {
    warmth_gives_the_last_stage(limits, days, lane, from, to - 1)
  }
}

proof fn quick_step_is_the_same(limits: Limits, days: Filled, lane: Lane, from: Int, day: Int) {
  require limits.has_long_stages(), lane.is_sound(limits)
  require 0 <= from <= day < days.means.size <= no_day, days.means.size == days.highs.size

  spec now = lane.after(limits, days, from, day)
  spec was_ready = now.warmth == limits.brood_end
  spec may_fly = days.highs[day] + lane.air >= limits.flight and day < lane.rest
  claim lane.after(limits, days, from, day + 1).has(
    warm_up(limits, now.warmth, i16(days.means[day] + lane.bark), may_fly),
    if was_ready { now.grown_on } else { day },
    if was_ready and may_fly { day } else { now.flown_on },
  )

  warmth_gives_the_last_stage(limits, days, lane, from, day)
}

// The lane has the model's brood on the morning of this day.
spec fn Lane.follows(self, limits: Limits, stand: Stand, day: Int) -> Bool {
  brood = stand.brood(day)
  stage_end = match brood.stage {
    :egg => limits.egg_end
    :larva => limits.larva_end
    :pupa => limits.pupa_end
    :young_adult | :ready => limits.brood_end
  }

  @air == stand.air
    and @bark == stand.air + stand.sun
    and @stage == Int(brood.stage)
    and @warmth == min(stage_end - brood.needed, limits.brood_end)
    and (@stage != ready or brood.needed <= 0 and stand.matures(brood.number, @grown_on))
}

spec fn Lanes.follow(self, limits: Limits, days: Filled, sites: [Site], day: Int) -> Bool {
  sites.size <= lanes and every k, site in sites {
    stand = stand_at(limits, days, site)
    @rest[k] == stand.rest() and @lane(k).follows(limits, stand, day)
  }
}

proof fn day_follows_the_model(limits: Limits, days: Filled, site: Site, lane: Lane, day: Int) {
  spec stand = stand_at(limits, days, site)

  require day >= 0,
    lane.follows(limits, stand, day),
    lane.rest == stand.rest() or lane.stage != ready

  spec next = lane.next(limits, days, day)
  claim next.follows(limits, stand, day + 1)
  claim next.flown_on == if stand.flies(day) { day } else { lane.flown_on }
}

// Since its flight, a brood has had at most one stage and the most warmth on each day.
proof fn growth_is_limited(limits: Limits, days: Filled, lane: Lane, from: Int, to: Int) {
  require to <= no_day
  decreases to - from

  spec last = lane.after(limits, days, from, to)
  spec age = to - 1 - last.flown_on
  claim if last.flown_on != no_day {
    last.flown_on >= from
      and last.stage <= age
      and last.warmth <= age * (limits.ceiling - limits.base)
  }

  if from < to { growth_is_limited(limits, days, lane, from, to - 1) }
}

proof fn no_brood_is_ready_again(limits: Limits, days: Filled, lane: Lane, from: Int, to: Int) {
  require to <= no_day, to - from < limits.shortest_cycle()

  spec last = lane.after(limits, days, from, to)
  claim last.flown_on == no_day or last.stage < ready or last.warmth < limits.brood_end

  growth_is_limited(limits, days, lane, from, to)
}

// A batch has at most one of the model's flights, and that's the one that the lane keeps.
proof fn batch_loses_no_flight(
  limits: Limits,
  days: Filled,
  site: Site,
  lane: Lane,
  from: Int,
  to: Int,
) {
  spec stand = stand_at(limits, days, site)

  require 0 <= from <= to <= no_day, to - from <= limits.shortest_cycle()
  require lane.follows(limits, stand, from), lane.rest == stand.rest()
  decreases to - from

  spec last = lane.after(limits, days, from, to)
  claim last.follows(limits, stand, to)
  claim has_one_flight(stand, from, to, last.flown_on)

  if from < to {
    before = lane.after(limits, days, from, to - 1)
    batch_loses_no_flight(limits, days, site, lane, from, to - 1)
    no_brood_is_ready_again(limits, days, lane, from, to - 1)
    day_follows_the_model(limits, days, site, before, to - 1)
  }
}

// The only flight in `from..to` is on this day, or there's none and it's `no_day`.
spec fn has_one_flight(stand: Stand, from: Int, to: Int, day: Int) -> Bool {
  earlier = stand.flights_before(from)
  stand.flights_before(to) == if day == no_day { earlier } else { earlier + [day] }
}

proof fn batch_follows_the_model(
  limits: Limits,
  days: Filled,
  sites: [Site],
  before: Lanes,
  after: Lanes,
  from: Int,
  to: Int,
) {
  require 0 <= from <= to <= no_day, to - from <= limits.shortest_cycle()
  require before.follow(limits, days, sites, from)
  require every k in 0..lanes {
    after.lane(k) == before.lane(k).after(limits, days, from, to)
  }

  claim after.follow(limits, days, sites, to)
  claim every k, site in sites {
    has_one_flight(stand_at(limits, days, site), from, to, after.flown_on[k])
  }

  prove every k, site in sites {
    stand = stand_at(limits, days, site)
    after.rest[k] == stand.rest()
      and after.lane(k).follows(limits, stand, to)
      and has_one_flight(stand, from, to, after.flown_on[k])
  } by {
    batch_loses_no_flight(limits, days, site, before.lane(k), from, to)
  }
}

proof fn lanes_wait_for_warmth(
  limits: Limits,
  days: Filled,
  sites: [Site],
  state: Lanes,
  until: Int,
) {
  require state.follow(limits, days, sites, 0), until <= days.means.size
  require every k in 0..lanes {
    every day in 0..until { days.means[day] + state.bark[k] <= limits.base }
  }

  claim state.follow(limits, days, sites, until)
  claim every site in sites {
    stand_at(limits, days, site).brood(until) == stand_at(limits, days, site).brood(0)
  }
}

// The lane can't fly, and has followed this brood until it matured, or else up to this day.
spec fn Lane.waits(self, limits: Limits, stand: Stand, brood: Int, day: Int) -> Bool {
  @rest == 0
    and if @stage == ready {
      stand.matures(brood, @grown_on)
    } else {
      @follows(limits, stand, day) and stand.brood(day).number == brood
    }
}

spec fn Lanes.wait(
  self,
  limits: Limits,
  days: Filled,
  sites: [Site],
  broods: [i16; lanes],
  day: Int,
) -> Bool {
  sites.size <= lanes and every k, site in sites {
    @lane(k).waits(limits, stand_at(limits, days, site), broods[k], day)
  }
}

spec fn Lane.has_ready_day(self, stand: Stand, brood: Int) -> Bool {
  stand.ready_day(brood)
    == if @stage == ready and @grown_on < stand.rest() { some(@grown_on) } else { none }
}

proof fn lane_goes_on_waiting(
  limits: Limits,
  days: Filled,
  site: Site,
  brood: Int,
  lane: Lane,
  from: Int,
  to: Int,
) {
  spec stand = stand_at(limits, days, site)

  require 0 <= from <= to, lane.waits(limits, stand, brood, from)
  decreases to - from

  claim lane.after(limits, days, from, to).waits(limits, stand, brood, to)

  if from < to {
    lane_goes_on_waiting(limits, days, site, brood, lane, from, to - 1)
  }
}

proof fn lanes_go_on_waiting(
  limits: Limits,
  days: Filled,
  sites: [Site],
  broods: [i16; lanes],
  before: Lanes,
  after: Lanes,
  from: Int,
  to: Int,
) {
  require 0 <= from <= to, before.wait(limits, days, sites, broods, from)
  require every k in 0..lanes {
    after.lane(k) == before.lane(k).after(limits, days, from, to)
  }

  claim after.wait(limits, days, sites, broods, to)

  prove every k, site in sites {
    after.lane(k).waits(limits, stand_at(limits, days, site), broods[k], to)
  } by {
    lane_goes_on_waiting(limits, days, site, broods[k], before.lane(k), from, to)
  }
}

proof fn lanes_have_waited_enough(
  limits: Limits,
  days: Filled,
  sites: [Site],
  broods: [i16; lanes],
  state: Lanes,
  day: Int,
) {
  require state.wait(limits, days, sites, broods, day)
  require day >= limits.latest_rest or every k in 0..lanes { state.stage[k] == ready }
  claim every k, site in sites {
    state.lane(k).has_ready_day(stand_at(limits, days, site), broods[k])
  } by {
    stand = stand_at(limits, days, site)
    if state.stage[k] == ready {
      model.matures_once(stand, broods[k], state.grown_on[k])
    } else {
      model.matures_later(stand, day)
    }
  }
}

spec fn Lane.kept_in(self, brood: Int, wanted: Int) -> Lane {
  if brood == wanted { Lane { ..self, rest: 0 } } else { self }
}

// The lane follows the model until it has the brood that's wanted, and then waits with that.
spec fn Lane.seeks(self, limits: Limits, stand: Stand, brood: Int, wanted: Int, day: Int) -> Bool {
  if brood == wanted {
    return @kept_in(brood, wanted).waits(limits, stand, wanted, day)
  }

  brood < wanted
    and brood == stand.brood(day).number
    and @rest == stand.rest()
    and @follows(limits, stand, day)
}

spec fn Lanes.seek(
  self,
  limits: Limits,
  days: Filled,
  sites: [Site],
  broods: [i16; lanes],
  wanted: [i16; lanes],
  day: Int,
) -> Bool {
  sites.size <= lanes and every k, site in sites {
    @lane(k).seeks(limits, stand_at(limits, days, site), broods[k], wanted[k], day)
  }
}

proof fn lane_goes_on_seeking(
  limits: Limits,
  days: Filled,
  site: Site,
  lane: Lane,
  brood: i16,
  wanted: i16,
  from: Int,
  to: Int,
) {
  spec stand = stand_at(limits, days, site)

  require 0 <= from <= to <= no_day, to - from <= limits.shortest_cycle()
  require lane.seeks(limits, stand, brood, wanted, from)

  spec last = lane.kept_in(brood, wanted).after(limits, days, from, to)
  claim last.seeks(limits, stand, Int(brood) + Int(last.flown_on != no_day), wanted, to)

  // A batch has one flight at most, so a lane can't pass the brood that's wanted.
  if brood == wanted {
    lane_goes_on_waiting(limits, days, site, wanted, lane.kept_in(brood, wanted), from, to)
  } else {
    batch_loses_no_flight(limits, days, site, lane, from, to)
  }
}

spec fn Lane.found(self, rest: Int, brood: Int, wanted: Int) -> Int? {
  if brood == wanted and @stage == ready and @grown_on < rest { some(@grown_on) } else { none }
}

proof fn lane_has_sought_enough(
  limits: Limits,
  days: Filled,
  site: Site,
  lane: Lane,
  brood: i16,
  wanted: i16,
  day: Int,
) {
  spec stand = stand_at(limits, days, site)

  require day >= limits.latest_rest, lane.seeks(limits, stand, brood, wanted, day)

  claim stand.ready_day(wanted) == lane.found(stand.rest(), brood, wanted)

  if brood == wanted and lane.stage == ready {
    model.matures_once(stand, wanted, lane.grown_on)
  } else if stand.ready_day(wanted) is some(matured) {
    model.steps_are_in_order(stand, matured + 1, day)
  }
}
