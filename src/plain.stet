// The plain version of the model: one stand, one day at a time, with dates and degrees as they are
// written. It shares no code with the vector version, and has to stay that way. Only tests run it.
import time
import ./calendar { Stage }
import ./model { Rules, Stand }
import ./thresholds { Thresholds }
import ./units { Site, Temperatures, Tenths }

pub data Diary {
  entries: List<(Int, Stage)>,  // Each day on which a stage begins. An egg means a flight.
  rest: Int?,
}

pub fn follow(rules: Thresholds, weather: [Temperatures], site: Site) -> Diary {
  spec stand = Stand {
    rules: Rules.of(rules),
    means: weather.map(day => day.mean.units),
    highs: weather.map(day => day.max.units),
    air: site.air.units,
    sun: site.sun.units,
  }

  // It gives the model's dates.
  claim result.rest is some(rest) and rest == stand.rest()
  claim result.entries == stand.steps_before(rules.season.size())

  needs = rules.growth.degree_days
  winter = rules.winter_rest
  var diary = Diary { entries: [], rest: none }, cold_days = 0
  var stage = Stage.young_adult, needed: Tenths = rules.flight.spring_degree_days
  prove 0 <= stand.rules.earliest_rest <= stand.rules.latest_rest < rules.season.size()
  for day, date in rules.season.first_day.through(rules.season.last_day) {
    invariant stage == stand.brood(day).stage and needed.units == stand.brood(day).needed
    invariant cold_days == stand.cold_spell(day)
    invariant if diary.rest is some(rest) {
      rest == stand.rest() and rest < day
    } else {
      day <= stand.rest()
    }

    invariant diary.entries == stand.steps_before(day)

    proof time.epoch_day_is_monotonic(date, winter.earliest)
    proof time.epoch_day_is_monotonic(date, winter.latest)
    proof time.epoch_day_is_monotonic(winter.latest, date)
    prove rules.season.day_of(date) == day
    prove (date >= winter.earliest) == (day >= stand.rules.earliest_rest)
    prove (date == winter.latest) == (day == stand.rules.latest_rest)
    mean = weather[day].mean + site.air
    is_cold = date >= winter.earliest and mean < winter.temperature
    cold_days = if is_cold { cold_days + 1 } else { 0 }
    if diary.rest is none and (cold_days == winter.cold_days or date == winter.latest) {
      diary.rest = day
    }

    prove (diary.rest is none) == (day < stand.rest())
    spec next = stand.brood(day + 1).stage
    prove stand.steps_before(day + 1)
      == if next == stage { diary.entries } else { diary.entries + [(day, next)] }
    if stage is :ready {
      if diary.rest is none and weather[day].max + site.air >= rules.flight.temperature {
        (stage, needed) = (:egg, needs.egg)
        diary.entries.push((day, stage))
      }

      prove stage == next
      continue
    }

    bark = mean + site.sun
    if bark > rules.growth.ceiling {
      needed -= rules.growth.ceiling - rules.growth.base
    } else if bark > rules.growth.base {
      needed -= bark - rules.growth.base
    }

    // Warmth that's left over counts toward the next stage.
    if needed <= 0 {
      match stage {
        :egg => (stage, needed) = (:larva, needed + needs.larva)
        :larva => (stage, needed) = (:pupa, needed + needs.pupa)
        :pupa => (stage, needed) = (:young_adult, needed + needs.young_adult)
        :young_adult | :ready => stage = :ready
      }

      diary.entries.push((day, stage))
    }
  }

  diary
}
