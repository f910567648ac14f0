// The plain version of the model: one stand, one day at a time, with dates and degrees as they are
// written. It shares no code with the vector version, and has to stay that way.
import ./calendar { Stage }
import ./thresholds { Thresholds }
import ./units { Site, Temperatures, Tenths }

pub data Diary {
  entries: List<(Int, Stage)>,  // Each day on which a stage begins. An egg means a flight.
  rest: Int?,
}

pub fn follow(rules: Thresholds, weather: [Temperatures], site: Site) -> Diary {
  needs = rules.growth.degree_days
  winter = rules.winter_rest
  var diary = Diary { entries: [], rest: none }, cold_days = 0
  var stage = Stage.young_adult, needed: Tenths = rules.flight.spring_degree_days
  for day, date in rules.season.first_day.through(rules.season.last_day) {
    mean = weather[day].mean + site.air
    is_cold = date >= winter.earliest and mean < winter.temperature
    cold_days = if is_cold { cold_days + 1 } else { 0 }
    if diary.rest is none and (cold_days == winter.cold_days or date == winter.latest) {
      diary.rest = day
    }

    if stage is :ready {
      if diary.rest is none and weather[day].max + site.air >= rules.flight.temperature {
        (stage, needed) = (:egg, needs.egg)
        diary.entries.push((day, stage))
      }

      continue
    }

    bark = mean + site.sun
    if bark > rules.growth.ceiling {
      needed -= rules.growth.ceiling - rules.growth.base
    } else if bark > rules.growth.base {
      needed -= bark - rules.growth.base
    }

    // Warmth that's left over counts toward the next stage.
    if needed <= 0 {
      match stage {
        :egg => (stage, needed) = (:larva, needed + needs.larva)
        :larva => (stage, needed) = (:pupa, needed + needs.pupa)
        :pupa => (stage, needed) = (:young_adult, needed + needs.young_adult)
        :young_adult | :ready => stage = :ready
      }

      diary.entries.push((day, stage))
    }
  }

  diary
}
