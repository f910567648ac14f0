// What `--weekdays` must never do. These claims don't use the model's rule for moving a date.
part of reports

// The date that's shown isn't on a weekend. None stays none, and a weekday stays where it is.
spec fn keeps_to_weekdays(season: Season, was: Int?, shown: Int?) -> Bool {
  opaque

  (was is none) == (shown is none) and every date: time.Date {
    day = season.day_of(date)
    if date.weekday() > 5 { shown != day } else { was != day or shown == day }
  }
}

proof fn model_keeps_to_weekdays(season: Season, deadline: Int?, margin: Int) {
  claim keeps_to_weekdays(season, deadline, model.shown(deadline, margin, Week(season)))
}

// No deadline is on a weekend, no other moves, and the brood and stage stay as they are.
pub proof fn deadlines_keep_to_weekdays(
  season: Season,
  limits: Limits,
  days: Filled,
  sites: [Site],
  rank: Size,
  today: Int,
  margin: thresholds.Days,
) {
  require rank < sites.size

  claim if visits_at(limits, days, sites, today, margin, none) returns unmoved
      and visits_at(limits, days, sites, today, margin, Week(season)) returns moved {
    keeps_to_weekdays(season, unmoved[rank].deadline(margin), moved[rank].deadline(margin))
      and moved[rank].step.value() == unmoved[rank].step.value()
  }
}

// The same goes for all three dates of a row with a spread.
pub proof fn ranges_keep_to_weekdays(
  season: Season,
  limits: Limits,
  cases: Cases,
  sites: [Site],
  rank: Size,
  today: Int,
  margin: thresholds.Days,
) {
  require rank < sites.size

  claim if visit_ranges_at(limits, cases, sites, today, margin, none) returns unmoved
      and visit_ranges_at(limits, cases, sites, today, margin, Week(season)) returns moved {
    (before, after) = (unmoved[rank], moved[rank])
    keeps_to_weekdays(season, before.visit.deadline(margin), after.visit.deadline(margin))
      and keeps_to_weekdays(
        season,
        deadline_at(before.earliest.value(), margin),
        deadline_at(after.earliest.value(), margin),
      )
      and keeps_to_weekdays(
        season,
        deadline_at(before.latest.value(), margin),
        deadline_at(after.latest.value(), margin),
      )
  }

  // All three dates are moved by the same rule.
  Trio { expected, warm, cool } = trio_at(limits, cases, sites[rank])
  model_keeps_to_weekdays(season, expected.deadline(today, margin), margin)
  model_keeps_to_weekdays(season, warm.crossed_deadline(cool, today, margin), margin)
  model_keeps_to_weekdays(season, cool.crossed_deadline(warm, today, margin), margin)
}

// A stand's stage and deadline have the marks that they have without the option.
pub proof fn weekdays_change_no_mark(
  limits: Limits,
  days: Filled,
  sites: [Site],
  rank: Size,
  today: Int,
  margin: thresholds.Days,
  week: Week,
) {
  require rank < sites.size

  claim if visits_at(limits, days, sites, today, margin, none) returns unmoved
      and visits_at(limits, days, sites, today, margin, week) returns moved {
    moved[rank].step == unmoved[rank].step
      and moved[rank].turn.is_marked() == unmoved[rank].turn.is_marked()
  }
}

// Nor does a row with a spread get any other mark.
pub proof fn weekdays_change_no_range_mark(
  limits: Limits,
  cases: Cases,
  sites: [Site],
  rank: Size,
  today: Int,
  margin: thresholds.Days,
  week: Week,
) {
  require rank < sites.size

  claim if visit_ranges_at(limits, cases, sites, today, margin, none) returns unmoved
      and visit_ranges_at(limits, cases, sites, today, margin, week) returns moved {
    (before, after) = (unmoved[rank], moved[rank])
    after.visit.step == before.visit.step
      and after.visit.turn.is_marked() == before.visit.turn.is_marked()
      and after.earliest.is_marked() == before.earliest.is_marked()
      and after.latest.is_marked() == before.latest.is_marked()
  }
}
