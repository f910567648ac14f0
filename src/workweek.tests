import ./samples { date }

fn season_from(first_day: Str) -> Season {
  Season { first_day: date(first_day), last_day: date("2026-12-31") }
}

test "the days of the week are the calendar's, before the season too" {
  season = season_from("2026-05-0{each(1..=7)}")
  for day in -370..370 {
    expect Week(season).weekday(day) == season.date_of(day).weekday()
  }
}

test "only a Saturday or a Sunday moves" {
  week = Week(season_from("2026-05-04"))  // That's a Monday.
  days = [-3, -2, -1, 0, 1, 2, 3, 4, 5, 6, 7]
  expect days.map(day => week.working_day(day, margin: 1)) == [-3, -3, 0, 0, 1, 2, 3, 4, 4, 7, 7]
  expect days.map(day => week.working_day(day, margin: 0)) == [-3, -3, -3, 0, 1, 2, 3, 4, 4, 4, 7]
}
