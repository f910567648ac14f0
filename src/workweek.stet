// Crews work from Monday to Friday. Days are counted from the season's first, and may be before it.
import time
import ./thresholds { Season }

pub type Weekday = Int where 1 <= it <= 7

pub const saturday = 6
pub const sunday = 7

// That's from a Sunday to the Friday before.
pub const max_days_back = 2

pub data Week { season_starts_on: Weekday }

pub spec fn Week.falls_on(self, day: Int) -> Int { (@season_starts_on + day + 6).floor_mod(7) + 1 }

pub fn Week.new(season: Season) -> Week {
  // Its days of the week are the calendar's.
  claim every date: time.Date { result.falls_on(season.day_of(date)) == date.weekday() }

  Week { season_starts_on: season.first_day.weekday() }
}

pub inline fn Week.weekday(self, day: Int) -> Weekday {
  claim result == @falls_on(day)

  (@season_starts_on - 1 + day).floor_mod(7) + 1
}

// Returns the nearest weekday, except that a Sunday goes back to Friday if Monday is too late.
pub inline fn Week.working_day(self, day: Int, is_monday_too_late: Bool) -> Int {
  weekday = @weekday(day)
  if weekday < saturday { return day }
  if weekday == saturday { return day - 1 }
  if is_monday_too_late { day - 2 } else { day + 1 }
}
