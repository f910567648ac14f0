// Crews work from Monday to Friday. Days are counted from the season's first, and may be before it.
import time
import ./thresholds { Days, Season }

pub type Weekday = Int where 1 <= it <= 7

pub const saturday = 6
pub const sunday = 7

// That's from a Sunday to the Friday before.
pub const max_days_back = 2

pub data Week { season_starts_on: Weekday }

pub spec fn Week.falls_on(self, day: Int) -> Int { (@season_starts_on + day + 6).floor_mod(7) + 1 }

pub fn Week.new(season: Season) -> Week {
  // Its days of the week are the calendar's.
  claim every date: time.Date { result.falls_on(season.day_of(date)) == date.weekday() }

  Week { season_starts_on: season.first_day.weekday() }
}

pub inline fn Week.weekday(self, day: Int) -> Weekday {
  claim result == @falls_on(day)

  (@season_starts_on - 1 + day).floor_mod(7) + 1
}

// Moves a deadline to the nearest weekday that isn't after the day on which its brood is ready.
// With no margin the deadline is that day, and any other margin leaves room for a Monday.
pub inline fn Week.working_day(self, deadline: Int, margin: Days) -> Int {
  weekday = @weekday(deadline)
  if weekday < saturday { return deadline }
  if weekday == saturday { return deadline - 1 }
  if margin == 0 { deadline - 2 } else { deadline + 1 }
}
