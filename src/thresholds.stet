// The monitoring team's own numbers, from thresholds.json. None has a default, since they differ
// by species and region.
import json { Json }
import time
import ./units { Celsius, SunWarming, Tenths, max_season_days }

// Warmth is counted in tenths of a degree-day in 16-bit lanes, which this leaves room for.
pub const max_degree_days = 3000

pub type DegreeDays = Tenths where 0.1 <= it <= max_degree_days
pub type Days = Int where 0 <= it <= max_season_days
pub type DayCount = Int where 1 <= it <= max_season_days

pub data Thresholds {
  season: Season,
  flight: Flight,
  growth: Growth,
  winter_rest: WinterRest,
  terrain: Terrain,
  traps: Traps,
  longest_gap_days: Days,     // A longer gap in the weather is filled from the normals.
  removal_margin_days: Days,  // How long before a brood is ready its trees should be out.
}
  where season.has(winter_rest.earliest) and season.has(winter_rest.latest),
    "winter rest has to begin within the season"

// A deadline can be up to a year before the season, and still has to be a date.
pub type FirstDay = time.Date where it.year > 0, "there's no year 0"

pub data Season { first_day: FirstDay, last_day: time.Date }
  where 0 <= last_day.day_number() - first_day.day_number() < max_season_days,
    "a season has to last from 1 to 366 days"

pub data Flight {
  temperature: Celsius,            // Beetles fly only if the day's maximum reaches this.
  spring_degree_days: DegreeDays,  // What the overwintered beetles need before their flight.
}

pub data Growth {
  base: Celsius,     // Nothing grows at or below this daily mean.
  ceiling: Celsius,  // Growth gets no faster above this one.
  degree_days: StageNeeds,
} where base < ceiling, "the ceiling has to be above the base"

pub data StageNeeds {
  egg: DegreeDays,
  larva: DegreeDays,
  pupa: DegreeDays,
  young_adult: DegreeDays,
}
  where egg + larva + pupa + young_adult <= max_degree_days,
    "the stages can need at most 3000 degree-days in all"

// Rest begins on `latest`, or sooner if there are `cold_days` days in a row, from `earliest` on,
// whose mean is below `temperature`.
pub data WinterRest {
  earliest: time.Date,
  latest: time.Date,
  temperature: Celsius,
  cold_days: DayCount,
} where earliest <= latest, "earliest can't be after latest"

pub type LapseRate = Decimal(2) where -2 <= it <= 2

pub data Terrain {
  cooling_per_100_m: LapseRate,
  exposures: Map<Text, SunWarming>,  // The team's own classes, such as "south" or "shaded".
}

pub type Beetles = u32 where it > 0

pub data Traps {
  swarm_per_week: Beetles,  // A trap that catches at this rate has seen a swarm.
  flight_days: DayCount,    // How long a flight goes on, counting its predicted date.
}

Thresholds is Json

// Unknown names are refused, so that a misspelled threshold is noticed.
pub fn read(text: Str) -> Thresholds { json.decode_strict<Thresholds>(text) }

pub fn Season.size(self) -> DayCount { @day_of(@last_day) + 1 }
pub fn Season.has(self, date: time.Date) -> Bool { @first_day <= date <= @last_day }

// Returns how many days the date is after the season's first, which is negative for an earlier one.
pub fn Season.day_of(self, date: time.Date) -> Int { date.day_number() - @first_day.day_number() }

pub fn Season.date_of(self, day: Int) -> time.Date {
  time.Date.from_day_number(@first_day.day_number() + day)
}

// A deadline that's moved off a weekend can be just before the year 0, where there's no Date.
pub fn Season.date_text(self, day: Int) -> Text {
  days_short = @day_of(time.Date { year: 0, month: 1, day: 1 }) - day
  if days_short > 0 { "-0001-12-{32 - days_short}" } else { "{@date_of(day)}" }
}
