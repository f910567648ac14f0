// Reads weather.csv, and fills in the days that it lacks.
import csv
import time
import ./normals { Normals }
import ./rows { Name, Names, Refusal }
import ./thresholds { Days, Thresholds }
import ./units { Celsius, Temperatures, along_line }

data WeatherRow {
  station: Name,
  date: time.Date,
  mean: Celsius?,
  max: Celsius?,
  estimated: Bool?,  // For a forecast, or a day that the team has filled in itself.
}

WeatherRow is csv.Csv

data Reading { mean: Celsius? = none, max: Celsius? = none, is_estimate: Bool = false }

// One station's readings. Those outside the season only serve as the ends of a gap.
pub type Record { by_day_number: Map<Int, Reading> }

// Returns a record for each station.
pub fn read(text: Str, stations: Names) -> List<Record> {
  var records = List.filled(stations.all.size, Record { by_day_number: Map() })
  rows.read<WeatherRow>(text, optional_columns: ["estimated"], handle: row => {
    edit readings = records[stations.number_of(row.station)].by_day_number
    if row.mean is some(mean) and row.max is some(highest) and mean > highest {
      fail Refusal { reason: "the mean is above the maximum" }
    }

    if readings.has(row.date.day_number()) {
      fail Refusal { reason: "station {row.station} has {row.date} twice" }
    }

    readings[row.date.day_number()] = Reading {
      mean: row.mean,
      max: row.max,
      is_estimate: row.estimated == true,
    }
  })

  records
}

// How many of a season's days at a station, from its first, were measured in full.
pub data Coverage { measured_days: Size }

// Whether something that's settled by the end of this day rests on any filled-in weather. Warmth
// adds up, so one filled-in day affects all the days after it.
pub fn Coverage.is_filled_by(self, day: Int) -> Bool { day >= @measured_days }

pub data Filled { days: List<Temperatures>, coverage: Coverage }

// The failure for a day that only the normals could fill, if they had this month.
pub data Unfillable { date: time.Date, month: time.Month }

// Returns the station's weather for every day of the season.
pub fn Record.fill(self, rules: Thresholds, usual: Normals, station: Size) -> Filled {
  dates = rules.season.first_day.through(rules.season.last_day)
  days = dates.map(date => {
    day = date.day_number()
    mean = @given_or_bridged(day, rules.longest_gap_days, reading => reading.mean)
    highest = @given_or_bridged(day, rules.longest_gap_days, reading => reading.max)
    guess = Temperatures {
      mean: mean else usual.on(station, date).mean,
      max: highest else usual.on(station, date).max,
    } catch e {
      fail Unfillable { date, month: e.month }
    }

    @on(day).completed(guess)
  })

  first_filled = dates.find_where(date => not @on(date.day_number()).is_measured())
  Filled { days, coverage: Coverage { measured_days: first_filled else dates.size } }
}

fn Record.on(self, day: Int) -> Reading { @by_day_number.get(day) else Reading {} }

// Returns the day's own value, or else one from a straight line across its gap, if that's short.
fn Record.given_or_bridged(
  self,
  day: time.DayNumber,
  longest_gap: Days,
  value: fn(Reading) -> Celsius?,
) -> Celsius? {
  if value(@on(day)) is some(given) { return given }
  for back in 1..=longest_gap {
    start = value(@on(day - back)) else continue
    for ahead in 1..=longest_gap + 1 - back {
      end = value(@on(day + ahead)) else continue
      return along_line(start, end, back, u16(back + ahead))
    }

    break
  }

  none
}

fn Reading.is_measured(self) -> Bool { @mean is not none and @max is not none and not @is_estimate }

// Takes what the reading lacks from the guess, moving a guess that would put the mean above the
// maximum.
fn Reading.completed(self, guess: Temperatures) -> Temperatures {
  // A temperature that was given is never replaced.
  claim if @mean is some(given) { result.mean == given }
  claim if @max is some(given) { result.max == given }
  claim if @mean is none or @max is none { result.mean <= result.max }

  mean = @mean else min(guess.mean, @max else guess.max)
  Temperatures { mean, max: @max else max(guess.max, mean) }
}
