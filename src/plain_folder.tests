// The plain way to read a folder: a row at a time, into maps, with each day filled in by itself.
import csv
import time
import ./plain
import ./rows { BadInput, Name, Names, Refusal }
import ./thresholds { Thresholds }
import ./units { Celsius, Site, Temperatures, Tenths }

pub data Folder {
  rules: Thresholds,
  stations: Text,
  stands: Text,
  weather: Text,
  normals: Text,
  traps: Text,
}

pub data Stand { name: Text, diary: plain.Diary, measured_days: Int }
pub data Catch { stand: Name, first_day: time.Date, last_day: time.Date, beetles: u32 }

type Elevation = Int where -500 <= it <= 9000
type StandName = Name where it.char_list().size <= 200, "can't be longer than 200 characters"

data StationRow { station: Name, elevation: Elevation }
data StandRow { stand: StandName, station: Name, elevation: Elevation, exposure: Name }
data NormalRow { station: Name, month: time.Month, mean: Celsius, max: Celsius }
data Reading { station: Name, date: time.Date, mean: Celsius?, max: Celsius?, estimated: Bool? }

StationRow is csv.Csv, rows.Columns
StandRow is csv.Csv, rows.Columns
NormalRow is csv.Csv, rows.Columns
Catch is csv.Csv, rows.Columns
Reading is csv.Csv

Reading is rows.Columns {
  optional = rows.OptionalColumn {
    name: "estimated",
    advice: "an empty column will do if everything was measured",
  }
}

data Station {
  elevation: Int,
  readings: Map<Int, Reading> = Map(),  // By day number.
  normals: Map<Int, Temperatures> = Map(),
}

fn read_rows<T: rows.Columns>(file: Str, text: Str, handle: fn(T) fails Refusal) {
  rows.read<T>(text, handle) catch e { fail BadInput { message: "{file}: {e}" } }

  // That's the program's own reader, so this checks that what it accepts has no line break.
  accepted = csv.rows(text, ',') catch e { panic("it was accepted: {e}") }
  expect accepted.all(row => row.all(cell => not cell.has('\n') and not cell.has('\r')))
}

// Fails with the message for the folder's first mistake. `change` is added to the weather that
// wasn't measured.
pub fn Folder.read_stands(self, change: Tenths = 0) -> List<Stand> {
  var names = Names("station"), stations = List<Station>()
  read_rows<StationRow>("stations.csv", @stations, row => {
    names.add(row.station)
    stations.push(Station { elevation: row.elevation })
  })

  var stands = Names("stand"), sites = List<Site>()
  read_rows<StandRow>("stands.csv", @stands, row => {
    station = names.number_of(row.station)
    cooling = @rules.terrain.cooling_per_100_m.units * (stations[station].elevation - row.elevation)
    sun = @rules.terrain.exposures.get(row.exposure)
      else fail Refusal { reason: "the thresholds have no exposure named {row.exposure}" }
    stands.add(row.stand)
    sites.push(Site { station, air: Tenths.units((cooling + 500).floor_div(1000)), sun })
  })

  read_rows<Reading>("weather.csv", @weather, row => {
    edit readings = stations[names.number_of(row.station)].readings
    if row.mean is some(mean) and row.max is some(highest) and mean > highest {
      fail Refusal { reason: "the mean is above the maximum" }
    }

    if readings.has(row.date.day_number()) {
      fail Refusal { reason: "station {row.station} has {row.date} twice" }
    }

    readings[row.date.day_number()] = row
  })

  read_rows<NormalRow>("normals.csv", @normals, row => {
    edit usual = stations[names.number_of(row.station)].normals
    if row.mean > row.max { fail Refusal { reason: "the mean is above the maximum" } }
    if usual.has(row.month) {
      fail Refusal { reason: "station {row.station} has month {row.month} twice" }
    }

    usual[row.month] = Temperatures { mean: row.mean, max: row.max }
  })

  dates = @rules.season.first_day.through(@rules.season.last_day)
  var seasons = Map<Int, List<Temperatures>>(), found = List<Stand>()
  for index, site in sites {
    station = stations[site.station]
    days = seasons.get_or_insert_by(site.station, () => dates.map(date => {
      expected = station.weather_on(date, @rules.longest_gap_days) catch e {
        lack = "station {names.all[site.station]} needs month {e.month}"
        fail BadInput { message: "normals.csv: {lack}, to fill in its weather for {date}" }
      }

      station.moved(date, expected, change)
    }))

    found.push(Stand {
      name: stands.all[index],
      diary: plain.follow(@rules, days, site),
      measured_days: dates.find_where(date => not station.is_measured(date)) else dates.size,
    })
  }

  found
}

pub fn Folder.read_catches(self, stands: [Stand]) -> List<(Catch, Stand)> {
  var catches = List<(Catch, Stand)>()
  read_rows<Catch>("traps.csv", @traps, row => {
    if row.first_day > row.last_day { fail Refusal { reason: "first_day is after last_day" } }
    stand = stands.first_where(stand => stand.name == row.stand)
      else fail Refusal { reason: "there's no stand named {row.stand}" }
    catches.push((row, stand))
  })

  catches
}

fn Station.is_measured(self, date: time.Date) -> Bool {
  given = @readings.get(date.day_number()) else return false
  given.mean is not none and given.max is not none and given.estimated != true
}

fn Station.weather_on(self, date: time.Date, longest_gap: Int) -> Temperatures {
  day = date.day_number()
  mean = bridged(day, longest_gap, other => @readings.get(other)?.mean) else @usual(date).mean
  highest = bridged(day, longest_gap, other => @readings.get(other)?.max) else @usual(date).max
  if @readings.get(day)?.mean is none {
    Temperatures { mean: min(mean, highest), max: highest }
  } else {
    Temperatures { mean, max: max(mean, highest) }
  }
}

fn Station.moved(self, date: time.Date, expected: Temperatures, change: Tenths) -> Temperatures {
  mean = max(min(expected.mean + change, 60), -90)
  highest = max(min(expected.max + change, 60), -90)
  given = @readings.get(date.day_number())
  if given is none or given?.estimated == true { return Temperatures { mean, max: highest } }

  match (given?.mean, given?.max) {
    (some(_), some(_)) => expected
    (some(known), none) => Temperatures { mean: known, max: max(highest, known) }
    (none, some(known)) => Temperatures { mean: min(mean, known), max: known }
    (none, none) => Temperatures { mean, max: highest }
  }
}

fn bridged(day: Int, longest_gap: Int, value: fn(Int) -> Celsius?) -> Celsius? {
  if value(day) is some(given) { return given }
  for back in 1..=longest_gap {
    start = value(day - back) else continue
    for ahead in 1..=longest_gap + 1 - back {
      end = value(day + ahead) else continue
      return between(start, end, back, back + ahead)
    }

    break
  }

  none
}

data MissingNormal { month: Int }

fn Station.usual(self, date: time.Date) -> Temperatures {
  is_late = date.day >= 15
  month = if is_late { date.month } else if date.month == 1 { 12 } else { date.month - 1 }
  length = time.days_in_month(date.year, month)
  passed = date.day - 15 + if is_late { 0 } else { length }

  start = @normals.get(month) else fail MissingNormal { month }
  if passed == 0 { return start }

  end = @normals.get(month % 12 + 1) else fail MissingNormal { month: month % 12 + 1 }
  Temperatures {
    mean: between(start.mean, end.mean, passed, length),
    max: between(start.max, end.max, passed, length),
  }
}

fn between(start: Celsius, end: Celsius, passed: Int, length: Int) -> Celsius {
  start + Tenths.units((2 * (end - start).units * passed + length).floor_div(2 * length))
}
