// Reads weather.csv, and sorts its readings by station and day.
import csv
import parallel
import time
import ./cells { Cells }
import ./grouping
import ./keys { Lookup }
import ./pieces { Source }
import ./rows { Name, Names, Refusal }
import ./thresholds { Thresholds }
import ./units { Celsius, Degrees, Given, missing }

data WeatherRow {
  station: Name,
  date: time.Date,
  mean: Celsius?,
  max: Celsius?,
  estimated: Bool?,  // For a forecast, or a day that the team has filled in itself.
}

WeatherRow is csv.Csv

WeatherRow is rows.Columns {
  optional = rows.OptionalColumn {
    name: "estimated",
    advice: "an empty column will do if everything was measured",
  }
}

WeatherRow is pieces.Row {
  fn cells(self) -> List<Text> {
    given = [@mean, @max].map(value => value.map(known => "{known}") else "")
    [@station, "{@date}", given[0], given[1], "{@estimated == true}"]
  }
}

// From its lowest bit, this has the mean and the maximum, in 11 bits each, and two flags. The
// temperatures are counted from `missing`, so a day with no row is 0.
type Reading = u32

const is_estimated = 1 << 22
const has_row = 1 << 23

inline fn is_measured(reading: Reading) -> Bool {
  ((reading & 0x7ff) != 0) & (((reading >> 11) & 0x7ff) != 0) & ((reading & is_estimated) == 0)
}

inline fn encode(mean: Given, high: Given, is_estimate: Bool) -> Reading {
  // Only a day with both temperatures, and no estimate, counts as measured.
  claim is_measured(result) == (mean != missing and high != missing and not is_estimate)
  claim (result & is_estimated != 0) == is_estimate
  claim (result & 0x7ff) + missing == mean, ((result >> 11) & 0x7ff) + missing == high

  u32(mean - missing)
    | (u32(high - missing) << 11)
    | has_row
    | if is_estimate { is_estimated } else { 0 }
}

// One station's readings by day, up to its last. They start `longest_gap_days` before the season,
// since those outside it serve as the ends of a gap.
pub data Record { means: [Given], highs: [Given], estimates: [Bool], measured_days: Size }

// `values` is its means or its maximums.
pub inline fn Record.is_measured(self, values: [Given], at: Int) -> Bool {
  values.get(at) is some(value) and value != missing and @estimates.get(at) == false
}

pub type Records { regions: Regions, by_region: List<Region> }

// A station's means are at `start` in `values`, and its maximums follow them. Its `estimates`
// start half as far in.
data Region { values: List<Given>, estimates: List<Bool>, stations: List<Placement> }
data Placement { start: Size, days: Size, measured_days: Size }

pub fn Records.station_count(self) -> Size { @regions.stations }

pub fn Records.of(self, station: Size) -> Record {
  region = @by_region[station >> @regions.shift]
  Placement { start, days, measured_days } = region.stations[station & ((1 << @regions.shift) - 1)]
  Record {
    means: region.values[start..][..days],
    highs: region.values[start + days..][..days],
    estimates: region.estimates[start / 2..][..days],
    measured_days,
  }
}

simd fn Region.of(stations: [[Reading]], rules: Thresholds) -> Region {
  var size: Size = 0
  placements = stations.map(readings => {
    season = readings[rules.longest_gap_days..][..rules.season.size()]
    days = 1 + (readings.find_last_where(reading => reading != 0) else -1)
    measured_days = season.find_where(reading => not is_measured(reading)) else season.size
    Placement { start: replace(edit size, size + 2 * days), days, measured_days }
  })

  var values = List<Given>.filled(size, 0), estimates = List.filled(size / 2, false)
  for station, placement in placements {
    edit flags = estimates[placement.start / 2..][..placement.days]
    for day, reading in stations[station][..placement.days] {
      flags[day] = (reading & is_estimated) != 0
    }

    for half in 0..2 {
      edit own = values[placement.start + half * placement.days..][..placement.days]
      for day, reading in stations[station][..placement.days] {
        own[day] = i16((reading >> (11 * half)) & 0x7ff) + missing
      }
    }
  }

  Region { values, estimates, stations: placements }
}

pub fn read(source: Source, stations: Names, rules: Thresholds) -> Records {
  lookup = Lookup(stations.all)
  regions = Regions(stations.all.size)
  var seen = Set<(Size, Int)>()
  source.read(
    cells => parse(cells, lookup, regions),
    parts => join(parts, regions, rules),
    (row: WeatherRow) => {
      key = (stations.number_of(row.station), Int(row.date.day_number()))
      if row.mean is some(mean) and row.max is some(highest) and mean > highest {
        fail Refusal { reason: "the mean is above the maximum" }
      }

      if seen.has(key) {
        fail Refusal { reason: "station {row.station} has {row.date} twice" }
      }

      seen.add(key)
    },
  )
}

// A region is `1 << shift` stations in a row, whose records one core puts together in its cache.
data Regions { stations: Size, shift: Int where 0 <= it <= 18 }

fn Regions.new(stations: Size) -> Regions {
  Regions { stations, shift: min(u64(stations / 64).bit_width(), 18) }
}

fn Regions.count(self) -> Size { @stations.ceil_div(1 << @shift) }

const first_day_number = -719_528

// A piece's rows, in order of region. From its lowest bit, each has its Reading in 24 bits, its day
// in 22, and its station's place in the region.
data Part { rows: List<u64>, starts: List<u32> }

simd fn parse(cells: Cells, stations: Lookup, regions: Regions) -> Part? {
  [names, dates, mean, highest, ..] = cells.wanted() else panic("there's a column for each field")
  (numbers, days) = (try stations.find_all(names), try dates.day_numbers())
  (means, highs) = (try mean.temperatures(), try highest.temperatures())
  estimates = if cells.wanted().get(4) is some(column) {
    try column.flags()
  } else {
    List.filled(names.rows, false)
  }

  var upside_down = 0
  for row in 0..names.rows {
    upside_down += Int((means[row] > highs[row]) & (highs[row] != missing))
  }

  if upside_down > 0 { return none }

  readings = List.filled_by(names.rows, row => encode(means[row], highs[row], estimates[row]))
  packed = List.filled_by(names.rows, row => {
    place = numbers[row] & ((u32(1) << regions.shift) - 1)
    u64(readings[row]) | (u64(Int(days[row]) - first_day_number) << 24) | (u64(place) << 46)
  })

  groups = numbers.map(station => u16(station >> regions.shift))
  var sorted = List.filled(names.rows, u64(0))
  starts = grouping.arrange(groups, regions.count(), (from, to) => { sorted[to] = packed[from] })
  Part { rows: sorted, starts }
}

data Repeated {}

fn join(parts: [Part], regions: Regions, rules: Thresholds) -> Records? {
  by_region = parallel.filled_by(regions.count(), region => {
    stations = min(1 << regions.shift, regions.stations - (region << regions.shift))
    join_region(parts, region, stations, rules)
  }) catch Repeated(_) {
    return none
  }

  Records { regions, by_region }
}

fn join_region(parts: [Part], region: Size, stations: Size, rules: Thresholds) -> Region {
  reach = rules.longest_gap_days
  start = rules.season.first_day.day_number() - reach - first_day_number
  days = rules.season.size() + 2 * reach
  var grid = List.filled(stations * days, Reading(0)), far_off = List<u64>()
  for part in parts {
    for row in part.rows[part.starts[region]..part.starts[region + 1]] {
      day = Int((row >> 24) & 0x3f_ffff) - start
      if 0 <= day < days {
        reading = u32(row & 0xff_ffff)
        if replace(edit grid[Int(row >> 46) * days + day], reading) != 0 { fail Repeated {} }
      } else {
        far_off.push(row >> 24)
      }
    }
  }

  // Readings that are too far from the season to matter still can't be repeated.
  far_off.sort_by_int(key => Int(key))
  for at in 1..far_off.size {
    if far_off[at - 1] == far_off[at] { fail Repeated {} }
  }

  Region.of(grid.chunks(days).list(), rules)
}
