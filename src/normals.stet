// Each station's usual temperatures by month, from normals.csv.
import csv
import time
import ./cells { Cells }
import ./keys { Lookup }
import ./pieces { Source }
import ./rows { Name, Names, Refusal }
import ./thresholds { Season }
import ./units { Celsius, Degrees, along_line }

// A month's normal is taken to hold on this day of it.
const middle = 15

data NormalRow { station: Name, month: time.Month, mean: Celsius, max: Celsius }

NormalRow is csv.Csv, rows.Columns

NormalRow is pieces.Row {
  fn cells(self) -> List<Text> { [@station, "{@month}", "{@mean}", "{@max}"] }
}

data Normal { mean: Degrees, max: Degrees }

// Each station has twelve entries in a row.
pub type Normals { months: List<Normal?> }

pub data MissingNormal { month: time.Month }

pub fn Normals.empty(stations: Size) -> Normals {
  Normals { months: List<Normal?>.filled(12 * stations, none) }
}

pub fn read(source: Source, stations: Names) -> Normals {
  lookup = Lookup(stations.all)
  var seen = Set<(Size, time.Month)>()
  source.read(
    cells => parse(cells, lookup),
    parts => join(parts, stations.all.size),
    (row: NormalRow) => {
      key = (stations.number_of(row.station), row.month)
      if row.mean > row.max { fail Refusal { reason: "the mean is above the maximum" } }
      if seen.has(key) {
        fail Refusal { reason: "station {row.station} has month {row.month} twice" }
      }

      seen.add(key)
    },
  )
}

data PlacedNormal { position: Size, normal: Normal }

fn parse(cells: Cells, stations: Lookup) -> List<PlacedNormal>? {
  [names, month, mean, highest] = cells.wanted() else panic("there's a column for each field")
  (months, means, highs) =
    (try month.integers(1, 12), try mean.temperatures(), try highest.temperatures())
  var placed = List<PlacedNormal>()
  placed.reserve(names.rows)
  for row, station in try stations.find_all(names) {
    normal = Normal { mean: try Degrees.of(means[row]), max: try Degrees.of(highs[row]) }
    if normal.mean > normal.max { return none }
    placed.push(PlacedNormal { position: 12 * Int(station) + months[row] - 1, normal })
  }

  placed
}

fn join(parts: [List<PlacedNormal>], stations: Size) -> Normals? {
  var normals = Normals.empty(stations)
  for part in parts {
    for one in part {
      if replace(edit normals.months[one.position], one.normal) is not none { return none }
    }
  }

  normals
}

// Days of the season that depend on the same normals: either the middle of a month, which needs
// only that month's, or the days between that and the middle of the next.
pub data Stretch {
  from: Int,
  to: Int,
  months: (time.Month, time.Month),
  start: Int,                        // The first month's middle, which may be before the season.
  length: Int where 28 <= it <= 31,  // Of that month.
}

// Returns the stretches that cover the season.
pub fn stretches(season: Season) -> List<Stretch> {
  var all = List<Stretch>(), day = 0
  while day < season.size() {
    date = season.date_of(day)
    is_late = date.day >= middle
    month = if is_late { date.month } else if date.month == 1 { 12 } else { date.month - 1 }
    length = time.days_in_month(date.year, month)
    start = day - (date.day - middle + if is_late { 0 } else { length })
    (next, to) = if day == start {
      (month, day + 1)
    } else {
      (month % 12 + 1, min(start + length, season.size()))
    }

    all.push(Stretch { from: day, to, months: (month, next), start, length })
    day = to
  }

  all
}

pub fn Normals.cover(self, station: Size, season: [Stretch]) -> Bool {
  months = @months.chunk(station, 12)
  season.all(
    stretch => months[stretch.months.0 - 1] is not none and months[stretch.months.1 - 1] is not none
  )
}

// The usual weather on each day from a stretch's `start`.
pub data Usual { means: [Degrees; 32], highs: [Degrees; 32] }

// It follows a straight line between the middles of two months.
pub fn Normals.during(self, station: Size, stretch: Stretch) -> Usual {
  start = @of_month(station, stretch.months.0)
  end = @of_month(station, stretch.months.1)

  // With a constant length, the divisions become multiplications.
  match stretch.length {
    28 => between(start, end, 28)
    29 => between(start, end, 29)
    30 => between(start, end, 30)
    else => between(start, end, 31)
  }
}

inline fn between(start: Normal, end: Normal, length: Size) -> Usual {
  var means = [end.mean; 32], highs = [end.max; 32]
  for passed in 0..length {
    means[passed] = along_line(start.mean, end.mean, passed, length)
    highs[passed] = along_line(start.max, end.max, passed, length)
  }

  Usual { means, highs }
}

fn Normals.of_month(self, station: Size, month: time.Month) -> Normal {
  @months[12 * station + month - 1] else fail MissingNormal { month }
}
