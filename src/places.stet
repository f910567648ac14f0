// The weather stations and the stands, from stations.csv and stands.csv.
import csv
import ./cells { Cells }
import ./keys { Lookup }
import ./name_list { NameList }
import ./pieces { Source }
import ./roster { Hashes, Index, Roster }
import ./rows { Name, Names, Refusal }
import ./sites { Codes, Coding }
import ./thresholds { LapseRate, Terrain }
import ./units { AirShift, Tenths }

// In whole meters. The range is that of the land on Earth.
type Elevation = Int where -500 <= it <= 9000

data StationRow { station: Name, elevation: Elevation }
data StandRow { stand: Name, station: Name, elevation: Elevation, exposure: Name }

StationRow is csv.Csv
StandRow is csv.Csv

StationRow is pieces.Row {
  fn cells(self) -> List<Text> { [@station, "{@elevation}"] }
}

StandRow is pieces.Row {
  fn cells(self) -> List<Text> { [@stand, @station, "{@elevation}", @exposure] }
}

// In both of these, the list is in the order of the names.
pub data Stations { names: Names, elevations: List<Elevation> }
pub data Stands { roster: Roster, index: Index, sites: List<Codes> }

pub fn read_stations(source: Source) -> Stations {
  var seen = Names("station")
  source.read(parse_stations, join_stations, (row: StationRow) => seen.add(row.station))
}

fn parse_stations(cells: Cells) -> List<StationRow>? {
  [name, elevation] = cells.columns else panic("there's a column for each field")
  var found = List<StationRow>()
  for index in 0..cells.rows {
    row = cells.row(index)
    found.push(StationRow {
      station: try Name.of(try row.cell(name).text().utf8()),
      elevation: try Elevation.of(try row.cell(elevation).integer()),
    })
  }

  found
}

fn join_stations(take parts: List<List<StationRow>>) -> Stations? {
  var stations = Stations { names: Names("station"), elevations: [] }
  for part in parts {
    for row in part {
      stations.names.add(row.station) catch Refusal(_) { return none }
      stations.elevations.push(row.elevation)
    }
  }

  stations
}

// The index takes memory, so it's only kept if `needs_index`.
pub fn read_stands(
  source: Source,
  stations: Stations,
  terrain: Terrain,
  needs_index: Bool,
) -> Stands {
  coding = Coding(terrain)
  exposures = terrain.exposures.keys()
  known = Known {
    stations: Lookup(stations.names.all),
    elevations: stations.elevations,
    exposures: Lookup(exposures),
    sun_numbers: terrain.exposures.values().map(sun => coding.number_of(sun)),
    cooling_per_100_m: terrain.cooling_per_100_m,
    coding,
  }

  var seen = Names("stand")
  source.read(
    cells => parse_stands(cells, known),
    parts => join_stands(parts, needs_index),
    (row: StandRow) => {
      _ = stations.names.number_of(row.station)
      if not terrain.exposures.has(row.exposure) {
        fail Refusal { reason: "the thresholds have no exposure named {row.exposure}" }
      }

      seen.add(row.stand)
    },
  )
}

// What a stand's row refers to.
data Known {
  stations: Lookup,
  elevations: [Elevation],
  exposures: Lookup,
  sun_numbers: List<Size>,
  cooling_per_100_m: LapseRate,
  coding: Coding,
}

data Part { names: NameList, hashes: Hashes, sites: Codes }

simd fn parse_stands(cells: Cells, known: Known) -> Part? {
  [name, station, elevation, exposure] = cells.columns else panic("there's a column for each field")
  var codes = List<Size>.filled(cells.rows, 0)
  for index in 0..cells.rows {
    row = cells.row(index)
    if row.cell(name).size == 0 { return none }

    number = try known.stations.find(row.cell(station))
    height = try Elevation.of(try row.cell(elevation).integer())
    air = air_shift(known.cooling_per_100_m, known.elevations[number], height)
    sun_number = known.sun_numbers[try known.exposures.find(row.cell(exposure))]
    codes[index] = known.coding.code(number, air.units, sun_number)
  }

  Part {
    names: NameList.of(cells.rows, index => cells.row(index).cell(name)),
    hashes: Hashes.of(cells.rows, index => cells.row(index).cell(name)),
    sites: known.coding.pack(codes),
  }
}

fn join_stands(take parts: List<Part>, needs_index: Bool) -> Stands? {
  var names = List<NameList>(), hashes = List<Hashes>(), codes = List<Codes>()
  for part in take parts {
    names.push(take part.names)
    hashes.push(take part.hashes)
    codes.push(take part.sites)
  }

  all = Roster(names)
  index = try all.index(hashes, needs_index)
  Stands { roster: all, index, sites: codes }
}

// Returns how much warmer the air is at the stand, to the nearest tenth. A half rounds up.
inline fn air_shift(
  cooling_per_100_m: LapseRate,
  station: Elevation,
  stand: Elevation,
) -> AirShift {
  thousandths_of_a_tenth = cooling_per_100_m.units * (station - stand)
  Tenths.units((thousandths_of_a_tenth + 500).floor_div(1000))
}
