// The weather stations and the stands, from stations.csv and stands.csv.
import csv
import ./cells { Cells }
import ./keys { Lookup }
import ./name_list { NameList }
import ./pieces { Source }
import ./roster { Hashes, Index, Roster }
import ./rows { Name, Names, Refusal }
import ./sites { Codes, Coding }
import ./thresholds { LapseRate, Terrain }

// In whole meters. The range is that of the land on Earth.
type Elevation = Int where lowest <= it <= highest

const lowest = -500
const highest = 9000

data StationRow { station: Name, elevation: Elevation }
data StandRow { stand: Name, station: Name, elevation: Elevation, exposure: Name }

StationRow is csv.Csv
StandRow is csv.Csv

StationRow is pieces.Row {
  fn cells(self) -> List<Text> { [@station, "{@elevation}"] }
}

StandRow is pieces.Row {
  fn cells(self) -> List<Text> { [@stand, @station, "{@elevation}", @exposure] }
}

// In both of these, the list is in the order of the names.
pub data Stations { names: Names, elevations: List<i16> }
pub data Stands { roster: Roster, index: Index?, sites: List<Codes> }

pub fn read_stations(source: Source) -> Stations {
  var seen = Names("station")
  source.read(parse_stations, join_stations, (row: StationRow) => seen.add(row.station))
}

fn parse_stations(cells: Cells) -> List<StationRow>? {
  [names, elevations] = cells.wanted() else panic("there's a column for each field")
  var found = List<StationRow>()
  for row, elevation in try elevations.integers(lowest, highest) {
    found.push(StationRow { station: try Name.of(try names.get(row).text().utf8()), elevation })
  }

  found
}

fn join_stations(take parts: List<List<StationRow>>) -> Stations? {
  var stations = Stations { names: Names("station"), elevations: [] }
  for part in parts {
    for row in part {
      stations.names.add(row.station) catch Refusal(_) { return none }
      stations.elevations.push(i16(row.elevation))
    }
  }

  stations
}

// The index takes time and memory, so it's only built if `needs_index`.
pub fn read_stands(
  source: Source,
  stations: Stations,
  terrain: Terrain,
  needs_index: Bool,
) -> Stands {
  coding = Coding(terrain)
  exposures = terrain.exposures.keys()
  known = Known {
    stations: Lookup(stations.names.all),
    elevations: stations.elevations,
    exposures: Lookup(exposures),
    sun_numbers: terrain.exposures.values().map(sun => u16(coding.number_of(sun))),
    cooling_per_100_m: terrain.cooling_per_100_m,
    coding,
  }

  var seen = Names("stand")
  source.read(
    cells => parse_stands(cells, known, needs_index),
    parts => join_stands(parts, needs_index),
    (row: StandRow) => {
      _ = stations.names.number_of(row.station)
      if not terrain.exposures.has(row.exposure) {
        fail Refusal { reason: "the thresholds have no exposure named {row.exposure}" }
      }

      seen.add(row.stand)
    },
  )
}

// What a stand's row refers to.
data Known {
  stations: Lookup,
  elevations: [i16],
  exposures: Lookup,
  sun_numbers: List<u16>,
  cooling_per_100_m: LapseRate,
  coding: Coding,
}

data Part { names: NameList, hashes: Hashes, sites: Codes }

simd fn parse_stands(cells: Cells, known: Known, needs_index: Bool) -> Part? {
  [names, station_names, elevations, exposure_names] =
    cells.wanted() else panic("there's a column for each field")
  stations = try known.stations.find_all(station_names)
  heights = try elevations.integers(lowest, highest)
  bases = stations.map(station => known.elevations[station])
  suns = (try known.exposures.find_all(exposure_names)).map(exposure => known.sun_numbers[exposure])
  airs =
    List.filled_by(names.rows, row => air_shift(known.cooling_per_100_m, bases[row], heights[row]))
  codes =
    List<Size>.filled_by(names.rows, row => known.coding.code(stations[row], airs[row], suns[row]))
  Part {
    names: try NameList.of(names),
    hashes: Hashes.of(names, needs_index),
    sites: known.coding.pack(codes),
  }
}

fn join_stands(take parts: List<Part>, needs_index: Bool) -> Stands? {
  var names = List<NameList>(), hashes = List<Hashes>(), codes = List<Codes>()
  for part in take parts {
    names.push(take part.names)
    hashes.push(take part.hashes)
    codes.push(take part.sites)
  }

  all = Roster(names)
  if all.has_repeats(hashes) { return none }
  index = if needs_index { some(all.index(hashes)) } else { none }
  Stands { roster: all, index, sites: codes }
}

// Returns how many tenths of a degree warmer the air is at the stand. A half rounds up.
inline fn air_shift(cooling_per_100_m: LapseRate, station: i16, stand: i16) -> i16 {
  thousandths = i32(cooling_per_100_m.units) * (i32(station) - stand)

  // Adding 20,000 tenths makes the division round down.
  i16(i32(u32(thousandths + 20_000_500) / 1000) - 20_000)
}
