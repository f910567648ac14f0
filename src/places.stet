// The weather stations and the stands, from stations.csv and stands.csv.
import csv
import ./cells { Cells }
import ./pieces { Source }
import ./rows { Name, Names, Refusal }
import ./thresholds { LapseRate, Terrain }
import ./units { AirShift, Site, Tenths }

// In whole meters. The range is that of the land on Earth.
type Elevation = Int where -500 <= it <= 9000

data StationRow { station: Name, elevation: Elevation }
data StandRow { stand: Name, station: Name, elevation: Elevation, exposure: Name }

StationRow is csv.Csv
StandRow is csv.Csv

StationRow is pieces.Row {
  fn cells(self) -> List<Text> { [@station, "{@elevation}"] }
}

// In both of these, the list is in the order of the names.
pub data Stations { names: Names, elevations: List<Elevation> }
pub data Stands { names: Names, sites: List<Site> }

pub fn read_stations(source: Source) -> Stations {
  var seen = Names("station")
  source.read(parse_stations, join_stations, (row: StationRow) => seen.add(row.station))
}

fn parse_stations(cells: Cells) -> List<StationRow>? {
  [name, elevation] = cells.columns else panic("there's a column for each field")
  var found = List<StationRow>()
  for index in 0..cells.rows {
    row = cells.row(index)
    found.push(StationRow {
      station: try Name.of(try row.cell(name).text().utf8()),
      elevation: try Elevation.of(try row.cell(elevation).integer()),
    })
  }

  found
}

fn join_stations(take parts: List<List<StationRow>>) -> Stations? {
  var stations = Stations { names: Names("station"), elevations: [] }
  for part in parts {
    for row in part {
      stations.names.add(row.station) catch Refusal(_) { return none }
      stations.elevations.push(row.elevation)
    }
  }

  stations
}

pub fn read_stands(text: Str, stations: Stations, terrain: Terrain) -> Stands {
  var stands = Stands { names: Names("stand"), sites: [] }
  rows.read<StandRow>(text, row => {
    station = stations.names.number_of(row.station)
    air = air_shift(terrain.cooling_per_100_m, stations.elevations[station], row.elevation)
    sun = terrain.exposures.get(row.exposure)
      else fail Refusal { reason: "the thresholds have no exposure named {row.exposure}" }
    stands.names.add(row.stand)
    stands.sites.push(Site { station, air, sun })
  })

  stands
}

// Returns how much warmer the air is at the stand, to the nearest tenth. A half rounds up.
fn air_shift(cooling_per_100_m: LapseRate, station: Elevation, stand: Elevation) -> AirShift {
  thousandths_of_a_tenth = cooling_per_100_m.units * (station - stand)
  Tenths.units((thousandths_of_a_tenth + 500).floor_div(1000))
}
