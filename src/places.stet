// The weather stations and the stands, from stations.csv and stands.csv.
import csv
import ./cells { Cells, Collected }
import ./keys { Hasher, Lookup }
import ./name_list { NameList }
import ./pieces { Source }
import ./roster { Hashes, Index, Roster }
import ./rows { Name, Names, Refusal }
import ./sieve { Sieve }
import ./sites { Codes, Coding }
import ./thresholds { LapseRate, Terrain }

// In whole meters. The range is that of the land on Earth.
type Elevation = Int where lowest <= it <= highest

const lowest = -500
const highest = 9000

// A table pads every row to its longest name.
type StandName = Name where it.char_count() <= longest_name, "can't be longer than 200 characters"

const longest_name = 200

data StationRow { station: Name, elevation: Elevation }
data StandRow { stand: StandName, station: Name, elevation: Elevation, exposure: Name }

StationRow is csv.Csv, rows.Columns
StandRow is csv.Csv, rows.Columns

StationRow is pieces.Row {
  fn cells(self) -> List<Text> { [@station, "{@elevation}"] }
}

StandRow is pieces.Row {
  fn cells(self) -> List<Text> { [@stand, @station, "{@elevation}", @exposure] }
}

// The elevations are in the order of the names.
pub data Stations { names: Names, elevations: List<i16> }

// `sites` has the same pieces as the roster. There's only an index if the purpose was a lookup.
pub data Stands { roster: Roster, index: Index?, sites: List<Codes> }

pub fn read_stations(source: Source) -> Stations {
  var seen = Names("station")
  source.read(parse_stations, join_stations, (row: StationRow) => seen.add(row.station))
}

fn parse_stations(cells: Cells) -> List<StationRow>? {
  [names, elevations] = cells.wanted() else panic("there's a column for each field")
  var found = List<StationRow>()
  for row, elevation in try elevations.integers(lowest, highest) {
    found.push(StationRow { station: try Name.of(try names.get(row).text().utf8()), elevation })
  }

  found
}

fn join_stations(take parts: List<List<StationRow>>) -> Stations? {
  var stations = Stations { names: Names("station"), elevations: [] }
  for part in parts {
    for row in part {
      stations.names.add(row.station) catch Refusal(_) { return none }
      stations.elevations.push(i16(row.elevation))
    }
  }

  stations
}

// With a sieve, every stand is checked, but only those that get through it are kept.
pub type Purpose = listing | lookup(Sieve?)

pub fn read_stands(
  source: Source,
  stations: Stations,
  terrain: Terrain,
  purpose: Purpose,
) -> Stands {
  coding = Coding(terrain)

  // A stand's exposure can't be blank, even if the thresholds have one that is.
  named = terrain.exposures.entry_list().filter(entry => not entry.key.is_empty())
  exposures = named.map(entry => entry.key)
  known = Known {
    stations: Lookup(stations.names.all),
    elevations: stations.elevations,
    exposures: Lookup(exposures),
    sun_numbers: named.map(entry => u16(coding.number_of(entry.value))),
    cooling_per_100_m: terrain.cooling_per_100_m,
    coding,
    hasher: if purpose is :lookup(some(wanted)) { wanted.hasher } else { Hasher() },
  }

  var seen = Names("stand")
  (stands, is_sure) = source.read(
    cells => parse_stands(cells, known, purpose),
    parts => join_stands(parts, purpose, known.hasher),
    (row: StandRow) => {
      _ = stations.names.number_of(row.station)
      if not terrain.exposures.has(row.exposure) {
        fail Refusal { reason: "the thresholds have no exposure named {row.exposure}" }
      }

      seen.add(row.stand)
    },
  )

  if is_sure { stands } else { read_stands(source, stations, terrain, :lookup(none)) }
}

// What a stand's row refers to.
data Known {
  stations: Lookup,
  elevations: [i16],
  exposures: Lookup,
  sun_numbers: List<u16>,
  cooling_per_100_m: LapseRate,
  coding: Coding,
  hasher: Hasher,  // For the stand's own name.
}

// With a sieve, `unsifted` has the hashes of all the piece's names.
data Part { names: NameList, hashes: Hashes, sites: Codes, unsifted: Hashes? = none }

simd fn parse_stands(cells: Cells, known: Known, purpose: Purpose) -> Part? {
  [names, station_names, elevations, exposure_names] =
    cells.wanted() else panic("there's a column for each field")
  if not names.are_short(longest_name) { return none }

  stations = try known.stations.find_all(station_names)
  heights = try elevations.integers(lowest, highest)
  exposures = try known.exposures.find_all(exposure_names)
  hashes = known.hasher.hashes_of(names)
  :lookup(some(wanted)) = purpose else return Part {
    names: try NameList.of(names),
    hashes: Hashes.of(hashes, if purpose is :listing { :nothing } else { :row }),
    sites: known.codes(stations, heights, exposures),
  }

  // The hashes are the quickest place to look for a blank name.
  if hashes.has(known.hasher.hash_of_nothing()) and NameList.of(names) is none { return none }

  kept = wanted.sift(hashes)
  var kept_names = Collected(1)
  for row in kept { kept_names.add(names.get(row).text()) }
  Part {
    names: try kept_names.parse(few => NameList.of(few.wanted()[0])),
    hashes: Hashes.of(kept.map(row => hashes[row]), :row),
    sites: known.codes(
      kept.map(row => stations[row]),
      kept.map(row => heights[row]),
      kept.map(row => exposures[row]),
    ),
    unsifted: Hashes.of(hashes, :more_hash),
  }
}

simd fn Known.codes(self, stations: [u32], heights: [i16], exposures: [u32]) -> Codes {
  require heights.size == stations.size, exposures.size == stations.size

  bases = stations.map(station => @elevations[station])
  suns = exposures.map(exposure => @sun_numbers[exposure])
  airs =
    List.filled_by(stations.size, row => air_shift(@cooling_per_100_m, bases[row], heights[row]))
  @coding.pack(
    List<Size>.filled_by(stations.size, row => @coding.code(stations[row], airs[row], suns[row]))
  )
}

// Also returns whether it's sure that no name is repeated.
fn join_stands(take parts: List<Part>, purpose: Purpose, hasher: Hasher) -> (Stands, Bool)? {
  var names = List<NameList>()
  var hashes = List<Hashes>()
  var codes = List<Codes>()
  var unsifted = List<Hashes>()
  for part in take parts {
    names.push(take part.names)
    hashes.push(take part.hashes)
    codes.push(take part.sites)
    if take part.unsifted is some(more) { unsifted.push(more) }
  }

  kept = Roster(names, hasher)
  if kept.has_repeats(hashes) { return none }
  index = if purpose is :listing { none } else { some(kept.index(hashes)) }
  (Stands { roster: kept, index, sites: codes }, not roster.may_have_repeats(unsifted))
}

// Returns how many tenths of a degree warmer the air is at the stand. A half rounds up.
inline fn air_shift(cooling_per_100_m: LapseRate, station: i16, stand: i16) -> i16 {
  claim -500 < 1000 * result - cooling_per_100_m.units * (station - stand) <= 500

  thousandths = i32(cooling_per_100_m.units) * (i32(station) - stand)

  // Adding 20,000 tenths makes the division round down.
  i16(i32(u32(thousandths + 20_000_500) / 1000) - 20_000)
}
