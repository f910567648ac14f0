// beetles COMMAND FOLDER
//
// Reads a monitoring team's files from a folder, and prints one report. It exits with 1 for a
// mistake in a file, with 2 for a wrong command line or a file that can't be read, and with 3 if
// output was lost.
import cli
import cores
import io
import system
import time
import ./forecast
import ./normals { Normals }
import ./pieces { Source }
import ./places { Purpose, Stands, Stations }
import ./readings
import ./reports
import ./rows { BadInput }
import ./sheet { OutputLost }
import ./sites { Coding }
import ./thresholds { Terrain, Thresholds }
import ./traps
import ./units { Spread }
import ./weather { Climate }
import ./workweek { Week }

// Predicts bark beetle flights, from a folder that has thresholds.json, stations.csv, stands.csv,
// weather.csv and normals.csv.
data Options {
  csv: Bool,  // print CSV in place of a table
  command: Command,
}

type Command =
  | flights(folder: cli.File, Flights)  // list each stand's expected flights
  | traps(folder: cli.File)             // compare the flights with the catches in traps.csv
  | inspect(folder: cli.File, Inspect)  // list the stands by earliest removal deadline

data Flights {
  spread: Spread?,  // show how early and late it could be, if unmeasured weather is this far off
}

data Inspect {
  on: time.Date,    // the day to plan from
  spread: Spread?,  // show how early and late it could be, if unmeasured weather is this far off
  weekdays: Bool,   // move each deadline that's on a weekend to a weekday
}

Options is cli.Cli { command as "COMMAND" }
Flights is cli.Cli { spread as "--spread DEGREES" }
Inspect is cli.Cli { on as "--on DATE", spread as "--spread DEGREES" }

data BadFile { name: Text, message: Text }
data SeasonIsOver { last_day: time.Date }

fn read_thresholds(folder: Path) -> Thresholds {
  text = io.read_text("{folder}/thresholds.json")
  thresholds.read(text) catch e { fail BadFile { name: "thresholds.json", message: "{e}" } }
}

fn read_csv<T: Owned>(
  folder: Path,
  name: Str,
  read: fn(Source) -> T fails BadInput | io.Error,
) -> T {
  read(Source { contents: :file("{folder}/{name}") }) catch BadInput(e) {
    fail BadFile { name, message: e.message }
  }
}

fn read_stands(folder: Path, stations: Stations, terrain: Terrain, purpose: Purpose) -> Stands {
  read_csv(folder, "stands.csv", file => places.read_stands(file, stations, terrain, purpose))
}

fn read_folder(folder: Path, take purpose: Purpose = :listing) -> (Stands, Climate) {
  rules = read_thresholds(folder)
  stations = read_csv(folder, "stations.csv", places.read_stations)
  var stands = read_stands(folder, stations, rules.terrain, purpose)
  records = read_csv(folder, "weather.csv", file => readings.read(file, stations.names, rules))

  // A season whose weather is complete needs no normals.
  usual = read_csv(
    folder,
    "normals.csv",
    file => normals.read(file, stations.names),
  ) catch io.Error { reason: :missing, .. } {
    Normals.empty(stations.elevations.size)
  }

  climate = Climate(rules, records, usual)
  lacks = forecast.lacks(climate)
  if lacks.all(lack => lack is none) { return (stands, climate) }

  // A stand needs weather even if it has no trap, so this takes the ones that were sifted out too.
  if purpose is :lookup(some(_)) {
    stands = read_stands(folder, stations, rules.terrain, :lookup(none))
  }

  forecast.check(lacks, stations.names, Coding(rules.terrain), stands.sites) catch e {
    fail BadFile { name: "normals.csv", message: e.message }
  }

  (stands, climate)
}

// Few stands have a trap, so a first look at traps.csv saves keeping the rest.
fn compare_traps(folder: Path, is_csv: Bool, may_sift: Bool) {
  path: Path = "{folder}/traps.csv"
  before = io.stat(path) catch _ { none }
  (stands, climate) =
    read_folder(folder, :lookup(if may_sift { traps.sieve_for(path) } else { none }))
  index = (take stands.index) else panic("it was asked for")
  catches = read_csv(folder, "traps.csv", file => {
    traps.read(file, stands.roster, index, climate.rules.season)
  }) catch BadFile(mistake) {
    // If the file has changed since that look, it may name a stand that wasn't kept.
    if not may_sift or io.stat(path) == before { fail mistake }
    return compare_traps(folder, is_csv, may_sift: false)
  }

  reports.catches(climate, stands.roster, stands.sites, catches, is_csv)
}

// Huge pages save a tenth of a large run's time. They'd slow down a small one, and so would
// threads.
fn prepare_for(folder: Path) {
  size = ["stands", "weather", "traps"].sum(
    name => (io.stat("{folder}/{name}.csv") catch _ { none })?.size else 0
  )
  if size > 16 << 20 { cores.use_huge_pages() }
  if size < 64 << 10 { cores.at_most(1) }
}

fn run(command: Command, is_csv: Bool) {
  :flights(given, _) | :traps(given) | :inspect(given, _) = command
  prepare_for(given.path())
  match command {
    :flights(folder, options) => {
      (stands, climate) = read_folder(folder.path())
      if options.spread is some(spread) {
        return reports.flight_ranges(climate, stands.roster.pieces, stands.sites, spread, is_csv)
      }

      reports.flights(climate, stands.roster.pieces, stands.sites, is_csv)
    }
    :traps(folder) => compare_traps(folder.path(), is_csv, may_sift: true)
    :inspect(folder, options) => {
      (stands, climate) = read_folder(folder.path())
      last_day = climate.rules.season.last_day
      if options.on > last_day { fail SeasonIsOver { last_day } }
      week = if options.weekdays { some(Week(climate.rules.season)) } else { none }
      if options.spread is some(spread) {
        return reports.inspection_ranges(
          climate, stands.roster, stands.sites, options.on, week, spread, is_csv,
        )
      }

      reports.inspections(
        climate,
        (take stands.roster).into_pieces(),
        take stands.sites,
        options.on,
        week,
        is_csv,
      )
    }
  }
}

fn main() -> u8 {
  options = cli.read<Options>("beetles") catch e { return cli.report(e) }
  run(options.command, options.csv) catch e {
    return match e {
      BadFile(file) => io.report(1, "beetles: {file.name}: {system.unquoted_line(file.message)}")
      SeasonIsOver(over) =>
        io.report(2, "beetles: --on is after the season, which ends on {over.last_day}")
      io.Error(reason) => io.report(2, "beetles: {reason}")
      OutputLost(lost) => io.report(3, "beetles: the output is incomplete: {lost.reason}")
    }
  }

  0
}
