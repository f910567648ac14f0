// The tests in this folder run the real main on a simulated machine, and have a file for each
// subject. Each starts from the sample folder, and sets what it needs.
import csv
import json
import server/scenarios { CommandResult, run_command }
import ../main { with_files }
import ../samples { date }
import ../thresholds { Flight, Growth, Season, StageNeeds, Terrain, Thresholds, Traps, WinterRest }
import ../units { Tenths }

pub const file_names = ["stations", "stands", "weather", "normals", "traps"]

// A command finds these files in the folder `in`. `csv_files` goes by name, without the ".csv".
pub data Sample { rules: Thresholds, csv_files: Map<Text, Text> }

// The season is 1 to 24 May 2026, which is from a Friday to a Sunday. Every day was measured and
// mild, and the normals are the same. The one stand is the ridge, whose broods are ready on 2 and
// 11 May, and fly on 3 and 12 May.
pub fn Sample.new() -> Sample {
  var sample = Sample { rules: sample_thresholds(), csv_files: Map() }
  sample.set_file("stations", "station,elevation\nunused,0\nvalley,500\n")
  sample.set_stands([ridge])
  sample.set_weather(mild_days(24))
  sample.set_normals(months: [4, 5, 6], mean: 18, high: 24)
  sample.set_catches(["ridge,2026-05-01,2026-05-07,900"])
  sample
}

// A mild day gives the ridge 10 degree-days, so spring and each stage take it 2 days. A stand gets
// 1 less for each 100 m that it's higher, and 3 more if it faces south.
fn sample_thresholds() -> Thresholds {
  rest = date("2026-05-21")
  Thresholds {
    season: Season { first_day: date("2026-05-01"), last_day: date("2026-05-24") },
    flight: Flight { temperature: 16.5, spring_degree_days: 20 },
    growth: Growth {
      base: 8,
      ceiling: 30,
      degree_days: StageNeeds { egg: 20, larva: 20, pupa: 20, young_adult: 20 },
    },
    winter_rest: WinterRest { earliest: rest, latest: rest, temperature: 0, cold_days: 2 },
    terrain: Terrain {
      cooling_per_100_m: 1,
      exposures: Map.of_pairs([("north", 0), ("south", 3)]),
    },
    traps: Traps { swarm_per_week: 500, flight_days: 3 },
    longest_gap_days: 1,
    removal_margin_days: 2,
  }
}

// Winter rest then begins on the last day.
pub fn Sample.set_season(edit self, first_day: Str, last_day: Str) {
  last = date(last_day)
  @rules = Thresholds {
    ..@rules,
    season: Season { first_day: date(first_day), last_day: last },
    winter_rest: WinterRest { ..@rules.winter_rest, earliest: last, latest: last },
  }
}

pub fn Sample.set_winter_rest(edit self, earliest: Str, latest: Str) {
  @rules.winter_rest = WinterRest {
    ..@rules.winter_rest,
    earliest: date(earliest),
    latest: date(latest),
  }
}

pub fn Sample.set_file(edit self, name: Str, text: Str) { @csv_files[name] = text }
pub fn Sample.add_line(edit self, name: Str, line: Str) { @csv_files[name].add("{line}\n") }

fn Sample.set_rows(edit self, name: Str, headings: Str, rows: [Text]) {
  @set_file(name, "{headings}\n")
  for row in rows { @add_line(name, row) }
}

// These return a row of stands.csv, for a stand at the valley's station, which is at 500 m.
pub fn north(name: Str, elevation: Int) -> Text { "{name},valley,{elevation},north" }
pub fn south(name: Str, elevation: Int) -> Text { "{name},valley,{elevation},south" }

pub const ridge = north("ridge", 500)

// These are named s0, s1 and so on. Each is `rise` higher than the last, and faces the other way.
pub fn long_slope(count: Size, rise: Int) -> List<Text> {
  List.filled_by(count, at => {
    if at % 2 == 0 { north("s{at}", rise * at) } else { south("s{at}", rise * at) }
  })
}

pub fn Sample.set_stands(edit self, rows: [Text]) {
  @set_rows("stands", "stand,station,elevation,exposure", rows)
}

pub data DayWeather { mean: Tenths?, max: Tenths?, is_forecast: Bool = false }

fn DayWeather.cells(self) -> Text {
  halves = [@mean, @max].map(half => half.map(known => "{known}") else "")
  "{halves.join(",")},{if @is_forecast { "true" } else { "" }}"
}

pub fn measured(mean: Tenths?, high: Tenths?) -> DayWeather { DayWeather { mean, max: high } }

pub fn forecast(mean: Tenths, high: Tenths) -> DayWeather {
  DayWeather { mean, max: high, is_forecast: true }
}

pub fn no_reading() -> DayWeather { measured(none, none) }
pub fn mild_days(count: Size) -> List<DayWeather> { List.filled(count, measured(18, 24)) }

// The valley has these readings, from the season's first day on. The normals fill in the rest.
pub fn Sample.set_weather(edit self, days: [DayWeather]) {
  var rows = List<Text>()
  for day, reading in days {
    if reading != no_reading() {
      rows.push("valley,{@rules.season.date_of(day)},{reading.cells()}")
    }
  }

  @set_rows("weather", "station,date,mean,max,estimated", rows)
}

pub fn Sample.set_normals(edit self, months: [Int], mean: Tenths, high: Tenths) {
  rows = months.map(month => "valley,{month},{mean},{high}")
  @set_rows("normals", "station,month,mean,max", rows)
}

pub fn Sample.set_catches(edit self, rows: [Text]) {
  @set_rows("traps", "stand,first_day,last_day,beetles", rows)
}

// Runs a scene on a new machine that has these files.
pub fn Sample.with_files(self, scene: fn()) {
  var files: List<(Text, Text)> = [("in/thresholds.json", json.encode(@rules))]
  for name, text in @csv_files { files.push(("in/{name}.csv", text)) }
  with_files(files.map(file => (file.0[..], file.1.bytes)), scene)
}

pub fn Sample.run(self, arguments: Str) -> CommandResult {
  var printed = CommandResult {}
  @with_files(() => { printed = run_command(arguments) })
  printed
}

// Returns what a command prints, without the last line's ending. It has to succeed.
pub fn Sample.output(self, arguments: Str) -> Text {
  printed = @run(arguments)
  expect printed.exit_code == 0 and printed.stderr == "" and printed.stdout.ends_with("\n")
  printed.stdout.trim_suffix("\n")
}

pub fn Sample.expect_refusal(self, arguments: Str, message: Str, exit_code: Int = 1) {
  expect @run(arguments) == CommandResult { exit_code, stderr: "beetles: {message}\n" }
}

pub const commands = ["flights in", "traps in", "inspect in --on 2026-05-04"]

pub fn Sample.expect_all_to_refuse(self, message: Str) {
  for arguments in commands { @expect_refusal(arguments, message) }
}

pub const visit_headings = "stand,brood,stage,stage_filled_in,deadline,deadline_filled_in,days_left"

// A report's cells, by their headings in CSV.
pub type ReportRow = Map<Text, Text>

pub fn Sample.rows(self, arguments: Str) -> List<ReportRow> {
  lines = csv.rows(@output("{arguments} --csv"), ',') catch e { panic("it isn't CSV: {e}") }
  lines[1..].map(line => Map.of_pairs(List.filled_by(line.size, at => (lines[0][at], line[at]))))
}

// Returns some columns of a report. Commas separate the headings, and each row's cells.
pub fn Sample.columns(self, arguments: Str, headings: Str) -> List<Text> {
  @rows(arguments).map(row => cells_of(row, headings))
}

pub fn cells_of(row: ReportRow, headings: Str) -> Text {
  headings.split(',').map(heading => copy row[heading]).join(",")
}
