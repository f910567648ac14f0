// These tests run the real main on a simulated machine.
import json
import random
import server/scenarios { CommandResult, read_file, run_command, start_command, write_file }
import ./folders { name_parts, on_one_line, pick, random_folder }
import ./samples { date, random_thresholds, random_weather, round_thresholds, thresholds_json }
import ./units { Tenths }

// Runs a scene on a simulated machine that has the real main, and these files.
pub fn with_files(files: [(Str, [u8])], scene: fn()) {
  scenarios.run(main, autostart: false, files: files, scene)
}

const stands_csv = """
  stand,station,elevation,exposure
  summit,valley,2500,north
  shade,valley,500,north
  slope,valley,500,south
  """

const traps_csv = """
  stand,first_day,last_day,beetles
  slope,2026-06-01,2026-06-07,300
  shade,2026-06-01,2026-06-07,4
  shade,2026-06-08,2026-06-12,300
  summit,2026-06-08,2026-06-14,0
  """

// The first 12 days of June were measured, and the normals carry on in the same way. That's 7
// degree-days a day in the shade, 10 on the slope, and none on the summit.
fn with_tool(scene: fn()) {
  measured = date("2026-06-01").through(date("2026-06-12")).map(day => "valley,{day},17,22\n")
  scenarios.run(
    main,
    autostart: false,
    files: [
      ("in/thresholds.json", thresholds_json),
      ("in/stations.csv", "station,elevation\nunused,0\nvalley,500\n"),
      ("in/stands.csv", stands_csv),
      ("in/traps.csv", traps_csv),
      ("in/weather.csv", "station,date,mean,max\n{measured.join("")}"),
      (
        "in/normals.csv",
        "station,month,mean,max\nvalley,5,17,22\nvalley,6,17,22\nvalley,7,17,22\n",
      ),
    ],
    scene,
  )
}

fn expect_output(arguments: Str, lines: Str) {
  expect run_command(arguments) == CommandResult { stdout: "{lines}\n" }
}

fn expect_refusal(arguments: Str, exit_code: u8, message: Str) {
  expect run_command(arguments) == CommandResult { exit_code, stderr: "beetles: {message}\n" }
}

// Returns the cells of a report's rows, without the header.
fn csv_rows(arguments: Str) -> List<List<Text>> {
  printed = run_command("{arguments} --csv")
  expect printed.exit_code == 0
  printed.stdout.replace("\"", "").lines()[1..].map(line => line.split(',').map(cell => copy cell))
}

const may_thresholds = """
  \{
    "season": \{"first_day": "2026-05-01", "last_day": "2026-05-12"},
    "flight": \{"temperature": 16.5, "spring_degree_days": 20},
    "growth": \{
      "base": 8, "ceiling": 30,
      "degree_days": \{"egg": 10, "larva": 10, "pupa": 10, "young_adult": 10}
    },
    "winter_rest": \{
      "earliest": "2026-05-12", "latest": "2026-05-12", "temperature": 0, "cold_days": 5
    },
    "terrain": \{"cooling_per_100_m": 0.65, "exposures": \{"north": 0}},
    "traps": \{"swarm_per_week": 500, "flight_days": 3},
    "longest_gap_days": 3,
    "removal_margin_days": 1
  }
  """

const one_stand = "stand,station,elevation,exposure\nridge,valley,500,north\n"

// Each row has the station and the date, and then the `early` cells, or from 6 May the `late` ones.
fn may_weather(headings: Str, early: Str, late: Str) -> Text {
  days = date("2026-05-01").through(date("2026-05-12"))
  lines = days.map(day => "valley,{day},{if day.day < 6 { early } else { late }}\n")
  "station,date,{headings}\n{lines.join("")}"
}

// A season of 12 warm days, with flights on 3 and 8 May.
fn in_may(scene: fn()) {
  scenarios.run(
    main,
    autostart: false,
    files: [
      ("in/thresholds.json", may_thresholds),
      ("in/stations.csv", "station,elevation\nvalley,500\n"),
      ("in/stands.csv", one_stand),
      ("in/weather.csv", may_weather("mean,max", "18,24", "18,24")),
      ("in/traps.csv", "stand,first_day,last_day,beetles\nridge,2026-05-01,2026-05-07,900\n"),
    ],
    scene,
  )
}

const spread_thresholds = """
  \{
    "season": \{"first_day": "2026-05-01", "last_day": "2026-05-24"},
    "flight": \{"temperature": 16.5, "spring_degree_days": 20},
    "growth": \{
      "base": 8, "ceiling": 30,
      "degree_days": \{"egg": 20, "larva": 20, "pupa": 20, "young_adult": 20}
    },
    "winter_rest": \{
      "earliest": "2026-05-21", "latest": "2026-05-21", "temperature": 0, "cold_days": 2
    },
    "terrain": \{"cooling_per_100_m": 1, "exposures": \{"north": 0, "south": 3}},
    "traps": \{"swarm_per_week": 500, "flight_days": 3},
    "longest_gap_days": 1,
    "removal_margin_days": 2
  }
  """

// Each stand is "name,elevation,exposure", and each of May's first days is "mean,max,estimated".
// The normals are those of `mild_days`.
fn with_may_normals(rules: Str, stands: [Str], days: [Str], scene: fn()) {
  places = stands.map(stand => "valley,{stand}\n")
  lines = List.filled_by(days.size, day => "valley,2026-05-{(day + 1).zero_pad(2)},{days[day]}\n")
  in_may(() => {
    write_file("in/thresholds.json", rules)
    write_file("in/stands.csv", "station,stand,elevation,exposure\n{places.join("")}")
    write_file("in/weather.csv", "station,date,mean,max,estimated\n{lines.join("")}")
    write_file(
      "in/normals.csv",
      "station,month,mean,max\nvalley,4,18,24\nvalley,5,18,24\nvalley,6,18,24\n",
    )
    scene()
  })
}

fn mild_days(count: Size) -> List<Str> { List<Str>.filled(count, "18,24,") }

const ridge = "ridge,500,north"

// Returns weather.csv as it's known early, and as it could turn out. With no gaps bridged, what's
// filled in is the normal of 15 and 20 degrees, unless the day's other half is in its way.
fn early_and_real(edit rng: random.Rng, season: thresholds.Season, spread: Tenths) -> (Text, Text) {
  var early = "station,date,mean,max,estimated\n"
  var real = copy early
  first_gap = rng.below(season.size())
  all_errors = [-spread, spread, 0, Tenths.units(rng.between(-spread.units, spread.units))]
  errors = pick(edit rng, [all_errors[..1], all_errors[1..2], all_errors[..2], all_errors[..]])
  for day, given in random_weather(edit rng, season.size()) {
    start = "valley,{season.date_of(day)}"
    (mean_error, max_error) = (pick(edit rng, errors), pick(edit rng, errors))
    var mean: Tenths = given.mean, highest: Tenths = given.max
    match if day < first_gap { 0 } else { rng.below(5) } {
      0 => early.add("{start},{mean},{highest},\n")
      1 => {
        early.add("{start},{mean},,\n")
        highest = max(max(mean, 20) + max_error, mean)
      }
      2 => {
        early.add("{start},,{highest},\n")
        mean = min(min(highest, 15) + mean_error, highest)
      }
      3 => {
        early.add("{start},{mean},{highest},true\n")
        (mean, highest) = (mean + mean_error, highest + max_error)
      }
      else => (mean, highest) = (15 + mean_error, 20 + max_error)
    }

    real.add("{start},{mean},{max(mean, highest)},\n")
  }

  (early, real)
}

fn on_a_long_slope(rules: thresholds.Thresholds, weather: Str, scene: fn()) {
  stands = List.filled_by(40, at => "s{at},valley,{50 * at},{["north", "south"][at % 2]}\n")
  usual = List.filled_by(12, month => "valley,{month + 1},15,20\n")
  with_tool(() => {
    write_file("in/thresholds.json", json.encode(rules))
    write_file("in/stands.csv", "stand,station,elevation,exposure\n{stands.join("")}")
    write_file("in/normals.csv", "station,month,mean,max\n{usual.join("")}")
    write_file("in/weather.csv", weather)
    scene()
  })
}

// Each row ends in `earliest` and `latest`. As text, "none" comes after any date.
fn is_in_range(row: [Text], day: Str) -> Bool { row[row.size - 2] <= day <= row[row.size - 1] }

const visit_headings = "stand,brood,stage,stage_filled_in,deadline,deadline_filled_in,days_left"
const mill = "mill,600,north"

fn with_margin(days: Int) -> Text {
  spread_thresholds.replace(`"removal_margin_days": 2`, "\"removal_margin_days\": {days}")
}

// The brood is ready on the first day that a season can have, and the margin is the longest.
fn in_year_one(scene: fn()) {
  rules = with_margin(366)
    .replace("2026-05", "0001-01")
    .replace(`"spring_degree_days": 20`, `"spring_degree_days": 1`)
  with_may_normals(rules, [ridge], [], () => {
    usual = [12, 1, 2].map(month => "valley,{month},18,24\n")
    write_file("in/normals.csv", "station,month,mean,max\n{usual.join("")}")
    scene()
  })
}

test "the earliest deadline that there can be is printed" with scenarios {
  in_year_one(() => {
    expect csv_rows("inspect in --on 0001-01-01")[0][4..] == ["0000-01-01", "true", "-366"]
    expect csv_rows("inspect in --on 0001-01-01 --weekdays")[0][4..]
      == ["-0001-12-31", "true", "-367"]
  })
}

const shady = "shady,700,north"
const hillside = ["peak,2000,north", shady, ridge, mill, "bank,500,south", "sunny,300,south"]

test "a Saturday moves to Friday, and a Sunday to Monday" with scenarios {
  with_may_normals(spread_thresholds, hillside, mild_days(4), () => {
    expect_output(
      "inspect in --on 2026-05-05 --weekdays",
      """
        stand  brood  stage        deadline     days_left
        sunny      1  egg          2026-05-07*          2
        ridge      1  egg          2026-05-08*          3
        bank       1  egg          2026-05-08*          3
        mill       1  egg          2026-05-11*          6
        shady      1  egg          2026-05-12*          7
        peak       0  young adult  none*

        * depends on filled-in weather
        """,
    )
  })
}

test "stands that tie once they're moved keep their order" with scenarios {
  with_may_normals(with_margin(3), ["upper,800,north", shady, mill, ridge], mild_days(24), () => {
    expect_output(
      "inspect in --on 2026-05-06 --weekdays --csv",
      """
        {visit_headings}
        ridge,1,larva,false,2026-05-08,false,2
        shady,1,egg,false,2026-05-11,false,5
        mill,1,egg,false,2026-05-11,false,5
        upper,1,egg,false,2026-05-13,false,7
        """,
    )
  })
}

test "earliest and latest move off the weekend too" with scenarios {
  with_may_normals(spread_thresholds, hillside + ["pass,1350,north"], mild_days(4), () => {
    expect_output(
      "inspect in --on 2026-05-05 --weekdays --spread 2",
      """
        stand  brood  stage        deadline     days_left  earliest     latest
        sunny      1  egg          2026-05-07*          2  2026-05-06*  2026-05-07*
        pass       0  young adult  2026-05-12*          7  2026-05-06*  none*
        bank       1  egg          2026-05-08*          3  2026-05-07*  2026-05-08*
        ridge      1  egg          2026-05-08*          3  2026-05-08*  2026-05-11*
        mill       1  egg          2026-05-11*          6  2026-05-11*  2026-05-14*
        shady      1  egg          2026-05-12*          7  2026-05-11*  2026-05-15*
        peak       0  young adult  none*                   none*        none*

        * depends on filled-in weather
        """,
    )
  })
}

test "a deadline can move to before the day that's planned from" with scenarios {
  with_may_normals(spread_thresholds, [ridge, mill], mild_days(24), () => {
    expect_output(
      "inspect in --on 2026-05-09 --weekdays --csv",
      """
        {visit_headings}
        ridge,1,pupa,false,2026-05-08,false,-1
        mill,1,larva,false,2026-05-11,false,2
        """,
    )
  })
}

test "a deadline moves even if it's before the season" with scenarios {
  with_may_normals(with_margin(7), [shady, ridge], mild_days(24), () => {
    expect_output(
      "inspect in --on 2026-05-01 --weekdays --spread 1 --csv",
      """
        {visit_headings},earliest,latest
        ridge,0,young adult,false,2026-04-24,false,-7,2026-04-24,2026-04-24
        shady,0,young adult,false,2026-04-27,false,-4,2026-04-27,2026-04-27
        """,
    )
  })
}

// The ridge's beetles are ready on Sunday 3 May. Monday is just warm enough for a flight, just too
// cold, or only forecast, and winter rest may begin on it.
test "with no margin, a Sunday goes back to Friday whatever Monday is like" with scenarios {
  rules = with_margin(0).replace("05-21", each("05-21", "05-04"))
  monday = each("12,16.5,", "12,16.4,", "18,24,", "12,17,true")
  with_may_normals(rules, [ridge], ["8,24,"] + mild_days(2) + [monday], () => {
    inspect = "inspect in --on 2026-05-01"
    expect csv_rows(inspect)[0][4..] == ["2026-05-03", "false", "2"]

    moved = csv_rows("{inspect} --weekdays --spread 1")[0]
    expect moved[4..].join(",") == "2026-05-01,false,0,2026-05-01,2026-05-01"
    expect csv_rows("{inspect} --weekdays")[0] == moved[..7]
  })
}

test "with a margin of one day, a Sunday goes on to the Monday" with scenarios {
  with_may_normals(with_margin(1), [shady], ["8,24,"] + mild_days(4), () => {
    expect csv_rows("inspect in --on 2026-05-01")[0][4..] == ["2026-05-03", "false", "2"]
    expect csv_rows("inspect in --on 2026-05-01 --weekdays")[0][4..] == ["2026-05-04", "false", "3"]
  })
}

// April's first five days are measured, and the brood is ready on the last, which is a Sunday. The
// normals say that Monday is too cold for a flight.
test "a safe Sunday doesn't move to a Monday that may turn out warm" with scenarios {
  rules = with_margin(0)
    .replace("2026-05-01", "2026-04-01")
    .replace("2026-05-21", "2026-04-15")
    .replace("2026-05-24", "2026-04-15")
    .replace(`"spring_degree_days": 20`, `"spring_degree_days": 50`)
  measured = [1, 2, 3, 4, 5].map(day => "valley,2026-04-0{day},18.3,22\n")
  in_may(() => {
    write_file("in/thresholds.json", rules)
    write_file("in/weather.csv", "station,date,mean,max\n{measured.join("")}")
    write_file("in/normals.csv", "station,month,mean,max\nvalley,3,3,8\nvalley,4,7,12\n")
    expect csv_rows("inspect in --on 2026-04-03")[0][4..] == ["2026-04-05", "false", "2"]
    expect csv_rows("inspect in --on 2026-04-03 --weekdays")[0][4..] == ["2026-04-03", "false", "0"]
  })
}

// With no margin, and normals that are too cold for a flight.
fn before_a_cold_spell(spring: Int, scene: fn()) {
  rules = with_margin(0).replace(`"spring_degree_days": 20`, "\"spring_degree_days\": {spring}")
  with_may_normals(rules, [shady, ridge, "sunny,300,south"], mild_days(3), () => {
    usual = [4, 5, 6].map(month => "valley,{month},14,15\n")
    write_file("in/normals.csv", "station,month,mean,max\n{usual.join("")}")
    scene()
  })
}

test "with no margin, a Sunday is listed among the Fridays" with scenarios {
  before_a_cold_spell(
    30,
    () => expect_output(
      "inspect in --on 2026-05-01 --weekdays",
      """
        stand  brood  stage        deadline     days_left
        ridge      0  young adult  2026-05-01           0
        sunny      0  young adult  2026-05-01           0
        shady      0  young adult  2026-05-05*          4

        * depends on filled-in weather
        """,
    ),
  )
}

test "with no margin, a Sunday goes to Friday in earliest and latest too" with scenarios {
  before_a_cold_spell(
    72,
    () => expect_output(
      "inspect in --on 2026-05-02 --weekdays --spread 1 --csv",
      """
        {visit_headings},earliest,latest
        sunny,0,young adult,false,2026-05-06,true,4,2026-05-06,2026-05-06
        ridge,0,young adult,false,2026-05-08,true,6,2026-05-08,2026-05-12
        shady,0,young adult,false,2026-05-15,true,13,2026-05-13,2026-05-19
        """,
    ),
  )
}

fn is_weekend(cell: Str) -> Bool { cell != "none" and date(cell).weekday() > 5 }

fn rows_by_stand(arguments: Str) -> Map<Text, List<Text>> {
  Map.of(csv_rows(arguments), row => (row[0], row))
}

// This doesn't ask the plain version, or say which way a date moves.
test "--weekdays keeps every rule, before and after the weather is in" (seed: u64) with scenarios {
  var rng = random.new(seed)
  rules = thresholds.Thresholds {
    ..random_thresholds(edit rng, 20),
    longest_gap_days: 0,
    removal_margin_days: pick(edit rng, [0, 0, 0, 1, rng.below(9)]),
  }

  spread = Tenths.units(pick(edit rng, [0, 20, 100, 100]))
  (early, real) = early_and_real(edit rng, rules.season, spread)
  inspect = "inspect in --on {rules.season.date_of(rng.between(-1, 12))}"
  on_a_long_slope(rules, early, () => {
    (unmoved, visits) = (
      rows_by_stand("{inspect} --spread {spread}"),
      rows_by_stand("{inspect} --spread {spread} --weekdays"),
    )
    write_file("in/weather.csv", real)
    settled = rows_by_stand("{inspect} --weekdays")
    flown = Map.of(csv_rows("flights in"), row => ((row[0], row[1].to_int()), row[2]))
    expect visits.size == unmoved.size
    for stand, row in visits {
      (some(before), some(after)) = (unmoved.get(stand), settled.get(stand)) else panic("it's lost")
      for at in [4, 7, 8] {
        expect not is_weekend(row[at]) and (row[at] == before[at] or is_weekend(before[at]))

        // The brood is ready when the margin has passed.
        if row[at] != "none" {
          expect date(row[at]).day_number()
            <= date(before[at]).day_number() + rules.removal_margin_days
        }
      }

      expect [row[3], row[5]] == [before[3], before[5]]
      expect is_in_range(row, after[4])
      if row[5] == "false" or spread == 0 { expect row[7..] == [row[4], row[4]] }
      if flown.get((stand, after[1].to_int().map(brood => brood + 1))) is some(flight) {
        expect after[4] < flight
      }
    }
  })
}
