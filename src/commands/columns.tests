// How a file's columns are found, and that a forecast never passes as measured. The plain version
// finds its columns with the same function, so these tests don't ask it.
import csv
import random
import server/scenarios
import ../folders { name_parts, on_one_line, pick }
import ../samples { date }
import ./sample { Sample, commands, file_names, forecast, north, ridge, south }

// Returns the same rows, with other columns among their own, and their headings typed in other
// ways.
fn with_other_columns(edit rng: random.Rng, text: Str) -> Text {
  var lines = csv.rows(text, ',')
  unseen = ["", "", " ", "\t", "\u{a0}", "\u{200b}", "\u{feff}"]
  for edit heading in lines[0] {
    typed: Text = if rng.chance(0.5) { heading.upper_ascii() } else { heading }
    heading = "{pick(edit rng, unseen)}{typed}{pick(edit rng, unseen)}"
  }

  others = ["", "flag", "Flag", on_one_line(pick(edit rng, name_parts))]
  for _ in 0..rng.below(6) {
    at = rng.between(0, lines[0].size)
    for edit line in lines { line.insert(at, pick(edit rng, others)) }
  }

  var writer = csv.Writer.for_programs(',')
  for line in lines { writer.write_row(line) }
  "\n".repeat(rng.below(3)) + writer.take_text()
}

fn reports_for(folder: Sample) -> List<Text> {
  commands.map(arguments => folder.output("{arguments} --csv"))
}

test "other columns change no report, and hide no mistake" (seed: u64) with scenarios {
  var rng = random.new(seed)
  var folder = Sample()
  folder.set_stands([north("summit", 2500), ridge, south("slope", 500)])
  folder.set_weather([forecast(30, 30)])
  folder.add_line("traps", "slope,2026-05-08,2026-05-12,300")
  folder.add_line("traps", "summit,2026-05-08,2026-05-14,0")
  before = reports_for(folder)
  for name in file_names {
    folder.set_file(name, with_other_columns(edit rng, folder.csv_files[name]))
  }

  expect reports_for(folder) == before

  twice = with_other_columns(edit rng, "station,elevation,elevation\nvalley,500,900\n")
  folder.set_file("stations", twice)
  folder.expect_refusal("flights in", "stations.csv: two columns are named elevation")

  valid = with_other_columns(edit rng, "station,elevation\nvalley,500\n")
  folder.set_file("stations", "{valid}\"")
  line = valid.count("\n") + 1
  folder.expect_refusal("flights in", "stations.csv: a quote isn't closed, on line {line}")
}

// Each row has the station and the date, and then the `early` cells, or from 6 May the `late` ones.
fn weather_csv(headings: Str, early: Str, late: Str) -> Text {
  days = date("2026-05-01").through(date("2026-05-24"))
  lines = days.map(day => "valley,{day},{if day.day < 6 { early } else { late }}\n")
  "station,date,{headings}\n{lines.join("")}"
}

const needs_estimated = "weather.csv: there's no column named estimated, which a file with other "
  + "columns needs (an empty column will do if everything was measured)"

test "weather that has another column is refused without estimated" with scenarios {
  var folder = Sample()
  folder.set_file(
    "weather",
    each(
      weather_csv("mean,max,estimate", "18,24,", "18,24,true"),
      weather_csv("mean,flag,max,flag", "18,ok,24,ok", "18,ok,24,ok"),
      weather_csv("mean,max,", "18,24,", "18,24,true"),
    ),
  )

  folder.expect_all_to_refuse(needs_estimated)
}

test "weather that has estimated may have other columns too" with scenarios {
  var folder = Sample()
  folder.set_file(
    "weather",
    weather_csv("mean,flag,max,flag,Estimated", "18,ok,24,ok,", "18,ok,24,ok,true"),
  )
  expect folder.output("flights in") == """
    stand  flight  date
    ridge       1  2026-05-03
    ridge       2  2026-05-12*

    * depends on filled-in weather
    """
}

test "forecasts are marked or refused, whatever their heading is" (seed: u64) with scenarios {
  var rng = random.new(seed)
  from = rng.between(0, 9)
  to = rng.between(from, 9)
  slip = pick(edit rng, ["", "", "e", "d", "_", "?", "é", "a b", "a\u{200b}b", "forecast"])
  mistyped = "estimated"[..from] + slip + "estimated"[to..]
  heading: Text = pick(edit rng, [mistyped, mistyped, "estimated", ""])

  var folder = Sample()
  measured = with_other_columns(edit rng, weather_csv("mean,max", "18,24", "18,24"))
  folder.set_file("weather", measured)
  if csv.rows(measured, ',')[0].size == 4 {
    expect reports_for(folder) == reports_for(Sample())
  } else {
    folder.expect_all_to_refuse(needs_estimated)
  }

  flagged = weather_csv("mean,max,{heading}", "18,24,", "18,24,true")
  folder.set_file("weather", with_other_columns(edit rng, flagged))
  if heading == "estimated" {
    expect folder.columns("flights in", "date_filled_in") == ["false", "true"]
  } else {
    folder.expect_all_to_refuse(needs_estimated)
  }
}
