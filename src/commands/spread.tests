// The ranges that --spread adds to `flights` and `inspect`.
import random
import server/scenarios
import ../folders { pick }
import ../samples { random_thresholds, random_weather }
import ../thresholds { Thresholds }
import ../units { Tenths }
import ./sample {
  DayWeather, ReportRow, Sample, forecast, long_slope, measured, mild_days, no_reading, north,
  ridge, south, visit_headings,
}

const flight_headings = "stand,flight,date,date_filled_in,earliest,latest"

test "a spread lists each flight of the warm case, with its range" with scenarios {
  var folder = Sample()
  folder.set_stands([ridge, north("pass", 1350), north("peak", 2000)])
  folder.set_weather(mild_days(4))
  expect folder.output("flights in --spread 2") == """
    stand  flight  date         earliest     latest
    ridge       1  2026-05-03   2026-05-03   2026-05-03
    ridge       2  2026-05-12*  2026-05-11*  2026-05-14*
    ridge       3  none*        2026-05-19*  none*
    pass        1  none*        2026-05-09*  none*
    peak           none*        none*        none*

    * depends on filled-in weather
    """
}

test "a spread moves a forecast, but not a measured day" with scenarios {
  var folder = Sample()
  folder.set_winter_rest(earliest: "2026-05-10", latest: "2026-05-10")
  folder.set_weather(mild_days(2) + [measured(14, 16.4), forecast(13, 15), forecast(13, 17)])
  expect folder.output("flights in --spread 1.5 --csv") == """
    {flight_headings}
    ridge,1,2026-05-05,true,2026-05-04,2026-05-06
    """
}

test "a spread stops at the measured half of a reading" with scenarios {
  var folder = Sample()
  folder.set_winter_rest(earliest: "2026-05-06", latest: "2026-05-06")
  folder.rules.flight.spring_degree_days = 13
  folder.rules.longest_gap_days = 0
  folder.set_weather([measured(none, 18.5), measured(18, 24)] + List.filled(3, measured(17, none)))
  expect folder.output("flights in --spread 10 --csv") == """
    {flight_headings}
    ridge,1,2026-05-03,true,2026-05-03,2026-05-04
    """
}

test "each case has its own winter rest" with scenarios {
  var folder = Sample()
  folder.set_winter_rest(earliest: "2026-05-05", latest: "2026-05-18")
  folder.rules.winter_rest.temperature = 10
  folder.set_weather(mild_days(9) + [forecast(11, 17), forecast(11, 17)])
  expect folder.output("flights in --spread 2 --csv") == """
    {flight_headings}
    ridge,1,2026-05-03,false,2026-05-03,2026-05-03
    ridge,2,2026-05-14,true,2026-05-13,none
    """
}

test "a spread lists the stands by earliest, and then by deadline" with scenarios {
  var folder = Sample()
  folder.set_stands([
    north("peak", 2000),
    north("upper", 1050),
    ridge,
    north("lower", 480),
    north("pass", 1450),
    south("bank", 650),
  ])

  folder.set_weather(mild_days(4))
  expect folder.output("inspect in --on 2026-05-05 --spread 2 --csv") == """
    {visit_headings},earliest,latest
    upper,0,young adult,false,2026-05-03,true,-2,2026-05-03,2026-05-03
    bank,1,egg,false,2026-05-08,true,3,2026-05-08,2026-05-10
    ridge,1,egg,false,2026-05-09,true,4,2026-05-08,2026-05-11
    lower,1,egg,false,2026-05-09,true,4,2026-05-08,2026-05-11
    pass,0,young adult,false,none,true,,2026-05-10,none
    peak,0,young adult,false,none,true,,none,none
    """
}

test "each case gives a deadline for the brood that the other has in the trees" with scenarios {
  var folder = Sample()
  folder.set_stands([north("shady", 800), ridge, south("sunny", 500)])
  folder.set_weather(mild_days(4))
  expect folder.output("inspect in --on 2026-05-13 --spread 2") == """
    stand  brood  stage  deadline     days_left  earliest     latest
    ridge      2  egg*   2026-05-18*          5  2026-05-08*  none*
    shady      1  pupa*  2026-05-14*          1  2026-05-11*  2026-05-18*
    sunny      2  egg*   2026-05-16*          3  2026-05-14*  2026-05-18*

    * depends on filled-in weather
    """
}

test "a deadline that has no mark has no range" with scenarios {
  var folder = Sample()
  folder.set_stands([ridge, south("sunny", 500)])
  folder.set_weather(mild_days(12))
  expect folder.output("inspect in --on 2026-05-05 --spread 3 --csv") == """
    {visit_headings},earliest,latest
    sunny,1,egg,false,2026-05-08,false,3,2026-05-08,2026-05-08
    ridge,1,egg,false,2026-05-09,false,4,2026-05-09,2026-05-09
    """
}

// Returns a folder as it's known early, and as it could turn out within the spread. No gap is
// bridged, so what's filled in is the normal, unless the day's other half is in its way.
pub fn early_and_real(edit rng: random.Rng, rules: Thresholds, spread: Tenths) -> (Sample, Sample) {
  (usual_mean, usual_high) = (Tenths.units(150), Tenths.units(200))
  var known = List<DayWeather>(), happened = List<DayWeather>()
  first_gap = rng.below(rules.season.size())
  all_errors = [-spread, spread, 0, Tenths.units(rng.between(-spread.units, spread.units))]
  errors = pick(edit rng, [all_errors[..1], all_errors[1..2], all_errors[..2], all_errors[..]])
  for day, given in random_weather(edit rng, rules.season.size()) {
    (mean_error, high_error) = (pick(edit rng, errors), pick(edit rng, errors))
    var mean: Tenths = given.mean, high: Tenths = given.max
    match if day < first_gap { 0 } else { rng.below(5) } {
      0 => known.push(measured(mean, high))
      1 => {
        known.push(measured(mean, none))
        high = max(max(mean, usual_high) + high_error, mean)
      }
      2 => {
        known.push(measured(none, high))
        mean = min(min(high, usual_mean) + mean_error, high)
      }
      3 => {
        known.push(forecast(mean, high))
        (mean, high) = (mean + mean_error, high + high_error)
      }
      else => {
        known.push(no_reading())
        (mean, high) = (usual_mean + mean_error, usual_high + high_error)
      }
    }

    happened.push(measured(mean, max(mean, high)))
  }

  var early = Sample()
  early.rules = Thresholds { ..rules, longest_gap_days: 0 }
  early.set_stands(long_slope(40, rise: 50))
  early.set_normals(List.filled_by(12, month => month + 1), usual_mean, usual_high)
  var real = copy early
  early.set_weather(known)
  real.set_weather(happened)
  (early, real)
}

// As text, "none" comes after any date.
pub fn is_in_range(row: ReportRow, day: Str) -> Bool { row["earliest"] <= day <= row["latest"] }

// `heading` is that of the row's own date.
pub fn expect_no_range_if_settled(row: ReportRow, heading: Str, spread: Tenths) {
  if row["{heading}_filled_in"] == "false" or spread == 0 {
    expect row["earliest"] == row[heading] and row["latest"] == row[heading]
  }
}

// The plain version has the same idea of the cases, so this doesn't ask it.
test "the range holds once weather within the spread has come in" (seed: u64) with scenarios {
  var rng = random.new(seed)
  rules = random_thresholds(edit rng, 60)
  spread = Tenths.units(pick(edit rng, [0, 5, 20, 100, rng.below(101)]))
  (early, real) = early_and_real(edit rng, rules, spread)

  flown = early.rows("flights in --spread {spread}")
  happened = Map.of(real.rows("flights in"), row => ((row["stand"], row["flight"]), row["date"]))
  listed = Set.of(flown.map(row => (row["stand"], row["flight"])))
  expect happened.all((flight, day) => day == "none" or listed.has(flight))
  for row in flown {
    expect_no_range_if_settled(row, "date", spread)
    expect is_in_range(row, happened.get((row["stand"], row["flight"])) else "none")
  }

  inspect = "inspect in --on {rules.season.date_of(rng.between(-1, 59))}"
  visits = early.rows("{inspect} --spread {spread}")
  deadlines = Map.of(real.rows(inspect), row => (row["stand"], row["deadline"]))
  expect visits.size == deadlines.size
  for row in visits {
    expect_no_range_if_settled(row, "deadline", spread)
    expect deadlines.get(row["stand"]) is some(day) and is_in_range(row, day)
  }
}
