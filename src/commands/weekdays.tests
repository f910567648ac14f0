// How --weekdays moves the deadlines. In May 2026, the 2nd, 9th and 16th are Saturdays.
import random
import server/scenarios
import ../folders { pick }
import ../samples { date, random_thresholds }
import ../units { Tenths }
import ./sample {
  ReportRow, Sample, forecast, measured, mild_days, north, ridge, south, visit_headings,
}
import ./spread { early_and_real, expect_no_range_if_settled, is_in_range }

const mill = north("mill", 600)
const shady = north("shady", 700)
const sunny = south("sunny", 300)
const hillside: List<Text> = [north("peak", 2000), shady, ridge, mill, south("bank", 500), sunny]

const deadline = "deadline,deadline_filled_in,days_left"

test "a Saturday moves to Friday, and a Sunday to Monday" with scenarios {
  var folder = Sample()
  folder.set_stands(hillside)
  folder.set_weather(mild_days(4))
  expect folder.output("inspect in --on 2026-05-05 --weekdays") == """
    stand  brood  stage        deadline     days_left
    sunny      1  egg          2026-05-07*          2
    ridge      1  egg          2026-05-08*          3
    bank       1  egg          2026-05-08*          3
    mill       1  egg          2026-05-11*          6
    shady      1  egg          2026-05-12*          7
    peak       0  young adult  none*

    * depends on filled-in weather
    """
}

test "stands that tie once they're moved keep their order" with scenarios {
  var folder = Sample()
  folder.rules.removal_margin_days = 3
  folder.set_stands([north("upper", 800), shady, mill, ridge])
  expect folder.output("inspect in --on 2026-05-06 --weekdays --csv") == """
    {visit_headings}
    ridge,1,larva,false,2026-05-08,false,2
    shady,1,egg,false,2026-05-11,false,5
    mill,1,egg,false,2026-05-11,false,5
    upper,1,egg,false,2026-05-13,false,7
    """
}

test "earliest and latest move off the weekend too" with scenarios {
  var folder = Sample()
  folder.set_stands(hillside + [north("pass", 1350)])
  folder.set_weather(mild_days(4))
  expect folder.output("inspect in --on 2026-05-05 --weekdays --spread 2") == """
    stand  brood  stage        deadline     days_left  earliest     latest
    sunny      1  egg          2026-05-07*          2  2026-05-06*  2026-05-07*
    pass       0  young adult  2026-05-12*          7  2026-05-06*  none*
    bank       1  egg          2026-05-08*          3  2026-05-07*  2026-05-08*
    ridge      1  egg          2026-05-08*          3  2026-05-08*  2026-05-11*
    mill       1  egg          2026-05-11*          6  2026-05-11*  2026-05-14*
    shady      1  egg          2026-05-12*          7  2026-05-11*  2026-05-15*
    peak       0  young adult  none*                   none*        none*

    * depends on filled-in weather
    """
}

test "a deadline can move to before the day that's planned from" with scenarios {
  var folder = Sample()
  folder.set_stands([ridge, mill])
  expect folder.output("inspect in --on 2026-05-09 --weekdays --csv") == """
    {visit_headings}
    ridge,1,pupa,false,2026-05-08,false,-1
    mill,1,larva,false,2026-05-11,false,2
    """
}

test "a deadline moves even if it's before the season" with scenarios {
  var folder = Sample()
  folder.rules.removal_margin_days = 7
  folder.set_stands([shady, ridge])
  expect folder.output("inspect in --on 2026-05-01 --weekdays --spread 1 --csv") == """
    {visit_headings},earliest,latest
    ridge,0,young adult,false,2026-04-24,false,-7,2026-04-24,2026-04-24
    shady,0,young adult,false,2026-04-27,false,-4,2026-04-27,2026-04-27
    """
}

// The brood is ready on the first day that a season can have, and the margin is the longest.
test "the earliest deadline that there can be is printed" with scenarios {
  var folder = Sample()
  folder.set_season("0001-01-01", "0001-01-24")
  folder.rules.flight.spring_degree_days = 1
  folder.rules.removal_margin_days = 366
  folder.set_weather([])
  folder.set_normals(months: [12, 1, 2], mean: 18, high: 24)
  inspect = "inspect in --on 0001-01-01"
  expect folder.columns(inspect, deadline) == ["0000-01-01,true,-366"]
  expect folder.columns("{inspect} --weekdays", deadline) == ["-0001-12-31,true,-367"]
}

// The first day is too cool for growth, so the brood is ready on Monday 4 May.
test "with a margin of one day, a Sunday goes on to the Monday" with scenarios {
  var folder = Sample()
  folder.rules.removal_margin_days = 1
  folder.set_stands([shady])
  folder.set_weather([measured(8, 24)] + mild_days(4))
  inspect = "inspect in --on 2026-05-01"
  expect folder.columns(inspect, deadline) == ["2026-05-03,false,2"]
  expect folder.columns("{inspect} --weekdays", deadline) == ["2026-05-04,false,3"]
}

// The ridge's beetles are ready on Sunday 3 May. Monday is just warm enough for a flight, just too
// cold, or only forecast, and winter rest may begin on it.
test "with no margin, a Sunday goes back to Friday whatever Monday is like" with scenarios {
  var folder = Sample()
  folder.rules.removal_margin_days = 0
  rest = each("2026-05-21", "2026-05-04")
  folder.set_winter_rest(earliest: rest, latest: rest)
  monday = each(measured(12, 16.5), measured(12, 16.4), measured(18, 24), forecast(12, 17))
  folder.set_weather([measured(8, 24)] + mild_days(2) + [monday])
  inspect = "inspect in --on 2026-05-01"
  expect folder.columns(inspect, deadline) == ["2026-05-03,false,2"]

  ranges = "{inspect} --weekdays --spread 1"
  expect folder.columns(ranges, "{deadline},earliest,latest")
    == ["2026-05-01,false,0,2026-05-01,2026-05-01"]
  expect folder.columns("{inspect} --weekdays", visit_headings)
    == folder.columns(ranges, visit_headings)
}

// April's first five days are measured, and the brood is ready on the last, which is a Sunday. The
// normals say that Monday is too cold for a flight.
test "a safe Sunday doesn't move to a Monday that may turn out warm" with scenarios {
  var folder = Sample()
  folder.set_season("2026-04-01", "2026-04-15")
  folder.rules.removal_margin_days = 0
  folder.rules.flight.spring_degree_days = 50
  folder.set_weather(List.filled(5, measured(18.3, 22)))
  folder.set_normals(months: [4], mean: 7, high: 12)
  folder.add_line("normals", "valley,3,3,8")
  inspect = "inspect in --on 2026-04-03"
  expect folder.columns(inspect, deadline) == ["2026-04-05,false,2"]
  expect folder.columns("{inspect} --weekdays", deadline) == ["2026-04-03,false,0"]
}

// Three days were measured, and the normals are too cold for a flight.
fn no_margin_before_a_cold_spell() -> Sample {
  var folder = Sample()
  folder.rules.removal_margin_days = 0
  folder.set_stands([shady, ridge, sunny])
  folder.set_weather(mild_days(3))
  folder.set_normals(months: [4, 5, 6], mean: 14, high: 15)
  folder
}

test "with no margin, a Sunday is listed among the Fridays" with scenarios {
  var folder = no_margin_before_a_cold_spell()
  folder.rules.flight.spring_degree_days = 30
  expect folder.output("inspect in --on 2026-05-01 --weekdays") == """
    stand  brood  stage        deadline     days_left
    ridge      0  young adult  2026-05-01           0
    sunny      0  young adult  2026-05-01           0
    shady      0  young adult  2026-05-05*          4

    * depends on filled-in weather
    """
}

test "with no margin, a Sunday goes to Friday in earliest and latest too" with scenarios {
  var folder = no_margin_before_a_cold_spell()
  folder.rules.flight.spring_degree_days = 72
  expect folder.output("inspect in --on 2026-05-02 --weekdays --spread 1 --csv") == """
    {visit_headings},earliest,latest
    sunny,0,young adult,false,2026-05-06,true,4,2026-05-06,2026-05-06
    ridge,0,young adult,false,2026-05-08,true,6,2026-05-08,2026-05-12
    shady,0,young adult,false,2026-05-15,true,13,2026-05-13,2026-05-19
    """
}

fn is_weekend(cell: Str) -> Bool { cell != "none" and date(cell).weekday() > 5 }

fn by_stand(rows: [ReportRow]) -> Map<Text, ReportRow> { Map.of(rows, row => (row["stand"], row)) }

// This doesn't ask the plain version, or say which way a date moves.
test "--weekdays keeps every rule, before and after the weather is in" (seed: u64) with scenarios {
  var rng = random.new(seed)
  var rules = random_thresholds(edit rng, 20)
  rules.removal_margin_days = pick(edit rng, [0, 0, 0, 1, rng.below(9)])
  spread = Tenths.units(pick(edit rng, [0, 20, 100, 100]))
  (early, real) = early_and_real(edit rng, rules, spread)
  inspect = "inspect in --on {rules.season.date_of(rng.between(-1, 12))}"

  unmoved = by_stand(early.rows("{inspect} --spread {spread}"))
  moved = by_stand(early.rows("{inspect} --spread {spread} --weekdays"))
  settled = by_stand(real.rows("{inspect} --weekdays"))
  flown =
    Map.of(real.rows("flights in"), row => ((row["stand"], row["flight"].to_int()), row["date"]))
  expect moved.size == unmoved.size
  for stand, row in moved {
    (before, after) = (unmoved[stand], settled[stand])
    for heading in ["deadline", "earliest", "latest"] {
      (day, was) = (row[heading], before[heading])
      expect not is_weekend(day) and (day == was or is_weekend(was))

      // The brood is ready when the margin has passed.
      if day != "none" {
        expect date(day).day_number() <= date(was).day_number() + rules.removal_margin_days
      }
    }

    for mark in ["stage_filled_in", "deadline_filled_in"] { expect row[mark] == before[mark] }
    expect is_in_range(row, after["deadline"])
    expect_no_range_if_settled(row, "deadline", spread)
    if flown.get((stand, after["brood"].to_int().map(brood => brood + 1))) is some(flight) {
      expect after["deadline"] < flight
    }
  }
}
