import random
import ./rows { Names }
import ./samples { date, round_thresholds, source }
import ./units { Temperatures, Tenths }

const header = "station,date,mean,max\n"
const flat_normals = "station,month,mean,max\nv,5,11,15\nv,6,11,15\nv,7,11,15\n"

fn one_station() -> Names {
  var stations = Names("station")
  stations.add("v")
  stations
}

// The season is June, and a gap of up to 2 days is bridged.
fn june_climate(text: Str, normals_text: Str) -> Climate {
  stations = one_station()
  records = readings.read(source(text), stations, round_thresholds())
  Climate(round_thresholds(), records, normals.read(source(normals_text), stations))
}

fn june(text: Str, normals_text: Str = flat_normals) -> Filled {
  june_climate(text, normals_text).fill(0)
}

fn Filled.days(self) -> List<Temperatures> {
  List.filled_by(@means.size, day => {
    Temperatures { mean: Tenths.units(@means[day]), max: Tenths.units(@highs[day]) }
  })
}

fn refusal(lines: Str) -> Text {
  stations = one_station() catch _ { panic("its name is new") }
  _ = readings.read(source("{header}{lines}"), stations, round_thresholds()) catch e {
    return "{e}"
  }

  "accepted"
}

test "a short gap is bridged, and a long one and the future come from the normals" {
  filled = june("{header}v,2026-06-08,5,9\nv,2026-06-01,20,26\nv,2026-06-04,23,29\n")
  expect filled.days()[..9].map(day => day.mean) == [20, 21, 22, 23, 11, 11, 11, 5, 11]
  expect filled.days()[..9].map(day => day.max) == [26, 27, 28, 29, 15, 15, 15, 9, 15]
  expect filled.days().size == 30
  expect not filled.coverage.is_filled_by(0) and filled.coverage.is_filled_by(1)
}

test "a reading outside the season can be the end of a gap" {
  filled = june("{header}v,2026-05-31,20,26\nv,2026-06-02,22,28\n")
  expect filled.days()[0] == Temperatures { mean: 21, max: 27 }
  expect filled.coverage.measured_days == 0
}

test "half a reading is kept, and the other half is made to fit it" {
  filled = june("{header}v,2026-06-01,,9\nv,2026-06-02,20,\n")
  expect filled.days()[..2]
    == [Temperatures { mean: 9, max: 9 }, Temperatures { mean: 20, max: 20 }]
  expect filled.coverage.measured_days == 0
}

test "an estimate is used, but counts as filled in" {
  filled = june("""
    station,date,mean,max,{each("estimated", " Estimated")}
    v,2026-06-01,20,26,
    v,2026-06-02,20,26,false
    v,2026-06-03,21,27,true
    """)

  expect filled.days()[2] == Temperatures { mean: 21, max: 27 }
  expect filled.coverage.measured_days == 2
}

test "an estimate counts as filled in, though its heading has a character that can't be seen" {
  heading = each("estimated\u{a0}", "\u{feff}estimated", "estimated\u{200b}")
  filled = june("station,date,mean,max,{heading}\nv,2026-06-01,20,26,true\n")
  expect filled.coverage.measured_days == 0
}

test "other columns are ignored, even if two have the same heading" {
  headings = "station,date,mean,flag,max,{each("flag", "Flag")},estimated"
  filled = june("{headings}\nv,2026-06-01,20,ok,26,ok,\n")
  expect filled.days()[0] == Temperatures { mean: 20, max: 26 }
}

test "the normals are only needed where a day can't be bridged" {
  no_normals = "station,month,mean,max\n"
  whole = date("2026-06-01").through(date("2026-06-30")).map(day => "v,{day},20,25\n")
  expect june(header + whole.join(""), no_normals).coverage.measured_days == 30
  expect june(header + whole[..29].join(""), no_normals) fails Unfillable {
    date: time.Date { day: 30, .. },
    month: 6,
  }
}

// Every month has the same normal, except one, which has this one or none.
fn normals_with(month: Int, degrees: Int?) -> Text {
  var text = "station,month,mean,max\n"
  for other in 1..=12 {
    normal = if other == month { degrees else continue } else { 11 }
    text.add("v,{other},{normal},{normal}\n")
  }

  text
}

test "a missing normal is refused only for the first day that it would change" (seed: u64) {
  var rng = random.new(seed)
  gaps = List.filled_by(rng.below(3), _ => (rng.between(1, 30), rng.below(8)))
  var text: Text = header
  for day in date("2026-06-01").through(date("2026-06-30")) {
    if gaps.any(((last, size)) => last - size < day.day <= last) { continue }
    text.add("v,{day},20,25\n")
  }

  for month in 4..=8 {
    (cold, hot) = (june(text, normals_with(month, -90)), june(text, normals_with(month, 60)))
    changed = List.filled_by(30, day => cold.means[day] != hot.means[day]).find(true)
    expected =
      changed.map(day => Unfillable { date: round_thresholds().season.date_of(day), month })
    expect june_climate(text, normals_with(month, none)).lack(0) == expected
  }
}

test "a wrong row is refused" {
  expect refusal("v,2026-06-01,1,2\nv,2026-06-01,,") == "line 3: station v has 2026-06-01 twice"
  expect refusal("v,1999-06-01,1,2\nv,1999-06-01,,") == "line 3: station v has 1999-06-01 twice"
  expect refusal("v,2026-06-01,2.1,2") == "line 2: the mean is above the maximum"
  expect refusal("w,2026-06-01,1,2") == "line 2: there's no station named w"
  expect refusal("v,2026-06-01,-999,2").contains("line 2")
  expect refusal("v,2026-06-31,1,2").contains("line 2")
}

// Returns the first days of June in the warm case and in the cool one, as "mean/max".
fn moved_by(spread: Spread, lines: [Str]) -> List<Text> {
  rows = List.filled_by(lines.size, day => "v,2026-06-0{day + 1},{lines[day]}\n")
  climate = june_climate("station,date,mean,max,estimated\n{rows.join("")}", flat_normals)
  cases = climate.cases(0, climate.fill(0), spread)
  [cases.warm, cases.cool].map(case => {
    case.days()[..lines.size].map(day => "{day.mean}/{day.max}").join(" ").replace(".0", "")
  })
}

test "the cases move what was filled in or estimated, and nothing that was measured" {
  expect moved_by(1.5, ["10,20,", ",,", "12,22,false", "12,22,true", "13,23,", ",,"]) == [
    "10/20 12.5/22.5 12/22 13.5/23.5 13/23 12.5/16.5",
    "10/20 9.5/19.5 12/22 10.5/20.5 13/23 9.5/13.5",
  ]
}

test "a moved temperature stops at the day's measured one, but not at an estimate" {
  expect moved_by(5, [",12,"]) == ["12/12", "6/12"]
  expect moved_by(5, ["14,,"]) == ["14/20", "14/14"]
  expect moved_by(5, [",12,true"]) == ["16/17", "6/7"]
  expect moved_by(5, ["14,,true"]) == ["19/20", "9/10"]
}

test "a moved temperature stops at -90 or 60 degrees" {
  expect moved_by(10, ["45,55,true", "-85,-75,true"]) == ["55/60 -75/-65", "35/45 -90/-85"]
}
