import ./samples { date, source }
import ./units { Temperatures, Tenths }

fn normals_of(lines: Str) -> Normals {
  var stations = Names("station")
  stations.add("valley")
  read(source("station,month,mean,max\n{lines}"), stations)
}

fn Normals.on(self, station: Size, day: time.Date) -> Temperatures {
  stretch = stretches(Season { first_day: day, last_day: day })[0]
  usual = @during(station, stretch)
  Temperatures {
    mean: Tenths.units(usual.means[-stretch.start]),
    max: Tenths.units(usual.highs[-stretch.start]),
  }
}

fn refusal(lines: Str) -> Text {
  _ = normals_of(lines) catch e { return "{e}" }
  "accepted"
}

test "a day's normal lies between the middles of two months" {
  normals = normals_of("valley,12,-3.1,0\nvalley,1,0,6.2\nvalley,2,2,7\nvalley,3,4.9,7\n")
  expect normals.on(0, date("2027-01-15")) == Temperatures { mean: 0, max: 6.2 }
  expect normals.on(0, date("2026-12-31")) == Temperatures { mean: -1.5, max: 3.2 }
  expect normals.on(0, date("2027-01-01")) == Temperatures { mean: -1.4, max: 3.4 }
  expect normals.on(0, date("2028-03-01")).mean == 3.5  // 15 days of a leap February's 29.
  expect normals.on(0, date("2028-03-16")) fails MissingNormal { month: 4 }
}

test "a line is rounded to the nearest tenth, and a half rounds up" {
  expect along_line(0, 1, 1, 3) == 0 and along_line(0, 1, 2, 3) == 1
  expect along_line(0, 1, 1, 2) == 1 and along_line(0, -1, 1, 2) == 0
}

test "a wrong row is refused" {
  expect refusal("valley,1,0,1\nvalley,1,0,1").contains("line 3: station valley has month 1 twice")
  expect refusal("valley,1,2,1").contains("line 2: the mean is above the maximum")
  expect refusal("hill,1,0,1").contains("line 2: there's no station named hill")
  expect refusal("valley,13,0,1").contains("line 2")
}
