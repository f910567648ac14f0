// What `flights` lists.
import server/scenarios
import ../thresholds { StageNeeds }
import ./sample { Sample, mild_days, north, ridge, south }

test "flights are listed, and those after the measured weather are marked" with scenarios {
  var folder = Sample()
  folder.set_stands([north("summit", 2500), ridge, south("slope", 500)])
  folder.set_weather(mild_days(11))
  expect folder.output("flights in") == """
    stand   flight  date
    summit          none*
    ridge        1  2026-05-03
    ridge        2  2026-05-12*
    slope        1  2026-05-03
    slope        2  2026-05-11
    slope        3  2026-05-19*

    * depends on filled-in weather
    """
}

test "a season can have a flight every fifth day" with scenarios {
  var folder = Sample()
  folder.set_season("2026-05-01", "2027-05-01")
  folder.rules.flight.spring_degree_days = 0.1
  folder.rules.growth.degree_days = StageNeeds { egg: 0.1, larva: 0.1, pupa: 0.1, young_adult: 0.1 }
  folder.set_stands([north("summit", 2500), ridge])
  folder.set_weather(mild_days(366))
  folder.set_catches(["ridge,2027-04-28,2027-04-29,300"])

  var flights: List<Text> = ["summit,,none,false"]
  var ranges: List<Text> = ["summit,,none,false,none,none"]
  for number in 1..=73 {
    day = folder.rules.season.date_of(5 * number - 4)
    flights.push("ridge,{number},{day},false")
    ranges.push("ridge,{number},{day},false,{day},{day}")
  }

  headings = "stand,flight,date,date_filled_in"
  expect folder.columns("flights in", headings) == flights
  expect folder.columns("flights in --spread 10", "{headings},earliest,latest") == ranges
  expect folder.columns("traps in", "{headings},days_after,verdict,verdict_filled_in")
    == ["ridge,73,2027-04-27,false,1,confirmed,false"]
}

test "a season may run over New Year" with scenarios {
  var folder = Sample()
  folder.set_season("2026-12-20", "2027-01-20")
  folder.rules.flight.spring_degree_days = 10
  folder.rules.growth.degree_days = StageNeeds { egg: 1, larva: 1, pupa: 1, young_adult: 1 }
  folder.set_weather(mild_days(32))
  expect folder.output("flights in") == """
    stand  flight  date
    ridge       1  2026-12-21
    ridge       2  2026-12-26
    ridge       3  2026-12-31
    ridge       4  2027-01-05
    ridge       5  2027-01-10
    ridge       6  2027-01-15
    """
}

// The mean on 2 May is 13.55, and the brood is only ready on the 3rd if that rounds up. The file
// has a byte-order mark, CR LF and untidy headings too.
test "a gap gets a straight line, on which a half rounds up" with scenarios {
  var folder = Sample()
  folder.set_winter_rest(earliest: "2026-05-08", latest: "2026-05-08")
  folder.rules.flight.spring_degree_days = 16.7
  folder.set_file("weather", "\u{feff}Station,DATE, mean ,Max\r\n")
  folder.add_line("weather", "valley,2026-05-01,10,14\r")
  folder.add_line("weather", "valley,2026-05-03,17.1,20\r")
  for day in 4..=24 {
    folder.add_line("weather", "valley,2026-05-{day.zero_pad(2)},18,24\r")
  }

  folder.csv_files.swap_remove("normals")
  expect folder.output("flights in --csv") == """
    stand,flight,date,date_filled_in
    ridge,1,2026-05-04,true
    """
}
