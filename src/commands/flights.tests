// What `flights` lists.
import server/scenarios
import ../thresholds { StageNeeds }
import ./sample { Sample, mild_days, north, ridge, south }

test "flights are listed, and those after the measured weather are marked" with scenarios {
  var folder = Sample()
  folder.set_stands([north("summit", 2500), ridge, south("slope", 500)])
  folder.set_weather(mild_days(11))
  expect folder.output("flights in") == """
    stand   flight  date
    summit          none*
    ridge        1  2026-05-03
    ridge        2  2026-05-12*
    slope        1  2026-05-03
    slope        2  2026-05-11
    slope        3  2026-05-19*

    * depends on filled-in weather
    """
}

test "a season can have a flight every fifth day" with scenarios {
  var folder = Sample()
  folder.set_season("2026-05-01", "2027-05-01")
  folder.rules.flight.spring_degree_days = 0.1
  folder.rules.growth.degree_days = StageNeeds { egg: 0.1, larva: 0.1, pupa: 0.1, young_adult: 0.1 }
  folder.set_stands([north("summit", 2500), ridge])
  folder.set_weather(mild_days(366))
  folder.set_catches(["ridge,2027-04-28,2027-04-29,300"])

  var flights: List<Text> = ["summit,,none,false"]
  var ranges: List<Text> = ["summit,,none,false,none,none"]
  for number in 1..=73 {
    day = folder.rules.season.date_of(5 * number - 4)
    flights.push("ridge,{number},{day},false")
    ranges.push("ridge,{number},{day},false,{day},{day}")
  }

  headings = "stand,flight,date,date_filled_in"
  expect folder.columns("flights in", headings) == flights
  expect folder.columns("flights in --spread 10", "{headings},earliest,latest") == ranges
  expect folder.columns("traps in", "{headings},days_after,verdict,verdict_filled_in")
    == ["ridge,73,2027-04-27,false,1,confirmed,false"]
}
