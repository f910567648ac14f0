// How `traps` compares the catches with the flights.
import server/scenarios
import ./sample { Sample, mild_days, north, ridge, south }

test "catches are compared with the flights" with scenarios {
  var folder = Sample()
  folder.set_stands([north("summit", 2500), ridge, south("slope", 500)])
  folder.set_weather(mild_days(11))
  folder.set_catches([
    "slope,2026-05-01,2026-05-07,900",
    "ridge,2026-05-01,2026-05-07,4",
    "ridge,2026-05-08,2026-05-10,300",
    "summit,2026-05-08,2026-05-14,0",
  ])

  expect folder.output("traps in") == """
    stand   first_day   last_day    beetles  flight  date         days_after  verdict
    slope   2026-05-01  2026-05-07      900       1  2026-05-03            0  confirmed
    ridge   2026-05-01  2026-05-07        4       1  2026-05-03            0  not seen
    ridge   2026-05-08  2026-05-10      300       2  2026-05-12*          -2  unexpected
    summit  2026-05-08  2026-05-14        0          none*                    quiet*

    * depends on filled-in weather
    """
}

// 550 beetles are a swarm in seven days, but not in eight. The flight is on 13 May.
test "a catch's first and last days both count" with scenarios {
  var folder = Sample()
  folder.rules.flight.spring_degree_days = 120
  folder.set_catches(["ridge,2026-05-04,2026-05-11,550", "ridge,2026-05-05,2026-05-11,550"])
  expect folder.output("traps in --csv") == """
    stand,first_day,last_day,beetles,flight,date,date_filled_in,days_after,verdict,verdict_filled_in
    ridge,2026-05-04,2026-05-11,550,1,2026-05-13,false,-2,quiet,false
    ridge,2026-05-05,2026-05-11,550,1,2026-05-13,false,-2,unexpected,false
    """
}

test "a catch can't end before it begins" with scenarios {
  var folder = Sample()
  folder.add_line("traps", "ridge,2026-05-08,2026-05-07,1")
  folder.expect_refusal("traps in", "traps.csv: line 3: first_day is after last_day")
}

// 215 beetles in three days are just a swarm. The catch on 7 May is marked, though its flight's
// date isn't, since other weather could bring a nearer flight.
test "a catch may be out of season, only just a swarm, or after the measured days" with scenarios {
  var folder = Sample()
  folder.set_weather(mild_days(4))
  folder.set_catches([
    "ridge,2026-04-20,2026-04-26,600",
    "ridge,2026-05-01,2026-05-03,215",
    "ridge,2026-05-01,2026-05-03,214",
    "ridge,2026-05-07,2026-05-08,900",
    "ridge,2026-05-09,2026-05-10,10",
  ])

  expect folder.output("traps in") == """
    stand  first_day   last_day    beetles  flight  date         days_after  verdict
    ridge  2026-04-20  2026-04-26      600       1  2026-05-03           -7  out of season
    ridge  2026-05-01  2026-05-03      215       1  2026-05-03            0  confirmed
    ridge  2026-05-01  2026-05-03      214       1  2026-05-03            0  not seen
    ridge  2026-05-07  2026-05-08      900       1  2026-05-03*           4  unexpected*
    ridge  2026-05-09  2026-05-10       10       2  2026-05-12*          -2  quiet*

    * depends on filled-in weather
    """
}
