// What `inspect` lists, with neither --spread nor --weekdays.
import server/scenarios
import ./sample { Sample, measured, mild_days, north, ridge, south }

test "stands are listed by deadline, which moves on once a brood has flown" with scenarios {
  var folder = Sample()
  folder.set_stands([north("summit", 2500), north("mill", 600), ridge, south("slope", 500)])
  folder.set_weather(mild_days(11))
  expect folder.output("inspect in --on 2026-05-10") == """
    stand   brood  stage        deadline     days_left
    slope       1  young adult  2026-05-08          -2
    ridge       1  young adult  2026-05-09          -1
    mill        1  pupa         2026-05-11*          1
    summit      0  young adult  none*

    * depends on filled-in weather
    """

  expect folder.output("inspect in --on 2026-05-13") == """
    stand   brood  stage         deadline     days_left
    mill        1  young adult*  2026-05-11*         -2
    slope       2  egg*          2026-05-16*          3
    ridge       2  egg*          2026-05-18*          5
    summit      0  young adult*  none*

    * depends on filled-in weather
    """
}

// Winter rest begins on 4 May, except in Šumava, which is low enough to stay warm.
test "a brood that's still waiting loses its deadline the day after rest begins" with scenarios {
  var folder = Sample()
  folder.set_winter_rest(earliest: "2026-05-03", latest: "2026-05-21")
  folder.rules.winter_rest.temperature = 10
  folder.set_stands([north("森林", 900), ridge, north("Šumava", 0)])
  folder.set_weather(mild_days(2) + List.filled(22, measured(9, 12)))
  expect folder.output("inspect in --on 2026-05-04") == """
    stand   brood  stage         deadline    days_left
    ridge       0  ready to fly  2026-04-30         -4
    Šumava      1  egg           2026-05-15         11
    森林        0  young adult   none
    """

  expect folder.output("inspect in --on 2026-05-05") == """
    stand   brood  stage         deadline    days_left
    Šumava      1  egg           2026-05-15         10
    森林        0  young adult   none
    ridge       0  ready to fly  none
    """
}

test "--on can't be after the season" with scenarios {
  Sample().expect_refusal(
    "inspect in --on 2026-05-25",
    "--on is after the season, which ends on 2026-05-24",
    exit_code: 2,
  )
}
