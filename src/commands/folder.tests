// What a folder has to hold, and how a mistake in it is reported.
import server/scenarios
import ./sample { Sample, commands, mild_days, north, ridge, south }

test "a mistake in a file is reported with the file's name" with scenarios {
  var folder = Sample()
  folder.set_weather(mild_days(12))
  folder.set_file("normals", "station,month,mean,max\n")
  folder.expect_refusal(
    "flights in",
    "normals.csv: station valley needs month 4, to fill in its weather for 2026-05-13",
  )

  folder.add_line("stands", "far,hill,1,north")
  folder.expect_refusal("flights in", "stands.csv: line 3: there's no station named hill")
  folder.expect_refusal(
    "flights out",
    `"out/thresholds.json": no such file or folder`,
    exit_code: 2,
  )
}

test "a season whose weather is complete needs no normals.csv" with scenarios {
  var folder = Sample()
  folder.csv_files.swap_remove("normals")
  for arguments in commands {
    expect folder.output(arguments) == Sample().output(arguments)
  }
}

test "a season that ends on a 15th doesn't need the next month's normal" with scenarios {
  var folder = Sample()
  folder.set_season("2026-05-01", "2026-05-15")
  folder.set_weather(mild_days(4))
  with_june = folder.rows("flights in")
  folder.set_normals(months: [4, 5], mean: 18, high: 24)
  expect folder.rows("flights in") == with_june
}

test "traps refuses a stand that lacks weather, even if it has no trap" with scenarios {
  var folder = Sample()
  folder.add_line("stands", "far,unused,1,north")
  folder.set_catches([])
  folder.expect_refusal(
    "traps in",
    "normals.csv: station unused needs month 4, to fill in its weather for 2026-05-01",
  )
}

test "the day after a 15th needs the next month's normal" with scenarios {
  var folder = Sample()
  folder.set_weather(mild_days(4))
  folder.set_normals(months: [4, 5], mean: 18, high: 24)
  folder.expect_refusal(
    "flights in",
    "normals.csv: station valley needs month 6, to fill in its weather for 2026-05-16",
  )
}

test "traps refuses a stand that's listed twice, even if it has no trap" with scenarios {
  var folder = Sample()
  folder.set_stands([north("mill", 600), ridge, south("mill", 700)])
  folder.expect_refusal("traps in", "stands.csv: line 4: stand mill is listed twice")
}
