// Compares the commands with the plain version, byte for byte, on generated folders.
import random
import system
import server/scenarios
import ../folders { pick, random_folder }
import ../plain_reports { Report }
import ../rows { BadInput }
import ../units { Tenths }
import ./sample { Sample }

fn expect_plain_output(folder: Sample, arguments: Str, plain: fn() -> Report fails BadInput) {
  report = plain() catch e {
    return folder.expect_refusal(arguments, "{system.unquoted_line(e.message)}")
  }

  expect "{folder.output(arguments)}\n" == report.for_terminal()
  expect "{folder.output("{arguments} --csv")}\n" == report.as_csv()
}

test "every report and every refusal is the plain version's" (seed: u64) with scenarios {
  var rng = random.new(seed)
  given = random_folder(edit rng)
  rules = given.rules
  day = rules.season.date_of(rng.between(pick(edit rng, [-2, -2, -9000]), rules.season.size() - 1))
  spread = Tenths.units(pick(edit rng, [0, 1, 100, rng.below(40), rng.below(101)]))
  var folder = Sample { rules, csv_files: Map() }
  folder.set_file("stations", given.stations)
  folder.set_file("stands", given.stands)
  folder.set_file("weather", given.weather)
  folder.set_file("normals", given.normals)
  folder.set_file("traps", given.traps)

  stands = given.read_stands() catch e {
    for arguments in ["flights in", "traps in", "inspect in --on {day}"] {
      expect_plain_output(folder, arguments, () => fail e)
    }

    expect_plain_output(folder, "flights in --spread {spread}", () => fail e)
    expect_plain_output(folder, "inspect in --on {day} --spread {spread}", () => fail e)
    return
  }

  expect_plain_output(folder, "flights in", () => plain_reports.flights(rules, stands))
  expect_plain_output(
    folder,
    "traps in",
    () => plain_reports.catches(rules, given.read_catches(stands)),
  )

  (warm, cool) = (given.read_stands(spread), given.read_stands(-spread))
  expect_plain_output(
    folder,
    "flights in --spread {spread}",
    () => plain_reports.flight_ranges(rules, stands, warm, cool),
  )

  for weekdays in [false, true] {
    inspect = "inspect in --on {day}{if weekdays { " --weekdays" } else { "" }}"
    expect_plain_output(
      folder,
      inspect,
      () => plain_reports.inspections(rules, stands, day, weekdays),
    )
    expect_plain_output(
      folder,
      "{inspect} --spread {spread}",
      () => plain_reports.inspection_ranges(rules, stands, warm, cool, day, weekdays),
    )
  }
}
