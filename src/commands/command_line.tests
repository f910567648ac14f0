// Wrong options, and output that nobody reads.
import server/scenarios { start_command }
import ./sample { Sample }

fn expect_wrong_option(arguments: Str, option: Str) {
  printed = Sample().run(arguments)
  expect printed.exit_code == 2 and printed.stdout == "" and printed.stderr.contains(option)
}

test "a spread is from 0 to 10 degrees, to a tenth, and isn't for traps" with scenarios {
  for wrong in ["-1", "-0.1", "10.1", "0.25", "warm", "1,5", "NaN", "9".repeat(30), ""] {
    expect_wrong_option("flights in --spread {wrong}", "--spread")
    expect_wrong_option("inspect in --on 2026-05-04 --spread {wrong}", "--spread")
  }

  expect_wrong_option("traps in --spread 2", "--spread")
}

test "only inspect takes --weekdays" with scenarios {
  expect_wrong_option("{each("flights", "traps")} in --weekdays", "--weekdays")
}

test "a reader that goes away ends the tool with 141" with scenarios {
  Sample().with_files(() => {
    process = start_command("flights in")
    process.close_output()
    expect process.wait_for_exit(1m) == 141
  })
}
