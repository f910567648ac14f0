// What it means that an answer has no mark.
import random
import server/scenarios
import ../folders { pick }
import ../samples { random_weather }
import ./sample { ReportRow, Sample, cells_of, forecast, long_slope, measured, no_reading }

// Each early row that has no `mark` has to be among the late ones, as far as these headings go.
fn expect_unmarked_cells_kept(early: [ReportRow], late: [ReportRow], headings: Str, mark: Str) {
  expect late.all(row => row[mark] == "false")
  kept = late.map(row => cells_of(row, headings))
  unmarked = early.filter(row => row[mark] == "false").map(row => cells_of(row, headings))
  expect unmarked.filter(cells => not kept.has(cells)) == []
}

// The plain version has the same idea of what to mark, so this doesn't ask it.
test "an unmarked answer stands once the real weather has come in" (seed: u64) with scenarios {
  var rng = random.new(seed)
  var early = Sample()
  early.set_season("2026-05-01", "2026-05-30")
  early.set_winter_rest(earliest: "2026-05-15", latest: "2026-05-25")
  early.rules.winter_rest.temperature = 8
  early.rules.longest_gap_days = 2
  early.rules.traps.swarm_per_week = 70
  early.set_stands(long_slope(60, rise: 22))
  season = early.rules.season
  early.set_catches(List.filled_by(season.size(), day => {
    "s{day},{season.date_of(day)},{season.date_of(day)},{rng.below(20)}"
  }))

  real = random_weather(edit rng, season.size()).map(day => measured(day.mean, day.max))
  first_gap = rng.below(20)
  early.set_weather(List.filled_by(real.size, day => {
    lacking = [
      no_reading(),
      measured(real[day].mean, none),
      measured(none, real[day].max),
      pick(edit rng, [forecast(0, 0), forecast(30, 30)]),
    ]
    is_measured = day < first_gap or day > first_gap and rng.chance(0.5)
    if is_measured { real[day] } else { pick(edit rng, lacking) }
  }))

  var late = copy early
  late.set_weather(real)
  (flown, real_flights) = (early.rows("flights in"), late.rows("flights in"))
  expect_unmarked_cells_kept(flown, real_flights, "stand,flight,date", "date_filled_in")

  (caught, real_catches) = (early.rows("traps in"), late.rows("traps in"))
  expect_unmarked_cells_kept(caught, real_catches, "stand,flight,date,days_after", "date_filled_in")
  expect_unmarked_cells_kept(caught, real_catches, "stand,verdict", "verdict_filled_in")

  inspect = "inspect in --on {season.date_of(first_gap + rng.below(2))}"
  (visits, real_visits) = (early.rows(inspect), late.rows(inspect))
  expect_unmarked_cells_kept(visits, real_visits, "stand,brood,stage", "stage_filled_in")
  expect_unmarked_cells_kept(visits, real_visits, "stand,deadline,days_left", "deadline_filled_in")
}
