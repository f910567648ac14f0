import ./samples { date, round_thresholds, thresholds_json }

// Returns the message for the sample with one part replaced.
fn refusal(part: Str, replacement: Str) -> Text {
  _ = read(thresholds_json.replace(part, replacement)) catch e { return "{e}" }
  "accepted"
}

test "the season's days are counted from 0" {
  season = round_thresholds().season
  expect season.size() == 30
  expect season.day_of(date("2026-06-01")) == 0
  expect season.day_of(date("2026-05-31")) == -1
}

test "thresholds that make no sense are refused" {
  expect refusal("2026-06-30", "2027-06-01") == "accepted"
  expect refusal("2026-06-30", "2027-06-02").contains("from 1 to 366 days")
  expect refusal("2026-06-30", "2026-05-31").contains("from 1 to 366 days")
  expect refusal("2026-", "0000-").contains("no year 0")
  expect refusal("2026-06-25", "2026-07-01").contains("within the season")
  expect refusal("2026-06-15", "2026-06-26").contains("can't be after")
  expect refusal(`"ceiling": 30`, `"ceiling": 10`).contains("above the base")
  expect refusal(`"larva": 30`, `"larva": 2960`) == "accepted"
  expect refusal(`"larva": 30`, `"larva": 2960.1`).contains("at most 3000")
  expect refusal(`"egg": 10`, `"egg": 0`).contains("growth.degree_days.egg")
  expect refusal("16.5", "16.55").contains("flight.temperature")
  expect refusal(`"base"`, `"basis": 1, "base"`).contains("line 5: the name at column 5")
}
