// Inputs that several modules' tests share.
import time
import ./thresholds { Thresholds }

// Round numbers, for working dates out by hand. A mean of 20 degrees gives 10 degree-days, so
// spring takes 2 days, and a brood's stages take 1, 3, 1 and 2.
pub const thresholds_json = """
  \{
    "season": \{"first_day": "2026-06-01", "last_day": "2026-06-30"},
    "flight": \{"temperature": 16.5, "spring_degree_days": 20},
    "growth": \{
      "base": 10, "ceiling": 30,
      "degree_days": \{"egg": 10, "larva": 30, "pupa": 10, "young_adult": 20}
    },
    "winter_rest": \{
      "earliest": "2026-06-15", "latest": "2026-06-25", "temperature": 8, "cold_days": 2
    }
  }
  """

pub fn round_thresholds() -> Thresholds {
  thresholds.read(thresholds_json) catch e { panic("the sample is valid: {e}") }
}

pub fn date(text: Str) -> time.Date { time.Date.parse(text) else panic("that's a date") }
