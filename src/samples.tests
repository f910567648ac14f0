// Inputs that several modules' tests share.
import random
import time
import ./calendar { Flights }
import ./pieces { Source }
import ./thresholds { Thresholds }
import ./units { Site, Temperatures, Tenths }
import ./weather { Coverage, Filled }

// Round numbers, for working dates out by hand. A mean of 20 degrees gives 10 degree-days, so
// spring takes 2 days, and a brood's stages take 1, 3, 1 and 2.
pub const thresholds_json = """
  \{
    "season": \{"first_day": "2026-06-01", "last_day": "2026-06-30"},
    "flight": \{"temperature": 16.5, "spring_degree_days": 20},
    "growth": \{
      "base": 10, "ceiling": 30,
      "degree_days": \{"egg": 10, "larva": 30, "pupa": 10, "young_adult": 20}
    },
    "winter_rest": \{
      "earliest": "2026-06-15", "latest": "2026-06-25", "temperature": 8, "cold_days": 2
    },
    "terrain": \{"cooling_per_100_m": 0.65, "exposures": \{"north": 0, "south": 3}},
    "traps": \{"swarm_per_week": 70, "flight_days": 3},
    "longest_gap_days": 2,
    "removal_margin_days": 2
  }
  """

pub fn round_thresholds() -> Thresholds {
  thresholds.read(thresholds_json) catch e { panic("the sample is valid: {e}") }
}

// The pieces are so small that even a few rows make several.
pub fn source(text: Str) -> Source { Source { contents: :text(text), piece_size: 40 } }

pub fn date(text: Str) -> time.Date { time.Date.parse(text) else panic("that's a date") }

// Weather and thresholds on a coarse grid, so that a temperature often equals a threshold.
pub data World { rules: Thresholds, weather: List<List<Temperatures>>, sites: List<Site> }

pub fn random_world(seed: u64) -> World {
  var rng = random.new(seed)
  size = rng.choice([1, 15, 16, 17, 40, 100, 365, 366]) else panic("there are choices")
  rules = random_thresholds(edit rng, size)
  weather = List.filled_by(rng.between(1, 3), _ => random_weather(edit rng, size))
  sites = List.filled_by(rng.below(if rng.chance(0.2) { 200 } else { 40 }), _ => Site {
    station: rng.below(weather.size),
    air: halves(edit rng, -8, 4),
    sun: halves(edit rng, -3, 3),
  })

  World { rules, weather, sites }
}

pub fn in_lanes(days: [Temperatures]) -> Filled {
  Filled {
    means: days.map(day => units.Given(i16(day.mean.units))),
    highs: days.map(day => units.Given(i16(day.max.units))),
    coverage: Coverage { measured_days: days.size },
  }
}

pub fn days_before(flights: Flights, day: Size) -> List<Int> {
  List.filled_by(flights.count_before(day), earlier => flights.day(earlier))
}

pub fn random_weather(edit rng: random.Rng, size: Size) -> List<Temperatures> {
  List.filled_by(size, _ => {
    mean = halves(edit rng, 0, 32)
    Temperatures { mean, max: mean + halves(edit rng, 0, 8) }
  })
}

pub fn random_thresholds(edit rng: random.Rng, size: Size) -> Thresholds {
  dates = date("2028-01-01").through(date("2028-12-31"))
  latest = max(rng.below(size), rng.below(size))
  most = rng.choice([1, 10, 100]) else panic("there are choices")
  Thresholds {
    ..round_thresholds(),
    season: thresholds.Season { first_day: dates[0], last_day: dates[size - 1] },
    flight: thresholds.Flight {
      temperature: halves(edit rng, 10, 30),
      spring_degree_days: halves(edit rng, 1, 50),
    },
    growth: thresholds.Growth {
      base: halves(edit rng, 2, 12),
      ceiling: halves(edit rng, 13, 35),
      degree_days: thresholds.StageNeeds {
        egg: halves(edit rng, 1, most),
        larva: halves(edit rng, 1, most),
        pupa: halves(edit rng, 1, most),
        young_adult: halves(edit rng, 1, most),
      },
    },
    winter_rest: thresholds.WinterRest {
      earliest: dates[rng.between(0, latest)],
      latest: dates[latest],
      temperature: halves(edit rng, 0, 15),
      cold_days: rng.between(1, 4),
    },
  }
}

fn halves(edit rng: random.Rng, low: Int, high: Int) -> Tenths {
  Tenths.units(5 * rng.between(2 * low, 2 * high))
}
