{
  "season": {"first_day": "2026-04-01", "last_day": "2026-10-31"},
  "flight": {"temperature": 16.5, "spring_degree_days": 50},
  "growth": {
    "base": 8.3,
    "ceiling": 30,
    "degree_days": {"egg": 52, "larva": 204, "pupa": 58, "young_adult": 238}
  },
  "winter_rest": {"earliest": "2026-08-01", "latest": "2026-08-20", "temperature": 10, "cold_days": 5},
  "terrain": {
    "cooling_per_100_m": 0.65,
    "exposures": {"north": 0, "east": 1, "flat": 1.2, "west": 1.5, "south": 3}
  },
  "traps": {"swarm_per_week": 500, "flight_days": 21},
  "longest_gap_days": 3,
  "removal_margin_days": 7
}
