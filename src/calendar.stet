// What the reports need to know of a stand's season.
//
// The beetles go round one cycle of stages. They start as the young adults that overwintered, which
// are brood 0. Flight 1 is theirs, and its eggs are brood 1, and so on.
import ./units { Day, max_season_days }

pub table Stage | label: Str {
  egg           | "egg"
  larva         | "larva"
  pupa          | "pupa"
  young_adult   | "young adult"
  ready         | "ready to fly"
}

pub const stage_count = 5

// This is the day of something that doesn't happen, which is later than any other.
pub const no_day = max_season_days

// `days` are in order, and may be followed by some `no_day`. `rest` is the first day of winter
// rest.
pub data Flights { days: [u16], rest: u16 }

// For each site, this has its day of rest, and then the days of `most` flights.
pub data FlightTable { most: Size = 0, rows: List<u16> = [] }

pub inline fn FlightTable.of_site(self, rank: Size) -> Flights {
  row = @rows.chunk(rank, @most + 1)
  Flights { rest: row[0], days: row[1..] }
}

// The brood that's in a stand's trees on the morning of some day.
pub data Morning {
  brood: Size,
  stage: Stage,
  ready: Day?,  // When it has had all the warmth that it needs, if that's before winter rest.
  rest: Day,
}
