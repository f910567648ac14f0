// What the reports need to know of a stand's season.
//
// The beetles go round one cycle of stages. They start as the young adults that overwintered, which
// are brood 0. Flight 1 is theirs, and its eggs are brood 1, and so on.
import ./units { Day, max_season_days }

pub table Stage | label: Str {
  egg           | "egg"
  larva         | "larva"
  pupa          | "pupa"
  young_adult   | "young adult"
  ready         | "ready to fly"
}

pub const stage_count = 5

// This is the day of something that doesn't happen, which is later than any other.
pub const no_day = max_season_days

// The days are in order, and may be followed by some `no_day`. `rest` is the first day of winter
// rest.
pub data Flights { rows: [[u16; flights_per_row]], rest: u16 }

pub const flights_per_row = 4

// Each site has a day of rest, and the same number of rows for the days of its flights.
pub data FlightTable {
  rest: List<u16> = [],
  rows_per_site: Size = 0,
  rows: List<[u16; flights_per_row]> = [],
}

pub inline fn FlightTable.of_site(self, rank: Size) -> Flights {
  Flights { rest: @rest[rank], rows: @rows.chunk(rank, @rows_per_site) }
}

// The brood that's in a stand's trees on the morning of some day.
pub data Morning {
  brood: Size,
  stage: Stage,
  ready: Day?,  // When it has had all the warmth that it needs, if that's before winter rest.
  rest: Day,
}
