// What the reports need to know of a stand's season.
//
// The beetles go round one cycle of stages. They start as the young adults that overwintered, which
// are brood 0. Flight 1 is theirs, and its eggs are brood 1, and so on.
import ./thresholds { Days }
import ./units { Day, max_season_days }

pub table Stage | label: Str {
  egg           | "egg"
  larva         | "larva"
  pupa          | "pupa"
  young_adult   | "young adult"
  ready         | "ready to fly"
}

pub const stage_count = 5

// This is the day of something that doesn't happen, which is later than any other.
pub const no_day = max_season_days

// Each stage takes at least a day.
pub const max_flights = max_season_days / stage_count + 1

pub const flights_per_word = 4

// Multiplying by this repeats a number in each 16 bits of a word.
pub const in_each_field = 0x0001_0001_0001_0001

// The flights' days are in order, in 16 bits each, and any spare ones are `no_day`. `rest` is the
// first day of winter rest.
pub data Flights { words: [u64], rest: u16 }

pub spec fn word_of(a: Int, b: Int, c: Int, d: Int) -> Int { a + (b << 16) + (c << 32) + (d << 48) }

// The word that has four of these days.
pub spec fn packed(days: [Int], part: Int) -> Int {
  first = part * flights_per_word
  word_of(
    days.get(first) else no_day,
    days.get(first + 1) else no_day,
    days.get(first + 2) else no_day,
    days.get(first + 3) else no_day,
  )
}

pub spec fn are_in_order(days: [Int]) -> Bool {
  every later in 0..days.size {
    every earlier in 0..later { days[earlier] < days[later] }
  }
}

// The words have all these days, and no others.
pub spec fn Flights.are(self, days: [Int]) -> Bool {
  days.size <= min(@words.size * flights_per_word, max_flights)
    and days.all(day => 0 <= day < no_day)
    and are_in_order(days)
    and every part, word in @words { word == packed(days, part) }
}

pub spec fn field(word: u64, at: Int) -> Int {
  claim 0 <= result <= 0xffff

  match at {
    0 => word & 0xffff
    1 => (word >> 16) & 0xffff
    2 => (word >> 32) & 0xffff
    else => word >> 48
  }
}

pub spec fn has_days_in_order(word: u64) -> Bool {
  field(word, 0) <= field(word, 1) <= field(word, 2) <= field(word, 3) <= no_day
}

pub inline fn Flights.day(self, earlier: Int) -> Int {
  Int(((@words.get(earlier >> 2) else no_day * in_each_field) >> (16 * (earlier & 3))) & 0xffff)
}

pub proof fn day_reads_back(flights: Flights, days: [Int], earlier: Size) {
  require flights.are(days)
  claim flights.day(earlier) == (days.get(earlier) else no_day)
}

pub proof fn word_reads_back(flights: Flights, days: [Int], part: Int) {
  require flights.are(days), 0 <= part < flights.words.size
  claim every at in 0..flights_per_word {
    field(flights.words[part], at) == (days.get(part * flights_per_word + at) else no_day)
  }

  claim has_days_in_order(flights.words[part])
}

// Just the first `count` of these days are before this one.
pub spec fn are_before(days: [Int], count: Int, day: Int) -> Bool {
  count <= days.size and every earlier, flight in days { (earlier < count) == (flight < day) }
}

pub inline fn Flights.count_before(self, day: Days) -> Size {
  claim every days: List<Int> {
    if @are(days) { are_before(days, result, day) }
  }

  var count: Size = 0
  for part, word in @words {
    invariant count == part * flights_per_word
    invariant every days: List<Int> {
      if @are(days) { count <= days.size and (count == 0 or days[count - 1] < day) }
    }

    later = count_from(word, day)
    prove every days: List<Int> {
      if @are(days) {
        end = count + flights_per_word - later
        end <= days.size
          and (end == 0 or days[end - 1] < day)
          and (later == 0 or (days.get(end) else no_day) >= day)
      }
    } by {
      word_reads_back(self, days, part)
    }

    count += flights_per_word - later
    if later > 0 { break }
  }

  count
}

inline fn count_from(word: u64, day: Days) -> Size {
  claim result <= flights_per_word
  claim if has_days_in_order(word) {
    every at in 0..4 {
      (at >= flights_per_word - result) == (field(word, at) >= day)
    }
  } by bits

  from_day_on(word, day).count_ones()
}

// Returns 1 in each field of the word that's on or after the day, and 0 in the others.
pub inline fn from_day_on(word: u64, day: Days) -> u64 {
  claim result & in_each_field == result
  claim if has_days_in_order(word) {
    every at in 0..4 { field(result, at) == Int(field(word, at) >= day) }
  } by bits

  ((word + u64(0x8000 - day) * in_each_field) >> 15) & in_each_field
}

// Each site has a day of rest, and the same number of words.
pub data FlightTable { rest: List<u16> = [], words_per_site: Size = 0, words: List<u64> = [] }

pub inline fn FlightTable.of_site(self, rank: Size) -> Flights {
  Flights { rest: @rest[rank], words: @words.chunk(rank, @words_per_site) }
}

// The brood that's in a stand's trees on the morning of some day.
pub data Morning {
  brood: Size,
  stage: Stage,
  ready: Day?,  // When it has had all the warmth that it needs, if that's before winter rest.
  rest: Day,
}
