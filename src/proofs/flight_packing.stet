part of development

spec fn day_in(rows: [[i16; lanes]], number: Int, k: Int) -> Int {
  if 0 <= number < rows.size and 0 <= k < lanes { rows[number][k] } else { no_day }
}

// A lane's column has the model's day of rest, and then its flights before this day.
spec fn has_season(rows: [[i16; lanes]], k: Int, stand: Stand, day: Int) -> Bool {
  flown = stand.flights_before(day)
  rows.size > flown.size and day_in(rows, 0, k) == stand.rest() and every number in 1..rows.size {
    day_in(rows, number, k) == (flown.get(number - 1) else no_day)
  }
}

spec fn is_recorded(
  before: [[i16; lanes]],
  after: [[i16; lanes]],
  k: Int,
  count: Int,
  flown_on: Int,
) -> Bool {
  after.size > count and after.size >= before.size and every number in 0..after.size {
    was = day_in(before, number, k)
    day_in(after, number, k)
      == if 0 < number and number == count { min(was, flown_on) } else { was }
  }
}

proof fn flight_is_recorded(
  before: [[i16; lanes]],
  after: [[i16; lanes]],
  k: Int,
  stand: Stand,
  from: Int,
  to: Int,
  flown_on: Int,
) {
  require from <= to <= no_day,
    has_season(before, k, stand, from),
    has_one_flight(stand, from, to, flown_on)
  require is_recorded(before, after, k, stand.brood(to).number, flown_on)
  claim has_season(after, k, stand, to)
}

// The first few of the four flights in one of a lane's words.
spec fn fields_in(rows: [[i16; lanes]], part: Int, k: Int, count: Int) -> Int {
  opaque

  first = 1 + part * flights_per_word
  calendar.word_of(
    if count > 0 { day_in(rows, first, k) } else { 0 },
    if count > 1 { day_in(rows, first + 1, k) } else { 0 },
    if count > 2 { day_in(rows, first + 2, k) } else { 0 },
    if count > 3 { day_in(rows, first + 3, k) } else { 0 },
  )
}

spec fn word_in(rows: [[i16; lanes]], part: Int, k: Int) -> Int {
  fields_in(rows, part, k, flights_per_word)
}

spec fn word_at(words: [u64], per_site: Int, rank: Int, part: Int) -> Int {
  opaque

  words.get(rank * per_site + part) else 0
}

proof fn writes_one_word(
  before: [u64],
  after: [u64],
  per_site: Int,
  sites: Int,
  rank: Int,
  part: Int,
  word: u64,
) {
  spec at = rank * per_site + part

  require 0 <= part < per_site, 0 <= at < before.size, after == before.with_item_at(at, word)

  claim every r in 0..sites {
    every p in 0..per_site {
      word_at(after, per_site, r, p)
        == if r == rank and p == part { Int(word) } else { word_at(before, per_site, r, p) }
    }
  }
}

// A site's part of a table has a lane's column.
spec fn is_packed(
  rest: [u16],
  words: [u64],
  per_site: Int,
  rank: Int,
  rows: [[i16; lanes]],
  k: Int,
) -> Bool {
  0 <= rank < rest.size and rest[rank] == day_in(rows, 0, k) and every part in 0..per_site {
    word_at(words, per_site, rank, part) == word_in(rows, part, k)
  }
}

proof fn site_reads_back(
  table: FlightTable,
  rank: Size,
  rows: [[i16; lanes]],
  k: Int,
  stand: Stand,
) {
  require table.words.size == table.rest.size * table.words_per_site
  require is_packed(table.rest, table.words, table.words_per_site, rank, rows, k)
  require has_season(rows, k, stand, stand.rules.latest_rest), stand.rules.latest_rest <= no_day
  require rows.size - 1 <= table.words_per_site * flights_per_word
  claim stand.has_flights(table.of_site(rank))

  model.steps_are_in_order(stand, 0, max(stand.rules.latest_rest, 0))
}
