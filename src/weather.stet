// Fills in the days that a station's readings lack.
import time
import ./normals { Normals, Stretch }
import ./readings { Record, Records }
import ./thresholds { Days, Thresholds }
import ./units { Degrees, Given, Spread, along_line, missing }

// How many of a season's days at a station, from its first, were measured in full.
pub data Coverage { measured_days: Size }

// Whether something that's settled by the end of this day rests on any filled-in weather. Warmth
// adds up, so one filled-in day affects all the days after it.
pub fn Coverage.is_filled_by(self, day: Int) -> Bool { day >= @measured_days }

// Each day's mean and maximum, of which none is missing.
pub data Filled { means: List<Given>, highs: List<Given>, coverage: Coverage }

// A station's weather if all that wasn't measured is warmer, or cooler, by the spread.
pub data Cases { expected: Filled, warm: Filled, cool: Filled }

// The failure for a day that only the normals could fill, if they had this month.
pub data Unfillable { date: time.Date, month: time.Month }

// All that's known of the weather at every station.
pub type Climate {
  pub readonly rules: Thresholds,
  stretches: List<Stretch>,
  records: Records,
  usual: Normals,
}

pub fn Climate.new(rules: Thresholds, take records: Records, take usual: Normals) -> Climate {
  Climate { rules, stretches: normals.stretches(rules.season), records, usual }
}

pub fn Climate.station_count(self) -> Size { @records.station_count() }

// Returns what `fill` would fail with.
pub fn Climate.lack(self, station: Size) -> Unfillable? {
  if @usual.cover(station, @stretches) { return none }
  _ = @fill(station) catch e { return e }
  none
}

// Returns the station's weather for every day of the season.
pub simd fn Climate.fill(self, station: Size) -> Filled {
  spec given = @records.of(station)
  claim if succeeds {
    result.means.size == @rules.season.size() and result.highs.size == @rules.season.size()
  }

  claim if succeeds { result.coverage.measured_days == given.measured_days }

  // Every temperature that was given is kept, on its own day.
  claim if succeeds {
    keeps(result.means, given.means, @rules.longest_gap_days)
      and keeps(result.highs, given.highs, @rules.longest_gap_days)
  }

  record = @records.of(station)
  (size, gap) = (@rules.season.size(), @rules.longest_gap_days)
  (given_means, given_highs) =
    (padded(record.means, size + 2 * gap), padded(record.highs, size + 2 * gap))
  var means = bridged(given_means, gap), highs = bridged(given_highs, gap)
  for stretch in @stretches {
    Stretch { from, to, .. } = stretch
    known = min(first_missing(means[from..to]), first_missing(highs[from..to]))
    if from + known == to { continue }

    usual = @usual.during(station, stretch) catch e {
      fail Unfillable { date: @rules.season.date_of(from + known), month: e.month }
    }

    fill_missing(edit means[from..to], usual.means[from - stretch.start..])
    fill_missing(edit highs[from..to], usual.highs[from - stretch.start..])
  }

  complete(edit means, edit highs, given_means[gap..], given_highs[gap..])
  Filled { means, highs, coverage: Coverage { measured_days: record.measured_days } }
}

// `given` starts this many days before the season.
spec fn keeps(values: [Given], given: [Given], lead: Int) -> Bool {
  every day, value in values {
    if given.get(lead + day) is some(known) and known != missing { value == known }
  }
}

inline fn padded(given: [Given], size: Size) -> List<Given> {
  claim result.size == size, given.is_prefix_of(result)

  var values = List<Given>.filled(size, missing)
  values[..given.size].copy_from(given)
  values
}

inline fn first_missing(values: [Given]) -> Size {
  values.find_where(value => value == missing) else values.size
}

// Returns the season's values, with a straight line across each short gap. `given` reaches as far
// beyond each end of the season as such a gap can.
inline fn bridged(given: [Given], longest_gap: Days) -> List<Given> {
  claim result.size == given.size - 2 * longest_gap

  var values = copy given[longest_gap..given.size - longest_gap], end: Size = 0
  loop {
    start = end + first_missing(given[end..])
    end = start + (given[start..].find_where(value => value != missing) else return values)
    if start == 0 or end - start > longest_gap { continue }
    for at in max(start, longest_gap)..min(end, given.size - longest_gap) {
      values[at - longest_gap] =
        along_line(given[start - 1], given[end], at - start + 1, end - start + 1)
    }
  }
}

inline fn fill_missing(edit values: [Given], usual: [Degrees]) {
  require values.size <= usual.size

  for day in 0..values.size {
    values[day] = if values[day] == missing { usual[day] } else { values[day] }
  }
}

inline fn complete(
  edit means: [Given],
  edit highs: [Given],
  given_means: [Given],
  given_highs: [Given],
) {
  require means.size == highs.size, means.size <= given_means.size, means.size <= given_highs.size
  claim keeps(means, given_means, 0), keeps(highs, given_highs, 0)

  for day in 0..means.size {
    (means[day], highs[day]) = completed(given_means[day], given_highs[day], means[day], highs[day])
  }
}

// Returns a day's mean and maximum. It takes what wasn't given from the guess, moving a guess that
// would put the mean above the maximum.
inline fn completed(
  mean: Given,
  high: Given,
  guessed_mean: Given,
  guessed_high: Given,
) -> (Given, Given) {
  // A temperature that was given is never replaced.
  claim if mean != missing { result.0 == mean }
  claim if high != missing { result.1 == high }
  claim if mean == missing or high == missing { result.0 <= result.1 }

  limit = if high == missing { guessed_high } else { high }
  low = if mean == missing { min(guessed_mean, limit) } else { mean }
  (low, if high == missing { max(guessed_high, low) } else { high })
}

// Whether the season's weather can be `real`, if what wasn't measured is within the spread of
// what's expected.
pub spec fn Climate.could_turn_out(
  self,
  station: Size,
  expected: Filled,
  spread: Spread,
  real: Filled,
) -> Bool {
  if @records.of(station) returns record {
    is_within(record, @rules.longest_gap_days, expected, spread.units, real)
  }
}

spec fn is_within(record: Record, lead: Days, expected: Filled, spread: Int, real: Filled) -> Bool {
  real.has_size_of(expected) and every day in 0..real.means.size {
    is_settled = day < expected.coverage.measured_days
    (mean_error, high_error) = (
      if is_settled or record.is_measured(record.means, lead + day) { 0 } else { spread },
      if is_settled or record.is_measured(record.highs, lead + day) { 0 } else { spread },
    )

    missing < real.means[day] <= real.highs[day]
      and -mean_error <= real.means[day] - expected.means[day] <= mean_error
      and -high_error <= real.highs[day] - expected.highs[day] <= high_error
  }
}

spec fn Filled.has_size_of(self, other: Filled) -> Bool {
  @means.size == other.means.size and @highs.size == other.highs.size and @means.size == @highs.size
}

pub spec fn Filled.is_no_warmer_than(self, other: Filled) -> Bool {
  @has_size_of(other) and every day in 0..@means.size {
    @means[day] <= other.means[day] and @highs[day] <= other.highs[day]
  }
}

// They have the same weather on the days that were measured in full.
pub spec fn Filled.starts_like(self, other: Filled) -> Bool {
  @has_size_of(other) and every day in 0..min(@coverage.measured_days, @means.size) {
    @means[day] == other.means[day] and @highs[day] == other.highs[day]
  }
}

// `expected` is what `fill` returned for the station.
pub simd fn Climate.cases(self, station: Size, expected: Filled, spread: Spread) -> Cases {
  require expected.means.size == expected.highs.size
  claim result.expected == expected
  claim expected.starts_like(result.warm), expected.starts_like(result.cool)

  // No weather within the spread is warmer than the warm case, or cooler than the cool one.
  claim every real: Filled {
    if @could_turn_out(station, expected, spread, real) {
      result.cool.is_no_warmer_than(real) and real.is_no_warmer_than(result.warm)
    }
  }

  // They go no further than that, since each is such weather itself.
  claim if @could_turn_out(station, expected, spread, expected) {
    @could_turn_out(station, expected, spread, result.warm)
      and @could_turn_out(station, expected, spread, result.cool)
  }

  (record, lead) = (@records.of(station), @rules.longest_gap_days)
  Cases {
    expected,
    warm: expected.moved(record, lead, i16(spread.units)),
    cool: expected.moved(record, lead, -i16(spread.units)),
  }
}

// Adds `change` to every temperature but those that were measured. The record starts `lead` days
// before the season.
inline fn Filled.moved(self, record: Record, lead: Days, change: Change) -> Filled {
  require @means.size == @highs.size
  claim @starts_like(result)
  claim every day in @coverage.measured_days..@means.size {
    (result.means[day], result.highs[day])
      == moved_day(record, lead + day, @means[day], @highs[day], change)
  }

  var means = copy @means, highs = copy @highs
  for day in @coverage.measured_days..means.size {
    (means[day], highs[day]) = moved_day(record, lead + day, @means[day], @highs[day], change)
  }

  Filled { means, highs, coverage: @coverage }
}

type Change = i16 where -100 <= it <= 100

inline fn moved_day(
  record: Record,
  at: Int,
  mean: Given,
  high: Given,
  change: Change,
) -> (Given, Given) {
  (new_mean, new_high) = ((mean + change).clamp(-900, 600), (high + change).clamp(-900, 600))
  match (record.is_measured(record.means, at), record.is_measured(record.highs, at)) {
    (true, true) => (mean, high)
    (true, false) => (mean, max(new_high, mean))
    (false, true) => (min(new_mean, high), high)
    (false, false) => (new_mean, new_high)
  }
}
