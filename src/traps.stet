// Compares the catches in traps.csv with the predicted flights.
part proofs/traps

import csv
import time
import ./calendar { Flights, no_day }
import ./cells { Cells, as_column }
import ./keys { Hasher }
import ./model { Stand }
import ./pieces { Source }
import ./roster { Index, Roster }
import ./rows { Name, Refusal }
import ./sieve { Prints, Sieve }
import ./thresholds { Season, Traps }

// The beetles that one trap caught, from the first day to the last, counting both.
data CatchRow { stand: Name, first_day: time.Date, last_day: time.Date, beetles: u32 }

CatchRow is csv.Csv, rows.Columns

CatchRow is pieces.Row {
  fn cells(self) -> List<Text> { [@stand, "{@first_day}", "{@last_day}", "{@beetles}"] }
}

// Its days are counted from the season's first.
pub data Catch { stand: u32, first_day: i32, last_day: i32, beetles: u32 }

// Returns a sieve for the stands that the file names. It leaves any mistake for `read` to find.
pub fn sieve_for(path: Path) -> Sieve? {
  hasher = Hasher()
  prints = try pieces.skim<CatchRow, Prints>(path, cells => Prints.of(cells.wanted()[0], hasher))
  Sieve(prints, hasher)
}

// Returns the catches in each piece of the file.
pub fn read(source: Source, stands: Roster, index: Index, season: Season) -> List<List<Catch>> {
  source.read(
    cells => parse(cells, stands, index, season),
    parts => some(parts),
    (row: CatchRow) => {
      if row.first_day > row.last_day { fail Refusal { reason: "first_day is after last_day" } }
      if as_column([row.stand], name => index.find_all(stands, name)) is none {
        fail Refusal { reason: "there's no stand named {row.stand}" }
      }
    },
  )
}

simd fn parse(cells: Cells, stands: Roster, index: Index, season: Season) -> List<Catch>? {
  [names, first, last, beetles] = cells.wanted() else panic("there's a column for each field")
  (firsts, lasts, counts) = (try first.day_numbers(), try last.day_numbers(), try beetles.counts())
  for row, day in firsts {
    if day > lasts[row] { return none }
  }

  (found, start) = (try index.find_all(stands, names), i32(season.first_day.day_number()))
  List.filled_by(found.size, row => Catch {
    stand: found[row],
    first_day: firsts[row] - start,
    last_day: lasts[row] - start,
    beetles: counts[row],
  })
}

pub table Verdict | label: Str {
  confirmed       | "confirmed"
  unexpected      | "unexpected"
  not_seen        | "not seen"
  quiet           | "quiet"
  out_of_season   | "out of season"
}

// The end of a flight is often thin, so only its start is missed when there's no swarm.
table judge(is_swarm: Bool, flight_starts: Bool, flight_is_on: Bool) -> Verdict {
  true  | _     | true  => :confirmed
  true  | _     | false => :unexpected
  false | true  | _     => :not_seen
  false | false | _     => :quiet
}

// `days_after` is how long after the flight's date the catch was. It's 0 if the date is in the
// catch's period, and negative if the catch came first.
pub data Flight { number: Int, day: Int, days_after: Int }

// Each `settled_by` is the last day whose weather can change that part.
pub data Comparison {
  flight: Flight?,  // The last one that's on during the catch, or else the nearest.
  flight_settled_by: Int,
  verdict: Verdict,
  verdict_settled_by: Int,
}

// No two dates are this many days apart.
const far = 1 << 33

// Only two flights can be shown: the last one up to the end of the catch, and the one after that.
data Neighbors { flown: Size, earlier: Int, later: Int }

spec fn Neighbors.are_from(self, days: [Int], last: Int) -> Bool {
  calendar.are_before(days, @flown, last + 1)
    and @earlier == (days.get(max(@flown - 1, 0)) else no_day)
    and @later == (days.get(@flown) else no_day)
}

inline fn Neighbors.new(stand: Flights, last: i32) -> Neighbors {
  claim every days: List<Int> {
    if stand.are(days) { result.are_from(days, last) }
  } by {
    calendar.day_reads_back(stand, days, max(result.flown - 1, 0))
  }

  flown = stand.count_before(min(max(Int(last) + 1, 0), no_day))
  Neighbors { flown, earlier: stand.day(max(flown - 1, 0)), later: stand.day(flown) }
}

// Whether the flight that starts on this day is on during the catch.
spec fn Catch.overlaps(self, flight: Int, rules: Traps) -> Bool {
  flight <= @last_day and @first_day < flight + rules.flight_days
}

spec fn Catch.days_after(self, flight: Int) -> Int {
  if flight > @last_day { @last_day - flight } else { max(@first_day - flight, 0) }
}

// The later of two flights that are on, or else the one that is, the nearer or the earlier.
spec fn Catch.prefers(self, flight: Int, other: Int, rules: Traps) -> Bool {
  if @overlaps(other, rules) { return @overlaps(flight, rules) and flight > other }
  nearer_by = @days_after(other).abs() - @days_after(flight).abs()
  @overlaps(flight, rules) or nearer_by > 0 or nearer_by == 0 and flight < other
}

// README.md's rule, given the days of all the stand's flights.
spec fn verdict_for(trapped: Catch, flights: [Int], rules: Traps, season_days: Int) -> Verdict {
  Catch { first_day, last_day, beetles, .. } = trapped
  if last_day < 0 or first_day >= season_days { return :out_of_season }
  if 7 * beetles < rules.swarm_per_week * (last_day - first_day + 1) {
    return if flights.any(day => first_day <= day <= last_day) { :not_seen } else { :quiet }
  }

  if flights.any(day => trapped.overlaps(day, rules)) { :confirmed } else { :unexpected }
}

pub inline fn compare(
  trapped: Catch,
  stand: Flights,
  rules: Traps,
  season_days: Int,
) -> Comparison {
  // The flight that's shown is one of the stand's, with its own number, if the stand has any.
  claim every days: List<Int> {
    if stand.are(days) {
      if result.flight is some(shown) {
        days.get(shown.number - 1) == shown.day
      } else {
        days.is_empty()
      }
    }
  }

  // No other flight should be shown in its place, and its distance from the catch is right.
  claim every days: List<Int> {
    if stand.are(days) and trapped.first_day <= trapped.last_day and result.flight is some(shown) {
      shown.days_after == trapped.days_after(shown.day)
        and every other in days { not trapped.prefers(other, shown.day, rules) }
    }
  }

  // The verdict takes all the stand's flights into account.
  claim every days: List<Int> {
    if stand.are(days) {
      result.verdict == verdict_for(trapped, days, rules, season_days)
    }
  }

  Neighbors(stand, trapped.last_day).compare(trapped, stand.rest, rules, season_days)
}

inline fn Neighbors.compare(
  self,
  trapped: Catch,
  rest: Int,
  rules: Traps,
  season_days: Int,
) -> Comparison {
  Neighbors { flown, earlier, later } = self
  (first, last) = (Int(trapped.first_day), Int(trapped.last_day))
  since = if flown == 0 { far } else { max(first - earlier, 0) }
  until = if later == no_day { far } else { later - last }

  is_on = since < rules.flight_days
  is_swarm = Int(trapped.beetles) * 7 >= Int(rules.swarm_per_week) * (last - first + 1)
  is_in_season = last >= 0 and first < season_days
  shown = if is_on | (since <= until) {
    Flight { number: flown, day: earlier, days_after: since }
  } else {
    Flight { number: flown + 1, day: later, days_after: -until }
  }

  // Other weather could bring a nearer flight, up to as long after the catch as this one is from
  // it.
  reach = if is_on { last } else { last + min(since, until) }
  Comparison {
    flight: if min(since, until) == far { none } else { shown },
    flight_settled_by: min(reach, rest),
    verdict: if is_in_season { judge(is_swarm, since == 0, is_on) } else { :out_of_season },
    verdict_settled_by: if is_in_season { min(last, rest) } else { -1 },
  }
}
