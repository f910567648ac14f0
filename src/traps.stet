// Compares the catches in traps.csv with the predicted flights.
import csv
import time
import ./calendar { Flights, no_day }
import ./cells { Cells, as_column }
import ./pieces { Source }
import ./roster { Index, Roster }
import ./rows { Name, Refusal }
import ./sieve { Prints, Sieve }
import ./thresholds { Season, Traps }

// The beetles that one trap caught, from the first day to the last, counting both.
data CatchRow { stand: Name, first_day: time.Date, last_day: time.Date, beetles: u32 }

CatchRow is csv.Csv

CatchRow is pieces.Row {
  fn cells(self) -> List<Text> { [@stand, "{@first_day}", "{@last_day}", "{@beetles}"] }
}

// Its days are counted from the season's first.
pub data Catch { stand: u32, first_day: i32, last_day: i32, beetles: u32 }

// Returns a sieve for the stands that the file names. It leaves any mistake for `read` to find.
pub fn sieve_for(path: Path) -> Sieve? {
  Sieve(try pieces.skim<CatchRow, Prints>(path, cells => Prints.of(cells.wanted()[0])))
}

// Returns the catches in each piece of the file.
pub fn read(source: Source, stands: Roster, index: Index, season: Season) -> List<List<Catch>> {
  source.read(
    cells => parse(cells, stands, index, season),
    parts => some(parts),
    (row: CatchRow) => {
      if row.first_day > row.last_day { fail Refusal { reason: "first_day is after last_day" } }
      if as_column([row.stand], name => index.find_all(stands, name)) is none {
        fail Refusal { reason: "there's no stand named {row.stand}" }
      }
    },
  )
}

simd fn parse(cells: Cells, stands: Roster, index: Index, season: Season) -> List<Catch>? {
  [names, first, last, beetles] = cells.wanted() else panic("there's a column for each field")
  (firsts, lasts, counts) = (try first.day_numbers(), try last.day_numbers(), try beetles.counts())
  for row, day in firsts {
    if day > lasts[row] { return none }
  }

  (found, start) = (try index.find_all(stands, names), i32(season.first_day.day_number()))
  List.filled_by(found.size, row => Catch {
    stand: found[row],
    first_day: firsts[row] - start,
    last_day: lasts[row] - start,
    beetles: counts[row],
  })
}

pub table Verdict | label: Str {
  confirmed       | "confirmed"
  unexpected      | "unexpected"
  not_seen        | "not seen"
  quiet           | "quiet"
  out_of_season   | "out of season"
}

// The end of a flight is often thin, so only its start is missed when there's no swarm.
table judge(is_swarm: Bool, flight_starts: Bool, flight_is_on: Bool) -> Verdict {
  true  | _     | true  => :confirmed
  true  | _     | false => :unexpected
  false | true  | _     => :not_seen
  false | false | _     => :quiet
}

// `days_after` is how long after the flight's date the catch was. It's 0 if the date is in the
// catch's period, and negative if the catch came first.
pub data Flight { number: Int, day: Int, days_after: Int }

// Each `settled_by` is the last day whose weather can change that part.
pub data Comparison {
  flight: Flight?,  // The last one that's on during the catch, or else the nearest.
  flight_settled_by: Int,
  verdict: Verdict,
  verdict_settled_by: Int,
}

// No two dates are this many days apart.
const far = 1 << 30

pub inline fn compare(
  trapped: Catch,
  stand: Flights,
  rules: Traps,
  season_days: Int,
) -> Comparison {
  (first, last, rest) = (Int(trapped.first_day), Int(trapped.last_day), Int(stand.rest))

  // Only two flights can be shown: the last one up to the end of the catch, and the one after that.
  flown = stand.count_before(min(max(last + 1, 0), no_day))
  (earlier, later) = (stand.day(max(flown - 1, 0)), stand.day(flown))
  since = if flown == 0 { far } else { max(first - earlier, 0) }
  until = if later == no_day { far } else { later - last }

  is_on = since < rules.flight_days
  is_swarm = Int(trapped.beetles) * 7 >= Int(rules.swarm_per_week) * (last - first + 1)
  is_in_season = last >= 0 and first < season_days
  shown = if is_on | (since <= until) {
    Flight { number: flown, day: earlier, days_after: since }
  } else {
    Flight { number: flown + 1, day: later, days_after: -until }
  }

  // Other weather could bring a nearer flight, up to as long after the catch as this one is from
  // it.
  reach = if is_on { last } else { last + min(since, until) }
  Comparison {
    flight: if min(since, until) == far { none } else { shown },
    flight_settled_by: min(reach, rest),
    verdict: if is_in_season { judge(is_swarm, since == 0, is_on) } else { :out_of_season },
    verdict_settled_by: if is_in_season { min(last, rest) } else { -1 },
  }
}
