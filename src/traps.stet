// Compares the catches in traps.csv with the predicted flights.
import csv
import time
import ./calendar { Calendar }
import ./rows { Name, Names, Refusal }
import ./thresholds { Thresholds }

// The beetles that one trap caught, from the first day to the last, counting both.
data CatchRow { stand: Name, first_day: time.Date, last_day: time.Date, beetles: u32 }

CatchRow is csv.Csv

pub data Catch { stand: Size, first_day: time.Date, last_day: time.Date, beetles: u32 }

pub fn read(text: Str, stands: Names) -> List<Catch> {
  var catches = List<Catch>()
  rows.read<CatchRow>(text, row => {
    if row.first_day > row.last_day { fail Refusal { reason: "first_day is after last_day" } }
    catches.push(Catch {
      stand: stands.number_of(row.stand),
      first_day: row.first_day,
      last_day: row.last_day,
      beetles: row.beetles,
    })
  })

  catches
}

pub table Verdict | label: Str {
  confirmed       | "confirmed"
  unexpected      | "unexpected"
  not_seen        | "not seen"
  quiet           | "quiet"
  out_of_season   | "out of season"
}

// The end of a flight is often thin, so only its start is missed when there's no swarm.
table judge(is_swarm: Bool, flight_starts: Bool, flight_is_on: Bool) -> Verdict {
  true  | _     | true  => :confirmed
  true  | _     | false => :unexpected
  false | true  | _     => :not_seen
  false | false | _     => :quiet
}

// `days_after` is how long after the flight's date the catch was. It's 0 if the date is in the
// catch's period, and negative if the catch came first.
pub data Flight { number: Int, day: Int, days_after: Int }

// Each `settled_by` is the last day whose weather can change that part.
pub data Comparison {
  flight: Flight?,  // The last one that's on during the catch, or else the nearest.
  flight_settled_by: Int,
  verdict: Verdict,
  verdict_settled_by: Int,
}

pub fn compare(trapped: Catch, stand: Calendar, rules: Thresholds) -> Comparison {
  first = rules.season.day_of(trapped.first_day)
  last = rules.season.day_of(trapped.last_day)
  var flights = List<Flight>()
  for earlier, day in stand.flights() {
    days_after = if day < first { first - day } else if day > last { last - day } else { 0 }
    flights.push(Flight { number: earlier + 1, day, days_after })
  }

  ongoing = flights.last_where(flight => 0 <= flight.days_after < rules.traps.flight_days)
  nearest = flights.min_by(flight => flight.days_after.abs())
  is_swarm = Int(trapped.beetles) * 7 >= Int(rules.traps.swarm_per_week) * (last - first + 1)
  flight_starts = flights.any(flight => flight.days_after == 0)
  is_in_season = last >= 0 and first < rules.season.size()

  // Other weather could bring a nearer flight, up to as long after the catch as this one is from
  // it.
  reach = if ongoing is not none {
    last
  } else {
    nearest.map(flight => last + flight.days_after.abs()) else stand.rest
  }

  Comparison {
    flight: ongoing else nearest,
    flight_settled_by: min(reach, stand.rest),
    verdict: if is_in_season {
      judge(is_swarm, flight_starts, ongoing is not none)
    } else {
      :out_of_season
    },
    verdict_settled_by: if is_in_season { min(last, stand.rest) } else { -1 },
  }
}
