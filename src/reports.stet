// What each command lists.
part flights_report, inspect_report, traps_report

import parallel
import time
import ./calendar { FlightTable, Morning, Stage, no_day, stage_count }
import ./development { Limits }
import ./forecast { Forecast }
import ./inspection { Run }
import ./labels
import ./name_list { NameList }
import ./roster { Roster }
import ./sheet { Column, Entry, Page, Phrase, Sheet }
import ./sites { Codes, Coding }
import ./thresholds { Season, Thresholds }
import ./traps { Catch, Verdict }
import ./weather { Climate, Coverage }

// Returns an entry for each value and mark, which is at `marked(value, is_marked)`.
fn with_marks(count: Size, text: fn(Size) -> Text) -> List<Entry> {
  List.filled_by(2 * count, at => Entry(text(at / 2), at % 2 == 1))
}

inline fn marked(value: Int, is_marked: Bool) -> u16 { u16(2 * value + Int(is_marked)) }

fn dates(season: Season, days_earlier: Int = 0) -> List<Entry> {
  with_marks(no_day + 1, day => {
    if day < season.size() { "{season.date_of(day - days_earlier)}" } else { "none" }
  })
}

fn stand_column(widths: [Size]) -> Column { Column("stand", :words, widths.max() else 0) }

// The flights at each of a station's sites.
data Outlook {
  flights: FlightTable = FlightTable {},
  coverage: Coverage = Coverage { measured_days: 0 },
}

fn outlooks(climate: Climate, wanted: [Codes]) -> Forecast<Outlook> {
  limits = Limits(climate.rules)
  forecast.make(climate, wanted, Outlook {}, (days, local) => {
    Outlook { flights: development.flights(limits, days, local), coverage: days.coverage }
  })
}

// The first of these is for no flight.
fn flight_numbers(report: Sheet, column: Size, found: Forecast<Outlook>) -> List<Phrase> {
  most = found.by_station.map(outlook => outlook.flights.most).max() else 0
  List.filled_by(most + 1, number => report.phrase(column, [
    Entry(if number == 0 { "" } else { "{number}" }),
  ]))
}
