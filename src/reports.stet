// What each command lists.
part flights_report, flight_ranges, inspect_report, visit_ranges, traps_report
part guarantees/deadlines, guarantees/marks, guarantees/spread, guarantees/weekdays
part proofs/reports, proofs/flights_report, proofs/inspect_report

import parallel
import time
import ./calendar {
  FlightTable, Flights, Morning, Stage, field, has_days_in_order, flights_per_word, from_day_on,
  in_each_field, no_day, stage_count,
}
import ./development { Limits, stand_at }
import ./forecast { Forecast, own_part }
import ./inspection { QueuedPiece, Run, Turn, no_turn }
import ./labels { Label, Labels }
import ./marks { Marked, MarkedFlight, flight_code, has_mark, marked_code, no_row }
import ./model { Stand }
import ./name_list { NameList }
import ./roster { Roster }
import ./sheet { Column, Entry, Page, Phrases, Sheet }
import ./sites { Codes, Coding }
import ./thresholds { Season, Thresholds }
import ./traps { Catch, Verdict }
import ./units { Site, Spread }
import ./weather { Cases, Climate, Coverage, Filled }
import ./workweek { Week, max_days_back }

// The model of the stand with this code, given its station's weather.
spec fn stand_with(rules: Thresholds, days: Filled, coding: Coding, code: Size) -> Stand {
  Stand {
    rules: model.Rules.of(rules),
    means: days.means,
    highs: days.highs,
    air: coding.air(code),
    sun: coding.sun(code),
  }
}

// The models of one stand in each case.
spec data Trio { expected: Stand, warm: Stand, cool: Stand }

spec fn trio_at(limits: Limits, cases: Cases, site: Site) -> Trio {
  Trio {
    expected: stand_at(limits, cases.expected, site),
    warm: stand_at(limits, cases.warm, site),
    cool: stand_at(limits, cases.cool, site),
  }
}

spec fn trio_with(rules: Thresholds, cases: Cases, coding: Coding, code: Size) -> Trio {
  Trio {
    expected: stand_with(rules, cases.expected, coding, code),
    warm: stand_with(rules, cases.warm, coding, code),
    cool: stand_with(rules, cases.cool, coding, code),
  }
}

// Returns an entry for each value and mark, which is at the code of that `Marked`.
fn with_marks(count: Size, text: fn(Size) -> Text) -> List<Entry> {
  marks.all_below(count).map(one => Entry(text(one.value()), one.is_marked()))
}

fn dates(season: Season) -> List<Entry> {
  with_marks(no_day + 1, day => {
    if day < season.size() { "{season.date_of(day)}" } else { "none" }
  })
}

fn stand_column(widths: [Size]) -> Column { Column("stand", :words, widths.max() else 0) }

inline fn names_of(report: Sheet, stands: Roster, numbers: [u32]) -> Labels {
  var names = report.labels(numbers.size)
  are_simple = stands.pieces.all(list => list.is_simple)
  for batch in numbers.chunks(roster.batch_size) { names.add_each(stands.names(batch), are_simple) }
  names
}

// These share the mark of the row's own date, so in CSV they have no column for one.
fn range_columns(earliest_width: Size) -> List<Column> {
  [Column("earliest", :words, earliest_width), Column("latest", :words)]
}

fn widest<T: Plain>(found: Forecast<T>, width: pure fn(T) -> Size) -> Size {
  by_shelf = parallel.map(found.shelves, items => {
    var most: Size = 0
    for item in items { most = max(most, width(item)) }
    most
  })

  by_shelf.max() else 0
}

// A phrase for each flight's number and date, which is at the code of that `MarkedFlight`.
fn flight_phrases(report: Sheet, column: Size, season: Season, most: Size) -> Phrases {
  numbers = List.filled_by(most + 1, number => Entry(if number == 0 { "" } else { "{number}" }))
  report.phrases(column, [numbers]).followed_by(report.phrases(column + 1, [dates(season)]))
}

// A page for this many stands or catches stays in the cache.
const stands_per_page = 2048

// The rows of one piece of a file that make a page.
data PageRange { piece: u32, from: u32, to: u32 }

// Cuts pieces of these sizes into pages.
fn cut_into_pages(sizes: [Size]) -> List<PageRange> {
  var pages = List<PageRange>()
  for piece, size in sizes {
    for from in 0..size by stands_per_page {
      pages.push(PageRange {
        piece: u32(piece),
        from: u32(from),
        to: u32(min(from + stands_per_page, size)),
      })
    }
  }

  pages
}
