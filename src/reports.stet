// What each command lists.
import time
import ./calendar { Stage, stage_count }
import ./forecast { Forecast }
import ./inspection
import ./labels { Labels }
import ./sheet { Column, Entry, Page, Phrase, Sheet }
import ./spelling
import ./thresholds { Season }
import ./traps { Catch, Verdict }
import ./units { max_season_days }

// This stands for the date of something that doesn't happen.
const no_day = max_season_days

const rows_per_page = 4096

// Returns an entry for each value and mark, which is at `marked(value, is_marked)`.
fn with_marks(count: Size, text: fn(Size) -> Text) -> List<Entry> {
  List.filled_by(2 * count, at => Entry(text(at / 2), at % 2 == 1))
}

inline fn marked(value: Int, is_marked: Bool) -> Size { 2 * value + Int(is_marked) }

fn dates(season: Season, days_earlier: Int = 0) -> List<Entry> {
  with_marks(no_day + 1, day => if day < season.size() {
    "{season.date_of(day - days_earlier)}"
  } else {
    "none"
  })
}

fn names_of(forecast: Forecast, report: Sheet, stands: [Size]) -> Labels {
  var names = report.labels(stands.size)
  for stand in stands {
    place = forecast.stands.place_of(u32(stand))
    names.add(forecast.stands.pieces[place.piece], place.row, Int(place.row) + 1)
  }

  names
}

fn stand_column(forecast: Forecast) -> Column {
  Column {
    heading: "stand",
    kind: :words,
    widest: forecast.stands.pieces.map(names => names.widest).max() else 0,
  }
}

fn flight_numbers(report: Sheet, column: Size) -> List<Phrase> {
  List.filled_by(max_season_days / stage_count + 2, number => report.phrase(column, [
    Entry(if number == 0 { "" } else { "{number}" }),
  ]))
}

pub fn flights(forecast: Forecast, is_csv: Bool) {
  report = Sheet {
    is_csv,
    columns: [
      stand_column(forecast),
      Column { heading: "flight", kind: :number },
      Column { heading: "date", kind: :prediction },
    ],
  }

  numbers = flight_numbers(report, 1)
  days = dates(forecast.rules.season).map(entry => report.phrase(2, [entry]))
  report.print(forecast.outlooks.size.ceil_div(rows_per_page), number => {
    outlooks = forecast.outlooks.chunk_up_to(number, rows_per_page)
    names = names_of(
      forecast,
      report,
      List<Size>.filled_by(outlooks.size, row => number * rows_per_page + row),
    )
    most = outlooks.map(outlook => outlook.calendar.steps.size / stage_count + 1).max() else 0
    var page = Page(most * (names.total_size() + 32 * outlooks.size))
    for row, outlook in outlooks {
      flown = outlook.calendar.flights()
      for earlier, day in flown {
        page.start_row(names.get(row))
        page.add(numbers[earlier + 1])
        page.add(days[marked(day, outlook.coverage.is_filled_by(day))])
      }

      if flown.is_empty() {
        page.start_row(names.get(row))
        page.add(numbers[0])
        page.add(days[marked(no_day, outlook.coverage.is_filled_by(outlook.calendar.rest))])
      }
    }

    page
  })
}

pub fn inspections(forecast: Forecast, date: time.Date, is_csv: Bool) {
  season = forecast.rules.season
  (today, margin) = (season.day_of(date), forecast.rules.removal_margin_days)
  visits = inspection.plan(forecast.outlooks, today, margin).map(visit => {
    outlook = forecast.outlooks[visit.stand]
    (brood, stage) = outlook.calendar.brood_on(today)
    is_marked = outlook.coverage.is_filled_by(inspection.settled_by(outlook.calendar, today))
    (
      visit.stand,
      marked(brood * stage_count + Int(stage), outlook.coverage.is_filled_by(today - 1)),
      marked(visit.deadline.map(day => day + margin) else no_day, is_marked),
    )
  })

  stages = with_marks(max_season_days + stage_count, step => Stage.all[step % stage_count].label)
  deadlines = dates(season, margin)
  report = Sheet {
    is_csv,
    columns: [
      stand_column(forecast),
      Column { heading: "brood", kind: :number },
      Column {
        heading: "stage",
        kind: :prediction,
        widest: visits.map(visit => stages[visit.1].width()).max() else 0,
      },
      Column {
        heading: "deadline",
        kind: :prediction,
        widest: visits.map(visit => deadlines[visit.2].width()).max() else 0,
      },
      Column { heading: "days_left", kind: :number },
    ],
  }

  broods = List.filled_by(stages.size, at => report.phrase(1, [
    Entry("{at / 2 / stage_count}"),
    stages[at],
  ]))
  endings = List.filled_by(deadlines.size, at => {
    report.phrase(3, [
      deadlines[at],
      Entry(if at / 2 == no_day { "" } else { "{at / 2 - margin - today}" }),
    ])
  })

  report.print(visits.size.ceil_div(rows_per_page), number => {
    listed = visits.chunk_up_to(number, rows_per_page)
    names = names_of(forecast, report, listed.map(visit => visit.0))
    var page = Page(names.total_size() + 64 * listed.size)
    for row, (_, brood, deadline) in listed {
      page.start_row(names.get(row))
      page.add(broods[brood])
      page.add(endings[deadline])
    }

    page
  })
}

pub fn catches(forecast: Forecast, all: [Catch], is_csv: Bool) {
  season = forecast.rules.season
  found = all.map(trapped => {
    outlook = forecast.outlooks[trapped.stand]
    compared = traps.compare(trapped, outlook.calendar, forecast.rules)
    (
      compared.flight,
      marked(
        compared.flight?.day else no_day,
        outlook.coverage.is_filled_by(compared.flight_settled_by),
      ),
      marked(Int(compared.verdict), outlook.coverage.is_filled_by(compared.verdict_settled_by)),
    )
  })

  days = dates(season)
  report = Sheet {
    is_csv,
    columns: [
      Column {
        heading: "stand",
        kind: :words,
        widest: all
            .map(
              trapped => spelling.width(
                forecast.stands.name(forecast.stands.place_of(trapped.stand))
              )
            )
            .max()
          else 0,
      },
      Column { heading: "first_day", kind: :words, widest: if all.is_empty() { 0 } else { 10 } },
      Column { heading: "last_day", kind: :words, widest: if all.is_empty() { 0 } else { 10 } },
      Column {
        heading: "beetles",
        kind: :number,
        widest: "{all.map(trapped => trapped.beetles).max() else 0}".size,
      },
      Column { heading: "flight", kind: :number },
      Column {
        heading: "date",
        kind: :prediction,
        widest: found.map(row => days[row.1].width()).max() else 0,
      },
      Column { heading: "days_after", kind: :number },
      Column { heading: "verdict", kind: :prediction },
    ],
  }

  numbers = flight_numbers(report, 4)
  flown = days.map(entry => report.phrase(5, [entry]))
  verdicts = with_marks(Verdict.all.size, at => Verdict.all[at].label)
    .map(entry => report.phrase(7, [entry]))
  report.print(all.size.ceil_div(rows_per_page), number => {
    listed = all.chunk_up_to(number, rows_per_page)
    names = names_of(forecast, report, listed.map(trapped => Size(trapped.stand)))
    var page = Page(names.total_size() + 128 * listed.size)
    for row, trapped in listed {
      (flight, day, verdict) = found[number * rows_per_page + row]
      page.start_row(names.get(row))
      page.add(report.phrase(1, [
        Entry("{season.date_of(trapped.first_day)}"),
        Entry("{season.date_of(trapped.last_day)}"),
      ]))
      page.add_count(report, 3, trapped.beetles)
      page.add(numbers[flight?.number else 0])
      page.add(flown[day])
      page.add(report.phrase(6, [Entry(flight.map(known => "{known.days_after}") else "")]))
      page.add(verdicts[verdict])
    }

    page
  })
}
