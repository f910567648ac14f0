// What each command lists.
import time
import ./forecast { Forecast }
import ./inspection
import ./sheet { Sheet, cell }
import ./traps { Catch }

fn name_of(forecast: Forecast, stand: Size) -> Text {
  forecast.stands.name(forecast.stands.place_of(u32(stand))).text().utf8_lossy()
}

pub fn flights(forecast: Forecast) -> Sheet {
  var report = Sheet { columns: [:words("stand"), :number("flight"), :prediction("date")] }
  for index, outlook in forecast.outlooks {
    name = name_of(forecast, index)
    days = outlook.calendar.flights()
    for earlier, day in days {
      date = cell("{forecast.rules.season.date_of(day)}", outlook.coverage.is_filled_by(day))
      report.rows.push([cell(name), cell("{earlier + 1}"), date])
    }

    if days.is_empty() {
      is_marked = outlook.coverage.is_filled_by(outlook.calendar.rest)
      report.rows.push([cell(name), cell(""), cell("none", is_marked)])
    }
  }

  report
}

pub fn inspections(forecast: Forecast, date: time.Date) -> Sheet {
  season = forecast.rules.season
  today = season.day_of(date)
  var report = Sheet {
    columns: [
      :words("stand"),
      :number("brood"),
      :prediction("stage"),
      :prediction("deadline"),
      :number("days_left"),
    ],
  }

  for visit in inspection.plan(forecast.outlooks, today, forecast.rules.removal_margin_days) {
    outlook = forecast.outlooks[visit.stand]
    (brood, stage) = outlook.calendar.brood_on(today)
    report.rows.push([
      cell(name_of(forecast, visit.stand)),
      cell("{brood}"),
      cell(stage.label, outlook.coverage.is_filled_by(today - 1)),
      cell(
        visit.deadline.map(day => "{season.date_of(day)}") else "none",
        outlook.coverage.is_filled_by(inspection.settled_by(outlook.calendar, today)),
      ),
      cell(visit.deadline.map(day => "{day - today}") else ""),
    ])
  }

  report
}

pub fn catches(forecast: Forecast, all: [Catch]) -> Sheet {
  var report = Sheet {
    columns: [
      :words("stand"),
      :words("first_day"),
      :words("last_day"),
      :number("beetles"),
      :number("flight"),
      :prediction("date"),
      :number("days_after"),
      :prediction("verdict"),
    ],
  }

  for trapped in all {
    outlook = forecast.outlooks[trapped.stand]
    found = traps.compare(trapped, outlook.calendar, forecast.rules)
    report.rows.push([
      cell(name_of(forecast, trapped.stand)),
      cell("{forecast.rules.season.date_of(trapped.first_day)}"),
      cell("{forecast.rules.season.date_of(trapped.last_day)}"),
      cell("{trapped.beetles}"),
      cell(found.flight.map(flight => "{flight.number}") else ""),
      cell(
        found.flight.map(flight => "{forecast.rules.season.date_of(flight.day)}") else "none",
        outlook.coverage.is_filled_by(found.flight_settled_by),
      ),
      cell(found.flight.map(flight => "{flight.days_after}") else ""),
      cell(found.verdict.label, outlook.coverage.is_filled_by(found.verdict_settled_by)),
    ])
  }

  report
}
