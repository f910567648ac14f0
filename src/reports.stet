// What each command lists.
import ./forecast { Forecast }
import ./sheet { Sheet, cell }

pub fn flights(forecast: Forecast) -> Sheet {
  var report = Sheet { columns: [:words("stand"), :number("flight"), :prediction("date")] }
  for index, outlook in forecast.outlooks {
    name = forecast.stands.all[index]
    days = outlook.calendar.flights()
    for earlier, day in days {
      date = cell("{forecast.rules.season.date_of(day)}", outlook.coverage.is_filled_by(day))
      report.rows.push([cell(name), cell("{earlier + 1}"), date])
    }

    if days.is_empty() {
      is_marked = outlook.coverage.is_filled_by(outlook.calendar.rest)
      report.rows.push([cell(name), cell(""), cell("none", is_marked)])
    }
  }

  report
}
