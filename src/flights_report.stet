part of reports

pub fn flights(climate: Climate, names: [NameList], codes: [Codes], is_csv: Bool) {
  found = outlooks(climate, codes)
  report = Sheet {
    is_csv,
    columns: [
      stand_column(names.map(piece => piece.widest)),
      Column("flight", :number),
      Column("date", :prediction),
    ],
  }

  numbers = flight_numbers(report, 1, found)
  days = dates(climate.rules.season).map(entry => report.phrase(2, [entry]))
  longest = sheet.longest(numbers) + sheet.longest(days)
  report.print(names.size, piece => {
    var stands = report.labels(names[piece].count)
    stands.add(names[piece], 0, names[piece].count)
    flight_page(flight_rows(found, codes[piece]), stands, numbers, days, longest)
  })
}

data FlightRow { stand: u16, number: u16, date: u16 }

simd fn flight_rows(found: Forecast<Outlook>, codes: Codes) -> List<FlightRow> {
  blank = FlightRow { stand: 0, number: 0, date: 0 }
  var rows = List.filled(3 * codes.size(), blank), count: Size = 0
  found.sites.locate(codes, (stand, station, rank) => {
    outlook = found.by_station[station]
    site = outlook.flights.of_site(rank)
    if count + site.days.size > rows.size { rows.grow_by(rows.size + site.days.size, blank) }

    // The number of flights is hard to predict, so the spare days are written too, but not counted.
    first = count
    for earlier, day in site.days {
      date = marked(day, outlook.coverage.is_filled_by(day))
      rows[first + earlier] = FlightRow { stand: u16(stand), number: u16(earlier + 1), date }
      count += Int(day != no_day)
    }

    if count == first {
      date = marked(no_day, outlook.coverage.is_filled_by(site.rest))
      rows[first] = FlightRow { stand: u16(stand), number: 0, date }
      count += 1
    }
  })

  rows.truncate(count)
  rows
}

simd fn flight_page(
  rows: [FlightRow],
  stands: labels.Labels,
  numbers: [Phrase],
  days: [Phrase],
  longest: Size,
) -> Page {
  var page = Page(rows.sum(row => stands.get(row.stand).text.size + longest))
  for row in rows {
    page.start_row(stands.get(row.stand))
    page.add(numbers[row.number])
    page.add(days[row.date])
  }

  page
}
