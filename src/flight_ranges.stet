// The flights with a spread: a row for each flight of the warm case.
part of reports

// The phrases of one row. `flight` has the number and the expected date, or is 0 for no row.
data FlightRange { flight: u16, earliest: u16, latest: u16 }

inline fn FlightRange.new(
  expected: Flights,
  warm: Flights,
  cool: Flights,
  coverage: Coverage,
  row: Size,
) -> FlightRange {
  flies = warm.day(row) != no_day
  if row > 0 and not flies { return FlightRange { flight: 0, earliest: 0, latest: 0 } }

  // A flight that only the warm case has is marked too, since `no_day` is after any measured day.
  is_marked = coverage.is_filled_by(if flies { expected.day(row) } else { expected.rest })
  FlightRange {
    flight: flight_phrase(if flies { row + 1 } else { 0 }, expected.day(row), is_marked),
    earliest: marked(warm.day(row), is_marked),
    latest: marked(cool.day(row), is_marked),
  }
}

simd fn flight_ranges_at(limits: Limits, cases: Cases, sites: [Site]) -> List<FlightRange> {
  expected = development.flights(limits, cases.expected, sites)
  warm = development.flights(limits, cases.warm, sites)
  cool = development.flights(limits, cases.cool, sites)
  per_site = flights_per_word * warm.words_per_site
  var ranges = List<FlightRange>()
  ranges.reserve_exact(sites.size * per_site)
  for rank in 0..sites.size {
    (usual, early, late) = (expected.of_site(rank), warm.of_site(rank), cool.of_site(rank))
    for row in 0..per_site {
      ranges.push(FlightRange(usual, early, late, cases.expected.coverage, row))
    }
  }

  ranges
}

fn forecast_flight_ranges(
  climate: Climate,
  codes: [Codes],
  spread: Spread,
) -> Forecast<FlightRange> {
  limits = Limits(climate.rules)
  forecast.make(climate, codes, (station, days, local) => {
    flight_ranges_at(limits, climate.cases(station, days, spread), local)
  })
}

pub fn flight_ranges(
  climate: Climate,
  names: [NameList],
  codes: [Codes],
  spread: Spread,
  is_csv: Bool,
) {
  found = forecast_flight_ranges(climate, codes, spread)
  days = dates(climate.rules.season)
  widths = days.map(day => day.width())
  date_width =
    widest(found, row => if row.flight == 0 { 0 } else { widths[row.flight % (2 * (no_day + 1))] })
  earliest_width = widest(found, row => if row.flight == 0 { 0 } else { widths[row.earliest] })
  report = Sheet {
    is_csv,
    columns: [
      stand_column(names.map(piece => piece.widest)),
      Column("flight", :number),
      Column("date", :prediction, date_width),
    ] + range_columns(earliest_width),
  }

  flown = flight_phrases(report, 1, climate.rules.season, found.most_per_site())
  (earliest, latest) = (report.phrases(3, [days]), report.phrases(4, [days]))
  pages = cut_into_pages(names.map(piece => piece.count))
  report.print(pages.size, number => {
    Run { piece, from, to } = pages[number]
    var stands = report.labels(to - from)
    stands.add(names[piece], from, to)
    flight_range_page(found.find(codes[piece].part(from, to)), stands, flown, earliest, latest)
  })
}

simd fn flight_range_page(
  by_stand: [[FlightRange]],
  stands: Labels,
  flown: Phrases,
  earliest: Phrases,
  latest: Phrases,
) -> Page {
  count = by_stand.sum(rows => rows.count(row => row.flight != 0))
  var page = Page(count * (stands.mean_size() + flown.longest + earliest.longest + latest.longest))
  for stand, rows in by_stand {
    for row in rows {
      if row.flight == 0 { continue }
      name = page.start_row(stands.get(stand))
      page.add_row(name, [
        page.pick(flown, row.flight),
        page.pick(earliest, row.earliest),
        page.pick(latest, row.latest),
      ])
    }
  }

  page
}
