// The flights with a spread: a row for each flight of the warm case.
part of reports

// One row. `flight` has the number and the expected day, or is `no_row`.
data FlightRange { flight: MarkedFlight, earliest: Marked, latest: Marked }

const spare_range = FlightRange {
  flight: no_row,
  earliest: Marked(0, false),
  latest: Marked(0, false),
}

spec fn FlightRange.is_right(self, stands: Trio, coverage: Coverage, row: Int) -> Bool {
  opaque

  (expected, warm, cool) = (
    stands.expected.flights().get(row),
    stands.warm.flights().get(row),
    stands.cool.flights().get(row),
  )
  if warm is none and row > 0 { return @flight == no_row }

  (number, is_marked) = if warm is none {
    (0, stands.expected.rest() >= coverage.measured_days)
  } else {
    (row + 1, not (expected is some(day) and day < coverage.measured_days))
  }

  @flight.code == flight_code(number, expected else no_day, is_marked)
    and @earliest.code == marked_code(warm else no_day, is_marked)
    and @latest.code == marked_code(cool else no_day, is_marked)
}

spec fn are_flight_ranges(rows: [FlightRange], stands: Trio, coverage: Coverage) -> Bool {
  opaque

  max(stands.warm.flights().size, 1) <= rows.size
    and every row, range in rows { range.is_right(stands, coverage, row) }
}

inline fn FlightRange.new(
  expected: Flights,
  warm: Flights,
  cool: Flights,
  coverage: Coverage,
  row: Size,
  stands: ProofOnly<Trio>,
) -> FlightRange {
  proved require stands.expected.has_flights(expected),
    stands.warm.has_flights(warm),
    stands.cool.has_flights(cool)
  claim result.is_right(stands, coverage, row)

  // Each case's day for this row is the model's.
  proof calendar.day_reads_back(cool, stands.cool.flights(), row)
  proof calendar.day_reads_back(expected, stands.expected.flights(), row)
  proof calendar.day_reads_back(warm, stands.warm.flights(), row)
  flies = warm.day(row) != no_day
  if row > 0 and not flies { return spare_range }

  day = expected.day(row)
  is_marked = if flies {
    day == no_day or coverage.is_filled_by(day)
  } else {
    coverage.is_filled_by(expected.rest)
  }

  FlightRange {
    flight: MarkedFlight(if flies { row + 1 } else { 0 }, day, is_marked),
    earliest: Marked(warm.day(row), is_marked),
    latest: Marked(cool.day(row), is_marked),
  }
}

simd fn flight_ranges_at(limits: Limits, cases: Cases, sites: [Site]) -> List<FlightRange> {
  // Each site has a row for each flight of the warm case, with the model's dates for each case.
  claim every rank, site in sites {
    are_flight_ranges(
      own_part(result, rank, result.size / sites.size),
      trio_at(limits, cases, site),
      cases.expected.coverage,
    )
  }

  expected = development.flights(limits, cases.expected, sites)
  warm = development.flights(limits, cases.warm, sites)
  cool = development.flights(limits, cases.cool, sites)
  (per_site, coverage) = (flights_per_word * warm.words_per_site, cases.expected.coverage)
  var ranges = List<FlightRange>()
  ranges.reserve_exact(sites.size * per_site)
  for rank in 0..sites.size {
    invariant ranges.size == rank * per_site
    invariant every done in 0..rank {
      are_flight_ranges(
        own_part(ranges, done, per_site),
        trio_at(limits, cases, sites[done]),
        coverage,
      )
    }

    spec (before, stands) = (ranges, trio_at(limits, cases, sites[rank]))
    (usual, early, late) = (expected.of_site(rank), warm.of_site(rank), cool.of_site(rank))
    for row in 0..per_site {
      invariant every done in 0..row { ranges[before.size + done].is_right(stands, coverage, done) }

      ranges.push(FlightRange(usual, early, late, coverage, row, proof_only(stands)))
    }

    prove every done in 0..rank {
      own_part(ranges, done, per_site) == own_part(before, done, per_site)
    } by {
      earlier_part_is_kept(before, ranges, done, rank, per_site)
    }
  }

  ranges
}

spec fn are_flight_ranges_for(
  rows: [FlightRange],
  climate: Climate,
  coding: Coding,
  code: Size,
  spread: Spread,
) -> Bool {
  opaque

  station = coding.station(code)
  if climate.fill(station) returns days and climate.cases(station, days, spread) returns cases {
    are_flight_ranges(rows, trio_with(climate.rules, cases, coding, code), days.coverage)
  }
}

fn forecast_flight_ranges(
  climate: Climate,
  codes: [Codes],
  spread: Spread,
) -> Forecast<FlightRange> {
  spec coding = result.sites.coding
  claim coding == Coding(climate.rules.terrain)

  // Each stand's rows are the model's, for its own site and its own station's cases.
  claim every code: Size {
    if result.has(code) {
      are_flight_ranges_for(result.at(code), climate, coding, code, spread)
    }
  } by {
    station = coding.station(code)
    if result.has(code)
        and climate.fill(station) returns days
        and climate.cases(station, days, spread) returns cases
        and result.sites.at_station(station) returns local {
      site_has_its_trio(climate.rules, cases, coding, code, local[result.sites.rank(code)])
    }
  }

  limits = Limits(climate.rules)
  forecast.make(climate, codes, (station, days, local) => {
    flight_ranges_at(limits, climate.cases(station, days, spread), local)
  })
}

pub fn flight_ranges(
  climate: Climate,
  names: [NameList],
  codes: [Codes],
  spread: Spread,
  is_csv: Bool,
) {
  found = forecast_flight_ranges(climate, codes, spread)
  days = dates(climate.rules.season)
  widths = days.map(day => day.width())
  date_width =
    widest(found, row => if row.flight == no_row { 0 } else { widths[row.flight.day().code] })
  earliest_width =
    widest(found, row => if row.flight == no_row { 0 } else { widths[row.earliest.code] })
  report = Sheet {
    is_csv,
    columns: [
      stand_column(names.map(piece => piece.widest)),
      Column("flight", :number),
      Column("date", :prediction, date_width),
    ] + range_columns(earliest_width),
  }

  flown = flight_phrases(report, 1, climate.rules.season, found.most_per_site())
  (earliest, latest) = (report.phrases(3, [days]), report.phrases(4, [days]))
  pages = cut_into_pages(names.map(piece => piece.count))
  report.print(pages.size, number => {
    PageRange { piece, from, to } = pages[number]
    var stands = report.labels(to - from)
    stands.add(names[piece], from, to)
    flight_range_page(found.find(codes[piece].part(from, to)), stands, flown, earliest, latest)
  })
}

simd fn flight_range_page(
  by_stand: [[FlightRange]],
  stands: Labels,
  flown: Phrases,
  earliest: Phrases,
  latest: Phrases,
) -> Page {
  count = by_stand.sum(rows => rows.count(row => row.flight != no_row))
  var page = Page(count * (stands.mean_size() + flown.longest + earliest.longest + latest.longest))
  for stand, rows in by_stand {
    for row in rows {
      if row.flight == no_row { continue }
      name = stands.get(stand)
      page.add_row(name, [
        page.pick(name, flown, row.flight.code),
        page.pick(name, earliest, row.earliest.code),
        page.pick(name, latest, row.latest.code),
      ])
    }
  }

  page
}
