// The inspection list with a spread.
part of reports

// `earliest` and `latest` are turns, with the mark of the visit's own.
data VisitRange { visit: Visit, earliest: u16, latest: u16 }

// Returns one case's turn at each site, for the brood that the other case has in the trees.
fn crossed_turns(
  limits: Limits,
  days: Filled,
  sites: [Site],
  own: [Morning],
  other: [Morning],
  today: Int,
  margin: thresholds.Days,
) -> List<u16> {
  ready = development.ready_days(limits, days, sites, other.map(stand => i16(stand.brood)))
  List.filled_by(sites.size, rank => {
    inspection.turn(inspection.brood_deadline(ready[rank], own[rank].rest, today, margin), margin)
  })
}

fn visit_ranges_at(
  limits: Limits,
  cases: Cases,
  sites: [Site],
  today: Int,
  margin: thresholds.Days,
) -> List<VisitRange> {
  visits = visits_at(limits, cases.expected, sites, today, margin)
  warm = development.mornings(limits, cases.warm, sites, today)
  cool = development.mornings(limits, cases.cool, sites, today)
  earliest = crossed_turns(limits, cases.warm, sites, warm, cool, today, margin)
  latest = crossed_turns(limits, cases.cool, sites, cool, warm, today, margin)
  List.filled_by(sites.size, rank => {
    is_marked = visits[rank].turn % 2 == 1
    VisitRange {
      visit: visits[rank],
      earliest: marked(earliest[rank], is_marked),
      latest: marked(latest[rank], is_marked),
    }
  })
}

fn forecast_visit_ranges(
  climate: Climate,
  codes: [Codes],
  today: Int,
  spread: Spread,
) -> Forecast<VisitRange> {
  (limits, margin) = (Limits(climate.rules), climate.rules.removal_margin_days)
  forecast.make(climate, codes, (station, days, local) => {
    visit_ranges_at(limits, climate.cases(station, days, spread), local, today, margin)
  })
}

// `stand` is its number in the `Roster`.
data Stop { stand: u32, range: VisitRange }

inline fn Stop.urgency(self) -> Int {
  Int(@range.earliest / 2) * (no_day + 1) + @range.visit.turn / 2
}

// Two turns make too many groups for a queue in each piece, so this sorts all the stands at once.
fn sorted_stops(found: Forecast<VisitRange>, codes: [Codes]) -> List<Stop> {
  by_piece = parallel.map(codes, piece => found.find(piece).map(own => own[0]))
  var stops = List<Stop>()
  stops.reserve_exact(by_piece.sum(ranges => ranges.size))
  for ranges in take by_piece {
    for range in ranges { stops.push(Stop { stand: u32(stops.size), range }) }
  }

  parallel.sort_by_int(edit stops, stop => stop.urgency())
  stops
}

pub fn inspection_ranges(
  climate: Climate,
  stands: Roster,
  codes: [Codes],
  date: time.Date,
  spread: Spread,
  is_csv: Bool,
) {
  today = climate.rules.season.day_of(date)
  found = forecast_visit_ranges(climate, codes, today, spread)
  stops = sorted_stops(found, codes)
  wording = VisitWording(climate.rules, today)
  earliest_width = widest(found, range => wording.deadlines[range.earliest].width())
  report = Sheet {
    is_csv,
    quotes_signs: false,
    columns: wording.columns(stands.pieces, found, range => range.visit)
      + range_columns(earliest_width),
  }

  (steps, turns) = wording.phrases(report)
  phrases = [
    steps,
    turns,
    report.phrases(5, [wording.deadlines]),
    report.phrases(6, [wording.deadlines]),
  ]
  report.print(stops.size.ceil_div(stands_per_page), number => {
    stop_page(report, stops.chunk_up_to(number, stands_per_page), stands, phrases)
  })
}

simd fn stop_page(report: Sheet, stops: [Stop], stands: Roster, phrases: [Phrases; 4]) -> Page {
  [steps, turns, earliest, latest] = phrases
  names = names_of(report, stands, stops.map(stop => stop.stand))
  var page = Page(stops.size * (names.mean_size() + phrases.sum(column => column.longest)))
  for row, stop in stops {
    name = page.start_row(names.get(row))
    page.add_row(name, [
      page.pick(steps, stop.range.visit.step),
      page.pick(turns, stop.range.visit.turn),
      page.pick(earliest, stop.range.earliest),
      page.pick(latest, stop.range.latest),
    ])
  }

  page
}
