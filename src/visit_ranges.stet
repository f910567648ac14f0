// The inspection list with a spread.
part of reports

// `earliest` and `latest` each hold a `Turn`, with the mark of the visit's own.
data VisitRange { visit: Visit, earliest: Marked, latest: Marked }

// `earliest` is the warm case's deadline for the brood that the cool case has in the trees, and
// `latest` is the other way round.
spec fn VisitRange.is_right(
  self,
  stands: Trio,
  coverage: Coverage,
  today: Int,
  margin: Int,
  week: Week?,
) -> Bool {
  opaque

  early = stands.warm.crossed_deadline(stands.cool, today, margin)
  late = stands.cool.crossed_deadline(stands.warm, today, margin)
  @visit.is_right(stands.expected, coverage, today, margin, week)
    and deadline_at(@earliest.value(), margin) == model.shown(early, margin, week)
    and deadline_at(@latest.value(), margin) == model.shown(late, margin, week)
    and @earliest.is_marked() == @visit.turn.is_marked()
    and @latest.is_marked() == @visit.turn.is_marked()
}

// Returns one case's turn at each site, for the brood that the other case has in the trees.
fn crossed_turns(
  limits: Limits,
  days: Filled,
  sites: [Site],
  own: [Morning],
  other: [Morning],
  today: Int,
  margin: thresholds.Days,
  week: Week?,
) -> List<Turn> {
  proved require own.size == sites.size, other.size == sites.size
  proved require every rank, site in sites { own[rank].rest == stand_at(limits, days, site).rest() }
  claim result.size == sites.size
  claim every rank, site in sites {
    stand = stand_at(limits, days, site)
    deadline_at(result[rank], margin)
      == model.shown(stand.deadline_for(other[rank].brood, today, margin), margin, week)
  }

  ready = development.ready_days(limits, days, sites, other.map(stand => i16(stand.brood)))
  List.filled_by(sites.size, rank => {
    deadline = inspection.deadline(ready[rank], own[rank].rest, today, margin)
    inspection.turn(deadline, margin, week)
  })
}

fn visit_ranges_at(
  limits: Limits,
  cases: Cases,
  sites: [Site],
  today: Int,
  margin: thresholds.Days,
  week: Week?,
) -> List<VisitRange> {
  claim result.size == sites.size
  claim every rank, site in sites {
    result[rank].is_right(
      trio_at(limits, cases, site),
      cases.expected.coverage,
      today,
      margin,
      week,
    )
  }

  visits = visits_at(limits, cases.expected, sites, today, margin, week)
  warm = development.mornings(limits, cases.warm, sites, today)
  cool = development.mornings(limits, cases.cool, sites, today)
  earliest = crossed_turns(limits, cases.warm, sites, warm, cool, today, margin, week)
  latest = crossed_turns(limits, cases.cool, sites, cool, warm, today, margin, week)
  List.filled_by(sites.size, rank => {
    is_marked = visits[rank].turn.is_marked()
    VisitRange {
      visit: visits[rank],
      earliest: Marked(earliest[rank], is_marked),
      latest: Marked(latest[rank], is_marked),
    }
  })
}

spec fn VisitRange.is_for(
  self,
  climate: Climate,
  coding: Coding,
  code: Size,
  today: Int,
  week: Week?,
  spread: Spread,
) -> Bool {
  opaque

  (station, margin) = (coding.station(code), climate.rules.removal_margin_days)
  if climate.fill(station) returns days and climate.cases(station, days, spread) returns cases {
    @is_right(trio_with(climate.rules, cases, coding, code), days.coverage, today, margin, week)
  }
}

fn forecast_visit_ranges(
  climate: Climate,
  codes: [Codes],
  today: Int,
  week: Week?,
  spread: Spread,
) -> Forecast<VisitRange> {
  spec coding = result.sites.coding
  claim coding == Coding(climate.rules.terrain)

  // Each stand's row is the model's, for its own site and its own station's cases.
  claim every code: Size {
    if result.has(code) and result.at(code).first() is some(range) {
      range.is_for(climate, coding, code, today, week, spread)
    }
  } by {
    station = coding.station(code)
    if result.has(code)
        and climate.fill(station) returns days
        and climate.cases(station, days, spread) returns cases
        and result.sites.at_station(station) returns local {
      site_has_its_trio(climate.rules, cases, coding, code, local[result.sites.rank(code)])
    }
  }

  (limits, margin) = (Limits(climate.rules), climate.rules.removal_margin_days)
  forecast.make(climate, codes, (station, days, local) => {
    visit_ranges_at(limits, climate.cases(station, days, spread), local, today, margin, week)
  })
}

// `stand` is its number in the `Roster`.
data Stop { stand: u32, range: VisitRange }

const stand_bits = 32

// From its highest bits, this has `earliest`, the deadline and the stand. Marks don't count.
inline fn Stop.sort_key(self) -> Int {
  (earliest, turn) = (Int(@range.earliest.value()), Int(@range.visit.turn.value()))
  (earliest << (marks.value_bits + stand_bits)) + (turn << stand_bits) + @stand
}

// By `earliest`, then by deadline, and then as in stands.csv. The turn for none is the last.
spec fn Stop.comes_before(self, other: Stop) -> Bool {
  (earliest, other_earliest) = (@range.earliest.value(), other.range.earliest.value())
  (turn, other_turn) = (@range.visit.turn.value(), other.range.visit.turn.value())
  earliest < other_earliest
    or earliest == other_earliest
      and (turn < other_turn or turn == other_turn and @stand < other.stand)
}

fn piece_ranges(found: Forecast<VisitRange>, codes: Codes) -> List<VisitRange> {
  claim result.size == codes.size()
  claim every row, range in result {
    found.has(codes.at(row)) and found.at(codes.at(row)).first() == range
  }

  found.find(codes).map(own => own[0])
}

// Two turns make too many groups for a queue in each piece, so this sorts all the stands at once.
fn sorted_stops(take by_piece: List<List<VisitRange>>) -> List<Stop> {
  spec all = (old by_piece).flat_map(ranges => ranges)

  // Every stand is listed once, with its own range, and in order.
  claim result.size == all.size, every stop in result { all.get(stop.stand) == stop.range }
  claim every stand in 0..all.size {
    any stop in result { stop.stand == stand }
  }

  claim every later in 0..result.size {
    every earlier in 0..later { result[earlier].comes_before(result[later]) }
  }

  var stops = numbered(by_piece)
  parallel.sort_by_int(edit stops, stop => stop.sort_key())
  stops
}

fn numbered(take by_piece: List<List<VisitRange>>) -> List<Stop> {
  claim result.map(stop => stop.range) == (old by_piece).flat_map(ranges => ranges)
  claim every at, stop in result { stop.stand == at }

  var stops = List<Stop>()
  stops.reserve_exact(by_piece.sum(ranges => ranges.size))
  for ranges in take by_piece {
    spec before = stops.map(stop => stop.range)
    for row, range in ranges {
      invariant stops.map(stop => stop.range) == before + ranges[..row]

      stops.push(Stop { stand: u32(stops.size), range })
    }
  }

  stops
}

pub fn inspection_ranges(
  climate: Climate,
  stands: Roster,
  codes: [Codes],
  date: time.Date,
  week: Week?,
  spread: Spread,
  is_csv: Bool,
) {
  today = climate.rules.season.day_of(date)
  found = forecast_visit_ranges(climate, codes, today, week, spread)
  stops = sorted_stops(parallel.map(codes, piece => piece_ranges(found, piece)))
  wording = VisitWording(climate.rules, today)
  earliest_width = widest(found, range => wording.deadlines[range.earliest.code].width())
  report = Sheet {
    is_csv,
    columns: wording.columns(stands.pieces, found, range => range.visit)
      + range_columns(earliest_width),
  }

  (steps, turns) = wording.phrases(report)
  phrases = [
    steps,
    turns,
    report.phrases(5, [wording.deadlines]),
    report.phrases(6, [wording.deadlines]),
  ]
  report.print(stops.size.ceil_div(stands_per_page), number => {
    stop_page(report, stops.chunk_up_to(number, stands_per_page), stands, phrases)
  })
}

simd fn stop_page(report: Sheet, stops: [Stop], stands: Roster, phrases: [Phrases; 4]) -> Page {
  [steps, turns, earliest, latest] = phrases
  names = names_of(report, stands, stops.map(stop => stop.stand))
  var page = Page(stops.size * (names.mean_size() + phrases.sum(column => column.longest)))
  for row, stop in stops {
    name = names.get(row)
    page.add_row(name, [
      page.pick(name, steps, stop.range.visit.step.code),
      page.pick(name, turns, stop.range.visit.turn.code),
      page.pick(name, earliest, stop.range.earliest.code),
      page.pick(name, latest, stop.range.latest.code),
    ])
  }

  page
}
