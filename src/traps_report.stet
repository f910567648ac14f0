part of reports

const date_size = 10

// What's needed of one piece's catches before any can be printed.
data CatchBounds {
  widest_name: Size = 0,
  most_beetles: u32 = 0,
  first_day: Int = 0,
  last_day: Int = 0,
}

data ComparedCatch { flight: MarkedFlight, verdict: Marked, days_after: i32? }

// `days` starts at `first_day`. `gaps` has a blank, and then starts at `first_gap`.
data Wording {
  first_day: Int,
  days: Phrases,
  flights: Phrases,
  first_gap: Int,
  gaps: Phrases,
  verdicts: Phrases,
}

pub fn catches(
  climate: Climate,
  stands: Roster,
  codes: [Codes],
  pieces: [List<Catch>],
  is_csv: Bool,
) {
  rules = climate.rules
  coding = Coding(rules.terrain)
  var trapped = List.filled(pieces.size, coding.pack([]))
  var all_bounds = List.filled(pieces.size, CatchBounds {})
  parallel.each_index(pieces.size, piece => {
    (trapped[piece], all_bounds[piece]) = survey(pieces[piece], stands, codes, coding)
  })

  // Only the stands that have traps are followed.
  found = forecast_outlooks(climate, trapped)
  flown = dates(rules.season)
  day_width = if pieces.all(piece => piece.is_empty()) { 0 } else { date_size }
  date_width = if is_csv {
    0
  } else {
    widest_date(pieces.size, piece => {
      compare_catches(pieces[piece], trapped[piece], found, rules)
          .map(row => flown[row.flight.day().code].width())
          .max()
        else 0
    })
  }

  most_beetles = all_bounds.map(bounds => bounds.most_beetles).max() else 0
  report = Sheet {
    is_csv,
    columns: [
      stand_column(all_bounds.map(bounds => bounds.widest_name)),
      Column("first_day", :words, day_width),
      Column("last_day", :words, day_width),
      Column("beetles", :number, "{most_beetles}".size),
      Column("flight", :number),
      Column("date", :prediction, date_width),
      Column("days_after", :number),
      Column("verdict", :prediction),
    ],
  }

  // A day that's more than ten years off is formatted when it comes up.
  first = max(all_bounds.map(bounds => bounds.first_day).min() else 0, -10 * no_day)
  last = min(all_bounds.map(bounds => bounds.last_day).max() else 0, 10 * no_day)
  first_gap = first - rules.season.size()
  days = List.filled_by(last - first + 1, at => Entry("{rules.season.date_of(first + at)}"))
  gaps = [Entry("")] + List.filled_by(last - first_gap + 1, at => Entry("{first_gap + at}"))
  wording = Wording {
    first_day: first,
    days: report.phrases(1, [days]),
    flights: flight_phrases(
      report,
      4,
      rules.season,
      flights_per_word * max(found.most_per_site() - 1, 0),
    ),
    first_gap,
    gaps: report.phrases(6, [gaps]),
    verdicts: report.phrases(7, [with_marks(Verdict.all.size, at => Verdict.all[at].label)]),
  }

  pages = cut_into_pages(pieces.map(piece => Size(piece.size)))
  report.print(pages.size, number => {
    PageRange { piece, from, to } = pages[number]
    rows = compare_catches(pieces[piece][from..to], trapped[piece].part(from, to), found, rules)
    catch_page(report, wording, rules.season, stands, pieces[piece][from..to], rows)
  })
}

fn forecast_outlooks(climate: Climate, codes: [Codes]) -> Forecast<u64> {
  spec coding = result.sites.coding
  claim coding == Coding(climate.rules.terrain)

  // Each stand's flights are the model's, for its own site and station.
  claim every code: Size {
    if result.has(code) and climate.fill(coding.station(code)) returns days {
      is_outlook(result.at(code), stand_with(climate.rules, days, coding, code), days.coverage)
    }
  }

  limits = Limits(climate.rules)
  forecast.make(climate, codes, (_, days, local) => outlooks_at(limits, days, local))
}

// Each site gets a word for its day of rest and its station's coverage, and then its flights.
spec fn is_outlook(words: [u64], stand: Stand, coverage: Coverage) -> Bool {
  opaque

  0 < words.size <= 1 << 48
    and stand.has_flights(read_outlook(words).0)
    and read_outlook(words).1 == coverage
}

fn outlooks_at(limits: Limits, days: Filled, sites: [Site]) -> List<u64> {
  claim every rank, site in sites {
    is_outlook(
      own_part(result, rank, result.size / sites.size),
      stand_at(limits, days, site),
      days.coverage,
    )
  }

  flown = development.flights(limits, days, sites)
  measured_days: thresholds.Days = days.coverage.measured_days
  spec per_site = 1 + flown.words_per_site
  var words = List<u64>()
  words.reserve_exact(flown.rest.size + flown.words.size)
  for rank, rest in flown.rest {
    invariant words.size == rank * per_site
    invariant every done in 0..rank {
      is_outlook(
        own_part(words, done, per_site),
        stand_at(limits, days, sites[done]),
        days.coverage,
      )
    }

    head = u64(rest) + (u64(measured_days) << 16)
    words.push(head)
    words.extend(flown.of_site(rank).words)
  }

  words
}

inline fn read_outlook(words: [u64]) -> (Flights, Coverage) {
  (
    Flights { words: words[1..], rest: u16(words[0] & 0xffff) },
    Coverage { measured_days: Int(words[0] >> 16) },
  )
}

// Also returns the site of each catch.
simd fn survey(
  piece: [Catch],
  stands: Roster,
  codes: [Codes],
  coding: Coding,
) -> (Codes, CatchBounds) {
  var bounds = CatchBounds {}
  for caught in piece {
    bounds.most_beetles = max(bounds.most_beetles, caught.beetles)
    bounds.first_day = min(bounds.first_day, caught.first_day)
    bounds.last_day = max(bounds.last_day, caught.last_day)
  }

  places = piece.map(caught => stands.place_of(caught.stand))
  for place in places {
    names = stands.pieces[place.piece]
    if names.widest > bounds.widest_name {
      bounds.widest_name = max(bounds.widest_name, names.width(place.row))
    }
  }

  (coding.pack(places.map(place => codes[place.piece].get(place.row))), bounds)
}

// Nothing is wider than a marked date, and the latest catches nearly always have one.
fn widest_date(pieces: Size, widest_in: pure fn(Size) -> Size) -> Size {
  if pieces > 0 and widest_in(pieces - 1) > date_size { return date_size + 1 }
  parallel.filled_by(pieces, piece => widest_in(piece)).max() else 0
}

simd fn compare_catches(
  piece: [Catch],
  trapped: Codes,
  found: Forecast<u64>,
  rules: Thresholds,
) -> List<ComparedCatch> {
  // Each catch is compared with its own stand's flights.
  claim result.size == piece.size
  claim every row, caught in piece {
    found.has(trapped.at(row)) and result[row].is_from(caught, found.at(trapped.at(row)), rules)
  }

  season_days = rules.season.size()
  wanted = found.find(trapped)
  List.filled_by(
    piece.size,
    row => ComparedCatch(piece[row], wanted[row], rules.traps, season_days),
  )
}

spec fn ComparedCatch.is_from(self, caught: Catch, outlook: [u64], rules: Thresholds) -> Bool {
  if outlook.size <= 1 << 48
      and ComparedCatch(caught, outlook, rules.traps, rules.season.size()) returns row {
    self == row
  }
}

inline fn ComparedCatch.new(
  caught: Catch,
  outlook: [u64],
  rules: thresholds.Traps,
  season_days: Int,
) -> ComparedCatch {
  (site, coverage) = read_outlook(outlook)
  compared = traps.compare(caught, site, rules, season_days)
  ComparedCatch {
    flight: MarkedFlight(
      compared.flight?.number else 0,
      compared.flight?.day else no_day,
      coverage.is_filled_by(compared.flight_settled_by),
    ),
    verdict: Marked(Int(compared.verdict), coverage.is_filled_by(compared.verdict_settled_by)),
    days_after: compared.flight.map(shown => i32(shown.days_after)),
  }
}

simd fn catch_page(
  report: Sheet,
  wording: Wording,
  season: Season,
  stands: Roster,
  piece: [Catch],
  rows: [ComparedCatch],
) -> Page {
  names = names_of(report, stands, piece.map(caught => caught.stand))
  var page = Page(piece.size * (names.mean_size() + 72))
  for at, row in rows {
    name = names.get(at)
    first_day = wording.pick_day(edit page, name, report, season, piece[at].first_day)
    last_day = wording.pick_day(edit page, name, report, season, piece[at].last_day)
    beetles = page.pick_count(name, report, 3, piece[at].beetles)
    flight = page.pick(name, wording.flights, row.flight.code)
    gap = wording.pick_gap(edit page, name, report, row.days_after)
    page.add_row(name, [
      first_day,
      last_day,
      beetles,
      flight,
      gap,
      page.pick(name, wording.verdicts, row.verdict.code),
    ])
  }

  page
}

// The columns for the first and last days look alike.
inline fn Wording.pick_day(
  self,
  edit page: Page,
  name: Label,
  report: Sheet,
  season: Season,
  day: Int,
) -> sheet.Phrase {
  if 0 <= day - @first_day < @days.count() { return page.pick(name, @days, day - @first_day) }
  page.pick_entry(name, report, 1, Entry("{season.date_of(day)}"))
}

inline fn Wording.pick_gap(
  self,
  edit page: Page,
  name: Label,
  report: Sheet,
  days_after: i32?,
) -> sheet.Phrase {
  gap = days_after else return page.pick(name, @gaps, 0)
  if 0 <= gap - @first_gap < @gaps.count() - 1 {
    return page.pick(name, @gaps, gap - @first_gap + 1)
  }

  page.pick_entry(name, report, 6, Entry("{gap}"))
}
