part of reports

const date_size = 10

// What's needed of one piece's catches before any can be printed.
data Extent { widest_name: Size = 0, most_beetles: u32 = 0, first_day: Int = 0, last_day: Int = 0 }

// `date` and `verdict` are marked, and `number` is 0 if there's no flight.
data CatchRow { number: u16, date: u16, verdict: u16, days_after: i32 }

// A phrase for each number from `first` on.
data Series { first: Int, phrases: List<Phrase> }

data Wording {
  days: Series,
  numbers: List<Phrase>,
  dates: List<Phrase>,
  gaps: Series,
  no_gap: Phrase,
  verdicts: List<Phrase>,
}

pub fn catches(
  climate: Climate,
  stands: Roster,
  codes: [Codes],
  pieces: [List<Catch>],
  is_csv: Bool,
) {
  rules = climate.rules
  coding = Coding(rules.terrain)
  var trapped = List.filled(pieces.size, coding.pack([]))
  var extents = List.filled(pieces.size, Extent {})
  parallel.each_index(pieces.size, piece => {
    (trapped[piece], extents[piece]) = survey(pieces[piece], stands, codes, coding)
  })

  // Only the stands that have traps are followed.
  found = outlooks(climate, trapped)
  flown = dates(rules.season)
  day_width = if pieces.all(piece => piece.is_empty()) { 0 } else { date_size }
  date_width = if is_csv {
    0
  } else {
    widest_date(pieces.size, piece => {
      catch_rows(pieces[piece], trapped[piece], found, rules)
          .map(row => flown[row.date].width())
          .max()
        else 0
    })
  }

  report = Sheet {
    is_csv,
    columns: [
      stand_column(extents.map(extent => extent.widest_name)),
      Column("first_day", :words, day_width),
      Column("last_day", :words, day_width),
      Column("beetles", :number, "{extents.map(extent => extent.most_beetles).max() else 0}".size),
      Column("flight", :number),
      Column("date", :prediction, date_width),
      Column("days_after", :number),
      Column("verdict", :prediction),
    ],
  }

  // A day that's more than ten years off is formatted when it comes up.
  first = max(extents.map(extent => extent.first_day).min() else 0, -10 * no_day)
  last = min(extents.map(extent => extent.last_day).max() else 0, 10 * no_day)
  wording = Wording {
    days: Series.of(first, last, day => day_phrase(report, rules.season, day)),
    numbers: flight_numbers(report, 4, found),
    dates: flown.map(entry => report.phrase(5, [entry])),
    gaps: Series.of(first - rules.season.size(), last, days => gap_phrase(report, days)),
    no_gap: report.phrase(6, [Entry("")]),
    verdicts: with_marks(Verdict.all.size, at => Verdict.all[at].label)
      .map(entry => report.phrase(7, [entry])),
  }

  report.print(pieces.size, piece => {
    rows = catch_rows(pieces[piece], trapped[piece], found, rules)
    catch_page(report, wording, rules.season, stands, pieces[piece], rows)
  })
}

fn Series.of(first: Int, last: Int, phrase: fn(Int) -> Phrase) -> Series {
  Series { first, phrases: List.filled_by(last - first + 1, at => phrase(first + at)) }
}

// The columns for the first and last days look alike.
fn day_phrase(report: Sheet, season: Season, day: Int) -> Phrase {
  report.phrase(1, [Entry("{season.date_of(day)}")])
}

fn gap_phrase(report: Sheet, days: Int) -> Phrase { report.phrase(6, [Entry("{days}")]) }

// Also returns the site of each catch.
simd fn survey(piece: [Catch], stands: Roster, codes: [Codes], coding: Coding) -> (Codes, Extent) {
  var extent = Extent {}, trapped = List<Size>.filled(piece.size, 0)
  for row, caught in piece {
    place = stands.place_of(caught.stand)
    trapped[row] = codes[place.piece].get(place.row)
    extent.most_beetles = max(extent.most_beetles, caught.beetles)
    extent.first_day = min(extent.first_day, caught.first_day)
    extent.last_day = max(extent.last_day, caught.last_day)
    if stands.pieces[place.piece].widest > extent.widest_name {
      extent.widest_name = max(extent.widest_name, stands.pieces[place.piece].width(place.row))
    }
  }

  (coding.pack(trapped), extent)
}

// Nothing is wider than a marked date, and the latest catches nearly always have one.
fn widest_date(pieces: Size, widest_in: pure fn(Size) -> Size) -> Size {
  if pieces > 0 and widest_in(pieces - 1) > date_size { return date_size + 1 }
  parallel.filled_by(pieces, piece => widest_in(piece)).max() else 0
}

simd fn catch_rows(
  piece: [Catch],
  trapped: Codes,
  found: Forecast<Outlook>,
  rules: Thresholds,
) -> List<CatchRow> {
  var rows = List.filled(piece.size, CatchRow { number: 0, date: 0, verdict: 0, days_after: 0 })
  season_days = rules.season.size()
  found.sites.locate(trapped, (row, station, rank) => {
    outlook = found.by_station[station]
    compared = traps.compare(piece[row], outlook.flights.of_site(rank), rules.traps, season_days)
    rows[row] = CatchRow {
      number: u16(compared.flight?.number else 0),
      date: marked(
        compared.flight?.day else no_day,
        outlook.coverage.is_filled_by(compared.flight_settled_by),
      ),
      verdict: marked(
        Int(compared.verdict),
        outlook.coverage.is_filled_by(compared.verdict_settled_by),
      ),
      days_after: i32(compared.flight?.days_after else 0),
    }
  })

  rows
}

// No row has more than this after its name.
const longest_catch = 104

simd fn catch_page(
  report: Sheet,
  wording: Wording,
  season: Season,
  stands: Roster,
  piece: [Catch],
  rows: [CatchRow],
) -> Page {
  var names = report.labels(piece.size)
  places = piece.map(caught => stands.place_of(caught.stand))
  for place in places {
    names.add(stands.pieces[place.piece], place.row, Int(place.row) + 1)
  }

  var page = Page(names.total_size() + piece.size * longest_catch)
  for at, row in rows {
    page.start_row(names.get(at))
    for day in [piece[at].first_day, piece[at].last_day] {
      wording.days.add_to(edit page, day, () => day_phrase(report, season, day))
    }

    page.add_count(report, 3, piece[at].beetles)
    page.add(wording.numbers[row.number])
    page.add(wording.dates[row.date])
    if row.number == 0 {
      page.add(wording.no_gap)
    } else {
      wording.gaps.add_to(edit page, row.days_after, () => gap_phrase(report, row.days_after))
    }

    page.add(wording.verdicts[row.verdict])
  }

  page
}

inline fn Series.add_to(self, edit page: Page, number: Int, otherwise: fn() -> Phrase) {
  if @phrases.get(number - @first) is some(phrase) {
    page.add(phrase)
  } else {
    page.add(otherwise())
  }
}
