part of reports

// What ends up to four of a stand's rows. Each has 16 bits, for the code of its `MarkedFlight`.
type Endings = u64

pub fn flights(climate: Climate, names: [NameList], codes: [Codes], is_csv: Bool) {
  found = forecast_endings(climate, codes)
  report = Sheet {
    is_csv,
    columns: [
      stand_column(names.map(piece => piece.widest)),
      Column("flight", :number),
      Column("date", :prediction),
    ],
  }

  most = flights_per_word * found.most_per_site()
  endings = flight_phrases(report, 1, climate.rules.season, most)
  pages = cut_into_pages(names.map(piece => piece.count))
  report.print(pages.size, number => {
    PageRange { piece, from, to } = pages[number]
    var stands = report.labels(to - from)
    stands.add(names[piece], from, to)
    flight_page(flight_rows(found, codes[piece].part(from, to)), stands, endings)
  })
}

// The code that ends one of a stand's rows, or that of `no_row` if it has no such row.
spec fn ending(stand: Stand, coverage: Coverage, row: Int) -> Int {
  if stand.flights().get(row) is some(day) {
    return flight_code(row + 1, day, day >= coverage.measured_days)
  }

  if row == 0 {
    flight_code(0, no_day, stand.rest() >= coverage.measured_days)
  } else {
    no_row.code
  }
}

spec fn are_endings(words: [Endings], stand: Stand, coverage: Coverage) -> Bool {
  opaque

  max(stand.flights().size, 1) <= words.size * flights_per_word and every part, word in words {
    every at in 0..flights_per_word {
      field(word, at) == ending(stand, coverage, part * flights_per_word + at)
    }
  }
}

spec fn are_endings_for(words: [Endings], climate: Climate, coding: Coding, code: Size) -> Bool {
  opaque

  if climate.fill(coding.station(code)) returns days {
    are_endings(words, stand_with(climate.rules, days, coding, code), days.coverage)
  }
}

fn forecast_endings(climate: Climate, codes: [Codes]) -> Forecast<Endings> {
  spec coding = result.sites.coding
  claim coding == Coding(climate.rules.terrain)

  // Each stand's rows are the model's, for its own site and station.
  claim every code: Size {
    if result.has(code) { are_endings_for(result.at(code), climate, coding, code) }
  } by {
    if result.has(code)
        and climate.fill(coding.station(code)) returns days
        and result.sites.at_station(coding.station(code)) returns local {
      site_has_its_model(climate.rules, days, coding, code, local[result.sites.rank(code)])
    }
  }

  limits = Limits(climate.rules)
  forecast.make(climate, codes, (_, days, local) => endings_at(limits, days, local))
}

simd fn endings_at(limits: Limits, days: Filled, sites: [Site]) -> List<Endings> {
  // Each site has a row for each of the model's flights, or else one that says that it has none.
  claim every rank, site in sites {
    are_endings(
      own_part(result, rank, result.size / sites.size),
      stand_at(limits, days, site),
      days.coverage,
    )
  }

  flown = development.flights(limits, days, sites)
  spec stands = sites.map(site => stand_at(limits, days, site))
  coverage = days.coverage
  per_site = flown.words_per_site
  marked_from: thresholds.Days = coverage.measured_days
  var words = flown.words.map(word => as_first_four(word, marked_from))
  for rank in 0..flown.rest.size {
    invariant every done in 0..rank {
      are_endings(own_part(words, done, per_site), stands[done], coverage)
    }

    invariant every at in rank * per_site..words.size {
      is_first_four(words[at], flown.words[at], marked_from)
    }

    spec before = words
    finish_site(
      edit words.chunk(rank, per_site),
      flown.of_site(rank),
      coverage,
      proof_only(stands[rank]),
    )
    prove every done in 0..rank {
      own_part(words, done, per_site) == own_part(before, done, per_site)
    } by {
      earlier_part_is_kept(before, words, done, rank, per_site)
    }
  }

  words
}

const first_four: Endings =
  [0, 1, 2, 3].sum(at => u64(MarkedFlight(at + 1, 0, false).code) << (16 * at))

// Does what `MarkedFlight.new` does, to four flights at once, as if they were a stand's first.
inline fn as_first_four(days: u64, marked_from: thresholds.Days) -> Endings {
  claim is_first_four(result, days, marked_from)

  (marked, spare) = (from_day_on(days, marked_from), from_day_on(days, no_day))
  codes = first_four + 2 * days + marked
  proof if has_days_in_order(days) { fields_add_up(codes, days, marked) }
  proof fields_are_cleared(codes, spare)
  codes & ~(spare * 0xffff)
}

// Gives a site with no flight its one row, and any flight after the fourth its number.
inline fn finish_site(
  edit own: [Endings],
  flown: Flights,
  coverage: Coverage,
  stand: ProofOnly<Stand>,
) {
  proved require own.size == flown.words.size, stand.has_flights(flown)
  proved require every part, word in own {
    is_first_four(word, flown.words[part], coverage.measured_days)
  }

  claim are_endings(own, stand, coverage)

  prove every part, word in own {
    is_unnumbered(word, flown.words[part], stand, coverage, part)
  } by {
    calendar.word_reads_back(flown, stand.flights(), part)
  }

  if own[0] == 0 {
    own[0] = MarkedFlight(0, no_day, coverage.is_filled_by(flown.rest)).code
  }

  for part in 1..own.size {
    invariant every done in 0..part {
      every at in 0..flights_per_word {
        field(own[done], at) == ending(stand, coverage, done * flights_per_word + at)
      }
    }

    own[part] =
      renumbered(own[part], flown.words[part], MarkedFlight(part * flights_per_word, 0, false).code)
  }
}

inline fn renumbered(word: Endings, days: u64, step: u16) -> Endings {
  claim if has_days_in_order(days)
      and (every at in 0..4 {
        field(days, at) == no_day or field(word, at) + step <= 0xffff
      }) {
    every at in 0..4 {
      field(result, at) == field(word, at) + if field(days, at) == no_day { 0 } else { step }
    }
  } by bits

  word + (from_day_on(days, no_day) ^ in_each_field) * step
}

// Each row has 16 bits in both lists, so that four can be stored at once.
data FlightRows { count: Size, stands: List<u8>, endings: List<u8> }

simd fn flight_rows(found: Forecast<Endings>, codes: Codes) -> FlightRows {
  wanted = found.find(codes)
  room = 8 * wanted.sum(words => words.size)
  var stands = List.filled(room, u8(0)), endings = List.filled(room, u8(0)), at = 0
  for stand, words in wanted {
    for word in words {
      stands.store_le64(at, u64(u16(stand)) * in_each_field)
      endings.store_le64(at, word)
      at += (word.bit_width() + 15) / 16 * 2
    }
  }

  FlightRows { count: at / 2, stands, endings }
}

simd fn flight_page(rows: FlightRows, stands: Labels, endings: Phrases) -> Page {
  var page = Page(rows.count * (stands.mean_size() + endings.longest))
  for row in 0..rows.count {
    name = stands.get(rows.stands.load_le16(2 * row))
    page.add_row(name, [page.pick(name, endings, rows.endings.load_le16(2 * row))])
  }

  page
}
