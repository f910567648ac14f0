part of reports

// The phrases that end up to four of a stand's rows, in 16 bits each, with 0 for no row.
type Endings = u64

pub fn flights(climate: Climate, names: [NameList], codes: [Codes], is_csv: Bool) {
  limits = Limits(climate.rules)
  found = forecast.make(climate, codes, (days, local) => {
    ended(development.flights(limits, days, local), days.coverage)
  })

  report = Sheet {
    is_csv,
    columns: [
      stand_column(names.map(piece => piece.widest)),
      Column("flight", :number),
      Column("date", :prediction),
    ],
  }

  most = flights_per_word * found.most_per_site()
  endings = flight_phrases(report, 1, climate.rules.season, most)
  pages = cut_into_pages(names.map(piece => piece.count))
  report.print(pages.size, number => {
    Run { piece, from, to } = pages[number]
    var stands = report.labels(to - from)
    stands.add(names[piece], from, to)
    flight_page(flight_rows(found, codes[piece].part(from, to)), stands, endings)
  })
}

simd fn ended(flown: FlightTable, coverage: Coverage) -> List<Endings> {
  per_site = flown.words_per_site
  var first_four: Endings = 0
  for field in 0..flights_per_word {
    first_four |= u64(flight_phrase(field + 1, 0, false)) << (16 * field)
  }

  // This works out `flight_phrase` for four flights at once.
  marked_from: thresholds.Days = coverage.measured_days
  var words = flown.words.map(days => {
    spare = from_day_on(days, no_day)
    (first_four + 2 * days + from_day_on(days, marked_from)) & ~(spare * 0xffff)
  })

  for rank, rest in flown.rest {
    edit own = words.chunk(rank, per_site)
    if own[0] == 0 {
      own[0] = flight_phrase(0, no_day, coverage.is_filled_by(rest))
    }

    for part in 1..per_site {
      in_use = from_day_on(flown.words[rank * per_site + part], no_day) ^ in_each_field
      own[part] += in_use * flight_phrase(part * flights_per_word, 0, false)
    }
  }

  words
}

// Each row has 16 bits in both lists, so that four can be stored at once.
data FlightRows { count: Size, stands: List<u8>, endings: List<u8> }

simd fn flight_rows(found: Forecast<Endings>, codes: Codes) -> FlightRows {
  wanted = found.find(codes)
  room = 8 * wanted.sum(words => words.size)
  var stands = List.filled(room, u8(0)), endings = List.filled(room, u8(0)), at = 0
  for stand, words in wanted {
    for word in words {
      stands.store_le64(at, u64(u16(stand)) * in_each_field)
      endings.store_le64(at, word)
      at += (word.bit_width() + 15) / 16 * 2
    }
  }

  FlightRows { count: at / 2, stands, endings }
}

simd fn flight_page(rows: FlightRows, stands: Labels, endings: Phrases) -> Page {
  var page = Page(rows.count * (stands.mean_size() + endings.longest))
  for row in 0..rows.count {
    name = page.start_row(stands.get(rows.stands.load_le16(2 * row)))
    page.add_row(name, [page.pick(endings, rows.endings.load_le16(2 * row))])
  }

  page
}
