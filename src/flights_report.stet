part of reports

// The phrases that end up to four of a stand's rows, in 16 bits each, with 0 for no row.
type Endings = u64

// A site has `per_site` words of endings in a row.
data Ended { per_site: Size = 0, words: List<Endings> = [] }

pub fn flights(climate: Climate, names: [NameList], codes: [Codes], is_csv: Bool) {
  limits = Limits(climate.rules)
  found = forecast.make(climate, codes, Ended {}, (days, local) => {
    ended(development.flights(limits, days, local), days.coverage)
  })

  report = Sheet {
    is_csv,
    columns: [
      stand_column(names.map(piece => piece.widest)),
      Column("flight", :number),
      Column("date", :prediction),
    ],
  }

  most = flights_per_row * (found.by_station.map(one => one.per_site).max() else 0)
  endings = flight_phrases(report, 1, climate.rules.season, most)
  report.print(names.size, piece => {
    var stands = report.labels(names[piece].count)
    stands.add(names[piece], 0, names[piece].count)
    flight_page(flight_rows(found, codes[piece]), stands, endings)
  })
}

simd fn ended(flown: FlightTable, coverage: Coverage) -> Ended {
  var words = List.filled(flown.rows.size, Endings(0))
  for rank, rest in flown.rest {
    for part in 0..flown.rows_per_site {
      at = rank * flown.rows_per_site + part
      var word: Endings = 0
      for k, day in flown.rows[at] {
        ending = flight_phrase(part * flights_per_row + k + 1, day, coverage.is_filled_by(day))
        word |= (u64(ending) * u64(Int(day != no_day))) << (16 * k)
      }

      words[at] = word
    }

    edit first = words[rank * flown.rows_per_site]
    if first == 0 {
      first = flight_phrase(0, no_day, coverage.is_filled_by(rest))
    }
  }

  Ended { per_site: flown.rows_per_site, words }
}

// Each row has 16 bits in both lists, so that four can be stored at once.
data FlightRows { count: Size, stands: List<u8>, endings: List<u8> }

simd fn flight_rows(found: Forecast<Ended>, codes: Codes) -> FlightRows {
  wanted = found.sites.locate(codes, (station, rank) => {
    found.by_station[station].words.chunk(rank, found.by_station[station].per_site)
  })

  room = 8 * wanted.sum(words => words.size)
  var stands = List.filled(room, u8(0)), endings = List.filled(room, u8(0)), at = 0
  for stand, words in wanted {
    if wanted.get(stand + 48) is some(later) { later.prefetch(0) }
    for word in words {
      stands.store_le64(at, u64(u16(stand)) * 0x0001_0001_0001_0001)
      endings.store_le64(at, word)
      at += (word.bit_width() + 15) / 16 * 2
    }
  }

  FlightRows { count: at / 2, stands, endings }
}

simd fn flight_page(rows: FlightRows, stands: Labels, endings: Phrases) -> Page {
  var page = Page(stands.total_size() + rows.count * endings.longest)
  for row in 0..rows.count {
    name = page.start_row(stands.get(rows.stands.load_le16(2 * row)))
    page.add_row(name, [page.pick(endings, rows.endings.load_le16(2 * row))])
  }

  page
}
