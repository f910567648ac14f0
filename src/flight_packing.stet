// Collects the lanes' flights in rows, and then packs them by site.
part of development

// A group of sites has a row for its days of rest, one for its first flights, and so on.
type Rows = List<[i16; lanes]>

// Puts each lane's latest flight in the row for its number, which `counts` has.
inline fn record(edit rows: Rows, counts: [i16; lanes], flown_on: [i16; lanes]) {
  proved require rows.size > 0
  claim every k in 0..lanes { is_recorded(old rows, rows, k, counts[k], flown_on[k]) }
  claim rows.size > 0

  var most: i16 = 0
  for count in counts { most = max(most, count) }
  prove every k in 0..lanes { counts[k] <= most }
  rows.grow_to(most + 1, [no_day; lanes])
  for number in 1..most + 1 { record_in_row(edit rows[number], number, counts, flown_on) }
}

inline fn record_in_row(
  edit row: [i16; lanes],
  number: i16,
  counts: [i16; lanes],
  flown_on: [i16; lanes],
) {
  claim every k in 0..lanes {
    row[k] == if counts[k] == number { min((old row)[k], flown_on[k]) } else { (old row)[k] }
  }

  for k in 0..lanes {
    row[k] = if counts[k] == number { min(row[k], flown_on[k]) } else { row[k] }
  }
}

simd fn by_site(groups: [Rows], sites: Size) -> FlightTable {
  proved require groups.size == sites.ceil_div(lanes)
  claim result.rest.size == sites,
    result.words.size == sites * result.words_per_site,
    result.words_per_site > 0
  claim every rows in groups { rows.size - 1 <= result.words_per_site * flights_per_word }
  claim every rank in 0..sites {
    is_packed(
      result.rest,
      result.words,
      result.words_per_site,
      rank,
      groups[rank / lanes],
      rank % lanes,
    )
  }

  most = (groups.map(rows => rows.size).max() else 0) - 1
  words_per_site = max(most, 1).ceil_div(flights_per_word)
  var rest = List.filled(sites, u16(0)), words = List.filled(sites * words_per_site, u64(0))
  for group, rows in groups {
    invariant every rank in 0..min(group * lanes, sites) {
      is_packed(rest, words, words_per_site, rank, groups[rank / lanes], rank % lanes)
    }

    pack_group(
      rows,
      edit rest,
      edit words,
      words_per_site,
      group * lanes,
      min(lanes, sites - group * lanes),
    )
  }

  FlightTable { rest, words_per_site, words }
}

// Writes the sites from rank `first` on.
inline fn pack_group(
  rows: Rows,
  edit rest: [u16],
  edit words: [u64],
  per_site: Size,
  first: Size,
  count: Size,
) {
  require count <= lanes
  proved require first + count <= rest.size, words.size == rest.size * per_site
  claim every rank in first..first + count {
    is_packed(rest, words, per_site, rank, rows, rank - first)
  }

  claim every rank in 0..first { rest[rank] == (old rest)[rank] }
  claim every at in 0..first * per_site { words.get(at) == (old words).get(at) }

  edit rest_days = rest[first..first + count]
  for k in 0..rest_days.size { rest_days[k] = u16(rows[0][k]) }
  prove every rank in first..first + count { rest[rank] == day_in(rows, 0, rank - first) }

  for part in 0..per_site {
    packed = pack_rows(rows, part)
    for k in 0..count {
      invariant every rank in first..first + count {
        every done in 0..part + Int(rank < first + k) {
          word_at(words, per_site, rank, done) == word_in(rows, done, rank - first)
        }
      }

      spec before = words
      words[(first + k) * per_site + part] = packed[k]
      proof writes_one_word(before, words, per_site, rest.size, first + k, part, packed[k])
    }
  }
}

// Returns four flights for each lane.
inline fn pack_rows(rows: Rows, part: Size) -> [u64; lanes] {
  claim every k in 0..lanes { result[k] == word_in(rows, part, k) }

  var packed = [u64(0); lanes]
  for field in 0..flights_per_word {
    invariant every k in 0..lanes {
      packed[k] == fields_in(rows, part, k, field) and packed[k] < 1 << (16 * field)
    }

    days: [i16; lanes] = rows.get(1 + part * flights_per_word + field) else [no_day; lanes]
    for k in 0..lanes {
      day = u16(days[k])
      packed[k] |= u64(day) << (16 * field)
    }
  }

  packed
}
