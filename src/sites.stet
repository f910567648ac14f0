// Packs each stand's site into one number, and finds the different sites that there are.
import masks
import parallel
import ./thresholds { Terrain }
import ./units { Site, SunWarming, Tenths }

const max_air_shift = 1900

// A site's code has its station above its *variant*, which counts through every shift of the air,
// and within that through the different amounts of sun.
pub type Coding { suns: List<SunWarming>, variant_bits: Int where 0 <= it <= 21 }

pub fn Coding.new(terrain: Terrain) -> Coding {
  var suns = terrain.exposures.values().sorted()
  suns.dedup()
  Coding { variant_bits: u64((2 * max_air_shift + 1) * suns.size).bit_width(), suns }
}

pub fn Coding.number_of(self, sun: SunWarming) -> Size {
  @suns.find(sun) else panic("it's from the same terrain")
}

// `air` is in tenths of a degree.
pub inline fn Coding.code(self, station: u32, air: i16, sun_number: u16) -> Size {
  (Int(station) << @variant_bits) + Int((i32(air) + max_air_shift) * i16(@suns.size) + sun_number)
}

pub inline fn Coding.station(self, code: Size) -> Size { code >> @variant_bits }
inline fn Coding.variant(self, code: Size) -> Size { code & ((1 << @variant_bits) - 1) }

pub inline fn Coding.site(self, code: Size) -> Site {
  (variant, suns) = (u32(@variant(code)), u32(@suns.size))
  Site {
    station: @station(code),
    air: Tenths.units(Int(variant / suns) - max_air_shift),
    sun: @suns[variant % suns],
  }
}

// Codes nearly always fit in 32 bits, and `high` is then empty.
pub type Codes { low: List<u32>, high: List<u32>, least_variant: u32, most_variant: u32 }

pub inline fn Coding.pack(self, codes: [Size]) -> Codes {
  var all_bits = 0, least_variant = u32.max_value(), most_variant: u32 = 0
  for code in codes { all_bits |= code }

  low = codes.map(code => u32(code & 0xffff_ffff))
  mask = u32((1 << @variant_bits) - 1)
  for code in low {
    least_variant = min(least_variant, code & mask)
    most_variant = max(most_variant, code & mask)
  }

  high: List<u32> = if all_bits >> 32 == 0 { [] } else { codes.map(code => u32(code >> 32)) }
  Codes { low, high, least_variant, most_variant }
}

pub fn Codes.take(edit self) -> Codes { Codes { ..self, low: @low.take(), high: @high.take() } }

pub fn Codes.part(self, from: Size, to: Size) -> Codes {
  high: List<u32> = if @high.is_empty() { [] } else { @high[from..to] }
  Codes { low: @low[from..to], high, least_variant: @least_variant, most_variant: @most_variant }
}

pub inline fn Codes.size(self) -> Size { @low.size }

pub inline fn Codes.get(self, index: Size) -> Size {
  if @high.is_empty() { @low[index] } else { (Int(@high[index]) << 32) + @low[index] }
}

// The different sites among some stands. Those with the same site have the same season, so it's
// only worked out once. A site's *rank* is its position among those of its station.
pub type SiteSet { coding: Coding, members: Members }

// A bitmap is quicker, but would be huge for many stations, elevations and exposures together.
type Members = dense(Bitmap) | sparse(by_station: List<List<Size>>)

// Each station has `span` words in a row, with a bit for each variant from `least` on.
data Bitmap { least: Size, span: Size, words: List<Word> }

// `rank` is that of the first site in `bits`.
data Word { bits: u32, rank: u32 }

pub fn SiteSet.new(coding: Coding, stations: Size, pieces: [Codes]) -> SiteSet {
  most: Size = pieces.map(codes => codes.most_variant).max() else 0
  least: Size = min(pieces.map(codes => codes.least_variant).min() else 0, most)
  span = (most - least) / 32 + 1
  is_dense = stations * span <= stations + pieces.sum(codes => codes.size()) / 4
  members: Members = if is_dense {
    :dense(Bitmap(coding, stations, pieces, least, span))
  } else {
    :sparse(sorted_codes(coding, stations, pieces))
  }

  SiteSet { coding, members }
}

fn Bitmap.new(coding: Coding, stations: Size, pieces: [Codes], least: Size, span: Size) -> Bitmap {
  all = parallel.fold(
    pieces.size,
    4,
    List.filled(stations * span, u32(0)),
    (edit words, piece) => set_bits(edit words, pieces[piece], coding, least, span),
    (edit words, take more) => for at, bits in more { words[at] |= bits },
  )

  var words = List.filled(all.size, Word { bits: 0, rank: 0 })
  for station in 0..stations {
    var rank: u32 = 0
    for at in station * span..(station + 1) * span {
      words[at] = Word { bits: all[at], rank }
      rank += u32(all[at].count_ones())
    }
  }

  Bitmap { least, span, words }
}

simd fn set_bits(edit words: [u32], codes: Codes, coding: Coding, least: Size, span: Size) {
  for row in 0..codes.size() {
    code = codes.get(row)
    bit: Size = coding.variant(code) - least
    words[coding.station(code) * span + bit / 32] |= u32(1) << (bit % 32)
  }
}

fn sorted_codes(coding: Coding, stations: Size, pieces: [Codes]) -> List<List<Size>> {
  var by_station = List.filled(stations, List<Size>())
  for codes in pieces {
    for row in 0..codes.size() {
      by_station[coding.station(codes.get(row))].push(codes.get(row))
    }
  }

  by_station.parallel_each((_, edit codes) => {
    codes.sort_by_int(code => code)
    codes.dedup()
  })

  by_station
}

// Returns a station's sites, in order of rank.
pub simd fn SiteSet.at_station(self, station: Size) -> List<Site> {
  match @members {
    :sparse(by_station) => by_station[station].map(code => @coding.site(code))
    :dense(bitmap) => {
      words = bitmap.words.chunk(station, bitmap.span)
      first = (station << @coding.variant_bits) + bitmap.least
      var found = List<Site>()
      found.reserve_exact(words.sum(word => word.bits.count_ones()))
      for at, word in words {
        var bits = u64(word.bits)
        while bits != 0 {
          found.push(@coding.site(first + 32 * at + masks.first_set_bit(bits)))
          bits = masks.clear_first_set_bit(bits)
        }
      }

      found
    }
  }
}

// Returns `find(station, rank)` for each of these codes, which have to be in the set.
pub inline fn SiteSet.locate<T>(self, codes: Codes, find: fn(Size, Size) -> T) -> List<T> {
  match @members {
    :sparse(by_station) => List.filled_by(codes.size(), row => {
      code = codes.get(row)
      station = @coding.station(code)
      find(station, by_station[station].partition_point(other => other < code))
    })
    :dense(bitmap) => List.filled_by(codes.size(), row => {
      code = codes.get(row)
      station = @coding.station(code)
      bit = u32(@coding.variant(code) - bitmap.least)
      word = bitmap.words[station * bitmap.span + bit / 32]
      find(station, word.rank + (word.bits & ((u32(1) << (bit % 32)) - 1)).count_ones())
    })
  }
}
