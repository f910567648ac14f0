// Packs each stand's site into one number, and finds the different sites that there are.
part proofs/sites

import masks
import parallel
import ./thresholds { Terrain }
import ./units { Site, SunWarming, Tenths }

const max_air_shift = 1900

// A site's code has its station above its *variant*, which counts through every shift of the air,
// and within that through the different amounts of sun.
pub type Coding { suns: List<SunWarming>, variant_bits: Int where 0 <= it <= 21 }
  claim (2 * max_air_shift + 1) * @suns.size < 1 << @variant_bits

pub fn Coding.new(terrain: Terrain) -> Coding {
  var suns = terrain.exposures.values().sorted()
  suns.dedup()
  Coding { variant_bits: u64((2 * max_air_shift + 1) * suns.size).bit_width(), suns }
}

pub fn Coding.number_of(self, sun: SunWarming) -> Size {
  @suns.find(sun) else panic("it's from the same terrain")
}

// `air` is in tenths of a degree.
pub inline fn Coding.code(self, station: u32, air: i16, sun_number: u16) -> Size {
  claim if -max_air_shift <= air <= max_air_shift and sun_number < @suns.size {
    @station(result) == station and @air(result) == air and @sun(result) == @suns[sun_number].units
  }

  (Int(station) << @variant_bits) + Int((i32(air) + max_air_shift) * i16(@suns.size) + sun_number)
}

pub inline fn Coding.station(self, code: Size) -> Size { code >> @variant_bits }
inline fn Coding.variant(self, code: Size) -> Size { code & ((1 << @variant_bits) - 1) }

// Both are in tenths of a degree.
pub spec fn Coding.air(self, code: Size) -> Int {
  @variant(code) / max(@suns.size, 1) - max_air_shift
}

pub spec fn Coding.sun(self, code: Size) -> Int {
  @suns.get(@variant(code) % max(@suns.size, 1))?.units else 0
}

pub spec fn Coding.means(self, code: Size, site: Site) -> Bool {
  opaque

  site.air.units == @air(code) and site.sun.units == @sun(code)
}

pub inline fn Coding.site(self, code: Size) -> Site {
  claim @means(code, result)

  (variant, suns) = (u32(@variant(code)), u32(@suns.size))
  Site {
    station: @station(code),
    air: Tenths.units(Int(variant / suns) - max_air_shift),
    sun: @suns[variant % suns],
  }
}

// Codes nearly always fit in 32 bits, and `high` is then empty.
pub type Codes { low: List<u32>, high: List<u32>, least_variant: u32, most_variant: u32 }

pub inline fn Coding.pack(self, codes: [Size]) -> Codes {
  claim result.size() == codes.size, every row, code in codes { result.at(row) == code }

  var all_bits = 0, least_variant = u32.max_value(), most_variant: u32 = 0
  for at, code in codes {
    invariant all_bits >= 0, every earlier in 0..at { codes[earlier] <= all_bits }

    all_bits |= code
  }

  low = codes.map(code => u32(code & 0xffff_ffff))
  mask = u32((1 << @variant_bits) - 1)
  for code in low {
    least_variant = min(least_variant, code & mask)
    most_variant = max(most_variant, code & mask)
  }

  high: List<u32> = if all_bits >> 32 == 0 { [] } else { codes.map(code => u32(code >> 32)) }
  Codes { low, high, least_variant, most_variant }
}

pub fn Codes.take(edit self) -> Codes { Codes { ..self, low: @low.take(), high: @high.take() } }

pub fn Codes.part(self, from: Size, to: Size) -> Codes {
  claim result.size() == to - from, every row in from..to { result.at(row - from) == @at(row) }

  high: List<u32> = if @high.is_empty() { [] } else { @high[from..to] }
  Codes { low: @low[from..to], high, least_variant: @least_variant, most_variant: @most_variant }
}

pub inline fn Codes.size(self) -> Size { @low.size }

// This is `get`, with 0 where that would panic.
pub spec fn Codes.at(self, index: Int) -> Size {
  opaque

  Size.of(((@high.get(index) else 0) << 32) + (@low.get(index) else 0)) else 0
}

pub inline fn Codes.get(self, index: Size) -> Size {
  claim result == @at(index)

  if @high.is_empty() { @low[index] } else { (Int(@high[index]) << 32) + @low[index] }
}

// The different sites among some stands. Those with the same site have the same season, so it's
// only worked out once. A site's *rank* is its position among those of its station.
pub type SiteSet { pub readonly coding: Coding, members: Members }
  claim if @members is :dense(bitmap) { bitmap.is_ranked() }

pub spec fn SiteSet.has(self, code: Size) -> Bool {
  opaque

  station = @coding.station(code)
  match @members {
    :sparse(by_station) => by_station.get(station) is some(codes) and codes.get(@rank(code)) == code
    :dense(bitmap) => bitmap.has(station, @coding.variant(code) - bitmap.least)
  }
}

pub spec fn SiteSet.rank(self, code: Size) -> Int {
  opaque

  station = @coding.station(code)
  match @members {
    :sparse(by_station) => (by_station.get(station) else []).partition_point(other => other < code)
    :dense(bitmap) => bitmap.count_below(station, @coding.variant(code) - bitmap.least)
  }
}

// A bitmap is quicker, but would be huge for many stations, elevations and exposures together.
type Members = dense(Bitmap) | sparse(by_station: List<List<Size>>)

// Each station has `span` words in a row, with a bit for each variant from `least` on.
data Bitmap { stations: Size, least: Size, span: Size, words: List<Word> }

// `rank` is that of the first site in `bits`.
data Word { bits: u32, rank: u32 }

pub fn SiteSet.new(coding: Coding, stations: Size, pieces: [Codes]) -> SiteSet {
  claim result.coding == coding

  most: Size = pieces.map(codes => codes.most_variant).max() else 0
  least: Size = min(pieces.map(codes => codes.least_variant).min() else 0, most)
  span = (most - least) / 32 + 1
  is_dense = stations * span <= stations + pieces.sum(codes => codes.size()) / 4
  members: Members = if is_dense {
    :dense(Bitmap(coding, stations, pieces, least, span))
  } else {
    :sparse(sorted_codes(coding, stations, pieces))
  }

  SiteSet { coding, members }
}

fn Bitmap.new(coding: Coding, stations: Size, pieces: [Codes], least: Size, span: Size) -> Bitmap {
  claim result.is_ranked()

  all = parallel.fold(
    pieces.size,
    4,
    List.filled(stations * span, u32(0)),
    (edit words, piece) => set_bits(edit words, pieces[piece], coding, least, span),
    (edit words, take more) => for at, bits in more { words[at] |= bits },
  )

  var words = List.filled(stations * span, Word { bits: 0, rank: 0 })
  for station in 0..stations {
    invariant words.size == stations * span,
      every done in 0..station { is_station_ranked(words, span, done) }

    rank_words(all.chunk(station, span), edit words.chunk(station, span))
  }

  Bitmap { stations, least, span, words }
}

inline fn rank_words(all: [u32], edit words: [Word]) {
  claim are_ranked(words)

  var rank: u32 = 0
  for at in 0..words.size {
    words[at] = Word { bits: all[at], rank }
    rank += u32(all[at].count_ones())
  }
}

simd fn set_bits(edit words: [u32], codes: Codes, coding: Coding, least: Size, span: Size) {
  for row in 0..codes.size() {
    code = codes.get(row)
    bit: Size = coding.variant(code) - least
    words[coding.station(code) * span + bit / 32] |= u32(1) << (bit % 32)
  }
}

fn sorted_codes(coding: Coding, stations: Size, pieces: [Codes]) -> List<List<Size>> {
  var by_station = List.filled(stations, List<Size>())
  for codes in pieces {
    for row in 0..codes.size() {
      by_station[coding.station(codes.get(row))].push(codes.get(row))
    }
  }

  by_station.parallel_each((_, edit codes) => {
    codes.sort_by_int(code => code)
    codes.dedup()
  })

  by_station
}

// Returns a station's sites, in order of rank.
pub simd fn SiteSet.at_station(self, station: Size) -> List<Site> {
  // A code's rank leads to its own site.
  claim every code: Size {
    if @has(code) and @coding.station(code) == station {
      result.get(@rank(code)) is some(site) and @coding.means(code, site)
    }
  }

  match @members {
    :sparse(by_station) => by_station[station].map(code => @coding.site(code))
    :dense(bitmap) =>
      bitmap.sites(@coding, station, (station << @coding.variant_bits) + bitmap.least)
  }
}

// `first` is the code of the station's first bit.
inline fn Bitmap.sites(self, coding: Coding, station: Size, first: Int) -> List<Site> {
  claim @lists(coding, station, first, result, 32 * @span)

  words = @words.chunk(station, @span)
  prove words == words_of(@words, @span, station)
  var found = List<Site>()
  found.reserve_exact(words.sum(word => word.bits.count_ones()))
  for at, word in words {
    invariant @lists(coding, station, first, found, 32 * at)

    var bits = u64(word.bits)
    spec var next = 0
    while bits != 0 {
      invariant every k in 0..64 {
        has_bit(bits, k) == (next <= k < 32 and has_bit(u64(word.bits), k))
      }

      bit = masks.first_set_bit(bits)
      spec before = found
      found.push(coding.site(first + 32 * at + bit))
      proof passes_clear_bits(self, coding, station, first, before, at, next, bit)
      spec next = bit + 1
      bits = masks.clear_first_set_bit(bits)
    }

    proof passes_clear_bits(self, coding, station, first, found, at, next, 32)
  }

  found
}

// Returns `find(station, rank)` for each of these codes, which have to be in the set.
pub inline fn SiteSet.locate<T>(self, codes: Codes, find: fn(Size, Size) -> T) -> List<T> {
  match @members {
    :sparse(by_station) => List.filled_by(codes.size(), row => {
      code = codes.get(row)
      find(@coding.station(code), @sparse_rank(by_station, code))
    })
    :dense(bitmap) => List.filled_by(codes.size(), row => {
      code = codes.get(row)
      find(@coding.station(code), @dense_rank(bitmap, code))
    })
  }
}

inline fn SiteSet.sparse_rank(self, by_station: [List<Size>], code: Size) -> Size {
  proved require @members is :sparse(own) and own == by_station
  claim @has(code), result == @rank(code)

  codes = by_station[@coding.station(code)]
  rank = codes.partition_point(other => other < code)
  if codes[rank] != code { panic("the site is in the set") }
  rank
}

inline fn SiteSet.dense_rank(self, bitmap: Bitmap, code: Size) -> Size {
  proved require @members is :dense(own) and own == bitmap
  claim @has(code), result == @rank(code)

  bitmap.rank(@coding.station(code), u32(@coding.variant(code) - bitmap.least))
}

inline fn Bitmap.rank(self, station: Size, bit: u32) -> Size {
  proved require @is_ranked()
  claim @has(station, bit), result == @count_below(station, bit)

  word = @words[station * @span + bit / 32]
  mask = u32(1) << (bit % 32)
  if (bit / 32 >= @span) | ((word.bits & mask) == 0) { panic("the site is in the set") }
  proof rank_counts_the_bits(self, station, bit, word)
  word.rank + (word.bits & (mask - 1)).count_ones()
}
