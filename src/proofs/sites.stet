part of sites

spec fn words_of(words: [Word], span: Int, station: Int) -> [Word] {
  opaque

  start = station * span
  if 0 <= start <= start + span <= words.size { words[start..start + span] } else { [] }
}

spec fn rank_after(words: [Word], count: Int) -> Int {
  word = words.get(count - 1) else return 0
  word.rank + word.bits.count_ones()
}

spec fn are_ranked(words: [Word]) -> Bool {
  every at, word in words { word.rank == rank_after(words, at) }
}

spec fn is_station_ranked(words: [Word], span: Int, station: Int) -> Bool {
  are_ranked(words_of(words, span, station))
}

spec fn Bitmap.is_ranked(self) -> Bool {
  @words.size == @stations * @span
    and every station in 0..@stations { is_station_ranked(@words, @span, station) }
}

spec fn Bitmap.has(self, station: Int, bit: Int) -> Bool {
  bit >= 0
    and bit < 32 * @span
    and words_of(@words, @span, station).get(bit / 32) is some(word)
    and has_bit(u64(word.bits), bit % 32)
}

spec fn Bitmap.count_below(self, station: Int, bit: Int) -> Int {
  claim result >= 0

  if bit <= 0 { 0 } else { @count_below(station, bit - 1) + Int(@has(station, bit - 1)) }
}

// `found` has the site of each of the station's bits before `end`, at its rank.
spec fn Bitmap.lists(
  self,
  coding: Coding,
  station: Int,
  first: Int,
  found: [Site],
  end: Int,
) -> Bool {
  found.size == @count_below(station, end) and every code: Size {
    if code - first < end and @has(station, code - first) {
      found.get(@count_below(station, code - first)) is some(site) and coding.means(code, site)
    }
  }
}

proof fn passes_clear_bits(
  bitmap: Bitmap,
  coding: Coding,
  station: Int,
  first: Int,
  found: [Site],
  at: Int,
  from: Int,
  to: Int,
) {
  spec words = words_of(bitmap.words, bitmap.span, station)

  require 0 <= at < words.size,
    0 <= from <= to <= 32,
    bitmap.lists(coding, station, first, found, 32 * at + from)
  require every k in from..to { not has_bit(u64(words[at].bits), k) }
  decreases to - from

  claim bitmap.lists(coding, station, first, found, 32 * at + to)

  if from < to {
    passes_clear_bits(bitmap, coding, station, first, found, at, from, to - 1)
  }
}

spec fn ones_below(bits: u32, end: Int) -> Int {
  require 0 <= end <= 32

  (bits & u32((1 << end) - 1)).count_ones()
}

proof fn one_more_bit(bits: u32, at: Int) {
  require 0 <= at < 32
  claim ones_below(bits, at + 1) == ones_below(bits, at) + Int(has_bit(u64(bits), at)) by bits
  claim has_bit(u64(bits), at) == (bits & u32(1 << at) != 0) by bits
}

proof fn count_in_a_word(bitmap: Bitmap, station: Int, at: Int, end: Int) {
  spec words = words_of(bitmap.words, bitmap.span, station)

  require are_ranked(words), 0 <= at < min(words.size, bitmap.span), 0 <= end <= 32
  decreases 33 * at + end

  claim bitmap.count_below(station, 32 * at + end)
    == words[at].rank + ones_below(words[at].bits, end)

  if end > 0 {
    count_in_a_word(bitmap, station, at, end - 1)
    one_more_bit(words[at].bits, end - 1)
  } else if at > 0 {
    count_in_a_word(bitmap, station, at - 1, 32)
  }
}

proof fn rank_counts_the_bits(bitmap: Bitmap, station: Size, bit: u32, word: Word) {
  require bitmap.is_ranked(),
    bit / 32 < bitmap.span,
    bitmap.words.get(station * bitmap.span + bit / 32) == word
  require word.bits & u32(1 << (bit % 32)) != 0
  claim bitmap.has(station, bit)
  claim bitmap.count_below(station, bit) == word.rank + ones_below(word.bits, bit % 32)

  count_in_a_word(bitmap, station, bit / 32, bit % 32)
}
