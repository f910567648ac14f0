// Finds the cells in some rows of CSV, and reads values that are spelled in the usual way.
//
// Everything here returns none for what it doesn't know, and the csv library then decides.
import masks
import time
import ./units { Given, missing }

// This many bytes can be read after any cell, so it can be loaded without a loop.
pub const padding = 64

const block = 64

// Cell n starts at `starts[n]`, and one byte separates it from the next. A row has `width` cells,
// and `columns` says where in it the wanted ones are.
pub type Cells { bytes: [u8], starts: List<Size>, width: Size, columns: List<Size>, rows: Size }

// Values are read a column at a time, since short loops keep their state in registers.
pub type Column { bytes: [u8], starts: [Size], width: Size, pub readonly rows: Size }

pub data Cell { bytes: [u8], start: Int, size: Int }

pub fn Cells.wanted(self) -> List<Column> {
  @columns.map(first => Column {
    bytes: @bytes,
    starts: @starts[min(first, @starts.size)..],
    width: @width,
    rows: @rows,
  })
}

pub inline fn Column.get(self, row: Int) -> Cell {
  at = row * @width
  start = @starts[at]
  Cell { bytes: @bytes, start, size: @starts[at + 1] - start - 1 }
}

// Copies of the wanted cells of each row, for rows that something else has split.
pub type Collected { width: Size, bytes: List<u8> = [], starts: List<Size> = [0] }

pub fn Collected.new(width: Size) -> Collected { Collected { width } }

pub fn Collected.reserve(edit self, rows: Size, size: Size) {
  @bytes.reserve_exact(size + padding)
  @starts.reserve_exact(rows * @width)
}

pub fn Collected.add(edit self, cell: [u8]) {
  @bytes.extend(cell)
  @bytes.push(',')
  @starts.push(@bytes.size)
}

pub fn Collected.parse<P: Owned>(take self, parse: fn(Cells) -> P?) -> P? {
  @bytes.grow_by(padding, 0)
  columns: List<Size> = List.filled_by(@width, column => column)
  rows = (@starts.size - 1) / @width
  parse(Cells { bytes: @bytes, starts: take @starts, width: @width, columns, rows })
}

pub fn as_column<P: Owned>(texts: [Text], read: fn(Column) -> P?) -> P? {
  var collected = Collected(1)
  for text in texts { collected.add(text) }
  collected.parse(all => read(all.wanted()[0]))
}

// Splits the lines in `bytes[from..to]`, which has only zeros around it. Returns none unless
// they're tidy: with no quotes, no blank lines, no spaces around a cell, and all with the same
// ending.
pub fn Cells.split(bytes: [u8], from: Size, to: Size, count: Size, columns: [Size]) -> Cells? {
  require from <= to <= bytes.size - padding

  found = survey(bytes[..to.round_up(block)])
  if found.is_untidy or not found.is_ascii and bytes.utf8() is none { return none }

  // A CR counts as a comma, so it gives each row one more cell, which is empty.
  rows = found.line_feeds
  width = count + Int(found.returns > 0)
  if found.commas != rows * (count - 1) or found.returns != rows * (width - count) { return none }

  var starts = List<Size>.filled(rows * width + 1 + block, 0)
  starts[0] = from
  find_starts(found.ends, edit starts[1..])
  for row in 1..=rows {
    end = starts[row * width]
    if bytes[end - 1] != '\n' or width > count and bytes[end - 2] != '\r' { return none }
  }

  Cells { bytes, starts, width, columns, rows }
}

// `ends` has a bit for each byte that ends a cell.
data Survey {
  ends: List<u64>,
  commas: Int,
  line_feeds: Int,
  returns: Int,
  is_untidy: Bool,
  is_ascii: Bool,
}

simd fn survey(text: [u8]) -> Survey {
  var commas = 0, line_feeds = 0, returns = 0, untidy: u64 = 0, wide: u64 = 0
  var ends = List.filled(text.size / block, u64(0)), last_end: u64 = 1, last_blank: u64 = 0
  for index in 0..text.size / block {
    bytes = text.chunk(index, block)
    comma = masks.bitmask_x64(k => bytes[k] == ',')
    line_feed = masks.bitmask_x64(k => bytes[k] == '\n')
    carriage = masks.bitmask_x64(k => bytes[k] == '\r')
    blank = masks.bitmask_x64(k => (bytes[k] == ' ') | (bytes[k] == '\t'))
    ends[index] = comma | line_feed | carriage
    end = ends[index] | masks.bitmask_x64(k => bytes[k] == 0)

    untidy |= masks.bitmask_x64(k => bytes[k] == '"')
    untidy |= (blank & ((end <<% 1) | last_end)) | (end & ((blank <<% 1) | last_blank))
    wide |= masks.bitmask_x64(k => bytes[k] >= 0x80)
    (last_end, last_blank) = (end >> 63, blank >> 63)
    commas += comma.count_ones()
    line_feeds += line_feed.count_ones()
    returns += carriage.count_ones()
  }

  Survey { ends, commas, line_feeds, returns, is_untidy: untidy != 0, is_ascii: wide == 0 }
}

simd fn find_starts(blocks: [u64], edit starts: [Size]) {
  var count: Size = 0
  for index, bits in blocks {
    var ends = bits
    edit found = starts[count..count + block]
    count += ends.count_ones()

    // Writing a few too many is quicker than a branch on how many there are.
    for k in 0..12 {
      found[k] = index * block + 1 + ends.trailing_zeros()
      ends = masks.clear_first_set_bit(ends)
    }

    if ends == 0 { continue }
    for k in 12..12 + ends.count_ones() {
      found[k] = index * block + 1 + ends.trailing_zeros()
      ends = masks.clear_first_set_bit(ends)
    }
  }
}

// Returns where a cell first has a line break. That's an LF or a CR after an odd number of quotes,
// or a CR with no LF after it.
pub simd fn find_line_break(text: [u8]) -> Size? {
  var tail = [u8(0); block + 1], is_open: u64 = 0
  for start in 0..text.size by block {
    rest = text[start..]
    if rest.size <= block { tail[..rest.size].copy_from(rest) }
    bytes = if rest.size <= block { tail[..] } else { rest[..block + 1] }
    line_feed = masks.bitmask_x64(k => bytes[k] == '\n')
    carriage = masks.bitmask_x64(k => bytes[k] == '\r')
    before_line_feed = masks.bitmask_x64(k => bytes[k + 1] == '\n')

    // Each quote flips its own bit and all the later ones.
    var quoted = masks.bitmask_x64(k => bytes[k] == '"') ^ is_open
    for step in 0..6 { quoted ^= quoted <<% (1 << step) }
    is_open = quoted >> 63

    breaks = ((line_feed | carriage) & quoted) | (carriage & ~before_line_feed)
    if breaks != 0 { return start + masks.first_set_bit(breaks) }
  }

  none
}

pub inline fn Cell.text(self) -> [u8] { @bytes[@start..@start + @size] }

// Copies whole vectors, so it may change up to `padding` bytes after the copy.
pub inline fn Cell.copy_to(self, edit to: [u8], at: Int) {
  to[at..at + 32].copy_from(@bytes[@start..@start + 32])
  if @size > 32 { to[at..at + @size].copy_from(@text()) }
}

// Returns whether every cell has at most this many code points.
pub simd fn Column.are_short(self, longest: Size) -> Bool {
  for row in 0..@rows {
    cell = @get(row)
    if cell.size > longest and cell.text().count(byte => (byte & 0xc0) != 0x80) > longest {
      return false
    }
  }

  true
}

// Each cell's first eight bytes, and its size, or 9 if it's any longer.
pub data Heads { words: List<u64>, sizes: List<u8> }

pub fn Column.heads(self) -> Heads {
  var words = List.filled(@rows, u64(0)), sizes = List.filled(@rows, u8(0))
  for row in 0..@rows {
    cell = @get(row)
    (words[row], sizes[row]) = (@bytes.load_le64(cell.start), u8(min(cell.size, 9)))
  }

  Heads { words, sizes }
}

// Returns whether there's a minus, and the four bytes and the size that follow any.
inline fn without_sign(word: u64, size: u8) -> (Bool, u32, i32) {
  is_negative = (u32.wrap(word) & 0xff) == '-'
  (
    is_negative,
    if is_negative { u32.wrap(word >> 8) } else { u32.wrap(word) },
    i32(size) - if is_negative { 1 } else { 0 },
  )
}

// Reads up to four digits, which may follow a minus.
pub simd fn Column.integers(self, least: i16, most: i16) -> List<i16>? {
  Heads { words, sizes } = @heads()
  var values = List.filled(words.size, i16(0)), wrong: u32 = 0
  for row, size in sizes[..words.size] {
    (is_negative, text, count) = without_sign(words[row], size)
    ones = (text ^ 0x3030_3030) <<% ((32 - 8 * count) & 31)
    pairs = ((ones *% (1 + (10 << 8))) >> 8) & 0x00ff_00ff
    number = i32((pairs *% (1 + (100 << 16))) >> 16)
    value = if is_negative { -number } else { number }
    is_usual = (count >= 1) & (count <= 4) & (value >= least) & (value <= most)
    wrong |= if is_usual { ((ones +% 0x7676_7676) | ones) & 0x8080_8080 } else { 1 }
    values[row] = i16(if is_usual { value } else { 0 })
  }

  if wrong == 0 { values } else { none }
}

// Reads one or two digits and perhaps a decimal, which may follow a minus. An empty cell is
// missing.
pub simd fn Column.temperatures(self) -> List<Given>? {
  Heads { words, sizes } = @heads()
  var values = List<Given>.filled(words.size, 0), wrong: u32 = 0
  for row, size in sizes[..words.size] {
    (is_negative, text, count) = without_sign(words[row], size)

    // 7, 17 and 7.5 become 07.0, 17.0 and 07.5.
    full = if count == 1 {
      ((text & 0xff) << 8) | 0x302e_0030
    } else if count == 2 {
      (text & 0xffff) | 0x302e_0000
    } else if count == 3 {
      (text <<% 8) | 0x30
    } else {
      text
    }

    ones = full ^ 0x302e_3030
    number = i32(100 * (ones & 0xf) + 10 * ((ones >> 8) & 0xf) + (ones >> 24))
    value = if is_negative { -number } else { number }
    is_usual = (count >= 1) & (count <= 4) & (value > missing) & (value <= 600)
    wrong |= if is_usual { ((ones +% 0x767f_7676) | ones) & 0x8080_8080 } else { u32(size) }
    values[row] = i16(if is_usual { value } else { missing })
  }

  if wrong == 0 { values } else { none }
}

// Reads digits with no sign.
pub simd fn Column.counts(self) -> List<u32>? {
  var values = List.filled(@rows, u32(0))
  for row in 0..@rows {
    cell = @get(row)
    values[row] = if 1 <= cell.size <= 8 {
      try digits(@bytes.load_le64(cell.start), cell.size)
    } else {
      try u32.of(try cell.text().parse_digits(10))
    }
  }

  values
}

// Reads the first `count` bytes of a word, by joining its digits in pairs, fours and eights.
inline fn digits(word: u64, count: Int) -> u32? {
  require 1 <= count <= 8

  ones = (word ^ 0x3030_3030_3030_3030) <<% (64 - 8 * count)
  if (((ones +% 0x7676_7676_7676_7676) | ones) & 0x8080_8080_8080_8080) != 0 { return none }
  pairs = ((ones *% (1 + (10 << 8))) >> 8) & 0x00ff_00ff_00ff_00ff
  fours = ((pairs *% (1 + (100 << 16))) >> 16) & 0x0000_ffff_0000_ffff
  u32((fours *% (1 + (10_000 << 32))) >> 32)
}

// An empty cell is false.
pub fn Column.flags(self) -> List<Bool>? {
  var values = List.filled(@rows, false)
  for row in 0..@rows {
    cell = @get(row)
    if cell.size > 0 and cell.text() != "false" {
      values[row] = try (try cell.text().utf8()).to_bool()
    }
  }

  values
}

// `prefix` is the first eight bytes of the month's dates, such as "2026-04-".
data Month { prefix: u64 = 0, day_zero: i32 = 0, days: u8 = 0 }

// Reads dates, and remembers their months, since a file has few.
pub fn Column.day_numbers(self) -> List<i32>? {
  var values = List.filled(@rows, i32(0)), months = [Month {}; 256]
  for row in 0..@rows {
    cell = @get(row)
    if cell.size != 10 { return none }
    text = @bytes[cell.start..cell.start + 10]
    prefix = text.load_le64(0)
    edit month = months[Int((prefix *% 0x9e37_79b9_7f4a_7c15) >> 56)]
    if month.prefix != prefix { month = try read_month(text) }

    ones = i32(text[9]) - '0'
    day = 10 * (i32(text[8]) - '0') + ones
    if not (0 <= ones <= 9 and 1 <= day <= month.days) { return none }
    values[row] = month.day_zero + day
  }

  values
}

fn read_month(text: [u8]) -> Month? {
  date = try time.Date.parse(text)
  Month {
    prefix: text.load_le64(0),
    day_zero: i32(date.day_number() - date.day),
    days: u8(time.days_in_month(date.year, date.month)),
  }
}
