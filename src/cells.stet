// Finds the cells in some rows of CSV, and reads values that are spelled in the usual way.
//
// Everything here returns none for what it doesn't know, and the csv library then decides.
import masks
import time

// This many bytes can be read after any cell, so it can be loaded without a loop.
pub const padding = 64

const block = 64

// Cell n starts at `starts[n]`, and one byte separates it from the next. A row has `width` cells,
// and `columns` says where in it the wanted ones are.
pub type Cells {
  bytes: [u8],
  starts: List<Size>,
  width: Size,
  pub readonly columns: List<Size>,
  pub readonly rows: Size,
}

pub data Cell { bytes: [u8], start: Size, size: Size }
pub type Row { bytes: [u8], starts: [Size] }

pub inline fn Cells.row(self, index: Size) -> Row {
  first = index * @width
  Row { bytes: @bytes, starts: @starts[first..first + @width + 1] }
}

pub inline fn Row.cell(self, column: Size) -> Cell {
  start = @starts[column]
  Cell { bytes: @bytes, start, size: @starts[column + 1] - start - 1 }
}

// Copies of the wanted cells of each row, for rows that something else has split.
pub type Collected { width: Size, bytes: List<u8> = [], starts: List<Size> = [0] }

pub fn Collected.new(width: Size) -> Collected { Collected { width } }

pub fn Collected.add(edit self, cell: [u8]) {
  @bytes.extend(cell)
  @bytes.push(',')
  @starts.push(@bytes.size)
}

pub fn Collected.parse<P: Owned>(take self, parse: fn(Cells) -> P?) -> P? {
  @bytes.grow_by(padding, 0)
  columns: List<Size> = List.filled_by(@width, column => column)
  rows = (@starts.size - 1) / @width
  parse(Cells { bytes: @bytes, starts: take @starts, width: @width, columns, rows })
}

// Splits the lines in `bytes[from..to]`, which has only zeros around it. Returns none unless
// they're tidy: with no quotes, no blank lines, no spaces around a cell, and all with the same
// ending.
pub fn Cells.split(bytes: [u8], from: Size, to: Size, count: Size, columns: [Size]) -> Cells? {
  require from <= to <= bytes.size - padding

  found = survey(bytes[..to.round_up(block)])
  if found.is_untidy or not found.is_ascii and bytes.utf8() is none { return none }

  // A CR counts as a comma, so it gives each row one more cell, which is empty.
  rows = found.line_feeds
  width = count + Int(found.returns > 0)
  if found.commas != rows * (count - 1) or found.returns != rows * (width - count) { return none }

  var starts = List<Size>.filled(rows * width + 1 + block, 0)
  starts[0] = from
  find_starts(bytes[..to.round_up(block)], edit starts[1..])
  for row in 1..=rows {
    end = starts[row * width]
    if bytes[end - 1] != '\n' or width > count and bytes[end - 2] != '\r' { return none }
  }

  Cells { bytes, starts, width, columns, rows }
}

data Survey { commas: Int, line_feeds: Int, returns: Int, is_untidy: Bool, is_ascii: Bool }

simd fn survey(text: [u8]) -> Survey {
  var commas = 0, line_feeds = 0, returns = 0, untidy: u64 = 0, wide: u64 = 0
  var last_end: u64 = 1, last_blank: u64 = 0
  for index in 0..text.size / block {
    bytes = text.chunk(index, block)
    comma = masks.bitmask_x64(k => bytes[k] == ',')
    line_feed = masks.bitmask_x64(k => bytes[k] == '\n')
    carriage = masks.bitmask_x64(k => bytes[k] == '\r')
    blank = masks.bitmask_x64(k => (bytes[k] == ' ') | (bytes[k] == '\t'))
    end = comma | line_feed | carriage | masks.bitmask_x64(k => bytes[k] == 0)

    untidy |= masks.bitmask_x64(k => bytes[k] == '"')
    untidy |= (blank & ((end <<% 1) | last_end)) | (end & ((blank <<% 1) | last_blank))
    wide |= masks.bitmask_x64(k => bytes[k] >= 0x80)
    (last_end, last_blank) = (end >> 63, blank >> 63)
    commas += comma.count_ones()
    line_feeds += line_feed.count_ones()
    returns += carriage.count_ones()
  }

  Survey { commas, line_feeds, returns, is_untidy: untidy != 0, is_ascii: wide == 0 }
}

simd fn find_starts(text: [u8], edit starts: [Size]) {
  var count: Size = 0
  for index in 0..text.size / block {
    bytes = text.chunk(index, block)
    var ends = masks.bitmask_x64(k => (bytes[k] == ',') | (bytes[k] == '\n') | (bytes[k] == '\r'))
    edit found = starts[count..count + block]
    count += ends.count_ones()

    // Writing a few too many is quicker than a branch on how many there are.
    for k in 0..14 {
      found[k] = index * block + 1 + ends.trailing_zeros()
      ends = masks.clear_first_set_bit(ends)
    }

    for k in 14..14 + ends.count_ones() {
      found[k] = index * block + 1 + ends.trailing_zeros()
      ends = masks.clear_first_set_bit(ends)
    }
  }
}

pub inline fn Cell.text(self) -> [u8] { @bytes[@start..@start + @size] }

// Copies whole vectors, so it may change up to `padding` bytes after the copy.
pub inline fn Cell.copy_to(self, edit to: [u8], at: Size) {
  to[at..at + 32].copy_from(@bytes[@start..@start + 32])
  if @size > 32 { to[at..at + @size].copy_from(@text()) }
}

// Reads digits with no sign.
pub inline fn Cell.count(self) -> Int? {
  if 1 <= @size <= 8 { digits(@bytes.load_le64(@start), @size) } else { @text().parse_digits(10) }
}

// Reads up to 7 digits, which may follow a minus.
pub inline fn Cell.integer(self) -> Int? {
  (sign, word, size) = @without_sign()
  if not (1 <= size <= 7) { return none }
  sign * try digits(word, size)
}

inline fn Cell.without_sign(self) -> (Int, u64, Int) {
  word = @bytes.load_le64(@start)
  minus = Int(u8.wrap(word) == '-')
  (1 - 2 * minus, word >> (8 * minus), @size - minus)
}

// Reads the first `count` bytes of a word, by joining its digits in pairs, fours and eights.
inline fn digits(word: u64, count: Int) -> Int? {
  require 1 <= count <= 8

  ones = (word ^ 0x3030_3030_3030_3030) <<% (64 - 8 * count)
  if (((ones +% 0x7676_7676_7676_7676) | ones) & 0x8080_8080_8080_8080) != 0 { return none }
  pairs = ((ones *% (1 + (10 << 8))) >> 8) & 0x00ff_00ff_00ff_00ff
  fours = ((pairs *% (1 + (100 << 16))) >> 16) & 0x0000_ffff_0000_ffff
  Int((fours *% (1 + (10_000 << 32))) >> 32)
}

// These turn 7, 17, 7.5 and 17.5, by their sizes, into 07.0, 17.0, 07.5 and 17.5.
const kept_bytes: [u32; 4] = [0xff, 0xffff, 0xff_ffff, 0xffff_ffff]
const added_bytes: [u32; 4] = [0x302e_0030, 0x302e_0000, 0x30, 0]

// Reads one or two digits and perhaps a decimal, which may follow a minus.
pub inline fn Cell.tenths(self) -> Int? {
  (sign, word, size) = @without_sign()
  if not (1 <= size <= 4) { return none }
  full = ((word & kept_bytes[size - 1]) << (8 * (size % 2))) | added_bytes[size - 1]
  ones = full ^ 0x302e_3030
  if (((ones + 0x767f_7676) | ones) & 0x8080_8080) != 0 { return none }
  sign * Int(((ones * (1 + (10 << 16) + (100 << 24))) >> 24) & 0x3ff)
}

// An empty cell is false.
pub inline fn Cell.flag(self) -> Bool? {
  if @size == 0 { false } else { (try @text().utf8()).to_bool() }
}

// `prefix` is the first eight bytes of the month's dates, such as "2026-04-".
data Month { prefix: u64 = 0, day_zero: i32 = 0, days: u8 = 0 }

// Reads dates, and remembers their months, since a file has few.
pub type DateReader { months: [Month; 256] }

pub fn DateReader.new() -> DateReader { DateReader { months: [Month {}; 256] } }

pub inline fn DateReader.day_number(edit self, cell: Cell) -> Int? {
  if cell.size != 10 { return none }
  text = cell.bytes[cell.start..cell.start + 10]
  prefix = text.load_le64(0)
  edit month = @months[Int((prefix *% 0x9e37_79b9_7f4a_7c15) >> 56)]
  if month.prefix != prefix { month = try read_month(text) }

  ones = Int(text[9]) - '0'
  day = 10 * (Int(text[8]) - '0') + ones
  if 0 <= ones <= 9 and 1 <= day <= month.days { month.day_zero + day } else { none }
}

fn read_month(text: [u8]) -> Month? {
  date = try time.Date.parse(text)
  Month {
    prefix: text.load_le64(0),
    day_zero: i32(date.day_number() - date.day),
    days: u8(time.days_in_month(date.year, date.month)),
  }
}
