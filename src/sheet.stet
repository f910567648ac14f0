// How a report's rows are written.
//
// After its name, a row is made of *phrases*. There are few different ones, so each is formatted
// once, and then only copied. Pages of rows are made on all cores, and printed in order.
import cores
import io
import ./cells { padding }
import ./labels { Label, Labels }

// A prediction is marked if it depends on filled-in weather.
pub type Kind = words | number | prediction

pub data Column { heading: Text, kind: Kind, widest: Size }

// `widest` is the size of its widest cell, with any mark. It can be left out if the heading is
// wider.
pub fn Column.new(heading: Str, kind: Kind, widest: Size = 0) -> Column {
  Column { heading, kind, widest }
}

// Any cell but a name. Its text has only letters, digits, spaces and minus signs.
pub data Entry { text: Text, is_marked: Bool = false }

pub fn Entry.new(take text: Text, is_marked: Bool = false) -> Entry { Entry { text, is_marked } }
pub fn Entry.width(self) -> Size { @text.size + Int(@is_marked) }

// The first column has the names.
pub data Sheet { is_csv: Bool, columns: List<Column> }

pub fn Sheet.width(self, column: Size) -> Size {
  max(@columns[column].heading.size, @columns[column].widest)
}

pub fn Sheet.labels(self, count: Size) -> Labels {
  Labels(if @is_csv { :csv } else { :table(@width(0)) }, count)
}

const phrase_size = 32

// In CSV, a cell that starts with a sign is quoted, and so are the rest of its row, as
// `csv.Writer.for_people` has it. So a phrase has a second form, for when that has happened.
const is_quoting = 1
const has_mark = 2

pub type Phrase { forms: [[u8; phrase_size]; 2], sizes: [u8; 2], flags: u8 }

// Formats the cells from a column on. After the last column, that includes the end of the line.
pub fn Sheet.phrase(self, first_column: Size, entries: [Entry]) -> Phrase {
  var made = Phrase { forms: [[0; phrase_size]; 2], sizes: [0, 0], flags: 0 }
  if entries.any(entry => entry.is_marked) { made.flags |= has_mark }
  for form in 0..=Int(@is_csv) {
    var text = "", is_quoted = form == is_quoting
    for offset, entry in entries {
      column = first_column + offset
      if @is_csv and entry.text.starts_with("-") {
        is_quoted = true
        made.flags |= is_quoting
      }

      @add_cell(edit text, column, entry, is_quoted)
    }

    if first_column + entries.size == @columns.size { text = "{text.trim_end()}\n" }
    made.forms[form][..text.size].copy_from(text)
    made.sizes[form] = u8(text.size)
  }

  made
}

pub fn longest(phrases: [Phrase]) -> Size {
  phrases.map(one => max(one.sizes[0], one.sizes[1])).max() else 0
}

fn Sheet.add_cell(self, edit text: Text, column: Size, entry: Entry, is_quoted: Bool) {
  kind = @columns[column].kind
  if @is_csv {
    quote = if is_quoted { "\"" } else { "" }
    text.add(",{quote}{entry.text}{quote}")

    // A star would stop a date from being read as one, so each mark has its own column.
    if kind is :prediction { text.add(",{quote}{entry.is_marked}{quote}") }
  } else {
    end = text.size + 2 + max(@width(column), entry.width())
    text.add("  ")
    while kind is :number and text.size + entry.width() < end { text.push(' ') }
    text.add(entry.text)
    if entry.is_marked { text.push('*') }
    while text.size < end { text.push(' ') }
  }
}

pub type Page { bytes: List<u8>, pub readonly size: Size = 0, flags: u8 = 0 }

pub fn Page.new(room: Size) -> Page { Page { bytes: List.filled(room + padding, u8(0)) } }

pub inline fn Page.start_row(edit self, name: Label) {
  name.text.copy_to(edit @bytes, @size)
  @size += name.text.size
  @flags = (@flags & has_mark) | u8(Int(name.quotes_rest))
}

pub inline fn Page.add(edit self, phrase: Phrase) {
  form = @flags & is_quoting
  @bytes[@size..@size + phrase_size].copy_from(phrase.forms[form])
  @size += phrase.sizes[form]
  @flags |= phrase.flags
}

// The digits of every number below 10,000, with zeros before them.
const four_digits: List<u32> =
  List.filled_by(10_000, number => number.zero_pad(4).bytes.load_le32(0))

// Adds the cell of a column that has too many values for each to have a phrase.
pub inline fn Page.add_count(edit self, sheet: Sheet, column: Size, count: u32) {
  if count >= 10_000_000 or (@flags & is_quoting) != 0 {
    return @add(sheet.phrase(column, [Entry("{count}")]))
  }

  digits = u64(four_digits[count / 10_000]) | (u64(four_digits[count % 10_000]) << 32)
  zeros = ((digits ^ 0x3030_3030_3030_3030) | (1 << 56)).trailing_zeros() / 8
  edit room = @bytes[@size..@size + phrase_size]
  if sheet.is_csv {
    room[0] = ','
    room.store_le64(1, digits >> (8 * zeros))
    @size += 9 - zeros
  } else {
    size = 2 + sheet.width(column)
    room.store_le64(0, 0x2020_2020_2020_2020)
    room.store_le64(size - 8, digits ^ (0x1010_1010_1010_1010 & ((u64(1) << (8 * zeros)) - 1)))
    @size += size
  }
}

fn Sheet.headings(self) -> Text {
  names = List.filled_by(@columns.size, number => {
    Column { heading, kind, .. } = @columns[number]
    match kind {
      :prediction if @is_csv => "{heading},{heading}_filled_in"
      _ if @is_csv => heading
      :number => heading.pad_start(@width(number))
      :words | :prediction => heading.pad_end(@width(number))
    }
  })

  "{names.join(if @is_csv { "," } else { "  " }).trim_end()}\n"
}

pub data OutputLost { reason: io.Error }

pub fn Sheet.print(self, pages: Size, make: pure fn(Size) -> Page) fails OutputLost {
  write(@headings())
  numbers: List<Size> = List.filled_by(pages, number => number)
  flags = cores.fold(
    numbers,
    :in_order,
    u8(0),
    number => make(number),
    (edit all, take page) => {
      write(page.bytes[..page.size])
      all |= page.flags
    },
  )

  if not @is_csv and (flags & has_mark) != 0 { write("\n* depends on filled-in weather\n") }
}

fn write(bytes: [u8]) fails OutputLost {
  io.with_stdout(add => add(bytes)) catch e { fail OutputLost { reason: e } }
}
