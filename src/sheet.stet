// How a report's rows are written.
//
// After its name, a row is made of *phrases*. There are few different ones, so each is formatted
// once, and then only copied. Pages of rows are made on all cores, and printed in order.
import cores
import io
import ./cells { Cell }
import ./labels { Label, Labels }

// A prediction is marked if it depends on filled-in weather.
pub type Kind = words | number | prediction

pub data Column { heading: Text, kind: Kind, widest: Size }

// `widest` is the size of its widest cell, with any mark. It can be left out if the heading is
// wider.
pub fn Column.new(heading: Str, kind: Kind, widest: Size = 0) -> Column {
  Column { heading, kind, widest }
}

// Any cell but a name. Its text has only letters, digits, spaces and minus signs.
pub data Entry { text: Text, is_marked: Bool = false }

pub fn Entry.new(take text: Text, is_marked: Bool = false) -> Entry { Entry { text, is_marked } }
pub fn Entry.width(self) -> Size { @text.size + Int(@is_marked) }

// The first column has the names.
pub data Sheet { is_csv: Bool, columns: List<Column> }

pub fn Sheet.width(self, column: Size) -> Size {
  max(@columns[column].heading.size, @columns[column].widest)
}

pub fn Sheet.labels(self, count: Size) -> Labels {
  Labels(if @is_csv { :csv } else { :table(@width(0)) }, count)
}

const phrase_size = 32

// In CSV, a name that looks like a formula is quoted, and so is the rest of its row, as
// `csv.Writer.for_people` has it. So a phrase has a second form, for when that has happened.
const is_quoting = 1
const has_mark = 2

data Traits { sizes: [u8; 2], flags: u16 }

pub type Phrases {
  forms: [List<[u8; phrase_size]>; 2] = [[], []],
  traits: List<Traits> = [],
  pub readonly longest: Size = 0,  // Of those that aren't quoted.
}

// Formats the cells from a column on, given each of those columns' entries. After the last column,
// that includes the end of the line.
pub fn Sheet.phrases(self, first_column: Size, columns: [List<Entry>]) -> Phrases {
  var made = Phrases {}, text = ""
  for row in 0..columns[0].size {
    var traits = Traits { sizes: [0, 0], flags: 0 }
    for form in 0..=Int(@is_csv) {
      is_quoted = form == is_quoting
      text.clear()
      for offset, entries in columns {
        if entries[row].is_marked { traits.flags |= has_mark }
        @add_cell(edit text, first_column + offset, entries[row], is_quoted)
      }

      if first_column + columns.size == @columns.size {
        text.truncate(text.trim_end().size)
        text.push('\n')
      }

      var bytes = [u8(0); phrase_size]
      bytes[..text.size].copy_from(text)
      made.forms[form].push(bytes)
      traits.sizes[form] = u8(text.size)
    }

    made.traits.push(traits)
    made.longest = max(made.longest, traits.sizes[0])
  }

  made
}

pub inline fn Phrases.count(self) -> Size { @traits.size }

// Joins each of these with each of the others in turn.
pub fn Phrases.followed_by(self, others: Phrases) -> Phrases {
  var made = Phrases { longest: @longest + others.longest }
  for first, before in @traits {
    for second, after in others.traits {
      sizes = [before.sizes[0] + after.sizes[0], before.sizes[1] + after.sizes[1]]
      made.traits.push(Traits { sizes, flags: before.flags | after.flags })
      for form, texts in @forms {
        var bytes = texts.get(first) else continue
        bytes[before.sizes[form]..sizes[form]].copy_from(
          others.forms[form][second][..after.sizes[form]]
        )
        made.forms[form].push(bytes)
      }
    }
  }

  made
}

fn Sheet.add_cell(self, edit text: Text, column: Size, entry: Entry, is_quoted: Bool) {
  kind = @columns[column].kind
  if @is_csv {
    quote = if is_quoted { "\"" } else { "" }
    text.add(",{quote}{entry.text}{quote}")

    // A star would stop a date from being read as one, so each mark has its own column.
    if kind is :prediction { text.add(",{quote}{entry.is_marked}{quote}") }
  } else {
    end = text.size + 2 + max(@width(column), entry.width())
    text.add("  ")
    while kind is :number and text.size + entry.width() < end { text.push(' ') }
    text.add(entry.text)
    if entry.is_marked { text.push('*') }
    while text.size < end { text.push(' ') }
  }
}

pub type Page { bytes: List<u8>, flags: u16 = 0 }

// The size needn't be exact.
pub inline fn Page.new(size: Size) -> Page {
  var bytes = List<u8>()
  bytes.reserve(size + size / 4 + phrase_size)
  Page { bytes }
}

pub type Phrase { text: [u8; phrase_size], size: u8 }

// A row's phrases are all picked before any is written. On many servers, a load has to wait until
// the address of every store before it is known.
pub inline fn Page.start_row(edit self, name: Label) -> Cell {
  from name

  @flags = (@flags & has_mark) | u16(Int(name.quotes_rest))
  name.text
}

pub inline fn Page.pick(edit self, phrases: Phrases, number: Int) -> Phrase {
  (traits, form) = (phrases.traits[number], @flags & is_quoting)
  @flags |= traits.flags
  Phrase {
    text: phrases.forms[form][number],
    size: if form == 0 { traits.sizes[0] } else { traits.sizes[1] },
  }
}

// Adding a whole vector and taking some back is quicker than adding just enough.
pub inline fn Page.add_row<n>(edit self, name: Cell, phrases: [Phrase; n]) {
  if name.size <= phrase_size {
    @add(name.bytes[name.start..name.start + phrase_size], name.size)
  } else {
    @bytes.extend(name.text())
  }

  for k in 0..n { @add(phrases[k].text, phrases[k].size) }
}

inline fn Page.add(edit self, vector: [u8], size: Int) {
  end = @bytes.size + size
  @bytes.extend(vector)
  @bytes.truncate(end)
}

// The digits of every number below 10,000, with zeros before them.
const four_digits: List<u32> =
  List.filled_by(10_000, number => number.zero_pad(4).bytes.load_le32(0))

// For a value that's too rare to have a phrase ready.
pub inline fn Page.pick_entry(edit self, sheet: Sheet, column: Size, entry: Entry) -> Phrase {
  @pick(sheet.phrases(column, [[entry]]), 0)
}

// For a column that has too many values for each to have a phrase.
pub inline fn Page.pick_count(edit self, sheet: Sheet, column: Size, count: u32) -> Phrase {
  if count >= 10_000_000 { return @pick_entry(sheet, column, Entry("{count}")) }

  digits = u64(four_digits[count / 10_000]) | (u64(four_digits[count % 10_000]) << 32)
  zeros = ((digits ^ 0x3030_3030_3030_3030) | (1 << 56)).trailing_zeros() / 8
  var text = [u8(' '); phrase_size]
  if sheet.is_csv {
    quotes = Int(@flags & is_quoting)
    text[..2].copy_from(",\"")
    text.store_le64(1 + quotes, (digits >> (8 * zeros)) | (u64('"') << (64 - 8 * zeros)))
    Phrase { text, size: u8(9 - zeros + 2 * quotes) }
  } else {
    size = 2 + sheet.width(column)
    text.store_le64(size - 8, digits ^ (0x1010_1010_1010_1010 & ((u64(1) << (8 * zeros)) - 1)))
    Phrase { text, size: u8(size) }
  }
}

fn Sheet.headings(self) -> Text {
  names = List.filled_by(@columns.size, number => {
    Column { heading, kind, .. } = @columns[number]
    match kind {
      :prediction if @is_csv => "{heading},{heading}_filled_in"
      _ if @is_csv => heading
      :number => heading.pad_start(@width(number))
      :words | :prediction => heading.pad_end(@width(number))
    }
  })

  "{names.join(if @is_csv { "," } else { "  " }).trim_end()}\n"
}

pub data OutputLost { reason: io.Error }

pub fn Sheet.print(self, pages: Size, make: pure fn(Size) -> Page) fails OutputLost {
  write(@headings())
  numbers: List<Size> = List.filled_by(pages, number => number)
  flags = cores.fold(
    numbers,
    :in_order,
    u16(0),
    number => make(number),
    (edit all, take page) => {
      write(page.bytes)
      all |= page.flags
    },
  )

  if not @is_csv and (flags & has_mark) != 0 { write("\n* depends on filled-in weather\n") }
}

fn write(bytes: [u8]) fails OutputLost {
  io.with_stdout(add => add(bytes)) catch e { fail OutputLost { reason: e } }
}
