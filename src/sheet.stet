// How a report's rows are written.
//
// After its name, a row is made of *phrases*. There are few different ones, so each is formatted
// once, and then only copied. Pages of rows are made on all cores, and printed in order.
import cores
import io
import ./labels { Label, Labels }

// A prediction is marked if it depends on filled-in weather.
pub type Kind = words | number | prediction

pub data Column { heading: Text, kind: Kind, widest: Size }

// `widest` is the size of its widest cell, with any mark. It can be left out if the heading is
// wider.
pub fn Column.new(heading: Str, kind: Kind, widest: Size = 0) -> Column {
  Column { heading, kind, widest }
}

// Any cell but a name. Its text has only letters, digits, spaces and minus signs.
pub data Entry { text: Text, is_marked: Bool = false }

pub fn Entry.new(take text: Text, is_marked: Bool = false) -> Entry { Entry { text, is_marked } }
pub fn Entry.width(self) -> Size { @text.size + Int(@is_marked) }

// The first column has the names.
pub data Sheet { is_csv: Bool, columns: List<Column> }

pub fn Sheet.width(self, column: Size) -> Size {
  max(@columns[column].heading.size, @columns[column].widest)
}

pub fn Sheet.labels(self, count: Size) -> Labels {
  Labels(if @is_csv { :csv } else { :table(@width(0)) }, count)
}

const phrase_size = 32

// In CSV, a name that looks like a formula is quoted, and so is the rest of its row, as
// `csv.Writer.for_people` has it. So a phrase has a second form, for when that has happened.
table Form | quote: Str {
  bare     | ""
  quoted   | "\""
}

inline fn Form.after(name: Label) -> Form {
  if name.quotes_rest { :quoted } else { :bare }
}

// `sizes` has one for each form.
data Traits { sizes: [u8; 2], has_mark: Bool }

pub type Phrases {
  forms: [List<[u8; phrase_size]>; 2] = [[], []],  // A table has no quoted ones.
  traits: List<Traits> = [],
  pub readonly longest: Size = 0,  // Of those that aren't quoted.
}

// Formats the cells from a column on, given each of those columns' entries. After the last column,
// that includes the end of the line.
pub fn Sheet.phrases(self, first_column: Size, columns: [List<Entry>]) -> Phrases {
  var made = Phrases {}, text = ""
  for row in 0..columns[0].size {
    var traits = Traits { sizes: [0, 0], has_mark: columns.any(entries => entries[row].is_marked) }
    for form in Form.all {
      if form is :quoted and not @is_csv { continue }
      text.clear()
      for offset, entries in columns {
        @add_cell(edit text, first_column + offset, entries[row], form)
      }

      if first_column + columns.size == @columns.size {
        text.truncate(text.trim_end().size)
        text.push('\n')
      }

      var bytes = [u8(0); phrase_size]
      bytes[..text.size].copy_from(text)
      made.forms[Int(form)].push(bytes)
      traits.sizes[Int(form)] = u8(text.size)
    }

    made.traits.push(traits)
    made.longest = max(made.longest, traits.sizes[Int(Form.bare)])
  }

  made
}

pub inline fn Phrases.count(self) -> Size { @traits.size }

// Joins each of these with each of the others in turn.
pub fn Phrases.followed_by(self, others: Phrases) -> Phrases {
  var made = Phrases { longest: @longest + others.longest }
  for first, before in @traits {
    for second, after in others.traits {
      sizes = [before.sizes[0] + after.sizes[0], before.sizes[1] + after.sizes[1]]
      made.traits.push(Traits { sizes, has_mark: before.has_mark or after.has_mark })
      for form, texts in @forms {
        var bytes = texts.get(first) else continue
        bytes[before.sizes[form]..sizes[form]].copy_from(
          others.forms[form][second][..after.sizes[form]]
        )
        made.forms[form].push(bytes)
      }
    }
  }

  made
}

fn Sheet.add_cell(self, edit text: Text, column: Size, entry: Entry, form: Form) {
  kind = @columns[column].kind
  if @is_csv {
    quote = form.quote
    text.add(",{quote}{entry.text}{quote}")

    // A star would stop a date from being read as one, so each mark has its own column.
    if kind is :prediction { text.add(",{quote}{entry.is_marked}{quote}") }
  } else {
    end = text.size + 2 + max(@width(column), entry.width())
    text.add("  ")
    while kind is :number and text.size + entry.width() < end { text.push(' ') }
    text.add(entry.text)
    if entry.is_marked { text.push('*') }
    while text.size < end { text.push(' ') }
  }
}

pub type Page { bytes: List<u8>, has_mark: Bool = false }

// The size needn't be exact.
pub inline fn Page.new(size: Size) -> Page {
  var bytes = List<u8>()
  bytes.reserve(size + size / 4 + phrase_size)
  Page { bytes }
}

pub type Phrase { text: [u8; phrase_size], size: u8 }

// Returns a phrase for the row that starts with this name. A row's phrases are all picked before
// any is written. On many servers, a load has to wait until the address of every store before it is
// known.
pub inline fn Page.pick(edit self, name: Label, phrases: Phrases, number: Int) -> Phrase {
  (traits, form) = (phrases.traits[number], Form.after(name))
  @has_mark |= traits.has_mark
  Phrase {
    text: phrases.forms[Int(form)][number],
    size: if form is :bare { traits.sizes[0] } else { traits.sizes[1] },
  }
}

// Adding a whole vector and taking some back is quicker than adding just enough.
pub inline fn Page.add_row<n>(edit self, label: Label, phrases: [Phrase; n]) {
  name = label.text
  if name.size <= phrase_size {
    @add(name.bytes[name.start..name.start + phrase_size], name.size)
  } else {
    @bytes.extend(name.text())
  }

  for k in 0..n { @add(phrases[k].text, phrases[k].size) }
}

inline fn Page.add(edit self, vector: [u8], size: Int) {
  end = @bytes.size + size
  @bytes.extend(vector)
  @bytes.truncate(end)
}

// The digits of every number below 10,000, with zeros before them.
const four_digits: List<u32> =
  List.filled_by(10_000, number => number.zero_pad(4).bytes.load_le32(0))

// For a value that's too rare to have a phrase ready.
pub inline fn Page.pick_entry(
  edit self,
  name: Label,
  sheet: Sheet,
  column: Size,
  entry: Entry,
) -> Phrase {
  @pick(name, sheet.phrases(column, [[entry]]), 0)
}

// For a column that has too many values for each to have a phrase.
pub inline fn Page.pick_count(
  edit self,
  name: Label,
  sheet: Sheet,
  column: Size,
  count: u32,
) -> Phrase {
  if count >= 10_000_000 { return @pick_entry(name, sheet, column, Entry("{count}")) }

  digits = u64(four_digits[count / 10_000]) | (u64(four_digits[count % 10_000]) << 32)
  zeros = ((digits ^ 0x3030_3030_3030_3030) | (1 << 56)).trailing_zeros() / 8
  var text = [u8(' '); phrase_size]
  if sheet.is_csv {
    quotes = Form.after(name).quote.size
    text[..2].copy_from(",\"")
    text.store_le64(1 + quotes, (digits >> (8 * zeros)) | (u64('"') << (64 - 8 * zeros)))
    Phrase { text, size: u8(9 - zeros + 2 * quotes) }
  } else {
    size = 2 + sheet.width(column)
    text.store_le64(size - 8, digits ^ (0x1010_1010_1010_1010 & ((u64(1) << (8 * zeros)) - 1)))
    Phrase { text, size: u8(size) }
  }
}

fn Sheet.headings(self) -> Text {
  names = List.filled_by(@columns.size, number => {
    Column { heading, kind, .. } = @columns[number]
    match kind {
      :prediction if @is_csv => "{heading},{heading}_filled_in"
      _ if @is_csv => heading
      :number => heading.pad_start(@width(number))
      :words | :prediction => heading.pad_end(@width(number))
    }
  })

  "{names.join(if @is_csv { "," } else { "  " }).trim_end()}\n"
}

pub data OutputLost { reason: io.Error }

pub fn Sheet.print(self, pages: Size, make: pure fn(Size) -> Page) fails OutputLost {
  write(@headings())
  numbers: List<Size> = List.filled_by(pages, number => number)
  has_mark = cores.fold(
    numbers,
    :in_order,
    false,
    number => make(number),
    (edit so_far, take page) => {
      write(page.bytes)
      so_far |= page.has_mark
    },
  )

  if not @is_csv and has_mark { write("\n* depends on filled-in weather\n") }
}

fn write(bytes: [u8]) fails OutputLost {
  io.with_stdout(add => add(bytes)) catch e { fail OutputLost { reason: e } }
}
