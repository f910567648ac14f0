// Reads the rows of the input files, and says on which line one is wrong.
import csv
import unicode
import ./cells

pub type Name = Text where not it.is_empty(), "can't be blank"

// The failure for a row that can be read, but makes no sense.
pub data Refusal { reason: Text }

// The failure for a file, with a message that says where and why.
pub data BadInput { message: Text }

pub BadInput is Shown {
  fn text(self) -> Text { @message }
}

// Otherwise a column headed "Estimated", or with a no-break space after that, would be ignored, and
// its forecasts pass as measured.
fn column_name(heading: Str) -> Text {
  unicode.trim_where(heading, c => c.is_space() or unicode.is_default_ignorable(c)).lower_ascii()
}

// A row's type, which has a field for each of its file's columns.
pub trait Columns: csv.Csv + Owned { const optional: OptionalColumn? = none }

// A column that a file may lack, which has to be the last field. `advice` is for someone whose file
// is refused for lacking it.
pub data OptionalColumn { name: Str, advice: Str }

pub data Header {
  size: Size,           // In the file.
  text: Text,           // It has as many lines as in the file, but only the fields' names.
  count: Size,          // Of all the columns.
  columns: List<Size>,  // Where each field's is among them.
}

// Returns where the first line that isn't blank ends.
pub fn header_size(text: [u8]) -> Size? {
  mark = if text.starts_with("\u{feff}") { 3 } else { 0 }
  start = text.skip(mark, ascii_set("\r\n"))
  start + try text[start..].find('\n') + 1
}

// Returns where the first row that has a line break in a cell begins. The csv library would accept
// that row, and so let two stray quotes join all the lines between them.
fn broken_row(text: Str) -> Size? {
  at = try cells.find_line_break(text)
  start = text[..at].find_last('\n').map(end => end + 1) else 0

  // A quote in the middle of a cell opens nothing, and the library refuses that line by itself.
  _ = csv.rows(text[start..at + 1], ',') catch e {
    if e.kind is not :unclosed_quote | :bare_cr { return none }
  }

  start
}

fn line_break_after(earlier_lines: Str) -> BadInput {
  line = earlier_lines.count("\n") + 1
  BadInput { message: "line {line}: a cell has a line break in it, perhaps from a stray quote" }
}

// Columns are found by name, and any others are ignored. But one of those could be an optional
// column that's misspelled, so only a file that has no others can leave that out.
pub fn Header.read<T: Columns>(text: Str) -> Header fails BadInput {
  lines = text[..header_size(text) else text.size]
  if broken_row(lines) is some(start) { fail line_break_after(lines[..start]) }

  var reader = csv.reader(lines, ',')
  _ = reader.next() catch e { fail BadInput { message: "{e}" } }

  // The csv library only lets a blank name be repeated.
  fields = csv.column_names<T>()
  names: List<Text> =
    reader.row.map(column_name).map(name => if fields.has(name) { name } else { "" })
  for field in fields {
    count = names.count(name => name == field)
    if count > 1 { fail BadInput { message: "two columns are named {field}" } }
    if count == 1 { continue }
    lack = "there's no column named {field}"
    optional = T.optional else fail BadInput { message: lack }
    if optional.name != field { fail BadInput { message: lack } }
    if names.has("") {
      fail BadInput { message: "{lack}, which a file with other columns needs ({optional.advice})" }
    }
  }

  Header {
    size: lines.size,
    text: names.join(",") + "\n".repeat(lines.count("\n")),
    count: names.size,
    columns: fields.filter_map(field => Size(try names.find(field))),
  }
}

// Passes each row to `handle`.
pub fn read<T: Columns>(text: Str, handle: fn(T) fails Refusal) fails BadInput {
  header = Header.read<T>(text)
  allow_missing: List<Str> = if T.optional is some(column) { [column.name] } else { [] }
  options = csv.RecordOptions { trim_cells: true, allow_missing }
  end = broken_row(text) else text.size
  renamed = header.text + text[header.size..end]
  var reader = csv.named_reader(renamed, ',') catch e { panic("the header was checked: {e}") }
  while (reader.next() catch e { fail BadInput { message: "{e}" } }) {
    row = reader.decode<T>(options) catch e { fail BadInput { message: "{e}" } }
    handle(row) catch e { fail BadInput { message: "line {reader.line}: {e.reason}" } }
  }

  if end < text.size { fail line_break_after(text[..end]) }
}

// The names of the stations or of the stands, numbered in the order of their file.
pub type Names { kind: Text, pub readonly all: List<Text> = [], numbers: Map<Text, Size> = Map() }

pub fn Names.new(kind: Str) -> Names { Names { kind } }

pub fn Names.add(edit self, name: Str) {
  if @numbers.has(name) { fail Refusal { reason: "{@kind} {name} is listed twice" } }
  @numbers[name] = @all.size
  @all.push(name)
}

pub fn Names.number_of(self, name: Str) -> Size {
  @numbers.get(name) else fail Refusal { reason: "there's no {@kind} named {name}" }
}
