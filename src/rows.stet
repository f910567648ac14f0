// Reads the rows of the input files, and says on which line one is wrong.
import csv
import unicode

pub type Name = Text where not it.is_empty(), "can't be blank"

// The failure for a row that can be read, but makes no sense.
pub data Refusal { reason: Text }

// The failure for a file, with a message that says where and why.
pub data BadInput { message: Text }

pub BadInput is Shown {
  fn text(self) -> Text { @message }
}

// Otherwise a column headed "Estimated", or with a no-break space after that, would be ignored, and
// its forecasts pass as measured.
fn column_name(heading: Str) -> Text {
  unicode.trim_where(heading, c => c.is_space() or unicode.is_default_ignorable(c)).lower_ascii()
}

// Reads the header. Columns are found by name, in any case, and any others are ignored.
pub fn open<T: csv.Csv>(text: Str, optional_columns: [Str]) -> csv.Reader fails BadInput {
  var reader = csv.named_reader(text, ',') catch e { fail BadInput { message: "{e}" } }
  reader.rename_columns(column_name) catch e { fail BadInput { message: "{e}" } }

  for column in csv.column_names<T>() {
    if not optional_columns.has(column) and not reader.names.has(column) {
      fail BadInput { message: "there's no column named {column}" }
    }
  }

  reader
}

// Passes each row to `handle`.
pub fn read<T: csv.Csv + Owned>(
  text: Str,
  handle: fn(T) fails Refusal,
  optional_columns: [Str] = [],
) fails BadInput {
  options = csv.RecordOptions { trim_cells: true, allow_missing: optional_columns }
  var reader = open<T>(text, optional_columns)
  while (reader.next() catch e { fail BadInput { message: "{e}" } }) {
    row = reader.decode<T>(options) catch e { fail BadInput { message: "{e}" } }
    handle(row) catch e { fail BadInput { message: "line {reader.line}: {e.reason}" } }
  }
}

// The names of the stations or of the stands, numbered in the order of their file.
pub type Names { kind: Text, pub readonly all: List<Text> = [], numbers: Map<Text, Size> = Map() }

pub fn Names.new(kind: Str) -> Names { Names { kind } }

pub fn Names.add(edit self, name: Str) {
  if @numbers.has(name) { fail Refusal { reason: "{@kind} {name} is listed twice" } }
  @numbers[name] = @all.size
  @all.push(name)
}

pub fn Names.number_of(self, name: Str) -> Size {
  @numbers.get(name) else fail Refusal { reason: "there's no {@kind} named {name}" }
}
