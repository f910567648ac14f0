import ./units { Tenths }

fn read_cell<T: Plain>(text: Str, read: fn(Column) -> List<T>?) -> T? {
  (try as_column([text], read))[0]
}

// Returns the rows of a text that has two columns.
fn split(text: Str) -> List<(Text, Text)>? {
  bytes = concat([[0, 0, 0], text, List.filled(padding, u8(0))])
  cells = try Cells.split(bytes, 3, 3 + text.size, 2, [0, 1])
  columns = cells.wanted()
  List.filled_by(
    cells.rows,
    row => (columns[0].get(row).text().utf8_lossy(), columns[1].get(row).text().utf8_lossy()),
  )
}

test "only tidy lines are split, wherever they fall in a vector" {
  lead = "x".repeat(each(54..64))
  expect split("{lead},b c\nö,\n") == [(lead, "b c"), ("ö", "")]
  expect split("{lead},b\r\n,d\r\n") == [(lead, "b"), ("", "d")]
  expect split(",\n".repeat(lead.size))?.size == lead.size
  for rest in [
    " ,b\n", ",\tb\n", ",b \r\n", ",\"b\"\n", ",b\n\n", ",b,c\nd\n", ",b\rc\n", ",b\r\nc,d\n",
  ] {
    expect split(lead + rest) is none
  }

  expect split(" a,b\n") is none
}

test "a line break in a cell is found, wherever it falls in a vector" {
  lead = "x".repeat(each(0, 1) * 64 + each(52..66))
  for whole in ["\"a\"\"\"\r\n\"\"\n", ",\r\n", ",\"a"] {
    expect find_line_break(lead + whole) is none
  }

  for broken in [",\"\n", ",\"\r", "\"\"\r\n\"a\"\"\n", "\r"] {
    expect find_line_break(lead + broken + each("", "\"\n")) == lead.size + broken.size - 1
  }

  expect find_line_break("\"{lead}\r\n\"") == lead.size + 1
}

test "a number is read as the library reads it, or not at all" {
  letters = ["", "-", ".", "/", "0", "9", ":", "ö"]
  for code in 0..8.pow(5) {
    text = [0, 3, 6, 9, 12].map(shift => letters[(code >> shift) % 8]).join("")
    if read_cell(text, column => column.temperatures()) is some(units) {
      expect if text == "" { units == missing } else { Tenths.read(text) == Tenths.units(units) }
    }

    is_short = text.trim_prefix("-").size <= 4
    expect read_cell(text, column => column.integers(-9999, 9999)).map(value => Int(value))
      == if is_short { text.to_int() } else { none }
    expect read_cell(text, column => column.counts()).map(value => Int(value))
      == text.parse_digits(10)
  }
}

test "every temperature and elevation in range is read as it's printed" {
  numbers = List.filled_by(9501, at => i16(at - 500))
  expect as_column(numbers.map(number => "{number}"), column => column.integers(-500, 9000))
    == numbers
  expect read_cell(each("-501", "9001"), column => column.integers(-500, 9000)) is none

  degrees = List<Given>.filled_by(1501, at => i16(at - 900))
  expect as_column(degrees.map(units => "{Tenths.units(units)}"), column => column.temperatures())
    == degrees
  expect read_cell(each("-90.1", "60.1"), column => column.temperatures()) is none
}

test "every count and date is read as it's printed" (count: u32, day: time.DayNumber) {
  expect read_cell("{count}", column => column.counts()) == count
  expect read_cell("{time.Date.from_day_number(day)}", column => column.day_numbers()) == i32(day)
}

test "a remembered month has only its own days" {
  text = "2027-02-{each("01", "28", "29", "00", "0:", "1/", "/:", "1", "011")}"
  expect as_column(["2027-02-15", text], column => column.day_numbers()).map(days => Int(days[1]))
    == time.Date.parse(text)?.day_number()
}
