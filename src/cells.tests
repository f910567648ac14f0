import ./units { Tenths }

fn read_cell<T: Owned>(text: Str, read: fn(Cell) -> T?) -> T? {
  var collected = Collected(2)
  collected.add(text)
  collected.add("12345678")
  collected.parse(cells => read(cells.row(0).cell(0)))
}

// Returns the rows of a text that has two columns.
fn split(text: Str) -> List<(Text, Text)>? {
  bytes = concat([[0, 0, 0], text, List.filled(padding, u8(0))])
  cells = try Cells.split(bytes, 3, 3 + text.size, 2, [0, 1])
  List.filled_by(cells.rows, index => {
    row = cells.row(index)
    (row.cell(0).text().utf8_lossy(), row.cell(1).text().utf8_lossy())
  })
}

test "only tidy lines are split, wherever they fall in a vector" {
  lead = "x".repeat(each(54..64))
  expect split("{lead},b c\nö,\n") == [(lead, "b c"), ("ö", "")]
  expect split("{lead},b\r\n,d\r\n") == [(lead, "b"), ("", "d")]
  expect split(",\n".repeat(lead.size))?.size == lead.size
  for rest in [
    " ,b\n", ",\tb\n", ",b \r\n", ",\"b\"\n", ",b\n\n", ",b,c\nd\n", ",b\rc\n", ",b\r\nc,d\n",
  ] {
    expect split(lead + rest) is none
  }

  expect split(" a,b\n") is none
}

test "a number is read as the library reads it, or not at all" {
  letters = ["", "-", ".", "/", "0", "9", ":", "ö"]
  for code in 0..8.pow(5) {
    text = [0, 3, 6, 9, 12].map(shift => letters[(code >> shift) % 8]).join("")
    if read_cell(text, cell => cell.tenths()) is some(units) {
      expect Tenths.read(text) == Tenths.units(units)
    }

    expect read_cell(text, cell => cell.integer()) == text.to_int()
    expect read_cell(text, cell => cell.count()) == text.parse_digits(10)
  }
}

test "every value is read as it's printed" (count: u32, day: time.DayNumber) {
  units = day % 1000
  expect read_cell("{Tenths.units(units)}", cell => cell.tenths()) == units
  expect read_cell("{day}", cell => cell.integer()) == day
  expect read_cell("{count}", cell => cell.count()) == Int(count)

  var dates = DateReader()
  expect read_cell("{time.Date.from_day_number(day)}", cell => dates.day_number(cell)) == day
}

test "a remembered month has only its own days" {
  var dates = DateReader()
  for day in ["01", "28", "29", "00", "0:", "1/", "/:", "1", "011"] {
    text = "2027-02-{day}"
    expect read_cell(text, cell => dates.day_number(cell)) == time.Date.parse(text)?.day_number()
  }
}
