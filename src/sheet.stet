// The rows of a report, and how they're written.
import csv
import unicode

// A prediction is marked if it depends on filled-in weather.
pub type Column = words(Text) | number(Text) | prediction(Text)

pub data Cell { text: Text, is_marked: Bool = false }

pub data Sheet { columns: List<Column>, rows: List<List<Cell>> = [] }

pub fn cell(take text: Text, is_marked: Bool = false) -> Cell { Cell { text, is_marked } }

fn Column.heading(self) -> Str {
  match self {
    :words(name) | :number(name) | :prediction(name) => name
  }
}

pub fn Sheet.for_terminal(self) -> Text {
  var lines: List<List<Text>> = [@columns.map(column => copy column.heading())]
  for row in @rows {
    lines.push(row.map(cell => if cell.is_marked { "{cell.text}*" } else { cell.text }))
  }

  alignments: List<unicode.Align> =
    @columns.map(column => if column is :number(_) { :right } else { :left })
  var text = unicode.format_table(lines, alignments)
  if @rows.any(row => row.any(cell => cell.is_marked)) {
    text.add("\n* depends on filled-in weather\n")
  }

  text
}

// A star would stop a date from being read as one, so each prediction's mark has its own column.
pub fn Sheet.as_csv(self) -> Text {
  var writer = csv.Writer.for_people(',', line_ending: :lf)
  for column in @columns {
    writer.write_cell(column.heading())
    if column is :prediction(name) { writer.write_cell("{name}_filled_in") }
  }

  for row in @rows {
    writer.end_row()
    for index, entry in row {
      writer.write_cell(entry.text)
      if @columns[index] is :prediction(_) { writer.write_cell("{entry.is_marked}") }
    }
  }

  writer.take_text()
}
