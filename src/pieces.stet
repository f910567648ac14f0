// Reads a CSV file on all cores, in pieces that fit a core's cache.
//
// The quick readers only find out that a file has a mistake. It's then read again a row at a time,
// to say what and where the first one is.
import cores
import csv
import io
import parallel
import csv/split
import ./cells { Cells, padding }
import ./rows { BadInput, Header, Refusal }

// A piece this small has fewer than 65,536 stands.
pub type PieceSize = Size where 0 < it <= usual_size

pub const usual_size = 256 * 1024

pub type Contents = file(Path) | text(Text)
pub data Source { contents: Contents, piece_size: PieceSize = usual_size }

pub trait Row: rows.Columns {
  // Returns the fields, spelled as the quick readers expect.
  cells(self) -> List<Text>
}

// Calls `parse` on each piece, and `join` on their results. Either may return none for a mistake,
// which the csv library or `check` then has to find.
pub fn Source.read<R: Row, P: Copy + Owned, T: Owned>(
  self,
  parse: pure fn(Cells) -> P?,
  join: fn(take List<P>) -> T?,
  check: fn(R) fails Refusal,
) -> T {
  text = match @contents {
    :text(given) => given
    :file(path) => {
      if parse_file<R, P>(path, @piece_size, parse) is some(parts) {
        if join(parts) is some(whole) { return whole }
      }

      io.read_text(path)
    }
  }

  if parse_text<R, P>(text, @piece_size, parse) is some(parts) {
    if join(parts) is some(whole) { return whole }
  }

  rows.read<R>(text, check)
  panic("a file is refused only if it has a mistake")
}

// Only tries the quick way, and returns none if anything stands in it.
pub fn skim<R: Row, P: Copy + Owned>(path: Path, parse: pure fn(Cells) -> P?) -> List<P>? {
  parse_file<R, P>(path, usual_size, parse) catch io.Error(_) { none }
}

data Unparsed {}

// Cuts the file at line feeds, since each row is one line. Returns none for a mistake, and also for
// a file that's being changed.
fn parse_file<R: Row, P: Copy + Owned>(
  path: Path,
  piece_size: PieceSize,
  parse: pure fn(Cells) -> P?,
) -> List<P>? {
  before = try io.stat(path)
  if before.kind is not :file { return none }

  file = io.open(path)
  beginning = try file.read_exact(0, min(before.size, 4096))
  headings = try beginning[..try rows.header_size(beginning)].utf8()
  header = Header.read<R>(headings) catch BadInput(_) { return none }
  count = (before.size - header.size).ceil_div(piece_size)
  offsets = List.filled_by(count, index => header.size + index * piece_size)
  parts = cores.map(offsets, at => {
    piece = Piece.read(file, before.size, at, min(piece_size, before.size - at))
      else fail Unparsed {}
    piece.parse<R, P>(header, parse) else fail Unparsed {}
  }) catch Unparsed(_) {
    return none
  }

  if file.stat() == before { parts } else { none }
}

fn parse_text<R: Row, P: Copy + Owned>(
  text: Str,
  piece_size: PieceSize,
  parse: pure fn(Cells) -> P?,
) -> List<P>? {
  header = Header.read<R>(text) catch BadInput(_) { return none }
  body = text.bytes[header.size..]
  cuts: List<Size> = [0] + split.split_offsets(body, piece_size) + [body.size]
  parallel.filled_by(cuts.size - 1, index => {
    lines = body[cuts[index]..cuts[index + 1]]
    piece = Piece { bytes: lines + [0; padding + 1], from: 0, to: lines.size }
    piece.parse<R, P>(header, parse) else fail Unparsed {}
  }) catch Unparsed(_) {
    return none
  }
}

// Whole lines, which are `bytes[from..to]`. The rest is zeros, with more than `padding` at the end.
data Piece { bytes: List<u8>, from: Size, to: Size }

// Reads the lines that start within `size` bytes from `at`. Returns none if the file has shrunk.
fn Piece.read(file: io.File, file_size: Int, at: Int, size: Size) -> Piece? {
  var wanted = size + 256
  loop {
    available = min(wanted, file_size - at + 1)
    var bytes = try file.read_exact(at - 1, available)
    (from, to) = (line_end(bytes, 0), line_end(bytes, size))
    if from > size or to < available - padding or available < wanted {
      bytes[..from].fill(0)
      bytes[to..].fill(0)
      bytes.grow_to(to + padding + 1, 0)
      return Piece { bytes, from, to }
    }

    wanted *= 2
  }
}

fn line_end(text: [u8], from: Size) -> Size {
  min(from + text[from..].find_or_end('\n') + 1, text.size)
}

// Tries the quickest way first. The library then deals with quotes, and last with odd spellings.
fn Piece.parse<R: Row, P: Owned>(take self, header: Header, parse: pure fn(Cells) -> P?) -> P? {
  // The file's last line needn't have an ending, but it can't have half of one.
  if @from < @to and @bytes[@to - 1] != '\n' {
    if @bytes[@to - 1] == '\r' { return none }
    @bytes[@to] = '\n'
    @to += 1
  }

  if Cells.split(@bytes, @from, @to, header.count, header.columns) is some(tidy) {
    if parse(tidy) is some(part) { return part }
  }

  if cells.find_line_break(@bytes[@from..@to]) is not none { return none }

  text = header.text + try @bytes[@from..@to].utf8()
  var unquoted = cells.Collected(header.columns.size)
  unquoted.reserve(text.bytes.count(byte => byte == '\n'), text.size)
  {
    var reader = csv.named_reader(text, ',')
    while reader.next() {
      for column in header.columns { unquoted.add(trimmed(reader.row[column])) }
    }
  } catch csv.ParseError(_) {
    return none
  }

  if unquoted.parse(parse) is some(part) { return part }

  var respelled = cells.Collected(csv.column_names<R>().size)
  rows.read<R>(text, row => for cell in row.cells() { respelled.add(cell) }) catch BadInput(_) {
    return none
  }

  respelled.parse(parse)
}

const blanks = ascii_set(" \t")

inline fn trimmed(cell: [u8]) -> [u8] {
  if not cell.is_empty() and cell[0] > ' ' and cell[cell.size - 1] > ' ' {
    cell
  } else {
    cell.trim_chars(blanks)
  }
}
