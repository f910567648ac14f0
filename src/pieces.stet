// Reads a CSV file on all cores, in pieces that fit a core's cache.
//
// The quick readers only find out that a file has a mistake. It's then read again a row at a time,
// to say what and where the first one is.
import cores
import csv
import io
import ./cells { Cells, padding }
import ./rows { BadInput, Header, Refusal }

// A piece this small has fewer than 65,536 stands.
pub type PieceSize = Size where 0 < it <= usual_size

pub const usual_size = 256 * 1024

// Only tests give a text.
pub type Contents = file(Path) | text(Text)
pub data Source { contents: Contents, piece_size: PieceSize = usual_size }

pub trait Row: rows.Columns {
  // Returns the fields, spelled as the quick readers expect.
  cells(self) -> List<Text>
}

// Calls `parse` on each piece, and `join` on their results. Either may return none for a mistake,
// which the csv library or `check` then has to find.
pub fn Source.read<R: Row, P: Copy + Owned, T: Owned>(
  self,
  parse: pure fn(Cells) -> P?,
  join: fn(take List<P>) -> T?,
  check: fn(R) fails Refusal,
) -> T {
  text = match @contents {
    :text(given) => given
    :file(path) => {
      if parse_file<R, P>(path, @piece_size, parse) is some(parts) {
        if join(parts) is some(whole) { return whole }
      }

      // It may have no mistake, so the quick readers get a second try, on a copy that can't change.
      io.read_text(path)
    }
  }

  if parse_pieces<R, P>(text, :in_memory(text), @piece_size, parse) is some(parts) {
    if join(parts) is some(whole) { return whole }
  }

  rows.read<R>(text, check)
  panic("a file is refused only if it has a mistake")
}

// Only tries the quick way, and returns none if anything stands in it.
pub fn skim<R: Row, P: Copy + Owned>(path: Path, parse: pure fn(Cells) -> P?) -> List<P>? {
  parse_file<R, P>(path, usual_size, parse) catch io.Error(_) { none }
}

const header_room = 4096

// Never has the whole file in memory. Returns none for a mistake, but also for a file that's being
// changed, and for one whose header has no line ending in its first `header_room` bytes.
fn parse_file<R: Row, P: Copy + Owned>(
  path: Path,
  piece_size: PieceSize,
  parse: pure fn(Cells) -> P?,
) -> List<P>? {
  before = try io.stat(path)
  if before.kind is not :file { return none }

  file = io.open(path)
  beginning = try file.read_exact(0, min(before.size, header_room))
  headings = try beginning[..try rows.header_size(beginning)].utf8()
  parts = try parse_pieces<R, P>(headings, :on_disk(file, before.size), piece_size, parse)
  if file.stat() == before { parts } else { none }
}

// What pieces are cut from.
type Input = on_disk(read io.File, size: Int) | in_memory([u8])

fn Input.size(self) -> Int {
  match self {
    :on_disk(_, size) => size
    :in_memory(all) => all.size
  }
}

// Returns none if the file has shrunk.
fn Input.read(self, at: Int, size: Size) -> List<u8>? {
  match self {
    :on_disk(file, _) => file.read_exact(at, size)
    :in_memory(all) => copy all[at..at + size]
  }
}

data Unparsed {}

// Cuts what follows the header at line feeds, since each row is one line. `beginning` has at least
// the header.
fn parse_pieces<R: Row, P: Copy + Owned>(
  beginning: Str,
  whole: Input,
  piece_size: PieceSize,
  parse: pure fn(Cells) -> P?,
) -> List<P>? {
  header = Header.read<R>(beginning) catch BadInput(_) { return none }
  count = (whole.size() - header.size).ceil_div(piece_size)
  offsets = List.filled_by(count, index => header.size + index * piece_size)
  cores.map(offsets, at => {
    piece = Piece.read(whole, at, min(piece_size, whole.size() - at)) else fail Unparsed {}
    piece.parse<R, P>(header, parse) else fail Unparsed {}
  }) catch Unparsed(_) {
    return none
  }
}

// Whole lines, which are `bytes[from..to]`. The rest is zeros, with more than `padding` at the end.
data Piece { bytes: List<u8>, from: Size, to: Size }

// Reads the lines that start within `size` bytes from `at`. Returns none if the file has shrunk.
fn Piece.read(whole: Input, at: Int, size: Size) -> Piece? {
  var wanted = size + 256
  loop {
    available = min(wanted, whole.size() - at + 1)
    var bytes = try whole.read(at - 1, available)
    (from, to) = (line_end(bytes, 0), line_end(bytes, size))
    if from > size or to < available - padding or available < wanted {
      bytes[..from].fill(0)
      bytes[to..].fill(0)
      bytes.grow_to(to + padding + 1, 0)
      return Piece { bytes, from, to }
    }

    wanted *= 2
  }
}

fn line_end(text: [u8], from: Size) -> Size {
  min(from + text[from..].find_or_end('\n') + 1, text.size)
}

// Tries the quickest way first. The library then deals with quotes, and last with odd spellings.
fn Piece.parse<R: Row, P: Owned>(take self, header: Header, parse: pure fn(Cells) -> P?) -> P? {
  // The file's last line needn't have an ending, but it can't have half of one.
  if @from < @to and @bytes[@to - 1] != '\n' {
    if @bytes[@to - 1] == '\r' { return none }
    @bytes[@to] = '\n'
    @to += 1
  }

  if Cells.split(@bytes, @from, @to, header.count, header.columns) is some(tidy) {
    if parse(tidy) is some(part) { return part }
  }

  if cells.find_line_break(@bytes[@from..@to]) is not none { return none }

  text = header.text + try @bytes[@from..@to].utf8()
  var unquoted = cells.Collected(header.columns.size)
  unquoted.reserve(text.bytes.count(byte => byte == '\n'), text.size)
  {
    var reader = csv.named_reader(text, ',')
    while reader.next() {
      for column in header.columns { unquoted.add(trimmed(reader.row[column])) }
    }
  } catch csv.ParseError(_) {
    return none
  }

  if unquoted.parse(parse) is some(part) { return part }

  var respelled = cells.Collected(csv.column_names<R>().size)
  rows.read<R>(text, row => for cell in row.cells() { respelled.add(cell) }) catch BadInput(_) {
    return none
  }

  respelled.parse(parse)
}

const blanks = ascii_set(" \t")

inline fn trimmed(cell: [u8]) -> [u8] {
  if not cell.is_empty() and cell[0] > ' ' and cell[cell.size - 1] > ' ' {
    cell
  } else {
    cell.trim_chars(blanks)
  }
}
