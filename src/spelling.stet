// How a name is printed. Most are printed as they are, which vector code can tell. The libraries
// deal with any that might upset a terminal or a spreadsheet.
import csv
import masks
import unicode
import ./cells { Cell }

pub data Letters {
  is_exotic: Bool,    // It has a control character, or one beyond Latin, Greek and Cyrillic.
  extra_bytes: Size,  // Otherwise, it's this much narrower than its size.
  has_signs: Bool,    // It has a quote, or something that a spreadsheet might take for a formula.
  has_commas: Bool,
}

pub inline fn Letters.of(text: Cell) -> Letters {
  var exotic: u64 = 0, signs: u64 = 0, commas: u64 = 0, last_letter: u64 = 0, extra_bytes: Size = 0
  for done in 0..text.size by 64 {
    bytes = text.bytes[text.start + done..][..64]
    used = u64.max_value() >> max(64 - (text.size - done), 0)
    printable = masks.bitmask_x64(k => (bytes[k] >= ' ') & (bytes[k] <= '~'))
    latin = masks.bitmask_x64(k => (bytes[k] >= 0xc3) & (bytes[k] <= 0xcb))
    eastern = masks.bitmask_x64(k => (bytes[k] >= 0xce) & (bytes[k] <= 0xd1))
    extra = masks.bitmask_x64(k => (bytes[k] & 0xc0) == 0x80)
    exotic |= ~(printable | latin | eastern | extra) & used
    extra_bytes += (extra & used).count_ones()
    commas |= masks.bitmask_x64(k => bytes[k] == ',') & used

    // A plus or a minus is harmless right after a letter or a digit.
    letters = extra
      | masks.bitmask_x64(k => ((bytes[k] | 0x20) >= 'a') & ((bytes[k] | 0x20) <= 'z'))
      | masks.bitmask_x64(k => (bytes[k] >= '0') & (bytes[k] <= '9'))
    loose = masks.bitmask_x64(k => (bytes[k] == '+') | (bytes[k] == '-'))
      & ~((letters <<% 1) | last_letter)
    quotes = masks.bitmask_x64(k => (bytes[k] == '"') | (bytes[k] == '\''))
    others = masks.bitmask_x64(k => (bytes[k] == ';') | (bytes[k] == '=') | (bytes[k] == '@'))
    signs |= (loose | quotes | others) & used
    last_letter = letters >> 63
  }

  Letters { is_exotic: exotic != 0, extra_bytes, has_signs: signs != 0, has_commas: commas != 0 }
}

pub simd fn is_simple(text: Cell) -> Bool {
  Letters.of(text)
    == Letters { is_exotic: false, extra_bytes: 0, has_signs: false, has_commas: false }
}

const may_come_first: List<Bool> =
  List.filled_by(256, byte => u8(byte).is_letter() or u8(byte).is_digit() or byte >= 0x80)

// A spreadsheet takes a file that starts with ID for another format. The byte after a name may
// be the next one's first.
pub inline fn starts_plainly(name: Cell) -> Bool {
  pair = name.bytes.load_le16(name.start)
  may_come_first[pair & 0xff] & ((name.size < 2) | (pair != u16('I') + (u16('D') << 8)))
}

pub simd fn width(name: Cell) -> Size {
  letters = Letters.of(name)
  if letters.is_exotic { for_terminal(name).1 } else { name.size - letters.extra_bytes }
}

// Returns what a table shows for any name, and how wide that is.
pub fn for_terminal(name: Cell) -> (Text, Size) {
  lines = unicode.format_table([[name.text().utf8_lossy(), "|"], ["", "|"]], [])
  (shown, some(blank)) = lines.cut('\n') else panic("there are two lines")
  (shown.trim_suffix("  |"), blank.trim_suffix("  |\n").size)
}

// Returns any name as a row's first cell, and whether it looks like a formula. It does if it gets
// an added ', or begins with a sign.
pub fn for_csv(name: Cell) -> (Text, Bool) {
  text = name.text().utf8_lossy()
  var writer = csv.Writer.for_people(',', line_ending: :lf)
  writer.write_cell(text)
  row = writer.take_text()
  (row.trim_suffix("\n"), row.count("'") > text.count("'") or text[0] is '+' | '-')
}
