// The names that a page's rows start with, as they're printed.
import ./cells { Cell, padding }
import ./name_list { NameList }
import ./spelling { Letters }

// In a table, the names are padded to `width`.
pub type Style = table(width: Size) | csv

pub type Labels {
  style: Style,
  bytes: List<u8> = [],
  ends: List<Size>,
  quotes_rest: List<Bool>,  // Whether the other cells of that row are quoted.
  count: Size = 0,
}

pub data Label { text: Cell, quotes_rest: Bool }

// Makes room for `count` names.
pub fn Labels.new(style: Style, count: Size) -> Labels {
  Labels { style, ends: List<Size>.filled(count + 1, 0), quotes_rest: List.filled(count, false) }
}

pub inline fn Labels.get(self, index: Size) -> Label {
  start = @ends[index]
  Label {
    text: Cell { bytes: @bytes, start, size: @ends[index + 1] - start },
    quotes_rest: @quotes_rest[index],
  }
}

pub fn Labels.mean_size(self) -> Size { @ends[@count].ceil_div(max(@count, 1)) }

const spaces = [u8(' '); 32]

pub simd fn Labels.add(edit self, names: NameList, from: Size, to: Size) {
  if from == to or not names.is_simple or @width() > spaces.size {
    for index in from..to { @add_any(names.get(index)) }
    return
  }

  var start = names.start(from)
  sizes = names.sizes[from..to]
  @add_simple(sizes.size, names.widest, index => {
    Cell {
      bytes: names.bytes,
      start: replace(edit start, start + sizes[index]),
      size: sizes[index],
    }
  })
}

pub simd fn Labels.add_each(edit self, names: [Cell], are_simple: Bool) {
  if are_simple and @width() <= spaces.size {
    @add_simple(names.size, names.max_by(name => name.size)?.size else 0, index => names[index])
  } else {
    for name in names { @add_any(name) }
  }
}

inline fn Labels.width(self) -> Size {
  if @style is :table(known) { known } else { 0 }
}

inline fn Labels.add_simple(edit self, count: Size, longest: Size, name_at: fn(Size) -> Cell) {
  width = @width()
  var at = Int(@ends[@count])
  @make_room(count * max(width, longest))
  edit bytes = @bytes[..]
  edit ends = @ends[@count + 1..][..count]
  for index in 0..count {
    name = name_at(index)
    name.copy_to(edit bytes, at)
    bytes[at + name.size..at + name.size + spaces.size].copy_from(spaces)
    at += max(width, name.size)
    ends[index] = at
  }

  @count += count
}

inline fn Labels.make_room(edit self, size: Size) {
  needed = @ends[@count] + size + padding
  if needed > @bytes.size { @bytes.grow_to(max(needed, 2 * @bytes.size), 0) }
}

simd fn Labels.add_any(edit self, name: Cell) {
  letters = Letters.of(name)
  match @style {
    :table(width) if letters.is_exotic => {
      (shown, used) = spelling.for_terminal(name)
      @push(shown, after: width - used)
    }
    :table(width) => @push(name.text(), after: width - (name.size - letters.extra_bytes))
    :csv if letters.is_exotic or letters.has_signs => {
      (shown, is_formula) = spelling.for_csv(name)
      @quotes_rest[@count] = is_formula
      @push(shown)
    }
    :csv => {
      quotes = Int(letters.has_commas or not spelling.starts_plainly(name))
      @push(name.text(), quotes, quotes, '"')
    }
  }
}

inline fn Labels.push(edit self, text: [u8], before: Size = 0, after: Size = 0, filler: u8 = ' ') {
  (start, size) = (@ends[@count], before + text.size + after)
  @make_room(size)
  @bytes[start..start + size].fill(filler)
  @bytes[start + before..][..text.size].copy_from(text)
  @count += 1
  @ends[@count] = start + size
}
