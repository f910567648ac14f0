// The names in one piece of a file, packed end to end.
import ./cells { Cell, Column, padding }
import ./spelling

const longest_packed = 255

pub type NameList {
  pub readonly count: Size,
  pub readonly bytes: List<u8>,  // With padding at the end.
  pub readonly sizes: List<u8>,  // A name that's in `long` has the size 0.
  starts: List<u32>,             // Of every eighth name.
  long: Map<Size, List<u8>>,
  // Every name is packed, and is printed as it is, a byte to a column.
  pub readonly is_simple: Bool,
  pub readonly widest: Size,  // In a terminal's columns.
}

// Returns none if a name is empty.
pub simd fn NameList.of(names: Column) -> NameList? {
  count = names.rows
  var sizes = List.filled(count.round_up(8), u8(0)), long = Map<Size, List<u8>>()
  for index in 0..count {
    size = names.get(index).size
    sizes[index] = if size <= longest_packed { u8(size) } else { 0 }
  }

  if sizes[..count].has(0) {
    for index in 0..count {
      name = names.get(index)
      if name.size == 0 { return none }
      if sizes[index] == 0 {
        long[index] = name.bytes[name.start..name.start + name.size + padding]
      }
    }
  }

  (starts, total) = every_eighth_start(sizes)
  var bytes = List.filled(total + padding, u8(0))
  starts_plainly = pack(names, sizes[..count], edit bytes)
  is_simple =
    starts_plainly and long.is_empty() and spelling.is_simple(Cell { bytes, start: 0, size: total })
  var widest: Size = 0
  if is_simple {
    widest = sizes.max() else 0
  } else {
    for index in 0..count { widest = max(widest, spelling.width(names.get(index))) }
  }

  NameList { count, bytes, sizes, starts, long, is_simple, widest }
}

// Returns whether they all start plainly.
simd fn pack(names: Column, sizes: [u8], edit bytes: [u8]) -> Bool {
  var at = 0, are_plain = true
  for index, size in sizes {
    name = Cell { ..names.get(index), size }
    name.copy_to(edit bytes, at)
    are_plain &= spelling.starts_plainly(name)
    at += size
  }

  are_plain
}

// Also returns the total.
fn every_eighth_start(sizes: [u8]) -> (List<u32>, Size) {
  var total: Size = 0
  starts = List.filled_by(sizes.size / 8, eighth => {
    u32(replace(edit total, total + sum_of_bytes(sizes.load_le64(8 * eighth))))
  })

  (starts, total)
}

inline fn sum_of_bytes(word: u64) -> Size {
  pairs = (word & 0x00ff_00ff_00ff_00ff) + ((word >> 8) & 0x00ff_00ff_00ff_00ff)
  Int((pairs *% 0x0001_0001_0001_0001) >> 48)
}

// Returns where a name is in `bytes`.
pub inline fn NameList.start(self, index: Size) -> Size {
  earlier = (u64(1) << (8 * (index % 8))) - 1
  @starts[index / 8] + sum_of_bytes(@sizes.load_le64(index / 8 * 8) & earlier)
}

pub inline fn NameList.prefetch_start(self, index: Size) {
  @starts.prefetch(index / 8)
  @sizes.prefetch(index)
}

pub inline fn NameList.get(self, index: Size) -> Cell {
  size = @sizes[index]
  if size == 0 { @get_long(index) } else { Cell { bytes: @bytes, start: @start(index), size } }
}

fn NameList.get_long(self, index: Size) -> Cell {
  bytes = @long.get(index) else panic("only a long name has the size 0")
  Cell { bytes, start: 0, size: bytes.size - padding }
}

pub inline fn NameList.width(self, index: Size) -> Size {
  if @is_simple { @sizes[index] } else { spelling.width(@get(index)) }
}

// `order` has each index once.
pub simd fn NameList.reorder(edit self, order: [u16]) {
  var end: u32 = 0
  old_starts = @sizes.map(size => replace(edit end, end + size))
  (old_bytes, old_sizes) = (copy @bytes, copy @sizes)
  edit bytes = @bytes[..]
  edit sizes = @sizes[..order.size]
  var at = 0
  for index, from in order {
    size = old_sizes[from]
    Cell { bytes: old_bytes, start: old_starts[from], size }.copy_to(edit bytes, at)
    sizes[index] = size
    at += size
  }

  @starts = every_eighth_start(@sizes).0
  if @long.is_empty() { return }

  old_long = replace(edit @long, Map())
  for index, from in order {
    if old_long.get(Size(from)) is some(name) { @long[index] = name }
  }
}
