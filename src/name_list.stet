// The names in one piece of a file, packed end to end.
import ./cells { Cell, padding }
import ./spelling { Letters }

const longest_packed = 255

pub type NameList {
  pub readonly count: Size,
  pub readonly bytes: List<u8>,  // With padding at the end.
  pub readonly sizes: List<u8>,  // A name that's in `long` has the size 0.
  starts: List<u32>,             // Of every eighth name.
  long: Map<Size, List<u8>>,
  // Every name is packed, and is printed as it is, a byte to a column.
  pub readonly is_simple: Bool,
  pub readonly widest: Size,  // In a terminal's columns.
}

// No name may be empty.
pub inline fn NameList.of(count: Size, name_at: fn(Size) -> Cell) -> NameList {
  var sizes = List.filled(count.round_up(8), u8(0)), long = Map<Size, List<u8>>()
  for index in 0..count {
    name = name_at(index)
    if name.size <= longest_packed {
      sizes[index] = u8(name.size)
    } else {
      long[index] = name.bytes[name.start..name.start + name.size + padding]
    }
  }

  var total = 0
  starts = List.filled_by(sizes.size / 8, eighth => {
    u32(replace(edit total, total + sum_of_bytes(sizes.load_le64(8 * eighth))))
  })

  var bytes = List.filled(total + padding, u8(0)), at: Size = 0, is_simple = long.is_empty()
  for index in 0..count {
    name = Cell { ..name_at(index), size: sizes[index] }
    name.copy_to(edit bytes, at)
    is_simple &= spelling.starts_plainly(name)
    at += name.size
  }

  is_simple &= Letters.of(Cell { bytes, start: 0, size: total }) == spelling.simple
  var widest: Size = 0
  if is_simple {
    widest = sizes.max() else 0
  } else {
    for index in 0..count { widest = max(widest, spelling.width(name_at(index))) }
  }

  NameList { count, bytes, sizes, starts, long, is_simple, widest }
}

inline fn sum_of_bytes(word: u64) -> Size {
  pairs = (word & 0x00ff_00ff_00ff_00ff) + ((word >> 8) & 0x00ff_00ff_00ff_00ff)
  Int((pairs *% 0x0001_0001_0001_0001) >> 48)
}

// Returns where a name is in `bytes`.
pub inline fn NameList.start(self, index: Size) -> Size {
  earlier = (u64(1) << (8 * (index % 8))) - 1
  @starts[index / 8] + sum_of_bytes(@sizes.load_le64(index / 8 * 8) & earlier)
}

pub inline fn NameList.get(self, index: Size) -> Cell {
  size = @sizes[index]
  if size == 0 { @get_long(index) } else { Cell { bytes: @bytes, start: @start(index), size } }
}

fn NameList.get_long(self, index: Size) -> Cell {
  bytes = @long.get(index) else panic("only a long name has the size 0")
  Cell { bytes, start: 0, size: bytes.size - padding }
}

pub inline fn NameList.width(self, index: Size) -> Size {
  if @is_simple { @sizes[index] } else { spelling.width(@get(index)) }
}

// `order` has each index once.
pub inline fn NameList.reordered(self, order: [u16]) -> NameList {
  NameList.of(order.size, at => @get(order[at]))
}
