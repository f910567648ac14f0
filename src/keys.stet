// Hashes and compares names sixteen bytes at a time, and finds one among a few thousand.
import hint
import ./cells { Cell, Column, padding }

const key_size = 16

// A name's first bytes. Any after its end are 0xff, which UTF-8 never has, so a name that's shorter
// than a key shares its key with no other.
data Key { low: u64, high: u64 }

const fillers: List<u8> = List.filled(key_size, u8(0)) + List.filled(key_size, u8(0xff))

inline fn key_of(name: Cell) -> Key {
  bytes = name.bytes[name.start..name.start + key_size]
  unused = key_size - min(name.size, key_size)
  Key {
    low: bytes.load_le64(0) | fillers.load_le64(unused),
    high: bytes.load_le64(8) | fillers.load_le64(unused + 8),
  }
}

pub inline fn are_equal(a: Cell, b: Cell) -> Bool {
  key_of(a) == key_of(b) and (a.size < key_size or a.text() == b.text())
}

pub inline fn hash_of(name: Cell) -> u64 {
  if name.size <= key_size {
    mix(0, key_of(name))
  } else {
    hash_of_long(name.bytes, name.start, name.size)
  }
}

fn hash_of_long(bytes: [u8], start: Int, size: Int) -> u64 {
  hint.no_inline()
  var hash: u64 = 0
  for done in 0..size by key_size {
    hash = mix(hash, key_of(Cell { bytes, start: start + done, size: size - done }))
  }

  hash
}

inline fn mix(hash: u64, key: Key) -> u64 {
  (a, b) = (key.low ^ hash ^ 0xa076_1d64_78bd_642f, key.high ^ 0xe703_7ed1_a0b4_28db)
  ((a *% b) ^ a.mul_high(b)) *% 0x9e37_79b9_7f4a_7c15
}

pub simd fn hashes_of(names: Column) -> List<u64> {
  List.filled_by(names.rows, row => hash_of(names.get(row)))
}

// A hash table of names. A slot has a name's number plus one, or 0 if it's free.
pub type Lookup { slots: List<u32>, keys: List<Key>, names: [Text] }

// The names have to differ.
pub fn Lookup.new(names: [Text]) -> Lookup {
  // While it fits the cache, the table is kept so empty that the first slot is nearly always right.
  size = max(2 * names.size, min(16 * names.size + 1024, 1 << 15))
  var slots = List.filled(size, u32(0)), keys = List<Key>(), padded = List<u8>()
  for name in names {
    padded.clear()
    padded.extend(name)
    padded.grow_by(padding, 0)
    cell = Cell { bytes: padded, start: 0, size: name.size }
    keys.push(key_of(cell))

    var at = Int(hash_of(cell).mul_high(u64(size)))
    while slots[at] != 0 { at = (at + 1) % size }
    slots[at] = u32(keys.size)
  }

  Lookup { slots, keys, names }
}

// Returns the number of each name, or none if one isn't there.
pub simd fn Lookup.find_all(self, names: Column) -> List<u32>? {
  var numbers = List.filled(names.rows, u32(0))
  (slots, keys) = (@slots[..], @keys[..])
  for row in 0..names.rows {
    name = names.get(row)
    key = key_of(name)
    first = Int(slots[Int(mix(0, key).mul_high(u64(slots.size)))]) - 1
    numbers[row] = if name.size < key_size and keys.get(first) == key {
      u32(first)
    } else {
      try @find(names, row)
    }
  }

  numbers
}

fn Lookup.find(self, names: Column, row: Size) -> u32? {
  hint.no_inline()
  name = names.get(row)
  key = key_of(name)
  var at = Int(hash_of(name).mul_high(u64(@slots.size)))
  while @slots[at] != 0 {
    number = @slots[at] - 1
    if @keys[number] == key and (name.size < key_size or @names[number].bytes == name.text()) {
      return number
    }

    at = if at + 1 < @slots.size { at + 1 } else { 0 }
  }

  none
}
