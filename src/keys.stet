// Hashes and compares names sixteen bytes at a time, and finds one among a few thousand.
import ./cells { Cell, Column }

const key_size = 16

// A name's first bytes. Any after its end are 0xff, which UTF-8 never has, so a name that's shorter
// than a key shares its key with no other.
data Key { low: u64, high: u64 }

const fillers: List<u8> = List.filled(key_size, u8(0)) + List.filled(key_size, u8(0xff))

inline fn key_of(name: Cell) -> Key {
  bytes = name.bytes[name.start..name.start + key_size]
  unused = key_size - min(name.size, key_size)
  Key {
    low: bytes.load_le64(0) | fillers.load_le64(unused),
    high: bytes.load_le64(8) | fillers.load_le64(unused + 8),
  }
}

pub inline fn are_equal(a: Cell, b: Cell) -> Bool {
  key_of(a) == key_of(b) and (a.size < key_size or a.text() == b.text())
}

// Each has a secret of its own, so that nobody can choose names that crowd a table.
pub type Hasher { secret: Key }

pub fn Hasher.new() -> Hasher {
  bytes = Random.bytes(key_size)
  Hasher { secret: Key { low: bytes.load_le64(0), high: bytes.load_le64(8) } }
}

pub inline fn Hasher.hash_of(self, name: Cell) -> u64 {
  if name.size <= key_size {
    @mix(0, key_of(name))
  } else {
    @hash_of_long(name.bytes, name.start, name.size)
  }
}

pub fn Hasher.hash_of_nothing(self) -> u64 {
  @mix(0, Key { low: u64.max_value(), high: u64.max_value() })
}

fn Hasher.hash_of_long(self, bytes: [u8], start: Int, size: Int) -> u64 {
  var hash: u64 = 0
  for done in 0..size by key_size {
    hash = @mix(hash, key_of(Cell { bytes, start: start + done, size: size - done }))
  }

  hash
}

inline fn Hasher.mix(self, hash: u64, key: Key) -> u64 {
  (a, b) = (key.low ^ hash ^ @secret.low, key.high ^ @secret.high)
  ((a *% b) ^ a.mul_high(b)) *% golden
}

pub simd fn Hasher.hashes_of(self, names: Column) -> List<u64> {
  List.filled_by(names.rows, row => @hash_of(names.get(row)))
}

// A hash table with no collisions. A name's hash picks a multiplier, and each of those was chosen
// so that it sends its own names to free slots. A slot has a name's number.
pub type Lookup {
  names: [Text],
  keys: List<Key>,
  are_short: Bool,  // Every name fits in half a key.
  hasher: Hasher,
  bits: Bits,
  multipliers: List<u64>,
  slots: List<u32>,
}

type Bits = Int where 1 <= it <= 40

const golden = 0x9e37_79b9_7f4a_7c15
const slots_per_bucket_bits = 2

inline fn top_bits(hash: u64, multiplier: u64, bits: Int) -> Size {
  Int((hash *% multiplier) >> (64 - bits))
}

// The names have to differ.
pub fn Lookup.new(names: [Text]) -> Lookup {
  are_short = names.all(name => name.size < key_size / 2)
  hasher = Hasher()
  var keys = List<Key>(), hashes = List<u64>(), padded = List<u8>()
  for name in names {
    padded.clear()
    padded.extend(name)
    padded.grow_by(key_size, 0)
    cell = Cell { bytes: padded, start: 0, size: name.size }
    keys.push(key_of(cell))
    hashes.push(hasher.hash_of(cell))
  }

  bits: Bits = u64(names.size / 2 + 1).bit_width()
  var order = List.filled_by(names.size, number => u32(number))
  order.sort_by_int(number => top_bits(hashes[number], golden, bits))

  var multipliers = List.filled(1 << bits, u64(0)), chosen = List<Size>()
  var slots = List.filled(1 << (bits + slots_per_bucket_bits), u32.max_value())
  for bucket in order.chunks_by(number => top_bits(hashes[number], golden, bits)) {
    // No multiplier can part two names with the same hash. Their bucket is then left out.
    var multiplier: u64 = golden
    for _ in 0..10_000 {
      multiplier = multiplier *% golden
      chosen.clear()
      for number in bucket {
        slot = top_bits(hashes[number], multiplier, bits + slots_per_bucket_bits)
        if slots[slot] == u32.max_value() { chosen.push_unique(slot) }
      }

      if chosen.size < bucket.size { continue }
      for at, number in bucket { slots[chosen[at]] = number }
      multipliers[top_bits(hashes[bucket[0]], golden, bits)] = multiplier
      break
    }
  }

  Lookup { names, keys, are_short, hasher, bits, multipliers, slots }
}

// Returns the number of each name, or none if one isn't there.
pub simd fn Lookup.find_all(self, names: Column) -> List<u32>? {
  if @are_short and @keys.size <= 16 { return @compare_with_each(names) }
  if @are_short { @find_each(names, true) } else { @find_each(names, false) }
}

// With a few short names, vector code can try them all in less time than it takes to hash one.
inline fn Lookup.compare_with_each(self, names: Column) -> List<u32>? {
  heads = names.heads()
  lows = List.filled_by(names.rows, row => {
    size = heads.sizes[row]
    heads.words[row] | if size < 8 { u64.max_value() <<% (8 * Int(size & 7)) } else { 0 }
  })

  var numbers = List.filled(lows.size, u32.max_value())
  for number, key in @keys {
    (low, found) = (key.low, u32(number))
    for row in 0..lows.size {
      numbers[row] = if lows[row] == low { found } else { numbers[row] }
    }
  }

  if numbers.has(u32.max_value()) { none } else { numbers }
}

inline fn Lookup.find_each(self, names: Column, are_short: Bool) -> List<u32>? {
  var numbers = List.filled(names.rows, u32(0))
  for row in 0..names.rows {
    name = names.get(row)
    key = key_of(name)
    hash = if are_short { @hasher.mix(0, key) } else { @hasher.hash_of(name) }
    multiplier = @multipliers[top_bits(hash, golden, @bits)]
    number = @slots[top_bits(hash, multiplier, @bits + slots_per_bucket_bits)]
    is_right = @keys.get(number) is some(known)
      and known.low == key.low
      and (are_short
        or known.high == key.high and (name.size < key_size or @names[number].bytes == name.text()))
    numbers[row] = if is_right { number } else { try @search(names, row) }
  }

  numbers
}

fn Lookup.search(self, names: Column, row: Size) -> u32? {
  u32(try @names.find_where(known => known.bytes == names.get(row).text()))
}
