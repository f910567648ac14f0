// The stands' names, and the hash tables that show that none is repeated, and that find one.
//
// A table is cut into shards by the top bits of a hash, so that a core builds each in its cache.
import masks
import parallel
import ./cells { Cell, Column }
import ./grouping
import ./keys { Hasher }
import ./name_list { NameList }

const shard_bits = 6
const shard_count = 1 << shard_bits
const names_per_bucket = 8
const slots_per_vector = 16
const stands_per_hint = 16

// What's fetched ahead for this many names still fits the nearest cache.
pub const batch_size = 256

// Stands are numbered in the order of their file, which was read in pieces.
pub type Roster {
  pub readonly pieces: List<NameList>,
  // The number of each piece's first stand, and then how many there are in all.
  firsts: List<Size>,
  hints: List<u32>,  // The piece of every 16th stand.
  hasher: Hasher,    // The one that made any `Hashes` that it's given.
}

pub data Place { piece: u32, row: u16 }

pub fn Roster.new(take pieces: List<NameList>, hasher: Hasher) -> Roster {
  var firsts: List<Size> = [0], hints = List<u32>()
  for number, piece in pieces {
    firsts.push(firsts[number] + piece.count)
    hints.grow_to(firsts[number + 1].ceil_div(stands_per_hint), u32(number))
  }

  Roster { pieces, firsts, hints, hasher }
}

pub fn Roster.into_pieces(take self) -> List<NameList> { take @pieces }

// It starts to fetch the names too, so ask for about `batch_size` at a time.
pub simd fn Roster.names(self, stands: [u32]) -> List<Cell> {
  from self

  places = stands.map(stand => {
    place = @place_of(stand)
    @pieces[place.piece].prefetch_start(place.row)
    place
  })

  places.map(place => {
    name = @pieces[place.piece].get(place.row)
    name.bytes.prefetch(name.start)
    name.bytes.prefetch(name.start + 31)
    name
  })
}

pub inline fn Roster.place_of(self, stand: u32) -> Place {
  var piece = @hints[stand / stands_per_hint]
  while @firsts[piece + 1] <= stand { piece += 1 }
  Place { piece, row: u16(stand - @firsts[piece]) }
}

inline fn shard_of(hash: u64) -> u16 { u16(hash >> (64 - shard_bits)) }
inline fn within_shard(hash: u64) -> u32 { u32.wrap(hash >> (32 - shard_bits)) }

// The hashes of a piece's names, in order of shard. Each may have a `Detail` too.
pub type Hashes { hashes: List<u32>, details: List<u16>, starts: List<u32> }

pub type Detail =
  | nothing
  | row        // For `index`.
  | more_hash  // For `may_have_repeats`.

pub simd fn Hashes.of(by_row: [u64], detail: Detail) -> Hashes {
  (rows, starts) = grouping.order(by_row.map(hash => shard_of(hash)), shard_count)
  hashes = rows.map(row => within_shard(by_row[row]))
  details: List<u16> = match detail {
    :nothing => []
    :row => rows
    :more_hash => rows.map(row => u16.wrap(by_row[row] >> (16 - shard_bits)))
  }

  Hashes { hashes, details, starts }
}

// Returns a piece's part of a shard, and starts to fetch that of a later piece.
inline fn part_of(pieces: [Hashes], piece: Size, shard: Size) -> [u32] {
  if pieces.get(piece + 4) is some(later) {
    for at in later.starts[shard]..later.starts[shard + 1] + 15 by 16 { later.hashes.prefetch(at) }
  }

  pieces[piece].hashes[pieces[piece].starts[shard]..pieces[piece].starts[shard + 1]]
}

fn shard_size(pieces: [Hashes], shard: Size) -> Size {
  pieces.sum(piece => Int(piece.starts[shard + 1] - piece.starts[shard]))
}

pub fn Roster.has_repeats(self, hashes: [Hashes]) -> Bool {
  parallel
    .filled_by(shard_count, shard => {
      repeated_hashes(hashes, shard).any(hash => @has_repeats_with(hashes, shard, hash))
    })
    .has(true)
}

// This needs no names. With two million, it's true by chance for about one file in 10,000.
pub fn may_have_repeats(hashes: [Hashes]) -> Bool {
  parallel
    .filled_by(shard_count, shard => repeated_hashes(hashes, shard).any(hash => {
      var details = List<u16>()
      for number, piece in hashes {
        for at, other in part_of(hashes, number, shard) {
          if other == hash { details.push(piece.details[piece.starts[shard] + at]) }
        }
      }

      Set.of(details).size < details.size
    }))
    .has(true)
}

// It also returns any hash that's 0, which it can't tell from a free slot.
simd fn repeated_hashes(pieces: [Hashes], shard: Size) -> List<u32> {
  var slots = List.filled(4 * shard_size(pieces, shard) + 1, u32(0)), repeated = List<u32>()
  for piece in 0..pieces.size {
    for hash in part_of(pieces, piece, shard) {
      var at = Int((u64(hash) << 32).mul_high(u64(slots.size)))
      while slots[at] != 0 and slots[at] != hash {
        at = if at + 1 < slots.size { at + 1 } else { 0 }
      }

      if replace(edit slots[at], hash) == hash { repeated.push(hash) }
    }
  }

  repeated
}

// Among millions of names, only a few share a hash by chance.
fn Roster.has_repeats_with(self, hashes: [Hashes], shard: Size, hash: u32) -> Bool {
  var seen = Set<List<u8>>()
  for piece, names in @pieces {
    if not part_of(hashes, piece, shard).has(hash) { continue }
    for row in 0..names.count {
      name = names.get(row)
      if within_shard(@hasher.hash_of(name)) != hash { continue }
      if seen.has(name.text()) { return true }
      seen.add(name.text())
    }
  }

  false
}

// A slot has a stand's number, and as much of its hash as fits above that. The slots are in order
// of bucket, with no gaps, and `starts` says where each bucket is.
data Shard { slots: List<u32>, starts: List<u32> }

pub type Index { shards: List<Shard>, number_mask: u32 }

pub fn Roster.index(self, hashes: [Hashes]) -> Index {
  number_mask = u32((1 << u64(@firsts[@pieces.size]).bit_width()) - 1)
  Index {
    shards: parallel.filled_by(shard_count, shard => @build_shard(hashes, shard, number_mask)),
    number_mask,
  }
}

// A slot keeps the top of a hash, so this goes by the bottom.
inline fn bucket_of(hash: u32, buckets: u32) -> Size {
  Int((u64(hash.swap_bytes()) * buckets) >> 32)
}

simd fn Roster.build_shard(self, pieces: [Hashes], shard: Size, number_mask: u32) -> Shard {
  size = shard_size(pieces, shard)
  buckets = u32(size / names_per_bucket + 1)
  var starts = List.filled(buckets + 1, u32(0)), total: u32 = 0
  edit next = starts[1..]
  for piece in 0..pieces.size {
    for hash in part_of(pieces, piece, shard) { next[bucket_of(hash, buckets)] += 1 }
  }

  for edit start in next { total += replace(edit start, total) }

  var slots = List.filled(size + slots_per_vector, u32(0))
  for number, piece in pieces {
    (from, to, first) = (piece.starts[shard], piece.starts[shard + 1], u32(@firsts[number]))
    rows = piece.details[from..to]
    for at, hash in piece.hashes[from..to] {
      edit position = next[bucket_of(hash, buckets)]
      slots[replace(edit position, position + 1)] = (hash & ~number_mask) | (first + rows[at])
    }
  }

  Shard { slots, starts }
}

// Returns the first stand in `slots[from..to]` that may have this hash, and passes the test.
inline fn search(
  slots: [u32],
  from: Size,
  to: Size,
  hash: u32,
  number_mask: u32,
  test: fn(u32) -> Bool,
) -> u32? {
  var at = from
  loop {
    vector = slots[at..at + slots_per_vector]
    var alike = u64(masks.bitmask_x16(k => (vector[k] & ~number_mask) == (hash & ~number_mask)))
    alike &= (u64(1) << min(to - at, slots_per_vector)) - 1
    while alike != 0 {
      stand = vector[masks.first_set_bit(alike)] & number_mask
      if test(stand) { return stand }
      alike = masks.clear_first_set_bit(alike)
    }

    at += slots_per_vector
    if at >= to { return none }
  }
}

// Returns the number of each stand, or none if one isn't there. Each step is a loop of its own, so
// that many names wait for memory at once.
pub simd fn Index.find_all(self, roster: Roster, names: Column) -> List<u32>? {
  var found = List<u32>()
  found.reserve_exact(names.rows)
  for hashes in roster.hasher.hashes_of(names).chunks(batch_size) {
    for hash in hashes { @shards[shard_of(hash)].starts.prefetch(@bucket(hash)) }
    buckets = hashes.map(hash => {
      shard = @shards[shard_of(hash)]
      (from, to) = (shard.starts[@bucket(hash)], shard.starts[@bucket(hash) + 1])
      shard.slots.prefetch(from)
      shard.slots.prefetch(Int(from) + slots_per_vector - 1)
      (from, to)
    })

    first = found.size
    for at, hash in hashes { found.push(try @find(hash, buckets[at], _ => true)) }
    for at, likely in roster.names(found[first..]) {
      name = names.get(first + at)
      if keys.are_equal(likely, name) { continue }
      found[first + at] =
        try @find(hashes[at], buckets[at], other => roster.names([other])[0].text() == name.text())
    }
  }

  found
}

inline fn Index.bucket(self, hash: u64) -> Size {
  bucket_of(within_shard(hash), u32(@shards[shard_of(hash)].starts.size - 1))
}

inline fn Index.find(self, hash: u64, bucket: (u32, u32), test: fn(u32) -> Bool) -> u32? {
  search(@shards[shard_of(hash)].slots, bucket.0, bucket.1, within_shard(hash), @number_mask, test)
}
