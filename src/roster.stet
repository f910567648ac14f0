// The names of all the stands, and the hash table that finds one and shows that none is repeated.
//
// The table is cut into shards by the top bits of a hash, so that a core builds each in its cache.
import masks
import parallel
import ./cells { Cell }
import ./grouping
import ./keys { hash_of }
import ./name_list { NameList }

const shard_bits = 6
const shard_count = 1 << shard_bits
const names_per_bucket = 8
const slots_per_vector = 16
const stands_per_hint = 256

// Stands are numbered in the order of their file, which was read in pieces.
pub type Roster {
  pub readonly pieces: List<NameList>,
  // The number of each piece's first stand, and then how many there are in all.
  firsts: List<Size>,
  hints: List<u32>,  // The piece of every 256th stand.
}

pub data Place { piece: u32, row: u16 }

pub fn Roster.new(take pieces: List<NameList>) -> Roster {
  var firsts: List<Size> = [0], hints = List<u32>()
  for number, piece in pieces {
    firsts.push(firsts[number] + piece.count)
    hints.grow_to(firsts[number + 1].ceil_div(stands_per_hint), u32(number))
  }

  Roster { pieces, firsts, hints }
}

pub inline fn Roster.name(self, place: Place) -> Cell { @pieces[place.piece].get(place.row) }

pub inline fn Roster.prefetch(self, places: [Place]) {
  for place in places {
    @pieces[place.piece].bytes.prefetch(@pieces[place.piece].start(place.row))
  }
}

pub fn Roster.into_pieces(take self) -> List<NameList> { take @pieces }

pub inline fn Roster.number_of(self, place: Place) -> u32 { u32(@firsts[place.piece] + place.row) }

pub inline fn Roster.place_of(self, stand: u32) -> Place {
  var piece = @hints[stand / stands_per_hint]
  while @firsts[piece + 1] <= stand { piece += 1 }
  Place { piece, row: u16(stand - @firsts[piece]) }
}

inline fn shard_of(hash: u64) -> u16 { u16(hash >> (64 - shard_bits)) }
inline fn within_shard(hash: u64) -> u32 { u32.wrap(hash >> (32 - shard_bits)) }

// The hashes of a piece's names, and their rows, in order of shard.
pub type Hashes { hashes: List<u32>, rows: List<u16>, starts: List<u32> }

pub inline fn Hashes.of(count: Size, name_at: fn(Size) -> Cell) -> Hashes {
  var by_row = List.filled(count, u32(0)), shards = List.filled(count, u16(0))
  for row in 0..count {
    hash = hash_of(name_at(row))
    (by_row[row], shards[row]) = (within_shard(hash), shard_of(hash))
  }

  var hashes = List.filled(count, u32(0)), rows = List.filled(count, u16(0))
  starts = grouping.arrange(shards, shard_count, (row, at) => {
    (hashes[at], rows[at]) = (by_row[row], u16(row))
  })

  Hashes { hashes, rows, starts }
}

// A slot has a stand's number, and as much of its hash as fits above that. The slots are in order
// of bucket, with no gaps, and `starts` says where each bucket is.
data Shard { slots: List<u32>, starts: List<u32> }

pub type Index { shards: List<Shard>, number_mask: u32 }

data Repeated {}

// Returns none if a name is repeated. Unless `is_kept`, that's all it's for, and it finds no name.
pub fn Roster.index(self, hashes: [Hashes], is_kept: Bool) -> Index? {
  number_mask = u32((1 << u64(@firsts[@pieces.size]).bit_width()) - 1)
  shards = parallel.filled_by(shard_count, number => {
    shard = @build_shard(hashes, number, number_mask)
    if is_kept { shard } else { @build_shard([], number, number_mask) }
  }) catch Repeated(_) {
    return none
  }

  Index { shards, number_mask }
}

// A slot keeps the top of a hash, so this goes by the bottom.
inline fn bucket_of(hash: u32, buckets: u32) -> Size {
  Int((u64(hash.swap_bytes()) * buckets) >> 32)
}

simd fn Roster.build_shard(self, pieces: [Hashes], shard: Size, number_mask: u32) -> Shard {
  size = pieces.sum(piece => piece.starts[shard + 1] - piece.starts[shard])
  buckets = u32(size / names_per_bucket + 1)
  var starts = List.filled(buckets + 1, u32(0))
  for piece in pieces {
    for hash in piece.hashes[piece.starts[shard]..piece.starts[shard + 1]] {
      starts[bucket_of(hash, buckets)] += 1
    }
  }

  var total: u32 = 0
  for edit start in starts { total += replace(edit start, total) }

  var slots = List.filled(size + slots_per_vector, u32(0)), ends = copy starts
  for number, piece in pieces {
    for at in piece.starts[shard]..piece.starts[shard + 1] {
      (hash, row) = (piece.hashes[at], piece.rows[at])
      bucket = bucket_of(hash, buckets)
      twin = search(slots, starts[bucket], ends[bucket], hash, number_mask, other => {
        @name(@place_of(other)).text() == @pieces[number].get(row).text()
      })

      if twin is not none { fail Repeated {} }
      slots[ends[bucket]] = (hash & ~number_mask) | u32(@firsts[number] + row)
      ends[bucket] += 1
    }
  }

  Shard { slots, starts }
}

// Returns the first stand in `slots[from..to]` that may have this hash, and passes the test.
inline fn search(
  slots: [u32],
  from: Size,
  to: Size,
  hash: u32,
  number_mask: u32,
  test: fn(u32) -> Bool,
) -> u32? {
  var at = from
  loop {
    vector = slots[at..at + slots_per_vector]
    var alike = u64(masks.bitmask_x16(k => (vector[k] & ~number_mask) == (hash & ~number_mask)))
    alike &= (u64(1) << min(to - at, slots_per_vector)) - 1
    while alike != 0 {
      stand = vector[masks.first_set_bit(alike)] & number_mask
      if test(stand) { return stand }
      alike = masks.clear_first_set_bit(alike)
    }

    at += slots_per_vector
    if at >= to { return none }
  }
}

// Returns the place of each name, or none if one isn't there. Each step is a loop of its own, so
// that many names wait for memory at once.
pub inline fn Index.find_all(
  self,
  roster: Roster,
  count: Size,
  name_at: fn(Size) -> Cell,
) -> List<Place>? {
  hashes = List.filled_by(count, at => hash_of(name_at(at)))
  buckets = hashes.map(hash => {
    shard = @shards[shard_of(hash)]
    bucket = bucket_of(within_shard(hash), u32(shard.starts.size - 1))
    shard.slots.prefetch(shard.starts[bucket])
    (shard.starts[bucket], shard.starts[bucket + 1])
  })

  var places = List.filled(count, Place { piece: 0, row: 0 })
  for at, hash in hashes {
    places[at] = roster.place_of(try @find(hash, buckets[at], _ => true))
  }

  roster.prefetch(places)

  for at, hash in hashes {
    name = name_at(at)
    if keys.are_equal(roster.name(places[at]), name) { continue }
    stand = try @find(
      hash,
      buckets[at],
      other => roster.name(roster.place_of(other)).text() == name.text(),
    )
    places[at] = roster.place_of(stand)
  }

  places
}

inline fn Index.find(self, hash: u64, bucket: (u32, u32), test: fn(u32) -> Bool) -> u32? {
  search(@shards[shard_of(hash)].slots, bucket.0, bucket.1, within_shard(hash), @number_mask, test)
}
