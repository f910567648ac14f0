import random
import ./cells { as_column }
import ./folders { random_names }

fn hashed(hasher: Hasher, pieces: [List<Text>]) -> (Roster, List<Hashes>) {
  lists = pieces.filter_map(piece => as_column(piece, names => NameList.of(names)))
  (
    Roster(lists, hasher),
    pieces.filter_map(
      piece => as_column(piece, names => some(Hashes.of(hasher.hashes_of(names), :row)))
    ),
  )
}

// Returns none if a name is repeated, or a wanted one is unknown.
fn find(hasher: Hasher, pieces: [List<Text>], wanted: [Text]) -> List<Place>? {
  (roster, hashes) = hashed(hasher, pieces)
  if roster.has_repeats(hashes) { return none }
  found = try as_column(wanted, names => roster.index(hashes).find_all(roster, names))
  found.map(stand => roster.place_of(stand))
}

fn hash_text(hasher: Hasher, name: Str) -> u64 {
  hasher.hash_of(Cell { bytes: name.pad_end(99), start: 0, size: name.size })
}

test "every name is found in its place, and a repeat is noticed" (seed: u64) {
  hasher = Hasher()
  var rng = random.new(seed)
  names = random_names(edit rng, 600)
  cut = rng.below(names.size)
  pieces: List<List<Text>> = [names[..cut], [], names[cut..]]
  places = find(hasher, pieces, names) else panic("they're all there")
  expect places.map(place => pieces[place.piece][place.row]) == names
  expect find(hasher, pieces, ["unknown"]) is none
  expect find(hasher, pieces + [[names[rng.below(names.size)]]], []) is none
}

test "names that have the same shard and bucket are told apart" {
  hasher = Hasher()
  var crowd = List<Text>(), number = 0
  while crowd.size < 40 {
    hash = hash_text(hasher, "{number}")
    if hash >> 55 == 0 { crowd.push("{number}") }
    number += 1
  }

  expect find(hasher, [crowd], crowd)
    == List.filled_by(40, row => Place { piece: 0, row: u16(row) })
  expect find(hasher, [crowd, [crowd[39]]], []) is none

  // With no room in a slot for any of the hash, only the names themselves differ.
  (roster, hashes) = hashed(hasher, [crowd])
  index = Index {
    shards: [roster.build_shard(hashes, 0, u32.max_value())],
    number_mask: u32.max_value(),
  }

  expect as_column(crowd, names => index.find_all(roster, names))
    == List.filled_by(40, row => u32(row))
  expect not roster.has_repeats_with(hashes, 0, within_shard(hash_text(hasher, crowd[0])))
}
