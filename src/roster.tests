import random
import ./cells { as_column }
import ./folders { random_names }

fn hashed(pieces: [List<Text>]) -> (Roster, List<Hashes>) {
  lists = pieces.filter_map(piece => as_column(piece, names => NameList.of(names)))
  (
    Roster(lists),
    pieces.filter_map(
      piece => as_column(piece, names => some(Hashes.of(keys.hashes_of(names), :row)))
    ),
  )
}

// Returns none if a name is repeated, or a wanted one is unknown.
fn find(pieces: [List<Text>], wanted: [Text]) -> List<Place>? {
  (roster, hashes) = hashed(pieces)
  if roster.has_repeats(hashes) { return none }
  found = try as_column(wanted, names => roster.index(hashes).find_all(roster, names))
  found.map(stand => roster.place_of(stand))
}

fn hash_text(name: Str) -> u64 {
  hash_of(Cell { bytes: name.pad_end(99), start: 0, size: name.size })
}

test "every name is found in its place, and a repeat is noticed" (seed: u64) {
  var rng = random.new(seed)
  names = random_names(edit rng, 600)
  cut = rng.below(names.size)
  pieces: List<List<Text>> = [names[..cut], [], names[cut..]]
  places = find(pieces, names) else panic("they're all there")
  expect places.map(place => pieces[place.piece][place.row]) == names
  expect find(pieces, ["unknown"]) is none
  expect find(pieces + [[names[rng.below(names.size)]]], []) is none
}

test "names that have the same shard and bucket are told apart" {
  var crowd = List<Text>(), number = 0
  while crowd.size < 40 {
    hash = hash_text("{number}")
    if hash >> 55 == 0 { crowd.push("{number}") }
    number += 1
  }

  expect find([crowd], crowd) == List.filled_by(40, row => Place { piece: 0, row: u16(row) })
  expect find([crowd, [crowd[39]]], []) is none

  // With no room in a slot for any of the hash, only the names themselves differ.
  (roster, hashes) = hashed([crowd])
  index = Index {
    shards: [roster.build_shard(hashes, 0, u32.max_value())],
    number_mask: u32.max_value(),
  }

  expect as_column(crowd, names => index.find_all(roster, names))
    == List.filled_by(40, row => u32(row))
  expect not roster.has_repeats_with(hashes, 0, within_shard(hash_text(crowd[0])))
}
