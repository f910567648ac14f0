import random
import ./folders { random_names }

fn padded(names: [Text]) -> List<Text> { names.map(name => name + "x".repeat(cells.padding)) }

fn cell_of(text: Str) -> Cell {
  Cell { bytes: text, start: 0, size: text.size - cells.padding }
}

// Returns none if a name is repeated, or a wanted one is unknown.
fn find(pieces: [List<Text>], wanted: [Text]) -> List<Place>? {
  texts = pieces.map(piece => padded(piece))
  roster = Roster(texts.map(piece => NameList.of(piece.size, row => cell_of(piece[row]))))
  hashes = texts.map(piece => Hashes.of(piece.size, row => cell_of(piece[row])))
  sought = padded(wanted)
  (try roster.index(hashes, true)).find_all(roster, sought.size, at => cell_of(sought[at]))
}

test "every name is found in its place, and a repeat is noticed" (seed: u64) {
  var rng = random.new(seed)
  names = random_names(edit rng, 600)
  cut = rng.below(names.size)
  pieces: List<List<Text>> = [names[..cut], [], names[cut..]]
  places = find(pieces, names) else panic("they're all there")
  expect places.map(place => pieces[place.piece][place.row]) == names
  expect find(pieces, ["unknown"]) is none
  expect find(pieces + [[names[rng.below(names.size)]]], []) is none
}

test "names that have the same shard and bucket are told apart" {
  var crowd = List<Text>(), number = 0
  while crowd.size < 40 {
    hash = hash_of(cell_of(padded(["{number}"])[0]))
    if hash >> 55 == 0 { crowd.push("{number}") }
    number += 1
  }

  expect find([crowd], crowd) == List.filled_by(40, row => Place { piece: 0, row: u16(row) })
  expect find([crowd, [crowd[39]]], []) is none

  // With no room in a slot for any of the hash, only the names themselves differ.
  texts = padded(crowd)
  roster = Roster([NameList.of(40, row => cell_of(texts[row]))])
  shard = roster.build_shard([Hashes.of(40, row => cell_of(texts[row]))], 0, u32.max_value())
  index = Index { shards: [shard], number_mask: u32.max_value() }
  expect index.find_all(roster, 40, row => cell_of(texts[row])) == find([crowd], crowd)
}
