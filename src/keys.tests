import random
import ./folders { random_names }

fn find(table: Lookup, name: Str) -> Size? {
  Size((try cells.as_column([name], column => table.find_all(column)))[0])
}

test "a name is found only if all of it matches" (seed: u64) {
  var rng = random.new(seed)
  names = random_names(edit rng, 200)
  table = Lookup(names)
  for name in names {
    for near in [name, "{name}\u{0}", "{name}x", name.first_bytes(15), name.first_bytes(16)] {
      expect find(table, near) == names.find(near)
    }
  }
}

test "names that share a key are told apart" {
  names = List.filled_by(2000, number => "sixteen-letters-{number}")
  table = Lookup(names[..1000])
  for number, name in names {
    expect find(table, name) == if number < 1000 { some(number) } else { none }
  }
}

test "a name that was left out of the slots is still found" {
  names: List<Text> = ["valley", "ridge"]
  var table = Lookup(names)
  table.slots.fill(u32.max_value())
  expect find(table, "ridge") == 1 and find(table, "hill") is none
}
