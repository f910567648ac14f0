import random
import ./samples { round_thresholds, source }
import ./units { Site }

const header = "stand,station,elevation,exposure\n"

data Unpacked { names: List<Text>, sites: List<Site> }

fn stands_of(text: Str) -> Unpacked {
  stations = read_stations(source("station,elevation\nvalley,500\nridge,1200\n"))
  stands = read_stands(source(text), stations, round_thresholds().terrain, :listing)
  coding = Coding(round_thresholds().terrain)
  var unpacked = Unpacked { names: [], sites: [] }
  for piece, names in stands.roster.pieces {
    for row in 0..names.count {
      unpacked.names.push(names.get(row).text().utf8_lossy())
      unpacked.sites.push(coding.site(stands.sites[piece].get(row)))
    }
  }

  unpacked
}

fn refusal(text: Str) -> Text {
  _ = stands_of(text) catch e { return "{e}" }
  "accepted"
}

test "a stand is cooler above its station, and warmer below it" {
  stands = stands_of("{header}a,valley,700,north\nb, ridge ,1000,south\n")
  expect stands.names == ["a", "b"]
  expect stands.sites
    == [Site { station: 0, air: -1.3, sun: 0 }, Site { station: 1, air: 1.3, sun: 3 }]
}

test "the shift is rounded to the nearest tenth" {
  expect air_shift(0.65, 0, 7) == 0 and air_shift(0.65, 0, 8) == -1
  expect air_shift(0.65, 100, 0) == 7 and air_shift(0.65, 0, 100) == -6
  expect air_shift(2, -500, 9000) == -1900 and air_shift(-2, -500, 9000) == 1900
}

test "columns may come in any order, among others" {
  stands = stands_of("owner,exposure,elevation,station,stand\r\nx,south,500,valley,\"a,1\"\r\n")
  expect stands.names == ["a,1"] and stands.sites == [Site { station: 0, air: 0, sun: 3 }]
}

test "a wrong row is refused, with its line" {
  expect refusal("{header}a,valley,1,north\na,ridge,1,north") == "line 3: stand a is listed twice"
  expect refusal("{header}a,hill,700,north") == "line 2: there's no station named hill"
  expect refusal("{header}a,ridge,1,up") == "line 2: the thresholds have no exposure named up"
  expect refusal("{header}a,ridge,9001,north").contains("line 2")
  expect refusal("{header},ridge,900,north").contains("line 2")
  expect refusal("{header}a,ridge,900").contains("line 2")
  expect refusal("stand,station,elevation\n") == "there's no column named exposure"
  expect refusal("") == "there's no column named stand"
}

test "a sieve keeps the stands that are wanted, and the others are still checked" {
  stations = read_stations(source("station,elevation\nv,500\n"))
  hasher = Hasher()
  prints = cells.as_column(List.filled(999, "b"), names => sieve.Prints.of(names, hasher))
    else panic("it's a name")
  purpose: Purpose = :lookup(Sieve([prints], hasher))
  (text, terrain) = ("{header}a,v,1,north\nb,v,2,north\nc,v,3,north\n", round_thresholds().terrain)
  kept = read_stands(source(text), stations, terrain, purpose).roster
  expect kept.pieces.sum(names => names.count) == 1 and kept.names([0])[0].text() == "b"

  for row in [
    "a,v,4,north", "b,v,4,north", ",v,4,north", "d,w,4,north", "d,v,9001,north", "d,v,4,up",
  ] {
    expect read_stands(source(text + row), stations, terrain, purpose) fails rows.BadInput(_)
  }
}

test "a blank exposure is refused, even if the thresholds have one" {
  var terrain = round_thresholds().terrain
  terrain.exposures[""] = 1
  stations = read_stations(source("station,elevation\nv,500\n"))
  expect read_stands(source("{header}a,v,1,"), stations, terrain, :listing) fails rows.BadInput(_)
}

// Otherwise a file's author could choose names that all go to one place, whatever the hash is.
test "the names alone don't decide where they go in a table" (seed: u64) {
  var rng = random.new(seed)
  stem = "x".repeat(rng.below(40))
  names = List.filled_by(200, number => "{stem}{number}")
  expect Lookup(names) != Lookup(names)

  stations = read_stations(source("station,elevation\nv,500\n"))
  file = source(header + names.map(name => "{name},v,1,north\n").join(""))
  indexes = List.filled_by(
    2,
    _ => read_stands(file, stations, round_thresholds().terrain, :lookup(none)).index,
  )
  expect indexes[0] != indexes[1]
}
