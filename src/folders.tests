// Generates whole folders, with the names, spellings and mistakes that real files seldom have.
import random { Rng }
import ./plain_folder { Folder }
import ./samples { random_thresholds }
import ./thresholds { LapseRate, Thresholds }
import ./units { Tenths }

pub const name_parts = [
  "a",
  "Z",
  "7",
  "-",
  "+",
  "_",
  ".",
  " ",
  "ID",
  ",",
  ";",
  "=",
  "@",
  "'",
  "\"",
  "\t",
  "\n",
  "\r\n",
  "\u{0}",
  "\u{7f}",
  "\u{a0}",
  "ö",
  "Š",
  "Ж",
  "森",
  "\u{301}",
  "\u{200e}",
  "\u{feff}",
  "🌲",
  "sixteen-letters-",
]

pub fn pick<T: Copy>(edit rng: Rng, choices: [T]) -> T { choices[rng.below(choices.size)] }

pub fn random_folder(edit rng: Rng) -> Folder {
  rules = random_rules(edit rng)
  season = rules.season
  named = random_names(edit rng, rng.between(1, 4))
  stations = if rng.chance(0.15) { named } else { named.map(name => on_one_line(name)) }
  drawn = random_names(edit rng, pick(edit rng, [0, 1, 9, 40, 90]))
  stands = if rng.chance(0.15) { drawn } else { Set.of(drawn.map(fit_for_a_stand)).keys() }
  exposures = rules.terrain.exposures.keys()
  (lowest, highest) = pick(edit rng, [(500, 520), (100, 1500), (100, 1500), (-500, 9000)])

  var readings = List<List<Text>>(), usual = List<List<Text>>()
  for station in stations {
    gaps_from = rng.between(-9, season.size() + 9)
    for day in [-400, 9000] + List.filled_by(season.size() + 12, day => day - 6) {
      var row: List<Text> = [station, "{season.date_of(day)}"] + temperatures(edit rng) + [""]
      if day >= gaps_from {
        if rng.chance(0.4) { continue }
        row[rng.between(2, 4)] = ""
        row[4] = pick(edit rng, ["", "false", "true"])
      }

      readings.push(row)
    }

    for month in 1..=12 {
      if rng.chance(0.99) { usual.push([station, "{month}"] + temperatures(edit rng)) }
    }
  }

  if rng.chance(0.5) { rng.shuffle(edit readings) }
  catches: List<List<Text>> = List.filled_by(rng.between(0, stands.size), _ => {
    first = if rng.chance(0.1) { rng.between(-9000, 9000) } else { rng.below(season.size()) - 5 }
    last = first + pick(edit rng, [0, 6, 6, 13, 2000])
    beetles = rng.below(pick(edit rng, [9, 200, 200, 20_000, 1 << 32]))
    [pick(edit rng, stands), "{season.date_of(first)}", "{season.date_of(last)}", "{beetles}"]
  })

  heights: List<List<Text>> = stations.map(name => [name, "{rng.between(lowest, highest)}"])
  places: List<List<Text>> = stands.map(name => {
    [name, pick(edit rng, stations), "{rng.between(lowest, highest)}", pick(edit rng, exposures)]
  })

  Folder {
    rules,
    stations: random_file(edit rng, "station elevation", heights),
    stands: random_file(edit rng, "stand station elevation exposure", places),
    weather: random_file(edit rng, "station date mean max estimated", readings),
    normals: random_file(edit rng, "station month mean max", usual),
    traps: random_file(edit rng, "stand first_day last_day beetles", catches),
  }
}

fn random_rules(edit rng: Rng) -> Thresholds {
  var rules = random_thresholds(edit rng, pick(edit rng, [1, 17, 40, 40, 100, 366]))
  shift = rng.between(-500, 500)
  season = rules.season
  moved = [
    season.first_day,
    season.last_day,
    rules.winter_rest.earliest,
    rules.winter_rest.latest,
  ].map(date => season.date_of(season.day_of(date) + shift))

  rules.terrain.cooling_per_100_m = LapseRate.units(pick(edit rng, [65, 65, 0, 200, -200]))
  for name in random_names(edit rng, pick(edit rng, [0, 3, 30])) {
    rules.terrain.exposures[on_one_line(name)] = Tenths.units(rng.between(-40, 40))
  }

  Thresholds {
    ..rules,
    season: thresholds.Season { first_day: moved[0], last_day: moved[1] },
    winter_rest: thresholds.WinterRest {
      ..rules.winter_rest,
      earliest: moved[2],
      latest: moved[3],
    },
    longest_gap_days: pick(edit rng, [0, 1, 3, 366]),
    removal_margin_days: pick(edit rng, [0, 7, 366]),
  }
}

pub fn random_names(edit rng: Rng, count: Size) -> List<Text> {
  parts = name_parts[..pick(edit rng, [3, 4, 9, name_parts.size])]
  var names = Set<Text>()
  while names.size < count {
    var name = "{names.size}x"
    for _ in 0..rng.below(4) {
      part = pick(edit rng, parts).repeat(if rng.chance(0.03) { rng.below(300) } else { 1 })
      name = if rng.chance(0.5) { part + name } else { name + part }
    }

    names.add(name.trim_chars(ascii_set(" \t")))
  }

  names.keys()
}

// Without these two, a folder with many odd names would hardly ever get as far as a report.
pub fn on_one_line(name: Str) -> Text { name.replace("\n", "\u{b}").replace("\r", "\u{c}") }

fn fit_for_a_stand(name: Text) -> Text {
  letters = on_one_line(name).char_list()
  letters.first_items(200).map(letter => "{letter}").join("").trim_chars(ascii_set(" \t"))
}

fn temperatures(edit rng: Rng) -> List<Text> {
  mean = if rng.chance(0.02) { rng.between(-900, 500) } else { rng.between(-20, 320) }
  [mean, mean + rng.below(101)].map(units => {
    text = "{Tenths.units(units)}"
    if rng.chance(0.5) { copy text.trim_suffix(".0") } else { text }
  })
}

// Some of these are other ways to write a value, and the rest are mistakes.
const odd_cells = [
  "", "x", "-", "0", "-0", "007", "+5", "5.", ".5", "5.0", "5.50", "5.55", "1e1", "1-1", "13", "61",
  "-90.1", "-501", "9001", "4294967296", "TRUE", "no", "2027-02-29", "2028-02-29", "2028-13-01",
  "2028-1-1", "2028/01/01", "2028-01-01T00:00:00Z",
]

// Writes the rows in some dialect, and sometimes damages them.
pub fn random_file(edit rng: Rng, header: Str, take rows: List<List<Text>>) -> Text {
  if not rows.is_empty() and rng.chance(0.1) {
    at = rng.below(rows.size)
    if rng.chance(0.3) {
      rows.insert(rng.below(rows.size), rows[at])
    } else {
      rows[at][rng.below(rows[at].size)] = pick(edit rng, odd_cells)
    }
  }

  rows.insert(0, header.words()
    .map(name => if rng.chance(0.1) { name.upper_ascii() } else { name }))
  var order = List.filled_by(rows[0].size + rng.below(2), column => column)
  if rng.chance(0.3) { rng.shuffle(edit order) }

  untidiness = pick(edit rng, [0.0, 0.0, 0.01, 0.3])
  ending = pick(edit rng, ["\n", "\r\n"])
  var text: Text = pick(edit rng, ["", "", "", "\u{feff}", "\n"])
  for row in rows {
    text.add(
      order
        .map(column => {
          var cell: Text = row.get(column) else "note"
          if rng.chance(untidiness) { cell = pick(edit rng, [" {cell}", "{cell}\t"]) }
          is_quoted = rng.chance(untidiness) or cell.find_in(ascii_set(",\"\r\n")) is not none
          if is_quoted { "\"{cell.replace("\"", "\"\"")}\"" } else { cell }
        })
        .join(",")
    )

    text.add(if rng.chance(untidiness) { pick(edit rng, ["\n", "\r\n", "\n\n"]) } else { ending })
  }

  if rng.chance(0.04) {
    at = text.first_bytes(rng.below(text.size)).size
    text.insert(at, pick(edit rng, [",", "\"", "\r", "\n", " ", "\n,,,\n"]))
  }

  if rng.chance(0.2) { text.trim_suffix(ending) } else { text }
}
