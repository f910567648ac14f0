// That no line of a CSV file becomes part of another row.
import csv
import random
import server/scenarios
import ../folders { pick }
import ./sample { Sample, file_names, measured, north, ridge, south }

pub fn line_break_in(file: Str, line: Int) -> Text {
  "{file}.csv: line {line}: a cell has a line break in it, perhaps from a stray quote"
}

test "stray quotes can't join stands into one name" with scenarios {
  var folder = Sample()
  folder.set_stands([ridge, north(`"mill`, 500), north("brook", 500), north(`pass"`, 500)])
  folder.expect_all_to_refuse(line_break_in("stands", 3))
}

test "ditto marks can't give a stand another's site" with scenarios {
  var folder = Sample()
  folder.set_file(
    "stands",
    """
      stand,note,station,elevation,exposure
      ridge,pine,valley,500,north
      shady,spruce,valley,700,north
      sunny,",valley,300,north
      mill,",valley,1000,north
      """,
  )

  folder.expect_all_to_refuse(line_break_in("stands", 4))
}

test "ditto marks can't hide a catch" with scenarios {
  var folder = Sample()
  folder.set_file(
    "traps",
    """
      stand,first_day,last_day,beetles,note
      ridge,2026-05-01,2026-05-02,900,wet
      ridge,2026-05-03,2026-05-04,20,"
      ridge,2026-05-05,2026-05-06,1500,"
      """,
  )

  folder.expect_refusal("traps in", line_break_in("traps", 3))
}

test "a heading can't have a line break" with scenarios {
  var folder = Sample()
  folder.set_file("weather", "station,date,mean,max,estimated,\"read\nby\"\n")
  folder.add_line("weather", "valley,2026-05-01,18,24,,hand")
  folder.expect_all_to_refuse(line_break_in("weather", 1))
}

fn ridge_with_note(note: Str) -> Text { "stand,station,elevation,exposure,notes\n{ridge},{note}" }

test "a column that isn't used may have long text and quotes, but no line break" with scenarios {
  var folder = Sample()
  long_text = "x".repeat(300)
  folder.set_file("stands", ridge_with_note("\"spruce, 24\"\" {long_text}\"") + each("\n", ""))
  expect folder.output("flights in") == """
    stand  flight  date
    ridge       1  2026-05-03
    ridge       2  2026-05-12
    """

  folder.set_file("stands", ridge_with_note("\"two\nlines 24\"\" {long_text}\""))
  folder.expect_all_to_refuse(line_break_in("stands", 2))
}

// The plain version reads its rows with the same function, so this doesn't ask it.
test "a line break in any cell is refused, and no other note matters" (seed: u64) with scenarios {
  var rng = random.new(seed)
  ending = pick(edit rng, ["\n", "\r\n"])
  notes = ["", "pine", "x".repeat(5000), `"spruce, 24"" wide"`, `""""`, `""`]
  breaks = [`"`, `"`, "\"a\nb\"", "\"a\r\nb\"", "\"a\rb\"", "\"\n\"", "a\rb"]

  var folder = Sample()
  folder.set_stands([north("summit", 2500), ridge, south("slope", 500)])
  folder.set_weather([measured(30, 30)])
  for stand in ["slope", "ridge", "summit"] {
    folder.add_line("traps", "{stand},2026-05-08,2026-05-12,300")
  }

  before = folder.output("traps in")
  for file in file_names {
    rows = csv.rows(folder.csv_files[file], ',')
    at = rng.between(0, rows[0].size)
    var whole = "", broken = "", first_line: Int? = none
    for row in rows {
      gap = ending.repeat(rng.below(2))
      var cells = copy row
      cells.insert(at, pick(edit rng, notes))
      whole.add("{gap}{cells.join(",")}{ending}")
      broken.add(gap)
      if rng.chance(0.4) {
        first_line = first_line else broken.count("\n") + 1
        cells[at] = "pine"
        cells[pick(edit rng, [at, rng.below(cells.size)])] = pick(edit rng, breaks)
        if rng.chance(0.1) { cells.insert(0, "extra") }
      }

      broken.add("{cells.join(",")}{ending}")
    }

    if first_line is some(line) {
      folder.set_file(file, broken)
      folder.expect_refusal("traps in", line_break_in(file, line))
      if file != "traps" {
        folder.expect_refusal("flights in", line_break_in(file, line))
      }
    }

    folder.set_file(file, whole.trim_suffix(pick(edit rng, ["", ending])))
    expect folder.output("traps in") == before
  }
}
