import random
import unicode
import ./folders { random_names }
import ./plain_reports { csv_line }

fn expect_as_the_libraries_print(names: [Text]) {
  list = cells.as_column(names, column => NameList.of(column)) else panic("none is empty")
  var in_table = Labels(:table(list.widest), list.count), in_csv = Labels(:csv, list.count)
  in_table.add(list, 0, list.count)
  in_csv.add(list, 0, list.count)

  var lines = "", rows = ""
  for at, name in names {
    lines.add("{in_table.get(at).text.text().utf8_lossy()}  1\n")
    label = in_csv.get(at)
    rows.add("{label.text.text().utf8_lossy()},{if label.quotes_rest { `"-1"` } else { "-1" }}\n")
  }

  cells: List<List<Text>> = names.map(name => [name, "1"])
  expect lines == unicode.format_table(cells, [])
  expect rows == names.map(name => csv_line(name, ["-1"])).join("")
}

test "every character of one or two bytes is printed as the libraries would" {
  for code in 0..0x810 {
    letter = Char.of(u32(code)) else panic("it's below the surrogates")
    for name in ["{letter}a", "I{letter}", "a{letter}-1", "a {letter}1", "a,{letter}b"] {
      expect_as_the_libraries_print([name.trim_chars(ascii_set(" \t"))])
    }
  }
}

test "generated names are printed as the libraries would" (seed: u64) {
  var rng = random.new(seed)
  expect_as_the_libraries_print(random_names(edit rng, rng.below(30)))
}

test "a sign is judged by the letter before it, even across vectors" {
  expect_as_the_libraries_print(["a".repeat(each(61..66)) + each("-1", " -1", "ö+1")])
}

test "a name is a formula if it gets a ' anywhere, or begins with a sign" {
  formulas = ["=a", "'=a", "a;=b", "sep=a", "＝a", "-5", "+49 30"]
  others = ["'tis", "a=b", "a@b", "a;-1", "−5", "a\"b", "\u{feff}a"]
  expect formulas.all(name => csv_line(name, ["-1"]).ends_with(",\"-1\"\n"))
  expect others.all(name => csv_line(name, ["-1"]).ends_with(",-1\n"))
  expect_as_the_libraries_print((formulas[..] + others).map(name => "{name}"))
}

test "every short name is printed the same beside any other" {
  letters = ["a", "I", "D", "1", "ö", "森", ",", ";", "-", "=", "'", "#"]
  names: List<Text> = letters.flat_map(first => ([""][..] + letters).map(next => first + next))
  for name in names {
    for other in names { expect_as_the_libraries_print([name, other]) }
  }
}

test "a piece may have no names" { expect_as_the_libraries_print([]) }

test "every short mix of letters and signs is printed as the libraries would" {
  parts = ["a", "1", "ID", "ö", " ", ",", "-", "'", "(", "."]
  for code in 0..10_000 {
    name = [1, 10, 100, 1000].map(unit => parts[code / unit % 10]).join("")
    if not name.is_blank() { expect_as_the_libraries_print([name.trim()]) }
  }

  expect_as_the_libraries_print(["'15x+"])
}
