import random
import system { FakeDisk }
import ./folders { pick }

with Fs, Disk, FileInfo, FileControl = FakeDisk.new()

data Pair { name: Text, count: u32 }

Pair is csv.Csv, rows.Columns

Pair is Row {
  fn cells(self) -> List<Text> { [@name, "{@count}"] }
}

fn parse_pairs(all: Cells) -> List<Pair>? {
  [names, numbers] = all.wanted() else panic("there's a column for each field")
  counts = try numbers.counts()
  List.filled_by(names.rows, row => Pair {
    name: names.get(row).text().utf8_lossy(),
    count: counts[row],
  })
}

fn read_pairs(contents: [u8], piece_size: PieceSize) -> List<Pair> {
  io.save("pairs.csv", contents)
  Source { contents: :file("pairs.csv"), piece_size }.read(
    parse_pairs,
    parts => some(parts.flatten()),
    (_: Pair) => {},
  )
}

test "a file has the same rows wherever it's cut" {
  text = each(
    "name,count",
    "name,count\na,1\nbö,22\nc,333",
    "count,name\r\n1,a\r\n\r\n2,\u{feff}b\r\n+3,c\r\n",
    "\u{feff}\nname,count\n\"a,1,\"\"b\"\",2\",3\nd,4\n",
    "name,count\na,1\n{"b".repeat(700)},2\nc,3\n",
  )

  for size in 1..40 { expect read_pairs(text, size) == csv.decode<Pair>(text, ',') }
}

test "a file that has no mistake is never read whole" {
  io.save("pairs.csv", "name,count\n" + "a,1\n\"b\", 2\n".repeat(50))
  expect parse_file<Pair, List<Pair>>("pairs.csv", each(1..15), parse_pairs)?.flatten().size == 100
}

test "a file whose header is too long for the first try has the same rows" {
  text = "name,count,{"x".repeat(header_room)}\na,1,\n\"b,c\",22,\r\nd,333,"
  for size in 1..20 {
    expect read_pairs(text, size).map(pair => "{pair.name} {pair.count}")
      == ["a 1", "b,c 22", "d 333"]
  }

  expect parse_file<Pair, List<Pair>>("pairs.csv", usual_size, parse_pairs) is none
}

test "the first mistake is reported, whichever piece has it" {
  size = each(1, 5, 100)
  expect read_pairs("name,count\na,1\nb,2\r", size) fails BadInput(_)
  expect read_pairs("\u{feff}\nname,count\n\"a,1\nb,2\nc\",3\nd,4\n", size) fails BadInput(_)
  expect read_pairs(concat(["name,count\na,x\n", [0xff], ",2\n"]), size) fails io.Error {
    reason: :not_utf8,
    ..,
  }

  _ = read_pairs("name,count\na,1\nb,x\nc\n", size) catch BadInput(mistake) {
    expect mistake.message.contains("line 3")
    return
  }

  expect false
}

fn pairs_or_mistake(text: Str, piece_size: PieceSize) -> (List<Pair>, Text) {
  (read_pairs(text, piece_size) catch BadInput(mistake) { return ([], mistake.message) }, "")
}

test "a quote in the middle of a cell isn't taken for a line break" {
  (_, mistake) = pairs_or_mistake("name,count\n{each(`24" a,1`, `"a"b",1`, `a,1,2"`)}\nb\",2\n", 5)
  expect mistake.contains("line 2") and not mistake.contains("line break")
}

// Each line is read alone first, with blank lines in place of those before it.
test "no line becomes part of another row, wherever the file is cut" (seed: u64) {
  var rng = random.new(seed)
  (header, ending) = ("name,note,count\n", pick(edit rng, ["\n", "\r\n"]))
  usual = ["a", "b".repeat(rng.between(1, 130)), `"c,d"`, `""""`]
  stray = [`"`, `"`, `"e`, `f"`, `"g""`, `g,h"`, "\"\r\"", "i\rj"]
  var text = copy header, pairs = List<Pair>(), mistake = ""
  for row in 0..6 {
    cells = List.filled_by(2, _ => {
      if rng.chance(0.15) { pick(edit rng, stray) } else { pick(edit rng, usual) }
    })

    line = "{cells.join(",")},{if rng.chance(0.05) { "x" } else { "{row}" }}{ending}"
    text.add(line)
    if mistake.is_empty() {
      (alone, wrong) = pairs_or_mistake(header + "\n".repeat(row) + line, usual_size)
      (pairs, mistake) = (if wrong.is_empty() { pairs + alone } else { [] }, wrong)
    }
  }

  for size in [1, rng.between(2, 99), usual_size] {
    expect pairs_or_mistake(text, size) == (pairs, mistake)
  }
}
