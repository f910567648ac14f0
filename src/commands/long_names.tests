// The limit on the length of a stand's name.
import random
import server/scenarios
import ../folders { pick }
import ./line_breaks { line_break_in }
import ./sample { Sample, north, ridge }

fn name_is_too_long(line: Int) -> Text {
  "stands.csv: stand: can't be longer than 200 characters, on line {line}"
}

test "a stand's name can have 200 characters, and no more" with scenarios {
  var folder = Sample()
  name = "ü".repeat(200)
  folder.set_stands([north(" {name} ", 500)])
  expect folder.output("flights in --csv") == """
    stand,flight,date,date_filled_in
    {name},1,2026-05-03,false
    {name},2,2026-05-12,false
    """

  folder.set_stands([ridge, north("x".repeat(each(201, 100_000)), 500)])
  folder.expect_all_to_refuse(name_is_too_long(3))
}

// Each name starts with its row's own letter, and is built to a known number of code points.
test "every stand is listed, or the first runaway name is refused" (seed: u64) with scenarios {
  var rng = random.new(seed)
  ending = pick(edit rng, ["\n", "\r\n"])
  note = pick(edit rng, ["", "x".repeat(300), `"two, ""three"""`])
  letters = ["a", "ö", "森", "🌲", "\u{301}", "\u{2028}", ",", "\""][..rng.between(1, 8)]
  var text = "station,stand,elevation,exposure,notes{ending}"
  var names = List<Text>(), mistakes = List<Text>()
  for initial in "rstuvw".chars {
    line = text.count("\n") + 1
    length = if rng.chance(0.1) { rng.between(201, 203) } else { pick(edit rng, [1, 32, 65, 200]) }
    var parts: List<Text> = ["{initial}"] + List.filled_by(length - 1, _ => pick(edit rng, letters))
    if rng.chance(0.1) {
      hidden_rows = ",500,north,{ending}valley,hidden".repeat(rng.between(1, 9))
      parts.insert(rng.between(0, length), pick(edit rng, ["\n", "\r", hidden_rows]))
      mistakes.push(line_break_in("stands", line))
    } else if length > 200 {
      mistakes.push(name_is_too_long(line))
    }

    name = parts.join("")
    var cell = "{pick(edit rng, ["", "", " \t"])}{name}{pick(edit rng, ["", "", "\t "])}"
    if cell.find_in(ascii_set(",\"\r\n")) is not none { cell = "\"{cell.replace("\"", "\"\"")}\"" }
    text.add("valley,{cell},{pick(edit rng, ["500", "500", "+500"])},north,{note}{ending}")
    names.push(name)
  }

  var folder = Sample()
  folder.set_file("stands", text)
  folder.set_catches([])
  if mistakes.first() is some(first) { return folder.expect_all_to_refuse(first) }

  expect folder.columns("inspect in --on 2026-05-04", "stand") == names
  expect folder.rows("traps in") == []
}
