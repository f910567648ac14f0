// How --csv writes marks, and which cells it quotes.
import random
import server/scenarios
import ../folders { pick }
import ./sample { Sample, mild_days, north, ridge, south, visit_headings }

const catch_headings =
  "stand,first_day,last_day,beetles,flight,date,date_filled_in,days_after,verdict,verdict_filled_in"

test "CSV has the marks in their own columns" with scenarios {
  var folder = Sample()
  folder.set_stands([north("summit", 2500), north(`"mill, upper"`, 600), south("slope", 500)])
  folder.set_weather(mild_days(11))
  expect folder.output("inspect in --on 2026-05-10 --csv") == """
    {visit_headings}
    slope,1,young adult,false,2026-05-08,false,-2
    "mill, upper",1,pupa,false,2026-05-11,true,1
    summit,0,young adult,false,none,true,
    """

  folder.set_stands([])
  expect folder.output("flights in --csv") == "stand,flight,date,date_filled_in"
}

test "CSV has a negative number bare, and the cells after it too" with scenarios {
  var folder = Sample()
  folder.set_stands([ridge, north("mill", 600)])
  expect folder.output("inspect in --on 2026-05-11 --csv") == """
    {visit_headings}
    ridge,1,young adult,false,2026-05-09,false,-2
    mill,1,pupa,false,2026-05-11,false,0
    """

  folder.set_catches(["ridge,2026-05-01,2026-05-02,4", "ridge,2026-05-03,2026-05-05,900"])
  expect folder.output("traps in --csv") == """
    {catch_headings}
    ridge,2026-05-01,2026-05-02,4,1,2026-05-03,false,-1,quiet,false
    ridge,2026-05-03,2026-05-05,900,1,2026-05-03,false,0,confirmed,false
    """
}

test "the row of a name that looks like a formula is quoted throughout" with scenarios {
  var folder = Sample()
  folder.set_stands([north("=ridge", 500)])
  expect folder.output("inspect in --on 2026-05-11 --csv") == """
    {visit_headings}
    "'=ridge","1","young adult","false","2026-05-09","false","-2"
    """
}

test "an ordinary name that's quoted leaves the rest of its row bare" with scenarios {
  var folder = Sample()
  names = ["ID104", "#12", "(old) 12", "Abt. 12 - Nord", "=1+2"]
  folder.set_stands(names.map(name => north(name, 500)))
  folder.set_weather(mild_days(4))
  expect folder.output("inspect in --on 2026-05-02 --csv") == """
    {visit_headings}
    "ID104",0,young adult,false,2026-04-30,false,-2
    "#12",0,young adult,false,2026-04-30,false,-2
    "(old) 12",0,young adult,false,2026-04-30,false,-2
    "Abt. 12 - Nord",0,young adult,false,2026-04-30,false,-2
    "'=1+2","0","young adult","false","2026-04-30","false","-2"
    """
}

test "a catch's row is bare after an ordinary name too" with scenarios {
  var folder = Sample()
  folder.rules.flight.spring_degree_days = 120
  folder.set_stands([north("ID104", 500)])
  folder.set_catches(["ID104,2026-05-04,2026-05-11,550", "ID104,2026-05-05,2026-05-11,550"])
  expect folder.output("traps in --csv") == """
    {catch_headings}
    "ID104",2026-05-04,2026-05-11,550,1,2026-05-13,false,-2,quiet,false
    "ID104",2026-05-05,2026-05-11,550,1,2026-05-13,false,-2,unexpected,false
    """
}

test "a stand named I isn't quoted for the D of the next one" with scenarios {
  var folder = Sample()
  folder.set_stands([north("I", 500), north("Dürrberg", 500)])
  folder.set_weather(mild_days(4))
  expect folder.output("inspect in --on 2026-05-02 --csv") == """
    {visit_headings}
    I,0,young adult,false,2026-04-30,false,-2
    Dürrberg,0,young adult,false,2026-04-30,false,-2
    """
}

data StandCells { name_cell: Text, elevation: Int }

// Returns the rows of every report as they're written, in alphabetical order. Each stand has a
// catch of its own.
fn written_rows(stands: [StandCells]) -> List<Text> {
  var folder = Sample()
  folder.set_stands(stands.map(stand => north(stand.name_cell, stand.elevation)))
  folder.set_catches(
    stands.map(stand => "{stand.name_cell},2026-05-01,2026-05-02,{stand.elevation}")
  )
  folder.set_weather(mild_days(4))
  inspect = "inspect in --on 2026-05-02"
  commands = ["flights in", "traps in", inspect, "flights in --spread 2", "{inspect} --spread 2"]
  commands
    .flat_map(
      command => folder.output("{command} --csv").lines()[1..].map(row => "{command}: {row}")
    )
    .sorted()
}

// The names are so short that two of them can spell what would matter in one.
test "a stand's CSV rows are the same among any others as alone" (seed: u64) with scenarios {
  var rng = random.new(seed)
  parts = ["I", "D", "ö", "-", "1", ";", "=", "'", ",", "#", "森"][..rng.between(3, 11)]
  names = Set.of(List.filled_by(8, _ => {
    List.filled_by(rng.between(1, 2), _ => pick(edit rng, parts)).join("")
  }))

  stands = names.keys().map(name => StandCells {
    name_cell: if name.has(',') { "\"{name}\"" } else { name },
    elevation: pick(edit rng, [500, 500, 700, 2000]),
  })

  expect written_rows(stands) == stands.flat_map(stand => written_rows([stand])).sorted()
}
