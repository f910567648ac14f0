part of reports

// The value of `step` counts through the stages of every brood, and that of `turn` is a `Turn`.
data Visit { step: Marked, turn: Marked }

inline fn Visit.new(
  stand: Morning,
  coverage: Coverage,
  today: Int,
  margin: thresholds.Days,
  week: Week?,
) -> Visit {
  claim every modeled: Stand {
    if modeled.has_morning(today, stand) { result.is_right(modeled, coverage, today, margin, week) }
  }

  spec known = coverage.measured_days
  prove every modeled: Stand {
    every other: Stand {
      if modeled.has_morning(today, stand) and modeled.starts_like(other, known) {
        (today > known or modeled.brood(today) == other.brood(today))
          and (inspection.settled_by(stand, today) >= known
            or modeled.deadline(today, margin) == other.deadline(today, margin))
      }
    }
  } by {
    inspection.later_weather_keeps_the_deadline(modeled, other, known, stand, today, margin)
  }

  deadline = inspection.deadline(stand.ready, stand.rest, today, margin)
  Visit {
    step: Marked(stand.brood * stage_count + Int(stand.stage), coverage.is_filled_by(today - 1)),
    turn: Marked(
      inspection.turn(deadline, margin, week),
      coverage.is_filled_by(inspection.settled_by(stand, today)),
    ),
  }
}

spec fn deadline_at(turn: Int, margin: Int) -> Int? {
  if turn == no_turn { none } else { turn - max_days_back - margin }
}

spec fn Visit.deadline(self, margin: Int) -> Int? { deadline_at(@turn.value(), margin) }

// It has the stand's own brood, stage and deadline. Any that isn't marked would be the same with
// any other weather after the measured days.
spec fn Visit.is_right(
  self,
  stand: Stand,
  coverage: Coverage,
  today: Int,
  margin: Int,
  week: Week?,
) -> Bool {
  @step.value() == stand.brood(today).step()
    and @deadline(margin) == stand.shown_deadline(today, margin, week)
    and (@turn.is_marked() or min(today - 1, stand.rest()) < coverage.measured_days)
    and every other: Stand {
      if stand.starts_like(other, coverage.measured_days) {
        (@step.is_marked() or @step.value() == other.brood(today).step())
          and (@turn.is_marked() or @deadline(margin) == other.shown_deadline(today, margin, week))
      }
    }
}

inline fn visits_at(
  limits: Limits,
  days: Filled,
  sites: [Site],
  today: Int,
  margin: thresholds.Days,
  week: Week?,
) -> List<Visit> {
  claim result.size == sites.size
  claim every rank, site in sites {
    result[rank].is_right(stand_at(limits, days, site), days.coverage, today, margin, week)
  }

  development.mornings(limits, days, sites, today)
    .map(stand => Visit(stand, days.coverage, today, margin, week))
}

// One piece of stands.csv, in the order of its queue. `by_row` is in that of the file.
data Round {
  visits: List<Visit> = [],
  starts: List<u32> = [],
  by_row: ProofOnly<List<Visit>> = proof_only([]),
  rows: ProofOnly<List<u16>> = proof_only([]),
}

spec fn Round.piece(self) -> QueuedPiece {
  QueuedPiece { turns: @by_row.map(visit => visit.turn.value()), rows: @rows }
}

spec fn Round.is_queued(self) -> Bool {
  @piece().is_queued(@starts)
    and @visits.size == @rows.size
    and every at, row in @rows { @by_row.get(row) == @visits[at] }
}

// The visits that these runs cover, in their order.
spec fn visits_in(rounds: [Round], runs: [Run]) -> List<Visit> {
  run = runs.last() else return []
  fits = run.piece < rounds.size and run.from <= run.to <= rounds[run.piece].visits.size
  visits_in(rounds, runs[..runs.size - 1])
    + if fits { rounds[run.piece].visits[run.from..run.to] } else { [] }
}

spec fn has_own_visits(rounds: [Round], stands: [inspection.Place], visits: [Visit]) -> Bool {
  visits.size == stands.size and every at, stand in stands {
    0 <= stand.piece < rounds.size and rounds[stand.piece].by_row.get(stand.row) == visits[at]
  }
}

pub fn inspections(
  climate: Climate,
  take names: List<NameList>,
  take codes: List<Codes>,
  date: time.Date,
  week: Week?,
  is_csv: Bool,
) {
  today = climate.rules.season.day_of(date)
  Agenda { found, rounds, runs } = Agenda(climate, edit names, edit codes, today, week)
  wording = VisitWording(climate.rules, today)
  report = Sheet { is_csv, columns: wording.columns(names, found, visit => visit) }
  (steps, turns) = wording.phrases(report)
  pages = in_pages(runs)
  report.print(pages.size, number => visit_page(report, pages[number], names, rounds, steps, turns))
}

// The first two have an entry for each code of a `step`, and the others for each code of a `turn`.
data VisitWording {
  broods: List<Entry>,
  stages: List<Entry>,
  deadlines: List<Entry>,
  days_left: List<Entry>,
}

fn VisitWording.new(rules: Thresholds, today: Int) -> VisitWording {
  first_deadline = -rules.removal_margin_days - max_days_back
  (steps, turns) = (no_day + stage_count, no_turn + 1)
  stages = with_marks(steps, step => Stage.all[step % stage_count].label)
  deadlines = with_marks(turns, turn => {
    if turn >= rules.season.size() + max_days_back { return "none" }
    rules.season.date_text(first_deadline + turn)
  })

  broods = marks.all_below(steps).map(step => Entry("{step.value() / stage_count}"))
  days_left = marks.all_below(turns).map(turn => {
    Entry(if turn.value() == no_turn { "" } else { "{first_deadline + turn.value() - today}" })
  })

  VisitWording { broods, stages, deadlines, days_left }
}

fn VisitWording.columns<T: Plain>(
  self,
  names: [NameList],
  found: Forecast<T>,
  visit_of: pure fn(T) -> Visit,
) -> List<Column> {
  [
    stand_column(names.map(piece => piece.widest)),
    Column("brood", :number),
    Column("stage", :prediction, widest(found, item => @stages[visit_of(item).step.code].width())),
    Column(
      "deadline",
      :prediction,
      widest(found, item => @deadlines[visit_of(item).turn.code].width()),
    ),
    Column("days_left", :number),
  ]
}

// Returns those of the steps, and those of the turns.
fn VisitWording.phrases(self, report: Sheet) -> (Phrases, Phrases) {
  (report.phrases(1, [@broods, @stages]), report.phrases(3, [@deadlines, @days_left]))
}

data Agenda { found: Forecast<Visit>, rounds: List<Round>, runs: List<Run> }

spec fn Visit.is_for(
  self,
  climate: Climate,
  coding: Coding,
  code: Size,
  today: Int,
  week: Week?,
) -> Bool {
  opaque

  if climate.fill(coding.station(code)) returns days {
    @is_right(
      stand_with(climate.rules, days, coding, code),
      days.coverage,
      today,
      climate.rules.removal_margin_days,
      week,
    )
  }
}

fn forecast_visits(climate: Climate, codes: [Codes], today: Int, week: Week?) -> Forecast<Visit> {
  claim result.sites.coding == Coding(climate.rules.terrain)
  claim every code: Size {
    if result.has(code) and result.at(code).first() is some(visit) {
      visit.is_for(climate, result.sites.coding, code, today, week)
    }
  }

  (limits, margin) = (Limits(climate.rules), climate.rules.removal_margin_days)
  forecast.make(
    climate,
    codes,
    (_, days, local) => visits_at(limits, days, local, today, margin, week),
  )
}

// The names are sorted too, while they're in the cache, so that the pages can read them in order.
fn Agenda.new(
  climate: Climate,
  edit names: [NameList],
  edit codes: [Codes],
  today: Int,
  week: Week?,
) -> Agenda {
  spec pieces = result.rounds.map(round => round.piece())
  spec stands = inspection.listed(pieces, result.runs)
  spec visits = visits_in(result.rounds, result.runs)

  // Each stand's brood, stage and deadline are the model's, for its own site and station.
  claim result.rounds.size == names.size, result.found.sites.coding == Coding(climate.rules.terrain)
  claim every piece, round in result.rounds {
    (old codes).get(piece) is some(own)
      and round.is_for(climate, result.found.sites.coding, own, today, week)
  }

  // Every stand is listed once, with those.
  claim inspection.is_inspection_order(pieces, stands),
    has_own_visits(result.rounds, stands, visits)

  // No stand comes after one with a later deadline, or with none.
  claim are_earliest_first(visits, climate.rules.removal_margin_days) by {
    turns_order_deadlines(result.rounds, stands, visits, climate.rules.removal_margin_days)
  }

  found = forecast_visits(climate, codes, today, week)
  var rounds = List.filled(names.size, Round {})
  parallel.each_index(names.size, piece => {
    invariant rounds.size == names.size, piece <= codes.size
    invariant every done in 0..piece {
      rounds[done].is_queued()
        and rounds[done].is_for(climate, found.sites.coding, (old codes)[done], today, week)
    }

    rounds[piece] = sort_piece(edit names[piece], codes[piece].take(), found)
  })

  runs = inspection.plan(
    rounds.map(round => round.starts[..]),
    proof_only(rounds.map(round => round.piece())),
  )
  proof runs_show_their_own_visits(rounds, runs)
  Agenda { found, rounds, runs }
}

spec fn Round.is_for(
  self,
  climate: Climate,
  coding: Coding,
  codes: Codes,
  today: Int,
  week: Week?,
) -> Bool {
  @by_row.size == codes.size()
    and every row, visit in @by_row { visit.is_for(climate, coding, codes.at(row), today, week) }
}

spec fn are_earliest_first(visits: [Visit], margin: Int) -> Bool {
  every later in 0..visits.size {
    every earlier in 0..later {
      if visits[later].deadline(margin) is some(day) {
        visits[earlier].deadline(margin) is some(first) and first <= day
      }
    }
  }
}

simd fn sort_piece(edit names: NameList, codes: Codes, found: Forecast<Visit>) -> Round {
  claim result.is_queued(), result.by_row.size == codes.size()
  claim every row, visit in result.by_row {
    found.has(codes.at(row)) and found.at(codes.at(row)).first() == visit
  }

  visits = found.find(codes).map(own => own[0])

  // allow(slow-guard): it's one vector pass over a list that's in the cache.
  queue = inspection.queue(visits.map(visit => visit.turn.value()))
  names.reorder(queue.rows)
  Round {
    visits: queue.rows.map(row => visits[row]),
    starts: queue.starts,
    by_row: proof_only(visits),
    rows: proof_only(queue.rows),
  }
}

fn in_pages(runs: [Run]) -> List<[Run]> {
  claim result.flat_map(page => page) == runs

  var pages = List<[Run]>(), first = 0, rows = 0
  for at, run in runs {
    invariant 0 <= first <= at,
      pages.flat_map(page => page) == runs[..first],
      at < runs.size or first == at

    rows += run.to - run.from
    if rows >= stands_per_page or at == runs.size - 1 {
      pages.push(runs[first..at + 1])
      (first, rows) = (at + 1, 0)
    }
  }

  pages
}

simd fn visit_page(
  report: Sheet,
  runs: [Run],
  names: [NameList],
  rounds: [Round],
  steps: Phrases,
  turns: Phrases,
) -> Page {
  count = runs.sum(run => Int(run.to - run.from))
  var stands = report.labels(count)
  visits = gather(edit stands, runs, names, rounds, count)
  var page = Page(count * (stands.mean_size() + steps.longest + turns.longest))
  for row, visit in visits {
    name = stands.get(row)
    page.add_row(name, [
      page.pick(name, steps, visit.step.code),
      page.pick(name, turns, visit.turn.code),
    ])
  }

  page
}

// Returns the runs' visits, and adds their names.
inline fn gather(
  edit stands: Labels,
  runs: [Run],
  names: [NameList],
  rounds: [Round],
  count: Size,
) -> List<Visit> {
  claim result == visits_in(rounds, runs)

  var visits = List<Visit>()
  visits.reserve_exact(count)
  for at, run in runs {
    if runs.get(at + 2) is some(later) {
      names[later.piece].bytes.prefetch(names[later.piece].start(later.from))
      rounds[later.piece].visits.prefetch(later.from)
    }

    stands.add(names[run.piece], run.from, run.to)
    visits.extend(rounds[run.piece].visits[run.from..run.to])
  }

  visits
}
