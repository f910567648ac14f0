// The plain version of each report, which works from whole diaries and keeps every cell as text.
import csv
import time
import unicode
import ./plain_folder { Catch, Stand }
import ./thresholds { Thresholds }

pub type Cell =
  | words(Text)
  | number(Int?)
  | prediction(text: Text, is_marked: Bool)
  | bound(text: Text, is_marked: Bool)  // The earliest or the latest date.

pub data Report { headings: Text, rows: List<List<Cell>> }

fn flight_days(stand: Stand) -> List<Int> {
  stand.diary.entries.filter(entry => entry.1 is :egg).map(entry => entry.0)
}

fn rest(stand: Stand) -> Int { stand.diary.rest else panic("rest begins within the season") }

fn date_cell(rules: Thresholds, stand: Stand, day: Int?, settled_by: Int) -> Cell {
  text = day.map(known => "{rules.season.date_of(known)}") else "none"
  :prediction(text, settled_by >= stand.measured_days)
}

pub fn flights(rules: Thresholds, stands: [Stand]) -> Report {
  var rows = List<List<Cell>>()
  for stand in stands {
    days = flight_days(stand)
    for earlier, day in days {
      rows.push([:words(stand.name), :number(earlier + 1), date_cell(rules, stand, day, day)])
    }

    if days.is_empty() {
      rows.push([:words(stand.name), :number(none), date_cell(rules, stand, none, rest(stand))])
    }
  }

  Report { headings: "stand,flight,date,date_filled_in", rows }
}

// It has the mark of the row's own date.
fn bound_cell(rules: Thresholds, day: Int?, own: Cell) -> Cell {
  :bound(day.map(known => "{rules.season.date_of(known)}") else "none", own.is_marked())
}

pub fn flight_ranges(rules: Thresholds, stands: [Stand], warm: [Stand], cool: [Stand]) -> Report {
  var rows = List<List<Cell>>()
  for index, stand in stands {
    (days, late) = (flight_days(stand), flight_days(cool[index]))
    for earlier, early in flight_days(warm[index]) {
      date: Cell = if days.get(earlier) is some(day) {
        date_cell(rules, stand, day, day)
      } else {
        :prediction("none", true)
      }

      range = [bound_cell(rules, early, date), bound_cell(rules, late.get(earlier), date)]
      rows.push([:words(stand.name), :number(earlier + 1), date, range[0], range[1]])
    }

    if flight_days(warm[index]).is_empty() {
      date = date_cell(rules, stand, none, rest(stand))
      nothing = bound_cell(rules, none, date)
      rows.push([:words(stand.name), :number(none), date, nothing, nothing])
    }
  }

  Report { headings: "stand,flight,date,date_filled_in,earliest,latest", rows }
}

fn brood_on(stand: Stand, today: Int) -> Int { flight_days(stand).count(day => day < today) }

fn deadline_for(rules: Thresholds, stand: Stand, brood: Int, today: Int) -> Int? {
  (ready, _) = try stand.diary.entries.filter(entry => entry.1 is :ready).get(brood)
  if ready < rest(stand) and today <= rest(stand) {
    ready - rules.removal_margin_days
  } else {
    none
  }
}

fn weekday(rules: Thresholds, day: Int) -> Int { rules.season.date_of(day).weekday() }

// With `weekdays`, it's the nearest weekday that isn't after the day on which the brood is ready.
fn shown_deadline(rules: Thresholds, stand: Stand, brood: Int, today: Int, weekdays: Bool) -> Int? {
  deadline = try deadline_for(rules, stand, brood, today)
  if not weekdays { return deadline }
  ready = deadline + rules.removal_margin_days
  nearest_first = [0, -1, 1, -2].map(shift => deadline + shift)
  nearest_first.first_where(day => weekday(rules, day) <= 5 and day <= ready)
}

fn none_last(day: Int?) -> Int { day else Int.max_value() }

// Returns a stand's deadline and its row.
fn visit(rules: Thresholds, stand: Stand, today: Int, weekdays: Bool) -> (Int?, List<Cell>) {
  brood = brood_on(stand, today)
  deadline = shown_deadline(rules, stand, brood, today, weekdays)
  var settled_by = rest(stand)
  if deadline_for(rules, stand, brood, today) is some(day) {
    settled_by = max(day + rules.removal_margin_days, today - 1)
  }

  stage = stand.diary.entries.last_where(entry => entry.0 < today)?.1 else :young_adult
  row: List<Cell> = [
    :words(stand.name),
    :number(brood),
    :prediction(stage.label, today > stand.measured_days),
    date_cell(rules, stand, deadline, settled_by),
    :number(deadline.map(day => day - today)),
  ]

  (deadline, row)
}

const visit_headings = "stand,brood,stage,stage_filled_in,deadline,deadline_filled_in,days_left"

pub fn inspections(rules: Thresholds, stands: [Stand], date: time.Date, weekdays: Bool) -> Report {
  visits = stands.map(stand => visit(rules, stand, rules.season.day_of(date), weekdays))
  Report {
    headings: visit_headings,
    rows: visits.sorted_by(one => none_last(one.0)).map(one => one.1),
  }
}

pub fn inspection_ranges(
  rules: Thresholds,
  stands: [Stand],
  warm: [Stand],
  cool: [Stand],
  date: time.Date,
  weekdays: Bool,
) -> Report {
  today = rules.season.day_of(date)
  visits = List.filled_by(stands.size, index => {
    (deadline, row) = visit(rules, stands[index], today, weekdays)
    earliest = shown_deadline(rules, warm[index], brood_on(cool[index], today), today, weekdays)
    latest = shown_deadline(rules, cool[index], brood_on(warm[index], today), today, weekdays)
    range = [earliest, latest].map(day => bound_cell(rules, day, row[3]))
    ((none_last(earliest), none_last(deadline)), row + range)
  })

  Report {
    headings: "{visit_headings},earliest,latest",
    rows: visits.sorted_by(one => one.0).map(one => one.1),
  }
}

data Flight { number: Int, day: Int, days_after: Int }

pub fn catches(rules: Thresholds, all: [(Catch, Stand)]) -> Report {
  var rows = List<List<Cell>>()
  for (trapped, stand) in all {
    first = rules.season.day_of(trapped.first_day)
    last = rules.season.day_of(trapped.last_day)
    var flown = List<Flight>()
    for earlier, day in flight_days(stand) {
      days_after = if day < first { first - day } else if day > last { last - day } else { 0 }
      flown.push(Flight { number: earlier + 1, day, days_after })
    }

    ongoing = flown.last_where(flight => 0 <= flight.days_after < rules.traps.flight_days)
    nearest = flown.min_by(flight => flight.days_after.abs())
    shown = ongoing else nearest
    reach = if ongoing is not none {
      last
    } else {
      nearest.map(flight => last + flight.days_after.abs()) else rest(stand)
    }

    is_in_season = last >= 0 and first < rules.season.size()
    verdict = if not is_in_season {
      "out of season"
    } else if Int(trapped.beetles) * 7 >= Int(rules.traps.swarm_per_week) * (last - first + 1) {
      if ongoing is not none { "confirmed" } else { "unexpected" }
    } else if flown.any(flight => flight.days_after == 0) {
      "not seen"
    } else {
      "quiet"
    }

    rows.push([
      :words(stand.name),
      :words("{trapped.first_day}"),
      :words("{trapped.last_day}"),
      :number(Int(trapped.beetles)),
      :number(shown?.number),
      date_cell(rules, stand, shown?.day, min(reach, rest(stand))),
      :number(shown?.days_after),
      :prediction(verdict, is_in_season and min(last, rest(stand)) >= stand.measured_days),
    ])
  }

  headings = "stand,first_day,last_day,beetles,flight,date,date_filled_in,days_after,verdict"
  Report { headings: "{headings},verdict_filled_in", rows }
}

fn Cell.text(self) -> Text {
  match self {
    :words(text) | :prediction(text, _) | :bound(text, _) => text
    :number(value) => value.map(known => "{known}") else ""
  }
}

fn Cell.is_marked(self) -> Bool { self is :prediction(_, true) | :bound(_, true) }

pub fn Report.for_terminal(self) -> Text {
  headings = @headings.split(',').filter(name => not name.ends_with("_filled_in"))
  var lines: List<List<Text>> = [headings.map(name => copy name)]
  for row in @rows {
    lines.push(row.map(cell => cell.text() + if cell.is_marked() { "*" } else { "" }))
  }

  numbers = ["flight", "brood", "days_left", "beetles", "days_after"]
  alignments: List<unicode.Align> =
    headings.map(name => if numbers.has(name) { :right } else { :left })
  has_marks = @rows.any(row => row.any(cell => cell.is_marked()))
  unicode.format_table(lines, alignments)
    + if has_marks { "\n* depends on filled-in weather\n" } else { "" }
}

fn for_spreadsheet(cells: [Text]) -> Text {
  var writer = csv.Writer.for_people(',', line_ending: :lf)
  writer.write_row(cells)
  writer.take_text()
}

// A name is always written as the library writes it. The other cells are bare, unless the name
// doesn't read back as it was, or begins with a sign.
pub fn csv_line(name: Text, others: [Text]) -> Text {
  alone = for_spreadsheet([name])
  read_back = csv.rows(alone, ',') catch e { panic("the library wrote it: {e}") }
  if read_back != [[name]] or name[0] is '+' | '-' { return for_spreadsheet([name] + others) }
  "{alone.trim_suffix("\n")},{others.join(",")}\n"
}

pub fn Report.as_csv(self) -> Text {
  var text = "{@headings}\n"
  for row in @rows {
    var others = List<Text>()
    for cell in row[1..] {
      others.push(cell.text())
      if cell is :prediction(_, is_marked) { others.push("{is_marked}") }
    }

    text.add(csv_line(row[0].text(), others))
  }

  text
}
