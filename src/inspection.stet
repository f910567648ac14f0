// Removal deadlines, and the order in which to inspect the stands.
part proofs/inspection

import ./calendar { Morning, no_day }
import ./grouping
import ./model { Stand }
import ./thresholds { Days }
import ./units { Day, max_season_days }
import ./workweek { Week, max_days_back }

// A day of the season, or one before it.
pub type Deadline = Int where -max_season_days - max_days_back <= it < max_season_days

// Returns the day on which the brood that's in the trees this morning is, or was, ready to fly.
// It's none if winter rest keeps that brood in.
inline fn ready_day(stand: Morning, today: Int) -> Day? {
  if today <= stand.rest { stand.ready } else { none }
}

// Returns the last day for removing the trees that are infested this morning. It may have passed.
pub inline fn deadline(stand: Morning, today: Int, margin: Days) -> Deadline? {
  // If the brood can still fly on some day, there's a deadline, and it's more than the margin
  // before that.
  claim every flight in 0..stand.rest {
    if flight >= today and stand.ready is some(ready) and flight > ready {
      result is some(day) and day + margin < flight
    }
  }

  // It's exactly the model's day.
  claim every modeled: Stand {
    if modeled.has_morning(today, stand) { result == modeled.deadline(today, margin) }
  }

  try ready_day(stand, today) - margin
}

// Returns the deadline for any brood that's ready on this day, even one that has flown or hasn't
// begun. `rest` is the first day of winter rest.
pub inline fn brood_deadline(ready: Day?, rest: Day, today: Int, margin: Days) -> Deadline? {
  if today <= rest { try ready - margin } else { none }
}

// Returns the last day whose weather can change the deadline. That's later than the deadline, and
// it includes the days so far, on which the brood might have flown.
pub inline fn settled_by(stand: Morning, today: Int) -> Int {
  if ready_day(stand, today) is some(ready) { max(ready + 1, today) - 1 } else { stand.rest }
}

// Given a `week`, this moves a deadline off the weekend, but never past the day on which its brood
// is ready. With no margin the deadline is that day, and any other margin leaves room for a Monday.
pub inline fn shown(last_day: Deadline?, margin: Days, week: Week?) -> Deadline? {
  day = try last_day
  week?.working_day(day, is_monday_too_late: margin == 0) else day
}

// A stand's *turn* is its deadline, counted from the earliest that there can be with its margin. It
// has no mark, though a `Marked` may hold one as its value.
pub type Turn = u16

// That of a stand with no deadline, which is the last.
pub const no_turn = no_day + max_days_back

pub inline fn turn(last_day: Deadline?, margin: Days) -> Turn {
  u16(last_day.map(day => day + margin + max_days_back) else no_turn)
}

// The rows of one piece of stands.csv by turn, and where among them each turn starts.
pub data Queue { rows: List<u16>, starts: List<u32> }

// Stands with the same turn keep their order.
pub fn queue(turns: [Turn]) -> Queue {
  require turns.size <= 1 << 16, every day in turns { day <= no_turn }

  // Each turn's part has just the stands with that turn, once each and in their first order.
  claim result.rows.size == turns.size, result.starts.size == no_turn + 2
  claim grouping.is_order(turns, result.rows, result.starts)

  // Every stand is listed once, and none comes after one with a later turn.
  claim every row in 0..turns.size { result.rows.has(u16(row)) }
  claim every later in 1..turns.size { turns[result.rows[later - 1]] <= turns[result.rows[later]] }

  (rows, starts) = grouping.order(turns, no_turn + 1)
  proof grouping.order_is_sorted(turns, rows, starts)
  Queue { rows, starts }
}

// The positions in a piece's queue that have one turn.
pub data Run { piece: u32, from: u32, to: u32 }

// One piece of stands.csv: each row's turn, and the `rows` of its queue.
pub spec data Piece { turns: List<Turn>, rows: List<u16> }

pub spec fn Piece.is_queued(self, starts: [u32]) -> Bool {
  starts.size == no_turn + 2
    and @turns.all(day => day <= no_turn)
    and grouping.is_order(@turns, @rows, starts)
}

pub spec data Place { piece: Int, row: Int }

// It's none if there's no stand there.
pub spec fn Place.turn(self, pieces: [Piece]) -> Int? {
  Int(try (try pieces.get(@piece)).turns.get(@row))
}

pub spec fn Run.fits(self, pieces: [Piece]) -> Bool {
  @piece < pieces.size and @from <= @to <= pieces[@piece].rows.size
}

pub spec fn Run.places(self, pieces: [Piece]) -> List<Place> {
  if not @fits(pieces) { return [] }
  pieces[@piece].rows[@from..@to].map(row => Place { piece: @piece, row })
}

pub spec fn listed(pieces: [Piece], runs: [Run]) -> List<Place> {
  runs.flat_map(run => run.places(pieces))
}

// By turn, and then as in stands.csv. No stand comes before itself.
pub spec fn comes_before(pieces: [Piece], a: Place, b: Place) -> Bool {
  a.turn(pieces) is some(first)
    and b.turn(pieces) is some(second)
    and (first < second
      or first == second and (a.piece < b.piece or a.piece == b.piece and a.row < b.row))
}

// The list has every stand once and nothing else, in order.
pub spec fn is_inspection_order(pieces: [Piece], list: [Place]) -> Bool {
  (every place: Place { list.has(place) == (place.turn(pieces) is not none) })
    and every later in 0..list.size {
      every earlier in 0..later { comes_before(pieces, list[earlier], list[later]) }
    }
}

// Merges the pieces' queues, given their `starts`.
pub fn plan(queues: [[u32]], pieces: ProofOnly<List<Piece>>) -> List<Run> {
  proved require pieces.size == queues.size,
    every number, piece in pieces { piece.is_queued(queues[number]) }
  claim is_inspection_order(pieces, listed(pieces, result)),
    every run in result { run.fits(pieces) }

  var runs = List<Run>()
  for day in 0..no_turn + 1 {
    for piece, starts in queues {
      // Just the stands that come before this piece's with this turn are listed so far.
      invariant is_merged(pieces, runs, day, piece)

      spec before = runs
      if starts[day] < starts[day + 1] {
        runs.push(Run { piece: u32(piece), from: starts[day], to: starts[day + 1] })
      }

      proof one_more_is_merged(pieces, starts, before, runs, day, piece)
    }
  }

  runs
}
