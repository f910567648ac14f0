// Removal deadlines, and the order in which to inspect the stands.
part proofs/inspection

import ./calendar { Morning, no_day }
import ./grouping
import ./model { Stand }
import ./thresholds { Days }
import ./units { Day, max_season_days }
import ./workweek { Week, max_days_back }

// A day of the season, or one before it.
pub type Deadline = Int where -max_season_days - max_days_back <= it < max_season_days

// Returns the last day for removing a brood's trees, which may have passed. It's none if winter
// rest keeps that brood in. `ready` and `rest` are as in a `Morning`, but the brood may also be one
// that has flown or hasn't begun.
pub inline fn deadline(ready: Day?, rest: Day, today: Int, margin: Days) -> Deadline? {
  // If the brood can still fly on some day, there's a deadline, and it's more than the margin
  // before that.
  claim every flight in 0..rest {
    if flight >= today and ready is some(ready_on) and flight > ready_on {
      result is some(day) and day + margin < flight
    }
  }

  // It's exactly the model's day, for the brood that's in the trees and for any other.
  claim every modeled: Stand {
    if rest == modeled.rest() and ready == modeled.ready_day(modeled.brood(today).number) {
      result == modeled.deadline(today, margin)
    }
  }

  claim every modeled: Stand {
    every brood: Int {
      if rest == modeled.rest() and ready == modeled.ready_day(brood) {
        result == modeled.deadline_for(brood, today, margin)
      }
    }
  }

  if today <= rest { try ready - margin } else { none }
}

// Returns the last day whose weather can change the deadline. That's later than the deadline, and
// it includes the days so far, on which the brood might have flown.
pub inline fn settled_by(stand: Morning, today: Int) -> Int {
  // With no margin, the deadline is the day on which the brood is ready.
  ready = deadline(stand.ready, stand.rest, today, margin: 0) else return stand.rest
  max(ready + 1, today) - 1
}

// A stand's *turn* is its deadline, counted from the earliest that there can be with its margin. It
// has no mark, though a `Marked` may hold one as its value.
pub type Turn = u16

// That of a stand with no deadline, which is the last.
pub const no_turn = no_day + max_days_back

// Given a `week`, it's the turn of the deadline once that has been moved off the weekend.
pub inline fn turn(last_day: Deadline?, margin: Days, week: Week?) -> Turn {
  day = last_day else return no_turn
  u16((week?.working_day(day, margin) else day) + margin + max_days_back)
}

// The rows of one piece of stands.csv by turn, and where among them each turn starts.
pub data Queue { rows: List<u16>, starts: List<u32> }

// Stands with the same turn keep their order.
pub fn queue(turns: [Turn]) -> Queue {
  require turns.size <= 1 << 16, every day in turns { day <= no_turn }

  // Each turn's part has just the stands with that turn, once each and in their first order.
  claim result.rows.size == turns.size, result.starts.size == no_turn + 2
  claim grouping.is_order(turns, result.rows, result.starts)

  // Every stand is listed once, and none comes after one with a later turn.
  claim every row in 0..turns.size { result.rows.has(u16(row)) }
  claim every later in 1..turns.size { turns[result.rows[later - 1]] <= turns[result.rows[later]] }

  (rows, starts) = grouping.order(turns, no_turn + 1)
  proof grouping.order_is_sorted(turns, rows, starts)
  Queue { rows, starts }
}

// The positions in a piece's queue that have one turn.
pub data Run { piece: u32, from: u32, to: u32 }

// One piece of stands.csv: each row's turn, and the `rows` of its queue.
pub spec data QueuedPiece { turns: List<Turn>, rows: List<u16> }

pub spec fn QueuedPiece.is_queued(self, starts: [u32]) -> Bool {
  starts.size == no_turn + 2
    and @turns.all(day => day <= no_turn)
    and grouping.is_order(@turns, @rows, starts)
}

pub spec data Place { piece: Int, row: Int }

// It's none if there's no stand there.
pub spec fn Place.turn(self, pieces: [QueuedPiece]) -> Int? {
  Int(try (try pieces.get(@piece)).turns.get(@row))
}

pub spec fn Run.fits(self, pieces: [QueuedPiece]) -> Bool {
  @piece < pieces.size and @from <= @to <= pieces[@piece].rows.size
}

pub spec fn Run.places(self, pieces: [QueuedPiece]) -> List<Place> {
  if not @fits(pieces) { return [] }
  pieces[@piece].rows[@from..@to].map(row => Place { piece: @piece, row })
}

pub spec fn listed(pieces: [QueuedPiece], runs: [Run]) -> List<Place> {
  runs.flat_map(run => run.places(pieces))
}

// By turn, and then as in stands.csv. No stand comes before itself.
pub spec fn comes_before(pieces: [QueuedPiece], a: Place, b: Place) -> Bool {
  a.turn(pieces) is some(first)
    and b.turn(pieces) is some(second)
    and (first < second
      or first == second and (a.piece < b.piece or a.piece == b.piece and a.row < b.row))
}

// The list has every stand once and nothing else, in order.
pub spec fn is_inspection_order(pieces: [QueuedPiece], list: [Place]) -> Bool {
  (every place: Place { list.has(place) == (place.turn(pieces) is not none) })
    and every later in 0..list.size {
      every earlier in 0..later { comes_before(pieces, list[earlier], list[later]) }
    }
}

// Merges the pieces' queues, given their `starts`.
pub fn plan(queues: [[u32]], pieces: ProofOnly<List<QueuedPiece>>) -> List<Run> {
  proved require pieces.size == queues.size,
    every number, piece in pieces { piece.is_queued(queues[number]) }
  claim is_inspection_order(pieces, listed(pieces, result)),
    every run in result { run.fits(pieces) }

  var runs = List<Run>()
  for day in 0..no_turn + 1 {
    for piece, starts in queues {
      // Just the stands that come before this piece's with this turn are listed so far.
      invariant is_merged(pieces, runs, day, piece)

      spec before = runs
      if starts[day] < starts[day + 1] {
        runs.push(Run { piece: u32(piece), from: starts[day], to: starts[day + 1] })
      }

      proof one_more_is_merged(pieces, starts, before, runs, day, piece)
    }
  }

  runs
}
