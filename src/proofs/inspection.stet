part of inspection

// The runs have just the stands with an earlier turn than `day`, or that turn and an earlier piece.
spec fn is_merged(pieces: [QueuedPiece], runs: [Run], day: Int, piece: Int) -> Bool {
  runs.all(run => run.fits(pieces)) and is_listed_up_to(pieces, listed(pieces, runs), day, piece)
}

spec fn is_listed_up_to(pieces: [QueuedPiece], list: [Place], day: Int, piece: Int) -> Bool {
  is_complete = every place: Place {
    list.has(place)
      == (place.turn(pieces) is some(own) and (own < day or own == day and place.piece < piece))
  }

  is_complete and every later in 0..list.size {
    every earlier in 0..later { comes_before(pieces, list[earlier], list[later]) }
  }
}

spec fn is_run(pieces: [QueuedPiece], more: [Place], day: Int, piece: Int) -> Bool {
  is_complete = every place: Place {
    more.has(place) == (place.turn(pieces) == day and place.piece == piece)
  }

  is_complete and every later in 0..more.size {
    every earlier in 0..later { more[earlier].row < more[later].row }
  }
}

proof fn members_make_a_run(pieces: [QueuedPiece], more: [Place], day: Int, piece: Int) {
  require 0 <= piece < pieces.size

  spec rows = grouping.members(pieces[piece].turns, day, pieces[piece].turns.size)

  require more.size == rows.size, every at, row in rows { more[at] == Place { piece, row } }

  claim is_run(pieces, more, day, piece)
}

proof fn one_more_is_merged(
  pieces: [QueuedPiece],
  starts: [u32],
  before: [Run],
  after: [Run],
  day: Int,
  piece: Int,
) {
  require 0 <= day <= no_turn, 0 <= piece < pieces.size, pieces[piece].is_queued(starts)
  require is_merged(pieces, before, day, piece)
  require if starts[day] < starts[day + 1] {
    piece <= u32.max_value()
      and after == before + [Run { piece: u32(piece), from: starts[day], to: starts[day + 1] }]
  } else {
    after == before
  }

  claim is_merged(pieces, after, day, piece + 1)

  more = pieces[piece].rows[starts[day]..starts[day + 1]].map(row => Place { piece, row })
  members_make_a_run(pieces, more, day, piece)
}

pub proof fn later_weather_keeps_the_deadline(
  stand: Stand,
  other: Stand,
  known: Int,
  morning: Morning,
  today: Int,
  margin: Days,
) {
  require stand.has_morning(today, morning), stand.starts_like(other, known)
  claim if settled_by(morning, today) < known {
    other.deadline(today, margin) == stand.deadline(today, margin)
  }

  if (stand.ready_day(morning.brood) else stand.rest()) < known {
    model.ready_day_is_settled(stand, other, known, morning.brood)
  }
}
