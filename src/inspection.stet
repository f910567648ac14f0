// Removal deadlines, and the order in which to inspect the stands.
import ./calendar { Calendar, stage_count }
import ./forecast { Outlook }
import ./thresholds { Days }
import ./units { Day, max_season_days }

// A day of the season, or one before it.
pub type Deadline = Int where -max_season_days <= it < max_season_days

pub data Visit { stand: Size, deadline: Deadline? }

// Returns the day on which the brood that's in the trees this morning is, or was, ready to fly.
// It's none if winter rest keeps that brood in.
fn ready_day(stand: Calendar, today: Int) -> Day? {
  ready = try stand.ready_day(stand.brood_on(today).0)
  if ready < stand.rest and today <= stand.rest { ready } else { none }
}

// Returns the last day for removing the trees that are infested this morning. It may have passed.
pub fn deadline(stand: Calendar, today: Int, margin: Days) -> Deadline? {
  // If any flight is still to come, there's a deadline, and it's more than the margin before that.
  claim every step in 0..stand.steps.size {
    if step % stage_count == 1 and stand.steps[step] >= today {
      result is some(day) and day + margin < stand.steps[step]
    }
  }

  try ready_day(stand, today) - margin
}

// Returns the last day whose weather can change the deadline. That's later than the deadline, and
// it includes the days so far, on which the brood might have flown.
pub fn settled_by(stand: Calendar, today: Int) -> Int {
  if ready_day(stand, today) is some(ready) { max(ready, today - 1) } else { stand.rest }
}

// Stands with the same deadline keep their order.
pub fn plan(outlooks: [Outlook], today: Int, margin: Days) -> List<Visit> {
  // Every stand is listed once, with its own deadline.
  claim result.size == outlooks.size
  claim every stand in 0..outlooks.size {
    result.has(Visit { stand, deadline: deadline(outlooks[stand].calendar, today, margin) })
  }

  // No stand comes after one with a later deadline, or with none.
  claim every later in 0..result.size {
    every earlier in 0..later {
      if result[later].deadline is some(day) {
        result[earlier].deadline is some(first) and first <= day
      }
    }
  }

  var visits = List.filled_by(outlooks.size, stand => {
    Visit { stand, deadline: deadline(outlooks[stand].calendar, today, margin) }
  })

  visits.sort_by_int(visit => visit.deadline else max_season_days)
  visits
}
