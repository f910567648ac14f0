// What happens in one stand in a season.
//
// The beetles go round one cycle of stages, so a calendar only records the days on which they take
// a step, and has no way to say that a stage was skipped. They start as the young adults that
// overwintered, which are brood 0. Flight 1 is theirs, and its eggs are brood 1, and so on.
import ./units { Day }

pub table Stage | label: Str {
  egg           | "egg"
  larva         | "larva"
  pupa          | "pupa"
  young_adult   | "young adult"
  ready         | "ready to fly"
}

pub const stage_count = 5

pub data Calendar {
  steps: List<Day>,  // The days on which the beetles enter their next stage.
  rest: Day,         // The first day of winter rest.
}
  where every i in 1..steps.size { steps[i - 1] < steps[i] }
    // The flights.
    and every i in 0..steps.size {
      if i % stage_count == 1 { steps[i] < rest }
    }

// Returns the day on which this brood has had all the warmth that it needs.
pub fn Calendar.ready_day(self, brood: Size) -> Day? { @steps.get(stage_count * brood) }

// Returns the day on which this brood flies, and lays the next one.
pub fn Calendar.flight_day(self, brood: Size) -> Day? { @steps.get(stage_count * brood + 1) }

pub fn Calendar.flights(self) -> List<Day> {
  var days = List<Day>()
  for step in 1..@steps.size by stage_count { days.push(@steps[step]) }
  days
}

// Returns the brood that's in the trees on the morning of a day, and its stage.
pub fn Calendar.brood_on(self, day: Int) -> (Size, Stage) {
  steps_taken = @steps.find_where(step => step >= day) else @steps.size
  position = Int(Stage.young_adult) + steps_taken
  (position / stage_count, Stage.all[position % stage_count])
}
