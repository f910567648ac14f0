// The quantities that the input files share. Temperatures are exact to a tenth of a degree, so
// that every version of a calculation gives the same dates.

pub type Tenths = Decimal(1)

// The range is that of the weather on Earth. It refuses codes for "no reading", such as -999.
pub type Celsius = Tenths where -90 <= it <= 60

pub const max_season_days = 366

// A day of the season, whose first day is 0.
pub type Day = Int where 0 <= it < max_season_days

// One day's weather at a station.
pub data Temperatures { mean: Celsius, max: Celsius }

// The steepest lapse rate over the greatest difference in elevation stays within this.
pub type AirShift = Tenths where -190 <= it <= 190
pub type SunWarming = Tenths where -20 <= it <= 20

// How a stand's temperatures differ from its station's.
pub data Site {
  station: Size,
  air: AirShift,    // Added to the air's temperatures, for the stand's elevation.
  sun: SunWarming,  // Added to that under the bark, for its exposure. It only affects growth.
}

// Returns the temperature `passed` days along a straight line that takes `length` days, to the
// nearest tenth. A half rounds up.
pub fn along_line(start: Celsius, end: Celsius, passed: Size, length: u16) -> Celsius {
  require passed < length
  claim min(start, end) <= result <= max(start, end)

  rise = (end - start).units
  start + Tenths.units((2 * rise * passed + length).floor_div(2 * Int(length)))
}
