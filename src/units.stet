// The quantities that the input files share. Temperatures are exact to a tenth of a degree, so
// that every version of a calculation gives the same dates.

pub type Tenths = Decimal(1)

// The range is that of the weather on Earth. It refuses codes for "no reading", such as -999.
pub type Celsius = Tenths where -90 <= it <= 60

// The same in tenths of a degree, as a vector's lane holds it.
pub type Degrees = i16 where -900 <= it <= 600

// Degrees, or `missing`, which vectors handle better than an optional.
pub type Given = i16 where missing <= it <= 600

pub const missing = -901

pub const max_season_days = 366

// A day of the season, whose first day is 0.
pub type Day = Int where 0 <= it < max_season_days

// One day's weather at a station.
pub data Temperatures { mean: Celsius, max: Celsius }

// The steepest lapse rate over the greatest difference in elevation stays within this.
pub type AirShift = Tenths where -190 <= it <= 190
pub type SunWarming = Tenths where -20 <= it <= 20

// How far off the weather that wasn't measured may be.
pub type Spread = Tenths where 0 <= it <= 10

// How a stand's temperatures differ from its station's.
pub data Site {
  station: Size,
  air: AirShift,    // Added to the air's temperatures, for the stand's elevation.
  sun: SunWarming,  // Added to that under the bark, for its exposure. It only affects growth.
}

// Returns the temperature `passed` days along a straight line that takes `length` days, to the
// nearest tenth. A half rounds up.
pub inline fn along_line(start: Degrees, end: Degrees, passed: Size, length: Size) -> Degrees {
  require passed < length <= max_season_days + 1
  claim min(start, end) <= result <= max(start, end)
  claim -length < 2 * ((result - start) * length - (end - start) * passed) <= length

  // Counting from the lowest temperature makes the division round down.
  twice = 2 * ((i32(start) + 900) * i32(length) + (i32(end) - start) * i32(passed))
  i16(u32(twice + i32(length)) / u32(2 * length)) - 900
}
