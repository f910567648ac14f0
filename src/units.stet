// The quantities that the input files share. Temperatures are exact to a tenth of a degree, so
// that every version of a calculation gives the same dates.

pub type Tenths = Decimal(1)

// The range is that of the weather on Earth. It refuses codes for "no reading", such as -999.
pub type Celsius = Tenths where -90 <= it <= 60

pub const max_season_days = 366

// A day of the season, whose first day is 0.
pub type Day = Int where 0 <= it < max_season_days
