// The quantities on the chart. They're exact decimals, so that rounding never decides which side
// of the comfort zone's edge a point is on. The upper limits are far beyond any air in a home, and
// are only there to keep the geometry's products within an Int.

pub type Degrees = Decimal(2)
pub type Grams = Decimal(3)
pub type Percent = Decimal(2)

// In degrees Celsius.
pub type Temperature = Degrees where -273.15 <= it <= 1000

// In grams of water for each kilogram of dry air.
pub type Water = Grams where 0 <= it <= 1_000_000

// Relative humidity.
pub type Humidity = Percent where 0 <= it <= 100

// A point on the chart.
pub data Air { temperature: Temperature, water: Water }
