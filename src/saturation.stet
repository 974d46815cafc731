// How much water air can hold at each temperature, and so what a relative humidity amounts to.
import ./air { Air, Humidity, Temperature, Water }

// The molar mass of water over that of dry air, in milligrams for each kilogram.
const molar_mass_ratio = 621_945

// Each row is saturated air. Between two rows, the curve is taken to be straight.
pub type Table { pub readonly rows: List<Air> }
  claim @rows.size >= 2
  claim every i in 1..@rows.size { @rows[i - 1].temperature < @rows[i].temperature }
  claim every i in 1..@rows.size { @rows[i - 1].water <= @rows[i].water }

pub type TableError = too_short | repeated(Temperature) | falling(Temperature)

pub TableError is Shown {
  fn text(self) -> Text {
    match self {
      :too_short => "the table needs at least two rows"
      :repeated(temperature) => "there are two rows for {temperature} °C"
      :falling(temperature) => "air at {temperature} °C can't hold less water than colder air"
    }
  }
}

// The rows may come in any order.
pub fn Table.new(saturated: [Air]) -> Table {
  if saturated.size < 2 { fail TableError.too_short }

  rows = saturated.sorted_by(row => row.temperature)
  for i in 1..rows.size {
    (colder, row) = (rows[i - 1], rows[i])
    if row.temperature <= colder.temperature { fail TableError.repeated(row.temperature) }
    if row.water < colder.water { fail TableError.falling(row.temperature) }
  }

  Table { rows }
}

pub fn Table.coldest(self) -> Temperature { @rows[0].temperature }
pub fn Table.warmest(self) -> Temperature { @rows[@rows.size - 1].temperature }

pub fn Table.covers(self, temperature: Temperature) -> Bool {
  claim result == (@rows[0].temperature <= temperature <= @rows[@rows.size - 1].temperature)

  @coldest() <= temperature <= @warmest()
}

// The most water that air can hold at this temperature.
pub fn Table.capacity(self, temperature: Temperature) -> Water {
  require @covers(temperature)

  var low = 0, high = @rows.size - 1
  while high - low > 1 {
    invariant @rows[low].temperature <= temperature <= @rows[high].temperature

    middle = (low + high) / 2
    if @rows[middle].temperature <= temperature { low = middle } else { high = middle }
  }

  interpolate(@rows[low], @rows[high], temperature)
}

fn interpolate(colder: Air, warmer: Air, temperature: Temperature) -> Water {
  require colder.temperature <= temperature <= warmer.temperature
  require colder.temperature < warmer.temperature

  rise = (warmer.water - colder.water) * (temperature - colder.temperature).units
  colder.water + rise.div((warmer.temperature - colder.temperature).units, :half_up)
}

// Places a sensor's reading on the chart.
pub fn Table.air_at(self, temperature: Temperature, humidity: Humidity) -> Air {
  require @covers(temperature)
  claim result.temperature == temperature and result.water <= @capacity(temperature)

  Air { temperature, water: water_content(@capacity(temperature), humidity) }
}

// Relative humidity compares vapor pressures and not masses, so air at 50% holds a little less than
// half of its capacity. The air's own pressure cancels out, since the table already reflects it.
fn water_content(capacity: Water, humidity: Humidity) -> Water {
  claim result <= capacity
  claim if humidity == 100 { result == capacity }
  claim if humidity == 0 { result == 0 }

  saturated: Humidity = 100
  numerator = molar_mass_ratio * humidity.units * capacity.units
  denominator = molar_mass_ratio * saturated.units + (saturated - humidity).units * capacity.units
  Water.units(numerator / denominator)
}
