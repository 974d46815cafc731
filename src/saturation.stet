// How much water air can hold at each temperature, and so what a relative humidity amounts to.
import ./air { Air, Humidity, Temperature, Water }

part proofs/curve

// The molar mass of water over that of dry air, in milligrams for each kilogram.
const molar_mass_ratio = 621_945

// Each row is saturated air. Between two rows, the curve is taken to be straight.
pub type Table { pub readonly rows: List<Air> }
  claim @rows.size >= 2
  claim every i in 1..@rows.size { @rows[i - 1].temperature < @rows[i].temperature }
  claim every i in 1..@rows.size { @rows[i - 1].water <= @rows[i].water }

pub type TableError = too_short | repeated(Temperature) | falling(Temperature)

pub TableError is Shown {
  fn text(self) -> Text {
    match self {
      :too_short => "the table needs at least two rows"
      :repeated(temperature) => "there are two rows for {temperature} °C"
      :falling(temperature) => "air at {temperature} °C can't hold less water than colder air"
    }
  }
}

// The rows may come in any order.
pub fn Table.new(saturated: [Air]) -> Table {
  if saturated.size < 2 { fail TableError.too_short }

  rows = saturated.sorted_by(row => row.temperature)
  for i in 1..rows.size {
    (colder, row) = (rows[i - 1], rows[i])
    if row.temperature <= colder.temperature { fail TableError.repeated(row.temperature) }
    if row.water < colder.water { fail TableError.falling(row.temperature) }
  }

  Table { rows }
}

pub fn Table.coldest(self) -> Temperature { @rows[0].temperature }
pub fn Table.warmest(self) -> Temperature { @rows[@rows.size - 1].temperature }

pub fn Table.covers(self, temperature: Temperature) -> Bool {
  claim result == (@rows[0].temperature <= temperature <= @rows[@rows.size - 1].temperature)

  @coldest() <= temperature <= @warmest()
}

// The most water that air can hold at this temperature.
pub fn Table.capacity(self, temperature: Temperature) -> Water {
  require @covers(temperature)
  claim any i in 1..@rows.size {
    is_on_line(@rows[i - 1], @rows[i], Air { temperature, water: result })
  }

  var low = 0, high = @rows.size - 1
  while high - low > 1 {
    invariant @rows[low].temperature <= temperature <= @rows[high].temperature

    middle = (low + high) / 2
    if @rows[middle].temperature <= temperature { low = middle } else { high = middle }
  }

  interpolate(@rows[low], @rows[high], temperature)
}

// Whether the point is on the straight line between two rows, to the nearest 0.001 g/kg.
spec fn is_on_line(colder: Air, warmer: Air, point: Air) -> Bool {
  before = point.temperature.units - colder.temperature.units
  after = warmer.temperature.units - point.temperature.units
  exact = colder.water.units * after + warmer.water.units * before
  before >= 0
    and after >= 0
    and 2 * (point.water.units * (before + after) - exact).abs() <= before + after
}

// So air has one dew point: once it's saturated, it stays so at every colder temperature.
pub proof fn colder_air_never_holds_more(
  saturation: Table,
  colder: Temperature,
  warmer: Temperature,
) {
  require saturation.covers(colder), saturation.covers(warmer), colder <= warmer
  claim saturation.capacity(colder) <= saturation.capacity(warmer)

  a = Air { temperature: colder, water: saturation.capacity(colder) }
  b = Air { temperature: warmer, water: saturation.capacity(warmer) }
  if colder < warmer { curve_never_falls(saturation, a, b) }
}

fn interpolate(colder: Air, warmer: Air, temperature: Temperature) -> Water {
  require colder.temperature <= temperature <= warmer.temperature
  require colder.temperature < warmer.temperature
  claim is_on_line(colder, warmer, Air { temperature, water: result })

  rise = (warmer.water - colder.water) * (temperature - colder.temperature).units
  colder.water + rise.div((warmer.temperature - colder.temperature).units, :half_up)
}

// Places a sensor's reading on the chart.
pub fn Table.air_at(self, temperature: Temperature, humidity: Humidity) -> Air {
  require @covers(temperature)
  claim result.temperature == temperature and result.water <= @capacity(temperature)
  claim has_humidity(result.water, @capacity(temperature), humidity)
  claim if humidity == 100 { result.water == @capacity(temperature) }

  Air { temperature, water: water_content(@capacity(temperature), humidity) }
}

// Vapor's share of the air's pressure is `water / (molar_mass_ratio + water)`. This says whether
// that's above the given percentage of saturated air's share.
spec fn exceeds(water: Int, capacity: Water, humidity: Humidity) -> Bool {
  water * (molar_mass_ratio + capacity.units) * 10_000
    > humidity.units * capacity.units * (molar_mass_ratio + water)
}

// Rounded down to 0.001 g/kg.
spec fn has_humidity(water: Water, capacity: Water, humidity: Humidity) -> Bool {
  not exceeds(water.units, capacity, humidity) and exceeds(water.units + 1, capacity, humidity)
}

// Relative humidity compares vapor pressures and not masses, so air at 50% holds a little less than
// half of its capacity. The air's own pressure cancels out, since the table already reflects it.
fn water_content(capacity: Water, humidity: Humidity) -> Water {
  claim has_humidity(result, capacity, humidity)
  claim result <= capacity
  claim if humidity == 100 { result == capacity }
  claim if humidity == 0 { result == 0 }

  saturated: Humidity = 100
  numerator = molar_mass_ratio * humidity.units * capacity.units
  denominator = molar_mass_ratio * saturated.units + (saturated - humidity).units * capacity.units
  Water.units(numerator / denominator)
}
