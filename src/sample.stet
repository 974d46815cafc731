// One sensor's temperature and humidity, and where they are on the chart.
import ./air { Air, Humidity }
import ./saturation { Table }
import ./sheet { Row, Sheet }

// No real air is at 0%, but a logger may write that when its sensor drops out.
pub type MeasuredHumidity = Humidity where it > 0

pub data Sample { air: Air, humidity: MeasuredHumidity }

pub Sample is Shown {
  fn text(self) -> Text {
    temperature = @air.temperature.text().without_trailing_zeros()
    "{temperature} °C and {@humidity.text().without_trailing_zeros()}%"
  }
}

pub spec fn Sample.is_possible(self, saturation: Table) -> Bool {
  0 < @humidity <= 100
    and saturation.covers(@air.temperature)
    and @air.water <= saturation.capacity(@air.temperature)
    and @air == saturation.air_at(@air.temperature, @humidity)
}

pub fn read_sample(log: Sheet, row: Row, place: Str, saturation: Table) -> Sample {
  claim if succeeds { result.is_possible(saturation) }

  temperature = log.cell(row, "{place}_c").covered_temperature(saturation)
  cell = log.cell(row, "{place}_rh")
  humidity = MeasuredHumidity.of(cell.humidity()) else fail cell.flaw("looks like a sensor dropout")
  Sample { air: saturation.air_at(temperature, humidity), humidity }
}

// The sensor's own two values are averaged, and the water content follows from those.
pub fn Sample.mean(samples: [Sample], saturation: Table) -> Sample {
  require samples.size > 0
  claim result.is_mean_of(samples) and result.is_possible(saturation)
  claim if samples is [only] and only.is_possible(saturation) { result == only }

  temperature = samples.sum(sample => sample.air.temperature).div(samples.size, :half_up)
  humidity = samples.sum(sample => sample.humidity).div(samples.size, :half_up)
  Sample { air: saturation.air_at(temperature, humidity), humidity }
}

pub spec fn Sample.is_mean_of(self, samples: [Sample]) -> Bool {
  degrees = samples.sum(sample => sample.air.temperature.units)
  percent = samples.sum(sample => sample.humidity.units)
  is_mean(@air.temperature.units, degrees, samples.size)
    and is_mean(@humidity.units, percent, samples.size)
}

// To the nearest whole number, with halves away from zero.
spec fn is_mean(mean: Int, total: Int, count: Int) -> Bool {
  error = 2 * (mean * count - total).abs()
  error < count or (error == count and (mean * count).abs() > total.abs())
}
