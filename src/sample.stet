// One sensor's temperature and humidity, and where they are on the chart.
import ./air { Air, Humidity }
import ./saturation { Table }
import ./setup { covered_temperature }
import ./sheet { Row, Sheet }

pub data Sample { air: Air, humidity: Humidity }

pub Sample is Shown {
  fn text(self) -> Text {
    temperature = @air.temperature.text().without_trailing_zeros()
    "{temperature} °C and {@humidity.text().without_trailing_zeros()}%"
  }
}

pub spec fn Sample.is_possible(self, saturation: Table) -> Bool {
  0 <= @humidity <= 100
    and saturation.covers(@air.temperature)
    and @air.water <= saturation.capacity(@air.temperature)
    and @air == saturation.air_at(@air.temperature, @humidity)
}

pub fn read_sample(log: Sheet, row: Row, place: Str, saturation: Table) -> Sample {
  claim if succeeds { result.is_possible(saturation) }

  temperature = covered_temperature(log.cell(row, "{place}_c"), saturation)
  humidity = log.cell(row, "{place}_rh").humidity()
  Sample { air: saturation.air_at(temperature, humidity), humidity }
}
