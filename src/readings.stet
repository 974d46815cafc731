// Sorts the rows of a sensor log into possible readings and ones that are left off.
import time
import ./air { Air, Humidity }
import ./saturation { Table }
import ./setup { covered_temperature }
import ./sheet { Flaw, Row, Sheet }

pub data Sample { air: Air, humidity: Humidity }
pub data Reading { time: Text, indoor: Sample, outdoor: Sample }
pub data Readings { valid: List<Reading>, left_off: List<Flaw> }

pub Sample is Shown {
  fn text(self) -> Text {
    temperature = @air.temperature.text().without_trailing_zeros()
    "{temperature} °C and {@humidity.text().without_trailing_zeros()}%"
  }
}

spec fn Sample.is_possible(self, saturation: Table) -> Bool {
  0 <= @humidity <= 100
    and saturation.covers(@air.temperature)
    and @air.water <= saturation.capacity(@air.temperature)
}

spec fn Reading.is_possible(self, saturation: Table) -> Bool {
  @indoor.is_possible(saturation) and @outdoor.is_possible(saturation)
}

// Fails only for a bad header.
pub fn Readings.read(file: [u8], saturation: Table) -> Readings {
  columns: [Str] = ["time", "indoor_c", "indoor_rh", "outdoor_c", "outdoor_rh"]
  sift(Sheet.read(file, columns), saturation)
}

fn sift(log: Sheet, saturation: Table) -> Readings {
  claim result.valid.size + result.left_off.size == log.rows.size
  claim every reading in result.valid { reading.is_possible(saturation) }

  var valid = List<Reading>(), left_off = List<Flaw>(), lines_by_hour = Map<Int, Int>()
  for row in log.rows {
    valid.push(read_row(log, row, saturation, edit lines_by_hour)) catch flaw {
      left_off.push(flaw)
    }
  }

  Readings { valid, left_off }
}

// The first valid row in each hour stands for that hour, and is noted in `lines_by_hour`.
fn read_row(log: Sheet, row: Row, saturation: Table, edit lines_by_hour: Map<Int, Int>) -> Reading {
  claim if succeeds { result.is_possible(saturation) }

  stamp = log.cell(row, "time")
  hour = start_of_hour(stamp.text) else fail stamp.flaw("isn't a time such as 2026-01-31 14:00")
  indoor = read_sample(log, row, "indoor", saturation)
  outdoor = read_sample(log, row, "outdoor", saturation)
  if lines_by_hour.get(hour) is some(line) { fail stamp.flaw("repeats the hour of line {line}") }

  lines_by_hour[hour] = row.line
  Reading { time: stamp.text, indoor, outdoor }
}

fn read_sample(log: Sheet, row: Row, place: Str, saturation: Table) -> Sample {
  claim if succeeds { result.is_possible(saturation) }

  temperature = covered_temperature(log.cell(row, "{place}_c"), saturation)
  humidity = log.cell(row, "{place}_rh").humidity()
  Sample { air: saturation.air_at(temperature, humidity), humidity }
}

// When the hour on the logger's clock began, in seconds since 1970. The stamp is RFC 3339, though
// it may leave out its seconds and its offset.
fn start_of_hour(stamp: Str) -> Int? {
  to_minute = stamp.first_bytes("2026-01-31 14:00".size)
  rest = stamp[to_minute.size..]
  seconds = if rest.starts_with(":") { "" } else { ":00" }
  full = "{to_minute.replace(" ", "T")}{seconds}{rest}"
  (instant, offset) = try (parse_zoned(full) else parse_zoned("{full}Z"))

  utc = instant.to_parts().0
  utc - (utc + offset * 60).floor_mod(3600)
}

fn parse_zoned(stamp: Str) -> (time.Timestamp, time.Offset)? {
  time.Timestamp.parse_zoned(stamp) catch _ { return none }
}
