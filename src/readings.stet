// Sorts the rows of a sensor log into possible readings and ones that are left off.
import time
import ./air { Air, Humidity }
import ./saturation { Table }
import ./setup { covered_temperature }
import ./sheet { Flaw, Row, Sheet, lines_below_header }
import ./timeline { Timeline, overlap }

pub data Sample { air: Air, humidity: Humidity }

pub data Reading {
  line: Int,
  hour: Int,  // when its hour began, in seconds since 1970
  time: Text,
  indoor: Sample,
  outdoor: Sample,
}

pub data Readings { valid: List<Reading>, left_off: List<Flaw> }

pub Sample is Shown {
  fn text(self) -> Text {
    temperature = @air.temperature.text().without_trailing_zeros()
    "{temperature} °C and {@humidity.text().without_trailing_zeros()}%"
  }
}

spec fn Sample.is_possible(self, saturation: Table) -> Bool {
  0 <= @humidity <= 100
    and saturation.covers(@air.temperature)
    and @air.water <= saturation.capacity(@air.temperature)
    and @air == saturation.air_at(@air.temperature, @humidity)
}

spec fn Reading.is_possible(self, saturation: Table) -> Bool {
  @indoor.is_possible(saturation) and @outdoor.is_possible(saturation)
}

const columns: [Str] = ["time", "indoor_c", "indoor_rh", "outdoor_c", "outdoor_rh"]

// Each of these lines is either an hour or listed, once, and no other line is.
spec fn Readings.accounts_for(self, lines: [Int]) -> Bool {
  is_permutation(@valid.map(reading => reading.line) + @left_off.map(flaw => flaw.line), lines)
}

// No moment is in two hours, even if their clocks differ by part of an hour.
spec fn has_each_hour_once(readings: [Reading]) -> Bool {
  every i in 0..readings.size {
    every j in 0..i { not overlap(readings[j].hour, readings[i].hour) }
  }
}

// Every hour is what its row says, and a good row is only left off if its hour overlaps another.
spec fn are_read_from(readings: [Reading], log: Sheet, rows: [Row], saturation: Table) -> Bool {
  (every reading in readings {
    any row in rows { reading_in(log, row, saturation) == reading }
  })
    and every row in rows {
      if reading_in(log, row, saturation) is some(good) {
        any kept in readings { overlap(kept.hour, good.hour) }
      }
    }
}

spec fn reading_in(log: Sheet, row: Row, saturation: Table) -> Reading? {
  read_row(log, row, saturation) catch _ { return none }
}

// Fails only for a bad header.
pub fn Readings.read(file: [u8], saturation: Table) -> Readings {
  claim if succeeds { result.accounts_for(lines_below_header(file)) }
  claim if succeeds {
    every reading in result.valid { reading.is_possible(saturation) }
  }

  claim if succeeds { has_each_hour_once(result.valid) }
  claim if Sheet.read(file, columns) returns log {
    succeeds and are_read_from(result.valid, log, log.rows, saturation)
  }

  sift(Sheet.read(file, columns), saturation)
}

fn sift(log: Sheet, saturation: Table) -> Readings {
  claim result.valid.size + result.left_off.size == log.rows.size
  claim result.accounts_for(log.rows.map(row => row.line))
  claim every reading in result.valid { reading.is_possible(saturation) }
  claim has_each_hour_once(result.valid)
  claim are_read_from(result.valid, log, log.rows, saturation)

  var valid = List<Reading>(), left_off = List<Flaw>(), taken = Timeline()
  for at, row in log.rows {
    // Each row so far is an hour or is listed.
    invariant is_permutation(
      valid.map(reading => reading.line) + left_off.map(flaw => flaw.line),
      log.rows[..at].map(done => done.line),
    )

    // `taken` has just the hours that were kept.
    invariant every kept in valid { taken.has(kept.hour) }
    invariant every hour: Int {
      if taken.has(hour) {
        any kept in valid { kept.hour == hour }
      }
    }

    // No good row so far was left off without cause.
    invariant are_read_from(valid, log, log.rows[..at], saturation)

    valid.push(read_new_hour(log, row, saturation, edit taken)) catch flaw { left_off.push(flaw) }
  }

  Readings { valid, left_off }
}

// The first valid row in each hour stands for that hour, and is noted in `taken`.
fn read_new_hour(log: Sheet, row: Row, saturation: Table, edit taken: Timeline) -> Reading {
  reading = read_row(log, row, saturation)
  if taken.overlapping(reading.hour) is some(other) {
    fail log.cell(row, "time").flaw("repeats the hour of line {other.line}")
  }

  taken.add(timeline.Entry { hour: reading.hour, line: row.line })
  reading
}

fn read_row(log: Sheet, row: Row, saturation: Table) -> Reading {
  claim if succeeds { result.is_possible(saturation) and result.line == row.line }
  claim if fails Flaw(flaw) { flaw.line == row.line }

  stamp = log.cell(row, "time")
  hour = start_of_hour(stamp.text) else fail stamp.flaw("isn't a time such as 2026-01-31 14:00")
  indoor = read_sample(log, row, "indoor", saturation)
  outdoor = read_sample(log, row, "outdoor", saturation)
  Reading { line: row.line, hour, time: stamp.text, indoor, outdoor }
}

fn read_sample(log: Sheet, row: Row, place: Str, saturation: Table) -> Sample {
  claim if succeeds { result.is_possible(saturation) }

  temperature = covered_temperature(log.cell(row, "{place}_c"), saturation)
  humidity = log.cell(row, "{place}_rh").humidity()
  Sample { air: saturation.air_at(temperature, humidity), humidity }
}

// When the hour on the logger's clock began, in seconds since 1970. The stamp is RFC 3339, though
// it may leave out its seconds and its offset.
fn start_of_hour(stamp: Str) -> Int? {
  to_minute = stamp.first_bytes("2026-01-31 14:00".size)
  rest = stamp[to_minute.size..]
  seconds = if rest.starts_with(":") { "" } else { ":00" }
  full = "{to_minute.replace(" ", "T")}{seconds}{rest}"
  (instant, offset) = try (parse_zoned(full) else parse_zoned("{full}Z"))

  // A leap second is parsed as the start of the next minute.
  utc = instant.to_parts().0 - if rest.starts_with(":60") { 1 } else { 0 }
  utc - (utc + offset * 60).floor_mod(3600)
}

fn parse_zoned(stamp: Str) -> (time.Timestamp, time.Offset)? {
  time.Timestamp.parse_zoned(stamp) catch _ { return none }
}
