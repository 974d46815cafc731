// Sorts the rows of a sensor log into possible readings and ones that are left off.
import ./sample { Sample, read_sample }
import ./saturation { Table }
import ./sheet { Flaw, Row, Sheet, lines_below_header }
import ./stamp { read_stamp }
import ./timeline { Timeline, overlap }

pub data Reading {
  line: Int,
  second: Int,  // when it was logged, in seconds since 1970
  hour: Int,    // when its hour began, likewise
  time: Text,
  indoor: Sample,
  outdoor: Sample,
}

pub data Readings { valid: List<Reading>, left_off: List<Flaw> }

spec fn Reading.is_possible(self, saturation: Table) -> Bool {
  @indoor.is_possible(saturation) and @outdoor.is_possible(saturation)
}

const columns: [Str] = ["time", "indoor_c", "indoor_rh", "outdoor_c", "outdoor_rh"]

// Each of these lines is either an hour or listed, once, and no other line is.
spec fn Readings.accounts_for(self, lines: [Int]) -> Bool {
  is_permutation(@valid.map(reading => reading.line) + @left_off.map(flaw => flaw.line), lines)
}

// No moment is in two hours, even if their clocks differ by part of an hour.
spec fn has_each_hour_once(readings: [Reading]) -> Bool {
  every i in 0..readings.size {
    every j in 0..i { not overlap(readings[j].hour, readings[i].hour) }
  }
}

// Every hour is what its row says, and a good row is only left off if its hour overlaps another.
spec fn are_read_from(readings: [Reading], log: Sheet, rows: [Row], saturation: Table) -> Bool {
  (every reading in readings {
    any row in rows { reading_in(log, row, saturation) == reading }
  })
    and every row in rows {
      if reading_in(log, row, saturation) is some(good) {
        any kept in readings { overlap(kept.hour, good.hour) }
      }
    }
}

spec fn reading_in(log: Sheet, row: Row, saturation: Table) -> Reading? {
  read_row(log, row, saturation) catch _ { return none }
}

// Fails only for a bad header.
pub fn Readings.read(file: [u8], saturation: Table) -> Readings {
  claim if succeeds { result.accounts_for(lines_below_header(file)) }
  claim if succeeds {
    every reading in result.valid { reading.is_possible(saturation) }
  }

  claim if succeeds { has_each_hour_once(result.valid) }
  claim if Sheet.read(file, columns) returns log {
    succeeds and are_read_from(result.valid, log, log.rows, saturation)
  }

  sift(Sheet.read(file, columns), saturation)
}

fn sift(log: Sheet, saturation: Table) -> Readings {
  claim result.valid.size + result.left_off.size == log.rows.size
  claim result.accounts_for(log.rows.map(row => row.line))
  claim every reading in result.valid { reading.is_possible(saturation) }
  claim has_each_hour_once(result.valid)
  claim are_read_from(result.valid, log, log.rows, saturation)

  var valid = List<Reading>(), left_off = List<Flaw>(), taken = Timeline()
  for at, row in log.rows {
    // Each row so far is an hour or is listed.
    invariant is_permutation(
      valid.map(reading => reading.line) + left_off.map(flaw => flaw.line),
      log.rows[..at].map(done => done.line),
    )

    // `taken` has just the hours that were kept.
    invariant every kept in valid { taken.has(kept.hour) }
    invariant every hour: Int {
      if taken.has(hour) {
        any kept in valid { kept.hour == hour }
      }
    }

    // No good row so far was left off without cause.
    invariant are_read_from(valid, log, log.rows[..at], saturation)

    valid.push(read_new_hour(log, row, saturation, edit taken)) catch flaw { left_off.push(flaw) }
  }

  Readings { valid, left_off }
}

// The first valid row in each hour stands for that hour, and is noted in `taken`.
fn read_new_hour(log: Sheet, row: Row, saturation: Table, edit taken: Timeline) -> Reading {
  reading = read_row(log, row, saturation)
  if taken.overlapping(reading.hour) is some(other) {
    fail log.cell(row, "time").flaw("repeats the hour of line {other.line}")
  }

  taken.add(timeline.Entry { hour: reading.hour, line: row.line })
  reading
}

fn read_row(log: Sheet, row: Row, saturation: Table) -> Reading {
  claim if succeeds { result.is_possible(saturation) and result.line == row.line }
  claim if fails Flaw(flaw) { flaw.line == row.line }

  time = log.cell(row, "time")
  when = read_stamp(time)
  indoor = read_sample(log, row, "indoor", saturation)
  outdoor = read_sample(log, row, "outdoor", saturation)
  Reading { line: row.line, second: when.second, hour: when.hour, time: time.text, indoor, outdoor }
}
