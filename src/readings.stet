// Sorts the rows of a sensor log into possible readings and ones that are left off.
import ./observation { are_noted_from, has_kind }
import ./offsets { MixedOffsets, find_mixed }
import ./reading { Method, Reading, reading_in }
import ./saturation { Table }
import ./sheet { Flaw, Row, Sheet, lines_below_header }
import ./sieve { Sieve }
import ./timeline { overlap }

pub data Readings {
  valid: List<Reading>,  // the rows that are used, which only share an hour if they're averaged
  left_off: List<Flaw>,
  is_averaged: Bool = false,
  outdoor_left_off: List<Flaw>? = none,  // none if there's no outdoor file
}

pub spec fn Readings.follows(self, method: Method) -> Bool {
  @is_averaged == method.is_averaged and match method.weather {
    none => @outdoor_left_off is none
    some(given) => @outdoor_left_off == given.left_off
      and every reading in @valid { reading.has_nearest(given) }
  }
}

// A row's weather is never chosen by comparing a time that has an offset with one that has none.
spec fn Readings.has_one_kind_of_time(self, method: Method) -> Bool {
  if method.weather is some(given) {
    every reading in @valid {
      every other in given.valid { other.when.has_offset == reading.when.has_offset }
    }
  } else {
    true
  }
}

// Each of these lines is either used or listed, once, and no other line is.
spec fn Readings.accounts_for(self, lines: [Int]) -> Bool {
  is_permutation(@valid.map(reading => reading.line) + @left_off.map(flaw => flaw.line), lines)
}

// No moment is in two hours, even if their clocks differ by part of an hour. Rows that are averaged
// may share an hour, but not a second.
spec fn clash(a: Reading, b: Reading, is_averaged: Bool) -> Bool {
  (is_averaged and a.when.second == b.when.second)
    or (overlap(a.when.hour, b.when.hour) and not (is_averaged and a.when.hour == b.when.hour))
}

spec fn has_no_clash(readings: [Reading], is_averaged: Bool) -> Bool {
  every i in 0..readings.size {
    every j in 0..i { not clash(readings[j], readings[i], is_averaged) }
  }
}

// Every reading is what its row says, and a good row is only left off if it clashes with one.
spec fn are_read_from(
  readings: [Reading],
  log: Sheet,
  rows: [Row],
  saturation: Table,
  method: Method,
) -> Bool {
  (every reading in readings {
    any row in rows { reading_in(log, row, saturation, method) == reading }
  })
    and every row in rows {
      if reading_in(log, row, saturation, method) is some(good) {
        any kept in readings { clash(kept, good, method.is_averaged) }
      }
    }
}

spec fn mixes_offsets(log: Sheet, saturation: Table, method: Method) -> Bool {
  method.weather is some(given) and every has_offset in [true, false] {
    has_kind(log, log.rows, "indoor", saturation, has_offset)
      or given.offsets.line(has_offset) is not none
  }
}

// Fails for a bad header, or if there's an outdoor file and only some times have an offset.
pub fn Readings.read(file: [u8], saturation: Table, method: Method = Method {}) -> Readings {
  proved require method.is_possible(saturation)
  claim if succeeds { result.accounts_for(lines_below_header(file)) }
  claim if succeeds {
    every reading in result.valid { reading.is_possible(saturation) }
  }

  claim if succeeds { result.follows(method) }
  claim if succeeds { has_no_clash(result.valid, method.is_averaged) }

  claim if succeeds { result.has_one_kind_of_time(method) }

  claim if Sheet.read(file, method.columns()) returns log {
    if mixes_offsets(log, saturation, method) {
      fails MixedOffsets
    } else {
      succeeds and are_read_from(result.valid, log, log.rows, saturation, method)
    }
  }

  log = Sheet.read(file, method.columns())
  var valid = List<Reading>(), left_off = List<Flaw>()
  var sieve = Sieve(if method.is_averaged { :whole_hours } else { :one_per_hour })
  for at, row in log.rows {
    // Each row so far is used or is listed, and no good one was left off without cause.
    invariant is_permutation(
      valid.map(reading => reading.line) + left_off.map(flaw => flaw.line),
      log.rows[..at].map(done => done.line),
    )

    invariant are_read_from(valid, log, log.rows[..at], saturation, method)
    invariant every kept in valid { kept.is_possible(saturation) }
    invariant has_no_clash(valid, method.is_averaged)

    // The sieve has seen just these rows.
    invariant sieve.used == valid.map(kept => kept.when)
    invariant are_noted_from(sieve.offsets, log, log.rows[..at], "indoor", saturation)
    invariant every kept in valid { sieve.offsets.line(kept.when.has_offset) is not none }

    {
      indoors = sieve.observe(log, row, "indoor", saturation)
      reading = Reading(indoors, log, row, saturation, method)
      sieve.admit(log, row, reading.when)
      valid.push(reading)
    } catch flaw {
      left_off.push(flaw)
    }
  }

  if method.weather is some(given) and find_mixed(sieve.offsets, given.offsets) is some(mixed) {
    fail mixed
  }

  outdoor_left_off = method.weather?.left_off
  Readings { valid, left_off, is_averaged: method.is_averaged, outdoor_left_off }
}
