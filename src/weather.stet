// Outdoor readings from a file of their own, and which of them goes with a moment indoors.
import ./observation { Observation, are_noted_from, observation_in }
import ./offsets { Offsets }
import ./saturation { Table }
import ./sheet { Flaw, Row, Sheet, lines_below_header }
import ./sieve { Sieve }

const columns: [Str] = ["time", "outdoor_c", "outdoor_rh"]
const max_gap_seconds = 3600

pub type Weather {
  pub readonly valid: List<Observation>,
  pub readonly left_off: List<Flaw>,
  pub readonly offsets: Offsets,  // counts repeats too
}
  claim every kept in @valid { @offsets.line(kept.when.has_offset) is not none }
  claim @valid.strictly_sorted((a, b) => a.when.second < b.when.second)

pub spec fn Weather.is_possible(self, saturation: Table) -> Bool {
  every kept in @valid { kept.sample.is_possible(saturation) }
}

// Each of these lines is either valid or listed, once, and no other line is.
spec fn Weather.accounts_for(self, lines: [Int]) -> Bool {
  is_permutation(@valid.map(kept => kept.line) + @left_off.map(flaw => flaw.line), lines)
}

// Every observation is what its row says, and a good row is only left off if one has its second.
spec fn are_read_from(valid: [Observation], log: Sheet, rows: [Row], saturation: Table) -> Bool {
  (every kept in valid {
    any row in rows { observation_in(log, row, "outdoor", saturation) == kept }
  })
    and every row in rows {
      if observation_in(log, row, "outdoor", saturation) is some(good) {
        any kept in valid { kept.when.second == good.when.second }
      }
    }
}

// Fails only for a bad header.
pub fn Weather.read(file: [u8], saturation: Table) -> Weather {
  claim if succeeds { result.accounts_for(lines_below_header(file)) }
  claim if succeeds { result.is_possible(saturation) }
  claim if Sheet.read(file, columns) returns log {
    succeeds
      and are_read_from(result.valid, log, log.rows, saturation)
      and are_noted_from(result.offsets, log, log.rows, "outdoor", saturation)
  }

  log = Sheet.read(file, columns)
  var valid = List<Observation>(), left_off = List<Flaw>(), sieve = Sieve(:one_per_second)
  for at, row in log.rows {
    // Each row so far is valid or is listed, and no good one was left off without cause.
    invariant is_permutation(
      valid.map(kept => kept.line) + left_off.map(flaw => flaw.line),
      log.rows[..at].map(done => done.line),
    )

    invariant are_read_from(valid, log, log.rows[..at], saturation)
    invariant every kept in valid { kept.sample.is_possible(saturation) }
    invariant valid.all_distinct(kept => kept.when.second)

    // The sieve has seen just these rows.
    invariant sieve.used == valid.map(kept => kept.when)
    invariant are_noted_from(sieve.offsets, log, log.rows[..at], "outdoor", saturation)

    {
      outdoors = sieve.observe(log, row, "outdoor", saturation)
      sieve.admit(log, row, outdoors.when)
      valid.push(outdoors)
    } catch flaw {
      left_off.push(flaw)
    }
  }

  valid.sort_by_int(kept => kept.when.second)
  Weather { valid, left_off, offsets: sieve.offsets }
}

// It's within an hour, and every other valid one is further away, or as far away and later.
pub spec fn Weather.is_nearest(self, chosen: Observation, second: Int) -> Bool {
  gap = (chosen.when.second - second).abs()
  gap <= 3600 and every other in @valid {
    other_gap = (other.when.second - second).abs()
    gap < other_gap or (gap == other_gap and chosen.when.second <= other.when.second)
  }
}

pub fn Weather.nearest(self, second: Int) -> Observation? {
  claim if result is some(chosen) { @valid.has(chosen) and @is_nearest(chosen, second) }
  claim if result is none {
    every other in @valid { (other.when.second - second).abs() > 3600 }
  }

  next = @valid.partition_point(kept => kept.when.second < second)
  neighbors = @valid[max(next - 1, 0)..min(next + 1, @valid.size)]

  // In a tie, `min_by` gives the first, which is the earlier.
  closest = try neighbors.min_by(kept => (kept.when.second - second).abs())
  if (closest.when.second - second).abs() <= max_gap_seconds { closest } else { none }
}
