// Outdoor readings from a file of their own, and which of them goes with a moment indoors.
import ./observation { Observation, has_kind, observation_in }
import ./offsets { Offsets }
import ./saturation { Table }
import ./sheet { Flaw, Row, Sheet, lines_below_header }

const columns: [Str] = ["time", "outdoor_c", "outdoor_rh"]
const max_gap_seconds = 3600

pub type Weather {
  pub readonly valid: List<Observation>,
  pub readonly left_off: List<Flaw>,
  pub readonly offsets: Offsets,  // counts repeats too
}
  claim every kept in @valid { @offsets.line(kept.when.has_offset) is not none }
  claim @valid.strictly_sorted((a, b) => a.when.second < b.when.second)

pub spec fn Weather.is_possible(self, saturation: Table) -> Bool {
  every kept in @valid { kept.sample.is_possible(saturation) }
}

// Each of these lines is either valid or listed, once, and no other line is.
spec fn Weather.accounts_for(self, lines: [Int]) -> Bool {
  is_permutation(@valid.map(kept => kept.line) + @left_off.map(flaw => flaw.line), lines)
}

// Every observation is what its row says, and a good row is only left off if one has its second.
spec fn are_read_from(valid: [Observation], log: Sheet, rows: [Row], saturation: Table) -> Bool {
  (every kept in valid {
    any row in rows { observation_in(log, row, "outdoor", saturation) == kept }
  })
    and every row in rows {
      if observation_in(log, row, "outdoor", saturation) is some(good) {
        any kept in valid { kept.when.second == good.when.second }
      }
    }
}

// A kind of time is noted exactly when a good row has it.
spec fn are_noted_from(offsets: Offsets, log: Sheet, rows: [Row], saturation: Table) -> Bool {
  every has_offset in [true, false] {
    (offsets.line(has_offset) is not none) == has_kind(log, rows, "outdoor", saturation, has_offset)
  }
}

// Fails only for a bad header.
pub fn Weather.read(file: [u8], saturation: Table) -> Weather {
  claim if succeeds { result.accounts_for(lines_below_header(file)) }
  claim if succeeds { result.is_possible(saturation) }
  claim if Sheet.read(file, columns) returns log {
    succeeds
      and are_read_from(result.valid, log, log.rows, saturation)
      and are_noted_from(result.offsets, log, log.rows, saturation)
  }

  sift(Sheet.read(file, columns), saturation)
}

fn sift(log: Sheet, saturation: Table) -> Weather {
  claim result.accounts_for(log.rows.map(row => row.line))
  claim result.is_possible(saturation)
  claim are_read_from(result.valid, log, log.rows, saturation)
  claim are_noted_from(result.offsets, log, log.rows, saturation)

  var valid = List<Observation>(), left_off = List<Flaw>()
  var line_at = Map<Int, Int>(), offsets = Offsets {}
  for at, row in log.rows {
    // Each row so far is valid or is listed.
    invariant is_permutation(
      valid.map(kept => kept.line) + left_off.map(flaw => flaw.line),
      log.rows[..at].map(done => done.line),
    )

    // `line_at` has just the seconds that were kept, so none is kept twice.
    invariant every kept in valid { line_at.has(kept.when.second) }
    invariant every second, _ in line_at {
      any kept in valid { kept.when.second == second }
    }

    invariant valid.all_distinct(kept => kept.when.second)

    // No good row so far was left off without cause.
    invariant are_read_from(valid, log, log.rows[..at], saturation)

    // `offsets` has just the kinds of time in the good rows so far.
    invariant are_noted_from(offsets, log, log.rows[..at], saturation)

    valid.push(read_new_row(log, row, saturation, edit line_at, edit offsets)) catch flaw {
      left_off.push(flaw)
    }
  }

  valid.sort_by_int(kept => kept.when.second)
  Weather { valid, left_off, offsets }
}

// The first valid row at each second is kept, and is noted in `line_at`.
fn read_new_row(
  log: Sheet,
  row: Row,
  saturation: Table,
  edit line_at: Map<Int, Int>,
  edit offsets: Offsets,
) -> Observation {
  observation = Observation.read(log, row, "outdoor", saturation)
  offsets.note(observation.when.has_offset, row.line)
  if line_at.get(observation.when.second) is some(line) {
    fail log.cell(row, "time").flaw("repeats the time of line {line}")
  }

  line_at[observation.when.second] = row.line
  observation
}

// It's within an hour, and every other valid one is further away, or as far away and later.
pub spec fn Weather.is_nearest(self, chosen: Observation, second: Int) -> Bool {
  gap = (chosen.when.second - second).abs()
  gap <= 3600 and every other in @valid {
    other_gap = (other.when.second - second).abs()
    gap < other_gap or (gap == other_gap and chosen.when.second <= other.when.second)
  }
}

pub fn Weather.nearest(self, second: Int) -> Observation? {
  claim if result is some(chosen) { @valid.has(chosen) and @is_nearest(chosen, second) }
  claim if result is none {
    every other in @valid { (other.when.second - second).abs() > 3600 }
  }

  next = @valid.partition_point(kept => kept.when.second < second)
  neighbors = @valid[max(next - 1, 0)..min(next + 1, @valid.size)]

  // In a tie, `min_by` gives the first, which is the earlier.
  closest = try neighbors.min_by(kept => (kept.when.second - second).abs())
  if (closest.when.second - second).abs() <= max_gap_seconds { closest } else { none }
}
