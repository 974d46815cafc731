// What one row of a log says about one place, indoors or outdoors.
import ./offsets { Offsets }
import ./sample { Sample, read_sample }
import ./saturation { Table }
import ./sheet { Flaw, Row, Sheet }
import ./stamp { Stamp, read_stamp }

pub data Observation { line: Int, when: Stamp, sample: Sample }

// `place` is how the sample's columns begin: "indoor" or "outdoor".
pub fn Observation.read(log: Sheet, row: Row, place: Str, saturation: Table) -> Observation {
  claim if succeeds {
    result.sample.is_possible(saturation) and result.line == row.line
  }

  claim if fails Flaw(flaw) { flaw.line == row.line }

  when = read_stamp(log.cell(row, "time"))
  Observation { line: row.line, when, sample: read_sample(log, row, place, saturation) }
}

pub spec fn observation_in(log: Sheet, row: Row, place: Str, saturation: Table) -> Observation? {
  Observation.read(log, row, place, saturation) catch _ { return none }
}

// Whether a row whose own cells are valid has this kind of time, even if it's then left off.
pub spec fn has_kind(
  log: Sheet,
  rows: [Row],
  place: Str,
  saturation: Table,
  has_offset: Bool,
) -> Bool {
  any row in rows {
    observation_in(log, row, place, saturation)?.when.has_offset == has_offset
  }
}

// `offsets` has just the kinds of time in these rows.
pub spec fn are_noted_from(
  offsets: Offsets,
  log: Sheet,
  rows: [Row],
  place: Str,
  saturation: Table,
) -> Bool {
  every has_offset in [true, false] {
    (offsets.line(has_offset) is not none) == has_kind(log, rows, place, saturation, has_offset)
  }
}
