// What's remembered of a log's rows so far: the kinds of time that they have, and the times that
// are used up. A row is first observed, and is admitted only once nothing else can leave it off.
import ./observation { Observation }
import ./offsets { Offsets }
import ./saturation { Table }
import ./sheet { Flaw, Row, Sheet }
import ./stamp { Stamp }
import ./timeline { Timeline, overlap }

// How close together the rows that are used may be.
pub type Spacing =
  | one_per_second
  | one_per_hour
  | whole_hours  // one per second, and rows may share an hour but not a part of one

pub spec fn Spacing.forbids(self, a: Stamp, b: Stamp) -> Bool {
  match self {
    :one_per_second => a.second == b.second
    :one_per_hour => overlap(a.hour, b.hour)
    :whole_hours => a.second == b.second or (overlap(a.hour, b.hour) and a.hour != b.hour)
  }
}

pub type Sieve {
  pub readonly spacing: Spacing,
  pub readonly offsets: Offsets = Offsets {},
  pub readonly used: ProofOnly<List<Stamp>> = proof_only([]),
  line_at: Map<Int, Int> = Map(),  // the row at each second
  hours: Timeline = Timeline(),    // the first row of each hour
}
  // `line_at` and `hours` have just what was used, if the spacing needs them at all.
  claim every when in @used { @spacing == :one_per_hour or @line_at.has(when.second) }
  claim every second, _ in @line_at {
    any when in @used { when.second == second }
  }
  claim every when in @used { @spacing == :one_per_second or @hours.has(when.hour) }
  claim every hour: Int {
    if @hours.has(hour) {
      any when in @used { when.hour == hour }
    }
  }
  // Hours that were used are the same or apart, so joining one never overlaps another.
  claim every a in @used {
    every b in @used {
      @spacing == :one_per_second or a.hour == b.hour or not overlap(a.hour, b.hour)
    }
  }

pub fn Sieve.new(spacing: Spacing) -> Sieve { Sieve { spacing } }

// Reads a row's own cells. If they're valid, its kind of time counts even if it's never admitted.
pub fn Sieve.observe(
  edit self,
  log: Sheet,
  row: Row,
  place: Str,
  saturation: Table,
) -> Observation {
  observation = Observation.read(log, row, place, saturation)
  @offsets.note(observation.when.has_offset, row.line)
  observation
}

// Uses up the row's time, or fails if it repeats a row that was admitted.
pub fn Sieve.admit(edit self, log: Sheet, row: Row, when: Stamp) {
  claim fails == any other in old @used { @spacing.forbids(other, when) }
  claim @used == if succeeds { old @used + [when] } else { old @used }
  claim if fails Flaw(flaw) { flaw.line == row.line }

  if @spacing != :one_per_hour and @line_at.get(when.second) is some(line) {
    fail log.cell(row, "time").flaw("repeats the time of line {line}")
  }

  if @spacing != :one_per_second {
    match @hours.overlapping(when.hour) {
      none => @hours.add(timeline.Entry { hour: when.hour, line: row.line })
      some(same) if @spacing == :whole_hours and same.hour == when.hour => {}
      some(other) => fail log.cell(row, "time").flaw("repeats the hour of line {other.line}")
    }
  }

  if @spacing != :one_per_hour { @line_at[when.second] = row.line }
  @used = proof_only(@used + [when])
}
