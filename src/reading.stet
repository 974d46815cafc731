// One row of the room's log, with the weather that goes with it.
import ./observation { Observation, observation_in }
import ./sample { Sample, read_sample }
import ./saturation { Table }
import ./sheet { Flaw, Row, Sheet }
import ./stamp { Stamp }
import ./weather { Weather }

// How a log is to be read. If there's `weather`, the log's own outdoor columns are ignored.
pub data Method { is_averaged: Bool = false, weather: Weather? = none }

pub spec fn Method.is_possible(self, saturation: Table) -> Bool {
  if @weather is some(given) { given.is_possible(saturation) } else { true }
}

const indoor_columns: [Str] = ["time", "indoor_c", "indoor_rh"]
const all_columns: [Str] = ["time", "indoor_c", "indoor_rh", "outdoor_c", "outdoor_rh"]

pub fn Method.columns(self) -> [Str] {
  if @weather is none { all_columns } else { indoor_columns }
}

pub data Reading {
  line: Int,
  time: Text,  // as it was written
  when: Stamp,
  indoor: Sample,
  outdoor: Sample,
}

pub spec fn Reading.is_possible(self, saturation: Table) -> Bool {
  @indoor.is_possible(saturation) and @outdoor.is_possible(saturation)
}

pub spec fn Reading.has_nearest(self, given: Weather) -> Bool {
  any chosen in given.valid {
    chosen.sample == @outdoor and given.is_nearest(chosen, @when.second)
  }
}

// Pairs what a row says about the room with the outdoor air at that time.
pub fn Reading.new(
  indoors: Observation,
  log: Sheet,
  row: Row,
  saturation: Table,
  method: Method,
) -> Reading {
  claim if succeeds and method.is_possible(saturation) { result.outdoor.is_possible(saturation) }
  claim if succeeds and method.weather is some(given) { result.has_nearest(given) }
  claim if succeeds { result.line == row.line }
  claim if fails Flaw(flaw) { flaw.line == row.line }

  time = log.cell(row, "time")
  outdoor = match method.weather {
    none => read_sample(log, row, "outdoor", saturation)
    some(given) => given.nearest(indoors.when.second)?.sample
      else fail time.flaw("has no outdoor reading within an hour")
  }

  Reading { line: row.line, time: time.text, when: indoors.when, indoor: indoors.sample, outdoor }
}

pub spec fn reading_in(log: Sheet, row: Row, saturation: Table, method: Method) -> Reading? {
  indoors = try observation_in(log, row, "indoor", saturation)
  Reading(indoors, log, row, saturation, method) catch _ { return none }
}
