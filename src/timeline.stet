// The hours that rows already stand for. An hour is given by when it begins, in seconds since 1970.
// That needn't be on a UTC hour, since some clocks are 30 or 45 minutes out of step with it.

pub spec fn overlap(a: Int, b: Int) -> Bool { a < b + 3600 and b < a + 3600 }

pub data Entry { hour: Int, line: Int }

// Each entry is filed under the UTC hour in which it begins.
pub type Timeline { entries: Map<Int, Entry> }
  claim every key, entry in @entries { key == slot(entry.hour) }

fn slot(hour: Int) -> Int { hour.floor_div(3600) }

pub spec fn Timeline.has(self, hour: Int) -> Bool {
  @entries.get(slot(hour)) is some(entry) and entry.hour == hour
}

pub fn Timeline.new() -> Timeline {
  claim every hour: Int { not result.has(hour) }

  Timeline { entries: Map() }
}

pub fn Timeline.overlapping(self, hour: Int) -> Entry? {
  claim if result is some(entry) { @has(entry.hour) and overlap(entry.hour, hour) }
  claim if result is none {
    every other: Int { not (@has(other) and overlap(other, hour)) }
  }

  for near in [slot(hour) - 1, slot(hour), slot(hour) + 1] {
    if @entries.get(near) is some(entry) and (entry.hour - hour).abs() < 3600 { return entry }
  }

  none
}

pub fn Timeline.add(edit self, entry: Entry) {
  proved require every other: Int { not (@has(other) and overlap(other, entry.hour)) }
  claim every hour: Int { @has(hour) == (hour == entry.hour or (old self).has(hour)) }

  @entries[slot(entry.hour)] = entry
}
