// When a row was logged.
import time
import ./sheet { Cell }

// Both are in seconds since 1970. `hour` is when the hour on the logger's clock began.
pub data Stamp { second: Int, hour: Int }

pub fn read_stamp(cell: Cell) -> Stamp {
  parse(cell.text) else fail cell.flaw("isn't a time such as 2026-01-31 14:00")
}

// The text is RFC 3339, though it may leave out its seconds and its offset.
fn parse(text: Str) -> Stamp? {
  to_minute = text.first_bytes("2026-01-31 14:00".size)
  rest = text[to_minute.size..]
  seconds = if rest.starts_with(":") { "" } else { ":00" }
  full = "{to_minute.replace(" ", "T")}{seconds}{rest}"
  (instant, offset) = try (parse_zoned(full) else parse_zoned("{full}Z"))

  // A leap second is parsed as the start of the next minute.
  second = instant.to_parts().0 - if rest.starts_with(":60") { 1 } else { 0 }
  Stamp { second, hour: second - (second + offset * 60).floor_mod(3600) }
}

fn parse_zoned(text: Str) -> (time.Timestamp, time.Offset)? {
  time.Timestamp.parse_zoned(text) catch _ { return none }
}
