// When a row was logged.
import time
import ./sheet { Cell }

// Times are in seconds since 1970, and `hour` is when the hour on the logger's clock began.
//
// A time with no offset is counted as if it were UTC. Without --outdoor, that's how it's compared
// with the log's times that have one. With --outdoor, the two kinds may not meet (offsets.stet).
pub data Stamp { second: Int, hour: Int, has_offset: Bool }

pub fn read_stamp(cell: Cell) -> Stamp {
  parse(cell.text) else fail cell.flaw("isn't a time such as 2026-01-31 14:00")
}

// The text is RFC 3339, though it may leave out its seconds and its offset.
fn parse(text: Str) -> Stamp? {
  to_minute = text.first_bytes("2026-01-31 14:00".size)
  rest = text[to_minute.size..]
  seconds = if rest.starts_with(":") { "" } else { ":00" }
  full = "{to_minute.replace(" ", "T")}{seconds}{rest}"
  zoned = parse_zoned(full)
  (instant, offset) = try (zoned else parse_zoned("{full}Z"))

  // A leap second is parsed as the start of the next minute.
  second = instant.to_parts().0 - if rest.starts_with(":60") { 1 } else { 0 }
  hour = second - (second + offset * 60).floor_mod(3600)
  Stamp { second, hour, has_offset: zoned is not none }
}

fn parse_zoned(text: Str) -> (time.Timestamp, time.Offset)? {
  time.Timestamp.parse_zoned(text) catch _ { return none }
}
