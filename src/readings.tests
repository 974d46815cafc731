import ./fixtures { averaged, log_of, point, sea_level }
import ./sample { Sample }
import ./stamp { Stamp }

fn flaws(rows: [Text], method: Method = Method {}) -> List<Text> {
  Readings.read(log_of(rows), sea_level(), method).left_off.map(flaw => "{flaw}")
}

test "a row becomes two points on the chart" {
  expect Readings.read(log_of(["2026-01-05 07:00,20,100,-20,0.01"]), sea_level()).valid == [
    Reading {
      line: 2,
      time: "2026-01-05 07:00",
      when: Stamp { second: 1_767_596_400, hour: 1_767_596_400, has_offset: false },
      indoor: Sample { air: point(20, 14.76), humidity: 100 },
      outdoor: Sample { air: point(-20, 0), humidity: 0.01 },
    },
  ]
}

test "impossible readings are listed" {
  expect flaws([
    "2026-01-05 00:00,21,104,5,80",
    "2026-01-05 01:00,21,40,5,-1",
    "2026-01-05 02:00,-999,40,5,80",
    "2026-01-05 03:00,21,40,85,80",
    "2026-01-05 04:00,21,40,,",
    "2026-02-30 05:00,21,40,5,80",
    "2026-01-05 06:00,21,5,40,5,80",
  ])
    == [
      `line 2: indoor_rh "104" isn't between 0 and 100%`,
      `line 3: outdoor_rh "-1" isn't between 0 and 100%`,
      `line 4: indoor_c "-999" isn't between absolute zero and 1,000 °C`,
      `line 5: outdoor_c "85" is outside the table (-20.00 to 40.00 °C)`,
      "line 6: outdoor_c is missing",
      `line 7: time "2026-02-30 05:00" isn't a time such as 2026-01-31 14:00`,
      "line 8: expected 5 cells, but found 6",
    ]
}

test "a humidity that rounds to 0.00% is a dropout, indoors or outdoors, and is quoted as written" {
  zero = each("0", "0.00", "-0", "+0", "0.0049", "-0.0049", "1e-9")
  expect flaws(["2026-01-05 00:00,21,{zero},5,80", "2026-01-05 01:00,21,40,5,{zero}"]) == [
    "line 2: indoor_rh \"{zero}\" looks like a sensor dropout",
    "line 3: outdoor_rh \"{zero}\" looks like a sensor dropout",
  ]
}

test "a humidity that rounds away from zero isn't a dropout, and nor is 0 °C" {
  expect flaws(["2026-01-05 00:00,0,0.005,0,0.01", "2026-01-05 01:00,21,-0.005,5,80"])
    == [`line 3: indoor_rh "-0.005" isn't between 0 and 100%`]
}

test "an hour counts once, however it's written" {
  again = each("2026-01-05 07:00", "2026-01-05T07:59:59.5", "2026-01-05T08:00+01:00")
  expect flaws(["2026-01-05 07:00,21,40,5,80", "{again},21,40,5,80"])
    == ["line 3: time \"{again}\" repeats the hour of line 2"]
}

test "a moment counts once, even on two clocks that are half an hour apart" {
  (utc, india) = ("2026-01-05 07:00Z", "2026-01-05 12:30+05:30")
  (first, again) = each((utc, india), (india, utc))
  expect flaws(["{first},21,40,5,80", "{again},21,40,5,80"])
    == ["line 3: time \"{again}\" repeats the hour of line 2"]
}

test "hours that follow each other are all kept, on any clock and in any order" {
  offset = each("Z", "+05:30", "+05:45", "-03:30")
  stamps = ["1970-01-01 00:59", "1969-12-31 23:59", "1970-01-01 01:00"]
  expect flaws(stamps.map(stamp => "{stamp}{offset},21,40,5,80")) == []
}

test "a bad row doesn't use up its hour" {
  expect flaws(["2026-01-05 07:00,21,,5,80", "2026-01-05 07:01,21,40,5,80"])
    == ["line 2: indoor_rh is missing"]
}

test "a leap second doesn't take the next hour's place" {
  expect flaws(["2016-12-31 23:59:60,21,40,5,80", "2017-01-01 00:00,21,40,5,80"]) == []
}

test "an averaged row repeats the time only of a row that was used, and that's checked first" {
  stamps = ["07:10Z", "07:20Z", "12:50:00.5+05:30", "13:00+05:30", "07:30Z"]
  rows = stamps.map(stamp => "2026-01-05 {stamp},21,40,5,80")
  expect flaws(rows, averaged()) == [
    `line 4: time "2026-01-05 12:50:00.5+05:30" repeats the time of line 3`,
    `line 5: time "2026-01-05 13:00+05:30" repeats the hour of line 2`,
  ]
}

// With only three hours, rows often compete for one.
type ClockHour = Int where 0 <= it <= 2

type Line =
  | good(ClockHour)
  | impossible(ClockHour)
  | open_quote(ClockHour)
  | short
  | not_utf8
  | empty
  | commas

// A row's minute is its line number, so that rows can be told apart without `Reading.line`.
fn Line.bytes(self, number: Int) -> List<u8> {
  minute = number.zero_pad(2)
  match self {
    :good(hour) => concat(["2026-01-05 0{hour}:{minute},21,40,5,80"])
    :impossible(hour) => concat(["2026-01-05 0{hour}:{minute},21,40,5,101"])
    :open_quote(hour) => concat(["2026-01-05 0{hour}:{minute},21,40,5,\"80"])
    :short => concat(["21,40"])
    :not_utf8 => [0xff]
    :empty => []
    :commas => concat([",,,,"])
  }
}

type Lines = List<Line> where it.size <= 50

test "each line is an hour, is listed or is blank, and the first good row has its hour" (
  lines: Lines,
  uses_crlf: Bool,
) {
  ending = if uses_crlf { "\r\n" } else { "\n" }
  var file = concat([ending, "time,indoor_c,indoor_rh,outdoor_c,outdoor_rh"])
  var taken = List<Int>(), kept = List<(Int, Text)>(), listed = List<Int>()
  for i, line in lines {
    number = i + 3
    file += concat([ending, line.bytes(number)])
    match line {
      :empty | :commas => {}
      :good(hour) if not taken.has(hour) => {
        taken.push(hour)
        kept.push((number, "2026-01-05 0{hour}:{number.zero_pad(2)}"))
      }
      else => listed.push(number)
    }
  }

  log = Readings.read(file, sea_level())
  expect log.valid.map(reading => (reading.line, reading.time)) == kept
  expect log.left_off.map(flaw => flaw.line) == listed
}
