fn start_of_hour(text: Str) -> Int? { parse(text)?.hour }

test "hours follow the logger's clock" {
  expect start_of_hour("2026-10-25T02:00+02:00") != start_of_hour("2026-10-25T02:00+01:00")
  expect start_of_hour(each("1970-01-01T06:01+05:30", "1970-01-01T06:59+05:30")) == 1800
  expect start_of_hour("1969-12-31 23:30") == -3600
  expect start_of_hour("9999-12-31 23:00") is not none
  expect start_of_hour(each("", "2026-01-05", "2026-01-05 24:00", "2026-01-05 07:0é")) is none
}

test "nothing after a stamp's hour moves it to another hour" {
  // In each of these, the clock's hour includes the leap second that ended 2016.
  (hour, offset, start) = each(
    ("2016-12-31 23", "", 1_483_225_200),
    ("2016-12-31T15", "-08:00", 1_483_225_200),
    ("2017-01-01T05", "+05:30", 1_483_227_000),
  )
  for minute in 0..60 {
    for seconds in ["", ":00", ":59", ":59.9999999999", ":60", ":60.5"] {
      found = start_of_hour("{hour}:{minute.zero_pad(2)}{seconds}{offset}")
      expect found == start or (found is none and seconds.starts_with(":60"))
    }
  }
}

test "a second is the same on any clock, and its fraction is ignored" {
  text = each("1970-01-01 00:01:05", "1970-01-01T00:01:05.999Z", "1970-01-01T05:31:05.5+05:30")
  expect parse(text)?.second == 65
  expect parse("1969-12-31 23:59:59.5")?.second == -1
}

test "a leap second counts as the second before it" {
  expect parse("2016-12-31 23:59:60") == parse("2016-12-31 23:59:59")
}

test "a time has an offset just if one is written, even one of zero" {
  time = each("2026-01-12 07:00", "2026-01-12T07:00:30", "2026-01-12 07:00:30.5")
  expect parse(time)?.has_offset == false
  expect parse("{time}{each("Z", "z", "+00:00", "-00:00", "+01:00", "-03:30")}")?.has_offset == true
}
