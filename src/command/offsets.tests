// With `--outdoor`, every time needs an offset, or none may have one.
import server/scenarios
import ../main { Inputs, Outcome, expect_report, refusal, run_on }

fn offset_refusal(has_one: Str, has_none: Str) -> Outcome {
  refusal(
    "{has_one} has a time with an offset, but {has_none} has one without. "
      + "With --outdoor, give every time an offset, or none"
  )
}

fn rows_at(times: Str) -> Text {
  times.words().map(time => "2026-01-12 {time},21,58\n").join("")
}

test "a room's local time isn't given weather by a time that has an offset" with scenarios {
  room = """
    time,indoor_c,indoor_rh
    2026-01-12 07:00,21,58
    """
  outdoor = """
    time,outdoor_c,outdoor_rh
    2026-01-12 07:00+01:00,-9,80
    2026-01-12 08:00+01:00,-6,80
    """
  expect run_on(Inputs { room, outdoor }, "--list --outdoor weather.csv")
    == offset_refusal("weather.csv: line 2", "log.csv: line 2")
}

test "a row counts toward mixed offsets though it's a repeat, or has no weather" with scenarios {
  (room, outdoor, has_one, has_none) = each(
    ("07:00+01:00", "06:00Z 06:00", "log.csv: line 2", "weather.csv: line 3"),
    ("07:00 07:00Z", "07:00", "log.csv: line 3", "log.csv: line 2"),
    ("07:00Z 12:00", "07:00Z", "log.csv: line 2", "log.csv: line 3"),
    ("07:00Z 12:00", "", "log.csv: line 2", "log.csv: line 3"),
    ("", "07:00 12:00Z", "weather.csv: line 3", "weather.csv: line 2"),
  )
  inputs = Inputs {
    room: "time,indoor_c,indoor_rh\n{rows_at(room)}",
    outdoor: "time,outdoor_c,outdoor_rh\n{rows_at(outdoor)}",
  }

  expect run_on(inputs, "--outdoor weather.csv {each("", "--average")}")
    == offset_refusal(has_one, has_none)
}

test "a row with a bad cell doesn't count toward mixed offsets" with scenarios {
  room = """
    time,indoor_c,indoor_rh
    2026-01-12 07:00+01:00,21,60
    2026-01-12 08:00,21,
    """
  outdoor = """
    time,outdoor_c,outdoor_rh
    2026-01-12T06:00Z,-9,80
    2026-01-12 07:00,-6,120
    """
  report = """
    Comfortable              1  100.0%
    Valid hours              1

    Condensation risk        1
    Rows left off            1
      line 3: indoor_rh is missing
    Outdoor left off         1
      line 3: outdoor_rh "120" isn't between 0 and 100%

    2026-01-12 07:00+01:00: 21 °C and 60% indoors, -9 °C and 80% outdoors. Comfortable. Condensation risk on a wall at 12.00 °C.

    """
  expect_report(Inputs { room, outdoor }, "--list --outdoor weather.csv", report)
}
