// `--outdoor`, which takes the weather from a file of its own.
import server/scenarios { CommandResult }
import ../main { Inputs, expect_report, refusal, run_on, with_zeros }

test "--outdoor gives each row the nearest weather, and a row with none doesn't use up its hour"
    with scenarios {
  room = """
    time,indoor_c,indoor_rh
    2026-07-10 10:59:59,28,35
    2026-07-10 11:00,28,35
    2026-07-10 12:30,28,35
    2026-07-10 12:40,28,35
    2026-07-10 14:10,28,35
    2026-07-10 14:50,28,35
    """
  outdoor = """
    time,outdoor_c,outdoor_rh
    2026-07-10 12:00,18,60
    2026-07-10 13:00,30,35
    2026-07-10 15:45,32,30
    """
  report = """
    Let in outdoor air       2   66.7%
    Cool                     1   33.3%
    Valid hours              3

    Condensation risk        0
    Rows left off            3
      line 2: time "2026-07-10 10:59:59" has no outdoor reading within an hour
      line 5: time "2026-07-10 12:40" repeats the hour of line 4
      line 6: time "2026-07-10 14:10" has no outdoor reading within an hour
    Outdoor left off         0

    2026-07-10 11:00: 28 °C and 35% indoors, 18 °C and 60% outdoors. Let in outdoor air: 20.0% outdoor air.
    2026-07-10 12:30: 28 °C and 35% indoors, 18 °C and 60% outdoors. Let in outdoor air: 20.0% outdoor air.
    2026-07-10 14:50: 28 °C and 35% indoors, 32 °C and 30% outdoors. Cool: -2.00 °C.

    """
  expect_report(Inputs { room, outdoor }, "--outdoor weather.csv --list", report)
}

test "with both options, each row has its own weather, and the log's outdoor cells are ignored"
    with scenarios {
  room = """
    time,indoor_c,indoor_rh,outdoor_c,outdoor_rh
    2026-01-10 07:00+01:00,21,50,,
    2026-01-10 07:20+01:00,21,70,99,x
    2026-01-10 07:50+01:00,21,60,15,50
    2026-01-10 09:30+01:00,21,50,5,80
    """
  outdoor = """
    outdoor_rh,time,outdoor_c,wind
    70,2026-01-10T07:00:00Z,4,3
    120,2026-01-10T06:20:00Z,0,3
    85,2026-01-10T06:00:00Z,-2,5
    50,2026-01-10T08:00:00+01:00,9,5
    80,2026-01-10T08:30:00Z,,4
    80,2026-02-01T00:00:00Z,-30,4
    """
  report = """
    Comfortable              1  100.0%
    Valid hours              1

    Condensation risk        1
    Rows used                3
    Rows left off            1
      line 5: time "2026-01-10 09:30+01:00" has no outdoor reading within an hour
    Outdoor left off         4
      line 3: outdoor_rh "120" isn't between 0 and 100%
      line 5: time "2026-01-10T08:00:00+01:00" repeats the time of line 2
      line 6: outdoor_c is missing
      line 7: outdoor_c "-30" is outside the table (-10.00 to 40.00 °C)

    2026-01-10 07:00+01:00 (3 rows): 21 °C and 60% indoors, 0 °C and 80% outdoors. Comfortable. Condensation risk on a wall at 14.10 °C in 1 of 3 rows.

    """
  expect_report(Inputs { room, outdoor }, "--average --outdoor weather.csv --list", report)
}

test "a dropout in the outdoor file is no row's weather" with scenarios {
  room = """
    time,indoor_c,indoor_rh,outdoor_c,outdoor_rh
    2026-07-10 12:00,28,35,0,0
    2026-07-10 15:00,28,35,0,0
    """
  outdoor = """
    time,outdoor_c,outdoor_rh
    2026-07-10 12:00,0,0
    2026-07-10 12:30,32,30
    2026-07-10 15:00,0,0
    """
  report = """
    Cool                     1  100.0%
    Valid hours              1

    Condensation risk        0
    Rows left off            1
      line 3: time "2026-07-10 15:00" has no outdoor reading within an hour
    Outdoor left off         2
      line 2: outdoor_rh "0" looks like a sensor dropout
      line 4: outdoor_rh "0" looks like a sensor dropout

    2026-07-10 12:00: 28 °C and 35% indoors, 32 °C and 30% outdoors. Cool: -2.00 °C.

    """
  expect_report(Inputs { room, outdoor }, "--list --outdoor weather.csv", report)
}

test "an outdoor file with no rows leaves every row off, though a bad cell is named first"
    with scenarios {
  room = """
    time,indoor_c,indoor_rh
    2026-01-10 07:00,21,50
    2026-01-10 08:00,21,101
    """
  outdoor = """
    time,outdoor_c,outdoor_rh
    """
  report = """
    Valid hours              0

    Condensation risk        0
    Rows left off            2
      line 2: time "2026-01-10 07:00" has no outdoor reading within an hour
      line 3: indoor_rh "101" isn't between 0 and 100%
    Outdoor left off         0

    """
  expect run_on(Inputs { room, outdoor }, "--outdoor weather.csv").printed == CommandResult {
    exit_code: 1,
    stdout: with_zeros(report),
    stderr: "airchart: there are no valid readings\n",
  }
}

test "an outdoor file that's missing or has a bad header is refused" with scenarios {
  room = "time,indoor_c,indoor_rh\n2026-01-10 07:00,21,50\n"
  expect run_on(Inputs { room }, "--outdoor weather.csv")
    == refusal("weather.csv: no such file or folder")

  outdoor = "time,outdoor_c\n2026-01-10 07:00,0\n"
  expect run_on(Inputs { room, outdoor }, "--outdoor weather.csv")
    == refusal("weather.csv: line 1: the header needs exactly one column named outdoor_rh")
}
