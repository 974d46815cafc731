// `--average`, which makes one hour of several rows.
import server/scenarios
import ../main { Inputs, expect_report }

test "--average shows an hour's means, and the condensation that they would hide" with scenarios {
  room = """
    time,indoor_c,indoor_rh,outdoor_c,outdoor_rh
    2026-01-10 07:00,21,45,0,80
    2026-01-10 07:15,23,95,0,80
    2026-01-10 07:30,22,70,1,78
    2026-01-10 07:45,21,50,1,78
    2026-01-10 08:00,18,80,0,80
    """
  report = """
    Comfortable              1   50.0%
    Heat                     1   50.0%
    Valid hours              2

    Condensation risk        2
    Rows used                5
    Rows left off            0

    2026-01-10 07:00 (4 rows): 21.75 °C and 65% indoors, 0.5 °C and 79% outdoors. Comfortable. Condensation risk on a wall at 15.70 °C in 2 of 4 rows.
    2026-01-10 08:00: 18 °C and 80% indoors, 0 °C and 80% outdoors. Heat: +2.00 °C. Condensation risk on a wall at 12.60 °C.

    """
  expect_report(Inputs { room }, "--average --list", report)
}

test "--average gathers an hour from anywhere in the file, and lists repeats" with scenarios {
  room = """
    time,indoor_c,indoor_rh,outdoor_c,outdoor_rh
    2026-01-10 09:30,19,50,-1,80
    2026-01-10 10:00,22,40,0,80
    2026-01-10 09:10,19,150,-1,80
    2026-01-10 09:10,19.01,50.01,-1.01,80
    2026-01-10 09:30:00,25,60,-1,80
    2026-01-10 11:20+01:00,24,42,2,70
    2026-01-10 16:10+05:30,22,40,0,80
    """
  report = """
    Comfortable              1   50.0%
    Heat                     1   50.0%
    Valid hours              2

    Condensation risk        0
    Rows used                4
    Rows left off            3
      line 4: indoor_rh "150" isn't between 0 and 100%
      line 6: time "2026-01-10 09:30:00" repeats the time of line 2
      line 8: time "2026-01-10 16:10+05:30" repeats the hour of line 3

    2026-01-10 10:00 (2 rows): 23 °C and 41% indoors, 1 °C and 75% outdoors. Comfortable.
    2026-01-10 09:30 (2 rows): 19.01 °C and 50.01% indoors, -1.01 °C and 80% outdoors. Heat: +0.99 °C.

    """
  expect_report(Inputs { room }, "--average --list", report)
}

test "--average doesn't warn when only the means are at risk" with scenarios {
  room = """
    time,indoor_c,indoor_rh,outdoor_c,outdoor_rh
    2026-01-10 12:00,30,99,30,50
    2026-01-10 12:30,30,49,-10,50
    2026-07-10 21:00,25,40,18,60
    2026-07-10 21:30,29,40,16,60
    """
  report = """
    Let in outdoor air       1   50.0%
    Cool and dry             1   50.0%
    Valid hours              2

    Condensation risk        0
    Rows used                4
    Rows left off            0

    2026-07-10 21:00 (2 rows): 27 °C and 40% indoors, 17 °C and 60% outdoors. Let in outdoor air: 10.0% outdoor air.
    2026-01-10 12:00 (2 rows): 30 °C and 74% indoors, 10 °C and 50% outdoors. Cool and dry: -4.00 °C and -8.974 g/kg.

    """
  expect_report(Inputs { room }, "--average --list", report)
}
