// `--damper-step`, which gives each share of outdoor air as one of a damper's settings.
import server/scenarios
import ../fixtures { log_of }
import ../main { Inputs, Outcome, chart_of, expect_report, run_on, usual_inputs }

test "--damper-step rounds each share up to a setting, and leaves the rest of the report alone"
    with scenarios {
  room = """
    time,indoor_c,indoor_rh,outdoor_c,outdoor_rh
    2026-06-10 10:00,27,35,19.5,50
    2026-06-10 11:00,28,35,20,50
    2026-06-10 12:00,28.01,35,20,50
    2026-06-10 13:00,23,45,20,50
    2026-06-10 14:00,18,80,0,80
    2026-06-10 15:00,28,35,32,30
    2026-06-10 16:00,27,135,20,50
    """
  report = """
    Comfortable              1   16.7%
    Let in outdoor air       3   50.0%
    Heat                     1   16.7%
    Cool                     1   16.6%
    Valid hours              6

    Condensation risk        1
    Rows left off            1
      line 8: indoor_rh "135" isn't between 0 and 100%

    2026-06-10 13:00: 23 °C and 45% indoors, 20 °C and 50% outdoors. Comfortable.
    2026-06-10 10:00: 27 °C and 35% indoors, 19.5 °C and 50% outdoors. Let in outdoor air: 25% outdoor air.
    2026-06-10 11:00: 28 °C and 35% indoors, 20 °C and 50% outdoors. Let in outdoor air: 25% outdoor air.
    2026-06-10 12:00: 28.01 °C and 35% indoors, 20 °C and 50% outdoors. Let in outdoor air: 50% outdoor air.
    2026-06-10 14:00: 18 °C and 80% indoors, 0 °C and 80% outdoors. Heat: +2.00 °C. Condensation risk on a wall at 12.60 °C.
    2026-06-10 15:00: 28 °C and 35% indoors, 32 °C and 30% outdoors. Cool: -2.00 °C.

    """
  expect_report(Inputs { room }, "--list --damper-step 25", report)

  exact = report
    .replace(
      "19.5 °C and 50% outdoors. Let in outdoor air: 25%",
      "19.5 °C and 50% outdoors. Let in outdoor air: 13.4%",
    )
    .replace("air: 25%", "air: 25.0%")
    .replace("air: 50%", "air: 25.1%")
  expect_report(Inputs { room }, "--list", exact)
}

test "a step that doesn't divide 100 ends with fully open" with scenarios {
  room = """
    time,indoor_c,indoor_rh,outdoor_c,outdoor_rh
    2026-06-10 10:00,27,35,21,50
    2026-06-10 11:00,28,35,24,45
    2026-06-10 12:00,28,35,25.5,40
    2026-06-10 13:00,28,35,25.9,40
    2026-06-10 14:00,28,35,26,40
    """
  report = """
    Let in outdoor air       5  100.0%
    Valid hours              5

    Condensation risk        0
    Rows left off            0

    2026-06-10 10:00: 27 °C and 35% indoors, 21 °C and 50% outdoors. Let in outdoor air: 30% outdoor air.
    2026-06-10 11:00: 28 °C and 35% indoors, 24 °C and 45% outdoors. Let in outdoor air: 60% outdoor air.
    2026-06-10 12:00: 28 °C and 35% indoors, 25.5 °C and 40% outdoors. Let in outdoor air: 90% outdoor air.
    2026-06-10 13:00: 28 °C and 35% indoors, 25.9 °C and 40% outdoors. Let in outdoor air: 100% outdoor air.
    2026-06-10 14:00: 28 °C and 35% indoors, 26 °C and 40% outdoors. Let in outdoor air: 100% outdoor air.

    """
  expect_report(Inputs { room }, "--list --damper-step 30", report)
}

test "a step of 100 has just one setting" with scenarios {
  room = """
    time,indoor_c,indoor_rh,outdoor_c,outdoor_rh
    2026-06-10 10:00,27,35,22,50
    2026-06-10 11:00,23,75,21,50
    2026-06-10 12:00,23,20,22,45
    """
  report = """
    Let in outdoor air       3  100.0%
    Valid hours              3

    Condensation risk        0
    Rows left off            0

    2026-06-10 10:00: 27 °C and 35% indoors, 22 °C and 50% outdoors. Let in outdoor air: 100% outdoor air.
    2026-06-10 11:00: 23 °C and 75% indoors, 21 °C and 50% outdoors. Let in outdoor air: 100% outdoor air.
    2026-06-10 12:00: 23 °C and 20% indoors, 22 °C and 45% outdoors. Let in outdoor air: 100% outdoor air.

    """
  expect_report(Inputs { room }, "--list --damper-step 100", report)
}

test "a step of 1 rounds the exact share up to a whole percent" with scenarios {
  room = """
    time,indoor_c,indoor_rh,outdoor_c,outdoor_rh
    2026-06-10 10:00,26.01,35,16,60
    2026-06-10 11:00,26.7,35,16.7,60
    2026-06-10 12:00,27,35,19.5,50
    """
  report = """
    Let in outdoor air       3  100.0%
    Valid hours              3

    Condensation risk        0
    Rows left off            0

    2026-06-10 10:00: 26.01 °C and 35% indoors, 16 °C and 60% outdoors. Let in outdoor air: 1% outdoor air.
    2026-06-10 11:00: 26.7 °C and 35% indoors, 16.7 °C and 60% outdoors. Let in outdoor air: 7% outdoor air.
    2026-06-10 12:00: 27 °C and 35% indoors, 19.5 °C and 50% outdoors. Let in outdoor air: 14% outdoor air.

    """
  expect_report(Inputs { room }, "--list --damper-step 1", report)
}

test "--damper-step goes by an hour's means and the outdoor file" with scenarios {
  room = """
    time,indoor_c,indoor_rh
    2026-06-10 20:00,26.5,35
    2026-06-10 20:30,28.5,35
    2026-06-10 21:00,25,40
    """
  outdoor = """
    time,outdoor_c,outdoor_rh
    2026-06-10 20:05,20,50
    2026-06-10 20:35,18,56
    """
  report = """
    Comfortable              1   50.0%
    Let in outdoor air       1   50.0%
    Valid hours              2

    Condensation risk        0
    Rows used                3
    Rows left off            0
    Outdoor left off         0

    2026-06-10 21:00: 25 °C and 40% indoors, 18 °C and 56% outdoors. Comfortable.
    2026-06-10 20:00 (2 rows): 27.5 °C and 35% indoors, 19 °C and 53% outdoors. Let in outdoor air: 20% outdoor air.

    """
  expect_report(
    Inputs { room, outdoor },
    "--list --average --outdoor weather.csv --damper-step 10",
    report,
  )
}

test "an hour that no setting would fix is counted and listed under another remedy" with scenarios {
  inputs = Inputs { room: log_of(["2026-01-10 10:00,27,35,0,80"]) }
  in_quarters = run_on(inputs, "--list --damper-step 25").printed.stdout
  expect in_quarters.ends_with("air: 25% outdoor air.\n")

  // Half of this outdoor air would leave the room at 13.5 °C.
  in_halves = run_on(inputs, "--list --damper-step 50").printed.stdout
  expect in_halves.lines().has("Let in outdoor air       0    0.0%")
  expect in_halves.lines().has("Cool                     1  100.0%")
  expect in_halves.ends_with("outdoors. Cool: -1.00 °C.\n")
}

test "in a concave zone, a setting that misses gives way to a higher one or to a machine"
    with scenarios {
  zone = "temp_c,g_per_kg\n20,5\n26,5\n26,11\n24,11\n24,6\n22,6\n22,11\n20,11\n"
  room = """
    time,indoor_c,indoor_rh,outdoor_c,outdoor_rh
    2026-03-02 00:00,26.5,40,14.5,80
    2026-03-02 01:00,26.5,40,12,90
    2026-03-02 02:00,27,35,-5,80
    """
  report = """
    Let in outdoor air       1   33.3%
    Cool                     2   66.7%
    Valid hours              3

    Condensation risk        0
    Rows left off            0

    2026-03-02 00:00: 26.5 °C and 40% indoors, 14.5 °C and 80% outdoors. Let in outdoor air: 50% outdoor air.
    2026-03-02 01:00: 26.5 °C and 40% indoors, 12 °C and 90% outdoors. Cool: -0.50 °C.
    2026-03-02 02:00: 27 °C and 35% indoors, -5 °C and 80% outdoors. Cool: -1.00 °C.

    """
  expect_report(Inputs { room, zone }, "--list --damper-step 25", report)
}

test "a step that isn't a whole number from 1 to 100 is refused, and saves no chart"
    with scenarios {
  step = each("0", "101", "-25", "12.5", "25%", "1e1", "half", "99999999999999999999", "")
  Outcome { printed, saved } = run_on(usual_inputs(), "--damper-step {step}")
  expect printed.exit_code == 2 and printed.stdout == ""
  expect printed.stderr.contains("--damper-step")
  expect saved.is_empty()
}

test "only with --damper-step does the chart name a damper, and give its setting at a mark"
    with scenarios {
  svg = chart_of(usual_inputs(), "--damper-step 25")
  expect svg.texts("").has("Damper in steps of 25%")
  expect svg.find("hours", "title")
    .any(tip => tip.text.ends_with("Let in outdoor air: 25% outdoor air."))
  expect not chart_of(usual_inputs()).says("Damper")
}
