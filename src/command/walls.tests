// Condensation on the coldest wall.
import server/scenarios
import ../main { Inputs, expect_report, run_on, usual_inputs }

test "--wall-factor changes the risk, and has to be from 0 to 1" with scenarios {
  stdout = run_on(usual_inputs(), "--wall-factor 0.9").printed.stdout
  expect stdout.contains("Condensation risk        0")
  expect run_on(usual_inputs(), "--wall-factor 1.1").printed.exit_code == 2
}

test "a wall at the dew point is at risk, and one just above it isn't" with scenarios {
  room = """
    time,indoor_c,indoor_rh,outdoor_c,outdoor_rh
    2026-03-02 00:00,20,100,20,50
    2026-03-02 01:00,20,52.62,0,80
    2026-03-02 02:00,20,52.61,0,80
    2026-03-02 03:00,20,52.62,0.02,80
    """
  report = """
    Comfortable              3   75.0%
    Let in outdoor air       1   25.0%
    Valid hours              4

    Condensation risk        2
    Rows left off            0

    2026-03-02 01:00: 20 °C and 52.62% indoors, 0 °C and 80% outdoors. Comfortable. Condensation risk on a wall at 10.00 °C.
    2026-03-02 02:00: 20 °C and 52.61% indoors, 0 °C and 80% outdoors. Comfortable.
    2026-03-02 03:00: 20 °C and 52.62% indoors, 0.02 °C and 80% outdoors. Comfortable.
    2026-03-02 00:00: 20 °C and 100% indoors, 20 °C and 50% outdoors. Let in outdoor air: 50.8% outdoor air. Condensation risk on a wall at 20.00 °C.

    """
  expect_report(Inputs { room }, "--list --wall-factor 0.5", report)
}

test "a saturated cellar is at risk, however warm it is outside" with scenarios {
  room = """
    time,indoor_c,indoor_rh,outdoor_c,outdoor_rh
    2026-07-12 08:00,17,100,30,70
    2026-07-12 09:00,17,99,30,70
    2026-07-12 10:00,17,100,30,70
    2026-07-12 10:30,17,90,30,70
    2026-07-12 11:00,17,100,16,95
    """
  report = """
    Heat and dry             4  100.0%
    Valid hours              4

    Condensation risk        3
    Rows used                5
    Rows left off            0

    2026-07-12 08:00: 17 °C and 100% indoors, 30 °C and 70% outdoors. Heat and dry: +3.00 °C and -1.670 g/kg. Condensation risk on a wall at 17.00 °C.
    2026-07-12 09:00: 17 °C and 99% indoors, 30 °C and 70% outdoors. Heat and dry: +3.00 °C and -1.540 g/kg.
    2026-07-12 10:00 (2 rows): 17 °C and 95% indoors, 30 °C and 70% outdoors. Heat and dry: +3.00 °C and -1.024 g/kg. Condensation risk on a wall at 17.00 °C in 1 of 2 rows.
    2026-07-12 11:00: 17 °C and 100% indoors, 16 °C and 95% outdoors. Heat and dry: +3.00 °C and -1.670 g/kg. Condensation risk on a wall at 16.70 °C.

    """
  expect_report(Inputs { room }, "--list --average", report)
}
