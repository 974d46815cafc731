// Condensation on the coldest wall.
import server/scenarios
import ../main { Inputs, expect_report, run_on, usual_inputs }

test "--wall-factor changes the risk, and has to be from 0 to 1" with scenarios {
  stdout = run_on(usual_inputs(), "--wall-factor 0.9").printed.stdout
  expect stdout.contains("Condensation risk        0")
  expect run_on(usual_inputs(), "--wall-factor 1.1").printed.exit_code == 2
}

test "a saturated cellar is at risk, however warm it is outside" with scenarios {
  room = """
    time,indoor_c,indoor_rh,outdoor_c,outdoor_rh
    2026-07-12 08:00,17,100,30,70
    2026-07-12 09:00,17,99,30,70
    2026-07-12 10:00,17,100,30,70
    2026-07-12 10:30,17,90,30,70
    2026-07-12 11:00,17,100,16,95
    """
  report = """
    Heat and dry             4  100.0%
    Valid hours              4

    Condensation risk        3
    Rows used                5
    Rows left off            0

    2026-07-12 08:00: 17 °C and 100% indoors, 30 °C and 70% outdoors. Heat and dry: +3.00 °C and -1.670 g/kg. Condensation risk on a wall at 17.00 °C.
    2026-07-12 09:00: 17 °C and 99% indoors, 30 °C and 70% outdoors. Heat and dry: +3.00 °C and -1.540 g/kg.
    2026-07-12 10:00 (2 rows): 17 °C and 95% indoors, 30 °C and 70% outdoors. Heat and dry: +3.00 °C and -1.024 g/kg. Condensation risk on a wall at 17.00 °C in 1 of 2 rows.
    2026-07-12 11:00: 17 °C and 100% indoors, 16 °C and 95% outdoors. Heat and dry: +3.00 °C and -1.670 g/kg. Condensation risk on a wall at 16.70 °C.

    """
  expect_report(Inputs { room }, "--list --average", report)
}
