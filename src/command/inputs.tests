// Rows that are left off, and input files that are refused.
import server/scenarios
import ../main {
  Inputs, command, expect_report, outcome_of, refusal, run_on, usual_inputs, with_inputs,
}

test "a sensor's dropout is listed, and stays out of its hour's means" with scenarios {
  room = """
    time,indoor_c,indoor_rh,outdoor_c,outdoor_rh
    2026-01-12 07:00,22,45,0,80
    2026-01-12 07:10,0,0,0,80
    2026-01-12 07:10,22,45,0,80
    2026-01-12 08:00,22,0.004,0,80
    2026-01-12 08:10,22,-0.01,0,80
    2026-01-12 08:20,28,35,0,0.0
    2026-01-12 09:00,22,0.01,0,80
    """
  report = """
    Comfortable              1   50.0%
    Humidify                 1   50.0%
    Valid hours              2

    Condensation risk        0
    Rows used                3
    Rows left off            4
      line 3: indoor_rh "0" looks like a sensor dropout
      line 5: indoor_rh "0.004" looks like a sensor dropout
      line 6: indoor_rh "-0.01" isn't between 0 and 100%
      line 7: outdoor_rh "0.0" looks like a sensor dropout

    2026-01-12 07:00 (2 rows): 22 °C and 45% indoors, 0 °C and 80% outdoors. Comfortable.
    2026-01-12 09:00: 22 °C and 0.01% indoors, 0 °C and 80% outdoors. Humidify: +4.999 g/kg.

    """
  expect_report(Inputs { room }, "--list --average", report)
}

test "an input that can't be used is named" with scenarios {
  var inputs = usual_inputs()
  with_inputs(inputs, () => {
    expect outcome_of(command().replace("log", "gone"))
      == refusal("gone.csv: no such file or folder")
  })

  inputs.room = "time\n"
  expect run_on(inputs)
    == refusal("log.csv: line 1: the header needs exactly one column named indoor_c")
  inputs.zone = "temp_c,rh\n20,30\n"
  expect run_on(inputs)
    == refusal("zone.csv: the comfort zone needs at least three different corners")
  inputs.saturation = "temp_c,g_per_kg\n"
  expect run_on(inputs) == refusal("table.csv: the table needs at least two rows")
}
