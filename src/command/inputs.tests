// Rows that are left off, and input files that are refused.
import server/scenarios
import ../fixtures { log_of }
import ../main {
  Inputs, command, expect_report, outcome_of, refusal, run_on, usual_inputs, with_inputs,
}

test "a spreadsheet's blank row is skipped, and its damaged rows are listed" with scenarios {
  rows = [
    "time,indoor_c,indoor_rh,outdoor_c,outdoor_rh,note",
    `2026-03-02 07:00,21,45,5,80,"door, open"`,
    ",,,,,",
    "2026-03-02 08:00,21,5,45,5,80,",
    `2026-03-02 09:00,21,45,5,80,12" fan`,
    "2026-02-30 10:00,21,45,5,80,",
    "2026-03-02 11:00,21,100.005,5,80,",
    "2026-03-02 11:30,21.004,45,5,100.004,",
  ]
  room = rows.join("\r\n") + "\r\n"
  report = """
    Comfortable              2  100.0%
    Valid hours              2

    Condensation risk        0
    Rows left off            4
      line 4: expected 6 cells, but found 7
      line 5: an unquoted cell contains a quote
      line 6: time "2026-02-30 10:00" isn't a time such as 2026-01-31 14:00
      line 7: indoor_rh "100.005" isn't between 0 and 100%

    2026-03-02 07:00: 21 °C and 45% indoors, 5 °C and 80% outdoors. Comfortable.
    2026-03-02 11:30: 21 °C and 45% indoors, 5 °C and 100% outdoors. Comfortable.

    """
  expect_report(Inputs { room }, "--list", report)
}

test "a sensor's dropout is listed, and stays out of its hour's means" with scenarios {
  room = """
    time,indoor_c,indoor_rh,outdoor_c,outdoor_rh
    2026-01-12 07:00,22,45,0,80
    2026-01-12 07:10,0,0,0,80
    2026-01-12 07:10,22,45,0,80
    2026-01-12 08:00,22,0.004,0,80
    2026-01-12 08:10,22,-0.01,0,80
    2026-01-12 08:20,28,35,0,0.0
    2026-01-12 09:00,22,0.01,0,80
    """
  report = """
    Comfortable              1   50.0%
    Humidify                 1   50.0%
    Valid hours              2

    Condensation risk        0
    Rows used                3
    Rows left off            4
      line 3: indoor_rh "0" looks like a sensor dropout
      line 5: indoor_rh "0.004" looks like a sensor dropout
      line 6: indoor_rh "-0.01" isn't between 0 and 100%
      line 7: outdoor_rh "0.0" looks like a sensor dropout

    2026-01-12 07:00 (2 rows): 22 °C and 45% indoors, 0 °C and 80% outdoors. Comfortable.
    2026-01-12 09:00: 22 °C and 0.01% indoors, 0 °C and 80% outdoors. Humidify: +4.999 g/kg.

    """
  expect_report(Inputs { room }, "--list --average", report)
}

test "an input that can't be used is named" with scenarios {
  var inputs = usual_inputs()
  with_inputs(inputs, () => {
    expect outcome_of(command().replace("log", "gone"))
      == refusal("gone.csv: no such file or folder")
  })

  inputs.room = "time\n"
  expect run_on(inputs)
    == refusal("log.csv: line 1: the header needs exactly one column named indoor_c")
  inputs.zone = "temp_c,rh\n20,30\n"
  expect run_on(inputs)
    == refusal("zone.csv: the comfort zone needs at least three different corners")
  inputs.saturation = "temp_c,g_per_kg\n"
  expect run_on(inputs) == refusal("table.csv: the table needs at least two rows")
}

test "a zone whose corners are out of order is refused" with scenarios {
  zone = "temp_c,g_per_kg\n20,5\n26,11\n26,5\n20,11\n"
  expect run_on(Inputs { room: log_of(["2026-03-02 00:00,23,45,20,50"]), zone })
    == refusal("zone.csv: the comfort zone's outline runs into itself; list the corners in order")
}

test "a table in which warmer air holds less is refused" with scenarios {
  saturation = "temp_c,g_per_kg\n0,3.8\n10,7.7\n20,14.8\n30,2.73\n"
  expect run_on(Inputs { room: log_of(["2026-03-02 00:00,23,45,20,50"]), saturation })
    == refusal("table.csv: air at 30.00 °C can't hold less water than colder air")
}
