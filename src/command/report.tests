// What the report says about the hours.
import server/scenarios
import ../fixtures { log_of }
import ../main { Inputs, expect_report, run_on, usual_inputs }

test "the report has the counts, and the rows that were left off" with scenarios {
  report = """
    Comfortable              1   25.0%
    Let in outdoor air       1   25.0%
    Heat                     2   50.0%
    Cool                     0    0.0%
    Dry                      0    0.0%
    Humidify                 0    0.0%
    Heat and dry             0    0.0%
    Heat and humidify        0    0.0%
    Cool and dry             0    0.0%
    Cool and humidify        0    0.0%
    Valid hours              4

    Condensation risk        1
    Rows left off            1
      line 4: indoor_rh "104" isn't between 0 and 100%

    """
  expect_report(usual_inputs(), "", report)
}

test "--list sorts the hours by remedy" with scenarios {
  stdout = run_on(usual_inputs(), "--list").printed.stdout
  hours = stdout.lines().filter_map(line => line.cut(':').0.strip_prefix("2026-01-05 "))
  expect hours == ["03", "01", "00", "04"]
}

test "a log with no valid hour is reported, and is a failure" with scenarios {
  printed = run_on(Inputs { ..usual_inputs(), room: log_of(["soon,20,50,5,80"]) }).printed
  expect printed.exit_code == 1 and printed.stderr == "airchart: there are no valid readings\n"
  expect printed.stdout.contains(`line 2: time "soon"`)
}
