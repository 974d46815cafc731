// Where the chart goes, and what it mustn't overwrite.
import server/scenarios { CommandResult, check_all_or_nothing, write_file }
import ../main { Inputs, Outcome, command, outcome_of, refusal, run_on, usual_inputs, with_inputs }

test "a chart that's printed has standard output to itself" with scenarios {
  to_file = run_on(usual_inputs(), "--list")
  svg = to_file.saved.get("chart.svg") else panic("no chart was saved")
  expect run_on(usual_inputs(), "--list", out: "/dev/stdout")
    == Outcome { printed: CommandResult { stdout: svg, stderr: to_file.printed.stdout } }
}

test "the chart never overwrites an input" with scenarios {
  input = each("log.csv", "table.csv", "zone.csv")
  expect run_on(usual_inputs(), out: "./{input}")
    == refusal("{input}: the chart would overwrite this input")
}

test "the chart never overwrites the outdoor file" with scenarios {
  room = "time,indoor_c,indoor_rh\n2026-01-10 07:00,21,50\n"
  outdoor = "time,outdoor_c,outdoor_rh\n2026-01-10 07:00,0,80\n"
  expect run_on(Inputs { room, outdoor }, "--outdoor weather.csv", out: "./weather.csv")
    == refusal("weather.csv: the chart would overwrite this input")
}

test "a second outdoor file is refused, so the chart can't overwrite the first" with scenarios {
  room = "time,indoor_c,indoor_rh\n2026-01-31 12:00,21,45\n2026-02-01 12:00,21,45\n"
  with_inputs(Inputs { room }, () => {
    write_file("jan.csv", "time,outdoor_c,outdoor_rh\n2026-01-31 12:00,0,80\n")
    write_file("feb.csv", "time,outdoor_c,outdoor_rh\n2026-02-01 12:00,2,80\n")
    expect outcome_of("{command(out: "jan.csv")} --outdoor jan.csv --outdoor feb.csv")
      == refusal("--outdoor was given twice (see --help)")
  })
}

test "a chart that can't be saved is a failure" with scenarios {
  expect run_on(usual_inputs(), out: "gone/chart.svg").printed.exit_code == 3
}

test "whatever fails, the chart is the old one or the new one" with scenarios {
  with_inputs(usual_inputs(), () => {
    write_file("chart.svg", "old")
    check_all_or_nothing(command())
  })
}
