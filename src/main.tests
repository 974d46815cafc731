// Helpers that run the real main on a simulated machine. The tests that use them are in command/,
// which has a file for each subject.
import server/scenarios { CommandResult, main_host, run_command, write_file }
import ./chart/svg_reader { Svg }
import ./fixtures { log_of, mixed_day, sea_level }

// What the input files hold. Unless a test says otherwise, the table is coarse and the zone is a
// rectangle.
pub data Inputs {
  room: Text,
  outdoor: Text? = none,
  saturation: Text = "temp_c,g_per_kg\n-10,1.6\n0,3.8\n10,7.7\n20,14.8\n30,27.3\n40,49.1\n",
  zone: Text = "temp_c,g_per_kg\n20,5\n26,5\n26,11\n20,11\n",
}

// For a test that isn't about what the log holds.
pub fn usual_inputs() -> Inputs {
  table_rows = sea_level().rows.map(row => "{row.temperature},{row.water}\n").join("")
  Inputs {
    room: log_of(mixed_day),
    saturation: "temp_c,g_per_kg\n{table_rows}",
    zone: "temp_c,rh\n20,30\n26,30\n26,60\n20,60\n",
  }
}

pub fn command(out: Str = "chart.svg") -> Text {
  "log.csv --saturation table.csv --comfort zone.csv -o {out}"
}

// For a test that needs other files too, or another command line.
pub fn with_inputs(inputs: Inputs, scene: fn()) {
  scenarios.run(main, autostart: false, () => {
    write_file("log.csv", inputs.room)
    if inputs.outdoor is some(outdoor) { write_file("weather.csv", outdoor) }
    write_file("table.csv", inputs.saturation)
    write_file("zone.csv", inputs.zone)
    scene()
  })
}

// `saved` has each file that the run made or changed.
pub data Outcome { printed: CommandResult, saved: Map<Text, Text> = Map() }

pub fn run_on(inputs: Inputs, flags: Str = "", out: Str = "chart.svg") -> Outcome {
  var outcome: Outcome? = none
  with_inputs(inputs, () => { outcome = outcome_of("{command(out)} {flags}") })
  outcome else panic("the scene ran")
}

// Runs a whole command line, inside `with_inputs`.
pub fn outcome_of(arguments: Str) -> Outcome {
  before = files()
  printed = run_command(arguments)
  var saved = files()
  expect before.all((name, _) => saved.has(name))
  saved.retain((name, contents) => before.get(name) != contents)
  Outcome { printed, saved }
}

fn files() -> Map<Text, Text> {
  main_host().edit_disk(
    disk => Map.of_pairs(disk.files.map((name, contents) => (name, contents.utf8_lossy())))
  )
}

const count_labels: [Str] = [
  "Comfortable", "Let in outdoor air", "Heat", "Cool", "Dry", "Humidify", "Heat and dry",
  "Heat and humidify", "Cool and dry", "Cool and humidify",
]

// A report begins with ten lines of counts. A test may leave out those with no hours, and this puts
// them back.
pub fn with_zeros(report: Str) -> Text {
  var counts = "", rest = report
  for label in count_labels {
    start = label.pad_end(19)
    if rest.starts_with(start) and rest.cut('\n') is (line, some(after)) {
      counts += "{line}\n"
      rest = after
    } else {
      counts += "{start}      0    0.0%\n"
    }
  }

  counts + rest
}

// The run succeeds, prints this report and nothing else, and saves just the chart.
pub fn expect_report(inputs: Inputs, flags: Str, report: Str) {
  outcome = run_on(inputs, flags)
  expect outcome.printed == CommandResult { stdout: with_zeros(report) }
  expect outcome.saved.keys() == ["chart.svg"]
}

// The chart that a successful run saves.
pub fn chart_of(inputs: Inputs, flags: Str = "") -> Svg {
  outcome = run_on(inputs, flags)
  expect outcome.printed.exit_code == 0
  Svg.read(outcome.saved.get("chart.svg") else panic("no chart was saved"))
}

// Only the message is printed, and nothing is saved.
pub fn refusal(message: Str) -> Outcome {
  Outcome { printed: CommandResult { exit_code: 2, stderr: "airchart: {message}\n" } }
}
