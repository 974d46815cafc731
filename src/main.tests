// These tests run the real main on a simulated machine.
import server/scenarios {
  CommandResult, check_all_or_nothing, main_host, read_file, run_command, write_file,
}
import ./fixtures { log_of, mixed_day, sea_level }

// What the input files hold. Unless a test says otherwise, the table is coarse and the zone is a
// rectangle.
data Inputs {
  room: Text,
  outdoor: Text? = none,
  saturation: Text = "temp_c,g_per_kg\n-10,1.6\n0,3.8\n10,7.7\n20,14.8\n30,27.3\n40,49.1\n",
  zone: Text = "temp_c,g_per_kg\n20,5\n26,5\n26,11\n20,11\n",
}

// For a test that isn't about what the log holds.
fn usual_inputs() -> Inputs {
  table_rows = sea_level().rows.map(row => "{row.temperature},{row.water}\n").join("")
  Inputs {
    room: log_of(mixed_day),
    saturation: "temp_c,g_per_kg\n{table_rows}",
    zone: "temp_c,rh\n20,30\n26,30\n26,60\n20,60\n",
  }
}

fn command(out: Str = "chart.svg") -> Text {
  "log.csv --saturation table.csv --comfort zone.csv -o {out}"
}

// For a test that needs other files too, or another command line.
fn with_inputs(inputs: Inputs, scene: fn()) {
  scenarios.run(main, autostart: false, () => {
    write_file("log.csv", inputs.room)
    if inputs.outdoor is some(outdoor) { write_file("weather.csv", outdoor) }
    write_file("table.csv", inputs.saturation)
    write_file("zone.csv", inputs.zone)
    scene()
  })
}

// `saved` has each file that the run made or changed.
data Outcome { printed: CommandResult, saved: Map<Text, Text> = Map() }

fn run_on(inputs: Inputs, flags: Str = "", out: Str = "chart.svg") -> Outcome {
  var outcome: Outcome? = none
  with_inputs(inputs, () => { outcome = outcome_of("{command(out)} {flags}") })
  outcome else panic("the scene ran")
}

// Runs a whole command line, inside `with_inputs`.
fn outcome_of(arguments: Str) -> Outcome {
  before = files()
  printed = run_command(arguments)
  var saved = files()
  expect before.all((name, _) => saved.has(name))
  saved.retain((name, contents) => before.get(name) != contents)
  Outcome { printed, saved }
}

fn files() -> Map<Text, Text> {
  main_host().edit_disk(
    disk => Map.of_pairs(disk.files.map((name, contents) => (name, contents.utf8_lossy())))
  )
}

const count_labels: [Str] = [
  "Comfortable", "Let in outdoor air", "Heat", "Cool", "Dry", "Humidify", "Heat and dry",
  "Heat and humidify", "Cool and dry", "Cool and humidify",
]

// A report begins with ten lines of counts. A test may leave out those with no hours, and this puts
// them back.
fn with_zeros(report: Str) -> Text {
  var counts = "", rest = report
  for label in count_labels {
    start = label.pad_end(19)
    if rest.starts_with(start) and rest.cut('\n') is (line, some(after)) {
      counts += "{line}\n"
      rest = after
    } else {
      counts += "{start}      0    0.0%\n"
    }
  }

  counts + rest
}

// The run succeeds, prints this report and nothing else, and saves just the chart.
fn expect_report(inputs: Inputs, flags: Str, report: Str) {
  outcome = run_on(inputs, flags)
  expect outcome.printed == CommandResult { stdout: with_zeros(report) }
  expect outcome.saved.keys() == ["chart.svg"]
}

// The chart that a successful run saves.
fn chart_of(inputs: Inputs, flags: Str = "") -> Text {
  outcome = run_on(inputs, flags)
  expect outcome.printed.exit_code == 0
  outcome.saved.get("chart.svg") else panic("no chart was saved")
}

// Only the message is printed, and nothing is saved.
fn refusal(message: Str) -> Outcome {
  Outcome { printed: CommandResult { exit_code: 2, stderr: "airchart: {message}\n" } }
}

fn offset_refusal(has_one: Str, has_none: Str) -> Outcome {
  refusal(
    "{has_one} has a time with an offset, but {has_none} has one without. "
      + "With --outdoor, give every time an offset, or none"
  )
}

fn rows_at(times: Str) -> Text {
  times.words().map(time => "2026-01-12 {time},21,58\n").join("")
}

test "the report has the counts, and the rows that were left off" with scenarios {
  report = """
    Comfortable              1   25.0%
    Let in outdoor air       1   25.0%
    Heat                     2   50.0%
    Cool                     0    0.0%
    Dry                      0    0.0%
    Humidify                 0    0.0%
    Heat and dry             0    0.0%
    Heat and humidify        0    0.0%
    Cool and dry             0    0.0%
    Cool and humidify        0    0.0%
    Valid hours              4

    Condensation risk        1
    Rows left off            1
      line 4: indoor_rh "104" isn't between 0 and 100%

    """
  expect_report(usual_inputs(), "", report)
}

test "--list sorts the hours by remedy" with scenarios {
  stdout = run_on(usual_inputs(), "--list").printed.stdout
  hours = stdout.lines().filter_map(line => line.cut(':').0.strip_prefix("2026-01-05 "))
  expect hours == ["03", "01", "00", "04"]
}

test "a log with no valid hour is reported, and is a failure" with scenarios {
  printed = run_on(Inputs { ..usual_inputs(), room: log_of(["soon,20,50,5,80"]) }).printed
  expect printed.exit_code == 1 and printed.stderr == "airchart: there are no valid readings\n"
  expect printed.stdout.contains(`line 2: time "soon"`)
}

test "an input that can't be used is named" with scenarios {
  var inputs = usual_inputs()
  with_inputs(inputs, () => {
    expect outcome_of(command().replace("log", "gone"))
      == refusal("gone.csv: no such file or folder")
  })

  inputs.room = "time\n"
  expect run_on(inputs)
    == refusal("log.csv: line 1: the header needs exactly one column named indoor_c")
  inputs.zone = "temp_c,rh\n20,30\n"
  expect run_on(inputs)
    == refusal("zone.csv: the comfort zone needs at least three different corners")
  inputs.saturation = "temp_c,g_per_kg\n"
  expect run_on(inputs) == refusal("table.csv: the table needs at least two rows")
}

test "--wall-factor changes the risk, and has to be from 0 to 1" with scenarios {
  stdout = run_on(usual_inputs(), "--wall-factor 0.9").printed.stdout
  expect stdout.contains("Condensation risk        0")
  expect run_on(usual_inputs(), "--wall-factor 1.1").printed.exit_code == 2
}

test "the chart is saved, with its title" with scenarios {
  svg = chart_of(usual_inputs(), "--title Den")
  expect svg.starts_with("<svg") and svg.contains(">Den<")
}

test "a title may have 200 characters, however many bytes they take, and no more" with scenarios {
  letter = each("W", "é", "e\u{301}", "😀")
  expect run_on(usual_inputs(), "--title {letter.repeat(201)}")
    == refusal("--title: can't be over 200 characters (see --help)")
  expect run_on(usual_inputs(), "--title {letter.repeat(200)}").printed.exit_code == 0
}

test "a chart that's printed has standard output to itself" with scenarios {
  to_file = run_on(usual_inputs(), "--list")
  svg = to_file.saved.get("chart.svg") else panic("no chart was saved")
  expect run_on(usual_inputs(), "--list", out: "/dev/stdout")
    == Outcome { printed: CommandResult { stdout: svg, stderr: to_file.printed.stdout } }
}

test "the chart never overwrites an input" with scenarios {
  input = each("log.csv", "table.csv", "zone.csv")
  expect run_on(usual_inputs(), out: "./{input}")
    == refusal("{input}: the chart would overwrite this input")
}

test "a chart that can't be saved is a failure" with scenarios {
  expect run_on(usual_inputs(), out: "gone/chart.svg").printed.exit_code == 3
}

test "whatever fails, the chart is the old one or the new one" with scenarios {
  with_inputs(usual_inputs(), () => {
    write_file("chart.svg", "old")
    check_all_or_nothing(command())
  })
}

test "--average shows an hour's means, and the condensation that they would hide" with scenarios {
  room = """
    time,indoor_c,indoor_rh,outdoor_c,outdoor_rh
    2026-01-10 07:00,21,45,0,80
    2026-01-10 07:15,23,95,0,80
    2026-01-10 07:30,22,70,1,78
    2026-01-10 07:45,21,50,1,78
    2026-01-10 08:00,18,80,0,80
    """
  report = """
    Comfortable              1   50.0%
    Heat                     1   50.0%
    Valid hours              2

    Condensation risk        2
    Rows used                5
    Rows left off            0

    2026-01-10 07:00 (4 rows): 21.75 °C and 65% indoors, 0.5 °C and 79% outdoors. Comfortable. Condensation risk on a wall at 15.70 °C in 2 of 4 rows.
    2026-01-10 08:00: 18 °C and 80% indoors, 0 °C and 80% outdoors. Heat: +2.00 °C. Condensation risk on a wall at 12.60 °C.

    """
  expect_report(Inputs { room }, "--average --list", report)
}

test "--average gathers an hour from anywhere in the file, and lists repeats" with scenarios {
  room = """
    time,indoor_c,indoor_rh,outdoor_c,outdoor_rh
    2026-01-10 09:30,19,50,-1,80
    2026-01-10 10:00,22,40,0,80
    2026-01-10 09:10,19,150,-1,80
    2026-01-10 09:10,19.01,50.01,-1.01,80
    2026-01-10 09:30:00,25,60,-1,80
    2026-01-10 11:20+01:00,24,42,2,70
    2026-01-10 16:10+05:30,22,40,0,80
    """
  report = """
    Comfortable              1   50.0%
    Heat                     1   50.0%
    Valid hours              2

    Condensation risk        0
    Rows used                4
    Rows left off            3
      line 4: indoor_rh "150" isn't between 0 and 100%
      line 6: time "2026-01-10 09:30:00" repeats the time of line 2
      line 8: time "2026-01-10 16:10+05:30" repeats the hour of line 3

    2026-01-10 10:00 (2 rows): 23 °C and 41% indoors, 1 °C and 75% outdoors. Comfortable.
    2026-01-10 09:30 (2 rows): 19.01 °C and 50.01% indoors, -1.01 °C and 80% outdoors. Heat: +0.99 °C.

    """
  expect_report(Inputs { room }, "--average --list", report)
}

test "--average doesn't warn when only the means are at risk" with scenarios {
  room = """
    time,indoor_c,indoor_rh,outdoor_c,outdoor_rh
    2026-01-10 12:00,30,99,30,50
    2026-01-10 12:30,30,49,-10,50
    2026-07-10 21:00,25,40,18,60
    2026-07-10 21:30,29,40,16,60
    """
  report = """
    Let in outdoor air       1   50.0%
    Cool and dry             1   50.0%
    Valid hours              2

    Condensation risk        0
    Rows used                4
    Rows left off            0

    2026-07-10 21:00 (2 rows): 27 °C and 40% indoors, 17 °C and 60% outdoors. Let in outdoor air: 10.0% outdoor air.
    2026-01-10 12:00 (2 rows): 30 °C and 74% indoors, 10 °C and 50% outdoors. Cool and dry: -4.00 °C and -8.974 g/kg.

    """
  expect_report(Inputs { room }, "--average --list", report)
}

test "--outdoor gives each row the nearest weather, and a row with none doesn't use up its hour"
    with scenarios {
  room = """
    time,indoor_c,indoor_rh
    2026-07-10 10:59:59,28,35
    2026-07-10 11:00,28,35
    2026-07-10 12:30,28,35
    2026-07-10 12:40,28,35
    2026-07-10 14:10,28,35
    2026-07-10 14:50,28,35
    """
  outdoor = """
    time,outdoor_c,outdoor_rh
    2026-07-10 12:00,18,60
    2026-07-10 13:00,30,35
    2026-07-10 15:45,32,30
    """
  report = """
    Let in outdoor air       2   66.7%
    Cool                     1   33.3%
    Valid hours              3

    Condensation risk        0
    Rows left off            3
      line 2: time "2026-07-10 10:59:59" has no outdoor reading within an hour
      line 5: time "2026-07-10 12:40" repeats the hour of line 4
      line 6: time "2026-07-10 14:10" has no outdoor reading within an hour
    Outdoor left off         0

    2026-07-10 11:00: 28 °C and 35% indoors, 18 °C and 60% outdoors. Let in outdoor air: 20.0% outdoor air.
    2026-07-10 12:30: 28 °C and 35% indoors, 18 °C and 60% outdoors. Let in outdoor air: 20.0% outdoor air.
    2026-07-10 14:50: 28 °C and 35% indoors, 32 °C and 30% outdoors. Cool: -2.00 °C.

    """
  expect_report(Inputs { room, outdoor }, "--outdoor weather.csv --list", report)
}

test "with both options, each row has its own weather, and the log's outdoor cells are ignored"
    with scenarios {
  room = """
    time,indoor_c,indoor_rh,outdoor_c,outdoor_rh
    2026-01-10 07:00+01:00,21,50,,
    2026-01-10 07:20+01:00,21,70,99,x
    2026-01-10 07:50+01:00,21,60,15,50
    2026-01-10 09:30+01:00,21,50,5,80
    """
  outdoor = """
    outdoor_rh,time,outdoor_c,wind
    70,2026-01-10T07:00:00Z,4,3
    120,2026-01-10T06:20:00Z,0,3
    85,2026-01-10T06:00:00Z,-2,5
    50,2026-01-10T08:00:00+01:00,9,5
    80,2026-01-10T08:30:00Z,,4
    80,2026-02-01T00:00:00Z,-30,4
    """
  report = """
    Comfortable              1  100.0%
    Valid hours              1

    Condensation risk        1
    Rows used                3
    Rows left off            1
      line 5: time "2026-01-10 09:30+01:00" has no outdoor reading within an hour
    Outdoor left off         4
      line 3: outdoor_rh "120" isn't between 0 and 100%
      line 5: time "2026-01-10T08:00:00+01:00" repeats the time of line 2
      line 6: outdoor_c is missing
      line 7: outdoor_c "-30" is outside the table (-10.00 to 40.00 °C)

    2026-01-10 07:00+01:00 (3 rows): 21 °C and 60% indoors, 0 °C and 80% outdoors. Comfortable. Condensation risk on a wall at 14.10 °C in 1 of 3 rows.

    """
  expect_report(Inputs { room, outdoor }, "--average --outdoor weather.csv --list", report)
}

test "an outdoor file with no rows leaves every row off, though a bad cell is named first"
    with scenarios {
  room = """
    time,indoor_c,indoor_rh
    2026-01-10 07:00,21,50
    2026-01-10 08:00,21,101
    """
  outdoor = """
    time,outdoor_c,outdoor_rh
    """
  report = """
    Valid hours              0

    Condensation risk        0
    Rows left off            2
      line 2: time "2026-01-10 07:00" has no outdoor reading within an hour
      line 3: indoor_rh "101" isn't between 0 and 100%
    Outdoor left off         0

    """
  expect run_on(Inputs { room, outdoor }, "--outdoor weather.csv").printed == CommandResult {
    exit_code: 1,
    stdout: with_zeros(report),
    stderr: "airchart: there are no valid readings\n",
  }
}

test "an outdoor file that's missing or has a bad header is refused" with scenarios {
  room = "time,indoor_c,indoor_rh\n2026-01-10 07:00,21,50\n"
  expect run_on(Inputs { room }, "--outdoor weather.csv")
    == refusal("weather.csv: no such file or folder")

  outdoor = "time,outdoor_c\n2026-01-10 07:00,0\n"
  expect run_on(Inputs { room, outdoor }, "--outdoor weather.csv")
    == refusal("weather.csv: line 1: the header needs exactly one column named outdoor_rh")
}

test "the chart never overwrites the outdoor file" with scenarios {
  room = "time,indoor_c,indoor_rh\n2026-01-10 07:00,21,50\n"
  outdoor = "time,outdoor_c,outdoor_rh\n2026-01-10 07:00,0,80\n"
  expect run_on(Inputs { room, outdoor }, "--outdoor weather.csv", out: "./weather.csv")
    == refusal("weather.csv: the chart would overwrite this input")
}

test "a second outdoor file is refused, so the chart can't overwrite the first" with scenarios {
  room = "time,indoor_c,indoor_rh\n2026-01-31 12:00,21,45\n2026-02-01 12:00,21,45\n"
  with_inputs(Inputs { room }, () => {
    write_file("jan.csv", "time,outdoor_c,outdoor_rh\n2026-01-31 12:00,0,80\n")
    write_file("feb.csv", "time,outdoor_c,outdoor_rh\n2026-02-01 12:00,2,80\n")
    expect outcome_of("{command(out: "jan.csv")} --outdoor jan.csv --outdoor feb.csv")
      == refusal("--outdoor was given twice (see --help)")
  })
}

test "any option that's given twice is refused by name, however it's spelled" with scenarios {
  (name, flags) = each(
    ("--saturation", "--saturation table.csv"),
    ("--comfort", "--comfort=zone.csv"),
    ("--out", "-o other.svg"),
    ("--out", "--out chart.svg"),
    ("--title", "--title Den --title=Hall"),
    ("--wall-factor", "--wall-factor 0.7 --wall-factor 0.7"),
    ("--damper-step", "--damper-step 25 --list --damper-step 50"),
    ("--outdoor", "--outdoor log.csv --outdoor log.csv"),
    ("--average", "--average --average"),
    ("--list", "--list --list"),
  )
  expect run_on(usual_inputs(), flags) == refusal("{name} was given twice (see --help)")
}

test "a value or a file that's spelled like another argument isn't a repeat" with scenarios {
  with_inputs(usual_inputs(), () => {
    write_file("--list", log_of(mixed_day))
    for line in [
      "{command()} --title log.csv --outdoor log.csv",
      "{command()} --list --title=--list",
      "{command().trim_prefix("log.csv ")} --list -- --list",
    ] {
      expect run_command(line).exit_code == 0
    }
  })
}

test "--damper-step rounds each share up to a setting, and leaves the rest of the report alone"
    with scenarios {
  room = """
    time,indoor_c,indoor_rh,outdoor_c,outdoor_rh
    2026-06-10 10:00,27,35,19.5,50
    2026-06-10 11:00,28,35,20,50
    2026-06-10 12:00,28.01,35,20,50
    2026-06-10 13:00,23,45,20,50
    2026-06-10 14:00,18,80,0,80
    2026-06-10 15:00,28,35,32,30
    2026-06-10 16:00,27,135,20,50
    """
  report = """
    Comfortable              1   16.7%
    Let in outdoor air       3   50.0%
    Heat                     1   16.7%
    Cool                     1   16.6%
    Valid hours              6

    Condensation risk        1
    Rows left off            1
      line 8: indoor_rh "135" isn't between 0 and 100%

    2026-06-10 13:00: 23 °C and 45% indoors, 20 °C and 50% outdoors. Comfortable.
    2026-06-10 10:00: 27 °C and 35% indoors, 19.5 °C and 50% outdoors. Let in outdoor air: 25% outdoor air.
    2026-06-10 11:00: 28 °C and 35% indoors, 20 °C and 50% outdoors. Let in outdoor air: 25% outdoor air.
    2026-06-10 12:00: 28.01 °C and 35% indoors, 20 °C and 50% outdoors. Let in outdoor air: 50% outdoor air.
    2026-06-10 14:00: 18 °C and 80% indoors, 0 °C and 80% outdoors. Heat: +2.00 °C. Condensation risk on a wall at 12.60 °C.
    2026-06-10 15:00: 28 °C and 35% indoors, 32 °C and 30% outdoors. Cool: -2.00 °C.

    """
  expect_report(Inputs { room }, "--list --damper-step 25", report)

  exact = report
    .replace(
      "19.5 °C and 50% outdoors. Let in outdoor air: 25%",
      "19.5 °C and 50% outdoors. Let in outdoor air: 13.4%",
    )
    .replace("air: 25%", "air: 25.0%")
    .replace("air: 50%", "air: 25.1%")
  expect_report(Inputs { room }, "--list", exact)
}

test "a step that doesn't divide 100 ends with fully open" with scenarios {
  room = """
    time,indoor_c,indoor_rh,outdoor_c,outdoor_rh
    2026-06-10 10:00,27,35,21,50
    2026-06-10 11:00,28,35,24,45
    2026-06-10 12:00,28,35,25.5,40
    2026-06-10 13:00,28,35,25.9,40
    2026-06-10 14:00,28,35,26,40
    """
  report = """
    Let in outdoor air       5  100.0%
    Valid hours              5

    Condensation risk        0
    Rows left off            0

    2026-06-10 10:00: 27 °C and 35% indoors, 21 °C and 50% outdoors. Let in outdoor air: 30% outdoor air.
    2026-06-10 11:00: 28 °C and 35% indoors, 24 °C and 45% outdoors. Let in outdoor air: 60% outdoor air.
    2026-06-10 12:00: 28 °C and 35% indoors, 25.5 °C and 40% outdoors. Let in outdoor air: 90% outdoor air.
    2026-06-10 13:00: 28 °C and 35% indoors, 25.9 °C and 40% outdoors. Let in outdoor air: 100% outdoor air.
    2026-06-10 14:00: 28 °C and 35% indoors, 26 °C and 40% outdoors. Let in outdoor air: 100% outdoor air.

    """
  expect_report(Inputs { room }, "--list --damper-step 30", report)
}

test "a step of 100 has just one setting" with scenarios {
  room = """
    time,indoor_c,indoor_rh,outdoor_c,outdoor_rh
    2026-06-10 10:00,27,35,22,50
    2026-06-10 11:00,23,75,21,50
    2026-06-10 12:00,23,20,22,45
    """
  report = """
    Let in outdoor air       3  100.0%
    Valid hours              3

    Condensation risk        0
    Rows left off            0

    2026-06-10 10:00: 27 °C and 35% indoors, 22 °C and 50% outdoors. Let in outdoor air: 100% outdoor air.
    2026-06-10 11:00: 23 °C and 75% indoors, 21 °C and 50% outdoors. Let in outdoor air: 100% outdoor air.
    2026-06-10 12:00: 23 °C and 20% indoors, 22 °C and 45% outdoors. Let in outdoor air: 100% outdoor air.

    """
  expect_report(Inputs { room }, "--list --damper-step 100", report)
}

test "a step of 1 rounds the exact share up to a whole percent" with scenarios {
  room = """
    time,indoor_c,indoor_rh,outdoor_c,outdoor_rh
    2026-06-10 10:00,26.01,35,16,60
    2026-06-10 11:00,26.7,35,16.7,60
    2026-06-10 12:00,27,35,19.5,50
    """
  report = """
    Let in outdoor air       3  100.0%
    Valid hours              3

    Condensation risk        0
    Rows left off            0

    2026-06-10 10:00: 26.01 °C and 35% indoors, 16 °C and 60% outdoors. Let in outdoor air: 1% outdoor air.
    2026-06-10 11:00: 26.7 °C and 35% indoors, 16.7 °C and 60% outdoors. Let in outdoor air: 7% outdoor air.
    2026-06-10 12:00: 27 °C and 35% indoors, 19.5 °C and 50% outdoors. Let in outdoor air: 14% outdoor air.

    """
  expect_report(Inputs { room }, "--list --damper-step 1", report)
}

test "--damper-step goes by an hour's means and the outdoor file" with scenarios {
  room = """
    time,indoor_c,indoor_rh
    2026-06-10 20:00,26.5,35
    2026-06-10 20:30,28.5,35
    2026-06-10 21:00,25,40
    """
  outdoor = """
    time,outdoor_c,outdoor_rh
    2026-06-10 20:05,20,50
    2026-06-10 20:35,18,56
    """
  report = """
    Comfortable              1   50.0%
    Let in outdoor air       1   50.0%
    Valid hours              2

    Condensation risk        0
    Rows used                3
    Rows left off            0
    Outdoor left off         0

    2026-06-10 21:00: 25 °C and 40% indoors, 18 °C and 56% outdoors. Comfortable.
    2026-06-10 20:00 (2 rows): 27.5 °C and 35% indoors, 19 °C and 53% outdoors. Let in outdoor air: 20% outdoor air.

    """
  expect_report(
    Inputs { room, outdoor },
    "--list --average --outdoor weather.csv --damper-step 10",
    report,
  )
}

test "an hour that no setting would fix is counted and listed under another remedy" with scenarios {
  inputs = Inputs { room: log_of(["2026-01-10 10:00,27,35,0,80"]) }
  in_quarters = run_on(inputs, "--list --damper-step 25").printed.stdout
  expect in_quarters.ends_with("air: 25% outdoor air.\n")

  // Half of this outdoor air would leave the room at 13.5 °C.
  in_halves = run_on(inputs, "--list --damper-step 50").printed.stdout
  expect in_halves.lines().has("Let in outdoor air       0    0.0%")
  expect in_halves.lines().has("Cool                     1  100.0%")
  expect in_halves.ends_with("outdoors. Cool: -1.00 °C.\n")
}

test "a step that isn't a whole number from 1 to 100 is refused, and saves no chart"
    with scenarios {
  step = each("0", "101", "-25", "12.5", "25%", "1e1", "half", "99999999999999999999", "")
  Outcome { printed, saved } = run_on(usual_inputs(), "--damper-step {step}")
  expect printed.exit_code == 2 and printed.stdout == ""
  expect printed.stderr.contains("--damper-step")
  expect saved.is_empty()
}

test "only with --damper-step does the chart name a damper, and give its setting at a mark"
    with scenarios {
  svg = chart_of(usual_inputs(), "--damper-step 25")
  expect svg.contains(">Damper in steps of 25%</text>")
  expect svg.contains("Let in outdoor air: 25% outdoor air.</title>")
  expect not chart_of(usual_inputs()).contains("Damper")
}

test "a room's local time isn't given weather by a time that has an offset" with scenarios {
  room = """
    time,indoor_c,indoor_rh
    2026-01-12 07:00,21,58
    """
  outdoor = """
    time,outdoor_c,outdoor_rh
    2026-01-12 07:00+01:00,-9,80
    2026-01-12 08:00+01:00,-6,80
    """
  expect run_on(Inputs { room, outdoor }, "--list --outdoor weather.csv")
    == offset_refusal("weather.csv: line 2", "log.csv: line 2")
}

test "a row counts toward mixed offsets though it's a repeat, or has no weather" with scenarios {
  (room, outdoor, has_one, has_none) = each(
    ("07:00+01:00", "06:00Z 06:00", "log.csv: line 2", "weather.csv: line 3"),
    ("07:00 07:00Z", "07:00", "log.csv: line 3", "log.csv: line 2"),
    ("07:00Z 12:00", "07:00Z", "log.csv: line 2", "log.csv: line 3"),
    ("07:00Z 12:00", "", "log.csv: line 2", "log.csv: line 3"),
    ("", "07:00 12:00Z", "weather.csv: line 3", "weather.csv: line 2"),
  )
  inputs = Inputs {
    room: "time,indoor_c,indoor_rh\n{rows_at(room)}",
    outdoor: "time,outdoor_c,outdoor_rh\n{rows_at(outdoor)}",
  }

  expect run_on(inputs, "--outdoor weather.csv {each("", "--average")}")
    == offset_refusal(has_one, has_none)
}

test "a row with a bad cell doesn't count toward mixed offsets" with scenarios {
  room = """
    time,indoor_c,indoor_rh
    2026-01-12 07:00+01:00,21,60
    2026-01-12 08:00,21,
    """
  outdoor = """
    time,outdoor_c,outdoor_rh
    2026-01-12T06:00Z,-9,80
    2026-01-12 07:00,-6,120
    """
  report = """
    Comfortable              1  100.0%
    Valid hours              1

    Condensation risk        1
    Rows left off            1
      line 3: indoor_rh is missing
    Outdoor left off         1
      line 3: outdoor_rh "120" isn't between 0 and 100%

    2026-01-12 07:00+01:00: 21 °C and 60% indoors, -9 °C and 80% outdoors. Comfortable. Condensation risk on a wall at 12.00 °C.

    """
  expect_report(Inputs { room, outdoor }, "--list --outdoor weather.csv", report)
}

test "a sensor's dropout is listed, and stays out of its hour's means" with scenarios {
  room = """
    time,indoor_c,indoor_rh,outdoor_c,outdoor_rh
    2026-01-12 07:00,22,45,0,80
    2026-01-12 07:10,0,0,0,80
    2026-01-12 07:10,22,45,0,80
    2026-01-12 08:00,22,0.004,0,80
    2026-01-12 08:10,22,-0.01,0,80
    2026-01-12 08:20,28,35,0,0.0
    2026-01-12 09:00,22,0.01,0,80
    """
  report = """
    Comfortable              1   50.0%
    Humidify                 1   50.0%
    Valid hours              2

    Condensation risk        0
    Rows used                3
    Rows left off            4
      line 3: indoor_rh "0" looks like a sensor dropout
      line 5: indoor_rh "0.004" looks like a sensor dropout
      line 6: indoor_rh "-0.01" isn't between 0 and 100%
      line 7: outdoor_rh "0.0" looks like a sensor dropout

    2026-01-12 07:00 (2 rows): 22 °C and 45% indoors, 0 °C and 80% outdoors. Comfortable.
    2026-01-12 09:00: 22 °C and 0.01% indoors, 0 °C and 80% outdoors. Humidify: +4.999 g/kg.

    """
  expect_report(Inputs { room }, "--list --average", report)
}

test "a dropout in the outdoor file is no row's weather" with scenarios {
  room = """
    time,indoor_c,indoor_rh,outdoor_c,outdoor_rh
    2026-07-10 12:00,28,35,0,0
    2026-07-10 15:00,28,35,0,0
    """
  outdoor = """
    time,outdoor_c,outdoor_rh
    2026-07-10 12:00,0,0
    2026-07-10 12:30,32,30
    2026-07-10 15:00,0,0
    """
  report = """
    Cool                     1  100.0%
    Valid hours              1

    Condensation risk        0
    Rows left off            1
      line 3: time "2026-07-10 15:00" has no outdoor reading within an hour
    Outdoor left off         2
      line 2: outdoor_rh "0" looks like a sensor dropout
      line 4: outdoor_rh "0" looks like a sensor dropout

    2026-07-10 12:00: 28 °C and 35% indoors, 32 °C and 30% outdoors. Cool: -2.00 °C.

    """
  expect_report(Inputs { room, outdoor }, "--list --outdoor weather.csv", report)
}

test "a saturated cellar is at risk, however warm it is outside" with scenarios {
  room = """
    time,indoor_c,indoor_rh,outdoor_c,outdoor_rh
    2026-07-12 08:00,17,100,30,70
    2026-07-12 09:00,17,99,30,70
    2026-07-12 10:00,17,100,30,70
    2026-07-12 10:30,17,90,30,70
    2026-07-12 11:00,17,100,16,95
    """
  report = """
    Heat and dry             4  100.0%
    Valid hours              4

    Condensation risk        3
    Rows used                5
    Rows left off            0

    2026-07-12 08:00: 17 °C and 100% indoors, 30 °C and 70% outdoors. Heat and dry: +3.00 °C and -1.670 g/kg. Condensation risk on a wall at 17.00 °C.
    2026-07-12 09:00: 17 °C and 99% indoors, 30 °C and 70% outdoors. Heat and dry: +3.00 °C and -1.540 g/kg.
    2026-07-12 10:00 (2 rows): 17 °C and 95% indoors, 30 °C and 70% outdoors. Heat and dry: +3.00 °C and -1.024 g/kg. Condensation risk on a wall at 17.00 °C in 1 of 2 rows.
    2026-07-12 11:00: 17 °C and 100% indoors, 16 °C and 95% outdoors. Heat and dry: +3.00 °C and -1.670 g/kg. Condensation risk on a wall at 16.70 °C.

    """
  expect_report(Inputs { room }, "--list --average", report)
}
