// The title, and options that are given twice.
import server/scenarios { run_command, write_file }
import ../fixtures { log_of, mixed_day }
import ../main { chart_of, command, refusal, run_on, usual_inputs, with_inputs }

test "the chart is saved, with its title" with scenarios {
  svg = chart_of(usual_inputs(), "--title Den")
  expect svg.elements[0].name == "svg" and svg.texts("")[0] == "Den"
}

test "a title may have 200 characters, however many bytes they take, and no more" with scenarios {
  letter = each("W", "é", "e\u{301}", "😀")
  expect run_on(usual_inputs(), "--title {letter.repeat(201)}")
    == refusal("--title: can't be over 200 characters (see --help)")
  expect run_on(usual_inputs(), "--title {letter.repeat(200)}").printed.exit_code == 0
}

test "any option that's given twice is refused by name, however it's spelled" with scenarios {
  (name, flags) = each(
    ("--saturation", "--saturation table.csv"),
    ("--comfort", "--comfort=zone.csv"),
    ("--out", "-o other.svg"),
    ("--out", "--out chart.svg"),
    ("--title", "--title Den --title=Hall"),
    ("--wall-factor", "--wall-factor 0.7 --wall-factor 0.7"),
    ("--damper-step", "--damper-step 25 --list --damper-step 50"),
    ("--outdoor", "--outdoor log.csv --outdoor log.csv"),
    ("--average", "--average --average"),
    ("--list", "--list --list"),
  )
  expect run_on(usual_inputs(), flags) == refusal("{name} was given twice (see --help)")
}

test "a value or a file that's spelled like another argument isn't a repeat" with scenarios {
  with_inputs(usual_inputs(), () => {
    write_file("--list", log_of(mixed_day))
    for line in [
      "{command()} --title log.csv --outdoor log.csv",
      "{command()} --list --title=--list",
      "{command().trim_prefix("log.csv ")} --list -- --list",
    ] {
      expect run_command(line).exit_code == 0
    }
  })
}
