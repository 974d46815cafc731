// The command line and the files. No other module reads or writes anything.
import cli
import io
import system
import unicode
import ./chart/page
import ./damper { Damper }
import ./offsets { MixedOffsets, Place }
import ./reading { Method }
import ./readings { Readings }
import ./report
import ./saturation { Table }
import ./setup
import ./sheet { Flaw }
import ./survey { Survey }
import ./wall
import ./weather { Weather }

// Draws a room's readings on a psychrometric chart, and sorts its hours by their simplest remedy.
data Options {
  readings: cli.File,  // CSV with time, indoor_c, indoor_rh, outdoor_c and outdoor_rh
  saturation: cli.File,  // CSV of how much water air can hold, with temp_c and g_per_kg
  comfort: cli.File,  // CSV of the comfort zone's corners, with temp_c and either rh or g_per_kg
  out: cli.File,  // where to save the chart, as SVG
  title: Title = "Room air comfort",  // the chart's heading, of up to 200 characters
  wall_factor: wall.Factor = 0.7,  // how warm the coldest wall is, from outdoors to indoors
  damper_step: damper.Step?,  // give airing in a damper's steps of N% outdoor air
  outdoor: cli.File?,  // CSV with time, outdoor_c and outdoor_rh, in place of those in READINGS
  average: Bool,  // use the mean of all the rows in each hour, and not just the first
  list: Bool,  // also print every hour, sorted by remedy
}

type Title = Text where unicode.grapheme_count(it) <= 200, "can't be over 200 characters"

Options is cli.Cli { readings as "READINGS", out as "-o --out" }

fn Options.inputs(self) -> List<cli.File> {
  var files: List<cli.File> = [@readings, @saturation, @comfort]
  if @outdoor is some(file) { files.push(file) }
  files
}

// The chart is only saved to a file that's been found to be none of the inputs.
claim never uses files except [files.read, io.save_or_print]

claim before io.save_or_print(target, _) {
  target is some(out) and any cli.read<Options>(_, _, _, _, _) returned options {
    io.is_same_file(options.readings.path(), out) returned false
      and io.is_same_file(options.saturation.path(), out) returned false
      and io.is_same_file(options.comfort.path(), out) returned false
      and if options.outdoor is some(file) { io.is_same_file(file.path(), out) returned false }
  }
}

data Failure { exit_code: u8, message: Text }

fn bad_input(file: cli.File, reason: Str) -> Failure {
  Failure { exit_code: 2, message: "{file.text()}: {reason}" }
}

fn mixed_offsets(options: Options, mixed: MixedOffsets) -> Failure {
  (has_one, has_none) = (describe(options, mixed.with_offset), describe(options, mixed.without))
  message = "{has_one} has a time with an offset, but {has_none} has one without. "
    + "With --outdoor, give every time an offset, or none"
  Failure { exit_code: 2, message }
}

fn describe(options: Options, place: Place) -> Text {
  file = if place.is_outdoor { options.outdoor else panic("it was read") } else { options.readings }
  "{file.text()}: line {place.line}"
}

fn read_input(file: cli.File) -> List<u8> {
  io.reader(file.path()).read_all() catch e {
    fail Failure { exit_code: 2, message: "{e.unquoted()}" }
  }
}

fn read_weather(file: cli.File, saturation: Table) -> Weather {
  contents = read_input(file)
  Weather.read(contents, saturation) catch e { fail bad_input(file, "{e}") }
}

fn read_survey(options: Options) -> Survey {
  claim if succeeds { result.wall_factor == options.wall_factor }
  claim if succeeds { result.damper?.step == options.damper_step }
  claim if succeeds { result.is_averaged == options.average }
  claim if succeeds {
    any Readings.read(_, _, _) returned log { result.is_made_from(log) }
  }

  // The log is read with the outdoor file's weather, exactly when there is such a file.
  claim before Readings.read(_, _, method) { (method.weather is none) == (options.outdoor is none) }
  claim before Readings.read(_, _, method) {
    if method.weather is some(used) {
      any Weather.read(_, _) returned given { identical(used, given) }
    }
  }

  // The hours are placed and judged by the table and the zone that were read.
  claim if succeeds {
    any setup.read_table(_) returned given { identical(result.saturation, given) }
  }

  claim if succeeds {
    any setup.read_zone(_, used) returned given {
      identical(result.zone, given) and identical(result.saturation, used)
    }
  }

  claim if succeeds {
    every Readings.read(_, used, _) returned _ { identical(result.saturation, used) }
  }

  table_file = read_input(options.saturation)
  saturation = setup.read_table(table_file) catch e { fail bad_input(options.saturation, "{e}") }
  zone_file = read_input(options.comfort)
  zone = setup.read_zone(zone_file, saturation) catch e { fail bad_input(options.comfort, "{e}") }
  log_file = read_input(options.readings)
  weather = options.outdoor.map(file => read_weather(file, saturation))
  method = Method { is_averaged: options.average, weather }
  log = Readings.read(log_file, saturation, method) catch e {
    fail match e {
      Flaw(flaw) => bad_input(options.readings, "{flaw}")
      MixedOffsets(mixed) => mixed_offsets(options, mixed)
    }
  }

  fitted = options.damper_step.map(step => Damper { step })
  Survey(log, saturation, zone, options.wall_factor, fitted)
}

fn save_chart(options: Options, svg: Str) {
  inputs = options.inputs()
  for at, input in inputs {
    invariant every done in inputs[..at] {
      io.is_same_file(done.path(), options.out.path()) returned false
    }

    if io.is_same_file(input.path(), options.out.path()) {
      fail bad_input(input, "the chart would overwrite this input")
    }
  }

  io.save_or_print(options.out.path(), add => add(svg))
}

fn write_results(options: Options, room: Survey) {
  // This is asked first, since saving may put a new file under that name.
  is_chart_printed = is_standard_output(options.out)
  save_chart(options, page.draw(room, options.title))

  var text = report.summary(room)
  if options.list { text += "\n{report.hour_list(room)}" }
  if is_chart_printed { write_stderr(text) } else { io.write_stdout(text) }
}

// `io.save_or_print` prints to these two names even on a system that has no such files.
fn is_standard_output(file: cli.File) -> Bool {
  file.text() is "/dev/stdout" | "/dev/fd/1" or io.is_same_file(file.path(), "/dev/stdout")
}

fn write_stderr(text: Str) {
  if Stderr.write(text) is :failed(reason) { fail io.error("standard error", reason) }
}

fn run(options: Options) {
  room = read_survey(options)
  write_results(options, room) catch io.Error(e) {
    fail Failure { exit_code: 3, message: "{e.unquoted()}" }
  }

  if room.hours.is_empty() {
    fail Failure { exit_code: 1, message: "there are no valid readings" }
  }
}

fn read_options() -> Options {
  // A repeat would otherwise replace a file's name, and that file could then be overwritten.
  options = cli.read<Options>("airchart", reject_repeats: true)
  if repeated_flag() is some(flag) {
    fail cli.invalid("airchart", "{system.unquoted_line(flag)} was given twice")
  }

  options
}

// `reject_repeats` only covers options that take a value. No value that it accepts starts with two
// dashes, and only operands follow "--".
fn repeated_flag() -> Text? {
  var seen = List<Text>()
  for arg in Env.args() {
    if arg == "--" { break }
    if seen.has(arg) { return "{arg}" }
    if arg.starts_with("--") { seen.push("{arg}") }
  }

  none
}

fn main() -> u8 {
  options = read_options() catch e { return cli.report(e) }
  run(options) catch failure {
    return io.report(failure.exit_code, "airchart: {system.unquoted_line(failure.message)}")
  }

  0
}
