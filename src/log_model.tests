// A slow, plain model of `--average` and `--outdoor`. It knows each row's time without parsing it.
import ./air { Degrees, Percent }
import ./fixtures { survey_of, weather_of }
import ./offsets { MixedOffsets, Place }
import ./reading { Method }
import ./survey { Hour }

table Offset | text: Str | seconds: Int {
  unstated   | ""        | 0
  utc        | "Z"       | 0
  paris      | "+01:00"  | 3600
  india      | "+05:30"  | 19_800
}

// With so few moments, rows often repeat, tie, or are just an hour apart.
type HalfHour = Int where 0 <= it <= 6
type Tens = Int where 0 <= it <= 4
type Dampness = Int where -1 <= it <= 4  // The lowest is a dropout, and the highest is over 100%.

data Entry { half_hour: HalfHour, is_late: Bool, offset: Offset, warmth: Tens, dampness: Dampness }

fn Entry.second(self) -> Int {
  @half_hour * 1800 + if @is_late { 1 } else { 0 }
}

fn Entry.on_clock(self) -> Int { @second() + @offset.seconds }
fn Entry.hour(self) -> Int { @on_clock() / 3600 * 3600 - @offset.seconds }

fn Entry.time(self) -> Text {
  parts = [@on_clock() / 3600, @on_clock() / 60 % 60, @on_clock() % 60]
  "2026-01-05 {parts.map(part => part.zero_pad(2)).join(":")}{@offset.text}"
}

// These are in hundredths, and make means that end in a half, on both sides of zero.
fn Entry.degrees(self) -> Int { @warmth * 1001 - 1500 }

fn Entry.percent(self) -> Int {
  if @dampness < 0 { 0 } else { @dampness * 2501 + 2000 }
}

fn Entry.is_possible(self) -> Bool { 0 < @percent() <= 10_000 }

fn mean_cells(entries: [Entry]) -> Text {
  degrees = Degrees.units(mean(entries.map(entry => entry.degrees())))
  "{degrees},{Percent.units(mean(entries.map(entry => entry.percent())))}"
}

fn mean(values: [Int]) -> Int {
  (F64(values.sum()) / F64(values.size)).round().to_int() else panic("there are values")
}

data Used { line: Int, indoor: Entry, outdoor: Entry }

// What the program makes of one row that has these rows' means, with neither option.
fn as_one_row(rows: [Used]) -> Hour {
  indoor = mean_cells(rows.map(row => row.indoor))
  outdoor = mean_cells(rows.map(row => row.outdoor))
  survey_of(["{rows[0].indoor.time()},{indoor},{outdoor}"]).hours[0]
}

fn describe(rows: [Used]) -> Text {
  alone = "{as_one_row(rows)}"
  if rows.size == 1 { return alone }

  time = rows[0].indoor.time()
  text = alone.cut_text(" Condensation").0.replace(time, "{time} ({rows.size} rows)")
  wet = rows.map(row => as_one_row([row]).walls[0]).filter(wall => wall.is_wet)
  coldest = wet.map(wall => wall.surface).min() else return text
  "{text} Condensation risk on a wall at {coldest} °C in {wet.size} of {rows.size} rows."
}

fn impossible(entry: Entry, line: Int, place: Str) -> Text {
  complaint = if entry.percent() == 0 {
    "looks like a sensor dropout"
  } else {
    "isn't between 0 and 100%"
  }

  "line {line}: {place}_rh \"{Percent.units(entry.percent())}\" {complaint}"
}

// Returns the valid rows, and the list of the others.
fn sift_weather(entries: [Entry]) -> (List<Entry>, List<Text>) {
  var valid = List<Entry>(), listed = List<Text>()
  for i, entry in entries {
    twin =
      entries[..i].find_where(other => other.is_possible() and other.second() == entry.second())
    if not entry.is_possible() {
      listed.push(impossible(entry, i + 2, "outdoor"))
    } else if twin is some(at) {
      listed.push("line {i + 2}: time \"{entry.time()}\" repeats the time of line {at + 2}")
    } else {
      valid.push(entry)
    }
  }

  (valid, listed)
}

// The weather in a room row's own outdoor cells.
fn Entry.own_weather(self) -> Entry { Entry { ..self, warmth: @warmth / 2, dampness: @warmth % 3 } }

fn sift_room(
  entries: [Entry],
  weather: List<Entry>?,
  is_averaged: Bool,
) -> (List<Used>, List<Text>) {
  var used = List<Used>(), listed = List<Text>()
  for i, entry in entries {
    if not entry.is_possible() {
      listed.push(impossible(entry, i + 2, "indoor"))
      continue
    }

    start = "line {i + 2}: time \"{entry.time()}\""
    outdoor = nearest(weather else [entry.own_weather()], entry.second()) else {
      listed.push("{start} has no outdoor reading within an hour")
      continue
    }

    twin = used.first_where(row => is_averaged and row.indoor.second() == entry.second())
    rival = used.first_where(row => {
      gap = (row.indoor.hour() - entry.hour()).abs()
      gap < 3600 and (gap > 0 or not is_averaged)
    })

    if twin is some(row) {
      listed.push("{start} repeats the time of line {row.line}")
    } else if rival is some(row) {
      listed.push("{start} repeats the hour of line {row.line}")
    } else {
      used.push(Used { line: i + 2, indoor: entry, outdoor })
      used.sort_by(row => row.indoor.hour())
    }
  }

  (used.sorted_by(row => row.line), listed)
}

fn nearest(weather: [Entry], second: Int) -> Entry? {
  near = weather.filter(entry => (entry.second() - second).abs() <= 3600)
  near.min_by(entry => ((entry.second() - second).abs(), entry.second()))
}

// The first row with this kind of time whose own cells are valid. The room's rows come first.
fn first_of_kind(room: [Entry], outdoors: [Entry], has_offset: Bool) -> Place? {
  at = try (room + outdoors).find_where(
    entry => entry.is_possible() and (entry.offset != :unstated) == has_offset
  )
  is_outdoor = at >= room.size
  Place { is_outdoor, line: 2 + if is_outdoor { at - room.size } else { at } }
}

fn mixed(room: [Entry], outdoors: [Entry]) -> MixedOffsets? {
  with_offset = try first_of_kind(room, outdoors, has_offset: true)
  MixedOffsets { with_offset, without: try first_of_kind(room, outdoors, has_offset: false) }
}

fn expect_as_modeled(room: [Entry], outdoors: [Entry], has_file: Bool) {
  room_rows =
    room.map(entry => "{entry.time()},{mean_cells([entry])},{mean_cells([entry.own_weather()])}")
  outdoor_rows = outdoors.map(entry => "{entry.time()},{mean_cells([entry])}")
  (valid, outdoor_listed) = sift_weather(outdoors)
  for is_averaged in [false, true] {
    weather = if has_file { weather_of(outdoor_rows) } else { none }
    refusal: MixedOffsets? = if has_file { mixed(room, outdoors) } else { none }
    method = Method { is_averaged, weather }
    found = survey_of(room_rows, method) catch MixedOffsets(e) {
      expect refusal == e
      continue
    }

    expect refusal is none
    (used, listed) = sift_room(room, if has_file { valid } else { none }, is_averaged)
    starts = Set.of(used.map(row => row.indoor.hour())).keys()
    expect found.hours.map(hour => "{hour}")
      == starts.map(start => describe(used.filter(row => row.indoor.hour() == start)))
    expect found.rows_used() == used.size
    expect found.wet_wall_hours() == found.hours.count(hour => "{hour}".contains("Condensation"))
    expect found.left_off.map(flaw => "{flaw}") == listed
    if has_file {
      expect found.outdoor_left_off?.map(flaw => "{flaw}") == outdoor_listed
    }
  }
}

type Entries = List<Entry> where it.size <= 20

test "with either option, both or neither, the hours and the lists are the model's" (
  room: Entries,
  outdoors: Entries,
) {
  expect_as_modeled(room, outdoors, has_file: false)
  expect_as_modeled(room, outdoors, has_file: true)

  // Most such files are refused, so the same moments are also tried with one kind of time.
  expect_as_modeled(room.map(stated), outdoors.map(stated), has_file: true)
  expect_as_modeled(room.map(unstated), outdoors.map(unstated), has_file: true)
}

fn stated(entry: Entry) -> Entry {
  Entry { ..entry, offset: if entry.offset == :unstated { :utc } else { entry.offset } }
}

fn unstated(entry: Entry) -> Entry { Entry { ..entry, offset: :unstated } }
