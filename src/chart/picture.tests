// These tests read the finished chart as a person would: values from the axes' labels, and remedies
// from the legend. They take no color or position from the code that draws it.
import colors
import ../air { Air, Humidity }
import ../fixtures {
  averaged, cases, log_of, mixed_day, notched_zone, point, room_with_every_case, sea_level,
  survey_of, usual_zone,
}
import ../readings { Readings }
import ../survey { Survey }
import ../zone { Zone }
import ./page
import ./svg_reader { Element, Svg }

fn picture_of(room: Survey) -> Svg { Svg.read(page.draw(room, "Den")) }

data Spot { x: F64, y: F64 }

fn Spot.read(pair: Str) -> Spot {
  [x, y] = pair.split(' ').filter_map(number => number.to_float()) else panic("not two numbers")
  Spot { x, y }
}

fn center(mark: Element) -> Spot {
  if mark.name == "circle" { return Spot { x: mark.number("cx"), y: mark.number("cy") } }
  Spot.read(mark.get("transform").trim_prefix("translate(").cut(')').0)
}

fn spots_along(path: Element) -> List<Spot> {
  path.get("d").trim_prefix("M").trim_suffix("z").split('L').map(pair => Spot.read(pair))
}

data Tick { value: F64, pixel: F64 }
data Axes { degrees: List<Tick>, grams: List<Tick> }

// The numbers under the plot are degrees, and the others around it are grams.
fn Axes.read(svg: Svg) -> Axes {
  labels = svg.find("", "text").filter(label => label.text.to_float() is not none)
  lowest = labels.map(label => label.number("y")).max()
  var axes = Axes { degrees: [], grams: [] }
  for label in labels {
    value = label.text.to_float() else panic("it's a number")
    if label.number("y") == lowest {
      axes.degrees.push(Tick { value, pixel: label.number("x") })
    } else {
      axes.grams.push(Tick { value, pixel: label.number("y") })
    }
  }

  axes
}

fn value_at(ticks: [Tick], pixel: F64) -> F64 {
  (first, last) = (ticks[0], ticks[ticks.size - 1])
  first.value + (last.value - first.value) * (pixel - first.pixel) / (last.pixel - first.pixel)
}

fn ends(ticks: [Tick]) -> (F64, F64) { (ticks[0].value, ticks[ticks.size - 1].value) }

fn is_within(ticks: [Tick], value: F64) -> Bool {
  (low, high) = ends(ticks)
  low <= value <= high
}

// Marks and labels are each rounded to a tenth of a pixel, so together they can be out by a tenth.
fn reads_as(ticks: [Tick], pixel: F64, value: F64) -> Bool {
  (a, b) = (value_at(ticks, pixel - 0.1), value_at(ticks, pixel + 0.1))
  min(a, b) <= value <= max(a, b)
}

fn Axes.show(self, spots: [Spot], points: [Air]) -> Bool {
  spots.size == points.size and every i, spot in spots {
    reads_as(@degrees, spot.x, F64(points[i].temperature))
      and reads_as(@grams, spot.y, F64(points[i].water))
  }
}

data LegendRow { swatch: Element, count: Text, percent: Text, track: Element, bar: Element }

// What's level with this label, and the bar just under it.
fn legend_row(svg: Svg, label: Str) -> LegendRow {
  texts = svg.find("counts", "text")
  [named] = texts.filter(text => text.text == label) else panic("not one such label")
  y = named.number("y")
  [_, count, percent] = texts.filter(text => text.number("y") == y) else panic("not three cells")
  swatches = svg.find("counts", "path").filter(mark => y - 10.0 < center(mark).y < y)
  [swatch] = swatches else panic("not one swatch")
  boxes = svg.find("counts", "rect").filter(box => y < box.number("y") < y + 10.0)
  [track, bar] = boxes else panic("not one bar")
  LegendRow { swatch, count: count.text, percent: percent.text, track, bar }
}

test "each of the ten classes is drawn like its swatch, as many times as the legend says" {
  svg = picture_of(room_with_every_case())
  hours = svg.find("hours", "path")
  expect hours.size == 55
  for i, case in cases {
    row = legend_row(svg, case.label)
    alike = hours.filter(mark => mark.get("fill") == row.swatch.get("fill"))
    expect alike.size == i + 1 and row.count == "{i + 1}"
    for mark in alike {
      expect mark.get("d") == row.swatch.get("d")
      expect mark.text.starts_with("2026-01-{(i + 1).zero_pad(2)} ")
      expect [":", "."].any(stop => mark.text.contains("outdoors. {case.label}{stop}"))
    }
  }
}

test "a legend's bar has its swatch's color, and is as long as its share of the hours" {
  svg = picture_of(room_with_every_case())
  for i, case in cases {
    row = legend_row(svg, case.label)
    percent = row.percent.trim_suffix("%").to_float() else panic("not a percentage")
    expect (percent - F64(i + 1) / 55.0 * 100.0).abs() < 0.1
    expect (row.bar.number("width") - row.track.number("width") * percent / 100.0).abs() < 0.1
    expect row.bar.get("fill") == row.swatch.get("fill")
  }
}

// In Oklab, where about 0.02 is the least that people can see.
fn color_distance(first: Str, second: Str) -> F64 {
  [a, b] =
    [first, second].filter_map(color => colors.parse(color)?.to_oklab()) else panic("not a color")
  ((a.0 - b.0).powi(2) + (a.1 - b.1).powi(2) + (a.2 - b.2).powi(2)).sqrt()
}

test "the ten colors are plainly different from each other, the outdoor air and the page" {
  svg = picture_of(room_with_every_case())
  shapes = cases.map(case => legend_row(svg, case.label).swatch)
    + [svg.find("outdoor", "circle")[0], svg.find("", "rect")[0]]
  for i, shape in shapes {
    for other in shapes[..i] {
      expect color_distance(shape.get("fill"), other.get("fill")) > 0.06
    }
  }
}

test "every hour is where its readings are on the axes, indoors and outdoors" {
  room = room_with_every_case()
  svg = picture_of(room)
  axes = Axes.read(svg)
  (marks, dots) = (svg.find("hours", "path"), svg.find("outdoor", "circle"))
  expect dots.size == 55
  for hour in room.hours {
    reading = hour.reading
    own = marks.filter(mark => mark.text.starts_with(reading.time))
    expect axes.show(own.map(center), [reading.indoor.air])
    expect dots.count(dot => axes.show([center(dot)], [reading.outdoor.air]))
      == room.hours.count(other => other.reading.outdoor == reading.outdoor)
  }

  for ticks in [axes.degrees, axes.grams] {
    expect ticks.all(tick => reads_as(ticks, tick.pixel, tick.value))
  }
}

test "only an aired hour has a line, which runs to its own outdoor air" {
  svg = picture_of(room_with_every_case())
  airs = [sea_level().air_at(28, 40), sea_level().air_at(15, 60)]
  lines = svg.find("mixes", "path")
  expect lines.size == 2 and lines.all(line => Axes.read(svg).show(spots_along(line), airs))
}

test "just the wet hours have rings, which are under their marks and counted in the key" {
  svg = picture_of(room_with_every_case())
  drawn = svg.elements.filter(element => element.group == "hours" and element.name != "title")
  for at, mark in drawn {
    if mark.name == "circle" { continue }
    day = mark.text[8..10].to_int() else panic("a tooltip starts with a date")
    has_ring = at > 0 and drawn[at - 1].name == "circle" and center(drawn[at - 1]) == center(mark)
    expect has_ring == cases[day - 1].is_wet
  }

  expect svg.find("hours", "circle").size == 8
  expect svg.texts("key").has("Condensation risk: 8 hours")
}

test "an impossible row isn't drawn, and doesn't stretch the axes" {
  svg = picture_of(survey_of(mixed_day))
  axes = Axes.read(svg)
  marks = svg.find("hours", "path")
  expect marks.map(mark => Text(mark.text[11..16])) == ["00:00", "01:00", "04:00", "03:00"]
  expect svg.find("outdoor", "circle").size == 4 and svg.find("mixes", "path").size == 1
  expect ends(axes.degrees) == (-20.0, 30.0) and ends(axes.grams) == (0.0, 14.0)

  // Only the last of those marks has a wet wall.
  rings = svg.find("hours", "circle").map(center)
  expect rings == [center(marks[3])] and axes.show(rings, [point(21, 8.613)])
}

test "an averaged hour has one mark, at its means, with one ring for all its wet rows" {
  rows: List<Text> = [
    "2026-01-05 07:40,20,90,0,80",
    "2026-01-05 07:00,24,90,4,60",
    "2026-01-05 07:20,22,0.01,2,70",
  ]
  svg = picture_of(survey_of(rows, averaged()))
  axes = Axes.read(svg)
  for shape in ["path", "circle"] {
    expect axes.show(svg.find("hours", shape).map(center), [sea_level().air_at(22, 60)])
  }

  expect axes.show(svg.find("outdoor", "circle").map(center), [sea_level().air_at(2, 70)])

  tooltip = svg.find("hours", "path")[0].text
  expect tooltip.starts_with("2026-01-05 07:40 (3 rows): 22 °C and 60% indoors")
  expect tooltip.ends_with("Condensation risk on a wall at 14.00 °C in 2 of 3 rows.")
}

test "the zone that's drawn is the one that was judged, closed and within the axes" {
  corners = each(notched_zone().corners(), [point(-5, 0.5), point(18.25, 11.125), point(38, 3)])
  log = Readings.read(log_of(["2026-01-05 00:00,23,45,23,45"]), sea_level())
  svg = picture_of(Survey(log, sea_level(), Zone(corners), 0.7))
  axes = Axes.read(svg)

  [outline] = svg.find("zone", "path") else panic("not one outline")
  expect axes.show(spots_along(outline), corners) and outline.get("d").ends_with("z")
  for corner in corners {
    expect is_within(axes.degrees, F64(corner.temperature))
      and is_within(axes.grams, F64(corner.water))
  }
}

test "the axes reach the room's air and the outdoor air, whichever is further out" {
  svg = picture_of(survey_of(["2026-01-05 00:00,{each("37,70,-12,50", "-12,50,37,70")}"]))
  axes = Axes.read(svg)
  expect is_within(axes.degrees, -12.0) and is_within(axes.degrees, 37.0)
  expect is_within(axes.grams, F64(sea_level().air_at(37, 70).water))
}

test "the key gives the wall factor that was used" {
  log = Readings { valid: [], left_off: [] }
  svg = picture_of(Survey(log, sea_level(), usual_zone(), 0.55))
  expect svg.texts("key").any(line => line.contains("(factor 0.55)"))
}

fn distance_to(curve: [Spot], label: Element) -> F64 {
  (x, y) = (label.number("x"), label.number("y"))
  squares = curve.map(spot => (spot.x - x).powi(2) + (spot.y - y).powi(2))
  (squares.min() else panic("a curve has points")).sqrt()
}

test "the curve nearest each humidity's label runs through air that has that humidity" {
  svg = picture_of(room_with_every_case())
  axes = Axes.read(svg)
  curves = svg.find("", "path").filter(path => path.get("d").contains("L")).map(spots_along)
  expect curves.size == 10
  for percent in 10..=100 by 10 {
    [label] = svg.find("", "text").filter(text => text.text == "{percent}%") else panic("no label")
    nearest = curves.min_by(curve => distance_to(curve, label)) else panic("there are ten")
    for air in [
      sea_level().air_at(10, Humidity(percent)),
      sea_level().air_at(25, Humidity(percent)),
    ] {
      expect nearest.any(spot => axes.show([spot], [air]))
    }
  }
}
