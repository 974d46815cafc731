import ../damper { Damper }
import ../fixtures { averaged, mixed_day, survey_of, weather_of }
import ../reading { Method }
import ./svg_reader { Element, Svg }

// What's in the group with this id.
fn group(svg: Str, id: Str) -> Text {
  (_, some(rest)) = svg.replace("'", "\"").cut_text("<g id=\"{id}\"") else panic("no such group")
  rest.cut_text("</g>").0
}

test "each valid hour is drawn once, in its remedy's color, and an impossible one isn't" {
  room = survey_of(mixed_day)
  svg = draw(room, "Den")
  hours = group(svg, "hours")
  for tally in room.tallies() {
    expect hours.count(marks.look(tally.remedy).color) == tally.hours
  }

  expect hours.count("<path") == 4 and not hours.contains("02:00")
  expect group(svg, "outdoor").count("<circle") == 4
  expect group(svg, "mixes").count("<path") == 1
}

test "a ring is around the hour with a wet wall, and no other" {
  svg = draw(survey_of(mixed_day), "Den")

  // The axes run from -20 to 30 °C and up to 14 g/kg, and the hour has 21 °C and 8.613 g/kg.
  expect group(svg, "hours")
    .lines()
    .any(line => line.contains("translate(696 327)") and line.contains("03:00"))
  expect group(svg, "hours").contains(`cx="696" cy="327"`)
  expect group(svg, "hours").count("<circle") == 1
}

test "a title can't add markup" {
  expect draw(survey_of([]), "<b>&").contains("&lt;b&gt;&amp;")
}

const markup_samples: [Str] = [
  "</text><script>x</script>", "<b", "a & b", "&lt;", "]]>", "<!--", "<![CDATA[", "' onload='x",
  "\"/>",
]

// A log whose one row has this in the given column.
fn chart_with_cell(cell: Str, column: Int, title: Str) -> Svg {
  var cells: List<Text> = ["2026-01-05 00:00", "21", "40", "5", "80"]
  cells[column] = "\"{cell.replace("\"", "\"\"")}\""
  Svg.read(draw(survey_of([cells.join(",")]), title))
}

fn structure(svg: Svg) -> List<(Text, List<Text>)> {
  svg.elements.map(element => (element.name, element.attributes.keys()))
}

test "markup in a bad cell or the title is shown as it was written, and adds nothing to the SVG" {
  (text, column) = (each(markup_samples), each(0, 4))
  svg = chart_with_cell(text, column, text)
  expect structure(svg) == structure(chart_with_cell("x", column, "Den"))
  expect svg.find("left-off", "text")[1].text.contains("\"{text}\" isn't a")
  expect svg.find("", "text")[0].text == text
}

test "a character that XML forbids is replaced" {
  text = each("a\u{0}b", "a\u{1b}b", "a\u{fffe}b", "a\u{ffff}b")
  svg = chart_with_cell(text, 1, text)
  expect svg.find("left-off", "text")[1].text == "line 2: indoor_c \"a\u{fffd}b\" isn't a number"
  expect svg.find("", "text")[0].text == "a\u{fffd}b"
}

test "a long cell isn't cut in the middle of an entity or a character" {
  svg = chart_with_cell("{"&".repeat(39)}é<", 1, "Den")
  expect svg.find("left-off", "text")[1].text
    == "line 2: indoor_c \"{"&".repeat(39)}…\" isn't a number"
}

test "the SVG is well formed, whatever a row and the title hold" (row: Text, title: Text) {
  expect Svg.read(draw(survey_of([row, "{row},21,40,5,80"]), title)).elements[0].name == "svg"
}

fn texts(svg: Str) -> List<Text> {
  svg.split_text("<text").list()[1..].map(part => Text(part.cut('<').0.cut('>').1 else ""))
}

test "the legend shows each count, their total, and the hours at risk" {
  svg = draw(survey_of(mixed_day), "Den")
  cells = texts(group(svg, "counts"))
  expect cells[1..].chunks(3).map(row => row.join(" ")) == [
    "Comfortable 1 25.0%",
    "Let in outdoor air 1 25.0%",
    "Heat 2 50.0%",
    "Cool 0 0.0%",
    "Dry 0 0.0%",
    "Humidify 0 0.0%",
    "Heat and dry 0 0.0%",
    "Heat and humidify 0 0.0%",
    "Cool and dry 0 0.0%",
    "Cool and humidify 0 0.0%",
    "Valid hours 4",
  ]
  expect texts(group(svg, "key")).has("Condensation risk: 1 hour")
}

test "rows that were left off are listed under the chart" {
  expect texts(group(draw(survey_of(mixed_day), "Den"), "left-off"))[0]
    == "1 row left off the chart"
  expect not draw(survey_of(mixed_day[..2]), "Den").contains("left off")

  lines = texts(group(draw(survey_of(["x"; 13]), "Den"), "left-off"))
  expect lines[10..]
    == ["line 11: expected 5 cells, but found 1", "and 3 more, in the printed report"]
}

test "only an averaged chart says that marks are means, and rings are risk at any time" {
  phrase = each("mark is an hourly mean", "Rings are risk at any time in the hour")
  expect draw(survey_of(mixed_day, averaged()), "Den").contains(phrase)
  expect not draw(survey_of(mixed_day), "Den").contains(phrase)
}

test "the first ten outdoor rows left off have their own heading, below any of the room's" {
  method = Method { weather: weather_of(["x"; 12]) }
  svg = Svg.read(draw(survey_of([each("", "x")], method), "Den"))
  lines = svg.find("outdoor-left-off", "text")
  expect lines[0].text == "12 outdoor rows left off the chart"
  expect lines[10..].map(line => line.text)
    == ["line 11: expected 3 cells, but found 1", "and 2 more, in the printed report"]

  levels = (svg.find("left-off", "text") + lines).map(line => line.number("y"))
    + [svg.elements[0].number("height")]
  for i in 1..levels.size { expect levels[i] - levels[i - 1] >= 18.0 }
}

test "an outdoor row that no room row takes leaves no trace in the picture" {
  method = Method { weather: weather_of(["2026-01-05 00:10,2,80", "2026-01-05 00:20,-20,80"]) }
  expect draw(survey_of(["2026-01-05 00:00,17,50,,"], method), "Den")
    == draw(survey_of(["2026-01-05 00:00,17,50,2,80"]), "Den")
}

test "a damper's name is on the page, and clear of the other text" {
  step = each(1, 25, 100)
  svg = Svg.read(draw(survey_of(mixed_day, averaged(), Damper { step }), "Den"))
  lines = svg.elements.filter(element => element.name == "text" and element.attributes.has("y"))
  [name] =
    lines.filter(line => line.text == "Damper in steps of {step}%") else panic("not one name")

  // Only the subtitle is level with it, so a title of any length stays clear.
  near = lines.filter(line => line != name and (line.number("y") - name.number("y")).abs() < 20.0)
  [subtitle] = near else panic("not one neighbor")
  expect subtitle.text.starts_with("Each colored mark")
  expect right_end(subtitle) < name.number("x")
  expect right_end(name) < svg.elements[0].number("width")
}

// Letters are under 0.6 of the font's size wide, on average.
fn right_end(line: Element) -> F64 {
  line.number("x") + 0.6 * line.number("font-size") * F64(line.text.char_count())
}
