import ../damper { Damper }
import ../fixtures { averaged, mixed_day, survey_of, weather_of }
import ../reading { Method }
import ./svg_reader { Svg }
import ./text_measure { expect_clear, level_lines }

fn chart_of(room: Survey) -> Svg { Svg.read(draw(room, "Den")) }

test "a title can't add markup" {
  expect Svg.read(draw(survey_of([]), "<b>&")).texts("")[0] == "<b>&"
}

const markup_samples: [Str] = [
  "</text><script>x</script>", "<b", "a & b", "&lt;", "]]>", "<!--", "<![CDATA[", "' onload='x",
  "\"/>",
]

// A log whose one row has this in the given column.
fn chart_with_cell(cell: Str, column: Int, title: Str) -> Svg {
  var cells: List<Text> = ["2026-01-05 00:00", "21", "40", "5", "80"]
  cells[column] = "\"{cell.replace("\"", "\"\"")}\""
  Svg.read(draw(survey_of([cells.join(",")]), title))
}

fn structure(svg: Svg) -> List<(Text, List<Text>)> {
  svg.elements.map(element => (element.name, element.attributes.keys()))
}

test "markup in a bad cell or the title is shown as it was written, and adds nothing to the SVG" {
  (text, column) = (each(markup_samples), each(0, 4))
  svg = chart_with_cell(text, column, text)
  expect structure(svg) == structure(chart_with_cell("x", column, "Den"))
  expect svg.texts("left-off")[1].contains("\"{text}\" isn't a")
  expect svg.texts("")[0] == text
}

test "a character that XML forbids is replaced" {
  text = each("a\u{0}b", "a\u{1b}b", "a\u{fffe}b", "a\u{ffff}b")
  svg = chart_with_cell(text, 1, text)
  expect svg.texts("left-off")[1] == "line 2: indoor_c \"a\u{fffd}b\" isn't a number"
  expect svg.texts("")[0] == "a\u{fffd}b"
}

test "a long cell isn't cut in the middle of an entity or a character" {
  svg = chart_with_cell("{"&".repeat(39)}é<", 1, "Den")
  expect svg.texts("left-off")[1] == "line 2: indoor_c \"{"&".repeat(39)}…\" isn't a number"
}

test "the SVG is well formed, whatever a row and the title hold" (row: Text, title: Text) {
  expect Svg.read(draw(survey_of([row, "{row},21,40,5,80"]), title)).elements[0].name == "svg"
}

test "the legend shows each count, their total, and the hours at risk" {
  svg = chart_of(survey_of(mixed_day))
  expect svg.texts("counts")[1..].chunks(3).map(row => row.join(" ")) == [
    "Comfortable 1 25.0%",
    "Let in outdoor air 1 25.0%",
    "Heat 2 50.0%",
    "Cool 0 0.0%",
    "Dry 0 0.0%",
    "Humidify 0 0.0%",
    "Heat and dry 0 0.0%",
    "Heat and humidify 0 0.0%",
    "Cool and dry 0 0.0%",
    "Cool and humidify 0 0.0%",
    "Valid hours 4",
  ]
  expect svg.texts("key").has("Condensation risk: 1 hour")
}

test "rows that were left off are listed under the chart" {
  expect chart_of(survey_of(mixed_day)).texts("left-off")[0] == "1 row left off the chart"
  expect not chart_of(survey_of(mixed_day[..2])).says("left off")

  lines = chart_of(survey_of(["x"; 13])).texts("left-off")
  expect lines[10..]
    == ["line 11: expected 5 cells, but found 1", "and 3 more, in the printed report"]
}

test "only an averaged chart says that marks are means, and rings are risk at any time" {
  phrase = each("mark is an hourly mean", "Rings are risk at any time in the hour")
  expect chart_of(survey_of(mixed_day, averaged())).says(phrase)
  expect not chart_of(survey_of(mixed_day)).says(phrase)
}

test "the first ten outdoor rows left off have their own heading, below any of the room's" {
  method = Method { weather: weather_of(["x"; 12]) }
  svg = chart_of(survey_of([each("", "x")], method))
  lines = svg.find("outdoor-left-off", "text")
  expect lines[0].text == "12 outdoor rows left off the chart"
  expect lines[10..].map(line => line.text)
    == ["line 11: expected 3 cells, but found 1", "and 2 more, in the printed report"]

  levels = (svg.find("left-off", "text") + lines).map(line => line.number("y"))
    + [svg.elements[0].number("height")]
  for i in 1..levels.size { expect levels[i] - levels[i - 1] >= 18.0 }
}

test "an outdoor row that no room row takes leaves no trace in the picture" {
  method = Method { weather: weather_of(["2026-01-05 00:10,2,80", "2026-01-05 00:20,-20,80"]) }
  expect draw(survey_of(["2026-01-05 00:00,17,50,,"], method), "Den")
    == draw(survey_of(["2026-01-05 00:00,17,50,2,80"]), "Den")
}

test "a damper's name is on the page, and clear of the other text" {
  step = each(1, 25, 100)
  svg = chart_of(survey_of(mixed_day, averaged(), Damper { step }))
  lines = level_lines(svg)
  [name] =
    lines.filter(line => line.text == "Damper in steps of {step}%") else panic("not one name")
  subtitle =
    lines.first_where(line => line.text.starts_with("Each colored mark")) else panic("no subtitle")

  // Only the subtitle is level with it, so a title of any length stays clear.
  expect_clear(svg, [subtitle, name])
}
