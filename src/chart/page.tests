import ../fixtures { mixed_day, survey_of }

// What's in the group with this id.
fn group(svg: Str, id: Str) -> Text {
  (_, some(rest)) = svg.replace("'", "\"").cut_text("<g id=\"{id}\"") else panic("no such group")
  rest.cut_text("</g>").0
}

test "each valid hour is drawn once, in its remedy's color, and an impossible one isn't" {
  room = survey_of(mixed_day)
  svg = draw(room, "Den")
  hours = group(svg, "hours")
  for tally in room.tallies() {
    expect hours.count(marks.look(tally.remedy).color) == tally.hours
  }

  expect hours.count("<path") == 4 and not hours.contains("02:00")
  expect group(svg, "outdoor").count("<circle") == 4
  expect group(svg, "mixes").count("<path") == 1
}

test "a ring is around the hour with a wet wall, and no other" {
  svg = draw(survey_of(mixed_day), "Den")

  // The axes run from -20 to 30 °C and up to 14 g/kg, and the hour has 21 °C and 8.613 g/kg.
  expect group(svg, "hours")
    .lines()
    .any(line => line.contains("translate(696 327)") and line.contains("03:00"))
  expect group(svg, "hours").contains(`cx="696" cy="327"`)
  expect group(svg, "hours").count("<circle") == 1
}

test "a title can't add markup" {
  expect draw(survey_of([]), "<b>&").contains("&lt;b&gt;&amp;")
}

fn texts(svg: Str) -> List<Text> {
  svg.split_text("<text").list()[1..].map(part => Text(part.cut('<').0.cut('>').1 else ""))
}

test "the legend shows each count, their total, and the hours at risk" {
  svg = draw(survey_of(mixed_day), "Den")
  cells = texts(group(svg, "counts"))
  expect cells[1..].chunks(3).map(row => row.join(" ")) == [
    "Comfortable 1 25.0%",
    "Let in outdoor air 1 25.0%",
    "Heat 2 50.0%",
    "Cool 0 0.0%",
    "Dry 0 0.0%",
    "Humidify 0 0.0%",
    "Heat and dry 0 0.0%",
    "Heat and humidify 0 0.0%",
    "Cool and dry 0 0.0%",
    "Cool and humidify 0 0.0%",
    "Valid hours 4",
  ]
  expect texts(group(svg, "key")).has("Condensation risk: 1 hour")
}

test "rows that were left off are listed under the chart" {
  expect texts(group(draw(survey_of(mixed_day), "Den"), "left-off"))[0]
    == "1 row left off the chart"
  expect not draw(survey_of(mixed_day[..2]), "Den").contains("left off")

  lines = texts(group(draw(survey_of(["x"; 13]), "Den"), "left-off"))
  expect lines[10..]
    == ["line 11: expected 5 cells, but found 1", "and 3 more, in the printed report"]
}
