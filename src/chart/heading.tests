// These tests read the title back from the finished chart, and measure it by the font's own widths.
import unicode
import ../damper { Damper }
import ../fixtures { mixed_day, survey_of }
import ./page
import ./svg_reader { Element, Svg }

// Bold Helvetica and Arial, from " " to "~", in thousandths of the font's size.
const ascii_widths: [Int] = [
  278, 333, 474, 556, 556, 889, 722, 238, 333, 333, 389, 584, 278, 333, 278, 278, 556, 556, 556,
  556, 556, 556, 556, 556, 556, 556, 333, 333, 584, 584, 584, 611, 975, 722, 722, 722, 722, 667,
  611, 778, 722, 278, 556, 722, 611, 833, 722, 778, 667, 778, 722, 667, 611, 722, 667, 944, 667,
  667, 611, 333, 278, 333, 584, 556, 333, 556, 611, 556, 611, 556, 333, 611, 611, 278, 278, 556,
  278, 889, 611, 611, 611, 611, 389, 556, 333, 611, 556, 778, 556, 556, 500, 389, 280, 389, 584,
]

// Some other characters, as a browser measured them. The last is an accent for the letter before
// it.
const other_widths: [(Char, Int)] = [
  ('é', 556),
  ('Ö', 778),
  ('œ', 944),
  ('Ǆ', 1421),
  ('—', 1000),
  ('м', 740),
  ('ю', 854),
  ('Ж', 904),
  ('Ю', 1031),
  ('居', 1000),
  ('😀', 1248),
  ('\u{301}', 0),
]

fn thousandths(c: Char) -> Int {
  other_widths.first_where(((other, _)) => other == c)?.1 else ascii_widths[Int(c) - 32]
}

fn baseline(line: Element) -> F64 { line.drop + line.number("y") }

fn right_end(line: Element) -> F64 {
  ems = F64(line.text.trim().char_list().sum(thousandths)) / 1000.0
  line.number("x") + ems * line.number("font-size")
}

fn chart_with(title: Str) -> Svg {
  Svg.read(page.draw(survey_of(mixed_day, damper: Damper { step: 25 }), title))
}

// The text that comes before the subtitle.
fn title_lines(svg: Svg) -> List<Element> {
  texts = svg.elements.filter(element => element.name == "text")
  end = texts.find_where(text => text.text.starts_with("Each colored")) else panic("no subtitle")
  copy texts[..end]
}

fn expect_shown_whole(title: Str) {
  svg = chart_with(title)
  lines = title_lines(svg)
  expect lines.map(line => line.text).join("") == title

  // Each line is readable, inside the page, and below the one before it.
  var bottom = 0.0
  for line in lines {
    size = line.number("font-size")
    expect size >= 14.0 and baseline(line) - size >= bottom
    expect line.number("x") > 0.0 and right_end(line) < svg.elements[0].number("width")
    bottom = baseline(line) + size / 4.0
  }

  // All other text is below the title, and still on the page. None of it is over 15 pixels high.
  others = svg.elements.filter(element => element.name == "text" and element.attributes.has("y"))
  for other in others[lines.size..] {
    expect bottom <= baseline(other) - 15.0
    expect baseline(other) + 4.0 < svg.elements[0].number("height")
  }
}

test "a long title is shown whole" {
  expect_shown_whole(
    "Living room and dining area, ground floor, north side, 14 Orchard Lane, January to December "
      + "2026, before the new ventilation unit"
  )
}

fn letter(code: Int) -> Text {
  if code < ascii_widths.size {
    "{Char(u8(code + 32))}"
  } else {
    "{other_widths[code - ascii_widths.size].0}"
  }
}

test "any character is shown whole, 200 times over" {
  expect_shown_whole(letter(each(0..ascii_widths.size + other_widths.size)).repeat(200))
}

type Code = Int where 0 <= it < ascii_widths.size + other_widths.size
type Length = Int where 0 <= it <= 70
data Word { code: Code, length: Length }

test "any title of up to 200 characters is shown whole" (words: List<Word>) {
  text = words.map(word => letter(word.code).repeat(word.length)).join(" ")
  expect_shown_whole(unicode.first_graphemes(text, 200))
}

test "a title that fits stays on one line, and moves nothing" {
  title = each(
    "",
    " Den,\n  north ",
    "Living room and dining area, ground floor, north side, 14 Orchard Lane, January 2026",
    "CELLAR AND WORKSHOP, WEST WALL, BEFORE THE NEW VENTILATION UNIT",
    "Гостиная и столовая, первый этаж, северная сторона, январь",
    "거실과 식당, 1층 북쪽, 2026년 1월부터 12월까지",
  )
  svg = chart_with(title)
  [line] = title_lines(svg) else panic("not one line")
  expect line.text == title and baseline(line) == 48.0 and line.number("font-size") == 24.0
  expect svg.elements.all(element => element.drop == 0.0)
}

test "a line ends between words, and a word that's too long is split between whole letters" {
  expect title_lines(chart_with("ventilation ".repeat(16))).all(line => line.text.ends_with("n "))
  expect title_lines(chart_with("e\u{301}".repeat(200))).all(line => line.text.starts_with("e"))
}
