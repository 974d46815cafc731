// These tests read the title back from the finished chart, and measure it by the font's own widths.
import unicode
import ../damper { Damper }
import ../fixtures { mixed_day, survey_of }
import ./page
import ./svg_reader { Element, Svg }
import ./text_measure { ascii_widths, baseline, expect_clear, level_lines, other_widths }

fn chart_with(title: Str) -> Svg {
  Svg.read(page.draw(survey_of(mixed_day, damper: Damper { step: 25 }), title))
}

// The text that comes before the subtitle.
fn title_lines(svg: Svg) -> List<Element> {
  texts = level_lines(svg)
  end = texts.find_where(text => text.text.starts_with("Each colored")) else panic("no subtitle")
  copy texts[..end]
}

fn expect_shown_whole(title: Str) {
  svg = chart_with(title)
  lines = title_lines(svg)
  expect lines.map(line => line.text).join("") == title

  for line in lines {
    expect line.number("font-size") >= 14.0
    expect_clear(svg, [line])
  }

  // The lines run down the page in order, above all other text.
  expect level_lines(svg).sorted_by(baseline)[..lines.size] == lines
}

test "a long title is shown whole" {
  expect_shown_whole(
    "Living room and dining area, ground floor, north side, 14 Orchard Lane, January to December "
      + "2026, before the new ventilation unit"
  )
}

fn letter(code: Int) -> Text {
  if code < ascii_widths.size {
    "{Char(u8(code + 32))}"
  } else {
    "{other_widths[code - ascii_widths.size].0}"
  }
}

test "any character is shown whole, 200 times over" {
  expect_shown_whole(letter(each(0..ascii_widths.size + other_widths.size)).repeat(200))
}

type Code = Int where 0 <= it < ascii_widths.size + other_widths.size
type Length = Int where 0 <= it <= 70
data Word { code: Code, length: Length }

test "any title of up to 200 characters is shown whole" (words: List<Word>) {
  text = words.map(word => letter(word.code).repeat(word.length)).join(" ")
  expect_shown_whole(unicode.first_graphemes(text, 200))
}

test "a title that fits stays on one line, and moves nothing" {
  title = each(
    "",
    " Den,\n  north ",
    "Living room and dining area, ground floor, north side, 14 Orchard Lane, January 2026",
    "CELLAR AND WORKSHOP, WEST WALL, BEFORE THE NEW VENTILATION UNIT",
    "Гостиная и столовая, первый этаж, северная сторона, январь",
    "거실과 식당, 1층 북쪽, 2026년 1월부터 12월까지",
  )
  svg = chart_with(title)
  [line] = title_lines(svg) else panic("not one line")
  expect line.text == title and baseline(line) == 48.0 and line.number("font-size") == 24.0
  expect svg.elements.all(element => element.drop == 0.0)
}

test "a line ends between words, and a word that's too long is split between whole letters" {
  expect title_lines(chart_with("ventilation ".repeat(16))).all(line => line.text.ends_with("n "))
  expect title_lines(chart_with("e\u{301}".repeat(200))).all(line => line.text.starts_with("e"))
}
