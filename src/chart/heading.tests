// These tests read the title back from the finished chart, and measure it by the font's own widths.
import ../fixtures { mixed_day, survey_of }
import ./page
import ./svg_reader { Element, Svg }

// Bold Helvetica and Arial, from " " to "~", in thousandths of the font's size.
const ascii_widths: [Int] = [
  278, 333, 474, 556, 556, 889, 722, 238, 333, 333, 389, 584, 278, 333, 278, 278, 556, 556, 556,
  556, 556, 556, 556, 556, 556, 556, 333, 333, 584, 584, 584, 611, 975, 722, 722, 722, 722, 667,
  611, 778, 722, 278, 556, 722, 611, 833, 722, 778, 667, 778, 722, 667, 611, 722, 667, 944, 667,
  667, 611, 333, 278, 333, 584, 556, 333, 556, 611, 556, 611, 556, 333, 611, 611, 278, 278, 556,
  278, 889, 611, 611, 611, 611, 389, 556, 333, 611, 556, 778, 556, 556, 500, 389, 280, 389, 584,
]

fn thousandths(c: Char) -> Int { ascii_widths[Int(c) - 32] }

fn right_end(line: Element) -> F64 {
  ems = F64(line.text.trim().char_list().sum(thousandths)) / 1000.0
  line.number("x") + ems * line.number("font-size")
}

fn chart_with(title: Str) -> Svg { Svg.read(page.draw(survey_of(mixed_day), title)) }

// The text that comes before the subtitle.
fn title_lines(svg: Svg) -> List<Element> {
  texts = svg.elements.filter(element => element.name == "text")
  end = texts.find_where(text => text.text.starts_with("Each colored")) else panic("no subtitle")
  copy texts[..end]
}

const orchard_lane = "Living room and dining area, ground floor, north side, 14 Orchard Lane, January to December 2026, before the new ventilation unit"

test "a long title ends inside the page" {
  svg = chart_with(orchard_lane)
  expect title_lines(svg).map(line => line.text).join("") == orchard_lane
  for line in title_lines(svg) { expect right_end(line) < svg.elements[0].number("width") }
}
