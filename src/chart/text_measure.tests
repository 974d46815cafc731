// Where a chart's text begins and ends, for the tests. The widths are the font's own, and not those
// that heading.stet goes by. Plain text is measured as if it were bold, which is wider.
import ./svg_reader { Element, Svg }

// Bold Helvetica and Arial, from " " to "~", in thousandths of the font's size.
pub const ascii_widths: [Int] = [
  278, 333, 474, 556, 556, 889, 722, 238, 333, 333, 389, 584, 278, 333, 278, 278, 556, 556, 556,
  556, 556, 556, 556, 556, 556, 556, 333, 333, 584, 584, 584, 611, 975, 722, 722, 722, 722, 667,
  611, 778, 722, 278, 556, 722, 611, 833, 722, 778, 667, 778, 722, 667, 611, 722, 667, 944, 667,
  667, 611, 333, 278, 333, 584, 556, 333, 556, 611, 556, 611, 556, 333, 611, 611, 278, 278, 556,
  278, 889, 611, 611, 611, 611, 389, 556, 333, 611, 556, 778, 556, 556, 500, 389, 280, 389, 584,
]

// Some other characters, as a browser measured them. The last is an accent for the letter before
// it.
pub const other_widths: [(Char, Int)] = [
  ('é', 556),
  ('Ö', 778),
  ('œ', 944),
  ('Ǆ', 1421),
  ('—', 1000),
  ('м', 740),
  ('ю', 854),
  ('Ж', 904),
  ('Ю', 1031),
  ('居', 1000),
  ('😀', 1248),
  ('\u{301}', 0),
]

fn thousandths(c: Char) -> Int {
  other_widths.first_where(((other, _)) => other == c)?.1 else ascii_widths[Int(c) - 32]
}

pub fn baseline(line: Element) -> F64 { line.drop + line.number("y") }

fn right_end(line: Element) -> F64 {
  ems = F64(line.text.trim().char_list().sum(thousandths)) / 1000.0
  line.number("x") + ems * line.number("font-size")
}

// Small text is given as much room as 15 pixels would take, which is the most that it inherits.
fn height(line: Element) -> F64 {
  if line.attributes.has("font-size") { max(line.number("font-size"), 15.0) } else { 15.0 }
}

fn top(line: Element) -> F64 { baseline(line) - height(line) }
fn bottom(line: Element) -> F64 { baseline(line) + max(height(line) / 4.0, 5.0) }

// All the text but the axis's name that's turned on its side, in the file's order.
pub fn level_lines(svg: Svg) -> List<Element> {
  svg.elements.filter(element => element.name == "text" and element.attributes.has("y"))
}

// These lines are side by side, in this order, within the page's width, and no other is level with
// any of them. No text is above or below the page.
pub fn expect_clear(svg: Svg, row: [Element]) {
  (page, lines) = (svg.elements[0], level_lines(svg))
  expect lines.all(line => top(line) >= 0.0 and bottom(line) < page.number("height"))

  var end = 0.0
  for line in row {
    expect lines.filter(other => top(other) < bottom(line) and top(line) < bottom(other)) == row
    expect line.number("x") > end
    end = right_end(line)
  }

  expect end < page.number("width")
}
