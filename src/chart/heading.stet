// The chart's title. SVG doesn't wrap text, so a long one is broken into lines here.
import markup { Html }
import unicode
import ./layout { margin, title_baseline, title_width }

// In pixels.
const font_size = 24.0
const line_height = 30

// Returns the title, and the height that its lines after the first add to the page.
pub fn draw(title: Str) -> (Html, Int) {
  var lines = List<Html>(), rest = title
  loop {
    (line, drop) = (first_line(rest), lines.size * line_height)
    lines.push(
      "<text x=\"{margin}\" y=\"{title_baseline + drop}\" font-size=\"{font_size}\" font-weight=\"bold\">{line}</text>"
    )
    rest = rest[line.size..]
    if rest.is_empty() { return (Html.join(lines), drop) }
  }
}

// As many words as fit, with the spaces after them. A word that fills a line by itself is split.
fn first_line(text: Str) -> Str {
  var width = 0.0, end = 0, last_break: Int? = none
  for letter in unicode.graphemes(text) {
    width += font_size * unicode.nfd(letter).char_list().sum(em_width)
    if letter == " " {
      last_break = end + 1
    } else if width > F64(title_width) and end > 0 {
      return text[..(last_break else end)]
    }

    end += letter.size
  }

  text
}

// A character's width in bold Helvetica or Arial, rounded up, as a share of the font's size.
fn em_width(c: Char) -> F64 {
  match c {
    ' ' | '\'' | ',' | '.' | '/' | 'I' | 'i' | 'j' | 'l' => 0.28
    '!' | '(' | ')' | '-' | ':' | ';' | 'f' | 'r' | 't' => 0.39
    '0'..='9' | 'a' | 'c' | 'e' | 'k' | 's' | 'v' | 'x' | 'y' | 'z' => 0.56
    '%' | '@' | 'M' | 'W' | 'm' | 'w' => 1.0
    'a'..='z' => 0.62
    ' '..='~' => 0.78
    'Μ' | 'Φ' | 'Ψ' | 'Ω' | 'ω' | 'Ж' | 'М' | 'Ф' | 'Ш'..='Ы' | 'Ю' | 'ф' | 'ш' | 'щ' | 'ы' | 'ю' =>
      1.05
    'Α'..='ω' | 'А'..='я' => 0.78    // the rest of Greek and Cyrillic
    '\u{3000}'..='\u{9fff}' => 1.05  // Chinese and Japanese

    // Accents, and the later parts of a Korean syllable.
    '\u{300}'..='\u{11ff}' if unicode.char_width(c) == 0 => 0.0
    else => 1.43  // enough for an emoji, or for Ǆ
  }
}
