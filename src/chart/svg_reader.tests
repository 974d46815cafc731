// Reads a picture back for the tests, and refuses one that isn't well-formed XML. It also refuses
// comments, CDATA and the like, which the chart never writes.

// `group` is the nearest id around the element, and `text` includes its children's. `drop` is how
// far down the page the groups around it move it.
pub data Element {
  name: Text,
  attributes: Map<Text, Text>,
  group: Text,
  drop: F64 = 0.0,
  text: Text = "",
}

pub fn Element.get(self, name: Str) -> Text {
  @attributes.get(name) else panic("no such attribute")
}

pub fn Element.number(self, name: Str) -> F64 { @get(name).to_float() else panic("not a number") }

pub data Svg { elements: List<Element> }

pub fn Svg.find(self, group: Str, name: Str) -> List<Element> {
  @elements.filter(element => element.group == group and element.name == name)
}

// The words of each text in this group.
pub fn Svg.texts(self, group: Str) -> List<Text> { @find(group, "text").map(line => line.text) }

// Whether the phrase is anywhere in the picture's texts or tooltips.
pub fn Svg.says(self, phrase: Str) -> Bool { @elements[0].text.contains(phrase) }

pub type Malformed = character | entity | tag | attribute | nesting

pub fn Svg.read(source: Str) -> Svg {
  if source.chars.any(is_forbidden) or source.contains("]]>") { fail Malformed.character }

  var elements = List<Element>(), open = List<Int>()
  body = source.strip_prefix("<") else fail Malformed.nesting
  for piece in body.split('<') {
    (tag, some(text)) = piece.cut('>') else fail Malformed.tag
    if tag.strip_prefix("/") is some(name) {
      closed = open.pop() else fail Malformed.nesting
      if elements[closed].name != name { fail Malformed.nesting }
    } else {
      if open.is_empty() and not elements.is_empty() { fail Malformed.nesting }
      ids = open.filter_map(at => elements[at].attributes.get("id").map(id => Text(id)))
      drop = open.sum(at => drop_within(elements[at]))
      elements.push(Element { ..read_tag(tag.trim_suffix("/"), ids.last() else ""), drop })
      if not tag.ends_with("/") { open.push(elements.size - 1) }
    }

    if open.is_empty() and not text.is_blank() { fail Malformed.nesting }
    for at in open { elements[at].text += unescape(text) }
  }

  if not open.is_empty() { fail Malformed.nesting }
  Svg { elements }
}

fn drop_within(parent: Element) -> F64 {
  rest = parent.attributes.get("transform")?.strip_prefix("translate(0 ") else return 0.0
  rest.cut(')').0.to_float() else panic("not a number")
}

fn is_forbidden(c: Char) -> Bool {
  (Int(c) < 32 and c is not '\t' | '\n' | '\r') or Int(c) is 0xfffe | 0xffff
}

fn is_name(name: Str) -> Bool {
  not name.is_empty() and name.bytes.all(byte => byte.is_letter() or byte == '-')
}

fn read_tag(tag: Str, group: Str) -> Element {
  name = tag.cut(' ').0
  if not is_name(name) { fail Malformed.tag }

  var attributes = Map<Text, Text>(), rest = tag[name.size..]
  while not rest.is_blank() {
    (spaced, some(quoted)) = rest.cut('=') else fail Malformed.attribute
    key = spaced.trim_start()
    quote = quoted.first_bytes(1)
    if key == spaced or not is_name(key) or attributes.has(key) or quote is not "'" | "\"" {
      fail Malformed.attribute
    }

    (value, some(after)) = quoted[1..].cut_text(quote) else fail Malformed.attribute
    attributes[key] = unescape(value)
    rest = after
  }

  Element { name, attributes, group }
}

fn unescape(escaped: Str) -> Text {
  pieces = escaped.split('&').list()
  var text = Text(pieces[0])
  for piece in pieces[1..] {
    (entity, some(rest)) = piece.cut(';') else fail Malformed.entity
    text += match entity {
      "lt" => "<"
      "gt" => ">"
      "amp" => "&"
      "quot" => "\""
      "apos" => "'"
      else => "{numbered_char(entity) else fail Malformed.entity}"
    }

    text += rest
  }

  text
}

fn numbered_char(entity: Str) -> Char? {
  number = try entity.strip_prefix("#")?.parse_digits(10)
  c = try Char.of(try u32.of(number))
  if is_forbidden(c) { none } else { c }
}

test "attributes and text are read back" {
  [path] = Svg.read(
    `<svg><g id="a"><path d='1 "2"'><title>x &lt; y</title></path></g><path/></svg>`
  ).find("a", "path") else panic("there's one")
  expect path.get("d") == `1 "2"` and path.text == "x < y"
}

test "what isn't well formed is refused" {
  expect Svg.read(each("<a>\u{1}</a>", "<a>\u{ffff}</a>", "<a>]]></a>")) fails :character
  expect Svg.read(each("<a>&</a>", "<a>&nbsp;</a>", "<a b='&'/>")) fails :entity
  expect Svg.read(each("<a>1 < 2</a>", "<a><!-- --></a>", "<a b='<'/>")) fails :tag
  expect Svg.read(
    each("<a b/>", "<a b=1/>", "<a b='1' b='2'/>", "<a b='1'c='2'/>")
  ) fails :attribute
  expect Svg.read(each("", "<a>", "<a><b></a></b>", "<a/></a>", "<a/><a/>", "<a/>x")) fails :nesting
}
