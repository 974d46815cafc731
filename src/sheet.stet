// Reads a CSV file by its column names. Each line is a row, so damage never spreads to the next.
import csv
import printf
import ./air { Degrees, Grams, Humidity, Percent, Temperature, Water }
import ./saturation { Table }

const max_quoted_bytes = 40

// What's wrong with a line, in words that are safe to print.
pub data Flaw { line: Int, reason: Text }

pub Flaw is Shown {
  fn text(self) -> Text { "line {@line}: {@reason}" }
}

pub type Row { pub readonly line: Int, content: Content }
type Content = cells(List<Text>) | damaged(csv.ErrorKind)

pub type Sheet { header_line: Int, names: List<Text>, pub readonly rows: List<Row> }

pub fn Sheet.read(file: [u8], required: [Str]) -> Sheet {
  claim if succeeds { result.rows.map(row => row.line) == lines_below_header(file) }

  var rows = split_rows(file)
  if rows.is_empty() { fail Flaw { line: 1, reason: "the file is empty" } }

  header = rows.remove(0)
  names = header.cells().map(name => name.lower_ascii())
  sheet = Sheet { header_line: header.line, names, rows }
  for name in required { _ = sheet.one_of([name]) }
  sheet
}

// The numbers of the lines that aren't blank, in order. The first of them is the header's.
spec fn filled_lines(file: [u8]) -> [Int] { filled_among(file.split('\n').remaining()) }

pub spec fn lines_below_header(file: [u8]) -> [Int] {
  claim result.strictly_sorted((a, b) => a < b)

  lines = filled_lines(file)
  lines[min(1, lines.size)..]
}

spec fn filled_among(lines: [List<u8>]) -> [Int] {
  claim every number in result { 1 <= number <= lines.size }
  claim result.strictly_sorted((a, b) => a < b)

  last = lines.last() else return []
  filled_among(lines[..lines.size - 1]) + if is_blank(last) { [] } else { [lines.size] }
}

fn split_rows(file: [u8]) -> List<Row> {
  claim result.map(row => row.line) == filled_lines(file)

  var reader = csv.line_reader(','), rows = List<Row>(), line = 0
  spec lines = file.split('\n').remaining()
  for text in file.split('\n') {
    invariant 0 <= line <= lines.size and _rest.remaining() == lines[line..]

    // The rows so far are those of the lines so far.
    invariant rows.map(row => row.line) == filled_among(lines[..line])

    line += 1
    if not is_blank(text) {
      rows.push(Row { line, content: read_cells(edit reader, text) })
    }
  }

  rows
}

// Spreadsheets write a blank row as commas, and may put quotes around the empty cells.
fn is_blank(line: [u8]) -> Bool {
  claim if result {
    every byte in line { not byte.is_digit() and not byte.is_letter() }
  }

  // This settles nearly every line at its first byte.
  if line.any(byte => byte.is_digit() or byte.is_letter()) { return false }

  text = line.utf8() else return false
  text.split(',').all(cell => cell.count("\"") is 0 | 2 and cell.replace("\"", "").is_blank())
}

fn read_cells(edit reader: csv.LineReader, line: [u8]) -> Content {
  step = reader.add_line(concat([line, "\n"]))

  // `end` has nothing to add about a line that was too long, so it mustn't replace that verdict.
  if reader.end() is :invalid(kind) { return :damaged(kind) }
  match step {
    :row => :cells(reader.row.map(cell => Text(cell.trim())))
    :invalid(kind) => :damaged(kind)
    :need_input => panic("only a blank line has no row")
  }
}

fn Row.cells(self) -> [Text] {
  match @content {
    :cells(cells) => cells
    :damaged(kind) => fail Flaw { line: @line, reason: "{kind.message()}" }
  }
}

// Which of these columns the sheet has. It must have just one.
pub fn Sheet.one_of(self, choices: [Str]) -> Text {
  [name] = @names.filter(name => choices.has(name)) else {
    reason = "the header needs exactly one column named {choices.join(" or ")}"
    fail Flaw { line: @header_line, reason }
  }

  name
}

pub type Cell { line: Int, column: Str, pub readonly text: Str }

pub fn Sheet.cell(self, row: Row, column: Str) -> Cell {
  cells = row.cells()

  // Extra cells often come from decimal commas, which shift the values into the wrong columns.
  if cells.size != @names.size {
    fail Flaw { line: row.line, reason: "expected {@names.size} cells, but found {cells.size}" }
  }

  at = @names.find_where(name => name == column) else panic("the header was checked")
  Cell { line: row.line, column, text: cells[at] }
}

pub fn Cell.flaw(self, complaint: Str) -> Flaw {
  if @text.is_empty() { return Flaw { line: @line, reason: "{@column} is missing" } }

  shown = printf.replace_control_chars(@text.first_bytes(max_quoted_bytes))
  ellipsis = if @text.size > max_quoted_bytes { "…" } else { "" }
  Flaw { line: @line, reason: "{@column} \"{shown}{ellipsis}\" {complaint}" }
}

// Rounds to the places of D, since loggers write such values as 21.399999999999999. Returns none
// for a number that's too large for D.
fn Cell.decimal<D: Decimal>(self) -> D? {
  number = @text.to_float() else fail @flaw("isn't a number")
  if number.is_nan() { fail @flaw("isn't a number") }
  D.from_float(number, :half_up)
}

pub fn Cell.temperature(self) -> Temperature {
  if @decimal<Degrees>() is some(value) and Temperature.of(value) is some(valid) { return valid }
  fail @flaw("isn't between absolute zero and 1,000 °C")
}

// The curve is too steep to guess at beyond the table's ends.
pub fn Cell.covered_temperature(self, saturation: Table) -> Temperature {
  claim if succeeds { saturation.covers(result) }

  temperature = @temperature()
  if not saturation.covers(temperature) {
    fail @flaw("is outside the table ({saturation.coldest()} to {saturation.warmest()} °C)")
  }

  temperature
}

pub fn Cell.humidity(self) -> Humidity {
  if @decimal<Percent>() is some(value) and Humidity.of(value) is some(valid) { return valid }
  fail @flaw("isn't between 0 and 100%")
}

pub fn Cell.water(self) -> Water {
  if @decimal<Grams>() is some(value) and Water.of(value) is some(valid) { return valid }
  fail @flaw("isn't between 0 and 1,000,000 g/kg")
}
