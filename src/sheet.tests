// Each row's humidity, or what's wrong with it.
fn humidities(file: [u8]) -> List<Text> {
  sheet = Sheet.read(file, ["rh"])
  sheet.rows.map(row => ("{sheet.cell(row, "rh").humidity()}") catch flaw { "{flaw}" })
}

test "a spreadsheet's export is read, whatever its other columns" {
  expect humidities("\u{feff}RH , Note\r\n 41.5 ,\"a, b\"\r\n\r\n,\r\n21.399999999999999,c")
    == ["41.50", "21.40"]
}

test "a bad cell is named, with its line" {
  expect humidities("n,rh\n1,0\n2,100\n\n3,100.01\n4,-0.01\n5,\n6,NaN\n7,1e300\n") == [
    "0.00",
    "100.00",
    `line 5: rh "100.01" isn't between 0 and 100%`,
    `line 6: rh "-0.01" isn't between 0 and 100%`,
    "line 7: rh is missing",
    `line 8: rh "NaN" isn't a number`,
    `line 9: rh "1e300" isn't between 0 and 100%`,
  ]
}

test "a damaged line costs only itself" {
  found = humidities(concat(["rh\n\"40\n41\n42,5\n", [0xff], "\n43\n"]))
  expect found.map(text => text.cut(':').0) == ["line 2", "41.00", "line 4", "line 5", "43.00"]
}

test "a line is skipped only if every cell is blank" {
  blank = each("", "\r", " \t", ",,", "\"\",\" \"\r", "\u{a0},\u{feff}")
  expect humidities("{blank}\nrh\n{blank}\nx\n{blank}") == [`line 4: rh "x" isn't a number`]
}

test "a line with no letter or digit is still listed, if it has anything in it" {
  junk = each("-", ",;", "\"", "\"\"\"\"", "\",\"", "°", "\u{0}")
  expect humidities("rh\n{junk}\n41").map(text => text.cut(':').0) == ["line 2", "41.00"]
}

test "a line over 1 MiB is listed, even if it leaves a quote open" {
  opening = each("", "\"")
  expect humidities("rh\n{opening}{"4".repeat(1 << 20)}\n41\n")
    == ["line 2: a row is too long", "41.00"]
}

test "a quoted cell is cut short, and can't control the terminal" {
  [message] = humidities("rh\n\u{1b}[2J{"é".repeat(500)}") else panic("there's one row")
  expect message.size < 100 and not message.contains("\u{1b}")
}

test "a file without the right header is refused" {
  expect humidities("") fails Flaw { line: 1, reason: "the file is empty" }
  expect humidities(each("\na,b", "\nrh,RH")) fails Flaw {
    line: 2,
    reason: "the header needs exactly one column named rh",
  }
}

test "no bytes make the reader panic" (body: List<u8>) {
  expect humidities(concat(["rh\n", body])).size <= body.size
}
