// Why rounding between the table's rows never makes its curve fall.
part of saturation

proof fn curve_never_falls(saturation: Table, a: Air, b: Air) {
  spec rows = saturation.rows

  require a.temperature < b.temperature

  claim every i in 1..rows.size {
    every j in 1..rows.size {
      if is_on_line(rows[i - 1], rows[i], a) and is_on_line(rows[j - 1], rows[j], b) {
        a.water <= b.water
      }
    }
  } by {
    stretches_never_fall(saturation, i, j, a, b)
  }
}

proof fn stretches_never_fall(saturation: Table, i: Int, j: Int, a: Air, b: Air) {
  spec rows = saturation.rows

  require 1 <= i < rows.size, 1 <= j < rows.size, a.temperature < b.temperature
  require is_on_line(rows[i - 1], rows[i], a), is_on_line(rows[j - 1], rows[j], b)

  claim a.water <= b.water

  if i == j { line_never_falls(rows[i - 1], rows[i], a, b) }  // Both are on one stretch.

  // On different stretches, a is no wetter than the next row, and b is no drier than the previous.
  if i < j { rows_rise(saturation, i, j - 1) }
  if j < i { rows_rise(saturation, j, i - 1) }  // This rules out the other order.
  line_stays_between(rows[i - 1], rows[i], a)   // So a is between its stretch's ends.
  line_stays_between(rows[j - 1], rows[j], b)   // The same goes for b's stretch.
}

proof fn rows_rise(saturation: Table, i: Int, j: Int) {
  spec rows = saturation.rows

  require 0 <= i <= j < rows.size

  claim rows[i].temperature <= rows[j].temperature and rows[i].water <= rows[j].water

  if i < j { rows_rise(saturation, i, j - 1) }
}

proof fn line_stays_between(colder: Air, warmer: Air, point: Air) {
  require colder.temperature < warmer.temperature, colder.water <= warmer.water
  require is_on_line(colder, warmer, point)
  claim colder.water <= point.water <= warmer.water
}

proof fn line_never_falls(colder: Air, warmer: Air, a: Air, b: Air) {
  require colder.water <= warmer.water, a.temperature < b.temperature
  require is_on_line(colder, warmer, a), is_on_line(colder, warmer, b)
  claim a.water <= b.water
}
