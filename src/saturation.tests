import ./fixtures { point, sea_level }

test "capacity is the table's own at each row, and on a straight line between rows" {
  saturation = sea_level()
  for row in saturation.rows { expect saturation.capacity(row.temperature) == row.water }
  expect saturation.capacity(22.5) == 17.465
  expect saturation.capacity(-19) == 0.737
}

test "the table covers its ends, and nothing beyond" {
  expect sea_level().covers(each(-20, 40))
  expect not sea_level().covers(each(-20.01, 40.01))
}

test "water content agrees with a printed psychrometric chart" {
  expect 7.25 <= sea_level().air_at(20, 50).water <= 7.35
  expect 21.6 <= sea_level().air_at(30, 80).water <= 21.7
}

test "rows may come in any order" { expect Table([point(10, 8), point(0, 4)]).capacity(5) == 6 }

test "a table that makes no sense is refused" {
  expect Table([]) fails :too_short
  expect Table([point(0, 4)]) fails :too_short
  expect Table([point(0, 4), point(5, 5), point(0, 4)]) fails TableError.repeated(0)
  expect Table([point(0, 4), point(5, 3)]) fails TableError.falling(5)
}
