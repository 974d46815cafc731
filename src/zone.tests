import ./fixtures { notched_zone, point, usual_zone }

test "the zone includes its edges and corners, and nothing past them" {
  expect usual_zone().contains(each(point(23, 8), point(20, 4), point(26, 8), point(23, 10.5)))
  expect not usual_zone().contains(each(point(19.99, 6), point(23, 10.501), point(23, 4.999)))
}

test "being level with a corner or a flat edge doesn't confuse inside and outside" {
  expect usual_zone().contains(each(point(22, 6), point(22, 9)))
  expect not usual_zone().contains(point(each(10, 30), each(4, 6, 9, 12)))
  expect notched_zone().contains(point(each(21, 23, 25), 6))
  expect not notched_zone().contains(each(point(23, 8), point(23, 10), point(19, 10)))
}

test "the entry is the first of several crossings" {
  expect notched_zone().entry(point(18, 8), point(28, 8))?.share() == 0.2
  expect notched_zone().entry(point(23, 8), point(23, 20)) is none
}

test "a way along an edge enters at the nearer corner" {
  expect notched_zone().entry(point(30, 4), point(22, 4))?.share() == 0.5
}

test "repeated corners are dropped, and a corner in the middle of a side is fine" {
  (a, b, c) = (point(20, 4), point(26, 4), point(23, 9))
  expect Zone([a, b, b, c, a]).corners() == [a, b, c]
  expect Zone([c, b, point(23, 4), a]).contains(point(23, 5))
}

test "an outline that encloses no single area is refused" {
  (a, b, c, d) = (point(20, 4), point(26, 4), point(26, 9), point(20, 9))
  expect Zone([]) fails :too_few_corners
  expect Zone([a, b, a]) fails :too_few_corners
  expect Zone([a, c, b, d]) fails :crosses_itself
  expect Zone([a, point(23, 4), b]) fails :crosses_itself
  expect Zone([a, b, c, point(23, 4), d]) fails :crosses_itself
  expect Zone([a, b, c, a, b, c]) fails :crosses_itself
}
