import ./fixtures { point }

const edge = Segment { start: point(20, 4), end: point(20, 8) }

fn share_from(start: Air, end: Air) -> F64? { Segment { start, end }.crossing(edge)?.share() }

test "a crossing says how far along the way it is" {
  expect share_from(point(18, 5), point(26, 7)) == 0.25
  expect share_from(point(26, 7), point(18, 5)) == 0.75
}

test "ending on the edge or touching its end is a crossing, and the least miss isn't" {
  expect share_from(point(18, 5), point(20, 5)) == 1.0
  expect share_from(point(18, 5), point(19.99, 5)) is none
  expect share_from(point(18, 6), point(22, 10)) == 0.5
  expect share_from(point(18, 6), point(22, 10.001)) is none
}

test "a parallel way, or one that goes nowhere, has no crossing" {
  expect share_from(point(20, 0), point(20, 10)) is none
  expect share_from(point(18, 5), point(18, 5)) is none
}

test "the diagonals of the largest chart cross without overflow" {
  rising = Segment { start: point(-273.15, 0), end: point(1000, 1_000_000) }
  falling = Segment { start: point(-273.15, 1_000_000), end: point(1000, 0) }
  expect rising.crossing(falling)?.share() == 0.5
}
