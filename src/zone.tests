import random
import ./fixtures { notched_zone, point, usual_zone }

test "the zone includes its edges and corners, and nothing past them" {
  expect usual_zone().contains(each(point(23, 8), point(20, 4), point(26, 8), point(23, 10.5)))
  expect not usual_zone().contains(each(point(19.99, 6), point(23, 10.501), point(23, 4.999)))
}

test "being level with a corner or a flat edge doesn't confuse inside and outside" {
  expect usual_zone().contains(each(point(22, 6), point(22, 9)))
  expect not usual_zone().contains(point(each(10, 30), each(4, 6, 9, 12)))
  expect notched_zone().contains(point(each(21, 23, 25), 6))
  expect not notched_zone().contains(each(point(23, 8), point(23, 10), point(19, 10)))
}

test "the entry is the first of several crossings" {
  expect notched_zone().entry(point(18, 8), point(28, 8))?.share() == 0.2
  expect notched_zone().entry(point(23, 8), point(23, 20)) is none
}

test "a way along an edge enters at the nearer corner" {
  expect notched_zone().entry(point(30, 4), point(22, 4))?.share() == 0.5
}

test "repeated corners are dropped, and a corner in the middle of a side is fine" {
  (a, b, c) = (point(20, 4), point(26, 4), point(23, 9))
  expect Zone([a, b, b, c, a]).corners() == [a, b, c]
  expect Zone([c, b, point(23, 4), a]).contains(point(23, 5))
}

test "an outline that encloses no single area is refused" {
  (a, b, c, d) = (point(20, 4), point(26, 4), point(26, 9), point(20, 9))
  expect Zone([]) fails :too_few_corners
  expect Zone([a, b, a]) fails :too_few_corners
  expect Zone([a, c, b, d]) fails :crosses_itself
  expect Zone([a, point(23, 4), b]) fails :crosses_itself
  expect Zone([a, b, c, point(23, 4), d]) fails :crosses_itself
  expect Zone([a, b, c, a, b, c]) fails :crosses_itself
}

// Two edges on a 3 by 3 grid can only meet at a multiple of 1/840 of their length, since that has
// every denominator up to 8. So an outline touches itself if a walk by such steps repeats a spot.
fn walk_repeats_a_spot(corners: [(Int, Int)]) -> Bool {
  var seen = Set<(Int, Int)>()
  for i, (x, y) in corners {
    (next_x, next_y) = corners[(i + 1) % corners.size]
    for step in 0..840 {
      spot = (x * 840 + (next_x - x) * step, y * 840 + (next_y - y) * step)
      if seen.has(spot) { return true }
      seen.add(spot)
    }
  }

  false
}

test "an outline is refused exactly when a walk around it meets itself" (seed: u32) {
  var rng = random.new(seed), grid = List.filled_by(9, i => (i % 3, i / 3))
  for count in 3..=6 {
    rng.shuffle(edit grid)
    outline = grid[..count].map(((x, y)) => point(Temperature(x), Water(y)))
    if walk_repeats_a_spot(grid[..count]) {
      expect Zone(outline) fails :crosses_itself
    } else {
      expect Zone(outline).corners() == outline
    }
  }
}
