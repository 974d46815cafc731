import ../fixtures { point, sea_level }

test "axes run between round numbers, warmer to the right and wetter upward" {
  frame = Frame.around([point(-3, 2), point(28, 11)], sea_level())
  expect frame.degrees.ticks() == [-5.0, 0.0, 5.0, 10.0, 15.0, 20.0, 25.0, 30.0]
  expect frame.place(point(-5, 0)) == Pixel { x: F64(plot_left), y: F64(plot_bottom) }
  expect frame.place(point(30, 12)) == Pixel { x: F64(plot_right), y: F64(plot_top) }
}

test "the temperature axis stops where the table does" {
  degrees = Frame.around([point(-20, 0), point(40, 5)], sea_level()).degrees
  expect (degrees.low, degrees.high) == (-20.0, 40.0)
}

test "every point is inside the plot" (points: [Air; 3]) {
  frame = Frame.around(points, Table([point(-273.15, 0), point(1000, 1_000_000)]))
  for air in points {
    at = frame.place(air)
    expect F64(plot_left) <= at.x <= F64(plot_right) and F64(plot_top) <= at.y <= F64(plot_bottom)
  }
}
