import ../air
import ../fixtures { point, sea_level }
import ./svg_reader { Svg }

fn room_frame() -> Frame { Frame.around([point(1, 2), point(29, 15)], sea_level()) }

test "there's a labeled curve for every tenth of humidity" {
  labels = Svg.read("<svg>{draw(room_frame(), sea_level()).xml()}</svg>").texts("")
  for tens in 1..=10 { expect labels.count(label => label == "{tens * 10}%") == 1 }
}

test "a curve spans the plot, through the readings that have its humidity" {
  pixels = curve(room_frame(), sea_level(), 50)
  expect pixels[0].x == F64(plot_left) and pixels[curve_steps].x == F64(plot_right)
  expect pixels.has(room_frame().place(sea_level().air_at(15, 50)))
}

test "any table can be drawn" (a: air.Air, b: air.Air) {
  saturation = Table([a, b]) catch _ { return }
  svg = draw(Frame.around([a], saturation), saturation).xml()
  expect not svg.contains("NaN") and not svg.contains("inf")
}
