// Where air goes on the page.
import ../air { Air }
import ../saturation { Table }
import ../zone { Bounds }
import ./layout { plot_bottom, plot_left, plot_right, plot_top }

const max_steps = 12.0

pub data Axis { low: F64, high: F64, step: F64 }

// An axis from one round number to another, which includes both of these.
fn Axis.covering(low: F64, high: F64) -> Axis {
  least = (high - low) / max_steps
  decade = 10.0.pow(least.log10().floor())
  step = decade * ([1.0, 2.0, 5.0].first_where(n => n * decade >= least) else 10.0)
  Axis { low: (low / step).floor() * step, high: (high / step).ceil() * step, step }
}

pub fn Axis.ticks(self) -> List<F64> {
  var ticks = List<F64>(), n = (@low / @step).floor()
  while n * @step <= @high {
    if n * @step >= @low { ticks.push(n * @step) }
    n += 1.0
  }

  ticks
}

fn Axis.fraction(self, value: F64) -> F64 { (value - @low) / (@high - @low) }

pub data Frame { degrees: Axis, grams: Axis }
pub data Pixel { x: F64, y: F64 }

pub Pixel is Shown {
  fn text(self) -> Text { "{@x} {@y}" }
}

// Leaves a margin around the points, but stops where the table does, since the curves do too.
pub fn Frame.around(points: [Air], saturation: Table) -> Frame {
  require points.size > 0

  bounds = Bounds.around(points)
  var degrees = Axis.covering(F64(bounds.coldest) - 0.5, F64(bounds.warmest) + 0.5)
  degrees.low = max(degrees.low, F64(saturation.coldest()))
  degrees.high = min(degrees.high, F64(saturation.warmest()))
  Frame { degrees, grams: Axis.covering(0.0, F64(bounds.wettest) + 0.5) }
}

pub fn Frame.x(self, degrees: F64) -> F64 {
  to_tenths(F64(plot_left) + @degrees.fraction(degrees) * F64(plot_right - plot_left))
}

pub fn Frame.y(self, grams: F64) -> F64 {
  to_tenths(F64(plot_bottom) - @grams.fraction(grams) * F64(plot_bottom - plot_top))
}

pub fn Frame.place(self, point: Air) -> Pixel {
  Pixel { x: @x(F64(point.temperature)), y: @y(F64(point.water)) }
}

// More digits would only make the file longer.
fn to_tenths(pixels: F64) -> F64 { (pixels * 10.0).round() / 10.0 }
