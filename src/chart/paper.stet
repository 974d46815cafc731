// The blank psychrometric chart: its grid, its axes and its curves of equal relative humidity.
import markup { Html }
import ../air { Degrees, Humidity }
import ../saturation { Table }
import ./frame { Frame, Pixel }
import ./layout { plot_bottom, plot_left, plot_right, plot_top }

pub const curve_color = "#7f9bb3"
const curve_steps = 200

// The room that a curve's label needs, in pixels.
const label_width = 24.0
const label_height = 13.0

pub fn draw(frame: Frame, saturation: Table) -> Html {
  saturated = path_through(curve(frame, saturation, 100))
  (width, height) = (plot_right - plot_left, plot_bottom - plot_top)
  """
    <clipPath id="plot"><rect x="{plot_left}" y="{plot_top}" width="{width}" height="{height}"/></clipPath>
    <clipPath id="possible"><path d="{saturated}V{plot_bottom}H{plot_left}z"/></clipPath>
    <g clip-path="url(#possible)">
    <rect x="{plot_left}" y="{plot_top}" width="{width}" height="{height}" fill="#f6f9fb"/>
    <path d="{grid_path(frame)}" stroke="#e0e7ed" fill="none"/>
    </g>
    {humidity_curves(frame, saturation)}
    {axes(frame)}
    """
}

pub fn path_through(pixels: [Pixel]) -> Text { "M" + pixels.map(pixel => "{pixel}").join("L") }

fn curve(frame: Frame, saturation: Table, humidity: Humidity) -> List<Pixel> {
  (low, high) = (exact_degrees(frame.degrees.low), exact_degrees(frame.degrees.high))
  List.filled_by(curve_steps + 1, step => {
    temperature = low + ((high - low) * step).div(curve_steps, :half_up)
    frame.place(saturation.air_at(temperature, humidity))
  })
}

fn exact_degrees(value: F64) -> Degrees {
  Degrees.from_float(value, :half_up) else panic("an axis is within the table")
}

fn grid_path(frame: Frame) -> Text {
  upright = frame.degrees.ticks().map(tick => "M{frame.x(tick)} {plot_top}V{plot_bottom}")
  level = frame.grams.ticks().map(tick => "M{plot_left} {frame.y(tick)}H{plot_right}")
  (upright + level).join("")
}

// Each curve is labeled where it leaves the plot, unless the previous label is in the way.
fn humidity_curves(frame: Frame, saturation: Table) -> Html {
  var lines = List<Html>(), labels = List<Html>(), previous: Pixel? = none
  for tens in reverse 1..=10 {
    pixels = curve(frame, saturation, Humidity(tens * 10))
    weight = if tens == 10 { 2.0 } else { 0.7 }
    lines.push("<path d='{path_through(pixels)}' stroke-width='{weight}'/>\n")

    at = label_spot(pixels) else continue
    if previous is some(other) and labels_overlap(at, other) { continue }
    labels.push("<text x='{at.x}' y='{at.y}'>{tens * 10}%</text>\n")
    previous = at
  }

  """
    <g clip-path="url(#plot)" fill="none" stroke="{curve_color}">{lines}</g>
    <g font-size="10" text-anchor="middle" fill="#4d6b85">{labels}</g>
    """
}

// Above the plot for a curve that leaves by the top, and inside it for one that reaches the axis.
fn label_spot(pixels: [Pixel]) -> Pixel? {
  exit = try pixels.last_where(at => at.y >= F64(plot_top))
  if exit.x < F64(plot_right) { return Pixel { x: exit.x + 3.0, y: F64(plot_top) - 6.0 } }
  Pixel { x: exit.x - label_width / 2.0 - 3.0, y: exit.y - 3.0 }
}

fn labels_overlap(a: Pixel, b: Pixel) -> Bool {
  (a.x - b.x).abs() < label_width and (a.y - b.y).abs() < label_height
}

fn axes(frame: Frame) -> Html {
  var below = List<Html>(), beside = List<Html>()
  for tick in frame.degrees.ticks() {
    below.push("<text x='{frame.x(tick)}' y='{plot_bottom + 19}'>{tick_label(tick)}</text>")
  }

  for tick in frame.grams.ticks() {
    beside.push("<text x='{plot_right + 8}' y='{frame.y(tick)}' dy='4'>{tick_label(tick)}</text>")
  }

  """
    <path d="M{plot_left} {plot_bottom}H{plot_right}V{plot_top}" fill="none" stroke="#52606d"/>
    <g fill="#52606d">{beside}
    <g text-anchor="middle">{below}
    <text x="{(plot_left + plot_right) / 2}" y="{plot_bottom + 42}">Air temperature (°C)</text>
    <text transform="translate({plot_right + 52} {(plot_top + plot_bottom) / 2}) rotate(-90)">Water content (g per kg of dry air)</text>
    </g></g>
    """
}

fn tick_label(value: F64) -> Text { value.to_fixed(2).without_trailing_zeros() }
