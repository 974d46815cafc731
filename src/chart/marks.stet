// What's drawn on the chart: the comfort zone and the hours.
import markup { Html }
import ../remedy { Remedy }
import ../survey { Hour, Survey }
import ./frame { Frame, Pixel }
import ./paper { path_through }

// Outlines, relative to a mark's center. Neighboring remedies differ in shape as well as in color,
// for color-blind readers and gray printers.
const dot = "m-3.4 0a3.4 3.4 0 1 0 6.8 0a3.4 3.4 0 1 0-6.8 0z"
const up = "m0-4.8l4.4 7.6h-8.8z"
const down = "m0 4.8l4.4-7.6h-8.8z"
const square = "m-3-3h6v6h-6z"
const diamond = "m0-4.6l4.6 4.6l-4.6 4.6l-4.6-4.6z"
const star = "m0-6l2 4l4 2l-4 2l-2 4l-2-4l-4-2l4-2z"

pub data Look { color: Str, outline: Str }

pub table look(remedy: Remedy) -> Look {
  :comfortable       => Look { color: "#3a9d5d", outline: dot }
  :airing            => Look { color: "#00b4cc", outline: star }
  :heat              => Look { color: "#e04b2f", outline: up }
  :cool              => Look { color: "#2f74e0", outline: down }
  :dry               => Look { color: "#e5a00d", outline: square }
  :humidify          => Look { color: "#8e5bd0", outline: square }
  :heat_and_dry      => Look { color: "#8a4b1e", outline: diamond }
  :heat_and_humidify => Look { color: "#e062a8", outline: diamond }
  :cool_and_dry      => Look { color: "#1f3a78", outline: diamond }
  :cool_and_humidify => Look { color: "#7d8a1c", outline: diamond }
}

// With more hours than this, the marks shrink.
const uncrowded_hours = 1000.0

pub fn draw(frame: Frame, room: Survey) -> Html {
  scale = (uncrowded_hours / F64(room.hours.size + 1)).pow(0.25).clamp(0.5, 1.0)
  var outdoors = List<Html>(), indoors = List<Html>()

  // Hours at risk go last, so that others don't hide them. Each ring is filled and has its mark on
  // top, since hundreds of open rings would merge into a black blot.
  var order = List.filled_by(room.hours.size, i => i)  // Sorting the hours would copy them.
  order.sort_by_int(i => if room.hours[i].is_at_risk() { 1 } else { 0 })
  for i in order {
    hour = room.hours[i]
    at = frame.place(hour.reading.indoor.air)
    outdoors.push(outdoor_mark(frame.place(hour.reading.outdoor.air), scale))
    if hour.is_at_risk() { indoors.push(condensation_ring(at, scale)) }
    indoors.push(remedy_mark(at, scale, hour.advice.remedy, "{hour}"))
  }

  // The zone goes over the hours, or a year of them would bury its outline.
  """
    <g id="outdoor">{outdoors}</g>
    {mixing_lines(frame, room.hours.filter(hour => hour.advice.remedy == :airing))}
    <g id="hours">{indoors}</g>
    <g id="zone" pointer-events="none">{zone_shape(room.zone.corners().map(corner => frame.place(corner)))}</g>
    """
}

// The more lines there are, the fainter each one is, so that they don't hide the rest.
fn mixing_lines(frame: Frame, aired: [Hour]) -> Html {
  lines = aired.map(
    hour => mixing_line(frame.place(hour.reading.indoor.air), frame.place(hour.reading.outdoor.air))
  )
  opacity = (8.0 / F64(aired.size + 1)).clamp(0.02, 0.4)
  "<g id='mixes' stroke-opacity='{opacity.to_fixed(2)}'>{lines}</g>"
}

pub fn zone_shape(corners: [Pixel]) -> Html {
  color = look(:comfortable).color
  "<path d='{path_through(corners)}z' fill='{color}' fill-opacity='0.14' stroke='#1d6b39' stroke-width='1.4'/>"
}

pub fn remedy_mark(at: Pixel, scale: F64, remedy: Remedy, tooltip: Str) -> Html {
  Look { color, outline } = look(remedy)
  place = "translate({at}) scale({scale.to_fixed(2)})"
  "<path transform='{place}' d='{outline}' fill='{color}' stroke='#fff' stroke-width='0.5'><title>{tooltip}</title></path>\n"
}

pub fn outdoor_mark(at: Pixel, scale: F64 = 1.0) -> Html {
  "<circle cx='{at.x}' cy='{at.y}' r='{(1.7 * scale).to_fixed(1)}' fill='#aab4be'/>\n"
}

pub fn mixing_line(indoor: Pixel, outdoor: Pixel) -> Html {
  "<path d='{path_through([indoor, outdoor])}' stroke='{look(:airing).color}' stroke-width='0.8'/>\n"
}

pub fn condensation_ring(at: Pixel, scale: F64 = 1.0) -> Html {
  (radius, weight) = ((6.5 * scale).to_fixed(1), (1.2 * scale).to_fixed(1))
  "<circle cx='{at.x}' cy='{at.y}' r='{radius}' fill='#fff' stroke='#111' stroke-width='{weight}'/>\n"
}
