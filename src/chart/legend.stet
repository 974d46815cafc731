// The counts and the key, beside the plot.
import markup { Html }
import ../survey { Survey, percentages }
import ./frame { Pixel }
import ./layout { counts_top, key_top, legend_left, legend_right, subtitle_baseline }
import ./marks
import ./paper

// The legend's columns and rows, in pixels.
const label_x = legend_left + 24
const count_x = legend_right - 58
const count_height = 35
const key_height = 26

pub fn draw(room: Survey) -> Html {
  "<g id='counts'>{counts(room)}</g>\n<g id='key'>{key(room)}</g>{damper_name(room)}"
}

// This goes above the counts, since they depend on it.
fn damper_name(room: Survey) -> Html {
  damper = room.damper else return ""
  "<text x='{legend_left}' y='{subtitle_baseline}' font-size='14'>Damper in steps of {damper.step}%</text>"
}

fn counts(room: Survey) -> List<Html> {
  tallies = room.tallies()
  shares = percentages(tallies)
  var y = counts_top
  var rows: List<Html> = [caption(legend_left, y, "Hours, by simplest remedy")]
  for i, tally in tallies {
    y += count_height
    ink = if tally.hours == 0 { "#8793a0" } else { "#1f2933" }
    bar = F64(shares[i]) / 100.0 * F64(legend_right - label_x)
    rows.push("""
      {marks.remedy_mark(beside(y), 1.5, tally.remedy, tally.remedy.label)}
      <text x="{label_x}" y="{y}" fill="{ink}">{tally.remedy.label}</text>
      <text x="{count_x}" y="{y}" fill="{ink}" text-anchor="end">{tally.hours.with_commas()}</text>
      <text x="{legend_right}" y="{y}" fill="{ink}" text-anchor="end">{shares[i].text()}%</text>
      <rect x="{label_x}" y="{y + 6}" width="{legend_right - label_x}" height="5" fill="#edf1f4"/>
      <rect x="{label_x}" y="{y + 6}" width="{bar.to_fixed(1)}" height="5" fill="{marks.look(tally.remedy).color}"/>
      """)
  }

  y += count_height
  rows.push("""
    <text x="{label_x}" y="{y}" font-weight="bold">Valid hours</text>
    <text x="{count_x}" y="{y}" font-weight="bold" text-anchor="end">{room.hours.size.with_commas()}</text>
    """)
  rows
}

fn key(room: Survey) -> Html {
  (zone, curves, outdoor, mixes, wet) = (key_row(0), key_row(1), key_row(2), key_row(3), key_row(4))
  box = [(-7.0, 6.0), (7.0, 4.0), (7.0, -7.0), (-7.0, -3.0)].map(((dx, dy)) => beside(zone, dx, dy))
  any_time: Html = if room.is_averaged {
    note(wet + 50, "Rings are risk at any time in the hour.")
  } else {
    ""
  }

  """
    <path d="M{legend_left} {key_top - 32}H{legend_right}" stroke="#d5dde4"/>
    {marks.zone_shape(box)}
    <text x="{label_x}" y="{zone}">Comfort zone</text>
    <path d="M{legend_left + 1} {curves + 1}q9-2 14-11" fill="none" stroke="{paper.curve_color}"/>
    <text x="{label_x}" y="{curves}">Equal relative humidity</text>
    {marks.outdoor_mark(beside(outdoor))}
    <text x="{label_x}" y="{outdoor}">Outdoor air</text>
    {marks.mixing_line(beside(mixes, -7.0, 3.0), beside(mixes, 7.0, -3.0))}
    <text x="{label_x}" y="{mixes}">Mixes of indoor and outdoor air</text>
    {marks.condensation_ring(beside(wet))}
    <text x="{label_x}" y="{wet}" font-weight="bold">Condensation risk: {room.wet_wall_hours().with_noun("hour", "hours")}</text>
    {note(wet + 18, "A cold wall (factor {room.wall_factor.text().without_trailing_zeros()}) reaches the dew")}
    {note(wet + 34, "point. These hours are also counted above.")}{any_time}
    """
}

fn note(y: Int, text: Str) -> Html {
  "<text x=\"{label_x}\" y=\"{y}\" font-size=\"12\" fill=\"#52606d\">{text}</text>"
}

fn key_row(index: Int) -> Int { key_top + index * key_height }

// Where the symbol goes for a line of text with this baseline.
fn beside(baseline: Int, dx: F64 = 0.0, dy: F64 = 0.0) -> Pixel {
  Pixel { x: F64(legend_left + 8) + dx, y: F64(baseline - 4) + dy }
}

// The bold line above a list.
pub fn caption(x: Int, y: Int, text: Str) -> Html {
  "<text x='{x}' y='{y}' font-size='15' font-weight='bold'>{text}</text>\n"
}
