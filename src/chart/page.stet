// The whole picture, as an SVG file.
import markup { Html }
import ../survey { Survey }
import ./frame { Frame }
import ./heading
import ./layout { chart_bottom, margin, page_width, subtitle_baseline }
import ./left_off
import ./legend
import ./marks
import ./paper

pub fn draw(room: Survey, title: Str) -> Text {
  var points = room.zone.corners()
  for hour in room.hours {
    points.extend([hour.reading.indoor.air, hour.reading.outdoor.air])
  }

  plot = Frame.around(points, room.saturation)
  (lists, list_height) = left_off.draw(room, chart_bottom)
  (title_lines, drop) = heading.draw(title)
  height = drop + chart_bottom + list_height
  mark_meaning = if room.is_averaged { "an hourly mean" } else { "an hour" }

  var body: Html = """
    <text x="{margin}" y="{subtitle_baseline}" font-size="14" fill="#52606d">Each colored mark is {mark_meaning} indoors, sorted by the simplest way to make it comfortable.</text>
    {paper.draw(plot, room.saturation)}
    {marks.draw(plot, room)}
    {legend.draw(room)}
    {lists}
    """
  if drop > 0 { body = "<g transform='translate(0 {drop})'>{body}</g>" }

  svg: Html = """
    <svg xmlns="http://www.w3.org/2000/svg" width="{page_width}" height="{height}" viewBox="0 0 {page_width} {height}"
      font-family="Helvetica, Arial, sans-serif" font-size="13" fill="#1f2933">
    <rect width="{page_width}" height="{height}" fill="#fff"/>
    {title_lines}
    {body}
    </svg>

    """
  svg.xml()
}
