// The lists of rows that were left off, below the plot.
import markup { Html }
import ../sheet { Flaw }
import ../survey { Survey }
import ./layout { margin }
import ./legend { caption }

const flaw_height = 18  // in pixels

// The printed report lists every row that was left off. The picture has room for this many.
const max_flaws = 10

// Returns the lists, and the height that they add to the page.
pub fn draw(room: Survey, top: Int) -> (Html, Int) {
  (own, height) = flaw_list(room.left_off, "left-off", "row", top)
  flaws = room.outdoor_left_off else return (own, height)
  (outdoor, outdoor_height) = flaw_list(flaws, "outdoor-left-off", "outdoor row", top + height)
  ("{own}{outdoor}", height + outdoor_height)
}

fn flaw_list(flaws: [Flaw], id: Str, noun: Str, top: Int) -> (Html, Int) {
  count = flaws.size
  if count == 0 { return ("", 0) }

  var lines = flaws.first_items(max_flaws).map(flaw => "{flaw}")
  if count > max_flaws {
    lines.push("and {(count - max_flaws).with_commas()} more, in the printed report")
  }

  var y = top + flaw_height
  var rows: List<Html> = [
    caption(margin, y - 4, "{count.with_noun(noun, "{noun}s")} left off the chart"),
  ]
  for line in lines {
    y += flaw_height
    rows.push("<text x='{margin}' y='{y}' fill='#52606d'>{line}</text>\n")
  }

  ("<g id='{id}'>{rows}</g>", y + 2 * flaw_height - top)
}
