// The survey as plain text.
import ./sheet { Flaw }
import ./survey { Survey, percentages }

// The legend's counts, and every row that was left off.
pub fn summary(room: Survey) -> Text {
  tallies = room.tallies()
  shares = percentages(tallies)
  var text = ""
  for i, tally in tallies {
    text += "{count_line(tally.remedy.label, tally.hours)} {shares[i].text().pad_start(6)}%\n"
  }

  text += "{count_line("Valid hours", room.hours.size)}\n\n"
  text += "{count_line("Condensation risk", room.wet_wall_hours())}\n"
  if room.is_averaged { text += "{count_line("Rows used", room.rows_used())}\n" }
  text += flaw_list("Rows left off", room.left_off)
  if room.outdoor_left_off is some(flaws) { text += flaw_list("Outdoor left off", flaws) }
  text
}

fn flaw_list(label: Str, flaws: [Flaw]) -> Text {
  var text = "{count_line(label, flaws.size)}\n"
  for flaw in flaws { text += "  {flaw}\n" }
  text
}

fn count_line(label: Str, count: Int) -> Text {
  "{label.pad_end(18)} {count.with_commas().pad_start(7)}"
}

// A line for each hour, sorted by remedy, and then in the log's order.
pub fn hour_list(room: Survey) -> Text {
  room.hours.sorted_by(hour => Int(hour.advice.remedy)).map(hour => "{hour}\n").join("")
}
