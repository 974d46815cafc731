import ./fixtures { averaged, mixed_day, survey_of }

test "valid hours are counted by remedy, and wet walls apart from that" {
  survey = survey_of(mixed_day)
  expect survey.tallies().map(tally => tally.hours) == [1, 1, 2, 0, 0, 0, 0, 0, 0, 0]
  expect survey.wet_wall_hours() == 1
  expect survey.left_off.map(flaw => flaw.line) == [4]
}

test "an hour is described with its remedy, and any risk" {
  hours = survey_of(mixed_day).hours
  expect "{hours[0]}"
    == "2026-01-05 00:00: 17 °C and 50% indoors, 2 °C and 80% outdoors. Heat: +3.00 °C."
  expect "{hours[2]}".ends_with("Comfortable. Condensation risk on a wall at 10.20 °C.")
}

test "percentages add up to 100, and a remedy with no hours gets none" (counts: [u8; 10]) {
  shares = percentages(counts.map(hours => Tally { remedy: :heat, hours }))
  expect shares.sum() == if counts.any(hours => hours > 0) { 100 } else { 0 }
  for i, hours in counts { expect hours > 0 or shares[i] == 0 }
}

test "a warning gives the coldest wall that's wet, though a dry one is colder" {
  rows: List<Text> = [
    "2026-01-05 07:00,24,95,0,80",
    "2026-01-05 07:20,20,10,-10,80",
    "2026-01-05 07:40,22,95,0,80",
  ]
  expect "{survey_of(rows, averaged()).hours[0]}".ends_with("a wall at 15.40 °C in 2 of 3 rows.")
}

test "averaging changes no hour of one row" {
  expect survey_of(mixed_day, averaged()).hours.map(hour => "{hour}")
    == survey_of(mixed_day).hours.map(hour => "{hour}")
}
