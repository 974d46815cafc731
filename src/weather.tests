import ./fixtures { weather_of }

test "bad rows and repeats are listed in the file's order, and a bad row doesn't use up its second" {
  found = weather_of([
    "2026-01-05 09:00,5,101",
    "2026-01-05 09:00,5,80",
    "2026-01-05 10:00:00.9+01:00,6,80",
    "soon,5,80",
    "2026-01-05 08:00,-30,80",
    "2026-01-05 08:59:59,5,80",
    "2026-01-05 07:00,5",
  ])
  expect found.valid.map(kept => kept.line) == [7, 3]
  expect found.left_off.map(flaw => "{flaw}") == [
    `line 2: outdoor_rh "101" isn't between 0 and 100%`,
    `line 4: time "2026-01-05 10:00:00.9+01:00" repeats the time of line 3`,
    `line 5: time "soon" isn't a time such as 2026-01-31 14:00`,
    `line 6: outdoor_c "-30" is outside the table (-20.00 to 40.00 °C)`,
    "line 8: expected 3 cells, but found 2",
  ]
}

test "the nearest row is taken up to an hour away, and a tie goes to the earlier time" {
  found = weather_of(["1970-01-01 01:00,5,80", "1970-01-01 00:00,5,80"])
  expect found.nearest(each(-3600, 0, 1800))?.line == 3
  expect found.nearest(each(1801, 3600, 7200))?.line == 2
  expect found.nearest(each(-3601, 7201)) is none
  expect weather_of([]).nearest(0) is none
}
