# Reviews

## 2027-01-08, at 868479f, a second look
**No bug found.** This looked where the review below didn't. That one's three questions still stand.

### For the owner to decide
These follow the rules as they're written, and use the table and the zone in examples/.

1. **Should a remedy warn when following it would wet the wall?** With `--wall-factor 0.5`, the
   README's figure for an uninsulated corner, `2026-01-12 07:00,21,20,-20,80` gets "Humidify: +1.565
   g/kg" and no warning. That takes the room to 30.2%, which the program itself marks as at risk. An
   hour that's at risk already, such as `2026-01-12 07:00,21,25,-25,80`, is told to humidify too.
2. **Should the coldest wall ever be warmer than the room?** The formula makes it so whenever it's
   warmer outside, and a cellar in summer then gets no warning. `2026-07-12 08:00,17,100,30,70` has
   none, though its air is saturated. `2026-07-12 07:00,13,90,28,50` is told to let in 68.7% of
   outdoor air, whose dew point of over 16 °C is above the room's 13 °C.
3. **Should a coarse table be refused, or get a warning?** A straight line between rows overstates
   what air can hold. `2026-06-08 01:00,20.1,74,1.9,80` is at risk on a wall at 14.64 °C, which is
   0.7 °C below its dew point. Keep only the table's row for every tenth degree, as many printed
   tables do, and the warning is gone.
4. **Is 0 °C with 0% a possible reading indoors?** A logger may write that when its sensor drops out.
   With `--average`, one such row and two at 22 °C and 45% turn "Comfortable" into "Heat and
   humidify: +5.33 °C and +1.247 g/kg", and no row is listed.

### Small things
- On a chart with a wide range, a humidity label can touch the next curve up, and not its own. With
  weather of -35 °C and 80%, and 27 °C and 90%, the 90% curve runs through "80%". A label near the top
  right corner can also touch the axis's top number.
- If two corners take the same effort, the order of the zone's rows decides a pair's amounts.
- If `--outdoor` is given twice, the first file is ignored without a word.

### What I tried
- 16,000 runs with random damage to the bytes of each of the four files. None panicked, every chart
  was well formed, and no ASCII control character from a file reached the report.
- 600 charts, with tables of different altitudes, ranges and steps. All 4,830 marks were inside the
  plot and within a pixel of their own humidity curve. I measured their text in a browser, checked
  the curves' labels on 378 more, and looked at three, including a full year.
- 8,000 hours against the Magnus formula's dew point. With the example's table, one warning differed,
  on a wall 0.001 °C from the dew point.
- A year under 150 random outlines and the example's zone, reversed or begun at another corner. Under
  26 of the outlines some listed hours changed, and the three that I checked were ties, as above.
- Inputs and the chart through pipes, `-` and odd paths as names, one file as both logs, odd wall
  factors, a closed or full standard output, and another time zone and locale.
- Two runs saving one chart at once, 30 times, and a save cut off by a limit on file size. The chart
  was always whole.
- A year of minutes with 105 columns (283 MB): 3 s and 2.6 GB. A month of seconds in both files: 6 s
  and 1.3 GB. A year of hours with 10,001 table rows, 360 corners and a step of 1: 0.2 s.

## 2027-01-08, at ea9fc0f, after `--damper-step`
**No bug found.**

### For the owner to decide
These use the table and the zone in examples/. The first two give a wrong answer with no warning.

1. **Should it warn when times with an offset meet times without?** README.md names this gap. The
   room has `2026-01-12 07:00,21,58`, and `--outdoor` has `2026-01-12 07:00+01:00,-9,80` and
   `2026-01-12 08:00+01:00,-6,80`. The room gets the weather for 08:00, and no condensation risk.
   With `+01:00` on its time too, it's at risk on a wall at 12.00 °C.
2. **Should it warn when a file's last line has no line break?** A log that's copied while it's being
   written can end inside a number. Cut that room row's `58` to `5`, and "Comfortable. Condensation
   risk…" becomes "Humidify: +3.875 g/kg", with no row listed. The cut file is still valid CSV.
3. **Is a machine the right advice when the damper's next setting overshoots?** This is the open
   question in NOTES.md. `2026-01-12 07:00,27,40,0,80` needs 3.8% of outdoor air, and gets 25% with a
   step of 25. With a step of 50 it gets "Cool: -1.00 °C", in freezing weather. The ticket's words
   give 50%, but that would leave the room at 13.5 °C. Neither the report nor the chart says which
   hours a finer damper would have fixed.

Some rules that the owner has already settled can also cost a condensation warning, though the row
is always listed. I saw that for weather colder than the table, `12" fan` in an unused column, a
later row in an hour without `--average`, and autumn's repeated hour with no offsets.

### What I tried
- An independent model in exact fractions, on 1,535 random runs with 106,000 hours in all. They mixed
  convex and concave zones, ties, offsets of part of an hour, times before 1970, wall factors,
  `--average`, `--outdoor` and damper steps. Every remedy, amount, remedy count, hour at risk and
  listed line agreed, and the marks' text matched the list.
- 4,000 runs with tables and zones at the extremes, of which 2,204 were accepted. None panicked.
- The 16 given cases, which pass, and the README's examples, whose figures are right.
- Bad damper steps, odd numbers and times, byte order marks, odd line endings, UTF-16, a note that
  looks like a row, the same log twice, and markup and control characters in cells and the title.
- Saving over an input through links and standard streams, a full disk, a log replaced during a run,
  and the chart piped back in.
- Three years logged every minute in both files, with all options: 3 s and 665 MB, or 8 s with a zone
  of 500 corners.
- Two charts in a browser. The damper's label is clear of the other text. A title of over about 100
  characters is cut off at the page's edge.
