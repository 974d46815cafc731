# Reviews

## 2027-01-08, at ea9fc0f, after `--damper-step`
**No bug found.**

### For the owner to decide
These use the table and the zone in examples/. The first two give a wrong answer with no warning.

1. **Should it warn when times with an offset meet times without?** README.md names this gap. The
   room has `2026-01-12 07:00,21,58`, and `--outdoor` has `2026-01-12 07:00+01:00,-9,80` and
   `2026-01-12 08:00+01:00,-6,80`. The room gets the weather for 08:00, and no condensation risk.
   With `+01:00` on its time too, it's at risk on a wall at 12.00 °C.
2. **Should it warn when a file's last line has no line break?** A log that's copied while it's being
   written can end inside a number. Cut that room row's `58` to `5`, and "Comfortable. Condensation
   risk…" becomes "Humidify: +3.875 g/kg", with no row listed. The cut file is still valid CSV.
3. **Is a machine the right advice when the damper's next setting overshoots?** This is the open
   question in NOTES.md. `2026-01-12 07:00,27,40,0,80` needs 3.8% of outdoor air, and gets 25% with a
   step of 25. With a step of 50 it gets "Cool: -1.00 °C", in freezing weather. The ticket's words
   give 50%, but that would leave the room at 13.5 °C. Neither the report nor the chart says which
   hours a finer damper would have fixed.

Some rules that the owner has already settled can also cost a condensation warning, though the row
is always listed. I saw that for weather colder than the table, `12" fan` in an unused column, a
later row in an hour without `--average`, and autumn's repeated hour with no offsets.

### What I tried
- An independent model in exact fractions, on 1,535 random runs with 106,000 hours in all. They mixed
  convex and concave zones, ties, offsets of part of an hour, times before 1970, wall factors,
  `--average`, `--outdoor` and damper steps. Every remedy, amount, remedy count, hour at risk and
  listed line agreed, and the marks' text matched the list.
- 4,000 runs with tables and zones at the extremes, of which 2,204 were accepted. None panicked.
- The 16 given cases, which pass, and the README's examples, whose figures are right.
- Bad damper steps, odd numbers and times, byte order marks, odd line endings, UTF-16, a note that
  looks like a row, the same log twice, and markup and control characters in cells and the title.
- Saving over an input through links and standard streams, a full disk, a log replaced during a run,
  and the chart piped back in.
- Three years logged every minute in both files, with all options: 3 s and 665 MB, or 8 s with a zone
  of 500 corners.
- Two charts in a browser. The damper's label is clear of the other text. A title of over about 100
  characters is cut off at the page's edge.
