# Notes

## Open questions
- **What about air that heating, cooling, drying and airing can't fix?** The spec names those four,
  but gives every valid hour a remedy. So there's also humidifying, and four pairs such as "cool and
  dry". A pair is one remedy, with its own color and count.
- **Which remedy is simplest?** Taken as airing, then one change, then a pair. If several single
  changes would do, it's the smallest, measured against the comfort zone's own width and height.
  So a damp room just too cold for the zone may be told to heat by 5 °C, and not to heat and dry.
- **Should a narrow range of mixes count as airing?** Taken as yes, since the spec says "some mix".
  So a slightly dry room may be told to let in a few percent of winter air, which cools it and so
  raises its relative humidity. More air than that would overshoot.
- **How cold is a wall?** No input says. It's estimated from the indoor and outdoor temperatures.
- **Is the zone's edge inside it?** Taken as yes, for a reading and for a mix.
- **Does a bad outdoor reading spoil a good indoor one?** Taken as yes. Airing and the wall can't be
  judged without it, so the whole hour is listed and left off. So is an hour whose weather is real
  but colder than the table.
- **Should an edge between two corners at the same humidity follow that curve?** Taken as no, since
  the spec says polygon. So with just four corners for 20 to 26 °C and 30 to 60%, air at 23 °C is
  comfortable at 60.7%, and too dry at 30.3%. More corners bring the edge closer to the curve.
- **Does damage in an unused column spoil its row?** Taken as yes, so a note such as `12" fan`, or
  one that isn't UTF-8, costs its hour. A note with a line break is read as several rows, so that a
  stray quote can't swallow the log. The alternative is to keep any row whose five values are clear.
- **Is 100.004% humidity impossible?** Taken as no, since it rounds to 100%. 100.005% is left off.

## Rules that must always hold
1. Every valid hour is counted once, under comfort or one remedy, so the legend adds up.
2. I'm told to air the room only if some mix of indoor and outdoor air is in the comfort zone.
3. A comfortable hour gets no remedy, and any other hour gets one that would really fix it. Its
   amount is never too little.
4. An impossible reading is never drawn or counted, and no row vanishes without being listed.
5. An hour is marked for condensation exactly when the wall is at or below the air's dew point.
6. The chart never overwrites one of my input files.

## Other rules
- The first valid row in a clock hour stands for that hour. Later ones are listed and left off, not
  averaged. A time with no offset counts as UTC, so the hour that repeats in autumn needs offsets.
  If offsets differ by part of an hour, a row whose hour overlaps an earlier row's is a repeat too.
- A row is also left off if it's damaged, lacks a value, or has a temperature outside the table.
- A row whose cells are all blank is skipped. Any other line over 1 MiB counts as damaged, and a
  cell can't hold a line break.
- Numbers are rounded to 0.01 °C, 0.01% and 0.001 g/kg before they're judged. Temperatures above
  1,000 °C and water above 1,000,000 g/kg are refused.
- The table is a straight line between rows. They may be in any order, but a temperature can't
  repeat, and warmer air can't hold less.
- A zone is refused if it touches itself, leaves the table or reaches above 100% humidity.
- Condensation risk is counted apart from the remedies, so a comfortable hour can have it too.
- An amount is rounded up to 0.01 °C, 0.001 g/kg or 0.1% of outdoor air, so that it's enough. If that
  much would go right through a tip of the zone, it says so, as in "almost 33.4% outdoor air".
- Percentages are rounded so that they add up to 100.
- The picture lists the first ten rows that were left off, and the printed report lists them all.
- With no valid hour, the empty chart is still saved.
