# Notes

## Rules that must always hold
1. Every valid hour is counted once, under comfort or one remedy, so the legend adds up.
2. I'm told to air the room only if some mix of indoor and outdoor air is in the comfort zone. With
   `--damper-step`, every share of outdoor air that I'm given is one of the damper's settings.
3. A comfortable hour gets no remedy, and any other hour gets one that would really fix it. Its
   amount is never too little.
4. An impossible reading, such as one at 0% humidity, is never drawn or counted. Every room row that
   isn't blank is either used in exactly one hour or listed, and no listed row of either file affects
   any hour.
5. An hour is marked for condensation exactly when, in one of its rows, the wall is at or below the
   air's dew point. So averaging never hides or invents condensation. A used row whose indoor air is
   saturated is always at risk.
6. The chart never overwrites a file that I named as an input.
7. With `--outdoor`, each row used is judged by the nearest valid weather, or the earlier in a tie,
   never more than 3,600 seconds away. A time that has an offset is never compared with one that has
   none to find it.

## Other rules
**Cells and rows**
- Numbers are rounded to 0.01 °C, 0.01% and 0.001 g/kg before they're judged. So 100.004% is kept and
  100.005% isn't, and 0.004% is a dropout. Temperatures above 1,000 °C and water above
  1,000,000 g/kg are refused.
- Fractions of a second are ignored, and a leap second counts as the second before it.
- A row whose cells are all blank is skipped. Any other line over 1 MiB counts as damaged. A cell
  can't hold a line break, so a note that has one is read as several rows.
- Damage in an unused column, such as `12" fan` or text that isn't UTF-8, costs its row. Without
  `--outdoor`, so does a bad outdoor reading, even if it's real weather that's colder than the table.
- A room row's own cells are checked first, then whether it has weather, and then whether it's a
  repeat. A row that's left off doesn't use up its time.

**Hours and repeats**
- An hour is one on the logger's clock. Without `--outdoor`, times with and without an offset may be
  mixed, and one with none counts as UTC. The hour that repeats in autumn needs offsets.
- Without `--average`, a row is a repeat if its hour overlaps a used row's, even in part. A row that
  overlaps two hours is said to repeat the one that begins earlier.
- With `--average`, rows whose hours begin at the same moment make one hour, wherever they are in the
  file. A row is a repeat if it's at the same second as a used one or, failing that, if its hour only
  partly overlaps another.
- An averaged hour's means are of its rows' rounded values, and are rounded to 0.01, with halves away
  from zero. The hour goes by the time of its first row in the file, and its warning gives the
  coldest wall among the rows at risk.

**Weather from `--outdoor`**
- Of valid outdoor rows at the same second, the first in the file is kept and the others are listed.
  Valid ones that no room row takes aren't listed or drawn.
- Every row whose own cells are valid counts toward mixed offsets, even a repeat or a room row with
  no weather. The refusal gives the file and line of the first row of each kind, looking in the
  room's log first.
- With `--average` too, an outdoor row counts in an hour's means once for each row that took it.

**Remedies**
- Of several single changes, the smallest is given, measured against the zone's own width and height.
  Any of them comes before a pair, so a damp room just too cold for the zone may be told to heat by
  5 °C, and not to heat and dry.
- Without `--damper-step`, even a narrow range of mixes counts as airing. So a slightly dry room may
  be told to let in a few percent of winter air, though more than that would overshoot.
- An amount is rounded up to 0.01 °C, 0.001 g/kg or 0.1% of outdoor air. If that much would go right
  through a tip of the zone, it says so, as in "almost 33.4% outdoor air". A damper's setting never
  says "almost".

**The table and the zone**
- The table is a straight line between rows. They may be in any order, but a temperature can't
  repeat, and warmer air can't hold less.
- A zone is refused if it has under three corners, touches itself, leaves the table or reaches above
  100% humidity. A corner may be at 0%.
- The zone's edge is inside it, for a reading and for a mix.
- Its edges are straight, and don't follow the humidity curves. So with four corners for 20 to 26 °C
  and 30 to 60%, air at 23 °C is comfortable at 60.7%, and too dry at 30.3%.

**Options and output**
- An option that's given twice is refused by name, even if it's a flag or has the same value.
- Percentages are rounded so that they add up to 100.
- The picture lists the first ten rows left off from each file, and the printed report lists all.
- A title's characters are counted as a reader sees them, so a letter with its accents is one. It's
  wrapped at spaces, and keeps its size. A word that's wider than the page is split.
- With no valid hour, the empty chart is still saved.
