# Notes

## Open questions
None.

## Rules that must always hold
1. Every valid hour is counted once, under comfort or one remedy, so the legend adds up.
2. I'm told to air the room only if some mix of indoor and outdoor air is in the comfort zone.
3. A comfortable hour gets no remedy, and any other hour gets one that would really fix it. Its
   amount is never too little.
4. An impossible reading, such as one at 0% humidity, is never drawn or counted. Every room row that
   isn't blank is either used in exactly one hour or listed, and no listed row of either file affects
   any hour.
5. An hour is marked for condensation exactly when, in one of its rows, the wall is at or below the
   air's dew point. So averaging never hides or invents condensation. A used row whose indoor air is
   saturated is always at risk.
6. The chart never overwrites a file that I named as an input.
7. With `--outdoor`, each row used is judged by the nearest valid weather, never more than an hour
   away. A time that has an offset is never compared with one that has none to find it.
8. With `--damper-step`, every share of outdoor air that I'm given is one of the damper's settings.

## Other rules
**Rows and hours**
- Without `--average`, the first valid row in a clock hour stands for that hour, and later ones are
  listed and left off. If offsets differ by part of an hour, a row whose hour overlaps an earlier
  row's is a repeat too.
- With `--average`, valid rows whose clock hours begin at the same moment make one hour, wherever
  they are in the file. A row is left off if it's at the same second as one already used or, failing
  that, if its hour only partly overlaps another.
- A row that overlaps two hours is said to repeat the one that begins earlier.
- An averaged hour's mark, remedy and amount come from the plain means of its rows' rounded values.
  Each mean is rounded to 0.01, with halves away from zero. The hour goes by the time of its first
  row in the file, and its warning gives the coldest wall among the rows at risk.
- Without `--outdoor`, a time with no offset counts as UTC beside those that have one. The hour that
  repeats in autumn needs offsets. Fractions of a second are ignored, and a leap second counts as the
  second before it.
- A row is also left off if it's damaged, lacks a value, or has a temperature outside the table.
- Without `--outdoor`, a bad outdoor reading costs its whole row, even if it's real weather that's
  colder than the table.
- Damage in an unused column, such as `12" fan` or text that isn't UTF-8, costs its row too.
- A row whose cells are all blank is skipped. Any other line over 1 MiB counts as damaged. A cell
  can't hold a line break, so a note that has one is read as several rows.
- Numbers are rounded to 0.01 °C, 0.01% and 0.001 g/kg before they're judged, so 100.004% is kept
  and 100.005% isn't. Temperatures above 1,000 °C and water above 1,000,000 g/kg are refused.

**Weather from `--outdoor`**
- A room row takes the nearest valid outdoor row, at most 3,600 seconds away, and a tie goes to the
  earlier. With none, it's left off. That's checked after its own cells and before repeats.
- A refusal for mixed offsets names the first row of each kind, looking in the room's log first.
- Of valid outdoor rows at the same second, the first in the file is kept and the others are listed.
  Valid ones that no room row takes aren't listed or drawn.
- With `--average` too, an outdoor row counts in an hour's means once for each row that took it.

**Remedies and walls**
- Besides the spec's four remedies, there's humidifying, and four pairs such as "cool and dry". A
  pair is one remedy, with its own color and count.
- Airing is simplest, then one change, then a pair. Of several single changes, it's the smallest,
  measured against the zone's own width and height. So a damp room just too cold for the zone may be
  told to heat by 5 °C, and not to heat and dry.
- Without `--damper-step`, even a narrow range of mixes counts as airing. So a slightly dry room may
  be told to let in a few percent of winter air, though more than that would overshoot.
- An amount is rounded up to 0.01 °C, 0.001 g/kg or 0.1% of outdoor air, so that it's enough. If that
  much would go right through a tip of the zone, it says so, as in "almost 33.4% outdoor air".
- With `--damper-step`, a share is instead the lowest setting whose mix is in the zone, and never
  says "almost". If there's no such setting, the hour is judged as if no mix were in the zone.
- Condensation risk is counted apart from the remedies, so a comfortable hour can have it too.

**The table and the zone**
- The table is a straight line between rows. They may be in any order, but a temperature can't
  repeat, and warmer air can't hold less.
- A zone is refused if it touches itself, leaves the table or reaches above 100% humidity.
- The zone's edge is inside it, for a reading and for a mix.
- Its edges are straight, and don't follow the humidity curves. So with four corners for 20 to 26 °C
  and 30 to 60%, air at 23 °C is comfortable at 60.7%, and too dry at 30.3%.

**Output**
- Percentages are rounded so that they add up to 100.
- The picture lists the first ten rows left off from each file, and the printed report lists all.
- A title's characters are counted as a reader sees them, so a letter with its accents is one. Its
  lines break at spaces, and a word that's wider than the page is split.
- With no valid hour, the empty chart is still saved.
