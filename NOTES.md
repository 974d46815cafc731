# Notes

## Open questions
- **What about air that heating, cooling, drying and airing can't fix?** The spec names those four,
  but gives every valid hour a remedy. So there's also humidifying, and four pairs such as "cool and
  dry". A pair is one remedy, with its own color and count.
- **Which remedy is simplest?** Taken as airing, then one change, then a pair. If several single
  changes would do, it's the smallest, measured against the comfort zone's own width and height.
- **How cold is a wall?** No input says. It's estimated from the indoor and outdoor temperatures.
- **Is the zone's edge inside it?** Taken as yes, for a reading and for a mix.
- **Does a bad outdoor reading spoil a good indoor one?** Taken as yes. Airing and the wall can't be
  judged without it, so the whole hour is listed and left off.

## Rules that must always hold
1. Every valid hour is counted once, under comfort or one remedy, so the legend adds up.
2. I'm told to air the room only if some mix of indoor and outdoor air is in the comfort zone.
3. A comfortable hour gets no remedy, and any other hour gets one that would really fix it.
4. An impossible reading is never drawn or counted, and no row vanishes without being listed.
5. An hour is marked for condensation exactly when the wall is at or below the air's dew point.
6. The chart never overwrites one of my input files.
