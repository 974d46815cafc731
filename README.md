# Room Air Comfort Chart

`airchart` plots a room's hourly readings on a psychrometric chart, colors each hour by the simplest
thing that would make it comfortable, and rings the hours when water would condense on a cold wall.

    stet build -o tmp/airchart
    tmp/airchart examples/living-room.csv --saturation examples/saturation.csv \
      --comfort examples/comfort.csv --title "Living room" -o tmp/chart.svg

It saves the SVG, and prints the legend's counts and every row that it left off. In a browser, point
at a mark to see its readings and how much of its remedy it needs. `--list` prints that for every
hour. The example's log is made up: five days of each season, with four bad rows.

## Inputs
Each is a comma-separated file with a header. Columns may be in any order, and others are ignored.

| File | Columns | Rows |
|-|-|-|
| readings | `time`, `indoor_c`, `indoor_rh`, `outdoor_c`, `outdoor_rh` | One for each hour, such as `2026-01-31 14:00,20.5,45,-2,80`. A time may have seconds and an offset. |
| `--saturation` | `temp_c`, `g_per_kg` | The most water that a kilogram of dry air holds. The example is for sea level. |
| `--comfort` | `temp_c`, and `rh` or `g_per_kg` | The polygon's corners, in order. It may be concave. |

## Remedies
An hour gets the first of these that ends in the comfort zone:
1. Nothing, since it's comfortable.
2. Letting in outdoor air. Mixes lie on the straight line from the indoor air to the outdoor air.
3. One of heating, cooling, drying and humidifying.
4. Heating or cooling, together with drying or humidifying.

The coldest wall is taken to be at `outdoor + factor × (indoor − outdoor)`. `--wall-factor` is 0.7
by default. Use about 0.5 for an uninsulated corner, or 0.9 for a well insulated wall.

The exit code is 0 even if some rows were left off, 1 if no hour was valid, 2 for an option or an
input that can't be used, and 3 if the output couldn't be written.

## What's proved
- Each valid hour is counted under comfort or exactly one remedy, and the counts add up.
- Airing is suggested only if a mix of that hour's indoor and outdoor air is in the zone.
- An hour is called comfortable exactly when it's in the zone. For any other, moving the air the way
  that its remedy says does reach the zone.
- If both the room and the outdoors are wetter than the whole zone, the remedy includes drying.
- No valid hour has a humidity outside 0 to 100%, or a temperature outside the table. The valid
  hours and the rows left off add up to the rows that were read.
- The wall is never colder or warmer than both the room and the outdoors.

Those proofs start from points on the chart and the zone's edges, and end at the counts.

## What's only tested
Reading the files, building the zone from its corners, and converting humidity to water content;
that no simpler remedy is missed, against a brute-force model; the amounts and percentages; the
wall's temperature and the capacity that decide condensation; and that the SVG and the report show
what was counted. That the chart isn't one of the inputs is checked on every run.
