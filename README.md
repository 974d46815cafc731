# Room Air Comfort Chart

`airchart` plots a room's hourly readings on a psychrometric chart, colors each hour by the simplest
thing that would make it comfortable, and rings the hours when water would condense on a cold wall.

    stet build -o tmp/airchart
    tmp/airchart examples/living-room.csv --saturation examples/saturation.csv \
      --comfort examples/comfort.csv --title "Living room" -o tmp/chart.svg

It saves the SVG, and prints the legend's counts and every row that it left off. In a browser, point
at a mark to see its readings and how much of its remedy it needs. `--list` prints that for every
hour. The example's log is made up: five days of each season, with four bad rows.

With `-o /dev/stdout`, the chart is printed and the report goes to standard error.

`--title` may have up to 200 characters, and a longer one is refused. One that's too long for a line
is wrapped at the same size, and the page grows to fit it.

An option that's given twice is refused by name, even if it's a flag or has the same value. To use
two weather files, join them into one.

## Logs as sensors write them
These two options work alone or together:

    tmp/airchart examples/bathroom.csv --average --outdoor examples/weather.csv \
      --saturation examples/saturation.csv --comfort examples/comfort.csv -o tmp/bathroom.svg

That's a made-up day with two showers, logged every ten minutes, and weather for every half hour.

`--average` uses all of an hour's valid rows, where otherwise only the first counts. The mark and the
remedy come from their means. Condensation is judged row by row, so an hour gets a ring if any of its
rows is at risk. A row at the same second as one already used is listed and left off.

`--outdoor FILE` takes the weather from its own file, and the room log's outdoor columns are then
optional and ignored. Each room row takes the valid outdoor row nearest in time, or the earlier in a
tie. If there's none within an hour, it's left off. FILE's bad and repeated rows have their own list.

**With `--outdoor`, every time needs an offset, or none may have one.** `Z` is an offset. If the two
files have both kinds between them, the run is refused, and the message gives the file and line of
one row of each kind. Every row whose own cells are valid counts, even a repeat or a room row with no
weather. With no offsets, keep both files on the same clock. Without `--outdoor`, times may be mixed.

## A damper with few settings
`--damper-step N` gives each share of outdoor air as one of a damper's settings:

    tmp/airchart examples/living-room.csv --damper-step 25 --list \
      --saturation examples/saturation.csv --comfort examples/comfort.csv -o tmp/damper.svg

N is a whole number from 1 to 100. The settings are its multiples below 100%, and fully open, so a
step of 30 has 30%, 60%, 90% and 100%. The exact share is rounded up to the next one. In the example,
16.4% and 25% both become `Let in outdoor air: 25% outdoor air.`, and 28.6% becomes 50%. The chart
says `Damper in steps of 25%`.

**The option can change the counts,** since the next setting may take the air right through the
comfort zone. Such an hour gets a higher setting if one is in the zone, as can happen in a concave
one, and otherwise the simplest remedy without airing. In the example, six slightly dry January hours
need at most 6% of outdoor air. With 25% they'd be too cold, so they're told to humidify.

## Inputs
Each is a comma-separated file with a header. Columns may be in any order. Others are ignored, as
long as each line is valid CSV in UTF-8.

| File | Columns | Rows |
|-|-|-|
| readings | `time`, `indoor_c`, `indoor_rh`, `outdoor_c`, `outdoor_rh` | One for each hour, or any number with `--average`, such as `2026-01-31 14:00,20.5,45,-2,80`. A time may have seconds and an offset. |
| `--outdoor` | `time`, `outdoor_c`, `outdoor_rh` | In any order, and at any spacing. This file is optional. |
| `--saturation` | `temp_c`, `g_per_kg` | The most water that a kilogram of dry air holds. The example is for sea level. |
| `--comfort` | `temp_c`, and `rh` or `g_per_kg` | The polygon's corners, in order. It may be concave. |

A humidity that rounds to 0.00% is impossible, indoors or outdoors, in either log. Its row is left
off, as `indoor_rh "0" looks like a sensor dropout`. Readings of 0.01% or 0 °C are valid, and so is a
zone's corner at 0%.

## Remedies
An hour gets the first of these that ends in the comfort zone:
1. Nothing, since it's comfortable.
2. Letting in outdoor air. Mixes lie on the straight line from the indoor air to the outdoor air.
   With `--damper-step`, only those at the damper's settings count.
3. One of heating, cooling, drying and humidifying.
4. Heating or cooling, together with drying or humidifying.

The coldest wall is taken to be at `outdoor + factor × (indoor − outdoor)`, or at the room's own
temperature if that's colder, row by row. So saturated air is at risk in any weather. `--wall-factor`
is 0.7 by default. Use about 0.5 for an uninsulated corner, or 0.9 for a well insulated wall.

The exit code is 0 even if some rows were left off, 1 if no hour was valid, 2 for an option or an
input that can't be used, and 3 if the output couldn't be written. With 2, only the message is
printed, and nothing is saved.

## Limits
- Condensation is judged on the air as it was logged. Humidifying, or airing a cool cellar in summer,
  can wet a wall with no warning.
- A coarse table overstates what air can hold, and can miss a warning. Give it a row for each degree.
- A log that's cut off inside its last number can't be told from a whole one.

## What's proved
The proofs start from the readings, the table and the zone as the program has read them, and end at
each hour's verdict and the counts. Reading the files' values, and writing the report and the chart,
are only tested. The proofs are about runs that finish, and don't rule out a crash.

**The log**
- Each line below the header that isn't blank is either used in exactly one hour or left off under
  its own line number, and never both. A line with a digit or an ASCII letter is never taken for
  blank.
- No two valid hours overlap. With `--average`, no two used rows are at the same second.
- A row that can be read, and has been given weather, is only left off as a repeat. Without
  `--average`, that means its hour overlaps a used row's. With it, the row is at the same second as a
  used row, or their hours overlap only in part.
- An hour's temperatures and humidities are the means of just its own used rows, to the nearest 0.01,
  with halves away from zero. Without `--average`, it has one row.
- No used row has a humidity of 0% or less or over 100%, or a temperature outside the table, indoors
  or outdoors. For an hour's means, that's checked on every call.
- Air's capacity is on the straight line between the table's rows, and a reading's water content is
  what its humidity amounts to, both within 0.001 g/kg.

**The outdoor file**
- Each line below the header that isn't blank is either valid or listed, and never both. No two valid
  rows share a second, and a row that can be read is only listed if a valid one has its second.
- Each room row that's used has the weather of the nearest valid outdoor row, or the earlier in a tie,
  and that's at most 3,600 seconds away. That a row with weather so near is never left off for lack
  of any is only partly proved, and is tested.
- A used room row's time has an offset exactly when every valid outdoor row's does. Files with good
  headers are refused exactly when their rows with valid cells have both kinds of time. Which two rows
  the message names is only tested.

**The zone**
- Every hour is judged by the zone and the table that were read.
- The zone's edges form a closed ring through the given corners, in order. No air in it is colder,
  warmer, drier or wetter than all of the corners.
- An outline is refused for its shape exactly when it has under three corners or touches itself.

**Remedies**
- Each valid hour is counted under comfort or exactly one remedy, and the counts add up.
- An hour is called comfortable exactly when it's in the zone. For any other, some amount of its
  remedy reaches the zone. The amount that's given is only tested, except for a damper's setting.
- An uncomfortable hour gets airing exactly when a mix of its indoor and outdoor air is in the zone.
  With `--damper-step`, that has to be a mix at one of the damper's settings.
- With `--damper-step`, an aired hour's amount is the lowest setting whose mix is in the zone.
- A pair of changes is only suggested if no single change, however large, would reach the zone.
- If both the room and the outdoors are wetter than the whole zone, the remedy includes drying.

**Walls**
- Each row's wall follows the rule above, to the nearest 0.01 °C, from that row's own readings and
  `--wall-factor`. It's never warmer than the room, or colder than both the room and the outdoors.
- An hour is always at risk if one of its used rows is at 100% indoors.
- A row is at risk exactly when its wall is at or below the dew point that the table gives its air.
- Within the table's temperatures, a warning is never taken away by colder weather, by more water in
  the air, or by a colder room with the same water content (not the same relative humidity).
- An hour is at risk exactly when one of its used rows is, whatever the means are. A row that's left
  off gives no warning.

## What's checked on every run
The command asks the system whether the chart's file is one of the inputs, including any outdoor
file. It's proved that no file is saved unless every answer was no. Another program could still swap
the files in between.

## What's only tested
- Splitting a line into cells, and reading each number and time from its own column. That decides
  which rows can be read, which have an offset, and which share an hour or a second.
- That the first of several repeats is the one kept, and that blank lines are skipped.
- Against a plain model of `--average` and `--outdoor`: the reason given for each row left off, the
  order of averaged hours, the count of rows used, and the wall and the counts in a warning.
- That the table's rows, the zone's corners and the weather are those in the files named for them,
  and that a zone is refused if it leaves the table or reaches above 100% humidity.
- The physical constant in the humidity conversion, against a printed chart.
- Which of several changes is smallest, and every amount but a damper's setting, against a
  brute-force model on a small grid. Doing just what an amount says ends in the zone, unless it says
  "almost".
- That an option given twice is refused, so that no file you named goes unchecked before the save.
- That a bad `--damper-step` is refused, that the list and the marks show each hour's setting, and
  that the chart names the damper, clear of its other text.
- That a title is refused if it's too long, and is otherwise shown whole, inside the page and clear
  of other text. Its lines are measured for Helvetica or Arial, so a much wider font, or a run of
  outsize symbols such as `⸻`, could still be cut.
- The percentages, and that the report shows what was counted and stays out of a printed chart.
- The picture. Tests read it back by its own axes and legend, with hours of all ten classes. The
  colors differ, each swatch matches its marks, and the marks, rings, curves and zone are where they
  belong. Markup in a bad cell or the title leaves the SVG well formed.
