# Room Air Comfort Chart

`airchart` shows whether a room needs heating, cooling, drying, humidifying or just outdoor air. It
reads a log of the room's temperature and humidity, and draws each hour on a chart, colored by the
simplest thing that would make it comfortable. It also marks the hours when water would condense on
a cold wall. It's meant for people who install home controls.

## A first chart
Run these two commands in the project's folder. The log is made up: it has five days of each season,
and four bad rows.

    stet build -o tmp/airchart
    tmp/airchart examples/living-room.csv --saturation examples/saturation.csv \
      --comfort examples/comfort.csv --title "Living room" -o tmp/chart.svg

The second saves the chart as tmp/chart.svg, and prints how many hours need each remedy:

    Comfortable            154   32.4%
    Let in outdoor air      17    3.6%
    Heat                   135   28.4%
    Cool                    13    2.7%
    Dry                     70   14.7%
    Humidify                14    2.9%
    Heat and dry             5    1.0%
    Heat and humidify       21    4.4%
    Cool and dry            47    9.9%
    Cool and humidify        0    0.0%
    Valid hours            476

    Condensation risk        8
    Rows left off            4
      line 33: indoor_rh "104.2" isn't between 0 and 100%
      line 172: outdoor_c "-999" isn't between absolute zero and 1,000 °C
      line 277: indoor_c "85.0" is outside the table (-40.00 to 60.00 °C)
      line 403: outdoor_rh is missing

## The input files
Each is a comma-separated file in UTF-8, with a header. Columns may be in any order, and others are
ignored. Temperatures are in °C, and `rh` is relative humidity in percent.

- **The room's log** has a row for each hour, with the columns `time`, `indoor_c`, `indoor_rh`,
  `outdoor_c` and `outdoor_rh`, as in `2026-01-31 14:00,20.5,45,-2,80`. A time may have seconds, and
  an offset such as `+01:00` or `Z`.
- **The table** (`--saturation`) gives the most water that a kilogram of dry air can hold at each
  temperature, in the columns `temp_c` and `g_per_kg`. The example's is for sea level.
- **The comfort zone** (`--comfort`) is a polygon, which may be concave. Its file lists the corners
  in order, with `temp_c` and either `rh` or `g_per_kg`.

A row of the log is listed and left off if it's damaged, lacks a value or repeats an hour, or if it
has a temperature outside the table or a humidity that's impossible. That includes a humidity of 0%,
which is taken for a sensor's dropout. A flaw in the table or the zone stops the run.

## How to read the chart
Open the SVG in a browser. This is a psychrometric chart: air is warmer to the right, and holds more
water toward the top. Each curve joins air of the same relative humidity.

- The green polygon is the comfort zone.
- Each colored mark is an hour indoors. The legend gives the remedy for each color and shape, and
  counts its hours. In the example, the many red triangles left of the zone call for heating.
- The small gray dots are the outdoor air. If airing would fix an hour, a thin line joins its mark to
  its dot. Every mix of the two airs lies on that line.
- A black ring around a mark warns of condensation. Even a comfortable hour can have one.

Point at a mark to see its readings and how much of its remedy it needs. `--list` prints the same
for every hour:

    2026-01-12 01:00: 19.5 °C and 36.5% indoors, -3.8 °C and 95.5% outdoors. Heat: +0.50 °C.

An hour gets the first of these remedies that ends in the comfort zone:
1. It needs nothing, since it's comfortable.
2. Outdoor air is let in.
3. The air is heated, cooled, dried or humidified.
4. The air is heated or cooled, and also dried or humidified.

An hour gets a ring if the coldest wall is at or below the dew point of the room's air. That wall is
taken to be at `outdoor + factor × (indoor − outdoor)`, or at the room's own temperature if that's
colder. `--wall-factor` is 0.7 by default. Use about 0.5 for an uninsulated corner, or 0.9 for a well
insulated wall.

## Logs as sensors write them
`--average` and `--outdoor` work alone or together. This example is a made-up day with two showers,
logged every ten minutes, with weather for every half hour:

    tmp/airchart examples/bathroom.csv --average --outdoor examples/weather.csv \
      --saturation examples/saturation.csv --comfort examples/comfort.csv -o tmp/bathroom.svg

`--average` uses all of an hour's valid rows, where otherwise only the first counts. The mark and the
remedy come from their means. Condensation is judged row by row, so an hour gets a ring if any of its
rows is at risk.

`--outdoor FILE` takes the weather from a file with the columns `time`, `outdoor_c` and `outdoor_rh`,
whose rows may be in any order and at any spacing. The log's own outdoor columns are then optional
and ignored. Each room row takes the valid outdoor row nearest in time, and is left off if there's
none within an hour. The file's bad and repeated rows have their own list.

With `--outdoor`, either every time in the two files needs an offset, or none may have one. Otherwise
the run is refused. If you give no offsets, keep both files on the same clock.

## A damper with few settings
`--damper-step N` gives each share of outdoor air as the lowest of a damper's settings that reaches
the zone, and names the damper on the chart:

    tmp/airchart examples/living-room.csv --damper-step 25 --list \
      --saturation examples/saturation.csv --comfort examples/comfort.csv -o tmp/damper.svg

N is a whole number from 1 to 100. The settings are its multiples below 100%, and fully open, so a
step of 30 has 30%, 60%, 90% and 100%.

The option can change the counts. A step may take the air right through the zone, and if no setting
ends in it, the hour gets the simplest remedy without airing. In the example, six slightly dry January
hours need at most 6% of outdoor air. With 25% they'd be too cold, so they're told to humidify.

## Other options, and exit codes
`--title` may have up to 200 characters, and the page grows if it takes several lines. With
`-o /dev/stdout`, the chart is printed and the report goes to standard error. An option that's given
twice is refused, so to use two weather files, join them into one.

The exit code is 0 even if some rows were left off. It's 1 if no hour was valid, 2 for an option or
an input that can't be used, and 3 if the output couldn't be written. With 2, only the message is
printed, and nothing is saved. NOTES.md has the finer rules, such as those for rounding and ties.

## Limits
- Condensation is judged on the air as it was logged. Humidifying, or airing a cool cellar in summer,
  can wet a wall with no warning.
- A coarse table overstates what air can hold, and can miss a warning. Give it a row for each degree.
- A log that's cut off inside its last number can't be told from a whole one.
- A title is measured for Helvetica or Arial, so a much wider font, or a run of outsize symbols such
  as `⸻`, could be cut off.

## What's proved
The proofs start from the values that the program has read, and end at each hour's verdict and the
counts. They're about runs that finish, and don't rule out a crash.

- Each row of the log that isn't blank is either used in exactly one hour or left off, and no two
  hours overlap. No used row has an impossible humidity, or a temperature outside the table.
- An hour's temperatures and humidities are the means of just its own rows.
- With `--outdoor`, each used row has the nearest valid weather, which is at most an hour away. A
  time with an offset is never paired with one that has none.
- Each hour is counted under comfort or exactly one remedy, and the counts add up.
- An hour is called comfortable exactly when it's in the zone. For any other, some amount of its
  remedy reaches the zone, and two changes are only suggested if no single one would.
- An uncomfortable hour gets airing exactly when a mix of its indoor and outdoor air is in the zone.
  With a damper, that has to be a mix at one of its settings, and the lowest such setting is given.
- An hour is at risk exactly when, in one of its used rows, the wall is at or below the dew point
  that the table gives. So a used row at 100% indoors always puts its hour at risk.

Every run asks the system whether the chart's file is one of the inputs, and it's proved that nothing
is saved unless every answer was no. Another program could still swap the files in between.

## What's only tested
- Reading the options, and each file's cells, numbers and times, is only tested. So are the reason
  that's given for a row left off, which of several repeats is kept, and that a row with weather
  nearby isn't left off for lack of any.
- Which change is the smallest, and every amount but a damper's setting, are compared with a
  brute-force model on a small grid.
- The physical constant in the humidity conversion is compared with a printed chart.
- The report, with its percentages, and the picture are only tested. The tests read the picture back
  by its own axes and legend.

`stet prove` checks the proofs, and `stet prove --list-claims` lists them in full.
`stet test --scripts` runs the tests.
