#!/bin/sh
# Runs the built program, $PROGRAM, on ten years of hours. It starts in an empty folder.
set -eu

. "$(dirname "$0")/helpers"

ten_years_of_hours > log.csv

"$PROGRAM" log.csv --saturation table.csv --comfort zone.csv -o chart.svg > report

expect_equal "the report's total" 78939 "$(head -n 10 report | tr -d , | awk '{ n += $(NF - 1) } END { print n }')"
expect_equal "rows listed" 80 "$(grep -c 'indoor_rh "104"' report)"
expect_equal "indoor dropouts" 798 "$(grep -c 'indoor_rh "0" looks like a sensor dropout' report)"
expect_equal "outdoor dropouts" 823 "$(grep -c 'outdoor_rh "0" looks like a sensor dropout' report)"
expect_equal "hours drawn" 78939 "$(grep -c '<title>20' chart.svg)"

# With a damper, every hour is still drawn, and the shares given are just its four settings.
"$PROGRAM" log.csv --saturation table.csv --comfort zone.csv -o chart.svg --damper-step 30 --list > report
expect_equal "hours drawn with a damper" 78939 "$(grep -c '<title>20' chart.svg)"
printf 'outdoor air: %s%%\n' 100 30 60 90 > settings
for output in report chart.svg; do
  grep -o 'outdoor air: [^%]*%' $output | LC_ALL=C sort -u | cmp - settings
done
