#!/bin/sh
# Runs the built program, $PROGRAM, on a year that's logged every minute in both files.
set -eu

. "$(dirname "$0")/helpers"

# Each morning has one steamy minute, which its hour's means would hide. Minutes are the outer loop,
# so neither file is in order, and an hour's rows are far apart.
awk 'BEGIN {
  print "time,indoor_c,indoor_rh" > "room.csv"
  print "time,outdoor_c,outdoor_rh" > "weather.csv"
  split("31 28 31 30 31 30 31 31 30 31 30 31", days)
  for (minute = 0; minute < 60; minute++) for (m = 1; m <= 12; m++) for (d = 1; d <= days[m]; d++)
    for (h = 0; h < 24; h++) {
      time = sprintf("2026-%02d-%02d %02d:%02d", m, d, h, minute)
      print time ",21," (h == 7 && minute == 30 ? 95 : 35) > "room.csv"
      print time ":30," minute / 10 ",80" > "weather.csv"
    }
}'

timeout 60 "$PROGRAM" room.csv --saturation table.csv --comfort zone.csv -o chart.svg \
  --average --outdoor weather.csv --list > report

expect_lines() {
  found=$(grep -c "$2" "$3" || true)
  [ "$1" -eq "$found" ] || { echo "$3: expected $1 lines with '$2', but got $found"; exit 1; }
}

expect_lines 1 '^Valid hours  *8,760$' report
expect_lines 1 '^Condensation risk  *365$' report
expect_lines 1 '^Rows used  *525,600$' report
expect_lines 2 ' left off  *0$' report
expect_lines 8760 '<title>2026.*:00 (60 rows)' chart.svg

# Each room row is halfway between two outdoor rows. 07:30 takes the earlier, which is at 2.9 °C.
expect_lines 365 '07:00 (60 rows): 21 °C and 36% indoors, 2.95 °C .* 15.57 °C in 1 of 60 rows' report
