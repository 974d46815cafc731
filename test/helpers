# What the scripts share. Reading this file also writes table.csv and zone.csv.

printf 'temp_c,g_per_kg\n-20,0.64\n0,3.79\n10,7.66\n20,14.76\n30,27.33\n40,49.14\n' > table.csv
printf 'temp_c,rh\n20,30\n26,30\n26,60\n20,60\n' > zone.csv

# 80,640 rows, of which every thousandth has a humidity over 100%. Of the rest, 798 have a dropout
# indoors, and 823 more have one outdoors.
ten_years_of_hours() {
  awk 'BEGIN {
    print "time,indoor_c,indoor_rh,outdoor_c,outdoor_rh"
    for (y = 2017; y <= 2026; y++) for (m = 1; m <= 12; m++) for (d = 1; d <= 28; d++)
      for (h = 0; h < 24; h++) {
        n++
        printf "%d-%02d-%02d %02d:00,%d,%d,%d,%d\n", y, m, d, h,
          12 + n % 23, (n % 1000 ? n % 101 : 104), n % 53 - 15, n % 97
      }
  }'
}

expect_equal() {
  [ "$2" -eq "$3" ] || { echo "$1: expected $2, but got $3"; exit 1; }
}
