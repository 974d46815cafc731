#!/bin/sh
# Runs the built program, $PROGRAM, on ten years of hours. It starts in an empty folder.
set -eu

printf 'temp_c,g_per_kg\n-20,0.64\n0,3.79\n10,7.66\n20,14.76\n30,27.33\n40,49.14\n' > table.csv
printf 'temp_c,rh\n20,30\n26,30\n26,60\n20,60\n' > zone.csv

# 80,640 rows, of which every thousandth has a humidity over 100%. Of the rest, 798 have a dropout
# indoors, and 823 more have one outdoors.
awk 'BEGIN {
  print "time,indoor_c,indoor_rh,outdoor_c,outdoor_rh"
  for (y = 2017; y <= 2026; y++) for (m = 1; m <= 12; m++) for (d = 1; d <= 28; d++)
    for (h = 0; h < 24; h++) {
      n++
      printf "%d-%02d-%02d %02d:00,%d,%d,%d,%d\n", y, m, d, h,
        12 + n % 23, (n % 1000 ? n % 101 : 104), n % 53 - 15, n % 97
    }
}' > log.csv

"$PROGRAM" log.csv --saturation table.csv --comfort zone.csv -o chart.svg > report

expect_equal() {
  [ "$2" -eq "$3" ] || { echo "$1: expected $2, but got $3"; exit 1; }
}

expect_equal "the report's total" 78939 "$(head -n 10 report | tr -d , | awk '{ n += $(NF - 1) } END { print n }')"
expect_equal "rows listed" 80 "$(grep -c 'indoor_rh "104"' report)"
expect_equal "indoor dropouts" 798 "$(grep -c 'indoor_rh "0" looks like a sensor dropout' report)"
expect_equal "outdoor dropouts" 823 "$(grep -c 'outdoor_rh "0" looks like a sensor dropout' report)"
expect_equal "hours drawn" 78939 "$(grep -c '<title>20' chart.svg)"

# With a damper, every hour is still drawn, and the shares given are just its four settings.
"$PROGRAM" log.csv --saturation table.csv --comfort zone.csv -o chart.svg --damper-step 30 --list > report
expect_equal "hours drawn with a damper" 78939 "$(grep -c '<title>20' chart.svg)"
printf 'outdoor air: %s%%\n' 100 30 60 90 > settings
for output in report chart.svg; do
  grep -o 'outdoor air: [^%]*%' $output | LC_ALL=C sort -u | cmp - settings
done

# A link is another name for an input, and mustn't be a way to overwrite it.
cp zone.csv zone.before
ln -s zone.csv soft.svg
ln zone.csv hard.svg
for link in soft.svg hard.svg; do
  code=0
  "$PROGRAM" log.csv --saturation table.csv --comfort zone.csv -o $link 2> refusal || code=$?
  expect_equal "the exit code for $link" 2 $code
  grep -q 'zone.csv: the chart would overwrite this input' refusal
  cmp zone.csv zone.before
done

# However -o names standard output, and whether that's a pipe or a file, the chart and the report
# come out whole and apart.
head -n 1100 log.csv > short.csv
draw() { "$PROGRAM" short.csv --saturation table.csv --comfort zone.csv --list -o "$1"; }
draw saved.svg > saved.report
ln -s /dev/stdout stdout.svg
for name in /dev/stdout /dev/fd/1 stdout.svg; do
  draw $name 2> report | cat > printed.svg
  cmp printed.svg saved.svg
  cmp report saved.report
done

for name in /dev/stdout /dev/fd/1 stdout.svg printed.svg; do
  draw $name 2> report > printed.svg
  cmp printed.svg saved.svg
  cmp report saved.report
done
