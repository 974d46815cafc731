#!/bin/sh
# Has the built program, $PROGRAM, save its chart through real links and to standard output.
set -eu

. "$(dirname "$0")/helpers"

ten_years_of_hours > log.csv

# A link is another name for an input, and mustn't be a way to overwrite it.
cp zone.csv zone.before
ln -s zone.csv soft.svg
ln zone.csv hard.svg
for link in soft.svg hard.svg; do
  code=0
  "$PROGRAM" log.csv --saturation table.csv --comfort zone.csv -o $link 2> refusal || code=$?
  expect_equal "the exit code for $link" 2 $code
  grep -q 'zone.csv: the chart would overwrite this input' refusal
  cmp zone.csv zone.before
done

# However -o names standard output, and whether that's a pipe or a file, the chart and the report
# come out whole and apart.
head -n 1100 log.csv > short.csv
draw() { "$PROGRAM" short.csv --saturation table.csv --comfort zone.csv --list -o "$1"; }
draw saved.svg > saved.report
ln -s /dev/stdout stdout.svg
for name in /dev/stdout /dev/fd/1 stdout.svg; do
  draw $name 2> report | cat > printed.svg
  cmp printed.svg saved.svg
  cmp report saved.report
done

for name in /dev/stdout /dev/fd/1 stdout.svg printed.svg; do
  draw $name 2> report > printed.svg
  cmp printed.svg saved.svg
  cmp report saved.report
done
