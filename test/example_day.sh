#!/bin/sh
# At latitude 27, the sun reaches the example's pool from 9 to 15 in June, and never in December.
set -eu

follow_the_sun() {
  sed "s/^sun .*/day 27 $1 80000/" "$(dirname "$0")/../examples/baori.well" > day.well
  "$PROGRAM" solve day.well day.light --rays 64 --splits 0 > solved
  "$PROGRAM" day day.well day.light -o day.svg > table
  grep -Eq '^vault( +0)+ +never$' table
}

follow_the_sun 06-21
grep -qx 'Hour 9: sun 85 49 69499, sky 17375' solved
grep -q '^pool .* 9-15$' table

# With README's fill, the vault is all that is black, and the chart is the same.
for fill in 0 6000; do
  "$PROGRAM" section day.well day.light -o $fill.svg --cut west --at 2 --hour 10 --exposure 30000 --fill $fill
  sed -n '/>sun</,$p' $fill.svg > $fill.chart
done
grep -q '>fill light 6,000 lux<' 6000.svg
grep -Eq '^<path fill="#000000" d="(M[0-9]+ [0-9]+h100v1H[0-9]+){80}"/>$' 6000.svg
grep -q '>gallery 1<' 6000.chart
cmp 0.chart 6000.chart

follow_the_sun 12-21
grep -q '^pool .* never$' table

# Each of these hours is too large for one read of a pipe.
mkfifo pipe
timeout 60 sh -c 'cat day.light > pipe' &
"$PROGRAM" day day.well pipe | cmp - table
wait
