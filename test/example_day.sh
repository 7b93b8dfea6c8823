#!/bin/sh
# At latitude 27, the sun reaches the example's pool from 9 to 15 in June, and never in December.
set -eu

follow_the_sun() {
  sed "s/^sun .*/day 27 $1 80000/" "$(dirname "$0")/../examples/baori.well" > day.well
  "$PROGRAM" solve day.well day.light --rays 64 --splits 0 > solved
  "$PROGRAM" day day.well day.light -o day.svg > table
  grep -Eq '^vault( +0)+ +never$' table
}

follow_the_sun 06-21
grep -qx 'Hour 9: sun 85 49 69499, sky 17375' solved
grep -q '^pool .* 9-15$' table

follow_the_sun 12-21
grep -q '^pool .* never$' table

# Each of these hours is too large for one read of a pipe.
mkfifo pipe
timeout 60 sh -c 'cat day.light > pipe' &
"$PROGRAM" day day.well pipe | cmp - table
wait
