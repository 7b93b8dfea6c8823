#!/bin/sh
# The limits apply to each hour alone, so the most faces can be solved through the longest day. This
# takes about eight minutes and 5 GB of disk. Run it in an empty folder, with PROGRAM set.
set -eu
trap 'rm -f largest.light' EXIT

cat > largest.well <<'SCENE'
stone white #ffffff
block white 0..1413 0..1413 0..1
day 66 06-21 200000
sky 200000
landing top 0..1413 0..1413 1
SCENE

"$PROGRAM" solve largest.well largest.light --rays 64 --splits 0 > out
test "$(grep -c '^Divided 3,998,790 faces' out)" -eq 21

# At noon the sun is 47 degrees high, and it and the sky each give 171,038 lux.
"$PROGRAM" landings largest.well largest.light > out
grep -q ' 296,127 lux' out
"$PROGRAM" day largest.well largest.light -o largest.svg > out
grep -q ' 296,127 .* 2-22$' out
"$PROGRAM" view largest.well largest.light -o largest.ppm --hour 2
"$PROGRAM" section largest.well largest.light -o largest.svg --hour 22 --exposure 15000
