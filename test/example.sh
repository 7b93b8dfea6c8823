#!/bin/sh
# Solves the example stepwell, whose terraces should each be dimmer than the one above.
set -eu

scene=$(dirname "$0")/../examples/baori.well
"$PROGRAM" solve "$scene" baori.light --rays 256 > out
"$PROGRAM" landings "$scene" baori.light > out
awk '$1 == "terrace" { print $4 }' out | tr -d , > terraces
test "$(wc -l < terraces)" -eq 6
sort -c -r -n terraces
grep -Eq '^vault +-28 +0 lux$' out

# No two of a section's marks are nearer than their width.
for side in south north; do
  "$PROGRAM" section "$scene" baori.light -o marks.svg --cut $side
  sed -n '/>sun</q; s/.*translate(\([-0-9]*\) \([-0-9]*\))"><circle.*/\1 \2/p' marks.svg > marks
  test "$(wc -l < marks)" -ge 2
  awk '{ for (i = 1; i < NR; i++) if (($1 - x[i]) ^ 2 + ($2 - y[i]) ^ 2 < 18 ^ 2) exit 1
         x[NR] = $1; y[NR] = $2 }' marks
done
