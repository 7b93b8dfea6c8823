#!/bin/sh
# Solves the example stepwell, whose terraces should each be dimmer than the one above.
set -eu

scene=$(dirname "$0")/../examples/baori.well
"$PROGRAM" solve "$scene" baori.light --rays 256 > out
"$PROGRAM" landings "$scene" baori.light > out
awk '$1 == "terrace" { print $4 }' out | tr -d , > terraces
test "$(wc -l < terraces)" -eq 6
sort -c -r -n terraces
grep -Eq '^vault +-28 +0 lux$' out
