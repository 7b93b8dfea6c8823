#!/bin/sh
# The most faces under the most light must not overflow the solver's whole numbers.
set -eu

slab() {
  printf 'stone white #ffffff\nblock white 0..%s 0..%s 0..1\n' "$1" "$1"
  printf 'sun 0 90 200000\nsky 200000\nlanding top 0..%s 0..%s 1\n' "$1" "$1"
}

slab 1413 > largest.well
"$PROGRAM" solve largest.well largest.light --rays 64 --splits 0 > out
grep -q '^Divided 3,998,790 faces' out
"$PROGRAM" landings largest.well largest.light > out
grep -q ' 400,000 lux' out
"$PROGRAM" view largest.well largest.light -o largest.ppm --fill 200000

slab 1414 > larger.well
code=0
"$PROGRAM" solve larger.well larger.light 2> err || code=$?
test "$code" = 1
grep -q 'more than 4,000,000 exposed faces' err
