#!/bin/sh
# A landing on every cell of a yard, like a grid of light meters, should take seconds to measure.
set -eu

cat > yard.well <<'SCENE'
stone sand #cfae84
block sand 0..500 0..500 -1..0
repeat 500 1 0 0
  repeat 500 0 1 0
    landing meter 0..1 0..1 0
  end
end
SCENE

"$PROGRAM" solve yard.well yard.light --rays 64 --splits 0 > out
timeout 60 "$PROGRAM" landings yard.well yard.light > out
test "$(grep -c ' 10,000 lux' out)" -eq 250000
