#!/bin/sh
# A landing on every cell of a yard, like a grid of light meters, should take seconds to measure.
set -eu

cat > yard.well <<'SCENE'
stone sand #cfae84
block sand 0..500 0..500 -1..0
repeat 500 1 0 0
  repeat 500 0 1 0
    landing meter 0..1 0..1 0
  end
end
SCENE

"$PROGRAM" solve yard.well yard.light --rays 64 --splits 0 > out
timeout 60 "$PROGRAM" landings yard.well yard.light > out
test "$(grep -c ' 10,000 lux' out)" -eq 250000

timeout 60 "$PROGRAM" section yard.well yard.light -o yard.svg --cut up --at 1
test "$(grep -o '>10,000 lux<' yard.svg | wc -l)" -eq 250000

# Nor should a landing cost more for reaching far beyond the stone.
head -n 2 yard.well > wide.well
echo 'landing all -1000000..1000000 -1000000..1000000 0' >> wide.well
timeout 60 "$PROGRAM" landings wide.well yard.light > out
grep -q ' 10,000 lux' out
timeout 60 "$PROGRAM" section wide.well yard.light -o wide.svg --cut up --at 1

# The same meters through a day of three hours.
echo 'day 65 12-21 80000' >> yard.well
"$PROGRAM" solve yard.well yard.light --rays 64 --splits 0 > out
timeout 60 "$PROGRAM" day yard.well yard.light -o yard.svg > out
test "$(grep -c ' 11-13$' out)" -eq 250000
