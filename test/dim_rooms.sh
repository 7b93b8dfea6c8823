#!/bin/sh
# Dim rooms off a deep shaft must not get darker as the light is shared among more rays. A separate
# count of light paths gives room 2 about 12 lux, and room 3 about 2.
set -eu

cat > rooms.well <<'SCENE'
stone s #e4d6bc
sun 180 60 80000
sky 20000
block s -4..4 -4..14 -41..0
carve -2..2 -2..2 -40..0
landing floor -2..2 -2..2 -40
repeat 4 0 0 -10
carve -1..1 2..4 -10..-7
carve -3..3 4..12 -10..-6
landing room -3..3 4..12 -10
end
SCENE

for rays in 1024 16384 65536; do
  "$PROGRAM" solve rooms.well rooms.light --rays $rays > out
  "$PROGRAM" landings rooms.well rooms.light > out
  grep -Eq '^room 2 +-20 +1[23] lux' out
  grep -Eq '^room 3 +-30 +2 lux' out
done
