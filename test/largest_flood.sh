#!/bin/sh
# With nearly the most cells, water finds a vast cistern by one hole in its underside, and misses the
# vault beside it.
set -eu

cat > tank.well <<'SCENE'
stone white #ffffff
block white 0..627 0..627 0..627
carve 1..620 1..626 1..626
carve 619..620 625..626 0..1
carve 621..626 1..6 1..6
water 627
landing cistern 1..2 1..2 1
landing vault 621..626 1..6 1
SCENE

"$PROGRAM" solve tank.well tank.light --rays 64 --splits 0 > out
"$PROGRAM" landings tank.well tank.light > out
grep -Eq '^cistern +1 +under water$' out
grep -Eq '^vault +1 +0 lux$' out

# The fill light's own search finds the vault too.
"$PROGRAM" view tank.well tank.light -o vault.ppm --from 623,3,3 --width 4 --height 3 --fill 200000
{ printf 'P6\n4 3\n255\n'; head -c 36 /dev/zero; } | cmp - vault.ppm
