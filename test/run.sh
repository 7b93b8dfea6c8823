#!/bin/sh
# Runs each command of the built program, $PROGRAM, on a shaft with a sealed chamber beside it.
set -eu

cat > shaft.well <<'SCENE'
stone sand #d9b382
block sand -10..10 -10..10 -20..0
carve -4..4 -4..4 -18..0
carve 5..8 -2..2 -10..-6
sun 200 60 80000
landing bottom -4..4 -4..4 -18
landing vault 5..8 -2..2 -10
SCENE

"$PROGRAM" solve shaft.well shaft.light > out
grep -q '^Divided 3,056 faces' out

"$PROGRAM" landings shaft.well shaft.light > out
grep -Eq '^bottom +-18 +[1-9][0-9,]+ lux' out
grep -Eq '^vault +-10 +0 lux$' out

# From inside the vault, every byte after the header is 0.
"$PROGRAM" view shaft.well shaft.light -o vault.ppm --from 7.5,0,-8 --width 40 --height 30
{ printf 'P6\n40 30\n255\n'; head -c 3600 /dev/zero; } | cmp - vault.ppm

"$PROGRAM" section shaft.well shaft.light -o shaft.svg --cut south
grep -q '>vault</text>' shaft.svg

# A drawing can't replace the lighting by another name for it.
cp shaft.light kept.light
ln -s shaft.light soft.ppm
ln shaft.light hard.ppm
for alias in soft.ppm hard.ppm; do
  code=0
  "$PROGRAM" view shaft.well shaft.light -o $alias --width 4 --height 3 2> err || code=$?
  test "$code" = 1
  grep -q 'would overwrite shaft.light' err
done
cmp shaft.light kept.light
