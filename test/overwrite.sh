#!/bin/sh
# What may be replaced, on a real disk: through links, in pipes and devices, and during a long solve.
set -eu

printf 'stone s #d9b382\nblock s 0..2 0..2 0..1\n' > a.well
cp a.well b.well
"$PROGRAM" solve a.well a.light > out
view() { "$PROGRAM" view a.well a.light --width 4 --height 3 -o "$1"; }

refused() {
  code=0
  "$@" 2> err || code=$?
  test "$code" = 1
  grep -q overwrite err
}

ln -s b.well link
refused "$PROGRAM" solve a.well link
refused view link
cmp a.well b.well

view a.ppm
mkfifo pipe
timeout 60 cat pipe > piped &
view pipe
wait
cmp a.ppm piped
view /dev/stdout | cmp - a.ppm
view /dev/null
"$PROGRAM" solve a.well /dev/null > out
{ echo log; view /dev/stdout; } > log
{ echo log; cat a.ppm; } | cmp - log

# A scene that is put there after the first of a day's 13 hours is spared too.
sed 's/^sun .*/day 27 06-21 80000/' "$(dirname "$0")/../examples/baori.well" > day.well
refused "$PROGRAM" solve day.well late --rays 256 > pipe &
{ read -r hour; cp a.well late; cat > out; } < pipe
wait $!
cmp a.well late
