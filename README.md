# Daylight Down a Stepwell

`stepwell` bounces daylight between the steps, walls and galleries of a deep structure. It solves
the light once and saves it. From that it draws any number of views and cutaways, and reports the
brightness of each landing.

    stet build -o tmp/stepwell
    cd tmp
    well=../examples/baori.well

    ./stepwell solve $well baori.light       # about five seconds on four cores
    ./stepwell landings $well baori.light
    ./stepwell view $well baori.light -o pool.ppm --from -9,-10,-40 --to 6,10,-36 --angle 75
    ./stepwell view $well baori.light -o gallery.ppm --from -12,19,-25 --to 4,11,-28 --patches
    ./stepwell view $well baori.light -o cutaway.ppm --cut west
    ./stepwell section $well baori.light -o section.svg --cut west --at 2

`view` draws in perspective. `section` draws to scale, with a chart of the landings, and `--cut up`
makes it a plan. Each command has `--help`. `landings` says how the light got to each one:

    landing    height  brightness  of open ground    sun    sky  bounced
    ground          0  75,160 lux          100.0%  73.4%  26.6%     0.1%
    terrace 1      -7  15,619 lux           20.8%   0.0%  78.2%    21.8%
    ...
    terrace 6     -42  10,646 lux           14.2%   0.0%  44.8%    55.2%
    ...
    vault         -28       0 lux

## Describing a well

Space is made of cubic cells, so let one cell be one step. x runs east, y north and z up. The range
`0..3` is the three cells between 0 and 3. Later blocks replace earlier ones.

    stone sand #d9b382                 // a name and a color
    sun 200 55 80000                   // degrees from north, degrees high, and lux; none if left out
    sky 15000                          // lux on open ground; 10000 if left out
    water -10 #2f6b5e                  // fills the open cells below this height; the color is optional

    block sand -12..12 -12..12 -14..0  // ranges of x, y and z
    carve -6..6 -6..6 -12..0
    mirror x                           // the group, and its reflection in x = 0
      repeat 10 0 1 -1                 // 10 copies, each moved this far in x, y and z
        block sand 4..6 -6..-5 -3..-1
        landing step 4..6 -6..-5 -1    // a name, ranges of x and y, and the floor's height
      end
    end
    around 4                           // up to 4 copies, each a quarter turn clockwise about 0,0
      block sand 7..8 7..8 0..5
    end

Changing the blocks, their colors, the water, the sun or the sky makes a saved solution invalid.
Landings and comments can change freely.

## How it works

Each exposed face is a patch, which is quartered where a shadow's edge crosses it or its view of the
sky changes sharply (`--splits`). Each patch casts rays to find what it sees (`--rays`). Red, green
and blue light are then passed along those rays, in whole units. The rays are a sample, so raise
`--rays` if a room that is lit through a small opening looks blotchy.

## What's proved, and what's only tested

These are proved, for runs that don't crash:
- Every patch in a sealed chamber is solved to exactly no light. That pictures then show it as pure
  black is only tested.
- As light is passed, no patch gives out more than it receives. The passes end with at most a
  billionth of the light left, and the rest is absorbed or has escaped.
- A split patch's quarters cover it exactly, and a face's patches add up to its area.
- Only `solve` solves or saves lighting, and a drawing is saved only after a check that its file
  isn't the lighting that it shows.
- The reader of saved solutions refuses one whose blocks, colors, water, sun or sky differ from those
  it's given. That each command gives it the current scene's, and that it accepts a solution that is
  up to date, is only tested.

The rest is only tested: reading scenes, laying blocks, where patches are split, the landings'
figures and the drawings. The amounts of light are tested against the textbook solution for a pit,
and against a separate count of photons. Damage to a saved file is checked for each time it's read.
