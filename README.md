# Daylight Down a Stepwell

`stepwell` bounces daylight between the steps, walls and galleries of a deep structure. It solves
the light once and saves it. From that it draws any number of views and cutaways, and reports the
brightness of each landing.

    stet build -o tmp/stepwell
    cd tmp
    well=../examples/baori.well

    ./stepwell solve $well baori.light       # about ten seconds on four cores
    ./stepwell landings $well baori.light
    ./stepwell view $well baori.light -o pool.ppm --from -9,-10,-40 --to 6,10,-36 --angle 75
    ./stepwell view $well baori.light -o gallery.ppm --from -12,19,-25 --to 4,11,-28 --patches
    ./stepwell view $well baori.light -o cutaway.ppm --cut west
    ./stepwell section $well baori.light -o section.svg --cut west --at 2

`view` draws in perspective, and its camera may stand right on a wall or in a corner. `section` draws
to scale, with a chart of the landings, and `--cut up` makes it a plan. Each command has `--help`.
`landings` says how the light got to each one:

    landing    height  brightness  of open ground    sun    sky  bounced
    ground          0  75,160 lux          100.0%  73.4%  26.6%     0.1%
    terrace 1      -7  15,636 lux           20.8%   0.0%  78.1%    21.9%
    ...
    terrace 6     -42  10,617 lux           14.1%   0.0%  44.8%    55.2%
    ...
    vault         -28       0 lux

## Describing a well

Space is made of cubic cells, so let one cell be one step. x runs east, y north and z up. The range
`0..3` is the three cells between 0 and 3. Later blocks replace earlier ones.

    stone sand #d9b382                 // a name and a color
    sun 200 55 80000                   // degrees from north, degrees high, and lux; none if left out
    sky 15000                          // lux on open ground; 10000 if left out
    water -10 #2f6b5e                  // a level, and a color that may be left out

    block sand -12..12 -12..12 -14..0  // ranges of x, y and z
    carve -6..6 -6..6 -12..0
    mirror x                           // the group, and its reflection in x = 0
      repeat 10 0 1 -1                 // 10 copies, each moved this far in x, y and z
        block sand 4..6 -6..-5 -3..-1
        landing step 4..6 -6..-5 -1    // a name, ranges of x and y, and the floor's height
      end
    end
    around 4                           // up to 4 copies, each a quarter turn clockwise about 0,0
      block sand 7..8 7..8 0..5
    end

Water fills the open cells below its level, except in a chamber that stone alone seals.

Changing the blocks, their colors, the water, the sun or the sky makes a saved solution invalid.
Landings and comments can change freely.

## How it works

Each exposed face is a patch, which is quartered where a shadow's edge crosses it or its view of the
sky changes sharply (`--splits`). Each patch casts rays to find what it sees (`--rays`). Red, green
and blue light are then passed along those rays, in whole units. The rays are a sample, so raise
`--rays` if a room that is lit through a small opening looks blotchy.

## What's proved, and what's only tested

The proofs cover runs that don't crash. They start from the grid of cells, so reading a scene and
laying its blocks in that grid, with air around them, are only tested.

**Water.** These are proved, wherever the water level is:
- A chamber that stone alone seals has no water in it, and counts as sealed in all that follows.
- Below the level, water fills each cell of the structure's box that can be reached from the air
  around it without passing through stone.

**Solving.** These are proved of the solution that `solve` saves:
- Every patch in a sealed chamber has exactly no light.
- The patches cover each exposed face once, with no gap or overlap, and add up to exactly its area.
  The same is true of a patch and its quarters.
- No patch gives out more light than it receives, or more than its stone reflects.
- Each patch does give out what its stone reflects, apart from the light that reached it in the last
  pass, and up to 200 units that are lost to rounding. That is 0.02 lux on the smallest patch, and
  under 0.0001 lux on a whole face, whatever `--rays` is.
- What the patches give is exactly what arrives at patches or escapes. The passes end with at most a
  billionth of the light left, and the rest is absorbed or has escaped.

How much daylight falls on a patch, what a color reflects, how much of what a patch gives escapes,
which patches get the rest, and where patches are split are only tested. The amounts are compared
with trigonometry, the textbook solution for a pit, a separate count of photons, and a plain exchange
in floats.

**Saving and loading.** These are proved:
- Only `solve` solves or saves lighting. What it saves as LIGHT is the solution of the scene that it
  read from SCENE.
- A drawing is saved only after a check that its file isn't the command's LIGHT.
- The other commands draw and measure only light that they've read from LIGHT, and that was saved
  with the same blocks, colors, water, sun and sky as they've just read from SCENE.
- If a file that `solve` saved is accepted, it gives the very patches and light that were solved.

That a solution which is up to date is accepted, that one from another version is refused, and that
nothing is saved over SCENE are only tested. Damage to the file is checked for each time it's read,
by a checksum. Light that was altered and given a new checksum would be believed.

**What you see of a sealed chamber.** These are proved, for a file that `solve` saved:
- If all the air on a landing is sealed, any brightness that's measured for it is exactly 0.
- In a view or a cutaway, a pixel whose rays all end on a sealed chamber's surfaces is pure black, at
  any exposure. Neither blending nor a reflection in the water brings light in.
- In a section, a dot that shows such a surface is given the color black.

Where a camera may stand, which surface its ray meets, whether a landing counts as under water,
writing the dots as SVG, wording a figure as "0 lux" and writing the output are only tested. So are
the figures and the drawings of all that isn't sealed.
