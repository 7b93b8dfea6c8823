# Daylight Down a Stepwell

`stepwell` bounces daylight between the steps, walls and galleries of a deep structure. It solves
the light once and saves it. From that it draws any number of views and cutaways, and reports the
brightness of each landing.

    stet build -o tmp/stepwell
    cd tmp
    well=../examples/baori.well

    ./stepwell solve $well baori.light       # about 13 seconds on four cores
    ./stepwell landings $well baori.light
    ./stepwell view $well baori.light -o pool.ppm --from -9,-10,-40 --to 6,10,-36 --angle 75
    ./stepwell view $well baori.light -o gallery.ppm --from -12,19,-25 --to 4,11,-28 --patches
    ./stepwell view $well baori.light -o cutaway.ppm --cut west
    ./stepwell section $well baori.light -o section.svg --cut west --at 2

`view` draws in perspective, and its camera may stand right on a wall or in a corner. `section` draws
to scale, with a chart of the landings, and `--cut up` makes it a plan. Each command has `--help`.
`landings` says how the light got to each one:

    landing    height  brightness  of open ground    sun    sky  bounced
    ground          0  75,160 lux          100.0%  73.4%  26.6%     0.1%
    terrace 1      -7  15,621 lux           20.8%   0.0%  78.2%    21.8%
    ...
    terrace 6     -42  10,564 lux           14.1%   0.0%  44.9%    55.1%
    ...
    pool          -43  42,180 lux           56.1%  70.5%  13.2%    16.3%
    vault         -28       0 lux

A section marks each landing that it shows with a letter. A mark that would cover an earlier one moves
to the nearest free place, and a red line joins it to its floor. They move in the scene's order, and
once there's no free place left, the rest go unmarked. Every landing is still in the chart.

`solve` replaces only an empty file or a saved solution, of any scene or age, and `-o` only an empty
file, a PPM or an SVG. Any other file is refused before the work starts, and is left as it was.

## Describing a well

Space is made of cubic cells, so let one cell be one step. x runs east, y north and z up. The range
`0..3` is the three cells between 0 and 3. Later blocks replace earlier ones.

    stone sand #d9b382                 // a name and a color
    sun 200 55 80000                   // degrees from north, degrees high, and lux; none if left out
    sky 15000                          // lux on open ground; 10000 if left out
    water -10 #2f6b5e                  // a level, and a color that may be left out

    block sand -12..12 -12..12 -14..0  // ranges of x, y and z
    carve -6..6 -6..6 -12..0
    mirror x                           // the group, and its reflection in x = 0
      repeat 10 0 1 -1                 // 10 copies, each moved this far in x, y and z
        block sand 4..6 -6..-5 -3..-1
        landing step 4..6 -6..-5 -1    // a name, ranges of x and y, and the floor's height
      end
    end
    around 4                           // up to 4 copies, each a quarter turn clockwise about 0,0
      block sand 7..8 7..8 0..5
    end

Water fills the open cells below its level, except in a chamber that stone alone seals. A landing
exactly at that level counts the water's open surface as floor, along with its bare stone.

Changing the blocks, their colors, the water, the sun, the day or the sky makes a saved solution
invalid. Landings and comments can change freely.

## Following the sun through a day

When does the sun reach the water? Put a `day` line in place of `sun`:

    day 27 06-21 80000                 // degrees north (-66 to 66), MM-DD, and the overhead sun's lux

`solve` then saves each whole hour of solar time when the sun's elevation rounds to 1° or more. It
dims the sun and the sky by √sin(elevation), and prints them as a scene would have them, as in
`Hour 9: sun 85 49 69499, sky 17375`. Each hour takes as much time and disk as a scene with one sun.

The example has a landing on its pool, `landing pool -10..10 -10..10 -43`. Here it is at latitude 27:

    sed 's/^sun .*/day 27 06-21 80000/' $well > june.well
    ./stepwell solve june.well june.light    # about 2½ minutes
    ./stepwell day june.well june.light -o june.svg

    landing         6       7       8       9      10      11      12  ...      18  lux-hours  sunlit
    ground     14,111  32,025  51,366  69,806  86,143  96,143  99,665  ...  14,111    798,854    6-18
    ...
    gallery 1     676   1,128   1,491   1,708   1,823   1,944   1,985  ...     678     19,531   never
    ...
    pool        3,019   5,104   7,628  26,343  74,969  86,844  89,836  ...   3,021    497,676    9-15
    vault           0       0       0       0       0       0       0  ...       0          0   never

The figures are in lux, and `sunlit` has the hours when any direct sun falls on the landing. `-o`
also saves them as a chart for a slide. The sun reaches the pool from 9 to 15 on 06-21. On 12-21 it
never does, but it's low enough to shine into five of the galleries:

    sed 's/^sun .*/day 27 12-21 80000/' $well > december.well
    ./stepwell solve december.well december.light
    ./stepwell day december.well december.light

    landing        7       8       9      10      11      12  ...     17  lux-hours  sunlit
    ...
    gallery 1    283   3,996   7,537  10,489  12,503  13,612  ...    282     83,223    8-16
    ...
    pool       1,304   3,611   5,290   6,948   7,845   7,961  ...  1,304     57,951   never
    vault          0       0       0       0       0       0  ...      0          0   never

`landings`, `view` and `section` show noon, or the hour that you choose. To compare two hours, give
both the same exposure:

    ./stepwell section june.well june.light -o 8.svg --cut south --hour 8 --exposure 30000
    ./stepwell section june.well june.light -o 10.svg --cut south --hour 10 --exposure 30000

## Lifting the shadows for a projector

At 10 o'clock in June the galleries get under 2,000 lux, and the terraces about 80,000. No one
exposure suits both, so `view` and `section` take a photographer's fill light, of up to 200,000 lux:

    ./stepwell section june.well june.light -o fill.svg --cut west --at 2 --hour 10 --exposure 30000 --fill 6000

Stone and water, and their reflections, are drawn as if that much more white light fell on them,
whichever way they face. At this exposure it lifts a gallery's floor from about #443225 to #76695a,
while a terrace only goes from #e8d3ac to #ead7b1. The section says `fill light 6,000 lux` at its foot.

The fill changes only the picture, so the chart still gives gallery 1 its 1,823 lux. The sky, the
background and all that's cut keep their colors. **The vault stays black,** since no fill reaches a
sealed chamber. Without `--exposure`, a picture is exposed for its daylight alone, however little of
it is in view, or for the fill if it shows no daylit surface.

## How it works

Each exposed face is a patch, which is quartered where a shadow's edge crosses it or its view of the
sky changes sharply (`--splits`). Its sunlight is what's left once the shadow of each stone has been
cut out of it, so even a thin beam has its exact size. Each patch casts rays to find what it sees
(`--rays`). Red, green and blue light are then passed along those rays, in whole units. The rays are
a sample, so raise `--rays` if a room that is lit through a small opening looks blotchy.

A floor with a little sky straight above it gets a closer search of that sky. So at the default
`--rays`, the floor of an open, straight shaft gets its skylight to within 10%, even if the shaft is
100 times as deep as it's wide.

**Skylight through any other opening,** such as a window, a door or a shaft that isn't straight
overhead, is found by the rays alone. It's good to about 10% if 400 of a landing's rays reach the sky,
which is when its cells × the share of the sky that they see × `--rays` is 400 or more. At the default,
40 cells need to see 1% of the sky. With 20 such rays it can be a third out, and with one or two it
can be missed altogether. The same limit applies to the walls of a shaft.

## Known limits

- A section prints a very long name over its landing's figure.
- Water still mirrors what a cutaway has taken away.
- A cut exactly at a floor's height draws that floor as cut stone from above. From below, it marks
  the floor's landings on blank paper.
- `mirror z` puts a landing's copy just under the mirrored ceiling, where it has no floor.
- A scene's lines have to end in LF or CR LF. A lone CR doesn't end a comment.
- A view of the sky alone is white unless you give it an `--exposure`.
- If a day's `solve` is ended by SIGTERM, it leaves a hidden file beside LIGHT, whose name ends in
  `.saving~`. You can delete it.

## What's proved, and what's only tested

The proofs cover runs that don't crash. They start from the grid of cells, so reading a scene and
laying its blocks in that grid, with air around them, are only tested. Air is *sealed* if stone or
water cuts it off from the outside.

**Water.** These are proved, wherever the water level is:
- A chamber that stone alone seals has no water in it, and counts as sealed in all that follows.
- Below the level, water fills each cell of the structure's box that can be reached from the air
  around it without passing through stone.

That water goes no higher than its level, and stays inside that box, is only tested.

**Solving.** These are proved of the solution that `solve` saves, and of each hour's in a day:
- Every patch in a sealed chamber has exactly no light.
- The patches cover each exposed face once, with no gap or overlap, and add up to exactly its area.
  The same is true of a patch and its quarters.
- No patch gives out more light than it receives, or more than its stone reflects.
- Each patch does give out what its stone reflects, apart from the light that reached it in the last
  pass. Rounding costs it at most 0.02 lux, whatever `--rays` is.
- What the patches give is exactly what arrives at patches or escapes. The passes end with at most a
  billionth of the light left, and the rest is absorbed or has escaped.

That a brightness is right isn't proved. How much daylight falls on a patch, what a color reflects,
where the reflected light goes, and where patches are split are only tested. The tests compare them
with trigonometry, the textbook's solutions for a pit and a shaft, and two separate simulations.
Skylight and bounced light are sampled, so what comes through a small opening can be missed. **"0 lux"
doesn't prove that a landing is sealed.**

**Saving and loading.** These are proved:
- Only `solve` solves or saves lighting. What it saves as LIGHT is the solution of the scene that it
  read from SCENE, with the options that it was given.
- Each hour of a day is solved as any scene is, with the same blocks, water and options.
- A drawing or a chart is saved only after a check that its file isn't the command's LIGHT.
- Nothing is saved until its file has passed the check of what may be replaced.
- The other commands draw and measure only light that they've read from LIGHT, and that was saved
  with the same blocks, colors, water, sun and sky as they've just read from SCENE.
- For a day, that light is one of its hours, saved with the same latitude, date and lux too.
- If a file or an hour that `solve` saved is accepted, it gives the very patches and light that were
  solved.

These are only tested:
- You see the hour that you asked for, whether by `--hour` or in a column of the day's table or chart.
- The sun's place and the daylight's strength at each hour are right, and are printed correctly. The
  sun's place is compared with the textbook's formulas at every latitude and date.
- A day's hours are joined in one file, and found there again.
- A solution that's up to date is accepted, and one from another version is refused.
- That check tells a file's kind rightly, so nothing is saved over a scene, and no picture over a
  solution.

A checksum checks for damage, in any of the file's hours, each time it's read. Light that was altered
and given a new checksum would be believed.

**What you see of a sealed chamber.** These are proved, for a file that `solve` saved:
- If all the air on a landing is sealed, any brightness that's measured for it is exactly 0.
- In a view or a cutaway, a pixel whose rays all end on a sealed chamber's surfaces is pure black, at
  any exposure and with any fill. Neither blending nor a reflection in the water brings light in.
- In a section, a dot that shows such a surface is given the color black, with any fill.
- In a day's chart, the shade for 0 lux is black, and no other shade is.

Where a camera may stand, which surface its ray meets, and whether a landing counts as under water are
only tested. So is turning the results into tables, charts and files, and so are the figures and the
drawings of all that isn't sealed.

**The fill light.** It's proved to stay out of sealed chambers, and never to change the saved light.
These are only tested:
- It changes no figure or bar in a section's chart.
- It reaches every surface that isn't sealed, is as bright as you asked, and darkens nothing.
- A picture without `--fill` has none, and is the same as with `--fill 0`.

**A section's marks.** It's proved that no two of the places chosen for them overlap, and that a mark
stays on its floor unless an earlier landing's would overlap it there. Finding those floors, finding
room for the marks that move, and drawing them and their lines are only tested.
