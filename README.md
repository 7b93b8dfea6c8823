# Daylight Down a Stepwell

A stepwell is a deep well, of a kind built across India, that's lined with stairs and galleries so
that people can walk down to the water. `stepwell` is a command for teachers of architecture who want
to show how daylight reaches the bottom of one.

You describe the well in a text file, called a scene. The command bounces daylight between its steps,
walls and galleries, and saves that light. From the saved light it draws any number of views and
cutaways, and reports the brightness of each landing, which is any piece of floor that you've named.

## A first run

The project comes with a scene, examples/baori.well, that's modeled on Chand Baori. From the top of
the project, these commands build the program, solve that scene's light and measure its landings:

    stet build -o tmp/stepwell
    cd tmp
    well=../examples/baori.well

    ./stepwell solve $well baori.light       # about 15 seconds on four cores
    ./stepwell landings $well baori.light

The table says how bright each landing is, and how the light got there. The vault has no door.

    landing    height  brightness  of open ground    sun    sky  bounced
    ground          0  75,160 lux          100.0%  73.4%  26.6%     0.1%
    terrace 1      -7  15,621 lux           20.8%   0.0%  78.2%    21.8%
    terrace 2     -14  15,034 lux           20.0%   0.0%  72.4%    27.6%
    terrace 3     -21  14,337 lux           19.1%   0.0%  67.1%    32.9%
    terrace 4     -28  13,393 lux           17.8%   0.0%  57.9%    42.1%
    terrace 5     -35  12,426 lux           16.5%   0.0%  51.5%    48.5%
    terrace 6     -42  10,564 lux           14.1%   0.0%  44.9%    55.1%
    gallery 1      -7   7,470 lux            9.9%  58.0%  13.6%    28.3%
    gallery 2     -14   7,338 lux            9.8%  59.1%  11.6%    29.3%
    gallery 3     -21   7,176 lux            9.5%  60.4%   8.7%    30.9%
    gallery 4     -28   7,012 lux            9.3%  61.8%   5.9%    32.3%
    gallery 5     -35   6,871 lux            9.1%  63.1%   3.8%    33.1%
    gallery 6     -42   6,734 lux            9.0%  63.9%   2.3%    33.8%
    pool          -43  42,180 lux           56.1%  70.5%  13.2%    16.3%
    vault         -28       0 lux

These commands draw the same light, without solving it again:

    ./stepwell view $well baori.light -o pool.ppm --from -9,-10,-40 --to 6,10,-36 --angle 75
    ./stepwell view $well baori.light -o gallery.ppm --from -12,19,-25 --to 4,11,-28 --patches
    ./stepwell view $well baori.light -o cutaway.ppm --cut west
    ./stepwell section $well baori.light -o section.svg --cut west --at 2

`view` draws in perspective, and its camera may stand right on a wall or in a corner. `section` draws
to scale, with a chart of the landings, and `--cut up` makes it a plan. Each command has `--help`.

## Describing a well

Space is made of cubic cells, so let one cell be one step. x runs east, y north and z up. The range
`0..3` is the three cells between 0 and 3. Later blocks replace earlier ones. This scene has every
kind of line but `day`, which comes in the next section:

    stone sand #d9b382                 // a name and a color
    sun 200 55 80000                   // degrees from north, degrees high, and lux; none if left out
    sky 15000                          // lux on open ground; 10000 if left out
    water -10 #2f6b5e                  // a level, and a color that may be left out

    block sand -12..12 -12..12 -14..0  // ranges of x, y and z
    carve -6..6 -6..6 -12..0
    mirror x                           // the group, and its reflection in x = 0
      repeat 10 0 1 -1                 // 10 copies, each moved this far in x, y and z
        block sand 4..6 -6..-5 -3..-1
        landing step 4..6 -6..-5 -1    // a name, ranges of x and y, and the floor's height
      end
    end
    around 4                           // up to 4 copies, each a quarter turn clockwise about 0,0
      block sand 7..8 7..8 0..5
    end

Water fills the open cells below its level, except in a chamber that stone alone seals. A landing
exactly at that level counts the water's open surface as floor, along with its bare stone.

## Following the sun through a day

When does the sun reach the water? To find out, put a `day` line in place of `sun`:

    day 27 06-21 80000                 // degrees north (-66 to 66), MM-DD, and the overhead sun's lux

`solve` then saves each whole hour of solar time when the sun's elevation rounds to 1° or more. It
dims the sun and the sky by √sin(elevation), and prints them as a scene would have them, as in
`Hour 9: sun 85 49 69499, sky 17375`. Each hour takes as much time and disk as a scene with one sun.

The example has a landing on its pool, `landing pool -10..10 -10..10 -43`. Here it is at latitude 27:

    sed 's/^sun .*/day 27 06-21 80000/' $well > june.well
    ./stepwell solve june.well june.light    # about 2½ minutes
    ./stepwell day june.well june.light -o june.svg

    landing         6       7       8       9      10      11      12  ...      18  lux-hours  sunlit
    ground     14,111  32,025  51,366  69,806  86,143  96,143  99,665  ...  14,111    798,854    6-18
    ...
    gallery 1     676   1,128   1,491   1,708   1,823   1,944   1,985  ...     678     19,531   never
    ...
    pool        3,019   5,104   7,628  26,343  74,969  86,844  89,836  ...   3,021    497,676    9-15
    vault           0       0       0       0       0       0       0  ...       0          0   never

The figures are in lux, and `sunlit` has the hours when any direct sun falls on the landing. `-o`
also saves them as a chart for a slide. The sun reaches the pool from 9 to 15 on 06-21. On 12-21 it
never does, but it's low enough to shine into five of the galleries:

    sed 's/^sun .*/day 27 12-21 80000/' $well > december.well
    ./stepwell solve december.well december.light
    ./stepwell day december.well december.light

    landing        7       8       9      10      11      12  ...     17  lux-hours  sunlit
    ...
    gallery 1    283   3,996   7,537  10,489  12,503  13,612  ...    282     83,223    8-16
    ...
    pool       1,304   3,611   5,290   6,948   7,845   7,961  ...  1,304     57,951   never
    vault          0       0       0       0       0       0  ...      0          0   never

`landings`, `view` and `section` show noon, or the hour that you choose. To compare two hours, give
both the same exposure:

    ./stepwell section june.well june.light -o 8.svg --cut south --hour 8 --exposure 30000
    ./stepwell section june.well june.light -o 10.svg --cut south --hour 10 --exposure 30000

## Lifting the shadows for a projector

At 10 o'clock in June the galleries get under 2,000 lux, and the terraces about 80,000. No one
exposure suits both, so `view` and `section` take a photographer's fill light, of up to 200,000 lux:

    ./stepwell section june.well june.light -o fill.svg --cut west --at 2 --hour 10 --exposure 30000 --fill 6000

Stone and water, and their reflections, are drawn as if that much more white light fell on them,
whichever way they face. At this exposure it lifts a gallery's floor from about #443225 to #76695a,
while a terrace only goes from #e8d3ac to #ead7b1. The section says `fill light 6,000 lux` at its foot.

The fill changes only the picture, so the chart still gives gallery 1 its 1,823 lux. The sky, the
background and all that's cut keep their colors. **The vault stays black,** since no fill reaches a
sealed chamber. Without `--exposure`, a picture is exposed for its daylight alone, however little of
it is in view, or for the fill if it shows no daylit surface.

## Marks in a section

A section marks each landing that it shows with a letter. A mark that would cover an earlier one moves
to the nearest free place, and a red line joins it to its floor. They move in the scene's order, and
once there's no free place left, the rest go unmarked. Every landing is still in the chart.

## Saved files

If you change the blocks, their colors, the water, the sun, the day or the sky, the saved light is
refused until you solve the scene again. So is light that's damaged, or that came from a version with
a different solver. You can change landings and comments freely.

`solve` replaces only an empty file or a saved solution, of any scene or age, and `-o` only an empty
file, a PPM or an SVG. Any other file is refused before the work starts, and is left as it was.

## How it works

Each exposed face is a patch, which is quartered where a shadow's edge crosses it or its view of the
sky changes sharply (`--splits`). Its sunlight is what's left once the shadow of each stone has been
cut out of it, so even a thin beam has its exact size. Each patch casts rays to find what it sees
(`--rays`). Red, green and blue light are then passed along those rays, in whole units. The rays are
a sample, so raise `--rays` if a room that is lit through a small opening looks blotchy.

A floor with a little sky straight above it gets a closer search of that sky. So at the default
`--rays`, the floor of an open, straight shaft gets its skylight to within 10%, even if the shaft is
100 times as deep as it's wide.

## Known limits

Skylight that comes through a window, a door or a shaft that isn't straight overhead is found by the
rays alone. It's good to about 10% if 400 of a landing's rays reach the sky, which is when its cells
× the share of the sky that they see × `--rays` is 400 or more. At the default, 40 cells need to see
1% of the sky. With 20 such rays it can be a third out, and with one or two it can be missed
altogether. The same limit applies to the walls of a shaft. Since light can be missed, "0 lux"
doesn't prove that a landing is sealed.

There are some smaller limits too:
- A section prints a very long name over its landing's figure.
- Water still mirrors what a cutaway has taken away.
- A cut exactly at a floor's height draws that floor as cut stone from above. From below, it marks
  the floor's landings on blank paper.
- `mirror z` puts a landing's copy just under the mirrored ceiling, where it has no floor.
- A scene's lines have to end in LF or CR LF. A lone CR doesn't end a comment.
- A view of the sky alone is white unless you give it an `--exposure`.
- If a day's `solve` is ended by SIGTERM, it leaves a hidden file beside the light, whose name ends in
  `.saving~`. You can delete it.

## What's proved, and what's only tested

Air is *sealed* if stone or water cuts it off from the outside. The proofs start from the grid of cells
that the blocks fill, and cover the runs that don't crash. These things are proved:

- **A sealed chamber is exactly black** in the light that `solve` saves. Any brightness that's measured
  on a landing whose air is all sealed is 0. A pixel of a view, or a dot of a section, that shows only
  such a chamber's surfaces is given pure black, at any exposure and with any fill. In a day's chart,
  the shade for 0 lux is black, and no other shade is.
- **Water goes where it can reach.** Below its level, it fills each cell of the structure's box that
  has a way in from outside. A chamber that stone alone seals stays dry.
- **The light adds up.** No patch gives out more than it receives, or more than its stone reflects.
  It does give out that much, apart from the last pass's light and 0.02 lux of rounding. All that's
  given arrives at a patch or escapes, and the passes end with at most a billionth of the light left.
- **Splitting keeps the area.** The patches cover each exposed face exactly, with no gap or overlap,
  as a patch's quarters do the patch.
- **Only `solve` changes the saved light.** It saves the solution of your scene, or of each hour of
  its day, with your options. Nothing is saved until its file has passed the check of what may be
  replaced, and a picture only after a check that its file isn't the light that it shows.
- **Out-of-date light is refused.** The other commands use only light that was saved with the
  scene's present blocks, colors, water, sun or day, and sky. If they accept what `solve` saved, they
  get the very patches and light that were solved.
- **The places chosen for a section's marks don't overlap.** A mark stays on its floor unless an
  earlier landing's would overlap it there.

Everything else is only tested, and that includes these things:

- **That a brightness is right isn't proved.** The tests compare the sun's place, the daylight on a
  patch and the bounced light with trigonometry, textbook solutions and two separate simulations.
- Reading a scene, laying its blocks, and keeping the water below its level and inside the box are
  only tested.
- So are where a camera may stand, which surface a ray meets, whether a landing is under water, the
  exposure, and what the fill does to all that isn't sealed.
- So are finding the floors and the free places for marks, showing the hour that you asked for, and
  turning the results into tables, charts and files.
- So are telling a file's kind, accepting light that's up to date, and refusing light that's damaged
  or from another version. Light that was altered and given a new checksum would be believed.

`stet prove` checks the proofs, and `stet test --scripts` runs the tests. The tests of the commands
are in src/commands/, by topic. NOTES.md has the finer rules.
