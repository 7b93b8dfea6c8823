# Notes

## Open questions
None.

## Rules that must always hold
1. A fully sealed chamber stays exactly black. One that stone alone seals is also dry, wherever the
   water level is. It's black at every hour of a day, and under any fill light.
2. No patch gives out more light than it receives.
3. Splitting a patch preserves its area exactly.
4. Moving the camera never changes the saved lighting. Choosing an hour, or asking for the day's
   table, solves nothing and never changes it either.
5. Once the blocks, their colors, the water, the sun or the sky change, the old solution is refused.
   Any of those, or any value in `day`, makes every hour of a day out of date.
6. The bouncing ends with little light left, and all the light that came in is accounted for.
   A patch absorbs what its color says, and at most 0.02 lux more by rounding.
7. Below its level, water fills every open cell in the box that holds all the blocks, apart from the
   chambers that stone alone seals.
8. Whether a camera may stand on a surface doesn't depend on which way that surface faces.
9. Each hour's light is exactly what solving the scene with that hour's printed `sun` and `sky`
   gives, with the same options.
10. The fill light changes only the picture. The saved light, and each figure and bar for a landing,
    stay the same.
11. Adding fill makes no part of a picture darker.
12. A picture with `--fill 0` is byte for byte the one without `--fill`, and neither is any slower
    for the fill's sake.
13. No command saves over a scene, and no picture is saved over a solution. A file that's refused
    stays byte for byte as it was.

## Other rules
- The structure stands alone, like a model, under a sky that is equally bright all over. No light
  comes from below the horizon. Sunlight is slightly warm, and skylight is blue.
- Each patch gets its exact share of the sun, whatever `--rays` and `--splits` are. Only a beam that
  covers under a billionth of a face is lost, and one with no width makes no landing sunlit.
- Every surface is matte, and reflects nine tenths of its color, so white stone reflects 90%.
- Stones that meet along an edge let no light or water through.
- An opening in the top, a side or the underside lets water in, even one above the water level.
- Water shuts out light as stone does. A room whose only door is under water fills to the level, and
  the air above that is black.
- Water is opaque. Its surface scatters light by its color, as stone does, and nothing in it is lit.
- Water stays within the sides of the box that holds all the blocks.
- A camera that touches air, even at a corner, sees what it would from a hair's breadth inside that
  air. If it touches two spaces, either will do. One with stone or water all around it is refused.
- For a camera, what a cutaway has taken away is air, so it may stand on cut stone or cut water.
- A view shows reflections in the water. They depend on the camera, so they light nothing.
- A cutaway shows the light of the whole structure: cutting lets none in. Cut stone is slate gray.
- Each picture chooses its own exposure. To compare two views or sections, give both the same
  `--exposure`. A section's bars are always scaled to its own brightest landing.
- A view that shows any daylit stone or water is exposed for that daylight, however few pixels it
  covers, and even if it's only in a reflection. If all of that stone is black, the view is exposed
  for the daylight that falls on it.
- Where a picture shows no daylit surface, only the fill is exposed as by `--exposure LUX`. The sky is
  drawn as it is without the fill.
- The fill lights all that isn't sealed, even where no daylight comes. Air that water traps is sealed
  too, and cutting a chamber open doesn't unseal it.
- A section names its fill on a line that is added at the foot of the page. A page that is too
  narrow for that line is widened.
- The same scene and options always give the same solution. One that was saved by a version with a
  different solver is refused.
- A light file that was altered on purpose and given a new checksum needn't be detected.
- There's no sound.
- A landing's brightness is the average over its floor: its bare, dry stone and, exactly at the water
  level, any water with air on it, even trapped air. Landings that share a name are numbered in
  order. A section marks each one whose floor it shows, unless it's "under water" or there's no room.
- Two marks overlap if their middles are under 18 pixels apart, so their rims may touch. One that
  moves stays left of the chart, and no lower on the page than the tallest drawing would reach.
- A landing below the water level has "0 lux" if it has some bare floor, and all of it that isn't
  stone is in dry chambers. Any other is "under water", as is one that reaches outside the structure.
- With no sky and the sun on the horizon, open ground is dark, so a landing's share of it is "-".
- A date has two digits each for its month and its day, and 02-29 is refused. Of `day` and `sun`,
  the later line is the one refused.
- The sun's bearing is 0 whenever its elevation rounds to 90.
- `solve` prints each hour once it's solved, but LIGHT is replaced only when all of them are. If one
  hour is refused, none is saved. The day is saved even if what's printed is lost.
- Damage to any hour in a light file makes every hour unusable.
- A sun of 0 lux makes no landing sunlit.
- A day's chart is 1280 by 720, and grows if its landings or hours need more room. Its scale runs
  between the powers of ten around its own figures. All light of 1 lux or less has the same shade,
  which isn't black. A landing that's "under water" or has "no open floor" says so across its row.
- Memory and whole-number arithmetic set the limits: coordinates within ±1,000,000, groups that make
  up to 1,000,000 blocks and landings, 250,000,000 cells, 4,000,000 exposed faces, 400,000,000 rays
  that meet a surface, and 200,000 lux each for the sun and the sky. They apply to each hour alone.
- A file's kind is told from its first 64 KB, before the work starts and again before it's saved. A
  solution that's damaged within its first words, `stepwell light `, is no longer known for one.
- /dev/stdout and /dev/stderr count as devices, and are added to even if the shell sent them to a file.
- The exit code is 1 for a scene, solution, hour, camera or output name that is refused, and 2 for a
  wrong command line, such as an `--hour` outside 0 to 23, or a file that can't be read or saved.
