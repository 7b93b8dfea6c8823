# Notes

## Open questions
None.

## Rules that must always hold
1. A fully sealed chamber stays exactly black: at every hour of a day, under any fill light, and when
   a cutaway opens it. Water seals as stone does, so the air that's trapped behind a drowned door is
   black too.
2. Below its level, water fills every open cell in the box that holds all the blocks, apart from the
   chambers that stone alone seals, which stay dry. It stays within the sides of that box.
3. No patch gives out more light than it receives. It absorbs what its color says, and at most
   0.02 lux more by rounding.
4. The bouncing ends with little light left, and all the light that came in is accounted for.
5. Splitting a patch preserves its area exactly.
6. Only `solve` solves or saves light. No camera, hour, table or fill light changes what it saved.
7. Once the blocks, their colors, the water, the sun, the sky or any value in `day` change, the old
   solution is refused, with every one of its hours.
8. Each hour's light is exactly what solving the scene with that hour's printed `sun` and `sky`
   gives, with the same options.
9. Whether a camera may stand on a surface doesn't depend on which way that surface faces.
10. The fill light changes no landing's figure or bar, and makes no part of a picture darker. A fill
    of 0 is the same as none, and costs no time.
11. No command saves over a scene, and no picture is saved over a solution. A file that's refused
    stays byte for byte as it was.

## Other rules

### Scenes
- A date has two digits each for its month and its day, and 02-29 is refused. Of `day` and `sun`,
  the later line is the one refused.
- Memory and whole-number arithmetic set the limits: coordinates within ±1,000,000, groups that make
  up to 1,000,000 blocks and landings, 250,000,000 cells, 4,000,000 exposed faces, 400,000,000 rays
  that meet a surface, and 200,000 lux each for the sun and the sky. They apply to each hour alone.

### Light and water
- The structure stands alone, like a model, under a sky that is equally bright all over. No light
  comes from below the horizon. Sunlight is slightly warm, and skylight is blue.
- Whatever `--rays` and `--splits` are, the only sunbeam that's lost is one that covers under a
  billionth of a face.
- The sun's bearing is 0 whenever its elevation rounds to 90.
- Every surface is matte, and reflects nine tenths of its color, so white stone reflects 90%.
- Stones that meet along an edge let no light or water through.
- An opening in the top, a side or the underside lets water in, even one above the water level.
- Water is opaque. Its surface scatters light by its color, as stone does, and nothing in it is lit.
- The same scene and options always give the same solution.

### Landings
- A landing's brightness is the average over its floor: its bare, dry stone and, exactly at the water
  level, any water with air on it, even trapped air. Landings that share a name are numbered in order.
- A landing below the water level has "0 lux" if it has some bare floor, and all of it that isn't
  stone is in dry chambers. Any other is "under water", as is one that reaches outside the structure.
- With no sky and the sun on the horizon, open ground is dark, so a landing's share of it is "-".
- A sun of 0 lux, or a beam with no width, makes no landing sunlit.

### Pictures
- A camera that touches air, even at a corner, sees what it would from a hair's breadth inside that
  air. If it touches two spaces, either will do. One with stone or water all around it is refused.
  What a cutaway has taken away counts as air, so a camera may stand on cut stone or cut water.
- A view shows reflections in the water. They depend on the camera, so they light nothing.
- A cutaway shows the light of the whole structure: cutting lets none in. Cut stone is slate gray.
- When a view chooses its exposure, daylight that's only in a reflection counts. If all the daylit
  stone in view is black, it's exposed for the daylight that falls on that stone. If a picture shows
  no daylit surface, its fill is exposed as by `--exposure LUX`, and its sky as with no fill.
- The fill lights all that isn't sealed, even where no daylight comes. A section's page grows by a
  line to name it, and is widened if it's too narrow for that line.
- A section's bars are always scaled to its own brightest landing.
- A landing that's "under water" has no mark. Two marks overlap if their middles are under 18 pixels
  apart, so their rims may touch. One that moves stays left of the chart, and no lower on the page
  than the tallest drawing would reach.
- A day's chart is 1280 by 720, and grows if its landings or hours need more room. Its scale runs
  between the powers of ten around its own figures. All light of 1 lux or less has the same shade,
  which isn't black. A landing that's "under water" or has "no open floor" says so across its row.

### Files and exit codes
- `solve` prints each hour once it's solved, but LIGHT is replaced only when all of them are. If one
  hour is refused, none is saved. The day is saved even if what's printed is lost.
- Damage to any hour in a light file makes every hour unusable.
- A file's kind is told from its first 64 KB, before the work starts and again before it's saved. A
  solution that's damaged within its first words, `stepwell light `, isn't known for one.
- /dev/stdout and /dev/stderr count as devices, and are added to even if the shell sent them to a file.
- No command makes sound.
- The exit code is 1 for a scene, solution, hour, camera or output name that is refused, and 2 for a
  wrong command line, such as an `--hour` outside 0 to 23, or a file that can't be read or saved.
