# Reviews

## 2027-01-08, after the fill light

Two bugs were found. Neither loses data, or lets light into a sealed chamber.

### Bugs

**1. A sunbeam far wider than a ninetieth of a cell is missed, so `day` gives the wrong sunlit hours.**

    stone s #d9b382
    day 17 03-22 80000
    block s -2..3 -2..3 -5..0
    carve 0..1 0..1 -3..0
    landing floor 0..1 0..1 -3

Run `solve` and then `day`. The floor should be sunlit `11-13`, and as bright at 13 as at 11, since
the pit is square and those suns (`137 67` and `223 67`) mirror each other. By trigonometry, each
lights 0.13 by 0.07 of a cell, which adds about 640 lux. NOTES.md excuses only a beam under a
ninetieth (0.011) of a cell wide.

The program says `11-12`, with 3,741 lux at 11 and 3,114 at 13. `--splits 4 --rays 65536` also says
`11-12`. `day 27 04-13 80000` loses the morning instead, and says `12-13`. It happens without a day
too: `sun 333 70 80000` lights 0.50 by 0.027 of this floor, but `landings` gives 4,081 lux and 0.0%
sun. Its mirror image, `sun 27 70 80000`, gives 5,113 lux and 19.9%.

**2. A view that chooses its own exposure can draw a narrow well as blank white.**

    stone s #d9b382
    sun 200 55 80000
    block s -20..20 -20..20 -12..0
    carve -1..1 -1..1 -10..0

Run `solve` and then `view --cut south --from 0,-100,-6 --to 0,0,-6`. The shaft is in the middle of
the picture, about 24 by 120 pixels, and is the only lit thing in it. It should be exposed for that
daylight, as README.md says, and fade from sunlit at the top to dark brown at the bottom. It does
with `--from 0,-90,-6`.

The program draws the shaft as pure white from top to bottom, with no warning. The file is byte for
byte that of `--exposure 1`. The default camera does the same to the exposure of a slender well:
`block s -3..3 -3..3 -250..0` and `carve -2..2 -2..2 -249..0`, with just `view --cut south`.

### For the owner to decide

- **The floor of a narrow shaft can lose all its skylight at the default `--rays`.** Take
  `stone s #d9b382`, `sun 200 55 80000`, `sky 20000`, `block s -2..5 -2..5 -21..0`,
  `carve 0..1 0..1 -20..0` and `landing floor 0..1 0..1 -20`. The sky alone gives that floor 16 lux,
  and `--rays 65536` reads 19, but the default reads "<1 lux" and 0.0% sky. A shaft 3 wide and 100 deep
  reads 12 lux for 7. One that's 1 wide and 60 deep in #404040 stone reads "0 lux", like a sealed
  vault, though the sky gives it nearly 2. README.md says that rays are a sample, but warns only of
  blotchy rooms, and nothing in the table shows that a figure is unsure. Should it?
- **A section's marks can hide each other.** With `block s 0..12 0..4 -2..0`,
  `landing near 6..8 0..4 0` and `landing far 10..12 0..4 0`, the default section draws B exactly on
  top of A, so the nearer landing seems to have no mark.
- **The sky is pure white in a view that finds no daylight, even with a fill,** as in the example's
  `--from 0,0,100 --to 0,1,200 --fill 2000`. That is the second open question in NOTES.md.

### What else was tried, and held

- 150 random scenes with water, against a separate flood fill and path tracer. Every landing that
  should be under water, floorless or sealed said so. Of 369 lit ones, half agreed to 0.2%, and 95% to
  about 4%. The worst was 18% off, in a dim room.
- About 2,800 views and 100 sections of those scenes. No fill darkened a view or changed a chart,
  cameras in sealed air saw only black, and only those that touched no air were refused.
- The example's June table and its sections, chart and views, by eye. An hour's view matched that of
  a scene with its printed sun and sky.
- About 1,200 light files that were cut short, doubled or had a bit flipped, and eight changes to a
  day's scene. All were refused.
- Links, pipes, two solves at once, and an interrupted solve, which left the old light as it was.
  `solve SCENE /dev/stdout` adds its summary to the light, which is then refused as damaged.
- Odd values for `--fill`, `--at` and the camera, landings named with markup or in other scripts, and
  a structure that's all carved away.
- A plan of 243,000,000 cells, 9,000 on a side. It took 19 s and 5 GB.

## 2027-01-08, a second look

This looked where the review above didn't, and found two small bugs. The code hasn't changed since
that review, so its two are still open, and both are worse than these.

### Bugs

**1. `day` can call a landing sunlit at an hour when no sun falls on it.**

    stone s #d9b382
    day 51 02-12 80000
    block s -9..9 -9..9 -1..7
    carve -8..8 -8..8 0..6
    carve 0..1 -9..-8 0..6
    landing room -8..8 -8..8 0

Run `solve` and then `day`. The room should be sunlit `10-14`. Its only opening is a south door, 1
wide in a wall 1 thick, and the suns at 9 and 15 (`135 14` and `225 14`) are both exactly 45° off its
axis. So all the sun that enters the door falls on its side, and the beam in the room has no width.

The program says `9-14`, as it does with `--splits 0` or `--splits 4 --rays 4096`. The chart frames 9
as sunlit, though `landings --hour 9` gives 0.0% sun. There's also a lone bright speck on the floor in
`view --hour 9 --cut up --at 3 --from 0,0,30 --exposure 100`, and none at 15. It's rare: 3 of 912 such
doors and diagonal suns let light in. README.md warns only that sun can be missed.

**2. A section prints a long name over its landing's brightness.**

    stone s #d9b382
    block s 0..12 0..4 -2..0
    landing WEST-MANDAPA-UPPER-GALLERY-NORTH-ARCADE 0..12 0..4 0

Run `solve` and then `section`, and open the drawing in Chromium. The name and `10,000 lux` should
both be legible, since names have no limit, and a day's chart makes room for a long one. The end of
the name is drawn on top of the figure, which can't be read. In small letters, it takes about 50.

### For the owner to decide

- **`solve` replaces any other file that's named as LIGHT, even a scene.** In a folder with two
  scenes, `solve *.well` overwrites the second with the first one's light, and exits with 0. Should it
  refuse to replace what isn't a saved solution?
- **Water still mirrors what a cutaway has taken away.** Take `stone s #d9b382`, `stone red #ff0000`,
  `sun 180 40 80000`, `water -1 #203040`, `block s -10..10 -10..10 -4..0`, `carve -8..8 -8..8 -3..0`
  and `block red -2..2 8..10 0..12`. In `view --from 0,-22,4 --to 0,0,0 --cut north --at 7`, the tower
  is gone but its red reflection stays. NOTES.md says both that what's taken away is air for a camera,
  and that a cutaway shows the light of the whole structure.
- **A cut exactly at a floor's height.** In that scene, `section --cut up --at 0` draws the open ground
  as cut stone, with no light on it. `--cut down --at 0` takes the ground away, but still marks its
  landings, on blank paper.
- **`mirror z` puts a landing's copy just under the mirrored room's ceiling,** where it has "no open
  floor". A landing at 2 is copied to -3.
- **A scene's lines have to end in LF or CR LF.** After a comment, a line that's set off by a lone CR
  or U+2028 is taken as more comment, with no warning.

### What else was tried, and held

- Random nests of `repeat`, `mirror` and `around`, against a separate model. The counts of faces all
  agreed. So did each cell and each mark in 781 sections from all six sides, and which cuts were refused.
- A white well with a side room, at 16 settings of `--rays` and `--splits`. Each landing stayed within
  5% of its figure at the finest. Dim rooms read the same with 40,000 cells of ground around them.
- The example cut from all six sides, and a day of 21 hours under the brightest sun and sky, by eye.
- The ends of `--exposure`, `--angle`, `--width` and `--height`. The largest view took 3 minutes and
  1.6 GB. The example at `--rays 65536` is refused, as NOTES.md allows, but only after 2½ minutes.
- Scenes with CR LF, tabs, Latin-1, no-break spaces, keywords as names, the same text twice, and
  repeats that reach far past the limits. Each was read rightly, or refused with a reason.
- A day's light that was replaced or rewritten during 200 runs of `day`. Each run gave the right table
  or refused the file.
- A full disk, a missing folder, `-` as a file, and saving over LIGHT while it's read as /dev/stdin.
  `day -o /dev/stdout` adds its table to the end of the SVG.
