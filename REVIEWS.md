# Reviews

## 2027-01-08, after the fill light

Two bugs were found. Neither loses data, or lets light into a sealed chamber.

### Bugs

**1. A sunbeam far wider than a ninetieth of a cell is missed, so `day` gives the wrong sunlit hours.**

    stone s #d9b382
    day 17 03-22 80000
    block s -2..3 -2..3 -5..0
    carve 0..1 0..1 -3..0
    landing floor 0..1 0..1 -3

Run `solve` and then `day`. The floor should be sunlit `11-13`, and as bright at 13 as at 11, since
the pit is square and those suns (`137 67` and `223 67`) mirror each other. By trigonometry, each
lights 0.13 by 0.07 of a cell, which adds about 640 lux. NOTES.md excuses only a beam under a
ninetieth (0.011) of a cell wide.

The program says `11-12`, with 3,741 lux at 11 and 3,114 at 13. `--splits 4 --rays 65536` also says
`11-12`. `day 27 04-13 80000` loses the morning instead, and says `12-13`. It happens without a day
too: `sun 333 70 80000` lights 0.50 by 0.027 of this floor, but `landings` gives 4,081 lux and 0.0%
sun. Its mirror image, `sun 27 70 80000`, gives 5,113 lux and 19.9%.

**2. A view that chooses its own exposure can draw a narrow well as blank white.**

    stone s #d9b382
    sun 200 55 80000
    block s -20..20 -20..20 -12..0
    carve -1..1 -1..1 -10..0

Run `solve` and then `view --cut south --from 0,-100,-6 --to 0,0,-6`. The shaft is in the middle of
the picture, about 24 by 120 pixels, and is the only lit thing in it. It should be exposed for that
daylight, as README.md says, and fade from sunlit at the top to dark brown at the bottom. It does
with `--from 0,-90,-6`.

The program draws the shaft as pure white from top to bottom, with no warning. The file is byte for
byte that of `--exposure 1`. The default camera does the same to the exposure of a slender well:
`block s -3..3 -3..3 -250..0` and `carve -2..2 -2..2 -249..0`, with just `view --cut south`.

### For the owner to decide

- **The floor of a narrow shaft can lose all its skylight at the default `--rays`.** Take
  `stone s #d9b382`, `sun 200 55 80000`, `sky 20000`, `block s -2..5 -2..5 -21..0`,
  `carve 0..1 0..1 -20..0` and `landing floor 0..1 0..1 -20`. The sky alone gives that floor 16 lux,
  and `--rays 65536` reads 19, but the default reads "<1 lux" and 0.0% sky. A shaft 3 wide and 100 deep
  reads 12 lux for 7. One that's 1 wide and 60 deep in #404040 stone reads "0 lux", like a sealed
  vault, though the sky gives it nearly 2. README.md says that rays are a sample, but warns only of
  blotchy rooms, and nothing in the table shows that a figure is unsure. Should it?
- **A section's marks can hide each other.** With `block s 0..12 0..4 -2..0`,
  `landing near 6..8 0..4 0` and `landing far 10..12 0..4 0`, the default section draws B exactly on
  top of A, so the nearer landing seems to have no mark.
- **The sky is pure white in a view that finds no daylight, even with a fill,** as in the example's
  `--from 0,0,100 --to 0,1,200 --fill 2000`. That is the second open question in NOTES.md.

### What else was tried, and held

- 150 random scenes with water, against a separate flood fill and path tracer. Every landing that
  should be under water, floorless or sealed said so. Of 369 lit ones, half agreed to 0.2%, and 95% to
  about 4%. The worst was 18% off, in a dim room.
- About 2,800 views and 100 sections of those scenes. No fill darkened a view or changed a chart,
  cameras in sealed air saw only black, and only those that touched no air were refused.
- The example's June table and its sections, chart and views, by eye. An hour's view matched that of
  a scene with its printed sun and sky.
- About 1,200 light files that were cut short, doubled or had a bit flipped, and eight changes to a
  day's scene. All were refused.
- Links, pipes, two solves at once, and an interrupted solve, which left the old light as it was.
  `solve SCENE /dev/stdout` adds its summary to the light, which is then refused as damaged.
- Odd values for `--fill`, `--at` and the camera, landings named with markup or in other scripts, and
  a structure that's all carved away.
- A plan of 243,000,000 cells, 9,000 on a side. It took 19 s and 5 GB.
