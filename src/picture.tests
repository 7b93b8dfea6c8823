import vectors { vec3 }
import ./camera { cut_away }
import ./ray { to_vector }
import ./samples { Cave, Hole, Place, cube_with, differ_by_rounding, solved }
import ./space { Direction }

const header = "P6\n8 6\n255\n"

fn shot_of(solution: Solution, eye: Vector, target: Vector) -> Shot {
  camera = Camera.aimed(eye, target, 60.0) else panic("the points differ")
  Shot { camera, shown: solution.grid.bounds, width: 8, height: 6 }
}

fn pixel(file: [u8], x: Int, y: Int) -> (u8, u8, u8) {
  at = header.size + 3 * (8 * y + x)
  (file[at], file[at + 1], file[at + 2])
}

const colors = "stone red #ff0000\nstone blue #0000ff\n"

test "a picture is the right way up and the right way round" {
  solution = solved(colors + "block red -9..0 0..1 0..9\nblock blue 0..9 0..1 0..9")
  file = draw(solution, shot_of(solution, vec3(0.0, -5.0, 0.0), vec3(0.0, 0.0, 0.0)))
  expect file.starts_with(header) and file.size == header.size + 8 * 6 * 3
  expect pixel(file, 3, 2) is (100..=255, 0, 0)
  expect pixel(file, 4, 2) is (0, 0, 100..=255)
  expect pixel(file, 3, 3) == (0xf4, 0xf0, 0xe8)
}

test "a sealed chamber is exactly black from inside, at any exposure" {
  holes = [Hole { x: 2, y: 2, z: 2 }, Hole { x: 3, y: 3, z: 2 }, Hole { x: 3, y: 2, z: 3 }]
  solution = solved(cube_with(holes) + "sun 90 45 200000")
  shot = shot_of(solution, vec3(2.1, 2.1, 2.1), vec3(3.0, 3.0, each(2.0, 3.0)))
  file = draw(solution, Shot {
    ..shot,
    well_lit: each(none, some(WellLit(0.001))),
    fill: each(0, 200_000),
  })

  expect file[header.size..].all(level => level == 0)
}

// Quarters of a cell, so that the camera often stands right on a wall or on the water.
type Quarters = Int where 0 <= it < 8

test "a chamber that stone or water seals is black from anywhere in it, whichever way one looks" (
  place: [Quarters; 3],
  heading: [i8; 3],
  fill: Lux,
) {
  drowned_door = each("", "carve -1..0 0..1 -1..0")
  solution = solved("""
    block white -1..3 -1..3 -2..3
    carve 0..2 0..2 -1..2
    {drowned_door}
    water 0
    sun 90 45 200000
    """)
  eye: Vector = vec3(F64(place[0]), F64(place[1]), F64(place[2])).scale(0.25)
  target = eye + vec3(F64(heading[0]), F64(heading[1]), F64(heading[2]) - 0.5)
  file = draw(solution, Shot { ..shot_of(solution, eye, target), well_lit: WellLit(0.001), fill })
  expect file[header.size..].all(level => level == 0)
}

test "a cutaway lets no light into a sealed chamber" {
  solution = solved(cube_with([Hole { x: 2, y: 2, z: 2 }]))
  shown = cut_away(solution.grid.bounds, :up, 3) else panic("three layers are left")
  from_above = shot_of(solution, vec3(2.5, 2.5, 5.0), vec3(2.5, 2.5, 0.0))
  file = draw(solution, Shot { ..from_above, shown, fill: each(0, 200_000) })
  expect pixel(file, 3, 2) == (0, 0, 0)
  expect pixel(file, 1, 2) == (0x4d, 0x55, 0x60)
}

test "black water mirrors a red wall" {
  solution =
    solved(colors + "block red -4..4 -8..1 -2..-1\nblock red -4..4 0..1 -1..6\nwater 0 #000000")
  file = draw(solution, shot_of(solution, vec3(0.0, -7.0, 1.0), vec3(0.0, 0.0, 0.0)))
  expect pixel(file, 4, 3) is (50..=255, 0, 0)
}

test "exposing for less light is brighter, and outlines are darker" {
  solution = solved("block white -4..4 -4..4 -1..0")
  shot = Shot {
    ..shot_of(solution, vec3(0.0, -1.0, 3.0), vec3(0.0, 0.0, 0.0)),
    well_lit: WellLit(10_000.0),
  }

  plain = draw(solution, shot).sum(level => Int(level))
  expect draw(solution, Shot { ..shot, well_lit: WellLit(5_000.0) }).sum(level => Int(level))
    > plain
  expect draw(solution, Shot { ..shot, outlines_patches: true }).sum(level => Int(level)) < plain
}

test "the fill lights a stone in its own color, whichever way it faces" {
  solution = solved("stone sand #d9b382\nblock sand -1..1 -1..1 -1..1\nsky 0")
  shot = shot_of(solution, to_vector(each(Direction.all).normal).scale(1.5), Vector.zero())

  // It reflects 0.624, 0.406 and 0.201, and half of that is developed by 1 - exp(-x) into sRGB.
  file = draw(solution, Shot { ..shot, well_lit: WellLit(4000.0), fill: 2000 })
  expect file[header.size..].chunks(3).all(color => color == [141, 119, 87])
}

test "water mirrors the fill on a wall, but none on the sky" {
  solution = solved(
    colors + "block red -4..4 -8..1 -2..-1\nblock red -4..4 0..1 -1..6\nwater 0 #000000\nsky 0"
  )
  facing_wall = shot_of(solution, vec3(0.0, -7.0, 1.0), vec3(0.0, 0.0, 0.0))
  facing_sky = shot_of(solution, vec3(0.0, -1.0, 1.0), vec3(0.0, -8.0, 0.0))
  expect pixel(draw(solution, Shot { ..facing_wall, fill: 500 }), 4, 3) is (50..=255, 0, 0)
  expect pixel(draw(solution, Shot { ..facing_sky, fill: 500 }), 4, 3) == (0, 0, 0)
}

test "with no daylight in the scene, a picture is exposed for its fill" (fill: Lux) {
  solution =
    solved(colors + "block red -4..4 -8..1 -2..-1\nblock blue -4..4 0..1 -1..6\nwater 0\nsky 0")
  shot = Shot { ..shot_of(solution, vec3(0.0, -7.0, 1.0), vec3(0.0, 0.0, 0.0)), fill }
  expect draw(solution, shot) == draw(solution, Shot { ..shot, well_lit: WellLit(F64(fill)) })
}

test "the sky keeps its color beside a stone on which the meter finds no daylight" {
  solution = solved("block white -9..0 -9..9 0..1")
  from_below = shot_of(solution, vec3(0.0, 0.0, -1.0), vec3(0.0, 0.0, 0.0))
  (plain, filled) =
    (draw(solution, from_below), draw(solution, Shot { ..from_below, fill: 200_000 }))
  expect pixel(plain, 0, 0) == (0, 0, 0) and pixel(filled, 0, 0) == (202, 202, 202)
  expect pixel(filled, 7, 0) == pixel(plain, 7, 0)
}

test "a picture chooses its exposure without the fill" {
  solution = solved("block white -4..4 -4..4 -1..0\nsky 1000")
  shot = Shot { ..shot_of(solution, vec3(0.0, 0.0, 1.0), vec3(0.0, 0.0, 0.0)), fill: 5000 }

  // The floor gives back 900 lux of daylight, which is shown as 0.3 of what is well lit.
  expect draw(solution, shot) == draw(solution, Shot { ..shot, well_lit: WellLit(3000.0) })
}

test "more fill makes no pixel darker" (
  cave: Cave,
  level: Place,
  place: [Quarters; 3],
  side: Direction,
  fills: [Lux; 2],
  exposure: u16?,
  outlines_patches: Bool,
) {
  daylight = each("sky 0", "sky 3", "sun 200 30 80000")
  solution = solved("{cube_with(cave.holes())}water {level}\n{daylight}")
  eye: Vector = vec3(F64(place[0]), F64(place[1]), F64(place[2])) - vec3(1.7, 1.6, 1.5)
  shot = Shot {
    ..shot_of(solution, eye, vec3(2.0, 2.0, 2.0)),
    shown: cut_away(solution.grid.bounds, side, 2) else panic("half is left"),
    well_lit: exposure.map(lux => WellLit(F64(lux) + 0.001)),
    outlines_patches,
  }

  files = [0, fills[0], fills[1]].sorted().map(fill => draw(solution, Shot { ..shot, fill }))
  for at in 0..files[0].size { expect files[0][at] <= files[1][at] <= files[2][at] }
}

type Distance = Int where 6 <= it <= 600

// From the south, and aimed a little to one side.
fn far_shot(solution: Solution, distance: Distance, aim: [i8; 2]) -> Shot {
  away = F64(distance)
  target = vec3(F64(aim[0]), 0.0, F64(aim[1])).scale(away / 400.0)
  Shot { ..shot_of(solution, vec3(0.3, -away, away / 4.0), target), width: 64, height: 48 }
}

// What all the rays of such a shot meet.
fn hits_of(solution: Solution, shot: Shot) -> List<Hit> {
  var hits = List<Hit>()
  for at in 0..192 * 144 {
    ray = shot.ray((F64(at % 192) + 0.5) / 3.0, (F64(at / 192) + 0.5) / 3.0)
    if look(solution.grid, shot.shown, ray) is :surface(hit) { hits.push(hit) }
  }

  hits
}

test "whatever stone or water a view shows, it looks the same in 10,000 times the daylight" (
  distance: Distance,
  aim: [i8; 2],
) {
  structure = each(
    "block white 0..1 0..1 0..1",
    "block white 0..1 0..1 -9..9",
    "stone black #000000\nblock black 0..1 0..1 -9..9",
    "stone black #000000\nblock black -2..2 -2..2 -1..0\nwater 1 #000000",
  )
  (dim, bright) = (solved("{structure}\nsky 2"), solved("{structure}\nsky 20000"))
  shot = far_shot(dim, distance, aim)
  if hits_of(dim, shot).is_empty() { return }
  expect differ_by_rounding(draw(dim, shot), draw(bright, shot))
}

test "a thin tower is exposed for all of it that's in view, wherever it is in the picture" (
  distance: Distance,
  aim: [i8; 2],
) {
  solution = solved("stone dark #202020\nblock white 0..1 0..1 0..5\nblock dark 0..1 0..1 -5..0")
  shot = far_shot(solution, max(distance, 30), aim)
  glow = Glow(solution)
  glows = hits_of(solution, shot).map(hit => glow.daylight_at(hit))
  expect differ_by_rounding(
    draw(solution, shot),
    draw(solution, Shot { ..shot, well_lit: Meter(glows).well_lit() }),
  )
}

test "the sky behind daylit black stone is exposed for that daylight, and isn't blank white" {
  solution = solved("stone black #000000\nblock black -9..0 0..1 0..9")
  file = draw(solution, shot_of(solution, vec3(0.0, -5.0, 0.0), vec3(0.0, 0.0, 2.0)))
  expect pixel(file, 3, 0) == (0, 0, 0)
  expect pixel(file, 7, 0) is (red, green, blue) and 100 < red < green < blue < 250
}
