import vectors { vec3 }
import ./camera { cut_away }
import ./samples { Hole, cube_with, design_of }
import ./solve { Quality, solve }

const header = "P6\n8 6\n255\n"

fn solved(text: Str) -> Solution { solve(design_of(text), Quality { rays: 64, splits: 1 }).0 }

fn shot_of(solution: Solution, eye: Vector, target: Vector) -> Shot {
  camera = Camera.aimed(eye, target, 60.0) else panic("the points differ")
  Shot { camera, shown: solution.grid.bounds, width: 8, height: 6 }
}

fn pixel(file: [u8], x: Int, y: Int) -> (u8, u8, u8) {
  at = header.size + 3 * (8 * y + x)
  (file[at], file[at + 1], file[at + 2])
}

const colors = "stone red #ff0000\nstone blue #0000ff\n"

test "a picture is the right way up and the right way round" {
  solution = solved(colors + "block red -9..0 0..1 0..9\nblock blue 0..9 0..1 0..9")
  file = draw(solution, shot_of(solution, vec3(0.0, -5.0, 0.0), vec3(0.0, 0.0, 0.0)))
  expect file.starts_with(header) and file.size == header.size + 8 * 6 * 3
  expect pixel(file, 3, 2) is (100..=255, 0, 0)
  expect pixel(file, 4, 2) is (0, 0, 100..=255)
  expect pixel(file, 3, 3) == (0xf4, 0xf0, 0xe8)
}

test "a sealed chamber is exactly black from inside, at any exposure" {
  holes = [Hole { x: 2, y: 2, z: 2 }, Hole { x: 3, y: 3, z: 2 }, Hole { x: 3, y: 2, z: 3 }]
  solution = solved(cube_with(holes) + "sun 90 45 200000")
  shot = shot_of(solution, vec3(2.1, 2.1, 2.1), vec3(3.0, 3.0, each(2.0, 3.0)))
  file = draw(solution, Shot { ..shot, exposure: each(none, some(F32(0.001))) })
  expect file[header.size..].all(level => level == 0)
}

// Quarters of a cell, so that the camera often stands right on a wall or on the water.
type Quarters = Int where 0 <= it < 8

test "a chamber that stone or water seals is black from anywhere in it, whichever way one looks" (
  place: [Quarters; 3],
  heading: [i8; 3],
) {
  drowned_door = each("", "carve -1..0 0..1 -1..0")
  solution = solved("""
    block white -1..3 -1..3 -2..3
    carve 0..2 0..2 -1..2
    {drowned_door}
    water 0
    sun 90 45 200000
    """)
  eye: Vector = vec3(F64(place[0]), F64(place[1]), F64(place[2])).scale(0.25)
  target = eye + vec3(F64(heading[0]), F64(heading[1]), F64(heading[2]) - 0.5)
  file = draw(solution, Shot { ..shot_of(solution, eye, target), exposure: 0.001 })
  expect file[header.size..].all(level => level == 0)
}

test "a cutaway lets no light into a sealed chamber" {
  solution = solved(cube_with([Hole { x: 2, y: 2, z: 2 }]))
  shown = cut_away(solution.grid.bounds, :up, 3) else panic("three layers are left")
  file =
    draw(solution, Shot { ..shot_of(solution, vec3(2.5, 2.5, 5.0), vec3(2.5, 2.5, 0.0)), shown })
  expect pixel(file, 3, 2) == (0, 0, 0)
  expect pixel(file, 1, 2) == (0x4d, 0x55, 0x60)
}

test "black water mirrors a red wall" {
  solution =
    solved(colors + "block red -4..4 -8..1 -2..-1\nblock red -4..4 0..1 -1..6\nwater 0 #000000")
  file = draw(solution, shot_of(solution, vec3(0.0, -7.0, 1.0), vec3(0.0, 0.0, 0.0)))
  expect pixel(file, 4, 3) is (50..=255, 0, 0)
}

test "exposing for less light is brighter, and outlines are darker" {
  solution = solved("block white -4..4 -4..4 -1..0")
  shot = Shot { ..shot_of(solution, vec3(0.0, -1.0, 3.0), vec3(0.0, 0.0, 0.0)), exposure: 10_000.0 }
  plain = draw(solution, shot).sum(level => Int(level))
  expect draw(solution, Shot { ..shot, exposure: 5_000.0 }).sum(level => Int(level)) > plain
  expect draw(solution, Shot { ..shot, outlines_patches: true }).sum(level => Int(level)) < plain
}
