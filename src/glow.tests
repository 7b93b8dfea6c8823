import ./patch { Patch }
import ./samples { Hole, cube_with, solved }
import ./space { Cell, Direction }

fn Glow.on(self, cell: Cell, facing: Direction, u: F64, v: F64) -> Rgb {
  face = Face { cell, facing }
  @daylight_at(Hit { face, point: Patch { face }.point(u, v) })
}

test "white stone under an open sky gives back nine tenths of it" {
  solution = solved("block white 0..2 0..2 0..1\nsky 1000")
  expect (Glow(solution).on(Cell(0, 0, 1), :up, 0.3, 0.9).b - 900.0 * 1.55).abs() < 0.01
}

test "the light is blended across the edge between two faces" {
  solution = solved("block white 0..4 0..1 0..1\nblock white 0..1 0..1 1..2")
  glow = Glow(solution)
  expect (glow.on(Cell(2, 0, 1), :up, 1.0, 0.5).g - glow.on(Cell(3, 0, 1), :up, 0.0, 0.5).g).abs()
    < 0.01
  expect glow.on(Cell(2, 0, 1), :up, 0.0, 0.5).g < glow.on(Cell(2, 0, 1), :up, 1.0, 0.5).g
}

test "blending brings no light into a sealed cell from a lit one that touches its edge" {
  solution = solved(cube_with([Hole { x: 2, y: 2, z: 2 }, Hole { x: 3, y: 3, z: 2 }]))
  glow = Glow(solution)
  expect glow.on(Cell(3, 3, 2), :up, 0.0, 0.0).g > 0.0
  for facing in Direction.all { expect glow.on(Cell(2, 2, 2), facing, 0.5, 0.5) == black }
}

test "a shadow's edge is blended, but doesn't smear into the shade" {
  // The wall's shadow ends at y = 2.376.
  solution = solved(
    "block white 0..1 0..4 -1..0\nblock white 0..1 0..1 0..1\nsky 0\nsun 180 36 1000",
    splits: 3,
  )
  glow = Glow(solution)
  levels = [0.2, 0.34, 0.41, 0.8].map(v => glow.on(Cell(0, 2, 0), :up, 0.5, v).g)
  expect levels[0] < 0.05 * levels[3]
  expect 0.2 * levels[3] < levels[1] < levels[2] < 0.8 * levels[3]
}
