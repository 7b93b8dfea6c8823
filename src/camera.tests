import ./samples { Hole, cube_with, design_of }
import ./space { Face }

test "a camera that looks north has east on its right, and so does one that looks down" {
  origin: Vector = vec3(0.0, 0.0, 0.0)
  target: Vector = each(vec3(0.0, 1.0, 0.0), vec3(0.0, 0.0, -1.0))
  camera = Camera.aimed(origin, target, 90.0) else panic("the points differ")
  expect (camera.ray(1.0, 0.0).at(F64(2).sqrt()) - target - vec3(1.0, 0.0, 0.0)).length() < 1e-9
  expect Camera.aimed(target, target, 90.0) is none
}

test "a cutaway opens a chamber to view, and slices the stone around it" {
  grid = Grid(design_of(cube_with([Hole { x: 2, y: 2, z: 2 }])))
  half = cut_away(grid.bounds, :west, 2) else panic("the east half is left")
  ray = Ray { origin: vec3(-9.0, 2.5, 2.5), direction: vec3(1.0, 0.0, 0.0) }
  expect look(grid, grid.bounds, ray) is :surface(outer) and outer.point.x == 0.0
  expect look(grid, half, ray) is :surface(inner)
    and inner.face == Face { cell: Cell(2, 2, 2), facing: :west }
  expect look(grid, half, Ray { ..ray, origin: vec3(-9.0, 1.5, 2.5) }) is :cut(:stone(_))
  expect look(grid, half, Ray { ..ray, origin: vec3(-9.0, 9.5, 2.5) }) is :nothing
  expect look(grid, half, Ray { origin: vec3(2.5, 2.5, 2.5), direction: vec3(-1.0, 0.0, 0.0) })
    is :nothing
}

test "a cutaway keeps the cells on the other side of its plane" (
  side: Direction,
  at: i8,
  x: i8,
  y: i8,
  z: i8,
) {
  (region, cell) = (Region { low: Cell(-9, -9, -9), high: Cell(9, 9, 9) }, Cell(x, y, z))
  is_kept = match side {
    :east => x < at
    :west => x >= at
    :north => y < at
    :south => y >= at
    :up => z < at
    :down => z >= at
  }

  expect (cut_away(region, side, at)?.has(cell) else false) == (region.has(cell) and is_kept)
}
