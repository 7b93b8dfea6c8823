import ./samples { Hole, cube_with, design_of }
import ./space { Face }

test "a camera that looks north has east on its right, and so does one that looks down" {
  origin: Vector = vec3(0.0, 0.0, 0.0)
  target: Vector = each(vec3(0.0, 1.0, 0.0), vec3(0.0, 0.0, -1.0))
  camera = Camera.aimed(origin, target, 90.0) else panic("the points differ")
  expect (camera.ray(1.0, 0.0).at(F64(2).sqrt()) - target - vec3(1.0, 0.0, 0.0)).length() < 1e-9
  expect Camera.aimed(target, target, 90.0) is none
}

test "a cutaway opens a chamber to view, and slices the stone around it" {
  grid = Grid(design_of(cube_with([Hole { x: 2, y: 2, z: 2 }])))
  half = cut_away(grid.bounds, :west, 2) else panic("the east half is left")
  ray = Ray { origin: vec3(-9.0, 2.5, 2.5), direction: vec3(1.0, 0.0, 0.0) }
  expect look(grid, grid.bounds, ray) is :surface(outer) and outer.point.x == 0.0
  expect look(grid, half, ray) is :surface(inner)
    and inner.face == Face { cell: Cell(2, 2, 2), facing: :west }
  expect look(grid, half, Ray { ..ray, origin: vec3(-9.0, 1.5, 2.5) }) is :cut(:stone(_))
  expect look(grid, half, Ray { ..ray, origin: vec3(-9.0, 9.5, 2.5) }) is :nothing
  expect look(grid, half, Ray { origin: vec3(2.5, 2.5, 2.5), direction: vec3(-1.0, 0.0, 0.0) })
    is :nothing
}

test "a cutaway keeps the cells on the other side of its plane" (
  side: Direction,
  at: i8,
  x: i8,
  y: i8,
  z: i8,
) {
  (region, cell) = (Region { low: Cell(-9, -9, -9), high: Cell(9, 9, 9) }, Cell(x, y, z))
  is_kept = match side {
    :east => x < at
    :west => x >= at
    :north => y < at
    :south => y >= at
    :up => z < at
    :down => z >= at
  }

  expect (cut_away(region, side, at)?.has(cell) else false) == (region.has(cell) and is_kept)
}

fn stood(grid: Grid, shown: Region, eye: Vector, target: Vector) -> Camera? {
  (try Camera.aimed(eye, target, 90.0)).in_open_air(grid, shown)
}

test "a camera on a corner stands in any one of the eight cells there that is open" {
  hole = Hole { x: each(1, 2), y: each(1, 2), z: each(1, 2) }
  grid = Grid(design_of(cube_with([hole])))
  expect stood(grid, grid.bounds, vec3(2.0, 2.0, 2.0), vec3(0.0, 1.0, 5.0)) is some(camera)
    and look(grid, grid.bounds, camera.ray(0.0, 0.0)) is :surface(hit)
    and hit.face.cell == Cell(hole.x, hole.y, hole.z)
}

test "a camera on any edge of a roof sees both the roof and the wall" {
  grid = Grid(design_of(cube_with([])))
  side: Direction = each(:east, :west, :north, :south)
  middle: Vector = vec3(2.0, 2.0, 2.0)
  eye = vec3(2.0, 2.0, 4.0) + to_vector(side.normal.times(2))
  camera = stood(grid, grid.bounds, eye, middle) else panic("it touches air")
  expect look(grid, grid.bounds, camera.ray(0.0, 0.5)) is :surface(roof) and roof.face.facing is :up
  expect look(grid, grid.bounds, camera.ray(0.0, -0.5)) is :surface(wall)
    and wall.face.facing == side
}

test "a camera isn't turned by standing on a wall, or moved if it stands clear" {
  grid = Grid(design_of(cube_with([])))
  x = each(-1.0, 0.0, 4.0, 1e9)
  aimed = Camera.aimed(vec3(x, 2.0, 2.0), vec3(x, 2.0, 0.0), 90.0) else panic("the points differ")
  camera = aimed.in_open_air(grid, grid.bounds) else panic("it touches air")
  expect Camera { ..camera, eye: aimed.eye } == aimed
  expect (camera.eye == aimed.eye) == (x < 0.0 or x > 4.0)
}

test "a camera may stand on cut stone, but not just inside it" {
  grid = Grid(design_of(cube_with([])))
  side = each(Direction.all)
  shown = cut_away(grid.bounds, side, 2) else panic("half is left")
  middle: Vector = vec3(2.0, 2.0, 2.0)
  target = middle + to_vector(side.normal.times(each(-1, 1)))
  expect stood(grid, shown, middle, target) is not none
  expect stood(grid, shown, middle - to_vector(side.normal).scale(1e-9), target) is none
}
