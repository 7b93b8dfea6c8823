import random
import ./samples { Hole, cube_with, design_of, pit }

const middle: Vector = vec3(0.5, 0.5, 0.5)

test "a ray meets each wall of a pit, and leaves by its mouth" {
  facing = each(Direction.all)
  direction = to_vector(facing.normal.times(-1))
  hit = cast(Grid(design_of(pit)), Cell(0, 0, 0), Ray { origin: middle, direction })
  wall = Hit { face: Face { cell: Cell(0, 0, 0), facing }, point: middle + direction.scale(0.5) }
  expect hit == if facing is :down { none } else { some(wall) }
}

test "a ray can't pass between stones that meet only at an edge or a corner" {
  beyond = each(Hole { x: 3, y: 3, z: 2 }, Hole { x: 3, y: 3, z: 3 })
  grid = Grid(design_of(cube_with([Hole { x: 2, y: 2, z: 2 }, beyond])))
  ray = Ray { origin: vec3(2.5, 2.5, 2.5), direction: vec3(1.0, 1.0, F64(beyond.z - 2)) }
  expect cast(grid, Cell(2, 2, 2), ray)?.face.cell == Cell(2, 2, 2)
}

// The distance at which a ray enters a cell, by clipping it to each pair of the cell's walls.
fn entry_distance(ray: Ray, cell: Cell) -> F64? {
  to_low = (to_vector(cell) - ray.origin).over(ray.direction)
  to_high = (to_vector(cell) + vec3(1.0, 1.0, 1.0) - ray.origin).over(ray.direction)
  (near, far) = (to_low.min(to_high), to_low.max(to_high))
  entry = max(near.x, max(near.y, near.z))
  if 0.0 <= entry < min(far.x, min(far.y, far.z)) { entry } else { none }
}

test "a ray stops at the nearest of all the stones" (start: Hole, holes: List<Hole>, seed: u32) {
  all_holes = holes + [start]
  grid = Grid(design_of(cube_with(all_holes)))
  stones = List
    .filled_by(64, at => Cell(at % 4, at / 4 % 4, at / 16))
    .filter(cell => not all_holes.has(Hole { x: cell.x, y: cell.y, z: cell.z }))
  cell = Cell(start.x, start.y, start.z)
  var rng = random.new(seed)
  for _ in 0..20 {
    origin = to_vector(cell) + vec3(rng.float(), rng.float(), rng.float())
    ray = Ray { origin, direction: vec3(rng.normal(), rng.normal(), rng.normal()) }
    hit = cast(grid, cell, ray)
    if stones.filter_map(stone => entry_distance(ray, stone)).min_by(d => d) is some(nearest) {
      expect hit is some(found) and (found.point - ray.at(nearest)).length() < 1e-9
    } else {
      expect hit is none
    }
  }
}
