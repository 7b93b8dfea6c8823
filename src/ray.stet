// Follows straight lines through the grid. All light, and every camera, goes through `cast`.
import vectors { Vec3, vec3 }
import ./grid { Grid }
import ./sealed { is_sealed, stays_sealed }
import ./space { Cell, Direction, Face }

pub type Vector = Vec3<F64>

pub fn to_vector(cell: Cell) -> Vector { vec3(F64(cell.x), F64(cell.y), F64(cell.z)) }

pub data Ray { origin: Vector, direction: Vector }

pub fn Ray.at(self, distance: F64) -> Vector { @origin + @direction.scale(distance) }

pub data Hit { face: Face, point: Vector }

// The cell walls that a ray crosses along one axis: how far it is to the next, and between each
// two.
data Crossings { next: F64, spacing: F64, facing: Direction }

// `offset` is the ray's origin, measured from the low side of its cell.
fn crossings(offset: F64, speed: F64, if_rising: Direction, if_falling: Direction) -> Crossings {
  spacing = 1.0 / speed.abs()
  if speed > 0.0 {
    return Crossings { next: (1.0 - offset) * spacing, spacing, facing: if_rising }
  }

  next = if speed < 0.0 { offset * spacing } else { F64.infinity() }
  Crossings { next, spacing, facing: if_falling }
}

fn Crossings.advance(edit self) -> (F64, Direction) {
  distance = @next
  @next += @spacing
  (distance, @facing)
}

// A ray's way from cell to cell.
pub type Walk { x: Crossings, y: Crossings, z: Crossings }

pub fn Walk.new(start: Cell, ray: Ray) -> Walk {
  offset = ray.origin - to_vector(start)
  Walk {
    x: crossings(offset.x, ray.direction.x, :west, :east),
    y: crossings(offset.y, ray.direction.y, :south, :north),
    z: crossings(offset.z, ray.direction.z, :down, :up),
  }
}

// Goes through the next wall. Returns how far that is from the ray's origin, and the way it faces.
pub fn Walk.advance(edit self) -> (F64, Direction) {
  if @x.next < @y.next and @x.next < @z.next {
    @x.advance()
  } else if @y.next < @z.next {
    @y.advance()
  } else {
    @z.advance()
  }
}

// Returns the first face that a ray meets after its origin in the open cell `start`, or none if it
// leaves the structure. Floats only choose which wall of the cell comes next. The ray then goes
// through that one wall, so no rounding can slip it between two stones that meet at an edge.
pub fn cast(grid: Grid, start: Cell, ray: Ray) -> Hit? {
  // No ray gets out of a sealed chamber, whatever its origin and direction.
  claim if is_sealed(grid, start) { result is some(hit) and is_sealed(grid, hit.face.cell) }

  // Nor does one get in.
  claim if grid.has_air_at(start) and result is some(hit) and is_sealed(grid, hit.face.cell) {
    is_sealed(grid, start)
  }

  var walk = Walk(start, ray)
  var cell = start
  loop {
    invariant if is_sealed(grid, start) { is_sealed(grid, cell) }
    invariant if grid.has_air_at(start) {
      grid.has_air_at(cell) and is_sealed(grid, cell) == is_sealed(grid, start)
    }

    (distance, facing) = walk.advance()
    face = Face { cell, facing }
    cell = face.cell_behind()
    proof stays_sealed(grid, face.cell, cell)
    proof stays_sealed(grid, cell, face.cell)
    if not grid.bounds.has(cell) { return none }
    if not grid.is_open(cell) { return Hit { face, point: ray.at(distance) } }
  }
}
